# Reviews

Nothing below is still open. Each bug has been fixed, or is under Known limits in README.md. The owner
has settled each question, and README.md gives the rules as they now stand.

## 2027-01-09, at f8b0255 (after yarn in stock)

Two bugs, both small. Neither gives a wrong figure or loses any work. Each case starts from the sample.

### What was tried

The built page, in Chromium, with real keys, clicks, clipboard, files and printing to PDF.

- 800 random styles, with extreme sizes, yarns, borders, pieces and stock, against a model written from
  the README's tables. The verdicts, weights, towels across, order, bags, totals and CSV agreed. The one
  exception lay within a milligram of a rounding edge, at a tolerance of 0, as the README allows.
- Odd text in the stock, allowance, loom and style cells. Pastes with quotes, blanks, inches and too
  many rows, and rows copied from the grid. Names in Urdu, and one that looks like a formula, in the CSV.
- Edits interrupted by Undo, Save or a change of columns, two tabs at once, and a killed browser.
- Files that were cut short, doubled, nested, out of range, or had bad stock. All were refused.
- 500 styles, where no edit took much over a second, and printing 200, where no row was lost.

### Bugs, worst first

**1. Printing All columns drops Result, so a refused style prints as if it could be woven.**

- Input: choose All columns, and Print, on A4 or Letter in landscape, with Harbor bath's card showing.
- Right answer: every column, or at least each row's Result. SPEC.md says that a refused target is
  shown with its nearest weight, and the other three sets of columns print it.
- What it did: the grid is cut off at the paper's edge, with no warning, and Warp and Result are lost.
  Spa sheet prints as 700 gsm, with loop height 7.00 on Air-jet 260, which makes only 661 gsm.
  "Refused" is nowhere in the printout.

**2. Add loom can give two looms names that differ only in case.**

- Input: under Looms and allowances, rename Rapier 220 to `LOOM 4`, and press Add loom.
- Right answer: another name for the new loom. README.md says that two looms can't be given names that
  differ only in case, and typing such a name is turned down.
- What it did: it added `Loom 4`, with a 340 cm reed, beside `LOOM 4`, with 220 cm. Pasted in Harbor
  bath's Loom cell, one gives 3 across and the other 2.

### For the owner to decide

The README or a ticket allows each of these, but each could hurt a planner.

1. **With two settings past their limits, the "nearest achievable weight" may be far from it.** Give
   Harbor bath 330 gsm, 30 picks and 20 ends. The card says that the nearest is 380 gsm, with 12 picks
   and 15 ends, and offers no way out. But 15 picks and 10 ends make 330 gsm exactly, so a planner could
   turn away an order that the loom can weave. Should it search both, or not call that the nearest?
2. **Stock of ground yarn comes off the pile's order.** Type 4000 for 20/2, meaning ground yarn. The
   order cuts the pile to 3,657.0 kg, and still buys all 4,135.7 kg of ground, though it keeps the two
   apart because they're spun differently. Should stock be entered for each use?
3. **The mill's own looms can be replaced with no question.** Make Air-jet 260's reed 190, choose New
   and "No styles, with these looms", and then New and "The sample worksheet". The reed is 260 again, and
   after a reload Undo can't bring it back. Should changed looms or allowances be asked about too?
4. **A cell that showed ? can go back to a value that the planner never saw.** Harbor face's loop height
   shows 3.73. Type 30 in its picks, and then clear them. The loop height is now 5.36, and the style is
   accepted with 14 picks, where it had 18. Should it go back to the last answer that it showed?
5. **Locking a border cell at `same` doesn't fix the border.** Give Hotel bath border weft 10/1, lock its
   Border picks, and type 17 lb/doz. The cell still reads `same`, but the border goes from 17 picks per
   cm to 20. Is that what a planner who locks it expects?

## 2027-01-09, at 9565480 (a second look)

Two more bugs. The first puts a style on the wrong loom with no warning. The code hasn't changed since
the review above, so its bugs and questions still stand. Each case starts from the sample.

### What was tried

The built page, in Chromium, where the review above didn't look.

- The keyboard alone, blocks of cells, double clicks, and buttons pressed in the middle of an edit.
  About 3,600 random keys, clicks and pastes gave no panic, and the reloads among them lost nothing.
- 180 random styles, with any cell open. For the 77 that were accepted, the loom card, the stages and
  the beams agreed with a model written from the README. On the rest, 133 ways out each gave the weight
  that they promised, kept the locks, and could be undone.
- Printing Yarn order and Shared warps for 200 styles, and scrolling them. No row was lost.
- A full browser store and a damaged one, which both gave a warning. Older files, a file with a byte
  order mark, German, Urdu and Arabic locales, and a phone's width.
- The nearest weight's longest search, with the length open and the loop height past a limit. It took
  under a second, even with loops of 1 to 12 mm allowed.

### Bugs, worst first

**1. Typing a loom's name over a Loom cell can choose another loom.**

- Input: click Harbor face's Loom cell once, type `Rapier 340` a key at a time, and press Enter or Tab.
- Right answer: Rapier 340, with 7 across. That's the loom's exact name, and the page says "Type over
  any cell". It gives that if the name is pasted, or if Enter is pressed before the typing.
- What it did: it put the style on **Air-jet 260**, with 6 across, and gave no warning. The same
  happened with `Rapier 220`, and at 50 to 400 ms a key, so neither Rapier can be chosen this way.
- The verdict and the order then follow the wrong loom. Press Spa sheet's "Move to Rapier 340", and
  type `Rapier 340` over its Loom cell. It's refused again, and the order falls from 27,406.0 kg to
  23,867.0 kg.

**2. A paste that's turned down in the table of looms is also reported as made.**

- Input: under Looms and allowances, click Air-jet 260's name, and paste the two cells `Rapier 220`
  and `300`.
- Right answer: only that nothing was changed, since the name is taken.
- What it did: it rightly changed nothing, and a toast said so. But the line under the table read
  "Changed 2 cells".

### For the owner to decide

1. **A way out can fix a loss at 0% without saying so.** Under Losses, clear Harbor bath's Wash loss.
   Under Construction, type 560 gsm, which is refused, and press "Solve for loop height". The card says
   that 5.14 mm makes 560 gsm, "That's the target". But the wash loss has stayed at the 0% of the refused
   answer, in a column that isn't showing. At the 7% that it had, the towel weighs 521 gsm. The README
   allows this, since a cell keeps the answer that it showed. Should a loss go back to what was typed
   when its answer was refused, or should the offer name it?
2. **Ctrl+Z in an allowance's field changes the field, and not the worksheet.** Type 12 in Warp take-up,
   and press Enter and then Ctrl+Z. The field reads 8.0, but Harbor bath's loop height stays at 4.70, and
   not 4.76, until the field is left. A reload before then brings back 12. Should the keys undo the
   worksheet there, as they do in a stock field?
3. **Names that begin alike can't be told apart in the grid.** Rename the Rapiers `Vamatex Rapier 220`
   and `Vamatex Rapier 340`, and both read "Vamatex R…". `Harbor Collection bath, white` and
   `Harbor Collection bath, navy` both read "Harbor Collec…". That's so even at 1920 px, where Result
   takes all the spare room. The card and the printout give them whole. Should names get that room?
