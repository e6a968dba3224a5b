# Reviews

## 2027-01-09, at f8b0255 (after yarn in stock)

Two bugs, both small. Neither gives a wrong figure or loses any work. Each case starts from the sample.

### What was tried

The built page, in Chromium, with real keys, clicks, clipboard, files and printing to PDF.

- 800 random styles, with extreme sizes, yarns, borders, pieces and stock, against a model written from
  the README's tables. The verdicts, weights, towels across, order, bags, totals and CSV agreed. The one
  exception lay within a milligram of a rounding edge, at a tolerance of 0, as the README allows.
- Odd text in the stock, allowance, loom and style cells. Pastes with quotes, blanks, inches and too
  many rows, and rows copied from the grid. Names in Urdu, and one that looks like a formula, in the CSV.
- Edits interrupted by Undo, Save or a change of columns, two tabs at once, and a killed browser.
- Files that were cut short, doubled, nested, out of range, or had bad stock. All were refused.
- 500 styles, where no edit took much over a second, and printing 200, where no row was lost.

### Bugs, worst first

**1. Printing All columns drops Result, so a refused style prints as if it could be woven.**

- Input: choose All columns, and Print, on A4 or Letter in landscape, with Harbor bath's card showing.
- Right answer: every column, or at least each row's Result. SPEC.md says that a refused target is
  shown with its nearest weight, and the other three sets of columns print it.
- What it did: the grid is cut off at the paper's edge, with no warning, and Warp and Result are lost.
  Spa sheet prints as 700 gsm, with loop height 7.00 on Air-jet 260, which makes only 661 gsm.
  "Refused" is nowhere in the printout.

**2. Add loom can give two looms names that differ only in case.**

- Input: under Looms and allowances, rename Rapier 220 to `LOOM 4`, and press Add loom.
- Right answer: another name for the new loom. README.md says that two looms can't be given names that
  differ only in case, and typing such a name is turned down.
- What it did: it added `Loom 4`, with a 340 cm reed, beside `LOOM 4`, with 220 cm. Pasted in Harbor
  bath's Loom cell, one gives 3 across and the other 2.

### For the owner to decide

The README or a ticket allows each of these, but each could hurt a planner.

1. **With two settings past their limits, the "nearest achievable weight" may be far from it.** Give
   Harbor bath 330 gsm, 30 picks and 20 ends. The card says that the nearest is 380 gsm, with 12 picks
   and 15 ends, and offers no way out. But 15 picks and 10 ends make 330 gsm exactly, so a planner could
   turn away an order that the loom can weave. Should it search both, or not call that the nearest?
2. **Stock of ground yarn comes off the pile's order.** Type 4000 for 20/2, meaning ground yarn. The
   order cuts the pile to 3,657.0 kg, and still buys all 4,135.7 kg of ground, though it keeps the two
   apart because they're spun differently. Should stock be entered for each use?
3. **The mill's own looms can be replaced with no question.** Make Air-jet 260's reed 190, choose New
   and "No styles, with these looms", and then New and "The sample worksheet". The reed is 260 again, and
   after a reload Undo can't bring it back. Should changed looms or allowances be asked about too?
4. **A cell that showed ? can go back to a value that the planner never saw.** Harbor face's loop height
   shows 3.73. Type 30 in its picks, and then clear them. The loop height is now 5.36, and the style is
   accepted with 14 picks, where it had 18. Should it go back to the last answer that it showed?
5. **Locking a border cell at `same` doesn't fix the border.** Give Hotel bath border weft 10/1, lock its
   Border picks, and type 17 lb/doz. The cell still reads `same`, but the border goes from 17 picks per
   cm to 20. Is that what a planner who locks it expects?
