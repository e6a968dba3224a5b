# Towel Construction Worksheet

A worksheet for the planner at a terry mill. It works back from the finished size and weight that a
buyer asks for to the loom settings and the yarn to order, allowing for shrinkage in weaving, washing
and hemming. It runs in the browser, with no server, and keeps the worksheet there, even through
a crash.

It's written in Stet, whose pages are experimental. It has been tried only in Chromium.

    stet run --watch    # serves it at http://127.0.0.1:8080
    stet prove          # proves the claims
    stet test           # runs the tests, most of the page's in Chromium
    stet release        # writes the site to site/dist

## Using it

1. Enter the mill's looms and their limits under **Looms and allowances**. Those in the sample, and
   its shrinkages, are only examples.
2. Type a style in each row, or paste over rows from a spreadsheet. A weight can be `500 gsm`,
   `490 g` or `13 lb/doz`, a size `70` (cm) or `27 in`, and a yarn `16/1` or `20/2`. Type or paste a loom's
   whole name, in any case, or pick it from its cell's list. Other text is turned down. Here and in
   stock, commas may only group digits, as in `120,000` or `1,20,000`, so `0,500` is turned down too.
3. One cell in a row is **open**, and the page solves for it. That starts as the loop height. Clear
   any other size, terry yarn, setting or loss to open that instead, or the weight to see what the
   settings give. A size needs the weight in g or lb/doz. Typing in the open cell closes it, and the
   row is then only checked against its target.
4. **Lock** (F4) the cells that are agreed.
5. Read the **Loom card** of the row that you're in, the **Yarn order** and the **Shared warps**. A
   refused style's card offers the changes that would make it.
6. Under Yarn order, type the yarn that's **In stock**, and the order gives what's left to buy.

**Print** gives the chosen columns and the report that's showing, on A4 or Letter in landscape. Long
names wrap, and All columns goes on in a second table, which repeats each style's name.

Undo takes back the last 200 changes, until a reload or a change in another tab. Save and Open
keep the worksheet in a file. New and Open ask first if they'd change a worksheet that has any styles
or stock. They also ask, and say so, whenever they'd change the looms or the allowances.

## How a towel is worked out

| | |
|-|-|
| Ground ends | (width + two side hems) ÷ (1 − width shrinkage) ÷ (1 − draw-in) × ends per cm, rounded up |
| Pile ends | the same, without the side hems |
| Rows of loops | (length − two borders) ÷ (1 − length shrinkage) × picks per cm ÷ 3, rounded up |
| Flat picks | (two borders + two end hems) ÷ (1 − length shrinkage) × picks per cm, rounded up |
| A ground thread | the length off the loom × (1 + take-up) |
| A pile thread | the length off the loom + twice the loop height for each row of loops |
| A pick | the towel's width in the reed |
| Finished weight | the yarns at 840 yards × Ne ÷ plies to the pound, × (1 − washing loss) × (1 − hemming loss) |
| Yarn needed | whole rows of towels, with their selvages and the weft across the lanes, plus waste |

This is a model of three-pick terry. It hasn't been checked against woven towels, so correct the
losses from a washed sample.

### Dobby borders

**Border weft** and **Border picks** start as `same`, which follows the terry's weft or picks, solved
or typed. Type in either, and the style has a dobby border. Typing `same`, clearing the cell or pasting
an empty one brings that back. They're the buyer's design, so they're never open.

| | |
|-|-|
| Each border's picks | border ÷ (1 − length shrinkage) × border picks per cm, rounded up |
| Flat picks | two end hems ÷ (1 − length shrinkage) × picks per cm, rounded up. An odd one goes in the first hem |
| The length off the loom | the terry and flat picks at the terry's picks per cm, and both borders' at their own |
| Border yarn | a fourth yarn, weighed and ordered as the weft is, on lines of its own. A border of 0 cm has no line |

Border picks must lie between the loom's fewest picks and its **Most border picks**, which is 60 at
first, and never below its most picks. A border weft must be within the loom's yarn counts. Both hold
even for a border of 0 cm, and `same` adds no limit. A refusal names the six settings first, then
border picks, then border weft, then all border and too wide. The card's nearest weight takes each
border cell at the limit that it passed, and solves the open cell. Older worksheets open with `same`
and 60.

### Yarn in stock

**In stock** has a field for each yarn that's in the order or has any stock, by count and then plies.
It takes 0 to 1,000,000 kg, with one decimal at most, and clearing it gives 0. Anything else is turned
down with a reason.

| | |
|-|-|
| Needed | the yarn for the line's styles, rounded up to 0.1 kg |
| From stock | Needed, or all that the lines above have left of that yarn's stock, if that's less |
| Order | Needed − From stock |
| Bags | the grams that the styles need − From stock, in bags of 100 lb, rounded up, and never below 0 |

The totals and the CSV give what's left to buy, and a line that's all from stock stays, at 0. Stock is
saved, opened and undone with the worksheet, and stays when its yarn leaves the order. The sample, a
new worksheet and older ones have none.

## The rules that it keeps

These are **proved** for every input, by the claims in site/src/rules and site/src/app.stet. The proofs
are about the numbers and the edits, and not the page that shows them. What's only tested comes last.

### Threads and weights

- **Thread counts and towels across are whole numbers.** After shrinkage, the ground ends cover the
  width and its hems, and the pile ends cover the width. The rows of loops cover the length between the
  borders, and the flat picks cover the end hems and any plain borders. A dobby border's own picks cover
  it. Each has less than one to spare.
- **The layout never exceeds the loom's width,** with its selvages and lanes, and one more towel
  wouldn't fit. That's for the towel as solved, on the style's own loom. The ends on its beams fit the
  reed too.
- **Weights follow the tables above,** in gsm, grams and lb/doz. Along the way, a thread is rounded down
  to a micrometer, a towel's yarn to a millimeter, and its weight to a milligram.
- **Every pick is weighed once and ordered once,** as weft or as border weft. The card's strip has
  each pick once too.
- **With both border cells at `same`, nothing is added.** The towel is that of the first table, with no
  border limit and no border line in the order.
- **A typed border weft or border picks is never varied to reach a weight,** and neither cell can be
  opened. One at `same` still follows the terry's weft or picks as they're solved, even if it's locked.
- **Two accepted styles have the same warp mark exactly when** they have the same pile yarn, ground
  yarn and ends per cm.

### Editing

Undo, Open and New replace the whole worksheet, so they can change locked cells and the stock.

- **Locked cells never change.** No edit of a style, a loom or the allowances alters one, and only the
  code behind Lock and F4 unlocks one. A locked cell is never the open one, and the solver changes only
  the open cell.
- **What's entered goes in, and no other typed cell changes.** Nor does locking, adding, copying or
  removing a style change another, or editing a loom or the allowances change what's typed in any.
- **When another cell is opened, the one that was open keeps the answer that it showed.** If it showed ?,
  it goes back to the value that it had before it was opened.
- **But a refused answer never stays in a size, flat border, hem, shrinkage or loss.** In a refused row,
  such a cell goes back too, and only the six settings keep their answers.
- **Opening a cell never gives a row a target that it wasn't showing.** So while an open weight shows ?,
  no other cell in its row can be opened, unless the same change enters a weight.
- **A change to a style is taken whole or not at all.** It's turned down only if it touches a locked
  cell, opens two cells or one that can't be solved for, names a loom that the mill doesn't have, or
  needs a weight first.
- **Adding or renaming a loom never gives it another's name,** even in another case or with spare spaces.
  Looking up a name finds the loom that's spelled just so, or else the only one that's alike, and no
  other. Which names count as alike is only tested.
- **No edit of a style, a loom or the allowances changes the stock.** Only the code behind the In stock
  fields sets it, one yarn at a time, and only the code behind New clears it all.

### Accepting and refusing

The six settings are loop height, picks, ends, and the pile, ground and weft yarns. Weights are compared
with the target as they're shown, so 660.6 gsm counts as 661. When a yarn is varied, its count
changes and its plies don't.

- **A style is accepted only within its own loom's limits,** and within the tolerance of its target
  unless the weight is open.
- **Gsm never sets a size.** A row with its width or length open and its target in gsm is refused,
  before any other reason, and has no size and no nearest weight. The rules below are about other rows.
- **A target that's out of the loom's reach is refused,** however close it is. The reach is all that the
  limits allow in the open cell or, if there's none, in any one setting, locked or not.
- **A setting or a border cell that's typed past a limit is refused.** A setting is named first, then
  border picks, and then border weft.
- **Nothing else is refused,** unless the loom can't weave the typed cells, or nothing in the open cell
  is within the tolerance. With no cell open, it's the towel as typed that must be within it.
- **A way out that's offered** ends the refusal, keeps the locks, and gives the result that it shows.

### The nearest weight

**The nearest weight is always that of a towel that the loom can weave.** It's the nearest that the cells
below can give, and changing others may come nearer still. With the weight open there's no target, so a
cell that's past a limit is just taken at that limit.

| In a row with | Nothing comes nearer by changing |
|-|-|
| a cell open, and nothing past a limit | the open cell |
| no cell open, and nothing past a limit | any one unlocked setting |
| a setting past a limit | the setting that's named, even if it's locked, together with any open cell |
| only a border cell past a limit | the open cell or, if there's none, any one unlocked setting |

Any other cell that's past a limit is taken at that limit, and no other value of it is tried. So with two
settings past their limits, the loom may be able to come much nearer than the card says. There's no
nearest weight only if the loom still can't weave the towel, as when it's too wide.

### The order

- **What's needed is enough yarn** for every piece of each accepted style: for whole rows, with the
  selvages, the weft across the lanes, and the waste. Rounding adds less than 4 g to each of a style's
  yarns, and a gram for each 400 rows.
- **Each yarn of each accepted style is on one line for its use,** and that line is the sum of its
  styles. Nothing is ordered for a refused style, or for a border of 0 cm.
- **Stock is used before anything is bought, and only once.** A line buys nothing until it and the
  lines above have used up its yarn's stock. Over all of a yarn's lines, the order is what's needed
  less the stock, or 0 if the stock covers it. A yarn with no stock is ordered just as it's needed.
- **From stock and Order add up to Needed** on each line, and none is below 0. The bags are the fewest
  that hold what's left to buy.
- **Stock changes no style, and nothing that's solved for one.**
- **In stock lists each yarn that's in the order or has stock,** and no other. Each comes once, by count
  and then plies.

### What's only tested

- That the page hands the right styles, yarns and stock to the proved rules, and that each key, button
  and field runs the right one.
- All that the page draws and says, including the small towel, the order's totals and the CSV, and that
  stock changes nothing on the card or in By style.
- Reading what's typed or pasted, and which cell and row it's meant for.
- That every table fits the paper. That a long worksheet's rows all reach a real printout has only been
  tried by hand, with 500 styles.
- Undo, saving, files, the question before New or Open, and edits from two tabs. Recovery from a crash
  has only been tried by hand.
- That the tables' own formulas and constants are right, against a plain version and figures worked out
  separately, and that the sample's figures are what they were before dobby borders.
- That "too wide" or "all border" is the right reason for a refusal, and that any way out is offered.
- That a tie for the nearest weight goes to the first of the six settings, in the order above.
- The pile ratio, the sizes at each stage and in the strip, and which styles can come off the same beams.

A worksheet that's read from a file or from the browser is **checked as it's read.** It's refused if a
value is out of range, a loom's limits cross, an id repeats, a style has no loom, or its open cell is
locked, or if its stock lists a yarn twice or at 0. So is a file that has no ids left to give.

## Where the brief was silent

- **A yarn that's on several lines has one stock, which goes to them from the top:** pile, ground, weft
  and then border weft. The sample's 20/2 is both pile and ground. The page doesn't know what a lot was
  spun for, and doesn't share it out to save a bag.
- Stock goes in at Enter or on leaving its field, as one step for Undo. Both kinds of New clear it,
  even the one that keeps the looms.
- The tolerance, 3% at first, is for whole threads that can't hit a weight exactly, and for a row with
  no open cell. Such a row is accepted even with its loop height at a limit, if any one setting could
  reach the target. A locked one counts, so that locking never changes a verdict. If the row misses its
  target, its Result gives its weight as typed, and its card gives the nearest too.
- With no cell open and one setting past a limit, the card names the value that opening that setting
  gives. If several are past a limit, only the first is searched for the nearest weight. The rest are
  brought back to their limits, as all are if the weight is open, and the card names each value. A
  towel that's too wide for the reed, or all border, has no nearest weight. Nor has one whose yarn, at
  its plies, would need a count above 100.
- With no cell open and only a border cell past a limit, there's nothing to solve. The card takes that
  cell at its limit, and then the one unlocked setting that comes nearest, and names both. It does so
  even if the border cell is locked. "Bring it within the limits" moves only what's past a limit, and
  like any way out is offered only if that ends the refusal.
- The strip is only for a style with a dobby border, and leaves out a part that has no picks. By style
  shows – for a style that has no border weft. A new loom copies the last one's most border picks.
- The card's small towel has its borders, plain or dobby, at the ends of the hemmed towel. The hems are
  turned under there, and show in the outlines beyond it.
- A row that's refused because gsm can't set its size has no chart.
- Clearing a size, flat border, hem, shrinkage or loss that's already open doesn't change the value
  that it would go back to.
- Entering an open cell's own answer closes it. But a solved cell that's copied from the grid, and
  pasted on an open cell with the very same answer, leaves that open.
- An older worksheet may have two looms whose names differ only in case or in spare spaces. It opens as
  it is, and until one is renamed, each is only chosen by its exact spelling or from the list.
- Of two towels that are equally near the target, one over and one under, the lighter is taken.
- A lock guards a cell, and not its row. Removing the row, opening a file or starting anew takes it
  away, and Undo brings it back. A paste skips locked cells and says so. A locked Loom cell keeps its
  loom and that loom's name, but the loom's limits can still be edited.
- Styles share a warp if they can be warped and sized as one lot. Shared warps also says which of them
  can be woven off the very same beams.
- Gsm is over the whole hemmed towel, and yarn comes in bags of 100 lb.

## Known limits

- The grid cuts long names short. The card and the printout give them whole.
- Ctrl+Z in an allowance's field counts only once the field is left.
- A paste that's turned down among the looms can also say "Changed", though nothing was.
- Replace doesn't ask again if another tab changes the looms while the question is up.

## The code

site/src/rules has the arithmetic and its claims, with their lemmas in its folder proofs.
site/src/words turns that into text and back, and site/src/views draws it. site/src/worksheet.stet
holds the state.

Of Stet's parts it uses the look, data_table and its grid, undo, tabs, menus, dialog, toasts,
shortcuts, combobox, uploads and icons. A Loom cell has the combobox in place of the grid's select,
which can't take a typed name. It leaves tooltips, since a line under the grid explains the current cell
to the keyboard and to touch as well, and panes, since the grid and the reports scroll and print as one
page. The strip is a drawing with a key, and In stock is a row of fields, so neither is a table. The
tables don't sort, so that a row never moves while it's typed in. A column grows to fit its figures, and
its table scrolls sideways if it has to.
