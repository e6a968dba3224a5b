# Towel Construction Worksheet

This page is for the planner at a towel mill. A buyer asks for towels of a certain finished size and
weight, and the page works back to the loom settings and the yarn to order. It allows for shrinkage
in weaving, washing and hemming.

A towel is woven from three yarns. The **pile** runs lengthwise and makes the loops, the **ground**
runs beside it and holds them, and the **weft** goes across. Lengthwise threads are called **ends**,
and together they are the warp. Crosswise threads are called **picks**. The part with loops is the
terry, and there is a flat border at each end of it. A **dobby border** is one that has its own weft
or its own picks per cm. Buyers often give the weight in **gsm**, which is grams per square meter of
the hemmed towel.

## Start it

The page runs in the browser, with no server. It's written in Stet, whose pages are experimental,
and it has been tried only in Chromium.

    stet run --watch    # serves it at http://127.0.0.1:8080
    stet prove          # proves the claims
    stet test           # runs the tests
    stet release        # writes the site to site/dist

## Plan a towel

The page opens with a sample of six styles, one in each row. Suppose that a buyer wants 10,000
towels of 50 by 100 cm, at 450 gsm.

1. Press **Add style**. Style 7 appears, on the loom Air-jet 260.
2. Type `50` as its Width, `100` as its Length, `450 gsm` as its Weight and `10,000` as its Pieces.
3. Read its row. The loop height is **3.86** mm, **4** towels fit across the loom, and Result reads
   "Makes 450 gsm". Its warp mark is A, so it can share a warp with the Harbor styles. The **Loom
   card** under the grid has the rest of its settings.
4. Choose **Yarn order**. By style gives it **1,451.5 kg** of pile, **543.7** of ground and **540.9**
   of weft. The order for the whole worksheet is 26,403.0 kg, in 584 bags.

The sample's looms and shrinkages are only examples. For real work, first enter the mill's own looms
under **Looms and allowances**.

## What is proved, and what is only tested

The sections below give each rule once. **A rule under the word "Proved" holds for every input,** by
the claims in site/src/rules and site/src/app.stet. **Every other rule is only tested.**

The proofs cover the thread counts, the layout, the weights, the refusals, the order and the edits.
They don't cover the page, so these jobs are only tested:

- Reading what's typed or pasted, running the right rule for each key, button and field, and handing
  that rule the right styles, yarns and stock.
- All that the page draws, says and prints. That includes the pile ratio, the sizes at each stage and
  in the strip, the order's totals and the CSV.
- Undo, saving, files and edits from two tabs.

Recovery from a crash, and a real printout of 500 styles, have only been tried by hand.

## Typing a style

Type in a cell, or paste over rows from a spreadsheet. A weight can be `500 gsm`, `490 g` or
`13 lb/doz`, and a size can be `70` (cm) or `27 in`. A yarn is written as its English count (Ne) and
its plies, such as `16/1` or `20/2`, and a higher count is thinner. Commas may only group digits, as in
`120,000` or `1,20,000`, so `0,500` is turned down, here and in stock.

Proved:

- What's entered goes in, and no other typed cell changes. Locking, adding, copying or removing a
  style changes no other, and editing a loom or the allowances changes nothing that's typed in one.
- A change to a style is taken whole or not at all. It's turned down only if it touches a locked cell,
  opens two cells or one that can't be solved for, names an unknown loom, or needs a weight first.

### The open cell

One cell in a row is **open**, and the page solves for it. That starts as the loop height. To open
another, clear a size, flat border, hem, shrinkage or loss, or one of the six **settings**: loop height,
picks, ends, and the pile, ground and weft yarns. Clear the weight to see what the settings give.

Typing in the open cell closes it, even if that's its own answer, and the row is then only checked
against its target. But a solved cell that's copied from the grid, and pasted on an open cell with the
very same answer, leaves that open.

Proved:

- The solver changes only the open cell. In a yarn, it changes the count and not the plies.
- When another cell is opened, the one that was open keeps the answer that it showed. If it showed ?,
  it goes back to the value that it had before it was opened.
- A size, flat border, hem, shrinkage or loss also goes back if its row was refused. Clearing one that's
  already open doesn't change the value that it would go back to.
- Opening a cell never gives a row a target that it wasn't showing. So while an open weight shows ?,
  no other cell in its row can be opened, unless the same change enters a weight.

### Locks

Press **Lock**, or F4, on the cells that are agreed. A paste skips locked cells and says so. A lock
guards a cell and not its row, so Remove takes it away, and Undo brings it back. Undo, Open and New
replace the whole worksheet, locked cells included.

Proved:

- No edit of a style, a loom or the allowances changes a locked cell, and only the code behind Lock
  and F4 unlocks one. A locked cell is never the open one.
- A locked Loom cell keeps its loom and that loom's name. The loom's limits can still be edited.

## Looms

To choose a style's loom, type or paste its whole name, in any case, or pick it from the cell's list.
Other text is turned down. A new loom starts with the last one's limits. The mill's only loom can't
be removed, and nor can one that a style is on.

Two names are alike if they differ only in case or in spare spaces, including no-break ones. An older
worksheet that has two such names opens as it is.

Proved:

- Adding or renaming a loom never makes two names alike.
- A name finds the loom that's spelled just so, or else the only one that's alike, and no other.
- The layout never exceeds the loom's width, with its selvages (the cloth's edges) and the lanes
  between towels, and one more towel wouldn't fit. That's for the towel as solved, on the style's own
  loom. The ends on its beams (the rollers that feed the warp) fit that width too.

## How a towel is worked out

The reed is the comb that spaces the ends across the loom. Draw-in is how much narrower the cloth is
than it was there, and take-up is how much longer a ground thread is than the cloth.

| Figure | Formula |
|-|-|
| Ground ends | (width + two side hems) ÷ (1 − width shrinkage) ÷ (1 − draw-in) × ends per cm |
| Pile ends | the same, without the side hems |
| Rows of loops | (length − two borders) ÷ (1 − length shrinkage) × picks per cm ÷ 3 |
| Flat picks | (two end hems + any plain borders) ÷ (1 − length shrinkage) × picks per cm |
| A dobby border's picks | border ÷ (1 − length shrinkage) × border picks per cm |
| The length off the loom | the terry and flat picks at the terry's picks per cm, and dobby borders' at their own |
| A ground thread | the length off the loom × (1 + take-up) |
| A pile thread | the length off the loom + twice the loop height for each row of loops |
| A pick | the towel's width in the reed |
| Finished weight | the yarns at 840 yards × Ne ÷ plies to the pound, × (1 − washing loss) × (1 − hemming loss) |

This is a model of terry with three picks to a row of loops. Its formulas and constants are tested
against a plain version and against figures worked out separately. It hasn't been checked against
woven towels, so correct the losses from a washed sample.

Proved:

- Thread counts and towels across are whole numbers. The first five figures are rounded up, so after
  shrinkage each covers its part of the towel, with less than one to spare.
- Weights follow the table, in gsm, grams and lb/doz. Along the way, a thread is rounded down to a
  micrometer, a towel's yarn to a millimeter, and its weight to a milligram.

The card's small towel shows the borders at the ends of the hemmed towel. The hems are turned under
there, and show in the outlines beyond it.

### Dobby borders

**Border weft** and **Border picks** start as `same`. Type in either, and the style has a dobby border,
whose weft is a fourth yarn. Typing `same`, clearing the cell or pasting an empty one brings that back.

Only a style with a dobby border has a strip on its card. The strip shows the hems, borders and terry
along one towel, and leaves out a part that has no picks.

Proved:

- The two cells are the buyer's design, so neither can be opened, and a typed one is never varied to
  reach a weight. One at `same` follows the terry as that's solved or typed, even if it's locked.
- Every pick is weighed once and ordered once, as weft or as border weft. It's in the strip once too,
  where an odd flat pick goes in the first hem.

## Accepting and refusing

Each loom has limits for the six settings. A border weft must be within its yarn counts too. Border
picks must lie between its fewest picks and its **Most border picks**, which is 60 at first and never
below its most picks. A typed border cell has its limit even on a border of 0 cm, and `same` has none.

Weights are compared with the target as they're shown, so 660.6 gsm counts as 661. The tolerance, 3% at
first, allows for whole threads that can't hit a weight exactly, and for a row with no open cell.

Proved:

- A style is accepted only within its own loom's limits, and within the tolerance of its target unless
  the weight is open.
- Gsm never sets a size. A row with its width or length open needs its weight in g or lb/doz. Otherwise
  it's refused before any other reason, with no size and no nearest weight. The rules below are about
  other rows.
- A cell that's typed past a limit is refused. A setting is named first, then border picks, and then
  border weft.
- A target that's out of the loom's reach is refused, however close it is. The reach is all that the
  limits allow in the open cell or, if there's none, in any one setting. A locked setting counts, so
  locking never changes a verdict.
- Nothing else is refused, unless the loom can't weave the typed cells, or nothing in the open cell is
  within the tolerance. With no cell open, it's the towel as typed that must be within it.
- A way out that the card offers ends the refusal, keeps the locks, and gives the result that it shows.

If no cell is past a limit, a towel that can't be woven is refused as "all border", or else as "too
wide". A row that's refused because gsm can't set its size has no chart. The way out called "Bring it
within the limits" moves only what's past a limit. That any way out is offered is only tested.

### The nearest weight

A refused style's card gives the nearest achievable weight, and names each typed cell that would have
to change for it. If a row with no open cell misses its target, its Result gives its weight as typed.

Proved:

- The nearest weight is always that of a towel that the loom can weave. Nothing comes nearer by
  changing the cells in this table, though changing others might.

  | In a row with | The search changes |
  |-|-|
  | nothing past a limit, or only a border cell | the open cell or, if there's none, any one unlocked setting |
  | a setting past a limit | the setting that's named, even if it's locked, together with any open cell |

- Any other cell that's past a limit is taken at that limit, even if it's locked. So with two settings
  past their limits, the loom may be able to come much nearer than the card says. With the weight open
  there's no target, and every such cell is taken at its limit.
- There's no nearest weight only if the loom still can't weave the towel. It may be too wide or all
  border, or have a yarn that would need a count above 100 at its plies.

Of two towels that are equally near the target, one over and one under, the lighter is taken. A tie
between settings goes to the first of the six. With no cell open and one setting past a limit, the card
names the value that opening that setting gives.

## The yarn order

The order has a line for each yarn in each use: pile, ground, weft and then border weft. Needed is
rounded up to 0.1 kg. The totals and the CSV give what's left to buy, and a line stays even if that's 0.
By style shows – for a style that has no border weft.

Proved:

- What's needed is enough for every piece of each accepted style. It covers whole rows of towels, with
  the selvages, the weft across the lanes, and the waste. Rounding adds less than 4 g to each of a
  style's yarns, and a gram for each 400 rows.
- Each yarn of each accepted style is on one line for its use, and that line is the sum of its styles.
  Nothing is ordered for a refused style, or as border weft for a border that's plain or 0 cm.
- The bags, of 100 lb each, are the fewest that hold the grams that are left to buy.

### Yarn in stock

Under **In stock**, type the yarn that the mill already has. A field takes 0 to 1,000,000 kg, with one
decimal at most, and clearing it gives 0. Anything else is turned down with a reason. Stock goes in at
Enter or on leaving its field, as one step for Undo. It's saved, opened and undone with the worksheet.
The sample has none, and both kinds of New clear it.

Proved:

- In stock lists each yarn that's in the order or has stock, once, by count and then plies.
- A yarn has one stock, whatever it was spun for, and that goes to its lines from the top. Each line
  takes what it needs, or all that's left, even if sharing would save a bag. So stock is used before
  anything is bought, and only once.
- From stock and Order add up to Needed on each line, and none is below 0.
- No edit of a style, a loom or the allowances changes the stock, even if its yarn leaves the order.
  Only the code behind the In stock fields sets it, and only the code behind New clears it all.
- Stock changes no style, and nothing that's solved for one.

## Shared warps

Styles share a warp if they can be warped and sized as one lot. The report **Shared warps** also says
which of them can be woven off the very same beams.

Proved:

- Two accepted styles have the same warp mark exactly when they have the same pile yarn, ground yarn
  and ends per cm.

## Saving and printing

The browser keeps the worksheet, even through a crash. Undo takes back the last 200 changes, until a
reload or a change in another tab. **Save** and **Open** keep the worksheet in a file. New and Open ask
first if they'd change a worksheet that has any styles or stock. They also ask, and say so, whenever
they'd change the looms or the allowances.

A worksheet is checked whenever it's read from a file or from the browser. It's refused if a value is
out of range, a loom's limits cross, an id repeats, a style has no loom, an open cell is locked, or the
stock lists a yarn twice or at 0. So is a file that has no ids left to give. An older worksheet opens
with its border cells at `same`, 60 as each loom's Most border picks, and no stock.

**Print** gives the chosen columns and the report that's showing, on A4 or Letter in landscape. Long
names wrap, and All columns goes on in a second table, which repeats each style's name.

## Known limits

- The grid cuts long names short. The card and the printout give them whole.
- Ctrl+Z in an allowance's field counts only once the field is left.
- A paste that's turned down among the looms can also say "Changed", though nothing was.
- Replace doesn't ask again if another tab changes the looms while the question is up.

## The code

site/src/rules has the arithmetic, the edits and their claims. site/src/words turns those into text and
back, site/src/views draws them, and site/src/worksheet.stet holds the state. Tests lie beside their
subjects, and share what's in the two files called helpers.tests.

Of Stet's parts, the page uses the look, data_table and its grid, undo, tabs, menus, dialog, toasts,
shortcuts, combobox, uploads and icons. A Loom cell has the combobox in place of the grid's select,
which can't take a typed name. The page leaves out tooltips, since a line under the grid explains the
current cell to the keyboard and to touch as well. It leaves out panes, since the grid and the reports
scroll and print as one page. The strip is a drawing and In stock is a row of fields, so neither is a
table. The tables don't sort, so that a row never moves while it's typed in. A column grows to fit its
figures, and its table scrolls sideways if it has to.
