# Towel Construction Worksheet

A worksheet for the planner at a terry mill. It works back from the finished size and weight that a
buyer asks for to the loom settings and the yarn to order, allowing for shrinkage in weaving, washing
and hemming. It runs in the browser, with no server, and keeps the worksheet there.

It's written in Stet, whose pages are experimental. It has been tried only in Chromium.

    stet run --watch    # serves it at http://127.0.0.1:8080
    stet prove          # proves the claims
    stet test           # runs the tests, most of the page's in Chromium
    stet release        # writes the site to site/dist

## Using it

1. Enter the mill's looms and their limits under **Looms and allowances**. Those in the sample, and
   its shrinkages, are only examples.
2. Type a style in each row, or paste over rows from a spreadsheet. A weight can be `500 gsm`,
   `490 g` or `13 lb/doz`, a size `70` (cm) or `27 in`, and a yarn `16/1` or `20/2`.
3. One cell in a row is **open**, and the page solves for it. That starts as the loop height. Clear
   any other size, yarn, setting or loss to open that instead, or the weight to see what the settings
   give. Typing in the open cell closes it, and the row is then only checked against its target.
4. **Lock** (F4) the cells that are agreed.
5. Read the **Loom card** of the row that you're in, the **Yarn order** and the **Shared warps**. A
   refused style's card offers the changes that would make it.

Undo takes back the last 200 changes, until a reload or a change in another tab. Save and Open
keep the worksheet in a file.

## How a towel is worked out

| | |
|-|-|
| Ground ends | (width + two side hems) ÷ (1 − width shrinkage) ÷ (1 − draw-in) × ends per cm, rounded up |
| Pile ends | the same, without the side hems |
| Rows of loops | (length − two borders) ÷ (1 − length shrinkage) × picks per cm ÷ 3, rounded up |
| Flat picks | (two borders + two end hems) ÷ (1 − length shrinkage) × picks per cm, rounded up |
| A ground thread | the length off the loom × (1 + take-up) |
| A pile thread | the length off the loom + twice the loop height for each row of loops |
| A pick | the towel's width in the reed |
| Finished weight | the three yarns at 840 yards × Ne ÷ plies to the pound, × (1 − washing loss) × (1 − hemming loss) |
| Yarn to order | whole rows of towels, with their selvages and the weft across the lanes, plus waste |

This is a model of three-pick terry in which borders have the terry's weft and picks. It hasn't been
checked against woven towels, so correct the losses from a washed sample.

## The rules that it keeps

These are **proved** for every input, by the claims in site/src/rules.

- **Thread counts and towels across are whole numbers.** The ends and picks are enough for the
  finished size after shrinkage and hems, with less than one end and four picks to spare.
- **The layout never exceeds the loom's width,** with its selvages and lanes, and one more towel
  wouldn't fit.
- **Locked cells never change.** No entry or offered change to a style alters one, a locked cell is
  never the open one, and the solver changes only the open cell.
- **A style is accepted only within its own loom's limits,** and within the tolerance of its target
  unless the weight is open.
- **A target beyond all that the limits allow is refused,** however close it is, and nothing that the
  loom allows in the open cell comes nearer than the towel that's shown. The only other refusals are a
  miss by more than the tolerance, and typed cells that the loom can't weave at all.
- **The order has enough yarn** for every piece of each accepted style. Each of its yarns is on one line
  for each use, and that line is the sum of its styles. A refused style has no run to order for.
- **Two accepted styles have the same warp mark exactly when** they have the same pile yarn, ground
  yarn and ends per cm.

Those proofs take a towel's weight from the formula above, which is **only tested**, against a plain
version and figures worked out separately. So are the conversions to gsm and lb/doz, the pile ends, the
selvage and waste in the order, the gathering of every accepted style into it, the beams, the reading of
what's typed or pasted, Undo, saving, and all that the page draws and says.

## Where the brief was silent

- The tolerance, 3% at first, is for whole threads that can't hit a weight exactly, and for a row with
  no open cell. It never excuses a target past a machine limit.
- If a typed setting is itself past a limit, the card gives the nearest weight with that setting
  brought back to the limit. A towel that's too wide for the reed, or all border, has no nearest weight.
- A lock guards a cell, and not its row. Removing the row, opening a file or starting anew takes it
  away, and Undo brings it back. A paste skips locked cells and says so.
- Styles share a warp if they can be warped and sized as one lot. Shared warps also says which of them
  can be woven off the very same beams.
- Gsm is over the whole hemmed towel, and yarn comes in bags of 100 lb.

## The code

site/src/rules has the arithmetic and its claims, site/src/words turns that into text and back, and
site/src/views draws it. site/src/worksheet.stet holds the state.

Of Stet's parts it uses the look, data_table and its grid, undo, tabs, menus, dialog, toasts, shortcuts,
uploads and icons. It leaves tooltips, since a line under the grid explains the current cell to the
keyboard and to touch as well, and panes, since the grid and the reports scroll and print as one
page. The tables don't sort, so that a row never moves while it's typed in.
