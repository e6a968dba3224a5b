// What to buy from the spinner, for every style that can be made.
import browser
import icons { Icon }
import extra/data_table
import ../rules/order { yarn_order }
import ../rules/purchase { take_off_stock }
import ../words/figures { percent }
import ../words/order_rows { order_csv, order_row, run_row, total_kilograms }
import ../worksheet
import ./columns { figure, plain }
import ./in_stock { InStock }

const order_columns = [
  plain("yarn", "Yarn\nNe", width: 56),
  plain("role", "Use", width: 104),
  figure("needed", "Needed\nkg", width: 74),
  figure("from_stock", "From stock\nkg", width: 90),
  figure("to_buy", "Order\nkg", width: 74),
  figure("bags", "Bags\n100 lb", width: 56),
  plain("styles", "For", width: 190),
]

const run_columns = [
  plain("name", "Style", width: 110),
  figure("woven", "Woven\npieces", width: 70),
  figure("pile", "Pile\nkg", width: 70),
  figure("ground", "Ground\nkg", width: 70),
  figure("weft", "Weft\nkg", width: 70),
  figure("border", "Border\nkg", width: 70),
]

pub view YarnOrder() {
  live lines = yarn_order(worksheet.runs)
  live purchases = take_off_stock(@lines, worksheet.sheet.stock)
  live to_buy = @purchases.map(purchase => purchase.to_buy())
  live rows = @purchases.map(purchase => order_row(purchase, worksheet.runs))
  live order =
    data_table.table(@rows, row => "{row.role} {row.yarn}", order_columns, is_paged: false)
  live run_rows = worksheet.runs.map(run => run_row(run))
  live by_style = data_table.table(@run_rows, row => "{row.id}", run_columns, is_paged: false)

  <LeftOut/>
  <div class="panels">
    <InStock ordered={@lines.map(line => line.yarn)}/>
    <section class="panel order">
      <header>
        <h3>
          "Order {total_kilograms(@to_buy)} kg, "
          "in {@to_buy.sum(line => line.bags()).with_noun("bag", "bags")}"
        </h3>
        <button
          disabled={@rows.is_empty()}
          on.click={Files.download(File([order_csv(@rows)], "yarn-order.csv"))}
        >
          <Icon name={icons.download}/>"Download as CSV"
        </button>
      </header>
      <data_table.Table
        table={@order}
        label="Yarn order"
        empty="There's nothing to order."
        class="report"
        cards={false}
      />
      <p class="note">
        "Needed includes the selvages, the weft across the lanes, and waste of "
        "{percent(worksheet.sheet.mill.warp_waste)} on the warps and "
        "{percent(worksheet.sheet.mill.weft_waste)} on the weft."
      </p>
    </section>
    <section class="panel by-style">
      <header><h3>"By style"</h3></header>
      <data_table.Table
        table={@by_style}
        label="Yarn by style"
        empty="No style can be made yet."
        class="report"
        cards={false}
      />
      <p class="note">
        "The last row across the loom is woven whole, so there may be a few pieces over."
      </p>
    </section>
  </div>
}

pub view LeftOut() {
  live names = worksheet.plans.filter(plan => plan.made() is none).map(plan => plan.style.name)

  if not @names.is_empty() {
    <p class="alert warning left-out">"Refused, and so left out: {@names.join(", ")}."</p>
  }
}
