// The yarn that the mill already has, with a field for each.
import widgets/toasts
import ../rules/towel { Yarn }
import ../words/cell_text { read_stock, write_stock }
import ../words/figures { yarn_text }
import ../worksheet
import ./undo_keys

pub view InStock(ordered: [Yarn]) {
  live yarns = worksheet.sheet.stock.ledger(ordered)

  <section class="panel stock">
    <h3>"In stock"</h3>
    <div class="fields">
      for yarn in @yarns key yarn_text(yarn) {
        saved = write_stock(worksheet.sheet.stock.of(yarn))
        <label>
          <span class="yarn">{yarn_text(yarn)}</span>
          <span class="input">
            <input
              inputmode="decimal"
              aria-label="{yarn_text(yarn)} in stock, in kg"
              value={saved}
              on.change={enter_stock(yarn, value)}
              on.keydown={if value == saved { undo_keys.press_in_saved_field(event) }}
            />
            <span>"kg"</span>
          </span>
        </label>
      }
    </div>
    <p class="note">
      if @yarns.is_empty() {
        "Each yarn gets a field here once it's in the order."
      } else {
        "Stock is used before anything is bought. A yarn on several lines gives it to the top one first."
      }
    </p>
  </section>
}

pub fn enter_stock(yarn: Yarn, typed: Str) {
  kilograms = read_stock(typed) else return toasts.show(
    "The stock of {yarn_text(yarn)} must be a number from 0 to 1,000,000, with one decimal at most. "
      + "Nothing was changed.",
    kind: :error,
  )

  var sheet = worksheet.draft()
  sheet.set_stock(yarn, kilograms)
  worksheet.save(sheet)
}
