// The mill's looms, with their limits, and the allowances that every style shares.
import icons { Icon }
import extra/data_table
import extra/data_table/grid
import widgets/toasts
import ../rules/allowances { Allowances }
import ../rules/loom { Loom }
import ../rules/sheet { NameLocked, NameTaken }
import ../rules/towel { Percent }
import ../words/edits
import ../worksheet
import ./columns { figure, plain }

const loom_columns = [
  plain("name", "Loom", width: 120),
  figure("reed", "Reed width\ncm", width: 90),
  figure("selvage", "Selvage\ncm each side", width: 90),
  figure("lane", "Lane\ncm between", width: 86),
  figure("lowest_loop", "Lowest loop\nmm", width: 96),
  figure("highest_loop", "Highest loop\nmm", width: 100),
  figure("fewest_picks", "Min picks\nper cm", width: 80),
  figure("most_picks", "Max picks\nper cm", width: 82),
  figure("most_border_picks", "Most border\npicks per cm", width: 96),
  figure("fewest_ends", "Min ends\nper cm", width: 78),
  figure("most_ends", "Max ends\nper cm", width: 80),
  figure("coarsest", "Coarsest yarn\nNe ÷ plies", width: 108),
  figure("finest", "Finest yarn\nNe ÷ plies", width: 90),
]

pub view Mill() {
  <div class="panels">
    <Looms/>
    <AllowanceFields mill={worksheet.sheet.mill}/>
  </div>
}

view Looms() {
  live table =
    data_table.table(worksheet.sheet.looms, loom => "{loom.id}", loom_columns, is_paged: false)
  live cursor = grid.cursor(@table, can_edit: (_, _) => true, on.edit: change_looms(value))
  live current = if @cursor.cell is some(at) { worksheet.sheet.looms.get(at.line) } else { none }

  <section class="panel looms">
    <header>
      <h3>"Looms and their limits"</h3>
      <div class="row">
        <button on.click={add_loom()}><Icon name={icons.plus}/>"Add loom"</button>
        if @current is some(loom) {
          <button on.click={remove_loom(loom)}>
            <Icon name={icons.trash}/>"Remove {loom.name}"
          </button>
        }
      </div>
    </header>
    <grid.Grid table={@table} cursor={@cursor} label="Looms" class="sheet pin-first"/>
  </section>
}

fn change_looms(typed: [grid.Edit<Loom>]) {
  var sheet = worksheet.draft()
  for row in typed {
    newest = sheet.looms.first_where(loom => loom.id == row.after.id) else continue
    changed = edits.enter_in_loom(newest, row.after, row.fields) else return toasts.show(
      "That crosses a limit set in another tab. Nothing was changed.",
      kind: :error,
    )

    sheet.change_loom(changed) catch e {
      why = match e {
        NameTaken(taken) => "Another loom is called {taken.name}."
        NameLocked(lock) => "{lock.style} is locked to {lock.loom}. Unlock it to rename the loom."
      }

      return toasts.show("{why} Nothing was changed.", kind: :error)
    }
  }

  worksheet.save(sheet)
}

fn add_loom() {
  var sheet = worksheet.draft()
  sheet.add_loom()
  worksheet.save(sheet)
}

fn remove_loom(loom: Loom) {
  var sheet = worksheet.draft()
  if sheet.looms.size == 1 {
    return toasts.show("The mill needs at least one loom.", kind: :error)
  }

  if not sheet.can_remove_loom(loom.id) {
    return toasts.show("Move the styles off {loom.name} first.", kind: :error)
  }

  sheet.remove_loom(loom.id)
  worksheet.save(sheet)
}

view AllowanceFields(mill: Allowances) {
  <section class="panel allowances">
    <h3>"Allowances for every style"</h3>
    <div class="fields">
      <PercentField
        label="Warp take-up"
        share={mill.take_up}
        on.change={allow(Allowances { ..newest_allowances(), take_up: value })}
      >
        "How much longer a ground thread is than the cloth."
      </PercentField>
      <PercentField
        label="Draw-in"
        share={mill.draw_in}
        on.change={allow(Allowances { ..newest_allowances(), draw_in: value })}
      >
        "How much narrower the cloth is than it was in the reed."
      </PercentField>
      <PercentField
        label="Warp waste"
        share={mill.warp_waste}
        on.change={allow(Allowances { ..newest_allowances(), warp_waste: value })}
      >
        "Added to the order of pile and ground yarn."
      </PercentField>
      <PercentField
        label="Weft waste"
        share={mill.weft_waste}
        on.change={allow(Allowances { ..newest_allowances(), weft_waste: value })}
      >
        "Added to the order of weft and border yarn."
      </PercentField>
      <PercentField
        label="Weight tolerance"
        share={mill.tolerance}
        on.change={allow(Allowances { ..newest_allowances(), tolerance: value })}
      >
        "How far off the target whole threads may leave a towel."
      </PercentField>
    </div>
  </section>
}

view PercentField(label: Str, share: Percent, on.change: Percent, children: view()) {
  <label>
    {label}
    <span class="input">
      <input inputmode="decimal" aria-label={label} value={share} on.change={on.change(value)}/>
      <span>"%"</span>
    </span>
    <small>children()</small>
  </label>
}

// Another tab may have changed them since they were drawn.
fn newest_allowances() -> Allowances { worksheet.draft().mill }

fn allow(mill: Allowances) {
  var sheet = worksheet.draft()
  sheet.set_allowances(mill)
  worksheet.save(sheet)
}
