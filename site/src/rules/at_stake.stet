// What the planner would lose if another worksheet replaced hers.
import ./loom { Loom }
import ./sheet { Sheet }

// The styles and the stock are at stake whenever anything would change. The looms and the
// allowances are only if they would change themselves.
pub data AtStake { styles: Size, stock: Bool, looms: Bool, allowances: Bool }

// Returns none if there's nothing to ask about.
pub fn at_stake(current: Sheet, next: Sheet) -> AtStake? {
  if next == current { return none }
  styles = current.styles.size
  stock = not current.stock.is_empty()
  looms = looms_as_shown(next) != looms_as_shown(current)
  allowances = next.mill != current.mill
  if styles == 0 and not stock and not looms and not allowances { return none }
  AtStake { styles, stock, looms, allowances }
}

// The same looms may have other ids in a file.
fn looms_as_shown(sheet: Sheet) -> List<Loom> { sheet.looms.map(loom => Loom { ..loom, id: 0 }) }
