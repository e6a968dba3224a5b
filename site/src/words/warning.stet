// What New and Open say before they replace the worksheet.
import ../rules/at_stake { AtStake }

pub fn warning(lost: AtStake) -> Text {
  var held = List<Text>(), changed = List<Text>(), sentences = List<Text>()
  if lost.styles > 0 { held.push(lost.styles.with_noun("style", "styles")) }
  if lost.stock { held.push("yarn in stock") }
  if lost.looms { changed.push("looms") }
  if lost.allowances { changed.push("allowances") }
  if not held.is_empty() { sentences.push("It has {held.join(" and ")}.") }
  if not changed.is_empty() {
    sentences.push("The {changed.join(" and the ")} would change.")
  }

  "{sentences.join(" ")} Undo can bring it back, but not after a reload."
}
