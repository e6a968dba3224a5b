// A Loom cell while it's edited: a field for the name, with the mill's looms listed under it. The
// grid's own select would search for the keys as they come, and stop at a loom that wasn't named.
import widgets/combobox
import ../rules/loom_names { name_key }
import ../words/loom_text
import ../worksheet
import ./style_cursor

// The field starts without the cell's `current` text, so that typing replaces the loom, which stays
// if nothing is typed or picked.
pub view LoomEditor(current: Text, first_text: Text) {
  var typed = loom_text.typed_so_far(first_text, current)
  live offered = worksheet.sheet.looms
    .filter(loom => name_key(loom.name).starts_with(name_key(@typed)))
    .map(loom => loom.name)
  live list = combobox.choices(@offered, on.pick: pick(value))

  fn set_text(text: Str) {
    style_cursor.cursor.set_text(if text.is_blank() { current } else { text })
  }

  fn pick(name: Str) {
    set_text(name)
    if style_cursor.cursor.keep() { style_cursor.focus() }
  }

  // The list gets only the arrows, so that Enter never takes a loom that the pointer has strayed
  // onto.
  fn press(key: KeyEvent) {
    if key.key is "ArrowUp" | "ArrowDown" and @list.press(key) {
      set_text(if @list.active is some(at) { @offered[at] } else { @typed })
    } else {
      style_cursor.cursor.press_in_editor(key)
    }
  }

  <input
    id={style_cursor.cursor.editor_id}
    role="combobox"
    autocomplete="off"
    aria-label="Loom"
    aria-autocomplete="list"
    aria-expanded={@list.is_showing}
    aria-controls={@list.id}
    aria-activedescendant={@list.active_id}
    placeholder={current}
    value={@typed}
    on.focus={@list.open()}
    on.input={
      @typed = value
      set_text(value)
      @list.start_over()
    }
    on.keydown={press(event)}
    on.blur={_ = style_cursor.cursor.keep()}
  />
  <combobox.Listbox list={@list} popup_label="Looms">
    view row(name) { {name} }
  </combobox.Listbox>
}
