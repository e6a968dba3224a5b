// Adding, changing and removing the mill's looms.
part of sheet

pub data NameTaken { name: Text }
pub data NameLocked { style: Text, loom: Text }

// The new loom starts with the last one's limits.
pub fn Sheet.add_loom(edit self) {
  claim @looms.size == (old @looms).size + 1 and @looms[..@looms.size - 1] == old @looms
  claim @styles == old @styles and @mill == old @mill

  var number = @looms.size + 1
  while @looms.any(loom => name_key(loom.name) == name_key("Loom {number}")) { number += 1 }
  name = Name.of("Loom {number}") else panic("that's a short name")
  @looms.push(Loom { ..@looms[@looms.size - 1], id: @next_id, name })
  @next_id += 1
}

// A style's loom is chosen by name, so no two may share one, and a locked cell's can't change.
pub fn Sheet.change_loom(edit self, changed: Loom) {
  spec is_renamed = any loom in old @looms { loom.id == changed.id and loom.name != changed.name }
  spec is_taken = any loom in old @looms {
    name_key(loom.name) == name_key(changed.name) and loom.id != changed.id
  }

  spec is_locked = any style in old @styles { style.loom == changed.id and style.is_locked(:loom) }
  claim fails == (is_renamed and (is_taken or is_locked))

  // The limits that are entered are the ones that are kept, and only for that loom.
  claim @looms.size == (old @looms).size and every i, before in old @looms {
    @looms[i] == if succeeds and before.id == changed.id { changed } else { before }
  }

  claim @styles == old @styles and @mill == old @mill

  at = @looms.find_where(loom => loom.id == changed.id) else return
  if @looms[at].name != changed.name {
    if @looms.any(loom => name_key(loom.name) == name_key(changed.name) and loom.id != changed.id) {
      fail NameTaken { name: changed.name }
    }

    if @styles.first_where(it => it.loom == changed.id and it.is_locked(:loom)) is some(style) {
      fail NameLocked { style: style.name, loom: @looms[at].name }
    }
  }

  @looms[at] = changed
}

// A loom stays while any style is on it, since moving the style could change a locked cell.
pub fn Sheet.can_remove_loom(self, id: Int) -> Bool {
  @looms.size > 1 and @styles.all(style => style.loom != id)
}

pub fn Sheet.remove_loom(edit self, id: Int) {
  claim @styles == old @styles and @mill == old @mill
  claim @looms
    == if (old self).can_remove_loom(id) {
      (old @looms).filter(loom => loom.id != id)
    } else {
      old @looms
    }

  if not @can_remove_loom(id) { return }
  at = @looms.find_where(loom => loom.id == id) else return
  _ = @looms.remove(at)
}
