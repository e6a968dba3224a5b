// Adding, copying, removing and locking styles.
part of sheet

// Returns the new style's id.
pub fn Sheet.add_style(edit self) -> Int {
  claim @styles.size == (old @styles).size + 1 and @styles[..@styles.size - 1] == old @styles
  claim @styles.last() is some(added) and added.id == result and added.locked.is_empty()
  claim @looms == old @looms and @mill == old @mill

  name = Name.of("Style {@styles.size + 1}") else panic("that's a short name")
  @styles.push(Style(@next_id, name, @looms[0].id))
  @next_id += 1
  @next_id - 1
}

// Puts a copy of a style below it, and returns the copy's id.
pub fn Sheet.duplicate_style(edit self, id: Int) -> Int? {
  spec before = old @styles
  claim (result is none) == before.all(style => style.id != id)
  claim if result is none { @styles == before }
  claim every i, original in before {
    if original.id == id and result is some(copy_id) {
      @styles == before[..i + 1] + [original.duplicate(copy_id)] + before[i + 1..]
    }
  }

  claim @looms == old @looms and @mill == old @mill

  at = try @styles.find_where(style => style.id == id)
  @styles.insert(at + 1, @styles[at].duplicate(@next_id))
  @next_id += 1
  @next_id - 1
}

pub fn Sheet.remove_style(edit self, id: Int) {
  claim @styles == (old @styles).filter(style => style.id != id)
  claim @looms == old @looms and @mill == old @mill

  at = @styles.find_where(style => style.id == id) else return
  _ = @styles.remove(at)
}

pub fn Sheet.set_locked(edit self, id: Int, cell: Cell, is_locked: Bool) {
  claim @styles.size == (old @styles).size and @looms == old @looms and @mill == old @mill
  claim every i, before in old @styles {
    if before.id == id {
      sets_lock(before, @styles[i], cell, is_locked)
    } else {
      @styles[i] == before
    }
  }

  at = @styles.find_where(style => style.id == id) else return
  @styles[at].set_locked(cell, is_locked)
}
