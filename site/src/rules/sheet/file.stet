// A worksheet as a file.
part of sheet

// No planner adds this many styles, so a file that counts past it has been damaged.
const most_ids = 1_000_000_000_000

pub fn read_file(text: Str) -> Sheet? {
  sheet = try json.try_decode<Sheet>(text)
  if sheet.next_id <= most_ids { sheet } else { none }
}

pub fn write_file(sheet: Sheet) -> Text { json.pretty(json.encode(sheet)) }
