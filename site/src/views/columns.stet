// Columns for the page's tables. None of them sorts, since each table's order means something.
import extra/data_table { Column, Width }

pub fn plain(field: Str, label: Str, width: Width? = none) -> Column {
  data_table.column(field, label, sortable: false, width: width)
}

pub fn figure(field: Str, label: Str, width: Width? = none) -> Column {
  Column { ..plain(field, label, width: width), numeric: true }
}
