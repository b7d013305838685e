// Sorts the rows of a grid into groups of identical ones.
import ./grid { Grid }

// Groups are numbered from 0, in the order that they first appear.
pub data Groups { group_of_row: List<Size>, first_rows: List<Size> }

pub fn of_rows(rows: Grid) -> Groups {
  var seen = Map<[u64], Size>(), group_of_row = List<Size>(), first_rows = List<Size>()
  for y in 0..rows.height {
    group: Size = seen.get_or_insert(rows.row(y), first_rows.size)
    if group == first_rows.size { first_rows.push(y) }
    group_of_row.push(group)
  }

  Groups { group_of_row, first_rows }
}
