// Sorts the rows of a grid into groups of identical ones.
import ./grid { Grid }

// Groups are numbered from 0, in the order that they first appear.
pub data Groups { group_of_row: List<Size>, first_rows: List<Size> }

pub fn of_rows(rows: Grid) -> Groups {
  claim result.group_of_row.size == rows.height

  // Every row is identical to its group's first row.
  claim every first in result.first_rows { first < rows.height }
  claim every group, first in result.first_rows { result.group_of_row[first] == group }
  claim every y, group in result.group_of_row {
    group < result.first_rows.size and rows.row(result.first_rows[group]) == rows.row(y)
  }

  // No two groups are alike.
  claim every a, first_a in result.first_rows {
    every b, first_b in result.first_rows { a == b or rows.row(first_a) != rows.row(first_b) }
  }

  // So two rows are in one group just when they have the same cells.
  claim every a in 0..rows.height {
    every b in 0..rows.height {
      (result.group_of_row[a] == result.group_of_row[b]) == rows.are_alike(a, b)
    }
  }

  var seen = Map<[u64], Size>(), group_of_row = List<Size>(), first_rows = List<Size>()
  for y in 0..rows.height {
    invariant group_of_row.size == y
    invariant every number, first in first_rows {
      first < y and seen.get(rows.row(first)) == number and group_of_row[first] == number
    }

    invariant every row, number in seen {
      number < first_rows.size and rows.row(first_rows[number]) == row
    }

    group: Size = seen.get_or_insert(rows.row(y), first_rows.size)
    if group == first_rows.size { first_rows.push(y) }
    group_of_row.push(group)
  }

  prove every a in 0..rows.height {
    every b in 0..rows.height { (group_of_row[a] == group_of_row[b]) == rows.are_alike(a, b) }
  } by {
    grid.alike_rows_are_equal(rows, a, b)

    // Without this, the proof needs a long search.
    prove rows.row(first_rows[group_of_row[a]]) == rows.row(a)
      and rows.row(first_rows[group_of_row[b]]) == rows.row(b)
  }

  Groups { group_of_row, first_rows }
}
