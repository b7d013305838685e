import ../samples { packed, plain_distance, random_cells, some_numbers }

test "every distance matches a plain version's, in one job or several" {
  (rows, few, many) = each((1, 1, 1), (65, 3, 40), (2100, 32, 130), (9000, 31, 70))
  cells = random_cells(rows, 130, rows)
  (some_few, some_many) = (some_numbers(few, 130, 1), some_numbers(many, 130, 2))
  comparison = Comparison(packed(cells), some_few, some_many)
  for place, shaft in some_few {
    expect comparison.distances(place)
      == some_many.map(other => plain_distance(cells[shaft], cells[other]))
  }
}
