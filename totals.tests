fn add_up(max_labels: Size, events: [(Str, Int)]) -> (List<Text>, List<i128>) {
  var totals = Totals.new(max_labels)
  for (label, weight) in events { totals.add(label, totals.row_for(label), Tally { weight }) }
  names = totals.labels.names
  (List.filled_by(names.count(), row => Text(names.at(row))), totals.rows.map(row => row.weight))
}

test "each label has its own total, and nothing is pooled while there's room" {
  expect add_up(2, [("a", 1), ("b", 10), ("a", 100)]) == (["a", "b"], [101, 10, 0])
}

test "labels past the cap are pooled, and the earlier ones keep counting" {
  expect add_up(1, [("a", 1), ("b", 10), ("c", 100), ("a", 1000)]) == (["a"], [1001, 110])
}

test "with a cap of 0, everything is pooled" {
  expect add_up(0, [("a", 1), ("b", 10)]) == ([], [11])
}

test "a label keeps the row that it was first counted in" (max_labels: u8, labels: List<u8>) {
  var totals = Totals.new(max_labels % 20), first_rows = Map<Text, Size>()
  for n in labels {
    label = "site {n % 30}"
    row = totals.row_for(label)
    totals.add(label, row, Tally { weight: 1 })
    expect first_rows.get_or_insert(label, row) == row
    expect first_rows.all((earlier, first_row) => totals.row_for(earlier) == first_row)
  }
}
