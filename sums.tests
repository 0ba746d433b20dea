test "a sample that's taken out leaves no trace" {
  var sums = Sums()
  sums.add(row: 1, size: 3, weight: 10)
  sums.add(row: 1, size: 1000, weight: 90_000_000)
  sums.remove(row: 1, size: 1000, weight: 90_000_000)
  expect sums.tallies(3) == [Tally {}, Tally.of(3, 10), Tally {}]
}

test "sums stop being exact where a float starts to round, and don't start again" {
  (size, weight) = each((1 << 52, 1 << 52), (1, (1 << 26) + 1))
  var sums = Sums()
  sums.add(0, size, weight)
  expect sums.is_exact
  sums.add(0, size, weight)
  sums.remove(0, size, weight)
  expect not sums.is_exact
}
