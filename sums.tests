test "a sample that's taken out leaves no trace" {
  small = Sample { size: 3, unseen: 7.0, row: 1 }
  large = Sample { size: 1000, unseen: 90_000_000.0, row: 1 }
  var sums = Sums()
  sums.add(small)
  sums.add(large)
  sums.remove(large)
  expect sums.tallies(3) == [Tally {}, Tally.of(small), Tally {}]
}

test "sums stop being exact where a float starts to round, and don't start again" {
  (size, unseen) = each((1 << 52, 0), (1, 1 << 26))
  sample = Sample { size, unseen: F64(unseen), row: 0 }
  var sums = Sums()
  sums.add(sample)
  expect sums.is_exact
  sums.add(sample)
  sums.remove(sample)
  expect not sums.is_exact
}
