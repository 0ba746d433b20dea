test "a sample that's taken out leaves no trace" {
  small = Sample { size: 3, weight: 10, row: 1 }
  large = Sample { size: 1000, weight: 90_000_000, row: 1 }
  var sums = Sums()
  sums.add(1, small)
  sums.add(2, large)
  sums.remove(2, large)
  expect sums.tallies(3) == [Tally {}, Tally.of(small), Tally {}]
}

test "sums stop being exact where a float starts to round, and don't start again" {
  sample = Sample { size: 1, weight: (1 << 26) + 1, row: 0 }
  var sums = Sums()
  sums.add(1, sample)
  expect sums.is_exact
  sums.add(2, sample)
  sums.remove(2, sample)
  expect not sums.is_exact
}

test "sums stop being exact before they could overflow" {
  sample = Sample { size: 1 << 56, weight: i128(1) << each(56, 62, 100), row: 0 }
  var sums = Sums()
  for serial in 0..200 { sums.add(serial, sample) }
  expect not sums.is_exact
}
