test "a sample that's taken out leaves no trace" {
  small = Sample { size: 3, weight: 10, row: 1 }
  large = Sample { size: 1000, weight: 90_000_000, row: 1 }
  var sums = Sums()
  sums.add(small)
  sums.add(large)
  sums.remove(large)
  expect sums.tallies(3) == [Tally {}, Tally.of(small), Tally {}]
}

test "sums stop being exact where a float starts to round, and don't start again" {
  sample = Sample { size: 1, weight: (1 << 26) + 1, row: 0 }
  var sums = Sums()
  sums.add(sample)
  expect sums.is_exact
  sums.add(sample)
  sums.remove(sample)
  expect not sums.is_exact
}

test "sums stop being exact before they could overflow" {
  sample = Sample { size: 1 << 56, weight: i128(1) << each(56, 62, 100), row: 0 }
  var sums = Sums()
  for _ in 0..200 { sums.add(sample) }
  expect not sums.is_exact
}
