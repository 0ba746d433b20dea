import random

test largest_first {
  []                               => []
  [(1, 5), (2, 0), (1, 6), (1, 5)] => [1, 2, 0, 3]
  [(-3, 0), (0, 0), (-1, 9)]       => [1, 2, 0]
  [(1 << 58, 0), (0, 1 << 40), (0, 1), (0, 2), (0, 1)] => [0, 1, 3, 2, 4]
}

test "volumes at both ends of an i128 are ranked" {
  expect largest_first([(i128.min_value(), 0), (0, 0), (i128.max_value(), 0)]) == [2, 1, 0]
}

test "any spread of volumes is ranked as a plain sort would rank it" (seed: Int) {
  var rng = random.new(seed)
  (major_shift, minor_shift) = (rng.below(70), rng.below(70))
  pairs = List.filled_by(rng.below(300), _ => {
    major = i128(rng.between(-2, 2)) * (i128(1) << major_shift) + rng.below(2)
    (major, (i128(rng.below(3)) << minor_shift) + rng.below(3))
  })

  expect largest_first(pairs) == plain_largest_first(pairs)
}
