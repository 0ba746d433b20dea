import random

test "a chosen event survives a coarser rate by the ratio of its two chances" {
  var rng = random.new(1), survivors = 0
  for _ in 0..20_000 {
    luck = Luck.drawn(edit rng)
    expect luck.survives(1000, Odds(1000), Odds(1000))
    survivors += Int(luck.survives(1000, Odds(1000), Odds(4000)))
  }

  // (1 - exp(-1/4)) / (1 - exp(-1)) is 0.350, and a standard deviation is 0.0034.
  expect (F64(survivors) / 20_000.0).is_near(0.350, 0.012)
}
