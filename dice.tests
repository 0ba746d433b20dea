import random

test "batches give the numbers that drawing one at a time would" (seed: Int) {
  var dice = Dice(random.new(seed)), rng = random.new(seed)
  for _ in 0..3 * batch_size + 1 {
    luck = Luck.drawn(edit rng)
    expect dice.roll() == (luck, Wait.of(odds.draw_fraction(edit rng)))
  }
}
