// Draws the random numbers for chosen events ahead of time. A caller's next events have to wait for
// each new gap, and a batch of logarithms takes little longer than one.
import random { Rng }
import ./events { Luck }
import ./odds { Wait }

const batch_size = 32

// Has an item in each array for each roll of a batch.
pub type Dice {
  rng: Rng,
  used: Size = batch_size,
  draws: [F64; batch_size] = [0.0; batch_size],
  roundings: [F64; batch_size] = [0.0; batch_size],
  fractions: [F64; batch_size] = [0.0; batch_size],
  close_waits: [F64; batch_size] = [0.0; batch_size],
} where used <= batch_size

pub fn Dice.new(rng: Rng) -> Dice { Dice { rng } }

// Returns a chosen event's luck, and the wait that follows it.
pub inline fn Dice.roll(edit self) -> (Luck, Wait) {
  if @used == batch_size { @refill() }
  at = @used
  @used += 1
  luck = Luck { draw: @draws[at], rounding: @roundings[at] }
  (luck, Wait { fraction: @fractions[at], close: @close_waits[at] })
}

simd fn Dice.refill(edit self) {
  var rng = copy @rng
  for at in 0..batch_size {
    Luck { draw, rounding } = Luck.drawn(edit rng)
    (@draws[at], @roundings[at], @fractions[at]) = (draw, rounding, odds.draw_fraction(edit rng))
  }

  for at in 0..batch_size { @close_waits[at] = Wait.of(@fractions[at]).close }
  @rng = rng
  @used = 0
}
