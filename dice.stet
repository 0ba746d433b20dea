// Draws the random numbers for chosen events ahead of time. A caller's next events have to wait for
// each new gap, and a batch of logarithms takes little longer than one.
import random { Rng }
import ./events { Luck }
import ./odds { Wait }

const batch_size = 32

// Has an item in each array for each roll of a batch.
pub type Dice {
  rng: Rng,
  used: Size = batch_size,
  draws: [F64; batch_size] = [0.0; batch_size],
  roundings: [F64; batch_size] = [0.0; batch_size],
  fractions: [F64; batch_size] = [0.0; batch_size],
  close_waits: [F64; batch_size] = [0.0; batch_size],

  // What the generator was before each roll of the batch, and after the last.
  states: ProofOnly<List<Rng>>,
} where used <= batch_size
  claim @states.size == batch_size + 1 and identical(@states[batch_size], @rng)
  claim every at in @used..batch_size {
    roll = plain_roll(@states[at])
    identical(roll.luck, Luck { draw: @draws[at], rounding: @roundings[at] })
      and identical(roll.wait, Wait { fraction: @fractions[at], close: @close_waits[at] })
      and identical(roll.rest, @states[at + 1])
  }

pub data Roll { luck: Luck, wait: Wait, rest: Rng }

// What one roll takes from a generator, and the generator that's left. Only claims use this.
pub fn plain_roll(start: Rng) -> Roll {
  var rng = copy start
  luck = Luck.drawn(edit rng)
  wait = Wait.of(odds.draw_fraction(edit rng))
  Roll { luck, wait, rest: rng }
}

// The generator as it would be if nothing had been drawn ahead of time.
pub spec fn Dice.source(self) -> Rng { @states[@used] }

pub fn Dice.new(rng: Rng) -> Dice {
  claim identical(result.source(), rng)

  Dice { rng, states: proof_only(range_list(0, batch_size + 1).map(_ => rng)) }
}

// Returns a chosen event's luck, and the wait that follows it.
pub inline fn Dice.roll(edit self) -> (Luck, Wait) {
  claim identical(
    Roll { luck: result.0, wait: result.1, rest: @source() },
    plain_roll((old self).source()),
  )

  if @used == batch_size { @refill() }
  at = @used
  @used += 1
  luck = Luck { draw: @draws[at], rounding: @roundings[at] }
  (luck, Wait { fraction: @fractions[at], close: @close_waits[at] })
}

simd fn Dice.refill(edit self) {
  claim @used == 0 and identical(@source(), old @rng)

  var rng = copy @rng
  spec var states = [rng] + []
  for at in 0..batch_size {
    invariant states.size == at + 1 and identical(states[0], @rng) and identical(states[at], rng)
    invariant every done in 0..at {
      roll = plain_roll(states[done])
      identical(roll.luck, Luck { draw: @draws[done], rounding: @roundings[done] })
        and identical(roll.wait, Wait.of(@fractions[done]))
        and identical(roll.rest, states[done + 1])
    }

    Luck { draw, rounding } = Luck.drawn(edit rng)
    (@draws[at], @roundings[at], @fractions[at]) = (draw, rounding, odds.draw_fraction(edit rng))
    spec states = states + [rng]
  }

  for at in 0..batch_size { @close_waits[at] = Wait.of(@fractions[at]).close }

  @rng = rng
  @used = 0
  @states = proof_only(states)
}
