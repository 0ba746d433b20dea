test "at a rate of 1, every event but an empty one is stored at its own size" {
  var sampler = Sampler.new(1, Options { rate: 1 })
  small = sampler.record(1, "a")
  large = sampler.record(1 << 56, "b")
  expect not sampler.record(0, "a").was_chosen()
  expect sampler.weight(small) == 1 and sampler.weight(large) == 1 << 56
  expect sampler.release(large) == 1 << 56 and sampler.live() == 1 and sampler.stored() == 1
}

test "a released ticket doesn't release the event that takes its place" {
  var sampler = Sampler.new(1, Options { rate: 1, max_events: 1 })
  first = sampler.record(10, "a")
  sampler.release(first)
  _ = sampler.record(20, "a")
  expect sampler.release(first) == 0 and sampler.live() == 20
}

test "another sampler's ticket releases nothing" {
  var ours = Sampler.new(1, Options { rate: 1 })
  var theirs = Sampler.new(2, Options { rate: 1 })
  _ = ours.record(10, "a")
  expect ours.release(theirs.record(10, "a")) == 0 and ours.live() == 10
}

test "seeds that are the same in their low 64 bits make different samplers" {
  (process, thread) = (i128(4242), 7)
  var ours = Sampler.new((process << 64) + thread, Options { rate: 1 })
  var theirs = Sampler.new(((process + 1) << 64) + thread, Options { rate: 1 })
  _ = ours.record(10, "a")
  ticket = theirs.record(99, "a")
  expect theirs.snapshot().growth_since(ours.snapshot()) fails NotEarlier {}
  expect ours.release(ticket) == 0 and ours.live() == 10
}

test "each bit of a seed has a say in the tickets and the choices" (start: i128) {
  var seeds = Set.of([start, ~start])
  for bit in 0..128 {
    for other in [bit, (bit + 1) % 128, (bit + 64) % 128] {
      seeds.add(start ^ ((i128(1) <<% bit) | (i128(1) <<% other)))
    }
  }

  samplers = seeds.keys().map(seed => Sampler.new(seed, Options { rate: 1 << 60 }))
  expect Set.of(samplers.map(sampler => sampler.store.samples.ledger.next_serial())).size
    == seeds.size
  expect Set.of(samplers.map(sampler => sampler.countdown)).size == seeds.size
}

test "a large event is caught among small ones, and outlasts their thinning" (seed: Int) {
  var sampler = Sampler.new(seed, Options { rate: 16, max_events: 20 })
  large = sampler.record(1 << 30, "large")
  for _ in 0..1000 { _ = sampler.record(16, "small") }
  expect sampler.rate() > 16 and sampler.weight(large) == 1 << 30
}

test "record_by chooses as record does, and makes no label for a skipped event" {
  var eager = Sampler.new(1, Options { rate: 1000 })
  var lazy = Sampler.new(1, Options { rate: 1000 }), made = 0
  for n in 0..1000 {
    ticket = lazy.record_by(10, () => {
      made += 1
      "site {n}"
    })

    expect ticket == eager.record(10, "site {n}")
  }

  expect made == lazy.stored() and 0 < made < 30
  expect lazy.totals.labels.names == eager.totals.labels.names
}

test "the largest events keep to the smallest cap" {
  var sampler = Sampler.new(each(0..20), Options { rate: 1, max_events: 1 })
  for _ in 0..5000 {
    _ = sampler.record(1 << 56, "a")
    expect sampler.stored() <= 1
  }

  expect sampler.rate() > Int.max_value()
}

// Whether a count of successes is within four standard deviations of what these chances give.
fn fits(successes: Int, chances: [F64]) -> Bool {
  F64(successes).is_near(chances.sum(), 4.0 * chances.map(p => p * (1.0 - p)).sum().sqrt())
}

fn plain_chance(size: Int, rate: Rate) -> F64 { 1.0 - (1.0 - 1.0 / F64(rate)).powi(size) }

test "an event's chance doesn't depend on the one before it, or on whether that was chosen" {
  size = each(1, 30, 250)
  size_before = each(1, 99, 100, 400)
  follows_chosen = each(false, true)
  var sampler = Sampler.new(1, Options { rate: 100 }), chances = List<F64>(), chosen = 0
  for _ in 0..10_000 {
    before = sampler.record(size_before, "before")
    ticket = sampler.record(size, "after")
    sampler.release(before)
    sampler.release(ticket)
    if before.was_chosen() != follows_chosen { continue }
    chances.push(plain_chance(size, 100))
    chosen += Int(ticket.was_chosen())
  }

  expect chances.size > 50 and fits(chosen, chances)
}

test "the event after a thinning has the chance for the new rate" {
  var chances = List<F64>(), chosen = 0
  for seed in 0..3000 {
    var sampler = Sampler.new(seed, Options { rate: 100, max_events: 3 })
    while sampler.rate() == 100 { _ = sampler.record(60, "before") }
    if sampler.stored() == 3 { continue }  // It might thin again.
    chances.push(plain_chance(100, sampler.rate()))
    chosen += Int(sampler.record(100, "after").was_chosen())
  }

  expect chances.size > 1000 and fits(chosen, chances)
}

test "labels have no say in what's chosen" (seed: Int, events: List<(u8, u8)>) {
  options = Options { rate: 20, max_events: 3, max_labels: 2 }
  var varied = Sampler.new(seed, options), uniform = Sampler.new(seed, options)
  for (size, label) in events {
    expect varied.record(size, "{label}") == uniform.record(size, "same")
    expect varied.live() == uniform.live()
  }
}

test "the coarsest starting rate works with the largest events" {
  var sampler = Sampler.new(each(0..20), Options { rate: Int.max_value(), max_events: 1 })
  for _ in 0..5000 { _ = sampler.record(1 << 56, "a") }
  total = sampler.snapshot().report().all.total
  expect 0 < total.low < total.value < total.high
}
