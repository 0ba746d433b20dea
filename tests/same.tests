// Gives the sampler and its plain version the same calls, and expects every answer to be equal, to
// the last byte of each range.
import bytesample { Options, Report, Sampler, Ticket }
import random { Rng }
import ./plain { PlainReport, PlainSampler }

type Pair { real: Sampler, plain: PlainSampler, tickets: List<(Ticket, Int)> = [] }

fn Pair.new(seed: Int, options: Options) -> Pair {
  Pair { real: Sampler.new(seed, options), plain: PlainSampler.new(seed, options) }
}

fn Pair.record(edit self, size: Size, label: Str) {
  ticket = @real.record(size, label)
  serial = @plain.record(size, label)
  expect ticket.was_chosen() == (serial != 0) and @real.weight(ticket) == @plain.weight(serial)
  expect @real.rate() == @plain.rate and @real.stored() == @plain.samples.size
  @tickets.push((ticket, serial))
}

// Releases the event that was recorded this many events ago, if there's been one.
fn Pair.release(edit self, age: Int) {
  (ticket, serial) = @tickets.get(@tickets.size - 1 - age) else return
  expect @real.release(ticket) == @plain.release(serial)
}

fn Pair.release_label(edit self, label: Str) {
  if @plain.release_label(label) is some(removed) {
    expect @real.release_label(label) == removed
  } else {
    expect @real.release_label(label) fails
  }

  expect @real.rate() == @plain.rate and @real.stored() == @plain.samples.size
}

fn expect_same(real: Report, plain: PlainReport) {
  expect real.all == plain.all and real.pooled == plain.pooled
  expect real.labels.map((label, usage) => (Text(label), usage)) == plain.labels
  expect real.pooled is not none or real.usage("never used") == plain.unseen
}

fn Pair.compare_growth(self, earlier: Pair) {
  (now, before) = (@real.snapshot(), earlier.real.snapshot())
  if @plain.growth_since(earlier.plain) is some(growth) {
    expect_same(now.growth_since(before), growth)
  } else {
    expect now.growth_since(before) fails
  }
}

fn Pair.compare_retention(self, start: Pair, end: Pair) {
  (first, second, third) = (start.real.snapshot(), end.real.snapshot(), @real.snapshot())
  if @plain.retention_between(start.plain, end.plain) is some(retention) {
    expect_same(third.retention_between(first, second), retention)
  } else {
    expect third.retention_between(first, second) fails
  }
}

fn Pair.compare(self, earlier: Pair) {
  expect @real.live() == @plain.live()
  expect @tickets.all(((ticket, serial)) => @real.weight(ticket) == @plain.weight(serial))
  expect_same(@real.snapshot().report(), @plain.report())
  @compare_growth(earlier)
  earlier.compare_growth(self)
}

// A power of two that's at most the largest size.
type Bits = Int where 0 <= it <= 56

// `rewind` goes back to a copy of the sampler, so that growth is also asked of two that diverged.
type Step = record(u8, Bits, u8) | release(u8) | release_label(u8) | remember | rewind

test "generated steps give the same answers" (
  seed: Int,
  rate_bits: Bits,
  cap: u8,
  max_labels: u8,
  steps: List<Step>,
) {
  options = Options { rate: (1 << rate_bits) + cap % 3, max_events: 1 + cap % 12, max_labels }
  var pair = Pair.new(seed, options)
  var earlier = copy pair, start = copy pair
  for step in steps {
    match step {
      :record(n, bits, label) => pair.record(Int(n) << min(bits, 48), "{label % 5}")
      :release(age) => pair.release(age % 8)
      :release_label(label) => pair.release_label("{label % 5}")
      :remember => (start, earlier) = (earlier, pair)
      :rewind => pair = start
    }

    pair.compare(earlier)
    pair.compare_retention(start, earlier)
    pair.compare_retention(earlier, start)
    earlier.compare_retention(start, pair)
  }
}

// Small caps make the rate rise and fall often, and to many different heights.
test "any snapshots among many recoveries give the same answers" (seed: Int) {
  var rng = random.new(seed)
  options = Options {
    rate: rng.between(1, 5),
    max_events: rng.between(1, 16),
    max_labels: rng.between(0, 5),
    recovery: true,
  }

  var pair = Pair.new(seed, options)
  var copies: List<Pair> = [pair]
  for _ in 0..12 {
    (count, largest) = (rng.between(1, 40), 1 << rng.between(1, 12))
    for step in 0..2 * count {
      if step < count {
        pair.record(rng.between(1, largest), "{rng.below(4)}")
      } else {
        pair.release(if rng.chance(0.9) { step - count } else { rng.below(pair.tickets.size) })
      }

      if rng.chance(0.1) { copies.push(pair) }
    }
  }

  pair.compare(copies[0])
  for at, end in copies {
    (start, now) = (copies[rng.below(at + 1)], copies[rng.below(copies.size)])
    now.compare(end)
    now.compare_retention(start, end)
  }
}

type Lifetimes = oldest_first | newest_first | any_order | in_bursts | by_label

// Labels of every length up to 200 bytes, some of which differ in just one byte.
fn draw_label(edit rng: Rng, variety: Int) -> Text {
  n = rng.below(1 + rng.below(variety))
  size = n * 7 % 200
  at = n % (size + 1)
  if n == 0 {
    ""
  } else {
    ".".repeat(at) + ["a", "b", "é"][n % 3] + ".".repeat(size - at)
  }
}

test "long runs give the same answers" (seed: Int, lifetimes: Lifetimes, recovery: Bool) {
  set_time_limit(120s)
  var rng = random.new(seed)
  bits = rng.between(1, 56)
  options = Options {
    rate: rng.between(1, 1 << rng.between(0, bits)),
    max_events: rng.between(1, 600),
    max_labels: rng.between(0, 400),
    recovery,
  }

  variety = rng.between(1, 400)
  var pair = Pair.new(seed, options)
  first = copy pair
  for _ in 0..4 {
    earlier = copy pair
    for n in 0..rng.below(800) {
      pair.record(rng.between(0, 1 << rng.between(bits / 2, bits)), draw_label(edit rng, variety))
      match lifetimes {
        :oldest_first => if rng.chance(0.95) { pair.release(200) }
        :newest_first => if rng.chance(0.9) { pair.release(0) }
        :any_order => pair.release(rng.below(pair.tickets.size))
        :in_bursts => if n % 300 == 0 {
          for age in 0..rng.below(500) { pair.release(age + 50) }
        }
        :by_label => if rng.chance(0.2) { pair.release_label(draw_label(edit rng, variety)) }
      }
    }

    pair.compare(earlier)
    pair.compare_growth(first)
    pair.compare_retention(first, earlier)
    pair.compare_retention(earlier, pair)
  }
}

fn heap_size(edit rng: Rng) -> Int {
  match rng.below(1000) {
    0 => rng.between(64 << 10, 1 << 20)
    1..=99 => rng.between(256, 16 << 10)
    else => rng.between(16, 256)
  }
}

test "a heap profiler's stream gives the same answers" {
  set_time_limit(120s)
  var pair = Pair.new(1, each(Options {}, Options { rate: 4096, max_events: 1000 }))
  var rng = random.new(2)
  stacks =
    List.filled_by(2000, n => "main;server::run;dispatch;module_{n % 40}::handler_{n};malloc")
  for _ in 0..5 {
    earlier = copy pair
    for _ in 0..10_000 {
      pair.release(9999)
      pair.record(heap_size(edit rng), stacks[rng.below(1 + rng.below(2000))])
    }

    pair.compare(earlier)
  }
}

test "rates beyond an Int give the same answers" {
  var pair = Pair.new(each(0..5), Options { rate: each(1, Int.max_value()), max_events: 3 })
  for round in 0..5 {
    earlier = copy pair
    for n in 0..1000 { pair.record((1 << 56) - n, "{n % 2}") }
    for age in 0..round * 100 { pair.release(age) }
    pair.compare(earlier)
  }

  expect pair.real.rate() > Int.max_value()
}
