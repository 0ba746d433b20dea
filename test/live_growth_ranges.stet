// Counts how often growth's live range misses the truth, over more seeds than the tests have time
// for. Each case releases events of some sizes between two snapshots, and records others.
import bytesample { Estimate, Options, Sampler, Ticket }
import ../tests/helpers { check, release_all }
import ./range_checks { Batch, check_misses, median_width, seeds, volume }

fn live_growth(seed: Int, options: Options, released: [Batch], recorded: [Batch]) -> Estimate {
  var sampler = Sampler.new(seed, options), tickets = List<Ticket>()
  for batch in released { tickets += batch.record_in(edit sampler) }
  before = sampler.snapshot()
  release_all(edit sampler, tickets)
  for batch in recorded { batch.record_in(edit sampler) }

  growth = sampler.snapshot().growth_since(before)
  if options.max_labels == 0 {
    return growth.pooled?.live else panic("the events are pooled")
  }

  if growth.labels.size > 1 { growth.all.live } else { growth.usage("a").live }
}

// Checks that the ranges hold the truth often enough, and returns them.
fn ranges(name: Str, options: Options, released: [Batch], recorded: [Batch]) -> List<Estimate> {
  found = List.filled_by(seeds(), seed => live_growth(seed, options, released, recorded))
  check_misses(name, found, volume(recorded) - volume(released))
  found
}

fn small_and_large() {
  small = Batch { count: 500, size: 1000 }
  large = Batch { count: 3000, size: 4 << 20 }
  for (name, options, label) in [
    ("one label", Options {}, "a"),
    ("with recovery", Options { recovery: true }, "a"),
    ("the pool", Options { max_labels: 0 }, "a"),
    ("overall", Options {}, "b"),
  ] {
    found = ranges(name, options, [Batch { ..small, label }], [large])
    check(median_width(found) <= 25_000_000, "the ranges stay narrow")
    check(found[0].value == 12_587_134_456, "seed 0 gives its known value")
  }

  exact = live_growth(0, Options { rate: 1 }, [small], [large])
  check(exact.low == 12_582_412_000 and exact.high == exact.low, "a rate of 1 is exact")

  _ = ranges("shrinking", Options {}, [large], [small])
  _ = ranges("no growth", Options {}, [small, Batch { count: 1, size: 12_582_412_000 }], [large])
}

fn finer_rate() {
  _ = ranges(
    "a finer rate",
    Options { rate: 4096 },
    [Batch { count: 40, size: 100 }],
    [Batch { count: 3000, size: 32_768 }],
  )
  _ = ranges(
    "a larger cap",
    Options { rate: 4096, max_events: 100_000 },
    [Batch { count: 36, size: 100 }],
    [Batch { count: 90_000, size: 48_000 }],
  )
}

fn leak() {
  cache = Batch { count: 2000, size: 1000 }
  leaked = Batch { count: 10_000, size: 100 }
  found = ranges("a leak", Options { rate: 4096 }, [cache], [cache, leaked])
  check(found.count(live => live.low > 0) * 1000 >= found.size * 999, "the leak is found")
  check(median_width(found) <= 600_000, "the ranges stay narrow")
}

// The large events come during a burst, and the small ones once the rate has recovered.
fn two_rates() {
  large = Batch { count: 450, size: 2_250_000 }
  small = Batch { count: 4000, size: 1500 }
  var grown = List<Estimate>(), shrunk = List<Estimate>()
  for seed in 0..seeds() {
    var sampler = Sampler.new(seed, Options { rate: 4096, max_events: 2000, recovery: true })
    var burst = List<Ticket>()
    start = sampler.snapshot()
    while sampler.rate() < 256 << 10 { burst.push(sampler.record(64 << 10, "burst")) }
    large.record_in(edit sampler)
    release_all(edit sampler, burst)
    small.record_in(edit sampler)

    full = sampler.snapshot()
    sampler.release_label("a")
    grown.push(full.growth_since(start).usage("a").live)
    shrunk.push(sampler.snapshot().growth_since(full).usage("a").live)
  }

  check_misses("recorded at two rates", grown, volume([large, small]))
  check_misses("released at two rates", shrunk, -volume([large, small]))
}

fn main() {
  small_and_large()
  finer_rate()
  leak()
  two_rates()
}
