// Counts how often the ranges of reports and retention, and of growth's total, miss the truth, and
// checks that they aren't made to hold by being wide.
import bytesample { Estimate, Options, Sampler, Snapshot }
import ../tests/helpers { check, release_all }
import ./range_checks { Batch, check_misses, median_width, seeds, volume }

// The large events come during a burst, and the small ones once it has been released.
data Workload { options: Options, burst: Batch, large: Batch, small: Batch }

fn Workload.truth(self) -> Int { volume([@large, @small]) }

// Returns a snapshot from before all the events, and one from after.
fn Workload.run(self, seed: Int) -> (Snapshot, Snapshot) {
  var sampler = Sampler.new(seed, @options)
  start = sampler.snapshot()
  burst = @burst.record_in(edit sampler)
  @large.record_in(edit sampler)
  release_all(edit sampler, burst)
  @small.record_in(edit sampler)
  (start, sampler.snapshot())
}

const five_names: List<Text> = [
  "total", "live", "growth's total", "retained total", "retained live",
]

fn Workload.five_ranges(self, seed: Int) -> List<Estimate> {
  (start, end) = @run(seed)
  usage = end.report().usage("a")
  retained = end.retention_between(start, end).usage("a")
  [usage.total, usage.live, end.growth_since(start).usage("a").total, retained.total, retained.live]
}

// Checks that each of the five ranges holds often enough, and returns the largest median width.
fn Workload.check_five(self, name: Str) -> i128 {
  runs = List.filled_by(seeds(), seed => @five_ranges(seed))
  var widest: i128 = 0
  for at, range in five_names {
    found = runs.map(five => five[at])
    check_misses("{name}, {range}", found, @truth())
    widest = max(widest, median_width(found))
  }

  widest
}

const two_rates = Workload {
  options: Options { rate: 4096, max_events: 2000, recovery: true },
  burst: Batch { count: 6000, size: 65_536, label: "burst" },
  large: Batch { count: 450, size: 2_250_000 },
  small: Batch { count: 4000, size: 1500 },
}

fn after_a_burst() {
  check(two_rates.check_five("two rates") <= 4_100_000, "the ranges stay narrow")

  _ = Workload {
    options: Options { rate: 4096, recovery: true },
    burst: Batch { count: 28_000, size: 65_536, label: "burst" },
    large: Batch { count: 2400, size: 2_700_000 },
    small: Batch { count: 3000, size: 1500 },
  }.check_five("the default cap")

  _ = Workload {
    options: Options { max_events: 2000, recovery: true },
    burst: Batch { count: 6000, size: 8 << 20, label: "burst" },
    large: Batch { count: 450, size: 288_000_000 },
    small: Batch { count: 4000, size: 192_000 },
  }.check_five("the default rate")
}

fn pooled_and_overall() {
  workload = Workload { ..two_rates, options: Options { ..two_rates.options, max_labels: 1 } }
  runs = List.filled_by(seeds(), seed => {
    report = workload.run(seed).1.report()
    pooled = report.pooled else panic("the burst has the only place")
    [pooled.total, pooled.live, report.all.live]
  })

  for at, name in ["the pool's total", "the pool's live", "overall live"] {
    found = runs.map(three => three[at])
    check_misses(name, found, workload.truth())
    check(median_width(found) <= 4_100_000, "the ranges stay narrow")
  }
}

fn first_seed() {
  for range in two_rates.five_ranges(0) {
    check(range.value == 1_018_754_674, "seed 0 gives its known value")
    check(range.low == 1_017_443_814, "seed 0 gives its known low end")
  }

  (start, end) = two_rates.run(0)
  grown = end.growth_since(start).usage("a").live
  check(grown.low == 1_017_091_113 and grown.high == 1_021_189_196, "seed 0 gives its known growth")

  exact = Workload { ..two_rates, options: Options { rate: 1, max_events: 20_000, recovery: true } }
  for range in exact.five_ranges(0) {
    check(range.low == 1_018_500_000 and range.high == range.low, "a rate of 1 is exact")
  }
}

fn many_samples() {
  batches = [Batch { count: 2000, size: 1000 }, Batch { count: 10_000, size: 100 }]
  usages = List.filled_by(seeds(), seed => {
    var sampler = Sampler.new(seed, Options { rate: 4096 })
    for batch in batches { batch.record_in(edit sampler) }
    report = sampler.snapshot().report()
    unused = report.usage("never used")
    check("{unused.total}" == "0 (0 to 16000)", "an unused label reaches about 4 times the rate")
    check(unused.live == unused.total, "an unused label's two ranges are alike")
    report.usage("a")
  })

  for found in [usages.map(usage => usage.total), usages.map(usage => usage.live)] {
    check_misses("many samples", found, volume(batches))
    check(median_width(found) <= 440_000, "the ranges stay narrow")
  }
}

fn burst_before_the_period() {
  leaked = Batch { count: 10_000, size: 100 }
  found = List.filled_by(seeds(), seed => {
    var sampler = Sampler.new(seed, two_rates.options)
    burst = two_rates.burst.record_in(edit sampler)
    release_all(edit sampler, burst)
    start = sampler.snapshot()
    leaked.record_in(edit sampler)
    end = sampler.snapshot()
    end.retention_between(start, end).usage("a").live
  })

  check_misses("a burst before the period", found, volume([leaked]))
  check(found.all(live => live.low > 0), "the leak is found")
  check(median_width(found) <= 270_000, "the ranges stay narrow")
}

// The store escapes a thinning only when unusually many of the events are missed.
fn near_the_cap() {
  nothing = Batch { count: 0, size: 0 }
  _ = Workload {
    options: Options { rate: 4096, max_events: 1000 },
    burst: nothing,
    large: Batch { count: 1185, size: 8192 },
    small: nothing,
  }.check_five("near the cap")

  _ = Workload {
    ..two_rates,
    burst: Batch { count: 1512, size: 1 << 30, label: "burst" },
    large: Batch { count: 490, size: 1_950_000 },
  }.check_five("two over the cap")
}

// Without recovery, whether the first batch was thinned decides the rate for the second.
fn total_after_near_miss() {
  (first, second) = (Batch { count: 10_058, size: 22_000 }, Batch { count: 2000, size: 22_000 })
  found = List.filled_by(seeds(), seed => {
    var sampler = Sampler.new(seed, Options { rate: 4096 })
    first.record_in(edit sampler)
    sampler.release_label("a")
    second.record_in(edit sampler)
    sampler.snapshot().report().usage("a").total
  })

  check_misses("a total after a near miss", found, volume([first, second]))
}

fn main() {
  first_seed()
  many_samples()
  burst_before_the_period()
  after_a_burst()
  pooled_and_overall()
  near_the_cap()
  total_after_near_miss()
}
