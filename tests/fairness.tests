// Runs one workload, whose true volumes are known, with many seeds. The seeds are fixed, so these
// tests can't fail by chance from one run to the next.
import bytesample { Estimate, Options, Rate, Sampler, Ticket }
import ./helpers { holds, record_many, release_all, variance_of }

// `before` and `after` count the events on each side of the first snapshot. `released` counts those
// from before it that are released halfway through the rest, and so between two thinnings.
table Kind | size: Int | before: Int | after: Int | released: Int {
  tiny     | 2         | 100         | 100        | 0
  steady   | 90        | 30          | 0          | 0
  leak     | 150       | 5           | 80         | 0
  draining | 300       | 20          | 4          | 15
  rare     | 40        | 1           | 1          | 1
  large    | 2500      | 1           | 2          | 0
}

type Measure = total | live | total_growth | live_growth

table true_volume(measure: Measure, kind: Kind) -> Int {
  :total        | _ => kind.size * (kind.before + kind.after)
  :live         | _ => kind.size * (kind.before + kind.after - kind.released)
  :total_growth | _ => kind.size * kind.after
  :live_growth  | _ => kind.size * (kind.after - kind.released)
}

data Outcome { measure: Measure, kind: Kind, estimate: Estimate, variance: F64 }

fn run_workload(seed: Int, options: Options) -> List<Outcome> {
  var sampler = Sampler.new(seed, options), to_release = List<Ticket>()
  var variance_before = Kind.all.map(_ => 0.0), variance_after = Kind.all.map(_ => 0.0)
  for n in 0..100 {
    for kind in Kind.all {
      if n >= kind.before { continue }
      ticket = sampler.record(kind.size, kind.name)
      variance_before[Int(kind)] += variance_of(kind.size, sampler.rate())
      if n < kind.released { to_release.push(ticket) }
    }
  }

  before = sampler.snapshot()
  for n in 0..100 {
    if n == 50 { release_all(edit sampler, to_release) }

    for kind in Kind.all {
      if n >= kind.after { continue }
      _ = sampler.record(kind.size, kind.name)
      variance_after[Int(kind)] += variance_of(kind.size, sampler.rate())
    }
  }

  after = sampler.snapshot()
  report = after.report()
  growth = after.growth_since(before)
  var outcomes = List<Outcome>()
  for kind in Kind.all {
    usage = report.usage(kind.name)
    change = growth.usage(kind.name)
    at_end = variance_of(kind.size, sampler.rate())
    for measure in Measure.all {
      (estimate, variance) = match measure {
        :total => (usage.total, variance_before[Int(kind)] + variance_after[Int(kind)])
        :live => (usage.live, at_end * F64(kind.before + kind.after - kind.released))
        :total_growth => (change.total, variance_after[Int(kind)])
        :live_growth => (change.live, at_end * F64(kind.after + kind.released))
      }

      outcomes.push(Outcome { measure, kind, estimate, variance })
    }
  }

  outcomes
}

const runs = 2000

test "estimates are right on average, and 95% of their ranges hold the truth" {
  options = each(
    Options { rate: 2 },    // Weights are so small that their rounding matters.
    Options { rate: 200 },  // Nothing is thinned.
    Options { rate: 1, max_events: 40 },
    Options { rate: 64, max_events: 4 },
  )

  var results = Map<(Measure, Kind), List<Outcome>>()
  for seed in 0..runs {
    for outcome in run_workload(seed, options) {
      results.get_or_insert((outcome.measure, outcome.kind), []).push(outcome)
    }
  }

  for (measure, kind), outcomes in results {
    truth = true_volume(measure, kind)
    error = outcomes.sum(outcome => outcome.estimate.value - truth)
    expect F64(error).abs() <= 4.0 * outcomes.map(outcome => outcome.variance).sum().sqrt()

    held = outcomes.count(outcome => holds(outcome.estimate, truth))
    expect held >= runs * 95 / 100
  }
}

// A range from nothing to everything would pass the test above.
test "a range is about as wide as the errors call for" {
  var squared_errors = 0.0, widths = 0.0
  for seed in 0..200 {
    var sampler = Sampler.new(seed, Options { rate: 10, max_events: 200 })
    record_many(edit sampler, 2000, 50, "a")
    live = sampler.snapshot().report().all.live
    squared_errors += F64(live.value - 100_000).powi(2)
    widths += F64(live.high - live.low)
  }

  // A 95% range for a normal distribution is 3.92 standard deviations wide.
  expect 3.5 <= (widths / 200.0) / (squared_errors / 200.0).sqrt() <= 4.7
}

// Each of these events is seldom missed, so the volume that's unseen is nearly always close to 0,
// and now and then is a whole event.
test "the range of growth holds the truth when large events are replaced by as many again" {
  (rate, size, count) = each((512 << 10, 4 << 20, 140), (2, 5, 5))
  var held = 0
  for seed in 0..runs {
    var sampler = Sampler.new(seed, Options { rate })
    tickets = record_many(edit sampler, count, size, "buffer")
    before = sampler.snapshot()
    for ticket in tickets {
      sampler.release(ticket)
      _ = sampler.record(size, "buffer")
    }

    growth = sampler.snapshot().growth_since(before).usage("buffer").live
    held += Int(holds(growth, 0))
  }

  expect held >= runs * 95 / 100
}
