// Draws workloads of bursts and releases, and runs each with many seeds, to try every kind of
// report against the true volumes. The seeds are fixed, so this can't fail by chance from run to
// run.
import bytesample { Estimate, Options, Rate, Sampler, Snapshot, Ticket }
import random { Rng }
import ./helpers { holds, record_many, release_all, variance_of }

// A snapshot is taken after each of three periods, and each step records one batch of events.
const steps_per_period = 3
const step_count = 3 * steps_per_period

// The events are released after the step `last_step`, which may never come.
data Batch { label: Text, count: Int, size: Int, last_step: Int }

fn draw_batch(edit rng: Rng, step: Int) -> Batch {
  is_burst = rng.chance(0.4)
  Batch {
    label: "{rng.below(2)}",
    count: if is_burst { 100 } else { rng.between(1, 30) },
    size: if is_burst { rng.between(50, 500) } else { rng.between(5, 50) },
    last_step: step + rng.below(if is_burst { 2 } else { step_count }),
  }
}

type Measure = total | live | total_growth | live_growth | total_retained | live_retained

// Returns whether a batch is added to a measure, left out or taken off. Growth is from the first
// snapshot to the third, and retention is of the second period.
fn Measure.sign(self, step: Int, batch: Batch) -> Int {
  (period, is_live) = (step / steps_per_period, batch.last_step >= step_count)
  match self {
    :total => 1
    :live => Int(is_live)
    :total_growth => Int(period > 0)
    :live_growth => Int(is_live) - Int(period == 0 and batch.last_step >= steps_per_period)
    :total_retained => Int(period == 1)
    :live_retained => Int(period == 1 and is_live)
  }
}

fn Measure.estimate(self, snapshots: [Snapshot], label: Str) -> Estimate {
  [a, b, c] = snapshots else panic("each period ends with a snapshot")
  match self {
    :total => c.report().usage(label).total
    :live => c.report().usage(label).live
    :total_growth => c.growth_since(a).usage(label).total
    :live_growth => c.growth_since(a).usage(label).live
    :total_retained => c.retention_between(a, b).usage(label).total
    :live_retained => c.retention_between(a, b).usage(label).live
  }
}

// `rates` has the coarsest rate of each step.
data Run { snapshots: List<Snapshot> = [], rates: List<Rate> = [] }

fn run_batches(seed: Int, options: Options, batches: [Batch]) -> Run {
  var sampler = Sampler.new(seed, options), run = Run {}, tickets = List<List<Ticket>>()
  for step, batch in batches {
    tickets.push(record_many(edit sampler, batch.count, batch.size, batch.label))
    run.rates.push(sampler.rate())
    for earlier, held in tickets {
      if batches[earlier].last_step != step { continue }
      release_all(edit sampler, held)
    }

    if (step + 1) % steps_per_period == 0 { run.snapshots.push(sampler.snapshot()) }
  }

  run
}

const run_count = 2000

test "through bursts and recoveries, every report is right on average, and its ranges hold" {
  set_time_limit(120s)
  var rng = random.new(each(0..5))
  (rate, max_events) = each((1, 3), (1, 40), (16, 60))
  batches = List.filled_by(step_count, step => draw_batch(edit rng, step))
  options = Options { rate, max_events, recovery: true }
  runs = List.filled_by(run_count, seed => run_batches(seed, options, batches))
  expect runs.count(run => not run.rates.is_sorted()) >= run_count / 10

  for measure in Measure.all {
    var truth = 0, variance = 0.0
    for step, batch in batches {
      sign = measure.sign(step, batch)
      if sign == 0 or batch.label != "0" { continue }
      truth += sign * batch.count * batch.size
      is_total = measure is :total | :total_growth | :total_retained
      for run in runs {
        coarsest = run.rates[step..].max() else panic("each step has a rate")
        weighed_at = if is_total { run.rates[step] } else { coarsest }
        variance += F64(batch.count) * variance_of(batch.size, weighed_at)
      }
    }

    estimates = runs.map(run => measure.estimate(run.snapshots, "0"))
    expect F64(estimates.sum(estimate => estimate.value - truth)).abs() <= 4.0 * variance.sqrt()
    expect estimates.count(estimate => holds(estimate, truth)) >= run_count * 95 / 100
  }
}
