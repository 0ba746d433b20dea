// Times uses that are unlike heap.stet's, so that tuning for that one doesn't cost these.
import bytesample { Options, Report, Sampler, Volume }
import random

fn time<E>(name: Str, run: fn() -> Volume fails E) {
  start = Clock.monotonic()
  answer = run()
  Console.print("{name}: {answer}")
  Log.line("{name}: {(Clock.monotonic() - start).ms()} ms")
}

fn figure(report: Report) -> Volume { report.all.live.low + report.all.total.high }

fn tiny_samplers() -> Volume {
  var answer: Volume = 0
  for seed in 0..200_000 {
    var sampler = Sampler.new(seed, Options { rate: 100 })
    for size in [10, 500, 2000] { _ = sampler.record(size, "a") }
    answer += figure(sampler.snapshot().report())
  }

  answer
}

// Keeps `slots` events live. One in `churn` of the new ones replaces any of those, and the others
// replace the one before them.
fn heap(options: Options, largest: Int, label_size: Int, slots: Int, churn: Int) -> Volume {
  var rng = random.new(1), sampler = Sampler.new(1, options), answer: Volume = 0
  labels = List.filled_by(100, n => "{n}".pad_start(label_size))
  var tickets = List.filled_by(slots, _ => sampler.record(rng.between(1, largest), labels[0]))
  var before = sampler.snapshot()
  for _ in 0..200 {
    for n in 0..20_000 {
      slot = if n % churn == 0 { rng.below(slots) } else { 0 }
      sampler.release(tickets[slot])
      tickets[slot] = sampler.record(rng.between(1, largest), labels[rng.below(labels.size)])
    }

    now = sampler.snapshot()
    answer += figure(now.report()) + figure(now.growth_since(before))
    before = now
  }

  answer
}

fn main() {
  dense = Options { rate: 16, max_events: 100_000 }
  time("tiny samplers", tiny_samplers)
  time("random lifetimes", () => heap(dense, 256, label_size: 8, slots: 50_000, churn: 1))
  time("a steady heap", () => heap(dense, 256, label_size: 20, slots: 50_000, churn: 100))
  time("long labels", () => heap(dense, 256, label_size: 500, slots: 100, churn: 1))
  time("rounded sums", () => heap(Options {}, 1 << 26, label_size: 8, slots: 50_000, churn: 1))
  time("huge events", () => heap(Options {}, 1 << 50, label_size: 8, slots: 50_000, churn: 1))
}
