// Times `release_label` on a full store, whose events came one after another or far apart.
import bytesample { Options, Sampler }

const tries = 15

// Fills the store with an arena's events, and records `between` short-lived ones before each.
fn filled(cap: Size, between: Int) -> Sampler {
  var sampler = Sampler.new(1, Options { rate: 1, max_events: cap })
  for _ in 0..cap {
    for _ in 0..between { sampler.release(sampler.record(100, "brief")) }
    _ = sampler.record(100, "arena")
  }

  sampler
}

// Returns the nanoseconds that the call takes for each stored event.
fn time(edit sampler: Sampler, label: Str) -> F64 {
  (stored, start) = (sampler.stored(), Clock.monotonic())
  sampler.release_label(label)
  (Clock.monotonic() - start).float_seconds() * 1e9 / F64(stored)
}

fn median(times: [F64]) -> Text { times.sorted_by(ns => ns)[times.size / 2].to_fixed(1) }

fn main() {
  for cap in [10_000, 1_000_000] {
    for between in [0, 10] {
      var visits = List<F64>(), releases = List<F64>()
      for _ in 0..tries {
        var sampler = filled(cap, between)
        visit = time(edit sampler, "brief")
        visits.push(visit)
        releases.push(time(edit sampler, "arena") - visit)
      }

      times = "{median(visits)} ns for each stored, and {median(releases)} more for each released"
      Console.print("a cap of {cap}, with {between} between: {times}")
    }
  }
}
