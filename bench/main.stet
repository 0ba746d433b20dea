// Times the sampler beside two plain ways of doing its job.
import bytesample { Options, Sampler, Ticket }
import random

const labels: List<Text> = ["cache", "request", "session", "index"]
const window = 4096

// Calls `event` with a slot in the window and a size from 1 to 256 bytes, and prints the mean time.
inline fn time(name: Str, rounds: Int, event: fn(Int, Size)) {
  var rng = random.new(1)
  sizes = List.filled_by(window, _ => Size(rng.between(1, 256)))
  start = Clock.monotonic()
  for _ in 0..rounds {
    for slot, size in sizes { event(slot, size) }
  }

  nanoseconds = (Clock.monotonic() - start).float_seconds() * 1e9 / F64(rounds * window)
  Console.print("{nanoseconds.to_fixed(2).pad_start(7)} ns  {name}")
}

fn record_only() {
  var sampler = Sampler.new(1)
  time("record, with the defaults", 250_000, (slot, size) => {
    _ = sampler.record(size, labels[slot % 4])
  })

  start = Clock.monotonic()
  live = sampler.snapshot().report().all.live
  Console.print("            a report on {sampler.stored()} events: {Clock.monotonic() - start}")
  Console.print("            live: {live}")
}

fn record_and_release(name: Str, rounds: Int, options: Options) {
  var sampler = Sampler.new(1, options)
  var tickets = List.filled(window, sampler.record(0, ""))
  time(name, rounds, (slot, size) => {
    sampler.release(tickets[slot])
    tickets[slot] = sampler.record(size, labels[slot % 4])
  })

  Console.print("            live: {sampler.live()}")
}

fn plain_ways() {
  var rng = random.new(1), chosen = 0
  time("plain: toss a coin for each event", 5000, (_, size) => {
    chosen += Int(rng.chance(-(-F64(size) / 524_288.0).expm1()))
  })

  var totals = Map<Text, Int>()
  time("plain: add every event to its label's total", 5000, (slot, size) => {
    totals.get_or_insert(labels[slot % 4], 0) += size
  })

  Console.print("            {chosen} chosen, {totals.values().sum()} in total")
}

fn main() {
  record_only()
  record_and_release("record and release, with the defaults", 250_000, Options {})
  record_and_release("record and release, with recovery", 250_000, Options { recovery: true })
  record_and_release("record and release, with every event chosen", 1000, Options { rate: 1 })
  plain_ways()
}
