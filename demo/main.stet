// Finds the leak in a pretend server, from at most 2,000 of its half a million allocations.
import bytesample { Estimate, Options, Report, Sampler, Ticket, Volume }
import random { Rng }
import unicode

type Server { sampler: Sampler, rng: Rng, cache: Deque<Ticket> }

fn Server.handle_request(edit self) {
  buffer = @sampler.record(@rng.between(200, 4000), "request buffer")

  @cache.push_back(@sampler.record(@rng.between(500, 1500), "cache entry"))
  if @cache.size > 30_000 and @cache.pop_front() is some(oldest) { @sampler.release(oldest) }

  // This is the bug: a session is never released.
  if @rng.chance(0.5) { _ = @sampler.record(600, "session") }

  @sampler.release(buffer)
}

fn megabytes(bytes: Volume) -> Text { (F64(bytes) / 1e6).to_fixed(1) }

fn with_range(estimate: Estimate) -> Text {
  "{megabytes(estimate.value)} ({megabytes(estimate.low)} to {megabytes(estimate.high)})"
}

fn print_report(title: Str, report: Report) {
  var rows: List<List<Text>> = [[title, "live MB", "total MB"]]
  for label, usage in report.labels {
    rows.push([label, with_range(usage.live), with_range(usage.total)])
  }

  Console.print(unicode.format_table(rows, [:left, :right, :right]))
}

fn main() {
  // This seed gives the same output each time. For a fresh one, use Random.bytes(8).load_le64(0).
  sampler = Sampler.new(seed: 1, options: Options { rate: 4096, max_events: 2000 })
  var server = Server { sampler, rng: random.new(2), cache: Deque() }

  _ = server.sampler.record(64_000_000, "search index")
  for _ in 0..50_000 { server.handle_request() }
  warm = server.sampler.snapshot()

  for _ in 0..150_000 { server.handle_request() }
  now = server.sampler.snapshot()
  print_report("now", now.report())

  growth = now.growth_since(warm)
  print_report("since warming up", growth)

  // A label has grown only if its whole range is above 0.
  for label, usage in growth.labels {
    if usage.live.low > 0 { Console.print("still growing: {label}") }
  }

  Console.print("{server.sampler.stored()} events are stored, at a rate of {growth.rate} bytes")
}
