// Times a heap profiler's stream of allocations, with a report after every million. The checksums
// cover every figure that's reported, so two builds that print the same ones gave the same answers.
//
// The argument `default` or `thinning` runs just one of the two sets of options.
import bytesample { Options, Report, Sampler, Usage }
import random { Rng }

const rounds = 500
const events_per_round = 1_000_000
const stack_count = 2000

// Drawing an allocation takes longer than recording it, so a pool of them is drawn first. Each
// round reads the pool from another starting point.
const spare_allocations = 50_000

data Allocation { size: u32, stack: u16 }

fn draw_size(edit rng: Rng) -> Int {
  match rng.below(1000) {
    0 => rng.between(64 << 10, 1 << 20)
    1..=99 => rng.between(256, 16 << 10)
    else => rng.between(16, 256)
  }
}

// The nth busiest stack has about 1/n of the busiest one's allocations.
fn draw_stack(edit rng: Rng) -> Int {
  F64(stack_count + 1).pow(rng.float()).to_int_clamped(1, stack_count) - 1
}

fn stack_name(edit rng: Rng, n: Int) -> Text {
  caller = "dispatch_request"[..rng.between(6, 16)]
  "main;server::run;{caller};module_{n % 40}::handler_{n};malloc"
}

fn mix(checksum: u64, usage: Usage) -> u64 {
  (total, live) = (usage.total, usage.live)
  figures = total.value + 3 * total.low + 5 * total.high + 7 * live.value + 11 * live.low
  checksum *% 31 +% u64.wrap(figures + 13 * live.high)
}

fn checksum_of(report: Report) -> u64 {
  var checksum = mix(0, report.all)
  for label, usage in report.labels { checksum = mix(checksum +% u64(label.size), usage) }
  checksum
}

fn profile(name: Str, options: Options, stacks: [Text], pool: [Allocation]) {
  start = Clock.monotonic()
  var rng = random.new(2), sampler = Sampler.new(1, options)
  var tickets = List.filled(events_per_round, sampler.record(0, ""))
  var before = sampler.snapshot(), checksum: u64 = 0, reporting = 0s
  for _ in 0..rounds {
    first = rng.below(spare_allocations)
    for slot, allocation in pool[first..first + events_per_round] {
      sampler.release(tickets[slot])
      tickets[slot] = sampler.record(allocation.size, stacks[allocation.stack])
    }

    paused = Clock.monotonic()
    now = sampler.snapshot()
    checksum = checksum *% 31 +% checksum_of(now.report())
    checksum = checksum *% 31 +% checksum_of(now.growth_since(before))
    before = now
    reporting += Clock.monotonic() - paused
  }

  Console.print("{name}: {sampler.stored()} stored at rate {sampler.rate()}, checksum {checksum}")
  Log.line("{name}: {(Clock.monotonic() - start).ms()} ms, of which reports took {reporting.ms()}")
}

fn main() {
  var rng = random.new(1)
  stacks = List.filled_by(stack_count, n => stack_name(edit rng, n))
  pool = List.filled_by(events_per_round + spare_allocations, _ => {
    Allocation { size: u32(draw_size(edit rng)), stack: u16(draw_stack(edit rng)) }
  })

  only = Env.args().first()
  if only != "thinning" { profile("default", Options {}, stacks, pool) }
  if only != "default" {
    profile("thinning", Options { rate: 4096, max_events: 100_000 }, stacks, pool)
  }
}
