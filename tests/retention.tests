import bytesample { LabelPooled, NotEarlier, Options, Report, Sampler, Snapshot, Ticket, Volume }
import ./helpers { listed, record_many }

fn three_snapshots(seed: Int, recovery: Bool) -> (Snapshot, Snapshot, Snapshot) {
  var sampler = Sampler.new(seed, Options { rate: 1, max_events: 100, recovery })
  first = sampler.record(500, "old")
  a = sampler.snapshot()

  _ = sampler.record(100, "leak")
  (second, third) = (sampler.record(40, "leak"), sampler.record(300, "temp"))
  b = sampler.snapshot()

  _ = (sampler.record(7, "leak"), sampler.record(900, "late"))
  for ticket in [first, second, third] { sampler.release(ticket) }
  (a, b, sampler.snapshot())
}

test "retention is what was recorded in a period, and how much of it is still live" {
  (a, b, c) = three_snapshots(1, recovery: each(false, true))
  first = c.retention_between(a, b)
  expect listed(first) == "leak 140/100, temp 300/0, old 0/0, late 0/0"
  expect "{first.all.total}, {first.all.live}" == "440 (440 to 440), 100 (100 to 100)"
  for _, usage in first.labels {
    expect usage.total.low == usage.total.high and usage.live.low == usage.live.high
  }

  both = c.retention_between(a, c)
  expect listed(both) == "late 900/900, leak 147/107, temp 300/0, old 0/0"
  expect both.all.total.value == 1347 and both.all.live.value == 1007

  neither = c.retention_between(b, b)
  expect listed(neither) == "old 0/0, leak 0/0, temp 0/0, late 0/0"
  expect neither.all.total.value == 0 and neither.all.live.value == 0
}

test "retention refuses snapshots that are out of order, or from another sampler" {
  recovery = each(false, true)
  (a, b, c) = three_snapshots(1, recovery)
  expect c.retention_between(b, a) fails NotEarlier {}
  expect b.retention_between(a, c) fails NotEarlier {}

  (other_a, other_b, other_c) = three_snapshots(2, recovery)
  expect c.retention_between(other_a, b) fails NotEarlier {}
  expect c.retention_between(a, other_b) fails NotEarlier {}
  expect other_c.retention_between(a, b) fails NotEarlier {}
}

test "retention refuses snapshots that are out of order by just a release" {
  var sampler = Sampler.new(1, Options { rate: 1 })
  ticket = sampler.record(10, "a")
  recorded = sampler.snapshot()
  sampler.release(ticket)
  released = sampler.snapshot()
  expect released.retention_between(released, recorded) fails NotEarlier {}
  expect recorded.retention_between(recorded, released) fails NotEarlier {}
}

test "pooled labels are retained together" {
  var sampler = Sampler.new(1, Options { rate: 1, max_events: 100, max_labels: 1, recovery: true })
  _ = sampler.record(10, "a")
  a = sampler.snapshot()
  ticket = sampler.record(20, "b")
  _ = sampler.record(30, "c")
  b = sampler.snapshot()
  sampler.release(ticket)

  retention = sampler.snapshot().retention_between(a, b)
  expect listed(retention) == "a 0/0" and retention.pooled == retention.all
  expect retention.all.total.value == 50 and retention.all.live.value == 30
  expect retention.usage("b") fails LabelPooled { max_labels: 1 }
}

test "labels that only replace their events retain nothing, so a leak stands out" {
  var sampler = Sampler.new(each(0..3), Options { rate: 4096, max_events: 100_000, recovery: true })
  var held = List.filled(500, List<Ticket>()), snapshots = List<Snapshot>()
  for _ in 0..3 {
    for n in 0..500 {
      label = "steady {n}"
      for ticket in held[n] { sampler.release(ticket) }
      held[n] = record_many(edit sampler, 400, 1000, label)
    }

    record_many(edit sampler, 200, 1000, "leak")
    snapshots.push(sampler.snapshot())
  }

  retention = snapshots[2].retention_between(snapshots[0], snapshots[1])
  expect retention.labels.count((_, usage) => usage.live.value == 0) == 500
  expect retention.labels.keys()[0] == "leak" and retention.usage("leak").live.low > 0
}

type Step = record(u8, u8) | release(u8)

// The overall values, the pool's, and then each label's in order of name.
fn values(report: Report) -> List<Volume> {
  var usages: List<bytesample.Usage> = [report.all]
  if report.pooled is some(pooled) { usages.push(pooled) }
  for label in report.labels.keys().sorted() { usages.push(report.labels[label]) }
  usages.map(usage => usage.total.value) + usages.map(usage => usage.live.value)
}

test "periods add up, and the whole run is the ordinary report" (
  seed: Int,
  cap: u8,
  recovery: Bool,
  periods: [List<Step>; 4],
) {
  var sampler =
    Sampler.new(seed, Options { rate: 8, max_events: 1 + cap % 8, max_labels: 3, recovery })
  var tickets = List<Ticket>(), snapshots: List<Snapshot> = [sampler.snapshot()]
  for steps in periods {
    for step in steps {
      match step {
        :record(size, label) => tickets.push(sampler.record(size, "{label % 5}"))
        :release(pick) => if not tickets.is_empty() {
          sampler.release(tickets.swap_remove(pick % tickets.size))
        }
      }
    }

    snapshots.push(sampler.snapshot())
  }

  [new, a, b, c, now] = snapshots else panic("each period ends with a snapshot")
  (first, second) = (values(now.retention_between(a, b)), values(now.retention_between(b, c)))
  expect values(now.retention_between(a, c))
    == List.filled_by(first.size, at => first[at] + second[at])
  expect values(now.retention_between(new, now)) == values(now.report())
  expect now.retention_between(a, b).rate == sampler.rate()
}
