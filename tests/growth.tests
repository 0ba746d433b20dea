import bytesample { NotEarlier, Options, Sampler, Ticket }
import ./helpers { listed, record_many }

test "growth is what was recorded and released between two snapshots" {
  var sampler = Sampler.new(1, Options { rate: 1 })
  _ = sampler.record(1000, "steady")
  shrinking = sampler.record(50, "shrinking")
  before = sampler.snapshot()

  sampler.release(shrinking)
  sampler.release(sampler.record(300, "brief"))
  _ = sampler.record(7, "leak")

  growth = sampler.snapshot().growth_since(before)
  expect listed(growth) == "leak 7/7, brief 300/0, steady 0/0, shrinking 0/-50"
  expect "{growth.all.total}, {growth.all.live}" == "307 (307 to 307), -43 (-43 to -43)"
}

test "thinning isn't taken for growth" (seed: Int) {
  var sampler = Sampler.new(seed, Options { rate: 10, max_events: 50 })
  for n in 0..100 { _ = sampler.record(1 + n, "steady") }
  before = sampler.snapshot()
  record_many(edit sampler, 500, 100, "leak")

  growth = sampler.snapshot().growth_since(before)
  expect growth.rate > before.report().rate
  expect growth.usage("steady").live.value == 0 and growth.usage("steady").total.value == 0
  expect growth.labels.keys()[0] == "leak"
}

test "a large steady volume doesn't widen the range of its growth" {
  var sampler = Sampler.new(1, Options { rate: 1001 })
  record_many(edit sampler, 10_000, 100, "steady")
  growth = sampler.snapshot().growth_since(sampler.snapshot())
  expect "{growth.usage("steady").live}" == "0 (-3908 to 3908)"
  expect growth.usage("never used") == growth.usage("steady")
}

test "labels that were pooled between the snapshots grow together" {
  var sampler = Sampler.new(1, Options { rate: 1, max_labels: 1 })
  before = sampler.snapshot()
  for (size, label) in [(1, "a"), (20, "b"), (300, "c")] { _ = sampler.record(size, label) }
  growth = sampler.snapshot().growth_since(before)
  expect growth.usage("a").live.value == 1 and growth.pooled?.live.value == 320
}

test "snapshots in the wrong order are refused" {
  var sampler = Sampler.new(1, Options { rate: 1 })
  empty = sampler.snapshot()
  ticket = sampler.record(10, "a")
  recorded = sampler.snapshot()
  sampler.release(ticket)
  expect empty.growth_since(recorded) fails NotEarlier {}
  expect recorded.growth_since(sampler.snapshot()) fails NotEarlier {}
  expect "{NotEarlier {}}" == "snapshots must be in order, and from the same sampler"
}

test "another sampler's snapshot is refused" {
  expect Sampler.new(1).snapshot().growth_since(Sampler.new(2).snapshot()) fails NotEarlier {}
}

test "a snapshot with the same seed is refused if its totals don't fit" {
  var ours = Sampler.new(1, Options { rate: 1 }), theirs = Sampler.new(1, Options { rate: 1 })
  (size, label) = each((10, "other label"), (11, "a"))
  _ = ours.record(10, "a")
  _ = theirs.record(size, label)
  expect ours.snapshot().growth_since(theirs.snapshot()) fails NotEarlier {}
}

// The proof about idle labels says nothing of a call that's refused, so this also tests that none
// is. Growth visits every event if there's been a thinning, or the sums are too large to be exact.
test "an idle label's growth is that of an unused one, whichever way it's worked out" (seed: Int) {
  scale = each(1, 1 << 30)
  (max_events, is_thinned) = each((2000, false), (100, true))
  var sampler = Sampler.new(seed, Options { rate: 100 * scale, max_events })
  for n in 0..100 { _ = sampler.record((1 + 3 * n) * scale, "idle") }
  before = sampler.snapshot()
  for n in 0..1500 {
    ticket = sampler.record(200 * scale, "busy")
    if n % 2 == 0 { sampler.release(ticket) }
  }

  growth = sampler.snapshot().growth_since(before)
  expect (growth.rate >= 4 * before.report().rate) == is_thinned
  expect growth.labels["idle"] == growth.usage("never used")
}

test "snapshots that differ only by a skipped event are accepted in either order" {
  var sampler = Sampler.new(1)
  a = sampler.snapshot()
  expect not sampler.record(10, "a").was_chosen()
  b = sampler.snapshot()

  for growth in [b.growth_since(a), a.growth_since(b)] {
    expect growth.labels.is_empty()
    expect "{growth.all.total}, {growth.all.live}" == "0 (0 to 2048495), 0 (-2048495 to 2048495)"
  }

  retained = a.retention_between(b, a).all
  expect "{retained.total}" == "0 (0 to 2048495)" and retained.live == retained.total
}

test "near the cap, a report's live range has a higher top than growth's" {
  var sampler = Sampler.new(0, Options { rate: 4096, max_events: 1000 })
  a = sampler.snapshot()
  record_many(edit sampler, 1185, 8192, "a")
  b = sampler.snapshot()
  expect "{b.report().usage("a").live}" == "9939616 (9512970 to 10431756)"
  expect "{b.growth_since(a).usage("a").live}" == "9939616 (9511771 to 10388220)"
}
