import bytesample { LabelPooled, Options, Sampler }
import ./helpers { listed, record_many }

test "a report lists labels by live volume, and then by total" {
  var sampler = Sampler.new(1, Options { rate: 1 })
  sampler.release(sampler.record(5, "brief"))
  sampler.release(sampler.record(900, "request"))
  _ = sampler.record(10, "config")
  _ = sampler.record(70, "cache")
  sampler.release(sampler.record(30, "cache"))

  report = sampler.snapshot().report()
  expect listed(report) == "cache 100/70, config 10/10, request 900/0, brief 5/0"
  expect "{report.all.total}, {report.all.live}" == "1015 (1015 to 1015), 80 (80 to 80)"
  expect report.pooled is none
}

test "a label that was never chosen is 0, with room for what could have been missed" {
  report = Sampler.new(1, Options { rate: 1001 }).snapshot().report()
  expect report.labels.is_empty() and report.rate == 1001
  expect "{report.usage("rare").total}" == "0 (0 to 3908)"
  expect "{report.usage("rare").live}" == "0 (0 to 3908)"
}

test "a pooled label isn't passed off as unused" {
  var sampler = Sampler.new(1, Options { rate: 1, max_labels: 1 })
  _ = sampler.record(1, "first")
  expect sampler.snapshot().report().usage("second").total.value == 0

  _ = sampler.record(20, "second")
  sampler.release(sampler.record(300, ""))
  report = sampler.snapshot().report()
  expect report.labels.keys() == ["first"] and report.usage("first").live.value == 1
  expect report.pooled is some(pooled) and pooled.total.value == 320 and pooled.live.value == 20
  expect report.usage("second") fails LabelPooled { max_labels: 1 }
  expect "{LabelPooled { max_labels: 1 }}".contains("max_labels (1)")
}

test "a snapshot isn't changed by what comes after it" {
  var sampler = Sampler.new(1, Options { rate: 1, max_events: 2 })
  ticket = sampler.record(10, "a")
  snapshot = sampler.snapshot()
  sampler.release(ticket)
  record_many(edit sampler, 100, 10, "b")
  expect snapshot.report().labels.keys() == ["a"] and snapshot.report().all.live.value == 10
}

test "a total can go beyond an Int" {
  var sampler = Sampler.new(1)
  record_many(edit sampler, 1024, 1 << 56, "huge")
  usage = sampler.snapshot().report().usage("huge")
  expect usage.total.value == i128(1) << 66 and usage.live.value == i128(1) << 66
}

test "one label's ranges are the same alone, pooled or as the whole" (seed: Int) {
  var named = Sampler.new(seed, Options { rate: 100, max_events: 20 })
  var pooling = Sampler.new(seed, Options { rate: 100, max_events: 20, max_labels: 0 })
  tickets = List.filled_by(100, _ => (named.record(50, "a"), pooling.record(50, "a")))
  (named_before, pooling_before) = (named.snapshot(), pooling.snapshot())
  for (ours, theirs) in tickets[..50] {
    named.release(ours)
    pooling.release(theirs)
    _ = (named.record(200, "a"), pooling.record(200, "a"))
  }

  report = named.snapshot().report()
  expect report.all == report.usage("a") and pooling.snapshot().report().pooled == report.all

  growth = named.snapshot().growth_since(named_before)
  expect growth.all == growth.usage("a")
  expect pooling.snapshot().growth_since(pooling_before).pooled == growth.all
}

test "an unused label's range is exact at a rate of 1, and reaches 16 or more at any other" {
  (rate, high) = each((1, 0), (2, 16), (5, 16), (6, 20), (100, 387))
  usage = Sampler.new(1, Options { rate }).snapshot().report().usage("unused")
  expect "{usage.total}" == "0 (0 to {high})" and usage.live == usage.total
}

test "an empty event takes no place" {
  var sampler = Sampler.new(1, Options { rate: 1, max_labels: 1 })
  _ = (sampler.record(0, "empty"), sampler.record(10, "a"))

  report = sampler.snapshot().report()
  (a, empty) = (report.usage("a"), report.usage("empty"))
  expect report.labels.keys() == ["a"] and report.pooled is none
  expect "{a.total}" == "10 (10 to 10)" and a.live == a.total
  expect "{empty.total}" == "0 (0 to 0)" and empty.live == empty.total
  expect sampler.release_label("empty") == 0
}

test "an event that its own thinning drops takes no place" {
  var sampler = Sampler.new(1, Options { rate: 1, max_events: 2, max_labels: 2 })
  (first, _) = (sampler.record(1 << 30, "large"), sampler.record(1 << 30, "large"))
  expect not sampler.record(1, "small").was_chosen() and sampler.rate() == 8
  sampler.release(first)
  _ = sampler.record(1 << 30, "late")

  report = sampler.snapshot().report()
  expect listed(report) == "large {1 << 31}/{1 << 30}, late {1 << 30}/{1 << 30}"
  expect report.pooled is none
  small = report.usage("small")
  expect "{small.total}" == "0 (0 to 28)" and small.live == small.total
}

// With a cap of 100, the store counts as near it from 100 - 3 * 10 events on.
test "tops rise at the very event that brings the store near its cap" {
  var sampler = Sampler.new(1, Options { rate: 1000, max_events: 100 })
  record_many(edit sampler, 30, 1000, "a")
  expect sampler.stored() == 18
  for _ in 0..51 { sampler.release(sampler.record(1 << 20, "b")) }
  before = sampler.snapshot().report().usage("a")
  expect "{before.total}" == "28467 (20492 to 39313)" and before.live == before.total

  sampler.release(sampler.record(1 << 20, "b"))
  after = sampler.snapshot().report().usage("a")
  expect "{after.total}" == "28467 (20492 to 40127)" and after.live == after.total
  expect sampler.rate() == 1000
}
