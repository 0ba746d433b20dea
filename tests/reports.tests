import bytesample { LabelPooled, Options, Sampler }

test "a report lists labels by live volume, and then by total" {
  var sampler = Sampler.new(1, Options { rate: 1 })
  sampler.release(sampler.record(5, "brief"))
  sampler.release(sampler.record(900, "request"))
  _ = sampler.record(10, "config")
  _ = sampler.record(70, "cache")
  sampler.release(sampler.record(30, "cache"))

  report = sampler.snapshot().report()
  expect report.labels.map((label, usage) => (Text(label), usage.total.value, usage.live.value))
    == [("cache", 100, 70), ("config", 10, 10), ("request", 900, 0), ("brief", 5, 0)]
  expect "{report.all.total}, {report.all.live}" == "1015 (1015 to 1015), 80 (80 to 80)"
  expect report.pooled is none
}

test "a label that was never chosen is 0, with room for what could have been missed" {
  report = Sampler.new(1, Options { rate: 1001 }).snapshot().report()
  expect report.labels.is_empty() and report.rate == 1001
  expect "{report.usage("rare").total}" == "0 (0 to 3908)"
  expect "{report.usage("rare").live}" == "0 (0 to 3908)"
}

test "a pooled label isn't passed off as unused" {
  var sampler = Sampler.new(1, Options { rate: 1, max_labels: 1 })
  _ = sampler.record(1, "first")
  expect sampler.snapshot().report().usage("second").total.value == 0

  _ = sampler.record(20, "second")
  sampler.release(sampler.record(300, ""))
  report = sampler.snapshot().report()
  expect report.labels.keys() == ["first"] and report.usage("first").live.value == 1
  expect report.pooled is some(pooled) and pooled.total.value == 320 and pooled.live.value == 20
  expect report.usage("second") fails LabelPooled { max_labels: 1 }
  expect "{LabelPooled { max_labels: 1 }}".contains("max_labels (1)")
}

test "a snapshot isn't changed by what comes after it" {
  var sampler = Sampler.new(1, Options { rate: 1, max_events: 2 })
  ticket = sampler.record(10, "a")
  snapshot = sampler.snapshot()
  sampler.release(ticket)
  for _ in 0..100 { _ = sampler.record(10, "b") }
  expect snapshot.report().labels.keys() == ["a"] and snapshot.report().all.live.value == 10
}

test "a total can go beyond an Int" {
  var sampler = Sampler.new(1)
  for _ in 0..1024 { _ = sampler.record(1 << 56, "huge") }
  usage = sampler.snapshot().report().usage("huge")
  expect usage.total.value == i128(1) << 66 and usage.live.value == i128(1) << 66
}

test "one label's ranges are the same alone, pooled or as the whole" (seed: Int) {
  var named = Sampler.new(seed, Options { rate: 100, max_events: 20 })
  var pooling = Sampler.new(seed, Options { rate: 100, max_events: 20, max_labels: 0 })
  tickets = List.filled_by(100, _ => (named.record(50, "a"), pooling.record(50, "a")))
  (named_before, pooling_before) = (named.snapshot(), pooling.snapshot())
  for (ours, theirs) in tickets[..50] {
    named.release(ours)
    pooling.release(theirs)
    _ = (named.record(200, "a"), pooling.record(200, "a"))
  }

  report = named.snapshot().report()
  expect report.all == report.usage("a") and pooling.snapshot().report().pooled == report.all

  growth = named.snapshot().growth_since(named_before)
  expect growth.all == growth.usage("a")
  expect pooling.snapshot().growth_since(pooling_before).pooled == growth.all
}
