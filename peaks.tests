test "a peak counts for the events before it, until a later one is as coarse" {
  var peaks = Peaks(3)
  peaks.add(end: 10, rate: 48)
  peaks.add(end: 20, rate: 6)
  expect [9, 10, 19, 20].map(serial => peaks.own_rate(serial, 3)) == [48, 6, 6, 3]
  peaks.add(end: 20, rate: 12)
  expect [9, 10, 19, 20].map(serial => peaks.own_rate(serial, 3)) == [48, 12, 12, 3]
  expect peaks.list.size == 2 and peaks.recoveries() == 3
}

test "the few peaks that are kept answer as all of them would" (steps: List<(u8, u8)>) {
  var peaks = Peaks(3), all = List<Peak>(), end = 0
  for (events, doublings) in steps {
    end += events % 3
    rate = 3 << (1 + Int(doublings % 6))
    peaks.add(end, rate)
    all.push(Peak { recovery: all.size + 1, end, rate })
    expect peaks.list.size <= 6 and peaks.recoveries() == all.size
  }

  for serial in 0..=end {
    expect peaks.own_rate(serial, 3) == coarsest(all.filter(peak => serial < peak.end))
  }

  for count in 0..=all.size { expect peaks.since_recovery(count) == coarsest(all[count..]) }
}

fn coarsest(peaks: [Peak]) -> Rate { peaks.map(peak => peak.rate).max() else 3 }
