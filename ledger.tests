import random

fn event_of(serial: Int) -> Event { Event { size: serial, draw: 0.5, rounding: 0.5, row: 0 } }

test "a ledger agrees with a Map, and so does a copy that was taken on the way" (seed: Int) {
  var rng = random.new(seed), ledger = Ledger(1), model = Map<Int, Entry>()
  var earlier = copy ledger, earlier_model = copy model
  reach = rng.between(1, 1000)
  for serial in 1..1500 {
    if serial == 700 { (earlier, earlier_model) = (ledger, model) }
    entry = Entry { event: event_of(serial), rank: model.size }
    ledger.add(entry.event, entry.rank)
    model[serial] = entry
    for _ in 0..rng.below(5) {
      other = serial + 1 - rng.below(reach + 1)
      expect ledger.remove(other) == model.swap_remove(other)
    }

    other = serial - rng.below(reach)
    if edit model.get(other) is some(lowered) {
      lowered.rank /= 2
      ledger.lower_rank(other, lowered.rank)
    }
  }

  for serial in -1..1502 {
    expect ledger.get(serial) == model.get(serial)
      and earlier.get(serial) == earlier_model.get(serial)
  }

  var visited = Map<Int, Entry>()
  ledger.each_before(1000, (serial, entry) => { expect visited.put(serial, entry) is none })
  expect visited == model.filter((serial, _) => serial < 1000)
}

test "events that are never removed don't keep their pages" {
  var ledger = Ledger(1), count = 0
  for serial in 1..=20_000 {
    ledger.add(event_of(serial), count)
    if serial % 100 == 0 { count += 1 } else { ledger.remove(serial) }
    expect ledger.pages.size <= 2 + 2 * count / page_size
  }

  expect ledger.get(100) == Entry { event: event_of(100), rank: 0 }
}

test "a rank that's too large for a page is kept" {
  var ledger = Ledger(1)
  rank = Int(vacant) + each(-1, 0, 1)
  ledger.add(event_of(1), rank)
  expect ledger.get(1)?.rank == rank
  ledger.lower_rank(1, 7)
  expect ledger.remove(1)?.rank == 7 and ledger.get(1) is none
}
