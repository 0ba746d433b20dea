import random

fn entry_of(serial: Int, rank: Size) -> Entry {
  Entry { sample: Sample { size: serial, weight: 2 * serial, row: 0 }, rank }
}

fn luck_of(serial: Int) -> Luck { Luck { draw: 1.0 / F64(serial), rounding: 0.5 } }

test "a ledger agrees with a Map, and so does a copy that was taken on the way" (seed: Int) {
  var rng = random.new(seed), ledger = Ledger(1), model = Map<Int, Entry>()
  var earlier = copy ledger, earlier_model = copy model
  reach = rng.between(1, 1000)
  for serial in 1..1500 {
    if serial == 700 { (earlier, earlier_model) = (ledger, model) }
    entry = entry_of(serial, model.size)
    ledger.add(entry, luck_of(serial))
    model[serial] = entry
    for _ in 0..rng.below(5) {
      other = serial + 1 - rng.below(reach + 1)
      expect ledger.remove(other) == model.swap_remove(other)
    }

    other = serial - rng.below(reach)
    if edit model.get(other) is some(lowered) {
      lowered.rank /= 2
      ledger.lower_rank(other, lowered.rank)
      if rng.chance(0.5) {
        lowered.sample.weight += 1 << rng.below(40)
        ledger.set(other, lowered)
      }
    }
  }

  for serial in -1..1502 {
    expect ledger.get(serial) == model.get(serial)
      and earlier.get(serial) == earlier_model.get(serial)
  }

  for serial, _ in model { expect ledger.luck(serial) == luck_of(serial) }
  for serial, _ in earlier_model { expect earlier.luck(serial) == luck_of(serial) }

  var visited = Map<Int, Entry>()
  for place in 0..ledger.places_before(1000) {
    (serial, entry) = ledger.at_place(place) else continue
    if serial < 1000 { expect visited.put(serial, entry) is none }
  }

  expect visited == model.filter((serial, _) => serial < 1000)
}

test "events that are never removed don't hold up the queue" {
  var ledger = Ledger(1), count = 0
  for serial in 1..=20_000 {
    ledger.add(entry_of(serial, count), luck_of(serial))
    if serial % 100 == 0 { count += 1 } else { ledger.remove(serial) }
    expect ledger.queued <= 2 * page_size + 2 * count
      and ledger.ring.size <= 2 * ledger.queued + 4 * page_size
  }

  expect ledger.get(100) == entry_of(100, 0)
}

test "numbers that are too large for a line are kept" {
  large = Int(u32.max_value()) + each(0, 1)
  sample = Sample { size: each(1, large), weight: each(1, large), row: each(0, large) }
  entry = Entry { sample, rank: each(7, large) }
  var ledger = Ledger(1)
  ledger.add(entry, luck_of(1))
  expect ledger.get(1) == entry and ledger.luck(1) == luck_of(1)
  ledger.lower_rank(1, 0)
  expect ledger.by_rank() == [1] and ledger.get(1)?.sample == sample
  expect ledger.remove(1) == Entry { sample, rank: 0 } and ledger.get(1) is none
}
