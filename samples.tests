// If such an event is chosen at a rate of 1, it's kept at a rate of R if 1/R is at least its draw,
// and then it weighs R.
fn Store.offer_one_byte(edit self, draw: F64) -> Int? {
  @offer(size: 1, row: 0, luck: Luck { draw, rounding: 0.5 })?.0
}

fn weights(store: Store) -> List<(Int, Volume)> {
  store.order.map(serial => (serial, store.samples.weight(serial) else 0))
}

test "a store fills right up to its cap before it thins" {
  var store = Store.new(cap: 2, rate: 1, first_serial: 10)
  expect store.offer_one_byte(0.9) == 10 and store.offer_one_byte(0.1) == 11
  expect store.samples.odds.rate == 1 and store.samples.live == 2
}

test "a full store doubles its rate until there's room, and the survivors weigh more" {
  var store = Store.new(cap: 2, rate: 1, first_serial: 10)
  for draw in [0.3, 0.1, 0.2] { expect store.offer_one_byte(draw) is not none }
  expect store.samples.odds.rate == 4 and store.samples.live == 8
  expect weights(store) == [(11, 4), (12, 4)]
}

test "thinning stops as soon as it drops the newcomer" {
  var store = Store.new(cap: 1, rate: 1, first_serial: 10)
  _ = store.offer_one_byte(0.01)
  expect store.offer_one_byte(0.4) is none
  expect store.samples.odds.rate == 4 and weights(store) == [(10, 4)]
}

test "events that tie are dropped together" {
  var store = Store.new(cap: 2, rate: 1, first_serial: 10)
  for _ in 0..3 { _ = store.offer_one_byte(0.3) }
  expect store.samples.odds.rate == 4 and store.count() == 0 and store.samples.live == 0
}

test "a removal takes off the present weight, once, and makes room" {
  var store = Store.new(cap: 2, rate: 1, first_serial: 10)
  for draw in [0.3, 0.1, 0.2] { _ = store.offer_one_byte(draw) }
  expect store.remove(11) == 4 and store.samples.live == 4
  expect store.remove(11) is none and store.remove(10) is none and store.samples.live == 4
  expect store.offer_one_byte(0.2) == 13 and store.samples.odds.rate == 4
}

test "what's remembered of past rates stays small, while some events outlive many recoveries" {
  var store = Store.new(cap: 8, rate: 1, first_serial: 10)
  for wave in 0..1000 {
    for _ in 0..9 { _ = store.offer_one_byte(0.9 / F64(1 + wave % 50)) }
    _ = store.offer(size: 1 << 30, row: 0, luck: Luck { draw: 0.5, rounding: 0.5 })
    while store.count() > 2 { _ = store.remove(store.order[Int(wave % 100 != 0)]) }

    before = weights(store)
    store.recover()
    expect weights(store) == before
    expect store.samples.eras.list.size <= 4 and store.samples.peaks.list.size <= 6
  }
}
