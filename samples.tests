import random

// At a rate of R, such an event is kept if 1/R is at least its draw, and then it weighs R.
fn one_byte(draw: F64) -> Event { Event { size: 1, draw, rounding: 0.5, row: 0 } }

fn weights(store: Store) -> List<(Int, Volume)> {
  store.samples.map((serial, sample) => (serial, sample.weight))
}

test "a store fills right up to its cap before it thins" {
  var store = Store.new(cap: 2, rate: 1, first_serial: 10)
  expect store.offer(one_byte(0.9)) == 10 and store.offer(one_byte(0.1)) == 11
  expect store.odds.rate == 1 and store.live == 2
}

test "a full store doubles its rate until there's room, and the survivors weigh more" {
  var store = Store.new(cap: 2, rate: 1, first_serial: 10)
  for draw in [0.3, 0.1, 0.2] { expect store.offer(one_byte(draw)) is not none }
  expect store.odds.rate == 4 and store.live == 8
  expect weights(store) == [(11, 4), (12, 4)]
}

test "thinning stops as soon as it drops the newcomer" {
  var store = Store.new(cap: 1, rate: 1, first_serial: 10)
  _ = store.offer(one_byte(0.01))
  expect store.offer(one_byte(0.4)) is none
  expect store.odds.rate == 4 and weights(store) == [(10, 4)]
}

test "events that tie are dropped together" {
  var store = Store.new(cap: 2, rate: 1, first_serial: 10)
  for _ in 0..3 { _ = store.offer(one_byte(0.3)) }
  expect store.odds.rate == 4 and store.samples.is_empty() and store.live == 0
}

test "a removal takes off the present weight, once, and makes room" {
  var store = Store.new(cap: 2, rate: 1, first_serial: 10)
  for draw in [0.3, 0.1, 0.2] { _ = store.offer(one_byte(draw)) }
  expect store.remove(11) == 4 and store.live == 4
  expect store.remove(11) is none and store.remove(10) is none and store.live == 4
  expect store.offer(one_byte(0.2)) == 13 and store.odds.rate == 4
}

test "a chosen event survives a coarser rate by the ratio of its two chances" {
  var rng = random.new(1), survivors = 0
  for _ in 0..20_000 {
    event = Event.chosen(size: 1000, row: 0, odds: Odds(1000), edit rng)
    expect event.sample_at(Odds(1000)) is not none
    survivors += Int(event.sample_at(Odds(4000)) is not none)
  }

  // (1 - exp(-1/4)) / (1 - exp(-1)) is 0.350, and a standard deviation is 0.0034.
  expect (F64(survivors) / 20_000.0).is_near(0.350, 0.012)
}
