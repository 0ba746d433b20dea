// Remembers the odds that each event was chosen at. They only change at a thinning or a recovery,
// so that takes one item for each run of serial numbers, and none for each event.
import ./odds { Odds }

// The events from a serial number on were chosen at these odds, up to the next era.
pub data Era { first_serial: Int, odds: Odds }

pub type Eras { pub readonly list: List<Era> }
  claim @list.size >= 1
  claim every later in 0..@list.size {
    every at in 0..later { @list[at].first_serial <= @list[later].first_serial }
  }

pub fn Eras.new(first: Era) -> Eras { Eras { list: [first] } }

pub spec fn Eras.latest(self) -> Era { @list[@list.size - 1] }

// The odds of the last era to start at or before a serial number.
pub spec fn Eras.at(self, serial: Int) -> Odds {
  opaque

  claim if serial >= @latest().first_serial { identical(result, @latest().odds) }

  @list[@list.find_last_where(era => era.first_serial <= serial) else 0].odds
}

pub fn Eras.odds_for(self, serial: Int) -> Odds {
  claim identical(result, @at(serial))

  @list[@list.partition_point(era => era.first_serial <= serial) - 1].odds
}

pub fn Eras.begin(edit self, era: Era) {
  proved require era.first_serial >= @latest().first_serial

  claim identical(@list, old @list + [era])
  claim every serial: Int {
    if serial < era.first_serial { identical(@at(serial), (old self).at(serial)) }
  }

  @list.push(era)
}

// Forgets all that these events don't need, except the first era, which tells stores apart.
pub fn Eras.keep_only(edit self, serials: [Int]) {
  claim @list.size <= serials.size + 1 and identical(@list[0], old @list[0])
  claim every serial in serials { identical(@at(serial), (old self).at(serial)) }
  claim @list.size == 1 or serials.has(@latest().first_serial)

  var kept = Eras(@list[0])
  sorted = serials.sorted()
  for done, serial in sorted {
    invariant every at in 0..done { identical(kept.at(sorted[at]), @at(sorted[at])) }
    invariant kept.list.size == 1 or any at in 0..done { sorted[at] == kept.latest().first_serial }

    odds = @odds_for(serial)
    if odds.rate != kept.odds_for(serial).rate { kept.begin(Era { first_serial: serial, odds }) }
  }

  self = kept
}
