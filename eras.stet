// Remembers the odds that each event was chosen at. They only change at a thinning or a recovery,
// so that takes one item for each run of serial numbers, and none for each event.
import ./odds { Odds }

// The events from a serial number on were chosen at these odds, up to the next era.
pub data Era { first_serial: Int, odds: Odds }

pub type Eras { pub readonly list: List<Era> }
  claim @list.size >= 1
  claim every later in 0..@list.size {
    every at in 0..later { @list[at].first_serial <= @list[later].first_serial }
  }

pub fn Eras.new(first: Era) -> Eras { Eras { list: [first] } }

pub spec fn Eras.latest(self) -> Era { @list[@list.size - 1] }

// The odds of the last era to start at or before a serial number.
pub spec fn Eras.at(self, serial: Int) -> Odds {
  opaque

  claim if serial >= @latest().first_serial { identical(result, @latest().odds) }

  odds_in(@list, serial)
}

spec fn odds_in(list: [Era], serial: Int) -> Odds {
  require list.size >= 1

  list[list.find_last_where(era => era.first_serial <= serial) else 0].odds
}

pub fn Eras.odds_for(self, serial: Int) -> Odds {
  claim identical(result, @at(serial))

  @list[@list.partition_point(era => era.first_serial <= serial) - 1].odds
}

pub fn Eras.begin(edit self, era: Era) {
  proved require era.first_serial >= @latest().first_serial

  claim identical(@list, old @list + [era])
  claim every serial: Int {
    if serial < era.first_serial { identical(@at(serial), (old self).at(serial)) }
  }

  @list.push(era)
}

// Begins an era, and forgets the earlier ones but for what these events need of them.
pub fn Eras.restart(edit self, era: Era, keeping: [Int]) {
  proved require every serial in keeping { serial < era.first_serial }

  claim @list.size <= keeping.size + 1 and identical(@latest(), era)
  claim every serial in keeping { identical(@at(serial), (old self).at(serial)) }

  var kept = List<Era>()
  sorted = keeping.sorted()
  for done, serial in sorted {
    // The kept eras are in order, and give each event that's done the odds that it had.
    invariant kept.size <= done and (done == 0 or kept.size >= 1)
    invariant every later in 0..kept.size {
      every at in 0..later { kept[at].first_serial <= kept[later].first_serial }
    }

    invariant every earlier in kept { earlier.first_serial <= sorted[done - 1] }
    invariant every at in 0..done { identical(odds_in(kept, sorted[at]), @at(sorted[at])) }

    odds = @odds_for(serial)
    if kept.last()?.odds.rate != odds.rate { kept.push(Era { first_serial: serial, odds }) }
  }

  kept.push(era)
  @list = kept
}
