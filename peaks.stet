// Remembers how coarse the rate had become before each recovery, as far as that still matters.
import ./odds { Rate, is_doubled }

// The rate that a recovery ended. Recoveries are numbered from 1, and the events that were chosen
// before this one have serial numbers below `end`.
pub data Peak { recovery: Int, end: Int, rate: Rate }

// A peak is forgotten once a later one is as coarse. So each is at least twice as coarse as the
// next, and there are never more of them than a rate has bits.
pub type Peaks { pub readonly start: Rate, pub readonly list: List<Peak> }
  claim every peak in @list { is_doubled(@start, peak.rate) }
  claim every later in 0..@list.size {
    every at in 0..later { @list[at].rate >= 2 * @list[later].rate }
  }

pub fn Peaks.new(start: Rate) -> Peaks { Peaks { start, list: [] } }

pub fn Peaks.recoveries(self) -> Int { @list.last()?.recovery else 0 }

// Returns the coarsest rate that has ended since there had been this many recoveries, or else the
// starting rate.
pub fn Peaks.since_recovery(self, recoveries: Int) -> Rate {
  @list.first_where(peak => peak.recovery > recoveries)?.rate else @start
}

// Returns an event's own rate, which is the coarsest that has been in force since it was chosen.
pub inline fn Peaks.own_rate(self, serial: Int, current: Rate) -> Rate {
  proved require current >= @start

  claim result == max(current, @at(serial))

  at = @list.find_where(peak => serial < peak.end) else return current
  max(current, @list[at].rate)
}

pub spec fn Peaks.at(self, serial: Int) -> Rate {
  opaque

  claim is_doubled(@start, result)
  claim if @all_end_by(serial) { result == @start }

  if @list.find_where(peak => serial < peak.end) is some(at) { @list[at].rate } else { @start }
}

pub spec fn Peaks.all_end_by(self, serial: Int) -> Bool {
  every peak in @list { peak.end <= serial }
}

// Notes a recovery from `rate`, before the event whose serial number is `end`.
pub fn Peaks.add(edit self, end: Int, rate: Rate) {
  proved require @all_end_by(end) and is_doubled(@start, rate)

  claim @start == old @start and @all_end_by(end) and not @list.is_empty()
  claim every serial: Int {
    if serial < end { @at(serial) == max((old self).at(serial), rate) }
  }

  prove every peak in @list { peak.rate <= rate or peak.rate >= 2 * rate } by {
    if peak.rate > rate { odds.doubled_in_turn(@start, rate, peak.rate) }
  }

  recovery = @recoveries() + 1
  @list.truncate(@list.find_where(peak => peak.rate <= rate) else @list.size)
  @list.push(Peak { recovery, end, rate })
}

// However many recoveries there have been, few peaks are kept.
pub proof fn Peaks.are_few(self) {
  claim @list.size <= 127

  if @list.size > 0 {
    @doubles_toward_first(0)
    odds.few_doublings(@list[0].rate, @list.size - 1)
  }
}

proof fn Peaks.doubles_toward_first(self, at: Int) {
  require 0 <= at < @list.size
  decreases @list.size - at

  claim @list[at].rate >= 1 << (@list.size - 1 - at)

  if at < @list.size - 1 { @doubles_toward_first(at + 1) }
}
