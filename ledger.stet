// Gives samples serial numbers, and keeps each one with its rank and its luck until it's removed.
//
// Recent samples are kept in a queue, in the order that they came. So finding one takes no hashing,
// and those that are close in time are close in memory. The few that outlive their neighbors move
// to a Map, so that the queue can move on, and so do any whose numbers are too large for its lines.
import ./events { Luck, Sample }

pub data Entry { sample: Sample, rank: Size }

// A line whose size is 0 is vacant.
data Line { size: u32, unseen: u32, row: u32, rank: u32 }

const vacant = Line { size: 0, unseen: 0, row: 0, rank: 0 }

inline fn Line.of(entry: Entry) -> Line? {
  Line {
    size: try u32.of(entry.sample.size),
    unseen: u32(try entry.sample.unseen.to_int(0, u32.max_value())),
    row: try u32.of(entry.sample.row),
    rank: try u32.of(entry.rank),
  }
}

inline fn Line.entry(self) -> Entry {
  Entry { sample: Sample { size: @size, unseen: F64(@unseen), row: @row }, rank: @rank }
}

const page_size = 256

pub type Ledger {
  first_queued: Int,  // The serial number of the first line.
  lines: Deque<Line>,

  // The lines' luck is seldom read and never changes, so copies of a ledger share its full pages.
  full_pages: Deque<Frozen<List<Luck>>>,
  last_page: List<Luck>,

  others: Map<Int, (Entry, Luck)>,
}

pub fn Ledger.new(first_serial: Int) -> Ledger {
  Ledger {
    first_queued: first_serial,
    lines: Deque(),
    full_pages: Deque(),
    last_page: [],
    others: Map(),
  }
}

pub inline fn Ledger.next_serial(self) -> Int { @first_queued + @lines.size }

// Returns a sample's place in the queue, or none if it isn't there.
inline fn Ledger.place_of(self, serial: Int) -> Int? {
  if serial < @first_queued { return none }
  at = serial - @first_queued
  if at < @lines.size and @lines[at].size != 0 { at } else { none }
}

pub inline fn Ledger.get(self, serial: Int) -> Entry? {
  if @place_of(serial) is some(at) { @lines[at].entry() } else { @others.get(serial)?.0 }
}

pub fn Ledger.luck(self, serial: Int) -> Luck {
  at = @place_of(serial) else return @others[serial].1
  if @full_pages.get(at / page_size) is some(page) {
    page[at % page_size]
  } else {
    @last_page[at % page_size]
  }
}

// Gives a sample the next serial number. Its rank is also the number of samples that are here.
pub inline fn Ledger.add(edit self, entry: Entry, luck: Luck) {
  if @last_page.size == page_size { @turn_page(entry.rank) }
  line = Line.of(entry)
  if line is none { @others[@next_serial()] = (entry, luck) }
  @lines.push_back(line else vacant)
  @last_page.push(luck)
}

// Starts a page, and frees the oldest ones while they're vacant or the queue is mostly so.
fn Ledger.turn_page(edit self, sample_count: Size) {
  @full_pages.push_back(Frozen.of(@last_page.take()))
  @last_page.reserve_exact(page_size)
  while not @full_pages.is_empty() {
    is_sparse = @lines.size - page_size > 2 * sample_count
    if not is_sparse and not @starts_vacant() { break }
    page = @full_pages.pop_front() else break
    for luck in page.value {
      line = @lines.pop_front() else panic("each page has its lines")
      if line.size != 0 { @others[@first_queued] = (line.entry(), luck) }
      @first_queued += 1
    }
  }
}

fn Ledger.starts_vacant(self) -> Bool {
  for at in reverse 0..page_size {
    if @lines[at].size != 0 { return false }
  }

  true
}

// Changes a sample that's here.
pub fn Ledger.set(edit self, serial: Int, entry: Entry) {
  at = @place_of(serial) else {
    @others[serial].0 = entry
    return
  }

  line = Line.of(entry)
  if line is none { @others[serial] = (entry, @luck(serial)) }
  @lines[at] = line else vacant
}

pub inline fn Ledger.lower_rank(edit self, serial: Int, rank: Size) {
  if @place_of(serial) is some(at) {
    @lines[at].rank = u32(rank)
  } else {
    @others[serial].0.rank = rank
  }
}

pub inline fn Ledger.remove(edit self, serial: Int) -> ignorable Entry? {
  at = @place_of(serial) else return @others.swap_remove(serial)?.0
  edit line = @lines[at]
  entry = line.entry()
  line.size = 0
  entry
}

// Visits each sample whose serial number is below `end`.
pub inline fn Ledger.each_before(self, end: Int, visit: fn(Int, Entry)) {
  for serial, (entry, _) in @others {
    if serial < end { visit(serial, entry) }
  }

  for at in 0..min(end - @first_queued, @lines.size) {
    if @lines[at].size != 0 { visit(@first_queued + at, @lines[at].entry()) }
  }
}

// Returns the samples with their serial numbers, in order of rank.
pub fn Ledger.ranked(self) -> List<(Int, Sample)> {
  count = @others.size + @lines.count(line => line.size != 0)
  var ranked = List.filled(count, (0, Sample { size: 1, unseen: 0.0, row: 0 }))
  @each_before(@next_serial(), (serial, entry) => { ranked[entry.rank] = (serial, entry.sample) })
  ranked
}
