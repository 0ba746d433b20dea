// Gives samples serial numbers, and keeps each one with its rank and its luck until it's removed.
//
// Recent samples are kept in a queue, in the order that they came. So finding one takes no hashing,
// and those that are close in time are close in memory. The few that outlive their neighbors move
// to a Map, so that the queue can move on, and so do any whose numbers are too large for its lines.
import ./events { Luck, Sample }

pub type Serial = Int where it >= 0

pub data Entry { sample: Sample, rank: Size }

// A line whose size is 0 is vacant.
data Line { size: u32, weight: u32, row: u32, rank: u32 }

const vacant = Line { size: 0, weight: 0, row: 0, rank: 0 }

inline fn Line.of(entry: Entry) -> Line? {
  claim if result is some(line) { line.size != 0 and line.entry() == entry }

  Line {
    size: try u32.of(entry.sample.size),
    weight: try u32.of(entry.sample.weight),
    row: try u32.of(entry.sample.row),
    rank: try u32.of(entry.rank),
  }
}

inline fn Line.entry(self) -> Entry {
  Entry { sample: Sample { size: @size, weight: @weight, row: @row }, rank: @rank }
}

const page_size = 256

pub type Ledger {
  first_queued: Serial,  // The serial number of the first line.
  queued: Size,

  // The queue starts at `head`, and wraps around. A Deque would be larger, and slower to index.
  ring: List<Line>,
  head: Size,

  // The lines' luck is seldom read and never changes, so copies of a ledger share its full pages.
  full_pages: Deque<Frozen<List<Luck>>>,
  last_page: List<Luck>,

  others: Map<Int, (Entry, Luck)>,

  // The luck that each sample was added with. Only `add` writes to this.
  pub readonly lucks: ProofOnly<SpecMap<Int, Luck>>,
}
  claim @first_queued + @queued <= Int.max_value()
  claim @queued <= @ring.size and @head < max(@ring.size, 1)
  claim @ring.size % page_size == 0 and @head % page_size == 0
  // No sample is both in the queue and in the Map.
  claim every serial, _ in @others {
    nth = serial - @first_queued
    (serial >= 0 and nth < 0)
      or (0 <= nth < @queued and @ring[wrapped(@head + nth, @ring.size)].size == 0)
  }

  // The pages have one item for each line of the queue.
  claim @full_pages.size * page_size + @last_page.size == @queued and @last_page.size <= page_size
  claim every page in @full_pages { page.size == page_size }
  // Wherever a sample has moved to, the luck that's kept for it is its own.
  claim every number, page in @full_pages.items() {
    is_page_of(@lucks, page, @first_queued + number * page_size)
  }

  claim is_page_of(@lucks, @last_page, @first_queued + @full_pages.size * page_size)
  claim every serial, (_, luck) in @others { identical(@lucks.get(serial), some(luck)) }

spec fn is_page_of(lucks: SpecMap<Int, Luck>, page: [Luck], first_serial: Int) -> Bool {
  every at, luck in page { identical(lucks.get(first_serial + at), some(luck)) }
}

inline fn wrapped(at: Int, size: Size) -> Int {
  if at < size { at } else { at - size }
}

pub fn Ledger.new(first_serial: Serial) -> Ledger {
  claim result.next_serial() == first_serial and every serial: Int { result.get(serial) is none }
  claim result.fits(0)

  Ledger {
    first_queued: first_serial,
    queued: 0,
    ring: [],
    head: 0,
    full_pages: Deque(),
    last_page: [],
    others: Map(),
    lucks: proof_only(SpecMap<Int, Luck>()),
  }
}

pub inline fn Ledger.next_serial(self) -> Int { @first_queued + @queued }

// Returns where in the ring the queue's nth line is.
inline fn Ledger.slot(self, nth: Int) -> Int { wrapped(@head + nth, @ring.size) }

// Returns where in the ring a sample is, or none if it isn't there.
inline fn Ledger.slot_of(self, serial: Int) -> Int? {
  if serial < @first_queued or serial - @first_queued >= @queued { return none }
  slot = @slot(serial - @first_queued)
  if @ring[slot].size == 0 { none } else { slot }
}

pub inline fn Ledger.get(self, serial: Int) -> Entry? {
  if @slot_of(serial) is some(slot) { @ring[slot].entry() } else { @others.get(serial)?.0 }
}

// Whether the ring and the pages are no larger than this many samples at once can make them.
pub spec fn Ledger.fits(self, cap: Int) -> Bool {
  @full_pages.size * page_size <= 2 * cap + page_size and 2 * @ring.size <= 5 * cap + 9 * page_size
}

// The same in bare numbers, for all three places where samples are kept.
pub spec fn Ledger.is_small(self, cap: Int) -> Bool {
  lucks = @full_pages.items().sum(page => page.size) + @last_page.size
  2 * @ring.size <= 5 * cap + 2304 and lucks <= 2 * cap + 512 and @others.size <= cap
}

pub proof fn Ledger.small_if_it_fits(self, order: [Int], cap: Int) {
  require @fits(cap), order.size <= cap
  require every serial: Int {
    if @get(serial) is some(entry) { order.get(entry.rank) == serial }
  }

  claim @is_small(cap)

  prove every serial, (entry, _) in @others { @get(serial) == entry }

  pigeonhole_in_range(@others.entry_list(), other => other.value.0.rank, 0, order.size)
}

// Whether a ledger differs from an earlier one in nothing but this serial number's entry.
pub spec fn Ledger.only_changed(self, before: Ledger, serial: Int) -> Bool {
  every other: Int { other == serial or @get(other) == before.get(other) }
}

spec fn Ledger.has_same_entries(self, before: Ledger) -> Bool {
  @next_serial() == before.next_serial()
    and every serial: Int { @get(serial) == before.get(serial) }
}

// Returns the luck of a sample that's here.
pub fn Ledger.luck(self, serial: Int) -> Luck {
  claim identical(@lucks.get(serial), some(result))

  if @slot_of(serial) is none { return @others[serial].1 }
  (page, at) = ((serial - @first_queued) / page_size, (serial - @first_queued) % page_size)
  if page < @full_pages.size { @full_pages[page][at] } else { @last_page[at] }
}

// Gives a sample the next serial number. Its rank is also the number of samples that are here.
pub inline fn Ledger.add(edit self, entry: Entry, luck: Luck) {
  spec serial = (old self).next_serial()

  require @next_serial() < Int.max_value()

  claim @next_serial() == serial + 1 and @get(serial) == entry and @only_changed(old self, serial)
  claim identical(@lucks, (old @lucks).with_entry(serial, luck))
  claim every cap: Size {
    if (old self).fits(cap) and entry.rank <= cap { @fits(cap) }
  }

  if @queued % page_size == 0 { @turn_page(entry.rank) }
  if Line.of(entry) is some(line) {
    @ring[@slot(@queued)] = line
  } else {
    @ring[@slot(@queued)] = vacant
    @others[@first_queued + @queued] = (entry, luck)
  }

  @last_page.push(luck)
  @lucks = proof_only(@lucks.with_entry(serial, luck))
  @queued += 1
}

// Makes room for a page of lines. The oldest pages go while they're vacant, or the queue mostly is.
fn Ledger.turn_page(edit self, sample_count: Size) {
  require @queued % page_size == 0

  claim @has_same_entries(old self) and @queued < @ring.size and @last_page.is_empty()
  claim @fits(sample_count)

  if not @last_page.is_empty() {
    @full_pages.push_back(Frozen.of(@last_page.take()))
    @last_page.reserve_exact(page_size)
  }

  while @queued > 0 {
    invariant @has_same_entries(old self) and @queued % page_size == 0
    invariant @last_page.is_empty()

    if not @starts_vacant() {
      if @queued - page_size <= 2 * (sample_count - @others.size) { break }
      @move_first_page()
    }

    @drop_first_page()
  }

  // Each snapshot copies the ring, so it's kept close to the size of the queue.
  needed = @queued + page_size
  if not needed <= @ring.size <= needed + needed / 4 + 2 * page_size {
    @resize((needed + @queued / 8).round_up(page_size))
  }
}

inline fn Ledger.starts_vacant(self) -> Bool {
  @ring[@head..@head + page_size].all(line => line.size == 0)
}

fn Ledger.move_first_page(edit self) {
  require @queued >= page_size

  claim @has_same_entries(old self) and @queued == old @queued
  claim every slot in @head..@head + page_size { @ring[slot].size == 0 }

  for at in 0..page_size {
    luck = @full_pages[0][at]
    line = replace(edit @ring[@head + at], vacant)
    if line.size != 0 { @others[@first_queued + at] = (line.entry(), luck) }
  }
}

fn Ledger.drop_first_page(edit self) {
  proved require @queued >= page_size and @last_page.is_empty()
  proved require every slot in @head..@head + page_size { @ring[slot].size == 0 }

  claim @has_same_entries(old self) and @queued == old @queued - page_size

  @head = @slot(page_size)
  @full_pages.pop_front()
  @first_queued += page_size
  @queued -= page_size
}

fn Ledger.resize(edit self, size: Size) {
  require size >= @queued and size % page_size == 0

  claim @has_same_entries(old self) and @queued == old @queued and @ring.size == size

  var ring = List.filled(size, vacant)
  for nth in 0..@queued { ring[nth] = @ring[@slot(nth)] }
  @ring = ring
  @head = 0
}

// Changes a sample that's here.
pub fn Ledger.set(edit self, serial: Int, entry: Entry) {
  claim @get(serial) == entry and @only_changed(old self, serial)
  claim @next_serial() == (old self).next_serial()

  slot = @slot_of(serial) else {
    @others[serial].0 = entry
    return
  }

  line = Line.of(entry)
  if line is none { @others[serial] = (entry, @luck(serial)) }
  @ring[slot] = line else vacant
}

pub inline fn Ledger.lower_rank(edit self, serial: Int, rank: Size) {
  claim (old self).get(serial) is some(before) and @get(serial) == Entry { ..before, rank }
  claim @only_changed(old self, serial) and @next_serial() == (old self).next_serial()

  if @slot_of(serial) is some(slot) {
    @ring[slot].rank = u32(rank)
  } else {
    @others[serial].0.rank = rank
  }
}

pub inline fn Ledger.remove(edit self, serial: Int) -> ignorable Entry? {
  claim result == (old self).get(serial) and @get(serial) is none
  claim @only_changed(old self, serial) and @next_serial() == (old self).next_serial()
  claim if result is none { identical(self, old self) }

  slot = @slot_of(serial) else return @others.swap_remove(serial)?.0
  entry = @ring[slot].entry()
  @ring[slot].size = 0
  entry
}

// To visit the samples, count through their places. Those in the Map come first, and then the lines
// of the queue, some of which are vacant.
pub spec fn Ledger.place_of(self, serial: Int) -> Int {
  @others.position(serial) else @others.size + serial - @first_queued
}

// Returns how many places have to be visited to find the samples whose serials are below `end`.
pub inline fn Ledger.places_before(self, end: Int) -> Int {
  claim 0 <= result <= @place_count()
  claim every serial: Int {
    if serial < end and @get(serial) is not none { 0 <= @place_of(serial) < result }
  }

  @others.size + (end - @first_queued).clamp(0, @queued)
}

pub spec fn Ledger.place_count(self) -> Int { @others.size + @queued }

pub inline fn Ledger.at_place(self, place: Int) -> (Int, Entry)? {
  proved require 0 <= place < @place_count()

  claim if result is some((serial, entry)) { @get(serial) == entry and @place_of(serial) == place }
  claim every serial: Int {
    if @get(serial) is not none and @place_of(serial) == place { result?.0 == serial }
  }

  if place < @others.size { return (@others.key_at(place), @others.value_at(place).0) }
  nth = place - @others.size
  line = @ring[@slot(nth)]
  if line.size == 0 { none } else { (@first_queued + nth, line.entry()) }
}

pub spec fn Ledger.has_distinct_ranks(self) -> Bool {
  opaque

  every serial: Int {
    every other: Int {
      if @get(serial) is some(entry) and @get(other)?.rank == entry.rank { other == serial }
    }
  }
}

const no_serial = -1

// Returns the serial numbers in order of rank.
pub fn Ledger.by_rank(self) -> List<Int> {
  proved require @has_distinct_ranks()

  claim every rank, serial in result { @get(serial) is none or @get(serial)?.rank == rank }
  claim every serial: Int {
    if @get(serial) is some(entry) { result.get(entry.rank) == serial }
  }

  var serials = List.filled(@others.size + @ring.count(line => line.size != 0), no_serial)
  for place in 0..@places_before(@next_serial()) {
    invariant every serial: Int {
      if @get(serial) is some(entry) and @place_of(serial) < place {
        serials.get(entry.rank) == serial
      }
    }

    (serial, entry) = @at_place(place) else continue
    serials[entry.rank] = serial
  }

  serials
}
