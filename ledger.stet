// Gives events serial numbers, and keeps each one with its rank until it's removed.
//
// Recent events are kept in pages, in the order that they came. So finding one takes no hashing,
// events that are close in time are close in memory, and a copy of a ledger shares its full pages.
// The few that outlive the rest of their page move to a Map, so that the page can be freed.
import ./events { Event }

const page_size = 256

// Stands for the rank of an event that isn't in its page any more.
const vacant = u32.max_value()

pub data Entry { event: Event, rank: Size }

type Page { ranks: [u32; page_size], events: Frozen<List<Event>> }

pub type Ledger {
  pub readonly next_serial: Int,
  first_paged: Int,  // The serial number at the start of the first page.
  pages: Deque<Page>,

  // The events of the last page, which only gets them once it's full.
  latest: List<Event>,
  others: Map<Int, Entry>,
}

pub fn Ledger.new(first_serial: Int) -> Ledger {
  Ledger {
    next_serial: first_serial,
    first_paged: first_serial,
    pages: Deque(),
    latest: [],
    others: Map(),
  }
}

// Returns how far into the pages an event is, or none if it isn't in one.
inline fn Ledger.offset_of(self, serial: Int) -> Size? {
  if not @first_paged <= serial < @next_serial { return none }
  offset = Size(serial - @first_paged)
  if @pages[offset / page_size].ranks[offset % page_size] == vacant { none } else { offset }
}

inline fn Ledger.entry_at(self, offset: Size) -> Entry {
  (page, line) = (offset / page_size, offset % page_size)
  event = if page == @pages.size - 1 { @latest[line] } else { @pages[page].events[line] }
  Entry { event, rank: @pages[page].ranks[line] }
}

pub inline fn Ledger.get(self, serial: Int) -> Entry? {
  if @offset_of(serial) is some(offset) { @entry_at(offset) } else { @others.get(serial) }
}

// Gives an event the next serial number. Its rank is also the number of events that are here.
pub inline fn Ledger.add(edit self, event: Event, rank: Size) {
  if @latest.size % page_size == 0 { @turn_page(rank) }
  if rank < vacant {
    @pages[@pages.size - 1].ranks[@latest.size] = u32(rank)
  } else {
    @others[@next_serial] = Entry { event, rank }
  }

  @latest.push(event)
  @next_serial += 1
}

// Starts a page, and frees the oldest ones if they're empty or the pages are mostly vacant.
fn Ledger.turn_page(edit self, event_count: Size) {
  if not @pages.is_empty() {
    @pages[@pages.size - 1].events = Frozen.of(@latest.take())
    @latest.reserve_exact(page_size)
  }

  while not @pages.is_empty() {
    is_sparse = (@pages.size - 1) * page_size > 2 * event_count
    if not is_sparse and @pages[0].ranks.any(rank => rank != vacant) { break }
    page = @pages.pop_front() else break
    for line, rank in page.ranks {
      if rank != vacant {
        @others[@first_paged + line] = Entry { event: page.events[line], rank }
      }
    }

    @first_paged += page_size
  }

  @pages.push_back(Page { ranks: [vacant; page_size], events: Frozen.of([]) })
}

pub inline fn Ledger.lower_rank(edit self, serial: Int, rank: Size) {
  if @offset_of(serial) is some(offset) {
    @pages[offset / page_size].ranks[offset % page_size] = u32(rank)
  } else {
    @others[serial].rank = rank
  }
}

pub inline fn Ledger.remove(edit self, serial: Int) -> ignorable Entry? {
  offset = @offset_of(serial) else return @others.swap_remove(serial)
  entry = @entry_at(offset)
  @pages[offset / page_size].ranks[offset % page_size] = vacant
  entry
}

// Visits each event whose serial number is below `end`.
pub inline fn Ledger.each_before(self, end: Int, visit: fn(Int, Entry)) {
  for serial, entry in @others {
    if serial < end { visit(serial, entry) }
  }

  for serial in @first_paged..min(end, @next_serial) {
    if @offset_of(serial) is some(offset) { visit(serial, @entry_at(offset)) }
  }
}

// Returns the events with their serial numbers, in order of rank.
pub fn Ledger.ranked(self) -> List<(Int, Event)> {
  count = @others.size + @pages.map(page => page.ranks.count(rank => rank != vacant)).sum()
  var ranked = List.filled(count, (0, Event { size: 1, draw: 0.0, rounding: 0.0, row: 0 }))
  @each_before(@next_serial, (serial, entry) => { ranked[entry.rank] = (serial, entry.event) })
  ranked
}
