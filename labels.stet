// Numbers labels in the order that they're added, and finds a label's number.

// The labels are kept end to end, so that copying them all takes two allocations.
pub type Names { text: Text, bounds: List<Size> }
  claim @bounds.size >= 1 and @bounds[@bounds.size - 1] == @text.size
  claim every bound in @bounds { bound <= @text.size }
  // No label has two rows.
  claim every row in 0..@bounds.size - 1 {
    every earlier in 0..row {
      name_in(@text, @bounds, earlier) != name_in(@text, @bounds, row)
    }
  }

spec fn name_in(text: [u8], bounds: [Size], row: Int) -> [u8] {
  if 0 <= row < bounds.size - 1 and bounds[row] <= bounds[row + 1] <= text.size {
    text[bounds[row]..bounds[row + 1]]
  } else {
    []
  }
}

pub fn Names.count(self) -> Size { @bounds.size - 1 }

pub inline fn Names.at(self, row: Size) -> Str {
  claim @has_at(row, result)

  @text[@bounds[row]..@bounds[row + 1]]
}

pub spec fn Names.name(self, row: Int) -> [u8] { name_in(@text, @bounds, row) }

pub spec fn Names.has_at(self, row: Int, label: [u8]) -> Bool {
  0 <= row < @count() and @name(row) == label
}

// A label's row, or the next free one if it has none.
pub spec fn Names.row_of(self, label: [u8]) -> Int {
  opaque

  claim @has_at(result, label) or result == @count()
  claim every row in 0..@count() { (@name(row) == label) == (row == result) }

  range_list(0, @count()).find_where(row => @name(row) == label) else @count()
}

// Whether each of the earlier labels still has its row.
pub spec fn Names.extends(self, earlier: Names) -> Bool {
  @count() >= earlier.count()
    and every row in 0..earlier.count() { @name(row) == earlier.name(row) }
}

pub fn Names.starts_with(self, earlier: Names) -> Bool {
  @bounds.starts_with(earlier.bounds) and @text.starts_with(earlier.text)
}

fn Names.push(edit self, label: Str) {
  spec before = old self

  proved require before.row_of(label) == before.count()

  claim @extends(before) and @count() == before.count() + 1 and @has_at(before.count(), label)

  @text.add(label)
  @bounds.push(@text.size)
}

const vacant = u32.max_value()
const slots_per_label = 4

// A label is in one of the two slots that its hash picks, or if both were taken, in `others`. So
// labels that were made to collide are found about as fast as a Map finds them.
type Index { slots: List<u32>, others: Map<Text, Size> }

pub type Labels { pub readonly names: Names, index: Index }
  claim @index.covers(@names, @names.count())
  claim @index.slots.size <= 2 * slots_per_label * max(@names.count(), 1)

pub fn Labels.new() -> Labels {
  claim result.names.count() == 0

  Labels { names: Names { text: "", bounds: [0] }, index: Index(8) }
}

pub inline fn Labels.find(self, label: Str) -> Size? {
  claim if result is some(row) { @names.has_at(row, label) }
  claim (result else @names.count()) == @names.row_of(label)

  slot = first_slot(label, @index.slots.size)
  row = @index.slots[slot]
  if row == vacant { return none }
  if is_same(@names.text.bytes[@names.bounds[row]..@names.bounds[row + 1]], label) { return row }
  @find_further(label, slot ^ 1)
}

fn Labels.find_further(self, label: Str, slot: Int) -> Size? {
  row = @index.slots[slot]
  if row == vacant { return none }
  if @names.at(row) == label { row } else { @index.others.get(label) }
}

// Adds a label that isn't here yet.
pub fn Labels.add(edit self, label: Str) {
  spec before = old @names

  proved require before.row_of(label) == before.count()

  claim @names.extends(before) and @names.count() == before.count() + 1
  claim @names.has_at(before.count(), label)

  count = @names.count()
  @names.push(label)
  if @index.slots.size <= count * slots_per_label {
    @index = Index(2 * @index.slots.size)
    for row in 0..count {
      // The prover can find this, but only by a long search.
      invariant @index.covers(@names, row)

      @index.place(@names, row)
    }
  }

  @index.place(@names, count)
}

fn Index.new(size: Size) -> Index { Index { slots: List.filled(size, vacant), others: Map() } }

// Adds the next row to the index.
fn Index.place(edit self, names: Names, row: Size) {
  // A slot can't hold a larger row, and `find` doesn't look past a vacant one.
  require row < vacant
  proved require row < names.count() and @covers(names, row)

  claim @covers(names, row + 1) and @slots.size == old @slots.size

  label = names.at(row)
  first = first_slot(label, @slots.size)
  slot = if @slots[first] == vacant { first } else { first ^ 1 }
  if @slots[slot] == vacant { @slots[slot] = u32(row) } else { @others[label] = row }
}

// Whether the index has the first `count` rows, each where `find` looks for it, and no others.
spec fn Index.covers(self, names: Names, count: Int) -> Bool {
  (every row in 0..count { @leads_to(names.name(row), row) })
    and every label, row in @others { row < count and names.name(row) == label }
}

spec fn Index.leads_to(self, label: [u8], row: Int) -> Bool {
  slot = first_slot(label, @slots.size)
  (first, second) = (@slots.get(slot) else vacant, @slots.get(slot ^ 1) else vacant)
  is_further = second != vacant and (second == row or any _, other in @others { other == row })
  first != vacant and (first == row or is_further)
}

inline fn first_slot(label: [u8], slot_count: Size) -> Int {
  Int(hash(label).mul_high(u64(slot_count)))
}

// A label of one to three blocks is read as its first, middle and last ones, which may overlap. So
// labels of about the same size take the same branches.
const block = 32

inline fn is_same(ours: [u8], theirs: [u8]) -> Bool {
  claim result == (ours == theirs)

  if ours.size != theirs.size or not block <= ours.size <= 3 * block { return ours == theirs }

  last = ours.size - block
  var differing: u64 = 0
  for word in 0..block / 8 {
    invariant if differing == 0 {
      agree(ours, theirs, 0, 8 * word)
        and agree(ours, theirs, last / 2, last / 2 + 8 * word)
        and agree(ours, theirs, last, last + 8 * word)
    }

    differing |= word_difference(ours, theirs, 8 * word)
      | word_difference(ours, theirs, last / 2 + 8 * word)
      | word_difference(ours, theirs, last + 8 * word)
  }

  differing == 0
}

inline fn word_difference(ours: [u8], theirs: [u8], at: Size) -> u64 {
  proved require at + 8 <= ours.size == theirs.size

  claim (result == 0) == agree(ours, theirs, at, at + 8)

  proof loads_same(ours, at, theirs, at)
  ours.load_le64(at) ^ theirs.load_le64(at)
}

spec fn agree(ours: [u8], theirs: [u8], start: Int, end: Int) -> Bool {
  every at in start..end { ours.get(at) == theirs.get(at) }
}

const keys: [u64; 4] = [
  0x9e37_79b9_7f4a_7c15, 0xbf58_476d_1ce4_e5b9, 0x94d0_49bb_1331_11eb, 0xd6e8_feb8_6659_fd93,
]

inline fn hash(label: [u8]) -> u64 {
  if label.size < block { return hash_short(label) }

  last = label.size - block
  var state = hash_block(label, 0, 0) +% hash_block(label, last, keys[0])
  if label.size <= 3 * block {
    state = state +% hash_block(label, last / 2, keys[1])
  } else {
    for at in block..last by block { state = hash_block(label, at, state) }
  }

  (state +% u64(label.size)) *% keys[0]
}

inline fn hash_block(label: [u8], at: Size, seed: u64) -> u64 {
  require at + block <= label.size

  fold(label.load_le64(at) ^ keys[0], label.load_le64(at + 8) ^ keys[1] ^ seed)
    +% fold(label.load_le64(at + 16) ^ keys[2], label.load_le64(at + 24) ^ keys[3] ^ seed)
}

fn hash_short(label: [u8]) -> u64 {
  var state = u64(label.size)
  if label.size < 8 {
    for byte in label { state = state.rotate_left(8) | byte }
  } else {
    for at in 0..label.size - 8 by 8 { state = fold(state ^ label.load_le64(at), keys[1]) }
    state ^= label.load_le64(label.size - 8)
  }

  fold(state ^ keys[2], keys[3]) *% keys[0]
}

inline fn fold(a: u64, b: u64) -> u64 { a.mul_high(b) ^ (a *% b) }
