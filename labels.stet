// Numbers labels in the order that they're added, and finds a label's number.

// The labels are kept end to end, so that copying them all takes two allocations.
pub type Names { text: Text, bounds: List<Size> }
  claim @bounds.size >= 1

pub fn Names.count(self) -> Size { @bounds.size - 1 }

pub inline fn Names.at(self, row: Size) -> Str { @text[@bounds[row]..@bounds[row + 1]] }

pub fn Names.starts_with(self, earlier: Names) -> Bool {
  @bounds.starts_with(earlier.bounds) and @text.starts_with(earlier.text)
}

const vacant = u32.max_value()
const slots_per_label = 4

// A label is in one of the two slots that its hash picks, or if both were taken, in `others`. So
// labels that were made to collide are found about as fast as a Map finds them.
pub type Labels { pub readonly names: Names, slots: List<u32>, others: Map<Text, Size> }
  claim every _, row in @others { row < @names.count() }

pub fn Labels.new() -> Labels {
  Labels { names: Names { text: "", bounds: [0] }, slots: List.filled(8, vacant), others: Map() }
}

inline fn Labels.first_slot(self, label: Str) -> Int { Int(hash(label).mul_high(u64(@slots.size))) }

pub inline fn Labels.find(self, label: Str) -> Size? {
  claim if result is some(row) { row < @names.count() }

  slot = @first_slot(label)
  row = @slots[slot]
  if row == vacant { return none }
  if is_same(@names.text.bytes[@names.bounds[row]..@names.bounds[row + 1]], label) { return row }
  @find_further(label, slot ^ 1)
}

fn Labels.find_further(self, label: Str, slot: Int) -> Size? {
  row = @slots[slot]
  if row == vacant { return none }
  if @names.at(row) == label { row } else { @others.get(label) }
}

// Adds a label that isn't here yet.
pub fn Labels.add(edit self, label: Str) {
  if @slots.size <= @names.count() * slots_per_label {
    @slots = List.filled(2 * @slots.size, vacant)
    @others.clear()
    for row in 0..@names.count() { @place(Text(@names.at(row)), row) }
  }

  @names.text.add(label)
  @names.bounds.push(@names.text.size)
  @place(label, @names.count() - 1)
}

fn Labels.place(edit self, label: Str, row: Size) {
  require row < @names.count()

  first = @first_slot(label)
  slot = if @slots[first] == vacant { first } else { first ^ 1 }
  if @slots[slot] == vacant and row < vacant {
    @slots[slot] = u32(row)
  } else {
    @others[label] = row
  }
}

// A label of one to three blocks is read as its first, middle and last ones, which may overlap. So
// labels of about the same size take the same branches.
const block = 32

inline fn is_same(ours: [u8], theirs: [u8]) -> Bool {
  claim result == (ours == theirs)

  if ours.size != theirs.size or not block <= ours.size <= 3 * block { return ours == theirs }

  last = ours.size - block
  var differing: u64 = 0
  for word in 0..block / 8 {
    invariant if ours == theirs { differing == 0 }
    invariant if differing == 0 {
      agree(ours, theirs, 0, 8 * word)
        and agree(ours, theirs, last / 2, last / 2 + 8 * word)
        and agree(ours, theirs, last, last + 8 * word)
    }

    differing |= word_difference(ours, theirs, 8 * word)
      | word_difference(ours, theirs, last / 2 + 8 * word)
      | word_difference(ours, theirs, last + 8 * word)
  }

  differing == 0
}

inline fn word_difference(ours: [u8], theirs: [u8], at: Size) -> u64 {
  proved require at + 8 <= ours.size == theirs.size

  claim (result == 0) == agree(ours, theirs, at, at + 8)

  proof loads_same(ours, at, theirs, at)
  ours.load_le64(at) ^ theirs.load_le64(at)
}

spec fn agree(ours: [u8], theirs: [u8], start: Int, end: Int) -> Bool {
  every at in start..end { ours.get(at) == theirs.get(at) }
}

const keys: [u64; 4] = [
  0x9e37_79b9_7f4a_7c15, 0xbf58_476d_1ce4_e5b9, 0x94d0_49bb_1331_11eb, 0xd6e8_feb8_6659_fd93,
]

inline fn hash(label: [u8]) -> u64 {
  if label.size < block { return hash_short(label) }

  last = label.size - block
  var state = hash_block(label, 0, 0) +% hash_block(label, last, keys[0])
  if label.size <= 3 * block {
    state = state +% hash_block(label, last / 2, keys[1])
  } else {
    for at in block..last by block { state = hash_block(label, at, state) }
  }

  (state +% u64(label.size)) *% keys[0]
}

inline fn hash_block(label: [u8], at: Size, seed: u64) -> u64 {
  require at + block <= label.size

  fold(label.load_le64(at) ^ keys[0], label.load_le64(at + 8) ^ keys[1] ^ seed)
    +% fold(label.load_le64(at + 16) ^ keys[2], label.load_le64(at + 24) ^ keys[3] ^ seed)
}

fn hash_short(label: [u8]) -> u64 {
  var state = u64(label.size)
  if label.size < 8 {
    for byte in label { state = state.rotate_left(8) | byte }
  } else {
    for at in 0..label.size - 8 by 8 { state = fold(state ^ label.load_le64(at), keys[1]) }
    state ^= label.load_le64(label.size - 8)
  }

  fold(state ^ keys[2], keys[3]) *% keys[0]
}

inline fn fold(a: u64, b: u64) -> u64 { a.mul_high(b) ^ (a *% b) }
