// Keeps the total of each label, up to a cap on how many labels there are.
import ./estimates { Tally }
import ./labels { Labels, Names }
import ./odds { to_float }

// Each label has a row, which is its number in `labels`, and never changes. There's one more row
// at the end, which is empty until `labels` is full and then pools all the labels that come later.
pub type Totals {
  pub readonly max_labels: Size,
  pub readonly labels: Labels,
  pub readonly rows: List<Tally>,

  // Each row's variance again, modulo 2^128. It's only kept if the rate can become finer, since
  // then a period can add too little to change the float that a burst has left in `rows`.
  exact_variances: List<i128>?,
}
  claim @labels.names.count() <= @max_labels
  claim @rows.size == @labels.names.count() + 1
  claim every tally in @rows { tally.weight >= 0 }

pub fn Totals.new(max_labels: Size, recovery: Bool = false) -> Totals {
  exact_variances: List<i128>? = if recovery { [0] } else { none }
  Totals { max_labels, labels: Labels(), rows: [Tally {}], exact_variances }
}

// Returns the row that a label is to be counted in.
pub inline fn Totals.row_for(self, label: Str) -> Size {
  claim result == @labels.names.row_of(label)

  @labels.find(label) else @labels.names.count()
}

// Whether a row's total is `gain` more than it was, and the others are the same. No label has
// moved to another row, and the only row that can have gained a label is that one.
pub spec fn Totals.has_gained(self, before: Totals, row: Int, gain: Int) -> Bool {
  (names, earlier) = (@labels.names, before.labels.names)
  names.extends(earlier)
    and 0 <= row <= earlier.count()
    and names.count() == max(earlier.count(), if gain == 0 { 0 } else { min(row + 1, @max_labels) })
    and every at, tally in @rows {
      tally.weight == (before.rows.get(at)?.weight else 0) + if at == row { gain } else { 0 }
    }
}

// Counts the tally of one event.
pub inline fn Totals.add(edit self, label: Str, row: Size, tally: Tally) {
  proved require row == @labels.names.row_of(label) and tally.weight > 0

  claim @max_labels == old @max_labels and @labels.names.row_of(label) == row
  claim @has_gained(old self, row, tally.weight)

  @rows[row].add(tally)
  if row == @rows.size - 1 and row < @max_labels {
    @labels.add(label)
    @rows.push(Tally {})
  }

  if edit @exact_variances is some(variances) {
    variances.grow_to(@rows.size, 0)
    variances[row] = variances[row] +% tally.weight *% (tally.weight - tally.seen)
  }
}

// What a snapshot keeps of the totals, which leaves out the index that finds a label's row.
pub type TotalsCopy {
  pub readonly names: Names,
  pub readonly rows: List<Tally>,
  exact_variances: List<i128>?,
}
  claim @rows.size == @names.count() + 1

pub fn TotalsCopy.of(totals: Totals) -> TotalsCopy {
  TotalsCopy {
    names: totals.labels.names,
    rows: totals.rows,
    exact_variances: totals.exact_variances,
  }
}

pub spec fn TotalsCopy.total_in(self, row: Int) -> Int { @rows.get(row)?.weight else 0 }

pub spec fn TotalsCopy.gain_in(self, earlier: TotalsCopy, row: Int) -> Int {
  @total_in(row) - earlier.total_in(row)
}

// Whether these totals can be what `earlier` has become.
fn TotalsCopy.can_follow(self, earlier: TotalsCopy) -> Bool {
  claim if result { earlier.rows.size <= @rows.size }

  if not @names.starts_with(earlier.names) { return false }
  for row, before in earlier.rows {
    if @rows[row].since(before) is none { return false }
  }

  true
}

// Returns what each row has gained, or none if these totals can't follow `earlier`.
pub fn TotalsCopy.gains_since(self, earlier: TotalsCopy) -> List<Tally>? {
  claim if result is some(gains) {
    gains.size == @rows.size
      and earlier.rows.size <= @rows.size
      and every row, gain in gains { gain.weight == @gain_in(earlier, row) }
  }

  // This makes the checks of `can_follow` as it goes, which saves a pass over the rows.
  if not @names.starts_with(earlier.names) { return none }
  var gains = copy @rows
  for row, before in earlier.rows { gains[row] = try gains[row].since(before) }

  if @exact_variances is some(now) and earlier.exact_variances is some(before) {
    for row, edit gain in gains {
      gain.variance = better_variance(gain.variance, now[row] -% (before.get(row) else 0))
    }
  }

  gains
}

// Returns what each of these rows gained between two earlier copies, or none if the three can't
// follow one another.
pub fn TotalsCopy.gains_between(self, start: TotalsCopy, end: TotalsCopy) -> List<Tally>? {
  claim if result is some(gains) {
    gains.size == @rows.size and every row, gain in gains { gain.weight == end.gain_in(start, row) }
  }

  if not @can_follow(end) { return none }
  var gains = try end.gains_since(start)
  gains.grow_to(@rows.size, Tally {})
  gains
}

// A gain in variance that's below this as a float is far from wrapping around in an i128. A larger
// one isn't lost in a float.
const unwrapped_limit = 2.0.powi(120)

// Returns the exact gain in a variance if that can be trusted, or else the float's. Copies of a
// sampler that went separate ways can make the exact one negative.
inline fn better_variance(rounded: F64, exact: i128) -> F64 {
  if rounded < unwrapped_limit and exact >= 0 { to_float(exact) } else { rounded }
}
