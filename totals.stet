// Keeps the total of each label, up to a cap on how many labels there are.
import ./estimates { Tally }
import ./labels { Labels, Names }
import ./odds { to_float }

// Each label has a row, which is its number in `labels`, and never changes. There's one more row
// at the end, which is empty until `labels` is full and then pools all the labels that come later.
pub type Totals {
  pub readonly max_labels: Size,
  pub readonly labels: Labels,
  pub readonly rows: List<Tally>,

  // Each row's variance again, modulo 2^128. It's only kept if the rate can become finer, since
  // then a period can add too little to change the float that a burst has left in `rows`.
  pub readonly exact_variances: List<i128>?,
}
  claim @labels.names.count() <= @max_labels
  claim @rows.size == @labels.names.count() + 1
  claim every tally in @rows { tally.weight >= 0 }

pub fn Totals.new(max_labels: Size, recovery: Bool = false) -> Totals {
  exact_variances: List<i128>? = if recovery { [0] } else { none }
  Totals { max_labels, labels: Labels(), rows: [Tally {}], exact_variances }
}

// Returns the row that a label is to be counted in.
pub inline fn Totals.row_for(self, label: Str) -> Size {
  claim result == @labels.names.row_of(label)

  @labels.find(label) else @labels.names.count()
}

// Whether a row's total is `gain` more than it was, and the others are the same. No label has
// moved to another row, and the only row that can have gained a label is that one.
pub spec fn Totals.has_gained(self, before: Totals, row: Int, gain: Int) -> Bool {
  (names, earlier) = (@labels.names, before.labels.names)
  names.extends(earlier)
    and 0 <= row <= earlier.count()
    and names.count() == max(earlier.count(), if gain == 0 { 0 } else { min(row + 1, @max_labels) })
    and every at, tally in @rows {
      tally.weight == (before.rows.get(at)?.weight else 0) + if at == row { gain } else { 0 }
    }
}

// Counts the tally of one event.
pub inline fn Totals.add(edit self, label: Str, row: Size, tally: Tally) {
  proved require row == @labels.names.row_of(label) and tally.weight > 0

  claim @max_labels == old @max_labels and @labels.names.row_of(label) == row
  claim @has_gained(old self, row, tally.weight)

  @rows[row].add(tally)
  if row == @rows.size - 1 and row < @max_labels {
    @labels.add(label)
    @rows.push(Tally {})
  }

  if edit @exact_variances is some(variances) {
    variances.grow_to(@rows.size, 0)
    variances[row] = variances[row] +% tally.weight *% (tally.weight - tally.seen)
  }
}

// Returns what each row has gained, or none if these rows can't have grown from `earlier`.
pub fn gains(rows: [Tally], earlier: [Tally]) -> List<Tally>? {
  claim if result is some(gained) {
    gained.size == rows.size and every row, tally in gained {
      tally.weight == rows[row].weight - (earlier.get(row)?.weight else 0)
    }
  }

  var gained = copy rows
  for row, before in earlier { gained[row] = try gained[row].since(before) }
  gained
}

// A gain in variance that's below this as a float is far from wrapping around in an i128. A larger
// one isn't lost in a float.
const unwrapped_limit = 2.0.powi(120)

// Gives each row's gain the variance that its float may have lost.
pub fn restore_variances(edit gained: List<Tally>, exact: [i128], earlier: [i128]) {
  claim gained.size == old gained.size
  claim every row, tally in gained { tally.weight == (old gained)[row].weight }

  for row, now in exact {
    added = now -% (earlier.get(row) else 0)

    // Copies of a sampler that went separate ways can make it negative.
    if gained[row].variance < unwrapped_limit and added >= 0 {
      gained[row].variance = to_float(added)
    }
  }
}
