// Keeps the total of each label, up to a cap on how many labels there are.
import ./estimates { Tally }

// Each label has a row, which is its position in `labels`, and never changes. There's one more row
// at the end, which is empty until `labels` is full and then pools all the labels that come later.
pub type Totals {
  pub readonly max_labels: Size,
  pub readonly labels: Set<Text>,
  pub readonly rows: List<Tally>,
}
  claim @labels.size <= @max_labels
  claim @rows.size == @labels.size + 1

pub fn Totals.new(max_labels: Size) -> Totals {
  Totals { max_labels, labels: Set(), rows: [Tally {}] }
}

// Returns the row that `add` would count this label in.
pub fn Totals.row_for(self, label: Str) -> Size { @labels.position(label) else @labels.size }

pub fn Totals.add(edit self, label: Str, tally: Tally) {
  spec own_row = (old self).row_for(label)

  claim @max_labels == old @max_labels and @rows.size >= old @rows.size
  claim @row_for(label) == own_row
  claim every row, before in old @rows {
    @rows[row].weight == before.weight + if row == own_row { tally.weight } else { 0 }
  }

  row = @row_for(label)
  @rows[row].add(tally)
  if row == @labels.size and row < @max_labels {
    @labels.add(label)
    @rows.push(Tally {})
  }
}

// Returns what each row has gained, or none if these totals can't have grown from `earlier`.
pub fn Totals.since(self, earlier: Totals) -> List<Tally>? {
  if not earlier.labels.all(label => @labels.position(label) == earlier.labels.position(label)) {
    return none
  }

  var gains = copy @rows
  for row, before in earlier.rows { gains[row] = try gains[row].since(before) }
  gains
}
