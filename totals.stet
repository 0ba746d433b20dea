// Keeps the total of each label, up to a cap on how many labels there are.
import ./estimates { Tally }
import ./labels { Labels, Names }

// Each label has a row, which is its number in `labels`, and never changes. There's one more row
// at the end, which is empty until `labels` is full and then pools all the labels that come later.
pub type Totals {
  pub readonly max_labels: Size,
  pub readonly labels: Labels,
  pub readonly rows: List<Tally>,
}
  claim @labels.names.count() <= @max_labels
  claim @rows.size == @labels.names.count() + 1

pub fn Totals.new(max_labels: Size) -> Totals {
  Totals { max_labels, labels: Labels(), rows: [Tally {}] }
}

// Returns the row that a label is to be counted in.
pub inline fn Totals.row_for(self, label: Str) -> Size {
  @labels.find(label) else @labels.names.count()
}

// `row` is what `row_for` gives for the label.
pub inline fn Totals.add(edit self, label: Str, row: Size, tally: Tally) {
  claim @max_labels == old @max_labels and @rows.size >= old @rows.size
  claim every at, before in old @rows {
    @rows[at].weight == before.weight + if at == row { tally.weight } else { 0 }
  }

  @rows[row].add(tally)
  if row == @rows.size - 1 and row < @max_labels {
    @labels.add(label)
    @rows.push(Tally {})
  }
}

// Returns what each row has gained, or none if these rows can't have grown from `earlier`.
pub fn gains(rows: [Tally], earlier: [Tally]) -> List<Tally>? {
  var gained = copy rows
  for row, before in earlier { gained[row] = try gained[row].since(before) }
  gained
}
