// Keeps the sums over each row's samples up to date, so that a report needn't visit the samples.
import ./estimates { Tally }
import ./events { Sample }
import ./odds

// A float holds every whole number below this. So until a sum gets there nothing is rounded, a
// sample can be taken out again, and the order that the samples came in makes no difference.
const exact_limit = F64(1 << 53)

data Row { weight: F64 = 0.0, seen: F64 = 0.0, variance: F64 = 0.0 }

// Once `is_exact` is false, the sums mean nothing.
pub type Sums { rows: List<Row>, pub readonly is_exact: Bool }

pub fn Sums.new() -> Sums { Sums { rows: [], is_exact: true } }

pub inline fn Sums.add(edit self, sample: Sample) {
  if sample.row >= @rows.size { @rows.grow_to(sample.row + 1, Row {}) }
  edit sums = @rows[sample.row]
  weight = F64(sample.size) + sample.unseen
  sums.weight += weight
  sums.seen += F64(sample.size)
  sums.variance += weight * sample.unseen
  if sums.weight + sums.variance >= exact_limit { @is_exact = false }
}

// Takes out a sample that was added.
pub inline fn Sums.remove(edit self, sample: Sample) {
  edit sums = @rows[sample.row]
  weight = F64(sample.size) + sample.unseen
  sums.weight -= weight
  sums.seen -= F64(sample.size)
  sums.variance -= weight * sample.unseen
}

pub fn Sums.tallies(self, row_count: Size) -> List<Tally> {
  require @is_exact

  claim result.size == row_count

  List.filled_by(row_count, row => {
    if row >= @rows.size { return Tally {} }
    Row { weight, seen, variance } = @rows[row]
    Tally { weight: odds.whole_bytes(weight), seen: odds.whole_bytes(seen), variance }
  })
}
