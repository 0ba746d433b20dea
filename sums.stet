// Keeps the sums over each row's samples up to date, so that a report needn't visit the samples.
import ./estimates { Tally }
import ./events { Sample }

// A float holds every whole number below this. So until a variance gets there it isn't rounded, a
// sample can be taken out again, and the order that the samples came in makes no difference.
const exact_limit = 1 << 53

data Row { weight: Int = 0, seen: Int = 0, variance: Int = 0 }

// Once `is_exact` is false, the sums mean nothing.
pub type Sums { rows: List<Row>, pub readonly is_exact: Bool }

pub fn Sums.new() -> Sums { Sums { rows: [], is_exact: true } }

pub inline fn Sums.add(edit self, sample: Sample) {
  if not @is_exact { return }
  if sample.row >= @rows.size { @rows.grow_to(sample.row + 1, Row {}) }
  edit sums = @rows[sample.row]
  if Size.of(sample.weight) is some(weight)
      and weight.checked_mul(weight - sample.size) is some(variance)
      and variance < exact_limit - sums.variance {
    sums.weight += weight
    sums.seen += sample.size
    sums.variance += variance

    // Past this, a later sample could overflow the sum.
    if sums.weight > 1 << 62 { @is_exact = false }
  } else {
    @is_exact = false
  }
}

// Takes out a sample that was added.
pub inline fn Sums.remove(edit self, sample: Sample) {
  if not @is_exact { return }
  edit sums = @rows[sample.row]
  weight = Int(sample.weight)
  sums.weight -= weight
  sums.seen -= sample.size
  sums.variance -= weight * (weight - sample.size)
}

pub fn Sums.tallies(self, row_count: Size) -> List<Tally> {
  require @is_exact

  claim result.size == row_count

  List.filled_by(row_count, row => {
    if row >= @rows.size { return Tally {} }
    Row { weight, seen, variance } = @rows[row]
    Tally { weight, seen, variance: F64(variance) }
  })
}
