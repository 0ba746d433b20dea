// Keeps the sums over each row's samples up to date, so that a report needn't visit the samples.
import ./estimates { Tally }
import ./odds { Volume }

// A float holds every whole number below this. So until a sum gets there nothing is rounded, a
// sample can be taken out again, and the order that the samples came in makes no difference.
const exact_limit = F64(1 << 53)

data Row { weight: F64 = 0.0, seen: F64 = 0.0, variance: F64 = 0.0 }

// Once `is_exact` is false, the sums mean nothing.
pub type Sums { rows: List<Row>, pub readonly is_exact: Bool }

pub fn Sums.new() -> Sums { Sums { rows: [], is_exact: true } }

pub inline fn Sums.add(edit self, row: Size, size: Size, weight: Volume) {
  if row >= @rows.size { @rows.grow_to(row + 1, Row {}) }
  edit sums = @rows[row]
  volume = odds.to_float(weight)
  sums.weight += volume
  sums.seen += F64(size)
  sums.variance += volume * (volume - F64(size))
  if sums.weight + sums.variance >= exact_limit { @is_exact = false }
}

// Takes out a sample that was added.
pub inline fn Sums.remove(edit self, row: Size, size: Size, weight: Volume) {
  edit sums = @rows[row]
  volume = odds.to_float(weight)
  sums.weight -= volume
  sums.seen -= F64(size)
  sums.variance -= volume * (volume - F64(size))
}

pub fn Sums.tallies(self, row_count: Size) -> List<Tally> {
  require @is_exact

  claim result.size == row_count

  List.filled_by(row_count, row => {
    if row >= @rows.size { return Tally {} }
    Row { weight, seen, variance } = @rows[row]
    Tally { weight: odds.whole_bytes(weight), seen: odds.whole_bytes(seen), variance }
  })
}
