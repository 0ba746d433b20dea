// Keeps the sums over each row's samples up to date, so that a report needn't visit the samples.
import ./estimates { Tally }
import ./events { Sample }

// A float holds every whole number below this. So until a variance gets there it isn't rounded, a
// sample can be taken out again, and the order that the samples came in makes no difference.
const exact_limit = 1 << 53

data Row { weight: Int = 0, seen: Int = 0, variance: Int = 0 }

// Once `is_exact` is false, the sums mean nothing.
pub type Sums {
  rows: List<Row>,
  pub readonly is_exact: Bool,

  // The samples that have been added and not taken out, by serial number.
  pub readonly samples: ProofOnly<SpecMap<Int, Sample>>,
}
  claim if @is_exact {
    every _, sample in @samples { sample.row < @rows.size }
  }
  claim if @is_exact {
    every row, sums in @rows {
      sums.weight == weight_in(@samples, row)
        and sums.seen == seen_in(@samples, row)
        and sums.variance == variance_in(@samples, row)
    }
  }

pub spec fn weight_of(samples: SpecMap<Int, Sample>) -> Int {
  opaque

  samples.entry_list().sum(entry => entry.value.weight)
}

pub spec fn weight_in(samples: SpecMap<Int, Sample>, row: Int) -> Int {
  samples.entry_list().sum(entry => if entry.value.row == row { entry.value.weight } else { 0 })
}

pub spec fn seen_in(samples: SpecMap<Int, Sample>, row: Int) -> Int {
  samples.entry_list().sum(entry => if entry.value.row == row { entry.value.size } else { 0 })
}

spec fn variance_in(samples: SpecMap<Int, Sample>, row: Int) -> Int {
  samples.entry_list()
    .sum(entry => if entry.value.row == row { variance_of(entry.value) } else { 0 })
}

spec fn variance_of(sample: Sample) -> Int { sample.weight * (sample.weight - sample.size) }

pub fn Sums.new() -> Sums {
  claim result.samples.is_empty() and weight_of(result.samples) == 0

  Sums { rows: [], is_exact: true, samples: proof_only(SpecMap<Int, Sample>()) }
}

pub inline fn Sums.add(edit self, serial: Int, sample: Sample) {
  proved require not @samples.has(serial)

  claim identical(@samples, (old @samples).with_entry(serial, sample))
  claim weight_of(@samples) == weight_of(old @samples) + sample.weight

  @samples = proof_only(@samples.with_entry(serial, sample))
  if not @is_exact { return }
  if sample.row >= @rows.size { @rows.grow_to(sample.row + 1, Row {}) }
  edit sums = @rows[sample.row]
  if Size.of(sample.weight) is some(weight)
      and weight.checked_mul(weight - sample.size) is some(variance)
      and variance < exact_limit - sums.variance {
    sums.weight += weight
    sums.seen += sample.size
    sums.variance += variance

    // Past this, a later sample could overflow the sum.
    if sums.weight > 1 << 62 { @is_exact = false }
  } else {
    @is_exact = false
  }
}

pub inline fn Sums.remove(edit self, serial: Int, sample: Sample) {
  proved require @samples.get(serial) == sample

  claim identical(@samples, (old @samples).without(serial))
  claim @is_exact == old @is_exact
  claim weight_of(@samples) == weight_of(old @samples) - sample.weight
  claim every row: Int {
    weight_in(@samples, row)
      == weight_in(old @samples, row) - if row == sample.row { sample.weight } else { 0 }
  }

  @samples = proof_only(@samples.without(serial))
  if not @is_exact { return }
  edit sums = @rows[sample.row]
  weight = Int(sample.weight)
  sums.weight -= weight
  sums.seen -= sample.size
  sums.variance -= weight * (weight - sample.size)
}

pub fn Sums.tallies(self, row_count: Size) -> List<Tally> {
  require @is_exact

  claim result.size == row_count
  claim every row, tally in result {
    tally.weight == weight_in(@samples, row) and tally.seen == seen_in(@samples, row)
  }

  List.filled_by(row_count, row => {
    if row >= @rows.size { return Tally {} }
    Row { weight, seen, variance } = @rows[row]
    Tally { weight, seen, variance: F64(variance) }
  })
}

pub proof fn Sums.rows_add_up(self, row_count: Size) {
  require every _, sample in @samples { sample.row < row_count }

  claim range_list(0, row_count).sum(row => weight_in(@samples, row)) == weight_of(@samples)

  prove every end in 0..row_count + 1 {
    range_list(0, end).sum(row => weight_in(@samples, row)) == weight_below(@samples, end)
  }
}

spec fn weight_below(samples: SpecMap<Int, Sample>, end: Int) -> Int {
  samples.entry_list().sum(entry => if entry.value.row < end { entry.value.weight } else { 0 })
}
