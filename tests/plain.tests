// A slow, plain model of the whole sampler, which same.tests compares it with. The two have to give
// exactly the same answers. This shares no code with it, so a change to a rule has to be made in
// both.
import bytesample { Estimate, Options, Usage, Volume }
import random { Rng }

fn decay(rate: Volume) -> F64 { -(-1.0 / F64(rate)).log1p() }

fn chance(size: Size, rate: Volume) -> F64 { -(-F64(size) * decay(rate)).expm1() }

fn whole_bytes(bytes: F64) -> Volume {
  unit = 1 << 62
  high = (bytes / F64(unit)).to_int(low: 0) else panic("a volume is from 0 to 2^125 bytes")
  low = (bytes - F64(high) * F64(unit)).to_int(low: 0) else panic("a volume isn't negative")
  i128(high) * unit + low
}

fn draw_gap(edit rng: Rng, rate: Volume) -> Volume {
  whole_bytes(-(1.0 - rng.float()).ln() / decay(rate))
}

data Event { size: Size, draw: F64, rounding: F64, row: Size }
data Sample { event: Event, own_rate: Volume, weight: Volume }

fn Event.sample_at(self, rate: Volume) -> Sample? {
  if chance(@size, rate) < @draw { return none }
  unseen = F64(@size) / (F64(@size) * decay(rate)).expm1()
  Sample { event: self, own_rate: rate, weight: @size + whole_bytes(unseen + @rounding) }
}

data Tally { weight: Volume = 0, seen: Volume = 0, variance: F64 = 0.0 }

fn Tally.of(sample: Sample) -> Tally {
  variance = F64(sample.weight) * F64(sample.weight - sample.event.size)
  Tally { weight: sample.weight, seen: sample.event.size, variance }
}

fn Tally.add(edit self, other: Tally) {
  @weight += other.weight
  @seen += other.seen
  @variance += other.variance
}

fn Tally.since(self, earlier: Tally) -> Tally? {
  added = Tally {
    weight: @weight - earlier.weight,
    seen: @seen - earlier.seen,
    variance: @variance - earlier.variance,
  }

  if added.weight >= added.seen >= 0 and added.variance >= 0.0 { added } else { none }
}

fn sum(tallies: [Tally]) -> Tally {
  var all = Tally {}
  for tally in tallies { all.add(tally) }
  all
}

const deviations = 1.96

fn round_up(bytes: F64) -> Volume { whole_bytes(bytes.ceil()) }

fn Tally.margin_below(self) -> Volume {
  min(round_up(deviations * @variance.sqrt()), @weight - @seen)
}

fn Tally.margin_above(self, rate: Volume, least_typical: F64) -> Volume {
  if rate == 1 { return 0 }

  missed = F64(max(rate - 1, 4))
  variance = @variance + missed * missed
  mean = (@variance + missed * missed / 8.0) / (F64(@weight - @seen) + missed / 8.0)
  typical = max(mean, least_typical)
  skew = (deviations * deviations - 1.0) / 3.0 * typical
  round_up(missed + deviations * variance.sqrt() + skew + max(typical - missed, 0.0) / 4.0)
}

fn Tally.estimate(self, rate: Volume, may_have_filled: Bool) -> Estimate {
  (largest, deviation) = (@largest_missed(rate), @variance.sqrt())
  high = @weight
    + if may_have_filled {
      @margin_above(rate, (1.25 * deviation).clamp(0.625 * largest, largest))
        + round_up(0.2 * deviation)
    } else {
      @margin_above(rate, largest / 2.0)
    }

  Estimate { value: @weight, low: @weight - @margin_below(), high }
}

fn Tally.largest_missed(self, rate: Volume) -> F64 {
  if @variance == 0.0 { return F64(rate) }
  by_bytes_seen = F64(rate) * (F64(@seen) * F64(rate) / (3.0 * @variance)).ln()
  max(F64(rate), min((25.0 * @variance).sqrt(), by_bytes_seen))
}

fn difference(more: Tally, less: Tally, rate: Volume, more_rate: Volume) -> Estimate {
  more_missed = more.margin_above(rate, more.largest_missed(more_rate) / 2.0)
  less_missed = less.margin_above(rate, less.largest_missed(rate) / 2.0)
  value = more.weight - less.weight
  low = max(value - more.error_with(less_missed), more.seen - (less.weight + less_missed))
  high = min(value + less.error_with(more_missed), more.weight + more_missed - less.seen)
  Estimate { value, low, high }
}

fn Tally.error_with(self, other: Volume) -> Volume {
  round_up((deviations * deviations * @variance + F64(other) * F64(other)).sqrt())
}

// A copy of one of these serves as its snapshot. A ticket is a serial number, or 0.
pub data PlainSampler {
  options: Options,
  rng: Rng,
  gap: Volume,
  rate: Volume,
  rates: List<Volume>,  // Every rate that has been in force, up to the current one.
  first_serial: Int,
  next_serial: Int,
  samples: Map<Int, Sample> = Map(),
  labels: Set<Text> = Set(),
  totals: List<Tally> = [Tally {}],
  counted: List<Sample> = [],  // All that has been added to the totals.
}

pub fn PlainSampler.new(seed: Int, options: Options) -> PlainSampler {
  // An Int has no high bits but its sign.
  var sign = random.new(-1)
  var rng = random.new(if seed < 0 { u64.wrap(seed) ^ sign.next() } else { u64(seed) })
  first_serial = 1 + rng.below(1 << 62)
  gap = draw_gap(edit rng, options.rate)
  PlainSampler {
    options,
    rng,
    gap,
    rate: options.rate,
    rates: [options.rate],
    first_serial,
    next_serial: first_serial,
  }
}

pub fn PlainSampler.record(edit self, size: Size, label: Str) -> Int {
  if size <= @gap {
    @gap -= size
    return 0
  }

  row = @labels.position(label) else @labels.size
  draw = (1.0 - @rng.float()) * chance(size, @rate)
  event = Event { size, draw, rounding: @rng.float(), row }
  while @samples.size == @options.max_events and event.sample_at(@rate) is not none { @thin() }
  @gap = draw_gap(edit @rng, @rate)

  sample = event.sample_at(@rate) else return 0
  @totals[row].add(Tally.of(sample))
  @counted.push(sample)
  if row == @labels.size and row < @options.max_labels {
    @labels.add(label)
    @totals.push(Tally {})
  }

  @samples[@next_serial] = sample
  @next_serial += 1
  @next_serial - 1
}

fn PlainSampler.thin(edit self) {
  @rate *= 2
  @rates.push(@rate)
  var kept = Map<Int, Sample>()
  for serial, before in @samples {
    kept[serial] = before.event.sample_at(max(before.own_rate, @rate)) else continue
  }

  @samples = kept
}

pub fn PlainSampler.release(edit self, ticket: Int) -> Volume {
  sample = @samples.swap_remove(ticket) else return 0
  if @options.recovery and @samples.size <= @options.max_events / 4 and @rate != @options.rate {
    @rate = @options.rate
    @rates.push(@rate)
    _ = (@rng.float(), @rng.float())  // The real one draws its numbers three at a time.
    @gap = draw_gap(edit @rng, @rate)
  }

  sample.weight
}

// Returns none where the real one fails.
pub fn PlainSampler.release_label(edit self, label: Str) -> Volume? {
  row = @labels.position(label) else {
    return if @samples.any((_, sample) => sample.event.row == @labels.size) { none } else { 0 }
  }

  var removed: Volume = 0
  for serial, sample in copy @samples {
    if sample.event.row == row { removed += @release(serial) }
  }

  removed
}

fn PlainSampler.coarsest(self) -> Volume { @rates.max() else panic("a rate is in force") }

fn PlainSampler.coarsest_since(self, earlier: PlainSampler) -> Volume {
  @rates[earlier.rates.size - 1..].max() else panic("a rate is in force")
}

fn PlainSampler.nearly_fill(self, events: Int) -> Bool {
  @options.max_events - events <= 3 * @options.max_events.isqrt()
}

fn PlainSampler.may_have_filled_since(self, earlier: PlainSampler) -> Bool {
  @nearly_fill(earlier.samples.size + @counted.size - earlier.counted.size)
}

pub fn PlainSampler.weight(self, ticket: Int) -> Volume? { @samples.get(ticket)?.weight }

pub fn PlainSampler.live(self) -> Volume { @samples.values().sum(sample => sample.weight) }

pub data PlainReport { all: Usage, labels: List<(Text, Usage)>, pooled: Usage?, unseen: Usage }

pub fn PlainSampler.report(self) -> PlainReport {
  live = @tally_by_row(@samples.values())
  filled = @nearly_fill(@counted.size)
  @arrange(@totals, live, live, (total, now, _) => {
    Usage { total: total.estimate(@coarsest(), filled), live: now.estimate(@coarsest(), filled) }
  })
}

// Returns none where the real one fails.
pub fn PlainSampler.growth_since(self, earlier: PlainSampler) -> PlainReport? {
  can_follow = @first_serial == earlier.first_serial
    and @next_serial >= earlier.next_serial
    and @rates.size >= earlier.rates.size
    and @samples.all((serial, _) => serial >= earlier.next_serial or earlier.samples.has(serial))
    and earlier.labels.all(label => @labels.position(label) == earlier.labels.position(label))
  if not can_follow { return none }

  recorded = try @recorded_since(earlier)
  added = @samples.filter((serial, _) => not earlier.samples.has(serial)).values()
  released = earlier.samples.filter_map((serial, sample) => {
    own_rate = max(sample.own_rate, @coarsest_since(earlier))
    if @samples.has(serial) { none } else { sample.event.sample_at(own_rate) }
  })

  @arrange(recorded, @tally_by_row(added), @tally_by_row(released), (total, more, less) => {
    Usage {
      total: total.estimate(@coarsest_since(earlier), @may_have_filled_since(earlier)),
      live: difference(more, less, @coarsest(), @coarsest_since(earlier)),
    }
  })
}

// Returns none where the real one fails.
pub fn PlainSampler.retention_between(
  self,
  start: PlainSampler,
  end: PlainSampler,
) -> PlainReport? {
  if end.growth_since(start) is none or @growth_since(end) is none { return none }

  var recorded = try end.recorded_since(start)
  recorded.grow_to(@totals.size, Tally {})

  kept = @samples.filter((serial, _) => end.samples.has(serial) and not start.samples.has(serial))
  live = @tally_by_row(kept.values())
  @arrange(recorded, live, live, (total, now, _) => {
    Usage {
      total: total.estimate(end.coarsest_since(start), end.may_have_filled_since(start)),
      live: now.estimate(@coarsest_since(start), @may_have_filled_since(start)),
    }
  })
}

// With recovery, a variance that fits in an i128 is added up from the period's own events.
fn PlainSampler.recorded_since(self, earlier: PlainSampler) -> List<Tally>? {
  var recorded = copy @totals
  for row, before in earlier.totals { recorded[row] = try recorded[row].since(before) }
  if not @options.recovery { return recorded }

  for row, samples in @counted[earlier.counted.size..].group_by(sample => sample.event.row) {
    if recorded[row].variance >= 2.0.powi(120) { continue }
    recorded[row].variance = F64(samples.sum(one => one.weight * (one.weight - one.event.size)))
  }

  recorded
}

fn PlainSampler.tally_by_row(self, samples: [Sample]) -> List<Tally> {
  var rows = List.filled(@totals.size, Tally {})
  for sample in samples { rows[sample.event.row].add(Tally.of(sample)) }
  rows
}

fn PlainSampler.arrange(
  self,
  totals: [Tally],
  more: [Tally],
  less: [Tally],
  usage_of: fn(Tally, Tally, Tally) -> Usage,
) -> PlainReport {
  rows = List.filled_by(totals.size, row => usage_of(totals[row], more[row], less[row]))
  var labels = List.filled_by(@labels.size, row => (Text(@labels.key_at(row)), rows[row]))
  labels.sort_by(((_, usage)) => (-usage.live.value, -usage.total.value))
  PlainReport {
    all: usage_of(sum(totals), sum(more), sum(less)),
    labels,
    pooled: if @totals[@labels.size].weight > 0 { some(rows[@labels.size]) } else { none },
    unseen: usage_of(Tally {}, Tally {}, Tally {}),
  }
}
