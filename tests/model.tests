// Runs generated steps on a sampler and on a plain list of every event, which is written from the
// spec. The model can't know what chance will choose, so it asks the sampler for each ticket's
// weight, and checks all that should follow from those.
import bytesample { LabelPooled, Options, Report, Sampler, Ticket, Volume }

type Label = cache | index | request
type Scale = bytes | kilobytes | enormous
type Step = record(u8, Scale, Label) | release(u8) | release_label(Label)
type Small = Int where 1 <= it <= 4

data Entry {
  ticket: Ticket,
  size: Int,
  label: Label,
  first_weight: Volume,  // This is 0 if it wasn't chosen.
  weight: Volume,        // This is 0 once it's thinned away or released.
  is_released: Bool = false,
}

type Model { options: Options, entries: List<Entry> = [] }

fn present_weight(sampler: Sampler, ticket: Ticket) -> Volume { sampler.weight(ticket) else 0 }

fn Model.record(edit self, edit sampler: Sampler, size: Int, label: Label) {
  rate = sampler.rate()
  was_full = @entries.count(entry => entry.weight > 0) == @options.max_events
  ticket = sampler.record(size, label.name)
  weight = present_weight(sampler, ticket)
  expect ticket.was_chosen() == (weight > 0)
  expect weight == 0 or @entries.all(entry => entry.ticket != ticket)
  expect weight > 0 or size < 40 * sampler.rate()

  // Only a full sampler thins, and only thinning changes an earlier event.
  expect sampler.rate() == rate or (was_full and sampler.rate() > rate)
  for edit entry in @entries {
    now = present_weight(sampler, entry.ticket)
    expect now == entry.weight or (sampler.rate() > rate and entry.weight > 0)
    expect now > 0 or entry.weight == 0 or entry.size < 40 * sampler.rate()
    entry.weight = now
  }

  @entries.push(Entry { ticket, size, label, first_weight: weight, weight })
}

fn Model.release(edit self, edit sampler: Sampler, pick: Int) {
  if @entries.is_empty() { return }
  edit entry = @entries[pick % @entries.size]
  rate = sampler.rate()
  expect sampler.release(entry.ticket) == entry.weight and sampler.rate() == rate
  entry.weight = 0
  entry.is_released = true
}

fn Model.release_label(edit self, edit sampler: Sampler, label: Label) {
  named = @named_labels()
  stores_pooled = @entries.any(entry => entry.weight > 0 and not named.has(entry.label))
  if stores_pooled and not named.has(label) {
    expect sampler.release_label(label.name) fails LabelPooled { .. }
    return
  }

  rate = sampler.rate()
  weight = @sum_for([label], @entries.map(entry => entry.weight))
  expect sampler.release_label(label.name) == weight and sampler.rate() == rate
  for edit entry in @entries {
    if entry.label == label { (entry.weight, entry.is_released) = (0, true) }
  }
}

fn Model.step(edit self, edit sampler: Sampler, step: Step) {
  match step {
    :record(n, :bytes, label) => @record(edit sampler, Int(n), label)
    :record(n, :kilobytes, label) => @record(edit sampler, Int(n) << 10, label)
    :record(n, :enormous, label) => @record(edit sampler, Int(n) << 48, label)
    :release(pick) => @release(edit sampler, Int(pick))
    :release_label(label) => @release_label(edit sampler, label)
  }
}

// The labels that get an estimate of their own are the first to be chosen.
fn Model.named_labels(self) -> List<Label> {
  var labels = List<Label>()
  for entry in @entries {
    if entry.first_weight > 0 and labels.size < @options.max_labels {
      labels.push_unique(entry.label)
    }
  }

  labels
}

// `totals` and `lives` are what each entry should add to the report.
fn Model.check_report(self, report: Report, totals: [Volume], lives: [Volume]) {
  expect report.all.total.value == totals.sum() and report.all.live.value == lives.sum()

  named = @named_labels()
  expect report.labels.size == named.size
  for label in named {
    expect report.labels[label.name].total.value == @sum_for([label], totals)
    expect report.labels[label.name].live.value == @sum_for([label], lives)
  }

  rest = Label.all.filter(label => not named.has(label))
  any_pooled = @entries.any(entry => entry.first_weight > 0 and rest.has(entry.label))
  expect report.pooled?.total.value == if any_pooled { some(@sum_for(rest, totals)) } else { none }
  expect report.pooled?.live.value == if any_pooled { some(@sum_for(rest, lives)) } else { none }
}

fn Model.sum_for(self, labels: [Label], volumes: [Volume]) -> Volume {
  var sum: Volume = 0
  for at, entry in @entries {
    if labels.has(entry.label) { sum += volumes[at] }
  }

  sum
}

fn Model.check(self, sampler: Sampler) {
  stored = @entries.filter(entry => entry.weight > 0)
  expect sampler.stored() == stored.size and stored.size <= @options.max_events
  expect sampler.live() == stored.sum(entry => entry.weight)
  expect @entries.all(entry => present_weight(sampler, entry.ticket) == entry.weight)
  for entry in stored {
    fair = F64(entry.size) / -(F64(entry.size) * (-1.0 / F64(sampler.rate())).log1p()).expm1()
    expect entry.weight >= entry.size and F64(entry.weight).is_near(fair, 1.0 + fair * 1e-12)
  }

  totals = @entries.map(entry => entry.first_weight)
  @check_report(sampler.snapshot().report(), totals, @entries.map(entry => entry.weight))
}

test "a sampler agrees with a plain list of events" (
  seed: Int,
  rate: Small,
  cap: Small,
  label_cap: Small,
  steps: List<Step>,
) {
  options = Options { rate: rate.pow(3), max_events: cap, max_labels: label_cap - 1 }
  var sampler = Sampler.new(seed, options), model = Model { options }
  for step in steps {
    model.step(edit sampler, step)
    model.check(sampler)
  }
}

test "growth agrees with a plain list of events" (
  seed: Int,
  cap: Small,
  label_cap: Small,
  first_steps: List<Step>,
  later_steps: List<Step>,
) {
  options = Options { rate: 8, max_events: cap * 2, max_labels: label_cap - 1 }
  var sampler = Sampler.new(seed, options), model = Model { options }
  for step in first_steps { model.step(edit sampler, step) }
  before = sampler.snapshot()
  rate_before = sampler.rate()
  old_entries = copy model.entries

  for step in later_steps {
    model.step(edit sampler, step)
    var totals = List<Volume>(), lives = List<Volume>()
    for at, entry in model.entries {
      if at >= old_entries.size {
        totals.push(entry.first_weight)
        lives.push(entry.weight)
        continue
      }

      // What a released event would weigh after a thinning is up to chance, so the model can't say.
      lost = if entry.is_released { old_entries[at].weight } else { 0 }
      if lost > 0 and sampler.rate() != rate_before { return }
      totals.push(0)
      lives.push(-lost)
    }

    model.check_report(sampler.snapshot().growth_since(before), totals, lives)
  }
}
