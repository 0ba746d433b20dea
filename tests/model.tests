// Runs generated steps on a sampler and on a plain list of every event, which is written from the
// spec. The model can't know what chance will choose, so it asks the sampler for each ticket's
// weight, and checks all that should follow from those.
import bytesample { Options, Report, Sampler, Ticket, Volume }

type Label = cache | index | request
type Scale = bytes | kilobytes | enormous
type Step = record(u8, Scale, Label) | release(u8)
type Small = Int where 1 <= it <= 4

data Entry {
  ticket: Ticket,
  size: Int,
  label: Label,
  first_weight: Volume,  // This is 0 if it wasn't chosen.
  weight: Volume,        // This is 0 once it's thinned away or released.
}

type Model { options: Options, entries: List<Entry> = [] }

fn present_weight(sampler: Sampler, ticket: Ticket) -> Volume { sampler.weight(ticket) else 0 }

fn Model.record(edit self, edit sampler: Sampler, size: Int, label: Label) {
  rate = sampler.rate()
  was_full = @entries.count(entry => entry.weight > 0) == @options.max_events
  ticket = sampler.record(size, label.name)
  weight = present_weight(sampler, ticket)
  expect ticket.was_chosen() == (weight > 0)
  expect weight == 0 or @entries.all(entry => entry.ticket != ticket)
  expect weight > 0 or size < 40 * sampler.rate()

  // Only a full sampler thins, and only thinning changes an earlier event.
  expect sampler.rate() == rate or (was_full and sampler.rate() > rate)
  for edit entry in @entries {
    now = present_weight(sampler, entry.ticket)
    expect now == entry.weight or (sampler.rate() > rate and entry.weight > 0)
    expect now > 0 or entry.weight == 0 or entry.size < 40 * sampler.rate()
    entry.weight = now
  }

  @entries.push(Entry { ticket, size, label, first_weight: weight, weight })
}

fn Model.release(edit self, edit sampler: Sampler, pick: Int) {
  if @entries.is_empty() { return }
  edit entry = @entries[pick % @entries.size]
  rate = sampler.rate()
  expect sampler.release(entry.ticket) == entry.weight and sampler.rate() == rate
  entry.weight = 0
}

fn Model.step(edit self, edit sampler: Sampler, step: Step) {
  match step {
    :record(n, :bytes, label) => @record(edit sampler, Int(n), label)
    :record(n, :kilobytes, label) => @record(edit sampler, Int(n) << 10, label)
    :record(n, :enormous, label) => @record(edit sampler, Int(n) << 48, label)
    :release(pick) => @release(edit sampler, Int(pick))
  }
}

// The labels that get an estimate of their own are the first to be chosen.
fn Model.named_labels(self) -> List<Label> {
  var labels = List<Label>()
  for entry in @entries {
    if entry.first_weight > 0 and labels.size < @options.max_labels {
      labels.push_unique(entry.label)
    }
  }

  labels
}

fn Model.check_report(self, report: Report, total: fn(Entry) -> Volume, live: fn(Entry) -> Volume) {
  expect report.all.total.value == @entries.sum(total)
  expect report.all.live.value == @entries.sum(live)

  named = @named_labels()
  expect report.labels.size == named.size
  for label in named {
    own = @entries.filter(entry => entry.label == label)
    expect report.labels[label.name].total.value == own.sum(total)
    expect report.labels[label.name].live.value == own.sum(live)
  }

  rest = @entries.filter(entry => entry.first_weight > 0 and not named.has(entry.label))
  expect report.pooled?.total.value == if rest.is_empty() { none } else { some(rest.sum(total)) }
  expect report.pooled?.live.value == if rest.is_empty() { none } else { some(rest.sum(live)) }
}

fn Model.check(self, sampler: Sampler) {
  stored = @entries.filter(entry => entry.weight > 0)
  expect sampler.stored() == stored.size and stored.size <= @options.max_events
  expect sampler.live() == stored.sum(entry => entry.weight)
  expect @entries.all(entry => present_weight(sampler, entry.ticket) == entry.weight)
  for entry in stored {
    fair = F64(entry.size) / -(F64(entry.size) * (-1.0 / F64(sampler.rate())).log1p()).expm1()
    expect entry.weight >= entry.size and F64(entry.weight).is_near(fair, 1.0 + fair * 1e-12)
  }

  @check_report(sampler.snapshot().report(), entry => entry.first_weight, entry => entry.weight)
}

test "a sampler agrees with a plain list of events" (
  seed: Int,
  rate: Small,
  cap: Small,
  label_cap: Small,
  steps: List<Step>,
) {
  options = Options { rate: rate.pow(3), max_events: cap, max_labels: label_cap - 1 }
  var sampler = Sampler.new(seed, options), model = Model { options }
  for step in steps {
    model.step(edit sampler, step)
    model.check(sampler)
  }
}
