// Rules about several calls. This file is only here for its proofs, and users can't import it.
import ./bytesample { Options, Report, Sampler, Snapshot, Ticket, Volume }
import ./reports

pub type Step = record(Size, Text) | record_by(Size, Text) | release(Ticket) | release_label(Text)

// Whatever happens to a sampler, it stores no more than the cap that it was made with.
pub fn stored_after(seed: Int, options: Options, steps: [Step]) -> Size {
  claim result <= options.max_events

  var sampler = Sampler.new(seed, options)
  for step in steps { take_step(edit sampler, step) }

  sampler.stored()
}

// An event can't be taken off the live total twice, whatever happens in between.
pub fn release_again_later(edit sampler: Sampler, ticket: Ticket, steps: [Step]) -> Bool {
  claim result

  if sampler.weight(ticket) is none { return true }
  sampler.release(ticket)
  for step in steps {
    invariant sampler.has_ended(ticket)

    take_step(edit sampler, step)
  }

  live = sampler.live()
  sampler.release(ticket) == 0 and sampler.live() == live
}

// Once a label has a row of its own, it keeps it for good, and no other label is counted there.
pub fn keep_row(edit sampler: Sampler, label: Str, other: Str, steps: [Step]) {
  spec row = (old sampler).row_of(label)

  proved require sampler.has_own_row(label) and other != label

  claim sampler.row_of(label) == row and sampler.row_of(other) != row

  for step in steps {
    invariant sampler.has_own_row(label) and sampler.row_of(label) == row

    take_step(edit sampler, step)
  }
}

// Whatever has happened since an event was recorded, releasing its label never leaves it live, and
// releasing another label never touches it.
pub fn release_label_later(
  edit sampler: Sampler,
  size: Size,
  label: Str,
  steps: [Step],
  freed: Str,
) -> Bool {
  claim if succeeds { result }

  ticket = sampler.record(size, label)
  for step in steps {
    invariant if ticket.was_chosen() { sampler.was_counted_under(label, ticket) }

    take_step(edit sampler, step)
  }

  weight = sampler.weight(ticket)
  sampler.release_label(freed)
  sampler.weight(ticket) == if freed == label { none } else { weight }
}

// Releasing a label takes off just what releasing its events by ticket would have. The tickets may
// be in any order, with repeats, and with any whose events aren't stored.
pub fn release_both_ways(sampler: Sampler, label: Str, tickets: [Ticket]) -> ProofOnly<Bool> {
  proved require sampler.are_tickets_of(label, tickets)

  claim if succeeds { result }

  var by_label = copy sampler, by_ticket = copy sampler, removed: Volume = 0
  for done, ticket in tickets {
    invariant by_ticket.is_without(sampler, tickets[..done])
    invariant removed == sampler.live() - by_ticket.live()
      and removed
        == sampler.live_in(sampler.row_of(label)) - by_ticket.live_in(sampler.row_of(label))

    removed += by_ticket.release(ticket)
  }

  proof bytesample.label_is_emptied(sampler, by_ticket, label, tickets)
  same = by_label.release_label(label) == removed and by_label.live() == by_ticket.live()
  proof_only(same and every ticket: Ticket { by_label.weight(ticket) == by_ticket.weight(ticket) })
}

// This has the claims of `record_by` proved for a closure that has effects, too.
pub fn labels_made(edit sampler: Sampler, size: Size, label: Str) -> (Ticket, Int) {
  claim result.1 <= 1 and if result.0.was_chosen() { result.1 == 1 }

  var made = 0
  ticket = sampler.record_by(size, () => {
    made += 1
    label
  })

  (ticket, made)
}

// A report's figures are the sampler's own, each under the right label.
pub fn report_now(sampler: Sampler) -> Report {
  spec pool = sampler.pool_row()

  claim result.all.live.value == sampler.live() and result.rate == sampler.rate()
  claim result.all.total.value == sampler.total()
  claim if result.pooled is some(usage) {
    usage.live.value == sampler.live_in(pool) and usage.total.value == sampler.total_in(pool)
  } else {
    sampler.live_in(pool) == 0 and sampler.total_in(pool) == 0
  }

  claim every label: Text { result.labels.has(label) == sampler.has_own_row(label) }
  claim every label, usage in result.labels {
    row = sampler.row_of(label)
    usage.live.value == sampler.live_in(row) and usage.total.value == sampler.total_in(row)
  }

  sampler.snapshot().report()
}

// Whatever else happens between two snapshots, a label shows no growth if no event was recorded
// under it and none of its events was released.
pub fn growth_after(edit sampler: Sampler, label: Str, steps: [Step]) -> ProofOnly<Bool> {
  claim if succeeds { result }

  spec start = sampler
  spec var is_idle = true
  before = sampler.snapshot()
  for step in steps {
    invariant if is_idle { sampler.is_idle_since(start, label) }

    spec last = sampler
    match step {
      :record(size, other) => {
        ticket = sampler.record(size, other)
        spec is_idle = is_idle and other != label
        proof if is_idle {
          bytesample.idle_after_record(start, last, sampler, label, size, other, ticket)
        }
      }
      :record_by(size, other) => {
        ticket = sampler.record_by(size, () => other)
        spec is_idle = is_idle and other != label
        proof if is_idle {
          bytesample.idle_after_record(start, last, sampler, label, size, other, ticket)
        }
      }
      :release(ticket) => {
        spec is_idle = is_idle and not sampler.is_stored_under(label, ticket)
        sampler.release(ticket)
        proof if is_idle {
          bytesample.idle_after_release(start, last, sampler, label, ticket)
        }
      }
      :release_label(other) => {
        spec is_idle = is_idle and other != label
        _ = sampler.release_label(other) catch _ { continue }
        proof if is_idle {
          bytesample.idle_after_release_label(start, last, sampler, label, other)
        }
      }
    }
  }

  proof if is_idle { bytesample.idle_label_is_unchanged(start, sampler, label) }
  usage = sampler.snapshot().growth_since(before).usage(label)
  proof_only(if is_idle { usage.total.value == 0 and usage.live.value == 0 })
}

// An event's own rate, which it's weighed at, is the coarsest since it was chosen.
pub fn own_rate_after(
  edit sampler: Sampler,
  size: Size,
  label: Str,
  steps: [Step],
) -> ProofOnly<Bool> {
  claim result

  ticket = sampler.record(size, label)
  spec var coarsest = sampler.rate()
  for step in steps {
    // A thinning can only raise it to the new rate, and a recovery leaves it alone.
    invariant if ticket.was_chosen() { sampler.has_own_rate(ticket, coarsest) }

    take_step(edit sampler, step)
    spec coarsest = max(coarsest, sampler.rate())
  }

  proof_only(if ticket.was_chosen() { sampler.has_own_rate(ticket, coarsest) })
}

// Retention counts each event in just one period.
pub fn split_period(a: Snapshot, b: Snapshot, c: Snapshot, now: Snapshot) -> ProofOnly<Bool> {
  claim if succeeds { result }

  first = now.retention_between(a, b)
  second = now.retention_between(b, c)
  both = now.retention_between(a, c)
  proof reports.periods_add_up(a, b, c, now, first, second, both)
  proof_only(both.is_sum_of(first, second))
}

// From a new sampler's snapshot up to now, retention has the ordinary report's values.
pub fn retain_whole_run(seed: i128, options: Options, steps: [Step]) -> ProofOnly<Bool> {
  claim if succeeds { result }

  var sampler = Sampler.new(seed, options)
  spec new = sampler
  start = sampler.snapshot()
  for step in steps {
    invariant sampler.stores_only_events_since(new)

    take_step(edit sampler, step)
  }

  now = sampler.snapshot()
  (retention, report) = (now.retention_between(start, now), now.report())
  proof reports.all_is_retained(start, now, retention, report)
  proof_only(retention.has_values_of(report))
}

fn take_step(edit sampler: Sampler, step: Step) {
  match step {
    :record(size, label) => _ = sampler.record(size, label)
    :record_by(size, label) => _ = sampler.record_by(size, () => label)
    :release(ticket) => sampler.release(ticket)
    :release_label(label) => _ = sampler.release_label(label) catch _ {}
  }
}
