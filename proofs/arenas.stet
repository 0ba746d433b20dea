// Why releasing a label is like releasing its tickets. proved.stet has the rules themselves.
part of bytesample

// Whether an event was counted in the row that a label has, and will always have.
internal spec fn Sampler.was_counted_under(self, label: [u8], ticket: Ticket) -> Bool {
  ticket.serial < @store.samples.ledger.next_serial()
    and @store.samples.events.get(ticket.serial)?.row == @row_of(label)
    and (@has_own_row(label) or @pool_row() == @totals.max_labels)
}

// Whether the stored events that these tickets stand for are just those in a label's row.
internal spec fn Sampler.are_tickets_of(self, label: [u8], tickets: [Ticket]) -> Bool {
  every serial: Int {
    if @store.samples.has(serial) {
      tickets.has(Ticket { serial }) == @store.samples.has_in(@row_of(label), serial)
    }
  }
}

// Whether the stored events are those of `before`, at the same weights, but for these tickets'.
internal spec fn Sampler.is_without(self, before: Sampler, tickets: [Ticket]) -> Bool {
  every serial: Int {
    @store.samples.ledger.get(serial)?.sample
      == if tickets.has(Ticket { serial }) {
        none
      } else {
        before.store.samples.ledger.get(serial)?.sample
      }
  }
}

internal proof fn label_is_emptied(
  before: Sampler,
  after: Sampler,
  label: [u8],
  tickets: [Ticket],
) {
  require before.are_tickets_of(label, tickets), after.is_without(before, tickets)

  claim after.live_in(before.row_of(label)) == 0

  samples.empty_row_weighs_nothing(after.store.samples, before.row_of(label))
}
