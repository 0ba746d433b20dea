// Why a label that's idle stays so through other labels' calls. proved.stet has the rule itself.
// Each lemma finds the label's row, and cites its counterpart in idle_rows.stet. The two halves are
// apart because each reads fields that are private to its module.
part of bytesample

// Whether a ticket's event is stored, and is counted in this label's own row.
internal spec fn Sampler.is_stored_under(self, label: [u8], ticket: Ticket) -> Bool {
  @has_own_row(label) and @store.samples.ledger.get(ticket.serial)?.sample.row == @row_of(label)
}

internal spec fn Sampler.is_idle_since(self, earlier: Sampler, label: [u8]) -> Bool {
  row = earlier.row_of(label)
  @has_own_row(label) == earlier.has_own_row(label)
    and if @has_own_row(label) {
      @row_of(label) == row
        and @total_in(row) == earlier.total_in(row)
        and @store.samples.is_idle_since(earlier.store.samples, row)
    }
}

internal proof fn idle_after_record(
  start: Sampler,
  before: Sampler,
  after: Sampler,
  label: [u8],
  size: Size,
  other: [u8],
  ticket: Ticket,
) {
  require before.is_idle_since(start, label), other != label
  require counted_down(before, after, size, ticket),
    counted_under(before, after, size, other, ticket)

  claim after.is_idle_since(start, label)

  prove after.has_own_row(label) == before.has_own_row(label)

  if before.is_marked(size) and before.has_own_row(label) {
    (earlier, was, now) = (start.store.samples, before.store.samples, after.store.samples)
    luck = dice.plain_roll(before.dice.source()).luck
    newcomer = Event { size, row: after.row_of(other), luck, chosen_at: was.odds }
    samples.idle_after_offer(earlier, was, now, start.row_of(label), newcomer, ticket.was_chosen())
  }
}

internal proof fn idle_after_release(
  start: Sampler,
  before: Sampler,
  after: Sampler,
  label: [u8],
  ticket: Ticket,
) {
  (earlier, was, now) = (start.store.samples, before.store.samples, after.store.samples)

  require before.is_idle_since(start, label), not before.is_stored_under(label, ticket)
  require identical(after.totals, before.totals), now.follow_removal(was, ticket.serial)

  claim after.is_idle_since(start, label)

  if before.has_own_row(label) {
    samples.idle_after_removal(earlier, was, now, start.row_of(label), ticket.serial)
  }
}

internal proof fn idle_after_release_label(
  start: Sampler,
  before: Sampler,
  after: Sampler,
  label: [u8],
  other: [u8],
) {
  (earlier, was, now) = (start.store.samples, before.store.samples, after.store.samples)

  require before.is_idle_since(start, label), other != label
  require identical(after.totals, before.totals), now.follow_row_removal(was, before.row_of(other))

  claim after.is_idle_since(start, label)

  if before.has_own_row(label) {
    samples.idle_after_row_removal(earlier, was, now, start.row_of(label), before.row_of(other))
  }
}

internal proof fn idle_label_is_unchanged(start: Sampler, end: Sampler, label: [u8]) {
  (earlier, later, row) = (start.store.samples, end.store.samples, start.row_of(label))

  require end.is_idle_since(start, label)

  claim if end.has_own_row(label) {
    later.added_in(earlier, row) == 0 and later.released_in(earlier, row) == 0
  }

  if end.has_own_row(label) { samples.idle_row_is_unchanged(earlier, later, row) }
}
