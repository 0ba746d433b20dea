// Why retention counts each event in just one period. proved.stet has the rules themselves.
part of reports

// Whether three reports have the same rows, and this one's values are the sums of the others'.
internal spec fn Report.is_sum_of(self, first: Report, second: Report) -> Bool {
  add_up(first.all, second.all, @all)
    and add_up(first.pooled, second.pooled, @pooled)
    and every label: Text {
      add_up(first.labels.get(label), second.labels.get(label), @labels.get(label))
    }
}

spec fn add_up(first: Usage?, second: Usage?, both: Usage?) -> Bool {
  if first is some(one) and second is some(other) and both is some(whole) {
    one.total.value + other.total.value == whole.total.value
      and one.live.value + other.live.value == whole.live.value
  } else {
    first is none and second is none and both is none
  }
}

internal spec fn Report.has_values_of(self, other: Report) -> Bool {
  agree(@all, other.all)
    and agree(@pooled, other.pooled)
    and every label: Text { agree(@labels.get(label), other.labels.get(label)) }
}

spec fn agree(one: Usage?, other: Usage?) -> Bool {
  one?.total.value == other?.total.value and one?.live.value == other?.live.value
}

internal proof fn periods_add_up(
  a: Snapshot,
  b: Snapshot,
  c: Snapshot,
  now: Snapshot,
  first: Report,
  second: Report,
  both: Report,
) {
  require a.is_no_later_than(b), b.is_no_later_than(c)
  require now.is_retention(a, b, first), now.is_retention(b, c, second)
  require now.is_retention(a, c, both)

  claim both.is_sum_of(first, second)

  prove every row: Int {
    now.samples.retained_in(a.samples, b.samples, row)
        + now.samples.retained_in(b.samples, c.samples, row)
      == now.samples.retained_in(a.samples, c.samples, row)
  }

  prove first.all.total.value + second.all.total.value == both.all.total.value
  prove first.all.live.value + second.all.live.value == both.all.live.value
  prove add_up(first.pooled, second.pooled, both.pooled)
}

internal proof fn all_is_retained(
  start: Snapshot,
  now: Snapshot,
  retention: Report,
  report: Report,
) {
  (earlier, later) = (start.samples, now.samples)

  require later.all_came_since(earlier), every total in start.totals.rows { total.weight == 0 }
  require now.is_retention(start, now, retention), now.is_report(report)

  claim retention.has_values_of(report)

  prove every serial, _ in later.sums.samples {
    earlier.ledger.next_serial() <= serial < later.ledger.next_serial()
  }

  prove every row: Int { later.retained_in(earlier, later, row) == later.live_in(row) }
  prove retention.all.total.value == report.all.total.value
  prove agree(retention.pooled, report.pooled)
}
