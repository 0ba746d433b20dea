// Why retention counts each event in just one period. proved.stet has the rules themselves.
part of reports

internal proof fn periods_add_up(
  a: Snapshot,
  b: Snapshot,
  c: Snapshot,
  now: Snapshot,
  first: Report,
  second: Report,
  both: Report,
) {
  require a.is_no_later_than(b), b.is_no_later_than(c)
  require now.is_retention(a, b, first), now.is_retention(b, c, second)
  require now.is_retention(a, c, both)

  claim both.is_sum_of(first, second)

  prove every row: Int {
    now.samples.retained_in(a.samples, b.samples, row)
        + now.samples.retained_in(b.samples, c.samples, row)
      == now.samples.retained_in(a.samples, c.samples, row)
  }

  prove first.all.total.value + second.all.total.value == both.all.total.value
  prove first.all.live.value + second.all.live.value == both.all.live.value
  prove add_up(first.pooled, second.pooled, both.pooled)
}

internal proof fn all_is_retained(
  start: Snapshot,
  now: Snapshot,
  retention: Report,
  report: Report,
) {
  (earlier, later) = (start.samples, now.samples)

  require later.all_came_since(earlier), every total in start.totals.rows { total.weight == 0 }
  require now.is_retention(start, now, retention), now.is_report(report)

  claim retention.has_values_of(report)

  prove every serial, _ in later.sums.samples {
    earlier.ledger.next_serial() <= serial < later.ledger.next_serial()
  }

  prove every row: Int { later.retained_in(earlier, later, row) == later.live_in(row) }
  later.sums.all_rows_add_up(now.totals.rows.size)
  prove retention.all.live.value == report.all.live.value
  prove retention.all.total.value == report.all.total.value
  prove agree(retention.pooled, report.pooled)
}
