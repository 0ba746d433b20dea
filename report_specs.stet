// What each kind of report must hold. Only claims use these definitions.
part of reports

spec fn Snapshot.is_report(self, report: Report) -> Bool {
  @lays_out(report, total_in: row => @totals.total_in(row), live_in: row => @samples.live_in(row))
    and report.all.total.value == @totals.rows.sum(row => row.weight)
    and report.all.live.value == @samples.live
    and (@has_pooled() or @samples.live_in(@pool_row()) == 0)
}

spec fn Snapshot.is_growth(self, earlier: Snapshot, report: Report) -> Bool {
  @lays_out(
    report,
    total_in: row => @totals.gain_in(earlier.totals, row),
    live_in: row => @growth_in(earlier, row),
  )
}

spec fn Snapshot.growth_in(self, earlier: Snapshot, row: Int) -> Int {
  @samples.added_in(earlier.samples, row) - @samples.released_in(earlier.samples, row)
}

spec fn Snapshot.is_retention(self, start: Snapshot, end: Snapshot, report: Report) -> Bool {
  @lays_out(
    report,
    total_in: row => end.totals.gain_in(start.totals, row),
    live_in: row => @samples.retained_in(start.samples, end.samples, row),
  )
}

// Whether a report has this snapshot's rate, labels and pool, with these values for each row, and
// their sums overall.
spec fn Snapshot.lays_out(
  self,
  report: Report,
  total_in: fn(Int) -> Int,
  live_in: fn(Int) -> Int,
) -> Bool {
  rows = range_list(0, @totals.rows.size)
  report.rate == @samples.odds.rate
    and report.names_just(@totals.names)
    and report.is_in_order()
    and (every label, usage in report.labels {
      row = @totals.names.row_of(label)
      usage.has_values(total_in(row), live_in(row))
    })
    and (report.pooled is not none) == @has_pooled()
    and (if report.pooled is some(usage) {
      usage.has_values(total_in(@pool_row()), live_in(@pool_row()))
    })
    and report.all.has_values(rows.sum(row => total_in(row)), rows.sum(row => live_in(row)))
}

spec fn Usage.has_values(self, total: Int, live: Int) -> Bool {
  @total.value == total and @live.value == live
}

spec fn Snapshot.pool_row(self) -> Int { @totals.names.count() }

spec fn Snapshot.has_pooled(self) -> Bool { @totals.total_in(@pool_row()) > 0 }

// Whether a report has each of these labels, and no other.
spec fn Report.names_just(self, names: Names) -> Bool {
  every label: Text { @labels.has(label) == (names.row_of(label) < names.count()) }
}

spec fn Report.is_in_order(self) -> Bool {
  entries = @labels.entry_list()
  every at in 1..entries.size {
    (above, below) = (entries[at - 1].value, entries[at].value)
    above.live.value > below.live.value
      or (above.live.value == below.live.value and above.total.value >= below.total.value)
  }
}

spec fn Snapshot.is_no_later_than(self, other: Snapshot) -> Bool {
  @samples.ledger.next_serial() <= other.samples.ledger.next_serial()
}
