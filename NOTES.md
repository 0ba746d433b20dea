# Notes

## Open questions about the spec
- **Does thinning change a label's total?** Here it doesn't. An event is added to the total once,
  at the weight that it had when it was chosen, so totals never shrink and keep their early
  precision. The price is that after a thinning, the live estimate of a label that releases little
  can come out above its total, by sampling error.
- **Does the cap on memory cover labels?** The spec only caps events, but a total outlives its
  events, so endless labels would take endless memory. Labels get a cap of their own, `max_labels`,
  and those that come after it's reached are pooled.
- **Does the rate become finer again when storage empties?** Here it never does, since the events
  that were thinned away can't be brought back.

## Rules that must always hold
1. An event's chance depends only on its size and the current rate: not on its label, and not on
   the events around it.
2. Releasing a stored event removes exactly its present weight from the live total. Releasing any
   other event changes nothing.
3. The sampler never stores more events than its cap, or more labels than its cap for those. What
   holds the events stays in proportion to the cap, however long it runs.
4. A large event isn't missed, and no event is counted as less than its size.
5. Estimates are right on average, however often the events were thinned, and their ranges hold the
   truth about 95 times in 100, or more.
6. A label with no activity between two snapshots shows no growth, even if events were thinned.
7. A label keeps its row, and no two labels share one, unless both are pooled.

## Other rules
- An event of 0 bytes is never chosen, and adds nothing to any estimate.
- A weight is a whole number of bytes, rounded up or down at random so that it's right on average.
- An event that's dropped by the thinning that it set off counts as not chosen, and adds nothing to
  its label's total.
- A label takes up one of `max_labels` when its first event is chosen, and keeps it for good. Labels
  are compared byte for byte, and their length isn't limited. If `max_labels` allows 2^32 or more,
  `record` panics at the 2^32nd.
- A label that's never had an event chosen is left out of a report's `labels`. `usage` gives it
  estimates of 0, whose ranges reach about 4 times the rate, and at least 16 bytes unless the rate
  is 1. But once any label has been pooled, `usage` fails for it, since it can't be told from a
  pooled one.
- Labels with equal live volumes are listed by total, and then in the order they were first chosen.
- The range of a total or a live volume never starts below the bytes that were actually sampled.
