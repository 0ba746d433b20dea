# Notes

## Open questions about the spec
- May the top of growth's live range be raised, where the store may have come near its cap? The last
  ticket keeps that range as it is, but also asks for rule 5, and both can't hold when the events
  only just overfill the store. In `near_the_cap` in test/tops.stet, it would miss for 634 and 661
  seeds of 10,000, and the worst case found misses for 740. `margin_near_cap` mends the other
  ranges, and should mend this one, at about 5% in width. If the events are released, its low end
  may need the same.

## Rules that must always hold
1. An event's chance depends only on its size and the current rate: not on its label, and not on
   the events around it.
2. Releasing a stored event removes exactly its present weight from the live total. Releasing any
   other event changes nothing.
3. The sampler never stores more events than its cap, or more labels than its cap for those. What
   holds the events stays in proportion to the cap, however long it runs, and however often the rate
   rises and falls.
4. A large event isn't missed, and no event is counted as less than its size.
5. In every kind of report, estimates are right on average, and their ranges hold the truth about 95
   times in 100, or more, for any mix of sizes, and through any thinnings and recoveries.
6. A label with no activity between two snapshots shows no growth, however the rate rose and fell.
7. A label keeps its row, and no two labels share one, unless both are pooled.
8. Recovery brings no event back, and changes no weight or total. Nothing else makes the rate finer.
9. Retention counts each event in just one period. Seen from the same snapshot, the values for A to
   B and for B to C add up exactly to those for A to C. From a new sampler's snapshot up to now,
   they are the ordinary report's values.
10. Releasing a label takes off just what releasing its events by ticket would have, and counts as
    that for reports, growth, retention and recovery. While a pooled event is stored, releasing a
    label that has no place fails and changes nothing, even if that label was never used.
11. A program that never releases a label pays nothing for that call, in its figures or its speed.

## Other rules
- An event of 0 bytes is never chosen, and adds nothing to any estimate.
- A weight is a whole number of bytes, rounded up or down at random so that it's right on average.
- An event that's dropped by the thinning that it set off counts as not chosen, and adds nothing to
  its label's total.
- A label takes up one of `max_labels` when its first event is chosen, and keeps it for good. Labels
  are compared byte for byte. If `max_labels` allows 2^32 or more, `record` panics at the 2^32nd.
- A label that's never had an event chosen is left out of a report's `labels`. `usage` gives it
  estimates of 0, whose ranges reach about 4 times the rate that they allow for, and at least 16
  bytes unless that's 1. But once any label has been pooled, `usage` fails for it, since it can't be
  told from a pooled one.
- Releasing a label that has nothing stored never brings the rate back, even if storage is empty.
- Labels with equal live volumes are listed by total, and then in the order they were first chosen.
- The range of a total or a live volume never starts below the bytes that were actually sampled.
- A range is exact if the rate that it allows for is 1. Where samples are many, it's about two
  standard deviations each way. It also leaves room for a large event among small ones to be missed.
- A range allows for the coarsest rate that could have missed its events. For a total in growth or
  retention, that's the coarsest between the first two snapshots, and for a live volume in
  retention, between the first and the third. For any other, it's the coarsest there has ever been.
- If the store may have come near its cap in that same time, the top of any range but growth's live
  one is higher. That's so if the events that it began with, and all that were stored since, come to
  the cap less 3 times its square root, or more, even if they were never stored all at once.
- A report's `rate` is the current rate of its latest snapshot, even if some events' own are coarser.
- Until the rate first returns, a sampler with recovery chooses the same events as one without.
- Snapshots that differ only by skipped events are alike, so they're accepted in either order.
- Growth and retention both refuse with "snapshots must be in order, and from the same sampler".
