# Notes

## Rules that must always hold
1. An event's chance depends only on its size and the current rate: not on its label, and not on
   the events around it.
2. Releasing a stored event removes exactly its present weight from the live total, and releasing
   any other changes nothing. Releasing a label counts as releasing its events by ticket, for
   reports, growth, retention and recovery. But while a pooled event is stored, releasing a label
   that has no place fails and changes nothing, even if that label was never used.
3. The sampler never stores more events than its cap, or more labels than its cap for those. What
   holds the events stays in proportion to the cap, however long it runs, and however often the rate
   rises and falls.
4. A large event isn't missed, and no event is counted as less than its size.
5. In every kind of report, estimates are right on average, and their ranges hold the truth about 95
   times in 100, or more, for any mix of sizes, and through any thinnings and recoveries. The one
   exception is growth's live range, which can miss about 7 times in 100 when the events only just
   overfill the store.
6. A label with no activity between two snapshots shows no growth, however the rate rose and fell.
7. A label keeps its place for good, and no two labels are counted together unless both are pooled.
8. Recovery brings no event back, and changes no weight or total. Nothing else makes the rate finer.
9. Retention counts each event in just one period. Seen from the same snapshot, the values for A to
   B and for B to C add up exactly to those for A to C. From a new sampler's snapshot up to now,
   they are the ordinary report's values.

## Other rules
- An event of 0 bytes is never chosen, and one that's dropped by the thinning that it set off counts
  as not chosen. Neither adds to any total, or gives its label a place.
- A weight is a whole number of bytes, rounded up or down at random so that it's right on average.
- Labels are compared byte for byte. If `max_labels` allows 2^32 or more, `record` panics at the
  2^32nd.
- A label that's never had an event chosen is left out of a report's `labels`. `usage` gives it
  estimates of 0, whose ranges reach about 4 times the rate that they allow for, and at least 16
  bytes unless that's 1. But once any label has been pooled, `usage` fails for it, since it can't be
  told from a pooled one.
- Until the rate first returns, a sampler with recovery chooses the same events as one without.
- Releasing a label that has nothing stored never brings the rate back, even if storage is empty.
- Labels with equal live volumes are listed by total, and then in the order they were first chosen.
- A range is exact if the rate that it allows for is 1, and where samples are many, it's about two
  standard deviations each way. That of a total or a live volume never starts below the bytes that
  were actually sampled.
- A range allows for the coarsest rate that could have missed its events. For a total in growth or
  retention, that's the coarsest between the first two snapshots, and for a live volume in
  retention, between the first and the third. For any other, it's the coarsest there has ever been.
- A range's top is raised, as README.md warns, if the events stored at the start of that same time,
  and all that were stored since, come to the cap less 3 times its square root, or more.
- A report's `rate` is the current rate of its latest snapshot, even if some events' own are coarser.
- Snapshots that differ only by skipped events are alike, so they're accepted in either order.
- Growth and retention both refuse with "snapshots must be in order, and from the same sampler".
