# Notes

## Open questions about the spec
- **Does thinning change a label's total?** Here it doesn't. An event is added to the total once,
  at the weight that it had when it was chosen, so totals never shrink and keep their early
  precision. The price is that after a thinning, the live estimate of a label that releases little
  can come out above its total, by sampling error.
- **Does the cap on memory cover labels?** The spec only caps events, but a total outlives its
  events, so endless labels would take endless memory. Labels get a cap of their own, `max_labels`,
  and those that come after it's reached are pooled, however large they are. A label's length isn't
  limited, so 10,000 labels of 10 KB take 100 MB. The alternative is a cap on their bytes.
- **Does the rate become finer again when storage empties?** Here it never does, since the events
  that were thinned away can't be brought back. So after a burst of 20,000 events of 1 GiB, all
  since released, the rate is about 2 GiB, and a later leak of 100 MB is seldom seen. The
  alternative is to go back to a finer rate for new events only, so that there'd be no one current
  rate.
- **Do copies of a sampler, or two with the same seed, have to be told apart?** Here they aren't.
  One's ticket can release a different event in the other, and `growth_since` can accept their
  snapshots and give figures that mean nothing. Making `Sampler` a `unique type` would rule out
  copies, and drawing its identity from the Random port would cover equal seeds. But callers could
  then no longer copy one, and would have to grant that port.

## Rules that must always hold
1. An event's chance depends only on its size and the current rate: not on its label, and not on
   the events around it.
2. Releasing a stored event removes exactly its present weight from the live total. Releasing any
   other event changes nothing.
3. The sampler never stores more events than its cap, or more labels than its cap for those. What
   holds the events stays in proportion to the cap, however long it runs.
4. A large event isn't missed, and no event is counted as less than its size.
5. Estimates are right on average, however often the events were thinned, and their ranges hold the
   truth about 95 times in 100, or more.
6. A label with no activity between two snapshots shows no growth, even if events were thinned.
7. A label keeps its row, and no two labels share one, unless both are pooled.

## Other rules
- An event of 0 bytes is never chosen, and adds nothing to any estimate.
- A weight is a whole number of bytes, rounded up or down at random so that it's right on average.
- An event that's dropped by the thinning that it set off counts as not chosen, and adds nothing to
  its label's total.
- A label takes up one of `max_labels` when its first event is chosen, and keeps it for good. Labels
  are compared byte for byte. If `max_labels` allows 2^32 or more, `record` panics at the 2^32nd.
- A label that's never had an event chosen is left out of a report's `labels`. `usage` gives it
  estimates of 0, whose ranges reach about 4 times the rate, and at least 16 bytes unless the rate
  is 1. But once any label has been pooled, `usage` fails for it, since it can't be told from a
  pooled one.
- Labels with equal live volumes are listed by total, and then in the order they were first chosen.
- The range of a total or a live volume never starts below the bytes that were actually sampled.
