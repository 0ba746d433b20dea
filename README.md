# bytesample
A package for profilers. You report each event's size and label, such as an allocation and where it
was made. It keeps a random sample, by the byte, and estimates each label's total and still-live
volume, with error ranges, and caps how many events and labels it stores. Large events are caught,
small ones are estimated fairly, and most cost only a comparison and a subtraction.

Add it to your program with `stet add DIR local/bytesample`, where DIR is this folder.

```stet
import local/bytesample { Options, Sampler }

fn main() {
  seed = Random.bytes(8).load_le64(0)
  var sampler = Sampler.new(seed, Options { rate: 4096, max_events: 1000 })
  _ = sampler.record(50_000_000, "index")
  before = sampler.snapshot()

  for _ in 0..100_000 {
    ticket = sampler.record(2000, "buffer")
    _ = sampler.record(100, "session")  // This is never released.
    sampler.release(ticket)
  }

  now = sampler.snapshot()
  for label, usage in now.report().labels {
    Console.print("{label}: {usage.live} live, of {usage.total}")
  }

  for label, usage in now.growth_since(before).labels {
    if usage.live.low > 0 { Console.print("{label} grew by {usage.live}") }
  }
}
```

It prints something like this. demo/main.stet is a longer example.

```text
index: 50000000 (50000000 to 50064012) live, of 50000000 (50000000 to 50064012)
session: 9876563 (9089337 to 10776735) live, of 10165114 (9611384 to 10808180)
buffer: 0 (0 to 64012) live, of 201272388 (198922584 to 203894090)
session grew by 9876563 (9086739 to 10696405)
```

## Hunting a leak
In a program that runs for a long time, turn on `recovery`, so that one burst doesn't blind the
sampler for good. Then ask for *retention*: how much of what was recorded between two snapshots is
still live at a third.

```stet
import local/bytesample { Options, Sampler, Ticket }

// Replaces everything in the cache, and leaks a megabyte.
fn serve(edit sampler: Sampler, edit cache: List<Ticket>) {
  for ticket in cache { sampler.release(ticket) }
  cache = List.filled_by(2000, _ => sampler.record(1000, "cache"))
  for _ in 0..10_000 { _ = sampler.record(100, "session") }
}

fn main() {
  seed = Random.bytes(8).load_le64(0)
  var sampler = Sampler.new(seed, Options { rate: 4096, max_events: 2000, recovery: true })
  var cache = List<Ticket>()

  // A burst of 4 GB makes the rate coarse, and releasing it brings the rate back.
  burst = List.filled_by(1_000_000, _ => sampler.record(4096, "import"))
  for ticket in burst { sampler.release(ticket) }

  start = sampler.snapshot()
  serve(edit sampler, edit cache)
  end = sampler.snapshot()

  // Wait until all that the period recorded should have been released.
  serve(edit sampler, edit cache)
  for label, usage in sampler.snapshot().retention_between(start, end).labels {
    if usage.live.low > 0 { Console.print("{label} still holds {usage.live}") }
  }
}
```

```text
session still holds 999111 (874499 to 1132016)
```

**Prefer retention to growth** when many labels keep replacing their events, or after a burst.
Growth subtracts one sample from another, so about one such label in 50 seems to grow by chance, and
after a burst its live ranges stay wide. In retention, a label that has released the period's events
has a live value of exactly 0, and a burst that ended before the period doesn't widen the ranges.

Use growth for the net change, including what shrank, or when you can't wait for a third snapshot.
Retention can't tell a leak from events that just haven't been released yet.

## Freeing an arena
An arena or a connection frees all its memory in one step. Give it a label that nothing else is
using, and release that. The call can be refused, so this example has the chosen tickets to fall
back on.

```stet
import local/bytesample { LabelPooled, Options, Sampler, Ticket }

fn main() {
  seed = Random.bytes(8).load_le64(0)
  var sampler = Sampler.new(seed, Options { rate: 4096 })

  // The arena is filled and freed for each request, and keeps its label.
  for _ in 0..100 {
    var chosen = List<Ticket>()
    for _ in 0..1000 {
      ticket = sampler.record(200, "arena")
      if ticket.was_chosen() { chosen.push(ticket) }
    }

    _ = sampler.release_label("arena") catch LabelPooled(_) {
      for ticket in chosen { sampler.release(ticket) }
    }
  }

  usage = sampler.snapshot().report().all
  Console.print("arena: {usage.live.value} live, of {usage.total}")
}
```

```text
arena: 0 live, of 20289176 (19731068 to 20855437)
```

**Reuse labels,** as in one for each worker or connection slot. If your whole program uses no more
than `max_labels` different ones, the call is never refused, and it needs no tickets.

**A program that can't reuse labels has to keep its chosen tickets.** A released label keeps its
place among the `max_labels`, so a new one for each connection uses them up. Later labels are
pooled, and their events can only be released by ticket. While any pooled event is stored,
`release_label` fails with `LabelPooled` for a label that has no place of its own, even one that was
never used, and changes nothing.

**Don't just ignore the refusal.** Those events would stay live in reports and in retention, where
they look like a leak, and they can keep the rate from recovering. With a new label for each of
100,000 connections of 1 MiB, that left 93 GB looking live after they had all been closed.

## Calls
| Call | What it does |
|-|-|
| `Sampler.new(seed, options)` | Makes a sampler. Give each its own seed, which is also how it tells its tickets and snapshots from another's. |
| `record(size, label)` | Reports an event, and returns its `Ticket`. There's no need to keep one unless `ticket.was_chosen()`. |
| `record_by(size, () => label)` | The same, but makes no label for a skipped event. Use it for a call stack, or any label that has to be built. |
| `release(ticket)` | Reports that the event is no longer live, and returns the weight that was removed, or 0. |
| `release_label(label)` | Releases every event recorded under exactly this label so far, as if by its ticket, and returns the weight that was removed, or 0. The label keeps its total. It fails with `LabelPooled` if a stored event that was pooled could be the label's. |
| `weight(ticket)` | The volume that the event stands for now, or none if it isn't stored. |
| `live()`, `rate()`, `stored()`, `max_events()` | The live total, the current rate, the number of stored events, and their cap. |
| `snapshot()` | Keeps the stored events and the totals as they are now. |
| `snapshot.report()` | Returns a `Report` of that moment. |
| `snapshot.growth_since(earlier)` | Returns a `Report` of the change. It fails with `NotEarlier` if they're out of order or from different samplers. |
| `snapshot.retention_between(start, end)` | Returns a `Report` of what was recorded from `start` to `end`, and how much of it is live in `snapshot`. Neighbors may be the same snapshot. It fails as `growth_since` does. |

A `Report` has a `Usage` for each of its `labels`, with the most live volume first, one for `all`,
and perhaps one for the `pooled` labels. `report.usage(label)` looks one up. A `Usage` has a `total`
and a `live` estimate, each with a `value` and a 95% range from `low` to `high`, in bytes, as i128s.

| Option | Default | Meaning |
|-|-|-|
| `rate` | 512 KiB | The mean number of bytes between samples, at the start. At 1, estimates are exact until a thinning. |
| `max_events` | 10,000 | The most events that are stored. If another is chosen, the rate doubles and the events are thinned, until it fits or is dropped itself. |
| `max_labels` | 10,000 | The most labels that are told apart. Later ones are pooled, and `usage` fails with `LabelPooled` for those, as `release_label` may. |
| `recovery` | false | Whether the rate returns to `rate` when releasing a stored event leaves at most a quarter of `max_events`, rounded down. |

## What to expect
- An event of s bytes is chosen with a chance of 1 - (1 - 1/rate)^s, and weighs s divided by that.
  One that's 40 times the rate is always chosen.
- Events stay in storage until they're released. If you only want totals, release each one at once,
  and the rate will stay as it started. Without `recovery`, it never gets finer again.
- Recovery brings no event back, and changes no weight or total. Each stored event is weighed at its
  *own rate*, the coarsest since it was chosen, and is only thinned when the rate goes beyond that.
- Ranges allow for what a coarse rate missed. So after a burst, an ordinary report's stay wide, and
  so do growth's live ones. Retention's only allow for the rates since its first snapshot.
- Ranges allow for any mix of sizes. They leave room for a large event among many small ones to have
  been missed, so one can reach further above its value than below.
- Whether the store is thinned depends on what was missed. So once about `max_events` events have
  been stored, even at different times, the tops of ranges are higher. Where samples are many, that
  makes them about 5% wider, or more if a few huge events make up nearly all of the volume. Growth's
  live range doesn't allow for this, and can miss about 7 times in 100 if the events would only just
  overfill the store.
- Thinning changes live weights, but not totals. So a label that releases little can show more live
  volume than total volume, by sampling error.
- Growth thins and weighs released events as if they had stayed stored, so that thinning doesn't
  look like growth. After a thinning, it therefore isn't exactly the difference of the two reports.
- `max_labels` counts labels, and not their bytes: 10,000 labels of 10 KB take 100 MB. So shorten
  long ones.
- Copies of a sampler, and samplers with the same seed, aren't told apart. One's ticket can release
  a different event in the other, and mixing their snapshots can give figures that mean nothing.

## Speed
- In bench/main.stet, with the defaults and events of up to 256 bytes, an event took 0.5 ns on
  average, and a chosen one about 35 ns. A program that filled both default caps used 5 MB.
  A skipped event costs the same with `recovery`.
- bench/heap.stet records and releases 500 million allocations under 2,000 labels, with a snapshot,
  a report and growth after every million. That took about 0.7 s with the defaults. With a rate of
  4,096 and a cap of 100,000 it took about 3 s, and the sampler and its two snapshots used 9 MB.
- A report takes time for each label, and growth also for each event that's in both snapshots. They
  visit every stored event if a label's live variance has reached 2^53, as with 8,000 small events
  at a rate of 1 MiB, and so does growth across a thinning or a recovery. bench/unusual.stet times
  some such cases. Retention always visits every stored event.
- `release_label` visits every stored event, and takes longer for one that has outlived those around
  it, or weighs 4 GiB or more. bench/arenas.stet gave these times, with storage full:

| Short-lived events between each two stored | Cap | For each stored event | More for each released |
|-|-|-|-|
| None, which is the best case | 10,000 or a million | 1 ns | 6 ns |
| 10 | 10,000 | 5 ns | 17 ns |
| 10 | A million | 27 ns | 110 ns |

## What's proved
The sampler counts down a random *gap* of bytes, and chooses the event that the gap ends in. A label
has a *place* if it's one of the `max_labels` that are told apart. The rules about several calls are
in proved.stet. All the rules below have these limits:
- They hold for calls that return, and for growth and retention, only if the snapshots are accepted.
- `record_by` is proved for the closures that this project gives it, and not for yours. If a closure
  has effects, it's proved that the event is counted under one label, and only tested that it's the
  right one. Each rule about a label's events rests on that.

**Caps**
- A sampler starts empty, and never stores more than `max_events` events or `max_labels` labels.
- However long it runs, and however often the rate rises and falls, what it keeps stays in
  proportion to `max_events`: at most 3.5 × that + 1,152 entries for events, 3 × that + 512 for their
  random numbers, and a quarter of that + 255 past rates. Their size in bytes was only measured.

**Recording and releasing**
- An event that fits within the gap only shortens it, whatever its label. After any other event, a
  new gap is drawn from fresh random numbers, at the rate after any thinning.
- Each stored event is weighed at the coarsest rate since it was chosen, and never weighs less than
  its size. The live total is the sum of those weights.
- Releasing a stored event takes exactly its present weight off the live total, and leaves the other
  events and the labels' totals alone, even if the rate recovers. Releasing any other event changes
  nothing, so none can be released twice.
- With `recovery`, the rate returns to the starting one exactly when releasing a stored event leaves
  at most a quarter of the cap. If that changes the rate, a new gap is drawn. Nothing else makes the
  rate finer.

**Releasing a label**
- It fails exactly when the label has no place and a pooled event is stored. If it fails, or the
  label has nothing stored, it changes nothing.
- Otherwise it removes every stored event that was recorded under that label, and no other. The
  other events' weights and all the totals stay as they were. The rate recovers by the rule above.
- It returns the label's live value, and takes that off the live total. Releasing the events by
  ticket, in any order, takes off the same and leaves the same events, at the same weights.

**Thinning**
- Nothing is thinned until storage is full, and the rate is only doubled again if the last doubling
  dropped nothing.
- An event stays exactly if it survives each doubling beyond its own rate. The event that set off the
  thinning is stored exactly if it survives them all.
- An event keeps its size, its random numbers and the rate that it was chosen at, and never moves to
  another label.

**Labels**
- When an event is stored, its weight is added to its label's total, or to the pool's if the label
  has no place. No other total changes.
- A label gets a place when its first event is stored, unless `max_labels` others have one. It keeps
  that place for good, and no other label's events are counted there.

**Reports and growth**
- A report lists exactly the labels that have a place, by live volume and then by total. It gives
  each one's total and the sum of its stored events' weights, and the same for the pool. The overall
  values are the sum of the totals, and the sampler's live total.
- A label's growth in total is what its total has gained. Its live growth is the weight of its new
  events that are still stored, less that of its older ones that were released, which are thinned and
  weighed as if they had stayed. The same goes for the pool, which is listed whenever anything has
  been pooled. The overall growth is their sum.
- A label with no activity between two snapshots shows no growth, whatever the other labels do and
  however the rate rises and falls.

**Retention**
- It gives the third snapshot's rate and pool, and lists its labels by live volume and then by total.
  Each total is what was gained in the period, and each live value is the weight of the period's
  events that are still stored. The overall values are their sums.
- Seen from the same snapshot, the values for A to B and for B to C add up exactly to those for A to
  C. From a new sampler's snapshot up to now, they are the ordinary report's values.

## What's only tested
- The formulas for a chance, a weight and a gap, and for whether an event survives. The proofs show
  that each is applied to the right event at the right rate, and not that it's the right formula.
- All that involves chance: that an event's chance depends only on its size and the rate, that large
  events are caught, that estimates are right on average, and that the ranges hold the truth at
  least about 95% of the time. The ranges are approximate, and are cautious when samples are few.
  How often they hold is worked out exactly for events of one size, also when they only just
  overfill the store, and for growth that releases one size and records another. It's only sampled
  for other mixes, and across recoveries. Growth's live range has the exception that's given above.
- A new sampler's first gap, the ends of each range, which rate a range allows for and whether it
  allows for a full store, and the order of labels whose live volumes and totals are both equal.
- That `growth_since` and `retention_between` accept one sampler's snapshots in order, and refuse
  them out of order.
- That the ranges, and the choices that come later, are the same after releasing a label as after
  releasing its tickets. A variance beyond 2^53 is rounded by the order of the releases, either way.
- That the approximations for speed change no answer. Every weight, gap, range and order is compared
  with those of a plain sampler, which is in tests/plain.tests.
- That another sampler's tickets and snapshots are told apart. That rests on a random 62-bit number
  from the seed, so it doesn't work for a copy of a sampler, or one with the same seed.
- That valid calls end, and don't panic.
- That a program which imports the package can be proved and released. test/importer.sh tries one.

## What's checked at run time
A size outside 0 to 2^56, or a `rate` or `max_events` below 1, panics. So would an index out of
range or an overflow inside the package, and a report that found a gap in the stored events' ranks.
