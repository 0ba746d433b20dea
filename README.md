# bytesample
This package helps a profiler find out where its bytes go, without recording every allocation or
transfer. You tell it each event's size and give it a label, such as where it was made. It keeps a
random sample, and estimates how many bytes each label has recorded and how many are still live.
Large events are caught, small ones are estimated fairly, and the sample never outgrows its cap.

## Getting started
Add the package with `stet add DIR local/bytesample`, where DIR is this folder. Then record each
event, release it when it's freed, and take a snapshot whenever you want a report.

```stet
import local/bytesample { Options, Sampler }

fn main() {
  seed = 1  // Give each real sampler its own: Random.bytes(8).load_le64(0)
  var sampler = Sampler.new(seed, Options { rate: 4096, max_events: 1000 })
  _ = sampler.record(50_000_000, "index")
  before = sampler.snapshot()

  for _ in 0..100_000 {
    ticket = sampler.record(2000, "buffer")
    _ = sampler.record(100, "session")  // This is never released.
    sampler.release(ticket)
  }

  now = sampler.snapshot()
  for label, usage in now.report().labels {
    Console.print("{label}: {usage.live} live, of {usage.total}")
  }

  for label, usage in now.growth_since(before).labels {
    if usage.live.low > 0 { Console.print("{label} grew by {usage.live}") }
  }
}
```

```text
index: 50000000 (50000000 to 50064012) live, of 50000000 (50000000 to 50064012)
session: 9876563 (9089337 to 10776735) live, of 10165114 (9611384 to 10808180)
buffer: 0 (0 to 64012) live, of 201272388 (198922584 to 203894090)
session grew by 9876563 (9086739 to 10696405)
```

Each estimate is a `value` in bytes, with a range from `low` to `high` that holds the truth about 95
times in 100, or more. A report lists its `labels` with the most live bytes first, and adds them up
in `all`. `report.usage(label)` looks one up. There's a longer example in demo/main.stet.

**Each real sampler needs its own seed.** The examples use 1 so that they print just what's shown.
Samplers with the same seed, and copies of a sampler, aren't told apart. One's ticket can release a
different event in the other, and mixing their snapshots can give figures that mean nothing.

You only need to keep a ticket if `ticket.was_chosen()`. If a label is costly to build, as a call
stack is, use `record_by(size, () => label)`, which builds none for a skipped event.
`stet doc bytesample -v` describes every call, including `live()`, `rate()` and `weight(ticket)`.

## Options
| Option | Default | Meaning |
|-|-|-|
| `rate` | 512 KiB | This is the mean number of bytes between samples, at the start. At 1, estimates are exact until a thinning. |
| `max_events` | 10,000 | No more events than this are stored. |
| `max_labels` | 10,000 | This many labels get a *place* of their own. Later ones are counted together in a report's `pooled`, and `usage` fails for them with `LabelPooled`. |
| `recovery` | false | If it's true, the rate returns to `rate` when releasing a stored event leaves at most a quarter of `max_events`, rounded down. |

An event of s bytes is chosen with a chance of 1 - (1 - 1/rate)^s, so one that's 40 times the rate
is always chosen. Its *weight*, the bytes that it stands for, is s divided by that chance.

A chosen event is stored until it's released. If the store is full, the sampler *thins* it: it
doubles the rate and drops events at random, until the new one fits or is dropped itself. Without
`recovery`, the rate never gets finer again. So if you only want totals, release each event at once.

## Hunting a leak
In a program that runs for a long time, turn on `recovery`, so that one burst doesn't blind the
sampler for good. Then ask for *retention*, which is how much of what was recorded between two
snapshots is still live at a third.

```stet
import local/bytesample { Options, Sampler, Ticket }

// Replaces everything in the cache, and leaks a megabyte.
fn serve(edit sampler: Sampler, edit cache: List<Ticket>) {
  for ticket in cache { sampler.release(ticket) }
  cache = List.filled_by(2000, _ => sampler.record(1000, "cache"))
  for _ in 0..10_000 { _ = sampler.record(100, "session") }
}

fn main() {
  seed = 1  // Give each real sampler its own: Random.bytes(8).load_le64(0)
  var sampler = Sampler.new(seed, Options { rate: 4096, max_events: 2000, recovery: true })
  var cache = List<Ticket>()

  // A burst of 4 GB makes the rate coarse, and releasing it brings the rate back.
  burst = List.filled_by(1_000_000, _ => sampler.record(4096, "import"))
  for ticket in burst { sampler.release(ticket) }

  start = sampler.snapshot()
  serve(edit sampler, edit cache)
  end = sampler.snapshot()

  // Wait until all that the period recorded should have been released.
  serve(edit sampler, edit cache)
  for label, usage in sampler.snapshot().retention_between(start, end).labels {
    if usage.live.low > 0 { Console.print("{label} still holds {usage.live}") }
  }
}
```

```text
session still holds 982530 (858956 to 1114399)
```

**Prefer retention to growth** after a burst, or when many labels keep replacing their events. About
one such label in 50 seems to grow by chance, but it retains exactly 0. Use growth for the net
change, or when you can't wait, since retention can't tell a leak from an event that just hasn't
been released yet. Both fail with `NotEarlier` if their snapshots are out of order, or from
different samplers. Neighboring snapshots may be the same one.

## Freeing an arena
An arena or a connection frees all its memory in one step. Give it a label that nothing else is
using, and call `release_label`. The call can be refused, so this example falls back on its tickets.

```stet
import local/bytesample { LabelPooled, Options, Sampler, Ticket }

fn main() {
  seed = 1  // Give each real sampler its own: Random.bytes(8).load_le64(0)
  var sampler = Sampler.new(seed, Options { rate: 4096 })

  // The arena is filled and freed for each request, and keeps its label.
  for _ in 0..100 {
    var chosen = List<Ticket>()
    for _ in 0..1000 {
      ticket = sampler.record(200, "arena")
      if ticket.was_chosen() { chosen.push(ticket) }
    }

    _ = sampler.release_label("arena") catch LabelPooled(_) {
      for ticket in chosen { sampler.release(ticket) }
    }
  }

  usage = sampler.snapshot().report().all
  Console.print("arena: {usage.live.value} live, of {usage.total}")
}
```

```text
arena: 0 live, of 20482266 (19921507 to 21051177)
```

**Reuse labels,** as in one for each worker. If your whole program uses no more than `max_labels` of
them, the call is never refused, and you need no tickets.

**If you can't reuse labels, keep the chosen tickets.** A released label keeps its place, so new
ones use the places up. While any pooled event is stored, `release_label` fails with `LabelPooled`
for every label that has no place. **Don't ignore that refusal.** The events would stay live, where
they look like a leak, and they can keep the rate from recovering.

## Warnings and limits
- A size outside 0 to 2^56 panics, and so does a `rate` or a `max_events` below 1.
- `max_labels` counts labels and not their bytes, so shorten long ones. 10,000 labels of 10 KB take
  100 MB.
- After a burst, the ranges of ordinary reports and of live growth stay wide, even with recovery.
  Retention's aren't widened by a burst that ended before its period.
- A range leaves room for a large event to have been missed, so it can reach further above its value
  than below. Ranges are approximate, and are cautious when samples are few.
- Once about `max_events` events have been stored, even at different times, the tops of ranges are
  higher. That makes them about 5% wider where samples are many, or more if a few huge events make
  up nearly all of the volume.
- **Growth's live range** is the one whose top isn't raised. It can miss about 7 times in 100 when
  the events only just overfill the store.
- Thinning changes live weights but not totals, so a label can show more live bytes than its total.
- Growth weighs released events as if they had stayed stored, so that thinning doesn't look like
  growth. After a thinning, it isn't exactly the difference of the two reports.

## Speed and memory
A skipped event costs a comparison and a subtraction. With the defaults, the programs in bench/
measured 0.5 ns for an average small event, about 35 ns for a chosen one, and 5 MB with both caps
full.

A report takes time for each label, and growth also for each event that's in both snapshots. Both
visit every stored event once samples are very heavy, as 8,000 small ones are at a rate of 1 MiB.
So does growth across a change of rate, and retention always does.

`release_label` also visits every stored event. That takes from 1 to 27 ns for each, and from 6 to
110 ns more for each that it releases. It's slowest when the cap is large and the events have
outlived those around them, and it's also slower for events that weigh 4 GiB or more.

## What's proved
These rules are proved for calls that return, and for snapshots that are accepted. `record_by` is
proved for this project's closures and not for yours. If a closure has effects, it's only tested
that the event is counted under the right label, and each rule about a label's events rests on that.

- **Caps.** A sampler never stores more than `max_events` events or `max_labels` labels. However
  long it runs, it keeps at most 3.5 × `max_events` + 1,152 entries for events, 3 × that cap + 512 for
  their random numbers, and a quarter of the cap + 255 past rates.
- **Recording.** The sampler counts down a random gap of bytes. An event that fits in the gap only
  shortens it, whatever its label. After any other event, a fresh gap is drawn at the current rate.
- **Weights.** A stored event is weighed at the coarsest rate since it was chosen, and never weighs
  less than its size. The live total is the sum of those weights.
- **Releasing.** Releasing a stored event takes exactly its present weight off the live total, and
  changes no other weight and no label's total. Releasing any other event changes nothing, so none
  is released twice.
- **Releasing a label.** This removes just that label's events, takes off what their tickets would
  have, and leaves its total. It fails exactly when the label has no place and a pooled event is
  stored, and then it changes nothing.
- **Thinning.** Nothing is thinned until the store is full, and the rate is only doubled again if
  the last doubling dropped nothing. An event stays, under the same label, exactly if it survives
  each doubling beyond the rate that it's weighed at.
- **Recovery.** The rate returns exactly when the option says, and nothing else makes it finer.
- **Labels.** A label gets a place when its first event is stored, if one is free. It keeps that
  place for good, and never shares it. A stored event adds its weight to its own label's total, or
  to the pool's if the label has no place, and to no other.
- **Reports.** Every kind of report lists just the labels that have a place, by live value and then
  by total. Each value is the right sum of weights for its label, the pool or the whole.
- **Growth.** A label with no activity between two snapshots shows no growth, whatever else happens.
- **Retention.** Seen from one snapshot, the values for A to B and for B to C add up to those for A
  to C. Over a sampler's whole life, they are the ordinary report's values.

## What's only tested
- The formulas for a chance, a weight, a gap and an event's survival are tested. The proofs show
  only that they're applied to the right event at the right rate, and leave out the first gap.
- So is all that involves chance: that an event's chance depends only on its size and the rate, that
  large events are caught, that estimates are right on average, and that ranges hold the truth. How
  often they do is worked out exactly for simple cases, and only sampled for mixes and recoveries.
- The ends of every range are compared with a slow, plain sampler's, as are all weights and the
  order of labels that tie.
- Tests show that snapshots are accepted in order and refused out of order, and that another
  sampler's tickets and snapshots are told apart, which rests on a random 62-bit number.
- Tests show that releasing a label leaves the same ranges and later choices as releasing its
  tickets. Either way, a variance beyond 2^53 is rounded by the order of the releases.
- It's only tested that valid calls end and don't panic. Indexes, overflows and the order of stored
  events are checked at run time, so a bug there would panic. Memory in bytes was only measured.
- test/importer.sh checks that these examples print what's shown, and that a program which imports
  the package can be proved and released.
