# Reviews

## 2027-01-09, at b79cc57 (a second look at the same code)
**One bug found.** The two questions for the owner in the review below still stand.

### Bug: growth's 95% live range can hold the truth only 79 to 85 times in 100
**Input.** With the default options, a label releases 500 events of 1,000 bytes between two
snapshots, and records 3,000 of 4 MiB. Nothing is thinned or pooled.

```stet
import local/bytesample { Sampler }

fn main() {
  truth = 3000 * (4 << 20) - 500 * 1000
  var missed = 0
  for seed in 0..10_000 {
    var sampler = Sampler.new(seed)
    small = List.filled_by(500, _ => sampler.record(1000, "a"))
    before = sampler.snapshot()
    for ticket in small { sampler.release(ticket) }
    for _ in 0..3000 { _ = sampler.record(4 << 20, "a") }
    live = sampler.snapshot().growth_since(before).usage("a").live
    if not live.low <= truth <= live.high { missed += 1 }
  }

  Console.print("{missed}")
}
```

**The right answer** is about 500 misses, or fewer. Rule 5 in NOTES.md says that in every kind of
report, ranges hold the truth about 95 times in 100 or more, and the README says the same.

**It prints 1456.** With seed 0 the range is 12,582,441,326 to 12,600,797,116, and the truth is
12,582,412,000. Here are some cases near it, for the same 10,000 seeds:

| Options | Released | Recorded | Missed |
|-|-|-|-|
| Defaults, with or without recovery | 500 of 1,000 | 3,000 of 4 MiB | 14.6% |
| Defaults | 3,000 of 4 MiB | 500 of 1,000 | 14.4% |
| Defaults | 1,000 of 1,000 | 9,000 of 5 MiB | 10.4% |
| Defaults | 1,000 of 1,000 | 300 of 3 MiB | 7.6% |
| Rate 4,096 | 40 of 100 | 3,000 of 32 KiB | 14.3% |
| Rate 4,096, cap 100,000 | 36 of 100 | 90,000 of 48,000 | 20.6% |
| Defaults | None | 3,000 of 4 MiB | 0.5% |
| Defaults | 50,000 of 1,000 | 3,000 of 4 MiB | 4.2% |

**How much it matters.** The misses are small, typically 29 KB in the first case. They also need a
particular mix: of 25 cases with 1,000 of 1,000 released and 100 to 9,000 of 2 to 6 MiB recorded,
three missed more than 5.1% of the time. But it can raise a false alarm. If the first case also
releases one earlier event of 12,582,412,000, the true growth is 0, and the README's test for growth,
`live.low > 0`, passes for 1,408 seeds.

### What else was tried, and was right
All of it was from programs that import the package, which aren't committed.
- A search through some 12,000 workloads, each step moving toward ranges that miss more often. Apart
  from growth's live range, the worst that it ended at missed 5.0% of the time, over 200,000 seeds.
- Development, optimized, release, JavaScript and Wasm builds gave the same 6,000 reports.
- An importer's `stet release` with nine kinds of `record_by` closure, including ones that wait,
  recurse, edit a variable or may panic. A hundred tasks that shared a sampler got exact figures.
- An event's chance just after a skip, a choice, a thinning, a recovery and an empty event.
- Five series of 200,000 related seeds, including negative ones and ones beyond 64 bits. Neighbors
  chose independently, and refused each other's tickets and snapshots.
- More than 2^32 chosen events in one sampler, with both caps at 2^56. Its totals were exact, a stale
  ticket released nothing, and the first ticket still worked.
- 18 million calls of growth and retention on mixed snapshots from copies of a sampler, or from
  samplers with one seed and different options. None panicked. Bad sizes and options did, as they should.

## 2027-01-09, at a30133b (after `release_label`)
**No bug found.**

### For the owner to decide
1. **An arena whose label was pooled can't be freed.** NOTES.md asks about this, and here is what it
   costs. With recovery on and the other defaults, and seed 1, each of 100,000 connections records
   256 events of 4,096 under a new label, and then releases that label. Nothing is really live at the
   end. From connection 11,544 on, all 88,456 calls failed with `LabelPooled`. A caller that carries
   on, and has kept no tickets, is left with 93 GB live in reports and in retention, and a rate of
   16 MiB in place of 512 KiB, which can't recover. A caller that copies the README's example doesn't
   catch the failure, so it ends. A label that was never used is refused too, though the ticket says
   that one with nothing stored returns 0. With 100 labels that were reused, all was right.
2. **Samplers with the same seed take each other's tickets.** With seed 1 and rate 1 for both, one's
   ticket for 10 bytes released the other's event of 999. The README warns of it, and an earlier
   ticket accepted it.

### What was tried
All of it was from a program that imports the package, which isn't committed.
- 4,000 drawn workloads with known answers, with 1,000 seeds each, and 1,200 of them with 10,000.
  They had rates from 1 to 2^63 - 1, caps from 1 to 1,000, sizes from 0 to 2^56, odd labels, and
  releases by ticket and by label, with and without recovery. Nothing panicked. With 10,000 seeds, no
  range of a report, growth or retention missed the truth more than 4.9% of the time.
- 50,000 pairs of samplers, one releasing by label and one by shuffled tickets, with pooled labels,
  and with a `record_by` closure that has effects. Their tickets, weights and reported values agreed.
  Drawn pairs and triples of their snapshots were accepted just when they were in order.
- A million tied labels of up to 206 bytes took under a second to record and report. Memory was the
  same after 20,000 bursts that were released by label as after 100.
- The README's arena example passes `stet release` in an importer's project.

### Noticed, and not bugs
- A small event that meets a store full of much larger ones is nearly always dropped, and is very
  heavy when it isn't. So some means were low over 10,000 seeds, though the ranges held. The two that
  were run again with 3 million seeds came right. A 1-byte event after two of 64, at rate 1 and cap
  2, has a mean weight of 1.01. After two of 2^30, it was never stored in 3 million seeds.
- The README's times for `release_label`, 1 ns for each stored event and 7 ns for each released, are
  for events that were recorded close together. With ten short-lived events between each two, it took
  3 and 25 ns at a cap of 10,000, and 9 and 98 ns at a cap of a million.
