# Reviews

## 2027-01-09, at a30133b (after `release_label`)
**No bug found.**

### For the owner to decide
1. **An arena whose label was pooled can't be freed.** NOTES.md asks about this, and here is what it
   costs. With recovery on and the other defaults, and seed 1, each of 100,000 connections records
   256 events of 4,096 under a new label, and then releases that label. Nothing is really live at the
   end. From connection 11,544 on, all 88,456 calls failed with `LabelPooled`. A caller that carries
   on, and has kept no tickets, is left with 93 GB live in reports and in retention, and a rate of
   16 MiB in place of 512 KiB, which can't recover. A caller that copies the README's example doesn't
   catch the failure, so it ends. A label that was never used is refused too, though the ticket says
   that one with nothing stored returns 0. With 100 labels that were reused, all was right.
2. **Samplers with the same seed take each other's tickets.** With seed 1 and rate 1 for both, one's
   ticket for 10 bytes released the other's event of 999. The README warns of it, and an earlier
   ticket accepted it.

### What was tried
All of it was from a program that imports the package, which isn't committed.
- 4,000 drawn workloads with known answers, with 1,000 seeds each, and 1,200 of them with 10,000.
  They had rates from 1 to 2^63 - 1, caps from 1 to 1,000, sizes from 0 to 2^56, odd labels, and
  releases by ticket and by label, with and without recovery. Nothing panicked. With 10,000 seeds, no
  range of a report, growth or retention missed the truth more than 4.9% of the time.
- 50,000 pairs of samplers, one releasing by label and one by shuffled tickets, with pooled labels,
  and with a `record_by` closure that has effects. Their tickets, weights and reported values agreed.
  Drawn pairs and triples of their snapshots were accepted just when they were in order.
- A million tied labels of up to 206 bytes took under a second to record and report. Memory was the
  same after 20,000 bursts that were released by label as after 100.
- The README's arena example passes `stet release` in an importer's project.

### Noticed, and not bugs
- A small event that meets a store full of much larger ones is nearly always dropped, and is very
  heavy when it isn't. So some means were low over 10,000 seeds, though the ranges held. The two that
  were run again with 3 million seeds came right. A 1-byte event after two of 64, at rate 1 and cap
  2, has a mean weight of 1.01. After two of 2^30, it was never stored in 3 million seeds.
- The README's times for `release_label`, 1 ns for each stored event and 7 ns for each released, are
  for events that were recorded close together. With ten short-lived events between each two, it took
  3 and 25 ns at a cap of 10,000, and 9 and 98 ns at a cap of a million.
