// What the scripts that count missed ranges have in common.
import bytesample { Estimate, Sampler, Ticket }
import ../tests/helpers { check, holds, record_many }

// A script's argument gives the number of seeds. slow/ranges.sh asks for 10,000.
pub fn seeds() -> Size {
  [count] = Env.args() else return 2000
  Size.of(count.to_int() else panic("the argument is a number")) else panic("it isn't negative")
}

pub data Batch { count: Size, size: Size, label: Text = "a" }

pub fn Batch.record_in(self, edit sampler: Sampler) -> ignorable List<Ticket> {
  record_many(edit sampler, @count, @size, @label)
}

pub fn volume(batches: [Batch]) -> Int { batches.sum(batch => batch.count * batch.size) }

pub fn check_misses(name: Str, found: [Estimate], truth: Int) {
  misses = found.count(range => not holds(range, truth))
  Console.print("{name}: {misses} misses, and a median width of {median_width(found)}")
  check(misses * 1000 <= found.size * 55, "at most 5.5% of the ranges miss")
}

pub fn median_width(found: [Estimate]) -> i128 {
  found.map(range => range.high - range.low).sorted()[found.size / 2]
}
