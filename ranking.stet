// Puts a report's rows in order.
part proofs/ranking

import sorted/numbers
import ./odds { Volume }

type Pair = (Volume, Volume)

// Returns the positions of the pairs, with the largest pair first. Equal ones keep their order.
pub fn largest_first(pairs: [Pair]) -> List<Int> {
  claim is_ranking(pairs, result)
  claim same as plain_largest_first

  order = by_keys(pairs) else return plain_largest_first(pairs)
  proof only_one_ranking(pairs, order, plain_largest_first(pairs))
  order
}

fn plain_largest_first(pairs: [Pair]) -> List<Int> {
  claim is_ranking(pairs, result)

  pairs.sorted_indexes((a, b) => a > b)
}

// Numbers sort several times faster than pairs do. So each key has as many of the leading bits of a
// pair's distance from the largest as there's room for, and then the pair's position. Returns none
// if the pairs are too far apart for that.
fn by_keys(pairs: [Pair]) -> List<Int>? {
  claim if result is some(order) { is_ranking(pairs, order) }

  start = pairs.first() else return List<Int>()
  var least = start, most = start
  for at, (major, minor) in pairs {
    invariant every pair in pairs[..at] {
      least.0 <= pair.0 <= most.0 and least.1 <= pair.1 <= most.1
    }

    least = (min(least.0, major), min(least.1, minor))
    most = (max(most.0, major), max(most.1, minor))
  }

  major_bits = try bits_between(least.0, most.0)
  minor_bits = try bits_between(least.1, most.1)
  position_bits = pairs.size.bit_width()
  room = 63 - position_bits - major_bits
  if room < 0 { return none }

  layout = Layout {
    most,
    major_bits,
    minor_bits,
    room,
    dropped: max(minor_bits - room, 0),
    position_bits,
  }

  var keys = layout.keys(pairs)
  spec unsorted = keys
  numbers.sort_ints(edit keys)
  var order = keys.map(key => low_bits(key, position_bits))
  proof sorted_keys_group(pairs, unsorted, keys, order, position_bits, layout.dropped == 0)
  if layout.dropped > 0 { settle_ties(edit order, pairs, keys, position_bits) }
  order
}

// Returns how many bits the distance takes, or none if it doesn't fit in an Int.
fn bits_between(least: Volume, most: Volume) -> Int? {
  proved require least <= most

  claim if result is some(bits) { 0 <= bits <= 63 and most - least < 1 << bits }

  Int.of(try most.checked_sub(least))?.bit_width()
}

type Bits = Int where 0 <= it <= 63

// A key has `major_bits` for a pair's first number, `room` for its second, which leaves out the
// lowest `dropped` of its `minor_bits`, and then `position_bits`.
data Layout {
  most: Pair,
  major_bits: Bits,
  minor_bits: Bits,
  room: Bits,
  dropped: Bits,
  position_bits: Bits,
} where major_bits + room + position_bits == 63 and minor_bits <= room + dropped

spec fn Layout.fits(self, pair: Pair) -> Bool {
  0 <= @most.0 - pair.0 < 1 << @major_bits and 0 <= @most.1 - pair.1 < 1 << @minor_bits
}

inline fn Layout.keys(self, pairs: [Pair]) -> List<Int> {
  proved require pairs.size < 1 << @position_bits and every pair in pairs { @fits(pair) }

  claim are_keys(pairs, result, @position_bits, @dropped == 0)

  keys = List.filled_by(pairs.size, at => @key(pairs[at], at))
  prove every a in 0..pairs.size {
    every b in 0..pairs.size {
      is_ordered_by(
        keys[a] >> @position_bits,
        keys[b] >> @position_bits,
        pairs[a],
        pairs[b],
        @dropped == 0,
      )
    }
  } by {
    leading_bits_order(
      self,
      pairs[a],
      pairs[b],
      keys[a] >> @position_bits,
      keys[b] >> @position_bits,
    )
  }

  keys
}

inline fn Layout.key(self, pair: Pair, at: Size) -> Int {
  proved require @fits(pair) and at < 1 << @position_bits

  claim result >= 0 and low_bits(result, @position_bits) == at
  claim @is_leading(result >> @position_bits, pair)

  minor = drop_bits(Int(@most.1 - pair.1), @minor_bits, @dropped, @room)
  leading = join(Int(@most.0 - pair.0), @major_bits, minor, @room)
  join(leading, @major_bits + @room, at, @position_bits)
}

spec fn Layout.is_leading(self, leading: Int, pair: Pair) -> Bool {
  0 <= leading <= Int.max_value()
    and leading >> @room == @most.0 - pair.0
    and low_bits(leading, @room) == (@most.1 - pair.1) >> @dropped
}

inline fn drop_bits(n: Int, bits: Bits, dropped: Bits, room: Bits) -> Int {
  proved require 0 <= n < 1 << bits and bits <= room + dropped

  claim result == n >> dropped and 0 <= result < 1 << room

  n >> dropped
}

inline fn join(high: Int, high_size: Bits, low: Int, low_size: Bits) -> Int {
  proved require high_size + low_size <= 63
    and 0 <= high < 1 << high_size
    and 0 <= low < 1 << low_size

  claim 0 <= result < 1 << (high_size + low_size)
  claim result >> low_size == high and low_bits(result, low_size) == low
  claim never panics

  (high << low_size) | low
}

inline fn low_bits(n: Int, count: Bits) -> Int { n & ~(-1 << count) }

// The bits that were dropped decide among pairs that tie without them.
fn settle_ties(edit order: List<Int>, pairs: [Pair], keys: [Int], position_bits: Bits) {
  proved require is_grouped(pairs, order, keys, position_bits, 0)

  claim is_ranking(pairs, order)

  var first = 0
  for end in 1..keys.size + 1 {
    invariant 0 <= first < end and is_grouped(pairs, order, keys, position_bits, first)
    invariant every at in first..min(end, keys.size) {
      keys[at] >> position_bits == keys[first] >> position_bits
    }

    invariant first == 0
      or first == keys.size
      or keys[first - 1] >> position_bits != keys[first] >> position_bits
    invariant if end > keys.size { first == keys.size }

    if end < keys.size and keys[end] >> position_bits == keys[first] >> position_bits { continue }
    if end - first > 1 { sort_run(edit order, first, end, pairs) }
    first = end
  }
}

inline fn sort_run(edit order: List<Int>, first: Int, end: Int, pairs: [Pair]) {
  proved require 0 <= first <= end <= order.size and every at in order { 0 <= at < pairs.size }
  proved require every j in first..end {
    every i in first..j { order[i] < order[j] }
  }

  claim order.size == old order.size
  claim every i in 0..order.size {
    if first <= i < end {
      any k in first..end { order[i] == (old order)[k] }
    } else {
      order[i] == (old order)[i]
    }
  }

  claim every at in order { 0 <= at < pairs.size }
  claim every j in first..end {
    every i in first..j {
      (a, b) = (order[i], order[j])
      pairs[a].1 > pairs[b].1 or (pairs[a].1 == pairs[b].1 and a < b)
    }
  }

  order[first..end].sort_with((a, b) => pairs[a].1 > pairs[b].1)
}

// Whether this lists each pair's position once, in the right order.
pub spec fn is_ranking(pairs: [Pair], order: [Int]) -> Bool {
  order.size == pairs.size
    and (every at in order { 0 <= at < pairs.size })
    and every j in 0..order.size {
      every i in 0..j { comes_before(pairs, order[i], order[j]) }
    }
}

spec fn comes_before(pairs: [Pair], a: Int, b: Int) -> Bool {
  0 <= a < pairs.size
    and 0 <= b < pairs.size
    and (is_larger(pairs[a], pairs[b]) or (pairs[a] == pairs[b] and a < b))
}

spec fn is_larger(a: Pair, b: Pair) -> Bool { a.0 > b.0 or (a.0 == b.0 and a.1 > b.1) }
