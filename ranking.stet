// Puts a report's rows in order.
import sorted/numbers
import ./odds { Volume }

// Returns the positions of the pairs, with the largest pair first. Equal ones keep their order.
pub fn largest_first(pairs: [(Volume, Volume)]) -> List<Int> {
  tested claim same as plain_largest_first

  start = pairs.first() else return []
  var least = start, most = start
  for (major, minor) in pairs {
    least = (min(least.0, major), min(least.1, minor))
    most = (max(most.0, major), max(most.1, minor))
  }

  // Numbers sort several times faster than pairs do. So each key has as many of the leading bits of
  // a pair's distance from the largest as there's room for, and then the pair's position.
  major_bits = bits_between(least.0, most.0) else return plain_largest_first(pairs)
  minor_bits = bits_between(least.1, most.1) else return plain_largest_first(pairs)
  position_bits = pairs.size.bit_width()
  room = 63 - position_bits - major_bits
  if room < 0 { return plain_largest_first(pairs) }

  dropped = max(minor_bits - room, 0)
  var keys = List.filled_by(pairs.size, at => {
    leading = (Int(most.0 - pairs[at].0) << room) | (Int(most.1 - pairs[at].1) >> dropped)
    (leading << position_bits) | at
  })

  numbers.sort_ints(edit keys)
  var order = keys.map(key => key & ((1 << position_bits) - 1))
  if dropped == 0 { return order }

  // The bits that were dropped decide among pairs that tie without them.
  var first = 0
  for end in 1..=keys.size {
    if end < keys.size and keys[end] >> position_bits == keys[first] >> position_bits { continue }
    if end - first > 1 {
      order[first..end].sort_with((a, b) => pairs[a].1 > pairs[b].1)
    }

    first = end
  }

  order
}

// Returns how many bits the distance takes, or none if it doesn't fit in an Int.
fn bits_between(least: Volume, most: Volume) -> Int? {
  Int.of(try most.checked_sub(least))?.bit_width()
}

fn plain_largest_first(pairs: [(Volume, Volume)]) -> List<Int> {
  pairs.sorted_indexes((a, b) => a > b)
}
