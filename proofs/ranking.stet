// Why sorting the packed keys ranks the pairs.
part of ranking

// What the leading bits of two keys say about their pairs.
spec fn is_ordered_by(leading_a: Int, leading_b: Int, a: Pair, b: Pair, is_whole: Bool) -> Bool {
  (if leading_a < leading_b { is_larger(a, b) })
    and if leading_a == leading_b { a.0 == b.0 and (not is_whole or a.1 == b.1) }
}

spec fn are_keys(pairs: [Pair], keys: [Int], position_bits: Bits, is_whole: Bool) -> Bool {
  keys.size == pairs.size
    and (every at, key in keys {
      0 <= key <= Int.max_value() and low_bits(key, position_bits) == at
    })
    and every a in 0..keys.size {
      every b in 0..keys.size {
        is_ordered_by(
          keys[a] >> position_bits,
          keys[b] >> position_bits,
          pairs[a],
          pairs[b],
          is_whole,
        )
      }
    }
}

// Whether the order is right, except among keys from `settled` on that tie in their leading bits.
spec fn is_grouped(
  pairs: [Pair],
  order: [Int],
  keys: [Int],
  position_bits: Bits,
  settled: Int,
) -> Bool {
  order.size == pairs.size == keys.size
    and (every at in order { 0 <= at < pairs.size })
    and every j in 0..order.size {
      every i in 0..j {
        (a, b) = (order[i], order[j])
        if keys[i] >> position_bits == keys[j] >> position_bits {
          pairs[a].0 == pairs[b].0 and if j < settled { comes_before(pairs, a, b) } else { a < b }
        } else {
          keys[i] >> position_bits < keys[j] >> position_bits and is_larger(pairs[a], pairs[b])
        }
      }
    }
}

proof fn halves_order(a: Int, b: Int, bits: Bits) {
  require 0 <= a <= b <= Int.max_value()

  claim a >> bits <= b >> bits
  claim if a < b and a >> bits == b >> bits { low_bits(a, bits) < low_bits(b, bits) }
}

proof fn leading_bits_order(layout: Layout, a: Pair, b: Pair, leading_a: Int, leading_b: Int) {
  require layout.fits(a),
    layout.fits(b),
    layout.is_leading(leading_a, a),
    layout.is_leading(leading_b, b)

  claim is_ordered_by(leading_a, leading_b, a, b, layout.dropped == 0)

  if leading_a < leading_b { halves_order(leading_a, leading_b, layout.room) }
}

proof fn sorted_keys_group(
  pairs: [Pair],
  unsorted: [Int],
  keys: [Int],
  order: [Int],
  bits: Bits,
  is_whole: Bool,
) {
  require are_keys(pairs, unsorted, bits, is_whole), is_permutation(keys, unsorted)
  require every i in 1..keys.size { keys[i - 1] <= keys[i] }
  require order.size == keys.size,
    every i, key in keys {
      0 <= key <= Int.max_value() and order[i] == low_bits(key, bits)
    }

  claim is_grouped(pairs, order, keys, bits, 0)
  claim if is_whole { is_ranking(pairs, order) }

  prove every i, key in keys { 0 <= order[i] < pairs.size and unsorted[order[i]] == key }
  prove every j in 0..keys.size {
    every i in 0..j { keys[i] < keys[j] }
  }

  prove every j in 0..keys.size {
    every i in 0..j {
      keys[i] >> bits < keys[j] >> bits
        or (keys[i] >> bits == keys[j] >> bits and order[i] < order[j])
    }
  } by {
    halves_order(keys[i], keys[j], bits)
  }
}

pub proof fn ranking_has_all(pairs: [Pair], order: [Int]) {
  require is_ranking(pairs, order)

  claim every at in 0..pairs.size { order.has(at) }

  pigeonhole_in_range(order, at => at, 0, pairs.size)
}

proof fn only_one_ranking(pairs: [Pair], ours: [Int], theirs: [Int]) {
  require is_ranking(pairs, ours), is_ranking(pairs, theirs)

  claim ours == theirs

  ranking_has_all(pairs, ours)
  ranking_has_all(pairs, theirs)
  prove every i in 0..pairs.size { ours[i] == theirs[i] } by {
    prove ours.has(theirs[i]) and theirs.has(ours[i])
  }
}
