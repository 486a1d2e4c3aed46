// The first patterns, listed when the program is built. Nearly every search ends among these, and
// reading the next one from a list takes no branch that the processor could get wrong.

import ./patterns { Patterns }

// Every pattern with a sum up to this is listed, which is about 24,000 of them.
pub const top_sum = 48

// The patterns in the order that they're guessed. Bit 0 of each is set if it has rank 1, and so on.
//
// A message that has fewer than `top_sum` bits lacks the higher ranks, so for that the list only
// holds as far as the sum that equals its length.
pub const masks: List<u64> = list_patterns()

// The patterns with a sum of `s` are `masks[starts[s]..starts[s + 1]]`.
pub const starts: List<u16> = List.filled_by(top_sum + 2, sum => {
  u16(masks.partition_point(pattern => sum_of(pattern) < sum))
})

// A search by parity checks takes only the patterns up to this sum from the list.
pub const short_sum = 20
pub const short_count = 371

expect starts[short_sum + 1] == short_count

// A pattern is an earlier one, whose index is `parent`, with one more rank.
pub data Extension { parent: u16 where it < short_count, rank: u8 where 1 <= it <= short_sum }

// The one at index 0 is never used, since the empty pattern extends no other.
pub const extensions: List<Extension> = List.filled_by(short_count, index => {
  mask = masks[max(index, 1)]
  parent = masks.find(mask & (mask - 1)) else panic("a pattern with a lower sum is listed too")
  Extension { parent: u16(parent), rank: u8(mask.trailing_zeros() + 1) }
})

fn list_patterns() -> List<u64> {
  var order = Patterns(top_sum), listed = List<u64>()
  order.restart(top_sum)
  while order.sum <= top_sum {
    listed.push(order.ranks().sum(rank => u64(1) << (rank - 1)))
    order.advance()
  }

  listed
}

fn sum_of(pattern: u64) -> Int {
  var sum = 0
  for rank in 1..=top_sum { sum += rank * Int((pattern >> (rank - 1)) & 1) }
  sum
}
