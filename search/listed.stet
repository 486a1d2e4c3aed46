// The first patterns, listed when the program is built. Nearly every search ends among these, and
// reading the next one from a list takes no branch that the processor could get wrong.
//
// A message of fewer than `top_sum` bits lacks the higher ranks, so for that the list only holds as
// far as the sum that equals its length.

import ./patterns { Patterns }

// Every pattern with a sum up to this is listed, which is about 24,000 of them.
pub const top_sum = 48

// The patterns in the order that they're guessed. Bit 0 of each is set if it has rank 1, and so on.
const masks: List<u64> = list_patterns()

// The patterns with a sum of `s` are those from index `starts[s]` up to `starts[s + 1]`.
pub const starts: List<u16> =
  List.filled_by(top_sum + 2, sum => { u16(masks.partition_point(mask => sum_of(mask) < sum)) })

// The program only holds this, which has each mask's six bytes and then room for a wider read.
const mask_size = top_sum / 8

const packed: List<u8> =
  masks.flat_map(mask => mask.le_bytes()[..mask_size].list()) + List.filled(16 - mask_size, u8(0))

pub inline fn mask_at(index: Size) -> u64 {
  packed.load_le64(mask_size * index) & ((u64(1) << top_sum) - 1)
}

// Returns 16 bytes, which begin with those of the mask.
pub inline fn bytes_at(index: Size) -> [u8] { packed[mask_size * index..mask_size * index + 16] }

// A search by parity checks takes only the patterns up to this sum from the list.
pub const short_sum = 20
pub const short_count = 371

expect starts[short_sum + 1] == short_count

// A pattern is an earlier one, whose index is `parent`, with one more rank.
pub data Extension { parent: u16 where it < short_count, rank: u8 where 1 <= it <= short_sum }

// The one at index 0 is never used, since the empty pattern extends no other.
pub const extensions: List<Extension> = List.filled_by(short_count, index => {
  mask = masks[max(index, 1)]
  parent = masks.find(mask & (mask - 1)) else panic("a pattern with a lower sum is listed too")
  Extension { parent: u16(parent), rank: u8(mask.trailing_zeros() + 1) }
})

fn list_patterns() -> List<u64> {
  var order = Patterns(top_sum), listed = List<u64>()
  order.restart(top_sum)
  while order.sum <= top_sum {
    listed.push(order.ranks().sum(rank => u64(1) << (rank - 1)))
    order.advance()
  }

  listed
}

fn sum_of(mask: u64) -> Int {
  var sum = 0
  for rank in 1..=top_sum { sum += rank * Int((mask >> (rank - 1)) & 1) }
  sum
}
