// The first patterns, listed when the program is built. Nearly every search ends among these, and
// reading the next one from a list takes no branch that the processor could get wrong.
//
// A message of fewer than `top_sum` bits lacks the higher ranks, so for that the list only holds as
// far as the sum that equals its length.

import ./patterns { Patterns }

// Every pattern with a sum up to this is listed, which is about 24,000 of them.
pub const top_sum = 48

// The patterns in the order that they're guessed. Bit 0 of each is set if it has rank 1, and so on.
const masks: List<u64> = list_patterns()

// The patterns with a sum of `s` are those from index `starts[s]` up to `starts[s + 1]`.
pub const starts: List<u16> =
  List.filled_by(top_sum + 2, sum => { u16(masks.partition_point(mask => sum_of(mask) < sum)) })

// The program holds each sum's patterns in blocks of eight. A block has a byte for each rank, whose
// bit 0 is set if the first pattern has that rank, and so on. Byte 0 is for no rank, and is 0.
pub const block_patterns = 8
const block_size = top_sum + 1

// The index of each sum's first block.
pub const first_blocks: List<u16> = List.filled_by(top_sum + 1, sum => {
  u16(List.filled_by(sum, lower => masks_of(lower).size.ceil_div(block_patterns)).sum())
})

const blocks: List<u8> = list_blocks()

// Returns 64 bytes, which begin with those of the block.
pub inline fn block_at(index: Size) -> [u8] { blocks[block_size * index..block_size * index + 64] }

// A search by parity checks takes only the patterns up to this sum from the list.
pub const short_sum = 20
pub const short_count = 371

expect starts[short_sum + 1] == short_count

// A pattern is an earlier one, whose index is `parent`, with one more rank.
pub data Extension { parent: u16 where it < short_count, rank: u8 where 1 <= it <= short_sum }

// The one at index 0 is never used, since the empty pattern extends no other.
pub const extensions: List<Extension> = List.filled_by(short_count, index => {
  mask = masks[max(index, 1)]
  parent = masks.find(mask & (mask - 1)) else panic("a pattern with a lower sum is listed too")
  Extension { parent: u16(parent), rank: u8(mask.trailing_zeros() + 1) }
})

fn list_patterns() -> List<u64> {
  var order = Patterns(top_sum), listed = List<u64>()
  order.restart(top_sum)
  while order.sum <= top_sum {
    listed.push(order.ranks().sum(rank => u64(1) << (rank - 1)))
    order.advance()
  }

  listed
}

fn masks_of(sum: Size) -> [u64] { masks[starts[sum]..starts[sum + 1]] }

fn list_blocks() -> List<u8> {
  var bytes = List<u8>()
  for sum in 0..=top_sum {
    for block in masks_of(sum).chunks(block_patterns) {
      bytes.push(0)
      for rank in 1..=top_sum {
        var byte: u8 = 0
        for row, mask in block { byte |= u8((mask >> (rank - 1)) & 1) << row }
        bytes.push(byte)
      }
    }
  }

  bytes.grow_by(64 - block_size, 0)
  bytes
}

fn sum_of(mask: u64) -> Int {
  var sum = 0
  for rank in 1..=top_sum { sum += rank * Int((mask >> (rank - 1)) & 1) }
  sum
}
