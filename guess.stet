// Writes out a short message once for each pattern of a listed block, in a few vector instructions.
//
// They're all written before any is tested. A test that reads many bits at once would otherwise
// wait for the stores that had just written them.

must not panic

import masks
import ./listed
import ./messages { guess_at }
import ./order { first_turn, pattern }
import ./ranking { by_trust, rank_of }

// The longest message that this can hold.
pub const max_bits = 128

// The guesses for one block, each in `max_bits` places.
pub type Batch = [Bool; listed.block_patterns * max_bits]

// A position's rank is 0 until it's given one. `received` has all ones where the bit is set.
pub type Guesser { ranks: [u8; max_bits], received: [u8; max_bits] }

// It holds this message, and has been given the ranks up to `top`.
pub spec fn Guesser.is_for(self, message: [Bool], confidences: [F32], top: Int) -> Bool {
  message.size <= max_bits and confidences.size == message.size and every at in 0..message.size {
    @received[at] == (if message[at] { 0xff } else { 0 })
      and @ranks[at] == if rank_of(confidences, at) <= top { rank_of(confidences, at) } else { 0 }
  }
}

internal inline fn Guesser.new(message: [Bool], _confidences: [F32]) -> Guesser {
  require message.size <= max_bits
  proved require _confidences.size == message.size
  claim result.is_for(message, _confidences, 0)

  var padded = [false; max_bits], received = [u8(0); max_bits]
  padded[..message.size].copy_from(message)
  for k in 0..max_bits {
    received[k] = if padded[k] { 0xff } else { 0 }
  }

  Guesser { ranks: [0; max_bits], received }
}

internal inline fn Guesser.set_rank(edit self, position: Size, rank: Int) {
  require 1 <= rank <= listed.top_sum
  proved require position < max_bits
  claim every message: List<Bool> {
    every confidences: List<F32> {
      if (old self).is_for(message, confidences, rank - 1)
          and by_trust(confidences).get(rank - 1) == position {
        @is_for(message, confidences, rank)
      }
    }
  } by {
    ranking.ranks_and_positions(confidences)
  }

  for k in 0..max_bits {
    @ranks[k] = if u8(k) == u8.wrap(position) { u8(rank) } else { @ranks[k] }
  }
}

// Writes the block's first `count` guesses. Each rank in those has to have been set.
internal inline fn Guesser.write(self, block: Size, count: Size, edit batch: Batch) {
  require count <= listed.block_patterns
  proved require listed.is_block(block)
  claim @has_written(listed.block_bytes(block), count, batch)

  // Each byte of `guessed` has one position's bit in all eight guesses.
  bytes = listed.block_at(block)
  var by_rank = [u8(0); 64], guessed = [u8(0); max_bits]
  for k in 0..64 { by_rank[k] = bytes[k] }
  for k in 0..max_bits { guessed[k] = by_rank[Int(@ranks[k] & 63)] ^ @received[k] }

  for row in 0..count {
    bit = u8(1) << row
    for k in 0..max_bits { batch[row * max_bits + k] = (guessed[k] & bit) != 0 }
  }
}

pub spec fn Guesser.has_written(self, bytes: [u8], count: Int, batch: [Bool]) -> Bool {
  bytes.size == 64 and count * max_bits <= batch.size and every at in 0..count * max_bits {
    batch[at]
      == has_bit(bytes[Int(@ranks[at % max_bits] & 63)] ^ @received[at % max_bits], at / max_bits)
  }
}

// A row of the batch is the guess whose turn it is.
pub proof fn row_is_guess(
  guesser: Guesser,
  message: [Bool],
  confidences: [F32],
  sum: Int,
  bytes: [u8],
  batch: [Bool],
  count: Int,
  first: Int,
  row: Int,
) {
  require guesser.is_for(message, confidences, sum), guesser.has_written(bytes, count, batch)
  require listed.holds_patterns(bytes, first), 0 <= sum <= min(message.size, listed.top_sum)
  require 0 <= row < count <= listed.block_patterns,
    0 <= first,
    first + row < first_turn(sum + 1, listed.top_sum)
  claim batch[row * max_bits..row * max_bits + message.size]
    == guess_at(message, confidences, first + row)

  order.same_pattern(first + row, sum, listed.top_sum, message.size)
  order.first_turn_grows(sum + 1, listed.top_sum + 1, listed.top_sum)
}

// Returns how many bits one of a block's patterns flips.
internal inline fn count_flips(block: Size, row: Size) -> Size {
  require row < listed.block_patterns
  proved require listed.is_block(block)
  claim every first: Size {
    if listed.holds_patterns(listed.block_bytes(block), first)
        and first + row < first_turn(listed.top_sum + 1, listed.top_sum) {
      result == pattern(first + row, listed.top_sum).size
    }
  }

  bytes = listed.block_at(block)
  bit = u8(1) << row
  all = masks.bitmask_x64(k => (bytes[k] & bit) != 0)
  ranks = all & ((u64(2) << listed.top_sum) - 1)
  prove every k in 0..64 {
    has_bit(ranks, k) == (k <= listed.top_sum and has_bit(bytes[k], row))
  }

  prove every first: Size {
    if listed.holds_patterns(bytes, first)
        and first + row < first_turn(listed.top_sum + 1, listed.top_sum) {
      ranks.count_ones() == pattern(first + row, listed.top_sum).size
    }
  } by {
    ones_are_ranks(ranks, pattern(first + row, listed.top_sum))
  }

  ranks.count_ones()
}

proof fn ones_are_ranks(mask: u64, ranks: [Int]) {
  require order.is_set(ranks, 0, 63), every k in 0..64 { has_bit(mask, k) == ranks.has(k) }
  decreases ranks.size
  claim mask.count_ones() == ranks.size

  if ranks.size > 0 {
    rest = masks.clear_first_set_bit(mask)
    prove has_bit(mask, ranks[0]) and ranks == [ranks[0]] + ranks[1..]
    prove masks.first_set_bit(mask) == ranks[0]
    one_fewer(mask)
    ones_are_ranks(rest, ranks[1..])
  }
}

proof fn one_fewer(mask: u64) {
  require mask != 0
  claim masks.clear_first_set_bit(mask).count_ones() == mask.count_ones() - 1 by bits
}
