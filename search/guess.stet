// Writes out a short message once for each pattern of a listed block, in a few vector instructions.
//
// They're all written before any is tested. A test that reads many bits at once would otherwise
// wait for the stores that had just written them.

import masks
import ./listed

// The longest message that this can hold.
pub const max_bits = 128

// The guesses for one block, each in `max_bits` places.
pub type Batch = [Bool; listed.block_patterns * max_bits]

// A position's rank is 0 until it's given one. `received` has all ones where the bit is set.
pub type Guesser { ranks: [u8; max_bits], received: [u8; max_bits] }

pub inline fn Guesser.new(message: [Bool]) -> Guesser {
  require message.size <= max_bits

  var padded = [false; max_bits], received = [u8(0); max_bits]
  padded[..message.size].copy_from(message)
  for k in 0..max_bits {
    received[k] = if padded[k] { 0xff } else { 0 }
  }

  Guesser { ranks: [0; max_bits], received }
}

pub inline fn Guesser.set_rank(edit self, position: Size, rank: Int) {
  require position < max_bits, 1 <= rank <= listed.top_sum

  for k in 0..max_bits {
    @ranks[k] = if u8(k) == u8(position) { u8(rank) } else { @ranks[k] }
  }
}

// Writes the block's first `count` guesses. Each rank in those has to have been set.
pub inline fn Guesser.write(self, block: Size, count: Size, edit batch: Batch) {
  require count <= listed.block_patterns

  // Each byte of `guessed` has one position's bit in all eight guesses.
  bytes = listed.block_at(block)
  var by_rank = [u8(0); 64], guessed = [u8(0); max_bits]
  for k in 0..64 { by_rank[k] = bytes[k] }
  for k in 0..max_bits { guessed[k] = by_rank[Int(@ranks[k] & 63)] ^ @received[k] }
  for row in 0..count {
    bit = u8(1) << row
    edit guess = batch.chunk(row, max_bits)
    for k in 0..max_bits { guess[k] = (guessed[k] & bit) != 0 }
  }
}

// Returns how many bits one of a block's patterns flips.
pub inline fn count_flips(block: Size, row: Size) -> Size {
  require row < listed.block_patterns

  bytes = listed.block_at(block)
  bit = u8(1) << row
  ranks = masks.bitmask_x64(k => (bytes[k] & bit) != 0)
  (ranks & ((u64(2) << listed.top_sum) - 1)).count_ones()
}
