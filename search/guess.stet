// Writes out a short message with a listed pattern's bits flipped, in a few vector instructions.

import ./listed

// The longest message that this can hold.
pub const max_bits = 128

// Each position picks out its rank's bit of a pattern, by the index of a byte and a mask for that
// byte. The mask is 0 until the position has a rank. The guess has a 1 there if what's picked out
// equals `for_one`, which is 0 if the bit arrived as a 1, and otherwise means that it's flipped.
pub type Guesser { bytes: [u8; max_bits], masks: [u8; max_bits], for_one: [u8; max_bits] }

pub inline fn Guesser.new(message: [Bool]) -> Guesser {
  require message.size <= max_bits

  var received = [false; max_bits], for_one = [u8(0); max_bits]
  received[..message.size].copy_from(message)
  for k in 0..max_bits {
    for_one[k] = if received[k] { 0 } else { 1 }
  }

  Guesser { bytes: [0; max_bits], masks: [0; max_bits], for_one }
}

pub inline fn Guesser.set_rank(edit self, position: Size, rank: Int) {
  require position < max_bits, 1 <= rank <= listed.top_sum

  byte = u8((rank - 1) / 8)
  mask = u8(1) << ((rank - 1) % 8)
  for k in 0..max_bits {
    is_here = u8(k) == u8(position)
    @bytes[k] = if is_here { byte } else { @bytes[k] }
    @masks[k] = if is_here { mask } else { @masks[k] }
    @for_one[k] = if is_here & (@for_one[k] != 0) { mask } else { @for_one[k] }
  }
}

// Writes the guess for the listed pattern at this index. Each of its ranks has to have been set.
pub inline fn Guesser.write(self, index: Size, edit guess: [Bool]) {
  require guess.size == max_bits

  pattern = listed.bytes_at(index)
  var bytes = [u8(0); 16]
  for k in 0..16 { bytes[k] = pattern[k] }
  for k in 0..max_bits {
    guess[k] = (bytes[Int(@bytes[k] & 15)] & @masks[k]) == @for_one[k]
  }
}
