// Writes out a short message with a listed pattern's bits flipped, in a few vector instructions.
//
// Flipping the bits one by one would take fewer stores. But a test that reads many bits at once
// would then have to wait for those to reach the cache, which takes longer than the rest of a
// guess.

// The longest message that this can hold.
pub const max_bits = 128

// A ranked position finds its bit of a pattern by the index of a byte and a mask for that byte. The
// mask is 0 until the position has a rank.
pub type Guesser { received: [Bool; max_bits], bytes: [u8; max_bits], masks: [u8; max_bits] }

pub inline fn Guesser.new(message: [Bool]) -> Guesser {
  require message.size <= max_bits

  var received = [false; max_bits]
  received[..message.size].copy_from(message)
  Guesser { received, bytes: [0; max_bits], masks: [0; max_bits] }
}

pub inline fn Guesser.set_rank(edit self, position: Size, rank: Int) {
  require position < max_bits, 1 <= rank <= 64

  byte = u8((rank - 1) / 8)
  mask = u8(1) << ((rank - 1) % 8)
  for k in 0..max_bits {
    is_here = u8(k) == u8(position)
    @bytes[k] = if is_here { byte } else { @bytes[k] }
    @masks[k] = if is_here { mask } else { @masks[k] }
  }
}

// Each rank in the pattern has to have been set.
pub inline fn Guesser.write(self, pattern: u64, edit guess: [Bool; max_bits]) {
  bytes = pattern.le_bytes()
  for k in 0..max_bits {
    guess[k] = @received[k] != ((bytes[Int(@bytes[k] & 7)] & @masks[k]) != 0)
  }
}
