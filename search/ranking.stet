// Ranks a message's bits from the least trusted upward.
//
// Most searches end after a few ranks, and a million guesses only reach rank 75 or so. So the bits
// aren't sorted. Each rank is found when it's first needed, by a vector scan for the least key.

// This is above the key of any confidence, even an infinite one.
const already_ranked: u32 = 0xffff_ffff

// `keys[..bits]` is indexed by position, and `positions[..ranked]` by rank, less one.
pub type Ranking {
  keys: List<u32>,
  positions: List<Size>,
  bits: Size = 0,
  pub readonly ranked: Size = 0,
} where ranked <= bits <= keys.size and positions.size == keys.size

// This allocates all the room that a message of up to `max_bits` bits can need.
pub fn Ranking.new(max_bits: Size) -> Ranking {
  Ranking { keys: List.filled(max_bits, u32(0)), positions: List.filled(max_bits, 0) }
}

// Starts on a new message. No confidence may be negative or NaN.
pub fn Ranking.restart(edit self, confidences: [F32]) {
  require confidences.size <= @keys.size

  @ranked = 0
  @bits = confidences.size
  write_keys(edit @keys[..@bits], confidences)
}

// Gives the next rank to the least trusted bit that has none, and returns that bit's position. In
// a tie, the earlier bit gets the lower rank.
pub fn Ranking.rank_next(edit self) -> Size {
  require @ranked < @bits

  position = find_least(@keys[..@bits])
  @keys[position] = already_ranked
  @positions[@ranked] = position
  @ranked += 1
  position
}

pub fn Ranking.position_of(self, rank: Int) -> Size {
  require 1 <= rank <= @ranked

  @positions[rank - 1]
}

// Floats with no sign are in the same order as their bits. `abs` is for -0, which ties with 0.
simd fn write_keys(edit keys: [u32], confidences: [F32]) {
  require keys.size == confidences.size

  for i, confidence in confidences { keys[i] = confidence.abs().bits() }
}

simd fn find_least(keys: [u32]) -> Size {
  require not keys.is_empty()

  var least = already_ranked
  for key in keys { least = min(least, key) }
  keys.find(least) else panic("the least key is one of the keys")
}
