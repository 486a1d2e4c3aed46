// Ranks a message's bits from the least trusted upward.
//
// Most searches end after a few ranks, and a million guesses only reach rank 83 or so. So the bits
// aren't sorted. Each rank is found when it's first needed, by a vector scan for the least key.
//
// An exact key is a confidence's bits, and it takes a second scan to find whose it was. A message
// of the usual length starts with rough keys, which give up their lowest bits to hold the position.
// Those are in the right order until two of them are too close to tell apart.

// This is above the exact key of any confidence, even an infinite one.
const already_ranked: u32 = 0xffff_ffff

const position_bits = 7
const rough_count = 1 << position_bits
const position_mask = u32(rough_count - 1)

// `keys[..bits]` is indexed by position, and `positions[..ranked]` by rank, less one.
pub type Ranking {
  keys: List<u32>,
  positions: List<Size>,
  rough_keys: [u32; rough_count] = [0; rough_count],
  next_rough_key: u32? = none,  // The least that has no rank, or none if the exact keys are in use.
  bits: Size = 0,
  pub readonly ranked: Size = 0,
} where ranked <= bits <= keys.size and positions.size == keys.size

// This allocates all the room that a message of up to `max_bits` bits can need.
pub fn Ranking.new(max_bits: Size) -> Ranking {
  Ranking { keys: List.filled(max_bits, u32(0)), positions: List.filled(max_bits, 0) }
}

// Starts on a new message. No confidence may be negative or NaN.
pub inline fn Ranking.restart(edit self, confidences: [F32]) {
  require confidences.size <= @keys.size

  @ranked = 0
  @bits = confidences.size
  if 16 <= confidences.size <= rough_count {
    @next_rough_key = write_rough_keys(edit @rough_keys, confidences)
  } else {
    @use_exact_keys(confidences)
  }
}

// Gives the next rank to the least trusted bit that has none, and returns that bit's position. In
// a tie, the earlier bit gets the lower rank. The confidences are those that `restart` was given.
pub inline fn Ranking.rank_next(edit self, confidences: [F32]) -> Size {
  require @ranked < @bits

  position = @take_rough(confidences) else take_least(edit @keys[..@bits])
  @positions[@ranked] = position
  @ranked += 1
  position
}

pub inline fn Ranking.position_of(self, rank: Int) -> Size {
  require 1 <= rank <= @ranked

  @positions[rank - 1]
}

// Returns the next position if the rough keys can tell it, and otherwise leaves the exact ones
// ready.
inline fn Ranking.take_rough(edit self, confidences: [F32]) -> Size? {
  key = try @next_rough_key
  following = least_after(@rough_keys, key)
  if (following ^ key) <= position_mask {
    @use_exact_keys(confidences)
    return none
  }

  @next_rough_key = following
  Int(key & position_mask)
}

// Floats with no sign are in the same order as their bits. `abs` is for -0, which ties with 0.
simd fn Ranking.use_exact_keys(edit self, confidences: [F32]) {
  require confidences.size == @bits

  @next_rough_key = none
  edit keys = @keys[..confidences.size]
  for i, confidence in confidences { keys[i] = confidence.abs().bits() }
  for position in @positions[..@ranked] { keys[position] = already_ranked }
}

simd fn take_least(edit keys: [u32]) -> Size {
  require not keys.is_empty()

  var least = already_ranked
  for key in keys { least = min(least, key) }
  position = keys.find(least) else panic("the least key is one of the keys")
  keys[position] = already_ranked
  position
}

// Fills every slot, and returns the least key. The rows past the message's end repeat its last 16
// keys, so no loop here depends on its length.
inline fn write_rough_keys(edit keys: [u32; rough_count], confidences: [F32]) -> u32 {
  require 16 <= confidences.size <= rough_count

  var lanes = [u32.max_value(); 16]
  for row in 0..rough_count / 16 {
    start = min(16 * row, confidences.size - 16)
    for k in 0..16 {
      unsigned = confidences[start + k].bits() <<% 1  // This drops the sign of -0.
      key = (unsigned & ~position_mask) | (u32(start) + u32(k))
      keys[16 * row + k] = key
      lanes[k] = min(lanes[k], key)
    }
  }

  least_lane(lanes)
}

// Returns the least key that's above `previous`, or the least of all if there's none. The keys are
// counted around a circle that starts just after `previous`, so these sums are meant to wrap.
inline fn least_after(keys: [u32; rough_count], previous: u32) -> u32 {
  origin = previous +% 1
  var lanes = [u32.max_value(); 16]
  for row in 0..rough_count / 16 {
    for k in 0..16 { lanes[k] = min(lanes[k], keys[16 * row + k] -% origin) }
  }

  least_lane(lanes) +% origin
}

inline fn least_lane(lanes: [u32; 16]) -> u32 {
  var least = u32.max_value()
  for k in 0..16 { least = min(least, lanes[k]) }
  least
}
