// The quickest way to find the next rank, for a message of the usual length.
//
// A rough key gives up a confidence's lowest bits to hold the position, so one scan finds both. The
// keys are in the right order until two of them are too close to tell apart.

part of ranking

const position_bits = 7
const rough_count = 1 << position_bits
const position_mask = u32(rough_count - 1)

// Returns the next position if the rough keys are in use and can tell it. If they can't, it moves
// on to the exact ones.
inline fn Ranking.take_rough(edit self, confidences: [F32]) -> Size? {
  proved require @has_positions(confidences) and @is_ready(confidences, @ranked) and @ranked < @bits
  claim if result is some(position) {
    position == by_trust(confidences)[@ranked] and @is_ready(confidences, @ranked + 1)
  } else {
    @way is not :rough(_) and @is_ready(confidences, @ranked)
  }

  :rough(key) = @way else return none
  following = least_after(@rough_keys, key)
  if (following ^ key) <= position_mask {
    @use_exact_keys(confidences)
    return none
  }

  proof rough_is_next(confidences, @rough_keys, @ranked, key, following)
  @way = :rough(following)
  Int(key & position_mask)
}

// Fills every slot, and returns the least key. The rows past the message's end repeat its last 16
// keys, so no loop here depends on its length.
inline fn write_rough_keys(edit keys: [u32; rough_count], confidences: [F32]) -> u32 {
  require 16 <= confidences.size <= rough_count
  claim are_rough(keys, confidences) and is_least(result, keys, 0)

  var lanes = [u32.max_value(); 16]
  for row in 0..rough_count / 16 {
    invariant are_least_so_far(lanes, keys, 0, 16 * row)

    start = min(16 * row, confidences.size - 16)
    for k in 0..16 {
      invariant every slot in 0..16 * row + k { keys[slot] == slot_key(confidences, slot) }

      unsigned = confidences[start + k].bits() <<% 1  // This drops the sign of -0.
      key = (unsigned & ~position_mask) | (u32(start) + u32(k))
      proof rough_key_bits(confidences[start + k], u32(start + k))
      keys[16 * row + k] = key
      lanes[k] = min(lanes[k], key)
    }
  }

  least = least_lane(lanes)
  least
}

// Returns the least key that's above `previous`, or the least of all if there's none. The keys are
// counted around a circle that starts just after `previous`, so these sums are meant to wrap.
inline fn least_after(keys: [u32; rough_count], previous: u32) -> u32 {
  claim is_least(result, keys, previous +% 1)

  origin = previous +% 1
  var lanes = [u32.max_value(); 16]
  for row in 0..rough_count / 16 {
    invariant are_least_so_far(lanes, keys, origin, 16 * row)

    for k in 0..16 { lanes[k] = min(lanes[k], keys[16 * row + k] -% origin) }
  }

  least = least_lane(lanes)
  least +% origin
}

inline fn least_lane(lanes: [u32; 16]) -> u32 {
  claim lanes.has(result) and every lane in lanes { result <= lane }

  var least = u32.max_value()
  for k in 0..16 {
    invariant if k == 0 { least == u32.max_value() } else { lanes.has(least) }

    least = min(least, lanes[k])
  }

  least
}
