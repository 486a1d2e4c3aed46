// Finds a rank by a pass over the message, whatever its length and its confidences.
//
// An exact key is a confidence's bits, and it takes a second scan to find whose it was.

part of ranking

// This is above the exact key of any confidence, even an infinite one.
const already_ranked: u32 = 0xffff_ffff

inline fn Ranking.take_exact(edit self, _confidences: [F32]) -> Size {
  proved require @way is :exact and @is_ready(_confidences, @ranked) and @ranked < @bits
  claim result == by_trust(_confidences)[@ranked] and @is_ready(_confidences, @ranked + 1)

  spec before = @keys[..@bits]
  position = take_least(edit @keys[..@bits])
  proof exact_is_next(_confidences, before, @ranked, position)
  position
}

// Floats with no sign are in the same order as their bits. `abs` is for -0, which ties with 0.
simd fn Ranking.use_exact_keys(edit self, confidences: [F32]) {
  proved require @has_positions(confidences)
  claim @way is :exact and @is_ready(confidences, @ranked)

  proof ranks_and_positions(confidences)
  @way = :exact
  edit keys = @keys[..confidences.size]
  for i, confidence in confidences { keys[i] = confidence.abs().bits() }

  for position in @positions[..@ranked] { keys[position] = already_ranked }
}

simd fn take_least(edit keys: [u32]) -> Size {
  require not keys.is_empty()
  claim is_first_least(old keys, result) and keys == (old keys).with_item_at(result, already_ranked)

  var least = already_ranked
  for done, key in keys {
    invariant every at in 0..done { least <= keys[at] }
    invariant if done == 0 { least == already_ranked } else { keys.has(least) }

    least = min(least, key)
  }

  position = keys.find(least) else never
  keys[position] = already_ranked
  position
}

// Returns one bit's rank in a single pass, however high it is.
simd fn count_rank(confidences: [F32], position: Size) -> Size {
  require position < confidences.size
  claim result == rank_of(confidences, position)

  key = confidences[position].abs().bits()
  var below = 0
  for at, confidence in confidences[..position] {
    invariant below == count_below(confidences, position, at)

    below += Int(confidence.abs().bits() <= key)
  }

  for at, confidence in confidences[position..] {
    invariant below == count_below(confidences, position, position + at)

    below += Int(confidence.abs().bits() < key)
  }

  proof rank_is_a_count(confidences, position)
  below + 1
}
