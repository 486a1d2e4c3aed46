// Ranks a message's bits from the least trusted upward.
//
// Most searches end after a few ranks, and a million guesses only reach rank 83 or so. So each rank
// is found when it's first needed, by a vector scan for the least key. But a roster's search may
// need the ranks of any number of known bits too, so it has them all sorted once that's quicker.
//
// An exact key is a confidence's bits, and it takes a second scan to find whose it was. A message
// of the usual length starts with rough keys, which give up their lowest bits to hold the position.
// Those are in the right order until two of them are too close to tell apart.

part proofs/ranking

must not panic

// The positions of the bits, from the least trusted upward. This is the definition that claims use.
pub spec fn by_trust(confidences: [F32]) -> List<Int> {
  opaque

  claim result.size == confidences.size
  claim every position in result { 0 <= position < confidences.size }

  sorted_positions(confidences, confidences.size)
}

// None is negative or NaN.
pub spec fn are_confidences(confidences: [F32]) -> Bool {
  every confidence in confidences { confidence >= 0.0 }
}

// Each bit has a rank, and of two bits, the less trusted has the lower one, or in a tie the
// earlier.
pub proof fn ranks_follow_trust(confidences: [F32], lower: Int, higher: Int) {
  require are_confidences(confidences)
  require 0 <= lower < higher < confidences.size

  spec a = by_trust(confidences)[lower]
  spec b = by_trust(confidences)[higher]
  claim every position in 0..confidences.size { by_trust(confidences).has(position) }
  claim confidences[a] < confidences[b] or confidences[a] == confidences[b] and a < b

  is_sorted_by_key(confidences)
}

// A message has at most 2^56 bits, so no set of its ranks adds up to more than this.
pub const max_rank_sum: i128 = 1 << 112

// This is above the exact key of any confidence, even an infinite one.
const already_ranked: u32 = 0xffff_ffff

const position_bits = 7
const rough_count = 1 << position_bits
const position_mask = u32(rough_count - 1)

// A sort takes about as long as this many passes over a long message.
const max_passes = 1_000

// `keys[..bits]` and `ranks[..bits]` are indexed by position, and `positions[..ranked]` by rank,
// less one.
pub type Ranking {
  keys: List<u32>,
  positions: List<Size>,
  ranks: List<Size>,  // These are only there once the bits are sorted.
  is_sorted: Bool = false,
  passes: Size = 0,  // How many have been planned for this message.
  rough_keys: [u32; rough_count] = [0; rough_count],
  next_rough_key: u32? = none,  // The least that has no rank, or none if the exact keys are in use.
  pub readonly bits: Size = 0,
  pub readonly ranked: Size = 0,
} where ranked <= bits <= keys.size and positions.size == keys.size and ranks.size == keys.size

pub fn Ranking.max_bits(self) -> Size { @keys.size }

// The ranks that have been given so far are the true ones for these confidences.
pub spec fn Ranking.is_for(self, confidences: [F32]) -> Bool {
  opaque

  claim if result { @ranked <= confidences.size == @bits }

  @has_positions(confidences)
    and if @is_sorted {
      @ranked == @bits and are_ranks(@ranks[..@bits], confidences)
    } else {
      @has_keys(confidences, @ranked)
    }
}

spec fn are_ranks(ranks: [Size], confidences: [F32]) -> Bool {
  ranks.size == confidences.size
    and every at in 0..ranks.size { ranks[at] == rank_of(confidences, at) }
}

// This allocates all the room that a message of up to `max_bits` bits can need.
pub fn Ranking.new(max_bits: Size) -> Ranking {
  claim result.max_bits() == max_bits

  Ranking {
    keys: List.filled(max_bits, u32(0)),
    positions: List.filled(max_bits, 0),
    ranks: List.filled(max_bits, 0),
  }
}

// Starts on a new message. No confidence may be negative or NaN.
pub inline fn Ranking.restart(edit self, confidences: [F32]) {
  require confidences.size <= @keys.size
  claim @is_for(confidences) and @ranked == 0

  @ranked = 0
  @passes = 0
  @is_sorted = false
  @bits = confidences.size
  if 16 <= confidences.size <= rough_count {
    least = write_rough_keys(edit @rough_keys, confidences)
    proof starts_rough(confidences, @rough_keys, least)
    @next_rough_key = least
  } else {
    @use_exact_keys(confidences)
  }
}

// Gives the next rank to the least trusted bit that has none, and returns that bit's position. In
// a tie, the earlier bit gets the lower rank. The confidences are those that `restart` was given.
internal inline fn Ranking.rank_next(edit self, confidences: [F32]) -> Size {
  require @ranked < @bits
  proved require @is_for(confidences) and @ranked < confidences.size
  claim @is_for(confidences) and @ranked == old @ranked + 1
  claim result == by_trust(confidences)[old @ranked]

  position = @take_rough(confidences) else @take_exact(confidences)
  @positions[@ranked] = position
  @ranked += 1
  position
}

// The positions of the bits that have a rank, from rank 1 upward.
pub inline fn Ranking.so_far(self) -> [Size] { @positions[..@ranked] }

// Gives at least one more rank. This is `rank_next` for a caller that may need very many.
internal inline fn Ranking.rank_more(edit self, confidences: [F32]) {
  require @ranked < @bits
  proved require @is_for(confidences)
  claim @is_for(confidences) and @ranked > old @ranked

  @plan_passes(1, confidences)
  if not @is_sorted { _ = @rank_next(confidences) }
}

// Returns one bit's rank, however high it is. That takes a pass unless the bits are sorted.
internal inline fn Ranking.rank_at(self, position: Size, confidences: [F32]) -> Size {
  require position < confidences.size
  proved require @is_for(confidences)
  claim result == rank_of(confidences, position)

  if @is_sorted { @ranks[position] } else { count_rank(confidences, position) }
}

// Counts the passes that are about to be made, or sorts the bits if there would be too many.
internal inline fn Ranking.plan_passes(edit self, count: Size, confidences: [F32]) {
  proved require @is_for(confidences)
  claim @is_for(confidences) and @ranked == if @is_sorted { @bits } else { old @ranked }

  if @is_sorted { return }
  if count <= max_passes - @passes { @passes += count } else { @sort(confidences) }
}

// A merge sort, which has `ranks` as its spare room until the end. std's sorts may allocate, and
// the one in lib/sorted doesn't claim that its result is in order.
fn Ranking.sort(edit self, confidences: [F32]) {
  proved require confidences.size == @bits
  claim @is_for(confidences) and @is_sorted

  bits = @bits
  for at in 0..bits { @positions[at] = at }
  var width = 1
  while width < bits {
    // Each stretch of `width` positions is in order.
    invariant width >= 1 and are_runs(@positions[..bits], width, confidences)
    decreases max(bits - width, 0)

    merge_runs(@positions[..bits], width, confidences, edit @ranks[..bits])
    swap(edit @positions, edit @ranks)
    width *= 2
  }

  proof one_run_is_by_trust(@positions[..bits], width, confidences)
  proof ranks_and_positions(confidences)
  for done, position in @positions[..bits] {
    invariant every at in 0..done { @ranks[by_trust(confidences)[at]] == at + 1 }

    @ranks[position] = done + 1
  }

  @ranked = bits
  @is_sorted = true
}

// Merges each two runs of this width into one.
fn merge_runs(order: [Size], width: Size, confidences: [F32], edit merged: [Size]) {
  require width >= 1, merged.size == order.size
  proved require are_runs(order, width, confidences)
  claim are_runs(merged, 2 * width, confidences)

  var start: Size = 0
  spec var pair = 0
  while start < order.size {
    invariant pair >= 0 and start == min(pair * (2 * width), order.size)
    invariant every done in 0..pair { has_run(merged, done, 2 * width, confidences) }
    decreases order.size - start

    middle = min(start + width, order.size)
    end = min(middle + width, order.size)
    prove has_run(order, 2 * pair, width, confidences)
      and has_run(order, 2 * pair + 1, width, confidences)
    merge(order, start, middle, end, confidences, edit merged)
    start = end
    spec pair += 1
  }
}

// Merges the runs on each side of `middle` into the same stretch of `merged`.
fn merge(
  order: [Size],
  start: Size,
  middle: Size,
  end: Size,
  confidences: [F32],
  edit merged: [Size],
) {
  require start <= middle <= end <= order.size, merged.size == order.size
  proved require order.size == confidences.size
  proved require is_run(order, start, middle, confidences)
    and is_run(order, middle, end, confidences)
  claim is_run(merged, start, end, confidences)
  claim every at in 0..start { merged[at] == (old merged)[at] }

  var left = start, right = middle
  for at in start..end {
    invariant start <= left <= middle <= right <= end and at == left + right - middle

    // What's been merged is in order, and comes before the rest of both runs.
    invariant every done in start + 1..at {
      is_less_trusted(confidences, merged[done - 1], merged[done])
    }

    invariant at == start
      or left == middle
      or is_less_trusted(confidences, merged[at - 1], order[left])
    invariant at == start
      or right == end
      or is_less_trusted(confidences, merged[at - 1], order[right])

    // The left run has the earlier bits, so it wins a tie.
    if right == end
        or left < middle
          and confidences[order[left]].abs().bits() <= confidences[order[right]].abs().bits() {
      merged[at] = order[left]
      left += 1
    } else {
      merged[at] = order[right]
      right += 1
    }
  }
}

// Returns one bit's rank in a single pass, however high it is.
simd fn count_rank(confidences: [F32], position: Size) -> Size {
  require position < confidences.size
  claim result == rank_of(confidences, position)

  key = confidences[position].abs().bits()
  var below = 0
  for at, confidence in confidences[..position] {
    invariant below == count_below(confidences, position, at)

    below += Int(confidence.abs().bits() <= key)
  }

  for at, confidence in confidences[position..] {
    invariant below == count_below(confidences, position, position + at)

    below += Int(confidence.abs().bits() < key)
  }

  proof rank_is_a_count(confidences, position)
  below + 1
}

// Returns the next position if the rough keys can tell it, and otherwise leaves the exact ones
// ready.
inline fn Ranking.take_rough(edit self, confidences: [F32]) -> Size? {
  proved require @has_positions(confidences) and @has_keys(confidences, @ranked) and @ranked < @bits
  claim if result is some(position) {
    position == by_trust(confidences)[@ranked] and @has_keys(confidences, @ranked + 1)
  } else {
    @next_rough_key is none and @has_keys(confidences, @ranked)
  }

  key = try @next_rough_key
  following = least_after(@rough_keys, key)
  if (following ^ key) <= position_mask {
    @use_exact_keys(confidences)
    return none
  }

  proof rough_is_next(confidences, @rough_keys, @ranked, key, following)
  @next_rough_key = following
  Int(key & position_mask)
}

inline fn Ranking.take_exact(edit self, _confidences: [F32]) -> Size {
  proved require @next_rough_key is none and @has_keys(_confidences, @ranked) and @ranked < @bits
  claim result == by_trust(_confidences)[@ranked] and @has_keys(_confidences, @ranked + 1)

  spec before = @keys[..@bits]
  position = take_least(edit @keys[..@bits])
  proof exact_is_next(_confidences, before, @ranked, position)
  position
}

// Floats with no sign are in the same order as their bits. `abs` is for -0, which ties with 0.
simd fn Ranking.use_exact_keys(edit self, confidences: [F32]) {
  proved require @has_positions(confidences)
  claim @next_rough_key is none and @has_keys(confidences, @ranked)

  proof ranks_and_positions(confidences)
  @next_rough_key = none
  edit keys = @keys[..confidences.size]
  for i, confidence in confidences { keys[i] = confidence.abs().bits() }

  for position in @positions[..@ranked] { keys[position] = already_ranked }
}

simd fn take_least(edit keys: [u32]) -> Size {
  require not keys.is_empty()
  claim is_first_least(old keys, result) and keys == (old keys).with_item_at(result, already_ranked)

  var least = already_ranked
  for done, key in keys {
    invariant every at in 0..done { least <= keys[at] }
    invariant if done == 0 { least == already_ranked } else { keys.has(least) }

    least = min(least, key)
  }

  position = keys.find(least) else never
  keys[position] = already_ranked
  position
}

// Fills every slot, and returns the least key. The rows past the message's end repeat its last 16
// keys, so no loop here depends on its length.
inline fn write_rough_keys(edit keys: [u32; rough_count], confidences: [F32]) -> u32 {
  require 16 <= confidences.size <= rough_count
  claim are_rough(keys, confidences) and is_least(result, keys, 0)

  var lanes = [u32.max_value(); 16]
  for row in 0..rough_count / 16 {
    invariant are_least_so_far(lanes, keys, 0, 16 * row)

    start = min(16 * row, confidences.size - 16)
    for k in 0..16 {
      invariant every slot in 0..16 * row + k { keys[slot] == slot_key(confidences, slot) }

      unsigned = confidences[start + k].bits() <<% 1  // This drops the sign of -0.
      key = (unsigned & ~position_mask) | (u32(start) + u32(k))
      proof rough_key_bits(confidences[start + k], u32(start + k))
      keys[16 * row + k] = key
      lanes[k] = min(lanes[k], key)
    }
  }

  least = least_lane(lanes)
  least
}

// Returns the least key that's above `previous`, or the least of all if there's none. The keys are
// counted around a circle that starts just after `previous`, so these sums are meant to wrap.
inline fn least_after(keys: [u32; rough_count], previous: u32) -> u32 {
  claim is_least(result, keys, previous +% 1)

  origin = previous +% 1
  var lanes = [u32.max_value(); 16]
  for row in 0..rough_count / 16 {
    invariant are_least_so_far(lanes, keys, origin, 16 * row)

    for k in 0..16 { lanes[k] = min(lanes[k], keys[16 * row + k] -% origin) }
  }

  least = least_lane(lanes)
  least +% origin
}

inline fn least_lane(lanes: [u32; 16]) -> u32 {
  claim lanes.has(result) and every lane in lanes { result <= lane }

  var least = u32.max_value()
  for k in 0..16 {
    invariant if k == 0 { least == u32.max_value() } else { lanes.has(least) }

    least = min(least, lanes[k])
  }

  least
}
