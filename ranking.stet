// Ranks a message's bits from the least trusted upward.
//
// Most searches end after a few ranks, and a million guesses only reach rank 83 or so. So each rank
// is found when it's first needed, by a vector scan for the least key. But a roster's search may
// need the ranks of any number of known bits too, so they're all sorted once that's quicker. That
// choice is made here, and a caller only asks for `rank_next` or `add_up_ranks`.

part ranking/rough, ranking/exact, ranking/sort, proofs/ranking

must not panic

import masks

// The positions of the bits, from the least trusted upward. This is the definition that claims use.
pub spec fn by_trust(confidences: [F32]) -> List<Int> {
  opaque

  claim result.size == confidences.size
  claim every position in result { 0 <= position < confidences.size }

  sorted_positions(confidences, confidences.size)
}

// None is negative or NaN.
pub spec fn are_confidences(confidences: [F32]) -> Bool {
  every confidence in confidences { confidence >= 0.0 }
}

// Each bit has a rank, and of two bits, the less trusted has the lower one, or in a tie the
// earlier.
pub proof fn ranks_follow_trust(confidences: [F32], lower: Int, higher: Int) {
  require are_confidences(confidences)
  require 0 <= lower < higher < confidences.size

  spec a = by_trust(confidences)[lower]
  spec b = by_trust(confidences)[higher]
  claim every position in 0..confidences.size { by_trust(confidences).has(position) }
  claim confidences[a] < confidences[b] or confidences[a] == confidences[b] and a < b

  is_sorted_by_key(confidences)
}

// A message has at most 2^56 bits, so no set of its ranks adds up to more than this.
pub const max_rank_sum: i128 = 1 << 112

// A sort takes about as long as this many passes over a long message.
const max_passes = 1_000

// How ranks are being found. Each way has its own file in ranking/, and a message only ever moves
// on to a later one.
type Way =
  | rough(u32)  // This holds the least rough key that has no rank.
  | exact
  | sorted

pub type Ranking {
  pub readonly bits: Size = 0,
  pub readonly ranked: Size = 0,  // How many ranks `rank_next` has given.
  positions: List<Size>,  // Whose those are, from rank 1 upward. Once sorted, it has the rest too.
  way: Way = :exact,
  passes: Size = 0,  // How many have been planned for this message.
  rough_keys: [u32; rough_count] = [0; rough_count],
  keys: List<u32>,    // Each position's exact key.
  ranks: List<Size>,  // Each position's rank, once they're sorted.
} where ranked <= bits <= keys.size and positions.size == keys.size and ranks.size == keys.size

pub fn Ranking.max_bits(self) -> Size { @keys.size }

// The ranks that have been given so far are the true ones for these confidences.
pub spec fn Ranking.is_for(self, confidences: [F32]) -> Bool {
  opaque

  claim if result { @ranked <= confidences.size == @bits }

  @has_positions(confidences) and @is_ready(confidences, @ranked)
}

// This allocates all the room that a message of up to `max_bits` bits can need.
pub fn Ranking.new(max_bits: Size) -> Ranking {
  claim result.max_bits() == max_bits

  Ranking {
    keys: List.filled(max_bits, u32(0)),
    positions: List.filled(max_bits, 0),
    ranks: List.filled(max_bits, 0),
  }
}

// Starts on a new message. No confidence may be negative or NaN.
pub inline fn Ranking.restart(edit self, confidences: [F32]) {
  require confidences.size <= @keys.size
  claim @is_for(confidences) and @ranked == 0

  @ranked = 0
  @passes = 0
  @bits = confidences.size
  if 16 <= confidences.size <= rough_count {
    least = write_rough_keys(edit @rough_keys, confidences)
    proof starts_rough(confidences, @rough_keys, least)
    @way = :rough(least)
  } else {
    @use_exact_keys(confidences)
  }
}

// Gives the next rank to the least trusted bit that has none, and returns that bit's position. In
// a tie, the earlier bit gets the lower rank. The confidences are those that `restart` was given.
internal inline fn Ranking.rank_next(edit self, confidences: [F32]) -> Size {
  require @ranked < @bits
  proved require @is_for(confidences) and @ranked < confidences.size
  claim @is_for(confidences) and @ranked == old @ranked + 1
  claim result == by_trust(confidences)[old @ranked]

  position = @take_rough(confidences) else @take_exact_or_sorted(confidences)
  @positions[@ranked] = position
  @ranked += 1
  position
}

// The positions of the bits that have a rank, from rank 1 upward.
pub inline fn Ranking.so_far(self) -> [Size] { @positions[..@ranked] }

// Returns the sum of the chosen bits' ranks, however high those are. If there are many, this sorts
// the whole message.
internal inline fn Ranking.add_up_ranks(
  edit self,
  confidences: [F32],
  is_chosen: fn(Size) -> Bool,
) -> i128 {
  spec terms = range_list(0, confidences.size)
    .map(at => if is_chosen(at) { rank_of(confidences, at) } else { 0 })
  proved require @is_for(confidences)
  claim result == terms.sum() and 0 <= result <= max_rank_sum
  claim @is_for(confidences) and @ranked == old @ranked

  bits = confidences.size
  var chosen = 0
  for at in 0..bits { chosen += Int(is_chosen(at)) }
  @plan_passes(chosen, confidences)

  var sum: i128 = 0, start: Size = 0
  while start < bits {
    invariant start <= bits and sum == terms[..start].sum() and 0 <= sum <= start << 56
    decreases bits - start

    // Few bits are chosen as a rule, so most rows of 16 can be passed over at once.
    end = min(start + 16, bits)
    if end - start < 16 or masks.bitmask_x16(k => is_chosen(start + k)) != 0 {
      for at in start..end {
        invariant sum == terms[..at].sum() and 0 <= sum <= at << 56

        if is_chosen(at) { sum += @rank_at(at, confidences) }
      }
    } else {
      proof adds_nothing(terms, start, end)
    }

    start = end
  }

  sum
}

inline fn Ranking.take_exact_or_sorted(edit self, confidences: [F32]) -> Size {
  require @ranked < @bits
  proved require @way is not :rough(_) and @is_for(confidences)
  claim result == by_trust(confidences)[@ranked]
  claim @has_positions(confidences) and @is_ready(confidences, @ranked + 1)

  @plan_passes(1, confidences)
  if @way is :sorted { @positions[@ranked] } else { @take_exact(confidences) }
}

// This takes a pass unless the bits are sorted.
inline fn Ranking.rank_at(self, position: Size, confidences: [F32]) -> Size {
  require position < confidences.size
  proved require @is_for(confidences)
  claim result == rank_of(confidences, position)

  if @way is :sorted { @ranks[position] } else { count_rank(confidences, position) }
}

// Counts the passes that are about to be made, or sorts the bits if there would be too many.
inline fn Ranking.plan_passes(edit self, count: Size, confidences: [F32]) {
  proved require @is_for(confidences)
  claim @is_for(confidences) and (@way is :sorted or @way == old @way)

  if @way is :sorted { return }
  if count <= max_passes - @passes { @passes += count } else { @sort(confidences) }
}
