// Why the least key, whether exact or rough, is that of the next bit in `by_trust`.

part of ranking

spec fn exact_key(confidences: [F32], position: Int) -> u32 {
  claim result < 0x8000_0000

  (confidences.get(position) else 0.0).abs().bits()
}

spec fn is_less_trusted(confidences: [F32], a: Int, b: Int) -> Bool {
  exact_key(confidences, a) < exact_key(confidences, b)
    or exact_key(confidences, a) == exact_key(confidences, b) and a < b
}

// An insertion sort. std's sorts are ordinary code, and would limit the size of every proof's
// lists.
spec fn sorted_positions(confidences: [F32], count: Int) -> List<Int> {
  claim result.size == max(count, 0) and every position in result { 0 <= position < count }

  if count <= 0 { return [] }
  others = sorted_positions(confidences, count - 1)
  at = place_among(others, confidences, count - 1)
  others[..at] + [count - 1] + others[at..]
}

spec fn place_among(others: [Int], confidences: [F32], position: Int) -> Int {
  claim 0 <= result <= others.size
  claim every at in result..others.size { is_less_trusted(confidences, position, others[at]) }
  claim result == 0 or not is_less_trusted(confidences, position, others[result - 1])

  if others.size == 0 or not is_less_trusted(confidences, position, others[others.size - 1]) {
    return others.size
  }

  place_among(others[..others.size - 1], confidences, position)
}

proof fn positions_are_sorted(confidences: [F32], count: Int) {
  spec positions = sorted_positions(confidences, count)
  claim every position in 0..count { positions.has(position) }
  claim every j in 0..positions.size {
    every i in 0..j { is_less_trusted(confidences, positions[i], positions[j]) }
  }

  if count > 0 { positions_are_sorted(confidences, count - 1) }
}

proof fn is_sorted_by_key(confidences: [F32]) {
  spec positions = by_trust(confidences)
  claim every position in 0..confidences.size { positions.has(position) }
  claim every j in 0..positions.size {
    every i in 0..j { is_less_trusted(confidences, positions[i], positions[j]) }
  }

  positions_are_sorted(confidences, confidences.size)
}

// The least trusted bit has rank 1.
pub spec fn rank_of(confidences: [F32], position: Int) -> Int {
  rank_among(by_trust(confidences), position)
}

// The first of these positions has rank 1, and one that isn't among them has 0.
pub spec fn rank_among(positions: [Int], position: Int) -> Int {
  opaque

  claim result >= 0

  (positions.find(position) else -1) + 1
}

// Each is a bit of the message, and none comes twice.
pub spec fn are_positions(positions: [Int], bits: Int) -> Bool {
  opaque

  every j in 0..positions.size {
    0 <= positions[j] < bits and every i in 0..j { positions[i] != positions[j] }
  }
}

pub proof fn ranks_among(positions: [Int], bits: Int) {
  require are_positions(positions, bits)
  claim every position in 0..bits {
    rank = rank_among(positions, position)
    rank == 0 or 1 <= rank <= positions.size and positions[rank - 1] == position
  }

  claim every at in 0..positions.size {
    0 <= positions[at] < bits and rank_among(positions, positions[at]) == at + 1
  }
}

pub proof fn ranks_each_once(confidences: [F32]) {
  claim are_positions(by_trust(confidences), confidences.size)
  claim every position in 0..confidences.size { by_trust(confidences).has(position) }

  is_sorted_by_key(confidences)
}

pub proof fn ranks_and_positions(confidences: [F32]) {
  spec positions = by_trust(confidences)
  claim every position in 0..positions.size {
    1 <= rank_of(confidences, position) <= positions.size
      and positions[rank_of(confidences, position) - 1] == position
  }

  claim every at in 0..positions.size { rank_of(confidences, positions[at]) == at + 1 }

  is_sorted_by_key(confidences)
}

proof fn compare_ranks(confidences: [F32], a: Int, b: Int) {
  require 0 <= a < confidences.size, 0 <= b < confidences.size
  claim (rank_of(confidences, a) < rank_of(confidences, b)) == is_less_trusted(confidences, a, b)

  is_sorted_by_key(confidences)
}

pub proof fn counts_each_position(confidences: [F32], count: Int, is_counted: fn(Int) -> Bool) {
  require count >= 0
  claim sorted_positions(confidences, count).count(is_counted)
    == range_list(0, count).count(is_counted)
  claim if count == confidences.size {
    by_trust(confidences).count(is_counted) == range_list(0, count).count(is_counted)
  }

  if count > 0 { counts_each_position(confidences, count - 1, is_counted) }
}

// How many of the bits before `end` are less trusted than this one.
spec fn count_below(confidences: [F32], position: Int, end: Int) -> Int {
  range_list(0, end).count(at => is_less_trusted(confidences, at, position))
}

proof fn rank_is_a_count(confidences: [F32], position: Int) {
  require 0 <= position < confidences.size
  claim rank_of(confidences, position) == count_below(confidences, position, confidences.size) + 1

  ranks_and_positions(confidences)
  is_sorted_by_key(confidences)
  counts_each_position(
    confidences,
    confidences.size,
    at => is_less_trusted(confidences, at, position),
  )
  (positions, below) = (by_trust(confidences), rank_of(confidences, position) - 1)
  prove positions[below..].count(at => is_less_trusted(confidences, at, position)) == 0
}

proof fn adds_nothing(terms: [Int], start: Int, end: Int) {
  require 0 <= start <= end <= terms.size, every at in start..end { terms[at] == 0 }
  decreases end
  claim terms[..end].sum() == terms[..start].sum()

  if start < end { adds_nothing(terms, start, end - 1) }
}

// This stretch of `order` has its own positions, from the least trusted upward.
spec fn is_run(order: [Size], start: Int, end: Int, confidences: [F32]) -> Bool {
  0 <= start
    and end <= order.size
    and (every at in start..end { start <= order[at] < end })
    and every at in start + 1..end { is_less_trusted(confidences, order[at - 1], order[at]) }
}

// The last run may be short, and those after it are empty.
spec fn has_run(order: [Size], index: Int, width: Int, confidences: [F32]) -> Bool {
  is_run(order, min(index * width, order.size), min(index * width + width, order.size), confidences)
}

spec fn are_runs(order: [Size], width: Int, confidences: [F32]) -> Bool {
  order.size == confidences.size
    and every index: Int { index < 0 or has_run(order, index, width, confidences) }
}

proof fn one_run_is_by_trust(order: [Size], width: Int, confidences: [F32]) {
  require are_runs(order, width, confidences), width >= order.size
  claim every at in 0..order.size { order[at] == by_trust(confidences)[at] }

  ranks_and_positions(confidences)
  prove every at in 0..order.size { rank_of(confidences, order[at]) == at + 1 } by {
    ranks_rise(order, confidences, at, order.size - 1)
  }
}

proof fn ranks_rise(order: [Size], confidences: [F32], from: Int, to: Int) {
  require order.size == confidences.size,
    is_run(order, 0, order.size, confidences),
    0 <= from <= to < order.size
  decreases to
  claim rank_of(confidences, order[to]) - rank_of(confidences, order[from]) >= to - from

  if from < to {
    ranks_rise(order, confidences, from, to - 1)
    compare_ranks(confidences, order[to - 1], order[to])
  }
}

spec fn Ranking.has_positions(self, confidences: [F32]) -> Bool {
  @bits == confidences.size
    and every at in 0..@ranked { @positions[at] == by_trust(confidences)[at] }
}

// The way that's in use has what it needs to go on, once this many bits have a rank.
spec fn Ranking.is_ready(self, confidences: [F32], ranked: Int) -> Bool {
  @bits == confidences.size and match @way {
    :rough(key) =>
      are_rough(@rough_keys, confidences) and (ranked == @bits or is_next(key, confidences, ranked))
    :exact => are_exact(@keys[..@bits], confidences, ranked)
    :sorted => every at in 0..@bits {
      @positions[at] == by_trust(confidences)[at] and @ranks[at] == rank_of(confidences, at)
    }
  }
}

spec fn are_exact(keys: [u32], confidences: [F32], ranked: Int) -> Bool {
  keys.size == confidences.size and every at in 0..keys.size {
    keys[at]
      == if rank_of(confidences, at) <= ranked {
        already_ranked
      } else {
        exact_key(confidences, at)
      }
  }
}

spec fn is_first_least(keys: [u32], position: Int) -> Bool {
  0 <= position < keys.size and every at in 0..keys.size {
    keys[position] < keys[at] or keys[position] == keys[at] and position <= at
  }
}

proof fn exact_is_next(confidences: [F32], keys: [u32], ranked: Int, position: Int) {
  require are_exact(keys, confidences, ranked),
    is_first_least(keys, position),
    0 <= ranked < keys.size
  claim position == by_trust(confidences)[ranked]
  claim are_exact(keys.with_item_at(position, already_ranked), confidences, ranked + 1)

  ranks_and_positions(confidences)
  compare_ranks(confidences, by_trust(confidences)[ranked], position)
}

// A rough key, as a number: all but the lowest 6 bits of the exact key, and then the position.
spec fn rough_key(confidences: [F32], position: Int) -> Int {
  Int(exact_key(confidences, position)) / 64 * rough_count + position
}

proof fn rough_key_bits(confidence: F32, position: u32) {
  require position < rough_count
  claim ((confidence.bits() <<% 1) & ~position_mask) | position
    == Int(confidence.abs().bits()) / 64 * rough_count + position
}

spec fn slot_position(slot: Int, bits: Int) -> Int { min(slot - slot % 16, bits - 16) + slot % 16 }

spec fn slot_key(confidences: [F32], slot: Int) -> Int {
  rough_key(confidences, slot_position(slot, confidences.size))
}

spec fn are_rough(keys: [u32], confidences: [F32]) -> Bool {
  16 <= confidences.size <= rough_count
    and keys.size == rough_count
    and every slot in 0..rough_count { keys[slot] == slot_key(confidences, slot) }
}

// This is some bit's rough key, and the bits that have a rank are just those with lower ones.
spec fn is_next(key: u32, confidences: [F32], ranked: Int) -> Bool {
  key % rough_count < confidences.size
    and key == rough_key(confidences, key % rough_count)
    and every at in 0..confidences.size {
      (rank_of(confidences, at) <= ranked) == (rough_key(confidences, at) < key)
    }
}

// This is the first of the keys on a circle that starts at `origin`.
spec fn is_least(least: u32, keys: [u32], origin: u32) -> Bool {
  keys.has(least) and every key in keys { least -% origin <= key -% origin }
}

proof fn least_rough_key(confidences: [F32], keys: [u32], least: u32, origin: u32, position: Int) {
  require are_rough(keys, confidences),
    is_least(least, keys, origin),
    0 <= position < confidences.size
  claim least % rough_count < confidences.size
    and least == rough_key(confidences, least % rough_count)
  claim if rough_key(confidences, position) >= origin {
    origin <= least <= rough_key(confidences, position)
  }

  row = position - position % 16
  slot = row + position - min(row, confidences.size - 16)
  prove slot_position(slot, confidences.size) == position
}

proof fn starts_rough(confidences: [F32], keys: [u32], least: u32) {
  require are_rough(keys, confidences), is_least(least, keys, 0)
  claim is_next(least, confidences, 0)

  ranks_and_positions(confidences)
  prove every at in 0..confidences.size { least <= rough_key(confidences, at) } by {
    least_rough_key(confidences, keys, least, 0, at)
  }
}

proof fn upper_bits_differ(a: u32, b: u32) {
  claim ((a ^ b) > position_mask) == (a / rough_count != b / rough_count)
  claim a & position_mask == a % rough_count
}

// If the following key differs in more than its position, so do all the later ones.
proof fn rough_is_next(confidences: [F32], keys: [u32], ranked: Int, key: u32, following: u32) {
  require are_rough(keys, confidences),
    is_next(key, confidences, ranked),
    0 <= ranked < confidences.size
  require is_least(following, keys, key +% 1), (following ^ key) > position_mask
  claim key & position_mask == by_trust(confidences)[ranked]
  claim ranked + 1 == confidences.size or is_next(following, confidences, ranked + 1)

  upper_bits_differ(following, key)
  ranks_and_positions(confidences)
  next = by_trust(confidences)[ranked]
  compare_ranks(confidences, next, key % rough_count)
  least_rough_key(confidences, keys, following, key +% 1, next)
  prove rough_key(confidences, next) / rough_count <= key / rough_count
  if ranked + 1 < confidences.size {
    after = by_trust(confidences)[ranked + 1]
    least_rough_key(confidences, keys, following, key +% 1, after)
    prove rough_key(confidences, after) > key
    prove every at in 0..confidences.size {
      (rank_of(confidences, at) <= ranked + 1) == (rough_key(confidences, at) < following)
    } by {
      least_rough_key(confidences, keys, following, key +% 1, at)
      prove (rough_key(confidences, at) == key) == (at == next)
    }
  }
}

// Each lane has the least distance from `origin` of its slots below `count`.
spec fn are_least_so_far(lanes: [u32], keys: [u32], origin: u32, count: Int) -> Bool {
  lanes.size == 16
    and count <= keys.size
    and (every slot in 0..count { lanes[slot % 16] <= keys[slot] -% origin })
    and every k in 0..16 {
      lanes[k] == u32.max_value() or any slot in 0..count { lanes[k] == keys[slot] -% origin }
    }
}
