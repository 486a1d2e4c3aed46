// Why `turn_of` and `pattern` undo each other, and follow `comes_before`.

part of order

// How many patterns with the same sum and size come after this one.
pub spec fn followers(ranks: [Int], top: Int) -> Int {
  claim result >= 0

  if ranks.size == 0 { return 0 }
  ways(ranks.sum(), ranks.size, ranks[0] + 1, top) + followers(ranks[1..], top)
}

pub proof fn set_bounds(ranks: [Int], low: Int, top: Int) {
  require is_set(ranks, low, top), low >= 1
  claim ranks.size <= max(top - low + 1, 0)
  claim ranks.size <= ranks.sum() <= greatest(ranks.size, top)
  claim every rank in ranks { rank <= ranks.sum() }

  if ranks.size > 0 { set_bounds(ranks[1..], ranks[0] + 1, top) }
}

pub proof fn followers_bounds(ranks: [Int], low: Int, top: Int) {
  require is_set(ranks, low, top)
  claim followers(ranks, top) < ways(ranks.sum(), ranks.size, low, top)

  if ranks.size > 0 { followers_bounds(ranks[1..], ranks[0] + 1, top) }
}

pub proof fn turn_bounds(ranks: [Int], bits: Int) {
  require is_set(ranks, 1, bits), bits >= 0
  claim 0 <= ranks.sum() <= greatest(bits, bits)
  claim first_turn(ranks.sum(), bits) + fewer(ranks.sum(), ranks.size, 1, bits)
    <= turn_of(ranks, bits)
  claim turn_of(ranks, bits) < first_turn(ranks.sum() + 1, bits) <= pattern_count(bits)

  set_bounds(ranks, 1, bits)
  followers_bounds(ranks, 1, bits)
  fewer_grows(ranks.sum(), ranks.size + 1, bits + 1, bits)
  fewer_are_all(ranks.sum(), bits + 1, 1, bits)
  last_sum(ranks.sum() + 1, bits)
}

proof fn compare_followers(a: [Int], b: [Int], low: Int, top: Int) {
  require is_set(a, low, top), is_set(b, low, top), a.size == b.size, a.sum() == b.sum()
  claim if followers(a, top) == followers(b, top) { a == b }
  claim if followers(a, top) > followers(b, top) { starts_lower(a, b) }

  if a.size > 0 {
    if a[0] == b[0] {
      compare_followers(a[1..], b[1..], a[0] + 1, top)
    } else {
      if a[0] < b[0] {
        followers_bounds(b, a[0] + 1, top)
      } else {
        followers_bounds(a, b[0] + 1, top)
      }
    }
  }
}

proof fn compare_turns(a: [Int], b: [Int], bits: Int) {
  require is_set(a, 1, bits), is_set(b, 1, bits), bits >= 0
  claim if turn_of(a, bits) == turn_of(b, bits) { a == b }
  claim if turn_of(a, bits) < turn_of(b, bits) { comes_before(a, b) }

  turn_bounds(a, bits)
  turn_bounds(b, bits)
  if a.sum() < b.sum() { first_turn_grows(a.sum() + 1, b.sum(), bits) }
  if a.sum() > b.sum() { first_turn_grows(b.sum() + 1, a.sum(), bits) }
  if a.sum() == b.sum() {
    if a.size < b.size { fewer_grows(a.sum(), a.size + 1, b.size, bits) }
    if a.size == b.size { compare_followers(a, b, 1, bits) }
  }
}

// The greatest sum up to `limit` whose turns start by this one.
spec fn sum_at(turn: Int, limit: Int, bits: Int) -> Int {
  claim result >= 0
  claim if 0 <= turn < first_turn(limit + 1, bits) {
    first_turn(result, bits) <= turn < first_turn(result + 1, bits)
  }

  if limit <= 0 { return 0 }
  if first_turn(limit, bits) <= turn { limit } else { sum_at(turn, limit - 1, bits) }
}

// The size, up to `limit`, of the pattern at this place among those of its sum.
spec fn count_at(place: Int, sum: Int, limit: Int, bits: Int) -> Int {
  claim result >= 0
  claim if 0 <= place < fewer(sum, limit + 1, 1, bits) {
    fewer(sum, result, 1, bits) <= place < fewer(sum, result + 1, 1, bits)
  }

  if limit <= 0 { return 0 }
  if fewer(sum, limit, 1, bits) <= place { limit } else { count_at(place, sum, limit - 1, bits) }
}

// The set at this place among those of its sum and size.
pub spec fn set_of_size(place: Int, sum: Int, count: Int, low: Int, top: Int) -> List<Int> {
  decreases top + 1 - low
  claim is_set(result, low, top)

  if count <= 0 or low > top { return [] }
  with_low = ways(sum - low, count - 1, low + 1, top)
  if place < with_low {
    return [low] + set_of_size(place, sum - low, count - 1, low + 1, top)
  }

  set_of_size(place - with_low, sum, count, low + 1, top)
}

proof fn set_has_place(place: Int, sum: Int, count: Int, low: Int, top: Int) {
  require 0 <= place < ways(sum, count, low, top)
  decreases top + 1 - low

  spec ranks = set_of_size(place, sum, count, low, top)
  claim ranks.sum() == sum and ranks.size == count
  claim followers(ranks, top) == ways(sum, count, low, top) - 1 - place

  if count > 0 and low <= top {
    with_low = ways(sum - low, count - 1, low + 1, top)
    if place < with_low {
      set_has_place(place, sum - low, count - 1, low + 1, top)
    } else {
      set_has_place(place - with_low, sum, count, low + 1, top)
    }
  }
}

pub proof fn pattern_has_turn(turn: Int, bits: Int) {
  require 0 <= turn < pattern_count(bits), bits >= 0
  claim turn_of(pattern(turn, bits), bits) == turn

  last_sum(greatest(bits, bits) + 1, bits)
  sum = sum_at(turn, greatest(bits, bits), bits)
  place = turn - first_turn(sum, bits)
  fewer_are_all(sum, bits + 1, 1, bits)
  count = count_at(place, sum, bits, bits)
  set_has_place(place - fewer(sum, count, 1, bits), sum, count, 1, bits)
}

// Each sum's patterns have a run of turns to themselves.
pub proof fn sum_of_turn(turn: Int, sum: Int, bits: Int) {
  require first_turn(sum, bits) <= turn < first_turn(sum + 1, bits), bits >= 0
  claim pattern(turn, bits).sum() == sum and turn_of(pattern(turn, bits), bits) == turn

  last_sum(sum + 1, bits)
  pattern_has_turn(turn, bits)
  turn_bounds(pattern(turn, bits), bits)
  found = pattern(turn, bits).sum()
  if found < sum { first_turn_grows(found + 1, sum, bits) }
  if found > sum { first_turn_grows(sum + 1, found, bits) }
}

// Ranks above a sum make no difference to its patterns.
proof fn same_ways(sum: Int, count: Int, low: Int, top: Int, other_top: Int) {
  require low >= 1, sum <= top <= other_top
  decreases other_top + 1 - low
  claim ways(sum, count, low, top) == ways(sum, count, low, other_top)

  if count > 0 and low <= top {
    same_ways(sum - low, count - 1, low + 1, top, other_top)
    same_ways(sum, count, low + 1, top, other_top)
  }
}

proof fn same_fewer(sum: Int, count: Int, top: Int, other_top: Int) {
  require sum <= top <= other_top
  claim fewer(sum, count, 1, top) == fewer(sum, count, 1, other_top)

  if count > 0 {
    same_fewer(sum, count - 1, top, other_top)
    same_ways(sum, count - 1, 1, top, other_top)
  }
}

proof fn same_followers(ranks: [Int], top: Int, other_top: Int) {
  require is_set(ranks, 1, top), ranks.sum() <= top <= other_top
  claim followers(ranks, top) == followers(ranks, other_top)

  if ranks.size > 0 {
    same_followers(ranks[1..], top, other_top)
    same_ways(ranks.sum(), ranks.size, ranks[0] + 1, top, other_top)
  }
}

pub proof fn same_first_turn(sum: Int, bits: Int, other_bits: Int) {
  require sum - 1 <= min(bits, other_bits)
  claim first_turn(sum, bits) == first_turn(sum, other_bits)

  if sum > 0 {
    same_first_turn(sum - 1, bits, other_bits)
    count = max(bits, other_bits) + 1
    same_fewer(sum - 1, count, min(bits, other_bits), max(bits, other_bits))
    fewer_are_all(sum - 1, count, 1, bits)
    fewer_are_all(sum - 1, count, 1, other_bits)
  }
}

// So messages of any two lengths start with the same patterns.
pub proof fn same_pattern(turn: Int, sum: Int, bits: Int, other_bits: Int) {
  require 0 <= turn < first_turn(sum + 1, bits), sum <= min(bits, other_bits)
  claim pattern(turn, bits) == pattern(turn, other_bits)
  claim every rank in pattern(turn, bits) { rank <= sum }

  ranks = pattern(turn, bits)
  (shorter, longer) = (min(bits, other_bits), max(bits, other_bits))
  last_sum(sum + 1, bits)
  pattern_has_turn(turn, bits)
  if ranks.sum() > sum { first_turn_grows(sum + 1, ranks.sum(), bits) }
  same_first_turn(ranks.sum(), bits, other_bits)
  same_fewer(ranks.sum(), ranks.size + 1, shorter, longer)
  same_followers(ranks, shorter, longer)
  has_a_turn(ranks, other_bits)
}

// Patterns keep their order when there are more bits to choose from.
pub proof fn same_order(earlier: Int, later: Int, bits: Int, more_bits: Int) {
  require 0 <= earlier < later < pattern_count(bits), 0 <= bits <= more_bits
  claim turn_of(pattern(earlier, bits), more_bits) < turn_of(pattern(later, bits), more_bits)

  turns_are_in_order(earlier, later, bits)
  compare_turns(pattern(later, bits), pattern(earlier, bits), more_bits)
  only_one_starts_lower(pattern(earlier, bits), pattern(later, bits))
}

proof fn only_one_starts_lower(a: [Int], b: [Int]) {
  claim not (starts_lower(a, b) and starts_lower(b, a))

  if a.size > 0 and b.size > 0 { only_one_starts_lower(a[1..], b[1..]) }
}

pub proof fn first_pattern(bits: Int) {
  require bits >= 0
  claim pattern(0, bits).size == 0 and first_turn(1, bits) == 1

  sum_of_turn(0, 0, bits)
}
