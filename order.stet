// Defines the order that patterns are guessed in. Only claims use this, so none of it is built.
//
// A pattern is a set of ranks, in ascending order. `pattern(n, bits)` is the one whose turn is `n`,
// counting from 0. The two lemmas below leave it only one possible meaning, so the counting that
// works it out doesn't have to be read or trusted.

part proofs/counting, proofs/order

// The ranks ascend, and are all from `low` to `top`.
pub spec fn is_set(ranks: [Int], low: Int, top: Int) -> Bool {
  every j in 0..ranks.size {
    low <= ranks[j] <= top and every i in 0..j { ranks[i] < ranks[j] }
  }
}

// Lower sums come first, then fewer ranks, and then lower first ranks.
pub spec fn comes_before(a: [Int], b: [Int]) -> Bool {
  if a.sum() != b.sum() { return a.sum() < b.sum() }
  if a.size != b.size { return a.size < b.size }
  starts_lower(a, b)
}

spec fn starts_lower(a: [Int], b: [Int]) -> Bool {
  a.size > 0 and b.size > 0 and (a[0] < b[0] or a[0] == b[0] and starts_lower(a[1..], b[1..]))
}

// Two to the power of `bits`.
pub spec fn pattern_count(bits: Int) -> Int {
  claim result >= 1

  if bits <= 0 { 1 } else { 2 * pattern_count(bits - 1) }
}

pub proof fn count_is_a_power(bits: Int) {
  require bits >= 0
  claim pattern_count(bits) == 2.power(bits)

  if bits > 0 { count_is_a_power(bits - 1) }
}

// No pattern comes twice, and no higher sum comes before a lower.
pub proof fn turns_are_in_order(earlier: Int, later: Int, bits: Int) {
  require 0 <= earlier < later < pattern_count(bits), bits >= 0
  claim comes_before(pattern(earlier, bits), pattern(later, bits))
  claim pattern(earlier, bits) != pattern(later, bits)

  pattern_has_turn(earlier, bits)
  compare_turns(pattern(earlier, bits), pattern(later, bits), bits)
}

// No pattern is skipped.
pub proof fn has_a_turn(ranks: [Int], bits: Int) {
  require is_set(ranks, 1, bits), bits >= 0
  claim 0 <= turn_of(ranks, bits) < pattern_count(bits)
  claim pattern(turn_of(ranks, bits), bits) == ranks

  turn_bounds(ranks, bits)
  pattern_has_turn(turn_of(ranks, bits), bits)
  compare_turns(pattern(turn_of(ranks, bits), bits), ranks, bits)
}

pub spec fn pattern(turn: Int, bits: Int) -> List<Int> {
  opaque

  claim is_set(result, 1, bits)

  sum = sum_at(turn, greatest(bits, bits), bits)
  place = turn - first_turn(sum, bits)
  count = count_at(place, sum, bits, bits)
  set_of_size(place - fewer(sum, count, 1, bits), sum, count, 1, bits)
}

// How many patterns come before this one.
pub spec fn turn_of(ranks: [Int], bits: Int) -> Int {
  sum = ranks.sum()
  first_turn(sum, bits) + fewer(sum, ranks.size + 1, 1, bits) - 1 - followers(ranks, bits)
}

// How many patterns have a lower sum.
pub spec fn first_turn(sum: Int, bits: Int) -> Int { sets_below(sum, 1, bits) }
