// Counts the sets of ranks from `low` to `top`. Each count splits them by whether they have `low`.

part of order

// The least sum of `count` distinct ranks that are `low` or more.
pub spec fn least(count: Int, low: Int) -> Int {
  if count <= 0 { 0 } else { low + least(count - 1, low + 1) }
}

// The greatest sum of `count` distinct ranks that are `top` or less.
pub spec fn greatest(count: Int, top: Int) -> Int {
  if count <= 0 { 0 } else { top - count + 1 + greatest(count - 1, top) }
}

pub proof fn least_formula(count: Int, low: Int) {
  require count >= 0
  claim 2 * least(count, low) == 2 * count * low + count * (count - 1)

  if count > 0 { least_formula(count - 1, low + 1) }
}

pub proof fn greatest_formula(count: Int, top: Int) {
  require count >= 0
  claim 2 * greatest(count, top) == 2 * count * top - count * (count - 1)

  if count > 0 { greatest_formula(count - 1, top) }
}

pub proof fn least_rises(count: Int, low: Int) {
  require count >= 0
  claim least(count, low + 1) == least(count, low) + count
  claim if low >= 1 { least(count, low) >= count }

  if count > 0 { least_rises(count - 1, low + 1) }
}

// The least and greatest sums only meet when a set has to have every rank.
pub proof fn least_and_greatest(count: Int, low: Int, top: Int) {
  require count >= 0
  claim if low + count - 1 <= top { least(count, low) <= greatest(count, top) }
  claim if low + count - 1 >= top { least(count, low) >= greatest(count, top) }
  claim if low + count - 1 > top and count > 0 { least(count, low) > greatest(count, top) }

  if count > 0 { least_and_greatest(count - 1, low + 1, top) }
}

pub proof fn greatest_grows(count: Int, more: Int, top: Int) {
  require 0 <= count <= more <= top
  decreases more - count
  claim greatest(count, top) + more - count <= greatest(more, top)

  if count < more { greatest_grows(count, more - 1, top) }
}

// The sets with this sum and exactly `count` ranks.
pub spec fn ways(sum: Int, count: Int, low: Int, top: Int) -> Int {
  decreases top + 1 - low
  claim result >= 0

  if count <= 0 or low > top { return Int(count == 0 and sum == 0) }
  ways(sum - low, count - 1, low + 1, top) + ways(sum, count, low + 1, top)
}

pub proof fn no_ways(sum: Int, count: Int, low: Int, top: Int) {
  require count >= 0
  require sum < least(count, low) or sum > greatest(count, top) or count > max(top - low + 1, 0)
  decreases top + 1 - low
  claim ways(sum, count, low, top) == 0

  if count > 0 and low <= top {
    no_ways(sum - low, count - 1, low + 1, top)
    no_ways(sum, count, low + 1, top)
  }
}

pub proof fn ways_fall(sum: Int, count: Int, low: Int, higher: Int, top: Int) {
  require low <= higher
  decreases higher - low
  claim ways(sum, count, low, top) >= ways(sum, count, higher, top)

  if low < higher { ways_fall(sum, count, low + 1, higher, top) }
}

// The sets with this sum and fewer than `count` ranks.
pub spec fn fewer(sum: Int, count: Int, low: Int, top: Int) -> Int {
  claim result >= 0

  if count <= 0 {
    0
  } else {
    fewer(sum, count - 1, low, top) + ways(sum, count - 1, low, top)
  }
}

proof fn fewer_splits(sum: Int, count: Int, low: Int, top: Int) {
  claim fewer(sum, count, low, top)
    == if low > top {
      Int(count > 0 and sum == 0)
    } else {
      fewer(sum - low, count - 1, low + 1, top) + fewer(sum, count, low + 1, top)
    }

  if count > 0 { fewer_splits(sum, count - 1, low, top) }
}

proof fn fewer_grows(sum: Int, count: Int, more: Int, top: Int) {
  require count <= more
  decreases more - count
  claim fewer(sum, count, 1, top) <= fewer(sum, more, 1, top)

  if count < more { fewer_grows(sum, count, more - 1, top) }
}

// The sets with this sum.
pub spec fn sets(sum: Int, low: Int, top: Int) -> Int {
  decreases top + 1 - low
  claim result >= 0
  claim if low >= 1 and sum <= 0 { result == Int(sum == 0) }

  if low > top { return Int(sum == 0) }
  sets(sum - low, low + 1, top) + sets(sum, low + 1, top)
}

pub proof fn fewer_are_all(sum: Int, count: Int, low: Int, top: Int) {
  require count >= 0, low >= 1, sum < least(count, low) or count > max(top - low + 1, 0)
  decreases top + 1 - low
  claim fewer(sum, count, low, top) == sets(sum, low, top)

  fewer_splits(sum, count, low, top)
  if count > 0 and low <= top {
    fewer_are_all(sum - low, count - 1, low + 1, top)
    fewer_are_all(sum, count, low + 1, top)
  }
}

// The sets with a sum below this.
spec fn sets_below(sum: Int, low: Int, top: Int) -> Int {
  claim result >= 0

  if sum <= 0 { 0 } else { sets_below(sum - 1, low, top) + sets(sum - 1, low, top) }
}

proof fn sets_below_splits(sum: Int, low: Int, top: Int) {
  require low >= 1
  claim sets_below(sum, low, top)
    == if low > top {
      Int(sum > 0)
    } else {
      sets_below(sum - low, low + 1, top) + sets_below(sum, low + 1, top)
    }

  if sum > 0 { sets_below_splits(sum - 1, low, top) }
}

pub proof fn first_turn_grows(sum: Int, higher: Int, bits: Int) {
  require sum <= higher
  decreases higher - sum
  claim first_turn(sum, bits) <= first_turn(higher, bits)

  if sum < higher { first_turn_grows(sum, higher - 1, bits) }
}

// Every set of the lowest `count` ranks has a sum of at most theirs.
proof fn many_sets_below(sum: Int, count: Int, low: Int, top: Int) {
  require low >= 1, 0 <= count <= max(top - low + 1, 0), sum > least(count, low)
  decreases top + 1 - low
  claim sets_below(sum, low, top) >= pattern_count(count)

  sets_below_splits(sum, low, top)
  if low <= top {
    if count > 0 { many_sets_below(sum - low, count - 1, low + 1, top) }
    many_sets_below(sum, max(count - 1, 0), low + 1, top)
  }
}

proof fn few_sets_below(sum: Int, low: Int, top: Int) {
  require low >= 1
  decreases top + 1 - low
  claim sets_below(sum, low, top) <= pattern_count(top - low + 1)

  sets_below_splits(sum, low, top)
  if low <= top {
    few_sets_below(sum - low, low + 1, top)
    few_sets_below(sum, low + 1, top)
  }
}

// The sums end with that of all the ranks.
pub proof fn last_sum(sum: Int, bits: Int) {
  require bits >= 0
  claim first_turn(sum, bits) <= pattern_count(bits)
  claim if sum > greatest(bits, bits) { first_turn(sum, bits) == pattern_count(bits) }

  few_sets_below(sum, 1, bits)
  if sum > greatest(bits, bits) { many_sets_below(sum, bits, 1, bits) }
}

// The 2^57 sets of the lowest 57 ranks all have sums of 1,653 or less.
pub proof fn sum_is_small(sum: Int, bits: Int) {
  require bits >= 0, sum <= greatest(bits, bits), first_turn(sum, bits) <= 1 << 56
  claim sum <= 1_653

  if bits < 57 {
    greatest_formula(bits, bits)
  } else if sum > 1_653 {
    many_sets_below(sum, 57, 1, bits)
  }
}
