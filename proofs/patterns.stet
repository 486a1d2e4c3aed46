// Why each way of moving through the patterns keeps count of the turns.

part of patterns

// Some `count` distinct parts from `low` to `top` have this sum.
spec fn fits(sum: Int, count: Int, low: Int, top: Int) -> Bool {
  count >= 0 and low >= 1 and least(count, low) <= sum <= greatest(count, top)
}

spec fn first_set(sum: Int, count: Int, low: Int, top: Int) -> List<Int> {
  if count <= 0 { return [] }
  part = max(low, sum - greatest(count - 1, top))
  [part] + first_set(sum - part, count - 1, part + 1, top)
}

proof fn rest_fits(sum: Int, count: Int, low: Int, top: Int) {
  require fits(sum, count, low, top), count > 0

  spec part = max(low, sum - greatest(count - 1, top))
  claim fits(sum - part, count - 1, part + 1, top)
  claim part <= top and part <= sum and count <= sum and greatest(count - 1, top) >= 0

  order.least_and_greatest(count, low, top)
}

// Below the first part, no set can reach the sum.
proof fn none_start_lower(sum: Int, count: Int, low: Int, part: Int, top: Int) {
  require count > 0, low <= part <= top, low == part or part <= sum - greatest(count - 1, top)
  decreases part - low
  claim order.ways(sum, count, low, top) == order.ways(sum, count, part, top)

  if low < part {
    order.no_ways(sum - low, count - 1, low + 1, top)
    none_start_lower(sum, count, low + 1, part, top)
  }
}

proof fn first_set_is_first(sum: Int, count: Int, low: Int, top: Int) {
  require fits(sum, count, low, top)
  decreases count

  spec ranks = first_set(sum, count, low, top)
  claim is_set(ranks, low, top) and ranks.sum() == sum and ranks.size == count
  claim followers(ranks, top) == order.ways(sum, count, low, top) - 1

  if count > 0 {
    part = max(low, sum - greatest(count - 1, top))
    first_set_is_first(sum - part, count - 1, part + 1, top)
    none_start_lower(sum, count, low, part, top)
  }
}

proof fn needs_more_parts(sum: Int, count: Int, top: Int) {
  require 0 <= count < top, greatest(count, top) < sum
  claim count < sum and least(count + 1, 1) <= sum and order.ways(sum, count, 1, top) == 0

  order.no_ways(sum, count, 1, top)
  order.least_and_greatest(count, 2, top)
}

proof fn tries_raising(ranks: [Int], at: Int, top: Int) {
  require is_set(ranks, 1, top), 0 <= at < ranks.size, followers(ranks[at + 1..], top) == 0

  spec tail = ranks[at..]
  claim tail.sum() == ranks[at] + ranks[at + 1..].sum()
  claim 1 <= ranks[at] <= tail.sum() <= min(ranks.sum(), greatest(tail.size, top))
  claim followers(tail, top) == order.ways(tail.sum(), tail.size, ranks[at] + 1, top)
  claim if least(tail.size, ranks[at] + 1) > tail.sum() { followers(tail, top) == 0 }

  order.set_bounds(tail, ranks[at], top)
  if least(tail.size, ranks[at] + 1) > tail.sum() {
    order.no_ways(tail.sum(), tail.size, ranks[at] + 1, top)
  }
}

proof fn same_head(head: [Int], a: [Int], b: [Int], top: Int) {
  require a.size == b.size, a.sum() == b.sum()
  claim followers(head + a, top) - followers(a, top) == followers(head + b, top) - followers(b, top)

  if head.size > 0 { same_head(head[1..], a, b, top) }
}

spec fn is_at(ranks: [Int], turn: Int, sum: Int, top: Int) -> Bool {
  is_set(ranks, 1, top) and ranks.sum() == sum and order.turn_of(ranks, top) == turn
}

// A pattern is followed by the one whose last parts come next among those of their own sum.
proof fn new_tail(ranks: [Int], at: Int, tail: [Int], top: Int) {
  require is_set(ranks, 1, top), 0 <= at < ranks.size, is_set(tail, ranks[at], top)
  require tail.size == ranks.size - at, tail.sum() == ranks[at..].sum()
  require followers(tail, top) == followers(ranks[at..], top) - 1
  claim is_at(ranks[..at] + tail, order.turn_of(ranks, top) + 1, ranks.sum(), top)

  same_head(ranks[..at], ranks[at..], tail, top)
}

proof fn has_every_rank(ranks: [Int], low: Int, top: Int) {
  require is_set(ranks, low, top), low >= 1, ranks.size >= top - low + 1
  claim followers(ranks, top) == 0 and ranks.sum() == greatest(ranks.size, top)

  if ranks.size > 0 {
    has_every_rank(ranks[1..], ranks[0] + 1, top)
    order.no_ways(ranks.sum(), ranks.size, ranks[0] + 1, top)
  }
}

proof fn is_last_turn(ranks: [Int], bits: Int) {
  require is_set(ranks, 1, bits), bits >= 0
  claim (ranks.size == bits) == (order.turn_of(ranks, bits) + 1 == order.pattern_count(bits))

  order.set_bounds(ranks, 1, bits)
  if ranks.size == bits {
    has_every_rank(ranks, 1, bits)
    order.fewer_are_all(ranks.sum(), bits + 1, 1, bits)
    order.last_sum(ranks.sum() + 1, bits)
  } else {
    first_set_is_first(greatest(bits, bits), bits, 1, bits)
    order.turn_bounds(first_set(greatest(bits, bits), bits, 1, bits), bits)
    order.turn_bounds(ranks, bits)
    order.greatest_grows(ranks.size, bits, bits)
    order.first_turn_grows(ranks.sum() + 1, greatest(bits, bits), bits)
  }
}

proof fn followers_of_three(low: Int, middle: Int, high: Int, top: Int) {
  claim followers([low, middle, high], top)
    == order.ways(low + middle + high, 3, low + 1, top)
      + order.ways(middle + high, 2, middle + 1, top)

  order.no_ways(high, 1, high + 1, top)
}

proof fn moves_last_two(head: [Int], low: Int, middle: Int, high: Int, top: Int) {
  spec ranks = head + [low, middle, high]

  require is_set(ranks, 1, top), 1 <= low < middle, middle + 2 < high <= top

  claim is_at(head + [low, middle + 1, high - 1], order.turn_of(ranks, top) + 1, ranks.sum(), top)

  followers_of_three(low, middle, high, top)
  first_set_is_first(high - 1, 1, middle + 2, top)
  new_tail(ranks, head.size, [low, middle + 1, high - 1], top)
}

proof fn moves_last_three(head: [Int], low: Int, middle: Int, high: Int, top: Int) {
  spec ranks = head + [low, middle, high]
  spec rest = middle + high - 1
  spec next = max(low + 2, rest - top)

  require is_set(ranks, 1, top), 1 <= low < middle < high <= top
  require middle + 2 >= high, rest >= least(2, low + 2)

  claim is_at(head + [low + 1, next, rest - next], order.turn_of(ranks, top) + 1, ranks.sum(), top)
  claim low + 1 < next < rest - next <= min(top, ranks.sum())

  followers_of_three(low, middle, high, top)
  order.least_formula(2, low + 2)
  order.greatest_formula(2, top)
  order.no_ways(middle + high, 2, middle + 1, top)
  prove first_set(rest, 2, low + 2, top) == [next, rest - next]
  first_set_is_first(low + middle + high, 3, low + 1, top)
  prove ranks[..head.size] == head and ranks[head.size..] == [low, middle, high]
  new_tail(ranks, head.size, [low + 1, next, rest - next], top)
}

proof fn three_miss(
  head: [Int],
  low: Int,
  middle: Int,
  high: Int,
  top: Int,
  syndrome: u32,
  columns: [u32],
) {
  spec ranks = head + [low, middle, high]

  require is_set(ranks, 1, top), 1 <= low < middle < high <= top <= columns.size
  require columns[low - 1] ^ columns[middle - 1] ^ columns[high - 1]
    != syndrome ^ effect(head, columns)

  claim effect(order.pattern(order.turn_of(ranks, top), top), columns) != syndrome

  order.has_a_turn(ranks, top)
  effects.effect_of_both(head, [low, middle, high], columns)
  effects.effect_of_one(low, columns)
  effects.xor_laws(effect(head, columns), effect([low, middle, high], columns), syndrome)
}

// The number of partitions of `extra` into at most `count` parts.
spec fn shares(count: Int, extra: Int) -> Int {
  decreases (max(count, 0), extra)
  claim result >= 0

  if extra < 0 { return 0 }
  if count <= 0 { Int(extra == 0) } else { shares(count - 1, extra) + shares(count, extra - count) }
}

// The top rank makes no difference to a sum that isn't above it.
proof fn is_counted(sum: Int, count: Int, low: Int, top: Int) {
  require sum <= top, count >= 0, low >= 1
  decreases top + 1 - low
  claim order.ways(sum, count, low, top) == shares(count, sum - least(count, low))

  if count > 0 {
    if low <= top {
      is_counted(sum - low, count - 1, low + 1, top)
      is_counted(sum, count, low + 1, top)
    }
  }
}

pub proof fn has_few_parts(ranks: [Int], top: Int) {
  require is_set(ranks, 1, top), ranks.sum() <= max_counted_sum
  claim ranks.size <= min(max_counted_parts, max(top, 0))

  order.set_bounds(ranks, 1, top)
  order.followers_bounds(ranks, 1, top)
  order.least_formula(ranks.size, 1)
  if ranks.sum() < least(ranks.size, 1) { order.no_ways(ranks.sum(), ranks.size, 1, top) }
}

proof fn passes_lower_parts(ranks: [Int], low: Int, top: Int) {
  require ranks.size > 0, low >= 1, is_set(ranks, low, top), ranks.sum() <= top

  spec sum = ranks.sum()
  spec lower = shares(ranks.size, sum - least(ranks.size, low))
    - shares(ranks.size, sum - least(ranks.size, ranks[0]))
  claim is_set(ranks[1..], ranks[0] + 1, top) and sum == ranks[0] + ranks[1..].sum()
  claim low <= ranks[0] <= sum and lower >= 0
  claim order.ways(sum, ranks.size, low, top) - followers(ranks, top)
    == lower
      + order.ways(sum - ranks[0], ranks.size - 1, ranks[0] + 1, top)
      - followers(ranks[1..], top)

  is_counted(sum, ranks.size, low, top)
  is_counted(sum, ranks.size, ranks[0], top)
}
