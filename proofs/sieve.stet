// Why pairing the low sets with the high ones goes through each pattern of a sum once.

part of sieve

spec fn Sieve.is_ready(self, columns: [u32]) -> Bool {
  @stage < splits.size
    and @low.is_for(columns)
    and @high.is_for(columns)
    and @low.floor == 0
    and @low.ceiling == min(splits[@stage], @bits)
    and @high.floor == splits[@stage]
    and @high.ceiling == @bits
}

// There's a group for each way to split this sum.
spec fn Sieve.has_reached(self, sum: Int, columns: [u32]) -> Bool {
  @is_ready(columns)
    and @bits <= columns.size
    and 0 <= sum <= halves.max_sifted_sum
    and sum < @high.sums
    and min(sum, order.least(@low.ceiling, 1)) < @low.sums
}

pub proof fn later_columns_are_unused(sieve: Sieve, before: [u32], after: [u32], top: Int) {
  require sieve.is_for(before, top), effects.agree_up_to(before, after, top)
  claim sieve.is_for(after, top)

  if sieve.stage < splits.size {
    halves.later_columns_are_unused(sieve.low, before, after, top)
    halves.later_columns_are_unused(sieve.high, before, after, top)
  }
}

// The patterns of `sum` whose ranks from `low` to `ceiling` add up to less than `limit`, and whose
// other ranks are above `split`.
spec fn pairs(limit: Int, sum: Int, low: Int, ceiling: Int, split: Int, bits: Int) -> Int {
  if limit <= 0 { return 0 }
  pairs(limit - 1, sum, low, ceiling, split, bits)
    + sets(limit - 1, low, ceiling) * sets(sum - limit + 1, split + 1, bits)
}

proof fn product_is_small(a: Int, b: Int) {
  require 0 <= a < 1 << 16, 0 <= b < 1 << 16
  claim 0 <= a * b < 1 << 32
}

proof fn pairs_split(limit: Int, sum: Int, low: Int, ceiling: Int, split: Int, bits: Int) {
  require low >= 1
  claim pairs(limit, sum, low, ceiling, split, bits)
    == if low > ceiling {
      if limit > 0 { sets(sum, split + 1, bits) } else { 0 }
    } else {
      pairs(limit - low, sum - low, low + 1, ceiling, split, bits)
        + pairs(limit, sum, low + 1, ceiling, split, bits)
    }

  if limit > 0 { pairs_split(limit - 1, sum, low, ceiling, split, bits) }
}

proof fn pairs_are_all(limit: Int, sum: Int, low: Int, ceiling: Int, split: Int, bits: Int) {
  require 1 <= low <= ceiling + 1, ceiling == min(split, bits)
  require limit > min(sum, order.least(ceiling - low + 1, low))
  decreases ceiling + 1 - low
  claim pairs(limit, sum, low, ceiling, split, bits) == sets(sum, low, bits)

  pairs_split(limit, sum, low, ceiling, split, bits)
  if low <= ceiling {
    pairs_are_all(limit - low, sum - low, low + 1, ceiling, split, bits)
    pairs_are_all(limit, sum, low + 1, ceiling, split, bits)
  }
}

// The pattern that's made of the low set at `low` and the high set at `high`.
spec fn Sieve.joined(self, low_sum: Int, low: Int, sum: Int, high: Int) -> List<Int> {
  opaque

  @low.ranks_at(low_sum, low) + @high.ranks_at(sum - low_sum, high)
}

spec fn Sieve.has_low_set(self, low_sum: Int, low: Int, sum: Int) -> Bool {
  0 <= low_sum <= sum
    and low_sum < @low.sums
    and @low.start_of(low_sum) <= low < @low.start_of(low_sum + 1)
}

proof fn joined_pattern(
  sieve: Sieve,
  low_sum: Int,
  low: Int,
  sum: Int,
  high: Int,
  syndrome: u32,
  columns: [u32],
) {
  require sieve.has_reached(sum, columns), sieve.has_low_set(low_sum, low, sum)
  require sieve.high.start_of(sum - low_sum) <= high < sieve.high.start_of(sum - low_sum + 1)

  spec ranks = sieve.joined(low_sum, low, sum, high)
  spec lows = sieve.low.ranks_at(low_sum, low)
  spec highs = sieve.high.ranks_at(sum - low_sum, high)
  claim ranks == lows + highs
    and is_set(ranks, 1, sieve.bits)
    and ranks.sum() == sum
    and ranks.size <= 15
  claim sieve.low.hashes.get(low) is some(a)
    and sieve.high.hashes.get(high) is some(b)
    and (b == a ^ u16.wrap(syndrome) or effect(ranks, columns) != syndrome)

  halves.set_of_index(sieve.low, low_sum, low, columns)
  halves.set_of_index(sieve.high, sum - low_sum, high, columns)
  effects.effect_of_both(lows, highs, columns)
  patterns.has_few_parts(ranks, sieve.bits)
}

spec fn is_sound(sifted: Sifted, sum: Int, bits: Int) -> Bool {
  match sifted {
    :all_miss(count) => count == sets(sum, 1, bits)
    :only(ranks) => is_set(ranks.all(), 1, bits) and ranks.all().sum() == sum
    :undecided => true
  }
}

// A verdict only ever gives up something that it ruled out.
spec fn follows(after: Sifted, before: Sifted) -> Bool {
  before is :all_miss(_) or after is :undecided or identical(after, before)
}

// The verdict doesn't wrongly rule this pattern out.
spec fn covers(sifted: Sifted, ranks: [Int], syndrome: u32, columns: [u32]) -> Bool {
  effect(ranks, columns) != syndrome
    or sifted is :undecided
    or (sifted is :only(only) and only.all() == ranks)
}

spec fn Sieve.covers_row(
  self,
  sifted: Sifted,
  low_sum: Int,
  low: Int,
  sum: Int,
  end: Int,
  syndrome: u32,
  columns: [u32],
) -> Bool {
  every high in @high.start_of(sum - low_sum)..end {
    covers(sifted, @joined(low_sum, low, sum, high), syndrome, columns)
  }
}

spec fn Sieve.covers_groups(
  self,
  sifted: Sifted,
  low_sum: Int,
  sum: Int,
  syndrome: u32,
  columns: [u32],
) -> Bool {
  every low in @low.start_of(low_sum)..@low.start_of(low_sum + 1) {
    @covers_row(sifted, low_sum, low, sum, @high.start_of(sum - low_sum + 1), syndrome, columns)
  }
}

proof fn still_covers(
  sieve: Sieve,
  before: Sifted,
  after: Sifted,
  low_sum: Int,
  sum: Int,
  syndrome: u32,
  columns: [u32],
) {
  require sieve.covers_groups(before, low_sum, sum, syndrome, columns), follows(after, before)
  claim sieve.covers_groups(after, low_sum, sum, syndrome, columns)
}

spec fn Scan.has_alarm(self, low_sum: Int) -> Bool {
  any at in 0..@alarm_count { @alarms[at] == low_sum }
}

// Each low sum below `count` has raised an alarm, or has no pattern that cancels the syndrome.
spec fn Sieve.has_scanned(
  self,
  scan: Scan,
  count: Int,
  sum: Int,
  syndrome: u32,
  columns: [u32],
) -> Bool {
  (every at in 0..scan.alarm_count { scan.alarms[at] < count }) and every low_sum in 0..count {
    scan.has_alarm(low_sum) or @covers_groups(:all_miss(0), low_sum, sum, syndrome, columns)
  }
}

spec fn none_match(lows: [u16], highs: [u16], count: Int, wanted: u16) -> Bool {
  every low in 0..min(count, lows.size) {
    every high in 0..highs.size - lanes { highs[high] != lows[low] ^ wanted }
  }
}

proof fn no_alarm(sieve: Sieve, low_sum: Int, sum: Int, syndrome: u32, columns: [u32]) {
  spec (low_start, low_end) = (sieve.low.start_of(low_sum), sieve.low.start_of(low_sum + 1))
  spec (start, end) = (sieve.high.start_of(sum - low_sum), sieve.high.start_of(sum - low_sum + 1))

  require sieve.has_reached(sum, columns), 0 <= low_sum <= sum, low_sum < sieve.low.sums
  require 0 <= low_start <= low_end <= sieve.low.hashes.size,
    0 <= start <= end <= sieve.high.hashes.size - lanes

  spec lows = sieve.low.hashes[low_start..low_end]
  spec highs = sieve.high.hashes[start..end + lanes]

  require none_match(lows, highs, lows.size, u16.wrap(syndrome))

  claim sieve.covers_groups(:all_miss(0), low_sum, sum, syndrome, columns)

  prove every low in low_start..low_end {
    every high in start..end {
      effect(sieve.joined(low_sum, low, sum, high), columns) != syndrome
    }
  } by {
    joined_pattern(sieve, low_sum, low, sum, high, syndrome, columns)
  }
}

// How many of the ranks are `split` or less.
spec fn low_count(ranks: [Int], split: Int) -> Int {
  claim 0 <= result <= ranks.size
  claim every at in 0..result { ranks[at] <= split }
  claim result == ranks.size or ranks[result] > split

  ranks.find_where(rank => rank > split) else ranks.size
}

proof fn covers_pattern(sieve: Sieve, sifted: Sifted, ranks: [Int], syndrome: u32, columns: [u32]) {
  spec sum = ranks.sum()

  require sieve.has_reached(sum, columns), is_set(ranks, 1, sieve.bits)
  require every low_sum in 0..min(sum + 1, sieve.low.sums) {
    sieve.covers_groups(sifted, low_sum, sum, syndrome, columns)
  }

  claim covers(sifted, ranks, syndrome, columns)

  ceiling = Int(sieve.low.ceiling)
  lows = ranks[..low_count(ranks, sieve.high.floor)]
  highs = ranks[lows.size..]
  prove ranks == lows + highs
  order.set_bounds(lows, 1, ceiling)
  order.set_bounds(highs, sieve.high.floor + 1, sieve.bits)
  order.greatest_grows(lows.size, ceiling, ceiling)
  halves.index_of_set(sieve.low, lows)
  halves.index_of_set(sieve.high, highs)
  (low, high) = (sieve.low.index_of(lows), sieve.high.index_of(highs))
  prove sieve.joined(lows.sum(), low, sum, high) == ranks
}

proof fn covers_the_sum(sieve: Sieve, sifted: Sifted, sum: Int, syndrome: u32, columns: [u32]) {
  spec bits = sieve.bits

  require sieve.has_reached(sum, columns), is_sound(sifted, sum, bits)
  require every low_sum in 0..min(sum + 1, sieve.low.sums) {
    sieve.covers_groups(sifted, low_sum, sum, syndrome, columns)
  }

  claim if sifted is :all_miss(_) {
    patterns.all_miss(first_turn(sum, bits), first_turn(sum + 1, bits), bits, syndrome, columns)
  }

  claim if sifted is :only(ranks) {
    patterns.all_miss(
      first_turn(sum, bits),
      order.turn_of(ranks.all(), bits),
      bits,
      syndrome,
      columns,
    )
  }

  prove every turn in first_turn(sum, bits)..first_turn(sum + 1, bits) {
    covers(sifted, order.pattern(turn, bits), syndrome, columns)
      and order.turn_of(order.pattern(turn, bits), bits) == turn
  } by {
    order.sum_of_turn(turn, sum, bits)
    covers_pattern(sieve, sifted, order.pattern(turn, bits), syndrome, columns)
  }

  if sifted is :only(ranks) { order.turn_bounds(ranks.all(), bits) }
}
