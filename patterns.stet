// Lists the error patterns in the order that they're guessed.
//
// A pattern is a set of ranks, where the least trusted bit has rank 1. Those whose ranks add up to
// the same sum are that sum's partitions into distinct parts. Lower sums come first, then fewer
// parts, and then lower first parts, so the order begins:
//
//     {} {1} {2} {3} {1 2} {4} {1 3} {5} {1 4} {2 3} {6} {1 5} {2 4} {1 2 3}

part proofs/patterns

must not panic

import ./effects { effect }
import ./order { followers, greatest, is_set, least }

// No budget lasts as far as this sum, since over 2^56 patterns come before it.
pub const max_sum = 2_000

// A position in that order. The pattern is `parts[..count]`, in ascending order.
pub type Patterns {
  parts: List<Int>,
  count: Size = 0,
  pub readonly top_rank: Size = 0,
  pub readonly sum: Size = 0,
} where count <= top_rank <= parts.size
  claim is_set(@parts[..@count], 1, @top_rank) and @parts[..@count].sum() == @sum <= max_sum

// How many patterns come before this one.
pub spec fn Patterns.turn(self) -> Int { order.turn_of(@ranks(), @top_rank) }

pub proof fn is_on_its_turn(patterns: Patterns) {
  spec bits = patterns.top_rank
  claim patterns.ranks() == order.pattern(patterns.turn(), bits)
  claim patterns.ranks().sum() == patterns.sum
    and every rank in patterns.ranks() { rank <= patterns.sum }
  claim order.first_turn(patterns.sum, bits) <= patterns.turn()
  claim patterns.turn() < order.first_turn(patterns.sum + 1, bits) <= order.pattern_count(bits)

  order.has_a_turn(patterns.ranks(), bits)
  order.turn_bounds(patterns.ranks(), bits)
}

// Each sum has a pattern, up to that of all the ranks.
pub proof fn sum_has_a_turn(sum: Int, bits: Int) {
  require bits >= 0, 0 <= sum <= greatest(bits, bits)
  claim order.first_turn(sum, bits) < order.pattern_count(bits)

  first_set_is_first(greatest(bits, bits), bits, 1, bits)
  order.turn_bounds(first_set(greatest(bits, bits), bits, 1, bits), bits)
}

pub fn Patterns.max_bits(self) -> Size { @parts.size }

// This allocates all the room that a message of up to `max_bits` bits can need.
pub fn Patterns.new(max_bits: Size) -> Patterns {
  claim result.max_bits() == max_bits

  Patterns { parts: List.filled(max_bits, 0) }
}

// Goes back to the empty pattern, for a message of this many bits.
pub fn Patterns.restart(edit self, bits: Size) {
  require bits <= @parts.size
  claim @top_rank == bits and @sum == 0 and @turn() == 0

  @count = 0
  @sum = 0
  @top_rank = bits
}

// Each sum has some pattern, up to that of all the ranks.
pub fn Patterns.has_sum(self, sum: Size) -> Bool {
  claim result == (sum <= greatest(@top_rank, @top_rank))

  proof order.greatest_formula(@top_rank, @top_rank)
  2 * i128(sum) <= i128(@top_rank) * i128(@top_rank + 1)
}

// Goes to the first pattern with this sum.
internal fn Patterns.start_sum(edit self, sum: Size) {
  proved require @has_sum(sum) and sum <= max_sum
  claim @sum == sum and @turn() == order.first_turn(sum, @top_rank)

  // No part is above the top rank, so a large sum can't be made of just a few.
  @sum = sum
  @count = 0
  while @count < @top_rank and greatest_sum(@count, @top_rank) < sum {
    invariant @count <= sum and least(@count, 1) <= sum
    invariant order.fewer(sum, @count, 1, @top_rank) == 0

    proof needs_more_parts(sum, @count, @top_rank)
    @count += 1
  }

  spread(edit @parts[..@count], sum, 1, @top_rank)
}

// Goes from the first pattern of a sum straight to another of that sum, and returns how many it
// passed. It stays where it is if they can't be counted from the table, which knows no top rank.
internal fn Patterns.jump_to(edit self, ranks: [Int]) -> Size {
  proved require @turn() == order.first_turn(@sum, @top_rank)
  proved require is_set(ranks, 1, @top_rank) and ranks.sum() == @sum
  claim @turn() == (old self).turn() + result <= order.turn_of(ranks, @top_rank)
  claim result < 1 << 40

  proof order.turn_bounds(ranks, @top_rank)
  if @sum > min(@top_rank, max_counted_sum) { return 0 }

  proof has_few_parts(ranks, @top_rank)
  var passed = 0, left = Int(@sum), low = 1
  for count in 0..ranks.size {
    invariant passed == order.fewer(@sum, count, 1, @top_rank) and passed <= count << 32

    proof is_counted(@sum, count, 1, @top_rank)
    passed += count_partitions(@sum, count, 1)
  }

  for at, rank in ranks {
    invariant @parts[..at] == ranks[..at]
    invariant left == ranks[at..].sum() and left <= @sum and is_set(ranks[at..], low, @top_rank)
    invariant 1 <= low <= @sum + 1 and 0 <= passed <= (16 + at) << 32
    invariant passed
        + order.ways(left, ranks.size - at, low, @top_rank)
        - followers(ranks[at..], @top_rank)
      == order.fewer(@sum, ranks.size + 1, 1, @top_rank) - followers(ranks, @top_rank)

    // These have the same parts up to here, and then a lower one.
    count = ranks.size - at
    proof passes_lower_parts(ranks[at..], low, @top_rank)
    prove ranks[at..][1..] == ranks[at + 1..]
    passed += count_partitions(left, count, low) - count_partitions(left, count, rank)
    @parts[at] = rank
    left -= rank
    low = rank + 1
  }

  @count = ranks.size
  prove @parts[..@count] == ranks
  passed
}

pub fn Patterns.ranks(self) -> [Int] { @parts[..@count] }

// The last pattern flips every bit.
pub fn Patterns.is_last(self) -> Bool {
  claim result == (@ranks().size == @top_rank)
  claim result == (@turn() + 1 == order.pattern_count(@top_rank))

  proof is_last_turn(@ranks(), @top_rank)
  @count == @top_rank
}

// Moves to the next pattern.
internal fn Patterns.advance(edit self) {
  proved require not @is_last() and @sum < max_sum
  claim @turn() == (old self).turn() + 1 and old @sum <= @sum <= old @sum + 1
  claim never allocates

  spec ranks = @ranks()
  proof order.set_bounds(ranks, 1, @top_rank)

  // Raise the last part that can go up by one, and share what's left among those after it.
  var tail_sum = 0
  for at in reverse 0..@count {
    invariant tail_sum == ranks[at..].sum() and followers(ranks[at..], @top_rank) == 0

    proof tries_raising(ranks, at, @top_rank)
    tail_sum += @parts[at]
    raised = @parts[at] + 1
    if least_sum(@count - at, raised) <= tail_sum {
      spread(edit @parts[at..@count], tail_sum, raised, @top_rank)
      prove @parts[..@count] == ranks[..at] + @parts[at..@count]
      proof new_tail(ranks, at, @parts[at..@count], @top_rank)
      return
    }
  }

  proof order.greatest_grows(@count, @count + 1, @top_rank)
  if least_sum(@count + 1, 1) <= @sum {
    @count += 1
    spread(edit @parts[..@count], @sum, 1, @top_rank)
  } else {
    proof order.fewer_are_all(@sum, @count + 1, 1, @top_rank)
    @start_sum(@sum + 1)
  }
}

// Returns what's left of the syndrome once this pattern's bits are flipped. `columns` has each
// rank's effect on it, from rank 1 upward.
internal fn Patterns.syndrome_after(self, syndrome: u32, columns: [u32]) -> u32 {
  proved require @top_rank <= columns.size
  claim result == syndrome ^ effect(@ranks(), columns)

  with_flips(syndrome, @ranks(), columns)
}

// Advances past up to `limit` patterns that don't cancel the syndrome, and returns how many.
//
// This is the hot loop of a long search. It only moves the last three parts, which stay in
// registers, so it also stops where `advance` would have to change an earlier one.
internal fn Patterns.skip_misses(edit self, syndrome: u32, columns: [u32], limit: Size) -> Size {
  proved require @top_rank <= columns.size
  spec start = (old self).turn()
  claim result <= limit
  claim @turn() == start + result
  claim all_miss(start, start + result, @top_rank, syndrome, columns)

  if @count < 3 { return 0 }
  at = @count - 3
  spec head = @parts[..at]
  wanted = with_flips(syndrome, @parts[..at], columns)
  var low = @parts[at], middle = @parts[at + 1], high = @parts[at + 2], skipped = 0
  while skipped < limit and (columns[low - 1] ^ columns[middle - 1] ^ columns[high - 1]) != wanted {
    invariant 0 <= skipped <= limit and 1 <= low < middle < high <= min(@top_rank, max_sum)
    invariant is_at(head + [low, middle, high], start + skipped, @sum, @top_rank)

    // Only misses have been passed.
    invariant all_miss(start, start + skipped, @top_rank, syndrome, columns)

    proof three_miss(head, low, middle, high, @top_rank, syndrome, columns)
    if middle + 2 < high {
      proof moves_last_two(head, low, middle, high, @top_rank)
      middle += 1
      high -= 1
    } else {
      rest = middle + high - 1
      if rest < least_sum(2, low + 2) { break }
      proof moves_last_three(head, low, middle, high, @top_rank)
      low += 1
      middle = max(low + 1, rest - @top_rank)
      high = rest - middle
    }

    skipped += 1
  }

  @parts[at] = low
  @parts[at + 1] = middle
  @parts[at + 2] = high
  skipped
}

// None of the patterns with these turns cancels the syndrome.
pub spec fn all_miss(from: Int, to: Int, bits: Int, syndrome: u32, columns: [u32]) -> Bool {
  every turn in from..to { effect(order.pattern(turn, bits), columns) != syndrome }
}

internal fn with_flips(syndrome: u32, ranks: [Int], columns: [u32]) -> u32 {
  proved require every rank in ranks { 1 <= rank <= columns.size }
  claim result == syndrome ^ effect(ranks, columns)

  var left = syndrome
  for at, rank in ranks {
    prove effect(ranks[..at + 1], columns) == effect(ranks[..at], columns) ^ columns[rank - 1]
    left ^= columns[rank - 1]
  }

  left
}

// Writes the first partition of `sum` whose parts are all from `low` to `high`. Each part is as low
// as it can be without leaving more than the later ones can hold.
fn spread(edit parts: [Int], sum: Int, low: Int, high: Int) {
  proved require fits(sum, parts.size, low, high) and sum <= max_sum and high <= 1 << 48
  claim is_set(parts, low, high) and parts.sum() == sum
  claim followers(parts, high) == order.ways(sum, parts.size, low, high) - 1

  proof first_set_is_first(sum, parts.size, low, high)
  var left = sum, floor = low
  for at in 0..parts.size {
    invariant fits(left, parts.size - at, floor, high) and left <= sum
    invariant parts[..at] + first_set(left, parts.size - at, floor, high)
      == first_set(sum, parts.size, low, high)

    proof rest_fits(left, parts.size - at, floor, high)
    part = max(floor, left - greatest_sum(parts.size - at - 1, high))
    parts[at] = part
    left -= part
    floor = part + 1
  }
}

const max_counted_sum = 127
const max_counted_parts = 15  // Sixteen distinct parts add up to more than that.

// `rows[count][extra]` is the number of partitions of `extra` into at most `count` parts.
type Shares { rows: [[u32; max_counted_sum + 1]; max_counted_parts + 1] }
  // With ranges here in place of types, Stet would try to work out `shares`, which is far too slow.
  claim every count: Size {
    every extra: Size {
      if count <= max_counted_parts and extra <= max_counted_sum {
        @rows[count][extra] == shares(count, extra)
      }
    }
  }

const counted: Shares = count_shares()

inline fn count_shares() -> Shares {
  var rows = [[u32(0); max_counted_sum + 1]; max_counted_parts + 1]
  rows[0][0] = 1
  for count in 1..max_counted_parts + 1 {
    var row = rows[count - 1]
    for extra in count..max_counted_sum + 1 {
      invariant every at in 0..=max_counted_sum {
        row[at] == shares(if at < extra { count } else { count - 1 }, at)
      }

      row[extra] += row[extra - count]
    }

    rows[count] = row
  }

  Shares { rows }
}

// How many partitions of `sum` have `count` distinct parts that are `low` or more. Each is the
// least such parts, with what's left over shared out among the highest of them.
fn count_partitions(sum: Int, count: Int, low: Int) -> Int {
  require 0 <= sum <= max_counted_sum, 0 <= count <= max_counted_parts, 1 <= low <= max_sum
  claim result == shares(count, sum - least(count, low)) and result < 1 << 32

  extra = sum - least_sum(count, low)
  if extra < 0 { 0 } else { counted.rows[count][extra] }
}

// The least sum of `count` distinct parts that are `low` or more.
fn least_sum(count: Int, low: Int) -> Int {
  proved require 0 <= count <= max_sum + 1, 0 <= low <= max_sum + 2
  claim result == least(count, low)

  proof order.least_formula(count, low)
  count * low + count * (count - 1) / 2
}

// The greatest sum of `count` distinct parts that are `high` or less.
fn greatest_sum(count: Int, high: Int) -> Int {
  proved require 0 <= count <= max_sum, 0 <= high <= 1 << 48
  claim result == greatest(count, high)

  proof order.greatest_formula(count, high)
  count * high - count * (count - 1) / 2
}
