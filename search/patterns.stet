// Lists the error patterns in the order that they're guessed.
//
// A pattern is a set of ranks, where the least trusted bit has rank 1. Those whose ranks add up to
// the same sum are that sum's partitions into distinct parts. Lower sums come first, then fewer
// parts, and then lower first parts, so the order begins:
//
//     {} {1} {2} {3} {1 2} {4} {1 3} {5} {1 4} {2 3} {6} {1 5} {2 4} {1 2 3}

// A position in that order. The pattern is `parts[..count]`, in ascending order.
pub type Patterns {
  parts: List<Int>,
  count: Size = 0,
  top_rank: Size = 0,
  pub readonly sum: Size = 0,
} where count <= top_rank <= parts.size

// This allocates all the room that a message of up to `max_bits` bits can need.
pub fn Patterns.new(max_bits: Size) -> Patterns { Patterns { parts: List.filled(max_bits, 0) } }

// Goes back to the empty pattern, for a message of this many bits.
pub fn Patterns.restart(edit self, bits: Size) {
  require bits <= @parts.size

  @count = 0
  @sum = 0
  @top_rank = bits
}

// Each sum has some pattern, up to that of all the ranks.
pub fn Patterns.has_sum(self, sum: Size) -> Bool {
  2 * i128(sum) <= i128(@top_rank) * i128(@top_rank + 1)
}

// Goes to the first pattern with this sum.
pub fn Patterns.start_sum(edit self, sum: Size) {
  require @has_sum(sum)

  // No part is above the top rank, so a large sum can't be made of just a few.
  @sum = sum
  @count = 0
  while @count < @top_rank and greatest_sum(@count, @top_rank) < sum { @count += 1 }
  spread(edit @parts[..@count], sum, 1, @top_rank)
}

// Goes from the first pattern of a sum straight to another of that sum, and returns how many it
// passed. It stays where it is if they can't be counted from the table, which knows no top rank.
pub fn Patterns.jump_to(edit self, ranks: [Int]) -> Size {
  if @sum > min(@top_rank, max_counted_sum) { return 0 }

  var passed = 0, left = @sum, low = 1
  for count in 1..ranks.size { passed += count_partitions(@sum, count, 1) }
  for at, rank in ranks {
    // These have the same parts up to here, and then a lower one.
    count = ranks.size - at
    passed += count_partitions(left, count, low) - count_partitions(left, count, rank)
    @parts[at] = rank
    left -= rank
    low = rank + 1
  }

  @count = ranks.size
  passed
}

pub fn Patterns.ranks(self) -> [Int] { @parts[..@count] }

// The last pattern flips every bit.
pub fn Patterns.is_last(self) -> Bool { @count == @top_rank }

// Moves to the next pattern.
pub fn Patterns.advance(edit self) {
  require not @is_last()
  claim never allocates
  tested claim if (old self).is_valid() {
    @is_valid() and comes_before((old self).ranks(), @ranks()) and @sum <= old @sum + 1
  }

  // Raise the last part that can go up by one, and share what's left among those after it.
  var tail_sum = 0
  for at in reverse 0..@count {
    tail_sum += @parts[at]
    raised = @parts[at] + 1
    if least_sum(@count - at, raised) <= tail_sum {
      spread(edit @parts[at..@count], tail_sum, raised, @top_rank)
      return
    }
  }

  if least_sum(@count + 1, 1) <= @sum {
    @count += 1
    spread(edit @parts[..@count], @sum, 1, @top_rank)
  } else {
    @start_sum(@sum + 1)
  }
}

// Returns what's left of the syndrome once this pattern's bits are flipped. `columns` has each
// rank's effect on it, from rank 1 upward.
pub fn Patterns.syndrome_after(self, syndrome: u32, columns: [u32]) -> u32 {
  with_flips(syndrome, @ranks(), columns)
}

// Advances past up to `limit` patterns that don't cancel the syndrome, and returns how many.
//
// This is the hot loop of a long search. It only moves the last three parts, which stay in
// registers, so it also stops where `advance` would have to change an earlier one.
pub fn Patterns.skip_misses(edit self, syndrome: u32, columns: [u32], limit: Size) -> Size {
  claim result <= limit

  if @count < 3 { return 0 }
  at = @count - 3
  wanted = with_flips(syndrome, @parts[..at], columns)
  var low = @parts[at], middle = @parts[at + 1], high = @parts[at + 2], skipped = 0
  while skipped < limit and (columns[low - 1] ^ columns[middle - 1] ^ columns[high - 1]) != wanted {
    if middle + 2 < high {
      middle += 1
      high -= 1
    } else {
      rest = middle + high - 1
      if rest < least_sum(2, low + 2) { break }
      low += 1
      middle = max(low + 1, rest - @top_rank)
      high = rest - middle
    }

    skipped += 1
  }

  @parts[at] = low
  @parts[at + 1] = middle
  @parts[at + 2] = high
  skipped
}

fn with_flips(syndrome: u32, ranks: [Int], columns: [u32]) -> u32 {
  var left = syndrome
  for rank in ranks { left ^= columns[rank - 1] }
  left
}

// Writes the first partition of `sum` whose parts are all from `low` to `high`. Each part is as low
// as it can be without leaving more than the later ones can hold.
fn spread(edit parts: [Int], sum: Int, low: Int, high: Int) {
  var left = sum, least = low
  for at in 0..parts.size {
    part = max(least, left - greatest_sum(parts.size - at - 1, high))
    parts[at] = part
    left -= part
    least = part + 1
  }
}

const max_counted_sum = 127
const max_counted_parts = 15  // Sixteen distinct parts add up to more than that.

// `ways[count][extra]` is the number of partitions of `extra` into at most `count` parts.
const ways: [[u32; max_counted_sum + 1]; max_counted_parts + 1] = count_ways()

fn count_ways() -> [[u32; max_counted_sum + 1]; max_counted_parts + 1] {
  var counted = [[u32(0); max_counted_sum + 1]; max_counted_parts + 1]
  counted[0][0] = 1
  for count in 1..=max_counted_parts {
    for extra in 0..=max_counted_sum {
      with_all = if extra >= count { counted[count][extra - count] } else { 0 }
      counted[count][extra] = counted[count - 1][extra] + with_all
    }
  }

  counted
}

// How many partitions of `sum` have `count` distinct parts that are `low` or more. Each is the
// least such parts, with what's left over shared out among the highest of them.
fn count_partitions(sum: Int, count: Int, low: Int) -> Int {
  extra = sum - least_sum(count, low)
  if extra < 0 { 0 } else { ways[count][extra] }
}

// The least sum of `count` distinct parts that are `low` or more.
fn least_sum(count: Int, low: Int) -> Int { count * low + count * (count - 1) / 2 }

// The greatest sum of `count` distinct parts that are `high` or less.
fn greatest_sum(count: Int, high: Int) -> Int { count * high - count * (count - 1) / 2 }

spec fn Patterns.is_valid(self) -> Bool {
  ranks = @parts[..@count]
  ranks.sum() == @sum
    and (every rank in ranks { 1 <= rank <= @top_rank })
    and every i in 1..ranks.size { ranks[i - 1] < ranks[i] }
}

spec fn comes_before(a: [Int], b: [Int]) -> Bool {
  if a.sum() != b.sum() { return a.sum() < b.sum() }
  if a.size != b.size { return a.size < b.size }
  any i in 0..a.size { a[..i] == b[..i] and a[i] < b[i] }
}
