// Puts all the patterns of one sum through the parity checks, 32 at a time.
//
// A pattern is a set of low ranks together with a set of high ones, and it cancels the syndrome if
// their two effects do. So each low set is tried against the whole group of high sets that makes up
// the sum. That compares 16 bits, and the few patterns that match are then checked in full.

part proofs/sieve

must not panic

import masks
import ./effects { effect }
import ./halves { Half, Ranks, lanes }
import ./order { first_turn, is_set, sets }
import ./patterns

// The highest low rank. A small one makes for long groups, which are quickest to go through, so
// each of these is used until the high sets no longer fit.
const splits: [Size; 4] = [2, 7, 10, 12]
const last_split = 12
const low_sums = last_split * (last_split + 1) / 2 + 1

// With the last split, this lasts for about 9 million guesses.
const high_capacity = 32_768

// Which of a sum's patterns cancel the syndrome. It's `undecided` if several do, or if the sum is
// too large for the sieve.
pub type Sifted = all_miss(patterns: Size) | only(Ranks) | undecided

// No pattern is counted twice or left out, and none that cancels the syndrome is passed over.
pub spec fn is_verdict(sifted: Sifted, sum: Int, bits: Int, syndrome: u32, columns: [u32]) -> Bool {
  start = first_turn(sum, bits)
  match sifted {
    :all_miss(count) => start + count == first_turn(sum + 1, bits)
      and patterns.all_miss(start, start + count, bits, syndrome, columns)
    :only(ranks) => is_set(ranks.all(), 1, bits)
      and ranks.all().sum() == sum
      and patterns.all_miss(start, order.turn_of(ranks.all(), bits), bits, syndrome, columns)
    :undecided => true
  }
}

// `stage` is an index into `splits`, and is past the end once they've all been used.
pub type Sieve { low: Half, high: Half, pub readonly bits: Size = 0, pub readonly stage: Size = 0 }
  claim @low.max_sum() == low_sums - 1 and @high.max_sum() == halves.max_sifted_sum

// The groups that have been built are right for these columns, and none has a sum above `top`.
pub spec fn Sieve.is_for(self, columns: [u32], top: Int) -> Bool {
  @stage >= splits.size or @is_ready(columns) and @low.sums <= top + 1 and @high.sums <= top + 1
}

// A lower `capacity` gives the same verdicts, until it's `undecided` about every sum.
pub fn Sieve.new(capacity: u16 = high_capacity) -> Sieve {
  require capacity > 0

  Sieve { low: Half(1 << last_split, low_sums - 1), high: Half(capacity, halves.max_sifted_sum) }
}

// Starts on a new message of this many bits.
pub fn Sieve.restart(edit self, bits: Size) {
  claim @bits == bits and every columns: List<u32> { @is_for(columns, 0) }

  @bits = bits
  @start_stage(0)
}

// `columns` has each rank's effect on the syndrome, from rank 1 up to the sum or the last rank.
internal fn Sieve.sift(edit self, sum: Size, syndrome: u32, columns: [u32]) -> Sifted {
  proved require @is_for(columns, sum) and @bits <= columns.size
  claim @is_for(columns, sum)
  claim is_verdict(result, sum, @bits, syndrome, columns)

  scan = @scan(sum, syndrome, columns) else return :undecided
  var sifted = Sifted.all_miss(scan.patterns)
  for done, low_sum in scan.alarms[..scan.alarm_count] {
    invariant every at in 0..done {
      @covers_groups(sifted, scan.alarms[at], sum, syndrome, columns)
    }

    spec before = sifted
    @check_matches(low_sum, sum, syndrome, columns, edit sifted)
    if sifted is :undecided { return sifted }
    prove every at in 0..done {
      @covers_groups(sifted, scan.alarms[at], sum, syndrome, columns)
    } by {
      still_covers(self, before, sifted, scan.alarms[at], sum, syndrome, columns)
    }
  }

  prove every low_sum in 0..min(sum + 1, @low.sums) {
    @covers_groups(sifted, low_sum, sum, syndrome, columns)
  } by {
    if not scan.has_alarm(low_sum) {
      still_covers(self, :all_miss(0), sifted, low_sum, sum, syndrome, columns)
    }
  }

  proof covers_the_sum(self, sifted, sum, syndrome, columns)
  sifted
}

// How many patterns a sum has, and each low sum that raised an alarm.
type Scan { patterns: Size = 0, alarms: [u8; low_sums] = [0; low_sums], alarm_count: Size = 0 }
  where alarm_count <= low_sums

// Compares 16 bits of each pattern's syndrome, or returns none if the sum is too large.
simd fn Sieve.scan(edit self, sum: Size, syndrome: u32, columns: [u32]) -> Scan? {
  proved require @is_for(columns, sum) and @bits <= columns.size
  claim @is_for(columns, sum)
  claim if result is some(scan) {
    @has_reached(sum, columns)
      and scan.patterns == sets(sum, 1, @bits)
      and @has_scanned(scan, min(sum + 1, @low.sums), sum, syndrome, columns)
  }

  if not @reach(sum, columns) { return none }
  var scan = Scan {}
  for low_sum in 0..min(sum + 1, @low.sums) {
    invariant scan.patterns == pairs(low_sum, sum, 1, @low.ceiling, @high.floor, @bits)

    // A low sum that raised no alarm has no pattern that cancels the syndrome.
    invariant @has_scanned(scan, low_sum, sum, syndrome, columns)

    (low_start, low_end) = @low.group(low_sum)
    (start, end) = @high.group(sum - low_sum)
    proof product_is_small(low_end - low_start, end - start)
    scan.patterns += (low_end - low_start) * (end - start)
    lows = @low.hashes[low_start..low_end]
    if may_match(lows, @high.hashes[start..end + lanes], u16.wrap(syndrome)) {
      scan.alarms[scan.alarm_count] = u8(low_sum)
      scan.alarm_count += 1
    } else {
      proof no_alarm(self, low_sum, sum, syndrome, columns)
    }
  }

  proof pairs_are_all(min(sum + 1, @low.sums), sum, 1, @low.ceiling, @high.floor, @bits)
  scan
}

fn Sieve.start_stage(edit self, stage: Size) {
  claim @stage == stage and every columns: List<u32> { @is_for(columns, 0) }

  @stage = stage
  if splits.get(stage) is some(split) {
    @low.restart(0, min(split, @bits))
    @high.restart(split, @bits)
  }
}

// Builds the groups that this sum needs, or returns false if they don't fit.
inline fn Sieve.reach(edit self, sum: Size, columns: [u32]) -> Bool {
  proved require @is_for(columns, sum) and @bits <= columns.size
  claim @is_for(columns, sum)
  claim if result { @has_reached(sum, columns) }

  if sum > halves.max_sifted_sum { return false }
  for stage in @stage..splits.size {
    invariant @is_for(columns, sum)
      and (stage == @stage or @stage >= splits.size and stage >= splits.size)

    if grow_to(edit @high, sum, columns) {
      return grow_to(edit @low, min(sum, sum_up_to(splits[stage])), columns)
    }

    @start_stage(stage + 1)
  }

  false
}

inline fn grow_to(edit half: Half, sum: Size, columns: [u32]) -> Bool {
  proved require half.is_for(columns) and half.ceiling <= columns.size and sum <= half.max_sum()
  claim half.is_for(columns) and half.sums <= max(old half.sums, sum + 1)
  claim half.max_sum() == (old half).max_sum()
  claim if result { half.sums > sum }

  while half.sums <= sum {
    decreases sum + 1 - half.sums

    if not half.grow(columns) { return false }
  }

  true
}

// This is the hot loop of a long search. `highs` ends with a vector's worth of hashes that aren't
// in the group, and one of those may raise a false alarm.
inline fn may_match(lows: [u16], highs: [u16], wanted: u16) -> Bool {
  claim result or none_match(lows, highs, lows.size, wanted)

  var least = [u16.max_value(); lanes]
  for done, low in lows {
    needed = low ^ wanted
    var at: Size = 0
    while at + lanes < highs.size {
      invariant least.has(0)
        or none_match(lows, highs, done, wanted) and every index in 0..at { highs[index] != needed }

      for k in 0..lanes { least[k] = min(least[k], highs[at + k] ^ needed) }
      at += lanes
    }
  }

  zeros = masks.bitmask_x32(k => least[k] == 0)

  zeros != 0
}

// Finds the patterns of this sum, with these low ranks' sum, that cancel the whole syndrome, and
// notes them.
simd fn Sieve.check_matches(
  self,
  low_sum: Size,
  sum: Size,
  syndrome: u32,
  columns: [u32],
  edit sifted: Sifted,
) {
  require low_sum <= sum <= halves.max_sifted_sum
  proved require @has_reached(sum, columns) and low_sum < @low.sums and is_sound(sifted, sum, @bits)
  claim is_sound(sifted, sum, @bits) and follows(sifted, old sifted)
  claim sifted is :undecided or @covers_groups(sifted, low_sum, sum, syndrome, columns)

  (low_start, low_end) = @low.group(low_sum)
  for low in low_start..low_end {
    invariant every done in low_start..low {
      @covers_row(sifted, low_sum, done, sum, @high.start_of(sum - low_sum + 1), syndrome, columns)
    }

    @check_low_set(low_sum, low, sum, syndrome, columns, edit sifted)
    if sifted is :undecided { return }
  }
}

// Does that for one low set, whose hash is at `low`.
inline fn Sieve.check_low_set(
  self,
  low_sum: Size,
  low: Size,
  sum: Size,
  syndrome: u32,
  columns: [u32],
  edit sifted: Sifted,
) {
  proved require @has_reached(sum, columns)
    and @has_low_set(low_sum, low, sum)
    and is_sound(sifted, sum, @bits)
  claim is_sound(sifted, sum, @bits) and follows(sifted, old sifted)
  claim @covers_row(sifted, low_sum, low, sum, @high.start_of(sum - low_sum + 1), syndrome, columns)

  (start, end) = @high.group(sum - low_sum)
  needed = @low.hashes[low] ^ u16.wrap(syndrome)
  prove every high in start..end {
    @high.hashes[high] == needed or effect(@joined(low_sum, low, sum, high), columns) != syndrome
  } by {
    joined_pattern(self, low_sum, low, sum, high, syndrome, columns)
  }

  var at = start
  while at < end {
    row = @high.hashes[at..at + lanes]
    var matches = u64(masks.bitmask_x32(k => row[k] == needed))
    spec var from = 0
    while matches != 0 and at + masks.first_set_bit(matches) < end {
      invariant 0 <= from <= lanes and is_sound(sifted, sum, @bits) and follows(sifted, old sifted)
      invariant every k in 0..64 {
        has_bit(matches, k) == (from <= k < lanes and @high.hashes[at + k] == needed)
      }

      invariant @covers_row(sifted, low_sum, low, sum, min(at + from, end), syndrome, columns)
      decreases lanes - from

      high = at + masks.first_set_bit(matches)
      prove every index in at + from..high { @high.hashes[index] != needed }

      proof joined_pattern(self, low_sum, low, sum, high, syndrome, columns)
      var ranks = Ranks()
      @low.push_ranks(low_sum, low, edit ranks)
      @high.push_ranks(sum - low_sum, high, edit ranks)
      prove ranks.all() == @joined(low_sum, low, sum, high)
      if patterns.with_flips(0, ranks.all(), columns) == syndrome {
        sifted = if sifted is :all_miss(_) { :only(ranks) } else { :undecided }
        if sifted is :undecided { return }
      }

      matches = masks.clear_first_set_bit(matches)
      spec from = high - at + 1
    }

    at += lanes
  }
}

fn sum_up_to(rank: Size) -> Size {
  require rank <= last_split

  rank * (rank + 1) / 2
}
