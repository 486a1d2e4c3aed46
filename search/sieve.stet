// Puts all the patterns of one sum through the parity checks, 32 at a time.
//
// A pattern is a set of low ranks together with a set of high ones, and it cancels the syndrome if
// their two effects do. So each low set is tried against the whole group of high sets that makes up
// the sum. That compares 16 bits, and the few patterns that match are then checked in full.

import masks
import ./halves { Half, Ranks, lanes }

// The highest low rank. A small one makes for long groups, which are quickest to go through, so
// each of these is used until the high sets no longer fit.
const splits: [Size; 4] = [2, 7, 10, 12]
const last_split = 12
const low_sums = last_split * (last_split + 1) / 2 + 1

// With the last split, this lasts for about 9 million guesses.
const high_capacity = 32_768

// Which of a sum's patterns cancel the syndrome. It's `undecided` if several do, or if the sum is
// too large for the sieve.
pub type Sifted = all_miss(patterns: Size) | only(Ranks) | undecided

// `stage` is an index into `splits`, and is past the end once they've all been used.
pub type Sieve { low: Half, high: Half, bits: Size = 0, stage: Size = 0 }

// A lower `capacity` gives the same verdicts, until it's `undecided` about every sum.
pub fn Sieve.new(capacity: u16 = high_capacity) -> Sieve {
  Sieve { low: Half(1 << last_split, low_sums - 1), high: Half(capacity, halves.top_sum) }
}

// Starts on a new message of this many bits.
pub fn Sieve.restart(edit self, bits: Size) {
  @bits = bits
  @start_stage(0)
}

// `columns` has each rank's effect on the syndrome, from rank 1 up to the sum or the last rank.
pub fn Sieve.sift(edit self, sum: Size, syndrome: u32, columns: [u32]) -> Sifted {
  scan = @scan(sum, u16.wrap(syndrome), columns) else return :undecided
  var sifted = Sifted.all_miss(scan.patterns)
  for low_sum in scan.alarms[..scan.alarm_count] {
    @check_matches(low_sum, sum - low_sum, syndrome, columns, edit sifted)
    if sifted is :undecided { break }
  }

  sifted
}

// How many patterns a sum has, and each low sum that raised an alarm.
type Scan { patterns: Size = 0, alarms: [u8; low_sums] = [0; low_sums], alarm_count: Size = 0 }

// Compares 16 bits of each pattern's syndrome, or returns none if the sum is too large.
simd fn Sieve.scan(edit self, sum: Size, wanted: u16, columns: [u32]) -> Scan? {
  if not @reach(sum, columns) { return none }
  var scan = Scan {}
  for low_sum in 0..min(sum + 1, @low.sums) {
    (low_start, low_end) = @low.group(low_sum)
    (start, end) = @high.group(sum - low_sum)
    scan.patterns += (low_end - low_start) * (end - start)
    lows = @low.hashes[low_start..low_end]
    if may_match(lows, @high.hashes[start..end + lanes], wanted) {
      scan.alarms[scan.alarm_count] = u8(low_sum)
      scan.alarm_count += 1
    }
  }

  scan
}

fn Sieve.start_stage(edit self, stage: Size) {
  @stage = stage
  if splits.get(stage) is some(split) {
    @low.restart(0, min(split, @bits))
    @high.restart(split, @bits)
  }
}

// Builds the groups that this sum needs, or returns false if they don't fit.
inline fn Sieve.reach(edit self, sum: Size, columns: [u32]) -> Bool {
  if sum > halves.top_sum { return false }
  for stage in @stage..splits.size {
    if grow_to(edit @high, sum, columns) {
      return grow_to(edit @low, min(sum, sum_up_to(splits[stage])), columns)
    }

    @start_stage(stage + 1)
  }

  false
}

inline fn grow_to(edit half: Half, sum: Size, columns: [u32]) -> Bool {
  while half.sums <= sum {
    if not half.grow(columns) { return false }
  }

  true
}

// This is the hot loop of a long search. `highs` ends with a vector's worth of hashes that aren't
// in the group, and one of those may raise a false alarm.
inline fn may_match(lows: [u16], highs: [u16], wanted: u16) -> Bool {
  var least = [u16.max_value(); lanes]
  for low in lows {
    needed = low ^ wanted
    var at: Size = 0
    while at + lanes < highs.size {
      for k in 0..lanes { least[k] = min(least[k], highs[at + k] ^ needed) }
      at += lanes
    }
  }

  masks.bitmask_x32(k => least[k] == 0) != 0
}

// Finds the patterns from these two groups that cancel the whole syndrome, and notes them.
simd fn Sieve.check_matches(
  self,
  low_sum: Size,
  high_sum: Size,
  syndrome: u32,
  columns: [u32],
  edit sifted: Sifted,
) {
  (low_start, low_end) = @low.group(low_sum)
  (start, end) = @high.group(high_sum)
  for low in low_start..low_end {
    needed = @low.hashes[low] ^ u16.wrap(syndrome)
    for at in start..end by lanes {
      row = @high.hashes[at..at + lanes]
      var matches = u64(masks.bitmask_x32(k => row[k] == needed))
      while matches != 0 and at + masks.first_set_bit(matches) < end {
        var ranks = Ranks(), left = syndrome
        @low.push_ranks(low_sum, low, edit ranks)
        @high.push_ranks(high_sum, at + masks.first_set_bit(matches), edit ranks)
        for rank in ranks.all() { left ^= columns[rank - 1] }
        if left == 0 {
          sifted = if sifted is :all_miss(_) { :only(ranks) } else { :undecided }
          if sifted is :undecided { return }
        }

        matches = masks.clear_first_set_bit(matches)
      }
    }
  }
}

fn sum_up_to(rank: Size) -> Size { rank * (rank + 1) / 2 }
