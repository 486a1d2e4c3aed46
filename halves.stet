// Keeps 16 bits of the syndrome of every set of ranks from some range, in a group for each sum.
//
// A sum's sets are its partitions into distinct parts. Without its lowest rank, each is a set of a
// lower sum, so a group is made from runs of the earlier groups, with one XOR for every 32 sets.

part proofs/halves

must not panic

import ./effects { effect }
import ./order { is_set, sets }

// How many hashes fit in a vector. A run is read and written in whole vectors, past its end.
pub const lanes = 32

// The sieve leaves any higher sum undecided.
pub const max_sifted_sum = 127

// The lowest rank of a set of two or more is under half its sum.
const row_size = 64

// Sixteen ranks add up to more than `max_sifted_sum`.
const max_ranks = 15

// A pattern's ranks, in ascending order.
pub type Ranks { items: [Int; max_ranks] = [0; max_ranks], count: Size = 0 }
  where count <= max_ranks

pub fn Ranks.new() -> Ranks { Ranks {} }

pub fn Ranks.all(self) -> [Int] { @items[..@count] }

fn Ranks.push(edit self, rank: Int) {
  require @count < max_ranks
  claim @all() == (old self).all() + [rank]

  @items[@count] = rank
  @count += 1
}

// The groups are for the sums below `sums`, and have the ranks above `floor` and up to `ceiling`.
//
// Within a group, the sets with a higher lowest rank come first. `above[sum][rank]` is how many of
// them have only ranks above `rank`.
pub type Half {
  pub readonly hashes: List<u16>,
  starts: [u16; max_sifted_sum + 2] = [0; max_sifted_sum + 2],
  above: List<[u16; row_size]>,
  pub readonly floor: Size = 0,
  pub readonly ceiling: Size = 0,
  pub readonly sums: Size = 0,
}
  where lanes < hashes.size <= 0xffff + lanes
    and sums <= above.size <= max_sifted_sum + 1
    and above.size > 0

// Each group has the hash of every set with its sum, by these columns.
pub spec fn Half.is_for(self, columns: [u32]) -> Bool {
  opaque

  claim if result { @has_layout() }

  @has_layout() and every sum in 0..@sums {
    are_hashes(@hashes, @starts[sum], @starts[sum + 1], sum, @floor + 1, @ceiling, columns)
  }
}

pub spec fn Half.max_sum(self) -> Int { @above.size - 1 }

// The set whose hash is at `index`.
pub spec fn Half.ranks_at(self, sum: Int, index: Int) -> List<Int> {
  set_at(sum, index - @start_of(sum), @floor + 1, @ceiling)
}

pub spec fn Half.start_of(self, sum: Int) -> Int { @starts.get(sum) else 0 }

// Makes room for `capacity` sets, with sums up to `max_sum`.
pub fn Half.new(capacity: u16, max_sum: Size) -> Half {
  require capacity > 0, max_sum <= max_sifted_sum
  claim result.max_sum() == max_sum

  Half {
    hashes: List.filled(Int(capacity) + lanes, u16(0)),
    above: List.filled(max_sum + 1, [u16(0); row_size]),
  }
}

// Starts again, with just the empty set.
pub inline fn Half.restart(edit self, floor: Size, ceiling: Size) {
  claim @floor == floor and @ceiling == ceiling and @sums == 1
  claim every columns: List<u32> { @is_for(columns) }

  @floor = floor
  @ceiling = ceiling
  @hashes[0] = 0
  @starts[0] = 0
  @starts[1] = 1
  @sums = 1
  proof set_has_sum(0, 0, floor + 1, ceiling)
}

// The sets with this sum are `hashes[start..end]`.
pub inline fn Half.group(self, sum: Size) -> (Size, Size) {
  require sum <= max_sifted_sum
  claim result.0 == @start_of(sum) and result.1 == @start_of(sum + 1)

  (@starts[sum], @starts[sum + 1])
}

// Adds the next sum's group, or returns false if there's no room for it. `columns` has each rank's
// effect on the syndrome, from rank 1 upward.
internal inline fn Half.grow(edit self, columns: [u32]) -> Bool {
  require @sums < @above.size
  proved require @is_for(columns) and @ceiling <= columns.size
  claim @is_for(columns) and @sums == old @sums + Int(result)

  sum = @sums
  capacity = @hashes.size - lanes
  start = Int(@starts[sum])
  top_lowest = min((sum - 1) / 2, @ceiling)
  proof starts_group(self, columns, top_lowest + 1)
  var end = start
  if @floor < sum <= @ceiling {
    if end == capacity { return false }
    @hashes[end] = u16.wrap(columns[sum - 1])
    end += 1
  }

  @above[sum] = [u16(end - start); row_size]
  for lowest in reverse @floor + 1..top_lowest + 1 {
    spec low = max(lowest, @floor + 1)

    invariant end == start + sets(sum, low, @ceiling) and end <= capacity
    invariant is_row(@above[sum], sum, low - 1, @ceiling)

    // The group so far has the sets whose ranks are all `low` or more.
    invariant are_hashes(@hashes, start, end, sum, @floor + 1, @ceiling, columns)

    from = Int(@starts[sum - lowest])
    count = Int(@above[sum - lowest][lowest])
    proof source_run(old self, columns, lowest)
    if end + count > capacity {
      proof keeps_groups(old self, self, columns)
      return false
    }

    spec before = @hashes
    copy_run(edit @hashes, from, end, count, u16.wrap(columns[lowest - 1]))
    proof adds_run(before, @hashes, from, start, sum, lowest, @floor + 1, @ceiling, columns)
    end += count
    @above[sum][lowest - 1] = u16(end - start)
  }

  @starts[sum + 1] = u16(end)
  @sums += 1
  proof adds_group(old self, self, columns)
  true
}

// Adds the ranks of the set whose hash is at `index`, in ascending order.
internal fn Half.push_ranks(self, sum: Size, index: Size, edit ranks: Ranks) {
  require sum < @sums
  proved require @has_layout() and @start_of(sum) <= index < @start_of(sum + 1)
  proved require ranks.all().size + @ranks_at(sum, index).size <= max_ranks
  claim ranks.all() == (old ranks).all() + @ranks_at(sum, index)

  var left = Int(sum), place = index - Int(@starts[sum]), lowest = @floor + 1
  while left > 0 {
    invariant 0 <= place < sets(left, lowest, @ceiling)
    invariant ranks.all() + set_at(left, place, lowest, @ceiling)
      == (old ranks).all() + @ranks_at(sum, index)
    decreases max_sifted_sum + @floor - lowest

    if 2 * lowest >= left {
      proof only_one_rank(left, lowest, @ceiling)
      ranks.push(left)
      return
    }

    // A run keeps the order of the group that it was made from.
    before = Int(@above[left][lowest])
    if place >= before {
      ranks.push(lowest)
      left -= lowest
      place -= before
    }

    lowest += 1
  }

  proof set_has_sum(left, place, lowest, @ceiling)
}

// Copies `count` hashes with a column added to each, and may write over the next few too.
inline fn copy_run(edit hashes: [u16], from: Size, to: Size, count: Size, column: u16) {
  proved require from + count <= to and to + count + lanes <= hashes.size
  claim every index in 0..to { hashes[index] == (old hashes)[index] }
  claim every index in to..to + count { hashes[index] == (old hashes)[index - to + from] ^ column }

  var done = 0
  loop {
    invariant every index in 0..to { hashes[index] == (old hashes)[index] }
    invariant every index in to..to + done {
      hashes[index] == (old hashes)[index - to + from] ^ column
    }

    decreases count - done

    copy_flipped(edit hashes, from + done, to + done, column)
    done += lanes
    if done >= count { break }
  }
}

inline fn copy_flipped(edit hashes: [u16], from: Size, to: Size, column: u16) {
  require from + lanes <= hashes.size, to + lanes <= hashes.size
  claim every index in 0..to { hashes[index] == (old hashes)[index] }
  claim every index in to..to + lanes { hashes[index] == (old hashes)[index - to + from] ^ column }

  var row = [u16(0); lanes]
  for k in 0..lanes { row[k] = hashes[from + k] ^ column }
  for k in 0..lanes { hashes[to + k] = row[k] }
}
