// Keeps 16 bits of the syndrome of every set of ranks from some range, in a group for each sum.
//
// A sum's sets are its partitions into distinct parts. Without its lowest rank, each is a set of a
// lower sum, so a group is made from runs of the earlier groups, with one XOR for every 32 sets.

// How many hashes fit in a vector. A run is read and written in whole vectors, past its end.
pub const lanes = 32

pub const top_sum = 127

// The lowest rank of a set of two or more is under half its sum.
const row_size = 64

// The groups are for the sums below `sums`, and have the ranks above `floor` and up to `ceiling`.
//
// Within a group, the sets with a higher lowest rank come first. `above[sum][rank]` is how many of
// them have only ranks above `rank`.
pub type Half {
  pub readonly hashes: List<u16>,
  starts: [u16; top_sum + 2] = [0; top_sum + 2],
  above: List<[u16; row_size]>,
  floor: Size = 0,
  ceiling: Size = 0,
  pub readonly sums: Size = 0,
}

// Makes room for `capacity` sets, with sums up to `max_sum`.
pub fn Half.new(capacity: u16, max_sum: Size) -> Half {
  require max_sum <= top_sum

  Half {
    hashes: List.filled(Int(capacity) + lanes, u16(0)),
    above: List.filled(max_sum + 1, [u16(0); row_size]),
  }
}

// Starts again, with just the empty set.
pub inline fn Half.restart(edit self, floor: Size, ceiling: Size) {
  @floor = floor
  @ceiling = ceiling
  @hashes[0] = 0
  @starts[1] = 1
  @sums = 1
}

// The sets with this sum are `hashes[start..end]`.
pub inline fn Half.group(self, sum: Size) -> (Size, Size) { (@starts[sum], @starts[sum + 1]) }

// Adds the next sum's group, or returns false if there's no room for it. `columns` has each rank's
// effect on the syndrome, from rank 1 upward.
pub inline fn Half.grow(edit self, columns: [u32]) -> Bool {
  sum = @sums
  edit hashes = @hashes[..]
  capacity = hashes.size - lanes
  start = Int(@starts[sum])
  var end = start
  if @floor < sum <= @ceiling {
    if end == capacity { return false }
    hashes[end] = u16.wrap(columns[sum - 1])
    end += 1
  }

  @above[sum] = [u16(end - start); row_size]
  for lowest in reverse @floor + 1..min((sum - 1) / 2, @ceiling) + 1 {
    from = Int(@starts[sum - lowest])
    count = Int(@above[sum - lowest][lowest])
    if end + count > capacity { return false }
    column = u16.wrap(columns[lowest - 1])
    var done = 0
    loop {
      copy_flipped(edit hashes, from + done, end + done, column)
      done += lanes
      if done >= count { break }
    }

    end += count
    @above[sum][lowest - 1] = u16(end - start)
  }

  @starts[sum + 1] = u16(end)
  @sums += 1
  true
}

// Calls `visit` with each rank of the set whose hash is at `index`, in ascending order.
pub fn Half.each_rank(self, sum: Size, index: Size, visit: fn(Int)) {
  var left = sum, place = index - Int(@starts[sum]), lowest = @floor + 1
  while left > 0 {
    if 2 * lowest >= left {
      visit(left)
      return
    }

    // A run keeps the order of the group that it was made from.
    before = Int(@above[left][lowest])
    if place >= before {
      visit(lowest)
      left -= lowest
      place -= before
    }

    lowest += 1
  }
}

inline fn copy_flipped(edit hashes: [u16], from: Size, to: Size, column: u16) {
  require from + lanes <= hashes.size, to + lanes <= hashes.size

  var row = [u16(0); lanes]
  for k in 0..lanes { row[k] = hashes[from + k] ^ column }
  for k in 0..lanes { hashes[to + k] = row[k] }
}
