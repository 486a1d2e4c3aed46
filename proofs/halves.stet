// Why a group that's made from runs of earlier ones has every set of its sum.

part of halves

// The set at this place in a sum's group, which starts with those that lack `low`.
spec fn set_at(sum: Int, place: Int, low: Int, top: Int) -> List<Int> {
  decreases top + 1 - low
  claim is_set(result, low, top)

  if low > top { return [] }
  without = sets(sum, low + 1, top)
  if place < without { return set_at(sum, place, low + 1, top) }
  [low] + set_at(sum - low, place - without, low + 1, top)
}

spec fn place_of(ranks: [Int], low: Int, top: Int) -> Int {
  decreases top + 1 - low

  if low > top { return 0 }
  if ranks.get(0) != low { return place_of(ranks, low + 1, top) }
  sets(ranks.sum(), low + 1, top) + place_of(ranks[1..], low + 1, top)
}

proof fn set_has_sum(sum: Int, place: Int, low: Int, top: Int) {
  require 0 <= place < sets(sum, low, top), low >= 1
  decreases top + 1 - low
  claim set_at(sum, place, low, top).sum() == sum
  claim if sum == 0 { set_at(sum, place, low, top).size == 0 }

  if low <= top {
    without = sets(sum, low + 1, top)
    if place < without {
      set_has_sum(sum, place, low + 1, top)
    } else {
      set_has_sum(sum - low, place - without, low + 1, top)
    }
  }
}

proof fn set_has_place(ranks: [Int], low: Int, top: Int) {
  require is_set(ranks, low, top)
  decreases top + 1 - low
  claim 0 <= place_of(ranks, low, top) < sets(ranks.sum(), low, top)
  claim set_at(ranks.sum(), place_of(ranks, low, top), low, top) == ranks

  if low <= top {
    if ranks.get(0) == low {
      set_has_place(ranks[1..], low + 1, top)
    } else {
      set_has_place(ranks, low + 1, top)
    }
  }
}

// The sets whose ranks are all `higher` or more are the first of the group.
proof fn higher_come_first(sum: Int, place: Int, low: Int, higher: Int, top: Int) {
  require low <= higher
  decreases higher - low
  claim sets(sum, higher, top) <= sets(sum, low, top)
  claim if place < sets(sum, higher, top) {
    set_at(sum, place, low, top) == set_at(sum, place, higher, top)
  }

  if low < higher { higher_come_first(sum, place, low + 1, higher, top) }
}

// Two ranks that are `low` or more would add up to too much.
proof fn only_one_rank(sum: Int, low: Int, top: Int) {
  require sum >= 1, low >= 1, 2 * low >= sum or low > top
  decreases top + 1 - low
  claim sets(sum, low, top) == Int(low <= sum <= top)
  claim if low <= sum <= top { set_at(sum, 0, low, top) == [sum] }

  if low <= top {
    only_one_rank(sum, low + 1, top)
    if sum == low { set_has_sum(0, 0, low + 1, top) }
  }
}

spec fn hash_at(sum: Int, place: Int, low: Int, top: Int, columns: [u32]) -> u16 {
  opaque

  u16.wrap(effect(set_at(sum, place, low, top), columns))
}

spec fn are_hashes(
  hashes: [u16],
  start: Int,
  end: Int,
  sum: Int,
  low: Int,
  top: Int,
  columns: [u32],
) -> Bool {
  0 <= start and end <= hashes.size and every index in start..end {
    hashes[index] == hash_at(sum, index - start, low, top, columns)
  }
}

spec fn is_row(row: [u16], sum: Int, floor: Int, top: Int) -> Bool {
  floor >= 0 and every rank in floor..min(sum, row.size) { row[rank] == sets(sum, rank + 1, top) }
}

pub spec fn Half.has_layout(self) -> Bool {
  @sums >= 1 and @starts[@sums] + lanes <= @hashes.size and every sum in 0..@sums {
    @starts[sum + 1] == @starts[sum] + sets(sum, @floor + 1, @ceiling)
      and @starts[sum + 1] <= @starts[@sums]
      and is_row(@above[sum], sum, @floor, @ceiling)
  }
}

// A group starts with the set of one rank, if that's in range.
proof fn starts_group(half: Half, columns: [u32], lowest: Int) {
  spec (sum, floor, top) = (half.sums, half.floor, half.ceiling)

  require sum >= 1, top <= columns.size, lowest == min((sum - 1) / 2, top) + 1

  claim sets(sum, max(lowest, floor + 1), top) == Int(floor < sum <= top)
  claim every rank in max(lowest - 1, floor)..sum {
    sets(sum, rank + 1, top) == Int(floor < sum <= top)
  }

  claim if floor < sum <= top {
    hash_at(sum, 0, floor + 1, top, columns) == u16.wrap(columns[sum - 1])
  }

  low = max(lowest, floor + 1)
  only_one_rank(sum, low, top)
  prove every rank in low - 1..sum { sets(sum, rank + 1, top) == Int(floor < sum <= top) } by {
    only_one_rank(sum, rank + 1, top)
  }

  if floor < sum <= top { higher_come_first(sum, 0, floor + 1, low, top) }
}

// The sets whose lowest rank is `lowest` are made from the start of an earlier group.
proof fn source_run(half: Half, columns: [u32], lowest: Int) {
  require half.is_for(columns), half.floor < lowest <= min((half.sums - 1) / 2, half.ceiling)

  spec rest = half.sums - lowest
  spec from = Int(half.starts[rest])
  spec count = Int(half.above[rest][lowest])
  claim count == sets(rest, lowest + 1, half.ceiling) and from + count <= half.starts[half.sums]
  claim sets(half.sums, lowest, half.ceiling) == sets(half.sums, lowest + 1, half.ceiling) + count
  claim are_hashes(half.hashes, from, from + count, rest, half.floor + 1, half.ceiling, columns)

  higher_come_first(rest, 0, half.floor + 1, lowest + 1, half.ceiling)
}

proof fn hash_with_lowest(sum: Int, place: Int, lowest: Int, low: Int, top: Int, columns: [u32]) {
  require 1 <= low <= lowest <= top <= columns.size,
    0 <= place < sets(sum - lowest, lowest + 1, top)

  spec at = sets(sum, lowest + 1, top) + place
  claim hash_at(sum, at, low, top, columns)
    == hash_at(sum - lowest, place, low, top, columns) ^ u16.wrap(columns[lowest - 1])

  rest = set_at(sum - lowest, place, lowest + 1, top)
  higher_come_first(sum - lowest, place, low, lowest + 1, top)
  higher_come_first(sum, at, low, lowest, top)
  effects.effect_of_both([lowest], rest, columns)
  effects.effect_of_one(lowest, columns)
}

proof fn adds_run(
  before: [u16],
  after: [u16],
  from: Int,
  start: Int,
  sum: Int,
  lowest: Int,
  low: Int,
  top: Int,
  columns: [u32],
) {
  spec end = start + sets(sum, lowest + 1, top)
  spec count = sets(sum - lowest, lowest + 1, top)

  require 1 <= low <= lowest <= top <= columns.size, end + count <= after.size
  require are_hashes(before, start, end, sum, low, top, columns)
  require are_hashes(before, from, from + count, sum - lowest, low, top, columns)
  require every index in 0..end { after[index] == before[index] }
  require every index in end..end + count {
    after[index] == before[index - end + from] ^ u16.wrap(columns[lowest - 1])
  }

  claim are_hashes(after, start, end + count, sum, low, top, columns)

  prove every index in end..end + count {
    after[index] == hash_at(sum, index - start, low, top, columns)
  } by {
    hash_with_lowest(sum, index - end, lowest, low, top, columns)
  }
}

// `after` has all of `before`'s groups, whatever has been written past them.
spec fn has_groups_of(after: Half, before: Half) -> Bool {
  after.floor == before.floor
    and after.ceiling == before.ceiling
    and after.sums >= before.sums
    and after.hashes.size == before.hashes.size
    and (every index in 0..min(before.starts[before.sums], before.hashes.size) {
      after.hashes[index] == before.hashes[index]
    })
    and (every sum in 0..before.sums + 1 { after.starts[sum] == before.starts[sum] })
    and every sum in 0..before.sums { after.above[sum] == before.above[sum] }
}

proof fn keeps_groups(before: Half, after: Half, columns: [u32]) {
  require before.is_for(columns), has_groups_of(after, before), after.sums == before.sums
  claim after.is_for(columns)
}

proof fn adds_group(before: Half, after: Half, columns: [u32]) {
  require before.is_for(columns), has_groups_of(after, before), after.sums == before.sums + 1

  spec sum = before.sums

  require after.starts[sum + 1] == after.starts[sum] + sets(sum, after.floor + 1, after.ceiling)
  require after.starts[sum + 1] + lanes <= after.hashes.size
  require is_row(after.above[sum], sum, after.floor, after.ceiling)
  require are_hashes(
    after.hashes,
    after.starts[sum],
    after.starts[sum + 1],
    sum,
    after.floor + 1,
    after.ceiling,
    columns,
  )

  claim after.is_for(columns)
}

pub proof fn set_of_index(half: Half, sum: Int, index: Int, columns: [u32]) {
  require half.is_for(columns),
    0 <= sum < half.sums,
    half.start_of(sum) <= index < half.start_of(sum + 1)

  spec ranks = half.ranks_at(sum, index)
  claim is_set(ranks, half.floor + 1, half.ceiling) and ranks.sum() == sum
  claim half.hashes.get(index) == u16.wrap(effect(ranks, columns))

  set_has_sum(sum, index - half.start_of(sum), half.floor + 1, half.ceiling)
}

pub spec fn Half.index_of(self, ranks: [Int]) -> Int {
  @start_of(ranks.sum()) + place_of(ranks, @floor + 1, @ceiling)
}

// No set is left out.
pub proof fn index_of_set(half: Half, ranks: [Int]) {
  require half.has_layout(),
    is_set(ranks, half.floor + 1, half.ceiling),
    0 <= ranks.sum() < half.sums
  claim half.start_of(ranks.sum()) <= half.index_of(ranks) < half.start_of(ranks.sum() + 1)
  claim half.ranks_at(ranks.sum(), half.index_of(ranks)) == ranks

  set_has_place(ranks, half.floor + 1, half.ceiling)
}

// The groups only depend on the columns of the ranks that their sums can have.
pub proof fn later_columns_are_unused(half: Half, before: [u32], after: [u32], top: Int) {
  require half.is_for(before), effects.agree_up_to(before, after, top), half.sums <= top + 1
  claim half.is_for(after)

  prove every sum in 0..half.sums {
    every place in 0..sets(sum, half.floor + 1, half.ceiling) {
      hash_at(sum, place, half.floor + 1, half.ceiling, before)
        == hash_at(sum, place, half.floor + 1, half.ceiling, after)
    }
  } by {
    same_hash(sum, place, half.floor + 1, half.ceiling, before, after)
  }
}

proof fn same_hash(sum: Int, place: Int, low: Int, top: Int, a: [u32], b: [u32]) {
  require 0 <= place < sets(sum, low, top), low >= 1, effects.agree_up_to(a, b, sum)
  claim hash_at(sum, place, low, top, a) == hash_at(sum, place, low, top, b)

  set_has_sum(sum, place, low, top)
}
