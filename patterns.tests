import random

fn first_patterns(bits: Size, limit: Size) -> List<List<Int>> {
  var patterns = Patterns(bits), listed = List<List<Int>>()
  patterns.restart(bits)
  loop {
    listed.push(copy patterns.ranks())
    if listed.size == limit or patterns.is_last() { return listed }
    patterns.advance()
  }
}

test "the order begins with the partitions of 0 to 6" {
  expect first_patterns(100, 14).map(ranks => "{ranks}").join(" ")
    == "[] [1] [2] [3] [1, 2] [4] [1, 3] [5] [1, 4] [2, 3] [6] [1, 5] [2, 4] [1, 2, 3]"
}

test "a short message gets every subset of its ranks, in order" {
  bits = each(0..=11)
  var subsets = List.filled_by(1 << bits, mask => {
    List.filled_by(bits, i => i + 1).filter(rank => ((mask >> (rank - 1)) & 1) == 1)
  })

  subsets.sort_by(ranks => (ranks.sum(), ranks.size, ranks[..]))
  expect first_patterns(bits, 1 << 12) == subsets
}

// If the patterns are all different, and each sum has as many as exist, then none was skipped.
test "a long message gets as many patterns of each sum as there are partitions" {
  bits = each(20, 37, 128)
  top_sum = 48

  // These are the coefficients of (1 + x)(1 + x^2)...(1 + x^bits).
  var partitions = List.filled(top_sum + 1, 0)
  partitions[0] = 1
  for rank in 1..=bits {
    for sum in reverse rank..top_sum + 1 { partitions[sum] += partitions[sum - rank] }
  }

  listed = first_patterns(bits, partitions.sum())
  var seen = List.filled(top_sum + 1, 0)
  for ranks in listed { seen[ranks.sum()] += 1 }
  expect seen == partitions
  expect Set.of(listed).size == listed.size
  expect listed.map(ranks => ranks.sum()).is_sorted()
}

test "a restart forgets the last message" {
  var patterns = Patterns(8)
  patterns.restart(8)
  for _ in 0..100 { patterns.advance() }
  patterns.restart(1)
  expect patterns.ranks().is_empty() and patterns.sum == 0
  patterns.advance()
  expect patterns.ranks() == [1] and patterns.is_last()
}

// The columns have few bits, so that many patterns cancel the syndrome.
test "skipping lands where advancing would, and passes only misses" (seed: u16) {
  bits = each(3, 6, 10, 40)
  var rng = random.new(seed), quick = Patterns(bits), slow = Patterns(bits)
  columns = List.filled_by(bits, _ => u32(rng.below(16)))
  syndrome = u32(rng.below(16))
  quick.restart(bits)
  slow.restart(bits)
  for _ in 0..300 {
    limit = rng.below(12)
    skipped = quick.skip_misses(syndrome, columns, limit)
    expect skipped <= limit
    for _ in 0..skipped {
      expect slow.syndrome_after(syndrome, columns) != 0
      slow.advance()
    }

    expect quick.ranks() == slow.ranks() and quick.sum == slow.sum
    if slow.is_last() { return }
    quick.advance()
    slow.advance()
  }
}

test "a jump lands where advancing would, and counts what it passed" {
  sum = each(1, 2, 10, 21, 27)
  bits = each(sum, 40)
  var slow = Patterns(bits), quick = Patterns(bits), passed = 0
  slow.restart(bits)
  quick.restart(bits)
  slow.start_sum(sum)
  while slow.sum == sum {
    quick.start_sum(sum)
    expect quick.jump_to(slow.ranks()) == passed and quick.ranks() == slow.ranks()
    if slow.is_last() { break }
    slow.advance()
    passed += 1
  }
}

test "there's no jump if the message is too short for some of the sum's partitions" {
  var patterns = Patterns(9)
  patterns.restart(9)
  patterns.start_sum(10)
  expect patterns.jump_to([1, 2, 3, 4]) == 0 and patterns.ranks() == [1, 9]
}
