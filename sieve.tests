import random
import ./patterns { Patterns }

// Goes through one sum's patterns singly, and describes those that cancel the syndrome.
fn plain_sift(bits: Size, sum: Size, syndrome: u32, columns: [u32]) -> Text {
  var patterns = Patterns(bits), count = 0, hits = List<Text>()
  patterns.restart(bits)
  patterns.start_sum(sum)
  while patterns.sum == sum {
    count += 1
    if patterns.syndrome_after(syndrome, columns) == 0 { hits.push("{patterns.ranks()}") }
    if patterns.is_last() { break }
    patterns.advance()
  }

  match hits {
    [] => "{count} miss"
    [hit] => hit
    else => "undecided"
  }
}

fn describe(sifted: Sifted) -> Text {
  match sifted {
    :all_miss(count) => "{count} miss"
    :only(ranks) => "{ranks.all()}"
    :undecided => "undecided"
  }
}

// The columns have few bits, so that a sum may have no match, one or several. Some of those bits
// are outside the 16 that the sieve compares, which makes false alarms common. The capacities are
// so small that it goes through each of its splits.
test "the sieve agrees with trying each pattern, message after message" (seed: u16) {
  var rng = random.new(seed), sieve = Sieve(each(u16(20), 60, 1_000))
  mask = each(u32(0x001f_0001), 0x0003_001f)
  for bits in [30, rng.between(7, 14)] {
    columns = List.filled_by(bits, _ => u32.wrap(rng.next()) & mask)
    syndrome = u32.wrap(rng.next()) & mask
    sieve.restart(bits)
    for sum in rng.below(20)..=28 {
      expect describe(sieve.sift(sum, syndrome, columns))
        == plain_sift(bits, sum, syndrome, columns)
    }
  }
}

test "it finds the one pattern of a large sum, and is undecided once it's out of room" {
  columns = List.filled_by(20, at => u32(1) << at)
  var sieve = Sieve()
  sieve.restart(20)
  expect describe(sieve.sift(127, 0xf_c208, columns)) == "{plain_count(20, 127)} miss"
  expect describe(sieve.sift(127, 0xf_c288, columns)) == "[4, 8, 10, 15, 16, 17, 18, 19, 20]"
  expect sieve.sift(128, 0, columns) is :undecided

  sieve = Sieve(4)
  sieve.restart(20)
  expect describe(sieve.sift(15, 0x4000, columns)) == "[15]"
  expect sieve.sift(16, 0x8000, columns) is :undecided
}

fn plain_count(bits: Size, sum: Size) -> Size {
  var counts = List.filled(sum + 1, 0)
  counts[0] = 1
  for rank in 1..=bits {
    for total in reverse rank..sum + 1 { counts[total] += counts[total - rank] }
  }

  counts[sum]
}
