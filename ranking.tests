import random
import ./tests/plain

fn rank_all(edit ranking: Ranking, confidences: [F32]) -> List<Size> {
  ranking.restart(confidences)
  for _ in confidences { _ = ranking.rank_next(confidences) }
  List.filled_by(confidences.size, i => ranking.so_far()[i])
}

test "ties go to the earlier bit, and extreme confidences keep their order" {
  var ranking = Ranking(8)
  infinity = F32.infinity()
  tiniest = F32.from_bits(1)
  confidences: [F32; 8] = [infinity, 0.0, 2.5, -0.0, F32.max_value(), tiniest, infinity, 0.0]
  expect rank_all(edit ranking, confidences) == [1, 3, 7, 5, 2, 4, 0, 6]
}

test "it agrees with a stable sort, message after message" (messages: List<List<F32>>) {
  var ranking = Ranking(messages.map(message => message.size).max() else 0)
  for message in messages {
    confidences = message.map(x => if x.is_nan() { F32(1) } else { x.abs() })
    expect rank_all(edit ranking, confidences) == plain.by_trust(confidences)
  }
}

test "it agrees with a stable sort on messages that span several vectors" {
  bits = each(31, 32, 33, 100, 257)
  confidences = List.filled_by(bits, i => F32((bits - i) * 37 % 41))
  var ranking = Ranking(300)
  expect rank_all(edit ranking, confidences) == plain.by_trust(confidences)
}

// A rough key lacks a confidence's lowest 6 bits, so these have many that it can't tell apart.
test "it agrees with a stable sort on confidences that are barely different" (seed: u16) {
  var rng = random.new(seed), ranking = Ranking(129)
  spread = each(4, 200, 20_000, 0x7f80_0000)
  for bits in [15, 16, 128, 129, rng.between(17, 127)] {
    lowest = rng.between(0, 0x7f80_0000 - spread)
    var confidences = List.filled_by(bits, _ => F32.from_bits(u32(lowest + rng.below(spread))))
    for extreme in [F32(-0.0), F32.infinity()] { confidences[rng.below(bits)] = extreme }
    expect rank_all(edit ranking, confidences) == plain.by_trust(confidences)
  }
}

// Ranks some bits by passes, and the rest by a sort. Those that came first mustn't move.
fn expect_sort(edit ranking: Ranking, confidences: [F32], first: Size) {
  ranking.restart(confidences)
  for _ in 0..first { _ = ranking.rank_next(confidences) }
  expect ranking.way is not :sorted

  ranking.plan_passes(max_passes - ranking.passes + 1, confidences)
  expect ranking.way is :sorted and ranking.ranked == first
  for _ in first..confidences.size { _ = ranking.rank_next(confidences) }
  for lower, position in plain.by_trust(confidences) {
    expect ranking.so_far()[lower] == position
      and ranking.rank_at(position, confidences) == lower + 1
  }
}

test "its own sort agrees with a stable one, message after message" (seed: u16) {
  var rng = random.new(seed), ranking = Ranking(300)
  extremes = [F32(-0.0), F32(0), F32.from_bits(1), F32.max_value(), F32.infinity()]
  for bits in [each(0, 1, 2, 3, 63, 64, 65), rng.below(301), rng.below(20)] {
    confidences = List.filled_by(bits, _ => {
      if rng.chance(0.5) { extremes[rng.below(extremes.size)] } else { F32(rng.float()) }
    })

    expect_sort(edit ranking, confidences, rng.below(bits + 1))
  }
}

test "the bits are only sorted once the passes have run out" {
  confidences = List.filled_by(max_passes + 9, i => F32(i * 37 % 41))
  var ranking = Ranking(confidences.size)
  ranking.restart(confidences)
  for _ in 0..max_passes { _ = ranking.rank_next(confidences) }
  expect ranking.way is :exact

  _ = ranking.rank_next(confidences)
  expect ranking.way is :sorted
}

test "a sum of too many ranks sorts the bits before it makes any pass" {
  confidences = List.filled_by(max_passes + 9, i => F32(i * 37 % 41))
  count = each(0, 17, max_passes, max_passes + 1)
  var ranking = Ranking(confidences.size), expected = 0
  for lower, position in plain.by_trust(confidences) {
    if position < count { expected += lower + 1 }
  }

  ranking.restart(confidences)
  expect ranking.add_up_ranks(confidences, at => at < count) == expected
  expect (ranking.way is :sorted) == (count > max_passes)
  expect ranking.passes == if count > max_passes { 0 } else { count }
}
