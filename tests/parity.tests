import noiseguess { ParityCheck, ParityChecks }
import random
import ./plain { bits_of }

fn hamming_7_4() -> ParityChecks {
  ParityChecks(7, [
    ParityCheck { positions: [0, 2, 4, 6] },
    ParityCheck { positions: [1, 2, 5, 6] },
    ParityCheck { positions: [3, 4, 5, 6] },
  ])
}

// Returns checks that `sent` passes, each on about half of its bits.
fn random_checks(edit rng: random.Rng, sent: [Bool], count: Size) -> List<ParityCheck> {
  List.filled_by(count, _ => {
    positions = List.filled_by<Size>(sent.size, i => i).filter(_ => rng.chance(0.5))
    ParityCheck { is_odd: positions.count(at => sent[at]) % 2 == 1, positions }
  })
}

test "the Hamming code accepts 16 of its 128 words, and none of another length" {
  checks = hamming_7_4()
  words = List.filled_by(128, n => bits_of(n.to_radix(2, 7)))
  expect words.count(word => checks.accepts(word)) == 16
  expect checks.accepts(bits_of("0110011")) and not checks.accepts(bits_of("0110111"))
  expect not checks.accepts(bits_of("000000")) and not checks.accepts(bits_of("00000000"))
}

test "every check counts, however many there are" (seed: u16) {
  var rng = random.new(seed)
  count = each(1, 63, 64, 65, 130)
  sent = List.filled_by(rng.below(100), _ => rng.chance(0.5))
  var checks = random_checks(edit rng, sent, count)
  expect ParityChecks(sent.size, checks).accepts(sent)

  edit broken = checks[each(0, rng.below(count), count - 1)]
  broken.is_odd = not broken.is_odd
  expect not ParityChecks(sent.size, checks).accepts(sent)
}

test "checks agree with counting the bits" (seed: u16) {
  var rng = random.new(seed)
  checks = random_checks(edit rng, List.filled_by(6, _ => rng.chance(0.5)), rng.below(5))
  prepared = ParityChecks(6, checks)
  for n in 0..64 {
    word = bits_of(n.to_radix(2, 6))
    expect prepared.accepts(word) == plain.passes(checks, word)
  }
}

test "a check with a bad position is refused" {
  good = ParityCheck { positions: [0, 3] }
  expect ParityChecks(4, [good, ParityCheck { positions: [4] }]) fails :outside_message(1, 4)
  expect ParityChecks(4, [good, ParityCheck { positions: [2, 0, 2] }]) fails :repeated_position(
    1,
    2,
  )
}
