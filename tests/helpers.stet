// What the tests, the scripts and the benchmarks share, apart from the plain decoder.

import noiseguess { ParityCheck, ParityChecks }
import random { Rng }

// This is `expect` for a script or a benchmark.
pub fn check(holds: Bool, rule: Str) {
  if not holds { panic("it isn't true that {rule}") }
}

// Reads bits from text such as "0110".
pub fn bits_of(text: Str) -> List<Bool> { text.bytes.map(digit => digit == '1') }

pub fn text_of(bits: [Bool]) -> Text { bits.map(bit => "{Int(bit)}").join("") }

pub fn count_flips(before: [Bool], after: [Bool]) -> Size {
  require before.size == after.size

  List.filled_by(before.size, at => before[at] != after[at]).count(differs => differs)
}

pub fn random_bits(edit rng: Rng, bits: Size) -> List<Bool> {
  List.filled_by(bits, _ => rng.chance(0.5))
}

// Each check is on about half of the bits. There may be no message that passes them all.
pub fn random_checks(edit rng: Rng, bits: Size, count: Size) -> List<ParityCheck> {
  List.filled_by(count, _ => {
    ParityCheck { positions: random_positions(edit rng, bits), is_odd: rng.chance(0.5) }
  })
}

// The same, but `sent` passes them all.
pub fn random_checks_for(edit rng: Rng, sent: [Bool], count: Size) -> List<ParityCheck> {
  List.filled_by(count, _ => {
    positions = random_positions(edit rng, sent.size)
    ParityCheck { is_odd: positions.count(at => sent[at]) % 2 == 1, positions }
  })
}

fn random_positions(edit rng: Rng, bits: Size) -> List<Size> {
  List.filled_by<Size>(bits, at => at).filter(_ => rng.chance(0.5))
}

// Returns a code whose only valid message is this one.
pub fn checks_passing_only(message: [Bool]) -> ParityChecks {
  ParityChecks(message.size, List.filled_by(message.size, at => {
    ParityCheck { positions: [at], is_odd: message[at] }
  }))
}
