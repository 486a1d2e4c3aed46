// Counts the frames that are credited to the wrong one of two senders, as their ids get further
// apart. They take turns, and have the same code and a tolerance of 6.

import noiseguess { Decoder, KnownBit, Roster, Sender }
import random
import ../demo/codes { Code }

const id_bits = 32
const frames = 100_000
const noise = 0.5

fn count_mix_ups(code: Code, apart: Size) -> Size {
  var rng = random.new(1), decoder = Decoder(code.bits()), mix_ups = 0
  first = List.filled_by(id_bits, _ => rng.chance(0.5))
  second = List.filled_by(id_bits, at => first[at] != (at >= id_bits - apart))
  ids = [first, second]
  roster = Roster(ids.map(id => {
    known = List.filled_by(id_bits, position => KnownBit { position, value: id[position] })
    Sender { bits: code.bits(), known, tolerance: 6, checks: code.parity_checks() }
  }))

  for turn in 0..frames {
    sender = turn % 2
    var sent = ids[sender] + List.filled_by(code.bits() - id_bits, _ => rng.chance(0.5))
    code.seal(edit sent)
    levels = sent.map(bit => F32((if bit { 1.0 } else { -1.0 }) + noise * rng.normal()))
    var frame = levels.map(level => level > 0.0)
    confidences = levels.map(level => level.abs())
    outcome = decoder.decode_roster(edit frame, confidences, 10_000, roster, (_, _) => true)
    mix_ups += Int(outcome is :found(repair) and repair.sender != sender)
  }

  mix_ups
}

fn main() {
  for code in [Code.hamming, Code.crc_16] {
    for apart in [1, 2, 4, 8, 16] {
      Console.print("{code.title}, {apart} apart: {count_mix_ups(code, apart)} of {frames}")
    }
  }
}
