// Two senders of five bits, A and B, which most cases in roster.tests and levels.tests use.

import noiseguess {
  Decoder, KnownBit, ParityCheck, ParityChecks, Roster, RosterOutcome, Sender, SureLevel,
}
import ./helpers { bits_of, text_of }

// A sender of five bits, with a tolerance of 1, whose messages are known to begin with these.
pub fn begins(start: Str) -> Sender {
  values = bits_of(start)
  known = List.filled_by(values.size, position => KnownBit { position, value: values[position] })
  Sender { bits: 5, known, tolerance: 1 }
}

// What a call did. Each of `asked` is a guess and its sender's name, as in "01100 B".
pub data Decoded { outcome: RosterOutcome, bits: Text, asked: List<Text> }

// How A's even number of ones is judged, or else that nobody's message is ever valid.
pub type Codes = by_test | by_check | always_no

// `names` lists the roster. A's messages begin 00, and B's begin 01 and have exactly three ones.
pub fn hear(
  names: Str,
  frame: Str,
  confidences: [F32],
  budget: Size,
  codes: Codes,
  level: SureLevel? = none,
) -> Decoded {
  var a = begins("00")
  if codes is :by_check {
    a.checks = ParityChecks(5, [ParityCheck { positions: [0, 1, 2, 3, 4] }])
  }

  roster = Roster(names.bytes.map(name => if name == 'A' { a } else { begins("01") }))

  var decoder = Decoder(5), bits = bits_of(frame), asked = List<Text>()
  outcome = decoder.decode_roster(edit bits, confidences, budget, roster, (sender, guess) => {
    asked.push("{text_of(guess)} {Char(names[sender])}")
    ones = guess.count(bit => bit)
    codes is not :always_no
      and if names[sender] == 'A' { codes is :by_check or ones % 2 == 0 } else { ones == 3 }
  }, level)

  Decoded { outcome, bits: text_of(bits), asked }
}
