// Times a search as the roster grows. Each sender has 100 bits, a known id in the first 32, and 40
// random checks. The frames are the last sender's, with three doubtful bits flipped.

import noiseguess { Decoder, KnownBit, ParityChecks, Roster, Sender, SureLevel }
import random { Rng }
import ../tests/helpers { random_checks_for }

const bits = 100

// Ids that count upward are so alike that most senders are candidates. Random ones seldom are.
table Load | senders: Size | counts_up: Bool | frames: Size {
  few      | 6             | true            | 20_000
  alike    | 1_000         | true            | 200
  unlike   | 10_000        | false           | 200
}

fn sender_of(sent: [Bool], edit rng: Rng) -> Sender {
  checks = ParityChecks(bits, random_checks_for(edit rng, sent, 40))
  known = List.filled_by(32, position => KnownBit { position, value: sent[position] })
  Sender { bits, known, tolerance: 6, checks }
}

fn time(load: Load, level: SureLevel?) {
  var rng = random.new(1), sent = List<Bool>(), senders = List<Sender>()
  for place in 0..load.senders {
    sent = List.filled_by(bits, at => {
      if load.counts_up and at < 32 { (place >> at) % 2 == 1 } else { rng.chance(0.5) }
    })

    senders.push(sender_of(sent, edit rng))
  }

  roster = Roster(senders)
  var decoder = Decoder(bits), taken = 0s, found = 0
  for _ in 0..load.frames {
    var frame = copy sent, confidences = List.filled_by(bits, _ => F32(rng.float()))
    for _ in 0..3 {
      at = rng.below(bits)
      frame[at] = not sent[at]
      confidences[at] = F32(0.08 * rng.float())
    }

    start = Clock.monotonic()
    outcome = decoder.decode_roster(edit frame, confidences, 10_000, roster, (_, _) => true, level)
    taken += Clock.monotonic() - start
    found += Int(outcome is :found(_))
  }

  name = if level is none { "{load.name}" } else { "{load.name}, with a level" }
  Console.print("{name}: {taken / load.frames} a frame, and {found} of {load.frames} found")
}

// This frame is nobody's, and the test says no. At level 5 each candidate has only 8 guesses, so
// the search goes through far more scores.
fn time_with_few_open_bits(level: SureLevel?) {
  roster = Roster(List.filled_by(1_000, place => {
    known =
      List.filled_by(32, position => KnownBit { position, value: (place >> position) % 2 == 1 })
    Sender { bits, known, tolerance: 6 }
  }))

  confidences = List.filled_by(bits, at => F32(if at < 35 { 1 } else { 9 }))
  var decoder = Decoder(bits), frame = List.filled(bits, false), asked = 0
  frames = 100
  start = Clock.monotonic()
  for _ in 0..frames {
    _ = decoder.decode_roster(edit frame, confidences, 10_000, roster, (_, _) => {
      asked += 1
      false
    }, level)
  }

  taken = Clock.monotonic() - start
  name = if level is none { "hopeless" } else { "hopeless, with a level" }
  Console.print("{name}: {taken / frames} a frame, for {asked / frames} guesses")
}

fn main() {
  for load in Load.all {
    time(load, none)
    time(load, SureLevel(0.5))
  }

  time_with_few_open_bits(none)
  time_with_few_open_bits(SureLevel(5.0))
}
