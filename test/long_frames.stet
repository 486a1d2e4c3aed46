// Times a roster's search for one sender's frame of a million bits.

import noiseguess { Decoder, KnownBit, Roster, RosterOutcome, RosterRepair, Sender, SureLevel }
import tasks

const bits = 1_000_000
const budget = 10_000

// A search should take about a second at most. This leaves room for a slower machine.
const time_limit = 2s

fn check(holds: Bool, rule: Str) {
  if not holds { panic("it isn't true that {rule}") }
}

// The frame is all zeros.
data Scene { sender: Sender, confidences: List<F32>, level: SureLevel? = none }

data Decoded { outcome: RosterOutcome, message: List<Bool>, asked: Size }

// A slow search is stopped, since it could go on for hours.
fn Scene.decode_in_time(self, is_valid: concurrent fn([Bool]) -> Bool) -> Decoded {
  roster = Roster([@sender])
  tasks.isolated(limits: tasks.Limits { cpu: :total(time_limit) }, () => {
    var decoder = Decoder(bits), message = List.filled(bits, false), asked = 0
    outcome = decoder.decode_roster(edit message, @confidences, budget, roster, (_, guess) => {
      asked += 1
      is_valid(guess)
    }, @level)

    Decoded { outcome, message, asked }
  })
}

fn Scene.use_the_whole_budget(self) {
  decoded = @decode_in_time(_ => false)
  check(decoded.asked == budget, "the whole budget is used")
  check(
    decoded.outcome == :gave_up(:out_of_budget) and not decoded.message.has(true),
    "it gives up cleanly",
  )
}

// Its first 100,000 bits are known, and the first few of those are ones.
fn sender_with_ones(ones: Size) -> Sender {
  known = List.filled_by(100_000, position => KnownBit { position, value: position < ones })
  Sender { bits, known, tolerance: ones }
}

fn pass_over_the_least_trusted_bits() {
  scene = Scene { sender: sender_with_ones(0), confidences: List.filled(bits, F32(1)) }
  scene.use_the_whole_budget()

  decoded = scene.decode_in_time(guess => guess[100_000] and guess[100_001])
  check(
    decoded.outcome == :found(RosterRepair { sender: 0, flips: 2, guesses: 5 }),
    "the first two free bits are flipped on the fifth guess",
  )
}

fn put_a_thousand_known_bits_right() {
  confidences = List.filled_by(bits, at => F32(7_919 * at % 1_000_003))
  Scene { sender: sender_with_ones(1_000), confidences }.use_the_whole_budget()
}

fn main() {
  pass_over_the_least_trusted_bits()
  put_a_thousand_known_bits_right()
}
