// The limits that README warns of. Each follows from the order of guesses that the spec gives.

import noiseguess { Decoder, KnownBit, Outcome, Repair, Roster, RosterRepair, Sender, SureLevel }
import ../demo/codes { Code }
import ./helpers { bits_of, count_flips }

fn with_ones(code: Code, ones: [Int]) -> List<Bool> {
  List.filled_by(code.bits(), at => ones.has(at))
}

// Decodes the Hamming code's zeros with one bit flipped, and every confidence the same.
fn hear_one_flip(at: Size, budget: Size, max_flips: Size) -> (Outcome, List<Bool>) {
  checks = Code.hamming.parity_checks() else never
  arrived = with_ones(:hamming, [at])
  var decoder = Decoder(88), bits = copy arrived
  outcome = decoder.decode_linear(edit bits, [1.0; 88], budget, checks, guess => {
    count_flips(arrived, guess) <= max_flips
  })

  (outcome, bits)
}

// Returns how many of the 88 are repaired, how many run out of budget, and how many are wrong.
fn count_single_flips(budget: Size, max_flips: Size) -> (Int, Int, Int) {
  heard = List.filled_by(88, at => hear_one_flip(at, budget, max_flips))
  (
    heard.count(((outcome, bits)) => outcome is :found(_) and not bits.has(true)),
    heard.count(((outcome, _)) => outcome is :gave_up(:out_of_budget)),
    heard.count(((outcome, bits)) => outcome is :found(_) and bits.has(true)),
  )
}

test "with equal confidences, three early flips come before one late one" {
  expect hear_one_flip(87, 10_000, 88)
    == (:found(Repair { flips: 3, guesses: 14 }), with_ones(:hamming, [0, 1, 2, 87]))

  var decoder = Decoder(88), bits = with_ones(:hamming, [87]), confidences = [F32(1); 88]
  confidences[87] = 0.5
  expect decoder.decode(edit bits, confidences, 10_000, guess => Code.hamming.is_valid(guess))
    == :found(Repair { flips: 1, guesses: 2 })

  expect not bits.has(true)
}

test "with equal confidences, most single wrong bits aren't repaired, whatever the budget" {
  expect count_single_flips(10_000, 88) == (28, 36, 24)
  expect count_single_flips(2_000_000, 88) == (37, 0, 51)
}

test "a rule of one flip at most repairs each single wrong bit that the budget reaches" {
  expect hear_one_flip(87, 2_000_000, 1)
    == (:found(Repair { flips: 1, guesses: 1_617_800 }), with_ones(:hamming, []))

  expect count_single_flips(2_000_000, 1) == (88, 0, 0)
  expect count_single_flips(10_000, 1) == (42, 46, 0)
}

test "19 check bits don't stop a wrong message that's four flips from the right one" {
  var decoder = Decoder(99), bits = with_ones(:grid, [0, 1]), confidences = [F32(1); 99]
  (confidences[10], confidences[11]) = (0.5, 0.5)
  expect decoder.decode(edit bits, confidences, 100, guess => Code.grid.is_valid(guess))
    == :found(Repair { flips: 2, guesses: 5 })

  expect bits == with_ones(:grid, [0, 1, 10, 11])
}

test "a frame can be credited to a sender whose id is one bit from the right one's" {
  roster = Roster([false, true].map(value => {
    known = [KnownBit { position: 0, value: false }, KnownBit { position: 1, value }]
    Sender { bits: 5, known, tolerance: 1 }
  }))

  var decoder = Decoder(5), bits = bits_of("01000")  // Sender 0 sent 00000.
  outcome = decoder.decode_roster(edit bits, [5.0, 4.0, 1.0, 2.0, 3.0], 100, roster, (_, guess) => {
    guess.count(bit => bit) % 2 == 0
  })

  expect outcome == :found(RosterRepair { sender: 1, flips: 1, guesses: 2 })
  expect bits == bits_of("01100")
}

test "a level can leave a large roster with fewer guesses than the budget" {
  roster = Roster(List.filled_by(1_000, place => {
    known =
      List.filled_by(32, position => KnownBit { position, value: (place >> position) % 2 == 1 })
    Sender { bits: 100, known, tolerance: 6 }
  }))

  confidences = List.filled_by(100, at => F32(if at < 35 { 1 } else { 9 }))
  level: SureLevel? = if each(false, true) { SureLevel(5.0) } else { none }
  var decoder = Decoder(100), bits = List.filled(100, false), asked = 0
  outcome = decoder.decode_roster(edit bits, confidences, 10_000, roster, (_, _) => {
    asked += 1
    false
  }, level)

  expect asked == if level is none { 10_000 } else { 6_768 }
  expect outcome == :gave_up(if level is none { :out_of_budget } else { :no_valid_message })
}
