// A sure level's cases, each worked out by hand.

import noiseguess { Decoder, LevelError, Roster, RosterOutcome, RosterRepair, Sender, SureLevel }
import ./five_bits { Codes, Decoded, begins, hear }
import ./helpers { bits_of, text_of }

test "a sure level is 0 or more, and its refusal says what was wrong" {
  confidence = each(F32(-0.0), F32(0), F32(3.5), F32.infinity())
  expect SureLevel(confidence).confidence == confidence
  expect SureLevel(each(F32(-1), F32(-1e-45), -F32.infinity(), F32.nan())) fails LevelError { .. }
  expect "{LevelError { confidence: -1.0 }}" == "the sure level -1 is negative or NaN"
}

test "a level above the bits that a repair needs leaves that repair alone" {
  codes = each(Codes.by_test, Codes.by_check)
  decoded = hear("AB", "01100", [5.0, 1.0, 2.0, 3.0, 4.0], 100, codes, SureLevel(3.0))
  expect decoded.outcome == :found(RosterRepair { sender: 0, flips: 2, guesses: 4 })
  expect decoded.bits == "00000"
  expect decoded == hear("AB", "01100", [5.0, 1.0, 2.0, 3.0, 4.0], 100, codes)
}

test "a bit that's just at the level is sure, and its repair is lost" {
  (budget, codes) = (each(1, 2, 100), each(Codes.by_test, Codes.by_check))
  decoded = hear("AB", "01100", [5.0, 1.0, 2.0, 3.0, 4.0], budget, codes, SureLevel(2.0))
  expect decoded.outcome == :gave_up(if budget == 1 { :out_of_budget } else { :no_valid_message })
  expect decoded.bits == "01100"
  expect decoded.asked.join(", ")
    == if codes is :by_test and budget > 1 { "01100 B, 00100 A" } else { "01100 B" }
}

test "a level can change the sender, and a repair counts only the guesses that are left" {
  codes = each(Codes.by_test, Codes.by_check)
  higher = hear("BA", "01100", [5.0, 1.0, 2.0, 3.0, 4.0], 100, codes, SureLevel(3.5))
  expect higher.outcome == :found(RosterRepair { sender: 0, flips: 1, guesses: 4 })
  expect higher.bits == "01110"

  lower = hear("BA", "01100", [5.0, 1.0, 2.0, 3.0, 4.0], 100, codes, SureLevel(3.0))
  expect lower.outcome == :found(RosterRepair { sender: 1, flips: 2, guesses: 4 })
  expect lower.bits == "00000"
  expect lower.asked.join(", ")
    == if codes is :by_test {
      "01100 B, 01000 B, 00100 A, 00000 A"
    } else {
      "01100 B, 01000 B, 00000 A"
    }
}

test "with a level, there's no valid message once the guesses that are left have been tried" {
  all = "00100 A,00000 A,00110 A,01100 B,00010 A,01000 B,01110 B,01010 B"
  budget = each(0..10)
  decoded = hear("AB", "00100", [5.0, 2.0, 1.0, 3.0, 4.0], budget, :always_no, SureLevel(4.0))
  expect decoded.outcome == :gave_up(if budget < 8 { :out_of_budget } else { :no_valid_message })
  expect decoded.bits == "00100"
  expect decoded.asked.join(",") == all.split(',').list().first_items(budget).join(",")
}

test "an infinite confidence is only sure with a level" {
  (infinity, codes) = (F32.infinity(), each(Codes.by_test, Codes.by_check))
  var confidences = [infinity; 5]
  unsure = hear("A", "00100", confidences, 100, codes)
  expect unsure.outcome == :found(RosterRepair { sender: 0, flips: 1, guesses: 2 })
  expect unsure.bits == "00000"
  expect hear("A", "00100", confidences, 100, codes, SureLevel(infinity)).outcome
    == :gave_up(:no_valid_message)

  confidences[4] = 9.0
  decoded = hear("A", "00100", confidences, 100, codes, SureLevel(infinity))
  expect decoded.outcome == :found(RosterRepair { sender: 0, flips: 1, guesses: 2 })
  expect decoded.bits == "00101"
}

test "a level of 0 makes every bit sure, whichever zero has a sign" {
  (level, codes) = (SureLevel(each(F32(0), F32(-0.0))), each(Codes.by_test, Codes.by_check))
  confidences: [F32; 5] = [1.0, 1.0, 0.0, -0.0, 1.0]
  expect hear("A", "00110", confidences, 100, codes, level).outcome
    == :found(RosterRepair { sender: 0, flips: 0, guesses: 1 })

  expect hear("A", "00100", confidences, each(1, 100), codes, level).outcome
    == :gave_up(:no_valid_message)

  expect hear("A", "00100", confidences, 0, codes, level).outcome == :gave_up(:out_of_budget)
  expect hear("A", "0000", [1.0; 4], 100, codes, level).outcome == :gave_up(:unknown_sender)
}

fn decode_untested(
  edit decoder: Decoder,
  edit bits: [Bool],
  roster: Roster,
  sure: F32,
) -> RosterOutcome {
  decoder.decode_roster(
    edit bits,
    [5.0, 1.0, 2.0, 3.0, 4.0],
    100,
    roster,
    (_, _) => panic("no test is asked"),
    level: SureLevel(sure),
  )
}

test "a bad level is refused before anything is asked or changed, even with an empty roster" {
  roster = Roster(if each(true, false) { [begins("00"), begins("01")] } else { [] })
  var decoder = Decoder(5), bits = bits_of("01100")
  confidence = each(F32(-1), F32.nan())
  expect decode_untested(edit decoder, edit bits, roster, confidence) fails LevelError { .. }
  expect bits == bits_of("01100")
}

test "a candidate has no guesses if a sure bit would have to be put right" {
  (level, codes) = (SureLevel(4.0), each(Codes.by_test, Codes.by_check))
  confidences: [F32; 5] = [5.0, 4.0, 1.0, 2.0, 4.0]
  expect hear("A", "01000", confidences, each(0, 100), codes, level)
    == Decoded { outcome: :gave_up(:no_valid_message), bits: "01000", asked: [] }

  decoded = hear(each("AB", "BA"), "01000", confidences, 4, :always_no, level)
  expect decoded.outcome == :gave_up(:no_valid_message)
  expect decoded.asked.join(", ") == "01000 B, 01100 B, 01010 B, 01110 B"
}

test "too low a level can't make a lone candidate look like a stranger" {
  expect hear("A", "01000", [5.0, 5.0, 1.0, 1.0, 1.0], each(0, 100), :by_test, SureLevel(5.0))
    == Decoded { outcome: :gave_up(:no_valid_message), bits: "01000", asked: [] }
}

test "a long frame with ten bits that aren't sure has 1,024 guesses" {
  budget = each(1_023, 1_024, 1_000_000_000)
  roster = Roster([Sender { bits: 100, known: [], tolerance: 0 }])
  confidences = List.filled_by(100, at => F32(100 - at))
  var decoder = Decoder(100), bits = List.filled(100, false), asked = List<Text>()
  outcome = decoder.decode_roster(edit bits, confidences, budget, roster, (_, guess) => {
    asked.push(text_of(guess))
    false
  }, SureLevel(11.0))

  expect outcome == :gave_up(if budget == 1_023 { :out_of_budget } else { :no_valid_message })
  expect asked.size == min(budget, 1_024) and Set.of(asked).size == asked.size
  expect asked.all(guess => guess.starts_with("0".repeat(90)))
  expect not bits.has(true)
}
