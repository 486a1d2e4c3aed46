// A roster's cases, each worked out by hand.

import noiseguess {
  Decoder, InputError, KnownBit, ParityChecks, Repair, Roster, RosterError, RosterRepair, Sender,
  SureLevel,
}
import ./five_bits { Codes, Decoded, begins, hear }
import ./helpers { bits_of, text_of }

fn also_knowing(sender: Sender, position: Size, value: Bool) -> Sender {
  Sender { ..sender, known: sender.known + [KnownBit { position, value }] }
}

test "a roster is refused, naming the sender that's wrong" {
  (a, b) = (begins("00"), begins("01"))
  value = each(false, true)
  expect Roster([a, also_knowing(b, 5, value)]) fails :outside_message(1, 5)
  expect Roster([a, also_knowing(b, 0, value)]) fails :repeated_position(1, 0)

  code_bits = each(4, 7)
  mismatched = Sender { ..b, checks: ParityChecks(code_bits, []) }
  expect Roster([a, mismatched, mismatched]) fails :wrong_length_for_code(1, 5, code_bits)
}

test "a roster's refusal says what was wrong" {
  expect "{RosterError.outside_message(1, 5)}" == "sender 1 has known bit 5, which is past the end"
  expect "{RosterError.repeated_position(1, 0)}" == "sender 1 has known bit 0 twice"
  expect "{RosterError.wrong_length_for_code(1, 5, 7)}"
    == "sender 1 has 5 bits, but its checks are for 7"
}

test "the candidates' guesses go by score, and share one budget" {
  codes = each(Codes.by_test, Codes.by_check)
  decoded = hear("AB", "01100", [5.0, 1.0, 2.0, 3.0, 4.0], each(4, 100), codes)
  expect decoded.outcome == :found(RosterRepair { sender: 0, flips: 2, guesses: 4 })
  expect decoded.bits == "00000"
  expect decoded.asked.join(", ")
    == if codes is :by_test {
      "01100 B, 00100 A, 01000 B, 00000 A"
    } else {
      "01100 B, 01000 B, 00000 A"
    }

  short = hear("AB", "01100", [5.0, 1.0, 2.0, 3.0, 4.0], 3, codes)
  expect short.outcome == :gave_up(:out_of_budget) and short.bits == "01100"
}

test "of two guesses with the same score, the earlier sender's goes first" {
  codes = each(Codes.by_test, Codes.by_check)
  decoded = hear("BA", "01100", [5.0, 1.0, 2.0, 3.0, 4.0], 100, codes)
  expect decoded.outcome == :found(RosterRepair { sender: 0, flips: 1, guesses: 4 })
  expect decoded.bits == "01110"
  expect decoded.asked.join(", ")
    == if codes is :by_test {
      "01100 B, 01000 B, 00100 A, 01110 B"
    } else {
      "01100 B, 01000 B, 01110 B"
    }
}

test "a sender past its tolerance gets no guesses, and giving up puts no known bit right" {
  codes = each(Codes.by_test, Codes.by_check)
  decoded = hear("AB", "10100", [1.0; 5], 100, codes)
  expect decoded.outcome == :found(RosterRepair { sender: 0, flips: 2, guesses: 2 })
  expect decoded.bits == "00000"
  expect decoded.asked.join(", ") == if codes is :by_test { "00100 A, 00000 A" } else { "00000 A" }

  short = hear("AB", "10100", [1.0; 5], each(0, 1), codes)
  expect short.outcome == :gave_up(:out_of_budget) and short.bits == "10100"
}

test "with no candidate the sender is unknown, whatever the budget, unless the call is refused" {
  (names, frame) = each(("A", "11000"), ("AB", "0000"), ("", "00000"))
  (budget, codes) = (each(0, 100), each(Codes.by_test, Codes.by_check))
  var confidences = List.filled(frame.size, F32(1))
  expect hear(names, frame, confidences, budget, codes)
    == Decoded { outcome: :gave_up(:unknown_sender), bits: frame, asked: [] }

  confidences[2] = each(F32(-1), F32.nan())
  expect hear(names, frame, confidences, budget, codes) fails InputError.bad_confidence(2)
  expect hear(names, "000", [1.0], budget, codes) fails InputError.wrong_confidence_count(3, 1)
  expect hear(names, "000000", [1.0; 6], budget, codes) fails InputError.too_long(6, 5)
}

test "there's only no valid message once every candidate's every guess has been tried" {
  all = "00100 A,00000 A,00110 A,01100 B,00101 A,00010 A,01000 B,00001 A,"
    + "01110 B,00111 A,01101 B,01010 B,00011 A,01001 B,01111 B,01011 B"
  budget = each(0..18)
  decoded = hear("AB", "00100", [5.0, 2.0, 1.0, 3.0, 4.0], budget, :always_no)
  expect decoded.outcome == :gave_up(if budget < 16 { :out_of_budget } else { :no_valid_message })
  expect decoded.bits == "00100"
  expect decoded.asked.join(",") == all.split(',').list().first_items(budget).join(",")
}

test "a sender whose bits are all known has exactly one guess" {
  roster = Roster([begins("01101")])
  var decoder = Decoder(5), bits = bits_of("01100")
  expect decoder.decode_roster(edit bits, [1.0; 5], 1, roster, (_, _) => false)
    == :gave_up(:no_valid_message)

  expect decoder.decode_roster(edit bits, [1.0; 5], 1, roster, (_, _) => true)
    == :found(RosterRepair { sender: 0, flips: 1, guesses: 1 })

  expect bits == bits_of("01101")
}

test "a message that's guessed for two senders counts twice, even an empty one" {
  silent = Sender { bits: 0, known: [], tolerance: 0 }
  var decoder = Decoder(0), bits = bits_of("")
  expect decoder.decode_roster(edit bits, [], 9, Roster([silent, silent]), (place, _) => place == 1)
    == :found(RosterRepair { sender: 1, flips: 0, guesses: 2 })
}

fn has_even_ones(_sender: Size, guess: [Bool]) -> Bool { guess.count(bit => bit) % 2 == 0 }

test "a tolerance may be more than the number of known bits" {
  roster = Roster([Sender { ..begins("00"), tolerance: 9 }])
  var decoder = Decoder(5), bits = bits_of("11100")
  expect decoder.decode_roster(edit bits, [5.0, 4.0, 3.0, 2.0, 1.0], 100, roster, has_even_ones)
    == :found(RosterRepair { sender: 0, flips: 3, guesses: 2 })

  expect bits == bits_of("00101")
}

test "a roster may have a sender that's too long for the decoder, and the same sender twice" {
  roster = Roster([Sender { bits: 200, known: [], tolerance: 0 }, begins("00"), begins("00")])
  var decoder = Decoder(5), bits = bits_of("00100")
  expect decoder.decode_roster(edit bits, [5.0, 4.0, 1.0, 2.0, 3.0], 100, roster, has_even_ones)
    == :found(RosterRepair { sender: 1, flips: 1, guesses: 3 })

  expect bits == bits_of("00000")
}

test "senders that know different bits each rank their own free ones" {
  roster = Roster(List.filled_by(2, position => {
    Sender { bits: 4, known: [KnownBit { position, value: false }], tolerance: 0 }
  }))

  var decoder = Decoder(4), bits = bits_of("0000"), asked = List<Text>()
  outcome = decoder.decode_roster(edit bits, [1.0, 2.0, 3.0, 4.0], 100, roster, (sender, guess) => {
    asked.push("{text_of(guess)} {sender}")
    false
  })

  expect outcome == :gave_up(:no_valid_message)
  expect asked.join(",")
    == "0000 0,0000 1,0100 0,1000 1,0010 0,0010 1,0001 0,0110 0,"
      + "0001 1,1010 1,0101 0,1001 1,0011 0,0011 1,0111 0,1011 1"
}

// So many known bits differ that the frame is sorted, which mustn't affect the next message.
test "1,500 known bits are put right, with or without a level, and then the decoder starts afresh" {
  known = List.filled_by(1_500, position => KnownBit { position, value: true })
  roster = Roster([Sender { bits: 2_000, known, tolerance: 1_500 }])
  confidences = List.filled_by(2_000, at => F32(if at < 1_503 { 1 } else { 2 }))
  level: SureLevel? = if each(false, true) { SureLevel(2.0) } else { none }
  var decoder = Decoder(2_000), bits = List.filled(2_000, false), asked = 0
  outcome = decoder.decode_roster(edit bits, confidences, 100, roster, (_, guess) => {
    asked += 1
    guess[1_503]
  }, level)

  if level is none {
    expect outcome == :found(RosterRepair { sender: 0, flips: 1_501, guesses: 6 })
    expect bits == List.filled_by(2_000, at => at < 1_500 or at == 1_503)
  } else {
    expect outcome == :gave_up(:no_valid_message) and asked == 8 and not bits.has(true)
  }

  var next = bits_of("0111")
  expect decoder.decode(edit next, [4.0, 3.0, 1.0, 2.0], 100, guess => has_even_ones(0, guess))
    == :found(Repair { flips: 1, guesses: 2 })

  expect next == bits_of("0101")
}
