// Runs the built package with rosters, at sizes that would be too slow for an ordinary test.

import noiseguess { Decoder, KnownBit, Roster, RosterRepair, Sender, SureLevel }
import ../demo/lorry { Settings }
import ../tests/helpers { check }

fn drive_with_a_roster() {
  told = Settings { messages: 100_000, noise: 0.5, budget: 10_000, seed: 1, uses_checks: true }
  settings = Settings { ..told, uses_roster: true }
  start = Clock.monotonic()
  _ = lorry.simulate_drive(Settings { ..settings, noise: 0.38 })
  check(Clock.monotonic() - start < 10s, "100,000 messages take only seconds with a roster")

  tallies = lorry.simulate_drive(settings)
  check(
    tallies.map(tally => tally.intact) == lorry.simulate_drive(told).map(tally => tally.intact),
    "a roster doesn't change which messages are intact",
  )
  check(tallies.sum(tally => tally.intact) == 14_388, "a roster doesn't change the noise")
  check(tallies.sum(tally => tally.wrong) < 2_996, "fewer are wrong with a roster")
  check(
    2 * tallies.sum(tally => tally.gave_up) < 9_235,
    "under half as many are lost with a roster",
  )
  check(
    tallies == lorry.simulate_drive(Settings { ..settings, uses_checks: false }),
    "parity checks don't change the counts with a roster",
  )
}

// Only the last sender can pass, and its handicap is in the millions. All the others are candidates
// whose guesses run out long before that.
fn name_the_sender_of_a_long_frame() {
  bits = 10_000
  var decoder = Decoder(bits), message = List.filled(bits, false)
  confidences = List.filled_by(bits, at => F32(bits - at))
  zeros = List.filled_by(bits - 2, position => KnownBit { position, value: false })
  ones = List.filled_by(300, position => KnownBit { position, value: true })
  var senders = List.filled(100, Sender { bits, known: zeros, tolerance: 0 })
  senders.push(Sender { bits, known: ones, tolerance: 300 })
  outcome = decoder.decode_roster(
    edit message,
    confidences,
    1_000,
    Roster(senders),
    (sender, guess) => { sender == 100 and guess[bits - 2] },
  )

  check(
    outcome == :found(RosterRepair { sender: 100, flips: 301, guesses: 403 }),
    "a search goes on to a far higher score",
  )
}

// Only the last ten bits aren't sure, so the search has to end long before its budget does.
fn give_up_on_a_frame_of_sure_bits(bits: Size, limit: Duration) {
  var decoder = Decoder(bits), message = List.filled(bits, false), asked = 0
  confidences = List.filled_by(bits, at => F32(bits - at))
  roster = Roster([Sender { bits, known: [], tolerance: 0 }])
  start = Clock.monotonic()
  outcome = decoder.decode_roster(edit message, confidences, 1_000_000_000, roster, (_, _) => {
    asked += 1
    false
  }, level: SureLevel(11.0))

  check(Clock.monotonic() - start < limit, "no time goes on the patterns that flip a sure bit")
  check(outcome == :gave_up(:no_valid_message) and asked == 1_024, "ten bits have 1,024 guesses")
}

fn main() {
  drive_with_a_roster()
  name_the_sender_of_a_long_frame()
  give_up_on_a_frame_of_sure_bits(100, 500ms)
  give_up_on_a_frame_of_sure_bits(1_000_000, 10s)
}
