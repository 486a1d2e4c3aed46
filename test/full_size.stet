// Runs the built package at sizes that would be too slow for an ordinary test.

import noiseguess { Decoder, ParityCheck, ParityChecks, Repair }
import random
import ../demo/codes
import ../demo/lorry { Settings, Wheel }
import ../tests/helpers { check, checks_passing_only, random_bits, random_checks_for }

fn drive_a_hundred_thousand_messages() {
  settings = Settings { messages: 100_000, noise: 0.38, budget: 10_000, seed: 1, uses_checks: true }
  start = Clock.monotonic()
  tallies = lorry.simulate_drive(settings)
  check(Clock.monotonic() - start < 10s, "100,000 messages take only seconds")
  check(tallies.sum(tally => tally.sent()) == 100_000, "every message is counted")
  check(tallies.sum(tally => tally.repaired) > 30_000, "about a third are repaired")
  check(tallies.sum(tally => tally.wrong + tally.gave_up) < 200, "few are wrong or lost")

  // These are the counts from one core drawing every number in turn.
  check(
    tallies.map(tally => tally.intact) == [14_361, 14_056, 11_094, 11_123, 6_942, 7_229],
    "recording the noise on other cores doesn't change it",
  )
  check(
    tallies == lorry.simulate_drive(Settings { ..settings, uses_checks: false }),
    "parity checks don't change the counts",
  )
}

fn count_wrong_messages_at_a_small_budget() {
  settings = Settings { messages: 600_000, noise: 0.5, budget: 100, seed: 1, uses_checks: true }
  wrong = lorry.simulate_drive(settings).map(tally => tally.wrong)
  check(
    wrong[Int(Wheel.front_right)] == 279 and wrong[Int(Wheel.rear_right)] == 990,
    "the parity grid and mod 1000003 have far more wrong messages than luck would give",
  )
}

fn try_every_pattern_of_22_bits() {
  bits = 22
  var decoder = Decoder(bits), message = List.filled(bits, false)
  var seen = List.filled(1 << bits, false), last_sum = 0
  confidences = List.filled_by(bits, at => F32(at))  // So position `at` has rank `at + 1`.
  outcome = decoder.decode(edit message, confidences, 1 << 56, guess => {
    var sum = 0
    for at, is_flipped in guess { sum += Int(is_flipped) * (at + 1) }
    check(sum >= last_sum, "no higher sum comes before a lower")
    check(not replace(edit seen[Int(codes.read_number(guess))], true), "no pattern comes twice")
    last_sum = sum
    false
  })

  check(outcome == :gave_up(:no_valid_message), "the decoder says that it tried everything")
  check(seen.all(is_seen => is_seen), "no pattern is skipped")

  // Only the very last pattern passes these.
  all_set = checks_passing_only(List.filled(bits, true))
  check(
    decoder.decode_linear(edit message, confidences, 1 << 56, all_set)
      == :found(Repair { flips: bits, guesses: 1 << bits }),
    "a search by parity checks counts every pattern",
  )
}

// The budgets reach each of the sieve's stages, and go past the last. A further rule turns down
// half of the words that pass the checks.
fn search_long_by_checks_and_by_test() {
  var rng = random.new(1), decoder = Decoder(130)
  for count in 8..=24 {
    for _ in 0..(if count <= 20 { 16 } else { 4 }) {
      bits = rng.between(18, 130)
      budget = rng.between(1 << count, 2 << count)
      checks = ParityChecks(bits, random_checks_for(edit rng, List.filled(bits, false), count))
      confidences = List.filled_by(bits, _ => F32(rng.float()))
      var quick = random_bits(edit rng, bits), slow = copy quick
      outcome = decoder.decode_linear(edit quick, confidences, budget, checks, m => m[0])
      expected = decoder.decode(edit slow, confidences, budget, m => m[0] and checks.accepts(m))
      check(outcome == expected and quick == slow, "parity checks only make a long search quicker")
    }
  }
}

fn repair_a_million_bits() {
  bits = 1_000_000
  var decoder = Decoder(bits), message = List.filled(bits, false)
  confidences = List.filled_by(bits, at => F32(bits - at))
  damaged: List<Size> = [bits - 3, bits - 20, bits - 41]
  for at in damaged { message[at] = true }
  checks = ParityChecks(bits, List.filled_by(100, i => ParityCheck { positions: [bits - 1 - i] }))
  outcome = decoder.decode_linear(edit message, confidences, 1_000_000, checks)
  check(outcome is :found(repair) and repair.flips == 3, "a long message is repaired")
  check(not message.has(true), "the repair is the right one")
}

fn main() {
  drive_a_hundred_thousand_messages()
  count_wrong_messages_at_a_small_budget()
  try_every_pattern_of_22_bits()
  search_long_by_checks_and_by_test()
  repair_a_million_bits()
}
