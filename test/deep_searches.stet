// Compares long searches with the plain decoder, at the lengths of real messages.

import noiseguess { Decoder, KnownBit, Repair, Roster, RosterRepair, Sender }
import random { Rng }
import ../tests/helpers { check, checks_passing_only, count_flips, random_bits }
import ../tests/plain

// The list holds about 24,000 patterns, and isn't used for a message of over 128 bits.
fn compare_each_guess(edit decoder: Decoder, edit rng: Rng, bits: Size) {
  budget = 100_000
  received = random_bits(edit rng, bits)
  confidences = List.filled_by(bits, _ => F32(rng.float()))
  expected = plain.guesses(received, confidences, budget)
  var message = copy received, calls = 0
  outcome = decoder.decode(edit message, confidences, budget, guess => {
    check(guess == expected[calls], "each guess is the plain decoder's")
    calls += 1
    false
  })

  check(calls == budget, "the whole budget is used")
  check(outcome == :gave_up(:out_of_budget) and message == received, "it gives up cleanly")
}

// Makes one pattern of this sum the only repair, and sees that it's reached on just its turn.
fn find_planted_repairs(edit decoder: Decoder, edit rng: Rng, bits: Size, sum: Size) {
  received = random_bits(edit rng, bits)
  confidences = List.filled_by(bits, _ => F32(rng.float()))
  patterns = plain.patterns_of(sum, bits)
  for place in [0, rng.below(patterns.size), patterns.size - 1] {
    sent = plain.flipped(received, plain.by_trust(confidences), patterns[place])
    checks = checks_passing_only(sent)
    guesses = plain.count_patterns(bits, sum - 1) + place + 1
    var message = copy received
    early = decoder.decode_linear(edit message, confidences, guesses - 1, checks)
    check(early == :gave_up(:out_of_budget) and message == received, "no repair comes early")

    outcome = decoder.decode_linear(edit message, confidences, guesses, checks)
    repair = Repair { flips: patterns[place].size, guesses }
    check(outcome == :found(repair) and message == sent, "a repair is found on its turn")
  }
}

// Each sender knows a different share of the bits, and up to two of those arrived different.
fn compare_each_roster_guess(edit decoder: Decoder, edit rng: Rng, bits: Size) {
  budget = 100_000
  received = random_bits(edit rng, bits)
  confidences = List.filled_by(bits, _ => F32(rng.float()))
  least_trusted = plain.by_trust(confidences).first_items(12).map(at => Size(at))
  var senders = List.filled_by(6, place => {
    differing = List.filled_by(place % 3, _ => least_trusted[rng.below(12)])
    known = List.filled_by<Size>(bits, at => at)
      .filter(at => differing.has(at) or rng.below(6) < place)
      .map(position => KnownBit { position, value: received[position] != differing.has(position) })
    Sender { bits, known, tolerance: 2 }
  })

  expected = plain.roster_guesses(received, confidences, senders, budget)
  var message = copy received, calls = 0
  outcome = decoder.decode_roster(
    edit message,
    confidences,
    budget,
    Roster(senders),
    (sender, guess) => {
      check(sender == expected[calls].sender, "each guess is for the plain decoder's sender")
      check(guess == expected[calls].message, "each guess for a roster is the plain decoder's")
      calls += 1
      false
    },
  )

  check(calls == budget, "the candidates use the whole budget")
  check(outcome == :gave_up(:out_of_budget) and message == received, "it gives up cleanly")

  // Now each sender's checks pass only the last of those guesses, and only its sender's test does.
  last = expected[budget - 1]
  for edit sender in senders { sender.checks = checks_passing_only(last.message) }

  flips = count_flips(received, last.message)
  check(
    decoder.decode_roster(edit message, confidences, budget, Roster(senders), (sender, _) => {
      sender == last.sender
    }) == :found(RosterRepair { sender: last.sender, flips, guesses: budget }),
    "parity checks count every candidate's guesses",
  )
  check(message == last.message, "the repair is the one that was planted")
}

fn main() {
  var rng = random.new(1), decoder = Decoder(130)
  for bits in [20, 47, 48, 49, 100, 128, 129] { compare_each_guess(edit decoder, edit rng, bits) }

  // The sieve goes through its splits, and has run out of room by the last of these.
  for sum in 1..=70 { find_planted_repairs(edit decoder, edit rng, 100, sum) }
  for sum in [80, 90, 100, 108] { find_planted_repairs(edit decoder, edit rng, 130, sum) }

  // A short message has no top ranks to jump by, and its sums go past the sieve's greatest.
  for sum in 1..=210 { find_planted_repairs(edit decoder, edit rng, 20, sum) }

  for bits in [20, 100, 129] { compare_each_roster_guess(edit decoder, edit rng, bits) }
}
