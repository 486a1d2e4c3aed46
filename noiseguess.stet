// Repairs a short message in any code, by guessing the noise that it picked up.
//
// The bits are ranked from the least trusted upward, and sets of them are flipped in order of their
// summed ranks until the message passes the code's test. The method is known as ORBGRAND (ordered
// reliability bits guessing random additive noise decoding).
//
//     var decoder = Decoder(max_bits: 128)
//     match decoder.decode(edit bits, confidences, 10_000, is_valid) {
//       :found(_) => show(bits)
//       :gave_up(_) => ask_again()
//     }
//
// This file has the types and the three calls. reports.stet defines the terms in their claims, and
// input.stet says which arguments are refused.

pub module

part input, reports, search, scores, proofs/search, proofs/scores

must only panic explicitly

import masks
import ./effects { effect }
import ./guess { Guesser }
import ./levels { keeps_sure_bits }
import ./lineups { Candidate, all_wait, guess_count, has_none_in, own_below, run_start, waits }
import ./listed
import ./messages { distance, flipped, guess_among, guess_at }
import ./order { first_turn, pattern, pattern_count }
import ./parity
import ./patterns { Patterns }
import ./ranking { Ranking, are_confidences, are_positions, by_trust }
import ./rosters { Member, Score, no_score }
import ./sieve { Sieve, Sifted }

pub type ParityCheck = parity.ParityCheck
pub type ParityChecks = parity.ParityChecks
pub type CheckError = parity.CheckError
pub type KnownBit = rosters.KnownBit
pub type Sender = rosters.Sender
pub type Roster = rosters.Roster
pub type RosterError = rosters.RosterError
pub type SureLevel = levels.SureLevel
pub type LevelError = levels.LevelError

pub type Outcome = found(Repair) | gave_up(GiveUp)

// How a valid message was found. Under heavy noise, it may not be the one that was sent.
pub data Repair {
  flips: Size,    // How many bits were changed.
  guesses: Size,  // This counts the first guess, which is that nothing was flipped.
}

// `no_valid_message` means that every pattern was tried, so a larger budget wouldn't help.
pub type GiveUp = out_of_budget | no_valid_message

// A roster has its own outcomes, so that a `match` on the others needs no case that can't happen.
pub type RosterOutcome = found(RosterRepair) | gave_up(RosterGiveUp)

pub data RosterRepair {
  sender: Size,   // Its place in the roster, from 0.
  flips: Size,    // How many bits were changed, including known ones.
  guesses: Size,  // This counts every candidate's.
}

// `unknown_sender` means that no sender was a candidate, so nothing was guessed. With a sure level,
// `no_valid_message` only speaks for the messages that keep the sure bits.
pub type RosterGiveUp = out_of_budget | no_valid_message | unknown_sender

// What's wrong with a call's arguments. Noise is never a failure.
pub type InputError =
  | too_long(bits: Size, max_bits: Size)
  | wrong_confidence_count(bits: Size, confidences: Size)
  | bad_confidence(position: Size)
  | wrong_length_for_code(bits: Size, code_bits: Size)

InputError is Shown {
  fn text(self) -> Text {
    match self {
      :too_long(bits, max_bits) => "the message has {bits} bits, but max_bits is {max_bits}"
      :wrong_confidence_count(bits, confidences) =>
        "{bits} bits came with {confidences} confidences"
      :bad_confidence(position) => "the confidence of bit {position} is negative or NaN"
      :wrong_length_for_code(bits, code_bits) =>
        "the message has {bits} bits, but its code has {code_bits}"
    }
  }
}

// The memory that guessing works in. One decoder can serve any number of codes, and nothing from
// one message affects the next.
pub type Decoder {
  pub readonly max_bits: Size,
  ranking: Ranking,
  patterns: Patterns,
  sieve: Sieve?,  // Only a search that gets past the short list needs one.
  columns: List<u32>,  // How each ranked bit changes the syndrome, from rank 1 upward.
  syndromes: [u32; listed.short_count] = [0; listed.short_count],  // What each guess leaves of it.
  attempt: List<Bool>,  // A roster's guesses are made here, so that the frame stays as it arrived.
  free_positions: List<Size>,  // Where a sender's free bits are, from rank 1 upward.
}
  where columns.size == max_bits
    and attempt.size == max_bits
    and free_positions.size == max_bits
    and ranking.max_bits() == max_bits
    and patterns.max_bits() == max_bits

// Makes a decoder for messages of up to `max_bits` bits. Its methods never allocate.
pub fn Decoder.new(max_bits: Size) -> Decoder {
  claim result.max_bits == max_bits

  Decoder {
    max_bits,
    ranking: Ranking(max_bits),
    patterns: Patterns(max_bits),
    sieve: if max_bits > listed.short_sum { Sieve() } else { none },
    columns: List.filled(max_bits, u32(0)),
    attempt: List.filled(max_bits, false),
    free_positions: List.filled(max_bits, 0),
  }
}

// Changes `message` into the first guess that passes `is_valid`, which is called at most `budget`
// times. If it gives up or fails, the message is left as it was.
//
// A confidence is 0 or more, and a higher one means that its bit is more trusted. Only their order
// matters. For a log-likelihood ratio, pass its absolute value.
pub simd fn Decoder.decode(
  edit self,
  edit message: [Bool],
  confidences: [F32],
  budget: Size,
  is_valid: fn([Bool]) -> Bool,
) -> Outcome fails InputError {
  spec received = old message
  claim succeeds == is_usable(received, confidences, @max_bits)
  claim if succeeds and result is :found(repair) {
    is_valid(message) and 1 <= repair.guesses <= budget
  }

  claim if fails or result is :gave_up(_) { message == received }
  claim if succeeds {
    is_true_report(result, message, received, confidences, budget)
  }

  // It stops at the first valid message, and only gives up if there's none within the budget.
  claim if succeeds {
    every turn in 0..misses(result, received.size, budget) {
      not is_valid(guess_at(received, confidences, turn))
    }
  }

  // The test is asked about each guess in turn, and about nothing else.
  claim before ask(attempt, _) {
    ask.calls.size < min(budget, pattern_count(received.size))
      and attempt == guess_at(received, confidences, ask.calls.size)
  }

  claim if succeeds {
    ask.calls.size == guesses_made(result, received.size, budget)
  }

  claim never allocates
  claim terminates

  check_input(message.size, confidences, @max_bits)
  if budget == 0 { return :gave_up(:out_of_budget) }
  proof messages.first_guess(message, confidences)
  if ask(message, is_valid) { return :found(Repair { flips: 0, guesses: 1 }) }

  @ranking.restart(confidences)
  if @try_listed(edit message, confidences, budget, is_valid) is some(outcome) { return outcome }

  // With no checks to go by, the syndrome is always 0, and so every guess is tested.
  @columns[..@ranking.ranked].fill(0)
  @search(edit message, confidences, budget, none, 0, is_valid)
}

// Does what `decode` does with `checks.accepts` as its test, but a long search is far faster.
//
// If a valid message has to meet some other rule too, pass that as `is_valid`. It's only asked
// about guesses that pass the checks, and the budget counts every guess.
pub simd fn Decoder.decode_linear(
  edit self,
  edit message: [Bool],
  confidences: [F32],
  budget: Size,
  checks: ParityChecks,
  is_valid: fn([Bool]) -> Bool = any_message,
) -> Outcome fails InputError {
  spec received = old message
  claim succeeds == (is_usable(received, confidences, @max_bits) and received.size == checks.bits)
  claim if succeeds and result is :found(repair) {
    is_valid(message) and 1 <= repair.guesses <= budget
  }

  claim if succeeds and result is :found(_) { checks.accepts(message) }
  claim if fails or result is :gave_up(_) { message == received }
  claim if succeeds {
    is_true_report(result, message, received, confidences, budget)
  }

  // It stops at the first valid message, and only gives up if there's none within the budget.
  claim if succeeds {
    every turn in 0..misses(result, received.size, budget) {
      not (checks.passes(guess_at(received, confidences, turn))
        and is_valid(guess_at(received, confidences, turn)))
    }
  }

  claim before ask(attempt, _) { ask.calls.size < budget and checks.passes(attempt) }
  claim never allocates
  claim terminates

  check_input(message.size, confidences, @max_bits)
  if message.size != checks.bits { fail :wrong_length_for_code(message.size, checks.bits) }
  if budget == 0 { return :gave_up(:out_of_budget) }
  proof messages.first_guess(message, confidences)
  syndrome = parity.quick_syndrome(checks, message)
  if syndrome == 0 and parity.passes_later(checks, message) and ask(message, is_valid) {
    return :found(Repair { flips: 0, guesses: 1 })
  }

  @ranking.restart(confidences)
  if @check_listed(edit message, confidences, budget, checks, syndrome, is_valid) is some(outcome) {
    return outcome
  }

  @search(edit message, confidences, budget, checks, syndrome, is_valid)
}

// Works out who sent a frame as it repairs it. A sender is a candidate if it has the frame's
// length, and no more of its known bits differ than it tolerates. All the candidates' guesses share
// one order and one budget. If it gives up or fails, the message is left as it was.
//
// `is_valid` is given a sender's place in the roster, and a guess that passes any checks that the
// sender has. If those are its whole code, return true.
//
// With a `level`, a bit whose confidence is that or more stays as it arrived. What would change one
// is no guess, and costs none of the budget. The other guesses keep their scores and their order.
pub simd fn Decoder.decode_roster(
  edit self,
  edit message: [Bool],
  confidences: [F32],
  budget: Size,
  roster: Roster,
  is_valid: fn(Size, [Bool]) -> Bool,
  level: SureLevel? = none,
) -> RosterOutcome fails InputError {
  spec received = old message
  spec lineup = roster.lineup(received, confidences, level)
  claim succeeds == is_usable(received, confidences, @max_bits)
  claim if succeeds and result is :found(repair) {
    may_ask_about(repair.sender, message, received, roster) and is_valid(repair.sender, message)
  }

  claim keeps_sure_bits(message, received, confidences, level)
  claim if fails or result is :gave_up(_) { message == received }
  claim if succeeds {
    (result is :gave_up(:unknown_sender))
      == every member in roster.members { not member.tolerates(received) }
  }

  claim if succeeds {
    is_roster_report(result, message, received, confidences, budget, roster, level)
  }

  // It stops at the first valid message, and only gives up if there's none within the budget.
  claim if succeeds {
    every turn in 0..roster_misses(result, guess_count(lineup, lineup.size), budget) {
      place = roster.sender_on(received, confidences, turn, level)
      attempt = roster.message_on(received, confidences, turn, level)
      0 <= place < roster.members.size
        and not (passes(roster.members[place].checks, attempt) and is_valid(place, attempt))
    }
  }

  claim before ask_about(place, attempt, _) { may_ask_about(place, attempt, received, roster) }
  claim before ask_about(_, attempt, _) { keeps_sure_bits(attempt, received, confidences, level) }
  claim never allocates
  claim terminates

  check_input(message.size, confidences, @max_bits)
  (first, end) = roster.find_candidates(message) else {
    proof lineups.has_no_guesses(lineup, lineup.size)
    return :gave_up(:unknown_sender)
  }

  @ranking.restart(confidences)
  request = Request { confidences, budget, roster, level }
  @search_scores(edit message, request, first, end, is_valid)
}

// The test for a code that has no rule but its parity checks.
pub fn any_message(_message: [Bool]) -> Bool { true }
