// Proves the decoder's claims for every code, and says what they add up to for its user.
//
// A function that takes a test is only proved for the tests that are passed to it. Nothing is known
// about this port but that it answers the same way each time, so it stands for all of them.

import ./levels { keeps_sure_bits }
import ./lineups
import ./messages { guess_at }
import ./noiseguess {
  Decoder, InputError, Outcome, ParityCheck, ParityChecks, Roster, RosterOutcome, Sender, SureLevel,
}
import ./order
import ./ranking { by_trust }
import ./rosters

pub port Code {
  accepts(message: [Bool]) pure -> Bool
  accepts_from(sender: Size, message: [Bool]) pure -> Bool
}

pub fn decode_any_code(
  edit decoder: Decoder,
  edit message: [Bool],
  confidences: [F32],
  budget: Size,
) -> Outcome fails InputError uses Code {
  spec received = old message
  claim never panics
  claim if succeeds and result is :found(_) { Code.accepts(message) }

  // No valid message was passed over for one whose flipped ranks add up to more.
  claim if succeeds and result is :found(_) {
    every other: List<Bool> {
      if other.size == received.size and Code.accepts(other) {
        rank_sum(message, received, confidences) <= rank_sum(other, received, confidences)
      }
    }
  }

  // It never says that there's no valid message when there is one.
  claim if succeeds and result is :gave_up(:no_valid_message) {
    every other: List<Bool> { other.size != received.size or not Code.accepts(other) }
  }

  // It never blames a budget that had room for every message.
  claim if succeeds and result is :gave_up(:out_of_budget) { budget < 2.power(received.size) }

  outcome = decoder.decode(edit message, confidences, budget, guess => Code.accepts(guess))
  proof order.count_is_a_power(message.size)
  spec missed = noiseguess.misses(outcome, message.size, budget)
  prove every other: List<Bool> {
    if other.size == received.size and Code.accepts(other) {
      missed
          <= messages.turn_of(other, received, by_trust(confidences))
          < order.pattern_count(received.size)
        and rank_sum(guess_at(received, confidences, missed), received, confidences)
          <= rank_sum(other, received, confidences)
    }
  } by {
    ranking.ranks_each_once(confidences)
    messages.is_guessed(other, received, by_trust(confidences))
    later_sums_are_no_lower(
      missed,
      messages.turn_of(other, received, by_trust(confidences)),
      received,
      confidences,
    )
  }

  outcome
}

// Whatever state two decoders were left in, parity checks give the same answer as a test of them.
pub fn checks_change_nothing(
  edit one: Decoder,
  edit another: Decoder,
  received: [Bool],
  confidences: [F32],
  budget: Size,
  checks: ParityChecks,
) -> Bool fails InputError uses Code {
  claim never panics
  claim if succeeds { result }

  var quick = copy received, slow = copy received
  by_checks =
    one.decode_linear(edit quick, confidences, budget, checks, guess => Code.accepts(guess))
  by_test = another.decode(
    edit slow,
    confidences,
    budget,
    guess => checks.accepts(guess) and Code.accepts(guess),
  )
  by_checks == by_test and quick == slow
}

// A message that's found meets each check as it was listed.
pub fn decode_listed_checks(
  edit decoder: Decoder,
  edit message: [Bool],
  confidences: [F32],
  budget: Size,
  listed: [ParityCheck],
) -> Outcome {
  claim if succeeds and result is :found(_) {
    every check in listed {
      check.positions.count(at => message.get(at) else false) % 2 == Int(check.is_odd)
    }
  }

  decoder.decode_linear(edit message, confidences, budget, ParityChecks(message.size, listed))
}

pub fn decode_any_roster(
  edit decoder: Decoder,
  edit message: [Bool],
  confidences: [F32],
  budget: Size,
  roster: Roster,
  level: SureLevel?,
) -> RosterOutcome fails InputError uses Code {
  spec received = old message
  claim never panics
  claim if succeeds and result is :found(repair) {
    is_sendable(roster, repair.sender, message, received, confidences, level)
  }

  // No candidate's valid message was passed over for one with a higher score.
  claim if succeeds and result is :found(repair) {
    every place in 0..roster.members.size {
      every other: List<Bool> {
        if is_sendable(roster, place, other, received, confidences, level) {
          roster.members[repair.sender].score_of(message, received, confidences)
            <= roster.members[place].score_of(other, received, confidences)
        }
      }
    }
  }

  // If any candidate has a valid message, then only the budget can keep it from finding one.
  claim if succeeds and result is :gave_up(reason) and reason is not :out_of_budget {
    every place in 0..roster.members.size {
      every other: List<Bool> {
        not is_sendable(roster, place, other, received, confidences, level)
      }
    }
  }

  outcome = decoder.decode_roster(edit message, confidences, budget, roster, (sender, guess) => {
    Code.accepts_from(sender, guess)
  }, level)

  spec lineup = roster.lineup(received, confidences, level)
  spec count = lineups.guess_count(lineup, lineup.size)
  spec missed = noiseguess.roster_misses(outcome, count, budget)
  prove every place in 0..roster.members.size {
    every other: List<Bool> {
      if is_sendable(roster, place, other, received, confidences, level) {
        missed <= roster.turn_of(place, other, received, confidences, level) < count
          and roster.score_on(received, confidences, missed, level)
            <= roster.members[place].score_of(other, received, confidences)
      }
    }
  } by {
    rosters.is_guessed(roster, place, other, received, confidences, level)
    turn = roster.turn_of(place, other, received, confidences, level)
    rosters.later_scores_are_no_lower(roster, received, confidences, missed, turn, level)
  }

  outcome
}

// The sender is a candidate, and the message has its known bits and the frame's sure ones, and
// passes its whole code.
spec fn is_sendable(
  roster: Roster,
  place: Int,
  message: [Bool],
  received: [Bool],
  confidences: [F32],
  level: SureLevel?,
) -> Bool {
  noiseguess.may_ask_about(place, message, received, roster)
    and keeps_sure_bits(message, received, confidences, level)
    and Code.accepts_from(place, message)
}

// A roster with checks gives the same answer as one that leaves them to its test.
pub fn roster_checks_change_nothing(
  edit one: Decoder,
  edit another: Decoder,
  received: [Bool],
  confidences: [F32],
  budget: Size,
  checked: Roster,
  unchecked: Roster,
  level: SureLevel?,
) -> Bool fails InputError uses Code {
  claim never panics
  claim if succeeds and unchecked.is_without_checks(checked) { result }

  var quick = copy received, slow = copy received
  by_checks = one.decode_roster(edit quick, confidences, budget, checked, (sender, guess) => {
    Code.accepts_from(sender, guess)
  }, level)

  by_test = another.decode_roster(edit slow, confidences, budget, unchecked, (sender, guess) => {
    passes_checks(checked, sender, guess) and Code.accepts_from(sender, guess)
  }, level)

  proof if unchecked.is_without_checks(checked) {
    rosters.has_same_guesses(unchecked, checked, received, confidences, level)
  }

  by_checks == by_test and quick == slow
}

fn passes_checks(roster: Roster, place: Size, message: [Bool]) -> Bool {
  member = roster.members.get(place) else return false
  if member.checks is some(code) { code.accepts(message) } else { true }
}

// A message that's found fits the sender that it names, as that sender was listed.
pub fn decode_listed_senders(
  edit decoder: Decoder,
  edit message: [Bool],
  confidences: [F32],
  budget: Size,
  senders: [Sender],
  level: SureLevel?,
) -> RosterOutcome uses Code {
  spec received = old message
  claim if succeeds and result is :found(repair) {
    repair.sender < senders.size
      and senders[repair.sender].is_candidate(received)
      and (every bit in senders[repair.sender].known { message.get(bit.position) == bit.value })
      and (senders[repair.sender].checks is none
        or senders[repair.sender].checks is some(code) and code.passes(message))
      and Code.accepts_from(repair.sender, message)
  }

  claim if succeeds {
    (result is :gave_up(:unknown_sender))
      == every sender in senders { not sender.is_candidate(received) }
  }

  roster = Roster(senders)
  prove every place, sender in senders {
    roster.members[place].tolerates(received) == sender.is_candidate(received)
  } by {
    rosters.is_candidate_as_listed(roster.members[place], sender, received)
  }

  decoder.decode_roster(edit message, confidences, budget, roster, (sender, guess) => {
    Code.accepts_from(sender, guess)
  }, level)
}

// A level's guesses are just those that keep the sure bits, in the order that they have without it.
pub proof fn level_only_drops_guesses(
  roster: Roster,
  received: [Bool],
  confidences: [F32],
  level: SureLevel?,
) {
  require confidences.size == received.size, ranking.are_confidences(confidences)

  spec all = lineups.guess_count(roster.lineup(received, confidences, none), roster.members.size)
  spec left = lineups.guess_count(roster.lineup(received, confidences, level), roster.members.size)

  // Each guess that's left is one of those with no level, and keeps the sure bits.
  claim every turn in 0..left {
    full_turn = roster.turn_without_level(received, confidences, turn, level)
    message = roster.message_on(received, confidences, turn, level)
    0 <= full_turn < all
      and roster.sender_on(received, confidences, full_turn, none)
        == roster.sender_on(received, confidences, turn, level)
      and roster.message_on(received, confidences, full_turn, none) == message
      and keeps_sure_bits(message, received, confidences, level)
  } by {
    rosters.is_same_guess(roster, received, confidences, turn, level)
  }

  // None comes twice, or out of order.
  claim every later in 0..left {
    every earlier in 0..later {
      roster.turn_without_level(received, confidences, earlier, level)
        < roster.turn_without_level(received, confidences, later, level)
    }
  } by {
    rosters.keeps_order(roster, received, confidences, earlier, later, level)
  }

  // None that keeps the sure bits is dropped.
  claim every full_turn in 0..all {
    place = roster.sender_on(received, confidences, full_turn, none)
    message = roster.message_on(received, confidences, full_turn, none)
    turn = roster.turn_of(place, message, received, confidences, level)
    if keeps_sure_bits(message, received, confidences, level) {
      0 <= turn < left
        and roster.turn_without_level(received, confidences, turn, level) == full_turn
    }
  } by {
    if keeps_sure_bits(
      roster.message_on(received, confidences, full_turn, none),
      received,
      confidences,
      level,
    ) {
      rosters.is_left(roster, received, confidences, full_turn, level)
    }
  }
}

// A level that's above every confidence gives the same answer as no level.
pub fn high_level_changes_nothing(
  edit one: Decoder,
  edit another: Decoder,
  received: [Bool],
  confidences: [F32],
  budget: Size,
  roster: Roster,
  level: SureLevel,
) -> Bool fails InputError uses Code {
  spec is_high = every confidence in confidences { confidence < level.confidence }
  claim never panics
  claim if succeeds and is_high { result }

  var leveled = copy received, plain = copy received
  with_level = one.decode_roster(edit leveled, confidences, budget, roster, (sender, guess) => {
    Code.accepts_from(sender, guess)
  }, level)

  without = another.decode_roster(edit plain, confidences, budget, roster, (sender, guess) => {
    Code.accepts_from(sender, guess)
  })

  proof if is_high {
    rosters.has_all_its_guesses(roster, received, confidences, level)
  }

  with_level == without and leveled == plain
}

// The sum of the ranks of the bits that were flipped.
pub spec fn rank_sum(message: [Bool], received: [Bool], confidences: [F32]) -> Int {
  messages.ranks_between(received, message, by_trust(confidences), received.size).sum()
}

proof fn later_sums_are_no_lower(earlier: Int, later: Int, received: [Bool], confidences: [F32]) {
  require 0 <= earlier <= later < order.pattern_count(received.size),
    confidences.size == received.size
  claim rank_sum(guess_at(received, confidences, earlier), received, confidences)
    <= rank_sum(guess_at(received, confidences, later), received, confidences)

  ranking.ranks_each_once(confidences)
  messages.is_guessed_once(earlier, received, by_trust(confidences))
  messages.is_guessed_once(later, received, by_trust(confidences))
  if earlier < later { order.turns_are_in_order(earlier, later, received.size) }
}
