// Why a level only takes guesses out of a roster's order.

part of rosters

// Which guess this one is, in the order that has no level.
spec fn Roster.without_level(
  self,
  guess: lineups.Guess,
  confidences: [F32],
  level: SureLevel?,
) -> lineups.Guess {
  member = @members.get(guess.place) else return guess
  ranks = order.pattern(guess.own_turn, member.open_bits(confidences, level))
  lineups.Guess { place: guess.place, own_turn: order.turn_of(ranks, member.free_bits) }
}

// The turn that it has there.
pub spec fn Roster.turn_without_level(
  self,
  frame: [Bool],
  confidences: [F32],
  turn: Int,
  level: SureLevel?,
) -> Int {
  guess = guess_on(@lineup(frame, confidences, level), turn)
  lineups.turn_of(@lineup(frame, confidences, none), @without_level(guess, confidences, level))
}

// If no bit is sure, every candidate has a guess for each pattern of its free bits.
pub proof fn all_free_bits_are_open(
  member: Member,
  frame: [Bool],
  confidences: [F32],
  level: SureLevel?,
) {
  require every at in 0..confidences.size { not is_sure(confidences, at, level) }
  claim not member.clashes(frame, confidences, level)
  claim member.open_bits(confidences, level) == member.free_bits
  claim member.open_by_trust(confidences, level) == member.free_by_trust(confidences)
}

pub proof fn has_all_its_guesses(
  roster: Roster,
  frame: [Bool],
  confidences: [F32],
  level: SureLevel?,
) {
  require every at in 0..confidences.size { not is_sure(confidences, at, level) }
  claim roster.lineup(frame, confidences, level) == roster.lineup(frame, confidences, none)
  claim every turn: Int {
    roster.message_on(frame, confidences, turn, level)
      == roster.message_on(frame, confidences, turn, none)
  }

  prove every member in roster.members {
    member.as_candidate(frame, confidences, level) == member.as_candidate(frame, confidences, none)
      and member.open_by_trust(confidences, level) == member.open_by_trust(confidences, none)
  } by {
    all_free_bits_are_open(member, frame, confidences, level)
    all_free_bits_are_open(member, frame, confidences, none)
  }
}

// A guess that's left has the sender, the message and the score that it has with no level.
pub proof fn is_same_guess(
  roster: Roster,
  frame: [Bool],
  confidences: [F32],
  turn: Int,
  level: SureLevel?,
) {
  spec (left, all) =
    (roster.lineup(frame, confidences, level), roster.lineup(frame, confidences, none))

  require 0 <= turn < lineups.guess_count(left, left.size), confidences.size == frame.size
  require ranking.are_confidences(confidences)

  spec guess = guess_on(left, turn)
  spec same = roster.without_level(guess, confidences, level)
  spec same_turn = roster.turn_without_level(frame, confidences, turn, level)
  claim 0 <= same_turn < lineups.guess_count(all, all.size) and guess_on(all, same_turn) == same
  claim same.place == guess.place and lineups.score_of(all, same) == lineups.score_of(left, guess)
  claim roster.message_on(frame, confidences, same_turn, none)
    == roster.message_on(frame, confidences, turn, level)
  claim levels.keeps_sure_bits(
    roster.message_on(frame, confidences, turn, level),
    frame,
    confidences,
    level,
  )

  lineups.has_a_guess(left, turn)
  member = roster.members[guess.place]
  has_free_bits(member, confidences)
  all_free_bits_are_open(member, frame, confidences, none)
  guess_agrees(member, frame, confidences, guess.own_turn, level)
  keeps_its_ranks(member, frame, confidences, guess.own_turn, level)
  order.has_a_turn(
    order.pattern(guess.own_turn, member.open_bits(confidences, level)),
    member.free_bits,
  )
  messages.is_guessed(
    member.guess_at(frame, confidences, guess.own_turn, level),
    member.first_guess(frame),
    member.free_by_trust(confidences),
  )
  lineups.has_a_turn(all, same)
}

pub proof fn keeps_order(
  roster: Roster,
  frame: [Bool],
  confidences: [F32],
  earlier: Int,
  later: Int,
  level: SureLevel?,
) {
  spec left = roster.lineup(frame, confidences, level)

  require 0 <= earlier < later < lineups.guess_count(left, left.size),
    confidences.size == frame.size
  require ranking.are_confidences(confidences)

  spec first = roster.turn_without_level(frame, confidences, earlier, level)
  spec second = roster.turn_without_level(frame, confidences, later, level)
  claim first < second

  (a, b) = (guess_on(left, earlier), guess_on(left, later))
  lineups.turns_are_in_order(left, earlier, later)
  is_same_guess(roster, frame, confidences, earlier, level)
  is_same_guess(roster, frame, confidences, later, level)
  if a.place == b.place and a.own_turn < b.own_turn {
    member = roster.members[a.place]
    order.same_order(a.own_turn, b.own_turn, member.open_bits(confidences, level), member.free_bits)
  }

  if second < first {
    lineups.turns_are_in_order(roster.lineup(frame, confidences, none), second, first)
  }
}

// A guess that keeps the sure bits is left.
pub proof fn is_left(
  roster: Roster,
  frame: [Bool],
  confidences: [F32],
  full_turn: Int,
  level: SureLevel?,
) {
  spec (left, all) =
    (roster.lineup(frame, confidences, level), roster.lineup(frame, confidences, none))
  spec place = roster.sender_on(frame, confidences, full_turn, none)
  spec message = roster.message_on(frame, confidences, full_turn, none)

  require 0 <= full_turn < lineups.guess_count(all, all.size), confidences.size == frame.size
  require ranking.are_confidences(confidences)
  require levels.keeps_sure_bits(message, frame, confidences, level)

  spec turn = roster.turn_of(place, message, frame, confidences, level)
  claim 0 <= turn < lineups.guess_count(left, left.size)
  claim roster.turn_without_level(frame, confidences, turn, level) == full_turn

  lineups.has_a_guess(all, full_turn)
  guess_agrees(roster.members[place], frame, confidences, guess_on(all, full_turn).own_turn, none)
  is_guessed(roster, place, message, frame, confidences, level)
  is_same_guess(roster, frame, confidences, turn, level)
  is_guessed_once(roster, frame, confidences, full_turn, none)
}

proof fn is_guessed_once(
  roster: Roster,
  frame: [Bool],
  confidences: [F32],
  turn: Int,
  level: SureLevel?,
) {
  spec lineup = roster.lineup(frame, confidences, level)

  require 0 <= turn < lineups.guess_count(lineup, lineup.size), confidences.size == frame.size
  require ranking.are_confidences(confidences)

  spec guess = guess_on(lineup, turn)
  spec message = roster.message_on(frame, confidences, turn, level)
  claim roster.turn_of(guess.place, message, frame, confidences, level) == turn

  lineups.has_a_guess(lineup, turn)
  member = roster.members[guess.place]
  has_open_bits(member, confidences, level)
  messages.is_guessed_once(
    guess.own_turn,
    member.first_guess(frame),
    member.open_by_trust(confidences, level),
  )
}
