// Why a sender's free bits can be ranked by passing over its known ones.

part of rosters

pub proof fn has_free_bits(member: Member, confidences: [F32]) {
  require confidences.size == member.values.size

  spec free = member.free_by_trust(confidences)
  claim free == member.free_among(by_trust(confidences))
  claim free.size == member.free_bits and are_positions(free, confidences.size)
  claim every at in 0..confidences.size { free.has(at) == not member.is_known[at] }

  ranking.ranks_each_once(confidences)
  ranking.ranks_and_positions(confidences)
  ranking.counts_each_position(
    confidences,
    confidences.size,
    at => member.is_known.get(at) == false,
  )
  counts_free_bits(member, confidences.size)
}

proof fn counts_free_bits(member: Member, end: Int) {
  require 0 <= end <= member.is_known.size
  claim range_list(0, end).count(at => member.is_known.get(at) == false)
    == member.is_known[..end].count(is_known => not is_known)

  if end > 0 { counts_free_bits(member, end - 1) }
}

pub proof fn takes_next(member: Member, positions: [Int], seen: Int) {
  require 0 <= seen < positions.size

  spec found = member.free_among(positions[..seen])
  spec is_free = member.is_known.get(positions[seen]) == false
  claim member.free_among(positions[..seen + 1])
    == if is_free { found + [positions[seen]] } else { found }
  claim if is_free {
    member.free_among(positions).get(found.size) == positions[seen]
  }
}

// No pattern flips a known bit.
pub proof fn guess_agrees(member: Member, frame: [Bool], confidences: [F32], own_turn: Int) {
  require frame.size == member.values.size, confidences.size == frame.size
  claim member.agrees_with(member.guess_at(frame, confidences, own_turn, none))

  has_free_bits(member, confidences)
  ranking.ranks_among(member.free_by_trust(confidences), frame.size)
}

pub proof fn is_candidate_as_listed(member: Member, sender: Sender, frame: [Bool]) {
  require member.stands_for(sender), sender.is_well_formed()
  claim member.tolerates(frame) == sender.is_candidate(frame)

  if frame.size == sender.bits { counts_listed(member, sender, frame, frame.size) }
}

proof fn counts_listed(member: Member, sender: Sender, frame: [Bool], end: Int) {
  require member.stands_for(sender), sender.is_well_formed(), 0 <= end <= frame.size == sender.bits
  claim member.count_differing(frame, end)
    == sender.known.count(bit => bit.position < end and frame.get(bit.position) != bit.value)

  if end > 0 { counts_listed(member, sender, frame, end - 1) }
}

// The turn on which a message is guessed for this sender.
pub spec fn Roster.turn_of(
  self,
  place: Int,
  message: [Bool],
  frame: [Bool],
  confidences: [F32],
) -> Int {
  member = @members.get(place) else return 0
  own_turn = messages.turn_of(message, member.first_guess(frame), member.free_by_trust(confidences))
  lineups.turn_of(@lineup(frame, confidences), lineups.Guess { place, own_turn })
}

pub spec fn Roster.score_on(self, frame: [Bool], confidences: [F32], turn: Int) -> Int {
  member = @members.get(@sender_on(frame, confidences, turn)) else return 0
  member.score_of(@message_on(frame, confidences, turn), frame, confidences)
}

// Every message with a candidate's known bits is guessed for it on some turn.
pub proof fn is_guessed(
  roster: Roster,
  place: Int,
  message: [Bool],
  frame: [Bool],
  confidences: [F32],
) {
  require 0 <= place < roster.members.size, confidences.size == frame.size
  require roster.members[place].tolerates(frame), roster.members[place].agrees_with(message)

  spec turn = roster.turn_of(place, message, frame, confidences)
  claim 0 <= turn < lineups.guess_count(roster.lineup(frame, confidences), roster.members.size)
  claim roster.sender_on(frame, confidences, turn) == place
  claim roster.message_on(frame, confidences, turn) == message

  member = roster.members[place]
  (start, free) = (member.first_guess(frame), member.free_by_trust(confidences))
  has_free_bits(member, confidences)
  messages.is_guessed(message, start, free)
  own_turn = messages.turn_of(message, start, free)
  lineups.has_a_turn(roster.lineup(frame, confidences), lineups.Guess { place, own_turn })
}

pub proof fn later_scores_are_no_lower(
  roster: Roster,
  frame: [Bool],
  confidences: [F32],
  earlier: Int,
  later: Int,
) {
  spec lineup = roster.lineup(frame, confidences)

  require 0 <= earlier <= later < lineups.guess_count(lineup, lineup.size),
    confidences.size == frame.size

  claim roster.score_on(frame, confidences, earlier) <= roster.score_on(frame, confidences, later)

  if earlier < later {
    lineups.turns_are_in_order(lineup, earlier, later)
    has_its_score(roster, frame, confidences, earlier)
  }
}

proof fn has_its_score(roster: Roster, frame: [Bool], confidences: [F32], turn: Int) {
  spec lineup = roster.lineup(frame, confidences)
  spec guess = guess_on(lineup, turn)

  require lineups.is_guess(lineup, guess), confidences.size == frame.size

  claim roster.score_on(frame, confidences, turn) == lineups.score_of(lineup, guess)

  member = roster.members[guess.place]
  has_free_bits(member, confidences)
  messages.is_guessed_once(
    guess.own_turn,
    member.first_guess(frame),
    member.free_by_trust(confidences),
  )
}

pub proof fn has_same_guesses(a: Roster, b: Roster, frame: [Bool], confidences: [F32]) {
  require a.is_without_checks(b)
  claim a.lineup(frame, confidences) == b.lineup(frame, confidences)
  claim every place, member in a.members {
    guesses_alike(member, b.members[place], frame, confidences)
  }
}

pub spec fn guesses_alike(a: Member, b: Member, frame: [Bool], confidences: [F32]) -> Bool {
  a.as_candidate(frame, confidences, none) == b.as_candidate(frame, confidences, none)
    and a.first_guess(frame) == b.first_guess(frame)
    and a.free_by_trust(confidences) == b.free_by_trust(confidences)
}
