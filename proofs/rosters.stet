// Why a sender's free bits can be ranked by passing over its known ones.

part of rosters

pub proof fn has_free_bits(member: Member, confidences: [F32]) {
  require confidences.size == member.values.size

  spec free = member.free_by_trust(confidences)
  claim free == member.free_among(by_trust(confidences))
  claim free.size == member.free_bits and are_positions(free, confidences.size)
  claim every at in 0..confidences.size { free.has(at) == not member.is_known[at] }

  ranking.ranks_each_once(confidences)
  ranking.ranks_and_positions(confidences)
  ranking.counts_each_position(
    confidences,
    confidences.size,
    at => member.is_known.get(at) == false,
  )
  counts_free_bits(member, confidences.size)
}

proof fn counts_free_bits(member: Member, end: Int) {
  require 0 <= end <= member.is_known.size
  claim range_list(0, end).count(at => member.is_known.get(at) == false)
    == member.is_known[..end].count(is_known => not is_known)

  if end > 0 { counts_free_bits(member, end - 1) }
}

pub proof fn takes_next(member: Member, positions: [Int], seen: Int) {
  require 0 <= seen < positions.size

  spec found = member.free_among(positions[..seen])
  spec is_free = member.is_known.get(positions[seen]) == false
  claim member.free_among(positions[..seen + 1])
    == if is_free { found + [positions[seen]] } else { found }
  claim if is_free {
    member.free_among(positions).get(found.size) == positions[seen]
  }
}

// The open bits are the least trusted of the free ones.
pub proof fn has_open_bits(member: Member, confidences: [F32], level: SureLevel?) {
  require confidences.size == member.values.size, ranking.are_confidences(confidences)

  spec open = member.open_by_trust(confidences, level)
  spec free = member.free_by_trust(confidences)
  claim open.size == member.open_bits(confidences, level) <= member.free_bits == free.size
  claim open == free[..open.size] and are_positions(open, confidences.size)
  claim every at in 0..confidences.size { open.has(at) == member.is_open(confidences, at, level) }

  has_free_bits(member, confidences)
  ranking.ranks_each_once(confidences)
  ranking.counts_each_position(
    confidences,
    confidences.size,
    at => member.is_open(confidences, at, level),
  )
  open_bits_come_first(member, confidences, level, confidences.size)
}

proof fn open_bits_come_first(member: Member, confidences: [F32], level: SureLevel?, end: Int) {
  require 0 <= end <= confidences.size, ranking.are_confidences(confidences)

  spec positions = by_trust(confidences)
  spec open = positions[..end].filter(at => member.is_open(confidences, at, level))
  spec free = member.free_among(positions[..end])
  claim open.size <= free.size and open == free[..open.size]
  claim if end == 0 or not is_sure(confidences, positions[end - 1], level) { open == free }

  if end > 0 { open_bits_come_first(member, confidences, level, end - 1) }

  if end > 1 { ranking.ranks_follow_trust(confidences, end - 2, end - 1) }
}

// No guess lacks a known bit, or changes a sure one.
pub proof fn guess_agrees(
  member: Member,
  frame: [Bool],
  confidences: [F32],
  own_turn: Int,
  level: SureLevel?,
) {
  require frame.size == member.values.size, confidences.size == frame.size
  require ranking.are_confidences(confidences), not member.clashes(frame, confidences, level)

  spec guess = member.guess_at(frame, confidences, own_turn, level)
  claim member.agrees_with(guess) and levels.keeps_sure_bits(guess, frame, confidences, level)

  has_open_bits(member, confidences, level)
  ranking.ranks_among(member.open_by_trust(confidences, level), frame.size)
}

pub proof fn is_candidate_as_listed(member: Member, sender: Sender, frame: [Bool]) {
  require member.stands_for(sender), sender.is_well_formed()
  claim member.tolerates(frame) == sender.is_candidate(frame)

  if frame.size == sender.bits { counts_listed(member, sender, frame, frame.size) }
}

proof fn counts_listed(member: Member, sender: Sender, frame: [Bool], end: Int) {
  require member.stands_for(sender), sender.is_well_formed(), 0 <= end <= frame.size == sender.bits
  claim member.count_differing(frame, end)
    == sender.known.count(bit => bit.position < end and frame.get(bit.position) != bit.value)

  if end > 0 { counts_listed(member, sender, frame, end - 1) }
}

// The turn on which a message is guessed for this sender.
pub spec fn Roster.turn_of(
  self,
  place: Int,
  message: [Bool],
  frame: [Bool],
  confidences: [F32],
  level: SureLevel?,
) -> Int {
  member = @members.get(place) else return 0
  own_turn =
    messages.turn_of(message, member.first_guess(frame), member.open_by_trust(confidences, level))
  lineups.turn_of(@lineup(frame, confidences, level), lineups.Guess { place, own_turn })
}

pub spec fn Roster.score_on(
  self,
  frame: [Bool],
  confidences: [F32],
  turn: Int,
  level: SureLevel?,
) -> Int {
  member = @members.get(@sender_on(frame, confidences, turn, level)) else return 0
  member.score_of(@message_on(frame, confidences, turn, level), frame, confidences)
}

// Every message with a candidate's known bits and the frame's sure ones is guessed for it on some
// turn.
pub proof fn is_guessed(
  roster: Roster,
  place: Int,
  message: [Bool],
  frame: [Bool],
  confidences: [F32],
  level: SureLevel?,
) {
  require 0 <= place < roster.members.size, confidences.size == frame.size
  require roster.members[place].tolerates(frame), roster.members[place].agrees_with(message)
  require ranking.are_confidences(confidences)
  require levels.keeps_sure_bits(message, frame, confidences, level)

  spec turn = roster.turn_of(place, message, frame, confidences, level)
  claim 0
    <= turn
    < lineups.guess_count(roster.lineup(frame, confidences, level), roster.members.size)
  claim roster.sender_on(frame, confidences, turn, level) == place
  claim roster.message_on(frame, confidences, turn, level) == message

  member = roster.members[place]
  (start, open) = (member.first_guess(frame), member.open_by_trust(confidences, level))
  has_open_bits(member, confidences, level)
  messages.is_guessed(message, start, open)
  own_turn = messages.turn_of(message, start, open)
  lineups.has_a_turn(roster.lineup(frame, confidences, level), lineups.Guess { place, own_turn })
}

pub proof fn later_scores_are_no_lower(
  roster: Roster,
  frame: [Bool],
  confidences: [F32],
  earlier: Int,
  later: Int,
  level: SureLevel?,
) {
  spec lineup = roster.lineup(frame, confidences, level)

  require 0 <= earlier <= later < lineups.guess_count(lineup, lineup.size),
    confidences.size == frame.size
  require ranking.are_confidences(confidences)

  claim roster.score_on(frame, confidences, earlier, level)
    <= roster.score_on(frame, confidences, later, level)

  if earlier < later {
    lineups.turns_are_in_order(lineup, earlier, later)
    has_its_score(roster, frame, confidences, earlier, level)
  }
}

proof fn has_its_score(
  roster: Roster,
  frame: [Bool],
  confidences: [F32],
  turn: Int,
  level: SureLevel?,
) {
  spec lineup = roster.lineup(frame, confidences, level)
  spec guess = guess_on(lineup, turn)

  require lineups.is_guess(lineup, guess), confidences.size == frame.size
  require ranking.are_confidences(confidences)

  claim roster.score_on(frame, confidences, turn, level) == lineups.score_of(lineup, guess)

  member = roster.members[guess.place]
  keeps_its_ranks(member, frame, confidences, guess.own_turn, level)
}

// A pattern of the open bits has the same ranks among all the free ones.
proof fn keeps_its_ranks(
  member: Member,
  frame: [Bool],
  confidences: [F32],
  own_turn: Int,
  level: SureLevel?,
) {
  spec open_bits = member.open_bits(confidences, level)

  require frame.size == member.values.size, confidences.size == frame.size
  require ranking.are_confidences(confidences), 0 <= own_turn < order.pattern_count(open_bits)

  spec (start, free) = (member.first_guess(frame), member.free_by_trust(confidences))
  spec guess = member.guess_at(frame, confidences, own_turn, level)
  claim messages.ranks_between(start, guess, free, free.size) == order.pattern(own_turn, open_bits)

  has_free_bits(member, confidences)
  has_open_bits(member, confidences, level)
  messages.guess_among_first(start, free, open_bits, own_turn)
}

pub proof fn has_same_guesses(
  a: Roster,
  b: Roster,
  frame: [Bool],
  confidences: [F32],
  level: SureLevel?,
) {
  require a.is_without_checks(b)
  claim a.lineup(frame, confidences, level) == b.lineup(frame, confidences, level)
  claim every place, member in a.members {
    guesses_alike(member, b.members[place], frame, confidences, level)
  }
}

pub spec fn guesses_alike(
  a: Member,
  b: Member,
  frame: [Bool],
  confidences: [F32],
  level: SureLevel?,
) -> Bool {
  a.as_candidate(frame, confidences, level) == b.as_candidate(frame, confidences, level)
    and a.first_guess(frame) == b.first_guess(frame)
    and a.open_by_trust(confidences, level) == b.open_by_trust(confidences, level)
}
