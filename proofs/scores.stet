// What each part of a roster's search hands on to the next.

part of noiseguess

spec fn Request.lineup(self, received: [Bool]) -> List<Candidate?> {
  @roster.lineup(received, @confidences, @level)
}

// The test may be asked about this message for the sender at this place.
spec fn Request.allows(self, place: Int, message: [Bool], received: [Bool]) -> Bool {
  may_ask_about(place, message, received, @roster)
    and keeps_sure_bits(message, received, @confidences, @level)
}

// A search has some candidate, so it never says that the sender is unknown.
spec fn is_search_report(
  outcome: RosterOutcome,
  message: [Bool],
  received: [Bool],
  request: Request,
) -> Bool {
  Request { confidences, budget, roster, level } = request
  is_roster_report(outcome, message, received, confidences, budget, roster, level)
    and outcome is not :gave_up(:unknown_sender)
    and if outcome is :found(repair) {
      request.allows(repair.sender, message, received)
    } else {
      true
    }
}

spec fn has_small_sum(open_bits: Int, sum: Int) -> Bool {
  sum <= order.greatest(open_bits, open_bits) and sum < patterns.max_sum
}

// The decoder has the positions and the columns of this sender's ranks up to `top`.
spec fn Decoder.has_free_ranks(self, member: Member, top: Int, confidences: [F32]) -> Bool {
  free = member.free_by_trust(confidences)
  0 <= top <= min(@max_bits, free.size)
    and (every at in 0..top { @free_positions[at] == free[at] })
    and are_columns(@columns, member.checks, free, top)
}

// Each free bit among those seen has its position and its column.
spec fn Decoder.has_found(self, progress: Progress, member: Member, confidences: [F32]) -> Bool {
  progress.seen <= min(@ranking.ranked, confidences.size)
    and progress.found == member.free_among(by_trust(confidences)[..progress.seen]).size
    and @has_free_ranks(member, progress.found, confidences)
}

// The sender at its place has guesses, and all that it says is true of that sender.
spec fn Decoder.is_up_to_date(self, progress: Progress, frame: [Bool], request: Request) -> Bool {
  member = request.roster.members.get(progress.place) else return false
  candidate = member.as_candidate(frame, request.confidences, request.level) else return false
  progress.handicap == candidate.handicap <= ranking.max_rank_sum
    and progress.open_bits == candidate.open_bits
    and @has_found(progress, member, request.confidences)
}

// This is `are_invalid`, for a roster's turns.
spec fn are_turned_down(
  from: Int,
  to: Int,
  received: [Bool],
  request: Request,
  is_valid: fn(Size, [Bool]) -> Bool,
) -> Bool {
  every turn in from..to { is_turned_down(turn, received, request, is_valid) }
}

spec fn is_turned_down(
  turn: Int,
  received: [Bool],
  request: Request,
  is_valid: fn(Size, [Bool]) -> Bool,
) -> Bool {
  roster = request.roster
  place = roster.sender_on(received, request.confidences, turn, request.level)
  attempt = roster.message_on(received, request.confidences, turn, request.level)
  0 <= place < roster.members.size
    and (not passes(roster.members[place].checks, attempt)
      or ask_about(place, attempt, is_valid) returns _ and not is_valid(place, attempt))
}
