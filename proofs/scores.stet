// What each part of a roster's search hands on to the next.

part of noiseguess

// A search has some candidate, so it never says that the sender is unknown.
spec fn is_search_report(
  outcome: RosterOutcome,
  message: [Bool],
  received: [Bool],
  confidences: [F32],
  budget: Int,
  roster: Roster,
  level: SureLevel?,
) -> Bool {
  is_roster_report(outcome, message, received, confidences, budget, roster, level)
    and outcome is not :gave_up(:unknown_sender)
    and if outcome is :found(repair) {
      may_ask_about(repair.sender, message, received, roster)
        and keeps_sure_bits(message, received, confidences, level)
    } else {
      true
    }
}

spec fn score_for(lineup: [Candidate?], place: Int, sum: Int) -> Int {
  candidate = lineups.candidate_at(lineup, place) else return sum
  candidate.handicap + sum
}

spec fn has_small_sum(open_bits: Int, sum: Int) -> Bool {
  sum <= order.greatest(open_bits, open_bits) and sum < patterns.max_sum
}

// The decoder has the positions and the columns of this sender's ranks up to `top`.
spec fn Decoder.has_free_ranks(self, member: Member, top: Int, confidences: [F32]) -> Bool {
  free = member.free_by_trust(confidences)
  0 <= top <= min(@max_bits, free.size)
    and (every at in 0..top { @free_positions[at] == free[at] })
    and are_columns(@columns, member.checks, free, top)
}

// Each free bit among those seen has its position and its column.
spec fn Decoder.has_found(self, progress: Progress, member: Member, confidences: [F32]) -> Bool {
  progress.seen <= min(@ranking.ranked, confidences.size)
    and progress.found == member.free_among(by_trust(confidences)[..progress.seen]).size
    and @has_free_ranks(member, progress.found, confidences)
}

// All that it says is true of the sender at its place.
spec fn Decoder.is_up_to_date(
  self,
  progress: Progress,
  roster: Roster,
  frame: [Bool],
  confidences: [F32],
) -> Bool {
  member = roster.members.get(progress.place) else return false
  progress.handicap == member.sum_differing(frame, confidences, frame.size) <= ranking.max_rank_sum
    and @has_found(progress, member, confidences)
}

// This is `are_invalid`, for a roster's turns.
spec fn are_turned_down(
  from: Int,
  to: Int,
  received: [Bool],
  confidences: [F32],
  roster: Roster,
  level: SureLevel?,
  is_valid: fn(Size, [Bool]) -> Bool,
) -> Bool {
  every turn in from..to {
    is_turned_down(turn, received, confidences, roster, level, is_valid)
  }
}

spec fn is_turned_down(
  turn: Int,
  received: [Bool],
  confidences: [F32],
  roster: Roster,
  level: SureLevel?,
  is_valid: fn(Size, [Bool]) -> Bool,
) -> Bool {
  place = roster.sender_on(received, confidences, turn, level)
  attempt = roster.message_on(received, confidences, turn, level)
  0 <= place < roster.members.size
    and (not passes(roster.members[place].checks, attempt)
      or ask_about(place, attempt, is_valid) returns _ and not is_valid(place, attempt))
}
