// Defines what a call's outcome has to say. Only claims use this, so none of it is built.

part of noiseguess

// A repair says which guess it was and how many bits that changed. A reason for giving up says
// whether the budget was enough for every pattern.
pub spec fn is_true_report(
  outcome: Outcome,
  message: [Bool],
  received: [Bool],
  confidences: [F32],
  budget: Int,
) -> Bool {
  match outcome {
    :found(repair) => 1 <= repair.guesses <= min(budget, pattern_count(received.size))
      and message == guess_at(received, confidences, repair.guesses - 1)
      and repair.flips == distance(received, message)
    :gave_up(reason) =>
      message == received and (reason is :out_of_budget) == (budget < pattern_count(received.size))
  }
}

// How many guesses were invalid. Giving up takes the whole budget, or else every pattern.
pub spec fn misses(outcome: Outcome, bits: Int, budget: Int) -> Int {
  if outcome is :found(repair) { repair.guesses - 1 } else { min(budget, pattern_count(bits)) }
}

pub spec fn guesses_made(outcome: Outcome, bits: Int, budget: Int) -> Int {
  misses(outcome, bits, budget) + Int(outcome is :found(_))
}

// The place is a candidate's, and the message has its known bits and passes its checks.
pub spec fn may_ask_about(place: Int, message: [Bool], received: [Bool], roster: Roster) -> Bool {
  member = roster.members.get(place) else return false
  member.tolerates(received) and member.agrees_with(message) and passes(member.checks, message)
}

// This is `is_true_report`, for all the candidates' guesses that the level leaves.
pub spec fn is_roster_report(
  outcome: RosterOutcome,
  message: [Bool],
  received: [Bool],
  confidences: [F32],
  budget: Int,
  roster: Roster,
  level: SureLevel?,
) -> Bool {
  count = guess_count(roster.lineup(received, confidences, level), roster.members.size)
  match outcome {
    :found(repair) => 1 <= repair.guesses <= min(budget, count)
      and repair.sender == roster.sender_on(received, confidences, repair.guesses - 1, level)
      and message == roster.message_on(received, confidences, repair.guesses - 1, level)
      and repair.flips == distance(received, message)
    :gave_up(reason) => message == received and (reason is :out_of_budget) == (budget < count)
  }
}

// How many of `count` guesses were invalid.
pub spec fn roster_misses(outcome: RosterOutcome, count: Int, budget: Int) -> Int {
  if outcome is :found(repair) { repair.guesses - 1 } else { min(budget, count) }
}
