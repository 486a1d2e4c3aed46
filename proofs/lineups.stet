// Why `turn_of` and `guess_on` undo each other. One sender's guesses of one score are called a run.

part of lineups

// How many of a sender's guesses have a lower score.
pub spec fn own_below(sender: Candidate?, score: Int) -> Int {
  claim result >= 0

  candidate = sender else return 0
  first_turn(score - candidate.handicap, candidate.open_bits)
}

// The same, for all of the first `count` senders.
spec fn all_below(lineup: [Candidate?], score: Int, count: Int) -> Int {
  claim result >= 0
  claim if score <= 0 { result == 0 }

  if count <= 0 { return 0 }
  all_below(lineup, score, count - 1) + own_below(candidate_at(lineup, count - 1), score)
}

// How many guesses come before this run.
pub spec fn run_start(lineup: [Candidate?], score: Int, place: Int) -> Int {
  opaque

  all_below(lineup, score, lineup.size)
    + all_below(lineup, score + 1, place)
    - all_below(lineup, score, place)
}

// How many of those are other senders'.
pub spec fn others_before(lineup: [Candidate?], score: Int, place: Int) -> Int {
  run_start(lineup, score, place) - own_below(candidate_at(lineup, place), score)
}

spec fn last_score(sender: Candidate?) -> Int {
  candidate = sender else return -1
  candidate.handicap + greatest(candidate.open_bits, candidate.open_bits)
}

spec fn top_score(lineup: [Candidate?], count: Int) -> Int {
  claim result >= 0
  claim every place in 0..count { last_score(candidate_at(lineup, place)) <= result }

  if count <= 0 { return 0 }
  max(top_score(lineup, count - 1), last_score(candidate_at(lineup, count - 1)))
}

spec fn score_on(lineup: [Candidate?], turn: Int) -> Int {
  score_up_to(lineup, turn, top_score(lineup, lineup.size))
}

spec fn place_on(lineup: [Candidate?], turn: Int) -> Int {
  place_up_to(lineup, turn, score_on(lineup, turn), lineup.size - 1)
}

// The greatest score up to `limit` whose turns start by this one.
spec fn score_up_to(lineup: [Candidate?], turn: Int, limit: Int) -> Int {
  claim if 0 <= turn < all_below(lineup, limit + 1, lineup.size) {
    all_below(lineup, result, lineup.size) <= turn < all_below(lineup, result + 1, lineup.size)
  }

  if limit <= 0 { return 0 }
  if all_below(lineup, limit, lineup.size) <= turn { return limit }
  score_up_to(lineup, turn, limit - 1)
}

// The last place up to `limit` whose run of this score starts by this turn.
spec fn place_up_to(lineup: [Candidate?], turn: Int, score: Int, limit: Int) -> Int {
  claim if limit >= -1
      and run_start(lineup, score, 0) <= turn < run_start(lineup, score, limit + 1) {
    0 <= result <= limit and is_in_run(lineup, score, result, turn)
  }

  if limit <= 0 { return 0 }
  if run_start(lineup, score, limit) <= turn { return limit }
  place_up_to(lineup, turn, score, limit - 1)
}

pub spec fn is_in_run(lineup: [Candidate?], score: Int, place: Int, turn: Int) -> Bool {
  run_start(lineup, score, place) <= turn < run_start(lineup, score, place + 1)
}

proof fn all_below_grows(lineup: [Candidate?], score: Int, higher: Int, count: Int) {
  require score <= higher
  claim all_below(lineup, score, count)
    <= all_below(lineup, higher, count)
    <= guess_count(lineup, count)

  if count > 0 {
    all_below_grows(lineup, score, higher, count - 1)
    if candidate_at(lineup, count - 1) is some(one) {
      order.last_sum(higher - one.handicap, one.open_bits)
    }
  }
}

pub proof fn run_length(lineup: [Candidate?], score: Int, place: Int) {
  require 0 <= place < lineup.size

  spec sender = candidate_at(lineup, place)
  claim run_start(lineup, score, place + 1)
    == others_before(lineup, score, place) + own_below(sender, score + 1)
  claim others_before(lineup, score, place) >= 0
  claim own_below(sender, score) <= own_below(sender, score + 1)
}

proof fn run_start_grows(lineup: [Candidate?], score: Int, place: Int, later: Int) {
  require 0 <= place <= later <= lineup.size
  decreases later - place
  claim run_start(lineup, score, place) <= run_start(lineup, score, later)

  if place < later { run_start_grows(lineup, score, place, later - 1) }
}

pub proof fn run_bounds(lineup: [Candidate?], score: Int, place: Int) {
  require 0 <= place <= lineup.size
  claim 0 <= run_start(lineup, score, place) <= guess_count(lineup, lineup.size)

  all_below_grows(lineup, score + 1, score + 1, lineup.size)
}

proof fn is_within_score(lineup: [Candidate?], score: Int, place: Int) {
  require 0 <= place <= lineup.size
  claim all_below(lineup, score, lineup.size)
    <= run_start(lineup, score, place)
    <= all_below(lineup, score + 1, lineup.size)

  run_start_grows(lineup, score, place, lineup.size)
}

proof fn runs_are_in_order(
  lineup: [Candidate?],
  score: Int,
  place: Int,
  later_score: Int,
  later_place: Int,
) {
  require 0 <= place < lineup.size, 0 <= later_place < lineup.size
  claim if score < later_score or score == later_score and place < later_place {
    run_start(lineup, score, place + 1) <= run_start(lineup, later_score, later_place)
  }

  if score < later_score {
    is_within_score(lineup, score, place + 1)
    all_below_grows(lineup, score + 1, later_score, lineup.size)
  }
}

proof fn ends_by(lineup: [Candidate?], score: Int, count: Int) {
  require every place in 0..count { last_score(candidate_at(lineup, place)) < score }
  claim all_below(lineup, score, count) == guess_count(lineup, count)

  if count > 0 {
    ends_by(lineup, score, count - 1)
    if candidate_at(lineup, count - 1) is some(one) {
      order.last_sum(score - one.handicap, one.open_bits)
    }
  }
}

proof fn is_in_a_run(lineup: [Candidate?], turn: Int) {
  require 0 <= turn < guess_count(lineup, lineup.size)
  claim 0 <= place_on(lineup, turn) < lineup.size
  claim is_in_run(lineup, score_on(lineup, turn), place_on(lineup, turn), turn)

  ends_by(lineup, top_score(lineup, lineup.size) + 1, lineup.size)
}

// A run has its sender's patterns of one sum, in their own order.
pub proof fn guess_in_run(lineup: [Candidate?], score: Int, place: Int, turn: Int) {
  require 0 <= place < lineup.size, is_in_run(lineup, score, place, turn)

  spec guess = guess_on(lineup, turn)
  claim 0 <= turn < guess_count(lineup, lineup.size)
  claim guess.place == place and guess.own_turn == turn - others_before(lineup, score, place)
  claim is_guess(lineup, guess) and score_of(lineup, guess) == score

  run_bounds(lineup, score, place + 1)
  is_in_a_run(lineup, turn)
  runs_are_in_order(lineup, score, place, score_on(lineup, turn), place_on(lineup, turn))
  runs_are_in_order(lineup, score_on(lineup, turn), place_on(lineup, turn), score, place)
  if candidate_at(lineup, place) is some(one) {
    order.sum_of_turn(guess.own_turn, score - one.handicap, one.open_bits)
    order.last_sum(score + 1 - one.handicap, one.open_bits)
  }
}

pub proof fn has_a_guess(lineup: [Candidate?], turn: Int) {
  require 0 <= turn < guess_count(lineup, lineup.size)
  claim is_guess(lineup, guess_on(lineup, turn)) and turn_of(lineup, guess_on(lineup, turn)) == turn

  is_in_a_run(lineup, turn)
  guess_in_run(lineup, score_on(lineup, turn), place_on(lineup, turn), turn)
}

pub proof fn first_run(lineup: [Candidate?]) { claim run_start(lineup, 0, 0) == 0 }

// None of the senders with these places is a candidate.
pub spec fn has_none_in(lineup: [Candidate?], from: Int, to: Int) -> Bool {
  every place in from..to { candidate_at(lineup, place) is none }
}

pub proof fn passes_over(lineup: [Candidate?], score: Int, from: Int, to: Int) {
  require 0 <= from <= to <= lineup.size, has_none_in(lineup, from, to)
  decreases to - from
  claim run_start(lineup, score, from) == run_start(lineup, score, to)

  if from < to { passes_over(lineup, score, from, to - 1) }
}

pub proof fn has_no_guesses(lineup: [Candidate?], count: Int) {
  require has_none_in(lineup, 0, count)
  claim guess_count(lineup, count) == 0

  if count > 0 { has_no_guesses(lineup, count - 1) }
}

// The sender has no score between `score` and `next`, and none after if `next` is at the limit.
pub spec fn waits(sender: Candidate?, score: Int, next: Int, limit: Int) -> Bool {
  candidate = sender else return true
  last_score(sender) <= score or next <= max(score + 1, candidate.handicap) and next < limit
}

pub spec fn all_wait(lineup: [Candidate?], count: Int, score: Int, next: Int, limit: Int) -> Bool {
  every place in 0..count { waits(candidate_at(lineup, place), score, next, limit) }
}

pub proof fn skips_scores(lineup: [Candidate?], score: Int, next: Int, limit: Int) {
  require 0 <= score < next, all_wait(lineup, lineup.size, score, next, limit)
  claim run_start(lineup, next, 0) == run_start(lineup, score, lineup.size)
  claim if next >= limit {
    run_start(lineup, next, 0) == guess_count(lineup, lineup.size)
  }

  has_none_between(lineup, lineup.size, score, next, limit)
  if next >= limit { ends_by(lineup, next, lineup.size) }
}

proof fn has_none_between(lineup: [Candidate?], count: Int, score: Int, next: Int, limit: Int) {
  require score < next, all_wait(lineup, count, score, next, limit)
  claim all_below(lineup, next, count) == all_below(lineup, score + 1, count)

  if count > 0 {
    has_none_between(lineup, count - 1, score, next, limit)
    if candidate_at(lineup, count - 1) is some(one) {
      order.last_sum(score + 1 - one.handicap, one.open_bits)
    }
  }
}
