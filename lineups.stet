// Defines the order of a roster's guesses. Only claims use this, so none of it is built.
//
// A lineup has an item for each sender, which is none unless it's a candidate that has guesses.
// Its open bits are those that a pattern may flip, since they're neither known nor sure.
//
// `guess_on(lineup, n)` is the guess whose turn is `n`, counting from 0. The two lemmas below leave
// it only one possible meaning, so the counting that works it out doesn't have to be read or
// trusted.

part proofs/lineups

import ./order { first_turn, greatest, pattern, pattern_count }

pub spec data Candidate { handicap: Int, open_bits: Int } where handicap >= 0 and open_bits >= 0

// `own_turn` is its pattern's turn in the order that order.stet defines.
pub spec data Guess { place: Int, own_turn: Int }

pub spec fn candidate_at(lineup: [Candidate?], place: Int) -> Candidate? {
  if 0 <= place < lineup.size { lineup[place] } else { none }
}

// Each candidate has a guess for every pattern of its open bits.
pub spec fn is_guess(lineup: [Candidate?], guess: Guess) -> Bool {
  candidate_at(lineup, guess.place) is some(candidate)
    and 0 <= guess.own_turn < pattern_count(candidate.open_bits)
}

pub spec fn score_of(lineup: [Candidate?], guess: Guess) -> Int {
  candidate = candidate_at(lineup, guess.place) else return 0
  candidate.handicap + pattern(guess.own_turn, candidate.open_bits).sum()
}

// Lower scores come first, then earlier senders, and then earlier patterns.
pub spec fn comes_before(lineup: [Candidate?], a: Guess, b: Guess) -> Bool {
  if score_of(lineup, a) != score_of(lineup, b) { return score_of(lineup, a) < score_of(lineup, b) }
  if a.place != b.place { a.place < b.place } else { a.own_turn < b.own_turn }
}

// How many guesses the first `count` senders have.
pub spec fn guess_count(lineup: [Candidate?], count: Int) -> Int {
  claim result >= 0

  if count <= 0 { return 0 }
  earlier = guess_count(lineup, count - 1)
  candidate = candidate_at(lineup, count - 1) else return earlier
  earlier + pattern_count(candidate.open_bits)
}

// No guess comes twice, and no higher score comes before a lower.
pub proof fn turns_are_in_order(lineup: [Candidate?], earlier: Int, later: Int) {
  require 0 <= earlier < later < guess_count(lineup, lineup.size)
  claim is_guess(lineup, guess_on(lineup, earlier)) and is_guess(lineup, guess_on(lineup, later))
  claim comes_before(lineup, guess_on(lineup, earlier), guess_on(lineup, later))

  (score, later_score) = (score_on(lineup, earlier), score_on(lineup, later))
  (place, later_place) = (place_on(lineup, earlier), place_on(lineup, later))
  is_in_a_run(lineup, earlier)
  guess_in_run(lineup, score, place, earlier)
  guess_in_run(lineup, later_score, later_place, later)
  runs_are_in_order(lineup, later_score, later_place, score, place)
}

// No guess is skipped.
pub proof fn has_a_turn(lineup: [Candidate?], guess: Guess) {
  require is_guess(lineup, guess)
  claim 0 <= turn_of(lineup, guess) < guess_count(lineup, lineup.size)
  claim guess_on(lineup, turn_of(lineup, guess)) == guess

  if candidate_at(lineup, guess.place) is some(candidate) {
    order.pattern_has_turn(guess.own_turn, candidate.open_bits)
    order.turn_bounds(pattern(guess.own_turn, candidate.open_bits), candidate.open_bits)
    guess_in_run(lineup, score_of(lineup, guess), guess.place, turn_of(lineup, guess))
  }
}

pub spec fn guess_on(lineup: [Candidate?], turn: Int) -> Guess {
  opaque

  (score, place) = (score_on(lineup, turn), place_on(lineup, turn))
  Guess { place, own_turn: turn - others_before(lineup, score, place) }
}

// How many guesses come before this one.
pub spec fn turn_of(lineup: [Candidate?], guess: Guess) -> Int {
  guess.own_turn + others_before(lineup, score_of(lineup, guess), guess.place)
}
