// A search among a roster's candidates, a score at a time.
//
// A candidate's guesses of one score are the patterns of one sum, and nobody else's come between
// them. So a candidate can start afresh at each score, and the decoder only keeps what it has
// worked out for the latest one. That's how a roster can be any size, with nothing allocated.
//
// What search.stet says about guards goes for the functions here that take the test.

part of noiseguess

// What's been worked out for one candidate. With a lone one, it serves for every score.
type Progress {
  place: Size,
  handicap: Score,
  seen: Size = 0,   // How many bits have been looked at, from the least trusted upward.
  found: Size = 0,  // How many of those are free. The decoder has their positions and columns.
}

// Every call of a roster's test has to go through here, or the claims about them won't see it.
inline fn ask_about(place: Size, attempt: [Bool], is_valid: fn(Size, [Bool]) -> Bool) -> Bool {
  is_valid(place, attempt)
}

// Tries each score that some candidate has, from the lowest. Their places are all in `first..end`.
simd fn Decoder.search_scores(
  edit self,
  edit message: [Bool],
  confidences: [F32],
  budget: Size,
  roster: Roster,
  level: SureLevel?,
  first: Size,
  end: Size,
  is_valid: fn(Size, [Bool]) -> Bool,
) -> RosterOutcome {
  spec received = old message
  spec lineup = roster.lineup(received, confidences, level)
  spec count = guess_count(lineup, lineup.size)
  require message.size <= @max_bits, end <= roster.members.size
  proved require @is_ranking(received, confidences) and first <= end
  proved require are_confidences(confidences)
  proved require has_none_in(lineup, 0, first) and has_none_in(lineup, end, lineup.size)
  claim if result is :found(repair) { is_valid(repair.sender, message) }
  claim is_search_report(result, message, received, confidences, budget, roster, level)
  claim are_turned_down(
    0,
    roster_misses(result, count, budget),
    received,
    confidences,
    roster,
    level,
    is_valid,
  )
  claim before ask_about(place, attempt, _) { may_ask_about(place, attempt, received, roster) }
  claim before ask_about(_, attempt, _) { keeps_sure_bits(attempt, received, confidences, level) }

  proof lineups.first_run(lineup)
  var score: Score = 0, guesses = 0
  var latest = Progress { place: end, handicap: 0 }  // No candidate has that place.
  while score < no_score {
    invariant message == received and @is_ranking(received, confidences)
    invariant score >= 0 and guesses == run_start(lineup, score, 0) <= budget
    invariant score < no_score or guesses == count
    invariant are_turned_down(0, guesses, received, confidences, roster, level, is_valid)
    invariant latest.place == end or @is_up_to_date(latest, roster, received, confidences)
    decreases no_score - score

    proof lineups.passes_over(lineup, score, 0, first)
    var next = no_score
    for place in first..end {
      invariant message == received and @is_ranking(received, confidences)
      invariant guesses == run_start(lineup, score, place) <= budget
      invariant score < next
      invariant latest.place == end or @is_up_to_date(latest, roster, received, confidences)
      invariant all_wait(lineup, place, score, next, no_score)
      invariant are_turned_down(0, guesses, received, confidences, roster, level, is_valid)

      proof lineups.run_length(lineup, score, place)
      member = roster.members[place]
      if not member.is_candidate(message) { continue }

      open_bits = member.count_open(message, confidences, level) else continue
      if latest.place != place {
        handicap = member.work_out_handicap(message, confidences, edit @ranking)
        latest = Progress { place, handicap }
      }

      sum = sum_for(latest.handicap, open_bits, score, edit next) else continue
      ending = @try_sum(
        edit message,
        confidences,
        budget,
        roster,
        proof_only(level),
        place,
        open_bits,
        sum,
        edit latest,
        edit guesses,
        is_valid,
      )
      if ending is some(outcome) { return outcome }
    }

    proof lineups.passes_over(lineup, score, end, lineup.size)
    proof lineups.skips_scores(lineup, score, next, no_score)
    score = next
  }

  :gave_up(:no_valid_message)
}

// Returns the sum of the patterns that give a candidate this score, if it has any. If it has a
// higher score that's below `next`, then `next` becomes the lowest of those.
fn sum_for(handicap: Score, open_bits: Size, score: Score, edit next: Score) -> Size? {
  spec sender = Candidate { handicap, open_bits }
  require score < next
  proved require 0 <= handicap <= ranking.max_rank_sum
  proved require own_below(sender, score) <= 1 << 56
  claim score < next <= old next
  claim waits(sender, score, next, no_score)
  claim if result is some(sum) {
    sender.handicap + sum == score and has_small_sum(open_bits, sum)
  } else {
    own_below(sender, score + 1) == own_below(sender, score)
  }

  last = handicap + rosters.sum_of_all_ranks(open_bits)
  if score < last { next = min(next, max(score + 1, handicap)) }
  proof order.last_sum(score - handicap, open_bits)
  if not (handicap <= score <= last) { return none }

  proof has_patterns(score - handicap, open_bits)
  Int(score - handicap)
}

// Tries one candidate's patterns of one sum, and returns none if the search has to go further.
inline fn Decoder.try_sum(
  edit self,
  edit message: [Bool],
  confidences: [F32],
  budget: Size,
  roster: Roster,
  level: ProofOnly<SureLevel?>,
  place: Size,
  open_bits: Size,
  sum: Size,
  edit progress: Progress,
  edit guesses: Int,
  is_valid: fn(Size, [Bool]) -> Bool,
) -> RosterOutcome? {
  spec received = old message
  spec lineup = roster.lineup(received, confidences, level)
  spec count = guess_count(lineup, lineup.size)
  spec score = score_for(lineup, place, sum)
  require place < roster.members.size
    and message.size == roster.members[place].values.size <= @max_bits
  proved require @is_ranking(received, confidences) and roster.members[place].tolerates(received)
  proved require are_confidences(confidences)
  proved require lineup[place] is some(candidate) and candidate.open_bits == open_bits
  proved require has_small_sum(open_bits, sum)
  proved require @has_found(progress, roster.members[place], confidences)
  proved require guesses == run_start(lineup, score, place) <= budget
  claim if result is some(:found(repair)) { is_valid(repair.sender, message) }
  claim if result is some(outcome) {
    is_search_report(outcome, message, received, confidences, budget, roster, level)
  } else {
    message == received
      and @is_ranking(received, confidences)
      and @has_found(progress, roster.members[place], confidences)
      and guesses == run_start(lineup, score, place + 1) <= budget
  }

  claim are_turned_down(
    old guesses,
    if result is some(outcome) { roster_misses(outcome, count, budget) } else { guesses },
    received,
    confidences,
    roster,
    level,
    is_valid,
  )
  claim before ask_about(asked, attempt, _) { may_ask_about(asked, attempt, received, roster) }
  claim before ask_about(_, attempt, _) { keeps_sure_bits(attempt, received, confidences, level) }

  member = roster.members[place]
  proof lineups.run_length(lineup, score, place)
  proof lineups.run_bounds(lineup, score, place + 1)
  proof rosters.has_open_bits(member, confidences, level)
  syndrome = @take_up(member, open_bits, sum, message, confidences, edit progress)
  ranked = min(sum, @patterns.top_rank)  // An importer can see that this fits, unlike `open_bits`.
  edit attempt = @attempt[..message.size]
  spec start = guesses
  ending = finish_sum(
    edit @patterns,
    edit attempt,
    @free_positions[..ranked],
    proof_only(member.open_by_trust(confidences, level)),
    @columns,
    budget,
    member.checks,
    syndrome,
    edit guesses,
    guessed => ask_about(place, guessed, is_valid),
  )

  spec missed = misses_or(guesses, ending, budget)
  prove every turn in start..missed {
    is_turned_down(turn, received, confidences, roster, level, is_valid)
  } by {
    lineups.guess_in_run(lineup, score, place, turn)
  }

  :found(repair) = (try ending) else return RosterOutcome.gave_up(:out_of_budget)
  proof lineups.guess_in_run(lineup, score, place, repair.guesses - 1)
  proof rosters.guess_agrees(
    member,
    received,
    confidences,
    lineups.guess_on(lineup, repair.guesses - 1).own_turn,
    level,
  )
  flips = count_differences(message, attempt)
  message.copy_from(attempt)
  RosterOutcome.found(RosterRepair { sender: place, flips, guesses: repair.guesses })
}

// Gets ready for a candidate's patterns of this sum, and returns the syndrome of its first guess.
simd fn Decoder.take_up(
  edit self,
  member: Member,
  open_bits: Size,
  sum: Size,
  frame: [Bool],
  confidences: [F32],
  edit progress: Progress,
) -> u32 {
  proved require @is_ranking(frame, confidences) and frame.size == member.values.size
  proved require open_bits <= member.free_bits and has_small_sum(open_bits, sum)
  proved require @has_found(progress, member, confidences)
  claim @is_ranking(frame, confidences) and @has_found(progress, member, confidences)
  claim @has_free_ranks(member, min(sum, open_bits), confidences)
  claim @patterns.top_rank == open_bits and @patterns.sum == sum
  claim @patterns.turn() == first_turn(sum, open_bits)
  claim @attempt[..frame.size] == member.first_guess(frame)
  claim is_syndrome(result, member.checks, member.first_guess(frame))

  // A pattern's ranks are never above its sum, and the open bits have the lowest of the free ones'.
  @rank_free_bits(member, min(sum, open_bits), confidences, edit progress)
  @patterns.restart(open_bits)
  @patterns.start_sum(sum)
  edit attempt = @attempt[..frame.size]
  member.write_first_guess(frame, edit attempt)
  if member.checks is some(code) { parity.quick_syndrome(code, attempt) } else { 0 }
}

// Finds the positions and columns of a sender's least trusted free bits. They're in the same order
// as among all the frame's bits, so one ranking serves every candidate.
simd fn Decoder.rank_free_bits(
  edit self,
  member: Member,
  count: Size,
  confidences: [F32],
  edit progress: Progress,
) {
  spec positions = by_trust(confidences)
  proved require @is_ranking(member.values, confidences) and count <= member.free_bits
  proved require @has_found(progress, member, confidences)
  claim @ranking.is_for(confidences) and @has_free_ranks(member, count, confidences)
  claim @has_found(progress, member, confidences)

  proof rosters.has_free_bits(member, confidences)
  while progress.found < count {
    invariant @ranking.is_for(confidences) and @has_found(progress, member, confidences)
    decreases confidences.size - progress.seen

    proof rosters.takes_next(member, positions, progress.seen)
    if progress.seen == @ranking.ranked { _ = @ranking.rank_next(confidences) }
    proof has_ranked(@ranking, confidences)
    position = @ranking.so_far()[progress.seen]
    progress.seen += 1
    if member.is_known[position] { continue }

    @free_positions[progress.found] = position
    @columns[progress.found] = column_at(member.checks, position)
    progress.found += 1
  }
}

simd fn count_differences(a: [Bool], b: [Bool]) -> Size {
  require a.size == b.size
  claim result == distance(a, b)

  var count = 0
  for at, bit in a { count += Int(bit != b[at]) }

  count
}
