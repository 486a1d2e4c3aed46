// A search among a roster's candidates, a score at a time.
//
// A candidate's guesses of one score are the patterns of one sum, and nobody else's come between
// them. So a candidate can start afresh at each score, and the decoder only keeps what it has
// worked out for the latest one. That's how a roster can be any size, with nothing allocated.
//
// What search.stet says about guards goes for the functions here that take the test.

part of noiseguess

// The arguments of `decode_roster` that stay the same throughout its search.
type Request { confidences: [F32], budget: Size, roster: read Roster, level: SureLevel? }

// What's been worked out for one candidate. With a lone one, it serves for every score.
type Progress {
  place: Size,
  handicap: Score,
  open_bits: Size,
  seen: Size = 0,   // How many bits have been looked at, from the least trusted upward.
  found: Size = 0,  // How many of those are free. The decoder has their positions and columns.
}

// Every call of a roster's test has to go through here, or the claims about them won't see it.
inline fn ask_about(place: Size, attempt: [Bool], is_valid: fn(Size, [Bool]) -> Bool) -> Bool {
  is_valid(place, attempt)
}

// Tries each score that some candidate has, from the lowest. Their places are all in `first..end`.
simd fn Decoder.search_scores(
  edit self,
  edit message: [Bool],
  request: Request,
  first: Size,
  end: Size,
  is_valid: fn(Size, [Bool]) -> Bool,
) -> RosterOutcome {
  spec received = old message
  spec lineup = request.lineup(received)
  spec count = guess_count(lineup, lineup.size)
  require request.confidences.size == message.size <= @max_bits, end <= request.roster.members.size
  proved require @is_ranking(received, request.confidences) and first <= end
  proved require are_confidences(request.confidences)
  proved require has_none_in(lineup, 0, first) and has_none_in(lineup, end, lineup.size)
  claim if result is :found(repair) { is_valid(repair.sender, message) }
  claim is_search_report(result, message, received, request)
  claim are_turned_down(
    0,
    roster_misses(result, count, request.budget),
    received,
    request,
    is_valid,
  )
  claim before ask_about(place, attempt, _) { request.allows(place, attempt, received) }

  proof lineups.first_run(lineup)
  var score: Score = 0, guesses = 0, latest: Progress? = none
  while score < no_score {
    invariant message == received and @is_ranking(received, request.confidences)
    invariant score >= 0 and guesses == run_start(lineup, score, 0) <= request.budget
    invariant score < no_score or guesses == count
    invariant are_turned_down(0, guesses, received, request, is_valid)
    invariant if latest is some(progress) { @is_up_to_date(progress, received, request) }
    decreases no_score - score

    proof lineups.passes_over(lineup, score, 0, first)
    var next = no_score
    for place in first..end {
      invariant message == received and @is_ranking(received, request.confidences)
      invariant guesses == run_start(lineup, score, place) <= request.budget
      invariant score < next
      invariant if latest is some(progress) { @is_up_to_date(progress, received, request) }
      invariant all_wait(lineup, place, score, next, no_score)
      invariant are_turned_down(0, guesses, received, request, is_valid)

      proof lineups.run_length(lineup, score, place)
      if latest?.place != place { latest = @start_on(place, message, request) else continue }
      edit progress = latest else never
      sum = progress.sum_for(score, edit next) else continue
      ending = @try_sum(edit message, request, edit progress, sum, edit guesses, is_valid)
      if ending is some(outcome) { return outcome }
    }

    proof lineups.passes_over(lineup, score, end, lineup.size)
    proof lineups.skips_scores(lineup, score, next, no_score)
    score = next
  }

  :gave_up(:no_valid_message)
}

// Begins the work on the sender at this place, or returns none if it has no guesses.
inline fn Decoder.start_on(edit self, place: Size, frame: [Bool], request: Request) -> Progress? {
  require place < request.roster.members.size, request.confidences.size == frame.size
  proved require @is_ranking(frame, request.confidences)
  claim @is_ranking(frame, request.confidences) and @ranking.ranked == old @ranking.ranked
  claim if result is some(progress) {
    progress.place == place and @is_up_to_date(progress, frame, request)
  } else {
    request.lineup(frame)[place] is none
  }

  member = request.roster.members[place]
  if not member.is_candidate(frame) { return none }

  open_bits = try member.count_open(frame, request.confidences, request.level)
  handicap = member.work_out_handicap(frame, request.confidences, edit @ranking)
  Progress { place, handicap, open_bits }
}

// Returns the sum of the patterns that give the candidate this score, if it has any. If it has a
// higher score that's below `next`, then `next` becomes the lowest of those.
fn Progress.sum_for(self, score: Score, edit next: Score) -> Size? {
  spec sender = Candidate { handicap: @handicap, open_bits: @open_bits }
  require score < next
  proved require 0 <= @handicap <= ranking.max_rank_sum
  proved require own_below(sender, score) <= 1 << 56
  claim score < next <= old next
  claim waits(sender, score, next, no_score)
  claim if result is some(sum) {
    @handicap + sum == score and has_small_sum(@open_bits, sum)
  } else {
    own_below(sender, score + 1) == own_below(sender, score)
  }

  last = @handicap + rosters.sum_of_all_ranks(@open_bits)
  if score < last { next = min(next, max(score + 1, @handicap)) }
  proof order.last_sum(score - @handicap, @open_bits)
  if not (@handicap <= score <= last) { return none }

  proof has_patterns(score - @handicap, @open_bits)
  Int(score - @handicap)
}

// Tries one candidate's patterns of one sum, and returns none if the search has to go further.
inline fn Decoder.try_sum(
  edit self,
  edit message: [Bool],
  request: Request,
  edit progress: Progress,
  sum: Size,
  edit guesses: Int,
  is_valid: fn(Size, [Bool]) -> Bool,
) -> RosterOutcome? {
  spec received = old message
  spec lineup = request.lineup(received)
  spec count = guess_count(lineup, lineup.size)
  spec score = old progress.handicap + sum
  require progress.place < request.roster.members.size, message.size <= @max_bits
  proved require @is_ranking(received, request.confidences) and are_confidences(request.confidences)
  proved require @is_up_to_date(progress, received, request)
  proved require has_small_sum(progress.open_bits, sum)
  proved require guesses == run_start(lineup, score, progress.place) <= request.budget
  claim progress.place == old progress.place
  claim if result is some(:found(repair)) { is_valid(repair.sender, message) }
  claim if result is some(outcome) {
    is_search_report(outcome, message, received, request)
  } else {
    message == received
      and @is_ranking(received, request.confidences)
      and @is_up_to_date(progress, received, request)
      and guesses == run_start(lineup, score, progress.place + 1) <= request.budget
  }

  claim are_turned_down(
    old guesses,
    if result is some(outcome) { roster_misses(outcome, count, request.budget) } else { guesses },
    received,
    request,
    is_valid,
  )
  claim before ask_about(asked, attempt, _) { request.allows(asked, attempt, received) }

  Request { confidences, budget, roster, level } = request
  place = progress.place
  member = roster.members[place]
  proof lineups.run_length(lineup, score, place)
  proof lineups.run_bounds(lineup, score, place + 1)
  proof rosters.has_open_bits(member, confidences, level)
  syndrome = @take_up(member, sum, message, confidences, edit progress)
  ranked = min(sum, @patterns.top_rank)  // An importer can see that this fits, unlike `open_bits`.
  edit attempt = @attempt[..message.size]
  spec start = guesses
  ending = finish_sum(
    edit @patterns,
    edit attempt,
    @free_positions[..ranked],
    proof_only(member.open_by_trust(confidences, level)),
    @columns,
    budget,
    member.checks,
    syndrome,
    edit guesses,
    guessed => ask_about(place, guessed, is_valid),
  )

  spec missed = misses_or(guesses, ending, budget)
  prove every turn in start..missed { is_turned_down(turn, received, request, is_valid) } by {
    lineups.guess_in_run(lineup, score, place, turn)
  }

  :found(repair) = (try ending) else return RosterOutcome.gave_up(:out_of_budget)
  proof lineups.guess_in_run(lineup, score, place, repair.guesses - 1)
  proof rosters.guess_agrees(
    member,
    received,
    confidences,
    lineups.guess_on(lineup, repair.guesses - 1).own_turn,
    level,
  )
  flips = count_differences(message, attempt)
  message.copy_from(attempt)
  RosterOutcome.found(RosterRepair { sender: place, flips, guesses: repair.guesses })
}

// Gets ready for a candidate's patterns of this sum, and returns the syndrome of its first guess.
simd fn Decoder.take_up(
  edit self,
  member: Member,
  sum: Size,
  frame: [Bool],
  confidences: [F32],
  edit progress: Progress,
) -> u32 {
  proved require @is_ranking(frame, confidences) and frame.size == member.values.size
  proved require progress.open_bits <= member.free_bits and has_small_sum(progress.open_bits, sum)
  proved require @has_found(progress, member, confidences)
  claim @is_ranking(frame, confidences) and @has_found(progress, member, confidences)
  claim @has_free_ranks(member, min(sum, progress.open_bits), confidences)
  claim @patterns.top_rank == progress.open_bits and @patterns.sum == sum
  claim @patterns.turn() == first_turn(sum, progress.open_bits)
  claim @attempt[..frame.size] == member.first_guess(frame)
  claim is_syndrome(result, member.checks, member.first_guess(frame))

  // A pattern's ranks are never above its sum, and the open bits have the lowest of the free ones'.
  @rank_free_bits(member, min(sum, progress.open_bits), confidences, edit progress)
  @patterns.restart(progress.open_bits)
  @patterns.start_sum(sum)
  edit attempt = @attempt[..frame.size]
  member.write_first_guess(frame, edit attempt)
  if member.checks is some(code) { parity.quick_syndrome(code, attempt) } else { 0 }
}

// Finds the positions and columns of a sender's least trusted free bits. They're in the same order
// as among all the frame's bits, so one ranking serves every candidate.
simd fn Decoder.rank_free_bits(
  edit self,
  member: Member,
  count: Size,
  confidences: [F32],
  edit progress: Progress,
) {
  spec positions = by_trust(confidences)
  proved require @is_ranking(member.values, confidences) and count <= member.free_bits
  proved require @has_found(progress, member, confidences)
  claim @ranking.is_for(confidences) and @has_free_ranks(member, count, confidences)
  claim @has_found(progress, member, confidences)

  proof rosters.has_free_bits(member, confidences)
  while progress.found < count {
    invariant @ranking.is_for(confidences) and @has_found(progress, member, confidences)
    decreases confidences.size - progress.seen

    proof rosters.takes_next(member, positions, progress.seen)
    if progress.seen == @ranking.ranked { _ = @ranking.rank_next(confidences) }
    proof has_ranked(@ranking, confidences)
    position = @ranking.so_far()[progress.seen]
    progress.seen += 1
    if member.is_known[position] { continue }

    @free_positions[progress.found] = position
    @columns[progress.found] = column_at(member.checks, position)
    progress.found += 1
  }
}

simd fn count_differences(a: [Bool], b: [Bool]) -> Size {
  require a.size == b.size
  claim result == distance(a, b)

  var count = 0
  for at, bit in a { count += Int(bit != b[at]) }

  count
}
