// A search among a roster's candidates, a score at a time.
//
// A candidate's guesses of one score are the patterns of one sum, and nobody else's come between
// them. So each candidate starts afresh at each score, and the decoder keeps nothing for it. That's
// how a roster can be any size, with nothing allocated.
//
// What search.stet says about guards goes for the functions here that take the test.

part of noiseguess

// Every call of a roster's test has to go through here, or the claims about them won't see it.
inline fn ask_about(place: Size, attempt: [Bool], is_valid: fn(Size, [Bool]) -> Bool) -> Bool {
  is_valid(place, attempt)
}

// Tries each score that some candidate has, from the lowest. Their places are all in `first..end`.
simd fn Decoder.search_scores(
  edit self,
  edit message: [Bool],
  confidences: [F32],
  budget: Size,
  members: [Member],
  first: Size,
  end: Size,
  is_valid: fn(Size, [Bool]) -> Bool,
) -> RosterOutcome {
  var score: Score = 0, guesses = 0
  while score < no_score {
    var next = no_score
    for place in first..end {
      member = members[place]
      sum = sum_for(member, score, message, confidences, edit next) else continue
      ending =
        @try_sum(edit message, confidences, budget, members, place, sum, edit guesses, is_valid)
      if ending is some(outcome) { return outcome }
    }

    score = next
  }

  :gave_up(:no_valid_message)
}

// Returns the sum of the patterns that give a sender this score, if it has any. If it has a higher
// score that's below `next`, then `next` becomes the lowest of those.
fn sum_for(
  member: Member,
  score: Score,
  frame: [Bool],
  confidences: [F32],
  edit next: Score,
) -> Size? {
  if not member.is_candidate(frame) { return none }
  handicap = member.handicap(frame, confidences)
  last = handicap + member.top_sum()
  if score < last { next = min(next, max(score + 1, handicap)) }
  if handicap <= score <= last { Int(score - handicap) } else { none }
}

// Tries one candidate's patterns of one sum, and returns none if the search has to go further.
inline fn Decoder.try_sum(
  edit self,
  edit message: [Bool],
  confidences: [F32],
  budget: Size,
  members: [Member],
  place: Size,
  sum: Size,
  edit guesses: Int,
  is_valid: fn(Size, [Bool]) -> Bool,
) -> RosterOutcome? {
  member = members[place]
  syndrome = @take_up(member, sum, message, confidences)
  edit attempt = @attempt[..message.size]
  ending = try finish_sum(
    edit @patterns,
    edit attempt,
    @free_positions[..min(sum, member.free_bits)],
    proof_only(member.free_by_trust(confidences)),
    @columns,
    budget,
    member.checks,
    syndrome,
    edit guesses,
    guessed => ask_about(place, guessed, is_valid),
  )

  :found(repair) = ending else return RosterOutcome.gave_up(:out_of_budget)
  flips = count_differences(message, attempt)
  message.copy_from(attempt)
  RosterOutcome.found(RosterRepair { sender: place, flips, guesses: repair.guesses })
}

// Gets ready for a candidate's patterns of this sum, and returns the syndrome of its first guess.
simd fn Decoder.take_up(
  edit self,
  member: Member,
  sum: Size,
  frame: [Bool],
  confidences: [F32],
) -> u32 {
  @patterns.restart(member.free_bits)
  @patterns.start_sum(sum)

  // A pattern's ranks are never above its sum.
  @rank_free_bits(member, min(sum, member.free_bits), confidences)
  edit attempt = @attempt[..frame.size]
  member.write_first_guess(frame, edit attempt)
  if member.checks is some(code) { parity.quick_syndrome(code, attempt) } else { 0 }
}

// Finds the positions and columns of a sender's least trusted free bits. They're in the same order
// as among all the frame's bits, so one ranking serves every candidate.
simd fn Decoder.rank_free_bits(edit self, member: Member, count: Size, confidences: [F32]) {
  var found: Size = 0, seen: Size = 0
  while found < count {
    if seen == @ranking.ranked { _ = @ranking.rank_next(confidences) }
    position = @ranking.so_far()[seen]
    seen += 1
    if member.is_known[position] { continue }

    @free_positions[found] = position
    @columns[found] = column_at(member.checks, position)
    found += 1
  }
}

simd fn count_differences(a: [Bool], b: [Bool]) -> Size {
  proved require a.size == b.size

  var count = 0
  for at, bit in a { count += Int(bit != b[at]) }

  count
}
