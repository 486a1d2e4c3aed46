// The stages of a search. The first patterns come from a list, and the rest a sum at a time.
//
// `positions` lists the bits that may be flipped, from rank 1 upward. It's only there for the
// claims, and the code has just the first few, as `ranked`.
//
// A function that takes the code's test is built again in each program that imports this package.
// No guard in it, or in an `inline` helper of it, may need a claim to prove it, or that program's
// release could be refused. slow/importer.sh checks that.

part of noiseguess

// Every call of the code's test has to go through here, or the claims that count them won't see it.
inline fn ask(attempt: [Bool], is_valid: fn([Bool]) -> Bool) -> Bool { is_valid(attempt) }

// Tests the listed patterns after the empty one, and returns none if the search has to go further.
inline fn Decoder.try_listed(
  edit self,
  edit message: [Bool],
  confidences: [F32],
  budget: Size,
  is_valid: fn([Bool]) -> Bool,
) -> Outcome? {
  spec received = old message
  spec positions = by_trust(confidences)
  proved require @is_ranking(received, confidences) and @ranking.ranked == 0 and budget >= 1
  claim if result is some(:found(_)) { is_valid(message) }
  claim @stops_or_goes_on(result, message, received, confidences, budget)
  claim are_invalid(
    1,
    @misses_so_far(result, received.size, budget),
    received,
    positions,
    none,
    is_valid,
  )

  claim before ask(attempt, _) {
    may_ask(attempt, 1 + ask.calls.size, received, positions, none, budget)
  }

  claim 1 + ask.calls.size
    == @misses_so_far(result, received.size, budget) + Int(result is some(:found(_)))

  bits = message.size
  proof messages.first_guess(message, confidences)
  proof ranking.ranks_each_once(confidences)
  if bits > guess.max_bits { return none }
  var guesser = Guesser(message, confidences), guesses: Size = 1
  var batch = [false; listed.block_patterns * guess.max_bits]
  for sum in 1..min(bits, listed.top_sum) + 1 {
    invariant message == received
      and @is_ranking(received, confidences)
      and @ranking.ranked == sum - 1
    invariant guesser.is_for(received, confidences, sum - 1)
    invariant guesses == first_turn(sum, bits) <= budget and 1 + ask.calls.size == guesses
    invariant are_invalid(1, guesses, received, positions, none, is_valid)

    proof is_listed(sum, bits)
    guesser.set_rank(@ranking.rank_next(confidences), sum)
    end = listed.start_of(sum + 1)
    var block = listed.first_block(sum)
    spec (first_block, first_guess) = (block, guesses)
    while guesses < min(end, budget) {
      invariant message == received
        and first_guess <= guesses <= min(end, budget)
        and 1 + ask.calls.size == guesses
      invariant guesses
        == min(first_guess + listed.block_patterns * (block - first_block), min(end, budget))
      invariant are_invalid(1, guesses, received, positions, none, is_valid)

      prove listed.is_block(block) and listed.holds_patterns(listed.block_bytes(block), guesses)
      count = min(min(end, budget) - guesses, listed.block_patterns)
      guesser.write(block, count, edit batch)
      for row in 0..count {
        invariant message == received and 1 + ask.calls.size == guesses + row
        invariant are_invalid(1, guesses + row, received, positions, none, is_valid)

        proof guess.row_is_guess(
          guesser,
          received,
          confidences,
          sum,
          listed.block_bytes(block),
          batch,
          count,
          guesses,
          row,
        )
        attempt = batch.chunk(row, guess.max_bits)[..bits]
        if ask(attempt, is_valid) {
          message.copy_from(attempt)
          flips = guess.count_flips(block, row)
          proof listed_guess(received, positions, guesses + row, sum)
          return Outcome.found(Repair { flips, guesses: guesses + row + 1 })
        }
      }

      guesses += count
      block += 1
    }

    if guesses < end { return Outcome.gave_up(:out_of_budget) }
  }

  none
}

// Puts the first few listed patterns after the empty one through the parity checks, and returns
// none if the search has to go further.
inline fn Decoder.check_listed(
  edit self,
  edit message: [Bool],
  confidences: [F32],
  budget: Size,
  checks: ParityChecks,
  syndrome: u32,
  is_valid: fn([Bool]) -> Bool,
) -> Outcome? {
  spec received = old message
  spec positions = by_trust(confidences)
  proved require @is_ranking(received, confidences) and @ranking.ranked == 0 and budget >= 1
  proved require is_syndrome(syndrome, checks, received)
  claim if result is some(:found(_)) { is_valid(message) }
  claim if result is some(:found(_)) { checks.passes(message) }
  claim @stops_or_goes_on(result, message, received, confidences, budget)
  claim if result is none { are_columns(@columns, checks, positions, @ranking.ranked) }
  claim are_invalid(
    1,
    @misses_so_far(result, received.size, budget),
    received,
    positions,
    checks,
    is_valid,
  )

  claim before ask(attempt, _) {
    may_ask(attempt, 1 + ask.calls.size, received, positions, checks, budget)
  }

  claim if result is none {
    ask.calls.size < @misses_so_far(result, received.size, budget)
  }

  proof messages.first_guess(message, confidences)
  proof ranking.ranks_each_once(confidences)
  @syndromes[0] = syndrome
  var guesses: Size = 1
  for sum in 1..min(message.size, listed.short_sum) + 1 {
    invariant message == received
      and @is_ranking(received, confidences)
      and @ranking.ranked == sum - 1
    invariant are_columns(@columns, checks, positions, sum - 1)
    invariant guesses == first_turn(sum, received.size) <= budget and ask.calls.size < guesses
    invariant are_syndromes(@syndromes, guesses, checks, received, positions)
    invariant are_invalid(1, guesses, received, positions, checks, is_valid)

    proof is_listed(sum, received.size)
    @columns[sum - 1] = parity.quick_column(checks, @ranking.rank_next(confidences))
    end = listed.start_of(sum + 1)
    while guesses < min(end, budget) {
      invariant message == received
        and 1 <= guesses <= min(end, budget)
        and ask.calls.size < guesses
      invariant are_syndromes(@syndromes, guesses, checks, received, positions)
      invariant are_invalid(1, guesses, received, positions, checks, is_valid)

      extension = listed.extension_at(guesses)
      proof extends_syndrome(extension, guesses, sum, @columns, checks, received, positions)
      left = @syndromes[extension.parent] ^ column_of(extension.rank, @columns)
      @syndromes[guesses] = left
      if left == 0 {
        proof listed_guess(received, positions, guesses, sum)
        proof has_ranked(@ranking, confidences)
        flips = flip_listed(edit message, guesses, @ranking.so_far(), proof_only(positions))
        if parity.passes_later(checks, message) and ask(message, is_valid) {
          return Outcome.found(Repair { flips, guesses: guesses + 1 })
        }

        _ = flip_listed(edit message, guesses, @ranking.so_far(), proof_only(positions))
        prove message == received
      }

      guesses += 1
    }

    if guesses < end { return Outcome.gave_up(:out_of_budget) }
  }

  none
}

fn column_of(rank: Int, columns: [u32]) -> u32 {
  proved require 1 <= rank <= columns.size

  columns[rank - 1]
}

// Goes on from the listed patterns, a sum at a time. If the code has parity checks, `syndrome` is
// the message's, and a pattern is only tested if its columns cancel that. The others are known to
// be invalid, so they use up a guess without touching the message.
simd fn Decoder.search(
  edit self,
  edit message: [Bool],
  confidences: [F32],
  budget: Size,
  checks: read ParityChecks?,
  syndrome: u32,
  is_valid: fn([Bool]) -> Bool,
) -> Outcome {
  spec received = old message
  spec positions = by_trust(confidences)
  spec start = first_turn(old @ranking.ranked + 1, received.size)
  require message.size <= @max_bits
  proved require @stops_or_goes_on(none, received, received, confidences, budget)
  proved require is_syndrome(syndrome, checks, received)
  proved require are_columns(@columns, checks, positions, @ranking.ranked)
  claim if result is :found(_) { is_valid(message) }
  claim if result is :found(_) { passes(checks, message) }
  claim is_true_report(result, message, received, confidences, budget)
  claim are_invalid(
    start,
    misses(result, received.size, budget),
    received,
    positions,
    checks,
    is_valid,
  )

  claim before ask(attempt, _) {
    may_ask(attempt, start + ask.calls.size, received, positions, checks, budget)
  }

  claim if checks is none {
    start + ask.calls.size == guesses_made(result, received.size, budget)
  }

  bits = message.size
  @patterns.restart(bits)
  if edit @sieve is some(built) { built.restart(bits) }

  // Each sum that's been tried so far took one more rank.
  first_sum = @ranking.ranked + 1
  var guesses: Int = listed.start_of(first_sum)
  proof order.same_first_turn(first_sum, bits, listed.top_sum)
  for sum in first_sum..patterns.max_sum {
    invariant message == received and sum < patterns.max_sum
    invariant guesses == first_turn(sum, bits) <= budget
    invariant are_counted(start + ask.calls.size, guesses, checks)

    // The lower sums have their ranks and columns, and none of their guesses was valid.
    invariant @is_searching(received, confidences, checks, sum - 1)
      and are_invalid(start, guesses, received, positions, checks, is_valid)

    proof order.last_sum(sum, bits)
    if not @patterns.has_sum(sum) { break }

    proof has_patterns(sum, bits)
    if guesses >= budget { return :gave_up(:out_of_budget) }

    sifted = @begin_sum(sum, message, confidences, checks, syndrome)
    if sifted is :all_miss(count) {
      proof misses_fail(guesses, guesses + count, sum, @columns, checks, received, positions)
      guesses += count
      if guesses > budget { return :gave_up(:out_of_budget) }
      continue
    }

    @patterns.start_sum(sum)
    if sifted is :only(ranks) {
      skipped = @patterns.jump_to(ranks.all())
      proof patterns.is_on_its_turn(@patterns)
      proof misses_fail(guesses, guesses + skipped, sum, @columns, checks, received, positions)
      guesses += skipped
    }

    proof has_ranked(@ranking, confidences)
    ending = finish_sum(
      edit @patterns,
      edit message,
      @ranking.so_far(),
      proof_only(positions),
      @columns,
      budget,
      checks,
      syndrome,
      edit guesses,
      is_valid,
    )
    if ending is some(outcome) { return outcome }
  }

  :gave_up(:no_valid_message)
}

// Tries the rest of the current sum's patterns, and returns none if the search has to go further.
// `ranked` and `columns` have the position and the column of each rank that this sum needs.
inline fn finish_sum(
  edit cursor: Patterns,
  edit message: [Bool],
  ranked: [Size],
  positions: ProofOnly<List<Int>>,
  columns: [u32],
  budget: Size,
  checks: read ParityChecks?,
  syndrome: u32,
  edit guesses: Int,
  is_valid: fn([Bool]) -> Bool,
) -> Outcome? {
  spec received = old message
  spec start = (old cursor).turn()
  spec others = old guesses - start  // With a roster, these guesses were other senders'.
  spec bits = positions.size
  spec end = first_turn(old cursor.sum + 1, bits)
  proved require are_ranked(ranked, positions, received.size)
    and ranked.size == min(cursor.sum, bits)
  proved require are_columns(columns, checks, positions, ranked.size)
  proved require cursor.top_rank == bits <= columns.size
  proved require is_syndrome(syndrome, checks, received) and cursor.sum < patterns.max_sum
  proved require guesses >= cursor.turn() and (checks is not none or guesses <= budget)
  claim if result is some(:found(_)) { is_valid(message) }
  claim if result is some(:found(_)) { passes(checks, message) }
  claim if result is some(:found(repair)) {
    old guesses < repair.guesses <= min(budget, others + end)
      and message == guess_among(received, positions, repair.guesses - others - 1)
      and repair.flips == distance(received, message)
  } else {
    message == received
  }

  claim if result is some(:gave_up(reason)) { reason is :out_of_budget and budget < others + end }
  claim if result is none { guesses == others + end <= budget }
  claim are_invalid(
    start,
    misses_or(guesses, result, budget) - others,
    received,
    positions,
    checks,
    is_valid,
  )
  claim before ask(attempt, _) {
    may_ask(attempt, start + ask.calls.size, received, positions, checks, budget - others)
  }

  claim checks is none or result is not none or old guesses + ask.calls.size <= guesses
  claim if checks is none {
    old guesses + ask.calls.size
      == misses_or(guesses, result, budget) + Int(result is some(:found(_)))
  }

  sum = cursor.sum
  while cursor.sum == sum {
    invariant message == received and cursor.top_rank == bits
    invariant guesses == others + cursor.turn() and (checks is not none or guesses <= budget)
    invariant are_counted(old guesses + ask.calls.size, guesses, checks)

    // Each guess so far was tested and turned down, or was known to fail the checks.
    invariant are_invalid(start, cursor.turn(), received, positions, checks, is_valid)
    decreases max(budget - guesses, 0)

    proof patterns.is_on_its_turn(cursor)
    if guesses >= budget { return Outcome.gave_up(:out_of_budget) }

    // The pattern that this stops at is a guess too, so the budget has to have room for it.
    spec turn = cursor.turn()
    skipped = cursor.skip_misses(syndrome, columns, budget - guesses - 1)
    proof patterns.is_on_its_turn(cursor)
    proof misses_fail(turn, turn + skipped, sum, columns, checks, received, positions)
    proof effect_decides(turn + skipped, sum, columns, checks, received, positions)
    guesses += skipped + 1
    if cursor.syndrome_after(syndrome, columns) == 0 {
      flip(edit message, cursor.ranks(), ranked, positions)
      prove message == guess_among(received, positions, turn + skipped)
      if passes_later(checks, message) and ask(message, is_valid) {
        return Outcome.found(Repair { flips: cursor.ranks().size, guesses })
      }

      flip(edit message, cursor.ranks(), ranked, positions)
      prove message == received
    }

    if cursor.is_last() { break }
    cursor.advance()
    proof patterns.is_on_its_turn(cursor)
  }

  none
}

// Ranks one more bit if this sum needs it, and has the sieve go through the sum's patterns.
simd fn Decoder.begin_sum(
  edit self,
  sum: Size,
  message: [Bool],
  confidences: [F32],
  checks: read ParityChecks?,
  syndrome: u32,
) -> Sifted {
  proved require sum >= 1 and @is_searching(message, confidences, checks, sum - 1)
  proved require fits(checks, message)
  claim @is_searching(message, confidences, checks, sum)
  claim sieve.is_verdict(result, sum, message.size, syndrome, @columns)
  claim checks is not none or result is :undecided

  // A pattern's ranks are never above its sum.
  if sum <= message.size {
    position = @ranking.rank_next(confidences)
    @columns[sum - 1] = column_at(checks, position)
  }

  proof if @sieve is some(built) {
    sieve.later_columns_are_unused(built, old @columns, @columns, sum - 1)
  }

  if checks is not none and edit @sieve is some(built) {
    return built.sift(sum, syndrome, @columns)
  }

  :undecided
}

fn column_at(checks: read ParityChecks?, position: Size) -> u32 {
  proved require if checks is some(code) { position < code.bits }

  if checks is some(code) { parity.quick_column(code, position) } else { 0 }
}

inline fn passes_later(checks: read ParityChecks?, message: [Bool]) -> Bool {
  if checks is some(code) { parity.passes_later(code, message) } else { true }
}

// Flips the bits of a pattern from the short list, and returns how many there are.
fn flip_listed(
  edit message: [Bool],
  turn: Size,
  ranked: [Size],
  _positions: ProofOnly<List<Int>>,
) -> Size {
  spec ranks = pattern(turn, listed.top_sum)
  require turn < listed.short_count
  proved require can_flip(ranks, message, ranked, _positions)
  claim message == flipped(old message, _positions, ranks) and result == ranks.size

  // Each parent has an earlier turn, so this gets back to the empty pattern.
  var at = turn
  for flips in 0..turn + 1 {
    invariant flips + at <= turn and flips <= ranks.size
    invariant pattern(at, listed.top_sum) == ranks[flips..]
    invariant message == flipped(old message, _positions, ranks[..flips])

    if at == 0 {
      proof order.first_pattern(listed.top_sum)
      prove ranks[..flips] == ranks
      return flips
    }

    extension = listed.extension_at(at)
    prove extension.rank == ranks[flips]
    proof flips_next(old message, ranks, flips, ranked, _positions)
    position = ranked[extension.rank - 1]
    message[position] = not message[position]
    at = extension.parent
  }

  never
}

fn flip(edit message: [Bool], ranks: [Int], ranked: [Size], _positions: ProofOnly<List<Int>>) {
  proved require can_flip(ranks, message, ranked, _positions)
  claim message == flipped(old message, _positions, ranks)

  for done, rank in ranks {
    proof flips_next(old message, ranks, done, ranked, _positions)
    position = ranked[rank - 1]
    message[position] = not message[position]
  }
}
