// What each stage of a search hands on to the next, and why a miss is never a valid message.
//
// A code with no parity checks is treated as one whose columns and syndromes are all 0.

part of noiseguess

spec fn fits(checks: ParityChecks?, message: [Bool]) -> Bool {
  if checks is some(code) { message.size == code.bits } else { true }
}

spec fn passes(checks: ParityChecks?, message: [Bool]) -> Bool {
  if checks is some(code) { code.passes(message) } else { true }
}

spec fn syndrome_of(checks: ParityChecks?, message: [Bool]) -> u32 {
  if checks is some(code) { parity.first_failed(code, message) } else { 0 }
}

spec fn is_syndrome(syndrome: u32, checks: ParityChecks?, message: [Bool]) -> Bool {
  fits(checks, message) and syndrome == syndrome_of(checks, message)
}

spec fn are_columns(columns: [u32], checks: ParityChecks?, positions: [Int], top: Int) -> Bool {
  if checks is some(code) { return messages.are_columns(columns, code, positions, top) }
  top <= columns.size and every at in 0..top { columns[at] == 0 }
}

spec fn are_syndromes(
  syndromes: [u32],
  count: Int,
  checks: ParityChecks,
  received: [Bool],
  positions: [Int],
) -> Bool {
  count <= syndromes.size and every turn in 0..count {
    syndromes[turn] == parity.first_failed(checks, guess_among(received, positions, turn))
  }
}

// Parity checks save some calls of the test. Without them, each guess takes one.
spec fn are_counted(calls: Int, guesses: Int, checks: ParityChecks?) -> Bool {
  if checks is none { calls == guesses } else { calls <= guesses }
}

// With no checks, this call of the test is for the guess whose turn it is.
spec fn may_ask(
  attempt: [Bool],
  calls: Int,
  received: [Bool],
  positions: [Int],
  checks: ParityChecks?,
  budget: Int,
) -> Bool {
  calls < budget
    and if checks is some(code) {
      code.passes(attempt)
    } else {
      calls < pattern_count(positions.size) and attempt == guess_among(received, positions, calls)
    }
}

// None of the guesses with these turns passes both the checks and the test. Saying that the test
// returned lets a caller use this even if the test would panic on other messages.
spec fn are_invalid(
  from: Int,
  to: Int,
  received: [Bool],
  positions: [Int],
  checks: ParityChecks?,
  is_valid: fn([Bool]) -> Bool,
) -> Bool {
  every turn in from..to {
    attempt = guess_among(received, positions, turn)
    not passes(checks, attempt) or ask(attempt, is_valid) returns _ and not is_valid(attempt)
  }
}

// Partway through a search, only the budget can be a reason to give up.
spec fn misses_or(guesses: Int, outcome: Outcome?, budget: Int) -> Int {
  if outcome is some(:found(repair)) { return repair.guesses - 1 }
  if outcome is none { guesses } else { budget }
}

spec fn Decoder.is_ranking(self, received: [Bool], confidences: [F32]) -> Bool {
  received.size == confidences.size <= @max_bits and @ranking.is_for(confidences)
}

// The listed patterns either end the search, or leave it at the start of a sum.
spec fn Decoder.stops_or_goes_on(
  self,
  outcome: Outcome?,
  message: [Bool],
  received: [Bool],
  confidences: [F32],
  budget: Int,
) -> Bool {
  if outcome is some(ending) {
    return is_true_report(ending, message, received, confidences, budget)
  }

  message == received
    and @is_ranking(received, confidences)
    and @ranking.ranked <= listed.top_sum
    and first_turn(@ranking.ranked + 1, received.size) <= budget
}

spec fn Decoder.misses_so_far(self, outcome: Outcome?, bits: Int, budget: Int) -> Int {
  if outcome is some(ending) {
    misses(ending, bits, budget)
  } else {
    first_turn(@ranking.ranked + 1, bits)
  }
}

// The decoder has the ranks and the columns that the patterns up to this sum need.
spec fn Decoder.is_searching(
  self,
  received: [Bool],
  confidences: [F32],
  checks: ParityChecks?,
  sum: Int,
) -> Bool {
  @is_ranking(received, confidences)
    and @ranking.ranked == min(sum, received.size)
    and are_columns(@columns, checks, by_trust(confidences), @ranking.ranked)
    and @patterns.top_rank == received.size
    and if @sieve is some(built) {
      built.bits == received.size and built.is_for(@columns, sum)
    } else {
      true
    }
}

// `ranked` has the first few of these positions.
spec fn are_ranked(ranked: [Size], positions: [Int], bits: Int) -> Bool {
  are_positions(positions, bits)
    and ranked.size <= positions.size
    and every at in 0..ranked.size { ranked[at] == positions[at] }
}

proof fn has_ranked(given: Ranking, confidences: [F32]) {
  require given.is_for(confidences)
  claim are_ranked(given.so_far(), by_trust(confidences), confidences.size)

  ranking.ranks_each_once(confidences)
}

spec fn can_flip(ranks: [Int], message: [Bool], ranked: [Size], positions: [Int]) -> Bool {
  are_ranked(ranked, positions, message.size) and order.is_set(ranks, 1, ranked.size)
}

proof fn flips_next(message: [Bool], ranks: [Int], done: Int, ranked: [Size], positions: [Int]) {
  require can_flip(ranks, message, ranked, positions), 0 <= done < ranks.size

  spec before = flipped(message, positions, ranks[..done])
  spec position = ranked[ranks[done] - 1]
  claim position < message.size
    and flipped(message, positions, ranks[..done + 1])
      == before.with_item_at(position, not before[position])

  messages.flips_one_more(message, positions, ranks[..done], ranks[done])
}

// The list has this sum's patterns for a message of this many bits.
proof fn is_listed(sum: Int, bits: Int) {
  require 1 <= sum <= min(bits, listed.top_sum)
  claim first_turn(sum, listed.top_sum) == first_turn(sum, bits) >= 1
  claim first_turn(sum + 1, listed.top_sum) == first_turn(sum + 1, bits)
  claim first_turn(sum, bits)
    <= first_turn(sum + 1, bits)
    <= min(pattern_count(bits), first_turn(listed.top_sum + 1, listed.top_sum))

  order.same_first_turn(sum, bits, listed.top_sum)
  order.same_first_turn(sum + 1, bits, listed.top_sum)
  order.first_pattern(bits)
  order.first_turn_grows(1, sum, bits)
  order.first_turn_grows(sum + 1, listed.top_sum + 1, listed.top_sum)
  order.last_sum(sum + 1, bits)
}

proof fn listed_guess(received: [Bool], positions: [Int], turn: Int, sum: Int) {
  require sum <= min(positions.size, listed.top_sum),
    0 <= turn < first_turn(sum + 1, listed.top_sum)
  require are_positions(positions, received.size)

  spec ranks = pattern(turn, listed.top_sum)
  claim order.is_set(ranks, 1, sum)
  claim guess_among(received, positions, turn) == flipped(received, positions, ranks)
  claim distance(received, guess_among(received, positions, turn)) == ranks.size

  order.same_pattern(turn, sum, listed.top_sum, positions.size)
  messages.flips_are_counted(received, positions, ranks)
}

proof fn extends_syndrome(
  extension: listed.Extension,
  turn: Int,
  sum: Int,
  columns: [u32],
  checks: ParityChecks,
  received: [Bool],
  positions: [Int],
) {
  require sum <= min(positions.size, listed.top_sum), 0 < turn < first_turn(sum + 1, listed.top_sum)
  require listed.is_extension(extension, turn), are_positions(positions, received.size)
  require messages.are_columns(columns, checks, positions, sum), received.size == checks.bits
  claim extension.rank <= sum
    and parity.first_failed(checks, guess_among(received, positions, turn))
      == parity.first_failed(checks, guess_among(received, positions, extension.parent))
        ^ columns[extension.rank - 1]

  (ranks, rest) = (pattern(turn, listed.top_sum), pattern(extension.parent, listed.top_sum))
  listed_guess(received, positions, turn, sum)
  listed_guess(received, positions, extension.parent, sum)
  messages.syndrome_of_flipped(received, positions, ranks, checks, columns, sum)
  messages.syndrome_of_flipped(received, positions, rest, checks, columns, sum)
  effects.effect_of_both([Int(extension.rank)], rest, columns)
  effects.effect_of_one(extension.rank, columns)
  effects.xor_laws(
    parity.first_failed(checks, received),
    columns[extension.rank - 1],
    effect(rest, columns),
  )
}

proof fn has_patterns(sum: Int, bits: Int) {
  require bits >= 0, 0 <= sum <= order.greatest(bits, bits), first_turn(sum, bits) <= 1 << 56
  claim sum + 1 < patterns.max_sum
  claim first_turn(sum, bits) < pattern_count(bits)
    and first_turn(sum + 1, bits) <= pattern_count(bits)

  order.sum_is_small(sum, bits)
  patterns.sum_has_a_turn(sum, bits)
  order.last_sum(sum + 1, bits)
}

proof fn no_effect(ranks: [Int], columns: [u32], top: Int) {
  require order.is_set(ranks, 1, top), top <= columns.size, every at in 0..top { columns[at] == 0 }
  claim effect(ranks, columns) == 0

  if ranks.size > 0 { no_effect(ranks[..ranks.size - 1], columns, top) }
}

// A guess passes the first checks just if its pattern cancels the syndrome.
proof fn effect_decides(
  turn: Int,
  sum: Int,
  columns: [u32],
  checks: ParityChecks?,
  received: [Bool],
  positions: [Int],
) {
  spec syndrome = syndrome_of(checks, received)
  spec top = min(sum, positions.size)
  spec ranks = pattern(turn, positions.size)
  spec guess = guess_among(received, positions, turn)

  require first_turn(sum, positions.size) <= turn < first_turn(sum + 1, positions.size)
  require are_positions(positions, received.size), fits(checks, received)
  require are_columns(columns, checks, positions, top)

  claim order.is_set(ranks, 1, top) and guess == flipped(received, positions, ranks)
  claim distance(received, guess) == ranks.size
  claim is_syndrome(syndrome ^ effect(ranks, columns), checks, guess)
  claim (syndrome ^ effect(ranks, columns) == 0) == (effect(ranks, columns) == syndrome)

  order.sum_of_turn(turn, sum, positions.size)
  messages.flips_are_counted(received, positions, ranks)
  if checks is some(code) {
    messages.syndrome_of_flipped(received, positions, ranks, code, columns, top)
  } else {
    no_effect(ranks, columns, top)
  }
}

// So a miss fails the checks, and with no checks there are no misses.
proof fn misses_fail(
  from: Int,
  to: Int,
  sum: Int,
  columns: [u32],
  checks: ParityChecks?,
  received: [Bool],
  positions: [Int],
) {
  spec syndrome = syndrome_of(checks, received)

  require first_turn(sum, positions.size) <= from, to <= first_turn(sum + 1, positions.size)
  require are_positions(positions, received.size), fits(checks, received)
  require are_columns(columns, checks, positions, min(sum, positions.size))
  require patterns.all_miss(from, to, positions.size, syndrome, columns)

  claim every turn in from..to { not passes(checks, guess_among(received, positions, turn)) }
  claim checks is not none or to <= from

  prove every turn in from..to { not passes(checks, guess_among(received, positions, turn)) } by {
    effect_decides(turn, sum, columns, checks, received, positions)
  }
}
