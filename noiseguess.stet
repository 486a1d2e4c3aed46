// Repairs a short message in any code, by guessing the noise that it picked up.
//
// The bits are ranked from the least trusted upward, and sets of them are flipped in order of their
// summed ranks until the message passes the code's test. The method is known as ORBGRAND (ordered
// reliability bits guessing random additive noise decoding).
//
//     var decoder = Decoder(max_bits: 128)
//     match decoder.decode(edit bits, confidences, 10_000, is_valid) {
//       :found(_) => show(bits)
//       :gave_up(_) => ask_again()
//     }

pub module

part proofs/decoder

must only panic explicitly

import masks
import ./effects { effect }
import ./guess { Guesser }
import ./listed
import ./messages { distance, flipped, guess_at }
import ./order { first_turn, pattern, pattern_count }
import ./parity
import ./patterns { Patterns }
import ./ranking { Ranking }
import ./sieve { Sieve, Sifted }

pub type ParityCheck = parity.ParityCheck
pub type ParityChecks = parity.ParityChecks
pub type CheckError = parity.CheckError

pub type Outcome = found(Repair) | gave_up(GiveUp)

// How a valid message was found. Under heavy noise, it may not be the one that was sent.
pub data Repair {
  flips: Size,    // How many bits were changed.
  guesses: Size,  // This counts the first guess, which is that nothing was flipped.
}

// `no_valid_message` means that every pattern was tried, so a larger budget wouldn't help.
pub type GiveUp = out_of_budget | no_valid_message

// What's wrong with a call's arguments. Noise is never a failure.
pub type InputError =
  | too_long(bits: Size, max_bits: Size)
  | wrong_confidence_count(bits: Size, confidences: Size)
  | bad_confidence(position: Size)
  | wrong_length_for_code(bits: Size, code_bits: Size)

InputError is Shown {
  fn text(self) -> Text {
    match self {
      :too_long(bits, max_bits) => "the message has {bits} bits, but max_bits is {max_bits}"
      :wrong_confidence_count(bits, confidences) =>
        "{bits} bits came with {confidences} confidences"
      :bad_confidence(position) => "the confidence of bit {position} is negative or NaN"
      :wrong_length_for_code(bits, code_bits) =>
        "the message has {bits} bits, but its code has {code_bits}"
    }
  }
}

// The memory that guessing works in. One decoder can serve any number of codes, and nothing from
// one message affects the next.
pub type Decoder {
  pub readonly max_bits: Size,
  ranking: Ranking,
  patterns: Patterns,
  sieve: Sieve?,  // Only a search that gets past the short list needs one.
  columns: List<u32>,  // How each ranked bit changes the syndrome, from rank 1 upward.
  syndromes: [u32; listed.short_count] = [0; listed.short_count],  // What each guess leaves of it.
}
  where columns.size == max_bits
    and ranking.max_bits() == max_bits
    and patterns.max_bits() == max_bits

// Makes a decoder for messages of up to `max_bits` bits. Its methods never allocate.
pub fn Decoder.new(max_bits: Size) -> Decoder {
  claim result.max_bits == max_bits

  Decoder {
    max_bits,
    ranking: Ranking(max_bits),
    patterns: Patterns(max_bits),
    sieve: if max_bits > listed.short_sum { Sieve() } else { none },
    columns: List.filled(max_bits, u32(0)),
  }
}

// Changes `message` into the first guess that passes `is_valid`, which is called at most `budget`
// times. If it gives up or fails, the message is left as it was.
//
// A confidence is 0 or more, and a higher one means that its bit is more trusted. Only their order
// matters. For a log-likelihood ratio, pass its absolute value.
pub simd fn Decoder.decode(
  edit self,
  edit message: [Bool],
  confidences: [F32],
  budget: Size,
  is_valid: fn([Bool]) -> Bool,
) -> Outcome fails InputError {
  spec received = old message
  claim succeeds == is_usable(received, confidences, @max_bits)
  claim if succeeds and result is :found(repair) {
    is_valid(message) and 1 <= repair.guesses <= budget
  }

  claim if fails or result is :gave_up(_) { message == received }
  claim if succeeds {
    is_true_report(result, message, received, confidences, budget)
  }

  // It stops at the first valid message, and only gives up if there's none within the budget.
  claim if succeeds {
    every turn in 0..misses(result, received.size, budget) {
      not is_valid(guess_at(received, confidences, turn))
    }
  }

  // The test is asked about each guess in turn, and about nothing else.
  claim before ask(attempt, _) {
    ask.calls.size < min(budget, pattern_count(received.size))
      and attempt == guess_at(received, confidences, ask.calls.size)
  }

  claim if succeeds {
    ask.calls.size == guesses_made(result, received.size, budget)
  }

  claim never allocates
  claim terminates

  check_input(message.size, confidences, @max_bits)
  if budget == 0 { return :gave_up(:out_of_budget) }
  proof messages.first_guess(message, confidences)
  if ask(message, is_valid) { return :found(Repair { flips: 0, guesses: 1 }) }

  @ranking.restart(confidences)
  if @try_listed(edit message, confidences, budget, is_valid) is some(outcome) { return outcome }

  // With no checks to go by, the syndrome is always 0, and so every guess is tested.
  @columns[..@ranking.ranked].fill(0)
  @search(edit message, confidences, budget, none, 0, is_valid)
}

// Does what `decode` does with `checks.accepts` as its test, but a long search is far faster.
//
// If a valid message has to meet some other rule too, pass that as `is_valid`. It's only asked
// about guesses that pass the checks, and the budget counts every guess.
pub simd fn Decoder.decode_linear(
  edit self,
  edit message: [Bool],
  confidences: [F32],
  budget: Size,
  checks: ParityChecks,
  is_valid: fn([Bool]) -> Bool = any_message,
) -> Outcome fails InputError {
  spec received = old message
  claim succeeds == (is_usable(received, confidences, @max_bits) and received.size == checks.bits)
  claim if succeeds and result is :found(repair) {
    is_valid(message) and 1 <= repair.guesses <= budget
  }

  claim if succeeds and result is :found(_) { checks.accepts(message) }
  claim if fails or result is :gave_up(_) { message == received }
  claim if succeeds {
    is_true_report(result, message, received, confidences, budget)
  }

  // It stops at the first valid message, and only gives up if there's none within the budget.
  claim if succeeds {
    every turn in 0..misses(result, received.size, budget) {
      not (checks.passes(guess_at(received, confidences, turn))
        and is_valid(guess_at(received, confidences, turn)))
    }
  }

  claim before ask(attempt, _) { ask.calls.size < budget and checks.passes(attempt) }
  claim never allocates
  claim terminates

  check_input(message.size, confidences, @max_bits)
  if message.size != checks.bits { fail :wrong_length_for_code(message.size, checks.bits) }
  if budget == 0 { return :gave_up(:out_of_budget) }
  proof messages.first_guess(message, confidences)
  syndrome = parity.quick_syndrome(checks, message)
  if syndrome == 0 and parity.passes_later(checks, message) and ask(message, is_valid) {
    return :found(Repair { flips: 0, guesses: 1 })
  }

  @ranking.restart(confidences)
  if @check_listed(edit message, confidences, budget, checks, syndrome, is_valid) is some(outcome) {
    return outcome
  }

  @search(edit message, confidences, budget, checks, syndrome, is_valid)
}

// The test for a code that has no rule but its parity checks.
pub fn any_message(_message: [Bool]) -> Bool { true }

// The arguments that aren't refused.
pub spec fn is_usable(received: [Bool], confidences: [F32], max_bits: Int) -> Bool {
  received.size == confidences.size <= max_bits
    and every confidence in confidences { confidence >= 0.0 }
}

// A repair says which guess it was and how many bits that changed. A reason for giving up says
// whether the budget was enough for every pattern.
pub spec fn is_true_report(
  outcome: Outcome,
  message: [Bool],
  received: [Bool],
  confidences: [F32],
  budget: Int,
) -> Bool {
  match outcome {
    :found(repair) => 1 <= repair.guesses <= min(budget, pattern_count(received.size))
      and message == guess_at(received, confidences, repair.guesses - 1)
      and repair.flips == distance(received, message)
    :gave_up(reason) =>
      message == received and (reason is :out_of_budget) == (budget < pattern_count(received.size))
  }
}

// How many guesses were invalid. Giving up takes the whole budget, or else every pattern.
pub spec fn misses(outcome: Outcome, bits: Int, budget: Int) -> Int {
  if outcome is :found(repair) { repair.guesses - 1 } else { min(budget, pattern_count(bits)) }
}

pub spec fn guesses_made(outcome: Outcome, bits: Int, budget: Int) -> Int {
  misses(outcome, bits, budget) + Int(outcome is :found(_))
}

// Every call of the code's test has to go through here, or the claims that count them won't see it.
inline fn ask(attempt: [Bool], is_valid: fn([Bool]) -> Bool) -> Bool { is_valid(attempt) }

// Tests the listed patterns after the empty one, and returns none if the search has to go further.
inline fn Decoder.try_listed(
  edit self,
  edit message: [Bool],
  confidences: [F32],
  budget: Size,
  is_valid: fn([Bool]) -> Bool,
) -> Outcome? {
  spec received = old message
  proved require @is_ranking(received, confidences) and @ranking.ranked == 0 and budget >= 1
  claim if result is some(:found(_)) { is_valid(message) }
  claim @stops_or_goes_on(result, message, received, confidences, budget)
  claim every turn in 1..@misses_so_far(result, received.size, budget) {
    not is_valid(guess_at(received, confidences, turn))
  }

  claim before ask(attempt, _) {
    is_guess(attempt, 1 + ask.calls.size, received, confidences, budget)
  }

  claim 1 + ask.calls.size
    == @misses_so_far(result, received.size, budget) + Int(result is some(:found(_)))

  bits = message.size
  proof messages.first_guess(message, confidences)
  if bits > guess.max_bits { return none }
  var guesser = Guesser(message, confidences), guesses: Size = 1
  var batch = [false; listed.block_patterns * guess.max_bits]
  for sum in 1..min(bits, listed.top_sum) + 1 {
    invariant message == received
      and @is_ranking(received, confidences)
      and @ranking.ranked == sum - 1
    invariant guesser.is_for(received, confidences, sum - 1)
    invariant guesses == first_turn(sum, bits) <= budget and 1 + ask.calls.size == guesses
    invariant every turn in 1..guesses { not is_valid(guess_at(received, confidences, turn)) }

    proof is_listed(sum, bits)
    guesser.set_rank(@ranking.rank_next(confidences), sum)
    prove guesser.is_for(received, confidences, sum)
    end = listed.start_of(sum + 1)
    var block = listed.first_block(sum)
    spec (first_block, first_guess) = (block, guesses)
    while guesses < min(end, budget) {
      invariant message == received
        and first_guess <= guesses <= min(end, budget)
        and 1 + ask.calls.size == guesses
      invariant guesses
        == min(first_guess + listed.block_patterns * (block - first_block), min(end, budget))
      invariant every turn in 1..guesses { not is_valid(guess_at(received, confidences, turn)) }

      prove listed.is_block(block) and listed.holds_patterns(listed.block_bytes(block), guesses)
      count = min(min(end, budget) - guesses, listed.block_patterns)
      guesser.write(block, count, edit batch)
      for row in 0..count {
        invariant message == received and 1 + ask.calls.size == guesses + row
        invariant every turn in 1..guesses + row {
          not is_valid(guess_at(received, confidences, turn))
        }

        proof guess.row_is_guess(
          guesser,
          received,
          confidences,
          sum,
          listed.block_bytes(block),
          batch,
          count,
          guesses,
          row,
        )
        attempt = batch.chunk(row, guess.max_bits)[..bits]
        prove attempt == guess_at(received, confidences, guesses + row)
        if ask(attempt, is_valid) {
          message.copy_from(attempt)
          flips = guess.count_flips(block, row)
          proof listed_guess(received, confidences, guesses + row, sum)
          return Outcome.found(Repair { flips, guesses: guesses + row + 1 })
        }
      }

      guesses += count
      block += 1
    }

    if guesses < end { return Outcome.gave_up(:out_of_budget) }
  }

  none
}

// Puts the first few listed patterns after the empty one through the parity checks, and returns
// none if the search has to go further.
inline fn Decoder.check_listed(
  edit self,
  edit message: [Bool],
  confidences: [F32],
  budget: Size,
  checks: ParityChecks,
  syndrome: u32,
  is_valid: fn([Bool]) -> Bool,
) -> Outcome? {
  spec received = old message
  proved require @is_ranking(received, confidences) and @ranking.ranked == 0 and budget >= 1
  proved require is_syndrome(syndrome, checks, received)
  claim if result is some(:found(_)) { is_valid(message) }
  claim if result is some(:found(_)) { checks.passes(message) }
  claim @stops_or_goes_on(result, message, received, confidences, budget)
  claim if result is none { are_columns(@columns, checks, confidences, @ranking.ranked) }
  claim every turn in 1..@misses_so_far(result, received.size, budget) {
    not (checks.passes(guess_at(received, confidences, turn))
      and is_valid(guess_at(received, confidences, turn)))
  }

  claim before ask(attempt, _) { 1 + ask.calls.size < budget and checks.passes(attempt) }
  claim if result is none {
    ask.calls.size < @misses_so_far(result, received.size, budget)
  }

  proof messages.first_guess(message, confidences)
  @syndromes[0] = syndrome
  var guesses: Size = 1
  for sum in 1..min(message.size, listed.short_sum) + 1 {
    invariant message == received
      and @is_ranking(received, confidences)
      and @ranking.ranked == sum - 1
    invariant are_columns(@columns, checks, confidences, sum - 1)
    invariant guesses == first_turn(sum, received.size) <= budget and ask.calls.size < guesses
    invariant are_syndromes(@syndromes, guesses, checks, received, confidences)
    invariant every turn in 1..guesses {
      not (checks.passes(guess_at(received, confidences, turn))
        and is_valid(guess_at(received, confidences, turn)))
    }

    proof is_listed(sum, received.size)
    @columns[sum - 1] = parity.quick_column(checks, @ranking.rank_next(confidences))
    end = listed.start_of(sum + 1)
    while guesses < min(end, budget) {
      invariant message == received
        and 1 <= guesses <= min(end, budget)
        and ask.calls.size < guesses
      invariant are_syndromes(@syndromes, guesses, checks, received, confidences)
      invariant every turn in 1..guesses {
        not (checks.passes(guess_at(received, confidences, turn))
          and is_valid(guess_at(received, confidences, turn)))
      }

      extension = listed.extension_at(guesses)
      proof extends_syndrome(extension, guesses, sum, @columns, checks, received, confidences)
      left = @syndromes[extension.parent] ^ column_of(extension.rank, @columns)
      @syndromes[guesses] = left
      if left == 0 {
        proof listed_guess(received, confidences, guesses, sum)
        flips = flip_listed(edit message, guesses, @ranking, confidences)
        if parity.passes_later(checks, message) and ask(message, is_valid) {
          return Outcome.found(Repair { flips, guesses: guesses + 1 })
        }

        _ = flip_listed(edit message, guesses, @ranking, confidences)
        prove message == received
      }

      guesses += 1
    }

    if guesses < end { return Outcome.gave_up(:out_of_budget) }
  }

  none
}

// A claim can only show that an index is safe in a function that doesn't take the code's test.
inline fn column_of(rank: Int, columns: [u32]) -> u32 {
  proved require 1 <= rank <= columns.size

  columns[rank - 1]
}

// Goes on from the listed patterns, a sum at a time. If the code has parity checks, `syndrome` is
// the message's, and a pattern is only tested if its columns cancel that. The others are known to
// be invalid, so they use up a guess without touching the message.
simd fn Decoder.search(
  edit self,
  edit message: [Bool],
  confidences: [F32],
  budget: Size,
  checks: read ParityChecks?,
  syndrome: u32,
  is_valid: fn([Bool]) -> Bool,
) -> Outcome {
  spec received = old message
  spec start = first_turn(old @ranking.ranked + 1, received.size)
  require message.size <= @max_bits
  proved require @stops_or_goes_on(none, received, received, confidences, budget)
  proved require is_syndrome(syndrome, checks, received)
  proved require are_columns(@columns, checks, confidences, @ranking.ranked)
  claim if result is :found(_) { is_valid(message) }
  claim if result is :found(_) { passes(checks, message) }
  claim is_true_report(result, message, received, confidences, budget)
  claim every turn in start..misses(result, received.size, budget) {
    not (passes(checks, guess_at(received, confidences, turn))
      and is_valid(guess_at(received, confidences, turn)))
  }

  claim before ask(attempt, _) {
    start + ask.calls.size < budget
      and passes(checks, attempt)
      and (checks is not none
        or is_guess(attempt, start + ask.calls.size, received, confidences, budget))
  }

  claim if checks is none {
    start + ask.calls.size == guesses_made(result, received.size, budget)
  }

  bits = message.size
  @patterns.restart(bits)
  if edit @sieve is some(built) { built.restart(bits) }

  // Each sum that's been tried so far took one more rank.
  first_sum = @ranking.ranked + 1
  var guesses: Int = listed.start_of(first_sum)
  proof order.same_first_turn(first_sum, bits, listed.top_sum)
  for sum in first_sum..patterns.max_sum {
    invariant message == received
      and sum < patterns.max_sum
      and guesses == first_turn(sum, bits) <= budget
    invariant @is_searching(received, confidences, checks, sum - 1)
    invariant are_counted(start + ask.calls.size, guesses, checks)
    invariant every turn in start..guesses {
      not (passes(checks, guess_at(received, confidences, turn))
        and is_valid(guess_at(received, confidences, turn)))
    }

    proof order.last_sum(sum, bits)
    if not @patterns.has_sum(sum) { break }

    proof has_patterns(sum, bits)
    if guesses >= budget { return :gave_up(:out_of_budget) }

    sifted = @begin_sum(sum, message, confidences, checks, syndrome)
    if sifted is :all_miss(count) {
      proof misses_fail(
        guesses,
        guesses + count,
        sum,
        @columns,
        checks,
        syndrome,
        received,
        confidences,
      )
      guesses += count
      if guesses > budget { return :gave_up(:out_of_budget) }
      continue
    }

    @patterns.start_sum(sum)
    if sifted is :only(ranks) {
      guesses += @patterns.jump_to(ranks.all())
      proof patterns.is_on_its_turn(@patterns)
      proof misses_fail(
        first_turn(sum, bits),
        guesses,
        sum,
        @columns,
        checks,
        syndrome,
        received,
        confidences,
      )
    }

    while @patterns.sum == sum {
      invariant message == received and @patterns.top_rank == bits and guesses == @patterns.turn()
      invariant @patterns.sum == sum or guesses == first_turn(sum + 1, bits) <= budget
      invariant are_counted(start + ask.calls.size, guesses, checks)
        and (checks is not none or guesses <= budget)
      invariant every turn in start..guesses {
        not (passes(checks, guess_at(received, confidences, turn))
          and is_valid(guess_at(received, confidences, turn)))
      }

      decreases max(budget - guesses, 0)

      proof patterns.is_on_its_turn(@patterns)
      if guesses >= budget { return :gave_up(:out_of_budget) }

      // The pattern that this stops at is a guess too, so the budget has to have room for it.
      skipped = @patterns.skip_misses(syndrome, @columns, budget - guesses - 1)
      proof patterns.is_on_its_turn(@patterns)
      proof misses_fail(
        guesses,
        guesses + skipped,
        sum,
        @columns,
        checks,
        syndrome,
        received,
        confidences,
      )
      guesses += skipped + 1
      proof effect_decides(guesses - 1, sum, @columns, checks, syndrome, received, confidences)
      if @patterns.syndrome_after(syndrome, @columns) == 0 {
        flip(edit message, @patterns.ranks(), @ranking, confidences)
        if passes_later(checks, message) and ask(message, is_valid) {
          return :found(Repair { flips: @patterns.ranks().size, guesses })
        }

        flip(edit message, @patterns.ranks(), @ranking, confidences)
        prove message == received
      }

      if @patterns.is_last() { break }
      @patterns.advance()
      proof patterns.is_on_its_turn(@patterns)
    }
  }

  :gave_up(:no_valid_message)
}

// Ranks one more bit if this sum needs it, and has the sieve go through the sum's patterns.
inline fn Decoder.begin_sum(
  edit self,
  sum: Size,
  message: [Bool],
  confidences: [F32],
  checks: read ParityChecks?,
  syndrome: u32,
) -> Sifted {
  proved require sum >= 1 and @is_searching(message, confidences, checks, sum - 1)
  claim @is_searching(message, confidences, checks, sum)
  claim sieve.is_verdict(result, sum, message.size, syndrome, @columns)
  claim checks is not none or result is :undecided

  // A pattern's ranks are never above its sum.
  if sum <= message.size {
    position = @ranking.rank_next(confidences)
    @columns[sum - 1] = if checks is some(code) { parity.quick_column(code, position) } else { 0 }
  }

  proof if @sieve is some(built) {
    sieve.later_columns_are_unused(built, old @columns, @columns, sum - 1)
  }

  if checks is not none and edit @sieve is some(built) {
    return built.sift(sum, syndrome, @columns)
  }

  :undecided
}

inline fn passes_later(checks: read ParityChecks?, message: [Bool]) -> Bool {
  proved require fits(checks, message)

  if checks is some(code) { parity.passes_later(code, message) } else { true }
}

// A negative confidence is refused because it's most likely a signed ratio, which would rank the
// most trusted bits first.
inline fn check_input(bits: Size, confidences: [F32], max_bits: Size) {
  claim succeeds
    == (bits == confidences.size <= max_bits
      and every confidence in confidences { confidence >= 0.0 })

  if bits > max_bits { fail InputError.too_long(bits, max_bits) }
  if confidences.size != bits {
    fail InputError.wrong_confidence_count(bits, confidences.size)
  }

  if bits >= 16 and are_all_in_range(confidences) { return }
  if confidences.find_where(confidence => not (confidence >= 0.0)) is some(position) {
    fail InputError.bad_confidence(position)
  }
}

// Tests 16 confidences at a time. The last 16 may overlap the ones before.
inline fn are_all_in_range(confidences: [F32]) -> Bool {
  require confidences.size >= 16
  claim if result {
    every confidence in confidences { confidence >= 0.0 }
  }

  var good = in_range_mask(confidences, confidences.size - 16), at: Size = 0
  while at + 16 < confidences.size {
    invariant at < confidences.size
    invariant if good == 0xffff {
      every index in 0..confidences.size {
        if index < at or index >= confidences.size - 16 { confidences[index] >= 0.0 }
      }
    }

    good &= in_range_mask(confidences, at)
    at += 16
  }

  good == 0xffff
}

inline fn in_range_mask(confidences: [F32], at: Size) -> u16 {
  require at + 16 <= confidences.size
  claim if result == 0xffff {
    every index in at..at + 16 { confidences[index] >= 0.0 }
  }

  mask = masks.bitmask_x16(k => confidences[at + k] >= 0.0)
  prove every index in at..at + 16 { has_bit(mask, index - at) == (confidences[index] >= 0.0) }
  mask
}

// Flips the bits of a pattern from the short list, and returns how many there are.
inline fn flip_listed(
  edit message: [Bool],
  turn: Size,
  ranking: Ranking,
  _confidences: [F32],
) -> Size {
  spec ranks = pattern(turn, listed.top_sum)
  require turn < listed.short_count
  proved require can_flip(ranks, message, ranking, _confidences)
  claim message == flipped(old message, _confidences, ranks) and result == ranks.size

  var at = turn, flips: Size = 0
  while at != 0 {
    invariant at < listed.short_count and flips + at <= turn and flips <= ranks.size
    invariant pattern(at, listed.top_sum) == ranks[flips..]
    invariant message == flipped(old message, _confidences, ranks[..flips])
    decreases at

    extension = listed.extension_at(at)
    prove extension.rank == ranks[flips]
    proof flips_next(old message, ranks, flips, ranking, _confidences)
    position = ranking.position_of(extension.rank)
    message[position] = not message[position]
    flips += 1
    at = extension.parent
  }

  proof order.first_pattern(listed.top_sum)
  prove ranks[..flips] == ranks
  flips
}

fn flip(edit message: [Bool], ranks: [Int], ranking: Ranking, _confidences: [F32]) {
  proved require can_flip(ranks, message, ranking, _confidences)
  claim message == flipped(old message, _confidences, ranks)

  for done, rank in ranks {
    invariant message == flipped(old message, _confidences, ranks[..done])

    proof flips_next(old message, ranks, done, ranking, _confidences)
    position = ranking.position_of(rank)
    message[position] = not message[position]
  }
}
