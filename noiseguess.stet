// Repairs a short message in any code, by guessing the noise that it picked up.
//
// The bits are ranked from the least trusted upward, and sets of them are flipped in order of their
// summed ranks until the message passes the code's test. The method is known as ORBGRAND (ordered
// reliability bits guessing random additive noise decoding).
//
//     var decoder = Decoder(max_bits: 128)
//     match decoder.decode(edit bits, confidences, 10_000, is_valid) {
//       :found(_) => show(bits)
//       :gave_up(_) => ask_again()
//     }

pub module

import masks
import ./search/guess { Guesser }
import ./search/listed
import ./search/parity
import ./search/patterns { Patterns }
import ./search/ranking { Ranking }
import ./search/sieve { Sieve, Sifted }

pub type ParityCheck = parity.ParityCheck
pub type ParityChecks = parity.ParityChecks
pub type CheckError = parity.CheckError

pub type Outcome = found(Repair) | gave_up(GiveUp)

// How a valid message was found. Under heavy noise, it may not be the one that was sent.
pub data Repair {
  flips: Size,    // How many bits were changed.
  guesses: Size,  // This counts the first guess, which is that nothing was flipped.
}

// `no_valid_message` means that every pattern was tried, so a larger budget wouldn't help.
pub type GiveUp = out_of_budget | no_valid_message

// What's wrong with a call's arguments. Noise is never a failure.
pub type InputError =
  | too_long(bits: Size, max_bits: Size)
  | wrong_confidence_count(bits: Size, confidences: Size)
  | bad_confidence(position: Size)
  | wrong_length_for_code(bits: Size, code_bits: Size)

InputError is Shown {
  fn text(self) -> Text {
    match self {
      :too_long(bits, max_bits) => "the message has {bits} bits, but max_bits is {max_bits}"
      :wrong_confidence_count(bits, confidences) =>
        "{bits} bits came with {confidences} confidences"
      :bad_confidence(position) => "the confidence of bit {position} is negative or NaN"
      :wrong_length_for_code(bits, code_bits) =>
        "the message has {bits} bits, but its code has {code_bits}"
    }
  }
}

// The memory that guessing works in. One decoder can serve any number of codes, and nothing from
// one message affects the next.
pub type Decoder {
  pub readonly max_bits: Size,
  ranking: Ranking,
  patterns: Patterns,
  sieve: Sieve?,  // Only a search that gets past the short list needs one.
  columns: List<u32>,  // How each ranked bit changes the syndrome, from rank 1 upward.
  syndromes: [u32; listed.short_count] = [0; listed.short_count],  // What each guess leaves of it.
}

// Makes a decoder for messages of up to `max_bits` bits. Its methods never allocate.
pub fn Decoder.new(max_bits: Size) -> Decoder {
  Decoder {
    max_bits,
    ranking: Ranking(max_bits),
    patterns: Patterns(max_bits),
    sieve: if max_bits > listed.short_sum { Sieve() } else { none },
    columns: List.filled(max_bits, u32(0)),
  }
}

// Changes `message` into the first guess that passes `is_valid`, which is called at most `budget`
// times. If it gives up or fails, the message is left as it was.
//
// A confidence is 0 or more, and a higher one means that its bit is more trusted. Only their order
// matters. For a log-likelihood ratio, pass its absolute value.
pub simd fn Decoder.decode(
  edit self,
  edit message: [Bool],
  confidences: [F32],
  budget: Size,
  is_valid: fn([Bool]) -> Bool,
) -> Outcome fails InputError {
  claim if succeeds and result is :found(repair) {
    is_valid(message) and 1 <= repair.guesses <= budget
  }

  tested claim if fails or result is :gave_up(_) { message == old message }
  claim never allocates

  check_input(message.size, confidences, @max_bits)
  if budget == 0 { return :gave_up(:out_of_budget) }
  if is_valid(message) { return :found(Repair { flips: 0, guesses: 1 }) }

  @ranking.restart(confidences)
  if @try_listed(edit message, confidences, budget, is_valid) is some(outcome) { return outcome }

  // With no checks to go by, the syndrome is always 0, and so every guess is tested.
  @columns[..@ranking.ranked].fill(0)
  @search(edit message, confidences, budget, none, _ => 0, is_valid)
}

// Does what `decode` does with `checks.accepts` as its test, but a long search is far faster.
//
// If a valid message has to meet some other rule too, pass that as `is_valid`. It's only asked
// about guesses that pass the checks, and the budget counts every guess.
pub simd fn Decoder.decode_linear(
  edit self,
  edit message: [Bool],
  confidences: [F32],
  budget: Size,
  checks: ParityChecks,
  is_valid: fn([Bool]) -> Bool = any_message,
) -> Outcome fails InputError {
  claim if succeeds and result is :found(repair) {
    is_valid(message) and 1 <= repair.guesses <= budget
  }

  tested claim if succeeds and result is :found(_) { checks.accepts(message) }
  tested claim if fails or result is :gave_up(_) { message == old message }
  claim never allocates

  check_input(message.size, confidences, @max_bits)
  if message.size != checks.bits { fail :wrong_length_for_code(message.size, checks.bits) }
  if budget == 0 { return :gave_up(:out_of_budget) }
  syndrome = parity.quick_syndrome(checks, message)
  if syndrome == 0 and parity.passes_later(checks, message) and is_valid(message) {
    return :found(Repair { flips: 0, guesses: 1 })
  }

  @ranking.restart(confidences)
  if @check_listed(edit message, confidences, budget, checks, syndrome, is_valid) is some(outcome) {
    return outcome
  }

  @search(
    edit message,
    confidences,
    budget,
    syndrome,
    position => parity.quick_column(checks, position),
    attempt => parity.passes_later(checks, attempt) and is_valid(attempt),
  )
}

// The test for a code that has no rule but its parity checks.
pub fn any_message(_message: [Bool]) -> Bool { true }

// Tests the listed patterns after the empty one, and returns none if the search has to go further.
inline fn Decoder.try_listed(
  edit self,
  edit message: [Bool],
  confidences: [F32],
  budget: Size,
  is_valid: fn([Bool]) -> Bool,
) -> Outcome? {
  claim if result is some(:found(repair)) { is_valid(message) and 1 <= repair.guesses <= budget }

  bits = message.size
  if bits > guess.max_bits { return none }
  var guesser = Guesser(message, confidences), guesses: Size = 1
  var batch = [false; listed.block_patterns * guess.max_bits]
  for sum in 1..=min(bits, listed.top_sum) {
    guesser.set_rank(@ranking.rank_next(confidences), sum)
    end = listed.start_of(sum + 1)
    var block = listed.first_block(sum)
    while guesses < min(end, budget) {
      count = min(min(end, budget) - guesses, listed.block_patterns)
      guesser.write(block, count, edit batch)
      for row in 0..count {
        attempt = batch.chunk(row, guess.max_bits)[..bits]
        if is_valid(attempt) {
          message.copy_from(attempt)
          flips = guess.count_flips(block, row)
          return Outcome.found(Repair { flips, guesses: guesses + row + 1 })
        }
      }

      guesses += count
      block += 1
    }

    if guesses < end { return Outcome.gave_up(:out_of_budget) }
  }

  none
}

// Puts the first few listed patterns after the empty one through the parity checks, and returns
// none if the search has to go further.
inline fn Decoder.check_listed(
  edit self,
  edit message: [Bool],
  confidences: [F32],
  budget: Size,
  checks: ParityChecks,
  syndrome: u32,
  is_valid: fn([Bool]) -> Bool,
) -> Outcome? {
  claim if result is some(:found(repair)) { is_valid(message) and 1 <= repair.guesses <= budget }

  @syndromes[0] = syndrome
  var guesses: Size = 1
  for sum in 1..=min(message.size, listed.short_sum) {
    @columns[sum - 1] = parity.quick_column(checks, @ranking.rank_next(confidences))
    end = listed.start_of(sum + 1)
    while guesses < min(end, budget) {
      extension = listed.extension_at(guesses)
      left = @syndromes[extension.parent] ^ @columns[extension.rank - 1]
      @syndromes[guesses] = left
      guesses += 1
      if left == 0 {
        flips = flip_listed(edit message, guesses - 1, @ranking)
        if parity.passes_later(checks, message) and is_valid(message) {
          return Outcome.found(Repair { flips, guesses })
        }

        _ = flip_listed(edit message, guesses - 1, @ranking)
      }
    }

    if guesses < end { return Outcome.gave_up(:out_of_budget) }
  }

  none
}

// Goes on from the listed patterns, a sum at a time. `checked` is the message's syndrome, if its
// code has parity checks. A pattern is only tested if its columns cancel that. The others are known
// to be invalid, so they use up a guess without touching the message.
simd fn Decoder.search(
  edit self,
  edit message: [Bool],
  confidences: [F32],
  budget: Size,
  checked: u32?,
  column_at: fn(Size) -> u32,
  is_valid: fn([Bool]) -> Bool,
) -> Outcome {
  claim if result is :found(repair) { is_valid(message) and 1 <= repair.guesses <= budget }

  bits = message.size
  syndrome = checked else 0
  @patterns.restart(bits)
  if edit @sieve is some(sieve) { sieve.restart(bits) }

  // Each sum that's been tried so far took one more rank.
  var sum = @ranking.ranked + 1, guesses = listed.start_of(sum)
  while @patterns.has_sum(sum) {
    if guesses >= budget { return :gave_up(:out_of_budget) }

    // A pattern's ranks are never above its sum.
    if sum <= bits {
      @columns[sum - 1] = column_at(@ranking.rank_next(confidences))
    }

    var sifted = Sifted.undecided
    if checked is not none and edit @sieve is some(sieve) {
      sifted = sieve.sift(sum, syndrome, @columns)
    }

    if sifted is :all_miss(count) {
      guesses += count
      if guesses > budget { return :gave_up(:out_of_budget) }
      sum += 1
      continue
    }

    @patterns.start_sum(sum)
    if sifted is :only(ranks) { guesses += @patterns.jump_to(ranks.all()) }
    while @patterns.sum == sum {
      if guesses >= budget { return :gave_up(:out_of_budget) }

      // The pattern that this stops at is a guess too, so the budget has to have room for it.
      guesses += @patterns.skip_misses(syndrome, @columns, budget - guesses - 1) + 1
      if @patterns.syndrome_after(syndrome, @columns) == 0 {
        flip(edit message, @patterns, @ranking)
        if is_valid(message) {
          return :found(Repair { flips: @patterns.ranks().size, guesses })
        }

        flip(edit message, @patterns, @ranking)
      }

      if @patterns.is_last() { break }
      @patterns.advance()
    }

    sum += 1
  }

  :gave_up(:no_valid_message)
}

// A negative confidence is refused because it's most likely a signed ratio, which would rank the
// most trusted bits first.
inline fn check_input(bits: Size, confidences: [F32], max_bits: Size) {
  if bits > max_bits { fail InputError.too_long(bits, max_bits) }
  if confidences.size != bits {
    fail InputError.wrong_confidence_count(bits, confidences.size)
  }

  if bits >= 16 and are_all_in_range(confidences) { return }
  if confidences.find_where(confidence => not (confidence >= 0.0)) is some(position) {
    fail InputError.bad_confidence(position)
  }
}

// Tests 16 confidences at a time. The last 16 may overlap the ones before.
inline fn are_all_in_range(confidences: [F32]) -> Bool {
  require confidences.size >= 16

  var good = masks.bitmask_x16(k => confidences[confidences.size - 16 + k] >= 0.0), at: Size = 0
  while at + 16 < confidences.size {
    good &= masks.bitmask_x16(k => confidences[at + k] >= 0.0)
    at += 16
  }

  good == 0xffff
}

// Flips the bits of a pattern from the short list, and returns how many there are.
inline fn flip_listed(edit message: [Bool], index: Size, ranking: Ranking) -> Size {
  var at = index, flips = 0
  while at != 0 {
    extension = listed.extension_at(at)
    position = ranking.position_of(extension.rank)
    message[position] = not message[position]
    flips += 1
    at = extension.parent
  }

  flips
}

fn flip(edit message: [Bool], patterns: Patterns, ranking: Ranking) {
  for rank in patterns.ranks() {
    position = ranking.position_of(rank)
    message[position] = not message[position]
  }
}
