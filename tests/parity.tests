import noiseguess { Decoder, ParityCheck, ParityChecks, Repair }
import random
import ./helpers { bits_of, checks_passing_only, random_bits, random_checks_for }
import ./plain

fn hamming_7_4() -> ParityChecks {
  ParityChecks(7, [
    ParityCheck { positions: [0, 2, 4, 6] },
    ParityCheck { positions: [1, 2, 5, 6] },
    ParityCheck { positions: [3, 4, 5, 6] },
  ])
}

test "the Hamming code accepts 16 of its 128 words, and none of another length" {
  checks = hamming_7_4()
  words = List.filled_by(128, n => bits_of(n.to_radix(2, 7)))
  expect words.count(word => checks.accepts(word)) == 16
  expect checks.accepts(bits_of("0110011")) and not checks.accepts(bits_of("0110111"))
  expect not checks.accepts(bits_of("000000")) and not checks.accepts(bits_of("00000000"))
}

test "every check counts, however many there are" (seed: u16) {
  var rng = random.new(seed)
  count = each(1, 16, 17, 32, 33, 63, 64, 65, 130)
  sent = random_bits(edit rng, rng.below(100))
  var checks = random_checks_for(edit rng, sent, count)
  expect ParityChecks(sent.size, checks).accepts(sent)

  edit broken = checks[each(0, rng.below(count), count - 1)]
  broken.is_odd = not broken.is_odd
  expect not ParityChecks(sent.size, checks).accepts(sent)
}

test "checks agree with counting the bits" (seed: u16) {
  var rng = random.new(seed)
  sent = random_bits(edit rng, 6)
  checks = random_checks_for(edit rng, sent, rng.below(5))
  prepared = ParityChecks(6, checks)
  for n in 0..64 {
    word = bits_of(n.to_radix(2, 6))
    expect prepared.accepts(word) == plain.passes(checks, word)
  }
}

test "checks agree with counting the bits, at lengths around a vector's" (seed: u16) {
  var rng = random.new(seed)
  bits = each(15, 16, 17, 31, 32, 33, 100)
  var word = random_bits(edit rng, bits)
  checks = random_checks_for(edit rng, word, each(1, 24, 40))
  prepared = ParityChecks(bits, checks)
  expect prepared.accepts(word)
  at = each(0, rng.below(bits), bits - 1)
  word[at] = not word[at]
  expect prepared.accepts(word) == plain.passes(checks, word)
}

test "a check with a bad position is refused" {
  good = ParityCheck { positions: [0, 3] }
  expect ParityChecks(4, [good, ParityCheck { positions: [4] }]) fails :outside_message(1, 4)
  expect ParityChecks(4, [good, ParityCheck { positions: [2, 0, 2] }]) fails :repeated_position(
    1,
    2,
  )
}

test "soft guessing mends two errors in a Hamming word, which the code alone can't" {
  var decoder = Decoder(7), bits = bits_of("1110010")
  confidences: [F32; 7] = [0.2, 3.0, 3.0, 3.0, 3.0, 3.0, 0.1]
  expect decoder.decode_linear(edit bits, confidences, 100, hamming_7_4())
    == :found(Repair { flips: 2, guesses: 5 })

  expect bits == bits_of("0110011")
}

test "checks give the same outcome as a test of them, whatever the budget" (seed: u16) {
  var rng = random.new(seed), decoder = Decoder(100)
  bits = each(0, 1, 5, 9, 24, 100)
  sent = random_bits(edit rng, bits)
  checks = random_checks_for(edit rng, sent, rng.below(11))
  received = random_bits(edit rng, bits)
  confidences = List.filled_by(bits, _ => F32(rng.below(20)))
  budget = rng.below(400)

  var quick = copy received, slow = copy received
  outcome = decoder.decode_linear(edit quick, confidences, budget, ParityChecks(bits, checks))
  expect outcome == decoder.decode(edit slow, confidences, budget, m => plain.passes(checks, m))
  expect quick == slow
}

test "a longer search asks a further rule about the same words as a test would" (seed: u16) {
  var rng = random.new(seed), decoder = Decoder(40)
  bits = each(11, 21, 40)
  checks = random_checks_for(edit rng, List.filled(bits, false), rng.between(4, 10))
  prepared = ParityChecks(bits, checks)
  received = random_bits(edit rng, bits)
  confidences = List.filled_by(bits, _ => F32(rng.float()))
  budget = rng.between(300, 2_100)

  var message = copy received, asked = List<List<Bool>>(), expected = List<List<Bool>>()
  outcome = decoder.decode_linear(edit message, confidences, budget, prepared, word => {
    asked.push(copy word)
    false
  })

  expect outcome == decoder.decode(edit message, confidences, budget, word => {
    if prepared.accepts(word) { expected.push(copy word) }
    false
  })

  expect asked == expected and message == received
}

test "every guess is reached on its turn, and not with one guess less in the budget" {
  bits = each(8, 70)
  var rng = random.new(bits), decoder = Decoder(bits)
  received = random_bits(edit rng, bits)
  confidences = List.filled_by(bits, _ => F32(rng.float()))
  for before, only_valid in plain.guesses(received, confidences, 400) {
    checks = checks_passing_only(only_valid)
    var message = copy received
    expect decoder.decode_linear(edit message, confidences, before, checks)
      == :gave_up(:out_of_budget)

    expect decoder.decode_linear(edit message, confidences, before + 1, checks) is :found(repair)
      and repair.guesses == before + 1

    expect message == only_valid
  }
}

test "a guess that passes the first 64 checks still has to pass the rest" {
  var checks = List.filled(64, ParityCheck { positions: [0] })
  checks.push(ParityCheck { positions: [2] })
  var decoder = Decoder(3), bits = bits_of("101")
  expect decoder.decode_linear(edit bits, [1.0, 2.0, 3.0], 99, ParityChecks(3, checks))
    == :found(Repair { flips: 2, guesses: 6 })

  expect bits == bits_of("000")
}

test "a further rule is asked about each word that passes the checks, in order" {
  checks = hamming_7_4()
  received = bits_of("1010011")
  confidences: [F32; 7] = [4.0, 2.0, 7.0, 1.0, 3.0, 6.0, 5.0]
  var decoder = Decoder(7), bits = copy received, asked = List<List<Bool>>()
  outcome = decoder.decode_linear(edit bits, confidences, 128, checks, message => {
    asked.push(copy message)
    false
  })

  expect outcome == :gave_up(:no_valid_message) and bits == received
  expect asked == plain.guesses(received, confidences, 128).filter(word => checks.accepts(word))
}

// No claim covers a rule with a memory, or sees a call that goes around `ask`. The first word that
// passes the check arrives intact, the next ones are in the short list, and the last is past it.
test "a further rule that says yes only once is asked about each word once, and is believed" {
  bits = each(10, 24)
  wanted = each(1, 2, 9, 400)
  listed = [ParityCheck { positions: [0, 2] }]
  received = List.filled(bits, false)
  confidences = List.filled_by(bits, at => F32(at))
  words = plain.guesses(received, confidences, 1_000).filter(word => plain.passes(listed, word))

  var decoder = Decoder(bits), message = copy received, asked = List<List<Bool>>()
  checks = ParityChecks(bits, listed)
  outcome = decoder.decode_linear(edit message, confidences, 1_000, checks, word => {
    asked.push(copy word)
    asked.size == wanted
  })

  expect outcome is :found(_) and message == words[wanted - 1]
  expect asked == words[..wanted]
}

test "a message of the wrong length for its code is refused" {
  var decoder = Decoder(7), bits = bits_of("00")
  expect decoder.decode_linear(
    edit bits,
    [1.0, 1.0],
    9,
    hamming_7_4(),
  ) fails :wrong_length_for_code(2, 7)

  expect decoder.decode_linear(
    edit bits,
    [1.0, -1.0],
    9,
    ParityChecks(2, []),
  ) fails :bad_confidence(1)
}
