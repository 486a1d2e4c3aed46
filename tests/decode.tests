import noiseguess { CheckError, Decoder, InputError, Repair }
import random
import ./helpers { bits_of, count_flips, random_bits }
import ./plain

fn has_even_parity(message: [Bool]) -> Bool { message.count(bit => bit) % 2 == 0 }

test "a valid message is left as it is, on the first guess" {
  var decoder = Decoder(8), bits = bits_of("0110")
  expect decoder.decode(edit bits, [1.0, 1.0, 1.0, 1.0], 1, has_even_parity)
    == :found(Repair { flips: 0, guesses: 1 })

  expect bits == bits_of("0110")
}

test "the least trusted bit is flipped first" {
  var decoder = Decoder(8), bits = bits_of("0111")
  expect decoder.decode(edit bits, [0.9, 0.8, 0.1, 0.7], 9, has_even_parity)
    == :found(Repair { flips: 1, guesses: 2 })

  expect bits == bits_of("0101")
}

test "giving up changes nothing, and says whether a larger budget could help" {
  var decoder = Decoder(3), bits = bits_of("010")
  budget = each(0, 1, 7, 8, 9, 1 << 56)
  expect decoder.decode(edit bits, [3.0, 2.0, 1.0], budget, _ => false)
    == :gave_up(if budget < 8 { :out_of_budget } else { :no_valid_message })

  expect bits == bits_of("010")
}

test "a budget of 0 doesn't even accept a valid message" {
  var decoder = Decoder(2), bits = bits_of("11")
  expect decoder.decode(edit bits, [1.0, 1.0], 0, has_even_parity) == :gave_up(:out_of_budget)
}

test "an empty message has one pattern" {
  var decoder = Decoder(0), bits = bits_of("")
  expect decoder.decode(edit bits, [], 5, _ => true) == :found(Repair { flips: 0, guesses: 1 })
  expect decoder.decode(edit bits, [], 5, _ => false) == :gave_up(:no_valid_message)
}

test "bad arguments are refused, even if the message is valid" {
  var decoder = Decoder(2), two = bits_of("00"), three = bits_of("000")
  expect decoder.decode(edit three, [1.0, 1.0, 1.0], 9, _ => true) fails :too_long(3, 2)
  expect decoder.decode(edit two, [1.0], 9, _ => true) fails :wrong_confidence_count(2, 1)

  bad = each(F32(-0.5), F32.nan(), -F32.infinity())
  expect decoder.decode(edit two, [1.0, bad], 9, _ => true) fails :bad_confidence(1)
}

test "a bad confidence is found wherever it is in a longer message" {
  bits = each(16, 17, 32, 40)
  at = each(0..bits)
  var decoder = Decoder(bits), message = List.filled(bits, false)
  var confidences = List.filled(bits, F32(-0.0))
  expect decoder.decode(edit message, confidences, 9, _ => true) is :found(_)
  confidences[at] = each(-F32.from_bits(1), F32.nan())
  expect decoder.decode(edit message, confidences, 9, _ => true) fails :bad_confidence(at)
}

// A confidence has only a few values, so that ties are common.
type Trust = Int where 0 <= it <= 5
type SoftBits = List<(Bool, Trust)> where it.size <= 12
data Call { soft_bits: SoftBits, budget: u8, valid_guess: u8 }
type Calls = List<Call> where it.size <= 4

test "one decoder makes the plain one's guesses, and stops at the first valid one" (calls: Calls) {
  var decoder = Decoder(12)
  for call in calls {
    received = call.soft_bits.map(((bit, _)) => bit)
    confidences = call.soft_bits.map(((_, trust)) => F32(trust))
    expected = plain.guesses(received, confidences, call.budget)
    valid = expected.get(call.valid_guess)

    var bits = copy received, tested = List<List<Bool>>()
    outcome = decoder.decode(edit bits, confidences, call.budget, message => {
      tested.push(copy message)
      valid is some(sent) and message == sent
    })

    expect tested == expected.first_items(Int(call.valid_guess) + 1)
    expect bits == (valid else received)
    match outcome {
      :found(repair) => {
        expect valid is not none and repair.guesses == tested.size
        expect repair.flips == count_flips(received, bits)
      }
      :gave_up(reason) => {
        expect valid is none
        expect (reason == :no_valid_message) == (tested.size == 1 << received.size)
      }
    }
  }
}

test "a message of real length gets the plain decoder's first 3,000 guesses" {
  bits = each(20, 100, 128, 129)
  var rng = random.new(bits), decoder = Decoder(129), tested = List<List<Bool>>()
  received = random_bits(edit rng, bits)
  confidences = List.filled_by(bits, _ => F32(rng.float()))
  var guess = copy received
  outcome = decoder.decode(edit guess, confidences, 3_000, message => {
    tested.push(copy message)
    false
  })

  expect outcome == :gave_up(:out_of_budget) and guess == received
  expect tested == plain.guesses(received, confidences, 3_000)
}

// The decoder has a list of the patterns with sums up to 48, and works out the later ones.
test "the guesses carry on in order where the listed ones end" {
  bits = 60
  listed = plain.count_patterns(bits, 48)
  var decoder = Decoder(bits), message = List.filled(bits, false)
  var calls = 0, sets = List<Text>()
  confidences = List.filled_by(bits, at => F32(at))  // So position `at` has rank `at + 1`.
  outcome = decoder.decode(edit message, confidences, listed + 2, guess => {
    calls += 1
    if calls >= listed {
      sets.push("{List.filled_by(bits, at => at + 1).filter(rank => guess[rank - 1])}")
    }

    false
  })

  expect outcome == :gave_up(:out_of_budget) and not message.has(true)
  expect sets == ["[1, 2, 3, 4, 5, 6, 8, 9, 10]", "[49]", "[1, 48]"]
}

test "a refusal says what was wrong" {
  expect "{InputError.too_long(9, 8)}" == "the message has 9 bits, but max_bits is 8"
  expect "{InputError.wrong_confidence_count(9, 8)}" == "9 bits came with 8 confidences"
  expect "{InputError.bad_confidence(3)}" == "the confidence of bit 3 is negative or NaN"
  expect "{InputError.wrong_length_for_code(9, 8)}" == "the message has 9 bits, but its code has 8"
  expect "{CheckError.outside_message(1, 9)}" == "check 1 has bit 9, which is past the end"
  expect "{CheckError.repeated_position(1, 2)}" == "check 1 has bit 2 twice"
}
