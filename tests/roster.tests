import noiseguess {
  Decoder, InputError, KnownBit, ParityCheck, ParityChecks, Roster, RosterError, RosterOutcome,
  RosterRepair, Sender, SureLevel, LevelError, Repair,
}
import random { Rng }
import ./helpers { bits_of, count_flips, random_bits, random_checks }
import ./plain { Guess }

// A sender of five bits, with a tolerance of 1, whose messages are known to begin with these.
fn begins(start: Str) -> Sender {
  values = bits_of(start)
  known = List.filled_by(values.size, position => KnownBit { position, value: values[position] })
  Sender { bits: 5, known, tolerance: 1 }
}

fn also_knowing(sender: Sender, position: Size, value: Bool) -> Sender {
  Sender { ..sender, known: sender.known + [KnownBit { position, value }] }
}

test "a roster is refused, naming the sender that's wrong" {
  (a, b) = (begins("00"), begins("01"))
  value = each(false, true)
  expect Roster([a, also_knowing(b, 5, value)]) fails :outside_message(1, 5)
  expect Roster([a, also_knowing(b, 0, value)]) fails :repeated_position(1, 0)

  code_bits = each(4, 7)
  mismatched = Sender { ..b, checks: ParityChecks(code_bits, []) }
  expect Roster([a, mismatched, mismatched]) fails :wrong_length_for_code(1, 5, code_bits)
}

test "a roster's refusal says what was wrong" {
  expect "{RosterError.outside_message(1, 5)}" == "sender 1 has known bit 5, which is past the end"
  expect "{RosterError.repeated_position(1, 0)}" == "sender 1 has known bit 0 twice"
  expect "{RosterError.wrong_length_for_code(1, 5, 7)}"
    == "sender 1 has 5 bits, but its checks are for 7"
}

test "a sure level is 0 or more, and its refusal says what was wrong" {
  confidence = each(F32(-0.0), F32(0), F32(3.5), F32.infinity())
  expect SureLevel(confidence).confidence == confidence
  expect SureLevel(each(F32(-1), F32(-1e-45), -F32.infinity(), F32.nan())) fails LevelError { .. }
  expect "{LevelError { confidence: -1.0 }}" == "the sure level -1 is negative or NaN"
}

// What a call did. Each of `asked` is a guess and its sender's name, as in "01100 B".
data Decoded { outcome: RosterOutcome, bits: Text, asked: List<Text> }

// How A's even number of ones is judged, or else that nobody's message is ever valid.
type Codes = by_test | by_check | always_no

fn text_of(bits: [Bool]) -> Text { bits.map(bit => "{Int(bit)}").join("") }

// `names` lists the roster. A's messages begin 00, and B's begin 01 and have exactly three ones.
fn hear(
  names: Str,
  frame: Str,
  confidences: [F32],
  budget: Size,
  codes: Codes,
  level: SureLevel? = none,
) -> Decoded {
  var a = begins("00")
  if codes is :by_check {
    a.checks = ParityChecks(5, [ParityCheck { positions: [0, 1, 2, 3, 4] }])
  }

  roster = Roster(names.bytes.map(name => if name == 'A' { a } else { begins("01") }))

  var decoder = Decoder(5), bits = bits_of(frame), asked = List<Text>()
  outcome = decoder.decode_roster(edit bits, confidences, budget, roster, (sender, guess) => {
    asked.push("{text_of(guess)} {Char(names[sender])}")
    ones = guess.count(bit => bit)
    codes is not :always_no
      and if names[sender] == 'A' { codes is :by_check or ones % 2 == 0 } else { ones == 3 }
  }, level)

  Decoded { outcome, bits: text_of(bits), asked }
}

test "the candidates' guesses go by score, and share one budget" {
  codes = each(Codes.by_test, Codes.by_check)
  decoded = hear("AB", "01100", [5.0, 1.0, 2.0, 3.0, 4.0], each(4, 100), codes)
  expect decoded.outcome == :found(RosterRepair { sender: 0, flips: 2, guesses: 4 })
  expect decoded.bits == "00000"
  expect decoded.asked.join(", ")
    == if codes is :by_test {
      "01100 B, 00100 A, 01000 B, 00000 A"
    } else {
      "01100 B, 01000 B, 00000 A"
    }

  short = hear("AB", "01100", [5.0, 1.0, 2.0, 3.0, 4.0], 3, codes)
  expect short.outcome == :gave_up(:out_of_budget) and short.bits == "01100"
}

test "of two guesses with the same score, the earlier sender's goes first" {
  codes = each(Codes.by_test, Codes.by_check)
  decoded = hear("BA", "01100", [5.0, 1.0, 2.0, 3.0, 4.0], 100, codes)
  expect decoded.outcome == :found(RosterRepair { sender: 0, flips: 1, guesses: 4 })
  expect decoded.bits == "01110"
  expect decoded.asked.join(", ")
    == if codes is :by_test {
      "01100 B, 01000 B, 00100 A, 01110 B"
    } else {
      "01100 B, 01000 B, 01110 B"
    }
}

test "a sender past its tolerance gets no guesses, and giving up puts no known bit right" {
  codes = each(Codes.by_test, Codes.by_check)
  decoded = hear("AB", "10100", [1.0; 5], 100, codes)
  expect decoded.outcome == :found(RosterRepair { sender: 0, flips: 2, guesses: 2 })
  expect decoded.bits == "00000"
  expect decoded.asked.join(", ") == if codes is :by_test { "00100 A, 00000 A" } else { "00000 A" }

  short = hear("AB", "10100", [1.0; 5], each(0, 1), codes)
  expect short.outcome == :gave_up(:out_of_budget) and short.bits == "10100"
}

test "with no candidate the sender is unknown, whatever the budget, unless the call is refused" {
  (names, frame) = each(("A", "11000"), ("AB", "0000"), ("", "00000"))
  (budget, codes) = (each(0, 100), each(Codes.by_test, Codes.by_check))
  var confidences = List.filled(frame.size, F32(1))
  expect hear(names, frame, confidences, budget, codes)
    == Decoded { outcome: :gave_up(:unknown_sender), bits: frame, asked: [] }

  confidences[2] = each(F32(-1), F32.nan())
  expect hear(names, frame, confidences, budget, codes) fails InputError.bad_confidence(2)
  expect hear(names, "000", [1.0], budget, codes) fails InputError.wrong_confidence_count(3, 1)
  expect hear(names, "000000", [1.0; 6], budget, codes) fails InputError.too_long(6, 5)
}

test "there's only no valid message once every candidate's every guess has been tried" {
  all = "00100 A,00000 A,00110 A,01100 B,00101 A,00010 A,01000 B,00001 A,"
    + "01110 B,00111 A,01101 B,01010 B,00011 A,01001 B,01111 B,01011 B"
  budget = each(0..18)
  decoded = hear("AB", "00100", [5.0, 2.0, 1.0, 3.0, 4.0], budget, :always_no)
  expect decoded.outcome == :gave_up(if budget < 16 { :out_of_budget } else { :no_valid_message })
  expect decoded.bits == "00100"
  expect decoded.asked.join(",") == all.split(',').list().first_items(budget).join(",")
}

test "a sender whose bits are all known has exactly one guess" {
  roster = Roster([begins("01101")])
  var decoder = Decoder(5), bits = bits_of("01100")
  expect decoder.decode_roster(edit bits, [1.0; 5], 1, roster, (_, _) => false)
    == :gave_up(:no_valid_message)

  expect decoder.decode_roster(edit bits, [1.0; 5], 1, roster, (_, _) => true)
    == :found(RosterRepair { sender: 0, flips: 1, guesses: 1 })

  expect bits == bits_of("01101")
}

test "a message that's guessed for two senders counts twice, even an empty one" {
  silent = Sender { bits: 0, known: [], tolerance: 0 }
  var decoder = Decoder(0), bits = bits_of("")
  expect decoder.decode_roster(edit bits, [], 9, Roster([silent, silent]), (place, _) => place == 1)
    == :found(RosterRepair { sender: 1, flips: 0, guesses: 2 })
}

fn has_even_ones(_sender: Size, guess: [Bool]) -> Bool { guess.count(bit => bit) % 2 == 0 }

test "a tolerance may be more than the number of known bits" {
  roster = Roster([Sender { ..begins("00"), tolerance: 9 }])
  var decoder = Decoder(5), bits = bits_of("11100")
  expect decoder.decode_roster(edit bits, [5.0, 4.0, 3.0, 2.0, 1.0], 100, roster, has_even_ones)
    == :found(RosterRepair { sender: 0, flips: 3, guesses: 2 })

  expect bits == bits_of("00101")
}

test "a roster may have a sender that's too long for the decoder, and the same sender twice" {
  roster = Roster([Sender { bits: 200, known: [], tolerance: 0 }, begins("00"), begins("00")])
  var decoder = Decoder(5), bits = bits_of("00100")
  expect decoder.decode_roster(edit bits, [5.0, 4.0, 1.0, 2.0, 3.0], 100, roster, has_even_ones)
    == :found(RosterRepair { sender: 1, flips: 1, guesses: 3 })

  expect bits == bits_of("00000")
}

test "senders that know different bits each rank their own free ones" {
  roster = Roster(List.filled_by(2, position => {
    Sender { bits: 4, known: [KnownBit { position, value: false }], tolerance: 0 }
  }))

  var decoder = Decoder(4), bits = bits_of("0000"), asked = List<Text>()
  outcome = decoder.decode_roster(edit bits, [1.0, 2.0, 3.0, 4.0], 100, roster, (sender, guess) => {
    asked.push("{text_of(guess)} {sender}")
    false
  })

  expect outcome == :gave_up(:no_valid_message)
  expect asked.join(",")
    == "0000 0,0000 1,0100 0,1000 1,0010 0,0010 1,0001 0,0110 0,"
      + "0001 1,1010 1,0101 0,1001 1,0011 0,0011 1,0111 0,1011 1"
}

// So many known bits differ that the frame is sorted, which mustn't affect the next message.
test "1,500 known bits are put right, with or without a level, and then the decoder starts afresh" {
  known = List.filled_by(1_500, position => KnownBit { position, value: true })
  roster = Roster([Sender { bits: 2_000, known, tolerance: 1_500 }])
  confidences = List.filled_by(2_000, at => F32(if at < 1_503 { 1 } else { 2 }))
  level: SureLevel? = if each(false, true) { SureLevel(2.0) } else { none }
  var decoder = Decoder(2_000), bits = List.filled(2_000, false), asked = 0
  outcome = decoder.decode_roster(edit bits, confidences, 100, roster, (_, guess) => {
    asked += 1
    guess[1_503]
  }, level)

  if level is none {
    expect outcome == :found(RosterRepair { sender: 0, flips: 1_501, guesses: 6 })
    expect bits == List.filled_by(2_000, at => at < 1_500 or at == 1_503)
  } else {
    expect outcome == :gave_up(:no_valid_message) and asked == 8 and not bits.has(true)
  }

  var next = bits_of("0111")
  expect decoder.decode(edit next, [4.0, 3.0, 1.0, 2.0], 100, guess => has_even_ones(0, guess))
    == :found(Repair { flips: 1, guesses: 2 })

  expect next == bits_of("0101")
}

test "a level above the bits that a repair needs leaves that repair alone" {
  codes = each(Codes.by_test, Codes.by_check)
  decoded = hear("AB", "01100", [5.0, 1.0, 2.0, 3.0, 4.0], 100, codes, SureLevel(3.0))
  expect decoded.outcome == :found(RosterRepair { sender: 0, flips: 2, guesses: 4 })
  expect decoded.bits == "00000"
  expect decoded == hear("AB", "01100", [5.0, 1.0, 2.0, 3.0, 4.0], 100, codes)
}

test "a bit that's just at the level is sure, and its repair is lost" {
  (budget, codes) = (each(1, 2, 100), each(Codes.by_test, Codes.by_check))
  decoded = hear("AB", "01100", [5.0, 1.0, 2.0, 3.0, 4.0], budget, codes, SureLevel(2.0))
  expect decoded.outcome == :gave_up(if budget == 1 { :out_of_budget } else { :no_valid_message })
  expect decoded.bits == "01100"
  expect decoded.asked.join(", ")
    == if codes is :by_test and budget > 1 { "01100 B, 00100 A" } else { "01100 B" }
}

test "a level can change the sender, and a repair counts only the guesses that are left" {
  codes = each(Codes.by_test, Codes.by_check)
  higher = hear("BA", "01100", [5.0, 1.0, 2.0, 3.0, 4.0], 100, codes, SureLevel(3.5))
  expect higher.outcome == :found(RosterRepair { sender: 0, flips: 1, guesses: 4 })
  expect higher.bits == "01110"

  lower = hear("BA", "01100", [5.0, 1.0, 2.0, 3.0, 4.0], 100, codes, SureLevel(3.0))
  expect lower.outcome == :found(RosterRepair { sender: 1, flips: 2, guesses: 4 })
  expect lower.bits == "00000"
  expect lower.asked.join(", ")
    == if codes is :by_test {
      "01100 B, 01000 B, 00100 A, 00000 A"
    } else {
      "01100 B, 01000 B, 00000 A"
    }
}

test "with a level, there's no valid message once the guesses that are left have been tried" {
  all = "00100 A,00000 A,00110 A,01100 B,00010 A,01000 B,01110 B,01010 B"
  budget = each(0..10)
  decoded = hear("AB", "00100", [5.0, 2.0, 1.0, 3.0, 4.0], budget, :always_no, SureLevel(4.0))
  expect decoded.outcome == :gave_up(if budget < 8 { :out_of_budget } else { :no_valid_message })
  expect decoded.bits == "00100"
  expect decoded.asked.join(",") == all.split(',').list().first_items(budget).join(",")
}

test "an infinite confidence is only sure with a level" {
  (infinity, codes) = (F32.infinity(), each(Codes.by_test, Codes.by_check))
  var confidences = [infinity; 5]
  unsure = hear("A", "00100", confidences, 100, codes)
  expect unsure.outcome == :found(RosterRepair { sender: 0, flips: 1, guesses: 2 })
  expect unsure.bits == "00000"
  expect hear("A", "00100", confidences, 100, codes, SureLevel(infinity)).outcome
    == :gave_up(:no_valid_message)

  confidences[4] = 9.0
  decoded = hear("A", "00100", confidences, 100, codes, SureLevel(infinity))
  expect decoded.outcome == :found(RosterRepair { sender: 0, flips: 1, guesses: 2 })
  expect decoded.bits == "00101"
}

test "a level of 0 makes every bit sure, whichever zero has a sign" {
  (level, codes) = (SureLevel(each(F32(0), F32(-0.0))), each(Codes.by_test, Codes.by_check))
  confidences: [F32; 5] = [1.0, 1.0, 0.0, -0.0, 1.0]
  expect hear("A", "00110", confidences, 100, codes, level).outcome
    == :found(RosterRepair { sender: 0, flips: 0, guesses: 1 })

  expect hear("A", "00100", confidences, each(1, 100), codes, level).outcome
    == :gave_up(:no_valid_message)

  expect hear("A", "00100", confidences, 0, codes, level).outcome == :gave_up(:out_of_budget)
  expect hear("A", "0000", [1.0; 4], 100, codes, level).outcome == :gave_up(:unknown_sender)
}

fn decode_untested(
  edit decoder: Decoder,
  edit bits: [Bool],
  roster: Roster,
  sure: F32,
) -> RosterOutcome {
  decoder.decode_roster(
    edit bits,
    [5.0, 1.0, 2.0, 3.0, 4.0],
    100,
    roster,
    (_, _) => panic("no test is asked"),
    level: SureLevel(sure),
  )
}

test "a bad level is refused before anything is asked or changed, even with an empty roster" {
  roster = Roster(if each(true, false) { [begins("00"), begins("01")] } else { [] })
  var decoder = Decoder(5), bits = bits_of("01100")
  confidence = each(F32(-1), F32.nan())
  expect decode_untested(edit decoder, edit bits, roster, confidence) fails LevelError { .. }
  expect bits == bits_of("01100")
}

test "a candidate has no guesses if a sure bit would have to be put right" {
  (level, codes) = (SureLevel(4.0), each(Codes.by_test, Codes.by_check))
  confidences: [F32; 5] = [5.0, 4.0, 1.0, 2.0, 4.0]
  expect hear("A", "01000", confidences, each(0, 100), codes, level)
    == Decoded { outcome: :gave_up(:no_valid_message), bits: "01000", asked: [] }

  decoded = hear(each("AB", "BA"), "01000", confidences, 4, :always_no, level)
  expect decoded.outcome == :gave_up(:no_valid_message)
  expect decoded.asked.join(", ") == "01000 B, 01100 B, 01010 B, 01110 B"
}

test "too low a level can't make a lone candidate look like a stranger" {
  expect hear("A", "01000", [5.0, 5.0, 1.0, 1.0, 1.0], each(0, 100), :by_test, SureLevel(5.0))
    == Decoded { outcome: :gave_up(:no_valid_message), bits: "01000", asked: [] }
}

test "a long frame with ten bits that aren't sure has 1,024 guesses" {
  budget = each(1_023, 1_024, 1_000_000_000)
  roster = Roster([Sender { bits: 100, known: [], tolerance: 0 }])
  confidences = List.filled_by(100, at => F32(100 - at))
  var decoder = Decoder(100), bits = List.filled(100, false), asked = List<Text>()
  outcome = decoder.decode_roster(edit bits, confidences, budget, roster, (_, guess) => {
    asked.push(text_of(guess))
    false
  }, SureLevel(11.0))

  expect outcome == :gave_up(if budget == 1_023 { :out_of_budget } else { :no_valid_message })
  expect asked.size == min(budget, 1_024) and Set.of(asked).size == asked.size
  expect asked.all(guess => guess.starts_with("0".repeat(90)))
  expect not bits.has(true)
}

// There are only a few values, so that ties are common.
fn random_confidences(edit rng: Rng, bits: Size) -> List<F32> {
  values: List<F32> = [-0.0, 0.0, 0.5, 1.0, 1.000001, 2.0, 3.0, F32.infinity()]
  List.filled_by(bits, _ => values[rng.below(values.size)])
}

// It usually has the frame's length, and knows anything from none of its bits to all of them.
fn random_sender(edit rng: Rng, frame: [Bool]) -> Sender {
  bits = if rng.chance(0.85) { frame.size } else { rng.below(frame.size + 3) }
  var positions = List.filled_by<Size>(bits, at => at)
  rng.shuffle(edit positions)
  known = positions[..rng.below(bits + 1)].map(position => {
    value = (frame.get(position) else false) != (rng.below(bits) < 2)
    KnownBit { position, value }
  })

  Sender { bits, known, tolerance: rng.below(4) }
}

// A frame and its roster. `listed` has each sender's checks.
data Scene {
  frame: List<Bool>,
  confidences: List<F32>,
  senders: List<Sender>,
  listed: List<List<ParityCheck>>,
}

fn random_scene(edit rng: Rng, bits: Size) -> Scene {
  (frame, confidences) = (random_bits(edit rng, bits), random_confidences(edit rng, bits))
  var senders = List.filled_by(rng.below(5), _ => random_sender(edit rng, frame))
  listed = senders.map(sender => random_checks(edit rng, sender.bits, rng.below(3)))
  for place, checks in listed {
    if not checks.is_empty() {
      senders[place].checks = ParityChecks(senders[place].bits, checks)
    }
  }

  Scene { frame, confidences, senders, listed }
}

fn Scene.plain_guesses(self, limit: Size) -> List<Guess> {
  plain.roster_guesses(@frame, @confidences, @senders, limit)
}

// `order` has the guesses that should be made, and one past the budget if there is one. The test
// turns down `refusals` of those that it's asked about, and says yes to the next.
fn Scene.expect_order(
  self,
  edit decoder: Decoder,
  order: [Guess],
  budget: Size,
  refusals: Size,
  level: SureLevel?,
) {
  passing = order.first_items(budget).filter(it => plain.passes(@listed[it.sender], it.message))
  var message = copy @frame, asked = List<Guess>()
  outcome = decoder.decode_roster(
    edit message,
    @confidences,
    budget,
    Roster(@senders),
    (sender, guess) => {
      asked.push(Guess { sender, message: copy guess })
      asked.size > refusals
    },
    level,
  )

  expect asked == passing.first_items(refusals + 1)
  if passing.get(refusals) is some(valid) {
    flips = count_flips(@frame, valid.message)
    guesses = 1 + (order.find(valid) else never)
    expect outcome == :found(RosterRepair { sender: valid.sender, flips, guesses })
    expect message == valid.message
  } else {
    :gave_up(reason) = outcome else panic("no guess is valid")
    expect (reason is :unknown_sender) == @plain_guesses(1).is_empty()
    expect (reason is :out_of_budget) == (order.size > budget)
    expect message == @frame
  }
}

test "one decoder makes the plain one's guesses, and asks about those that pass" (seed: u16) {
  var rng = random.new(seed), decoder = Decoder(130)
  for bits in [rng.below(7), rng.below(7), each(9, 17, 130)] {
    scene = random_scene(edit rng, bits)
    (budget, refusals) = (rng.below(100), rng.below(40))
    scene.expect_order(edit decoder, scene.plain_guesses(budget + 1), budget, refusals, none)
  }
}

// Their differing bits take so many passes that the frame is sorted partway through the search.
test "a crowd of candidates makes the plain decoder's guesses too" (seed: u8) {
  var rng = random.new(seed), decoder = Decoder(40)
  for bits in [40, 12] {
    var scene = random_scene(edit rng, bits)
    scene.senders = List.filled_by(40, _ => {
      positions = rng.sample(List.filled_by<Size>(bits, at => at), bits / 2)
      known = positions.map(position => KnownBit { position, value: rng.chance(0.5) })
      Sender { bits, known, tolerance: bits }
    })

    scene.listed = List.filled(40, [])
    scene.expect_order(edit decoder, scene.plain_guesses(301), 300, 300, none)
  }
}

test "a level drops just the plain guesses that change a sure bit" (seed: u16) {
  var rng = random.new(seed), decoder = Decoder(7)
  scene = random_scene(edit rng, rng.below(8))
  all = scene.plain_guesses(Size.largest())
  for level in random_confidences(edit rng, 4) + [1.5, 9.0] {
    left = plain.keeping_sure_bits(all, scene.frame, scene.confidences, level)
    budget = rng.below(left.size + 3)
    scene.expect_order(edit decoder, left, budget, rng.below(left.size + 1), SureLevel(level))
  }
}

// These have too many guesses to list, so the budget ends just before the last one that's known.
test "a level drops those of a longer frame's first guesses too" (seed: u16) {
  var rng = random.new(seed), decoder = Decoder(130)
  var scene = random_scene(edit rng, each(17, 70, 130))

  // Only a few bits are doubtful, and those include the known ones that differ for some senders.
  for edit confidence in scene.confidences {
    if rng.below(scene.frame.size) > 5 { confidence += 4.0 }
  }

  for sender in scene.senders.filter(it => it.bits == scene.frame.size and rng.chance(0.7)) {
    for bit in sender.known.filter(it => it.value != scene.frame[it.position]) {
      scene.confidences[bit.position] = 1.0
    }
  }

  left = plain.keeping_sure_bits(scene.plain_guesses(100), scene.frame, scene.confidences, 4.0)
  if left.is_empty() { return }
  scene.expect_order(edit decoder, left, left.size - 1, rng.below(100), SureLevel(4.0))
}

test "one sender with no known bits gets the answer of the calls without a roster" (seed: u16) {
  var rng = random.new(seed), decoder = Decoder(130)
  bits = each(0, 1, 5, 9, 24, 130)
  (frame, confidences) = (random_bits(edit rng, bits), random_confidences(edit rng, bits))
  checks = ParityChecks(bits, random_checks(edit rng, bits, rng.below(10)))
  (budget, has_checks) = (rng.below(600), rng.chance(0.5))

  var expected = copy frame, message = copy frame, sender = Sender { bits, known: [], tolerance: 0 }
  if has_checks { sender.checks = checks }
  outcome = decoder.decode_roster(
    edit message,
    confidences,
    budget,
    Roster([sender]),
    (_, guess) => { has_checks or checks.accepts(guess) },
  )

  alone = if has_checks {
    decoder.decode_linear(edit expected, confidences, budget, checks)
  } else {
    decoder.decode(edit expected, confidences, budget, guess => checks.accepts(guess))
  }

  expect message == expected
  match alone {
    :found(repair) => expect outcome
      == :found(RosterRepair { sender: 0, flips: repair.flips, guesses: repair.guesses })
    :gave_up(:out_of_budget) => expect outcome == :gave_up(:out_of_budget)
    :gave_up(:no_valid_message) => expect outcome == :gave_up(:no_valid_message)
  }
}
