// Draws random frames and rosters, and compares their searches with the plain decoder's.

import noiseguess {
  Decoder, KnownBit, ParityCheck, ParityChecks, Roster, RosterRepair, Sender, SureLevel,
}
import random { Rng }
import ./helpers { count_flips, random_bits, random_checks }
import ./plain { Guess }

// There are only a few values, so that ties are common.
fn random_confidences(edit rng: Rng, bits: Size) -> List<F32> {
  values: List<F32> = [-0.0, 0.0, 0.5, 1.0, 1.000001, 2.0, 3.0, F32.infinity()]
  List.filled_by(bits, _ => values[rng.below(values.size)])
}

// It usually has the frame's length, and knows anything from none of its bits to all of them.
fn random_sender(edit rng: Rng, frame: [Bool]) -> Sender {
  bits = if rng.chance(0.85) { frame.size } else { rng.below(frame.size + 3) }
  var positions = List.filled_by<Size>(bits, at => at)
  rng.shuffle(edit positions)
  known = positions[..rng.below(bits + 1)].map(position => {
    value = (frame.get(position) else false) != (rng.below(bits) < 2)
    KnownBit { position, value }
  })

  Sender { bits, known, tolerance: rng.below(4) }
}

// A frame and its roster. `listed` has each sender's checks.
data Scene {
  frame: List<Bool>,
  confidences: List<F32>,
  senders: List<Sender>,
  listed: List<List<ParityCheck>>,
}

fn random_scene(edit rng: Rng, bits: Size) -> Scene {
  (frame, confidences) = (random_bits(edit rng, bits), random_confidences(edit rng, bits))
  var senders = List.filled_by(rng.below(5), _ => random_sender(edit rng, frame))
  listed = senders.map(sender => random_checks(edit rng, sender.bits, rng.below(3)))
  for place, checks in listed {
    if not checks.is_empty() {
      senders[place].checks = ParityChecks(senders[place].bits, checks)
    }
  }

  Scene { frame, confidences, senders, listed }
}

fn Scene.plain_guesses(self, limit: Size) -> List<Guess> {
  plain.roster_guesses(@frame, @confidences, @senders, limit)
}

// `order` has the guesses that should be made, and one past the budget if there is one. The test
// turns down `refusals` of those that it's asked about, and says yes to the next.
fn Scene.expect_order(
  self,
  edit decoder: Decoder,
  order: [Guess],
  budget: Size,
  refusals: Size,
  level: SureLevel?,
) {
  passing = order.first_items(budget).filter(it => plain.passes(@listed[it.sender], it.message))
  var message = copy @frame, asked = List<Guess>()
  outcome = decoder.decode_roster(
    edit message,
    @confidences,
    budget,
    Roster(@senders),
    (sender, guess) => {
      asked.push(Guess { sender, message: copy guess })
      asked.size > refusals
    },
    level,
  )

  expect asked == passing.first_items(refusals + 1)
  if passing.get(refusals) is some(valid) {
    flips = count_flips(@frame, valid.message)
    guesses = 1 + (order.find(valid) else never)
    expect outcome == :found(RosterRepair { sender: valid.sender, flips, guesses })
    expect message == valid.message
  } else {
    :gave_up(reason) = outcome else panic("no guess is valid")
    expect (reason is :unknown_sender) == @plain_guesses(1).is_empty()
    expect (reason is :out_of_budget) == (order.size > budget)
    expect message == @frame
  }
}

test "one decoder makes the plain one's guesses, and asks about those that pass" (seed: u16) {
  var rng = random.new(seed), decoder = Decoder(130)
  for bits in [rng.below(7), rng.below(7), each(9, 17, 130)] {
    scene = random_scene(edit rng, bits)
    (budget, refusals) = (rng.below(100), rng.below(40))
    scene.expect_order(edit decoder, scene.plain_guesses(budget + 1), budget, refusals, none)
  }
}

// Their differing bits take so many passes that the frame is sorted partway through the search.
test "a crowd of candidates makes the plain decoder's guesses too" (seed: u8) {
  var rng = random.new(seed), decoder = Decoder(40)
  for bits in [40, 12] {
    var scene = random_scene(edit rng, bits)
    scene.senders = List.filled_by(40, _ => {
      positions = rng.sample(List.filled_by<Size>(bits, at => at), bits / 2)
      known = positions.map(position => KnownBit { position, value: rng.chance(0.5) })
      Sender { bits, known, tolerance: bits }
    })

    scene.listed = List.filled(40, [])
    scene.expect_order(edit decoder, scene.plain_guesses(301), 300, 300, none)
  }
}

test "a level drops just the plain guesses that change a sure bit" (seed: u16) {
  var rng = random.new(seed), decoder = Decoder(7)
  scene = random_scene(edit rng, rng.below(8))
  all = scene.plain_guesses(Size.largest())
  for level in random_confidences(edit rng, 4) + [1.5, 9.0] {
    left = plain.keeping_sure_bits(all, scene.frame, scene.confidences, level)
    budget = rng.below(left.size + 3)
    scene.expect_order(edit decoder, left, budget, rng.below(left.size + 1), SureLevel(level))
  }
}

// These have too many guesses to list, so the budget ends just before the last one that's known.
test "a level drops those of a longer frame's first guesses too" (seed: u16) {
  var rng = random.new(seed), decoder = Decoder(130)
  var scene = random_scene(edit rng, each(17, 70, 130))

  // Only a few bits are doubtful, and those include the known ones that differ for some senders.
  for edit confidence in scene.confidences {
    if rng.below(scene.frame.size) > 5 { confidence += 4.0 }
  }

  for sender in scene.senders.filter(it => it.bits == scene.frame.size and rng.chance(0.7)) {
    for bit in sender.known.filter(it => it.value != scene.frame[it.position]) {
      scene.confidences[bit.position] = 1.0
    }
  }

  left = plain.keeping_sure_bits(scene.plain_guesses(100), scene.frame, scene.confidences, 4.0)
  if left.is_empty() { return }
  scene.expect_order(edit decoder, left, left.size - 1, rng.below(100), SureLevel(4.0))
}

test "one sender with no known bits gets the answer of the calls without a roster" (seed: u16) {
  var rng = random.new(seed), decoder = Decoder(130)
  bits = each(0, 1, 5, 9, 24, 130)
  (frame, confidences) = (random_bits(edit rng, bits), random_confidences(edit rng, bits))
  checks = ParityChecks(bits, random_checks(edit rng, bits, rng.below(10)))
  (budget, has_checks) = (rng.below(600), rng.chance(0.5))

  var expected = copy frame, message = copy frame, sender = Sender { bits, known: [], tolerance: 0 }
  if has_checks { sender.checks = checks }
  outcome = decoder.decode_roster(
    edit message,
    confidences,
    budget,
    Roster([sender]),
    (_, guess) => { has_checks or checks.accepts(guess) },
  )

  alone = if has_checks {
    decoder.decode_linear(edit expected, confidences, budget, checks)
  } else {
    decoder.decode(edit expected, confidences, budget, guess => checks.accepts(guess))
  }

  expect message == expected
  match alone {
    :found(repair) => expect outcome
      == :found(RosterRepair { sender: 0, flips: repair.flips, guesses: repair.guesses })
    :gave_up(:out_of_budget) => expect outcome == :gave_up(:out_of_budget)
    :gave_up(:no_valid_message) => expect outcome == :gave_up(:no_valid_message)
  }
}
