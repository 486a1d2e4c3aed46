// Times a roster's search for one sender's frame of a million bits, and fails if one is slow or
// gives the wrong answer. test/long_frames.sh runs it.

import noiseguess {
  Decoder, KnownBit, ParityCheck, ParityChecks, Roster, RosterOutcome, RosterRepair, Sender,
  SureLevel,
}
import random { Rng }
import tasks
import ../tests/helpers { check }
import ../tests/plain

const bits = 1_000_000
const budget = 10_000

// A search should take about a second at most. This leaves room for a slower machine.
const time_limit = 2s

// The frame is all zeros.
data Scene { sender: Sender, confidences: List<F32>, level: SureLevel? = none }

data Decoded { outcome: RosterOutcome, message: List<Bool>, asked: Size }

// A slow search is stopped, since it could go on for hours.
fn Scene.decode_in_time(self, is_valid: concurrent fn([Bool]) -> Bool) -> Decoded {
  roster = Roster([@sender])
  tasks.isolated(limits: tasks.Limits { cpu: :total(time_limit) }, () => {
    var decoder = Decoder(bits), message = List.filled(bits, false), asked = 0
    start = Clock.monotonic()
    outcome = decoder.decode_roster(edit message, @confidences, budget, roster, (_, guess) => {
      asked += 1
      is_valid(guess)
    }, @level)

    Console.print("  {Clock.monotonic() - start}")
    Decoded { outcome, message, asked }
  })
}

fn Scene.use_the_whole_budget(self) {
  decoded = @decode_in_time(_ => false)
  check(decoded.asked == budget, "the whole budget is used")
  check(
    decoded.outcome == :gave_up(:out_of_budget) and not decoded.message.has(true),
    "it gives up cleanly",
  )
}

// Its first 100,000 bits are known, and the first few of those are ones.
fn sender_with_ones(ones: Size) -> Sender {
  known = List.filled_by(100_000, position => KnownBit { position, value: position < ones })
  Sender { bits, known, tolerance: ones }
}

fn pass_over_the_least_trusted_bits() {
  Console.print("equal confidences, with the first 100,000 bits known")
  scene = Scene { sender: sender_with_ones(0), confidences: List.filled(bits, F32(1)) }
  scene.use_the_whole_budget()

  decoded = scene.decode_in_time(guess => guess[100_000] and guess[100_001])
  check(
    decoded.outcome == :found(RosterRepair { sender: 0, flips: 2, guesses: 5 }),
    "the first two free bits are flipped on the fifth guess",
  )
}

fn put_a_thousand_known_bits_right() {
  Console.print("scattered confidences, with 1,000 of those bits different")
  confidences = List.filled_by(bits, at => F32(7_919 * at % 1_000_003))
  Scene { sender: sender_with_ones(1_000), confidences }.use_the_whole_budget()
}

// Which of the bits are known.
type Layout = least_trusted | most_trusted | first | scattered

// Returns every position, with those that are to be known first.
fn Layout.arrange(self, by_trust: [Int], edit rng: Rng) -> List<Int> {
  var positions = copy by_trust
  match self {
    :least_trusted => {}
    :most_trusted => positions.reverse()
    :first => positions.sort()
    :scattered => rng.shuffle(edit positions)
  }

  positions
}

// They may all tie, have many ties or have few, and may be in order either way.
fn draw_confidences(edit rng: Rng) -> List<F32> {
  values = rng.choice([1, 3, bits, bits]) else never
  var confidences = List.filled_by(bits, _ => F32(rng.below(values)))
  if rng.chance(0.3) { confidences.sort() }
  if rng.chance(0.5) { confidences.reverse() }
  confidences
}

// Returns a pattern of the highest sum that the budget covers, and which guess it is.
fn draw_late_pattern(edit rng: Rng, free_bits: Size) -> (List<Int>, Size) {
  var sum = 1
  while 2 * sum < free_bits * (free_bits + 1)
      and plain.count_patterns(free_bits, sum + 1) <= budget {
    sum += 1
  }

  patterns = plain.patterns_of(sum, free_bits)
  place = rng.below(patterns.size)
  (patterns[place], plain.count_patterns(free_bits, sum - 1) + place + 1)
}

// With 13 free bits, a search goes through the most scores that its budget allows.
fn repair_a_drawn_frame(edit rng: Rng, layout: Layout, differing: Size) {
  confidences = draw_confidences(edit rng)
  by_trust = plain.by_trust(confidences)
  free_bits = if rng.chance(0.5) { 13 } else { rng.between(14, bits - differing) }
  var positions = layout.arrange(by_trust, edit rng)
  positions.truncate(bits - free_bits)
  rng.shuffle(edit positions)

  var first_guess = List.filled(bits, false), is_known = List.filled(bits, false)
  for index, at in positions { (first_guess[at], is_known[at]) = (index < differing, true) }
  free = by_trust.filter(at => not is_known[at])
  (ranks, guesses) = draw_late_pattern(edit rng, free_bits)
  sent = plain.flipped(first_guess, free, ranks)

  known = positions.map(position => KnownBit { position, value: sent[position] })
  var scene = Scene { sender: Sender { bits, known, tolerance: differing }, confidences }
  flips = differing + ranks.size
  if rng.chance(0.5) { scene.level = SureLevel(F32.infinity()) }
  if rng.chance(0.5) {
    all = List.filled_by<Size>(bits, at => at)
    scene.sender.checks =
      ParityChecks(bits, [ParityCheck { positions: all, is_odd: flips % 2 == 1 }])
  }

  Console.print("{layout.name}, with {free_bits} free bits and {differing} known ones that differ")
  decoded = scene.decode_in_time(guess => ranks.all(rank => guess[free[rank - 1]]))
  check(
    decoded.outcome == :found(RosterRepair { sender: 0, flips, guesses })
      and decoded.message == sent,
    "a long frame is repaired on just its turn",
  )
}

fn main() {
  var rng = random.new(1)
  for layout in Layout.all {
    for differing in [0, 10, 1_000, 10_000, bits / 2, bits - 14] {
      repair_a_drawn_frame(edit rng, layout, rng.between(differing / 2, differing))
    }
  }

  pass_over_the_least_trusted_bits()
  put_a_thousand_known_bits_right()
}
