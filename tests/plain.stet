// A slow and obvious decoder, written from the spec, that shares no code with the real one.

import noiseguess { ParityCheck, Sender }

pub fn passes(checks: [ParityCheck], message: [Bool]) -> Bool {
  checks.all(check => check.positions.count(at => message[at]) % 2 == Int(check.is_odd))
}

// Returns the messages that should be tested, in order, up to the budget.
pub fn guesses(received: [Bool], confidences: [F32], budget: Size) -> List<List<Bool>> {
  bits = received.size
  positions = by_trust(confidences)
  var messages = List<List<Bool>>()
  for sum in 0..=bits * (bits + 1) / 2 {
    for ranks in patterns_of(sum, bits) {
      if messages.size == budget { return messages }
      messages.push(flipped(received, positions, ranks))
    }
  }

  messages
}

pub data Guess { sender: Size, message: List<Bool> }

// A sender that may have sent the frame. `free` has its other bits, from the least trusted upward.
type Candidate { sender: Size, handicap: Int, first_guess: List<Bool>, free: List<Int> }

// Returns a roster's guesses, in order, up to the limit. With no candidate, there are none.
pub fn roster_guesses(
  received: [Bool],
  confidences: [F32],
  senders: [Sender],
  limit: Size,
) -> List<Guess> {
  var candidates = List<Candidate>(), found = List<Guess>()
  for place, sender in senders {
    if as_candidate(sender, place, received, confidences) is some(one) { candidates.push(one) }
  }

  for score in 0..=received.size * (received.size + 1) {
    for candidate in candidates {
      if score < candidate.handicap { continue }
      for ranks in patterns_of(score - candidate.handicap, candidate.free.size) {
        if found.size == limit { return found }
        message = flipped(candidate.first_guess, candidate.free, ranks)
        found.push(Guess { sender: candidate.sender, message })
      }
    }
  }

  found
}

// Drops each guess that changes a bit whose confidence is at or above the level.
pub fn keeping_sure_bits(
  all: [Guess],
  received: [Bool],
  confidences: [F32],
  level: F32,
) -> List<Guess> {
  sure = by_trust(confidences).filter(at => confidences[at] >= level)
  all.filter(guess => sure.all(at => guess.message[at] == received[at]))
}

fn as_candidate(sender: Sender, place: Size, received: [Bool], confidences: [F32]) -> Candidate? {
  if sender.bits != received.size { return none }
  differing = sender.known.filter(bit => received[bit.position] != bit.value)
  if differing.size > sender.tolerance { return none }

  positions = by_trust(confidences)
  handicap = differing.sum(bit => 1 + (positions.find(bit.position) else never))
  free = positions.filter(at => not sender.known.any(bit => bit.position == at))
  var first_guess = copy received
  for bit in sender.known { first_guess[bit.position] = bit.value }

  Candidate { sender: place, handicap, first_guess, free }
}

// Returns the bits' positions, from the least trusted upward.
pub fn by_trust(confidences: [F32]) -> List<Int> {
  var positions = List.filled_by(confidences.size, i => i)
  positions.sort_with((a, b) => confidences[a] < confidences[b])
  positions
}

// Returns one sum's patterns, in the order that they should be tried.
pub fn patterns_of(sum: Int, bits: Size) -> List<List<Int>> {
  partitions(sum, bits).sorted_by(ranks => (ranks.size, ranks[..]))
}

pub fn flipped(received: [Bool], positions: [Int], ranks: [Int]) -> List<Bool> {
  var message = copy received
  for rank in ranks {
    message[positions[rank - 1]] = not received[positions[rank - 1]]
  }

  message
}

// Returns how many patterns have a sum of `top_sum` or less. Those of each sum are counted by the
// coefficients of (1 + x)(1 + x^2)...(1 + x^bits).
pub fn count_patterns(bits: Size, top_sum: Size) -> Size {
  var counts = List.filled(top_sum + 1, 0)
  counts[0] = 1
  for rank in 1..=min(bits, top_sum) {
    for sum in reverse rank..top_sum + 1 { counts[sum] += counts[sum - rank] }
  }

  counts.sum()
}

// Returns every way to make `sum` from distinct parts of at most `top`, each in ascending order.
fn partitions(sum: Int, top: Int) -> List<List<Int>> {
  decreases top

  if sum == 0 { return [[]] }
  if sum > top * (top + 1) / 2 { return [] }
  var found = List<List<Int>>()
  for largest in 1..=min(sum, top) {
    for rest in partitions(sum - largest, largest - 1) { found.push(rest + [largest]) }
  }

  found
}
