// A slow and obvious decoder, written from the spec, that shares no code with the real one.

import noiseguess { ParityCheck }

// Reads bits from text such as "0110".
pub fn bits_of(text: Str) -> List<Bool> { text.bytes.map(digit => digit == '1') }

pub fn passes(checks: [ParityCheck], message: [Bool]) -> Bool {
  checks.all(check => check.positions.count(at => message[at]) % 2 == Int(check.is_odd))
}

// Returns the messages that should be tested, in order, up to the budget.
pub fn guesses(received: [Bool], confidences: [F32], budget: Size) -> List<List<Bool>> {
  bits = received.size
  var positions = List.filled_by(bits, i => i)
  positions.sort_with((a, b) => confidences[a] < confidences[b])

  var messages = List<List<Bool>>()
  for sum in 0..=bits * (bits + 1) / 2 {
    for ranks in partitions(sum, bits).sorted_by(ranks => (ranks.size, ranks[..])) {
      if messages.size == budget { return messages }
      var message = copy received
      for rank in ranks {
        message[positions[rank - 1]] = not received[positions[rank - 1]]
      }

      messages.push(message)
    }
  }

  messages
}

// Returns how many patterns have a sum of `top_sum` or less. Those of each sum are counted by the
// coefficients of (1 + x)(1 + x^2)...(1 + x^bits).
pub fn count_patterns(bits: Size, top_sum: Size) -> Size {
  var counts = List.filled(top_sum + 1, 0)
  counts[0] = 1
  for rank in 1..=min(bits, top_sum) {
    for sum in reverse rank..top_sum + 1 { counts[sum] += counts[sum - rank] }
  }

  counts.sum()
}

// Returns every way to make `sum` from distinct parts of at most `top`, each in ascending order.
fn partitions(sum: Int, top: Int) -> List<List<Int>> {
  if sum == 0 { return [[]] }
  var found = List<List<Int>>()
  for largest in 1..=min(sum, top) {
    for rest in partitions(sum - largest, largest - 1) { found.push(rest + [largest]) }
  }

  found
}
