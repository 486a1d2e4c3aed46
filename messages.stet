// Defines the message that each guess tests. Only claims use this, so none of it is built.

import ./effects { effect }
import ./order { first_turn, is_set, pattern, pattern_count }
import ./parity { ParityChecks }
import ./ranking { are_positions, by_trust, rank_among }

// The guess whose turn this is, counting from 0.
pub spec fn guess_at(received: [Bool], confidences: [F32], turn: Int) -> List<Bool> {
  guess_among(received, by_trust(confidences), turn)
}

// The same, if only the bits at these positions may be flipped. They go from rank 1 upward.
pub spec fn guess_among(start: [Bool], positions: [Int], turn: Int) -> List<Bool> {
  opaque

  claim result.size == start.size

  flipped(start, positions, pattern(turn, positions.size))
}

// The message, with each bit flipped that has one of these ranks.
pub spec fn flipped(message: [Bool], positions: [Int], ranks: [Int]) -> List<Bool> {
  opaque

  claim result.size == message.size
  claim every at in 0..message.size {
    result[at] == (message[at] != ranks.has(rank_among(positions, at)))
  }

  range_list(0, message.size)
    .map(at => (message.get(at) else false) != ranks.has(rank_among(positions, at)))
}

// How many bits differ.
pub spec fn distance(a: [Bool], b: [Bool]) -> Int {
  opaque

  range_list(0, a.size).count(at => a.get(at) != b.get(at))
}

// The ranks, up to `top`, of the bits that differ.
pub spec fn ranks_between(a: [Bool], b: [Bool], positions: [Int], top: Int) -> List<Int> {
  claim is_set(result, 1, top)

  if top <= 0 { return [] }
  position = positions.get(top - 1) else 0
  lower = ranks_between(a, b, positions, top - 1)
  if a.get(position) != b.get(position) { lower + [top] } else { lower }
}

// The turn on which a message is guessed.
pub spec fn turn_of(message: [Bool], start: [Bool], positions: [Int]) -> Int {
  order.turn_of(ranks_between(start, message, positions, positions.size), positions.size)
}

// Every message that differs only at these positions is guessed on some turn.
pub proof fn is_guessed(message: [Bool], start: [Bool], positions: [Int]) {
  require message.size == start.size, are_positions(positions, start.size)
  require every at in 0..start.size { positions.has(at) or message[at] == start[at] }

  spec turn = turn_of(message, start, positions)
  claim 0 <= turn < pattern_count(positions.size) and guess_among(start, positions, turn) == message

  ranks = ranks_between(start, message, positions, positions.size)
  order.has_a_turn(ranks, positions.size)
  prove every at in 0..message.size { flipped(start, positions, ranks)[at] == message[at] } by {
    rank = rank_among(positions, at)
    if rank > 0 {
      has_differing_rank(start, message, positions, positions.size, rank)
    }
  }
}

// No message is guessed on two turns.
pub proof fn is_guessed_once(turn: Int, start: [Bool], positions: [Int]) {
  require 0 <= turn < pattern_count(positions.size), are_positions(positions, start.size)

  spec guess = guess_among(start, positions, turn)
  claim turn_of(guess, start, positions) == turn
  claim ranks_between(start, guess, positions, positions.size) == pattern(turn, positions.size)

  bits = positions.size
  ranks = pattern(turn, bits)
  found = ranks_between(start, guess, positions, bits)
  ranking.ranks_among(positions, start.size)
  prove every rank in 1..bits + 1 { found.has(rank) == ranks.has(rank) } by {
    has_differing_rank(start, guess, positions, bits, rank)
  }

  same_members(found, ranks, 1, bits)
  order.pattern_has_turn(turn, bits)
}

// A guess among the first few positions has the same ranks among them all.
pub proof fn guess_among_first(start: [Bool], positions: [Int], count: Int, turn: Int) {
  require 0 <= count <= positions.size, are_positions(positions, start.size)
  require 0 <= turn < pattern_count(count)

  spec guess = guess_among(start, positions[..count], turn)
  claim ranks_between(start, guess, positions, positions.size) == pattern(turn, count)

  is_guessed_once(turn, start, positions[..count])
  ranking.ranks_among(positions[..count], start.size)
  has_no_later_ranks(start, guess, positions, count, positions.size)
}

proof fn has_no_later_ranks(a: [Bool], b: [Bool], positions: [Int], count: Int, top: Int) {
  require 0 <= count <= positions.size, top <= positions.size
  require every at in count..positions.size { a.get(positions[at]) == b.get(positions[at]) }
  claim ranks_between(a, b, positions, top)
    == ranks_between(a, b, positions[..count], min(top, count))

  if top > 0 { has_no_later_ranks(a, b, positions, count, top - 1) }
}

proof fn has_differing_rank(a: [Bool], b: [Bool], positions: [Int], top: Int, rank: Int) {
  require 1 <= rank <= top <= positions.size

  spec position = positions[rank - 1]
  claim ranks_between(a, b, positions, top).has(rank) == (a.get(position) != b.get(position))

  if rank < top { has_differing_rank(a, b, positions, top - 1, rank) }
}

proof fn same_members(a: [Int], b: [Int], low: Int, top: Int) {
  require is_set(a, low, top), is_set(b, low, top)
  require every rank in low..top + 1 { a.has(rank) == b.has(rank) }
  claim a == b

  if a.size > 0 { prove b.has(a[0]) }
  if b.size > 0 { prove a.has(b[0]) }
  if a.size > 0 { same_members(a[1..], b[1..], a[0] + 1, top) }
}

pub proof fn flips_one_more(message: [Bool], positions: [Int], ranks: [Int], rank: Int) {
  require are_positions(positions, message.size), 1 <= rank <= positions.size, not ranks.has(rank)

  spec before = flipped(message, positions, ranks)
  spec position = positions[rank - 1]
  claim 0 <= position < message.size and before[position] == message[position]
  claim flipped(message, positions, ranks + [rank])
    == before.with_item_at(position, not before[position])
}

pub proof fn first_guess(received: [Bool], confidences: [F32]) {
  claim guess_at(received, confidences, 0) == received and distance(received, received) == 0
  claim first_turn(1, received.size) == 1

  order.first_pattern(received.size)
}

pub proof fn flips_are_counted(message: [Bool], positions: [Int], ranks: [Int]) {
  require are_positions(positions, message.size), is_set(ranks, 1, positions.size)

  spec after = flipped(message, positions, ranks)
  claim distance(message, after) == ranks.size

  if ranks.size > 0 {
    (lower, rank) = (ranks[..ranks.size - 1], ranks[ranks.size - 1])
    before = flipped(message, positions, lower)
    flips_are_counted(message, positions, lower)
    flips_one_more(message, positions, lower, rank)
    count_differs_at(
      range_list(0, message.size),
      positions[rank - 1],
      at => message.get(at) != before.get(at),
      at => message.get(at) != after.get(at),
    )
  }
}

// These are the checks' columns for the ranks up to `top`.
pub spec fn are_columns(columns: [u32], checks: ParityChecks, positions: [Int], top: Int) -> Bool {
  top <= columns.size and top <= positions.size and every at in 0..top {
    parity.first_columns(checks).get(positions[at]) == columns[at]
  }
}

// A pattern's effect is what flipping its bits does to the syndrome.
pub proof fn syndrome_of_flipped(
  message: [Bool],
  positions: [Int],
  ranks: [Int],
  checks: ParityChecks,
  columns: [u32],
  top: Int,
) {
  require are_columns(columns, checks, positions, top), is_set(ranks, 1, top)
  require message.size == checks.bits, are_positions(positions, message.size)
  claim parity.first_failed(checks, flipped(message, positions, ranks))
    == parity.first_failed(checks, message) ^ effect(ranks, columns)

  if ranks.size == 0 {
    prove flipped(message, positions, ranks) == message
  } else {
    (lower, rank) = (ranks[..ranks.size - 1], ranks[ranks.size - 1])
    syndrome_of_flipped(message, positions, lower, checks, columns, top)
    flips_one_more(message, positions, lower, rank)
    parity.flip_adds_column(checks, flipped(message, positions, lower), positions[rank - 1])
    effects.xor_laws(
      parity.first_failed(checks, message),
      effect(lower, columns),
      columns[rank - 1],
    )
  }
}
