// Why a sender's free bits can be ranked by passing over its known ones.

part of rosters

pub proof fn has_free_bits(member: Member, confidences: [F32]) {
  require confidences.size == member.values.size

  spec free = member.free_by_trust(confidences)
  claim free == member.free_among(by_trust(confidences))
  claim free.size == member.free_bits and are_positions(free, confidences.size)
  claim every at in 0..confidences.size { free.has(at) == not member.is_known[at] }

  ranking.ranks_each_once(confidences)
  ranking.ranks_and_positions(confidences)
  keeps_positions(member, by_trust(confidences), confidences.size)
  ranking.counts_each_position(
    confidences,
    confidences.size,
    at => member.is_known.get(at) == false,
  )
  counts_free_bits(member, confidences.size)
}

proof fn counts_free_bits(member: Member, end: Int) {
  require 0 <= end <= member.is_known.size
  claim range_list(0, end).count(at => member.is_known.get(at) == false)
    == member.is_known[..end].count(is_known => not is_known)

  if end > 0 { counts_free_bits(member, end - 1) }
}

proof fn keeps_positions(member: Member, positions: [Int], bits: Int) {
  require are_positions(positions, bits)
  claim are_positions(member.free_among(positions), bits)

  if positions.size > 0 {
    keeps_positions(member, positions[..positions.size - 1], bits)
    takes_next(member, positions, positions.size - 1)
  }
}

pub proof fn takes_next(member: Member, positions: [Int], seen: Int) {
  require 0 <= seen < positions.size

  spec found = member.free_among(positions[..seen])
  spec is_free = member.is_known.get(positions[seen]) == false
  claim member.free_among(positions[..seen + 1])
    == if is_free { found + [positions[seen]] } else { found }
  claim if is_free {
    member.free_among(positions).get(found.size) == positions[seen]
  }

  prove positions[..seen + 1] == positions[..seen] + [positions[seen]]
  prove positions == positions[..seen + 1] + positions[seen + 1..]
}

// No pattern flips a known bit.
pub proof fn guess_agrees(member: Member, frame: [Bool], confidences: [F32], own_turn: Int) {
  require frame.size == member.values.size, confidences.size == frame.size
  claim member.agrees_with(member.guess_at(frame, confidences, own_turn))

  has_free_bits(member, confidences)
  ranking.ranks_among(member.free_by_trust(confidences), frame.size)
}
