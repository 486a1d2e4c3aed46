// The senders that a receiver knows, and what it knows of each one's messages.

must not panic

import ./parity { ParityChecks }
import ./ranking { by_trust }

// A bit that's the same in all of a sender's messages, such as one of its id's.
pub data KnownBit { position: Size, value: Bool }

pub data Sender {
  bits: Size,  // The length of its messages.
  known: List<KnownBit>,
  tolerance: Size,               // How many of the known bits may arrive different.
  checks: ParityChecks? = none,  // With none, only the test decides what's valid.
}

// `sender` is a place in the list of senders.
pub type RosterError =
  | outside_message(sender: Size, position: Size)
  | repeated_position(sender: Size, position: Size)
  | wrong_length_for_code(sender: Size, bits: Size, code_bits: Size)

RosterError is Shown {
  fn text(self) -> Text {
    match self {
      :outside_message(sender, position) =>
        "sender {sender} has known bit {position}, which is past the end"
      :repeated_position(sender, position) => "sender {sender} has known bit {position} twice"
      :wrong_length_for_code(sender, bits, code_bits) =>
        "sender {sender} has {bits} bits, but its checks are for {code_bits}"
    }
  }
}

// Each known position is in the message, none comes twice, and any checks are for its length.
pub spec fn Sender.is_well_formed(self) -> Bool {
  (@checks?.bits else @bits) == @bits and every j in 0..@known.size {
    @known[j].position < @bits and every i in 0..j { @known[i].position != @known[j].position }
  }
}

// A sender as a roster keeps it. The lists have an item for each bit of its messages, so that a
// frame can be compared with them many bits at a time. A bit that isn't known is called free.
pub type Member {
  pub readonly is_known: List<Bool>,
  pub readonly values: List<Bool>,
  pub readonly free_bits: Size,
  pub readonly tolerance: Size,
  pub readonly checks: ParityChecks?,
} where values.size == is_known.size
  claim @free_bits == @is_known.count(is_known => not is_known)
  claim if @checks is some(code) { code.bits == @values.size }

// It has the sender's length, tolerance and checks, and just the known bits that were listed.
pub spec fn Member.stands_for(self, sender: Sender) -> Bool {
  @values.size == sender.bits
    and @tolerance == sender.tolerance
    and identical(@checks, sender.checks)
    and has_just(@is_known, @values, sender.known)
}

spec fn has_just(is_known: [Bool], values: [Bool], listed: [KnownBit]) -> Bool {
  (every bit in listed {
    is_known.get(bit.position) == true and values.get(bit.position) == bit.value
  })
    and every at in 0..is_known.size {
      not is_known[at] or any bit in listed { bit.position == at }
    }
}

// Decoding doesn't change a roster, so any number of decoders can share one.
pub type Roster { internal readonly members: List<Member> }

// There can be any number of senders, or none.
pub fn Roster.new(senders: [Sender]) -> Roster fails RosterError {
  claim succeeds == every sender in senders { sender.is_well_formed() }
  claim if succeeds {
    result.members.size == senders.size
      and every place, sender in senders { result.members[place].stands_for(sender) }
  }

  var members = List<Member>()
  for place, sender in senders { members.push(Member(sender, place)) }

  Roster { members }
}

fn Member.new(sender: Sender, place: Size) -> Member fails RosterError {
  claim succeeds == sender.is_well_formed()
  claim if succeeds { result.stands_for(sender) }

  var is_known = List.filled(sender.bits, false), values = List.filled(sender.bits, false)
  for bit in sender.known {
    if bit.position >= sender.bits { fail :outside_message(place, bit.position) }
    if is_known[bit.position] { fail :repeated_position(place, bit.position) }
    is_known[bit.position] = true
    values[bit.position] = bit.value
  }

  if sender.checks is some(code) and code.bits != sender.bits {
    fail :wrong_length_for_code(place, sender.bits, code.bits)
  }

  free_bits = is_known.count(known => not known)
  Member { is_known, values, free_bits, tolerance: sender.tolerance, checks: sender.checks }
}

// A handicap plus a pattern's sum. For a long enough frame, that wouldn't fit in an Int.
pub type Score = i128

// This is above every score.
pub const no_score = i128.max_value()

// The positions of a sender's free bits, from the least trusted upward.
pub spec fn Member.free_by_trust(self, confidences: [F32]) -> List<Int> {
  by_trust(confidences).filter(at => @is_known.get(at) == false)
}

inline fn Member.differs(self, position: Size, bit: Bool) -> Bool {
  require position < @values.size

  @is_known[position] & (@values[position] != bit)
}

// Returns true if the frame has this sender's length, and few enough of its known bits differ.
internal simd fn Member.is_candidate(self, frame: [Bool]) -> Bool {
  if frame.size != @values.size { return false }
  var differing = 0
  for at, bit in frame { differing += Int(@differs(at, bit)) }

  differing <= @tolerance
}

// The sum of the ranks of the known bits that arrived different.
internal simd fn Member.handicap(self, frame: [Bool], confidences: [F32]) -> Score {
  require frame.size == @values.size and confidences.size == frame.size

  var sum: Score = 0
  for at, bit in frame {
    if @differs(at, bit) { sum += ranking.count_rank(confidences, at) }
  }

  sum
}

// The sum of the last pattern, which flips every free bit.
internal fn Member.top_sum(self) -> Score { i128(@free_bits) * i128(@free_bits + 1) / 2 }

// Writes the first guess, which is the frame with its known bits put right.
internal simd fn Member.write_first_guess(self, frame: [Bool], edit attempt: [Bool]) {
  require frame.size == @values.size and attempt.size == frame.size

  for at, bit in frame { attempt[at] = bit != @differs(at, bit) }
}
