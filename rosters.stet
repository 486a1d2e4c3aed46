// The senders that a receiver knows, and what it knows of each one's messages.

part proofs/levels, proofs/rosters

must not panic

import ./levels { SureLevel, is_sure }
import ./lineups { Candidate, guess_on }
import ./messages { guess_among }
import ./order
import ./parity { ParityChecks }
import ./ranking { Ranking, are_positions, by_trust, max_rank_sum, rank_of }

// A bit that's the same in all of a sender's messages, such as one of its id's.
pub data KnownBit { position: Size, value: Bool }

pub data Sender {
  bits: Size,  // The length of its messages.
  known: List<KnownBit>,
  tolerance: Size,               // How many of the known bits may arrive different.
  checks: ParityChecks? = none,  // With none, only the test decides what's valid.
}

// `sender` is a place in the list of senders.
pub type RosterError =
  | outside_message(sender: Size, position: Size)
  | repeated_position(sender: Size, position: Size)
  | wrong_length_for_code(sender: Size, bits: Size, code_bits: Size)

RosterError is Shown {
  fn text(self) -> Text {
    match self {
      :outside_message(sender, position) =>
        "sender {sender} has known bit {position}, which is past the end"
      :repeated_position(sender, position) => "sender {sender} has known bit {position} twice"
      :wrong_length_for_code(sender, bits, code_bits) =>
        "sender {sender} has {bits} bits, but its checks are for {code_bits}"
    }
  }
}

// Each known position is in the message, none comes twice, and any checks are for its length.
pub spec fn Sender.is_well_formed(self) -> Bool {
  (@checks?.bits else @bits) == @bits and every j in 0..@known.size {
    @known[j].position < @bits and every i in 0..j { @known[i].position != @known[j].position }
  }
}

// It has the frame's length, and few enough of its known bits arrived different.
pub spec fn Sender.is_candidate(self, frame: [Bool]) -> Bool {
  @bits == frame.size and @known.count(bit => frame.get(bit.position) != bit.value) <= @tolerance
}

// A sender as a roster keeps it. The lists have an item for each bit of its messages, so that a
// frame can be compared with them many bits at a time. A bit that isn't known is called free.
pub type Member {
  pub readonly is_known: List<Bool>,
  pub readonly values: List<Bool>,
  pub readonly free_bits: Size,
  pub readonly tolerance: Size,
  pub readonly checks: ParityChecks?,
} where free_bits <= values.size == is_known.size
  claim @free_bits == @is_known.count(is_known => not is_known)
  claim if @checks is some(code) { code.bits == @values.size }

// It has the sender's length, tolerance and checks, and just the known bits that were listed.
pub spec fn Member.stands_for(self, sender: Sender) -> Bool {
  @values.size == sender.bits
    and @tolerance == sender.tolerance
    and identical(@checks, sender.checks)
    and has_just(@is_known, @values, sender.known)
}

spec fn has_just(is_known: [Bool], values: [Bool], listed: [KnownBit]) -> Bool {
  (every bit in listed {
    is_known.get(bit.position) == true and values.get(bit.position) == bit.value
  })
    and every at in 0..is_known.size {
      not is_known[at] or any bit in listed { bit.position == at }
    }
}

// Decoding doesn't change a roster, so any number of decoders can share one.
pub type Roster { internal readonly members: List<Member> }

// It has the other's senders, but none of them has parity checks.
pub spec fn Roster.is_without_checks(self, other: Roster) -> Bool {
  @members.size == other.members.size and every place, member in @members {
    member.checks is none and member.is_like(other.members[place])
  }
}

spec fn Member.is_like(self, other: Member) -> Bool {
  @is_known == other.is_known and @values == other.values and @tolerance == other.tolerance
}

// There can be any number of senders, or none.
pub fn Roster.new(senders: [Sender]) -> Roster fails RosterError {
  claim succeeds == every sender in senders { sender.is_well_formed() }
  claim if succeeds {
    result.members.size == senders.size
      and every place, sender in senders { result.members[place].stands_for(sender) }
  }

  var members = List<Member>()
  for place, sender in senders { members.push(Member(sender, place)) }

  Roster { members }
}

fn Member.new(sender: Sender, place: Size) -> Member fails RosterError {
  claim succeeds == sender.is_well_formed()
  claim if succeeds { result.stands_for(sender) }

  var is_known = List.filled(sender.bits, false), values = List.filled(sender.bits, false)
  for bit in sender.known {
    if bit.position >= sender.bits { fail :outside_message(place, bit.position) }
    if is_known[bit.position] { fail :repeated_position(place, bit.position) }
    is_known[bit.position] = true
    values[bit.position] = bit.value
  }

  if sender.checks is some(code) and code.bits != sender.bits {
    fail :wrong_length_for_code(place, sender.bits, code.bits)
  }

  free_bits = is_known.count(known => not known)
  Member { is_known, values, free_bits, tolerance: sender.tolerance, checks: sender.checks }
}

// A handicap plus a pattern's sum. For a long enough frame, that wouldn't fit in an Int.
pub type Score = i128

// This is above every score.
pub const no_score = i128.max_value()

// A known bit that arrived different.
pub spec fn Member.differs_at(self, frame: [Bool], at: Int) -> Bool {
  0 <= at < min(frame.size, @values.size) and @is_known[at] and frame[at] != @values[at]
}

// The message has this sender's length and all of its known bits.
pub spec fn Member.agrees_with(self, message: [Bool]) -> Bool {
  message.size == @values.size and every at in 0..message.size { not @differs_at(message, at) }
}

// The frame has this sender's length, and few enough of its known bits differ.
pub spec fn Member.tolerates(self, frame: [Bool]) -> Bool {
  frame.size == @values.size and @count_differing(frame, frame.size) <= @tolerance
}

// How many known bits differ, of those before `end`.
spec fn Member.count_differing(self, frame: [Bool], end: Int) -> Int {
  claim 0 <= result <= max(end, 0)

  if end <= 0 {
    0
  } else {
    @count_differing(frame, end - 1) + Int(@differs_at(frame, end - 1))
  }
}

// The sum of those bits' ranks, among all of the frame's.
pub spec fn Member.sum_differing(self, frame: [Bool], confidences: [F32], end: Int) -> Int {
  claim result >= 0

  if end <= 0 { return 0 }
  earlier = @sum_differing(frame, confidences, end - 1)
  if @differs_at(frame, end - 1) { earlier + rank_of(confidences, end - 1) } else { earlier }
}

// No message can have both this sender's known bits and the frame's sure ones.
pub spec fn Member.clashes(self, frame: [Bool], confidences: [F32], level: SureLevel?) -> Bool {
  any at in 0..frame.size { @differs_at(frame, at) and is_sure(confidences, at, level) }
}

// A pattern may only flip a bit that's neither known nor sure. Such a bit is called open.
pub spec fn Member.is_open(self, confidences: [F32], at: Int, level: SureLevel?) -> Bool {
  @is_known.get(at) == false and not is_sure(confidences, at, level)
}

pub spec fn Member.open_bits(self, confidences: [F32], level: SureLevel?) -> Int {
  claim 0 <= result <= @values.size

  range_list(0, @values.size).count(at => @is_open(confidences, at, level))
}

// This is none for a sender that has no guesses.
pub spec fn Member.as_candidate(
  self,
  frame: [Bool],
  confidences: [F32],
  level: SureLevel?,
) -> Candidate? {
  if not @tolerates(frame) or @clashes(frame, confidences, level) { return none }
  @with_open_bits(@open_bits(confidences, level), frame, confidences)
}

pub spec fn Member.with_open_bits(
  self,
  count: Size,
  frame: [Bool],
  confidences: [F32],
) -> Candidate {
  Candidate { handicap: @sum_differing(frame, confidences, frame.size), open_bits: count }
}

// The positions of a sender's free bits, from the least trusted upward.
pub spec fn Member.free_by_trust(self, confidences: [F32]) -> List<Int> {
  opaque

  @free_among(by_trust(confidences))
}

pub spec fn Member.free_among(self, positions: [Int]) -> List<Int> {
  positions.filter(at => @is_known.get(at) == false)
}

// The same, for its open bits. A sure bit outranks all of those, so they keep their ranks.
pub spec fn Member.open_by_trust(self, confidences: [F32], level: SureLevel?) -> List<Int> {
  opaque

  by_trust(confidences).filter(at => @is_open(confidences, at, level))
}

// The frame, with its known bits put right.
pub spec fn Member.first_guess(self, frame: [Bool]) -> List<Bool> {
  opaque

  claim result.size == frame.size
  claim every at in 0..frame.size { result[at] == (frame[at] != @differs_at(frame, at)) }

  range_list(0, frame.size).map(at => (frame.get(at) else false) != @differs_at(frame, at))
}

// The guess whose turn this is, among this sender's own.
pub spec fn Member.guess_at(
  self,
  frame: [Bool],
  confidences: [F32],
  own_turn: Int,
  level: SureLevel?,
) -> List<Bool> {
  guess_among(@first_guess(frame), @open_by_trust(confidences, level), own_turn)
}

// The handicap, plus the ranks among the free bits of those that were flipped.
pub spec fn Member.score_of(self, message: [Bool], frame: [Bool], confidences: [F32]) -> Int {
  free = @free_by_trust(confidences)
  @sum_differing(frame, confidences, frame.size)
    + messages.ranks_between(@first_guess(frame), message, free, free.size).sum()
}

// The senders as lineups.stet sees them. Here and below, a `level` of none leaves every guess in.
internal spec fn Roster.lineup(
  self,
  frame: [Bool],
  confidences: [F32],
  level: SureLevel?,
) -> List<Candidate?> {
  opaque

  claim result.size == @members.size
  claim every place in 0..@members.size {
    result[place] == @members[place].as_candidate(frame, confidences, level)
  }

  @members.map(member => member.as_candidate(frame, confidences, level))
}

// Whose guess has this turn, among all the candidates'.
pub spec fn Roster.sender_on(
  self,
  frame: [Bool],
  confidences: [F32],
  turn: Int,
  level: SureLevel?,
) -> Int {
  guess_on(@lineup(frame, confidences, level), turn).place
}

// The message that it tests.
pub spec fn Roster.message_on(
  self,
  frame: [Bool],
  confidences: [F32],
  turn: Int,
  level: SureLevel?,
) -> List<Bool> {
  claim result.size == frame.size

  guess = guess_on(@lineup(frame, confidences, level), turn)
  member = @members.get(guess.place) else return frame
  member.guess_at(frame, confidences, guess.own_turn, level)
}

// Returns the first candidate's place and the one after the last's, or none if there's no
// candidate.
internal simd fn Roster.find_candidates(self, frame: [Bool]) -> (Size, Size)? {
  claim if result is some((first, end)) { first < end <= @members.size }
  claim if result is some((first, _)) { @members[first].tolerates(frame) }
  claim every place, member in @members {
    if member.tolerates(frame) { result is some((first, end)) and first <= place < end }
  }

  first = try @members.find_where(member => member.is_candidate(frame))
  last = @members.find_last_where(member => member.is_candidate(frame)) else never
  (first, last + 1)
}

inline fn Member.differs(self, position: Size, bit: Bool) -> Bool {
  require position < @values.size

  @is_known[position] & (@values[position] != bit)
}

internal simd fn Member.is_candidate(self, frame: [Bool]) -> Bool {
  claim if result { frame.size == @values.size }
  claim result == @tolerates(frame)

  frame.size == @values.size and @differing_bits(frame) <= @tolerance
}

inline fn Member.differing_bits(self, frame: [Bool]) -> Size {
  require frame.size == @values.size
  claim result == @count_differing(frame, frame.size)

  var count = 0
  for at, bit in frame { count += Int(@differs(at, bit)) }

  count
}

// Adds up the ranks of the known bits that differ, which may have `ranks` sort the whole frame.
internal simd fn Member.work_out_handicap(
  self,
  frame: [Bool],
  confidences: [F32],
  edit ranks: Ranking,
) -> Score {
  require frame.size == @values.size, confidences.size == frame.size
  proved require ranks.is_for(confidences)
  claim result == @sum_differing(frame, confidences, frame.size) and result <= max_rank_sum
  claim ranks.is_for(confidences) and ranks.max_bits() == (old ranks).max_bits()

  ranks.add_up_ranks(confidences, at => @differs(at, frame[at]))
}

// Returns how many bits a pattern may flip, or none if a sure bit would have to be put right.
internal simd fn Member.count_open(
  self,
  frame: [Bool],
  confidences: [F32],
  level: SureLevel?,
) -> Size? {
  proved require frame.size == @values.size and confidences.size == frame.size
  claim (result is none) == @clashes(frame, confidences, level)
  claim if result is some(count) { count == @open_bits(confidences, level) }

  sure = level else return @free_bits
  var open = 0, clashing = 0
  for at, bit in frame {
    is_sure_here = confidences[at] >= sure.confidence
    open += Int(not (@is_known[at] | is_sure_here))
    clashing += Int(@differs(at, bit) & is_sure_here)
  }

  if clashing > 0 { none } else { open }
}

// The sum of the last pattern, which flips every open bit.
internal fn sum_of_all_ranks(open_bits: Size) -> Score {
  claim result == order.greatest(open_bits, open_bits) and 0 <= result <= max_rank_sum

  proof order.greatest_formula(open_bits, open_bits)
  i128(open_bits) * i128(open_bits + 1) / 2
}

internal simd fn Member.write_first_guess(self, frame: [Bool], edit attempt: [Bool]) {
  require frame.size == @values.size and attempt.size == frame.size
  claim attempt == @first_guess(frame)

  for at, bit in frame { attempt[at] = bit != @differs(at, bit) }
}
