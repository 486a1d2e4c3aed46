// A linear code's parity checks, stored so that flipping a bit updates 32 of them with one XOR.

part proofs/parity

// Says that an even number of the bits at these positions are set. A CRC that starts from a value
// other than 0, or inverts its result, also has checks that want an odd number.
pub data ParityCheck { positions: List<Size>, is_odd: Bool = false }

// `check` is an index into the list of checks.
pub type CheckError =
  | outside_message(check: Size, position: Size)
  | repeated_position(check: Size, position: Size)

CheckError is Shown {
  fn text(self) -> Text {
    match self {
      :outside_message(check, position) => "check {check} has bit {position}, which is past the end"
      :repeated_position(check, position) => "check {check} has bit {position} twice"
    }
  }
}

// What a check means. This is the definition that the claims go by.
pub spec fn ParityCheck.holds(self, message: [Bool]) -> Bool {
  @positions.count(at => message.get(at) else false) % 2 == Int(@is_odd)
}

// Each position is in the message, and none comes twice.
pub spec fn ParityCheck.is_well_formed(self, bits: Int) -> Bool {
  every j in 0..@positions.size {
    @positions[j] < bits and every i in 0..j { @positions[i] != @positions[j] }
  }
}

// Up to 32 checks. Each has one bit in `odd`, and the same bit in the column of each position that
// it covers.
type Bank { columns: List<u32>, odd: u32 = 0 }

// The sizes are a `where` and not a claim, so that `passes_later`'s guards need no claims.
pub type ParityChecks { pub readonly bits: Size, first: Bank, later: List<Bank> }
  where first.columns.size == bits and later.all(bank => bank.columns.size == bits)

// Prepares the checks of a code whose messages have this many bits. There can be any number.
pub fn ParityChecks.new(bits: Size, checks: [ParityCheck]) -> ParityChecks fails CheckError {
  claim succeeds == every check in checks { check.is_well_formed(bits) }

  // However the checks are stored, they pass just the messages that the listed ones do.
  claim if succeeds {
    result.bits == bits and every message: List<Bool> {
      result.passes(message) == (message.size == bits and all_hold(checks, message))
    }
  }

  var seen_in = List.filled(bits, -1)
  for index, check in checks {
    invariant every earlier in checks[..index] { earlier.is_well_formed(bits) }

    check_positions(check, index, edit seen_in)
  }

  // There's a first bank even with no checks, so that a search can always use it.
  var banks = List.filled(max(1, checks.size.ceil_div(32)), Bank { columns: List.filled(bits, 0) })
  prove every message: List<Bool> {
    if message.size == bits { all_zero(banks, message) }
  } by {
    no_columns(message, banks[0].columns, bits)
  }

  for index, check in checks {
    invariant every message: List<Bool> {
      if message.size == bits {
        has_room_from(banks, index, message)
          and all_zero(banks, message) == all_hold(checks[..index], message)
      }
    }

    add_check(edit banks, check, index)
  }

  first = banks.remove(0)
  ParityChecks { bits, first, later: banks }
}

pub spec fn all_hold(checks: [ParityCheck], message: [Bool]) -> Bool {
  every check in checks { check.holds(message) }
}

// `seen_in` has the index of the last check that named each position.
fn check_positions(check: ParityCheck, index: Size, edit seen_in: [Int]) fails CheckError {
  proved require every seen in seen_in { seen < index }
  claim succeeds == check.is_well_formed(seen_in.size)
  claim every seen in seen_in { seen <= index }

  for position in check.positions {
    if position >= seen_in.size { fail :outside_message(index, position) }

    // A repeat could be meant to count once or to cancel out, and those are different codes.
    if seen_in[position] == index { fail :repeated_position(index, position) }
    seen_in[position] = index
  }
}

// A search looks at only the first 16 or 32 checks, so each later one is added to some of those.
// The code stays the same, but then a guess that fails any check nearly always fails one of them.
fn add_check(edit banks: [Bank], check: ParityCheck, index: Size) {
  require index / 32 < banks.size
  spec bits = (old banks)[0].columns.size
  proved require check.is_well_formed(bits), every bank in banks { bank.columns.size == bits }
  claim every bank in banks { bank.columns.size == bits }
  claim every message: List<Bool> {
    if message.size == bits and has_room_from(old banks, index, message) {
      has_room_from(banks, index + 1, message)
        and all_zero(banks, message) == (all_zero(old banks, message) and check.holds(message))
    }
  }

  mix = scatter(index) & (if index < 16 { 0 } else if index < 32 { 0xffff } else { 0xffff_ffff })
  banks[0].add(check, mix)
  spec mixed = banks
  banks[index / 32].add(check, u32(1) << (index % 32))
  prove every message: List<Bool> {
    if message.size == bits and has_room_from(old banks, index, message) {
      has_room_from(banks, index + 1, message)
        and all_zero(banks, message) == (all_zero(old banks, message) and check.holds(message))
    }
  } by {
    before = (old banks)[index / 32].failed(message)
    fresh_bit(before, if index < 32 { mix } else { 0 }, index % 32)
  }
}

// Makes a message that fails the check differ in these bits of its syndrome.
fn Bank.add(edit self, check: ParityCheck, mask: u32) {
  proved require check.is_well_formed(@columns.size)
  claim @columns.size == old @columns.size
  claim every message: List<Bool> {
    if message.size == @columns.size {
      @failed(message) == (old self).failed(message) ^ (if check.holds(message) { 0 } else { mask })
    }
  }

  for done, position in check.positions {
    invariant @columns.size == old @columns.size
    invariant every message: List<Bool> {
      if message.size == @columns.size {
        xor_where(message, @columns, message.size)
          == xor_where(message, old @columns, message.size)
            ^ mask_if_odd(check.positions[..done].count(at => message.get(at) else false), mask)
      }
    }

    spec before = @columns
    @columns[position] ^= mask
    prove every message: List<Bool> {
      if message.size == @columns.size {
        xor_where(message, @columns, message.size)
          == xor_where(message, before, message.size) ^ (if message[position] { mask } else { 0 })
      }
    } by {
      column_changed(message, before, position, mask, message.size)
    }
  }

  if check.is_odd { @odd ^= mask }
}

// Returns bits that look random. Any would give the same answers.
fn scatter(index: Size) -> u32 {
  stirred = u64(index) *% 0x9e37_79b9_7f4a_7c15
  u32(((stirred ^ (stirred >> 32)) *% 0xd6e8_feb8_6659_fd93) >> 32)
}

// Returns true if the message has the code's length and passes every check.
pub simd fn ParityChecks.accepts(self, message: [Bool]) -> Bool {
  claim result == @passes(message)
  claim never allocates

  message.size == @bits and quick_syndrome(self, message) == 0 and passes_later(self, message)
}

// `accepts`, for claims. `ParityChecks.new` says what it means in terms of the listed checks.
pub spec fn ParityChecks.passes(self, message: [Bool]) -> Bool {
  message.size == @bits and first_failed(self, message) == 0 and all_later_pass(self, message)
}

// A search keeps track of just the first 32 checks. This returns a bit for each of them that the
// message fails.
pub inline fn quick_syndrome(checks: ParityChecks, message: [Bool]) -> u32 {
  require message.size == checks.bits
  claim result == first_failed(checks, message)

  checks.first.syndrome(message)
}

// Returns the bits of the quick syndrome that change when this position is flipped.
internal fn quick_column(checks: ParityChecks, position: Size) -> u32 {
  proved require position < checks.bits
  claim result == first_columns(checks)[position]

  checks.first.columns[position]
}

// Returns true if the message passes the checks that the quick syndrome leaves out.
pub inline fn passes_later(checks: ParityChecks, message: [Bool]) -> Bool {
  claim result == (message.size == checks.bits and all_later_pass(checks, message))

  if message.size != checks.bits { return false }
  for bank in checks.later {
    if bank.syndrome(message) != 0 { return false }
  }

  true
}

// Returns a bit for each check that the message fails.
inline fn Bank.syndrome(self, message: [Bool]) -> u32 {
  require message.size == @columns.size
  claim result == @failed(message)

  var failed = @odd
  if message.size < 16 {
    for i, column in @columns { failed ^= column * u32(Int(message[i])) }

    return failed
  }

  // The last 16 bits overlap the whole rows, and only the ones after those count.
  var lanes = [u32(0); 16], at: Size = 0
  last = message.size - 16
  spec whole = message.size - message.size % 16
  spec tail = xor_where(message, @columns, message.size) ^ xor_where(message, @columns, whole)
  add_columns(edit lanes, message[last..], @columns[last..], u32(16 - message.size % 16))
  proof xor_of_slice(message, @columns, last, message.size, 16)
  proof xor_of_slice(message, @columns, last, message.size, 16 - message.size % 16)
  while at + 16 <= message.size {
    invariant xor_all(lanes, 16) == tail ^ xor_where(message, @columns, at)

    add_columns(edit lanes, message[at..at + 16], @columns[at..at + 16], 0)
    proof xor_of_slice(message, @columns, at, at + 16, 16)
    at += 16
  }

  prove at == whole
  for k in 0..16 {
    invariant failed == @odd ^ xor_all(lanes, k)

    failed ^= lanes[k]
  }

  failed
}

inline fn add_columns(edit lanes: [u32; 16], bits: [Bool], columns: [u32], first: u32) {
  require bits.size == 16, columns.size == 16
  proved require first <= 16
  claim xor_all(lanes, 16)
    == xor_all(old lanes, 16) ^ xor_where(bits, columns, 16) ^ xor_where(bits, columns, first)

  for k in 0..16 {
    column = columns[k]
    lanes[k] ^= if bits[k] & (u32(k) >= first) { column } else { 0 }
  }

  proof lanes_added(old lanes, lanes, bits, columns, first, 16)
}

pub spec fn first_failed(checks: ParityChecks, message: [Bool]) -> u32 {
  checks.first.failed(message)
}

pub spec fn first_columns(checks: ParityChecks) -> [u32] { checks.first.columns }

pub spec fn all_later_pass(checks: ParityChecks, message: [Bool]) -> Bool {
  all_zero(checks.later, message)
}

spec fn all_zero(banks: [Bank], message: [Bool]) -> Bool {
  every bank in banks { bank.failed(message) == 0 }
}

spec fn Bank.failed(self, message: [Bool]) -> u32 {
  @odd ^ xor_where(message, @columns, @columns.size)
}

// The XOR of those of the first `count` columns whose bits are set.
spec fn xor_where(bits: [Bool], columns: [u32], count: Int) -> u32 {
  if count <= 0 or count > bits.size or count > columns.size { return 0 }
  xor_where(bits, columns, count - 1) ^ (if bits[count - 1] { columns[count - 1] } else { 0 })
}
