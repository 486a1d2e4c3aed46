// A linear code's parity checks, stored so that flipping a bit updates 32 of them with one XOR.

// Says that an even number of the bits at these positions are set. A CRC that starts from a value
// other than 0, or inverts its result, also has checks that want an odd number.
pub data ParityCheck { positions: List<Size>, is_odd: Bool = false }

// `check` is an index into the list of checks.
pub type CheckError =
  | outside_message(check: Size, position: Size)
  | repeated_position(check: Size, position: Size)

CheckError is Shown {
  fn text(self) -> Text {
    match self {
      :outside_message(check, position) => "check {check} has bit {position}, which is past the end"
      :repeated_position(check, position) => "check {check} has bit {position} twice"
    }
  }
}

// Up to 32 checks. Each has one bit in `odd`, and the same bit in the column of each position that
// it covers.
type Bank { columns: List<u32>, odd: u32 = 0 }

pub type ParityChecks { pub readonly bits: Size, first: Bank, later: List<Bank> }

// Prepares the checks of a code whose messages have this many bits. There can be any number.
pub fn ParityChecks.new(bits: Size, checks: [ParityCheck]) -> ParityChecks fails CheckError {
  // There's a first bank even with no checks, so that a search can always use it.
  var banks = List.filled_by(max(1, checks.size.ceil_div(32)), _ => {
    Bank { columns: List.filled(bits, u32(0)) }
  })

  for index, check in checks {
    edit bank = banks[index / 32]
    mask = u32(1) << (index % 32)
    if check.is_odd { bank.odd |= mask }
    for position in check.positions {
      if position >= bits { fail :outside_message(index, position) }

      // A repeat could be meant to count once or to cancel out, and those are different codes.
      if (bank.columns[position] & mask) != 0 { fail :repeated_position(index, position) }
      bank.columns[position] |= mask
    }
  }

  // A search looks at only the first 16 or 32 checks, so each later one is added to some of those.
  // The code stays the same, but then a guess that fails any check nearly always fails one of them.
  for index in 16..checks.size {
    mix = scatter(index) & (if index < 32 { 0xffff } else { 0xffff_ffff })
    if checks[index].is_odd { banks[0].odd ^= mix }
    for position in checks[index].positions { banks[0].columns[position] ^= mix }
  }

  first = banks.remove(0)
  ParityChecks { bits, first, later: banks }
}

// Returns bits that look random. Any would give the same answers.
fn scatter(index: Size) -> u32 {
  stirred = u64(index) *% 0x9e37_79b9_7f4a_7c15
  u32(((stirred ^ (stirred >> 32)) *% 0xd6e8_feb8_6659_fd93) >> 32)
}

// Returns true if the message has the code's length and passes every check.
pub simd fn ParityChecks.accepts(self, message: [Bool]) -> Bool {
  claim never allocates

  message.size == @bits and quick_syndrome(self, message) == 0 and passes_later(self, message)
}

// A search keeps track of just the first 32 checks. This returns a bit for each of them that the
// message fails.
pub inline fn quick_syndrome(checks: ParityChecks, message: [Bool]) -> u32 {
  checks.first.syndrome(message)
}

// Returns the bits of the quick syndrome that change when this position is flipped.
pub inline fn quick_column(checks: ParityChecks, position: Size) -> u32 {
  checks.first.columns[position]
}

// Returns true if the message passes the checks that the quick syndrome leaves out.
pub inline fn passes_later(checks: ParityChecks, message: [Bool]) -> Bool {
  for bank in checks.later {
    if bank.syndrome(message) != 0 { return false }
  }

  true
}

// Returns a bit for each check that the message fails.
inline fn Bank.syndrome(self, message: [Bool]) -> u32 {
  require message.size == @columns.size

  var failed = @odd
  if message.size < 16 {
    for i, column in @columns { failed ^= column * u32(Int(message[i])) }
    return failed
  }

  // The last 16 bits overlap the whole rows, and only the ones after those count.
  var lanes = [u32(0); 16], at: Size = 0
  last = message.size - 16
  add_columns(edit lanes, message[last..], @columns[last..], u32(16 - message.size % 16))
  while at + 16 <= message.size {
    add_columns(edit lanes, message[at..at + 16], @columns[at..at + 16], 0)
    at += 16
  }

  for k in 0..16 { failed ^= lanes[k] }
  failed
}

inline fn add_columns(edit lanes: [u32; 16], bits: [Bool], columns: [u32], first: u32) {
  require bits.size == 16, columns.size == 16

  for k in 0..16 {
    column = columns[k]
    lanes[k] ^= if bits[k] & (u32(k) >= first) { column } else { 0 }
  }
}
