// A linear code's parity checks, stored so that flipping a bit updates 64 of them with one XOR.

// Says that an even number of the bits at these positions are set. A CRC that starts from a value
// other than 0, or inverts its result, also has checks that want an odd number.
pub data ParityCheck { positions: List<Size>, is_odd: Bool = false }

// `check` is an index into the list of checks.
pub type CheckError =
  | outside_message(check: Size, position: Size)
  | repeated_position(check: Size, position: Size)

CheckError is Shown {
  fn text(self) -> Text {
    match self {
      :outside_message(check, position) => "check {check} has bit {position}, which is past the end"
      :repeated_position(check, position) => "check {check} has bit {position} twice"
    }
  }
}

// Up to 64 checks. Each has one bit in `odd`, and the same bit in the column of each position that
// it covers.
type Bank { columns: List<u64>, odd: u64 = 0 }

pub type ParityChecks { pub readonly bits: Size, banks: List<Bank> }

// Prepares the checks of a code whose messages have this many bits. There can be any number.
pub fn ParityChecks.new(bits: Size, checks: [ParityCheck]) -> ParityChecks fails CheckError {
  // There's a first bank even with no checks, so that a search can always use it.
  var banks = List.filled_by(max(1, checks.size.ceil_div(64)), _ => {
    Bank { columns: List.filled(bits, u64(0)) }
  })

  for index, check in checks {
    edit bank = banks[index / 64]
    mask = u64(1) << (index % 64)
    if check.is_odd { bank.odd |= mask }
    for position in check.positions {
      if position >= bits { fail :outside_message(index, position) }

      // A repeat could be meant to count once or to cancel out, and those are different codes.
      if (bank.columns[position] & mask) != 0 { fail :repeated_position(index, position) }
      bank.columns[position] |= mask
    }
  }

  ParityChecks { bits, banks }
}

// Returns true if the message has the code's length and passes every check.
pub fn ParityChecks.accepts(self, message: [Bool]) -> Bool {
  claim never allocates

  message.size == @bits and @banks.all(bank => bank.syndrome(message) == 0)
}

// A search keeps track of just the first 64 checks, and only asks `accepts` about a guess that
// passes those. This returns a bit for each of them that the message fails.
pub fn quick_syndrome(checks: ParityChecks, message: [Bool]) -> u64 {
  checks.banks[0].syndrome(message)
}

// Returns the bits of the quick syndrome that change when this position is flipped.
pub fn quick_column(checks: ParityChecks, position: Size) -> u64 {
  checks.banks[0].columns[position]
}

// Returns a bit for each check that the message fails.
simd fn Bank.syndrome(self, message: [Bool]) -> u64 {
  require message.size == @columns.size

  var failed = @odd
  for i, column in @columns {
    failed ^= if message[i] { column } else { 0 }
  }

  failed
}
