// The codes that the lorry's sensors use. Each sends 80 bits of data, and then a trailer that it
// works out from them. Numbers are sent with their highest bit first.

import noiseguess { ParityCheck, ParityChecks }

pub const data_bits = 80

pub table Code | title: Str    | trailer_bits: Size | is_linear: Bool {
  hamming      | "Hamming"     | 8                  | true
  grid         | "parity grid" | 19                 | true
  crc_16       | "CRC-16"      | 16                 | true
  crc_24       | "CRC-24"      | 24                 | true
  fletcher     | "Fletcher-16" | 16                 | false
  residue      | "mod 1000003" | 20                 | false
}

pub fn Code.bits(self) -> Size { data_bits + @trailer_bits }

// Writes the trailer of a message whose data is already there.
pub fn Code.seal(self, edit message: [Bool]) {
  trailer = @trailer(message[..data_bits])
  write_number(edit message[data_bits..], trailer)
}

pub fn Code.is_valid(self, message: [Bool]) -> Bool {
  @trailer(message[..data_bits]) == read_number(message[data_bits..])
}

// Returns a check for each bit of the trailer, if the code is linear. It covers that bit, and each
// data bit that changes it.
pub fn Code.parity_checks(self) -> ParityChecks? {
  if not @is_linear { return none }
  of_zeros = @trailer([false; data_bits])
  changes = List.filled_by(data_bits, at => {
    @trailer(List.filled_by(data_bits, i => i == at)) ^ of_zeros
  })

  checks = List.filled_by(@trailer_bits, bit => {
    mask = u64(1) << bit
    var positions: List<Size> = [@bits() - 1 - bit]
    for at, change in changes {
      if (change & mask) != 0 { positions.push(at) }
    }

    ParityCheck { positions, is_odd: (of_zeros & mask) != 0 }
  })

  ParityChecks(@bits(), checks) catch e { panic("a trailer's checks are well formed, but {e}") }
}

fn Code.trailer(self, data: [Bool]) -> u64 {
  match self {
    :hamming => hamming(data)
    :grid => grid(data)
    :crc_16 => crc(data, 16, 0x1021, 0xffff)        // CRC-16/CCITT-FALSE
    :crc_24 => crc(data, 24, 0x86_4cfb, 0xb7_04ce)  // CRC-24/OPENPGP
    :fletcher => fletcher(data)
    :residue => residue(data)
  }
}

// A shortened Hamming code, with a last bit that makes the whole message's parity even.
fn hamming(data: [Bool]) -> u64 {
  var sum: u64 = 0, label: u64 = 2
  for bit in data {
    label += 1
    if label.is_power_of_two() { label += 1 }  // Those belong to the trailer's bits.
    sum ^= if bit { label } else { 0 }
  }

  (sum << 1) | u64((sum.count_ones() + data.count(bit => bit)) % 2)
}

// The parities of 8 rows of 10 bits, then of the 10 columns, and then of all the data.
fn grid(data: [Bool]) -> u64 {
  var rows: u64 = 0, columns: u64 = 0
  for row in data.chunks(10) {
    bits = read_number(row)
    rows = (rows << 1) | u64(bits.count_ones() % 2)
    columns ^= bits
  }

  (rows << 11) | (columns << 1) | u64(rows.count_ones() % 2)
}

fn crc(data: [Bool], width: Int, polynomial: u64, start: u64) -> u64 {
  top = u64(1) << (width - 1)
  var remainder = start
  for bit in data {
    carries = ((remainder & top) != 0) != bit
    remainder = ((remainder & ~top) << 1) ^ (if carries { polynomial } else { 0 })
  }

  remainder
}

fn fletcher(data: [Bool]) -> u64 {
  var sum: u64 = 0, sum_of_sums: u64 = 0
  for byte in data.chunks(8) {
    sum += read_number(byte)
    sum_of_sums += sum
  }

  ((sum_of_sums % 255) << 8) | (sum % 255)
}

// The remainder of the data, as one long number, when it's divided by a prime.
fn residue(data: [Bool]) -> u64 {
  var remainder: u64 = 0
  for digit in data.chunks(40) {
    remainder = ((remainder << digit.size) | read_number(digit)) % 1_000_003
  }

  remainder
}

pub fn read_number(bits: [Bool]) -> u64 {
  require bits.size <= 64

  var number: u64 = 0
  for bit in bits { number = (number <<% 1) | u64(Int(bit)) }
  number
}

pub fn write_number(edit bits: [Bool], number: u64) {
  require number.bit_width() <= bits.size <= 64

  for at in 0..bits.size { bits[at] = ((number >> (bits.size - 1 - at)) & 1) == 1 }
}
