// The codes that the lorry's sensors use. Each sends 80 bits of data, and then a trailer that it
// works out from them. Numbers are sent with their highest bit first.

import masks
import noiseguess { ParityCheck, ParityChecks }

pub const data_bits = 80

pub table Code | title: Str    | trailer_bits: Size | is_linear: Bool {
  hamming      | "Hamming"     | 8                  | true
  grid         | "parity grid" | 19                 | true
  crc_16       | "CRC-16"      | 16                 | true
  crc_24       | "CRC-24"      | 24                 | true
  fletcher     | "Fletcher-16" | 16                 | false
  residue      | "mod 1000003" | 20                 | false
}

pub fn Code.bits(self) -> Size { data_bits + @trailer_bits }

// Writes the trailer of a message whose data is already there.
pub inline fn Code.seal(self, edit message: [Bool]) {
  require message.size == @bits(), message.size >= data_bits

  // The last 64 bits are written together, and those before the trailer stay as they are.
  trailer = @trailer(message[..data_bits])
  kept = (read_64(message[..64]) <<% 16) | u64(read_16(message[64..data_bits]))
  write_64(edit message[message.size - 64..], (kept <<% @trailer_bits) | trailer)
}

pub inline fn Code.is_valid(self, message: [Bool]) -> Bool {
  require message.size == @bits(), message.size >= data_bits

  if self is :residue { return has_residue(message) }
  ending = u64(read_32(message[message.size - 32..]))
  @trailer(message[..data_bits]) == (ending & ((u64(1) << @trailer_bits) - 1))
}

// Returns a check for each bit of the trailer, if the code is linear. It covers that bit, and each
// data bit that changes it.
pub fn Code.parity_checks(self) -> ParityChecks? {
  if not @is_linear { return none }
  linear = linear_codes[Int(self)]
  checks = List.filled_by(@trailer_bits, bit => {
    mask = u32(1) << bit
    var positions: List<Size> = [@bits() - 1 - bit]
    for at, change in linear.changes {
      if (change & mask) != 0 { positions.push(at) }
    }

    ParityCheck { positions, is_odd: (linear.of_zeros & mask) != 0 }
  })

  ParityChecks(@bits(), checks) catch e { panic("a trailer's checks are well formed, but {e}") }
}

inline fn Code.trailer(self, data: [Bool]) -> u64 {
  require data.size == data_bits

  match self {
    :hamming | :grid | :crc_16 | :crc_24 => linear_codes[Int(self)].trailer(data)
    :fletcher => fletcher(data)
    :residue => residue(data)
  }
}

// A linear code's trailer when the data is all zeros, and how each data bit changes it.
type LinearCode { of_zeros: u32, changes: [u32; data_bits] }

// These are in the order of `Code.all`, and are worked out when the program is built.
const linear_codes: [LinearCode; 4] = [
  tabulate(hamming),
  tabulate(grid),
  tabulate(data => crc(data, 16, 0x1021, 0xffff)),        // CRC-16/CCITT-FALSE
  tabulate(data => crc(data, 24, 0x86_4cfb, 0xb7_04ce)),  // CRC-24/OPENPGP
]

fn tabulate(trailer: fn([Bool]) -> u64) -> LinearCode {
  of_zeros = u32(trailer([false; data_bits]))
  var changes = [u32(0); data_bits]
  for at in 0..data_bits {
    changes[at] = u32(trailer(List.filled_by(data_bits, i => i == at))) ^ of_zeros
  }

  LinearCode { of_zeros, changes }
}

inline fn LinearCode.trailer(self, data: [Bool]) -> u64 {
  require data.size == data_bits

  var trailer = @of_zeros
  for at in 0..data_bits {
    change = @changes[at]
    trailer ^= if data[at] { change } else { 0 }
  }

  u64(trailer)
}

// A shortened Hamming code, with a last bit that makes the whole message's parity even.
fn hamming(data: [Bool]) -> u64 {
  var sum: u64 = 0, label: u64 = 2
  for bit in data {
    label += 1
    if label.is_power_of_two() { label += 1 }  // Those belong to the trailer's bits.
    sum ^= if bit { label } else { 0 }
  }

  (sum << 1) | u64((sum.count_ones() + data.count(bit => bit)) % 2)
}

// The parities of 8 rows of 10 bits, then of the 10 columns, and then of all the data.
fn grid(data: [Bool]) -> u64 {
  var rows: u64 = 0, columns: u64 = 0
  for row in data.chunks(10) {
    bits = read_number(row)
    rows = (rows << 1) | u64(bits.count_ones() % 2)
    columns ^= bits
  }

  (rows << 11) | (columns << 1) | u64(rows.count_ones() % 2)
}

fn crc(data: [Bool], width: Int, polynomial: u64, start: u64) -> u64 {
  top = u64(1) << (width - 1)
  var remainder = start
  for bit in data {
    carries = ((remainder & top) != 0) != bit
    remainder = ((remainder & ~top) << 1) ^ (if carries { polynomial } else { 0 })
  }

  remainder
}

// Fletcher's sum of the ten bytes, below the sum of its running totals. That second sum counts the
// first byte ten times, the next one nine times, and so on.
inline fn fletcher(data: [Bool]) -> u64 {
  require data.size == data_bits

  // Each of these has four bytes in 16-bit fields. Multiplying adds the fields up in the top one,
  // each with its own weight, and what's carried out of the top isn't wanted.
  head = read_64(data[..64])
  even = (head >> 8) & 0x00ff_00ff_00ff_00ff
  odd = head & 0x00ff_00ff_00ff_00ff
  tail = u64(read_16(data[64..]))
  sum = (((even + odd) *% 0x0001_0001_0001_0001) >> 48) + (tail >> 8) + (tail & 0xff)
  weighted = ((even *% 0x0004_0006_0008_000a) +% (odd *% 0x0003_0005_0007_0009)) >> 48
  sum_of_sums = weighted + 2 * (tail >> 8) + (tail & 0xff)
  ((sum_of_sums % 255) << 8) | (sum % 255)
}

const prime: u64 = 1_000_003

// The remainder of the data, as one long number, when it's divided by a prime.
inline fn residue(data: [Bool]) -> u64 {
  require data.size == data_bits

  head = read_64(data[..64])
  low_48 = ((head & 0xffff_ffff) << 16) | u64(read_16(data[64..]))
  ((head >> 32) * ((u64(1) << 48) % prime) + low_48) % prime
}

// Tells whether the data less the trailer is a multiple of the prime, which needs no division.
inline fn has_residue(message: [Bool]) -> Bool {
  require message.size == 100

  ending = read_64(message[36..])
  trailer = ending & 0xf_ffff
  first_36 = read_64(message[..64]) >> 28
  data = first_36 * ((u64(1) << 44) % prime) + (ending >> 20)
  (data + 2 * prime - trailer) % prime == 0 and trailer < prime
}

// These are `read_number` for a fixed size, in a few vector instructions.
inline fn read_64(bits: [Bool]) -> u64 {
  require bits.size == 64

  masks.bitmask_x64(k => bits[63 - k])
}

inline fn read_32(bits: [Bool]) -> u32 {
  require bits.size == 32

  masks.bitmask_x32(k => bits[31 - k])
}

pub inline fn read_16(bits: [Bool]) -> u16 {
  require bits.size == 16

  masks.bitmask_x16(k => bits[15 - k])
}

// This is `write_number` for a fixed size.
pub inline fn write_64(edit bits: [Bool], number: u64) {
  require bits.size == 64

  bytes = number.le_bytes()
  for k in 0..64 { bits[k] = (bytes[7 - k / 8] & (u8(0x80) >> (k % 8))) != 0 }
}

pub fn read_number(bits: [Bool]) -> u64 {
  require bits.size <= 64

  var number: u64 = 0
  for bit in bits { number = (number <<% 1) | u64(Int(bit)) }
  number
}

pub fn write_number(edit bits: [Bool], number: u64) {
  require number.bit_width() <= bits.size <= 64

  for at in 0..bits.size { bits[at] = ((number >> (bits.size - 1 - at)) & 1) == 1 }
}
