import random

fn bits_of_text(text: Str) -> List<Bool> {
  text.bytes.flat_map(byte => List.filled_by(8, i => ((byte >> (7 - i)) & 1) == 1))
}

fn random_message(edit rng: random.Rng, code: Code) -> List<Bool> {
  var message = List.filled_by(code.bits(), _ => rng.chance(0.5))
  code.seal(edit message)
  message
}

// Works out a trailer a bit or a byte at a time, for data of any length.
fn plain_trailer(code: Code, data: [Bool]) -> u64 {
  match code {
    :hamming => hamming(data)
    :grid => grid(data)
    :crc_16 => crc(data, 16, 0x1021, 0xffff)
    :crc_24 => crc(data, 24, 0x86_4cfb, 0xb7_04ce)
    :fletcher => plain_fletcher(data)
    :residue => plain_residue(data)
  }
}

fn plain_fletcher(data: [Bool]) -> u64 {
  var sum: u64 = 0, sum_of_sums: u64 = 0
  for byte in data.chunks(8) {
    sum += read_number(byte)
    sum_of_sums += sum
  }

  ((sum_of_sums % 255) << 8) | (sum % 255)
}

fn plain_residue(data: [Bool]) -> u64 {
  var remainder: u64 = 0
  for digit in data.chunks(40) {
    remainder = ((remainder << digit.size) | read_number(digit)) % 1_000_003
  }

  remainder
}

test "each code gives the plain trailer, and accepts no other" (seed: u16) {
  code = each(Code.all)
  var rng = random.new(seed)
  density = each(0.0, 0.5, 0.95, 1.0)
  var message = List.filled_by(code.bits(), _ => rng.chance(density))
  expected = plain_trailer(code, message[..data_bits])
  expect code.is_valid(message) == (read_number(message[data_bits..]) == expected)
  data = copy message[..data_bits]
  code.seal(edit message)
  expect message[..data_bits] == data
  expect read_number(message[data_bits..]) == expected and code.is_valid(message)
}

test "the standard codes give their published check values" {
  expect plain_trailer(:crc_16, bits_of_text("123456789")) == 0x29b1
  expect plain_trailer(:crc_24, bits_of_text("123456789")) == 0x21_cf02
  expect plain_trailer(:fletcher, bits_of_text("abcde")) == 0xc8f0
}

test "the residue is that of the whole number" {
  expect Code.residue.trailer([true; 80]) == u64(((i128(1) << 80) - 1) % 1_000_003)
}

test "a trailer that's the residue plus the prime is refused" {
  var message = List.filled(Code.residue.bits(), false)
  write_number(edit message[16..data_bits], 5)
  write_number(edit message[data_bits..], 5 + prime)
  expect not Code.residue.is_valid(message)
}

test "a sealed message is valid, and no single flip of it is" {
  code = each(Code.all)
  var rng = random.new(each(0..4))
  var message = random_message(edit rng, code)
  expect code.is_valid(message)
  for at in 0..message.size {
    message[at] = not message[at]
    expect not code.is_valid(message)
    message[at] = not message[at]
  }
}

test "a linear code's checks accept just what its test does" (seed: u16) {
  code = each(Code.all.filter(code => code.is_linear))
  checks = try code.parity_checks()
  var rng = random.new(seed)
  var message = random_message(edit rng, code)
  for _ in 0..20 {
    expect checks.accepts(message) == code.is_valid(message)
    at = rng.below(message.size)
    message[at] = not message[at]
  }
}
