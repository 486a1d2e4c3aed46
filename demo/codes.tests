import random

fn bits_of_text(text: Str) -> List<Bool> {
  text.bytes.flat_map(byte => List.filled_by(8, i => ((byte >> (7 - i)) & 1) == 1))
}

fn random_message(edit rng: random.Rng, code: Code) -> List<Bool> {
  var message = List.filled_by(code.bits(), _ => rng.chance(0.5))
  code.seal(edit message)
  message
}

test "the standard codes give their published check values" {
  expect Code.crc_16.trailer(bits_of_text("123456789")) == 0x29b1
  expect Code.crc_24.trailer(bits_of_text("123456789")) == 0x21_cf02
  expect Code.fletcher.trailer(bits_of_text("abcde")) == 0xc8f0
}

test "the residue is that of the whole number" {
  expect Code.residue.trailer([true; 80]) == u64(((i128(1) << 80) - 1) % 1_000_003)
}

test "a sealed message is valid, and no single flip of it is" {
  code = each(Code.all)
  var rng = random.new(each(0..4))
  var message = random_message(edit rng, code)
  expect code.is_valid(message)
  for at in 0..message.size {
    message[at] = not message[at]
    expect not code.is_valid(message)
    message[at] = not message[at]
  }
}

test "a linear code's checks accept just what its test does" (seed: u16) {
  code = each(Code.all.filter(code => code.is_linear))
  checks = try code.parity_checks()
  var rng = random.new(seed)
  var message = random_message(edit rng, code)
  for _ in 0..20 {
    expect checks.accepts(message) == code.is_valid(message)
    at = rng.below(message.size)
    message[at] = not message[at]
  }
}
