// Why XOR can stand in for counting a check's bits.

part of parity

// The checks from this index on haven't been added, so their bits of the syndrome are still 0.
spec fn has_room_from(banks: [Bank], index: Int, message: [Bool]) -> Bool {
  every at, bank in banks {
    if index >= 0 and at >= index / 32 {
      bank.failed(message) >> (if at == index / 32 { index % 32 } else { 0 }) == 0
    }
  }
}

// A check's own bit is above all that were in use, so nothing that's mixed in can cancel it.
proof fn fresh_bit(before: u32, mix: u32, bit: Int) {
  require 0 <= bit < 32, before >> bit == 0, mix == 0 or (mix <= 0xffff and bit >= 16)
  claim before ^ mix ^ (u32(1) <<% bit) != 0
  claim if bit < 31 {
    (before ^ mix ^ (u32(1) <<% bit)) >> (bit + 1) == 0 and before >> (bit + 1) == 0
  }
}

spec fn mask_if_odd(count: Int, mask: u32) -> u32 {
  if count % 2 == 1 { mask } else { 0 }
}

proof fn no_columns(bits: [Bool], columns: [u32], count: Int) {
  require every column in columns { column == 0 }
  claim xor_where(bits, columns, count) == 0
}

proof fn column_changed(bits: [Bool], columns: [u32], at: Int, mask: u32, count: Int) {
  require 0 <= at < columns.size, 0 <= count <= columns.size, bits.size == columns.size
  claim xor_where(bits, columns.with_item_at(at, columns[at] ^ mask), count)
    == xor_where(bits, columns, count) ^ (if at < count and bits[at] { mask } else { 0 })

  if count > 0 {
    column_changed(bits, columns, at, mask, count - 1)
    unfold xor_where(bits, columns.with_item_at(at, columns[at] ^ mask), count)
    unfold xor_where(bits, columns, count)
    xor_commutes(xor_where(bits, columns, count - 1), mask, columns[count - 1])
    cases bits[count - 1], at == count - 1, at < count and bits[at]
  }
}

proof fn bit_changed(bits: [Bool], columns: [u32], at: Int, count: Int) {
  require 0 <= at < columns.size, 0 <= count <= columns.size, bits.size == columns.size

  spec changed = bits.with_item_at(at, not bits[at])
  claim xor_where(changed, columns, count)
    == xor_where(bits, columns, count) ^ (if at < count { columns[at] } else { 0 })

  if count > 0 {
    bit_changed(bits, columns, at, count - 1)
    unfold xor_where(bits, columns, count)
    xor_commutes(xor_where(bits, columns, count - 1), columns[at], columns[count - 1])
    cases bits[count - 1], at == count - 1, at < count
  }
}

pub proof fn flip_adds_column(checks: ParityChecks, message: [Bool], at: Int) {
  require 0 <= at < message.size, message.size == checks.bits
  claim first_failed(checks, message.with_item_at(at, not message[at]))
    == first_failed(checks, message) ^ first_columns(checks)[at]

  columns = checks.first.columns
  bit_changed(message, columns, at, message.size)
}

proof fn xor_of_slice(bits: [Bool], columns: [u32], from: Int, to: Int, count: Int) {
  require 0 <= from <= to <= bits.size, bits.size == columns.size, 0 <= count <= to - from
  claim xor_where(bits[from..to], columns[from..to], count)
    == xor_where(bits, columns, from + count) ^ xor_where(bits, columns, from)

  if count > 0 {
    xor_of_slice(bits, columns, from, to, count - 1)
    added = if bits[from + count - 1] { columns[from + count - 1] } else { 0 }
    prove xor_where(bits[from..to], columns[from..to], count)
      == xor_where(bits[from..to], columns[from..to], count - 1) ^ added
  }
}

spec fn xor_all(words: [u32], count: Int) -> u32 {
  if count <= 0 or count > words.size { 0 } else { xor_all(words, count - 1) ^ words[count - 1] }
}

proof fn lanes_added(
  before: [u32],
  after: [u32],
  bits: [Bool],
  columns: [u32],
  first: Int,
  count: Int,
) {
  require before.size == 16, after.size == 16, bits.size == 16, columns.size == 16
  require 0 <= count <= 16, 0 <= first
  require every k in 0..16 {
    after[k] == before[k] ^ (if bits[k] and k >= first { columns[k] } else { 0 })
  }

  claim xor_all(after, count)
    == xor_all(before, count)
      ^ xor_where(bits, columns, count)
      ^ xor_where(bits, columns, min(first, count))

  if count > 0 {
    k = count - 1
    lanes_added(before, after, bits, columns, first, k)
    added = if bits[k] { columns[k] } else { 0 }
    ignored = if k < first { added } else { 0 }
    xor_cancels(before[k], added)
    prove xor_where(bits, columns, count) == xor_where(bits, columns, k) ^ added
    prove xor_where(bits, columns, min(first, count))
      == xor_where(bits, columns, min(first, k)) ^ ignored

    xor_regroups(
      xor_all(before, k),
      xor_where(bits, columns, k),
      xor_where(bits, columns, min(first, k)),
      before[k],
      added,
      ignored,
    )
  }
}

proof fn xor_commutes(a: u32, b: u32, c: u32) {
  claim (a ^ b) ^ c == (a ^ c) ^ b, a ^ (c ^ b) == (a ^ c) ^ b
}

proof fn xor_cancels(a: u32, b: u32) { claim (a ^ b) ^ b == a, (a ^ b) ^ 0 == a ^ b, a ^ 0 == a }

proof fn xor_regroups(a: u32, b: u32, c: u32, x: u32, y: u32, z: u32) {
  claim (a ^ b ^ c) ^ (x ^ y ^ z) == (a ^ x) ^ (b ^ y) ^ (c ^ z)
}
