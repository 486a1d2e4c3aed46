// Defines what flipping a pattern's bits does to a syndrome. Only claims use this.

// `columns` has each rank's effect, from rank 1 upward.
pub spec fn effect(ranks: [Int], columns: [u32]) -> u32 {
  if ranks.size == 0 { return 0 }
  effect(ranks[..ranks.size - 1], columns) ^ (columns.get(ranks[ranks.size - 1] - 1) else 0)
}

// Both have the same columns for the ranks up to `top`.
pub spec fn agree_up_to(a: [u32], b: [u32], top: Int) -> Bool {
  every at in 0..top { a.get(at) == b.get(at) }
}

pub proof fn effect_of_one(rank: Int, columns: [u32]) {
  require 1 <= rank <= columns.size
  claim effect([rank], columns) == columns[rank - 1]
}

pub proof fn effect_of_both(a: [Int], b: [Int], columns: [u32]) {
  claim effect(a + b, columns) == effect(a, columns) ^ effect(b, columns)

  if b.size > 0 {
    rest = b[..b.size - 1]
    effect_of_both(a, rest, columns)
    added = columns.get(b[b.size - 1] - 1) else 0
    xor_laws(effect(a, columns), effect(rest, columns), added)
  }
}

pub proof fn xor_laws(a: u32, b: u32, c: u32) {
  claim (a ^ b) ^ c == a ^ (b ^ c), (a ^ b) ^ c == (a ^ c) ^ b
  claim (a ^ b == c) == (b == a ^ c), (a ^ b == 0) == (a == b)
}
