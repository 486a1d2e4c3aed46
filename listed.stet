// The first patterns, listed when the program is built. Nearly every search ends among these, and
// reading the next one from a list takes no branch that the processor could get wrong.
//
// A message of fewer than `top_sum` bits lacks the higher ranks, so for that the list only holds as
// far as the sum that equals its length.

must not panic

import ./order { first_turn, pattern }
import ./patterns { Patterns }

// Every pattern with a sum up to this is listed, which is about 24,000 of them.
pub const top_sum = 48

// The program holds each sum's patterns in blocks of eight. A block has a byte for each rank, whose
// bit 0 is set if the first pattern has that rank, and so on. Byte 0 is for no rank, and is 0.
pub const block_patterns = 8
const block_size = top_sum + 1

// A search by parity checks takes only the patterns up to this sum from the list.
pub const short_sum = 20
pub const short_count = 371

// A pattern is an earlier one, whose turn is `parent`, with one more rank.
pub data Extension { parent: u16 where it < short_count, rank: u8 where 1 <= it <= short_sum }

// Returns the turn of the first pattern with this sum.
internal fn start_of(sum: Size) -> Size {
  proved require sum <= top_sum + 1
  claim result == first_turn(sum, top_sum) and result < 1 << 16
  claim if sum <= short_sum + 1 { result <= short_count }

  proof if sum <= short_sum { order.first_turn_grows(sum, short_sum + 1, top_sum) }
  listing.starts.turns[sum]
}

// Returns the index of this sum's first block. Its other blocks follow that.
pub inline fn first_block(sum: Size) -> Size {
  require sum <= top_sum
  claim result < 1 << 16 and has_blocks_from(result, sum)

  proof blocks_are_listed(sum)
  listing.blocks.firsts[sum]
}

// Returns 64 bytes, which begin with those of the block.
internal fn block_at(index: Size) -> [u8] {
  proved require is_block(index)
  claim result.size == 64 and result == block_bytes(index)

  listing.blocks.bytes[block_size * index..block_size * index + 64]
}

// The empty pattern, whose turn is 0, extends no other.
pub inline fn extension_at(turn: Size) -> Extension {
  require turn < short_count
  claim if turn > 0 { is_extension(result, turn) }

  listing.short.extensions[turn]
}

pub spec fn is_extension(extension: Extension, turn: Int) -> Bool {
  extension.parent < turn
    and pattern(turn, top_sum) == [Int(extension.rank)] + pattern(extension.parent, top_sum)
}

// These bytes have the patterns from this turn on, as far as the list goes.
pub spec fn holds_patterns(bytes: [u8], turn: Int) -> Bool {
  bytes.size == 64
    and every row in 0..min(block_patterns, first_turn(top_sum + 1, top_sum) - turn) {
      every rank in 0..=top_sum {
        has_bit(bytes[rank], row) == pattern(turn + row, top_sum).has(rank)
      }
    }
}

pub spec fn is_block(index: Int) -> Bool {
  opaque

  window(listing.blocks.bytes, index).size == 64
}

pub spec fn block_bytes(index: Int) -> [u8] {
  opaque

  window(listing.blocks.bytes, index)
}

pub spec fn has_blocks_from(first: Int, sum: Int) -> Bool {
  every block in first..first + blocks_of(sum) {
    is_block(block)
      and holds_patterns(
        block_bytes(block),
        first_turn(sum, top_sum) + block_patterns * (block - first),
      )
  }
}

pub spec fn blocks_of(sum: Int) -> Int {
  (first_turn(sum + 1, top_sum) - first_turn(sum, top_sum) + block_patterns - 1) / block_patterns
}

proof fn blocks_are_listed(sum: Size) {
  require sum <= top_sum
  claim has_blocks_from(listing.blocks.firsts[sum], sum)

  first = Int(listing.blocks.firsts[sum])
  prove every block in first..first + blocks_of(sum) {
    is_block(block)
      and holds_patterns(
        block_bytes(block),
        first_turn(sum, top_sum) + block_patterns * (block - first),
      )
  } by {
    holds_block(listing.blocks, sum, block)
  }
}

proof fn holds_block(blocks: Blocks, sum: Size, block: Int) {
  require sum <= top_sum, blocks.firsts[sum] <= block < blocks.firsts[sum] + blocks_of(sum)

  spec nth = block - blocks.firsts[sum]
  claim holds_patterns(window(blocks.bytes, block), first_turn(sum, top_sum) + block_patterns * nth)
}

spec fn window(bytes: [u8], index: Int) -> [u8] {
  start = block_size * index
  if 0 <= start <= bytes.size - 64 { bytes[start..start + 64] } else { [] }
}

// A proof knows a large constant by its type's claims. These go over all of `Size`, since with a
// range Stet would try to work out the order's definition, which is far too slow.
type Starts { turns: [u16; top_sum + 2] }
  claim @turns[short_sum + 1] == short_count
  claim every sum: Size {
    if sum <= top_sum + 1 { @turns[sum] == first_turn(sum, top_sum) }
  }

type Blocks { firsts: [u16; top_sum + 1], bytes: List<u8> }
  claim every sum: Size {
    if sum <= top_sum {
      every nth in 0..blocks_of(sum) {
        holds_patterns(
          window(@bytes, @firsts[sum] + nth),
          first_turn(sum, top_sum) + block_patterns * nth,
        )
      }
    }
  }

type Short { extensions: [Extension; short_count] }
  claim every turn: Size {
    if 0 < turn < short_count { is_extension(@extensions[turn], turn) }
  }

data Listing { starts: Starts, blocks: Blocks, short: Short }

// These functions are inline so that their guards are only the build's, and aren't reported to
// those who import the package.
const listing: Listing = make_listing()

inline fn make_listing() -> Listing {
  var all = List<List<Int>>()
  starts = list_patterns(edit all)
  Listing { blocks: list_blocks(all, starts), short: list_extensions(all), starts }
}

spec fn is_in_order(all: [List<Int>]) -> Bool {
  every turn in 0..all.size { all[turn] == pattern(turn, top_sum) }
}

inline fn list_patterns(edit all: List<List<Int>>) -> Starts {
  proved require all.is_empty()
  claim is_in_order(all) and all.size == first_turn(top_sum + 1, top_sum)

  var cursor = Patterns(top_sum), turns = [u16(0); top_sum + 2]
  cursor.restart(top_sum)
  for sum in 0..top_sum + 1 {
    invariant cursor.top_rank == top_sum
      and is_in_order(all)
      and all.size == first_turn(sum, top_sum)
    invariant every done in 0..sum + 1 { turns[done] == first_turn(done, top_sum) }

    cursor.start_sum(sum)
    while cursor.sum == sum {
      invariant cursor.top_rank == top_sum and is_in_order(all) and all.size == cursor.turn()
      invariant if cursor.sum != sum { all.size == first_turn(sum + 1, top_sum) }

      proof patterns.is_on_its_turn(cursor)
      proof is_not_last(cursor)
      all.push(copy cursor.ranks())
      cursor.advance()
      proof patterns.is_on_its_turn(cursor)
    }

    turns[sum + 1] = u16(all.size)
  }

  if turns[short_sum + 1] != short_count {
    panic("short_count counts the patterns up to short_sum")
  }

  Starts { turns }
}

proof fn is_not_last(cursor: Patterns) {
  require cursor.top_rank == top_sum, cursor.sum <= top_sum
  claim not cursor.is_last()

  patterns.has_few_parts(cursor.ranks(), top_sum)
}

inline fn list_extensions(all: [List<Int>]) -> Short {
  proved require is_in_order(all)

  var extensions = [Extension { parent: 0, rank: 1 }; short_count]
  for turn in 1..short_count {
    invariant every done in 1..turn { is_extension(extensions[done], done) }

    ranks = all[turn]
    parent = all[..turn].find(ranks[1..]) else panic("a pattern with a lower sum comes earlier")
    extensions[turn] = Extension { parent: u16(parent), rank: u8(ranks[0]) }
  }

  Short { extensions }
}

inline fn list_blocks(all: [List<Int>], starts: Starts) -> Blocks {
  proved require is_in_order(all) and all.size == first_turn(top_sum + 1, top_sum)

  // `turns` has the turn of each block's first pattern.
  var firsts = [u16(0); top_sum + 1], turns = List<Size>()
  for sum in 0..top_sum + 1 {
    invariant every done in 0..sum { are_turns_of(turns, firsts[done], done, blocks_of(done)) }

    firsts[sum] = u16(turns.size)
    start = Int(starts.turns[sum])
    count = (starts.turns[sum + 1] - start + block_patterns - 1) / block_patterns
    turns.append(List.filled_by(count, nth => start + block_patterns * nth))
  }

  var bytes = List.filled(block_size * (turns.size - 1) + 64, u8(0))
  for block, turn in turns {
    invariant bytes.size == block_size * (turns.size - 1) + 64
    invariant every done in 0..block { holds_patterns(window(bytes, done), turns[done]) }

    written = write_block(all, turn)
    spec before = bytes
    bytes[block_size * block..block_size * block + block_size].copy_from(written)
    prove every done in 0..block { holds_patterns(window(bytes, done), turns[done]) } by {
      prove every rank in 0..=top_sum { window(bytes, done)[rank] == window(before, done)[rank] }
    }

    prove every rank in 0..=top_sum { window(bytes, block)[rank] == written[rank] }
  }

  Blocks { firsts, bytes }
}

spec fn are_turns_of(turns: [Size], first: Int, sum: Int, count: Int) -> Bool {
  every nth in 0..count {
    turns.get(first + nth) is some(turn) and turn == first_turn(sum, top_sum) + block_patterns * nth
  }
}

// A sum's last block runs on into the next sum, whose patterns aren't read from there.
inline fn write_block(all: [List<Int>], turn: Size) -> [u8; block_size] {
  claim every row in 0..min(block_patterns, all.size - turn) {
    every rank in 0..=top_sum { has_bit(result[rank], row) == all[turn + row].has(rank) }
  }

  var bytes = [u8(0); block_size]
  for row in 0..min(block_patterns, all.size - turn) {
    invariant every k in 0..block_patterns {
      every rank in 0..=top_sum {
        has_bit(bytes[rank], k) == (k < row and all[turn + k].has(rank))
      }
    }

    spec before = bytes
    for done, rank in all[turn + row] {
      invariant every k in 0..block_patterns {
        every at in 0..=top_sum {
          has_bit(bytes[at], k)
            == (has_bit(before[at], k) or k == row and all[turn + row][..done].has(at))
        }
      }

      bytes[rank] = with_bit(bytes[rank], row)
    }
  }

  bytes
}

fn with_bit(byte: u8, at: Int) -> u8 {
  require 0 <= at < 8
  claim every k in 0..8 { has_bit(result, k) == (has_bit(byte, k) or k == at) }

  byte | (u8(1) << at)
}
