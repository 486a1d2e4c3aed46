// Draws a generator's normal numbers ahead of time on other cores, without changing any of them.
//
// Those numbers take most of a drive's time, and each depends on where the last left the generator.
// But a run of them that starts anywhere in the generator's stream soon falls into step with a run
// that started earlier. So each core jumps ahead, and records a stretch of normal numbers along
// with the generator's state before each block of them.
//
// A block is only played back if the real generator is in just that state. So a tape that was out
// of step could make a drive slower, but couldn't change it.

import random { Rng }

// A smaller block would take more memory for states. With a larger one, more numbers would have to
// be drawn live, around each use of the generator for something else.
const block_size = 8
const stretch_blocks = 512

// A stretch starts this many draws after the one before. A normal number takes at least one draw,
// so each stretch runs a little way into the next.
const stretch_size = block_size * stretch_blocks

// `states[b]` is the generator before block `b`, and the last one is where the stretch ended.
type Stretch { states: List<Rng>, normals: List<F32> }

pub type Tape { stretches: List<Stretch> }

// Makes room for this many stretches. A tape with none has nothing to play.
pub fn Tape.new(stretches: Size) -> Tape {
  Tape {
    stretches: List.filled_by(stretches, _ => Stretch {
      states: List.filled(stretch_blocks + 1, random.new(0)),
      normals: List.filled(stretch_size, F32(0)),
    }),
  }
}

// Records from `start` on, and leaves that where the next tape should start.
pub fn Tape.record(edit self, edit start: Rng) {
  for edit stretch in @stretches {
    stretch.states[0] = start
    start = jump(start)
  }

  @stretches.parallel_each(
    (_, edit stretch) => record_stretch(edit stretch.states, edit stretch.normals)
  )
}

simd fn record_stretch(edit states: [Rng], edit normals: [F32]) {
  require states.size == stretch_blocks + 1, normals.size == stretch_size

  var rng = copy states[0]
  for block in 0..stretch_blocks {
    for k in 0..block_size { normals[block * block_size + k] = F32(rng.normal()) }
    states[block + 1] = rng
  }
}

// The real generator, and the next block on a tape that it should reach. When `is_placed` is false,
// that's only where to start looking.
pub type Player { pub rng: Rng, stretch: Size = 0, block: Size = 0, is_placed: Bool = false }

pub fn Player.new(seed: Int) -> Player { Player { rng: random.new(seed) } }

// Goes to a new tape, and returns false if the generator's next numbers aren't on it.
pub fn Player.load(edit self, tape: Tape) -> Bool {
  @stretch = 0
  @block = 0
  @find_place(tape)
  not @is_past(tape)
}

pub fn Player.is_past(self, tape: Tape) -> Bool { @stretch >= tape.stretches.size }

// Does the same as `for edit normal in out { normal = F32(@rng.normal()) }`.
pub inline fn Player.fill(edit self, tape: Tape, edit out: [F32]) {
  if not @is_placed and not @is_past(tape) { @find_place(tape) }
  played = if @is_placed { @play(tape.stretches[@stretch], edit out) } else { 0 }
  for edit normal in out[played..] { normal = F32(@rng.normal()) }
}

// Draws numbers live until the generator is at the start of a block, and then copies as many whole
// blocks as it can. Returns how much of `out` that filled.
inline fn Player.play(edit self, stretch: Stretch, edit out: [F32]) -> Size {
  tries = min(out.size, 3 * block_size)
  for drawn in 0..tries {
    // Other draws since the last call may have gone past the start of the expected block.
    if is_same(@rng, stretch.states[@block + 1]) { @block += 1 }
    if is_same(@rng, stretch.states[@block]) {
      blocks = min((out.size - drawn) / block_size, stretch_blocks - @block)
      for block in 0..blocks {
        normals = stretch.normals.chunk(@block + block, block_size)
        out[drawn..].chunk(block, block_size).copy_from(normals)
      }

      @rng = stretch.states[@block + blocks]
      @block += blocks + 1
      @is_placed = @block < stretch_blocks
      stretch.prefetch(@block + prefetch_distance)
      return drawn + blocks * block_size
    }

    out[drawn] = F32(@rng.normal())
  }

  @is_placed = false
  tries
}

// In blocks. That's about two messages.
const prefetch_distance = 25

// Asks for a message's worth of the stretch, which is slow to arrive since another core wrote it.
inline fn Stretch.prefetch(self, block: Size) {
  for k in 0..7 { @normals.prefetch(block * block_size + 16 * k) }
  for k in 0..7 { @states.prefetch(block + 2 * k) }
}

// Looks onward for a block that the generator will reach within its next few normal numbers. If
// there's none, the player is past the tape.
fn Player.find_place(edit self, tape: Tape) {
  var scout = copy @rng, ahead = [copy @rng; block_size]
  for k in 1..block_size {
    _ = scout.normal()
    ahead[k] = scout
  }

  for index in @stretch..tape.stretches.size {
    for block in @block..stretch_blocks {
      if ahead.any(rng => is_same(rng, tape.stretches[index].states[block])) {
        (@stretch, @block, @is_placed) = (index, block, true)
        return
      }
    }

    @block = 0
  }

  (@stretch, @is_placed) = (tape.stretches.size, false)
}

inline fn is_same(a: Rng, b: Rng) -> Bool { a.stand_in() == b.stand_in() }

// A draw only shifts and XORs the state, so many of them can be worked out one bit of it at a time.
// This is what a stretch's worth of draws makes of each of the 256 states that have one bit set.
const jumps: List<[u64; 4]> = List.filled_by(256, bit => {
  var words = [u64(0); 4]
  words[bit / 64] = u64(1) << (bit % 64)
  var rng = from_words(words)
  for _ in 0..stretch_size { _ = rng.next() }
  to_words(rng)
})

// Returns the generator as it will be after `stretch_size` draws.
simd fn jump(rng: Rng) -> Rng {
  var after = [u64(0); 4]
  for index, word in to_words(rng) {
    for bit in 0..64 {
      row = jumps[64 * index + bit]
      for k in 0..4 {
        after[k] ^= if ((word >> bit) & 1) == 1 { row[k] } else { 0 }
      }
    }
  }

  from_words(after)
}

fn to_words(rng: Rng) -> [u64; 4] {
  (a, b, c, d) = rng.stand_in()
  [a, b, c, d]
}

fn from_words(words: [u64; 4]) -> Rng {
  Rng.from_stand_in((words[0], words[1], words[2], words[3]))
    else panic("only a state of all zeros is refused, and draws never lead to that")
}
