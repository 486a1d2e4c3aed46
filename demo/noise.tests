fn recorded(seed: Int, stretches: Size) -> Tape {
  var tape = Tape(stretches), start = random.new(seed)
  tape.record(edit start)
  tape
}

test "a jump lands where a stretch's draws would" {
  var rng = random.new(each(0, 1, -7))
  jumped = jump(rng)
  for _ in 0..stretch_size { _ = rng.next() }
  expect is_same(rng, jumped)
}

// The tape may be another generator's, and the gaps may be long enough for it to lose its place.
test "a player gives the generator's own numbers, whatever is drawn in between" (seed: u8) {
  tape = recorded(each(Int(seed), 256), 2)
  longest_gap = each(3, 40)
  var player = Player(seed), plain = random.new(seed), choices = random.new(Int(seed) + 1)
  _ = player.load(tape)
  for _ in 0..130 {
    for _ in 0..choices.between(0, longest_gap) { expect player.rng.next() == plain.next() }

    var out = List.filled(choices.below(130), F32(0))
    player.fill(tape, edit out)
    expect out == List.filled_by(out.size, _ => F32(plain.normal()))
  }
}

test "nearly all of the numbers come from the tape, from one stretch to the next" {
  var tape = recorded(1, 3), player = Player(1), out = [F32(0); 100], played = 0
  for edit stretch in tape.stretches { stretch.normals.fill(99.0) }
  expect player.load(tape)
  for _ in 0..115 {
    for _ in 0..3 { _ = player.rng.next() }
    player.fill(tape, edit out)
    played += out.count(normal => normal == 99.0)
  }

  expect played > 10_000 and not player.is_past(tape)
}

test "another generator's tape is refused" {
  var player = Player(1)
  expect not player.load(recorded(2, 1)) and not player.load(Tape(0))
}
