import ../tests/helpers { count_flips }

const mild = Settings { messages: 300, noise: 0.4, budget: 300, seed: 1, uses_checks: true }

test "with no noise, every message is intact and the dashboard shows each tyre's pressure" {
  tallies = simulate_drive(Settings { ..mild, messages: 20, noise: 0.0 })
  expect tallies.map(tally => tally.intact) == [4, 4, 3, 3, 3, 3]
  expect tallies.sum(tally => tally.sent()) == 20
  for index, tally in tallies {
    expect (Int(try tally.last_pressure) - Wheel.all[index].kilopascals).abs() <= 4
  }
}

test "in mild noise, nearly every damaged message is repaired" {
  tallies = simulate_drive(mild)
  expect tallies.all(tally => tally.sent() == 50 and tally.repaired > 0)
  expect tallies.sum(tally => tally.intact + tally.repaired) >= 290
}

test "in pure noise, a weak code gives wrong messages and a strong one gives up" {
  tallies = simulate_drive(Settings { ..mild, messages: 60, noise: 100.0, budget: 3_000 })
  expect tallies.all(tally => tally.intact == 0 and tally.repaired == 0)
  expect tallies[Int(Wheel.front_left)].wrong == 10
  expect tallies[Int(Wheel.rear_left)] == Tally { gave_up: 10 }
}

test "parity checks don't change what becomes of any wheel's messages" (seed: u8) {
  settings = Settings {
    ..mild,
    messages: 12,
    noise: 0.55,
    budget: 100,
    seed,
    uses_roster: each(false, true),
  }

  expect simulate_drive(settings) == simulate_drive(Settings { ..settings, uses_checks: false })
}

fn plain_roster() -> Roster {
  Roster(Wheel.all.map(wheel => {
    id = (0x7e5_1000 + Int(wheel)).to_radix(2, 32)
    known = List.filled_by(32, position => KnownBit { position, value: id[position] == '1' })
    Sender { bits: wheel.code.bits(), known, tolerance: 6 }
  }))
}

// The whole simulation a bit at a time, with every number drawn from the generator as it's needed.
fn plain_drive(settings: Settings) -> List<Tally> {
  var decoder = Decoder(128), rng = random.new(settings.seed), tallies = List.filled(6, Tally {})
  roster = plain_roster()
  for turn in 0..settings.messages {
    wheel = Wheel.all[turn % 6]
    var sent = List.filled(wheel.code.bits(), false)
    codes.write_number(edit sent[0..32], 0x7e5_1000 + u64(Int(wheel)))
    codes.write_number(edit sent[32..48], u16.wrap(turn / 6))
    codes.write_number(edit sent[48..64], u64(wheel.kilopascals + rng.between(-4, 4)))
    codes.write_number(edit sent[64..72], u64(rng.between(35, 60)))
    codes.write_number(edit sent[72..80], u64(rng.between(88, 92)))
    wheel.code.seal(edit sent)

    noise = settings.noise * wheel.distance
    levels = sent.map(bit => F32(2 * Int(bit) - 1) + noise * F32(rng.normal()))
    var heard = levels.map(level => level > 0.0)
    confidences = levels.map(level => level.abs())
    arrived = copy heard
    budget = settings.budget
    named: Size? = if settings.uses_roster {
      outcome = decoder.decode_roster(edit heard, confidences, budget, roster, (sender, m) => {
        Wheel.all[sender].code.is_valid(m)
      })

      if outcome is :found(repair) { repair.sender } else { none }
    } else {
      outcome = decoder.decode(edit heard, confidences, budget, m => wheel.code.is_valid(m))
      if outcome is :found(_) { turn % 6 } else { none }
    }

    edit tally = tallies[turn % 6]
    match named {
      none => tally.gave_up += 1
      some(sender) if sender != turn % 6 or heard != sent => tally.wrong += 1
      some(_) if heard == arrived => tally.intact += 1
      some(_) => tally.repaired += 1
    }

    if named is some(sender) {
      tallies[sender].last_pressure = codes.read_number(heard[48..64])
    }
  }

  tallies
}

test "a drive goes just as the plain simulation's does" (seed: Int) {
  settings = Settings {
    ..mild,
    messages: 30,
    noise: 0.5,
    budget: 20,
    seed,
    uses_roster: each(false, true),
  }

  expect simulate_drive(settings) == plain_drive(settings)
}

test "tapes of noise don't change a drive" {
  settings = Settings {
    ..mild,
    messages: 200,
    budget: 10,
    seed: each(0, 1, -5),
    uses_roster: each(false, true),
  }

  expect drive_with_tapes(settings, each(1, 2)) == plain_drive(settings)
}

test "a wrong message is counted as wrong, even if it arrived valid" {
  reception = Reception { sender: 0, flips: each(0, 2) }
  expect judge(reception, :front_left, [true, true], [false, false]) == :wrong
}

test "the right bits are counted as wrong if the decoder named another wheel" {
  reception = Reception { sender: 2, flips: each(0, 2) }
  expect judge(reception, :drive_right, [true], [true]) == :wrong
  expect judge(reception, :drive_left, [true], [false]) == :wrong
  expect judge(reception, :drive_left, [true], [true]) is :intact | :repaired
}

// This roster takes anything of the first wheel's length to be from the second.
test "a message counts under the wheel that sent it, and shows on the one that was named" {
  var drive = Drive(Settings { ..mild, noise: 0.0, uses_roster: true }), player = Player(1)
  anyone = Sender { bits: 88, known: [], tolerance: 0 }
  drive.roster = Roster([Sender { ..anyone, bits: 0 }, anyone])
  drive.take_turn(edit player, Tape(0))
  expect drive.tallies[0] == Tally { wrong: 1 }
  expect drive.tallies[1].sent() == 0 and 846 <= (try drive.tallies[1].last_pressure) <= 854
}

// A level crosses 0 when the noise is over 2 standard deviations, which it is 2.275% of the time.
test "the air flips as many bits as Gaussian noise should" {
  sent = List.filled_by(40_000, i => i % 2 == 0)
  var rng = random.new(7), heard = copy sent, confidences = List.filled(sent.size, F32(0))
  normals = List.filled_by(sent.size, _ => F32(rng.normal()))
  transmit(sent, 0.5, normals, edit heard, edit confidences)
  expect (count_flips(sent, heard) - 910).abs() < 120
}
