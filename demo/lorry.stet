// Simulates a lorry's tyre sensors, the noisy air around them, and one receiver that hears them
// all.

import noiseguess { Decoder, KnownBit, ParityChecks, Roster, Sender }
import parallel
import random { Rng }
import ./codes { Code }
import ./noise { Player, Tape }

// `distance` scales the noise, since the receiver is in the cab. One of the tyres is going flat.
pub table Wheel | title: Str    | code: Code | distance: F32 | kilopascals: Int {
  front_left    | "front left"  | :hamming   | 0.9           | 850
  front_right   | "front right" | :grid      | 0.9           | 850
  drive_left    | "drive left"  | :crc_16    | 1.0           | 760
  drive_right   | "drive right" | :fletcher  | 1.0           | 760
  rear_left     | "rear left"   | :crc_24    | 1.1           | 900
  rear_right    | "rear right"  | :residue   | 1.1           | 540
}

inline fn Wheel.id(self) -> u64 { 0x7e5_1000 + u64(Int(self)) }

// The noise's standard deviation, where a bit is sent as +1 or -1. At 100, no signal is left.
pub type Noise = F32 where 0.0 <= it <= 100.0

pub data Settings {
  messages: Size,
  noise: Noise,
  budget: Size,
  seed: Int,
  uses_checks: Bool,
  uses_roster: Bool = false,  // With a roster, the receiver isn't told which wheel is sending.
}

// What became of one wheel's messages. Each is counted as exactly one of the first four.
pub data Tally {
  intact: Size = 0,
  repaired: Size = 0,
  wrong: Size = 0,
  gave_up: Size = 0,
  last_pressure: u64? = none,  // This is what the dashboard shows, so it could be a wrong one.
}

// A message that the decoder found. `sender` is the place in `Wheel.all` of the wheel that the
// receiver takes it to be from.
data Reception { sender: Size, flips: Size }

type Verdict = intact | repaired | wrong | gave_up

// Returns a tally for each wheel, in the order of `Wheel.all`. The wheels take turns to send.
pub fn simulate_drive(settings: Settings) -> List<Tally> {
  claim if succeeds {
    result.size == Wheel.all.size and total_sent(result) == settings.messages
  }

  if settings.messages >= long_drive { return drive_with_tapes(settings, tape_stretches) }

  var drive = Drive(settings), player = Player(settings.seed)
  blank = Tape(0)
  for turn in 0..settings.messages {
    invariant drive.turn == turn

    drive.take_turn(edit player, blank)
  }

  drive.tallies
}

// A shorter drive is over before other cores could help.
const long_drive = 5_000

// That's about 500 messages. A longer tape takes more memory, and isn't any quicker.
const tape_stretches = 12

// The receiver hears the noise from one tape while other cores record the next.
fn drive_with_tapes(settings: Settings, stretches: Size) -> List<Tally> {
  claim if succeeds {
    result.size == Wheel.all.size and total_sent(result) == settings.messages
  }

  var drive = Drive(settings), player = Player(settings.seed), start = copy player.rng
  var playing = Tape(stretches), recording = Tape(stretches)
  while drive.turn < settings.messages {
    decreases settings.messages - drive.turn

    // The first tape is blank. Any other that the player isn't on is recorded again too.
    if not player.load(playing) {
      start = copy player.rng
      playing.record(edit start)
      _ = player.load(playing)
    }

    _ = parallel.both_complete(
      () => drive.hear(edit player, playing),
      () => recording.record(edit start),
    )

    swap(edit playing, edit recording)
  }

  drive.tallies
}

const max_bits = 104

// The receiver's state, and room for one message.
type Drive {
  settings: Settings,
  checks: List<ParityChecks?>,
  roster: Roster?,
  decoder: Decoder,
  tallies: List<Tally>,
  turn: Size = 0,
  sent: [Bool; max_bits] = [false; max_bits],
  heard: [Bool; max_bits] = [false; max_bits],
  normals: [F32; max_bits] = [0.0; max_bits],
  confidences: [F32; max_bits] = [0.0; max_bits],
}
  // Each message that has been sent is counted once.
  claim @tallies.size == Wheel.all.size and total_sent(@tallies) == @turn

spec fn total_sent(tallies: [Tally]) -> Int {
  tallies.sum(tally => tally.intact + tally.repaired + tally.wrong + tally.gave_up)
}

fn Drive.new(settings: Settings) -> Drive {
  claim result.turn == 0 and result.settings.messages == settings.messages

  checks =
    Wheel.all.map(wheel => if settings.uses_checks { wheel.code.parity_checks() } else { none })
  roster: Roster? = if settings.uses_roster { roster_of_wheels(checks) } else { none }
  tallies = List.filled(Wheel.all.size, Tally {})
  Drive { settings, checks, roster, decoder: Decoder(max_bits), tallies }
}

// Lists the wheels in order, each with its id known. `checks` has an item for each.
fn roster_of_wheels(checks: [ParityChecks?]) -> Roster {
  senders = Wheel.all.map(wheel => {
    var id = [false; 32]
    codes.write_number(edit id, wheel.id())
    known = List.filled_by(id.size, position => KnownBit { position, value: id[position] })
    Sender { bits: wheel.code.bits(), known, tolerance: 6, checks: checks[Int(wheel)] }
  })

  Roster(senders) catch e { panic("the wheels make a good roster, but {e}") }
}

// Takes turns until the tape or the drive ends.
fn Drive.hear(edit self, edit player: Player, tape: Tape) {
  claim if succeeds and old @turn < @settings.messages { old @turn < @turn <= @settings.messages }

  for turn in @turn..@settings.messages {
    invariant @turn == turn or old @turn > @settings.messages

    @take_turn(edit player, tape)
    if player.is_past(tape) { return }
  }
}

// Sends the next wheel's message, decodes it and counts what became of it.
simd fn Drive.take_turn(edit self, edit player: Player, tape: Tape) {
  spec index = old @turn % Wheel.all.size
  spec length = Wheel.all[index].code.bits()
  spec before = (old @tallies)[index]
  claim if succeeds { @turn == old @turn + 1 }
  claim every other in 0..@tallies.size {
    other == index or is_untouched((old @tallies)[other], @tallies[other], has_named(other))
  }

  claim if succeeds {
    is_as_sent = @heard[..length] == @sent[..length] and not has_named_another(index)
    is_counted(before, @tallies[index], has_given_up(), is_as_sent)
  }

  wheel = Wheel.all[@turn % Wheel.all.size]
  @send(wheel, edit player, tape)
  reception = @receive(wheel)
  @count(wheel, reception)
}

// Writes the wheel's reading in `sent`, and what arrives of it in `heard` and `confidences`.
inline fn Drive.send(edit self, wheel: Wheel, edit player: Player, tape: Tape) {
  bits = wheel.code.bits()
  write_reading(edit @sent[..bits], wheel, @turn / Wheel.all.size, edit player.rng)
  player.fill(tape, edit @normals[..bits])
  transmit(@sent, @settings.noise * wheel.distance, @normals, edit @heard, edit @confidences)
}

// Repairs `heard`, or returns none if the decoder gives up. With a roster, the decoder only learns
// the message's length from `wheel`.
inline fn Drive.receive(edit self, wheel: Wheel) -> Reception? {
  (code, budget) = (wheel.code, @settings.budget)
  edit heard = @heard[..code.bits()]
  confidences = @confidences[..code.bits()]
  if @roster is some(roster) {
    named = @decoder.decode_roster(edit heard, confidences, budget, roster, (sender, guess) => {
      @checks[sender] is not none or Wheel.all[sender].code.is_valid(guess)
    })

    :found(repair) = named else return none
    return Reception { sender: repair.sender, flips: repair.flips }
  }

  outcome = if @checks[Int(wheel)] is some(checks) {
    @decoder.decode_linear(edit heard, confidences, budget, checks)
  } else {
    @decoder.decode(edit heard, confidences, budget, guess => code.is_valid(guess))
  }

  :found(repair) = outcome else return none
  Reception { sender: Int(wheel), flips: repair.flips }
}

// Ends the turn. A message counts under the wheel that sent it, and its pressure shows on the one
// that it was taken to be from.
inline fn Drive.count(edit self, wheel: Wheel, reception: Reception?) {
  bits = wheel.code.bits()
  heard = @heard[..bits]
  @tallies[Int(wheel)].record(judge(reception, wheel, @sent[..bits], heard))
  if reception is some(found) { @tallies[found.sender].last_pressure = pressure_in(heard) }
  @turn += 1
}

spec fn has_given_up() -> Bool {
  Decoder.decode returned :gave_up(_)
    or Decoder.decode_linear returned :gave_up(_)
    or Decoder.decode_roster returned :gave_up(_)
}

spec fn has_named(index: Int) -> Bool {
  any Decoder.decode_roster returned outcome {
    outcome is :found(repair) and repair.sender == index
  }
}

spec fn has_named_another(index: Int) -> Bool {
  any Decoder.decode_roster returned outcome {
    outcome is :found(repair) and repair.sender != index
  }
}

// A wheel that didn't send keeps its counts, and its pressure too unless the decoder named it.
spec fn is_untouched(before: Tally, after: Tally, is_named: Bool) -> Bool {
  after == if is_named { Tally { ..before, last_pressure: after.last_pressure } } else { before }
}

// One count has gone up by one. If the decoder found a message, that's a success if the receiver
// has the right wheel and just the bits that were sent, and `wrong` if it doesn't.
spec fn is_counted(before: Tally, after: Tally, gave_up: Bool, is_as_sent: Bool) -> Bool {
  successes = after.intact + after.repaired - before.intact - before.repaired
  added = (successes, after.wrong - before.wrong, after.gave_up - before.gave_up)
  added == if gave_up { (0, 0, 1) } else if is_as_sent { (1, 0, 0) } else { (0, 1, 0) }
}

// The data is the sensor's id in 32 bits, a count in 16, the pressure in 16, and then a byte each
// for the temperature and the battery.
inline fn write_reading(edit message: [Bool], wheel: Wheel, sequence: Size, edit rng: Rng) {
  kilopascals = u16(wheel.kilopascals + rng.between(-4, 4))
  celsius = u8(rng.between(35, 60))
  battery_percent = u8(rng.between(88, 92))

  // The 80 bits are written as the last 64, and then the first 64.
  first = (wheel.id() << 32) | (u64(u16.wrap(sequence)) << 16) | u64(kilopascals)
  last = (first <<% 16) | (u64(celsius) << 8) | u64(battery_percent)
  codes.write_64(edit message[16..80], last)
  codes.write_64(edit message[..64], first)
  wheel.code.seal(edit message)
}

inline fn pressure_in(message: [Bool]) -> u64 { u64(codes.read_16(message[48..64])) }

// Adds Gaussian noise to each bit's level. The receiver takes the level's sign as the bit, and its
// distance from 0 as the confidence.
inline fn transmit(
  sent: [Bool],
  deviation: F32,
  normals: [F32],
  edit heard: [Bool],
  edit confidences: [F32],
) {
  require normals.size == sent.size, heard.size == sent.size, confidences.size == sent.size

  for at, bit in sent {
    level = (if bit { F32(1) } else { F32(-1) }) + deviation * normals[at]
    heard[at] = level > 0.0
    confidences[at] = level.abs()
  }
}

// Only a simulation can tell that a valid message is wrong, since it knows what was sent.
fn judge(reception: Reception?, wheel: Wheel, sent: [Bool], decoded: [Bool]) -> Verdict {
  claim (result is :gave_up) == (reception is none)
  claim (result is :intact | :repaired)
    == (reception is some(found) and found.sender == Int(wheel) and decoded == sent)

  found = reception else return :gave_up
  if found.sender != Int(wheel) or decoded != sent { return :wrong }
  if found.flips == 0 { :intact } else { :repaired }
}

fn Tally.record(edit self, verdict: Verdict) {
  claim @intact == old @intact + Int(verdict is :intact)
  claim @repaired == old @repaired + Int(verdict is :repaired)
  claim @wrong == old @wrong + Int(verdict is :wrong)
  claim @gave_up == old @gave_up + Int(verdict is :gave_up)

  match verdict {
    :intact => @intact += 1
    :repaired => @repaired += 1
    :wrong => @wrong += 1
    :gave_up => @gave_up += 1
  }
}

pub fn Tally.sent(self) -> Int { @intact + @repaired + @wrong + @gave_up }
