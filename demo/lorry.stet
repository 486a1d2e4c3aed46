// Simulates a lorry's tyre sensors, the noisy air around them, and one receiver that hears them
// all.

import noiseguess { Decoder, Outcome, ParityChecks }
import random { Rng }
import ./codes { Code }

// `distance` scales the noise, since the receiver is in the cab. One of the tyres is going flat.
pub table Wheel | title: Str    | code: Code | distance: F32 | kilopascals: Int {
  front_left    | "front left"  | :hamming   | 0.9           | 850
  front_right   | "front right" | :grid      | 0.9           | 850
  drive_left    | "drive left"  | :crc_16    | 1.0           | 760
  drive_right   | "drive right" | :fletcher  | 1.0           | 760
  rear_left     | "rear left"   | :crc_24    | 1.1           | 900
  rear_right    | "rear right"  | :residue   | 1.1           | 540
}

// The noise's standard deviation, where a bit is sent as +1 or -1. At 100, no signal is left.
pub type Noise = F32 where 0.0 <= it <= 100.0

pub data Settings { messages: Size, noise: Noise, budget: Size, seed: Int, uses_checks: Bool }

// What became of one wheel's messages. Each is counted as exactly one of the first four.
pub data Tally {
  intact: Size = 0,
  repaired: Size = 0,
  wrong: Size = 0,
  gave_up: Size = 0,
  last_pressure: u64? = none,  // This is what the dashboard shows, so it could be a wrong one.
}

type Verdict = intact | repaired | wrong | gave_up

// Returns a tally for each wheel, in the order of `Wheel.all`. The wheels take turns to send.
pub fn simulate_drive(settings: Settings) -> List<Tally> {
  var drive = Drive(settings), rng = random.new(settings.seed)
  for _ in 0..settings.messages { drive.take_turn(edit rng) }
  drive.tallies
}

const max_bits = 104

// The receiver's state, and room for one message.
type Drive {
  settings: Settings,
  checks: List<ParityChecks?>,
  decoder: Decoder,
  tallies: List<Tally>,
  turn: Size = 0,
  sent: [Bool; max_bits] = [false; max_bits],
  heard: [Bool; max_bits] = [false; max_bits],
  normals: [F32; max_bits] = [0.0; max_bits],
  confidences: [F32; max_bits] = [0.0; max_bits],
}

fn Drive.new(settings: Settings) -> Drive {
  checks =
    Wheel.all.map(wheel => if settings.uses_checks { wheel.code.parity_checks() } else { none })
  tallies = List.filled(Wheel.all.size, Tally {})
  Drive { settings, checks, decoder: Decoder(max_bits), tallies }
}

// Sends the next wheel's message, decodes it and counts what became of it.
simd fn Drive.take_turn(edit self, edit rng: Rng) {
  wheel = Wheel.all[@turn % Wheel.all.size]
  code = wheel.code
  bits = code.bits()
  write_reading(edit @sent[..bits], wheel, @turn / Wheel.all.size, edit rng)
  for edit normal in @normals[..bits] { normal = F32(rng.normal()) }
  noise = @settings.noise * wheel.distance
  transmit(@sent, noise, @normals, edit @heard, edit @confidences)

  edit heard = @heard[..bits]
  confidences = @confidences[..bits]
  outcome = if @checks[Int(wheel)] is some(checks) {
    @decoder.decode_linear(edit heard, confidences, @settings.budget, checks)
  } else {
    @decoder.decode(edit heard, confidences, @settings.budget, guess => code.is_valid(guess))
  }

  edit tally = @tallies[Int(wheel)]
  tally.record(judge(outcome, @sent[..bits], heard))
  if outcome is :found(_) { tally.last_pressure = pressure_in(heard) }
  @turn += 1
}

// The data is the sensor's id in 32 bits, a count in 16, the pressure in 16, and then a byte each
// for the temperature and the battery.
inline fn write_reading(edit message: [Bool], wheel: Wheel, sequence: Size, edit rng: Rng) {
  id = 0x7e5_1000 + u64(Int(wheel))
  kilopascals = u16(wheel.kilopascals + rng.between(-4, 4))
  celsius = u8(rng.between(35, 60))
  battery_percent = u8(rng.between(88, 92))

  // These overlap, and both have the pressure.
  last_32 = (u32(kilopascals) << 16) | (u32(celsius) << 8) | u32(battery_percent)
  first_64 = (id << 32) | (u64(u16.wrap(sequence)) << 16) | u64(kilopascals)
  codes.write_32(edit message[48..80], last_32)
  codes.write_64(edit message[..64], first_64)
  wheel.code.seal(edit message)
}

inline fn pressure_in(message: [Bool]) -> u64 { u64(codes.read_16(message[48..64])) }

// Adds Gaussian noise to each bit's level. The receiver takes the level's sign as the bit, and its
// distance from 0 as the confidence.
inline fn transmit(
  sent: [Bool],
  noise: F32,
  normals: [F32],
  edit heard: [Bool],
  edit confidences: [F32],
) {
  require normals.size == sent.size, heard.size == sent.size, confidences.size == sent.size

  for at, bit in sent {
    level = (if bit { F32(1) } else { F32(-1) }) + noise * normals[at]
    heard[at] = level > 0.0
    confidences[at] = level.abs()
  }
}

// Only a simulation can tell that a valid message is wrong, since it knows what was sent.
fn judge(outcome: Outcome, sent: [Bool], decoded: [Bool]) -> Verdict {
  claim (result is :intact | :repaired) == (outcome is :found(_) and decoded == sent)
  claim (result is :wrong) == (outcome is :found(_) and decoded != sent)

  match outcome {
    :gave_up(_) => :gave_up
    :found(_) if decoded != sent => :wrong
    :found(repair) => if repair.flips == 0 { :intact } else { :repaired }
  }
}

fn Tally.record(edit self, verdict: Verdict) {
  match verdict {
    :intact => @intact += 1
    :repaired => @repaired += 1
    :wrong => @wrong += 1
    :gave_up => @gave_up += 1
  }
}

pub fn Tally.sent(self) -> Int { @intact + @repaired + @wrong + @gave_up }
