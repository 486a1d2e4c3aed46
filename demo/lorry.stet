// Simulates a lorry's tyre sensors, the noisy air around them, and one receiver that hears them
// all.

import noiseguess { Decoder, Outcome }
import random { Rng }
import ./codes { Code }

// `distance` scales the noise, since the receiver is in the cab. One of the tyres is going flat.
pub table Wheel | title: Str    | code: Code | distance: F32 | kilopascals: Int {
  front_left    | "front left"  | :hamming   | 0.9           | 850
  front_right   | "front right" | :grid      | 0.9           | 850
  drive_left    | "drive left"  | :crc_16    | 1.0           | 760
  drive_right   | "drive right" | :fletcher  | 1.0           | 760
  rear_left     | "rear left"   | :crc_24    | 1.1           | 900
  rear_right    | "rear right"  | :residue   | 1.1           | 540
}

// The noise's standard deviation, where a bit is sent as +1 or -1. At 100, no signal is left.
pub type Noise = F32 where 0.0 <= it <= 100.0

pub data Settings { messages: Size, noise: Noise, budget: Size, seed: Int, uses_checks: Bool }

// What became of one wheel's messages. Each is counted as exactly one of the first four.
pub data Tally {
  intact: Size = 0,
  repaired: Size = 0,
  wrong: Size = 0,
  gave_up: Size = 0,
  last_pressure: u64? = none,  // This is what the dashboard shows, so it could be a wrong one.
}

type Verdict = intact | repaired | wrong | gave_up

// Returns a tally for each wheel, in the order of `Wheel.all`. The wheels take turns to send.
pub fn simulate_drive(settings: Settings) -> List<Tally> {
  max_bits = Code.all.map(code => code.bits()).max() else panic("there are codes")
  checks =
    Wheel.all.map(wheel => if settings.uses_checks { wheel.code.parity_checks() } else { none })
  var decoder = Decoder(max_bits), rng = random.new(settings.seed)
  var tallies = List.filled(Wheel.all.size, Tally {})
  var sent_buffer = List.filled(max_bits, false), heard_buffer = List.filled(max_bits, false)
  var confidence_buffer = List.filled(max_bits, F32(0))

  for turn in 0..settings.messages {
    wheel = Wheel.all[turn % Wheel.all.size]
    bits = wheel.code.bits()
    edit sent = sent_buffer[..bits]
    edit heard = heard_buffer[..bits]
    edit confidences = confidence_buffer[..bits]
    write_reading(edit sent, wheel, turn / Wheel.all.size, edit rng)
    transmit(sent, settings.noise * wheel.distance, edit rng, edit heard, edit confidences)

    outcome = if checks[Int(wheel)] is some(parity_checks) {
      decoder.decode_linear(edit heard, confidences, settings.budget, parity_checks)
    } else {
      decoder.decode(edit heard, confidences, settings.budget, guess => wheel.code.is_valid(guess))
    }

    edit tally = tallies[Int(wheel)]
    tally.record(judge(outcome, sent, heard))
    if outcome is :found(_) { tally.last_pressure = pressure_in(heard) }
  }

  tallies
}

fn write_reading(edit message: [Bool], wheel: Wheel, sequence: Size, edit rng: Rng) {
  codes.write_number(edit message[0..32], 0x7e5_1000 + u64(Int(wheel)))  // The sensor's id.
  codes.write_number(edit message[32..48], u16.wrap(sequence))
  codes.write_number(edit message[48..64], u64(wheel.kilopascals + rng.between(-4, 4)))
  codes.write_number(edit message[64..72], u64(rng.between(35, 60)))  // Degrees Celsius.
  codes.write_number(edit message[72..80], u64(rng.between(88, 92)))  // The battery's percentage.
  wheel.code.seal(edit message)
}

fn pressure_in(message: [Bool]) -> u64 { codes.read_number(message[48..64]) }

// Adds Gaussian noise to each bit's level. The receiver takes the level's sign as the bit, and its
// distance from 0 as the confidence.
fn transmit(sent: [Bool], noise: F32, edit rng: Rng, edit heard: [Bool], edit confidences: [F32]) {
  require heard.size == sent.size, confidences.size == sent.size

  for at, bit in sent {
    level = F32(2 * Int(bit) - 1) + noise * F32(rng.normal())
    heard[at] = level > 0.0
    confidences[at] = level.abs()
  }
}

// Only a simulation can tell that a valid message is wrong, since it knows what was sent.
fn judge(outcome: Outcome, sent: [Bool], decoded: [Bool]) -> Verdict {
  claim (result is :intact | :repaired) == (outcome is :found(_) and decoded == sent)
  claim (result is :wrong) == (outcome is :found(_) and decoded != sent)

  match outcome {
    :gave_up(_) => :gave_up
    :found(_) if decoded != sent => :wrong
    :found(repair) => if repair.flips == 0 { :intact } else { :repaired }
  }
}

fn Tally.record(edit self, verdict: Verdict) {
  match verdict {
    :intact => @intact += 1
    :repaired => @repaired += 1
    :wrong => @wrong += 1
    :gave_up => @gave_up += 1
  }
}

pub fn Tally.sent(self) -> Int { @intact + @repaired + @wrong + @gave_up }
