// Times the decoder alone, on 100-bit messages in a random linear code with 40 checks.

import noiseguess { Decoder, ParityChecks }
import random { Rng }
import ../tests/helpers { random_checks_for }

const bits = 100

table Load | noise: F64 | messages: Size | budget: Size {
  clean    | 0.0        | 2_000_000      | 10_000
  mild     | 0.38       | 2_000_000      | 10_000
  heavy    | 0.6        | 4_000          | 10_000
  hopeless | 100.0      | 4              | 10_000_000
}

type Way = decode | decode_linear

data Heard { message: List<Bool>, confidences: List<F32> }

// Each check is even, so the message of all zeros is valid.
fn hear_zeros(edit rng: Rng, noise: F64) -> Heard {
  levels = List.filled_by(bits, _ => F32(noise * rng.normal() - 1.0))
  Heard { message: levels.map(level => level > 0.0), confidences: levels.map(level => level.abs()) }
}

fn time(checks: ParityChecks, load: Load, way: Way) {
  var rng = random.new(2), decoder = Decoder(bits), message = [false; bits], guesses = 0

  // These are used in rotation, and are few enough to stay in the cache.
  samples = List.filled_by(2_000, _ => hear_zeros(edit rng, load.noise))
  start = Clock.monotonic()
  for turn in 0..load.messages {
    heard = samples[turn % samples.size]
    message[..].copy_from(heard.message)
    outcome = match way {
      :decode =>
        decoder.decode(edit message, heard.confidences, load.budget, m => checks.accepts(m))
      :decode_linear => decoder.decode_linear(edit message, heard.confidences, load.budget, checks)
    }

    guesses += if outcome is :found(repair) { repair.guesses } else { load.budget }
  }

  nanoseconds = (Clock.monotonic() - start).float_seconds() * 1e9
  per_message = (nanoseconds / F64(load.messages)).to_fixed(0)
  per_guess = (nanoseconds / F64(guesses)).to_fixed(1)
  Console.print("{load.name}, by {way.name}: {per_message} ns a message, {per_guess} ns a guess")
}

fn main() {
  var rng = random.new(1)
  checks = ParityChecks(bits, random_checks_for(edit rng, [false; bits], 40))
  for load in Load.all {
    for way in Way.all { time(checks, load, way) }
  }
}
