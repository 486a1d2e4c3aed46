// Times the decoder alone, on 100-bit messages in a random linear code with 40 checks.

import noiseguess { Decoder, ParityCheck, ParityChecks }
import random { Rng }

const bits = 100

data Heard { message: List<Bool>, confidences: List<F32> }

// Each check is even, so the message of all zeros is valid.
fn hear_zeros(edit rng: Rng, noise: F64) -> Heard {
  levels = List.filled_by(bits, _ => F32(noise * rng.normal() - 1.0))
  Heard { message: levels.map(level => level > 0.0), confidences: levels.map(level => level.abs()) }
}

fn time(title: Str, checks: ParityChecks, noise: F64, messages: Size, budget: Size) {
  var rng = random.new(2), decoder = Decoder(bits), message = [false; bits], guesses = 0

  // These are used in rotation, and are few enough to stay in the cache.
  samples = List.filled_by(2_000, _ => hear_zeros(edit rng, noise))
  start = Clock.monotonic()
  for turn in 0..messages {
    heard = samples[turn % samples.size]
    message[..].copy_from(heard.message)
    guesses += match decoder.decode_linear(edit message, heard.confidences, budget, checks) {
      :found(repair) => repair.guesses
      :gave_up(_) => budget
    }
  }

  nanoseconds = (Clock.monotonic() - start).float_seconds() * 1e9
  per_message = (nanoseconds / F64(messages)).to_fixed(0)
  per_guess = (nanoseconds / F64(guesses)).to_fixed(2)
  Console.print("{title}: {per_message} ns a message, {per_guess} ns a guess")
}

fn main() {
  var rng = random.new(1)
  checks = ParityChecks(bits, List.filled_by(40, _ => {
    ParityCheck { positions: List.filled_by<Size>(bits, i => i).filter(_ => rng.chance(0.5)) }
  }))

  time("no noise", checks, 0.0, 2_000_000, 10_000)
  time("mild noise", checks, 0.38, 2_000_000, 10_000)
  time("heavy noise", checks, 0.6, 10_000, 10_000)
  time("pure noise", checks, 100.0, 10, 10_000_000)
}
