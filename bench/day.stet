// Times a receiver's long day, first as the decoder alone and then as the whole lorry simulation.
// Each line ends with counts, which are the same for any two builds that give the same answers.

import noiseguess { Decoder, Outcome, ParityChecks }
import random { Rng }
import ../demo/codes { Code }
import ../demo/lorry { Settings, Wheel }

const max_bits = 104
const budget = 10_000
const retry_budget = 1_000_000
const retries = 2_000

// Messages are made a batch at a time, so that making them isn't timed and they stay in the cache.
const batch_size = 600

table Road | noise: F32 | messages: Size {
  mild     | 0.38       | 5_000_000
  bad      | 0.5        | 100_000
}

data Heard { code: Code, message: List<Bool>, confidences: List<F32> }

data Totals { time: Duration = 0s, found: Int = 0, flips: Int = 0, guesses: Int = 0 }

fn Totals.record(edit self, outcome: Outcome) {
  if outcome is :found(repair) {
    @found += 1
    @flips += repair.flips
    @guesses += repair.guesses
  }
}

fn Totals.print(self, label: Str) {
  counts = "found {@found} with {@flips} flips in {@guesses} guesses"
  Console.print("decoder, {label}: {@time.ms()} ms, {counts}")
}

fn silence(code: Code) -> Heard {
  Heard {
    code,
    message: List.filled(code.bits(), false),
    confidences: List.filled(code.bits(), F32(0)),
  }
}

fn Heard.listen(edit self, noise: F32, edit rng: Rng) {
  codes.write_number(edit @message[..64], rng.next())
  codes.write_number(edit @message[64..codes.data_bits], rng.next() >> 48)
  @code.seal(edit @message)
  for at in 0..@message.size {
    level = F32(2 * Int(@message[at]) - 1) + noise * F32(rng.normal())
    @message[at] = level > 0.0
    @confidences[at] = level.abs()
  }
}

// Returns the first messages with 24 checks that the decoder gave up on.
fn hear(road: Road, edit decoder: Decoder, checks: [ParityChecks?]) -> List<Heard> {
  var rng = random.new(1), totals = Totals {}, lost = List<Heard>()
  var batch = List.filled_by(batch_size, turn => silence(Wheel.all[turn % Wheel.all.size].code))
  for first in 0..road.messages by batch_size {
    edit messages = batch.first_items(road.messages - first)
    for turn in 0..messages.size {
      messages[turn].listen(road.noise * Wheel.all[turn % Wheel.all.size].distance, edit rng)
    }

    start = Clock.monotonic()
    for edit heard in messages {
      code = heard.code
      outcome = if checks[Int(code)] is some(parity_checks) {
        decoder.decode_linear(edit heard.message, heard.confidences, budget, parity_checks)
      } else {
        decoder.decode(edit heard.message, heard.confidences, budget, m => code.is_valid(m))
      }

      totals.record(outcome)
      if outcome is :gave_up(_) and road is :bad and code is :crc_24 and lost.size < retries {
        lost.push(heard)
      }
    }

    totals.time += Clock.monotonic() - start
  }

  totals.print(road.name)
  lost
}

fn retry(take lost: List<Heard>, edit decoder: Decoder, checks: ParityChecks) {
  var totals = Totals {}
  start = Clock.monotonic()
  for edit heard in lost {
    outcome = decoder.decode_linear(edit heard.message, heard.confidences, retry_budget, checks)
    totals.record(outcome)
  }

  totals.time = Clock.monotonic() - start
  totals.print("{lost.size} retries")
}

fn drive(road: Road) {
  start = Clock.monotonic()
  tallies = lorry.simulate_drive(Settings {
    messages: road.messages,
    noise: road.noise,
    budget,
    seed: 1,
    uses_checks: true,
  })

  time = Clock.monotonic() - start
  repaired = tallies.sum(tally => tally.repaired)
  wrong = tallies.sum(tally => tally.wrong)
  Console.print("lorry, {road.name}: {time.ms()} ms, {repaired} repaired and {wrong} wrong")
}

fn time_decoder() {
  var decoder = Decoder(max_bits)
  checks = Code.all.map(code => code.parity_checks())
  _ = hear(:mild, edit decoder, checks)
  lost = hear(:bad, edit decoder, checks)
  retry(lost, edit decoder, checks[Int(Code.crc_24)] else panic("a CRC is linear"))
}

// Pass `decoder` or `lorry` to time just that half.
fn main() {
  arguments = Env.args()
  if not arguments.has("lorry") { time_decoder() }
  if not arguments.has("decoder") {
    for road in Road.all { drive(road) }
  }
}
