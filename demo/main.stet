// Runs the simulated lorry, and prints what became of each sensor's messages.

import cli
import unicode
import ./lorry { Noise, Settings, Tally, Wheel }

// Repairs noisy messages from a simulated lorry's tyre-pressure sensors.
data Options {
  messages: Size = 100_000,  // how many the sensors send, in all
  noise: Noise = 0.38,       // the noise's standard deviation, where the signal is 1
  budget: Size = 10_000,     // the most guesses for one message
  seed: Int = 1,             // the same seed gives the same drive
  no_checks: Bool,           // use each code's plain test, and not its parity checks
  roster: Bool,              // don't tell the receiver which wheel sent each message
}

Options is cli.Cli {}

fn main() -> u8 {
  options = cli.read<Options>("lorry") catch e { return cli.report(e) }
  Options { messages, noise, budget, seed, no_checks, roster } = options
  settings = Settings {
    messages,
    noise,
    budget,
    seed,
    uses_checks: not no_checks,
    uses_roster: roster,
  }

  tallies = lorry.simulate_drive(settings)
  Console.print(report(tallies).trim_end())
  0
}

fn report(tallies: [Tally]) -> Text {
  var rows: List<List<Text>> = [
    ["wheel", "code", "bits", "sent", "intact", "repaired", "wrong", "gave up", "last kPa"],
  ]

  for index, tally in tallies {
    wheel = Wheel.all[index]
    sensor: List<Text> = [wheel.title, wheel.code.title, "{wheel.code.bits()}"]
    pressure = if tally.last_pressure is some(kilopascals) { "{kilopascals}" } else { "-" }
    rows.push(sensor + totals([tally]) + [pressure])
  }

  label: List<Text> = ["all", "", ""]
  rows.push(label + totals(tallies))
  unicode.format_table(rows, [:left, :left, :right, :right, :right, :right, :right, :right, :right])
}

fn totals(tallies: [Tally]) -> List<Text> {
  [
    tallies.sum(tally => tally.sent()),
    tallies.sum(tally => tally.intact),
    tallies.sum(tally => tally.repaired),
    tallies.sum(tally => tally.wrong),
    tallies.sum(tally => tally.gave_up),
  ].map(count => count.with_commas())
}
