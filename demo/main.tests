import system { FakeEnv, FakeLog, FakeStdout }

fn run(take arguments: List<Text>) -> (u8, Text) {
  var stdout = FakeStdout.new()
  code = with Console = edit stdout, Log = FakeLog.new(), Env = FakeEnv { arguments } { main() }
  (code, stdout.out.utf8_lossy())
}

test "each count goes in its own column, and the last row adds them up" {
  tallies = [
    Tally { intact: 1_000, repaired: 200, wrong: 30, gave_up: 4, last_pressure: 851 },
    Tally { gave_up: 5 },
  ]

  expect report(tallies).lines() == [
    "wheel        code         bits   sent  intact  repaired  wrong  gave up  last kPa",
    "front left   Hamming        88  1,234   1,000       200     30        4       851",
    "front right  parity grid    99      5       0         0      0        5         -",
    "all                             1,239   1,000       200     30        9",
  ]
}

test "the options reach the simulation" {
  (code, text) = run(["--messages", "24", "--noise", "0.6", "--budget", "20", "--seed", "9"])
  settings = Settings { messages: 24, noise: 0.6, budget: 20, seed: 9, uses_checks: true }
  expect code == 0 and text == report(lorry.simulate_drive(settings))
}

test "with a roster and no noise, every message is intact" {
  (code, text) = run(["--roster", "--noise", "0", "--messages", "600"])
  expect code == 0
  for row in text.lines()[1..=6] { expect row.contains("100     100         0      0        0") }
}

test "the options reach a simulation with a roster" {
  var arguments: List<Text> = [
    "--messages=24", "--noise=0.6", "--budget=20", "--seed=9", "--roster",
  ]
  if each(false, true) { arguments.push("--no-checks") }
  told = Settings { messages: 24, noise: 0.6, budget: 20, seed: 9, uses_checks: true }
  (code, text) = run(arguments)
  expect code == 0 and text == report(lorry.simulate_drive(Settings { ..told, uses_roster: true }))
  expect text != report(lorry.simulate_drive(told))
}

test "with no messages, every wheel still has its row" {
  (code, text) = run(["--messages", "0"])
  expect code == 0
    and text.lines() == [
      "wheel        code         bits  sent  intact  repaired  wrong  gave up  last kPa",
      "front left   Hamming        88     0       0         0      0        0         -",
      "front right  parity grid    99     0       0         0      0        0         -",
      "drive left   CRC-16         96     0       0         0      0        0         -",
      "drive right  Fletcher-16    96     0       0         0      0        0         -",
      "rear left    CRC-24        104     0       0         0      0        0         -",
      "rear right   mod 1000003   100     0       0         0      0        0         -",
      "all                                0       0         0      0        0",
    ]
}

test "with a budget of 0, every message is given up, with or without a roster" {
  var arguments: List<Text> = ["--messages", "600", "--budget", "0"]
  if each(false, true) { arguments.push("--roster") }
  (code, text) = run(arguments)
  expect code == 0
    and text.lines() == [
      "wheel        code         bits  sent  intact  repaired  wrong  gave up  last kPa",
      "front left   Hamming        88   100       0         0      0      100         -",
      "front right  parity grid    99   100       0         0      0      100         -",
      "drive left   CRC-16         96   100       0         0      0      100         -",
      "drive right  Fletcher-16    96   100       0         0      0      100         -",
      "rear left    CRC-24        104   100       0         0      0      100         -",
      "rear right   mod 1000003   100   100       0         0      0      100         -",
      "all                              600       0         0      0      600",
    ]
}

test "a number that's out of range is refused" {
  expect run([each("--noise=-1", "--noise=nan", "--budget=-1", "--messages=-1")]) == (2, "")
}
