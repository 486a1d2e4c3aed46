#!/bin/sh
# Adds the package to a new program, as a user would, and releases that. Its test of a message edits
# a variable, prints and may panic, so none of the package's claims about a test cover it. Then it
# releases one that has claims of its own, as README suggests.
#
# It takes a minute or two, so the gate leaves it out. Run it from the project's top.
set -eu

package=$(pwd)
folder=$(mktemp -d)
trap 'rm -rf "$folder"' EXIT
cd "$folder"

stet new . tool empty > /dev/null
rm -f src/main.tests
stet add "$package" radio/noiseguess > added.txt 2>&1
if grep -E 'guard|panic|terminate' added.txt; then exit 1; fi

cat > src/main.stet <<'END'
import radio/noiseguess { Decoder, KnownBit, ParityCheck, ParityChecks, Roster, Sender, SureLevel }

fn main() {
  var decoder = Decoder(3), bits = [true, false, false], calls = 0
  confidences: [F32; 3] = [3.0, 2.0, 1.0]
  _ = decoder.decode(edit bits, confidences, 9, guess => {
    Console.print("{guess[calls]}")
    calls += 1
    calls == 2
  })

  checks = ParityChecks(3, [ParityCheck { positions: [0, 1] }])
  _ = decoder.decode_linear(edit bits, confidences, 9, checks, guess => guess[calls])
  Console.print("{bits}")

  known = [KnownBit { position: 0, value: false }]
  roster = Roster([Sender { bits: 3, known, tolerance: 1, checks }])
  _ = decoder.decode_roster(edit bits, confidences, 9, roster, (sender, guess) => {
    Console.print("{sender}")
    calls -= 1
    not guess[calls]
  })

  Console.print("{bits}")
  _ = decoder.decode_roster(edit bits, confidences, 9, roster, (_, guess) => {
    Console.print("{guess[calls]} {guess[2]}")
    false
  }, level: SureLevel(2.0))
}
END

stet release
test "$(out/main)" = "true
false
[true, true, true]
0
[false, false, true]
false true
false false"

cat > src/main.stet <<'END'
must only panic explicitly

import radio/noiseguess {
  Decoder, InputError, Outcome, ParityCheck, ParityChecks, Roster, RosterOutcome, Sender, SureLevel,
}

fn has_two_set(message: [Bool]) -> Bool { message.count(bit => bit) == 2 }

fn repair(edit decoder: Decoder, edit bits: [Bool], checks: ParityChecks?) -> Outcome {
  claim if succeeds and result is :found(_) { has_two_set(bits) }
  claim never panics
  claim never allocates

  confidences: [F32; 3] = [3.0, 2.0, 1.0]
  if checks is some(code) {
    decoder.decode_linear(edit bits, confidences, 9, code, has_two_set)
  } else {
    decoder.decode(edit bits, confidences, 9, has_two_set)
  }
}

fn identify(edit decoder: Decoder, edit bits: [Bool], roster: Roster) -> RosterOutcome fails InputError {
  claim if succeeds and result is :found(_) { has_two_set(bits) }
  claim never panics
  claim never allocates

  confidences: [F32; 3] = [3.0, 2.0, 1.0]
  decoder.decode_roster(edit bits, confidences, 9, roster, (_, guess) => has_two_set(guess))
}

fn identify_surely(edit decoder: Decoder, edit bits: [Bool], roster: Roster) -> RosterOutcome {
  claim bits.get(0) == (old bits).get(0)
  claim never panics
  claim never allocates

  confidences: [F32; 3] = [3.0, 2.0, 1.0]
  level = SureLevel(3.0)
  decoder.decode_roster(edit bits, confidences, 9, roster, (_, guess) => has_two_set(guess), level)
}

fn main() {
  var decoder = Decoder(3), bits = [true, false, false]
  _ = repair(edit decoder, edit bits, none)
  _ = repair(edit decoder, edit bits, ParityChecks(3, [ParityCheck { positions: [0, 1] }]))
  roster = Roster([Sender { bits: 3, known: [], tolerance: 0 }])
  _ = identify(edit decoder, edit bits, roster)
  _ = identify_surely(edit decoder, edit bits, roster)
  Console.print("{bits}")
}
END

stet release
test "$(out/main)" = "[true, true, false]"
