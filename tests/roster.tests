import noiseguess { KnownBit, ParityChecks, Roster, RosterError, Sender }
import ./plain { bits_of }

// A sender of five bits, with a tolerance of 1, whose messages are known to begin with these.
fn begins(start: Str) -> Sender {
  values = bits_of(start)
  known = List.filled_by(values.size, position => KnownBit { position, value: values[position] })
  Sender { bits: 5, known, tolerance: 1 }
}

fn also_knowing(sender: Sender, position: Size, value: Bool) -> Sender {
  Sender { ..sender, known: sender.known + [KnownBit { position, value }] }
}

test "a roster is refused, naming the sender that's wrong" {
  (a, b) = (begins("00"), begins("01"))
  value = each(false, true)
  expect Roster([a, also_knowing(b, 5, value)]) fails :outside_message(1, 5)
  expect Roster([a, also_knowing(b, 0, value)]) fails :repeated_position(1, 0)

  code_bits = each(4, 7)
  mismatched = Sender { ..b, checks: ParityChecks(code_bits, []) }
  expect Roster([a, mismatched, mismatched]) fails :wrong_length_for_code(1, 5, code_bits)
}

test "a roster's refusal says what was wrong" {
  expect "{RosterError.outside_message(1, 5)}" == "sender 1 has known bit 5, which is past the end"
  expect "{RosterError.repeated_position(1, 0)}" == "sender 1 has known bit 0 twice"
  expect "{RosterError.wrong_length_for_code(1, 5, 7)}"
    == "sender 1 has 5 bits, but its checks are for 7"
}
