// The answers are the same without the sieve, so only its state shows that a search used it.
test "a long search by parity checks takes the sieve past its first split" {
  bits = each(40, 100, 129)
  var decoder = Decoder(bits), message = List.filled(bits, false)
  impossible = ParityChecks(bits, [ParityCheck { positions: [], is_odd: true }])
  expect decoder.decode_linear(edit message, List.filled(bits, F32(1)), 500_000, impossible)
    == :gave_up(:out_of_budget)

  expect decoder.sieve?.stage == 1
}
