# Notes

## Open questions
- **Does testing the bits as they arrived use up a guess?** The spec doesn't say. Here it does, as
  the pattern that flips nothing, so the budget is an exact limit on calls of the code's test. A
  budget of 1 only checks a message, and a budget of 0 always gives up.
- **Which goes first among patterns with the same sum?** The spec leaves it open. Here the one with
  fewer flips does, since it's usually the likelier, and then the one whose lowest ranks are lower.
- **Does a program that imports this have to be able to say `must not panic`?** The spec doesn't ask
  for it. Today it can't, though it can prove `claim never panics` of its own call. Allowing it would
  mean reworking about 60 guards in the tuned code, so that no claim is needed to prove them.

## Rules that must always hold
1. A message that I'm given passes my code's test.
2. Up to my budget, every pattern is tried once, with none skipped and no higher sum before a lower.
   The least trusted bit has rank 1.
3. The decoder stops at the first valid message, and never makes more guesses than my budget.
4. If it gives up, it tells me so, and leaves my bits as they arrived.
5. Guessing allocates nothing.
6. Parity checks only make it quicker: I get the same answer as from a test of those checks.
7. The simulation never counts a valid but wrong message as a success.

## Other rules
- Of two bits with the same confidence, the earlier one gets the lower rank. -0 ties with 0, and an
  infinite confidence is allowed. Such a bit can still be flipped, since only its rank counts.
- If the budget runs out on the very last pattern, the reason given is `no_valid_message`.
- A message that's longer than the decoder's `max_bits` is refused.
- A parity check that names a bit twice, or one past the message's end, is refused.
- In the demo, `--noise` is from 0 to 100, and the same seed gives the same counts.
