# Notes

## Open questions
- **Does testing the bits as they arrived use up a guess?** The spec doesn't say. Here it does, as
  the pattern that flips nothing, so the budget is an exact limit on calls of the code's test. A
  budget of 1 only checks a message, and a budget of 0 always gives up.
- **Which goes first among patterns with the same sum?** The spec leaves it open. Here the one with
  fewer flips does, since it's usually the likelier, and then the one whose lowest ranks are lower.

## Rules that must always hold
1. A message that I'm given passes my code's test.
2. Up to my budget, every pattern is tried once, with none skipped and no higher sum before a lower.
   The least trusted bit has rank 1.
3. The decoder stops at the first valid message, and never makes more guesses than my budget.
4. If it gives up, it tells me so, and leaves my bits as they arrived.
5. Guessing allocates nothing.
6. Parity checks only make it quicker: I get the same answer as from a test of those checks.
7. The simulation never counts a valid but wrong message as a success.
