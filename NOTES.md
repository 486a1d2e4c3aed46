# Notes

## Open questions
1. Does rule 13 have to cover a sender's parity checks too? I count them as part of the code's test.
   They only matter if there are over 32, and thousands of guesses pass them but fail the test. With
   40 checks that every guess passes, a million bits take 2.6 s, whichever bits are known.

## Rules that must always hold
1. A message that I'm given passes my code's test.
2. Up to my budget, every pattern is tried once, with none skipped and no higher sum before a lower.
   The least trusted bit has rank 1.
3. The decoder stops at the first valid message, and never makes more guesses than my budget.
4. If it gives up, it tells me so, and leaves my bits as they arrived.
5. Guessing allocates nothing.
6. Parity checks only make it quicker: I get the same answer as from a test of those checks.
7. The simulation never counts a valid but wrong message as a success.
8. A message that I'm given from a roster names a candidate, has all of that sender's known bits,
   and passes that sender's code.
9. Up to my budget, each candidate's every guess is tried once, with none skipped and no higher
   score before a lower. Rules 3 to 6 hold with a roster too.
10. Every guess leaves my sure bits as they arrived. What would change one is no guess at all.
11. With a sure level, up to my budget, every guess that's left is tried once, in the order that it
    has without one.
12. A level that's above every confidence gives the same answer as no level.
13. With one sender, a million bits and a budget of 10,000, a search takes about a second at most,
    wherever its known bits lie and however many differ. That leaves out the time of my code's test.

## Other rules
- The first guess counts against the budget, so a budget of 0 always gives up.
- Of two bits with the same confidence, the earlier one gets the lower rank. -0 ties with 0, and an
  infinite confidence is allowed. Without a sure level, such a bit can still be flipped, since only
  its rank counts.
- If the budget runs out on the very last pattern, the reason given is `no_valid_message`.
- A message that's longer than the decoder's `max_bits` is refused.
- A parity check that names a bit twice, or one past the message's end, is refused.
- A roster with several faults is refused for its first bad sender.
- A roster may list the same sender twice, or one that's too long for a decoder, and a tolerance may
  be more than the number of known bits.
- A roster's one test can't be left out, or a sender with no checks would silently accept anything.
  It's asked about senders that have checks too, once a guess passes those.
- Bad confidences and overlong frames are refused before the roster is looked at. After that, a
  frame with no candidate is `unknown_sender`, even with a budget of 0.
- If every candidate has a sure known bit that differs, the reason is `no_valid_message`, even with
  a budget of 0. That way, too low a level can't make my own sensor look like a stranger.
- A negative or NaN level is refused as it's made, so before any fault in the frame. It has its own
  error, since a new case of `InputError` would stop a `match` on that from building.
- In the demo, `--noise` is from 0 to 100, and the same seed gives the same counts.
