# Notes

## Open questions
There are none.

## Rules that must always hold
1. A message that I'm given passes my code's test. From a roster, it names a candidate, has all of
   that sender's known bits, and passes that sender's code.
2. Up to my budget, every guess is tried once, with none skipped and no higher score before a lower.
   Without a roster, each pattern is a guess, its score is its sum, and the least trusted bit has
   rank 1. With one, this covers every candidate's guesses. With a sure level, it covers those that
   are left, in the order that they have without one.
3. The decoder stops at the first valid message, and never makes more guesses than my budget.
4. If it gives up, it tells me so, and leaves my bits as they arrived.
5. Guessing allocates nothing.
6. Parity checks only make it quicker: I get the same answer as from a test of those checks.
7. The simulation never counts a valid but wrong message as a success.
8. Every guess leaves my sure bits as they arrived, and what would change one is no guess at all. A
   level that's above every confidence gives the same answer as no level.
9. With one sender, a million bits and a budget of 10,000, a search takes about a second at most,
   wherever its known bits lie and however many differ. That leaves out the time of my code's test,
   and the sender's parity checks count as part of that test.

## Other rules
- A confidence of -0 ties with 0, and an infinite one is allowed.
- A message that's longer than the decoder's `max_bits` is refused.
- A parity check that names a bit twice, or one past the message's end, is refused.
- A roster with several faults is refused for its first bad sender.
- A roster may list the same sender twice, or one that's too long for a decoder, and a tolerance may
  be more than the number of known bits.
- A roster's one test can't be left out, or a sender with no checks would silently accept anything.
- Bad confidences and overlong frames are refused before the roster is looked at. After that, a
  frame with no candidate is `unknown_sender`, even with a budget of 0.
- If every candidate has a sure known bit that differs, the reason is `no_valid_message`, even with
  a budget of 0.
- In the demo, `--noise` is from 0 to 100, and the same seed gives the same counts.
