# Reviews

## 2027-01-07, after the sure level (062c682)
**No bug was found.** These were tried from a program that adds the package, as a user's would:

- 330,000 random rosters, with and without a level, against a new model that sorts every guess. It
  compared the outcome, the bits and each call of the test. The frames had 0 to 300 bits, with many
  ties, -0, subnormal and infinite confidences, and levels that tie with them. The budgets were 0,
  1, 2^56, and on each side of the last guess. One decoder served them all.
- 30,000 planted errors, with 8 to 200 checks and budgets of up to 2 million. `decode`,
  `decode_linear` and a roster of one gave the same answers, and asked about the same valid guesses.
- A negative or NaN confidence at each position of each length up to 139, and such levels.
- Rosters of up to 100,000 senders, frames of up to a million bits, and all 2^26 guesses that one
  level left.
- README's examples, its table of tolerances, its lorry counts and its 260 MB of checks. The lorry
  also ran with the least and the most noise and budget, no messages, and bad options.

### For the owner to decide
README.md or NOTES.md names each of these gaps, and each could hurt a user.

1. **A frame whose id is surely not yours can look like a damaged one of your own.** Take one sender
   whose messages begin 00, with a tolerance of 1, and the frame 01000 with confidences 5, 5, 1, 1,
   1. At level 5, it makes no guess and says `no_valid_message`, with a budget of 0 or 100. A caller
   who ignores `unknown_sender`, and counts the rest as lost, would blame their own sensor. This is
   the open question in NOTES.md.
2. **A level can make a search several times slower,** though README's only figure is a saving. Take
   1,000 senders of 100 bits, whose 32-bit ids count upward, with a tolerance of 6 and a test that
   says no. The frame is all zeros, and only its first 35 bits aren't sure. With no level, 10,000
   guesses took 9 ms. With one, the 6,768 that were left took 38 ms. For 10,000 senders of 1,000
   bits, one frame took 0.4 s with no level and 1.3 s with one.
3. **The budget doesn't bound a roster's time on a very long frame.** With a million equal
   confidences and a budget of 10,000, a search took 16 s if the first 100,000 bits were known, and
   0.09 s if the last were. It also took 16 s with random confidences, where 1,000 of those known
   bits differed. At 100,000 bits, each took under 0.2 s, so short messages aren't affected.
4. **A program that says `must not panic` can't be released** if it calls `decode`. The error points
   into halves.stet. README gives the way around it.
5. **`Decoder(max_bits)` ends the program if that's more than memory holds,** as 2^56 is. A caller
   who takes it from a frame's header has to limit it.
