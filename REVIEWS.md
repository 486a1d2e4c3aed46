# Reviews

## 2027-01-07, after the sure level (062c682)
**No bug was found.** These were tried from a program that adds the package, as a user's would:

- 330,000 random rosters, with and without a level, against a new model that sorts every guess. It
  compared the outcome, the bits and each call of the test. The frames had 0 to 300 bits, with many
  ties, -0, subnormal and infinite confidences, and levels that tie with them. The budgets were 0,
  1, 2^56, and on each side of the last guess. One decoder served them all.
- 30,000 planted errors, with 8 to 200 checks and budgets of up to 2 million. `decode`,
  `decode_linear` and a roster of one gave the same answers, and asked about the same valid guesses.
- A negative or NaN confidence at each position of each length up to 139, and such levels.
- Rosters of up to 100,000 senders, frames of up to a million bits, and all 2^26 guesses that one
  level left.
- README's examples, its table of tolerances, its lorry counts and its 260 MB of checks. The lorry
  also ran with the least and the most noise and budget, no messages, and bad options.

### For the owner to decide
README.md or NOTES.md names each of these gaps, and each could hurt a user.

1. **A frame whose id is surely not yours can look like a damaged one of your own.** Take one sender
   whose messages begin 00, with a tolerance of 1, and the frame 01000 with confidences 5, 5, 1, 1,
   1. At level 5, it makes no guess and says `no_valid_message`, with a budget of 0 or 100. A caller
   who ignores `unknown_sender`, and counts the rest as lost, would blame their own sensor. This is
   the open question in NOTES.md.
2. **A level can make a search several times slower,** though README's only figure is a saving. Take
   1,000 senders of 100 bits, whose 32-bit ids count upward, with a tolerance of 6 and a test that
   says no. The frame is all zeros, and only its first 35 bits aren't sure. With no level, 10,000
   guesses took 9 ms. With one, the 6,768 that were left took 38 ms. For 10,000 senders of 1,000
   bits, one frame took 0.4 s with no level and 1.3 s with one.
3. **The budget doesn't bound a roster's time on a very long frame.** With a million equal
   confidences and a budget of 10,000, a search took 16 s if the first 100,000 bits were known, and
   0.09 s if the last were. It also took 16 s with random confidences, where 1,000 of those known
   bits differed. At 100,000 bits, each took under 0.2 s, so short messages aren't affected.
4. **A program that says `must not panic` can't be released** if it calls `decode`. The error points
   into halves.stet. README gives the way around it.
5. **`Decoder(max_bits)` ends the program if that's more than memory holds,** as 2^56 is. A caller
   who takes it from a frame's header has to limit it.

## 2027-01-07, a second look (84a2358)
**No bug was found.** This went where the review above didn't:

- **Other builds.** 4,000 random frames, through all three calls, gave the same answers and the same
  calls of the test in six builds: plain, `--no-avx512`, `--dev`, `--min`, JavaScript and Wasm. One
  for arm64 builds, but wasn't run.
- **Unusual callers.** Tests that sleep, run another decoder or panic. 24 tasks, and a parallel
  loop, sharing one roster. A roster and a decoder as constants, a used decoder's copy, and searches
  stopped by a limit on CPU time. That program was released too.
- **Codes that aren't random.** 13 shapes, such as repetition, sparse, repeated and empty checks, at
  24 to 1,000 bits, with a million guesses each. Checks were never slower than a test of them.
- **An importer.** `stet prove deps` and slow/importer.sh pass. Through a wrapper, Python decoded
  1,000 noisy frames with zlib's CRC-32, by a test and by checks. The two agreed, and none of the
  888 that were found was wrong. Eight refusals each gave the right error and place.
- **The lorry.** 150 drives, with extreme seeds and lengths on each side of where tapes begin, gave
  the same table on one, two and four cores, and with `--no-checks`. Over 72 million messages, the
  `intact` counts fit what Gaussian noise should give.

### For the owner to decide
The five gaps above are still open. None of these breaks a rule in SPEC.md, but each could hurt a
user.

6. **With equal confidences, one wrong bit is often not repaired, or is repaired wrongly.** A tie
   goes to the earlier bit, so a radio that gives no confidences has its bits ranked by position.
   Give every bit a confidence of 1, flip one, and allow 10,000 guesses. No code of the lorry's
   repaired more than 42 of its positions. Of its Hamming code's 88, which that code alone would all
   mend, 28 were repaired, 24 gave a wrong message and 36 gave up. The last bit of a CRC-24 message
   took 6,850,600 guesses. README gives the rule for ties, but doesn't warn of this.
7. **README's "one guess in 2^r" can understate wrong messages 200 times over.** It's the only guide
   to choosing a budget, but in some codes a few flips turn one valid message into another. These
   are 200,000 random messages for each code, at noise 0.5, with a budget of only 100:

   | Code | r | Wrong, by that rule | Wrong, as counted |
   |-|-:|-:|-:|
   | CRC-16 | 16 | 140 | 243 |
   | Fletcher-16 | 16 | 139 | 1,998 |
   | parity grid | 19 | 18 | 1,445 |
   | mod 1000003 | 20 | 9 | 2,053 |

8. **Close ids do get mixed up,** though README says that handicaps and codes tell them apart. Take
   two senders whose 32-bit ids differ in one bit, with a tolerance of 6 and a budget of 10,000. Of
   20,000 frames at noise 0.5, the wrong sender was named for 144 with the Hamming code, and for 12
   with CRC-16. With ids that are far apart, it never was. At noise 0.38, it was once at most.
9. **Only Stet programs can import the package.** It has no `export fn`, so `stet build --lib
   python` refuses it. A wrapper works, but needs its own types in place of `ParityCheck` and
   `LevelError`, which Stet won't export from a private module. SPEC.md doesn't name a language.
