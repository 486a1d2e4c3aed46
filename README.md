# noiseguess
A decoder that repairs short messages in any code. Give it the received bits, a confidence for each,
and a test for valid messages. It ranks the bits from the least trusted upward, and flips sets of
them in order of their summed ranks, until the test passes or the budget of guesses runs out. The
method is known as ORBGRAND.

## Using it
Add the package to your program with `stet add PATH/TO/THIS/FOLDER radio/noiseguess`.

```stet
import radio/noiseguess { Decoder, ParityCheck, ParityChecks }

// Any rule can be a code. In this one, a valid message has exactly three bits set.
fn has_three_set(message: [Bool]) -> Bool { message.count(bit => bit) == 3 }

fn main() {
  var decoder = Decoder(max_bits: 128)  // Make one, and use it for every message and code.
  confidences: [F32; 7] = [0.2, 3.0, 2.5, 2.8, 3.1, 2.9, 0.1]

  var bits = [true, true, true, false, false, false, true]
  match decoder.decode(edit bits, confidences, 1_000, has_three_set) {
    :found(repair) => Console.print("{bits} on guess {repair.guesses}")
    :gave_up(reason) => Console.print("gave up: {reason.name}")
  }

  // A linear code, such as this Hamming code, can give its parity checks in place of a test.
  hamming = ParityChecks(7, [
    ParityCheck { positions: [0, 2, 4, 6] },
    ParityCheck { positions: [1, 2, 5, 6] },
    ParityCheck { positions: [3, 4, 5, 6] },
  ])

  var word = [true, true, true, false, false, true, false]
  match decoder.decode_linear(edit word, confidences, 1_000, hamming) {
    :found(repair) => Console.print("{word} on guess {repair.guesses}")
    :gave_up(reason) => Console.print("gave up: {reason.name}")
  }
}
```
```text
[true, true, true, false, false, false, false] on guess 2
[false, true, true, false, false, true, true] on guess 5
```

- **The bits are repaired in place.** They only change if the outcome is `:found`.
- **Giving up** is `:out_of_budget`, or `:no_valid_message` if every pattern was tried.
- **A confidence** is 0 or more, and only their order matters. For a log-likelihood ratio, pass its
  absolute value. A negative or NaN one, or a list of the wrong length, fails with an `InputError`.
- **Equal confidences rank the bits by position,** so several early flips come before one late one,
  and even a single wrong bit may be lost or repaired wrongly. With the lorry's Hamming code and a
  budget of 10,000, only 28 of the 88 are repaired, 36 give up and 24 give a wrong message. If you
  have no confidences, and your code can mend any one bit, have your test also require that a
  message differs from what arrived in one bit at most. Then none of those is wrong, but 10,000
  guesses only reach the first 42 bits. All 88 take a budget of 1,617,800, and 104 take 6,850,600.
- **The budget** counts the first guess, which is that the bits arrived intact.
- **A valid message may still be the wrong one.** Under heavy noise, a code with `r` check bits
  passes about one guess in 2^r by luck, but that's no upper limit. A code with valid messages only
  a few flips apart does far worse, at any budget that reaches them. At noise 0.5 and a budget of
  100, the figure allows the lorry's mod 1000003 wheel about 10 wrong messages in 100,000, and it
  has 990. So keep the budget far below 2^r, and measure your own code at your worst noise.
- **Parity checks** can be any in number. Give one `is_odd: true` if it wants an odd count, as some
  of a CRC's do. demo/codes.stet works out a CRC's checks from its encoder. If a valid message has
  to meet another rule too, pass that test as `decode_linear`'s last argument.

## A roster of senders
If you know your sensors' ids, but not which one spoke, list them in a roster. The decoder then
names the sender, and spends no guesses on ids that you don't have.

```stet
import radio/noiseguess { Decoder, KnownBit, ParityCheck, ParityChecks, Roster, Sender }

fn id(first: Bool, second: Bool) -> List<KnownBit> {
  [KnownBit { position: 0, value: first }, KnownBit { position: 1, value: second }]
}

// Sender 0's check is its whole code. Sender 1's messages have exactly three bits set.
fn is_valid(sender: Size, message: [Bool]) -> Bool { sender == 0 or message.count(bit => bit) == 3 }

fn main() {
  even = ParityChecks(5, [ParityCheck { positions: [0, 1, 2, 3, 4] }])
  roster = Roster([  // Make it once.
    Sender { bits: 5, known: id(false, false), tolerance: 1, checks: even },
    Sender { bits: 5, known: id(false, true), tolerance: 1 },
  ])

  var decoder = Decoder(max_bits: 128), bits = [false, true, true, false, false]
  match decoder.decode_roster(edit bits, [5.0, 1.0, 2.0, 3.0, 4.0], 1_000, roster, is_valid) {
    :found(repair) => Console.print("{bits} from sender {repair.sender} on guess {repair.guesses}")
    :gave_up(reason) => Console.print("gave up: {reason.name}")
  }
}
```
```text
[false, false, false, false, false] from sender 0 on guess 4
```

- **A candidate** is a sender that has the frame's length, and no more known bits that arrived
  different than its tolerance. With no candidate, it gives up with `:unknown_sender`.
- **A guess** puts a candidate's known bits right, and flips a pattern of its other bits, which are
  ranked among themselves. Its score is the pattern's sum plus the candidate's handicap, which is
  the sum of the ranks, in the whole frame, of the known bits that arrived different.
- **All the candidates share one order and one budget.** The order is by score, then by place in the
  roster, and then by pattern.
- **Your test is told the sender's place,** from 0, and is only asked about guesses that pass that
  sender's checks. If the checks are a sender's whole code, return true for it.
- **A repair's `flips`** includes the known bits that were put right.
- **A roster is refused** with a `RosterError` that names the sender, if a known position is
  repeated or past the end, or if its checks are for another length.

### Choosing a tolerance
Too low a tolerance loses your own frames, which noise has hit in their known bits. Too high a one
lets in a passing lorry's, which then use up the budget and may be "repaired" into a wrong message.
So take the lowest that loses few enough of your own at your worst noise. For a 32-bit id:

| Tolerance | Own frames lost, with 1% of bits wrong | With 5% wrong | Random ids let in, per sender |
|-:|-:|-:|-:|
| 0 | 1 in 4 | 4 in 5 | 1 in 4 billion |
| 2 | 1 in 250 | 1 in 5 | 1 in 8 million |
| 4 | 1 in 62,000 | 1 in 49 | 1 in 100,000 |
| 6 | 1 in 37 million | 1 in 1,200 | 1 in 3,700 |
| 8 | 1 in 44 billion | 1 in 52,000 | 1 in 290 |

For `k` known bits, those are the chance that over that many of `k` bits are wrong, and the chance
that at most that many of `k` coins come up heads. Strangers whose ids are close to yours, as serial
numbers are, get in far more often, and so do those that share your other known bits, such as a
header.

**Your own senders can be mixed up if their ids are close.** In bench/close_ids.stet, two senders
with the Hamming code and 32-bit ids send 100,000 frames at noise 0.5. The wrong one is named for
736 if their ids differ in one bit, 116 if in two, 2 if in four, and none if in 8 or 16. So choose
ids that differ in many bits, and not serial numbers. A stronger code helps too: with CRC-16, ids
that differ in one bit give 40.

### Leaving sure bits alone
Only a bit's rank counts, so a search will flip it however clearly it arrived. To stop that, give a
`SureLevel`, which can differ for each frame. A bit is *sure* if its confidence is at or above the
level. With the roster and the frame above, and `SureLevel` imported:

```stet
confidences: [F32; 5] = [5.0, 1.0, 2.0, 3.0, 4.0]
outcome = decoder.decode_roster(edit bits, confidences, 1_000, roster, is_valid, SureLevel(3.0))
```

That finds the same message. **Too low a level loses frames that could have been repaired.** At
`SureLevel(2.0)`, a bit that this repair has to flip is sure, so it gives up with
`:no_valid_message` after two guesses. In other frames, a less likely message may be found in place
of the right one. So choose a level that a wrong bit hardly ever reaches.

**A level can also make a search slower.** If it leaves many candidates with few guesses each, the
search reaches far higher scores, and it goes through the whole roster for each. In
bench/roster.stet, 1,000 senders whose ids count upward take 2.2 ms for 10,000 guesses with no
level. With one that leaves each only three bits to flip, the 6,768 guesses that are left take
5.7 ms. So with a large roster, time your own frames both ways.

- **Every guess leaves the sure bits as they arrived.** A pattern that would flip one is no guess.
  It costs no budget and no time, and your test isn't asked about it.
- **The other guesses keep their scores and their order,** and a repair counts only those. Once
  they've all been tried, the reason is `:no_valid_message`, however much budget is left.
- **A known bit isn't put right if it's sure.** A candidate that would need that has no guesses.
  It's still a candidate, so the reason is never `:unknown_sender` because of a level.
- **A level of 0** makes every bit sure, and one of infinity only the infinite confidences. With no
  level, no bit is sure. `SureLevel(…)` fails with a `LevelError` if it's negative or NaN.

## The lorry
The demo simulates six tyre-pressure sensors, each with its own code, and one receiver. Gaussian
noise is added to every bit, and more of it for the wheels that are further from the cab.

```text
$ stet build demo/main.stet -o tmp/lorry
$ tmp/lorry
wheel        code         bits     sent  intact  repaired  wrong  gave up  last kPa
front left   Hamming        88   16,667  14,361     2,303      3        0       853
front right  parity grid    99   16,667  14,056     2,611      0        0       848
drive left   CRC-16         96   16,667  11,094     5,573      0        0       758
drive right  Fletcher-16    96   16,667  11,123     5,533     11        0       763
rear left    CRC-24        104   16,666   6,942     9,711      0       13       897
rear right   mod 1000003   100   16,666   7,229     9,359     68       10       536
all                             100,000  64,805    35,090     82       23
```
`wrong` counts messages that were valid, but weren't the ones sent. To see many more of those, run
`tmp/lorry --noise 0.6 --messages 6000`. `--help` lists the other options.

With `--roster`, the receiver isn't told the wheel. Its roster has the six wheels, each with its
32-bit id known and a tolerance of 6. A message counts under the wheel that sent it, and is a
success only if both the sender and the bits are right. Its pressure shows on the wheel that was
named.

| With `--noise 0.5` | intact | repaired | wrong | gave up |
|-|-:|-:|-:|-:|
| Told the wheel | 14,388 | 73,381 | 2,996 | 9,235 |
| `--roster` | 14,388 | 82,052 | 1,651 | 1,909 |

## Speed
bench/day.stet times a receiver's long day with those six sensors, and a budget of 10,000 guesses.
These are the best of several runs on a Xeon server with AVX-512. With only AVX2, the decoder takes
up to 70% longer.

| | The decoder alone, on one core | The whole lorry, on four |
|-|-:|-:|
| 5,000,000 messages at noise 0.38 | 0.30 s | 0.8 s |
| 100,000 messages at noise 0.5 | 0.25 s | 0.27 s |
| 2,000 lost CRC-24 messages again, with a budget of 1,000,000 | 0.024 s | |

Most of the lorry's work is drawing the noise, so a long drive has other cores do that ahead of the
one decoder. The counts are the same on any number of cores. On one, the first row takes 1.9 s.

bench/main.stet times 100-bit messages with 40 checks:

| | `decode`, testing the same checks | `decode_linear` |
|-|-:|-:|
| An intact message | 27 ns | 27 ns |
| A mildly noisy message, on average | 95 ns | 46 ns |
| Each guess of a search of up to 10,000 | 11 ns | 0.3 ns |
| Each guess of a search of 10,000,000 | 33 ns | 0.2 ns |

- **`decode`** is quickest for the first 24,000 guesses at a message of up to 128 bits. Most of that
  time is your test's, so it pays to read many bits at once, as demo/codes.stet does.
- **`decode_linear`** compares 32 patterns' syndromes at a time, for the first 9 million guesses or
  so. After that, or once the ranks add up to over 127, a guess takes a few nanoseconds. Going
  through every pattern of a message of about 20 bits takes 10 to 40 ns a guess.
- **`decode_roster`** uses neither the listed patterns nor the sieve, so a guess takes a few
  nanoseconds with checks, and about 30 without. The lorry's default drive takes 0.1 s with
  `--roster`. It goes through the roster again for each score, so in bench/roster.stet a damaged
  frame takes 7 µs with 6 senders, 0.8 ms with 1,000 whose ids are alike, and 1.1 ms with 10,000
  whose ids are random. A sure level adds a pass for each candidate and score. It can save more, by
  ruling senders out: those 1,000 alike take 0.3 ms with one. But if it leaves many candidates with
  few guesses each, it costs time, as "Leaving sure bits alone" shows.
- **A million bits from one sender** take 0.6 s at most for 10,000 guesses in
  bench/long_frames.stet, wherever the known bits lie and however many differ. Your test's time is
  extra. So is a pass over the frame for each 32 checks after the first 32, whenever a guess passes
  those.
- **A decoder** for more than 20 bits holds about 100 KB, and takes 2 µs to make, so keep one. The
  package also adds 150 KB of listed patterns to your program.
- **Parity checks** take a bit of memory for each check and each bit of the message, however sparse
  they are. That's tiny for a short code, but about 260 MB for 32,400 checks on 64,800 bits.

## What's proved
These hold for messages of every length, for every budget, and for any test that goes only by its
arguments. They're proved of the tuned code itself, and not of a simpler model.

For every call:
- **A call is refused just when its arguments are bad,** and so is a list of checks, a list of
  senders or a level.
- **The bits are left as they arrived** on giving up or refusing.
- **The ranks follow the confidences,** from the least trusted bit, and a tie goes to the earlier.
- **The order has every pattern once,** by sum, then by number of flips, then by lowest ranks.
- **Parity checks mean what you listed.** A message of the code's length passes them just when each
  one holds.
- **Decoding ends, never panics and allocates nothing,** unless your own test is to blame.

Without a roster:
- **A message that's found passes your test,** and with `decode_linear`, your checks too.
- **`decode` calls your test on each guess in order,** and on nothing else. It stops at the first
  that's valid, and never makes more calls than the budget.
- **`decode_linear` gives the same outcome and message** as `decode` does with a test of its checks.
  It only asks your further rule about guesses that pass them, and no more often than the budget.
- **A repair's `guesses` and `flips` are right,** and no valid message has a lower sum of ranks.
- **The reason for giving up is true.** `out_of_budget` means that the whole budget went on invalid
  guesses, and some are left. `no_valid_message` means that no message of that length is valid.

With a roster:
- **A message that's found** names a candidate, has all of that sender's known bits, and passes its
  checks and your test.
- **The order has each candidate's every guess once,** by score, then by place, then by pattern.
- **You get the first valid guess within the budget,** and its `sender`, `guesses` and `flips` are
  right. No candidate has a valid message with a lower score.
- **The reason for giving up is true.** It's `unknown_sender` just when there's no candidate.
  `out_of_budget` means the same as above, and `no_valid_message` means that no candidate has a
  valid message.
- **Checks change no answer,** compared with leaving them to your test. That test is only asked
  about a candidate's messages that have its known bits and pass its checks.

With a sure level:
- **Sure bits stay as they arrived,** in your frame and in all that your test is asked about.
- **A level only drops the guesses that would change a sure bit.** The rest come once each, in the
  order that they have with no level.
- **The roster's rules hold for the guesses that are left.** So a message that changes a sure bit
  may be valid even after `no_valid_message`, or have a lower score than the one that you get.
- **A level above every confidence** gives the same outcome and message as no level.

In the lorry:
- **Each message is counted once, under its own wheel, as it's decoded.** It's `gave up` just when
  the decoder gave up. Otherwise it's a success if the receiver has exactly the bits that were sent,
  and named no other wheel. If not, it's `wrong`. Of the counts at the end of a drive, only their
  total is proved.

The main claims are in noiseguess.stet, proved.stet and demo/lorry.stet. They go by the definitions
in order.stet, messages.stet, ranking.stet, parity.stet, rosters.stet, lineups.stet and levels.stet,
and by a few short ones in proofs/, such as `rank_of` and `passes`. The lemmas there don't have to
be read.

### Where the proofs stop
- **A test that keeps state or uses a port,** such as one that counts its calls or prints, isn't
  covered. Stet proves a function for the tests that it's given, and the one in proved.stet stands
  for all that go only by their arguments. To rely on a rule in your own proofs, claim it on your
  function that decodes.
- **What your test is asked, and how often,** is proved of two one-line helpers that call it, `ask`
  and `ask_about`. That they pass each guess on once, and that nothing else calls it, is only
  tested.
- **A program that says `must not panic` can't be released** if that line covers a call of the
  decoder, since Stet doesn't use the package's claims for it. Say `must only panic explicitly`, and
  put `claim never panics` on your function that decodes, as slow/importer.sh does.
- **Running out of memory** in `Decoder.new`, `ParityChecks.new` or `Roster.new` isn't ruled out.
- **The listed patterns** are worked out when the program is built, which stops if they don't fit.

Some indexes and sums are still checked at run time, though in the package they're proved never to
fail. Those in the demo and the benchmarks aren't all proved.

## What's only tested
- Which error a refusal gives, which sender it names, and its wording.
- That `decode_linear` and `decode_roster` ask your test about each guess that passes the checks
  once, in order, and about none after the first valid one or past the budget. Their answers are
  proved.
- That no time goes on the patterns that a sure level drops, and how long a million bits take.
- That a roster of one sender with no known bits gives the answer of the calls without a roster.
- That a long search uses the sieve, and that the sieve decides a sum when it can. Only the
  benchmarks show that this saves time.
- The demo's codes, its roster, its noise and its table. The codes and the drive are compared with
  plain versions that go a bit at a time. That the drive ends, and that it tells `intact` from
  `repaired` and shows the right pressure, are only tested too.

The tests also check what's proved, on the built program and against a plain decoder that shares no
code with it. They compare each of the first 100,000 guesses at lengths from 20 to 129 bits, plant
repairs over ten million guesses deep, and go through all 4 million patterns of 22 bits. They
compare the first 100,000 guesses for rosters of six senders too. With a level, they drop each plain
guess that changes a sure bit, and compare the rest.

`stet prove --thorough` takes several minutes. After changing the search, run slow/importer.sh too,
which sees that another program can still add the package and be released without those proofs.
