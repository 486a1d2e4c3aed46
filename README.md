# noiseguess
This Stet package repairs short messages that were damaged on their way, in any code that you can
write a test for. You give it the bits that arrived, a confidence for each, and that test. It ranks
the bits from the least trusted upward, and flips sets of them in order of their summed ranks, until
the test passes or your budget of guesses runs out. The method is known as ORBGRAND.

It can also use three things that you may know:
- **Parity checks** describe a linear code, such as a CRC, and make a long search far quicker.
- **A roster** lists your senders and their known bits, such as ids. The decoder then says which one
  sent the message.
- **A sure level** goes with a roster, and is the confidence from which a bit is never changed.

The demo, called the lorry, simulates six tyre-pressure sensors that each use a different code. Most
of the figures below come from those codes. Their *noise* is Gaussian, and is given as a standard
deviation where a bit is sent as +1 or -1.

## Repairing a message
Add the package to a Stet program with `stet add PATH/TO/THIS/FOLDER radio/noiseguess`. It has no
exports for other languages.

```stet
import radio/noiseguess { Decoder }

// Any rule can be a code. In this one, a valid message has exactly three bits set.
fn has_three_set(message: [Bool]) -> Bool { message.count(bit => bit) == 3 }

fn main() {
  var decoder = Decoder(max_bits: 128)  // Make one, and use it for every message and code.
  var bits = [true, true, true, false, false, false, true]
  confidences: [F32; 7] = [0.2, 3.0, 2.5, 2.8, 3.1, 2.9, 0.1]
  match decoder.decode(edit bits, confidences, 1_000, has_three_set) {
    :found(repair) => Console.print("{bits} on guess {repair.guesses}")
    :gave_up(reason) => Console.print("gave up: {reason.name}")
  }
}
```
```text
[true, true, true, false, false, false, false] on guess 2
```

The budget here is 1,000 guesses. The first guess, which counts against it, is that the bits arrived
intact. The second flips the least trusted bit, and that repairs `bits` in place. If the decoder
gives up, the reason is `:out_of_budget`, or `:no_valid_message` if every guess was tried.

A confidence is 0 or more, and only their order matters. For a log-likelihood ratio, pass its
absolute value. A negative or NaN one, or a list of the wrong length, fails with an `InputError`.

A valid message isn't always the one that was sent, so read [Wrong messages](#wrong-messages) before
you choose a budget.

## What's proved
These hold for messages of every length, for every budget, and for any test that goes only by its
arguments. They're proved of the tuned code itself, and not of a simpler model.

These hold for every call:
- A call is refused just when its arguments are bad, and so is a list of checks, a list of senders
  or a level. On refusing or giving up, the decoder leaves your bits as they arrived.
- The ranks follow the confidences, and a tie goes to the earlier bit. The order has every set of
  flips once, by its sum of ranks, then by its size, and then by its lowest ranks.
- You get the first guess within the budget that passes your test and any parity checks, and its
  `guesses` and `flips` are right. Without a roster, no valid message has a lower sum of ranks.
- The reason for giving up is true. `:out_of_budget` means that the whole budget went on invalid
  guesses, and some are left. Without a roster, `:no_valid_message` means that no message of that
  length is valid.
- Parity checks mean what you listed, and give the same answer as a test of them would. Your own
  test is only asked about guesses that pass them.
- Without a roster, your test is never called more often than the budget. `decode` calls it on each
  guess in order, up to the first valid one, and on nothing else.
- Decoding ends, never panics and allocates nothing, unless your own test is to blame.

With a roster, a *candidate* is a sender that has the message's length, and no more known bits that
arrived different than it tolerates. These hold too:
- A repair names the candidate whose guess it was, and has all of that sender's known bits. Your
  test is only asked about a candidate's messages that have them too.
- The order has each candidate's every guess once, by the [score](#a-roster-of-senders) that says
  how unlikely it is. No candidate has a valid message with a lower score than the one you get.
- The reason is `:unknown_sender` just when there's no candidate, and `:no_valid_message` means that
  no candidate has a valid message.
- With a sure level, the sure bits stay as they arrived, in your message and in all that your test
  is asked about. The level only drops the guesses that would change one, and the rest keep their
  order. The rules above then speak only of the messages that keep the sure bits.
- A level above every confidence gives the same answer as no level.

The lorry is proved to count each message once, under its own wheel, as it's decoded. It counts as
given up just when the decoder gave up. Otherwise it's a success if the receiver has exactly the
bits that were sent and named no other wheel, and it's wrong if not. Of the counts at the end of a
drive, only their total is proved.

### Where the proofs stop
- A test that keeps state or uses a port, such as one that counts its calls or prints, isn't
  covered. To rely on a rule in your own proofs, claim it on your function that decodes.
- What your test is asked, and how often, is proved of two one-line helpers that call it, `ask` and
  `ask_about`. That they pass each guess on once, and that nothing else calls it, is only tested.
- A program can't be released if its `must not panic` covers a call of the decoder. Say `must only
  panic explicitly`, and put `claim never panics` on your function that decodes, as slow/importer.sh
  does.
- Making a decoder, parity checks or a roster may run out of memory, which ends the program. So
  limit a `max_bits` that comes from outside.
- The first 24,000 or so sets of flips are listed when your program is built. That they fit in their
  tables is checked then, and the build stops if they don't.
- Some indexes and sums are still checked at run time. In the package they're proved never to fail,
  but in the demo and the benchmarks they aren't all proved.

## What's only tested
- Which error a refusal gives, which sender it names and how it's worded are only tested.
- With parity checks or a roster, the answer is proved. It's only tested that your test is asked
  about each guess that passes the checks once, in order, and about none after the first valid one
  or past the budget.
- It's only tested that a roster of one sender with no known bits gives the same answer as no
  roster.
- Nothing about speed is proved. Tests time a million bits, and see that no time goes on the guesses
  that a level drops. They also see that a long search by parity checks rules out whole sums of
  guesses at once, but only the benchmarks show that this saves time.
- The lorry's codes, roster, noise and table are only tested. So is that a drive ends, tells an
  intact message from a repaired one, and shows the right pressure.

The tests also check what's proved, against a plain decoder that shares no code with the real one.
They compare the first 100,000 guesses at lengths from 20 to 129 bits, with and without a roster,
and plant repairs over ten million guesses deep.

## Wrong messages
**Noise can turn one valid message into another.** Under heavy noise, a code with `r` check bits
passes about one guess in 2^r by luck, but that's no upper limit. A code with valid messages only a
few flips apart does far worse, at any budget that reaches them. At noise 0.5 and a budget of 100,
that figure allows the lorry's mod 1000003 wheel about 10 wrong messages in 100,000, and it has 990.
So keep the budget far below 2^r, and measure your own code at your worst noise.

**Equal confidences rank the bits by position,** so several early flips come before one late one.
With the lorry's 88-bit Hamming code and a budget of 10,000, a single wrong bit is repaired in only
28 positions, while 36 give up and 24 give a wrong message. If you have no confidences, and your
code can mend any one bit, have your test also require that a message differs from what arrived in
one bit at most. Then none of those is wrong, but 10,000 guesses only reach the first 42 bits. All
88 take a budget of 1,617,800, and 104 take 6,850,600.

## Parity checks
A linear code, such as this Hamming code, can give its checks in place of a test.

```stet
import radio/noiseguess { Decoder, ParityCheck, ParityChecks }

fn main() {
  hamming = ParityChecks(7, [
    ParityCheck { positions: [0, 2, 4, 6] },
    ParityCheck { positions: [1, 2, 5, 6] },
    ParityCheck { positions: [3, 4, 5, 6] },
  ])

  var decoder = Decoder(max_bits: 128), bits = [true, true, true, false, false, true, false]
  match decoder.decode_linear(edit bits, [0.2, 3.0, 2.5, 2.8, 3.1, 2.9, 0.1], 1_000, hamming) {
    :found(repair) => Console.print("{bits} on guess {repair.guesses}")
    :gave_up(reason) => Console.print("gave up: {reason.name}")
  }
}
```
```text
[false, true, true, false, false, true, true] on guess 5
```

There can be any number of checks. Each wants an even count of ones, unless it says `is_odd: true`,
as some of a CRC's do. demo/codes.stet works out a CRC's checks from its encoder. If a valid message
has to meet another rule too, pass that test as `decode_linear`'s last argument.

## A roster of senders
If you know your sensors' ids, but not which one spoke, list them in a roster. The decoder then
spends no guesses on ids that you don't have.

```stet
import radio/noiseguess { Decoder, KnownBit, ParityCheck, ParityChecks, Roster, Sender }

fn id(first: Bool, second: Bool) -> List<KnownBit> {
  [KnownBit { position: 0, value: first }, KnownBit { position: 1, value: second }]
}

// Sender 0's check is its whole code. Sender 1's messages have exactly three bits set.
fn is_valid(sender: Size, message: [Bool]) -> Bool { sender == 0 or message.count(bit => bit) == 3 }

fn main() {
  even = ParityChecks(5, [ParityCheck { positions: [0, 1, 2, 3, 4] }])
  roster = Roster([  // Make it once.
    Sender { bits: 5, known: id(false, false), tolerance: 1, checks: even },
    Sender { bits: 5, known: id(false, true), tolerance: 1 },
  ])

  var decoder = Decoder(max_bits: 128), bits = [false, true, true, false, false]
  match decoder.decode_roster(edit bits, [5.0, 1.0, 2.0, 3.0, 4.0], 1_000, roster, is_valid) {
    :found(repair) => Console.print("{bits} from sender {repair.sender} on guess {repair.guesses}")
    :gave_up(reason) => Console.print("gave up: {reason.name}")
  }
}
```
```text
[false, false, false, false, false] from sender 0 on guess 4
```

Your test is told the sender's place in the roster, from 0. If that sender's checks are its whole
code, return true for it. `Roster(…)` fails with a `RosterError` that names the sender, if a known
position is repeated or past the end, or if its checks are for another length.

A guess puts a candidate's known bits right, and flips a set of its other bits, which are ranked
among themselves. Its *score* is the sum of those ranks, plus the ranks in the whole message of the
known bits that it put right. A repair's `flips` counts both kinds. All the candidates share one
budget and one order, which goes by score, then by place, and then as it does without a roster.

### Choosing a tolerance
A sender's tolerance is how many of its known bits may arrive different. Too low a one loses your
own messages. Too high a one lets in a stranger's, which then use up the budget and may be
"repaired" into a wrong message. So take the lowest that loses few enough of your own at your worst
noise. These are the chances for a 32-bit id:

| Tolerance | Yours lost, with 1% of bits wrong | With 5% wrong | Random ids let in, per sender |
|-:|-:|-:|-:|
| 0 | 1 in 4 | 4 in 5 | 1 in 4 billion |
| 2 | 1 in 250 | 1 in 5 | 1 in 8 million |
| 4 | 1 in 62,000 | 1 in 49 | 1 in 100,000 |
| 6 | 1 in 37 million | 1 in 1,200 | 1 in 3,700 |
| 8 | 1 in 44 billion | 1 in 52,000 | 1 in 290 |

Strangers get in far more often than that if their ids are close to yours, as serial numbers are, or
if they share your other known bits, such as a header.

**Your own senders can be mixed up if their ids are close.** In bench/close_ids.stet, two senders
with the Hamming code and 32-bit ids send 100,000 messages at noise 0.5. The wrong one is named for
736 if their ids differ in one bit, 116 if in two, 2 if in four, and none if in 8 or 16. So choose
ids that differ in many bits. A stronger code helps too, and CRC-16 cuts those 736 to 40.

### Leaving sure bits alone
Only a bit's rank counts, so a search will flip it however clearly it arrived. To stop that, give a
`SureLevel`, which can differ for each message. A bit is *sure* if its confidence is at or above the
level. In the roster's example, you would import `SureLevel` and write:

```stet
confidences: [F32; 5] = [5.0, 1.0, 2.0, 3.0, 4.0]
outcome = decoder.decode_roster(edit bits, confidences, 1_000, roster, is_valid, SureLevel(3.0))
```

That finds the same message. A guess that would change a sure bit costs none of the budget, and a
repair doesn't count it. A level of 0 makes every bit sure, and one of infinity only the infinite
confidences. `SureLevel(…)` fails with a `LevelError` if it's negative or NaN.

**Too low a level loses messages that could have been repaired.** At `SureLevel(2.0)`, this repair
would have to flip a sure bit, so the decoder gives up with `:no_valid_message` after two guesses.
Other messages may be repaired into a less likely one. So choose a level that a wrong bit hardly
ever reaches.

A candidate has no guesses if one of its known bits arrived different and is sure. It's still a
candidate, so a level never makes the reason `:unknown_sender`, even for a stranger's message.

## The lorry
One receiver in the cab hears all six sensors, with more noise from the wheels that are further off.

```text
$ stet build demo/main.stet -o tmp/lorry
$ tmp/lorry
wheel        code         bits     sent  intact  repaired  wrong  gave up  last kPa
front left   Hamming        88   16,667  14,361     2,303      3        0       853
front right  parity grid    99   16,667  14,056     2,611      0        0       848
drive left   CRC-16         96   16,667  11,094     5,573      0        0       758
drive right  Fletcher-16    96   16,667  11,123     5,533     11        0       763
rear left    CRC-24        104   16,666   6,942     9,711      0       13       897
rear right   mod 1000003   100   16,666   7,229     9,359     68       10       536
all                             100,000  64,805    35,090     82       23
```
`wrong` counts messages that were valid, but weren't the ones sent. To see many more of those, run
`tmp/lorry --noise 0.6 --messages 6000`. `--help` lists the other options. The counts are the same
on any number of cores.

With `--roster`, the receiver isn't told the wheel. Its roster has the six wheels, each with its
32-bit id known and a tolerance of 6. A message's pressure shows on the wheel that was named.

| With `--noise 0.5` | intact | repaired | wrong | gave up |
|-|-:|-:|-:|-:|
| Told the wheel | 14,388 | 73,381 | 2,996 | 9,235 |
| `--roster` | 14,388 | 82,052 | 1,651 | 1,909 |

## Speed and memory
These are the best of several runs of the programs in bench/, on a Xeon server with AVX-512. With
only AVX2, the decoder takes up to 70% longer. bench/day.stet uses the lorry's six codes and a
budget of 10,000. Most of the whole lorry's work is drawing the noise, which other cores help with.

| | The decoder alone, on one core | The whole lorry, on four |
|-|-:|-:|
| 5,000,000 messages at noise 0.38 | 0.30 s | 0.8 s |
| 100,000 messages at noise 0.5 | 0.25 s | 0.27 s |

bench/main.stet times 100-bit messages with 40 parity checks.

| | `decode`, testing the same checks | `decode_linear` |
|-|-:|-:|
| An intact message | 27 ns | 27 ns |
| A mildly noisy message, on average | 95 ns | 46 ns |
| Each guess of a search of up to 10,000 | 11 ns | 0.3 ns |
| Each guess of a search of 10,000,000 | 33 ns | 0.2 ns |

- `decode` is quickest for the first 24,000 guesses at a message of up to 128 bits. Most of that
  time is your test's, so it pays to read many bits at once, as demo/codes.stet does.
- `decode_linear` is quickest for the first 9 million guesses or so. After that, or once the ranks
  add up to over 127, a guess takes a few nanoseconds. Going through every guess at a message of
  about 20 bits takes 10 to 40 ns for each.
- `decode_roster` takes a few nanoseconds a guess with checks, and about 30 without. It goes through
  the roster again for each score. So in bench/roster.stet, a damaged message takes 7 µs with 6
  senders, 0.8 ms with 1,000 whose ids are alike, and 1.1 ms with 10,000 whose ids are random.
- A sure level can save time by ruling senders out, and those 1,000 alike take 0.3 ms with one. But
  it costs time if it leaves many candidates with few guesses each. There, 10,000 guesses among
  1,000 senders take 2.2 ms, and the 6,768 that one level leaves take 5.7 ms. So with a large
  roster, time your own messages both ways.
- A million bits from one sender take 0.6 s at most for 10,000 guesses in bench/long_frames.stet.
  Your test's time is extra. So is a pass over the message for each 32 checks after the first 32,
  whenever a guess passes those.
- A decoder for more than 20 bits holds about 100 KB, and takes 2 µs to make, so keep one. The
  package also adds 150 KB of tables to your program.
- Parity checks take one bit of memory for each check and each bit of the message, however sparse
  they are. That's tiny for a short code, but about 260 MB for 32,400 checks on 64,800 bits.

## Changing the package
AGENTS.md says where the code, the claims and each kind of test are. NOTES.md has the rules that a
change has to keep.
