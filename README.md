# noiseguess
A decoder that repairs short messages in any code. Give it the received bits, a confidence for each,
and a test for valid messages. It ranks the bits from the least trusted upward, and flips sets of
them in order of their summed ranks, until the test passes or the budget of guesses runs out. The
method is known as ORBGRAND.

## Using it
Add the package to your program with `stet add PATH/TO/THIS/FOLDER radio/noiseguess`.

```stet
import radio/noiseguess { Decoder, ParityCheck, ParityChecks }

// Any rule can be a code. In this one, a valid message has exactly three bits set.
fn has_three_set(message: [Bool]) -> Bool { message.count(bit => bit) == 3 }

fn main() {
  var decoder = Decoder(max_bits: 128)  // Make one, and use it for every message and code.
  confidences: [F32; 7] = [0.2, 3.0, 2.5, 2.8, 3.1, 2.9, 0.1]

  var bits = [true, true, true, false, false, false, true]
  match decoder.decode(edit bits, confidences, 1_000, has_three_set) {
    :found(repair) => Console.print("{bits} on guess {repair.guesses}")
    :gave_up(reason) => Console.print("gave up: {reason.name}")
  }

  // A linear code, such as this Hamming code, can give its parity checks in place of a test.
  hamming = ParityChecks(7, [
    ParityCheck { positions: [0, 2, 4, 6] },
    ParityCheck { positions: [1, 2, 5, 6] },
    ParityCheck { positions: [3, 4, 5, 6] },
  ])

  var word = [true, true, true, false, false, true, false]
  match decoder.decode_linear(edit word, confidences, 1_000, hamming) {
    :found(repair) => Console.print("{word} on guess {repair.guesses}")
    :gave_up(reason) => Console.print("gave up: {reason.name}")
  }
}
```
```text
[true, true, true, false, false, false, false] on guess 2
[false, true, true, false, false, true, true] on guess 5
```

- **The bits are repaired in place.** They only change if the outcome is `:found`.
- **Giving up** is `:out_of_budget`, or `:no_valid_message` if every pattern was tried.
- **A confidence** is 0 or more, and only their order matters. For a log-likelihood ratio, pass its
  absolute value. A negative or NaN one, or a list of the wrong length, fails with an `InputError`.
- **The budget** counts the first guess, which is that the bits arrived intact.
- **A valid message may still be the wrong one.** Under heavy noise, a code with `r` check bits
  passes about one guess in 2^r by luck, so keep the budget far below 2^r.
- **Parity checks** can be any in number. Give one `is_odd: true` if it wants an odd count, as some
  of a CRC's do. demo/codes.stet works out a CRC's checks from its encoder. If a valid message has
  to meet another rule too, pass that test as `decode_linear`'s last argument.

## The lorry
The demo simulates six tyre-pressure sensors, each with its own code, and one receiver. Gaussian
noise is added to every bit, and more of it for the wheels that are further from the cab.

```text
$ stet build demo/main.stet -o tmp/lorry
$ tmp/lorry
wheel        code         bits     sent  intact  repaired  wrong  gave up  last kPa
front left   Hamming        88   16,667  14,361     2,303      3        0       853
front right  parity grid    99   16,667  14,056     2,611      0        0       848
drive left   CRC-16         96   16,667  11,094     5,573      0        0       758
drive right  Fletcher-16    96   16,667  11,123     5,533     11        0       763
rear left    CRC-24        104   16,666   6,942     9,711      0       13       897
rear right   mod 1000003   100   16,666   7,229     9,359     68       10       536
all                             100,000  64,805    35,090     82       23
```
`wrong` counts messages that were valid, but weren't the ones sent. To see many more of those, run
`tmp/lorry --noise 0.6 --messages 6000`. `--help` lists the other options.

## Speed
bench/day.stet times a receiver's long day with those six sensors, and a budget of 10,000 guesses.
These are the best of several runs on a Xeon server with AVX-512. With only AVX2, the decoder takes
up to 70% longer.

| | The decoder alone, on one core | The whole lorry, on four |
|-|-:|-:|
| 5,000,000 messages at noise 0.38 | 0.30 s | 0.8 s |
| 100,000 messages at noise 0.5 | 0.25 s | 0.27 s |
| 2,000 lost CRC-24 messages again, with a budget of 1,000,000 | 0.024 s | |

Most of the lorry's work is drawing the noise, so a long drive has other cores do that ahead of the
one decoder. The counts are the same on any number of cores. On one, the first row takes 1.9 s.

bench/main.stet times 100-bit messages with 40 checks:

| | `decode`, testing the same checks | `decode_linear` |
|-|-:|-:|
| An intact message | 27 ns | 27 ns |
| A mildly noisy message, on average | 95 ns | 46 ns |
| Each guess of a search of up to 10,000 | 11 ns | 0.3 ns |
| Each guess of a search of 10,000,000 | 33 ns | 0.2 ns |

- **`decode`** is quickest for the first 24,000 guesses at a message of up to 128 bits. Most of that
  time is your test's, so it pays to read many bits at once, as demo/codes.stet does.
- **`decode_linear`** compares 32 patterns' syndromes at a time, for the first 9 million guesses or
  so. After that, or once the ranks add up to over 127, a guess takes a few nanoseconds. Going
  through every pattern of a message of about 20 bits takes 10 to 40 ns a guess.
- **A decoder** for more than 20 bits holds about 100 KB, and takes 2 µs to make, so keep one. The
  package also adds 150 KB of listed patterns to your program.
- **Parity checks** take a bit of memory for each check and each bit of the message, however sparse
  they are. That's tiny for a short code, but about 260 MB for 32,400 checks on 64,800 bits.

## What's proved
These hold for messages of every length, for every budget, and for any test whose answer depends
only on the message. They're proved of the tuned code itself, with its lists, rough keys and sieve.

- **A message that's found passes the code's test.** One from `decode_linear` passes its checks and
  your further rule, and `ParityChecks.accepts` is true of a message of the code's length just when
  each check that you listed holds.
- **The ranks follow the confidences,** from the least trusted bit, and a tie goes to the earlier.
- **The order has every pattern once,** by sum, then by number of flips, then by lowest ranks.
- **`decode` calls your test on each guess of that order in turn,** and on nothing else. It stops at
  the first that's valid, and never makes more calls than the budget.
- **`decode_linear` gives the same outcome and message** as `decode` does with a test of its checks.
  It only asks your further rule about guesses that pass them, and no more often than the budget.
- **A repair's `guesses` and `flips` are right,** and no valid message has a lower sum of ranks.
- **Giving up is true.** `out_of_budget` means that the whole budget went on invalid guesses, and
  that some patterns are left. `no_valid_message` means that no message of that length is valid.
- **The bits are left as they arrived** on giving up or refusing.
- **A call is refused just when its arguments are bad,** and so is a list of checks.
- **Decoding ends, never panics and allocates nothing,** unless your own test is to blame.
- **The simulation counts each message once,** under its own wheel. It's counted as `gave up` just
  when the decoder did. Otherwise it's a success if the receiver has just the bits that were sent,
  and `wrong` if it doesn't.

The claims are in noiseguess.stet and proved.stet, and they go by the definitions in order.stet,
messages.stet, ranking.stet and parity.stet. The lemmas in proofs/ don't have to be read.

### Where the proofs stop
- **A test that keeps state or uses a port** isn't covered by the claims about which messages are
  valid. Stet also proves a function separately for each test that it's given. proved.stet gives it
  one that it knows nothing about, but to use a claim in your own proofs, put one on your function.
- **Calls of your test** are counted at the helper `ask`. Every call goes through that today, but
  only the tests would notice one that went around it.
- **A program that says `must not panic` can't be released** if that line covers a call of the
  decoder, since Stet doesn't use the package's claims for it. Say `must only panic explicitly`, and
  put `claim never panics` on your function that decodes, as slow/importer.sh does.
- **Running out of memory** in `Decoder.new` or `ParityChecks.new` isn't ruled out.
- **The listed patterns** are worked out when the program is built, which stops if they don't fit.

Some indexes and sums are still checked at run time, though in the package they're proved never to
fail. Those in the demo and the benchmarks aren't all proved.

## What's only tested
- Which error a refusal gives, and its wording.
- That `decode_linear` asks your further rule about each guess once, and in order.
- That a long search uses the sieve, and that the sieve decides a sum when it can. Only the
  benchmarks show that this saves time.
- The demo's codes, its noise and its table. The codes and the drive are compared with plain
  versions that go a bit at a time. That the drive ends, and that it tells `intact` from `repaired`
  and shows the right pressure, are only tested too.

The tests also check what's proved, on the built program and against a plain decoder that shares no
code with it. They compare each of the first 100,000 guesses at lengths from 20 to 129 bits, plant
repairs over ten million guesses deep, and go through all 4 million patterns of 22 bits.

`stet prove --thorough` takes several minutes. After changing the search, run slow/importer.sh too,
which sees that another program can still add the package and be released without those proofs.
