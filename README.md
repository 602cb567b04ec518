# timetags

A photon counter reports each photon as a short record, which isn't yet a time that you can use. This
Stet package turns a stream of those records into full timestamps, corrected for each detector's cable
delay. It also tells you when data was lost, and it can count coincidences while the stream runs.

- A **tick** is one step of the counter's clock, such as a picosecond. Timestamps count ticks.
- A **word** is one record of the stream. A photon's word holds a detector number and a short clock
  reading. The stream's other words are **markers**.
- A **rollover** is a marker that says that the clock has wrapped back to 0. The ticks from one rollover
  to the next are the **period**.
- A **loss marker** says that the counter dropped some photons, usually because its buffer was full.

## Unpack a stream

Add the package to a project with `stet add PATH/TO/THIS/FOLDER lab/timetags`, which takes a minute or
two the first time. Then put this in src/main.stet, and run `stet run src/main.stet`. It describes the
counter's words, pushes the stream in chunks of any size, and takes the results.

```stet
import lab/timetags { Detector, Field, Layout, Marker, Unpacker }

fn main() {
  // A 16-bit word has four bits of detector above twelve bits of clock.
  layout = Layout {
    word_bytes: 2,
    detector: Field { lowest_bit: 12, width: 4 },
    clock: Field { lowest_bit: 0, width: 12 },
    markers: [
      Marker { mask: 0xffff, value: 0xf000, meaning: :rollover },
      Marker { mask: 0xffff, value: 0xf001, meaning: :loss },
    ],
  }

  var unpacker = Unpacker(layout, [Detector { number: 1 }, Detector { number: 2, delay: 30 }])
  unpacker.push([0x64, 0x10, 0x78, 0x20, 0x00])  // Two photons, and half of a rollover.
  unpacker.push([0xf0, 0x04, 0x10, 0x01, 0xf0, 0x68, 0x20])  // A photon, a loss, and a photon.
  unpacker.finish()

  Console.print("{unpacker.take_by_detector()}")  // [[100, 4100], [90, 4170]]
  for loss in unpacker.take_losses() { Console.print("{loss.start}..{loss.end}") }  // 4070..4201
  Console.print("{unpacker.observation().ticks}")  // 4070
}
```

A timestamp is `rollovers * period + clock reading - delay`, so an early one may be negative. The
program prints each detector's timestamps, then the interval in which photons may have been lost, and
then how many ticks were observed outside it.

demo/main.stet is a fuller start, which prints a live rate of entangled pairs. Build it with
`stet build demo/main.stet -o tmp/demo`, and run `tmp/demo`.

## How far you can trust it

The timestamps, their order, the losses, the observation time, the tallies and the errors are proved to
be those of a plain decoder that reads one word at a time. That holds for every layout and stream,
however you cut it into chunks. Speed and memory use are only tested, and so is how close a measured
rate comes to the light's true one. Nothing has been tried on a real counter's recordings, so check that
yours keeps to the [Limits](#limits). The [full list](#whats-proved-and-whats-tested) comes later.

## Calls

| Call | What it does |
|-|-|
| `Unpacker(layout, detectors)` | Fails with a `SetupError` if they don't make sense. |
| `Unpacker.with_tallies(layout, detectors, tallies)` | Does the same, and then fails with a `TallyError` if a tally is wrong, which says which one and why. |
| `push(chunk)` | Decodes more bytes. A bad word ends the stream with a `StreamError`, which says which word it was and why. What came before it can still be taken. |
| `take_by_detector()` | Takes every timestamp so far, with a list for each detector in the order that you listed them. |
| `take_ordered()` | Takes the events that no earlier one can still precede, as one list of `Event { time, detector }`. `detector` is its number. Ties are in the order that you listed the detectors. |
| `take_losses()` | Takes the loss intervals that can't grow any more. Each includes its `start` and not its `end`. |
| `observation()` | Returns the `window` of time that every detector has been heard for, and how many of its `ticks` lie outside all losses. |
| `tallies()` | Returns each tally's `Totals { ticks, heralds, counts }` so far, in the order that you listed them. It changes nothing. |
| `finish()` | Ends the stream, which releases the last events and losses, so take them afterward. It fails if the stream ends inside a word. |

Each photon is handed out once, by either of the calls that take photons, and stays in memory until then.

## Layouts

- A word has 1 to 8 bytes, and is little-endian unless you give `byte_order: :big_endian`.
- The detector field has up to 16 bits, and the clock field up to 32. They mustn't overlap. If the clock
  wraps before its field is full, give its `period`.
- A word is the first of the `markers` for which `word & mask == value`. A word that fits a marker is
  never a photon, even if its detector is listed.
- A marker's mask must lie inside the word, and its value inside its mask. It means `:rollover`, `:loss`,
  `:ignored`, or `:rollovers(field)` if it holds a count of 1 to 32 bits.
- A rollover count of 0 is no rollover. If your counter means 1 by it, list a `:rollover` marker for that
  word first.
- No detector may be listed twice, and a photon from one that you didn't list is an error. To drop a
  detector's photons, give them an `:ignored` marker.
- The clock may run to 2^62 ticks, which is 53 days of picoseconds. A delay may be up to 2^60 ticks
  either way.

## Losses

A loss marker carries no time. So a loss runs from the photon before the marker to the photon after it,
whatever rollovers lie between, and is widened to cover every detector's delay. If the stream ends first,
it runs to the end of the last period. That may exclude too much time, but not too little.

Photons that did arrive are always handed out, even inside a loss or outside the window. So measure a
rate with a tally, which leaves those out. If you count by hand, wait until the stream has ended. Until
then, the window may end inside a loss that `take_losses` is still holding back, and counting that loss's
photons would make the rate too high.

## Tallies

A `Tally` counts coincidences between a `herald` detector and any number of `partners`. An offset is a
partner's timestamp minus the herald's, and bin k holds the `width` offsets from
`first_offset + k * width` on. There may be 1 to 65,536 `bins`, whose offsets may reach 2^60 ticks either
way.

A tick is *observed* if it's in the observation window and in no loss, even one that can't be taken
yet. A tick t is *usable* if every tick from t + min(0, first offset) to t + max(0, last offset) is
observed, both included, and no lost tick is less than the tally's [hold-off](#afterpulses) before those.
A tally's totals run from the start of the stream, and leave out the photons that its hold-off ignores:

- `ticks` is how many ticks are usable.
- `heralds` is how many of the herald's photons have a usable timestamp.
- `counts` says, for each bin, how many of those heralds have a photon from every partner in it.

So a count divided by `ticks` is a rate, and with no partners it's a singles rate. No figure ever goes
down, so for a recent rate, subtract an earlier reading. Tallies see every photon, taken or not, and
don't affect each other or your other results. Each has its own `ticks`, so compare two by their rates and
not by their counts.

```stet
import lab/timetags { Detector, Field, Layout, Marker, Tally, Totals, Unpacker }

const layout = Layout {
  word_bytes: 2,
  detector: Field { lowest_bit: 12, width: 4 },
  clock: Field { lowest_bit: 0, width: 12 },
  markers: [
    Marker { mask: 0xffff, value: 0xf000, meaning: :rollover },
    Marker { mask: 0xffff, value: 0xf001, meaning: :loss },
  ],
}

// Counts in a million ticks. There's no rate until a tick is usable.
fn rate(totals: Totals) -> F64 { 1e6 * F64(totals.counts[0]) / F64(totals.ticks) }

fn main() {
  cable = 30  // This is a guess at detector 2's delay.
  pairs = Tally { herald: 1, partners: [2], first_offset: -5, width: 11, bins: 1 }

  // For accidentals, move the same bin to where no true pair can be.
  accidentals = Tally { ..pairs, first_offset: 1000 }

  // For a cable's delay, spread narrow bins over the offsets that it might have.
  scan = Tally { ..pairs, first_offset: -50, width: 1, bins: 101 }

  detectors = [Detector { number: 1 }, Detector { number: 2, delay: cable }]
  var unpacker = Unpacker.with_tallies(layout, detectors, [pairs, accidentals, scan])

  // Three pairs, a stray photon and a rollover.
  words: [u16] = [0x1064, 0x2085, 0x10c8, 0x20e9, 0x112c, 0x214d, 0x2532, 0xf000]
  for word in words { unpacker.push(word.le_bytes()) }
  unpacker.finish()

  totals = unpacker.tallies()
  Console.print("{(rate(totals[0]) - rate(totals[1])).to_fixed(0)} true pairs")  // 412 true pairs

  // The peak's offset is what's missing from the partner's delay.
  peak = totals[2].counts.find_max_by(count => count) else panic("there's always a bin")
  Console.print("delay {cable + scan.first_offset + peak * scan.width}")  // delay 33
}
```

### Frequent losses

**Don't trust a rate while losses are frequent. It reads low,** even from a tally, and there's no
error. A counter drops photons where they come thickest, and the photon at each end of a loss is left
out too, so the time that's left is dimmer than the rest. The stream can't say what was dropped, so
nothing corrects for that. Here's what a singles tally reads for a second of random photons at a true
10 million a second, from a counter that buffers 1,024:

| The counter sends | When it's full, it | Losses for each herald | The tally reads |
|-|-|-:|-:|
| 9.9 million a second | takes a photon whenever there's room | 0.005 | 9.9 million |
| 9 million | the same | 0.06 | 8.9 million |
| 5 million | the same | 0.8 | **3.5 million** |
| 3 million | the same | 4 | **0.9 million** |
| 5 million | waits until it's half empty | 0.001 | 10.0 million |

To tell, divide the number of intervals from `take_losses` by the tally's `heralds` over the same time. In
steady light, a singles rate may be low by about twice that share: 0.2% with one loss for every 1,000
heralds, and 10% with one for every 20. With more, dim the light or read the counter faster. It's the
number of losses that matters, and not how much time they cover: the third and last rows both drop half
of the photons.

That's a rule of thumb, and not a bound. If the light flickers, or comes in bursts or pairs, the
counter loses the brightest moments first, and a rate can be further off even with few losses.

### Afterpulses

An avalanche detector sometimes fires again soon after a real photon. To keep those afterpulses out
of a tally, give it a `hold_off` of up to 2^60 ticks, as in `Tally { ..pairs, hold_off: 20 }`.

On each detector that the tally names, herald or partner, it then ignores a photon if the previous
one on that detector is less than the hold-off earlier. That's so even if the previous one was
ignored too, or wasn't in observed time. The default of 0 ignores nothing, and 1 ignores only repeats
of a timestamp.

- **It also ignores real photons that come that close together,** and doesn't take that time out of
  `ticks`. So rates read low in bright light. Of random photons at a rate r on one detector, it keeps
  about exp(-r × hold-off). With 100 ns, that's 99% at 100,000 a second, but 78% at 2.5 million. Use
  the shortest hold-off that covers your afterpulses.
- **Each loss costs the tally hold-off − 1 more ticks.** A photon that the counter dropped could have
  held off one that came just after the loss, so that time isn't usable. With a hold-off longer than
  the run, nothing is usable after the first loss.

## Limits

The package takes these for granted, and can't tell you much if your counter differs.

- **No rollover is lost,** unless a later marker counts it. A missing one is only noticed if it makes
  the clock run backward. Otherwise it shifts every later timestamp.
- **The counter writes its words in the order of its clock,** across all detectors. A word that goes
  back in time is refused.
- **Nothing after a bad word can be trusted,** since that word may have been a rollover. So decoding
  stops there.
- **Damage is only noticed if it makes a bad word.** Words have no checksum, so a damaged one that's
  still valid is believed. It may give a wrong timestamp, shift every later one, hide a loss, or get the
  next good word blamed.
- **The recording starts when the counter's clock reads 0.** If it starts later in a period, the time
  before that is wrongly observed.
- **A clean `finish` means that no loss marker is missing.** The time from the last photon to the last
  rollover then counts as darkness. If a recording stops between two words in the middle of a loss,
  that time is wrongly observed.

## Speed and memory

The package chooses between two paths, which give the same answers. *Batches* can decode any stream.
*Keys* are quicker, and suit bright light on up to 16 detectors, with 32-bit words, chunks of 1 KB or more
and short delays. The top of decoder.stet has the exact conditions.

With keys or tallies, a chunk of 16 KB or more is shared among threads. That takes less time but more CPU,
since they spin briefly between calls. `STET_CORES=1` keeps the work on one thread.

These are nanoseconds a word, for 32-bit words in 256 KB chunks, on a shared four-core Xeon whose
times drift by a third or more.

| | Lists, 4 detectors | Lists, 16 | Ordered, 4 | Ordered, 16 |
|-|-:|-:|-:|-:|
| Keys, AVX-512, four cores | 0.5 | 0.8 | 0.9 | 0.9 |
| Keys, AVX-512, one core | 1.1 | 1.5 | 1.5 | 1.5 |
| Keys, AVX2, four cores | 0.9 | 1.4 | 1.6 | 1.7 |
| Keys, AVX2, one core | 2.1 | 3.1 | 3.0 | 3.2 |
| Batches, one core | 3.4 | 4.7 | 6.0 | 9.1 |

A few markers are each tried on every word. If there are more than 24 for each different mask, they're
looked up instead, which costs a word about 4 ns for each mask. So 3,000 masked pixels add about 8 ns.
Tens of thousands add more, since they miss the cache, and hundreds of markers that each have their
own mask are slow.

### Large arrays

Each take visits every detector. With 65,536 of them, that takes up to 0.2 ms, so don't take after every
few hundred photons. With more than 256, a hot pixel, a moving spot or very dim light doesn't slow the
ordered list. With up to 256, uneven or very dim light can, since it makes a take visit them many times.

These are nanoseconds a photon, decoding included, for 65,536 detectors and 64-bit words in 256 KB
chunks, on one core of an AMD EPYC. Light that lands at random misses the cache, so it can take two to
four times as long as light that visits the detectors in turn, or more on a busy machine.

| The light | Lists, after each push | Ordered, after each push | Ordered, once for 40 million |
|-|-:|-:|-:|
| Each detector in turn | 24 | 12 | 30 to 55 |
| Half on one detector | 17 | 14 | 20 |
| A scanned spot | 9 | 7 | 9 |
| At random | 48 | 26 | 50 |

### The cost of tallies

Tallies are counted during `push`. On four detectors, eight one-bin tallies and one of 1,000 bins, each
spanning 100 ns, take these nanoseconds a photon, decoding included. Ten million photons a second allow
100 ns. A hold-off of 100 ns adds up to 3 ns.

| | Four cores | One core |
|-|-:|-:|
| One partner each | 23 | 50 |
| Three partners each | 28 | 67 |
| One partner each, with all the photons on two detectors | 39 | 105 |

- A bin costs no more for holding many photons. But a herald takes a step for each separate run of
  bins that it counts in. That's worst with many bins that each hold about one photon: 1,000 bins of
  400 ns take 400 ns a photon at that rate, and narrower or wider ones take less.
- Each loss costs time in every tally. With 65,536 singles tallies, a loss every 100 photons made a run
  about seven times slower.
- With any tally, the ordered list is made at the speed of batches.

### Memory

With keys and no tallies, a photon that's waiting to be taken usually needs 4 bytes. Otherwise it needs
8, in a list that may have as much again to spare. An ordered list has 16 bytes for each event, and making
it can need as much again. A tally keeps its own copy of the photons that it still needs, which go back
as far as its offsets reach, plus the spread of the delays, however long the hold-off is.

If you keep taking your photons and losses, memory depends on the detectors and on how many photons wait
between takes, and not on the length of the run or where the light falls. With 65,536 detectors, no delays
or tallies, and a take every 256 KB, a process needs 10 to 14 MB.

## What's proved, and what's tested

These are proved on both paths, vector code included, for any order of calls:

- A setup is accepted just when it's valid, and otherwise its error names something that's really wrong.
  A `TallyError` names the first wrong tally, and only blames a hold-off if nothing else is wrong.
- Every photon before the first bad word is handed out once, in order, under its own detector and with its
  exact timestamp. Nothing else is handed out.
- The ordered list is in order, ties included, even across takes. An event is released just when it's
  earlier than any photon still to come could be.
- When you take results only changes which call returns them.
- The losses, the observation time and the tallies are just as defined above.
- Losses never touch, so one that you've taken is final. Once the stream has ended, you can take them all.
- The window never shrinks, and no tally goes down. An observed tick is never reported as lost later, and
  no dropped photon could have changed what a tally counted in usable time. That's so even if a loss
  marker is still to come, or a bad word ended the stream before it.
- A tally never uses two photons from one detector that are closer than its hold-off, and with no hold-off
  it ignores none. A hold-off only costs usable time if there's a loss.
- A `StreamError` names the first bad or partial word, and what's wrong with it. A good stream gives none,
  unless you push after `finish`.
- Every call ends, and none panics in a stream's first 2^56 words, which is over 200 years at ten million
  a second. `stet add` still lists that one `panic`, and three loops. Your project doesn't have to prove
  the claims again.

The proofs take everything under Limits for granted. They rely on the compiler, on std's claims for its
vector operations, and on parallel loops giving a plain loop's result. They don't cover running out of
memory, or the wording of an error.

These are only tested:

- The built vector code and its threads give the right answers. test/large.stet only runs the widest
  vectors that the machine has, so on one with AVX-512, also build it with `--no-avx512` and run that.
- Ordinary streams take the quick paths, no light or masking of pixels makes a large array much slower,
  and memory doesn't grow with the run.
- Frequent losses lower a rate as the table says, on a simulated counter.
- The proofs' own plain decoder is right. Made-up layouts, streams, cuts and damage are checked against a
  simulated counter's true times, and against a second plain decoder and plain tallies.

## The files

Start with timetags.stet, which has the calls and their claims. Those compare an `Unpacker` with
model.stet, the plain decoder. So a reviewer needs those two files, along with `covers`, `is_in_order` and
`clear_ticks` in losses.stet, and `ascends` in proofs/cuts.stet. To read a module without its proof steps,
run `stet doc FILE --code`.

| Files | What they're for |
|-|-|
| layout, words, marker_index | Checking a layout, and reading one word |
| decoder, counts | Choosing a path for each run of words |
| packing, piece, pieces, slot, separating, sorting, joining, key_rows | Decoding as keys |
| batch, filing, batch_rows | Decoding in batches |
| timeline, outline, losses | The clock, the losses and the observation time |
| channel, channels, ordering, merge | Holding and ordering timestamps until they're taken |
| tally, talliers, tallier, afterpulses, matches, histogram | Tallies |
| proofs/ | Lemmas, and saved proofs |
| bench/ | The speeds above. Build them in the same way as the demo. |

`stet test` runs each NAME.tests beside its module, and the whole package's tests in tests/, which also has
the shared fixtures. test/ is different: it has the scripts that `stet test --scripts` builds and runs, to
check vector code, speed and memory at full size. slow/ has two longer checks, to run by hand.

For a worked example, take a layout from tests/small.stet, and write the stream as `1@100 L R` with
tests/shorthand.tests. model.stet, tests/plain.stet and tests/plain_tally.stet share no logic with the code
or with each other, and have to stay that way. NOTES.md has the rules that a change must keep.
