# Reviews

Both bugs below have since been fixed, and so has the slow masking of question 8. README.md now warns
of question 9, and rule 5 in NOTES.md now says which damage it covers. On the other questions, the owner
has decided that the program stays as it is.

## 2027-01-09, at db9899a

One bug, of speed. I found no wrong answer, lost photon or panic.

### What I tried
- 15,780 random streams (360 million words), against a decoder and tallies written for this review
  in Python. They varied the layout, delays, ties, bursts, losses, damage, cuts, takes and hold-offs.
  Each ran in the AVX-512 build, the AVX2 build, and either a development build or on one core.
- The ticket's cases (case 4 only by random cuts), README.md's examples in a new project, the demo,
  and the limits on the clock, delays, offsets and hold-offs together.
- Speed, with delays up to 2^60 apart, heavy ties, small chunks, no takes, far and wide offsets, and
  up to 65,536 detectors. The nine tallies with hold-offs took 19 to 33 ns a photon in 256 KB chunks.
- Memory, with nine tallies. It crept up for some minutes, and then stayed at about 72 MB, in a run
  of 33 billion photons.

### Bug: `take_ordered` takes minutes on a large array with one bright detector
**Input.** Words have 8 bytes, with the clock in bits 0 to 31, the detector in bits 32 to 47, and a
`:rollovers` marker. List detectors 0 to 65,535, with no delays or tallies. Photons come 0 to 200,000
ticks apart, at random. Half are on detector 0, and the rest on any detector, as with a 256 × 256
array that has a focused spot or a hot pixel. Make 4 million of those and a rollover, and push that 25
times, which is ten seconds of light in picoseconds. Then call `finish`, and `take_ordered` once.

**Right answer.** A few seconds, as for the same number of photons spread evenly. README.md says that
visiting 65,536 detectors costs a take up to 2 ms, and advises taking less often.

**What it did.** It took 341 s. Taking less often is what makes it worst: with a take after every
256 KB, the same stream took 24 s. These are seconds for the whole run, with one take at the end:

| Detectors | Photons | Ordered, even light | Ordered, half on one | By detector, half on one |
|-:|-:|-:|-:|-:|
| 65,536 | 100 million | 7.6 | 341 | 1.9 |
| 65,536 | 40 million | 3.5 | 103 and 123 | 0.6 |
| 16,384 | 40 million | 3.0 | 25 | |
| 1,024 | 40 million | 1.7 | 7.2 | |

With a tenth of 40 million photons on one of 65,536 detectors, it took 42 s.

### For the owner to decide
These look deliberate, but could hurt a user. The cases use the first example in README.md: `1@100` is
a photon, `R` a rollover and `L` a loss marker, and each stream is then finished. The first five give
wrong times or rates with no warning.

1. **Rollovers that are dropped along with photons shift every later time.** `1@100 L R R 1@200 R`
   puts the second photon at 8392. Without the two rollovers, it's at 200. Does your counter keep
   its rollovers when its buffer is full?
2. **Damage that leaves a valid word can hide a loss.** In that stream, one flipped bit turns `L`
   into `R`. There's then no error and no loss, and 16,354 ticks are observed, not 3,935. Rule 5 in
   NOTES.md ("if damage hides a loss, that loss lies after the window") only holds for damage that
   gives an error at the damaged word. README.md promised the same, and I've corrected it.
3. **A recording that's cut between two words counts lost time as observed.** `1@100 R R L 1@200 R`
   has 3,935 observed ticks. Cut before the `L`, it has 8,162.
4. **A recording that begins partway through a period counts all of that period.** If it began at
   clock reading 3,990, `1@4000 1@4050 R` still has 4,066 observed ticks. I've added this to Limits.
5. **A word that fits a marker is never a photon, and a count of 0 is no rollover.** Detector 15 may
   be listed, but `15@0` is then a rollover, so `1@100 15@0 1@200` puts the last photon at 4296. And
   if a counter means one rollover by a count of 0, later times come out a period early.
6. **One stray word ends the run.** After `1@100 3@150`, where 3 isn't listed, nothing more is
   decoded. A damaged clock reading that's too late is kept, and the next good word is blamed:
   `1@100 1@2248 1@300` fails at word 2, with 2,218 ticks observed.
7. **A hold-off costs time after a loss, which the ticket didn't ask for.** This is the first question
   in NOTES.md. `1@100 L 1@200 1@210 1@300 R 1@5 R` gives a singles tally 8,031 ticks with no
   hold-off, 8,012 with one of 20, and 70 with one of 2^60. I'd keep it, since rule 8 needs it.
8. **Dropping many detectors by `:ignored` markers is slow,** and README.md advises it without a cost.
   Masking 3,000 of 65,536 pixels that way took 620 ns a word, against 42 with none masked.

## 2027-01-09, a second look, at 346ce3f

One new bug, of memory, and one way for a rate to mislead. I found no wrong timestamp, lost photon or
panic. The code hasn't changed since the review above, so its bug and its questions are still open.

### What I tried
- Memory and speed with light that moves, comes in bursts or has frequent losses, and with delays at
  the limit for keys. Memory stayed level in two runs of 4 billion photons on 16 detectors.
- Up to 65,536 tallies, a tally with 65,535 partners, every pair of 64 detectors, and offsets of a
  second either way.
- Light with a known answer. With 5% afterpulses, a heralding efficiency of 0.500 read 0.476, and
  0.500 with a hold-off of 100 ns. Also counters whose buffers overflow in different ways.
- Many unpackers at once, in tasks and in a parallel loop, copies made in mid-stream, and more threads
  than cores. The answers were the same, and a busy machine caused no stall.
- The benchmarks against d1032c4, from before hold-offs. With none, the checksums were the same, and
  the times differed no more than this machine's drift. Both checks in slow/ pass.
- The demo builds for Wasm and JavaScript, but I ran neither. This toolchain lacks the runtimes for
  ARM, macOS and Windows.

### Bug: with `take_ordered`, memory grows by gigabytes when a spot moves over a large array
**Input.** Words have 8 bytes, with the clock in bits 0 to 31, the detector in bits 32 to 47, and a
`:rollovers` marker. List detectors 0 to 65,535, with no delays or tallies. Photons come 0 to 200,000
ticks apart, at random, which is ten million a second in picoseconds. Photon i is on detector
`i / 10_000 % 65_536`, as when a beam is scanned over a 256 × 256 array at 1 ms a pixel. Push 256 KB
at a time. After every push, call `take_ordered` and `take_losses`, and drop what they return.

**Right answer.** About 14 MB throughout, as for even light, since next to no photons are waiting
after a take. Rule 10 in NOTES.md says that if I keep taking my photons and losses, memory doesn't grow
with the length of the run. README.md says that a photon stays in memory until it's handed out.

**What it did.** It handed out the right number of photons, but grew by about 12 bytes for each one
in the first sweep, which is more than keeping them all would take. This is the resident memory:

| Seconds of light | Photons | Ordered, moving spot | By detector, moving spot | Ordered, even light |
|-:|-:|-:|-:|-:|
| 2 | 20 million | 241 MB | 9 MB | 10 MB |
| 10 | 100 million | 1,180 MB | 10 MB | 11 MB |
| 66, one sweep | 655 million | 7,695 MB | 13 MB | 14 MB |
| 131, two sweeps | 1,311 million | 9,005 MB | | |

With half of the light in the spot and the rest anywhere, it was 606 MB after 100 million photons.
With 1,024 detectors at 10 ms a pixel, it was 375 MB.

### For the owner to decide
9. **Frequent losses make a tally's rates read low, although the lost time is left out.** Photons are
   dropped where they come thickest, and the photon at each end of a loss is left out too. So the
   usable time is dimmer than the rest. The totals follow README.md's definitions, so I don't call it
   a bug. But README.md says to "measure a rate with a tally", and gives no warning. These are singles
   rates for two seconds of random photons on one detector, at a true 10 million a second:

   | The counter | Drops | The tally reads |
   |-|-:|-:|
   | Loses nothing | 0% | 10.00 million |
   | Drops photons at random | 5% | 9.50 million |
   | Buffers 1,024, sends 9 million a second, and takes a photon whenever there's room | 10% | 8.88 million |
   | The same, but sends 5 million a second | 50% | **3.54 million** |
   | Sends 5 million a second, and once full, waits until it's half empty | 50% | 9.98 million |

   In the efficiency test above, dropping 5% at random made 0.500 read 0.487. Does your counter drop
   photons in a few long stretches, or in many short ones? If they're short, a rate can't be trusted
   while losses are frequent, and README.md should say so.
10. **Each loss costs time in every tally, so thousands of tallies can't keep up with many losses.**
    With a singles tally on each of 65,536 detectors, a photon took 126 ns with no losses, and 1,074 ns
    with a loss marker every 100 photons. Ten million a second allow 100. README.md only times nine
    tallies, which the same losses don't slow.
