# Reviews

## 2027-01-09, at db9899a

One bug, of speed. I found no wrong answer, lost photon or panic.

### What I tried
- 15,780 random streams (360 million words), against a decoder and tallies written for this review
  in Python. They varied the layout, delays, ties, bursts, losses, damage, cuts, takes and hold-offs.
  Each ran in the AVX-512 build, the AVX2 build, and either a development build or on one core.
- The ticket's cases (case 4 only by random cuts), README.md's examples in a new project, the demo,
  and the limits on the clock, delays, offsets and hold-offs together.
- Speed, with delays up to 2^60 apart, heavy ties, small chunks, no takes, far and wide offsets, and
  up to 65,536 detectors. The nine tallies with hold-offs took 19 to 33 ns a photon in 256 KB chunks.
- Memory, with nine tallies. It crept up for some minutes, and then stayed at about 72 MB, in a run
  of 33 billion photons.

### Bug: `take_ordered` takes minutes on a large array with one bright detector
**Input.** Words have 8 bytes, with the clock in bits 0 to 31, the detector in bits 32 to 47, and a
`:rollovers` marker. List detectors 0 to 65,535, with no delays or tallies. Photons come 0 to 200,000
ticks apart, at random. Half are on detector 0, and the rest on any detector, as with a 256 × 256
array that has a focused spot or a hot pixel. Make 4 million of those and a rollover, and push that 25
times, which is ten seconds of light in picoseconds. Then call `finish`, and `take_ordered` once.

**Right answer.** A few seconds, as for the same number of photons spread evenly. README.md says that
visiting 65,536 detectors costs a take up to 2 ms, and advises taking less often.

**What it did.** It took 341 s. Taking less often is what makes it worst: with a take after every
256 KB, the same stream took 24 s. These are seconds for the whole run, with one take at the end:

| Detectors | Photons | Ordered, even light | Ordered, half on one | By detector, half on one |
|-:|-:|-:|-:|-:|
| 65,536 | 100 million | 7.6 | 341 | 1.9 |
| 65,536 | 40 million | 3.5 | 103 and 123 | 0.6 |
| 16,384 | 40 million | 3.0 | 25 | |
| 1,024 | 40 million | 1.7 | 7.2 | |

With a tenth of 40 million photons on one of 65,536 detectors, it took 42 s.

### For the owner to decide
These look deliberate, but could hurt a user. The cases use the first example in README.md: `1@100` is
a photon, `R` a rollover and `L` a loss marker, and each stream is then finished. The first five give
wrong times or rates with no warning.

1. **Rollovers that are dropped along with photons shift every later time.** `1@100 L R R 1@200 R`
   puts the second photon at 8392. Without the two rollovers, it's at 200. Does your counter keep
   its rollovers when its buffer is full?
2. **Damage that leaves a valid word can hide a loss.** In that stream, one flipped bit turns `L`
   into `R`. There's then no error and no loss, and 16,354 ticks are observed, not 3,935. Rule 5 in
   NOTES.md ("if damage hides a loss, that loss lies after the window") only holds for damage that
   gives an error at the damaged word. README.md promised the same, and I've corrected it.
3. **A recording that's cut between two words counts lost time as observed.** `1@100 R R L 1@200 R`
   has 3,935 observed ticks. Cut before the `L`, it has 8,162.
4. **A recording that begins partway through a period counts all of that period.** If it began at
   clock reading 3,990, `1@4000 1@4050 R` still has 4,066 observed ticks. I've added this to Limits.
5. **A word that fits a marker is never a photon, and a count of 0 is no rollover.** Detector 15 may
   be listed, but `15@0` is then a rollover, so `1@100 15@0 1@200` puts the last photon at 4296. And
   if a counter means one rollover by a count of 0, later times come out a period early.
6. **One stray word ends the run.** After `1@100 3@150`, where 3 isn't listed, nothing more is
   decoded. A damaged clock reading that's too late is kept, and the next good word is blamed:
   `1@100 1@2248 1@300` fails at word 2, with 2,218 ticks observed.
7. **A hold-off costs time after a loss, which the ticket didn't ask for.** This is the first question
   in NOTES.md. `1@100 L 1@200 1@210 1@300 R 1@5 R` gives a singles tally 8,031 ticks with no
   hold-off, 8,012 with one of 20, and 70 with one of 2^60. I'd keep it, since rule 8 needs it.
8. **Dropping many detectors by `:ignored` markers is slow,** and README.md advises it without a cost.
   Masking 3,000 of 65,536 pixels that way took 620 ns a word, against 42 with none masked.
