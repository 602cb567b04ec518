// Times the package and the plain decoder on simulated recordings, in nanoseconds a word. Given
// arguments, it runs only the cases that have them in their names.
import random
import timetags { Detector, Field, Unpacker }
import ../tests/counter { Counter, Light }
import ../tests/plain

const photons = 4_000_000
const rounds = 7

data Case {
  name: Text,
  word_bytes: Int = 4,
  clock_bits: Int = 24,
  detectors: Int = 4,
  photons_per_period: Int = 200,
  loss_chance: F64 = 0.0,
  cable: Int = 5000,  // How many ticks each detector's delay is longer than the one before.
  chunk_bytes: Int = 64 * 1024,
}

const cases: List<Case> = [
  Case { name: "2 detectors", detectors: 2 },
  Case { name: "4 detectors" },
  Case { name: "8 detectors", detectors: 8 },
  Case { name: "16 detectors", detectors: 16 },
  Case { name: "64 detectors", detectors: 64 },
  Case { name: "a rollover for each photon", photons_per_period: 1 },
  Case { name: "30 photons a period", photons_per_period: 30 },
  Case { name: "30 a period, 16 detectors", photons_per_period: 30, detectors: 16 },
  Case { name: "bursts on one tick", photons_per_period: 30_000_000, cable: 1 },
  Case { name: "16 lengths of fiber", detectors: 16, cable: 1_000_000 },
  Case { name: "1% of photons lost", loss_chance: 0.01 },
  Case { name: "very long cables", cable: 10_000_000_000 },
  Case { name: "16-bit words", word_bytes: 2, clock_bits: 12, photons_per_period: 40, cable: 5 },
  Case { name: "48-bit words", word_bytes: 6, clock_bits: 32 },
  Case { name: "64-bit words", word_bytes: 8, clock_bits: 32 },
  Case { name: "256-byte chunks", chunk_bytes: 256 },
  Case { name: "1100-byte chunks", chunk_bytes: 1100 },
  Case { name: "1100 bytes, 16 detectors", chunk_bytes: 1100, detectors: 16 },
  Case { name: "one chunk", chunk_bytes: 1 << 30 },
]

fn counter_for(case: Case) -> Counter {
  tag_at = 8 * case.word_bytes - 2
  Counter(
    case.word_bytes,
    tag_at,
    Field { lowest_bit: case.clock_bits, width: min(tag_at - case.clock_bits, 8) },
    Field { lowest_bit: 0, width: case.clock_bits },
    List.filled_by(case.detectors, number => Detector { number, delay: number * case.cable }),
  )
}

// Returns how many photons came out.
fn unpack(counter: Counter, bytes: [u8], chunk_bytes: Int, is_ordered: Bool) -> Int {
  var unpacker = Unpacker(counter.layout, counter.detectors), count = 0
  for chunk in bytes.chunks(chunk_bytes) {
    unpacker.push(chunk)
    count += take_photons(edit unpacker, is_ordered)
  }

  unpacker.finish()
  count + take_photons(edit unpacker, is_ordered)
}

fn take_photons(edit unpacker: Unpacker, is_ordered: Bool) -> Int {
  _ = unpacker.take_losses()
  if is_ordered { unpacker.take_ordered().size } else { count_all(unpacker.take_by_detector()) }
}

fn count_all(lists: [List<Int>]) -> Int { lists.sum(list => list.size) }

// Returns the best of several rounds, as a column of the table.
fn timed<E>(words: Int, expected: Int, run: fn() -> Int fails E) -> Text fails E {
  var best = 1h
  for _ in 0..rounds {
    start = Clock.monotonic()
    if run() != expected { panic("some photons didn't come out") }
    best = min(best, Clock.monotonic() - start)
  }

  (best.float_seconds() * 1e9 / F64(words)).to_fixed(2).pad_start(9)
}

fn main() {
  Console.print("{"".pad_end(28)}    plain    lists  ordered")
  for case in cases {
    if not Env.args().all(word => case.name.contains("{word}")) { continue }

    counter = counter_for(case)
    longest_gap = 2 * counter.period() / case.photons_per_period
    var rng = random.new(1)
    recording =
      counter.record(Light { photons, longest_gap, loss_chance: case.loss_chance }, edit rng)
    bytes = recording.bytes
    words = bytes.size / case.word_bytes
    kept = count_all(recording.kept)

    slow = timed(
      words,
      kept,
      () => count_all(plain.decode(counter.layout, counter.detectors, bytes).lists),
    )
    lists = timed(words, kept, () => unpack(counter, bytes, case.chunk_bytes, false))
    ordered = timed(words, kept, () => unpack(counter, bytes, case.chunk_bytes, true))
    Console.print("{case.name.pad_end(28)}{slow}{lists}{ordered}")
  }
}
