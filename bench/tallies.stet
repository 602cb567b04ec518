// Times tallies on two seconds of ten million photons a second, in nanoseconds a photon. To keep
// up, that has to be under 100. Given arguments, it runs only the cases that have them in their
// names.
import random
import timetags { Detector, Tally, Unpacker }
import ../tests/counter { Counter, Light, lab_with }

const photons = 20_000_000
const nanosecond = 1000
const millisecond = 1_000_000_000

// There are eight tallies of one bin, and then one of `bins`.
data Case {
  name: Text,
  detectors: Int = 4,
  partners: Int = 1,
  width: Int = 100 * nanosecond,
  bins: Int = 1000,
  bin_width: Int = 100,
  hold_off: Int = 0,
  loss_chance: F64 = 0.000_001,
  chunk_bytes: Int = 256 * 1024 + 3,
}

const cases: List<Case> = [
  Case { name: "pairs" },
  Case { name: "three partners", partners: 3 },
  Case { name: "all on two detectors", detectors: 2 },
  Case { name: "held off, pairs", hold_off: 100 * nanosecond },
  Case { name: "held off, three partners", hold_off: 100 * nanosecond, partners: 3 },
  Case { name: "held off, two detectors", hold_off: 100 * nanosecond, detectors: 2 },
  Case { name: "1 ns bins", width: nanosecond },
  Case { name: "1 us bins", width: 1000 * nanosecond },
  Case { name: "1 ms bins", width: millisecond, bin_width: millisecond / 10, loss_chance: 0.0 },
  Case { name: "1,000 bins of 400 ns", bin_width: 400 * nanosecond },
  Case { name: "65,536 bins", bins: 65_536, bin_width: 1 },
  Case { name: "1% of photons lost", loss_chance: 0.01 },
  Case { name: "4 KB chunks", chunk_bytes: 4096 },
  Case { name: "256-byte chunks", chunk_bytes: 256 },
  Case { name: "held off, 256-byte chunks", hold_off: 100 * nanosecond, chunk_bytes: 256 },
  Case { name: "one chunk", chunk_bytes: 1 << 30 },
]

fn tally_for(case: Case, at: Int) -> Tally {
  (width, bins) = if at < 8 { (case.width, 1) } else { (case.bin_width, case.bins) }
  Tally {
    herald: at % case.detectors,
    partners: List.filled_by(case.partners, step => (at + 1 + step) % case.detectors),
    first_offset: at / 4 * nanosecond - bins * width / 2,
    width,
    bins,
    hold_off: case.hold_off,
  }
}

// Takes the photons and losses, and reads the tallies, as a live display would.
fn timed(counter: Counter, tallies: [Tally], bytes: [u8], chunk_bytes: Int) -> Text {
  var unpacker = Unpacker.with_tallies(counter.layout, counter.detectors, tallies), checksum = 0
  start = Clock.monotonic()
  for part in bytes.chunks(max(chunk_bytes, 1 << 18)) {
    for chunk in part.chunks(chunk_bytes) {
      unpacker.push(chunk)
      checksum ^= unpacker.take_ordered().size + unpacker.take_losses().size
    }

    checksum ^= unpacker.tallies().sum(totals => totals.counts.sum())
  }

  each_photon = (Clock.monotonic() - start).float_seconds() * 1e9 / F64(photons)
  "{each_photon.to_fixed(1).pad_start(7)}  (checksum {checksum})"
}

fn main() {
  for case in cases {
    if not Env.args().all(word => case.name.contains("{word}")) { continue }

    detectors =
      List.filled_by(case.detectors, number => Detector { number, delay: number * 500_000 })
    counter = lab_with(detectors)
    var rng = random.new(1)
    light = Light { photons, longest_gap: 200 * nanosecond, loss_chance: case.loss_chance }
    bytes = counter.record(light, edit rng).bytes
    tallies = List.filled_by(9, at => tally_for(case, at))
    Console.print("{case.name.pad_end(26)}{timed(counter, tallies, bytes, case.chunk_bytes)}")
  }
}
