// Measures the rate of entangled pairs. To use a real counter, change the layout and the detectors,
// and push its bytes in place of the simulated ones.
import timetags { Detector, Field, Layout, Marker, Tally, Totals, Unpacker }
import ./simulated

// A word has a marker bit, then six bits of detector, then 25 bits of picoseconds.
const clock = Field { lowest_bit: 0, width: 25 }

const layout = Layout {
  word_bytes: 4,
  detector: Field { lowest_bit: 25, width: 6 },
  clock,
  markers: [
    Marker { mask: 0xfe00_0000, value: 0xfe00_0000, meaning: :rollovers(clock) },
    Marker { mask: 0xfe00_0000, value: 0xfc00_0000, meaning: :loss },
    Marker { mask: 0x8000_0000, value: 0x8000_0000, meaning: :ignored },
  ],
}

const alice = Detector { number: 0, delay: 12_000 }
const bob = Detector { number: 1, delay: 4_900_000 }  // Bob is behind a kilometer of fiber.

// A pair is a photon of Alice's that has one of Bob's at most 200 picoseconds away.
const pairs = Tally {
  herald: alice.number,
  partners: [bob.number],
  first_offset: -200,
  width: 401,
  bins: 1,
}

// The rate is printed whenever this many more picoseconds have been usable.
const report_interval = 20_000_000_000

fn milliseconds(picoseconds: Int) -> Text { "{(F64(picoseconds) / 1e9).to_fixed(3)} ms" }

fn print_rate(totals: Totals) {
  count = totals.counts[0]
  rate = (F64(count) * 1e12 / F64(totals.ticks)).to_fixed(0)
  Console.print("{count} pairs in {milliseconds(totals.ticks)}: {rate} pairs a second")
}

// Photons and losses stay in memory until they're taken.
fn drain(edit unpacker: Unpacker) {
  _ = unpacker.take_by_detector()
  for loss in unpacker.take_losses() {
    Console.print("lost {milliseconds(loss.start)} to {milliseconds(loss.end)}")
  }
}

fn main() {
  var unpacker = Unpacker.with_tallies(layout, [alice, bob], [pairs]), reported = 0
  stream = simulated.stream(alice.delay, bob.delay)
  for chunk in stream.chunks(4093) {  // A chunk doesn't have to hold whole words.
    unpacker.push(chunk)
    drain(edit unpacker)

    totals = unpacker.tallies()[0]
    if totals.ticks - reported >= report_interval {
      print_rate(totals)
      reported = totals.ticks
    }
  }

  unpacker.finish()
  drain(edit unpacker)
  print_rate(unpacker.tallies()[0])
}
