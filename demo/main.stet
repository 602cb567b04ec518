// Measures the rate of entangled pairs. To use a real counter, change the layout and the detectors,
// and push its bytes in place of the simulated ones.
import timetags { Detector, Event, Field, Layout, Marker, Unpacker }
import ./simulated

// A word has a marker bit, then six bits of detector, then 25 bits of picoseconds.
const clock = Field { lowest_bit: 0, width: 25 }

const layout = Layout {
  word_bytes: 4,
  detector: Field { lowest_bit: 25, width: 6 },
  clock,
  markers: [
    Marker { mask: 0xfe00_0000, value: 0xfe00_0000, meaning: :rollovers(clock) },
    Marker { mask: 0xfe00_0000, value: 0xfc00_0000, meaning: :loss },
    Marker { mask: 0x8000_0000, value: 0x8000_0000, meaning: :ignored },
  ],
}

const alice = Detector { number: 0, delay: 12_000 }
const bob = Detector { number: 1, delay: 4_900_000 }  // Bob is behind a kilometer of fiber.

// Photons at the two detectors are a pair if they're at most this many picoseconds apart.
const pair_window = 200

data Pairs { previous: Event? = none, times: List<Int> = [] }

fn Pairs.add(edit self, events: [Event]) {
  for event in events {
    if @previous is some(other)
        and other.detector != event.detector
        and event.time - other.time <= pair_window {
      @times.push(event.time)
    }

    @previous = event
  }
}

fn milliseconds(picoseconds: Int) -> Text { "{(F64(picoseconds) / 1e9).to_fixed(3)} ms" }

fn main() {
  var unpacker = Unpacker(layout, [alice, bob]), pairs = Pairs {}
  stream = simulated.stream(alice.delay, bob.delay)
  for chunk in stream.chunks(4093) {  // A chunk doesn't have to hold whole words.
    unpacker.push(chunk)
    pairs.add(unpacker.take_ordered())
  }

  unpacker.finish()
  pairs.add(unpacker.take_ordered())

  losses = unpacker.take_losses()
  for loss in losses {
    Console.print("lost {milliseconds(loss.start)} to {milliseconds(loss.end)}")
  }

  // A rate should count only what happened during the time that it's divided by.
  observed = unpacker.observation()
  count =
    pairs.times.count(time => observed.window.has(time) and not losses.any(loss => loss.has(time)))
  Console.print("{count} pairs in {milliseconds(observed.ticks)} of observation")
  Console.print("{(F64(count) * 1e12 / F64(observed.ticks)).to_fixed(0)} pairs a second")
}
