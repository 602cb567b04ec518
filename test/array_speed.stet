// Checks that the built code is about as quick on a large array whatever the light, by timing each
// run against an easy one of the same size.
import timetags { Event, Unpacker }
import unix { Process }
import ../tests/array { chunk_bytes, period, pixels, recording, steady }

const max_ratio = 3.0
const tries = 3

// This is the thread's own time, since other scripts are running too. These runs use no others.
fn milliseconds<E>(run: fn() fails E) -> F64 fails E {
  start = Process.read_clock(:thread)
  run()
  F64(Process.read_clock(:thread) - start) / 1e6
}

// Each of the two returns how long it took. Only a run that's too slow on every try is blamed.
fn compare<E>(name: Str, easy: fn() -> F64 fails E, hard: fn() -> F64 fails E) fails E {
  for _ in 0..tries {
    (usual, time) = (easy(), hard())
    Console.print("{name}: {time.to_fixed(1)} ms, against {usual.to_fixed(1)}")
    if time <= max_ratio * usual { return }
  }

  panic("it's too slow")
}

fn even(i: Int) -> Event { steady(i, i % pixels) }

// Times a run that takes the ordered list once, and checks that event i is photon i.
fn take_once(count: Int, photon: fn(Int) -> Event) -> F64 {
  bytes = recording(count, photon)
  var unpacker = Unpacker(array.layout, array.detectors(pixels)), events = List<Event>()
  time = milliseconds(() => {
    for chunk in bytes.chunks(chunk_bytes) { unpacker.push(chunk) }
    unpacker.finish()
    events = unpacker.take_ordered()
  })

  if events != List.filled_by(count, photon) { panic("wrong events") }
  time
}

fn hot_pixel() {
  compare(
    "a hot pixel",
    () => take_once(10_000_000, even),
    () => take_once(10_000_000, i => steady(i, if i % 2 == 0 { 0 } else { (i - 1) / 2 % pixels })),
  )
}

fn very_dim_light() {
  compare(
    "very dim light",
    () => take_once(20_000, even),
    () => take_once(20_000, i => Event { time: 50_000 * period * (i + 1), detector: i }),
  )
}

fn main() {
  very_dim_light()
  hot_pixel()
}
