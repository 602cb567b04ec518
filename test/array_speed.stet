// Checks that the built code is about as quick on a large array whatever the light or the mask, by
// timing each run against an easy one of the same size.
//
// A run that jumps about in memory slows down many times over when other programs take the cache.
// So the drawn runs are timed against even light that lands at random, which slows down with them.
import random { Rng }
import timetags { Detector, Event, Marker, Unpacker }
import unix { Process }
import ../tests/array { chunk_bytes, period, pixels, recording, steady }
import ../tests/plain

const tries = 3

// This is the thread's own time, since other scripts are running too. These runs use no others.
fn milliseconds<E>(run: fn() fails E) -> F64 fails E {
  start = Process.read_clock(:thread)
  run()
  F64(Process.read_clock(:thread) - start) / 1e6
}

// Each of the two returns how long it took. Only a run that's too slow on every try is blamed.
fn compare<E>(name: Str, easy: fn() -> F64 fails E, hard: fn() -> F64 fails E, max_ratio: F64 = 3.0)
    fails E {
  for _ in 0..tries {
    (usual, time) = (easy(), hard())
    Console.print("{name}: {time.to_fixed(1)} ms, against {usual.to_fixed(1)}")
    if time <= max_ratio * usual { return }
  }

  panic("it's too slow")
}

fn even(i: Int) -> Event { steady(i, i % pixels) }

// Times a run that takes the ordered list once, and checks that event i is photon i.
fn take_once(count: Int, photon: fn(Int) -> Event) -> F64 {
  bytes = recording(count, photon)
  var unpacker = Unpacker(array.layout, array.detectors(pixels)), events = List<Event>()
  time = milliseconds(() => {
    for chunk in bytes.chunks(chunk_bytes) { unpacker.push(chunk) }
    unpacker.finish()
    events = unpacker.take_ordered()
  })

  if events != List.filled_by(count, photon) { panic("wrong events") }
  time
}

fn hot_pixel() {
  compare(
    "a hot pixel",
    () => take_once(10_000_000, even),
    () => take_once(10_000_000, i => steady(i, if i % 2 == 0 { 0 } else { (i - 1) / 2 % pixels })),
  )
}

fn very_dim_light() {
  compare(
    "very dim light",
    () => take_once(20_000, even),
    () => take_once(20_000, i => Event { time: 50_000 * period * (i + 1), detector: i }),
  )
}

// Some share of the light is in a spot, which may move. The photons may share ticks, come in
// bursts, or be as far apart as the clock allows.
fn any_light(photons: Int, count: Int, edit rng: Rng) -> List<Event> {
  (share, width) = ([0.0, 0.1, 0.5, 1.0][rng.below(4)], [1, 3, 100][rng.below(3)])
  dwell = [100, 10_000, photons][rng.below(3)]
  (burst, gap) = ([1, 1, 50, 20_000][rng.below(4)], [0, 1, 200_000][rng.below(3)])
  pause = [1_000_000, (1 << 61) / photons * burst][rng.below(2)]
  var time = 0
  List.filled_by(photons, i => {
    time += rng.below(if i % burst == 0 { pause } else { gap + 1 })
    in_spot = (i / dwell + rng.below(width)) % count
    Event { time, detector: if rng.chance(share) { in_spot } else { rng.below(count) } }
  })
}

// Times a run that takes the ordered list after every so many chunks, and checks all its events.
fn take_often(detectors: [Detector], light: [Event], chunks_per_take: Int) -> F64 {
  bytes = recording(light.size, i => light[i])
  var unpacker = Unpacker(array.layout, detectors), takes = List<List<Event>>()
  time = milliseconds(() => {
    for part in bytes.chunks(chunks_per_take * chunk_bytes) {
      for chunk in part.chunks(chunk_bytes) { unpacker.push(chunk) }
      takes.push(unpacker.take_ordered())
    }

    unpacker.finish()
    takes.push(unpacker.take_ordered())
  })

  var lists = List.filled(detectors.size, List<Int>())
  for one in light {
    lists[one.detector].push(one.time - detectors[one.detector].delay)
  }

  if takes.flatten() != plain.ordered(detectors, lists) { panic("wrong events") }
  time
}

fn drawn_light(seed: Int) {
  var rng = random.new(u64(seed))
  (photons, count) = (1_000_000, [pixels, 1024, pixels, 10_000][seed % 4])
  spread = [0, 0, 1_000_000, 1 << 60][rng.below(4)]
  detectors = List.filled_by(count, number => Detector { number, delay: rng.below(spread + 1) })
  chunks_per_take = [1, 8, 1000][rng.below(3)]
  light = any_light(photons, count, edit rng)
  even_light = List.filled_by(photons, i => steady(i, rng.below(count)))
  compare(
    "{count} detectors, with seed {seed}",
    () => take_often(detectors, even_light, chunks_per_take),
    () => take_often(detectors, light, chunks_per_take),
  )
}

// Times the setup and a run that's taken by detector, and checks each detector's count of photons.
fn take_masked(
  markers: [Marker],
  bytes: [u8],
  expected: [Int],
  push_bytes: Int = chunk_bytes,
) -> F64 {
  var counts = List.filled(pixels, 0)
  time = milliseconds(() => {
    var unpacker = Unpacker(array.with_markers(markers), array.detectors(pixels))
    for chunk in bytes.chunks(chunk_bytes) {
      for part in chunk.chunks(push_bytes) { unpacker.push(part) }
      for at, times in unpacker.take_by_detector() { counts[at] += times.size }
    }
  })

  if counts != expected { panic("wrong photons") }
  time
}

fn noisy_pixels() {
  photons = 10_000_000
  bytes = recording(photons, even)
  all = List.filled_by(pixels, at => (photons - at).ceil_div(pixels))
  kept = List.filled_by(pixels, at => if at % 21 == 1 and at < 21 * 3000 { 0 } else { all[at] })
  if kept.sum() != 9_542_165 { panic("the test is wrong") }
  compare(
    "3,000 masked pixels",
    () => take_masked([], bytes, all),
    () => take_masked(array.noisy_pixels(), bytes, kept),
  )
}

// Masks any number of pixels, singly or in blocks of a few shapes, in any order. The masked pixels
// may have most of the light, and the pushes may be too short for a batch.
fn drawn_mask(seed: Int) {
  var rng = random.new(u64(seed)), markers = List<Marker>(), is_masked = List.filled(pixels, false)
  shapes = [0, 1, 0x100, 0x101][..1 + rng.below(4)]  // A block has every value of these bits.
  for pixel in rng.sample(List.filled_by(pixels, at => at), [300, 3000, 60_000][seed % 3]) {
    if is_masked[pixel] { continue }

    bits = shapes[rng.below(shapes.size)]
    corner = pixel & ~bits
    marker = array.ignoring(corner)
    markers.push(Marker { ..marker, mask: marker.mask & ~array.word(bits, 0) })
    for step in [0, 1, 0x100, 0x101] { is_masked[corner | (step & bits)] = true }
  }

  (noise, push_bytes) = ([0.0, 0.5][rng.below(2)], [chunk_bytes, 56][rng.below(2)])
  var all = List.filled(pixels, 0)
  bytes = recording(2_000_000, i => {
    pixel = if rng.chance(noise) {
      Int(markers[rng.below(markers.size)].value >> 32)
    } else {
      rng.below(pixels)
    }

    all[pixel] += 1
    steady(i, pixel)
  })

  kept = List.filled_by(pixels, at => if is_masked[at] { 0 } else { all[at] })
  compare(
    "{markers.size} markers, with seed {seed}",
    () => take_masked([], bytes, all, push_bytes),
    () => take_masked(markers, bytes, kept, push_bytes),
    max_ratio: 6.0,  // The largest masks miss the cache too.
  )
}

fn main() {
  for seed in 0..15 { drawn_mask(seed) }
  noisy_pixels()
  for seed in 0..40 { drawn_light(seed) }
  very_dim_light()
  hot_pixel()
}
