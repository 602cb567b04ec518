// The other tests run vector code a lane at a time. This one runs the built code, on many generated
// streams and on one long one.
import random
import timetags { Detector, Event, Unpacker }
import ../tests/counter {
  Counter, Light, Recording, any_counter, any_lab_counter, camera, fiber_lab, lab_with,
}
import ../tests/plain
import ../tests/streams
import ../tests/tallying

fn check(is_right: Bool, what: Str, seed: Int) {
  if not is_right { panic("wrong {what}, with seed {seed}") }
}

fn compare(counter: Counter, light: Light?, seed: Int) {
  var rng = random.new(seed)
  recording = match light {
    some(given) => counter.record(given, edit rng)
    none => streams.any_recording(counter, edit rng)
  }

  decoded = streams.unpack(counter, recording.bytes, edit rng)
  check(decoded.lists == recording.kept, "timestamps", seed)
  check(decoded == plain.decode(counter.layout, counter.detectors, recording.bytes), "report", seed)

  events = streams.unpack_ordered(counter, recording.bytes, edit rng)
  check(events == plain.ordered(counter.detectors, recording.kept), "order", seed)

  bytes = streams.damaged(recording.bytes, edit rng)
  expected = plain.decode(counter.layout, counter.detectors, bytes)
  check(streams.unpack(counter, bytes, edit rng) == expected, "handling of damage", seed)

  if light is none { compare_tallies(counter, recording, bytes, seed) }
}

fn compare_bright(seed: Int) {
  var rng = random.stream(seed, 2)
  counter = any_lab_counter(edit rng)
  max_photons = if seed % 20 == 0 { 300_000 } else { 20_000 }
  recording = streams.any_bright_recording(counter, max_photons, edit rng)
  check(streams.takes_are_exact(counter, recording.bytes, edit rng), "takes", seed)

  bytes = if seed % 3 == 0 {
    copy recording.bytes
  } else {
    streams.damaged(recording.bytes, edit rng)
  }

  expected = plain.decode(counter.layout, counter.detectors, bytes)
  check(streams.unpack(counter, bytes, edit rng) == expected, "report of a bright stream", seed)
  if seed % 3 != 2 { compare_tallies(counter, recording, bytes, seed) }
}

fn compare_tallies(counter: Counter, recording: Recording, damaged: [u8], seed: Int) {
  var rng = random.stream(seed, 3)
  tallies = tallying.any_tallies(counter, recording, edit rng)
  bytes: [u8] = if rng.chance(0.3) { damaged } else { recording.bytes }
  check(tallying.tallies_are_exact(counter, tallies, bytes, edit rng), "tallies", seed)
}

// Takes the photons after every large chunk, which keeps all the threads busy.
fn compare_steady(count: Int) {
  var rng = random.new(u64(count))
  detectors = List.filled_by(count, at => {
    Detector { number: 31 - 2 * at, delay: rng.below(90_000) + at % 2 * 5_000_000 }
  })

  counter = lab_with(detectors)
  light = Light { photons: 2_000_000, longest_gap: 200_000, loss_chance: 0.000_01 }
  recording = counter.record(light, edit rng)
  var by_time = Unpacker(counter.layout, detectors), events = List<Event>()
  var by_detector = copy by_time, lists = List.filled(count, List<Int>())
  for chunk in recording.bytes.chunks(256 * 1024 + 3) {
    by_time.push(chunk)
    events.extend(by_time.take_ordered())
    by_detector.push(chunk)
    for at, times in by_detector.take_by_detector() { lists[at].extend(times) }
  }

  by_time.finish()
  events.extend(by_time.take_ordered())
  check(lists == recording.kept, "steady timestamps", count)
  check(events == plain.ordered(detectors, recording.kept), "steady order", count)
}

fn main() {
  for count in [4, 16] { compare_steady(count) }
  for seed in 0..2000 { compare_bright(seed) }

  for seed in 0..5000 {
    var rng = random.stream(seed, 1)
    compare(any_counter(edit rng), none, seed)
  }

  // This is a second of ten million photons.
  compare(fiber_lab(), Light { photons: 10_000_000, longest_gap: 200_000, loss_chance: 0.0001 }, 0)
  compare(camera(), Light { photons: 3000, longest_gap: 1000 }, 0)
}
