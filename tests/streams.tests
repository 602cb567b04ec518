// Generated layouts, streams and cuts.
import random { Rng }
import timetags { Event, Unpacker }
import ./counter { Counter, Light, Recording, any_counter }
import ./plain { Decoded }

// Rollovers may be rare, or far outnumber the photons. Photons may all share a few ticks.
fn any_recording(counter: Counter, edit rng: Rng) -> Recording {
  period = counter.period()
  darkest = period * min(1 << counter.layout.clock.width, (1 << 48) / period)
  light = Light {
    photons: rng.below([10, 300, 2500][rng.below(3)]),
    longest_gap: [1, period / 300 + 1, period / 10 + 1, 3 * period, darkest][rng.below(5)],
    ignored_chance: [0.0, 0.05, 0.9][rng.below(3)],
    loss_chance: [0.0, 0.01, 0.5][rng.below(3)],
  }

  counter.record(light, edit rng)
}

fn any_chunks(bytes: [u8], edit rng: Rng) -> List<[u8]> {
  longest = [3, 100, 3000, 4 * bytes.size + 1][rng.below(4)]
  var chunks = List<[u8]>(), at = 0
  while at < bytes.size {
    chunk = bytes[at..].first_items(rng.below(longest + 1))
    chunks.push(chunk)
    at += chunk.size
  }

  chunks
}

fn collect(edit unpacker: Unpacker, edit decoded: Decoded) {
  for at, list in unpacker.take_by_detector() { decoded.lists[at].extend(list) }
  decoded.losses.extend(unpacker.take_losses())

  observation = unpacker.observation()
  expect observation.ticks >= (decoded.observation?.ticks else 0)
  decoded.observation = observation
}

// Cuts the stream anywhere, and takes the results after some of the chunks.
fn unpack(counter: Counter, bytes: [u8], edit rng: Rng) -> Decoded {
  var unpacker = Unpacker(counter.layout, counter.detectors)
  var decoded = Decoded { lists: List.filled(counter.detectors.size, List<Int>()) }
  for chunk in any_chunks(bytes, edit rng) {
    unpacker.push(chunk) catch _ {}  // `finish` fails with the same error.
    if rng.chance(0.5) { collect(edit unpacker, edit decoded) }
  }

  unpacker.finish() catch error { decoded.error = error }
  collect(edit unpacker, edit decoded)
  decoded
}

test "timestamps are the photons' true times, however the stream is cut" (seed: u64) {
  var rng = random.new(seed)
  counter = any_counter(edit rng)
  recording = any_recording(counter, edit rng)
  decoded = unpack(counter, recording.bytes, edit rng)
  expect decoded.error is none and decoded.lists == recording.kept
  expect decoded == plain.decode(counter.layout, counter.detectors, recording.bytes)
}

test "a damaged stream gives the plain decoder's results and its error" (seed: u64) {
  var rng = random.new(seed)
  counter = any_counter(edit rng)
  var bytes = any_recording(counter, edit rng).bytes
  bytes.extend(rng.bytes(rng.below(10)))
  if not bytes.is_empty() {
    for _ in 0..rng.below(4) { bytes[rng.below(bytes.size)] ^= u8(1) << rng.below(8) }
  }

  expect unpack(counter, bytes, edit rng) == plain.decode(counter.layout, counter.detectors, bytes)
}

test "every dropped photon falls in a reported loss" (seed: u64) {
  var rng = random.new(seed)
  counter = any_counter(edit rng)
  recording = any_recording(counter, edit rng)
  losses = unpack(counter, recording.bytes, edit rng).losses
  for time in recording.dropped {
    expect losses.get(losses.partition_point(loss => loss.end <= time)) is some(loss)
      and loss.start <= time
  }
}

test "no event is released before an earlier one, and none is left behind" (seed: u64) {
  var rng = random.new(seed)
  counter = any_counter(edit rng)
  recording = any_recording(counter, edit rng)
  var unpacker = Unpacker(counter.layout, counter.detectors), events = List<Event>()
  for chunk in any_chunks(recording.bytes, edit rng) {
    unpacker.push(chunk)
    if rng.chance(0.7) { events.extend(unpacker.take_ordered()) }
  }

  unpacker.finish()
  events.extend(unpacker.take_ordered())
  expect events == plain.ordered(counter.detectors, recording.kept)
}
