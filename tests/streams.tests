import timetags { Interval, Layout, Marker, Meaning, Unpacker }
import ./counter { any_counter, any_lab_counter }

fn is_in_any(losses: [Interval], time: Int) -> Bool {
  losses.get(losses.partition_point(loss => loss.end <= time)) is some(loss) and loss.start <= time
}

test "timestamps are the photons' true times, however the stream is cut" (seed: u64) {
  var rng = random.new(seed)
  counter = any_counter(edit rng)
  recording = any_recording(counter, edit rng)
  decoded = unpack(counter, recording.bytes, edit rng)
  expect decoded.error is none and decoded.lists == recording.kept
  expect decoded == plain.decode(counter.layout, counter.detectors, recording.bytes)
}

test "a damaged stream gives the plain decoder's results and its error" (seed: u64) {
  var rng = random.new(seed)
  counter = any_counter(edit rng)
  bytes = damaged(any_recording(counter, edit rng).bytes, edit rng)
  expect unpack(counter, bytes, edit rng) == plain.decode(counter.layout, counter.detectors, bytes)
}

test "every dropped photon falls in a reported loss" (seed: u64) {
  var rng = random.new(seed)
  counter = any_counter(edit rng)
  recording = any_recording(counter, edit rng)
  losses = unpack(counter, recording.bytes, edit rng).losses
  for time in recording.dropped { expect is_in_any(losses, time) }
}

test "no photon was dropped in observed time, wherever the stream is cut off" (seed: u64) {
  var rng = random.new(seed)
  counter = any_counter(edit rng)
  recording = any_recording(counter, edit rng)
  decoded = unpack(counter, recording.bytes[..rng.below(recording.bytes.size + 1)], edit rng)
  if decoded.error is none { return }  // A cut between words looks like the counter's own end.

  observation = decoded.observation else panic("there always is one")
  for time in recording.dropped {
    expect not observation.window.has(time) or is_in_any(decoded.losses, time)
  }
}

test "no event is released before an earlier one, and none is left behind" (seed: u64) {
  var rng = random.new(seed)
  counter = any_counter(edit rng)
  recording = any_recording(counter, edit rng)
  events = unpack_ordered(counter, recording.bytes, edit rng)
  expect events == plain.ordered(counter.detectors, recording.kept)
}

test "a bright stream gives the plain decoder's results, damaged or not" (seed: u64) {
  var rng = random.new(seed)
  counter = any_lab_counter(edit rng)
  recording = any_bright_recording(counter, 5000, edit rng)
  bytes = if rng.chance(0.5) { recording.bytes } else { damaged(recording.bytes, edit rng) }
  expect unpack(counter, bytes, edit rng) == plain.decode(counter.layout, counter.detectors, bytes)
}

test "each take has just the photons that are due, however the two ways are mixed" (seed: u64) {
  var rng = random.new(seed)
  counter = any_lab_counter(edit rng)
  expect takes_are_exact(counter, any_bright_recording(counter, 3000, edit rng).bytes, edit rng)
}

// A few masks are shared among hundreds of markers, so most words fit several or none.
test "however many markers there are, a word is the first that it fits" (seed: u64) {
  var rng = random.new(seed)
  var counter = any_counter(edit rng)
  bytes = counter.record(Light { photons: rng.below(400), longest_gap: 20 }, edit rng).bytes
  size = counter.layout.word_bytes
  masks = List.filled_by(1 + rng.below(3), _ => rng.next() >> (64 - 8 * size))
  var markers = List<Marker>()
  for _ in 0..400 {
    mask = masks[rng.below(masks.size)]
    at = rng.below(bytes.size / size + 1) * size
    near = if rng.chance(0.3) { bytes.slice(at, at + size) } else { none }
    value = mask & (near.map(part => plain.word_of(part, counter.layout)) else rng.next())
    meaning: Meaning = [Meaning.ignored, :loss, :rollover][rng.below(3)]
    markers.push(Marker { mask, value, meaning })
  }

  // Those that an earlier one hides are refused, and the others are kept.
  markers = markers + counter.layout.markers.take()
  var tries = 5
  for marker in markers {
    layout = Layout { ..counter.layout, markers: counter.layout.markers + [marker] }
    is_hidden = counter.layout.markers.any(earlier => {
      (earlier.mask & ~marker.mask) == 0 and (marker.value & earlier.mask) == earlier.value
    })

    if not is_hidden {
      counter.layout = layout
    } else if tries > 0 and rng.chance(0.1) {
      tries -= 1
      expect Unpacker(layout, counter.detectors) fails :marker_hidden(layout.markers.size - 1)
    }
  }

  expect unpack(counter, bytes, edit rng) == plain.decode(counter.layout, counter.detectors, bytes)
}
