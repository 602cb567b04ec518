import timetags { Interval, Unpacker }
import ./counter { any_counter, any_lab_counter }
import ./crowd { Crowd, any_crowd }

fn is_in_any(losses: [Interval], time: Int) -> Bool {
  losses.get(losses.partition_point(loss => loss.end <= time)) is some(loss) and loss.start <= time
}

test "timestamps are the photons' true times, however the stream is cut" (seed: u64) {
  var rng = random.new(seed)
  counter = any_counter(edit rng)
  recording = any_recording(counter, edit rng)
  decoded = unpack(counter, recording.bytes, edit rng)
  expect decoded.error is none and decoded.lists == recording.kept
  expect decoded == plain.decode(counter.layout, counter.detectors, recording.bytes)
}

test "a damaged stream gives the plain decoder's results and its error" (seed: u64) {
  var rng = random.new(seed)
  counter = any_counter(edit rng)
  bytes = damaged(any_recording(counter, edit rng).bytes, edit rng)
  expect unpack(counter, bytes, edit rng) == plain.decode(counter.layout, counter.detectors, bytes)
}

test "every dropped photon falls in a reported loss" (seed: u64) {
  var rng = random.new(seed)
  counter = any_counter(edit rng)
  recording = any_recording(counter, edit rng)
  losses = unpack(counter, recording.bytes, edit rng).losses
  for time in recording.dropped { expect is_in_any(losses, time) }
}

test "no photon was dropped in observed time, wherever the stream is cut off" (seed: u64) {
  var rng = random.new(seed)
  counter = any_counter(edit rng)
  recording = any_recording(counter, edit rng)
  decoded = unpack(counter, recording.bytes[..rng.below(recording.bytes.size + 1)], edit rng)
  if decoded.error is none { return }  // A cut between words looks like the counter's own end.

  observation = decoded.observation else panic("there always is one")
  for time in recording.dropped {
    expect not observation.window.has(time) or is_in_any(decoded.losses, time)
  }
}

test "no event is released before an earlier one, and none is left behind" (seed: u64) {
  var rng = random.new(seed)
  counter = any_counter(edit rng)
  recording = any_recording(counter, edit rng)
  events = unpack_ordered(counter, recording.bytes, edit rng)
  expect events == plain.ordered(counter.detectors, recording.kept)
}

test "a bright stream gives the plain decoder's results, damaged or not" (seed: u64) {
  var rng = random.new(seed)
  counter = any_lab_counter(edit rng)
  recording = any_bright_recording(counter, 5000, edit rng)
  bytes = if rng.chance(0.5) { recording.bytes } else { damaged(recording.bytes, edit rng) }
  expect unpack(counter, bytes, edit rng) == plain.decode(counter.layout, counter.detectors, bytes)
}

test "each take has just the photons that are due, however the two ways are mixed" (seed: u64) {
  var rng = random.new(seed)
  counter = any_lab_counter(edit rng)
  expect takes_are_exact(counter, any_bright_recording(counter, 3000, edit rng).bytes, edit rng)
}

test "however many markers there are, a word is the first that it fits" (seed: u64) {
  var rng = random.new(seed)
  var counter = any_counter(edit rng)
  bytes = counter.record(Light { photons: rng.below(400), longest_gap: 20 }, edit rng).bytes
  Crowd { layout, hidden } = any_crowd(counter.layout, bytes, edit rng)
  counter.layout = layout
  expect unpack(counter, bytes, edit rng) == plain.decode(layout, counter.detectors, bytes)

  // A marker that could never be the first is refused.
  for wrong in hidden {
    expect Unpacker(wrong, counter.detectors) fails :marker_hidden(wrong.markers.size - 1)
  }
}
