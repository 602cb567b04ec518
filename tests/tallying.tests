import ./counter { any_counter, any_lab_counter }
import ./streams { any_bright_recording, any_recording, damaged }

test "tallies are the plain version's, however the stream is cut, taken or damaged" (seed: u64) {
  var rng = random.new(seed)
  counter = any_counter(edit rng)
  recording = any_recording(counter, edit rng)
  tallies = any_tallies(counter, recording, edit rng)
  bytes = if rng.chance(0.7) { recording.bytes } else { damaged(recording.bytes, edit rng) }
  expect tallies_are_exact(counter, tallies, bytes, edit rng)
}

test "tallies see the photons of a bright stream, which are packed into keys" (seed: u64) {
  var rng = random.new(seed)
  counter = any_lab_counter(edit rng)
  recording = any_bright_recording(counter, 2000, edit rng)
  tallies = any_tallies(counter, recording, edit rng)
  expect tallies_are_exact(counter, tallies, recording.bytes, edit rng)
}

test "no photon that was dropped, or is still to come, would have changed a tally" (seed: u64) {
  var rng = random.new(seed)
  counter = any_counter(edit rng)
  recording = any_recording(counter, edit rng)
  tallies = any_tallies(counter, recording, edit rng)
  is_finished = rng.chance(0.3)
  bytes = recording.bytes
  so_far = if is_finished { bytes[..] } else { bytes[..rng.below(bytes.size + 1)] }

  var unpacker = Unpacker.with_tallies(counter.layout, counter.detectors, tallies)
  unpacker.push(so_far)
  if is_finished { unpacker.finish() }

  // Each dropped photon is given to every detector.
  all = recording.kept.map(times => (times + recording.dropped).sorted())
  expect unpacker.tallies() == plain_totals(counter, tallies, so_far, is_finished, all)
}
