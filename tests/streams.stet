// Generates streams, and feeds them to the package in generated chunks.
import random { Rng }
import timetags { Event, Unpacker }
import ./counter { Counter, Light, Recording }
import ./plain { Decoded }

// Rollovers may be rare, or far outnumber the photons. Photons may all share a few ticks.
pub fn any_recording(counter: Counter, edit rng: Rng) -> Recording {
  period = counter.period()
  darkest = period * min(1 << counter.layout.clock.width, (1 << 48) / period)
  light = Light {
    photons: rng.below([10, 300, 2500][rng.below(3)]),
    longest_gap: [1, period / 300 + 1, period / 10 + 1, 3 * period, darkest][rng.below(5)],
    ignored_chance: [0.0, 0.05, 0.9][rng.below(3)],
    loss_chance: [0.0, 0.01, 0.5][rng.below(3)],
  }

  counter.record(light, edit rng)
}

// Photons far outnumber the markers, as they have to if they're to be packed into keys.
pub fn any_bright_recording(counter: Counter, max_photons: Int, edit rng: Rng) -> Recording {
  period = counter.period()
  light = Light {
    photons: rng.below(max_photons),
    longest_gap: [1, period / 2000 + 1, period / 200 + 1, period / 20 + 1][rng.below(4)],
    ignored_chance: [0.0, 0.02][rng.below(2)],
    loss_chance: [0.0, 0.001, 0.01][rng.below(3)],
  }

  counter.record(light, edit rng)
}

// Adds a few bytes of noise, and flips a few bits.
pub fn damaged(take bytes: List<u8>, edit rng: Rng) -> List<u8> {
  bytes.extend(rng.bytes(rng.below(10)))
  if not bytes.is_empty() {
    for _ in 0..rng.below(4) { bytes[rng.below(bytes.size)] ^= u8(1) << rng.below(8) }
  }

  bytes
}

pub fn any_chunks(bytes: [u8], edit rng: Rng) -> List<[u8]> {
  longest = [3, 100, 3000, 4 * bytes.size + 1][rng.below(4)]
  var chunks = List<[u8]>(), at = 0
  while at < bytes.size {
    chunk = bytes[at..].first_items(rng.below(longest + 1))
    chunks.push(chunk)
    at += chunk.size
  }

  chunks
}

fn collect(edit unpacker: Unpacker, edit decoded: Decoded) {
  for at, list in unpacker.take_by_detector() { decoded.lists[at].extend(list) }
  decoded.losses.extend(unpacker.take_losses())

  observation = unpacker.observation()
  if observation.ticks < (decoded.observation?.ticks else 0) { panic("observation time went down") }
  decoded.observation = observation
}

// Cuts the stream anywhere, and takes the results after some of the chunks.
pub fn unpack(counter: Counter, bytes: [u8], edit rng: Rng) -> Decoded {
  var unpacker = Unpacker(counter.layout, counter.detectors)
  var decoded = Decoded { lists: List.filled(counter.detectors.size, List<Int>()) }
  for chunk in any_chunks(bytes, edit rng) {
    unpacker.push(chunk) catch _ {}  // `finish` fails with the same error.
    if rng.chance(0.5) { collect(edit unpacker, edit decoded) }
  }

  unpacker.finish() catch error { decoded.error = error }
  collect(edit unpacker, edit decoded)
  decoded
}

pub fn unpack_ordered(counter: Counter, bytes: [u8], edit rng: Rng) -> List<Event> {
  var unpacker = Unpacker(counter.layout, counter.detectors), events = List<Event>()
  for chunk in any_chunks(bytes, edit rng) {
    unpacker.push(chunk)
    if rng.chance(0.7) { events.extend(unpacker.take_ordered()) }
  }

  unpacker.finish()
  events.extend(unpacker.take_ordered())
  events
}

// Takes the photons a few times, in either way. Returns whether each take had just what it should:
// every photon so far that hasn't been taken, or for the ordered list, those before the horizon.
pub fn takes_are_exact(counter: Counter, bytes: [u8], edit rng: Rng) -> Bool {
  var unpacker = Unpacker(counter.layout, counter.detectors)
  var taken = List.filled(counter.detectors.size, 0), start = 0
  ordered_chance = [0.0, 0.5, 1.0][rng.below(3)]
  for end in List.filled_by(rng.below(6), _ => rng.below(bytes.size + 1)).sorted() + [bytes.size] {
    for chunk in any_chunks(bytes[start..end], edit rng) { unpacker.push(chunk) }
    start = end

    is_ordered = rng.chance(ordered_chance)
    limit = if is_ordered {
      plain.horizon(counter.layout, counter.detectors, bytes[..end])
    } else {
      Int.max_value()
    }

    var due = plain.decode(counter.layout, counter.detectors, bytes[..end]).lists
    for at, edit times in due {
      times = times[taken[at]..].filter(time => time < limit)
      taken[at] += times.size
    }

    is_exact = if is_ordered {
      unpacker.take_ordered() == plain.ordered(counter.detectors, due)
    } else {
      unpacker.take_by_detector() == due
    }

    if not is_exact { return false }
  }

  true
}
