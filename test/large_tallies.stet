// Runs the largest tallies through the built code, each with and without hold-offs.
import random
import timetags { Tally, Unpacker }
import ../tests/counter { Counter, Light, camera, fiber_lab }
import ../tests/plain_tally

// Pushes a recording in large chunks, taking the photons as it goes. Each tally is given with each
// hold-off.
fn compare(counter: Counter, given: [Tally], hold_offs: [Int], light: Light) {
  tallies = given.flat_map(one => hold_offs.map(hold_off => Tally { ..one, hold_off }))
  var rng = random.new(1)
  var unpacker = Unpacker.with_tallies(counter.layout, counter.detectors, tallies)
  recording = counter.record(light, edit rng)
  for chunk in recording.bytes.chunks(256 * 1024 + 3) {
    unpacker.push(chunk)
    _ = unpacker.take_ordered()
  }

  unpacker.finish()
  (window, losses) = (unpacker.observation().window, unpacker.take_losses())
  expected =
    tallies.map(one => plain_tally.totals(one, counter.detectors, recording.kept, window, losses))
  if unpacker.tallies() != expected { panic("wrong tallies, with {light.photons} photons") }
}

fn main() {
  lab = fiber_lab()
  pair = Tally { herald: 0, partners: [3], first_offset: -50_000, width: 100_000, bins: 1 }

  // This is a second of ten million photons.
  compare(
    lab,
    [pair, Tally { ..pair, partners: [1, 2, 3] }, Tally { ..pair, width: 100_000_000 }],
    [0, 100_000, 1 << 60],
    Light { photons: 10_000_000, longest_gap: 200_000, loss_chance: 0.0001 },
  )
  compare(
    lab,
    [Tally { ..pair, width: 100, bins: 1000 }, Tally { ..pair, width: 400_000, bins: 1000 }],
    [0, 100_000],
    Light { photons: 100_000, longest_gap: 200_000 },
  )

  // The most partners, and the most bins.
  others = List.filled_by((1 << 16) - 1, at => at + 1)
  compare(
    camera(),
    [Tally { herald: 0, partners: others, first_offset: -1_000_000, width: 2_000_000, bins: 1 }],
    [0, 10_000],
    Light { photons: 3_000_000, longest_gap: 2 },
  )
  compare(lab, [Tally { ..pair, width: 30, bins: 1 << 16 }], [0, 100_000], Light {
    photons: 6000,
    longest_gap: 200_000,
  })
}
