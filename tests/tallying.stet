// Generates tallies, and compares what the package counts with the plain version.
import random { Rng }
import timetags { Tally, Totals, Unpacker }
import ./counter { Counter, Recording }
import ./plain
import ./plain_tally
import ./streams { any_chunks }

// Makes up tallies whose bins are anywhere from one tick to many photons wide. So are the
// hold-offs, in the half of them that have one.
pub fn any_tallies(counter: Counter, recording: Recording, edit rng: Rng) -> List<Tally> {
  times = recording.kept.flatten().sorted()
  gap = 1 + ((times.last() else 0) - (times.first() else 0)) / (times.size + 1)
  List.filled_by(1 + rng.below(3), _ => {
    var numbers = counter.detectors.map(detector => detector.number)
    rng.shuffle(edit numbers)
    width = 1 + rng.below([1, gap, 4 * gap, 40 * gap][rng.below(4)])
    bins = 1 + rng.below([1, 4, 20][rng.below(3)])
    reach = [bins * width, 30 * gap][rng.below(2)]
    Tally {
      herald: numbers[0],
      partners: numbers[1..].first_items([0, 1, 1, 1, 2, 2, 3, 5][rng.below(8)]).list(),
      first_offset: rng.below(3 * reach + 1) - 2 * reach,
      width,
      bins,
      hold_off: if rng.chance(0.5) { 0 } else { 1 + rng.below([2, gap, 10 * gap][rng.below(3)]) },
    }
  })
}

// What the tallies should be after these bytes. With `photons`, it counts those in place of the
// ones that the bytes hold.
pub fn plain_totals(
  counter: Counter,
  tallies: [Tally],
  bytes: [u8],
  is_finished: Bool,
  photons: List<List<Int>>? = none,
) -> List<Totals> {
  decoded = plain.decode(counter.layout, counter.detectors, bytes)
  window = plain_tally.window_of(decoded, counter.detectors, is_finished)
  lists = photons else decoded.lists
  tallies.map(tally => plain_tally.totals(tally, counter.detectors, lists, window, decoded.losses))
}

fn never_lower(now: [Totals], earlier: [Totals]) -> Bool {
  every at, totals in now {
    totals.ticks >= earlier[at].ticks
      and totals.heralds >= earlier[at].heralds
      and every bin, count in totals.counts { count >= earlier[at].counts[bin] }
  }
}

// Cuts the stream anywhere, and takes results in any way. Returns whether no figure went down, each
// take was that of an Unpacker with no tallies, and the totals were right at a few points on the
// way and at the end.
pub fn tallies_are_exact(counter: Counter, tallies: [Tally], bytes: [u8], edit rng: Rng) -> Bool {
  var unpacker = Unpacker.with_tallies(counter.layout, counter.detectors, tallies)
  var without = Unpacker(counter.layout, counter.detectors)
  var latest = unpacker.tallies(), start = 0
  take_chance = [0.0, 0.3, 1.0][rng.below(3)]
  for end in List.filled_by(rng.below(3), _ => rng.below(bytes.size + 1)).sorted() + [bytes.size] {
    for chunk in any_chunks(bytes[start..end], edit rng) {
      unpacker.push(chunk) catch _ {}
      without.push(chunk) catch _ {}
      if rng.chance(take_chance) and not take_the_same(edit unpacker, edit without, edit rng) {
        return false
      }

      earlier = replace(edit latest, unpacker.tallies())
      if not never_lower(latest, earlier) { return false }
    }

    start = end
    if latest != plain_totals(counter, tallies, bytes[..end], is_finished: false) { return false }
  }

  unpacker.finish() catch _ {}
  never_lower(unpacker.tallies(), latest)
    and unpacker.tallies() == plain_totals(counter, tallies, bytes, is_finished: true)
}

fn take_the_same(edit one: Unpacker, edit other: Unpacker, edit rng: Rng) -> Bool {
  match rng.below(3) {
    0 => one.take_ordered() == other.take_ordered()
    1 => one.take_by_detector() == other.take_by_detector()
    else => one.take_losses() == other.take_losses()
  }
}
