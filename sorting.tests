import random
import ./layout { Detector, Field, Layout }
import ./words { Format }

fn packing_for(delays: [Int]) -> Packing {
  // An Unpacker refuses any others, before it makes a Packing.
  require not delays.is_empty(), delays.all(delay => -(1 << 60) <= delay <= 1 << 60)

  detector = Field { lowest_bit: 24, width: 4 }
  clock = Field { lowest_bit: 0, width: 24 }
  format = Format(Layout { word_bytes: 4, detector, clock, markers: [] })
  detectors = List.filled_by(delays.size, number => Detector { number, delay: delays[number] })
  Packing.of(format, detectors) else panic("it fits")
}

fn arrivals(packing: Packing, count: Int, mean_gap: Int, edit rng: random.Rng) -> List<u32> {
  var time = 0
  List.filled_by(count, _ => {
    time += rng.below(2 * mean_gap + 1)
    at = rng.below(packing.detectors.size)
    u32(
      ((time + packing.longest_delay - packing.detectors[at].delay) << packing.position_bits) + at
    )
  })
}

test "keys are sorted whatever gap was expected, and the row after them is kept" (
  seed: u64,
  following: Row,
) {
  var rng = random.new(seed)
  packing = packing_for(List.filled_by(1 + rng.below(16), _ => 500 * rng.below(3) + rng.below(20)))
  count = rng.below([20, 100, 1000][rng.below(3)])
  given = arrivals(packing, count, [0, 1, 10, 1000][rng.below(4)], edit rng)
  var keys = given + following.list(), sorter = Sorter(packing, u64([0, 10, 1000][rng.below(3)]))
  sorter.sort(edit keys, count)
  expect keys == given.sorted() + following.list()
}

test "a steady stream is sorted in one group for each length of fiber" {
  var rng = random.new(1)
  packing = packing_for(List.filled_by(16, at => 10 + 5 * at + at % 2 * 5000))
  groups = Sorter(packing, 100).close
  expect groups == [0x5555, 0xaaaa]

  var keys = arrivals(packing, 2000, 100, edit rng) + [u32(0); lanes].list()
  var spare = List<u32>(), runs = List<Span>()
  expect sort_in_groups(groups, edit keys, 2000, edit spare, edit runs)
  expect keys[..2000].is_sorted()
}

test "exchanging neighbors sorts keys that are within fours, across rows" {
  offset = each(0..4)
  var run = List.filled_by(offset + 68, at => u32(if at < offset { 0 } else { (at - offset) ^ 3 }))
  expected = run.sorted()
  run.grow_by(padding, past_all_keys)
  exchange_neighbors(edit run, expected.size)
  expect run[lag..lag + expected.size] == expected
}
