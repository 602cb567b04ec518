// Stands in for the counter.
import random

const period = 1 << 25
const millisecond = 1_000_000_000

// Returns 100 ms of a source that makes about 500,000 pairs a second. The counter's buffer is full
// from 40 ms to 60 ms.
pub fn stream(first_delay: Int, second_delay: Int) -> List<u8> {
  var rng = random.new(1), arrivals = List<(Int, Int)>(), emitted = 0
  while emitted < 100 * millisecond {
    emitted += rng.below(4_000_000)
    for number, delay in [first_delay, second_delay] {
      arrivals.push((emitted + delay + rng.below(100), number))
    }
  }

  var bytes = List<u8>(), wraps = 0, has_dropped = false
  for (time, number) in arrivals.sorted() {
    if 40 * millisecond <= time < 60 * millisecond {
      has_dropped = true
      continue
    }

    if replace(edit has_dropped, false) { bytes.put_le32(0xfc00_0000) }
    if time / period > wraps { bytes.put_le32(u32(0xfe00_0000 + time / period - wraps)) }
    wraps = time / period
    bytes.put_le32(u32(number * period + time % period))
  }

  bytes
}
