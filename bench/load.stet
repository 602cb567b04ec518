// Measures the speeds in README.md's table for keys: five seconds of ten million photons a second,
// unpacked ten times in each of four ways. Given arguments, it runs only the ways that have them in
// their names.
import random { Rng }
import timetags { Detector, Field, Layout, Marker, Unpacker }

const words = 50_000_000
const rounds = 10
const chunk_bytes = 256 * 1024 + 3
const mean_gap = 100_000.0  // In picoseconds, like every other time here.

const clock = Field { lowest_bit: 0, width: 25 }
const period = 1 << clock.width
const rollover: u32 = 0xfe00_0000
const loss: u32 = 0xfc00_0000

const layout = Layout {
  word_bytes: 4,
  detector: Field { lowest_bit: 25, width: 6 },
  clock,
  markers: [
    Marker { mask: 0xfe00_0000, value: rollover, meaning: :rollovers(clock) },
    Marker { mask: 0xfe00_0000, value: loss, meaning: :loss },
    Marker { mask: 0x8000_0000, value: 0x8000_0000, meaning: :ignored },
  ],
}

// Every second detector is behind a kilometer of fiber.
fn detectors_of(count: Int, edit rng: Rng) -> List<Detector> {
  List.filled_by(count, number => Detector {
    number,
    delay: 10_000 + rng.below(80_000) + number % 2 * 5_000_000,
  })
}

// Each detector gets a larger share of the photons than the next.
fn record(detectors: Int, edit rng: Rng) -> List<u8> {
  shares = List.filled_by(detectors, number => [u32(number)].repeat(240 / (number + 2))).flatten()
  var bytes = List<u8>(), time = 0
  bytes.reserve_exact(4 * words + 12)
  while bytes.size < 4 * words {
    time += (-mean_gap * (1.0 - rng.float()).ln()).to_int() else panic("a gap is finite")
    if time >= period { bytes.put_le32(rollover | u32(time / period)) }
    time %= period
    if rng.below(1_000_000) == 0 { bytes.put_le32(loss) }
    bytes.put_le32((shares[rng.below(shares.size)] << clock.width) | u32(time))
  }

  bytes.truncate(4 * words)
  bytes
}

// What came out, which is printed so that two builds can be compared.
data Summary { photons: Int = 0, losses: Int = 0, checksum: Int = 0 }

fn Summary.collect(edit self, edit unpacker: Unpacker, is_ordered: Bool) {
  @losses += unpacker.take_losses().size
  if is_ordered {
    events = unpacker.take_ordered()
    @photons += events.size
    @checksum ^= events.last()?.time else 0
  } else {
    for times in unpacker.take_by_detector() {
      @photons += times.size
      @checksum ^= times.last() else 0
    }
  }
}

fn unpack(detectors: [Detector], bytes: [u8], is_ordered: Bool) -> Summary {
  var unpacker = Unpacker(layout, detectors), summary = Summary {}
  for chunk in bytes.chunks(chunk_bytes) {
    unpacker.push(chunk)
    summary.collect(edit unpacker, is_ordered)
  }

  unpacker.finish()
  summary.collect(edit unpacker, is_ordered)
  summary
}

fn main() {
  var total = 0s
  for count in [4, 16] {
    var rng = random.new(u64(count))
    detectors = detectors_of(count, edit rng)
    bytes = record(count, edit rng)
    for is_ordered in [false, true] {
      name = "{count} detectors, {if is_ordered { "ordered" } else { "lists" }}"
      if not Env.args().all(word => name.contains("{word}")) { continue }

      start = Clock.monotonic()
      var summary = Summary {}
      for _ in 0..rounds { summary = unpack(detectors, bytes, is_ordered) }
      elapsed = Clock.monotonic() - start
      total += elapsed
      each_word = (elapsed.float_seconds() * 1e9 / F64(rounds * words)).to_fixed(2)
      Log.line("{name.pad_end(22)} {elapsed.ms()} ms, {each_word} ns a word")
      Console.print("{name.pad_end(22)} {summary}")
    }
  }

  Log.line("{total.ms()} ms in all")
}
