// Pushes more than 2^32 words as one chunk. It needs over 4 GB of memory, so the gate leaves it
// out. Build it with `stet build slow/huge_chunk.stet -o tmp/huge_chunk`, and run that.
import timetags { Detector, Field, Layout, Marker, Unpacker }

fn main() {
  layout = Layout {
    word_bytes: 1,
    detector: Field { lowest_bit: 0, width: 0 },
    clock: Field { lowest_bit: 0, width: 7 },
    markers: [Marker { mask: 0x80, value: 0x80, meaning: :rollover }],
  }

  rollovers = 65_539 * 65_536
  var bytes = List.filled(rollovers + 1, u8(0x80))
  bytes[rollovers] = 5

  var unpacker = Unpacker(layout, [Detector { number: 0 }])
  unpacker.push(bytes)
  if unpacker.take_by_detector() != [[rollovers * 128 + 5]] { panic("wrong timestamp") }
}
