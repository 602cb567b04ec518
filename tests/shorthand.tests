// Lets a test write a stream as "1@100 L R", in any layout.
//
// `1@100` is the word for detector 1 and clock reading 100, even if that fits a marker. `R` is the
// layout's first `:rollover` marker, and `L` is its first `:loss` marker.
import timetags { Layout, Meaning }

pub fn encode(layout: Layout, stream: Str) -> List<u8> {
  var bytes = List<u8>()
  for name in stream.words() {
    little = word_of(layout, name).le_bytes()[..layout.word_bytes].list()
    bytes.extend(if layout.byte_order is :little_endian { little } else { little.reversed() })
  }

  bytes
}

pub fn word_of(layout: Layout, name: Str) -> u64 {
  match name.cut('@') {
    (detector, some(clock)) => (number_in(detector) << layout.detector.lowest_bit)
      | (number_in(clock) << layout.clock.lowest_bit)
    ("R", none) => first_marker(layout, :rollover)
    ("L", none) => first_marker(layout, :loss)
    else => panic("that isn't a word")
  }
}

fn number_in(digits: Str) -> u64 { digits.to_u64() else panic("that isn't a number") }

fn first_marker(layout: Layout, meaning: Meaning) -> u64 {
  layout.markers.first_where(marker => marker.meaning == meaning)?.value
    else panic("the layout has no such marker")
}
