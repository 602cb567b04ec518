import ./layout { Field, Layout, Marker }
import ./words { Word }

// A word has two tag bits, eight of detector and 22 of clock.
fn format_with(markers: List<Marker>) -> Format {
  detector = Field { lowest_bit: 22, width: 8 }
  Format(Layout { word_bytes: 4, detector, clock: Field { lowest_bit: 0, width: 22 }, markers })
}

fn loss(mask: u64, value: u64) -> Marker { Marker { mask, value, meaning: :loss } }

fn pair(delay: Int) -> List<Detector> { [Detector { number: 200 }, Detector { number: 7, delay }] }

test "a word is packed just if it's a listed detector's photon" (tag: u8, number: u8, clock: u16) {
  format = format_with([loss(1 << 31, each(0, 1 << 31))])
  detectors = List.filled_by(each(1, 5, 16), at => Detector { number: 250 - 13 * at, delay: -at })
  packing = Packing.of(format, detectors) else panic("it fits")
  words = row_of(lane => (u32(tag % 4) << 30) | (u32(number +% u8(lane)) << 22) | u32(clock))
  photons = packing.photons_in(words)
  for lane, word in words {
    position = detectors.find_where(one => format.read(word) == Word.photon(u32(one.number), clock))
    expect ((photons.is_photon >> lane) & 1) == u64(position is not none)
    if position is some(at) {
      expect photons.keys[lane] == ((clock + at) << packing.position_bits) + at
      expect packing.ticks_of(photons.keys[lane]) == clock
    }
  }
}

test "the periods that share an origin leave room for the delays, and for the end marker" {
  format = format_with([])
  room = (1 << 31) - (1 << 22)
  expect Packing.of(format, pair(0))?.max_periods == 511
  expect Packing.of(format, pair(each(1, -1) * (room - 1)))?.max_periods == 1
  expect Packing.of(format, pair(each(1, -1) * each(room, 1 << 60))) is none
}

test "photons aren't packed if only the clock tells them from a marker" {
  expect Packing.of(format_with([loss(0x3fff_ffff, (7 << 22) + 5)]), pair(0)) is none
  expect Packing.of(format_with([loss(0x3fff_ffff, (8 << 22) + 5)]), pair(0)) is not none
}

test "photons aren't packed if seven bits can't tell their detectors apart" {
  detectors = [5, 0, 128].map(number => Detector { number })
  expect Packing.of(format_with([]), detectors) is none
}
