import ./layout { ByteOrder, Detector, Field, Layout, Marker }
import ./outline { Run }
import ./words { Format }

// A word has four bits of detector and 28 of clock. With three detectors, a key has room for four
// periods.
const period = 250_000_000
const rollovers: u32 = 15 << 28
const loss: u32 = 14 << 28

fn packing_for(byte_order: ByteOrder) -> Packing {
  clock = Field { lowest_bit: 0, width: 28 }
  markers: List<Marker> = [
    Marker { mask: 15 << 28, value: rollovers, meaning: :rollovers(clock) },
    Marker { mask: 15 << 28, value: loss, meaning: :loss },
  ]

  detector = Field { lowest_bit: 28, width: 4 }
  format = Format(Layout { word_bytes: 4, byte_order, detector, clock, period, markers })
  detectors = List.filled_by(3, number => Detector { number, delay: 10 * number })
  Packing.of(format, detectors) else panic("it fits")
}

fn photon(number: Int, clock: Int) -> u32 { u32((number << 28) + clock) }

fn photons(count: Int, first_clock: Int) -> List<u32> {
  List.filled_by(count, at => photon(at % 3, first_clock + at))
}

// The first word is read as the head.
fn piece_of(words: [u32], byte_order: ByteOrder = :little_endian) -> Piece? {
  bytes = words
    .map(word => if byte_order is :big_endian { word.swap_bytes() } else { word })
    .flat_map(word => word.le_bytes().list())
  var piece = Piece()
  if piece.read(packing_for(byte_order), bytes[..4], bytes[4..]) { piece } else { none }
}

// Returns each photon's detector, and its timestamp plus the longest delay.
fn Piece.events(self) -> List<(Int, Int)> {
  @segments.flat_map(segment => {
    keys = @keys[segment.start..segment.end]
    keys.map(key => (Int(key & 3), Int(segment.wraps) * period + Int(key >> 2)))
  })
}

fn plain_events(words: [u32]) -> List<(Int, Int)> {
  var events = List<(Int, Int)>(), wraps = 0
  for word in words {
    (number, clock) = (Int(word >> 28), Int(word) % (1 << 28))
    if number == 15 { wraps += clock }
    if number < 3 {
      events.push((number, wraps * period + clock + 20 - 10 * number))
    }
  }

  events
}

test "a marker may be at any place in a row" {
  count = each(0..36)
  marker = each(loss, rollovers, rollovers + 3, rollovers + 4)
  words = photons(count, 0) + [marker] + photons(35 - count, period - 35)
  expect piece_of(words, each(ByteOrder.all))?.events() == plain_events(words)
}

test "a bad word is refused at any place in a row" {
  var words = photons(2, 50) + [each(loss, rollovers)] + photons(35, 100)
  words[each(3..38)] = each(photon(3, 200), photon(0, period), photon(0, 50))
  expect piece_of(words) is none
}

test "a photon is refused if it's just one tick early, at any place in a row" {
  var words = photons(50, 100)
  words[each(1..50)] -= 2
  expect piece_of(words) is none
}

test "a segment ends when its keys are full, or when it's long" {
  rollover = rollovers + 1
  words = photons(200, 0)
    + [rollovers + 3]
    + photons(200, 0)
    + [rollover, rollovers + 9]
    + photons(segment_size, 0)
    + [rollover]
    + photons(1, 0)
  piece = piece_of(words) else panic("it's usual")
  expect piece.events() == plain_events(words) and piece.outline.total_wraps == 14
  expect piece.segments.map(segment => (segment.end, segment.wraps))
    == [(400, 0), (400 + segment_size, 13), (401 + segment_size, 14)]
}

test "runs have the photons on each side of a loss" {
  words = [loss]
    + photons(20, 5)
    + [rollovers + 2, photon(2, 1), loss, loss, rollovers + 7]
    + photons(1, 9)
  last = Reading { wraps: 9, clock: 9 }
  runs: List<Run?> = [
    none,
    Run { first: Reading { wraps: 0, clock: 5 }, last: Reading { wraps: 2, clock: 1 } },
    none,
    Run { first: last, last },
  ]

  expect piece_of(words)?.outline.runs == runs
}

test "a piece is refused if it's mostly markers, or has more rollovers than it can count" {
  expect piece_of(List.filled(100, loss)) is none
  period_of_photons = photons(400, 0) + [rollovers + 0xfff_ffff]
  expect piece_of(period_of_photons.repeat(16)) is not none
  expect piece_of(period_of_photons.repeat(17)) is none
}
