// Batches are compared with the same words decoded one by one.
import ./layout { ByteOrder, Field, Marker }

// The clock and the rollover count straddle the halves of a long word. The detector is above them,
// and the highest detector numbers stand for markers.
fn layout_of(word_bytes: Int, byte_order: ByteOrder) -> Layout {
  top = 8 * word_bytes - 8
  clock = Field { lowest_bit: max(top - 30, 0), width: min(top, 30) }
  mask = u64(0xff) << top
  Layout {
    word_bytes,
    byte_order,
    detector: Field { lowest_bit: top, width: 8 },
    clock,
    period: 250,
    markers: [
      Marker { mask, value: u64(rollovers) << top, meaning: :rollovers(clock) },
      Marker { mask, value: u64(loss) << top, meaning: :loss },
      Marker { mask, value: u64(ignored) << top, meaning: :ignored },
    ],
  }
}

const rollovers = 0xff
const loss = 0xfe
const ignored = 0xfd

// Each word is a number and a clock reading.
fn encoded(layout: Layout, words: [(Int, Int)]) -> List<u8> {
  var bytes = List<u8>()
  for (number, clock) in words {
    word = (u64(number) << layout.detector.lowest_bit) | (u64(clock) << layout.clock.lowest_bit)
    little = word.le_bytes()[..layout.word_bytes].list()
    bytes.extend(if layout.byte_order is :little_endian { little } else { little.reversed() })
  }

  bytes
}

fn detectors(count: Int) -> List<Detector> {
  List.filled_by(count, number => Detector { number, delay: 3 - number })
}

fn photons(count: Int, first_clock: Int) -> List<(Int, Int)> {
  List.filled_by(count, at => (at % 3, first_clock + 5 * at))
}

fn expect_same(take fast: Decoder, take slow: Decoder) {
  expect fast.words_read == slow.words_read
  expect fast.timeline.horizon() == slow.timeline.horizon()
  fast.timeline.end()
  slow.timeline.end()
  expect fast.timeline.take_losses() == slow.timeline.take_losses()
  expect fast.timeline.observation(true) == slow.timeline.observation(true)
  expect fast.take_lists() == slow.take_lists()
}

test "ordinary words don't fall back to being decoded one by one" {
  layout = layout_of(each(2..9), each(ByteOrder.all))
  markers: List<(Int, Int)> = [(loss, 0), (rollovers, 200), (ignored, 7), (loss, 9), (rollovers, 0)]
  bytes = encoded(layout, photons(10, 100) + markers + photons(8, 0) + [(rollovers, 1)])
  var fast = Decoder(layout, detectors(each(3, 40)))
  var slow = copy fast
  for _ in 0..2 {
    expect fast.add_batch(bytes)
    slow.add_one_by_one(bytes)
  }

  expect_same(fast, slow)
}

test "any word, at any place in a batch, has the same effect as it does alone" {
  layout = layout_of(4, :little_endian)
  var words = photons(24, 100)
  words[each(0..24)] = each(
    (loss, 0),
    (ignored, 0),
    (rollovers, 1),
    (rollovers, 0),
    (rollovers, 0xff_ffff),
    (99, 230),  // An unknown detector.
    (1, 250),   // A reading that's out of range.
    (1, 34),    // This is earlier than the last photon of the batch before.
  )

  var fast = Decoder(layout, detectors(each(3, 40)))
  fast.add([], encoded(layout, photons(8, 0)))
  var slow = copy fast
  bytes = encoded(layout, words)
  expect failure_of(() => fast.add([], bytes)) == failure_of(() => slow.add_one_by_one(bytes))
  expect_same(fast, slow)
}

fn failure_of(run: fn() fails StreamError) -> StreamError? {
  run() catch error { return error }
  none
}

test "a full batch of rollovers can't overflow a lane" {
  layout = layout_of(8, :little_endian)
  count = each((1 << 22) - 1, 1 << 22, (1 << 30) - 1)
  var decoder = Decoder(layout, detectors(1))
  decoder.add([], encoded(layout, List.filled(max_items, (rollovers, count)) + [(0, 5)]))
  expect decoder.take_lists() == [[max_items * count * 250 + 2]]
}

test "a batch stops at the limit on times" {
  layout = layout_of(8, :little_endian)
  var decoder = Decoder(Layout { ..layout, period: 1 << 30 }, detectors(3))
  decoder.timeline.roll_over(u32.max_value() - 1)
  words = photons(3, 0) + [(rollovers, 1)] + photons(2, 0) + [(rollovers, 1), (0, 0)]
  expect decoder.add([], encoded(layout, words)) fails StreamError { word: 6, problem: :time_limit }
  expect decoder.take_lists()[0] == [(1 << 62) - (1 << 31) - 3, (1 << 62) - (1 << 30) - 3]
}

test "a chunk may have more rounds than a round has words" {
  layout = layout_of(2, :little_endian)
  bytes = encoded(layout, photons(each(1..40), 0))
  var fast = Decoder(layout, detectors(3))
  var slow = copy fast
  fast.add(bytes[..2], bytes[2..], round: each(1, 2, 3))
  slow.add_one_by_one(bytes)
  expect_same(fast, slow)
}

// Pieces need more photons than markers, and so a longer period.
fn bright_decoder() -> (Layout, Decoder) {
  layout = Layout { ..layout_of(4, :little_endian), period: 1 << 20 }
  (layout, Decoder(layout, detectors(3)))
}

test "ordinary 32-bit words are kept as keys, even after a word that was split" {
  (layout, fresh) = bright_decoder()
  var fast = copy fresh, slow = copy fresh
  period = photons(700, 0) + [(loss, 0), (rollovers, 2), (ignored, 0)]
  bytes = encoded(layout, period.repeat(each(1, 13)))
  for _ in 0..2 {
    fast.add(bytes[..4], bytes[4..])
    slow.add_one_by_one(bytes)
  }

  expect fast.channels.all.all(channel => channel.times.is_empty())
  expect_same(fast, slow)
}

test "a piece has to follow the one before it, and stay within the limit on times" {
  (layout, fresh) = bright_decoder()
  var fast = copy fresh, slow = copy fresh
  for _ in 0..1024 {
    fast.timeline.roll_over(u32.max_value())
    slow.timeline.roll_over(u32.max_value())
  }

  var words = photons(4096, 0)
  words[each(2047, 2048, 2049)] = each((0, 5 * 2046), (rollovers, 1023), (rollovers, 1024))
  bytes = encoded(layout, words)
  expect failure_of(() => fast.add([], bytes)) == failure_of(() => slow.add_one_by_one(bytes))
  expect_same(fast, slow)
}

test "ties are in the order of the detectors, across segments, pieces and takes" {
  layout = Layout { ..layout_of(4, :little_endian), period: 300 }
  cable = each(0, 7, -7, 400, 9000)
  listed = List.filled_by(3, at => Detector { number: 2 - at, delay: at * cable })
  period = List.filled_by(900, at => (at % 3, at / 3)) + [(rollovers, 1)]
  bytes = encoded(layout, period.repeat(24))
  var fast = Decoder(layout, listed)
  var slow = copy fast
  for _ in 0..2 {
    fast.add([], bytes)
    slow.add_one_by_one(bytes)
    expect fast.take_ordered() == slow.take_ordered()
  }

  expect_same(fast, slow)
}

test "an ordered list that was begun early is used once, and only if it's still right" {
  (layout, fresh) = bright_decoder()
  var fast = copy fresh, slow = copy fresh
  bytes = encoded(layout, (photons(700, 0) + [(rollovers, 1)]).repeat(6) + photons(9, 0))
  later = encoded(layout, [(rollovers, 1)])
  for step in [Step.take_ordered, each(Step.all), each(Step.all), :take_ordered, :wait] {
    fast.add(later, bytes)
    slow.add_one_by_one(later + bytes)
    match step {
      :take_ordered => expect fast.take_ordered() == slow.take_ordered()
      :take_lists => expect fast.take_lists() == slow.take_lists()
      :add_a_word => {
        fast.add([], later)
        slow.add_one_by_one(later)
      }
      :wait => {}
    }
  }

  expect fast.take_ordered() == slow.take_ordered()
  expect_same(fast, slow)
}

type Step = take_ordered | take_lists | add_a_word | wait

test "a stream is packed again once it's bright again" {
  (layout, fresh) = bright_decoder()
  var decoder = copy fresh
  for _ in 0..40 {
    decoder.add([], encoded(layout, List.filled(256, (rollovers, 1))))
  }

  bright = encoded(layout, photons(255, 0) + [(rollovers, 1)])
  for _ in 0..32 { decoder.add([], bright) }
  _ = decoder.take_lists()
  decoder.add([], bright)
  expect decoder.channels.waiting() == 0 and decoder.take_lists()[0].size == 85
}
