// Reads a piece of the stream into keys. A piece needs nothing from the words before it, since it
// counts rollovers from its own start.
//
// This is only the usual case. A piece that has a bad word, an unusual photon, or too few photons
// between its markers is refused, and left to the general decoder.
import masks
import cpu/simd512
import ./outline { Outline, Reading }
import ./packing { Packing, word_size }
import ./wide { Mask, Row, compact, first_lanes, lanes, mask_of, row_of, shifted, store }

const row_bytes = lanes * word_size

// A segment ends at the first rollover after this many photons, so that it fits in the cache.
pub const segment_size = 4096

// With fewer words than these for each marker or segment, the general decoder is quicker.
const min_words_per_marker = 24
const min_words_per_segment = 192

// How many bytes ahead of the current row the input is fetched.
const prefetch_distance = 4096

// The keys in `start..end` share an origin, in the period that follows `wraps` rollovers.
pub data Segment { start: Size, end: Size, wraps: u32 }

pub type Piece {
  pub keys: List<u32> = [],  // There's at least one spare row after the last.
  pub segments: List<Segment> = [],
  pub readonly size: Size = 0,
  pub readonly outline: Outline = Outline(),
}

pub fn Piece.new() -> Piece { Piece {} }

// Allocates what `read` will need for that many words.
pub fn Piece.reserve(edit self, words: Size) { @keys.reserve_exact(words + lanes - @keys.size) }

// How far the reading of a piece has got.
data Cursor {
  size: Size = 0,
  words: Size = 0,
  markers: Size = 0,
  wraps: u32 = 0,
  last_clock: u32 = 0,  // This is 0 until the period has a photon.
  segment_start: Size = 0,
  segment_wraps: u32 = 0,
  key_step: u32 = 0,  // From the segment's first period to the current one.
  run_ends: List<Size> = [],
}

// Replaces the piece with the words of `head` and then those of `body`. Returns false if it refuses
// them.
pub simd fn Piece.read(edit self, packing: Packing, head: [u8], body: [u8]) -> Bool {
  require head.size % word_size == 0, body.size % word_size == 0

  simd512.enable()
  @keys.grow_to((head.size + body.size) / word_size + lanes, 0)
  @segments.clear()
  var cursor = Cursor {}
  for bytes in [head, body] {
    var at: Size = 0
    while at < bytes.size {
      decreases bytes.size - at

      at += add_photon_rows(packing, bytes[at..], edit cursor, edit @keys)
      row = bytes[at..].first_items(row_bytes)
      if not @add_mixed_row(packing, row, edit cursor) { return false }
      at += row_bytes
    }
  }

  @end_segment(edit cursor)
  @size = cursor.size
  cursor.run_ends.push(@size)
  @outline.set(
    cursor.run_ends,
    cursor.wraps,
    proof_only([]),
    index => reading_of(packing, @segments, @keys, index),
  )
  true
}

inline fn words_of(packing: Packing, row: [u8]) -> Row {
  require row.size == row_bytes

  match packing.format.byte_order {
    :little_endian => row_of(lane => row.load_le32(word_size * lane))
    :big_endian => row_of(lane => row.load_be32(word_size * lane))
  }
}

// Which readings are in range, and no earlier than the one before.
inline fn sound_clocks(packing: Packing, previous: Row, clocks: Row) -> Mask {
  last_tick = u32(packing.format.period - 1)
  earlier = shifted(previous, clocks)
  mask_of(lane => (earlier[lane] <= clocks[lane]) & (clocks[lane] <= last_tick))
}

// Packs whole rows for as long as they hold only good photons, and returns how many bytes that was.
inline fn add_photon_rows(
  packing: Packing,
  bytes: [u8],
  edit cursor: Cursor,
  edit keys: [u32],
) -> Size {
  key_step = cursor.key_step
  var previous = [cursor.last_clock; lanes], count: Size = 0
  edit room = keys[cursor.size..]
  for at in 0..bytes.size / row_bytes {
    bytes.prefetch(at * row_bytes + prefetch_distance)
    photons = packing.photons_in(words_of(packing, bytes.chunk(at, row_bytes)))
    is_good = photons.is_photon & sound_clocks(packing, previous, photons.clocks)
    if is_good != first_lanes(lanes) { break }
    store(row_of(lane => photons.keys[lane] +% key_step), edit room, count)
    previous = photons.clocks
    count += lanes
  }

  cursor.last_clock = previous[lanes - 1]
  cursor.size += count
  cursor.words += count
  count * word_size
}

// Handles up to a row of any words, by compacting the photons between each marker and the next.
inline fn Piece.add_mixed_row(edit self, packing: Packing, row: [u8], edit cursor: Cursor) -> Bool {
  require row.size <= row_bytes

  words = if row.size == row_bytes { words_of(packing, row) } else { padded_words(packing, row) }
  photons = packing.photons_in(words)
  var left = first_lanes(row.size / word_size)
  var markers = left & ~photons.is_photon
  cursor.words += row.size / word_size
  loop {
    decreases markers

    before_marker = left & (markers -% 1) & ~markers
    count = before_marker.count_ones()
    if count > 0 {
      clocks = compact(photons.clocks, before_marker)
      is_sound = sound_clocks(packing, [cursor.last_clock; lanes], clocks)
      if (first_lanes(count) & ~is_sound) != 0 { return false }
      keys = compact(photons.keys, before_marker)
      store(row_of(lane => keys[lane] +% cursor.key_step), edit @keys, cursor.size)
      cursor.size += count
      cursor.last_clock = clocks[count - 1]
    }

    if markers == 0 { break }
    if not @add_marker(packing, words[masks.first_set_bit(markers)], edit cursor) { return false }
    left &= ~(markers ^ (markers - 1))
    markers = masks.clear_first_set_bit(markers)
  }

  true
}

inline fn padded_words(packing: Packing, row: [u8]) -> Row {
  var padded = [u8(0); row_bytes]
  padded[..row.size].copy_from(row)
  words_of(packing, padded)
}

inline fn Piece.add_marker(edit self, packing: Packing, word: u32, edit cursor: Cursor) -> Bool {
  match packing.format.read(word) {
    :photon(_, _) => return false
    :loss => cursor.run_ends.push(cursor.size)
    :rollovers(0) => {}
    :rollovers(count) => {
      cursor.wraps = cursor.wraps.checked_add(count) else return false
      cursor.last_clock = 0
      if cursor.wraps - cursor.segment_wraps >= packing.max_periods
          or cursor.size - cursor.segment_start >= segment_size {
        @end_segment(edit cursor)
      }

      cursor.key_step = packing.key_step(cursor.wraps - cursor.segment_wraps)
    }
  }

  // A piece may start with a few of each, wherever it was cut.
  cursor.markers += 1
  (cursor.markers - 8) * min_words_per_marker <= cursor.words
    and (@segments.size - 2) * min_words_per_segment <= cursor.words
}

inline fn Piece.end_segment(edit self, edit cursor: Cursor) {
  if cursor.size > cursor.segment_start {
    start = cursor.segment_start
    @segments.push(Segment { start, end: cursor.size, wraps: cursor.segment_wraps })
  }

  (cursor.segment_start, cursor.segment_wraps) = (cursor.size, cursor.wraps)
}

fn reading_of(packing: Packing, segments: [Segment], keys: [u32], index: Size) -> Reading {
  segment = segments[segments.partition_point(one => one.end <= index)]
  ticks = Int(packing.ticks_of(keys[index]))
  period = packing.format.period
  Reading { wraps: u32(segment.wraps + ticks / period), clock: u32(ticks % period) }
}
