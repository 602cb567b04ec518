// Reads a piece of the stream into keys. A piece needs nothing from the words before it, since it
// counts rollovers from its own start.
//
// This is only the usual case. A piece that has a bad word, an unusual photon, or too few photons
// between its markers is refused, and left to the general decoder.

part proofs/piece

import masks
import cpu/simd512
import ./key_rows { Mask, Row, compact, first_lanes, lanes, mask_of, row_of, shifted, store }
import ./model {
  is_listed, meaning_of, number_at, position_in, words_in, words_join, words_of_part,
}
import ./outline { Outline, Reading }
import ./packing { Packing, Stamp, key_is_exact, past_all_keys, word_size }
import ./proofs/digest { Photon, are_listed, are_sound, digest_of }
import ./proofs/ranks { lanes_in, ranks_in_range }
import ./words { Word }

const row_bytes = lanes * word_size

// A segment ends at the first rollover after this many photons, so that it fits in the cache.
pub const segment_size = 4096

// No piece has more words than this, so its indexes fit in a lane.
pub const max_words = 1 << 18

// With fewer words than these for each marker or segment, the general decoder is quicker.
const min_words_per_marker = 24
const min_words_per_segment = 192

// How many bytes ahead of the current row the input is fetched.
const prefetch_distance = 4096

// The keys in `start..end` share an origin, in the period that follows `wraps` rollovers.
pub data Segment { start: Size, end: Size, wraps: u32 }

pub type Piece {
  pub keys: List<u32> = [],  // There's at least one spare row after the last.
  pub segments: List<Segment> = [],
  pub readonly size: Size = 0,
  pub readonly outline: Outline = Outline(),
}

// Whether the segments share out the first `size` keys, in order.
pub spec fn tile(segments: [Segment], size: Int) -> Bool {
  (segments.last()?.end else 0) == size and every at, segment in segments {
    segment.start == (if at == 0 { 0 } else { segments[at - 1].end })
      and segment.start <= segment.end <= size
      and every earlier in 0..at {
        segments[earlier].end <= segment.start and segments[earlier].wraps <= segment.wraps
      }
  }
}

// Whether each key stands for the stamp at the same index.
pub spec fn stand_for(packing: Packing, segments: [Segment], keys: [u32], stamps: [Stamp]) -> Bool {
  tile(segments, stamps.size) and stamps.size + lanes <= keys.size and every segment in segments {
    every at in segment.start..segment.end {
      keys[at] < past_all_keys and packing.stamp_of(keys[at], segment.wraps) == stamps[at]
    }
  }
}

pub spec fn stamps_of(packing: Packing, photons: [Photon]) -> [Stamp] {
  photons.map(photon => stamp_for(packing, photon))
}

pub spec fn stamp_for(packing: Packing, photon: Photon) -> Stamp {
  position = position_in(packing.detectors, photon.number)
  delay = packing.detectors.get(position)?.delay else 0
  Stamp { time: photon.ticks(packing.format.period) - delay, position }
}

// Whether its keys stand for just the photons of its outline's words.
pub spec fn Piece.is_as_read(self, packing: Packing) -> Bool {
  photons = digest_of(@outline.words).photons
  @outline.is_sound(packing.format.period)
    and are_listed(photons, packing.detectors)
    and @size == photons.size
    and stand_for(packing, @segments, @keys, stamps_of(packing, photons))
    and every segment in @segments { segment.wraps <= @outline.total_wraps }
}

pub fn Piece.new() -> Piece { Piece {} }

// Allocates what `read` will need for that many words.
pub fn Piece.reserve(edit self, words: Size) { @keys.reserve_exact(words + lanes - @keys.size) }

// How far the reading of a piece has got.
data Cursor {
  size: Size = 0,
  words: Size = 0,
  markers: Size = 0,
  wraps: u32 = 0,
  last_clock: u32 = 0,  // This is 0 until the period has a photon.
  segment_start: Size = 0,
  segment_wraps: u32 = 0,
  key_step: u32 = 0,  // From the segment's first period to the current one.
  run_ends: List<Size> = [],
  seen: ProofOnly<List<Word>> = proof_only([]),
}

// Replaces the piece with the words of `head` and then those of `body`. Returns false if it refuses
// them.
pub simd fn Piece.read(edit self, packing: Packing, head: [u8], body: [u8]) -> Bool {
  require head.size % word_size == 0, body.size % word_size == 0
  claim if result {
    @outline.words == words_in(packing.format.layout, head + body) and @is_as_read(packing)
  }

  simd512.enable()
  @keys.grow_to((head.size + body.size) / word_size + lanes, 0)
  @segments.clear()
  var cursor = Cursor {}
  spec layout = packing.format.layout
  proof nothing_is_tracked(packing, cursor, @keys)
  for which, bytes in [head, body] {
    invariant is_tracked(packing, cursor, @segments, @keys)
    invariant @keys.size >= (head.size + body.size) / word_size + lanes
      and cursor.words == cursor.seen.size
    invariant cursor.seen
      == (if which > 0 { words_in(layout, head) } else { [] })
        + (if which > 1 { words_in(layout, body) } else { [] })

    spec before = cursor.seen
    var at: Size = 0
    while at < bytes.size {
      invariant is_tracked(packing, cursor, @segments, @keys) and at % word_size == 0
      invariant @keys.size >= (head.size + body.size) / word_size + lanes
        and cursor.words == cursor.seen.size
      invariant cursor.seen == before + words_in(layout, bytes)[..min(at, bytes.size) / word_size]
      decreases bytes.size - at

      proof words_of_part(layout, bytes, at / word_size, bytes.size / word_size)
      prove bytes[at / word_size * word_size..bytes.size / word_size * word_size] == bytes[at..]
      proof tracked_means(packing, cursor, @segments, @keys)
      at += add_photon_rows(packing, bytes[at..], proof_only(@segments), edit cursor, edit @keys)
      prove cursor.seen == before + words_in(layout, bytes)[..at / word_size]
      row = bytes[at..].first_items(row_bytes)
      proof words_of_part(layout, bytes, at / word_size, (at + row.size) / word_size)
      prove bytes[at / word_size * word_size..(at + row.size) / word_size * word_size] == row
      if not @add_mixed_row(packing, row, edit cursor) { return false }
      at += row_bytes
    }
  }

  proof words_join(layout, head, body)
  spec photons = digest_of(cursor.seen).photons
  proof tracked_means(packing, cursor, @segments, @keys)
  @end_segment(edit cursor)
  prove have_keys(packing, @segments, @keys, photons, cursor.size)
  @size = cursor.size
  cursor.run_ends.push(@size)
  prove every index in 0..@size {
    reading_of(packing, @segments, @keys, index) is some(reading)
      and reading.stands_for(photons[index])
  } by {
    reading_is_right(packing, @segments, @keys, photons, index)
  }

  @outline.set(
    cursor.run_ends,
    cursor.wraps,
    cursor.seen,
    index => reading_of(packing, @segments, @keys, index),
  )
  prove @outline.stands_for(digest_of(cursor.seen))
  proof keys_stand_for_photons(packing, @segments, @keys, photons)
  true
}

inline fn words_of(packing: Packing, row: [u8]) -> Row {
  require row.size == row_bytes
  claim every lane in 0..lanes { result[lane] == number_at(packing.format.layout, row, lane) }

  prove every lane in 0..lanes {
    number_at(packing.format.layout, row, lane) == word_at(packing, row, lane)
  }

  match packing.format.byte_order {
    :little_endian => row_of(lane => row.load_le32(word_size * lane))
    :big_endian => row_of(lane => row.load_be32(word_size * lane))
  }
}

// Which readings are in range, and no earlier than the one before.
inline fn sound_clocks(packing: Packing, previous: Row, clocks: Row) -> Mask {
  claim result < 1 << lanes and every lane in 0..lanes {
    has_bit(result, lane)
      == ((if lane == 0 { previous[lanes - 1] } else { clocks[lane - 1] })
        <= clocks[lane]
        < packing.format.period)
  }

  last_tick = u32(packing.format.period - 1)
  earlier = shifted(previous, clocks)
  mask_of(lane => (earlier[lane] <= clocks[lane]) & (clocks[lane] <= last_tick))
}

// Packs whole rows for as long as they hold only good photons, and returns how many bytes that was.
inline fn add_photon_rows(
  packing: Packing,
  bytes: [u8],
  segments: ProofOnly<List<Segment>>,
  edit cursor: Cursor,
  edit keys: [u32],
) -> Size {
  spec all = words_in(packing.format.layout, bytes)
  proved require is_tracked(packing, cursor, segments, keys)
  proved require cursor.size <= cursor.words and cursor.words + bytes.size / word_size <= keys.size
  claim cursor.words == old cursor.words + result / word_size
  claim result <= bytes.size and result % word_size == 0
  claim cursor.seen == old cursor.seen + all[..result / word_size]
  claim is_tracked(packing, cursor, segments, keys)

  key_step = cursor.key_step
  var previous = [cursor.last_clock; lanes], count: Size = 0
  edit room = keys[cursor.size..]
  for at in 0..bytes.size / row_bytes {
    invariant count == at * lanes and count <= room.size
    invariant are_packed(packing, all[..count], room[..count], cursor.last_clock, key_step)
    invariant previous[lanes - 1] == last_reading(all[..count], cursor.last_clock)

    bytes.prefetch(at * row_bytes + prefetch_distance)
    words = words_of(packing, bytes.chunk(at, row_bytes))
    photons = packing.photons_in(words)
    is_sound = sound_clocks(packing, previous, photons.clocks)
    if (photons.is_photon & is_sound) != first_lanes(lanes) { break }
    proof words_of_part(packing.format.layout, bytes, count, count + lanes)
    prove bytes.chunk(at, row_bytes) == bytes[count * word_size..(count + lanes) * word_size]
    prove every lane in 0..lanes {
      all[count + lane] == meaning_of(packing.format.layout, words[lane])
    } by {
      prove words_in(packing.format.layout, bytes.chunk(at, row_bytes))[lane] == all[count + lane]
    }

    prove every lane in 0..lanes { has_bit(photons.is_photon, lane) and has_bit(is_sound, lane) }
    spec earlier = room[..count]
    store(row_of(lane => photons.keys[lane] +% key_step), edit room, count)
    prove room[..count] == earlier
    proof row_is_packed(
      packing,
      all[count..count + lanes],
      room[count..count + lanes],
      words,
      photons.clocks,
      photons.keys,
      previous[lanes - 1],
      key_step,
    )
    proof packed_join(
      packing,
      all[..count + lanes],
      room[..count + lanes],
      count,
      cursor.last_clock,
      key_step,
    )
    previous = photons.clocks
    count += lanes
  }

  cursor.last_clock = previous[lanes - 1]
  cursor.size += count
  cursor.words += count
  cursor.seen = proof_only(cursor.seen + all[..count])
  proof photons_are_tracked(packing, old cursor, cursor, segments, old keys, keys, all[..count])
  count * word_size
}

// Handles up to a row of any words, by compacting the photons between each marker and the next.
inline fn Piece.add_mixed_row(edit self, packing: Packing, row: [u8], edit cursor: Cursor) -> Bool {
  spec all = words_in(packing.format.layout, row)
  require row.size <= row_bytes
  proved require is_tracked(packing, cursor, @segments, @keys)
  proved require cursor.words == cursor.seen.size
    and cursor.words + row.size / word_size + lanes <= @keys.size
  claim cursor.words == old cursor.words + row.size / word_size
  claim @keys.size == old @keys.size
  claim if result {
    cursor.seen == old cursor.seen + all and is_tracked(packing, cursor, @segments, @keys)
  }

  words = if row.size == row_bytes { words_of(packing, row) } else { padded_words(packing, row) }
  prove every lane, word in all { word == meaning_of(packing.format.layout, words[lane]) }
  photons = packing.photons_in(words)
  var left = first_lanes(row.size / word_size)
  var markers = left & ~photons.is_photon
  cursor.words += row.size / word_size
  proof photons_are_tracked(packing, old cursor, cursor, @segments, @keys, @keys, [])
  spec var from = 0
  loop {
    invariant 0 <= from <= all.size
      and left == lanes_in(from, all.size)
      and markers == left & ~photons.is_photon
    invariant cursor.seen == old cursor.seen + all[..from]
      and is_tracked(packing, cursor, @segments, @keys)
    invariant @keys.size == old @keys.size and cursor.words == old cursor.words + all.size
    decreases markers

    spec next = min(masks.first_set_bit(markers), all.size)
    proof next_marker(photons.is_photon, from, all.size)
    proof ranks_in_range(from, next)
    before_marker = left & (markers -% 1) & ~markers
    count = before_marker.count_ones()
    prove before_marker == lanes_in(from, next) and count == next - from
    if count > 0 {
      clocks = compact(photons.clocks, before_marker)
      is_sound = sound_clocks(packing, [cursor.last_clock; lanes], clocks)
      if (first_lanes(count) & ~is_sound) != 0 { return false }
      keys = compact(photons.keys, before_marker)
      prove every lane in 0..count { has_bit(is_sound, lane) }
      prove every lane in 0..count {
        packing.reads(words[from + lane], clocks[lane], keys[lane])
      } by {
        prove has_bit(before_marker, from + lane) and ranks.rank(before_marker, from + lane) == lane
      }

      spec (earlier, earlier_keys) = (cursor, @keys)
      proof tracked_means(packing, cursor, @segments, @keys)
      store(row_of(lane => keys[lane] +% cursor.key_step), edit @keys, cursor.size)
      proof row_is_packed(
        packing,
        all[from..next],
        @keys[cursor.size..cursor.size + count],
        words[from..],
        clocks,
        keys,
        cursor.last_clock,
        cursor.key_step,
      )
      cursor.size += count
      cursor.last_clock = clocks[count - 1]
      cursor.seen = proof_only(cursor.seen + all[from..next])
      proof photons_are_tracked(
        packing,
        earlier,
        cursor,
        @segments,
        earlier_keys,
        @keys,
        all[from..next],
      )
    }

    prove cursor.seen == old cursor.seen + all[..next]
    if markers == 0 { break }
    if not @add_marker(packing, words[masks.first_set_bit(markers)], edit cursor) { return false }
    left &= ~(markers ^ (markers - 1))
    markers = masks.clear_first_set_bit(markers)
    spec from = next + 1
  }

  true
}

inline fn padded_words(packing: Packing, row: [u8]) -> Row {
  require row.size <= row_bytes
  claim every lane in 0..row.size / word_size {
    result[lane] == number_at(packing.format.layout, row, lane)
  }

  var padded = [u8(0); row_bytes]
  padded[..row.size].copy_from(row)

  words_of(packing, padded)
}

inline fn Piece.add_marker(edit self, packing: Packing, word: u32, edit cursor: Cursor) -> Bool {
  proved require is_tracked(packing, cursor, @segments, @keys)
  proved require cursor.seen.size < cursor.words
  claim @keys == old @keys and cursor.words == old cursor.words
  claim if result {
    cursor.seen == old cursor.seen + [meaning_of(packing.format.layout, word)]
  }

  claim if result { is_tracked(packing, cursor, @segments, @keys) }

  proof tracked_means(packing, cursor, @segments, @keys)
  meaning = packing.format.read(word)
  prove digest_of(cursor.seen + [meaning]) == digest_of(cursor.seen).after(meaning)
  cursor.seen = proof_only(cursor.seen + [meaning])
  match meaning {
    :photon(_, _) => return false
    :loss => cursor.run_ends.push(cursor.size)
    :rollovers(0) => {}
    :rollovers(count) => {
      cursor.wraps = cursor.wraps.checked_add(count) else return false
      cursor.last_clock = 0
      if cursor.wraps - cursor.segment_wraps >= packing.max_periods
          or cursor.size - cursor.segment_start >= segment_size {
        @end_segment(edit cursor)
      }

      cursor.key_step = packing.key_step(cursor.wraps - cursor.segment_wraps)
    }
  }

  // A piece may start with a few of each, wherever it was cut.
  cursor.markers += 1
  (cursor.markers - 8) * min_words_per_marker <= cursor.words
    and (@segments.size - 2) * min_words_per_segment <= cursor.words
}

inline fn Piece.end_segment(edit self, edit cursor: Cursor) {
  if cursor.size > cursor.segment_start {
    start = cursor.segment_start
    @segments.push(Segment { start, end: cursor.size, wraps: cursor.segment_wraps })
  }

  (cursor.segment_start, cursor.segment_wraps) = (cursor.size, cursor.wraps)
}

fn reading_of(packing: Packing, segments: [Segment], keys: [u32], index: Size) -> Reading? {
  segment = try segments.get(segments.partition_point(one => one.end <= index))
  ticks = Int(try packing.ticks_of(try keys.get(index)))
  period = packing.format.period
  Reading { wraps: try u32.of(segment.wraps + ticks / period), clock: u32(ticks % period) }
}
