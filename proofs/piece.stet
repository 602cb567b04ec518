part of piece

// Whether the cursor, the segments and the keys are right for the words that have been seen.
spec fn is_tracked(packing: Packing, cursor: Cursor, segments: [Segment], keys: [u32]) -> Bool {
  opaque

  counts_agree(packing, cursor) and keys_agree(packing, cursor, segments, keys)
}

spec fn counts_agree(packing: Packing, cursor: Cursor) -> Bool {
  digest = digest_of(cursor.seen)
  periods = cursor.wraps - cursor.segment_wraps
  cursor.size == digest.photons.size
    and cursor.markers <= cursor.seen.size
    and cursor.wraps == digest.wraps
    and cursor.run_ends == digest.losses
    and are_sound(digest.photons, packing.format.period)
    and are_listed(digest.photons, packing.detectors)
    and (if digest.photons.last() is some(last) {
      last.wraps < cursor.wraps or last.clock <= cursor.last_clock
    } else {
      true
    })
    and 0 <= periods < packing.max_periods
    and cursor.key_step == (periods * packing.format.period) << packing.position_bits
}

spec fn keys_agree(packing: Packing, cursor: Cursor, segments: [Segment], keys: [u32]) -> Bool {
  photons = digest_of(cursor.seen).photons
  cursor.segment_start <= photons.size <= keys.size
    and have_keys(packing, segments, keys, photons, cursor.segment_start)
    and (every segment in segments { segment.wraps <= cursor.segment_wraps })
    and every at in cursor.segment_start..photons.size {
      is_key_of(packing, keys[at], photons[at], cursor.segment_wraps)
    }
}

spec fn have_keys(
  packing: Packing,
  segments: [Segment],
  keys: [u32],
  photons: [Photon],
  size: Int,
) -> Bool {
  tile(segments, size)
    and size <= photons.size
    and size <= keys.size
    and every segment in segments {
      every at in segment.start..segment.end {
        is_key_of(packing, keys[at], photons[at], segment.wraps)
      }
    }
}

spec fn is_key_of(packing: Packing, key: u32, photon: Photon, wraps: Int) -> Bool {
  opaque

  periods = photon.wraps - wraps
  position = position_in(packing.detectors, photon.number)
  0 <= periods < packing.max_periods
    and photon.wraps <= u32.max_value()
    and 0 <= photon.clock < packing.format.period
    and position < packing.detectors.size
    and key == packing.key_of(position, periods * packing.format.period + photon.clock)
}

proof fn tracked_means(packing: Packing, cursor: Cursor, segments: [Segment], keys: [u32]) {
  require is_tracked(packing, cursor, segments, keys)
  claim counts_agree(packing, cursor) and keys_agree(packing, cursor, segments, keys)
}

proof fn nothing_is_tracked(packing: Packing, cursor: Cursor, keys: [u32]) {
  require cursor == Cursor {}
  claim is_tracked(packing, cursor, [], keys)
}

spec fn word_at(packing: Packing, bytes: [u8], at: Int) -> u32 {
  require 0 <= at, (at + 1) * word_size <= bytes.size

  match packing.format.byte_order {
    :little_endian => bytes.load_le32(word_size * at)
    :big_endian => bytes.load_be32(word_size * at)
  }
}

spec fn last_reading(run: [Word], otherwise: u32) -> u32 {
  if run.last() is some(:photon(_, clock)) { clock } else { otherwise }
}

spec fn is_packed(packing: Packing, word: Word, key: u32, last_clock: u32, key_step: u32) -> Bool {
  word is :photon(number, clock)
    and is_listed(packing.detectors, number)
    and last_clock <= clock < packing.format.period
    and key -% key_step == packing.key_of(position_in(packing.detectors, number), clock)
}

// Whether the words are all good photons of one period, and have these keys.
spec fn are_packed(
  packing: Packing,
  run: [Word],
  keys: [u32],
  last_clock: u32,
  key_step: u32,
) -> Bool {
  keys.size == run.size and every at, word in run {
    is_packed(packing, word, keys[at], last_reading(run[..at], last_clock), key_step)
  }
}

proof fn row_is_packed(
  packing: Packing,
  run: [Word],
  stored: [u32],
  row: [u32],
  clocks: Row,
  keys: Row,
  last_clock: u32,
  key_step: u32,
) {
  require 0 < run.size <= lanes, stored.size == run.size, run.size <= row.size
  require every lane, word in run {
    word == meaning_of(packing.format.layout, row[lane])
      and packing.reads(row[lane], clocks[lane], keys[lane])
      and stored[lane] == keys[lane] +% key_step
      and (if lane == 0 { last_clock } else { clocks[lane - 1] })
        <= clocks[lane]
        < packing.format.period
  }

  claim are_packed(packing, run, stored, last_clock, key_step)
  claim last_reading(run, last_clock) == clocks[run.size - 1]
}

proof fn packed_join(
  packing: Packing,
  run: [Word],
  keys: [u32],
  seam: Int,
  last_clock: u32,
  key_step: u32,
) {
  require 0 <= seam <= run.size, keys.size == run.size
  require are_packed(packing, run[..seam], keys[..seam], last_clock, key_step)
  require are_packed(
    packing,
    run[seam..],
    keys[seam..],
    last_reading(run[..seam], last_clock),
    key_step,
  )
  claim are_packed(packing, run, keys, last_clock, key_step)
}

spec fn photon_of(word: Word, wraps: Int) -> Photon {
  match word {
    :photon(number, clock) => Photon { number, wraps, clock }
    else => Photon { number: 0, wraps, clock: 0 }
  }
}

proof fn digest_of_run(seen: [Word], run: [Word]) {
  spec before = digest_of(seen)

  require every word in run { word is :photon(_, _) }

  claim digest_of(seen + run) == digest.Digest {
    ..before,
    photons: before.photons + run.map(word => photon_of(word, before.wraps)),
  }

  decreases run.size

  if run.size > 0 { digest_of_run(seen, run[..run.size - 1]) }
}

proof fn photons_are_tracked(
  packing: Packing,
  before: Cursor,
  after: Cursor,
  segments: [Segment],
  old_keys: [u32],
  keys: [u32],
  run: [Word],
) {
  require is_tracked(packing, before, segments, old_keys)
  require after == Cursor {
    ..before,
    size: after.size,
    words: after.words,
    last_clock: after.last_clock,
    seen: after.seen,
  }

  require after.size == before.size + run.size,
    after.seen == before.seen + run,
    after.last_clock == last_reading(run, before.last_clock)
  require after.size <= keys.size,
    keys.size == old_keys.size,
    every at in 0..before.size { keys[at] == old_keys[at] }
  require are_packed(
    packing,
    run,
    keys[before.size..after.size],
    before.last_clock,
    before.key_step,
  )
  claim is_tracked(packing, after, segments, keys)

  tracked_means(packing, before, segments, old_keys)
  digest_of_run(before.seen, run)
  photons = digest_of(after.seen).photons
  prove every at in before.size..after.size {
    photons[at] == photon_of(run[at - before.size], before.wraps)
      and is_packed(
        packing,
        run[at - before.size],
        keys[at],
        last_reading(run[..at - before.size], before.last_clock),
        before.key_step,
      )
  }

  prove every at in before.size..after.size {
    is_key_of(packing, keys[at], photons[at], before.segment_wraps)
  }

  prove counts_agree(packing, after)
}

// Which lanes come before the next marker, and which are left after it.
proof fn next_marker(is_photon: Mask, from: Int, size: Int) {
  spec left = lanes_in(from, size)
  spec markers = left & ~is_photon
  spec next = min(masks.first_set_bit(markers), size)

  require 0 <= from <= size <= lanes

  claim from <= next and (markers == 0) == (next == size)
  claim (left & (markers -% 1) & ~markers) == lanes_in(from, next)
  claim every lane in from..next { has_bit(is_photon, lane) }
  claim if markers != 0 {
    (left & ~(markers ^ (markers -% 1))) == lanes_in(next + 1, size)
      and masks.clear_first_set_bit(markers) == lanes_in(next + 1, size) & ~is_photon
  }
}

proof fn key_is_right(packing: Packing, key: u32, photon: Photon, wraps: Int) {
  require is_key_of(packing, key, photon, wraps)
  claim key < past_all_keys and packing.stamp_of(key, wraps) == stamp_for(packing, photon)
  claim packing.ticks_of(key) is some(found)
    and found / packing.format.period == photon.wraps - wraps
    and found % packing.format.period == photon.clock
  claim photon.wraps <= u32.max_value()

  unfold is_key_of(packing, key, photon, wraps)
  periods = photon.wraps - wraps
  ticks = periods * packing.format.period + photon.clock
  key_is_exact(packing, position_in(packing.detectors, photon.number), ticks, wraps)
  prove packing.ticks_of(key) is some(found) and found == ticks
}

proof fn reading_is_right(
  packing: Packing,
  segments: [Segment],
  keys: [u32],
  photons: [Photon],
  index: Size,
) {
  require have_keys(packing, segments, keys, photons, photons.size), index < photons.size
  require keys.size <= Size.max_items(), segments.size <= Size.max_items()
  claim reading_of(packing, segments, keys, index) is some(reading)
    and reading.stands_for(photons[index])

  at = segments.partition_point(one => one.end <= index)
  key_is_right(packing, keys[index], photons[index], segments[at].wraps)
}

proof fn keys_stand_for_photons(
  packing: Packing,
  segments: [Segment],
  keys: [u32],
  photons: [Photon],
) {
  require have_keys(packing, segments, keys, photons, photons.size),
    photons.size + lanes <= keys.size
  claim stand_for(packing, segments, keys, stamps_of(packing, photons))

  prove every segment in segments {
    every at in segment.start..segment.end {
      keys[at] < past_all_keys
        and packing.stamp_of(keys[at], segment.wraps) == stamp_for(packing, photons[at])
    }
  } by {
    key_is_right(packing, keys[at], photons[at], segment.wraps)
  }
}
