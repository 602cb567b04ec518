part of batch

spec fn joined(low: u32, high: u32, is_wide: Bool) -> u64 {
  if is_wide { u64(low) | (u64(high) <<% 32) } else { u64(low) }
}

spec fn loads_agree(format: Format, bytes: [u8], at: Int) -> Bool {
  number = number_at(format.layout, bytes, at)
  0 <= at
    and (at + 1) * format.word_size <= bytes.size
    and (format.word_size > 4 or number <= u32.max_value())
    and match (format.word_size, format.byte_order) {
      (2, :little_endian) => number == bytes.load_le16(2 * at)
      (2, :big_endian) => number == bytes.load_be16(2 * at)
      (4, :little_endian) => number == bytes.load_le32(4 * at)
      (4, :big_endian) => number == bytes.load_be32(4 * at)
      (8, :little_endian) =>
        number == joined(bytes.load_le32(8 * at), bytes.load_le32(8 * at + 4), true)
      (8, :big_endian) =>
        number == joined(bytes.load_be32(8 * at + 4), bytes.load_be32(8 * at), true)
      else => true
    }
}

proof fn loads_read_number(format: Format, bytes: [u8], at: Int) {
  require 0 <= at, (at + 1) * format.word_size <= bytes.size
  claim loads_agree(format, bytes, at)
}

spec fn field_of_halves(bits: Bits, low: u32, high: u32, is_wide: Bool) -> u32 {
  shift = bits.shift & 31
  if not is_wide { return (low >> shift) & bits.mask }
  if bits.shift >= 32 { return (high >> shift) & bits.mask }
  ((low >> shift) | ((high <<% 1) <<% (31 - shift))) & bits.mask
}

proof fn halves_give_field(bits: Bits, low: u32, high: u32, is_wide: Bool) {
  require is_wide or bits.shift < 32
  claim field_of_halves(bits, low, high, is_wide) == bits.of(joined(low, high, is_wide))
}

spec fn halves_match(pattern: Pattern, low: u32, high: u32, is_wide: Bool) -> Bool {
  in_low = (low & u32.wrap(pattern.mask)) ^ u32.wrap(pattern.value)
  in_high = (high & u32(pattern.mask >> 32)) ^ u32(pattern.value >> 32)
  (if is_wide { in_low | in_high } else { in_low }) == 0
}

proof fn halves_give_match(pattern: Pattern, low: u32, high: u32, is_wide: Bool) {
  require is_wide or (pattern.mask | pattern.value) <= u32.max_value()
  claim halves_match(pattern, low, high, is_wide)
    == ((joined(low, high, is_wide) & pattern.mask) == pattern.value)
}

// A word's code, going by the patterns from `first` on.
spec fn code_from(format: Format, first: Int, word: u64) -> u32 {
  decreases format.patterns.size - first

  pattern = format.patterns.get(first) else return format.detector.of(word)
  if (word & pattern.mask) != pattern.value { return code_from(format, first + 1, word) }
  marker_flag
    | (if pattern.is_loss { loss_flag } else { 0 })
    | pattern.extra
    | min(pattern.count.of(word), too_many_flag)
}

// A count that's too large reads as 0, until the batch is refused for it.
spec fn capped(word: Word) -> Word {
  if word is :rollovers(count) and count >= too_many_flag { :rollovers(0) } else { word }
}

spec fn is_code_of(code: u32, clock: u32, word: Word) -> Bool {
  (code < marker_flag) == (word is :photon(_, _))
    and ((code & loss_flag) != 0) == (word is :loss)
    and ((code & too_many_flag) != 0 or capped(word) == word)
    and rollovers_of(code) == (if capped(word) is :rollovers(count) { count } else { 0 })
    and if word is :photon(number, reading) { code == number and clock == reading } else { true }
}

proof fn code_agrees(format: Format, first: Int, word: u64) {
  require 0 <= first <= format.patterns.size
  require every earlier in 0..first { not matches(format.layout.markers[earlier], word) }
  claim is_code_of(
    code_from(format, first, word),
    format.clock.of(word),
    meaning_of(format.layout, word),
  )
  decreases format.patterns.size - first

  if first == format.patterns.size {} else if matches(format.layout.markers[first], word) {
    marker = format.layout.markers[first]
    words.reads_field(
      format.patterns[first].count,
      words.count_field(marker),
      format.word_size,
      word,
    )
    prove meaning_of(format.layout, word) == model.meaning_as(marker, word)
  } else {
    code_agrees(format, first + 1, word)
  }
}

proof fn codes_agree(batch: Batch, format: Format, all: [Word]) {
  spec is_wide = format.word_size > 4

  require all.size <= max_items
  require every at, word in all {
    word == meaning_of(format.layout, joined(batch.low[at], batch.high[at], is_wide))
      and batch.codes[at] == code_from(format, 0, joined(batch.low[at], batch.high[at], is_wide))
  }

  claim every at, word in all {
    is_code_of(
      batch.codes[at],
      format.clock.of(joined(batch.low[at], batch.high[at], is_wide)),
      word,
    )
  } by {
    code_agrees(format, 0, joined(batch.low[at], batch.high[at], is_wide))
  }
}

spec fn has_flags_of(all_bits: u32, code: u32) -> Bool {
  ((all_bits & loss_flag) != 0 or (code & loss_flag) == 0)
    and ((all_bits & too_many_flag) != 0 or (code & too_many_flag) == 0)
}

proof fn flags_stay(all_bits: u32, more: u32, code: u32) {
  claim if has_flags_of(all_bits, code) or more == code { has_flags_of(all_bits | more, code) }
}

spec fn have_photons(numbers: Column, clocks: Column, wraps: Column, photons: [Photon]) -> Bool {
  photons.size <= max_items and every at, photon in photons {
    photon.number == numbers[at] and photon.clock == clocks[at] and photon.wraps == wraps[at]
  }
}

proof fn row_is_stored(
  numbers: Column,
  clocks: Column,
  wraps: Column,
  all: [Word],
  at: Int,
  mask: u64,
  count: Int,
) {
  require 0 <= at, 0 <= count, at + count <= all.size <= max_items
  require have_photons(numbers, clocks, wraps, digest_of(all[..at]).photons)
  require every lane in 0..count {
    place = digest_of(all[..at]).photons.size + rank(mask, lane)
    match all[at + lane] {
      :photon(number, reading) => has_bit(mask, lane)
        and numbers[place] == number
        and clocks[place] == reading
        and wraps[place] == digest_of(all[..at + lane + 1]).wraps
      else => not has_bit(mask, lane)
    }
  }

  claim digest_of(all[..at + count]).photons.size
    == digest_of(all[..at]).photons.size + rank(mask, count)
  claim have_photons(numbers, clocks, wraps, digest_of(all[..at + count]).photons)
  decreases count

  if count > 0 {
    row_is_stored(numbers, clocks, wraps, all, at, mask, count - 1)
  }
}

proof fn same_losses(all: [Word], start: Int, end: Int) {
  require 0 <= start <= end <= all.size, every at in start..end { all[at] is not :loss }
  claim digest_of(all[..end]).losses == digest_of(all[..start]).losses
  decreases end - start

  if start < end { same_losses(all, start, end - 1) }
}

spec fn have_readings(clocks: Column, wraps: Column, photons: [Photon]) -> Bool {
  photons.size <= max_items
    and every at, photon in photons { photon.clock == clocks[at] and photon.wraps == wraps[at] }
}

proof fn row_is_chosen(
  clocks: Column,
  wraps: Column,
  earlier: [Photon],
  photons: [Photon],
  number: Int,
  at: Int,
  mask: u64,
  count: Int,
) {
  spec before = earlier + from_detector(photons[..at], number)
  spec after = earlier + from_detector(photons[..min(at + count, photons.size)], number)

  require 0 <= at <= photons.size, 0 <= count <= lanes, have_readings(clocks, wraps, before)
  require earlier.size + from_detector(photons, number).size <= max_items
  require every lane in 0..count {
    has_bit(mask, lane) == (at + lane < photons.size and photons[at + lane].number == number)
  }

  require every lane in 0..count {
    if has_bit(mask, lane) {
      photons[at + lane].clock == clocks[before.size + rank(mask, lane)]
        and photons[at + lane].wraps == wraps[before.size + rank(mask, lane)]
    }
  }

  claim after.size == before.size + rank(mask, count) and have_readings(clocks, wraps, after)

  decreases count

  if count > 0 {
    row_is_chosen(clocks, wraps, earlier, photons, number, at, mask, count - 1)
  }
}
