part of packing

spec fn are_tag_bits(format: Format, tag_bits: u64) -> Bool {
  fields = format.clock.in_place() | format.detector.in_place()
  tag_bits <= u32.max_value()
    and (tag_bits & fields) == 0
    and every pattern in format.patterns { (pattern.mask & ~(tag_bits | fields)) == 0 }
}

proof fn no_marker_matches(format: Format, number: Int, tag_bits: u64, tag: u64, bits: u64) {
  spec checked = tag_bits | format.detector.in_place()

  require format.word_size == word_size, are_tag_bits(format, tag_bits), tag == 0 or tag == tag_bits
  require 0 <= number <= format.detector.mask, bits == (u64(number) <<% format.detector.shift) | tag
  require every pattern in format.patterns {
    ((bits ^ pattern.value) & pattern.mask & ~format.clock.in_place()) != 0
  }

  claim bits <= u32.max_value() and marks_photon(format, u32.wrap(checked), u32(bits), number)

  prove checked <= u32.max_value() and bits <= u32.max_value()
  prove every word: u32 {
    if (word & u32.wrap(checked)) == u32(bits) {
      meaning_of(format.layout, word) is :photon(found, clock)
        and found == number
        and clock == format.clock.of(word)
    }
  } by {
    if (word & u32.wrap(checked)) == u32(bits) {
      // The word differs from each marker in a bit that isn't the clock's.
      prove every at, pattern in format.patterns {
        (u64(word) & pattern.mask) != pattern.value
      } by {
        differs_too(
          word,
          bits,
          pattern.mask,
          pattern.value,
          tag_bits,
          format.clock.in_place(),
          format.detector.in_place(),
        )
      }

      field_has_number(format.detector, word, number, tag, tag_bits)
      words.reads_field(format.detector, format.layout.detector, word_size, word)
    }
  }
}

proof fn lane_is_read(packing: Packing, word: u32, lane: Int, clock: u32, key: u32) {
  require 0 <= lane < lanes, (word & packing.checked_bits) == packing.photon_bits[lane]
  require clock == (word >> (packing.format.clock.shift & 31)) & packing.format.clock.mask
  require key == (clock <<% packing.position_bits) +% packing.first_keys[lane]
  claim packing.reads(word, clock, key)

  prove clock == packing.format.clock.of(word)

  if clock < packing.format.period { mul_monotonic(1, packing.max_periods, packing.format.period) }
}

proof fn stays_inside(mask: u64, bits: u64, more: u64) {
  require (mask & ~bits) == 0
  claim (mask & ~(bits | more)) == 0
}

proof fn differs_too(
  word: u64,
  bits: u64,
  mask: u64,
  value: u64,
  tag: u64,
  clock: u64,
  detector: u64,
) {
  require (word & (tag | detector)) == bits, (mask & ~(tag | (clock | detector))) == 0
  require ((bits ^ value) & mask & ~clock) != 0
  claim (word & mask) != value
}

proof fn field_has_number(field: Bits, word: u64, number: Int, tag: u64, tag_bits: u64) {
  require 0 <= number <= field.mask <= 0xffff,
    field.shift < 32,
    (field.mask & (field.mask +% 1)) == 0
  require (tag & field.in_place()) == 0
  require (word & (tag_bits | field.in_place())) == (u64(number) <<% field.shift) | tag
  claim field.of(word) == number
}
