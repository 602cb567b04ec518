part of words

pub proof fn reads_field(bits: Bits, field: Field, word_size: WordSize, word: u64) {
  require bits.stands_for(field, word_size)
  claim bits.of(word) == value_of(field, word)
}

// A word can be cut out of the eight bytes that start with it.
proof fn first_bytes_of(eight: u64, bytes: [u8]) {
  require 1 <= bytes.size <= 8, every k, byte in bytes { u8.wrap(eight >> (8 * k)) == byte }
  claim eight & (u64.max_value() >> (64 - 8 * bytes.size)) == little_endian(bytes)

  claim eight.swap_bytes() >> (64 - 8 * bytes.size) == big_endian(bytes)
}

proof fn overlap_by_masks(a: Bits, a_field: Field, b: Bits, b_field: Field, word_size: WordSize) {
  require a.stands_for(a_field, word_size), b.stands_for(b_field, word_size)
  claim ((a.in_place() & b.in_place()) != 0) == model.overlap(a_field, b_field)
}

proof fn masks_show_hiding(earlier: Marker, later: Marker) {
  require matches(earlier, earlier.value), matches(later, later.value)
  claim hides_by_masks(earlier, later) == model.hides(earlier, later)

  if hides_by_masks(earlier, later) {} else {
    prove matches(later, later.value) and matches(later, later.value | ~later.mask)
  }
}
