part of words

pub proof fn reads_field(bits: Bits, field: Field, word_size: WordSize, word: u64) {
  require bits.stands_for(field, word_size)
  claim bits.of(word) == value_of(field, word) by { cases field.width }
}

// A word can be cut out of the eight bytes that start with it.
proof fn first_bytes_of(eight: u64, bytes: [u8]) {
  require 1 <= bytes.size <= 8, every k, byte in bytes { u8.wrap(eight >> (8 * k)) == byte }
  claim eight & (u64.max_value() >> (64 - 8 * bytes.size)) == little_endian(bytes) by {
    cases bytes.size
    unfold little_endian(bytes) 9
  }

  claim eight.swap_bytes() >> (64 - 8 * bytes.size) == big_endian(bytes) by {
    cases bytes.size
    unfold big_endian(bytes) 9
  }
}
