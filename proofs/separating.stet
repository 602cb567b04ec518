part of separating

proof fn counts_add_up(keys: [u32], bits: PositionBits, first: Int, end: Int) {
  require first <= end
  claim before(keys, bits, end) == before(keys, bits, first) + between(keys, bits, first, end).size
}

proof fn picks_family(keys: [u32], bits: PositionBits, first: Int) {
  spec size = 1 << (bits / 2)
  spec mask = ((u32(1) << bits) - 1) & ~u32(size - 1)

  require 0 <= first < 16, first % size == 0

  claim keys.filter(key => (key & mask) == u32(first)) == between(keys, bits, first, first + size)

  prove every key in keys {
    ((key & mask) == u32(first)) == (first <= key % (1 << bits) < first + size)
  }
}

proof fn picks_position(keys: [u32], bits: PositionBits, first: Int, end: Int, position: Int) {
  spec mask = (u32(1) << bits) - 1

  require 0 <= first <= position < end, position < 16

  claim between(keys, bits, first, end).filter(key => (key & mask) == u32(position))
    == between(keys, bits, position, position + 1)

  decreases keys.size

  if keys.last() is some(last) {
    picks_position(keys[..keys.size - 1], bits, first, end, position)
    prove (last & mask) == last % (1 << bits)
  }
}

proof fn family_stays(
  earlier: [u32],
  keys: [u32],
  given: [u32],
  bits: PositionBits,
  first: Int,
  end: Int,
  limit: Int,
) {
  require has_family(earlier, given, bits, first, end), end <= limit, keys.size == earlier.size
  require every at in 0..min(before(given, bits, limit), keys.size) { keys[at] == earlier[at] }
  claim has_family(keys, given, bits, first, end)
}
