// Groups keys by their detectors, by mask compaction.
import cpu/simd512
import ./packing { PositionBits }
import ./wide { load, select, store }

// Puts the first `count` keys in order of position, keeping the order of those that share one. It
// sets `ends` to where each position's keys end. Both lists need a spare row.
//
// A pass picks out one value, so going by half of the bits at a time takes 8 passes over the keys
// for 16 detectors, and not 16.
pub simd fn separate(
  edit keys: [u32],
  count: Size,
  position_bits: PositionBits,
  edit spare: [u32],
  edit ends: [u32],
) {
  simd512.enable()
  family_size = 1 << (position_bits / 2)
  all_bits = (u32(1) << position_bits) - 1
  family_bits = all_bits & ~u32(family_size - 1)
  var end: Size = 0
  for first in 0..ends.size by family_size {
    end = select(keys, count, edit spare, end, key => (key & family_bits) == u32(first))
    ends[first] = u32(end)
  }

  following = load(keys, count)
  end = 0
  for first in 0..ends.size by family_size {
    family = spare[end..]
    size = Int(ends[first]) - end
    for position in first..min(first + family_size, ends.size) {
      end = select(family, size, edit keys, end, key => (key & all_bits) == u32(position))
      ends[position] = u32(end)
    }
  }

  store(following, edit keys, count)
}
