// Groups keys by their detectors, by mask compaction.

part proofs/separating

import cpu/simd512
import ./key_rows { lanes, load, select, store }
import ./packing { PositionBits }

// Puts the first `count` keys in order of position, keeping the order of those that share one. It
// sets `ends` to where each position's keys end. Both lists need a spare row.
//
// A pass picks out one value, so going by half of the bits at a time takes 8 passes over the keys
// for 16 detectors, and not 16.
internal simd fn separate(
  edit keys: [u32],
  count: Size,
  position_bits: PositionBits,
  edit spare: [u32],
  edit ends: [u32],
) {
  spec given = (old keys)[..count]
  proved require count <= u32.max_value() and count + lanes <= spare.size
  proved require count + lanes <= keys.size and 0 < ends.size <= 1 << position_bits
  proved require every key in keys[..count] { key % (1 << position_bits) < ends.size }
  claim are_separated(keys, ends, given, position_bits, ends.size)
  claim every at in count..keys.size { keys[at] == (old keys)[at] }

  simd512.enable()
  family_size = 1 << (position_bits / 2)
  all_bits = (u32(1) << position_bits) - 1
  family_bits = all_bits & ~u32(family_size - 1)
  prove ends.size <= 16
  prove family_size == 1 or family_size == 2 or family_size == 4
  var end: Size = 0
  for first in 0..ends.size by family_size {
    invariant first % family_size == 0 and end == before(given, position_bits, first)
    invariant every earlier in 0..first {
      if earlier % family_size == 0 {
        earlier < ends.size
          and ends[earlier] == before(given, position_bits, earlier + family_size)
          and has_family(spare, given, position_bits, earlier, earlier + family_size)
      }
    }

    spec earlier_spare = spare
    proof picks_family(given, position_bits, first)
    proof counts_add_up(given, position_bits, first, first + family_size)
    wanted = u32(first)
    end = select(keys, count, edit spare, end, key => (key & family_bits) == wanted)
    prove has_family(spare, given, position_bits, first, first + family_size)
    prove every earlier in 0..first {
      if earlier % family_size == 0 {
        has_family(spare, given, position_bits, earlier, earlier + family_size)
      }
    } by {
      prove earlier + family_size <= first by { cases family_size }
      family_stays(
        earlier_spare,
        spare,
        given,
        position_bits,
        earlier,
        earlier + family_size,
        first,
      )
    }

    ends[first] = u32(end)
  }

  following = load(keys, count)
  end = 0
  for first in 0..ends.size by family_size {
    invariant first % family_size == 0
      and end == before(given, position_bits, min(first, ends.size))
    invariant every later in first..ends.size {
      if later % family_size == 0 {
        ends[later] == before(given, position_bits, later + family_size)
      }
    }

    invariant are_separated(keys, ends, given, position_bits, min(first, ends.size))
    invariant every at in count + lanes..keys.size { keys[at] == (old keys)[at] }

    prove has_family(spare, given, position_bits, first, first + family_size)
    family = spare[end..]
    size = Int(ends[first]) - end
    prove family[..size] == between(given, position_bits, first, first + family_size)
    for position in first..min(first + family_size, ends.size) {
      invariant end == before(given, position_bits, position)
      invariant every later in first + family_size..ends.size {
        if later % family_size == 0 {
          ends[later] == before(given, position_bits, later + family_size)
        }
      }

      invariant are_separated(keys, ends, given, position_bits, position)
      invariant every at in count + lanes..keys.size { keys[at] == (old keys)[at] }

      spec earlier_keys = keys
      proof picks_position(given, position_bits, first, first + family_size, position)
      proof counts_add_up(given, position_bits, position, position + 1)
      wanted = u32(position)
      end = select(family, size, edit keys, end, key => (key & all_bits) == wanted)
      prove has_family(keys, given, position_bits, position, position + 1)
      prove every earlier in 0..position {
        has_family(keys, given, position_bits, earlier, earlier + 1)
      } by {
        family_stays(earlier_keys, keys, given, position_bits, earlier, earlier + 1, position)
      }

      ends[position] = u32(end)
    }
  }

  spec earlier_keys = keys
  store(following, edit keys, count)
  prove every position in 0..ends.size {
    has_family(keys, given, position_bits, position, position + 1)
  } by {
    family_stays(earlier_keys, keys, given, position_bits, position, position + 1, ends.size)
  }
}

// Whether `keys` starts with the `given` keys of each of the first `count` positions in turn.
pub spec fn are_separated(
  keys: [u32],
  ends: [u32],
  given: [u32],
  bits: PositionBits,
  count: Int,
) -> Bool {
  count <= ends.size and every position in 0..count {
    ends[position] == before(given, bits, position + 1)
      and has_family(keys, given, bits, position, position + 1)
  }
}

// Whether the keys whose positions are in `first..end` come after all those before `first`.
pub spec fn has_family(
  keys: [u32],
  given: [u32],
  bits: PositionBits,
  first: Int,
  end: Int,
) -> Bool {
  (start, stop) = (before(given, bits, first), before(given, bits, end))
  start <= stop <= keys.size and keys[start..stop] == between(given, bits, first, end)
}

pub spec fn before(keys: [u32], bits: PositionBits, position: Int) -> Int {
  opaque

  claim 0 <= result <= keys.size and (position > 0 or result == 0)

  keys.count(key => key % (1 << bits) < position)
}

pub spec fn between(keys: [u32], bits: PositionBits, first: Int, end: Int) -> [u32] {
  keys.filter(key => first <= key % (1 << bits) < end)
}
