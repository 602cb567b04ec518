// Operations on a row of eight numbers, for batches (batch.stet). Inside a `simd fn`, that's one
// AVX2 vector.
//
// key_rows.stet has many of the same for keys, at 16 lanes. The two are apart because they compact
// in different ways. This one looks a shuffle up in a table with a row for each mask, which would
// need 65,536 rows at that width.
import ./proofs/ranks { is_compacted, rank }

pub const lanes = 8
pub const max_items = 1024

pub type Row = [u32; lanes]
pub type Count = Int where 0 <= it <= max_items

// It has one spare row, because a whole row is stored even when few of its lanes are wanted.
pub type Column = [u32; max_items + lanes]

pub inline fn load(column: Column, at: Count) -> Row {
  claim every lane in 0..lanes { result[lane] == column[at + lane] }

  row_of(lane => column[at + lane])
}

pub inline fn store(row: Row, edit column: Column, at: Count) {
  claim every i, item in column {
    item == if at <= i < at + lanes { row[i - at] } else { (old column)[i] }
  }

  for lane in 0..lanes { column[at + lane] = row[lane] }
}

pub inline fn row_of(value: fn(Int) -> u32) -> Row {
  var row = [u32(0); lanes]
  for lane in 0..lanes { row[lane] = value(lane) }
  row
}

// The first lane has the lowest bit.
pub inline fn mask_of(is_set: fn(Int) -> Bool) -> u8 {
  claim every lane in 0..lanes { has_bit(result, lane) == is_set(lane) }

  var mask: u32 = 0
  for lane in 0..lanes {
    mask |= if is_set(lane) { u32(1) << lane } else { 0 }
  }

  u8(mask)
}

// For each mask, the lanes that it selects, in order.
const selected_lanes: [Row; 256] = list_selected_lanes()

fn list_selected_lanes() -> [Row; 256] {
  var all = [[u32(0); lanes]; 256]
  for mask in 0..256 {
    var count = 0
    for lane in 0..lanes {
      if ((mask >> lane) & 1) == 1 {
        all[mask][count] = u32(lane)
        count += 1
      }
    }
  }

  all
}

// Moves the lanes that the mask selects to the front of the row, by a single shuffle. The lanes
// after them mean nothing.
pub inline fn compact(row: Row, mask: u8) -> Row {
  claim is_compacted(result, row, mask)

  order = selected_lanes[mask]

  // This is proved of the table that the build works out, so `list_selected_lanes` needs no claim.
  prove every lane in 0..lanes {
    if has_bit(mask, lane) { order[rank(mask, lane)] == lane }
  }

  row_of(lane => row[order[lane] & 7])
}

// Each lane gets the sum of the lanes up to it, plus the last lane of `previous`, modulo 2^32.
pub inline fn running_sums(row: Row, previous: Row) -> Row {
  claim result[0] == previous[lanes - 1] +% row[0]
  claim every lane in 1..lanes { result[lane] == result[lane - 1] +% row[lane] }

  sums = plus_earlier(plus_earlier(plus_earlier(row, 1), 2), 4)
  row_of(lane => sums[lane] +% previous[lanes - 1])
}

inline fn plus_earlier(row: Row, distance: Size) -> Row {
  row_of(lane => row[lane] +% (if lane >= distance { row[(lane - distance) & 7] } else { 0 }))
}
