// Operations on a row of 16 numbers. Inside a `simd fn`, that's one vector with AVX-512, and two
// with AVX2.
import masks
import cpu/filters
import ./ranks { is_compacted }

pub const lanes = 16

pub type Row = [u32; lanes]

// It has a bit for each lane, starting with the lowest.
pub type Mask = u64

pub inline fn row_of(value: fn(Int) -> u32) -> Row {
  var row = [u32(0); lanes]
  for lane in 0..lanes { row[lane] = value(lane) }
  row
}

pub inline fn mask_of(is_set: fn(Int) -> Bool) -> Mask { masks.bitmask_x16(lane => is_set(lane)) }

pub inline fn first_lanes(count: Int) -> Mask {
  require 0 <= count <= lanes

  (u64(1) << count) - 1
}

pub inline fn load(items: [u32], at: Int) -> Row {
  claim 0 <= at <= items.size - lanes
    and every lane in 0..lanes { result[lane] == items[at + lane] }

  part = items[at..at + lanes]
  row_of(lane => part[lane])
}

pub inline fn store(row: Row, edit items: [u32], at: Int) {
  claim 0 <= at <= items.size - lanes
  claim every i, item in items {
    item == if at <= i < at + lanes { row[i - at] } else { (old items)[i] }
  }

  edit part = items[at..at + lanes]
  for lane in 0..lanes { part[lane] = row[lane] }
}

// Each lane gets the item of `table` that the lowest four bits of its index name.
pub inline fn look_up(table: Row, indexes: Row) -> Row { row_of(lane => table[indexes[lane] & 15]) }

// Each lane gets the one before it, and the first gets the last of `previous`.
pub inline fn shifted(previous: Row, row: Row) -> Row {
  claim result[0] == previous[lanes - 1]
    and every lane in 1..lanes { result[lane] == row[lane - 1] }

  row_of(lane => if lane == 0 { previous[lanes - 1] } else { row[(lane - 1) & 15] })
}

// Moves the lanes that the mask selects to the front of the row.
pub inline fn compact(row: Row, mask: Mask) -> Row {
  claim is_compacted(result, row, mask)

  filters.compress_u32(row, mask)
}

// Copies the wanted items among the first `count` of `from` into `to`, starting at `start`, and
// returns where they end. Only whole rows are moved, so each list needs a spare row after its
// items, and the one in `to` is overwritten.
pub inline fn select(
  from: [u32],
  count: Size,
  edit to: [u32],
  start: Size,
  is_wanted: fn(u32) -> Bool,
) -> Size {
  var end = start
  in_rows = count - count % lanes
  for at in 0..in_rows by lanes {
    row = load(from, at)
    end = filters.append_selected_u32(row, mask_of(lane => is_wanted(row[lane])), edit to, end)
  }

  last = load(from, in_rows)
  mask = mask_of(lane => is_wanted(last[lane])) & first_lanes(count % lanes)
  filters.append_selected_u32(last, mask, edit to, end)
}
