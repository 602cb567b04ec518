// Operations on a row of 16 numbers, for keys (packing.stet and the modules that use it). Inside a
// `simd fn`, that's one vector with AVX-512, and two with AVX2.
//
// batch_rows.stet has many of the same for batches, at eight lanes. This one is twice as wide, and
// compacts by std's filters, so that the quick path can use AVX-512.
import masks
import cpu/filters
import ./proofs/ranks { is_compacted, rank, rank_counts_ones }

pub const lanes = 16

pub type Row = [u32; lanes]

// It has a bit for each lane, starting with the lowest.
pub type Mask = u64

pub inline fn row_of(value: fn(Int) -> u32) -> Row {
  var row = [u32(0); lanes]
  for lane in 0..lanes { row[lane] = value(lane) }
  row
}

pub inline fn mask_of(is_set: fn(Int) -> Bool) -> Mask { masks.bitmask_x16(lane => is_set(lane)) }

pub inline fn first_lanes(count: Int) -> Mask {
  require 0 <= count <= lanes

  (u64(1) << count) - 1
}

internal inline fn load(items: [u32], at: Int) -> Row {
  proved require 0 <= at <= items.size - lanes
  claim every lane in 0..lanes { result[lane] == items[at + lane] }

  part = items[at..at + lanes]
  row_of(lane => part[lane])
}

internal inline fn store(row: Row, edit items: [u32], at: Int) {
  proved require 0 <= at <= items.size - lanes
  claim every i, item in items {
    item == if at <= i < at + lanes { row[i - at] } else { (old items)[i] }
  }

  edit part = items[at..at + lanes]
  for lane in 0..lanes { part[lane] = row[lane] }
}

// Each lane gets the item of `table` that the lowest four bits of its index name.
pub inline fn look_up(table: Row, indexes: Row) -> Row { row_of(lane => table[indexes[lane] & 15]) }

// Each lane gets the one before it, and the first gets the last of `previous`.
pub inline fn shifted(previous: Row, row: Row) -> Row {
  claim result[0] == previous[lanes - 1]
    and every lane in 1..lanes { result[lane] == row[lane - 1] }

  row_of(lane => if lane == 0 { previous[lanes - 1] } else { row[(lane - 1) & 15] })
}

// Moves the lanes that the mask selects to the front of the row.
pub inline fn compact(row: Row, mask: Mask) -> Row {
  claim is_compacted(result, row, mask)

  filters.compress_u32(row, mask)
}

// Copies the wanted items among the first `count` of `from` into `to`, starting at `start`, and
// returns where they end. Only whole rows are moved, so each list needs a spare row after its
// items, and the one in `to` is overwritten.
internal inline fn select(
  from: [u32],
  count: Size,
  edit to: [u32],
  start: Size,
  is_wanted: fn(u32) -> Bool,
) -> Size {
  require count + lanes <= from.size  // Testing this once takes a guard out of the loop.
  proved require start + from[..count].count(is_wanted) + lanes <= to.size
  claim start <= result <= to.size
  claim to[start..result] == from[..count].filter(is_wanted)
  claim every at, item in to { start <= at < result + lanes or item == (old to)[at] }

  var end = start
  in_rows = count - count % lanes
  for at in 0..in_rows by lanes {
    invariant at % lanes == 0 and at <= from.size and start <= end and (end <= to.size or at == 0)
    invariant if at == 0 { end == start } else { to[start..end] == from[..at].filter(is_wanted) }
    invariant every i, item in to { start <= i < end + lanes or item == (old to)[i] }

    row = load(from, at)
    mask = mask_of(lane => is_wanted(row[lane]))
    spec (earlier, seam) = (to, end)
    end = append_selected(row, mask, edit to, end)
    proof compacting_filters(to[seam..seam + lanes], row, mask, lanes, is_wanted)
    prove from[..at + lanes] == from[..at] + row[..lanes]
  }

  last = load(from, in_rows)
  mask = mask_of(lane => is_wanted(last[lane])) & first_lanes(count % lanes)

  prove from[..count] == from[..in_rows] + from[in_rows..count]
  spec (earlier, seam) = (to, end)
  end = append_selected(last, mask, edit to, end)
  proof compacting_filters(to[seam..seam + lanes], last, mask, count % lanes, is_wanted)
  prove every lane in count % lanes..lanes + 1 { rank(mask, lane) == rank(mask, count % lanes) }
  prove to[start..end] == earlier[start..seam] + to[seam..seam + lanes][..end - seam]
  end
}

// Stores a compacted row at `at`, and returns where the selected lanes end.
inline fn append_selected(row: Row, mask: Mask, edit to: [u32], at: Int) -> Int {
  proved require mask < 1 << lanes and 0 <= at <= to.size - lanes
  claim result == at + rank(mask, lanes)
  claim is_compacted(to[at..at + lanes], row, mask)
  claim every i, item in to { at <= i < at + lanes or item == (old to)[i] }

  proof rank_counts_ones(mask, lanes)
  filters.append_selected_u32(row, mask, edit to, at)
}

proof fn compacting_filters(
  front: [u32],
  row: Row,
  mask: Mask,
  count: Int,
  is_wanted: fn(u32) -> Bool,
) {
  require 0 <= count <= lanes, is_compacted(front, row, mask)
  require every lane in 0..count { has_bit(mask, lane) == is_wanted(row[lane]) }
  claim front[..rank(mask, count)] == row[..count].filter(is_wanted)
  decreases count

  if count > 0 { compacting_filters(front, row, mask, count - 1, is_wanted) }
}
