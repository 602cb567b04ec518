// Says where mask compaction puts each lane. Only proofs use this.
import masks

// How many of the lanes before this one a mask selects.
pub spec fn rank(mask: u64, lane: Int) -> Int {
  claim 0 <= result <= max(lane, 0)
  decreases lane

  if lane <= 0 { 0 } else { rank(mask, lane - 1) + Int(has_bit(mask, lane - 1)) }
}

// Whether `front` starts with the lanes of `row` that the mask selects, in order.
pub spec fn is_compacted(front: [u32], row: [u32], mask: u64) -> Bool {
  front.size == row.size and every lane in 0..row.size {
    if has_bit(mask, lane) { front[rank(mask, lane)] == row[lane] }
  }
}

pub proof fn rank_counts_ones(mask: u64, lane: Int) {
  require 0 <= lane <= 16
  claim rank(mask, lane) == (mask & ((u64(1) << lane) - 1)).count_ones()
  decreases lane

  if lane > 0 {
    rank_counts_ones(mask, lane - 1)
    one_more_bit(mask, lane - 1)
  }
}

proof fn one_more_bit(mask: u64, lane: Int) {
  require 0 <= lane < 16
  claim (mask & ((u64(1) << (lane + 1)) - 1)).count_ones()
    == (mask & ((u64(1) << lane) - 1)).count_ones() + Int(has_bit(mask, lane))
}

// The lanes before the first one that a mask selects.
pub proof fn lanes_before(mask: u64) {
  spec first = masks.first_set_bit(mask)

  require 0 < mask < 1 << 16

  claim first < 16 and has_bit(mask, first) and every lane in 0..first { not has_bit(mask, lane) }
  claim ((mask -% 1) & ~mask) == (u64(1) << first) - 1
  claim (mask ^ (mask -% 1)) == (u64(2) << first) - 1
}

// The mask of the lanes in `start..end`.
pub spec fn lanes_in(start: Int, end: Int) -> u64 {
  if 0 <= start <= end <= 16 { u64((1 << end) - (1 << start)) } else { 0 }
}

pub proof fn ranks_in_range(start: Int, end: Int) {
  require 0 <= start <= end <= 16
  claim lanes_in(start, end).count_ones() == end - start
  claim every lane in 0..16 { has_bit(lanes_in(start, end), lane) == (start <= lane < end) }
  claim every lane in 0..end + 1 { rank(lanes_in(start, end), lane) == max(lane - start, 0) }

  prove every lane in 0..16 { has_bit(lanes_in(start, end), lane) == (start <= lane < end) }
  prove every lane in 0..end + 1 { rank(lanes_in(start, end), lane) == max(lane - start, 0) }
  prove lanes_in(start, end).count_ones() == end - start by { cases start, end }
}
