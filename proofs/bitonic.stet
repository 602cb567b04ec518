// Why merging two runs a row at a time gives what a plain merge does.

part of sorting

spec fn Span.size(self) -> Int { @end - @start }

spec fn Span.keys_in(self, from: [u32]) -> [u32] {
  require @start <= @end <= from.size

  from[@start..@end]
}

spec fn Span.padded_in(self, from: [u32]) -> [u32] {
  if @start <= @end <= from.size - lanes { from[@start..@end + lanes] } else { [] }
}

// Whether its keys ascend, and are followed by a row of end markers.
spec fn Span.is_run_in(self, from: [u32]) -> Bool {
  @start <= @end <= from.size - lanes
    and ascends(from[@start..@end])
    and (every at in @start..@end { from[at] < past_all_keys })
    and every at in @end..@end + lanes { from[at] == past_all_keys }
}

// Ties go to `b`.
spec fn padded_merge(from: [u32], a: Span, b: Span) -> [Int] {
  merged(b.padded_in(from), a.padded_in(from))
}

spec fn Stretch.reads_at(self, from: [u32], a: Span, b: Span, at: Int) -> Bool {
  from_b = cut(b.padded_in(from), a.padded_in(from), at)
  @b == b.start + from_b and @a == a.start + at - from_b
}

spec fn Stretch.is_at(self, from: [u32], a: Span, b: Span, at: Int) -> Bool {
  @to == at and @reads_at(from, a, b, at)
}

proof fn same_cut(from: [u32], a: Span, b: Span, at: Int) {
  require a.is_run_in(from), b.is_run_in(from), 0 <= at <= a.size() + b.size()
  claim ascends(a.padded_in(from)) and ascends(b.padded_in(from))
  claim cut(b.padded_in(from), a.padded_in(from), at) == cut(b.keys_in(from), a.keys_in(from), at)
}

proof fn padding_comes_last(from: [u32], a: Span, b: Span) {
  require a.is_run_in(from), b.is_run_in(from)
  claim every at, key in merged(b.keys_in(from), a.keys_in(from)) {
    key == padded_merge(from, a, b)[at]
  } by {
    same_cut(from, a, b, at)
  }
}

// One stage of a bitonic sort, which compares the lanes that are `distance` apart.
spec fn staged(row: [Int], distance: Int) -> [Int] {
  opaque

  require row.size == lanes, distance == 1 or distance == 2 or distance == 4 or distance == 8
  claim result.size == lanes
  claim every lane in 0..lanes { result[lane] == staged_key(row, distance, lane) }

  range_list(0, lanes).map(lane => staged_key(row, distance, lane))
}

spec fn staged_key(row: [Int], distance: Int, lane: Int) -> Int {
  other = row.get(lane ^ distance) else 0
  if (lane & distance) == 0 {
    min(row.get(lane) else 0, other)
  } else {
    max(row.get(lane) else 0, other)
  }
}

spec fn after_stages(row: Row, stages: Int) -> [Int] {
  claim result.size == lanes
  decreases stages

  if not (1 <= stages <= 4) { return row }
  staged(after_stages(row, stages - 1), lanes >> stages)
}

spec fn bitonic_sort(row: Row) -> [Int] {
  opaque

  claim result.size == lanes and result == after_stages(row, 4)

  after_stages(row, 4)
}

spec fn sorts_to(row: Row, sorted: [Int]) -> Bool { bitonic_sort(row) == sorted }

// Each zip rotates the five bits of a key's place in the pair.
spec fn place_after(zips: Int, place: Int) -> Int {
  if 0 <= zips <= 5 and 0 <= place < 32 { (place << zips) % 32 + (place >> (5 - zips)) } else { 0 }
}

spec fn is_laid_out(pair: Pair, first: [Int], second: [Int], stages: Int) -> Bool {
  first.size == lanes and second.size == lanes and every lane in 0..lanes {
    pair.key(place_after(stages + 1, lane)) == first[lane]
      and pair.key(place_after(stages + 1, lanes + lane)) == second[lane]
  }
}

proof fn one_stage(before: Pair, after: Pair, first: [Int], second: [Int], stage: Int) {
  require 0 <= stage < 4, is_laid_out(before, first, second, stage)
  require every lane in 0..lanes {
    after.key(2 * lane) == min(before.first[lane], before.second[lane])
      and after.key(2 * lane + 1) == max(before.first[lane], before.second[lane])
  }

  claim is_laid_out(
    after,
    staged(first, lanes >> (stage + 1)),
    staged(second, lanes >> (stage + 1)),
    stage + 1,
  )

  distance = lanes >> (stage + 1)
  prove every lane in 0..lanes {
    after.key(place_after(stage + 2, lane)) == staged_key(first, distance, lane)
  } by {
    stage_of_lane(before, after, first, stage, 0, lane)
  }

  prove every lane in 0..lanes {
    after.key(place_after(stage + 2, lanes + lane)) == staged_key(second, distance, lane)
  } by {
    stage_of_lane(before, after, second, stage, lanes, lane)
  }
}

proof fn stage_of_lane(before: Pair, after: Pair, row: [Int], stage: Int, offset: Int, lane: Int) {
  require 0 <= stage < 4, offset == 0 or offset == lanes, 0 <= lane < lanes, row.size == lanes
  require every at in 0..lanes { before.key(place_after(stage + 1, offset + at)) == row[at] }
  require every at in 0..lanes {
    after.key(2 * at) == min(before.first[at], before.second[at])
      and after.key(2 * at + 1) == max(before.first[at], before.second[at])
  }

  claim after.key(place_after(stage + 2, offset + lane))
    == staged_key(row, lanes >> (stage + 1), lane)

  places_line_up(stage, offset, lane)
}

proof fn places_line_up(stage: Int, offset: Int, lane: Int) {
  spec distance = lanes >> (stage + 1)
  spec place = place_after(stage + 1, offset + lane)

  require 0 <= stage < 4, offset == 0 or offset == lanes, 0 <= lane < lanes

  claim 0 <= place < 32
    and 0 <= (lane ^ distance) < lanes
    and (place < lanes) == ((lane & distance) == 0)
  claim place_after(stage + 1, offset + (lane ^ distance)) == (place + lanes) % 32
  claim place_after(stage + 2, offset + lane) == 2 * (place % lanes) + place / lanes
}

// A network sorts a row if, for each limit, it moves the keys that are below it to the front. Which
// lanes those are fits in a mask, so there are few enough cases to try them all.
spec fn are_below(row: [Int], limit: Int, mask: u64) -> Bool {
  row.size == lanes and every lane in 0..lanes { has_bit(mask, lane) == (row[lane] < limit) }
}

spec fn staged_mask(mask: u64, distance: Int) -> u64 {
  require 1 <= distance <= 8

  lower: u64 = match distance {
    8 => 0x00ff
    4 => 0x0f0f
    2 => 0x3333
    else => 0x5555
  }

  (low, high) = (mask & lower, (mask >> distance) & lower)
  low | high | ((low & high) <<% distance)
}

proof fn stage_moves_mask(row: [Int], limit: Int, mask: u64, distance: Int) {
  require are_below(row, limit, mask),
    distance == 1 or distance == 2 or distance == 4 or distance == 8
  claim are_below(staged(row, distance), limit, staged_mask(mask, distance))

  prove every lane in 0..lanes {
    has_bit(staged_mask(mask, distance), lane) == (staged_key(row, distance, lane) < limit)
  } by {
    bit_of_staged_mask(mask, distance, lane)
  }
}

proof fn bit_of_staged_mask(mask: u64, distance: Int, lane: Int) {
  spec own = has_bit(mask, lane)
  spec other = has_bit(mask, lane ^ distance)

  require 0 <= lane < lanes, distance == 1 or distance == 2 or distance == 4 or distance == 8

  claim 0 <= (lane ^ distance) < lanes
  claim has_bit(staged_mask(mask, distance), lane)
    == if (lane & distance) == 0 { own or other } else { own and other }
}

proof fn ends_move_to_front(row: Row, limit: Int, front: Int, back: Int) {
  require 0 <= front, 0 <= back, front + back <= lanes
  require every lane in 0..lanes {
    (row[lane] < limit) == (lane < front or lane >= lanes - back)
  }

  claim every lane in 0..lanes { (bitonic_sort(row)[lane] < limit) == (lane < front + back) }

  mask = lanes_in(0, front) | lanes_in(lanes - back, lanes)

  stage_moves_mask(row, limit, mask, 8)
  stage_moves_mask(after_stages(row, 1), limit, staged_mask(mask, 8), 4)
  stage_moves_mask(
    after_stages(row, 3),
    limit,
    staged_mask(staged_mask(staged_mask(mask, 8), 4), 2),
    1,
  )
  prove staged_mask(staged_mask(staged_mask(staged_mask(mask, 8), 4), 2), 1)
    == lanes_in(0, front + back)
}

spec fn below(keys: [Int], limit: Int) -> Int { keys.count(key => key < limit) }

proof fn below_come_first(keys: [Int], limit: Int) {
  require ascends(keys)
  claim every at, key in keys { (key < limit) == (at < below(keys, limit)) }
  decreases keys.size

  if keys.size > 0 { below_come_first(keys[..keys.size - 1], limit) }
}

// A row that has `a` and then `b` reversed is sorted.
proof fn sorts_two_runs(row: Row, a: [Int], b: [Int], sorted: [Int]) {
  require ascends(a), ascends(b), ascends(sorted), a.size + b.size == lanes, sorted.size == lanes
  require is_permutation(sorted, b + a)
  require every lane in 0..lanes {
    row[lane] == if lane < a.size { a[lane] } else { b[lanes - 1 - lane] }
  }

  claim bitonic_sort(row) == sorted

  prove every lane in 0..lanes { bitonic_sort(row)[lane] == sorted[lane] } by {
    same_side_of(sorted[lane], row, a, b, sorted, lane)
    same_side_of(sorted[lane] + 1, row, a, b, sorted, lane)
  }
}

proof fn same_side_of(limit: Int, row: Row, a: [Int], b: [Int], sorted: [Int], lane: Int) {
  require ascends(a), ascends(b), ascends(sorted), a.size + b.size == lanes, sorted.size == lanes
  require is_permutation(sorted, b + a), 0 <= lane < lanes
  require every at in 0..lanes {
    row[at] == if at < a.size { a[at] } else { b[lanes - 1 - at] }
  }

  claim (bitonic_sort(row)[lane] < limit) == (sorted[lane] < limit)

  below_come_first(a, limit)
  below_come_first(b, limit)
  below_come_first(sorted, limit)
  ends_move_to_front(row, limit, below(a, limit), below(b, limit))
}

proof fn takes_least(
  a: [u32],
  b: [u32],
  at: Int,
  a_row: Row,
  b_row: Row,
  a_is_less: u16,
  least: Row,
) {
  spec j = cut(b, a, at)
  spec i = at - j

  require ascends(a),
    ascends(b),
    0 <= at <= a.size + b.size,
    i + lanes <= a.size,
    j + lanes <= b.size
  require every lane in 0..lanes { a_row[lane] == a[i + lane] and b_row[lane] == b[j + lane] }
  require every lane in 0..lanes {
    has_bit(a_is_less, lane) == (a_row[lane] < b_row[lanes - 1 - lane])
      and least[lane] == min(a_row[lane], b_row[lanes - 1 - lane])
  }

  claim cut(b, a, at + lanes) == j + lanes - a_is_less.count_ones()
  claim sorts_to(least, merged(b, a)[at..at + lanes])

  from_b = cut(b, a, at + lanes) - j
  from_a = lanes - from_b
  between_cuts(b, a, at, at + lanes)
  cut_is_cut(b, a, at + lanes)
  merging_sorts(b, a)
  prove every lane in 0..lanes { (a[i + lane] < b[j + lanes - 1 - lane]) == (lane < from_a) }
  prove every lane in 0..lanes { has_bit(a_is_less, lane) == (lane < from_a) }
  prove every lane in 0..lanes + 1 { rank(a_is_less, lane) == min(lane, from_a) }
  rank_counts_ones(a_is_less, lanes)
  sorts_two_runs(least, a[i..i + from_a], b[j..j + from_b], merged(b, a)[at..at + lanes])
}
