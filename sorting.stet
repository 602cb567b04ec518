// Sorts keys that are in the order in which their photons reached the counter.
//
// Only the delays put those out of order. So the keys of detectors whose delays are close form a
// run that's nearly sorted, and a few exchanges between neighbors finish it. The runs are then
// merged.

part proofs/bitonic, proofs/exchanges, proofs/groups

import masks
import cpu/simd512
import ./key_rows { Row, lanes, load, mask_of, row_of, select, shifted, store }
import ./packing { Packing, past_all_keys }
import ./piece
import ./proofs/cuts {
  ascends, between_cuts, cut, cut_is_cut, is_cut, merged, merging_sorts, only_cut,
}
import ./proofs/ranks { lanes_in, rank, rank_counts_ones, ranks_in_range }
import ./separating { between }

// A set of detectors. It has a bit for each value of a key's lowest four bits.
type Group = u32

// Exchanging neighbors moves a run up by this many places.
const lag = 3

// Each run is followed by this many end markers, since whole rows are read.
const padding = 3 * lanes

// No sort needs more spare keys than this, so their indexes fit in 32 bits.
const max_spare = 8 * piece.max_words

// Where a run is in `spare`.
data Span { start: Size, end: Size }

pub type Sorter {
  close: List<Group>,
  single: List<Group>,
  spare: List<u32>,
  runs: List<Span> = [],
  pub readonly packing: ProofOnly<Packing>,
}
  claim share_out(@close, @packing) and share_out(@single, @packing) and @spare.size <= max_spare
  claim @single.size == @packing.detectors.size and every at, group in @single {
    every bits in 0..lanes {
      has_bit(group, bits) == (bits % (1 << @packing.position_bits) == at)
    }
  }

// `mean_gap` is the usual number of ticks between photons. It only affects the speed.
internal fn Sorter.new(packing: Packing, mean_gap: u64, take spare: List<u32> = []) -> Sorter {
  proved require spare.is_empty()
  claim result.packing == packing

  gap = Int(min(mean_gap, u64(packing.spread)))
  Sorter {
    close: close_groups(packing, gap + gap / 2),
    single: single_groups(packing),
    spare,
    packing: proof_only(packing),
  }
}

inline fn group_of(packing: Packing, has: fn(Int) -> Bool) -> Group {
  claim every bits in 0..lanes {
    has_bit(result, bits) == has(bits % (1 << packing.position_bits))
  }

  Group(mask_of(bits => has(bits & Int(packing.position_mask()))))
}

fn single_groups(packing: Packing) -> List<Group> {
  claim share_out(result, packing) and result.size == packing.detectors.size
  claim every at, group in result {
    every bits in 0..lanes {
      has_bit(group, bits) == (bits % (1 << packing.position_bits) == at)
    }
  }

  var groups = List<Group>()
  for at in 0..packing.detectors.size {
    invariant every bits in 0..lanes {
      groups_with(groups, bits) == Int(bits % (1 << packing.position_bits) < at)
    }

    groups.push(group_of(packing, other => other == at))
  }

  groups
}

// Groups the detectors so that the delays in a group differ by at most `width`.
fn close_groups(packing: Packing, width: Size) -> List<Group> {
  claim share_out(result, packing)

  var groups = List<Group>(), covered = Int.min_value()
  delays = packing.detectors.map(detector => detector.delay).sorted()
  for done, delay in delays {
    invariant every i in 0..done { delays[i] <= covered }
    invariant every bits in 0..lanes {
      if packing.detectors.get(bits % (1 << packing.position_bits)) is some(one) {
        groups_with(groups, bits) == Int(one.delay <= covered)
      }
    }

    if delay <= covered { continue }

    covered = delay + width
    groups.push(
      group_of(
        packing,
        at => packing.detectors.get(at) is some(one) and delay <= one.delay <= covered,
      )
    )
  }

  prove every detector in packing.detectors { detector.delay <= covered }
  groups
}

// Sorts the first `count` keys, which must be followed by a spare row. Each detector's keys must
// already be in order.
internal fn Sorter.sort(edit self, edit keys: [u32], count: Size) {
  proved require count <= piece.max_words and keys.size == count + lanes
  proved require every key in keys[..count] {
    key < past_all_keys and @packing.position_of(key) < @packing.detectors.size
  }

  proved require every at in 0..@packing.detectors.size {
    ascends(between(keys[..count], @packing.position_bits, at, at + 1))
  }

  claim ascends(keys[..count]) and is_permutation(keys[..count], (old keys)[..count])
  claim @packing == old @packing and every at in count..keys.size { keys[at] == (old keys)[at] }

  prove every key in keys[..count] {
    groups_with(@close, key & 15) == 1 and groups_with(@single, key & 15) == 1
  } by {
    low_bits_have_position(@packing, key)
  }

  prove every at, group in @single { ascends(members_of(keys[..count], group)) } by {
    single_group_is_detector(@packing, keys[..count], group, at)
  }

  // A burst of photons can mix a group's keys too well, but a single detector's are always sorted.
  if not sort_in_groups(@close, edit keys, count, edit @spare, edit @runs)
      and not sort_in_groups(@single, edit keys, count, edit @spare, edit @runs) {
    never
  }
}

// Returns false, having changed no keys, if a group's keys are far from sorted.
simd fn sort_in_groups(
  groups: [Group],
  edit keys: [u32],
  count: Size,
  edit spare: List<u32>,
  edit runs: List<Span>,
) -> Bool {
  spec given = (old keys)[..count]
  require not groups.is_empty()
  proved require groups.size <= lanes and spare.size <= max_spare
  proved require count <= piece.max_words and keys.size == count + lanes
  proved require every key in keys[..count] {
    key < past_all_keys and groups_with(groups, key & 15) == 1
  }

  claim if result {
    ascends(keys[..count]) and is_permutation(keys[..count], given)
  } else {
    keys == old keys
  }

  claim every at in count..keys.size { keys[at] == (old keys)[at] }
  claim spare.size <= max_spare
  claim result or any group in groups { not ascends(members_of(given, group)) }

  simd512.enable()
  levels = max((groups.size - 1).bit_width(), 1)
  proof enough_levels(groups.size, count)
  spare.grow_to(levels * count + 2 * groups.size * (lag + padding), 0)
  spec capacity = spare.size
  prove capacity <= max_spare
    and capacity >= room_for(groups.size, 2, count) + 2 * groups.size * padding
  runs.clear()
  var used: Size = 0
  spec var lists: [[u32]] = []
  for at, group in groups {
    invariant runs.size == at
      and are_runs(spare, used, runs, lists)
      and (at == 0 or runs[0].start == lag)
      and (at > 0 or used == 0)
    invariant every key: u32 {
      copies_in(lists, key) == given.count_of(key) * groups_with(groups[..at], key & 15)
    }

    invariant spare.size == capacity and used == total_size(lists) + at * padding
    invariant total_size(lists) == given.sum(key => groups_with(groups[..at], key & 15))

    proof groups_fit(given, groups, at)
    spec earlier = spare
    size = sort_group(group, keys, count, edit spare[used..]) else return false
    spec list = spare[used..][lag..lag + size]
    proof one_more_run(
      earlier,
      spare,
      used,
      runs,
      lists,
      Span { start: used + lag, end: used + lag + size },
      list,
      used + size + padding,
    )
    proof permutation_size(list, members_of(given, group))
    proof one_more_group(given, groups, at, lists, list)
    runs.push(Span { start: used + lag, end: used + lag + size })
    used += size + padding
    spec lists = lists + [list]
  }

  prove every key: u32 { copies_in(lists, key) == given.count_of(key) } by {
    prove groups[..groups.size] == groups
  }

  prove groups[..groups.size] == groups
  prove total_size(lists) == count
  proof queue_starts(lists, count)
  if groups.size == 1 {
    prove is_permutation(lists[0], given)
    proof permutation_size(lists[0], given)
    proof run_is_there(spare, used, runs, lists, 0)
    keys[..count].copy_from(spare[lag..lag + count])
    prove keys[..count] == lists[0]
    return true
  }

  // Each merged run joins the back of the queue, until the last merge has all the keys.
  for pair in 0..groups.size - 2 {
    invariant runs.size == groups.size + pair and are_runs(spare, used, runs, lists)
    invariant every key: u32 { copies_in(lists[2 * pair..], key) == given.count_of(key) }
    invariant spare.size == capacity and used == total_size(lists) + runs.size * padding
    invariant queue_fits(lists, groups.size, count)

    proof next_run_fits(lists, groups.size, count)
    proof run_is_there(spare, used, runs, lists, 2 * pair)
    proof run_is_there(spare, used, runs, lists, 2 * pair + 1)
    spec earlier = spare
    size = merge(spare[..used], runs[2 * pair], runs[2 * pair + 1], edit spare[used..])
    spec list = spare[used..][..size]
    prove list == merged(lists[2 * pair + 1], lists[2 * pair])
    proof merging_keeps_keys(lists[2 * pair + 1], lists[2 * pair], list)
    pad(edit spare[used..], size)
    proof one_more_run(
      earlier,
      spare,
      used,
      runs,
      lists,
      Span { start: used, end: used + size },
      list,
      used + size + padding,
    )
    proof queue_grows(lists, groups.size, count, list)
    proof one_more_merge(lists, 2 * pair, list)
    runs.push(Span { start: used, end: used + size })
    used += size + padding
    spec lists = lists + [list]
  }

  spec (a, b) = (lists[runs.size - 2], lists[runs.size - 1])
  proof run_is_there(spare, used, runs, lists, runs.size - 2)
  proof run_is_there(spare, used, runs, lists, runs.size - 1)
  prove lists[runs.size - 2..] == [a, b]
  prove is_permutation(a + b, given)
  proof permutation_size(a + b, given)
  following = load(keys, count)
  _ = merge(spare, runs[runs.size - 2], runs[runs.size - 1], edit keys)
  store(following, edit keys, count)
  prove keys[..count] == merged(b, a)
  proof merging_keeps_keys(b, a, keys[..count])
  true
}

// Makes a sorted run of one group's keys, which starts at `lag`. Returns its size, or none if
// they're far from sorted.
inline fn sort_group(group: Group, keys: [u32], count: Size, edit run: [u32]) -> Size? {
  spec given = members_of(keys[..count], group)
  proved require count + lanes <= keys.size and every key in keys[..count] { key < past_all_keys }
  proved require members_of(keys[..count], group).size + padding <= run.size
  claim if result is some(size) {
    is_padded(run, lag + size, padding - lag)
      and is_sorted_run(run[lag..lag + size])
      and is_permutation(run[lag..lag + size], given)
  } else {
    not ascends(given)
  }

  members = row_of(bits => (group >> bits) & 1)
  size = select(keys, count, edit run, 0, key => members[key & 15] != 0)
  pad(edit run, size)
  prove run[..size] == given
  exchange_neighbors(edit run, size)
  spec exchanged_keys = run[lag..lag + size]
  if not finish_sorting(edit run[lag..], size) { return none }
  proof permutation_transitive(run[lag..lag + size], exchanged_keys, given)
  size
}

inline fn pad(edit run: [u32], size: Size) {
  proved require size + padding <= run.size
  claim every at, key in run {
    key == if size <= at < size + padding { past_all_keys } else { (old run)[at] }
  }

  for at in 0..padding by lanes {
    invariant at % lanes == 0 and (at == 0 or size + at <= run.size)
    invariant every i, key in run {
      key == if size <= i < size + at { past_all_keys } else { (old run)[i] }
    }

    store([past_all_keys; lanes], edit run, size + at)
  }
}

// Two rows, which are numbered as one of 32 lanes.
data Pair { first: Row, second: Row }

spec fn Pair.key(self, lane: Int) -> u32 { @first.get(lane) else @second.get(lane - lanes) else 0 }

inline fn Pair.pick(self, lane_of: fn(Int) -> Int) -> Row {
  claim every lane in 0..lanes { result[lane] == @key(lane_of(lane) & 31) }

  var both = [u32(0); 2 * lanes]
  for lane in 0..lanes { both[lane] = @first[lane] }
  for lane in 0..lanes { both[lanes + lane] = @second[lane] }
  row_of(lane => both[lane_of(lane) & 31])
}

// Takes a lane from each row in turn.
inline fn Pair.zipped(self) -> Pair {
  claim every lane in 0..lanes {
    result.key(2 * lane) == @first[lane] and result.key(2 * lane + 1) == @second[lane]
  }

  Pair {
    first: @pick(lane => lane / 2 + lane % 2 * lanes),
    second: @pick(lane => (lanes + lane) / 2 + lane % 2 * lanes),
  }
}

// The first row gets the lesser key of each lane.
inline fn in_order(a: Row, b: Row) -> Pair {
  claim every lane in 0..lanes {
    result.first[lane] == min(a[lane], b[lane]) and result.second[lane] == max(a[lane], b[lane])
  }

  Pair {
    first: row_of(lane => min(a[lane], b[lane])),
    second: row_of(lane => max(a[lane], b[lane])),
  }
}

// Does four rounds of an odd-even sort, in one pass. Each round after the first pairs a key with
// its other neighbor by moving the whole run up a place, which brings in a 0 at the front.
inline fn exchange_neighbors(edit run: [u32], size: Size) {
  spec given = (old run)[..size]
  proved require is_padded(run, size, padding)
  claim is_permutation(run[lag..lag + size], given) and is_padded(run[lag..], size, padding - lag)
  claim if ascends(given) { run[lag..lag + size] == given }

  var previous = [[u32(0); lanes]; lag]
  for at in 0..size + lag by 2 * lanes {
    invariant at % (2 * lanes) == 0 and at <= size + padding
    invariant every i in 0..at { run[i] == key_at(after_rounds(given, lag + 1), i - lag) }
    invariant every i in at..run.size { run[i] == (old run)[i] }

    loaded = Pair { first: load(run, at), second: load(run, at + lanes) }
    (evens, odds) = (loaded.pick(lane => 2 * lane), loaded.pick(lane => 2 * lane + 1))
    var pairs = in_order(evens, odds)
    for round in 0..lag {
      invariant are_pairs_of(pairs.first, pairs.second, after_rounds(given, round + 1), at - round)
      invariant every other in 0..lag {
        previous[other][lanes - 1] == key_at(
          after_rounds(given, other + 1),
          at - other - 1 + if other < round { 2 * lanes } else { 0 },
        )
      }

      earlier = shifted(previous[round], pairs.second)
      previous[round] = pairs.second
      spec later = pairs.first
      pairs = in_order(earlier, pairs.first)
      proof one_round(given, round + 1, at - round - 1, earlier, later, pairs)
    }

    zipped = pairs.zipped()
    prove every lane in 0..2 * lanes {
      zipped.key(lane) == key_at(after_rounds(given, lag + 1), at + lane - lag)
    }

    store(zipped.first, edit run, at)
    store(zipped.second, edit run, at + lanes)
  }

  prove run[lag..lag + size] == after_rounds(given, lag + 1)
  proof rounds_keep_keys(given, lag + 1)
}

// An insertion sort that skips a row at a time. It gives up if there's much to do.
inline fn finish_sorting(edit run: [u32], size: Size) -> Bool {
  proved require is_padded(run, size, lanes)
  claim is_permutation(run[..size], (old run)[..size])
    and every at in size..run.size { run[at] == (old run)[at] }
  claim if result { ascends(run[..size]) } else { not ascends((old run)[..size]) }

  var at: Size = 1, moves_left = size / 4 + 64
  while at < size {
    invariant at >= 1 and every i in 1..min(at, size) { run[i - 1] <= run[i] }
    invariant is_permutation(run[..size], (old run)[..size])
      and every i in size..run.size { run[i] == (old run)[i] }
    invariant run == old run or not ascends((old run)[..size])
    decreases size - at

    (earlier, later) = (load(run, at - 1), load(run, at))
    descents = mask_of(lane => later[lane] < earlier[lane])
    if descents == 0 {
      at += lanes
      continue
    }

    at += masks.first_set_bit(descents)
    prove at < size and run[at] < run[at - 1] and every i in 1..at { run[i - 1] <= run[i] }
    spec before = run
    key = run[at]
    var place = at
    while place > 0 and run[place - 1] > key {
      invariant 0 <= place <= at and (place == at or before[place] > key)

      run[place] = run[place - 1]
      place -= 1
    }

    run[place] = key
    proof inserting_keeps_keys(before[..size], run[..size], place, at)
    moves_left -= at - place
    if moves_left < 0 { return false }
    at += 1
  }

  true
}

// Merges two sorted runs into the start of `to`, and returns how many keys that is. If it's less
// than a row, the rest of the row is overwritten.
simd fn merge(from: [u32], a: Span, b: Span, edit to: [u32]) -> Size {
  require from.size <= u32.max_value(), to.size <= u32.max_value()
  proved require a.is_run_in(from) and b.is_run_in(from)
  proved require max(a.size() + b.size(), lanes) <= to.size
  claim result == a.size() + b.size()
  claim to[..result] == merged(b.keys_in(from), a.keys_in(from))
  claim every at in max(result, lanes)..to.size { to[at] == (old to)[at] }

  simd512.enable()
  size = a.end - a.start + b.end - b.start
  spec all = padded_merge(from, a, b)

  // Each step has to wait for the one before, so four stretches are merged at once. The last ones
  // may overlap, and then write the same keys.
  length = size.ceil_div(4 * lanes) * lanes
  last_start = max(size - length, 0)
  spec (second_start, third_start) = (min(length, last_start), min(2 * length, last_start))
  var first = Stretch(from, a, b, 0), second = Stretch(from, a, b, min(length, last_start))
  var third = Stretch(from, a, b, min(2 * length, last_start))
  var fourth = Stretch(from, a, b, last_start)
  for done in 0..length by lanes {
    invariant done % lanes == 0
    invariant first.is_at(from, a, b, done) and second.is_at(from, a, b, second_start + done)
    invariant third.is_at(from, a, b, third_start + done)
      and fourth.is_at(from, a, b, last_start + done)
    invariant every at, key in to {
      is_done = at < done
        or second_start <= at < second_start + done
        or third_start <= at < third_start + done
        or last_start <= at < last_start + done
      if is_done { all.get(at) == key } else { key == (old to)[at] }
    }

    merge_rows(from, proof_only(a), proof_only(b), edit first, edit second, edit to)
    merge_rows(from, proof_only(a), proof_only(b), edit third, edit fourth, edit to)
  }

  proof padding_comes_last(from, a, b)
  size
}

// A part of a merge: where it reads next in each run, and where it writes next.
data Stretch { a: u32, b: u32, to: u32 }

inline fn Stretch.new(from: [u32], a: Span, b: Span, start: Size) -> Stretch {
  proved require a.is_run_in(from) and b.is_run_in(from) and start <= a.size() + b.size()
  proved require max(from.size, start) <= u32.max_value()
  claim result.is_at(from, a, b, start)

  from_a = share_of(from[a.start..a.end], from[b.start..b.end], start)
  proof only_cut(b.keys_in(from), a.keys_in(from), start - from_a, from_a)
  Stretch { a: u32(a.start + from_a), b: u32(b.start + start - from_a), to: u32(start) }
}

// Takes the least 16 keys from the fronts of the two runs. They rise and then fall.
inline fn Stretch.take_least(
  edit self,
  from: [u32],
  a_run: ProofOnly<Span>,
  b_run: ProofOnly<Span>,
) -> Row {
  proved require from.size <= u32.max_value() and a_run.is_run_in(from) and b_run.is_run_in(from)
  proved require @is_at(from, a_run, b_run, @to) and @to <= a_run.size() + b_run.size()
  claim @to == old @to and @reads_at(from, a_run, b_run, @to + lanes)
  claim sorts_to(result, padded_merge(from, a_run, b_run)[@to..@to + lanes])

  proof same_cut(from, a_run, b_run, @to)
  (a, b) = (load(from, @a), load(from, @b))
  b_reversed = row_of(lane => b[lanes - 1 - lane])
  a_is_less = masks.bitmask_x16(lane => a[lane] < b_reversed[lane])
  least = row_of(lane => min(a[lane], b_reversed[lane]))
  proof takes_least(a_run.padded_in(from), b_run.padded_in(from), @to, a, b, a_is_less, least)
  from_a = u32(a_is_less.count_ones())
  @a += from_a
  @b += lanes - from_a
  least
}

inline fn Stretch.write(edit self, row: Row, edit to: [u32]) {
  store(row, edit to, @to)
  @to += lanes
}

inline fn merge_rows(
  from: [u32],
  a: ProofOnly<Span>,
  b: ProofOnly<Span>,
  edit one: Stretch,
  edit other: Stretch,
  edit to: [u32],
) {
  proved require a.is_run_in(from)
    and b.is_run_in(from)
    and max(one.to, other.to) <= a.size() + b.size()
  proved require max(one.to, other.to) + lanes <= to.size <= u32.max_value()
    and from.size <= u32.max_value()
  proved require one.is_at(from, a, b, one.to) and other.is_at(from, a, b, other.to)
  claim one.is_at(from, a, b, old one.to + lanes) and other.is_at(from, a, b, old other.to + lanes)
  claim every at, key in to {
    is_written = old one.to <= at < one.to or old other.to <= at < other.to
    if is_written { padded_merge(from, a, b).get(at) == key } else { key == (old to)[at] }
  }

  rows =
    Pair { first: one.take_least(from, a, b), second: other.take_least(from, a, b) }.each_sorted()
  one.write(rows.first, edit to)
  other.write(rows.second, edit to)
}

// Returns how many of the least `count` keys of both runs are in `a`.
inline fn share_of(a: [u32], b: [u32], count: Int) -> Int {
  proved require ascends(a) and ascends(b) and 0 <= count <= a.size + b.size
  claim is_cut(b, a, count - result, result)

  var low = max(count - b.size, 0), choices = min(count, a.size) - low
  spec share = count - cut(b, a, count)
  proof cut_is_cut(b, a, count)
  while choices > 0 {
    invariant max(count - b.size, 0) <= low <= share <= low + choices <= min(count, a.size)
    decreases choices

    half = choices / 2
    low += Int(a[low + half] < b[count - low - half - 1]) * (choices - half)
    choices = half
  }

  low
}

// Sorts each of two rows that rise and then fall, by a bitonic sort. A zip lines up the lanes that
// the next stage compares, and the fifth brings each key back to its own row.
inline fn Pair.each_sorted(self) -> Pair {
  claim result.first == bitonic_sort(@first) and result.second == bitonic_sort(@second)

  var pair = @zipped()
  for stage in 0..4 {
    spec before = pair
    pair = in_order(pair.first, pair.second).zipped()
    proof one_stage(before, pair, after_stages(@first, stage), after_stages(@second, stage), stage)
  }

  pair
}
