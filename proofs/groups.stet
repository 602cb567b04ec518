// Why the groups, and then the queue of runs, hold every key once.

part of sorting

// How many of the groups have a key whose lowest four bits are these.
spec fn groups_with(groups: [Group], bits: Int) -> Int {
  groups.count(group => has_bit(group, bits))
}

// Whether each detector is in just one group.
spec fn share_out(groups: [Group], packing: Packing) -> Bool {
  0 < groups.size <= lanes and every bits in 0..lanes {
    if bits % (1 << packing.position_bits) < packing.detectors.size {
      groups_with(groups, bits) == 1
    }
  }
}

proof fn low_bits_have_position(packing: Packing, key: u32) {
  claim (key & 15) % (1 << packing.position_bits) == packing.position_of(key)
}

spec fn members_of(keys: [u32], group: Group) -> [u32] {
  keys.filter(key => has_bit(group, key & 15))
}

spec fn copies_in(lists: [[u32]], key: u32) -> Int { lists.sum(list => list.count_of(key)) }

spec fn is_sorted_run(keys: [u32]) -> Bool {
  ascends(keys) and every key in keys { key < past_all_keys }
}

spec fn has_run(spare: [u32], used: Int, run: Span, list: [u32]) -> Bool {
  run.start <= run.end <= used - lanes
    and is_padded(spare, run.end, lanes)
    and spare[run.start..run.end] == list
    and is_sorted_run(list)
}

// Whether the first `used` keys of `spare` have each list, where its run says.
spec fn are_runs(spare: [u32], used: Int, runs: [Span], lists: [[u32]]) -> Bool {
  runs.size == lists.size
    and 0 <= used <= spare.size
    and every at, run in runs { has_run(spare, used, run, lists[at]) }
}

proof fn run_is_there(spare: [u32], used: Int, runs: [Span], lists: [[u32]], at: Int) {
  require are_runs(spare, used, runs, lists), 0 <= at < runs.size
  claim runs[at].is_run_in(spare) and runs[at].keys_in(spare) == lists[at]
  claim runs[at].is_run_in(spare[..used]) and runs[at].keys_in(spare[..used]) == lists[at]
  claim is_sorted_run(lists[at])
}

proof fn one_more_run(
  earlier: [u32],
  spare: [u32],
  used: Int,
  runs: [Span],
  lists: [[u32]],
  run: Span,
  list: [u32],
  now_used: Int,
) {
  require are_runs(earlier, used, runs, lists), used <= now_used <= spare.size
  require every at in 0..used { spare[at] == earlier[at] }
  require has_run(spare, now_used, run, list)
  claim are_runs(spare, now_used, runs + [run], lists + [list])
}

proof fn one_more_group(given: [u32], groups: [Group], at: Int, lists: [[u32]], list: [u32]) {
  require 0 <= at < groups.size, is_permutation(list, members_of(given, groups[at]))
  require every key: u32 {
    copies_in(lists, key) == given.count_of(key) * groups_with(groups[..at], key & 15)
  }

  claim every key: u32 {
    copies_in(lists + [list], key) == given.count_of(key) * groups_with(groups[..at + 1], key & 15)
  }
}

proof fn same_copies(keys: [u32], key: u32) { claim cuts.copies(keys, key) == keys.count_of(key) }

proof fn merging_keeps_keys(a: [u32], b: [u32], both: [u32]) {
  require is_sorted_run(a), is_sorted_run(b), both == merged(a, b)
  claim is_sorted_run(both)
    and every key: u32 { both.count_of(key) == a.count_of(key) + b.count_of(key) }

  merging_sorts(a, b)
  prove every key: u32 { both.count_of(key) == a.count_of(key) + b.count_of(key) } by {
    // The keys are counted alike as u32s and as Ints.
    same_copies(a, key)
    same_copies(b, key)
  }
}

proof fn one_more_merge(lists: [[u32]], first: Int, list: [u32]) {
  require 0 <= first, first + 2 <= lists.size
  require every key: u32 {
    list.count_of(key) == lists[first].count_of(key) + lists[first + 1].count_of(key)
  }

  claim every key: u32 {
    copies_in((lists + [list])[first + 2..], key) == copies_in(lists[first..], key)
  }
}

proof fn single_group_is_detector(packing: Packing, keys: [u32], group: Group, position: Int) {
  require every bits in 0..lanes {
    has_bit(group, bits) == (bits % (1 << packing.position_bits) == position)
  }

  claim members_of(keys, group) == between(keys, packing.position_bits, position, position + 1)
}

spec fn total_size(lists: [[u32]]) -> Int { lists.sum(list => list.size) }

proof fn groups_fit(given: [u32], groups: [Group], at: Int) {
  spec so_far = given.sum(key => groups_with(groups[..at + 1], key & 15))

  require 0 <= at < groups.size, every key in given { groups_with(groups, key & 15) == 1 }

  claim so_far
    == given.sum(key => groups_with(groups[..at], key & 15)) + members_of(given, groups[at]).size
  claim so_far <= given.size

  prove every key in given {
    groups_with(groups[..at + 1], key & 15)
        == groups_with(groups[..at], key & 15) + Int(has_bit(groups[at], key & 15))
      and groups_with(groups[..at + 1], key & 15) <= 1
  }
}

// The most keys that the runs can have in all, when there are `missing` fewer than two for each
// group. Every key is copied once more each time that the queue halves.
spec fn room_for(groups: Int, missing: Int, count: Int) -> Int {
  if missing >= groups {
    count
  } else if 2 * missing >= groups {
    2 * count
  } else if 4 * missing >= groups {
    3 * count
  } else {
    4 * count
  }
}

proof fn enough_levels(groups: Int, count: Int) {
  require 1 <= groups <= lanes
  claim max((groups - 1).bit_width(), 1) * count == room_for(groups, 2, count)
}

spec fn queue_fits(lists: [[u32]], groups: Int, count: Int) -> Bool {
  groups <= lists.size <= 2 * groups
    and total_size(lists) == count + total_size(lists[..2 * (lists.size - groups)])
    and every size in 0..lists.size + 1 {
      total_size(lists[..size]) <= room_for(groups, 2 * groups - size, count)
    }
}

proof fn queue_starts(lists: [[u32]], count: Int) {
  require total_size(lists) == count
  claim queue_fits(lists, lists.size, count)
}

proof fn next_run_fits(lists: [[u32]], groups: Int, count: Int) {
  spec first = 2 * (lists.size - groups)
  spec total = total_size(lists) + lists[first].size + lists[first + 1].size

  require queue_fits(lists, groups, count), groups <= lanes, lists.size < 2 * groups - 2, count >= 0

  claim total == count + total_size(lists[..first + 2])
  claim total <= room_for(groups, 2 * groups - lists.size - 1, count) <= room_for(groups, 2, count)

  prove total_size(lists[..first + 2]) <= room_for(groups, 2 * groups - first - 2, count)
}

proof fn queue_grows(lists: [[u32]], groups: Int, count: Int, list: [u32]) {
  spec first = 2 * (lists.size - groups)

  require queue_fits(lists, groups, count), groups <= lanes, lists.size < 2 * groups - 2, count >= 0
  require list.size == lists[first].size + lists[first + 1].size

  claim queue_fits(lists + [list], groups, count)

  next_run_fits(lists, groups, count)
}
