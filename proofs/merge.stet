part of merge

spec fn start_of(ends: [Size], run: Int) -> Int { ends.get(run - 1) else 0 }

spec fn is_run(entries: [Int], start: Int, end: Int) -> Bool {
  0 <= start < end <= entries.size and ascends(entries[start..end])
}

// Whether the first `count` of `ends` cut the entries into runs.
spec fn are_runs(entries: [Int], ends: [Size], count: Int) -> Bool {
  count <= ends.size and every at in 0..count {
    ends[at] <= start_of(ends, count) and is_run(entries, start_of(ends, at), ends[at])
  }
}

proof fn one_more_run(
  old_entries: [Int],
  entries: [Int],
  old_ends: [Size],
  ends: [Size],
  count: Int,
) {
  spec start = start_of(old_ends, count)

  require 0 <= count < ends.size,
    are_runs(old_entries, old_ends, count),
    ends[..count] == old_ends[..count]
  require is_run(entries, start, ends[count]),
    start <= old_entries.size,
    entries[..start] == old_entries[..start]

  claim are_runs(entries, ends, count + 1)
}

spec fn Merge.start(self) -> Int { @a_first + @b_first }
spec fn Merge.end(self) -> Int { @a_last + @b_last + 2 }
spec fn Merge.has(self, at: Int) -> Bool { @start() <= at < @end() }

// Whether both of its ends are cuts.
spec fn Merge.is_valid(self, a: [Int], b: [Int]) -> Bool {
  0 <= @start() <= @end() <= a.size + b.size
    and @a_first == cut(a, b, @start())
    and @a_last + 1 == cut(a, b, @end())
}

spec fn Merge.has_room(self, a: [Int], b: [Int], steps: Int) -> Bool {
  @a_first + steps <= a.size
    and @b_first + steps <= b.size
    and @a_last + 1 >= steps
    and @b_last + 1 >= steps
    and @end() - @start() >= 2 * steps
}

proof fn one_step_back(a: [Int], b: [Int], i: Int, j: Int) {
  require ascends(a), ascends(b), 0 <= i < a.size, 0 <= j < b.size, cut(a, b, i + j + 2) == i + 1
  claim cut(a, b, i + j + 1) == i + 1 - Int(b[j] < a[i])
  claim merged(a, b)[i + j + 1] == max(a[i], b[j])
}
