// Merges the detectors' timestamps into one list.
//
// An event is merged as a single 64-bit number, its entry. That has its time since some origin in
// the upper bits, and its detector's position in the lower ones, which settles ties.

part proofs/merge

import ./proofs/cuts {
  ascends, between_cuts, cut, cut_is_cut, merged, merging_sorts, one_step, only_cut,
}
import ./timeline { timestamp_limit }

pub data Event { time: Int, detector: Int }

const position_bits = 16

// The times in one merge must be less than this far from its origin.
pub const max_span = 1 << (63 - position_bits)

// `entries` holds ascending runs, and `ends` says where each of them stops.
pub type Merger {
  pub readonly entries: List<Int> = [],
  ends: List<Size> = [],
  spare: List<Int> = [],

  // The entries that `drain` last made events of, in order.
  pub readonly drained: ProofOnly<List<Int>> = proof_only([]),
}
  claim are_runs(@entries, @ends, @ends.size) and start_of(@ends, @ends.size) == @entries.size

pub spec fn entry_of(time: Int, origin: Int, position: Int) -> Int {
  (time - origin) * (1 << position_bits) + position
}

pub spec fn position_of(entry: Int) -> Int { entry.floor_mod(1 << position_bits) }
pub spec fn time_of(entry: Int, origin: Int) -> Int { origin + entry.floor_div(1 << position_bits) }

pub fn Merger.new() -> Merger {
  claim result.entries.is_empty()

  Merger {}
}

// Adds one detector's times, which must be ascending.
internal simd fn Merger.add_run(edit self, times: [Int], origin: Int, position: u16) {
  proved require ascends(times) and origin.abs() <= timestamp_limit
  proved require every time in times { 0 <= time - origin < max_span }  // So nothing below wraps.
  claim @entries == old @entries + times.map(time => entry_of(time, origin, position))

  if times.is_empty() { return }

  start = @entries.size
  @entries.grow_by(times.size, 0)
  for at, edit entry in @entries[start..] {
    invariant every i in 0..at { @entries[start + i] == entry_of(times[i], origin, position) }

    entry = ((times[at] -% origin) <<% position_bits) | Int(position)
  }

  @ends.push(@entries.size)
  proof one_more_run(old @entries, @entries, old @ends, @ends, old @ends.size)
}

// Appends the events of the runs in order, and forgets them. `numbers` has each position's
// detector.
internal fn Merger.drain(edit self, origin: Int, numbers: [u32], edit events: List<Event>) {
  proved require origin.abs() <= timestamp_limit
  proved require every entry in @entries { position_of(entry) < numbers.size }
  claim @entries.is_empty() and events.size == old events.size + old @entries.size
  claim events[..old events.size] == old events

  // It keeps every entry once, and puts them in order.
  claim ascends(@drained) and is_permutation(@drained, old @entries)
  claim every at, entry in @drained {
    is_event_of(events[old events.size + at], entry, origin, numbers)
  }

  while @ends.size > 1 {
    invariant is_permutation(@entries, old @entries)
    decreases @ends.size

    @merge_pairs()
  }

  @drained = proof_only(@entries)
  events.reserve(@entries.size)
  for at, entry in @entries {
    invariant events.size == old events.size + at and events[..old events.size] == old events
    invariant every i in 0..at {
      is_event_of(events[old events.size + i], @entries[i], origin, numbers)
    }

    events.push(Event {
      time: origin + (entry >> position_bits),
      detector: numbers[u16.wrap(entry)],
    })
  }

  @entries.clear()
  @ends.clear()
}

pub spec fn is_event_of(event: Event, entry: Int, origin: Int, numbers: [u32]) -> Bool {
  event.time == time_of(entry, origin)
    and position_of(entry) < numbers.size
    and event.detector == numbers[position_of(entry)]
}

fn Merger.merge_pairs(edit self) {
  claim @ends.size == (old @ends.size + 1) / 2
  claim is_permutation(@entries, old @entries)

  @spare.grow_to(@entries.size, 0)
  @spare.truncate(@entries.size)
  var start: Size = 0
  pairs = (@ends.size + 1) / 2
  for pair in 0..pairs {
    invariant @spare.size == @entries.size and @ends.size == old @ends.size
    invariant every at in pair..@ends.size { @ends[at] == (old @ends)[at] }
    invariant start == start_of(old @ends, min(2 * pair, @ends.size)) == start_of(@ends, pair)
    invariant start <= @entries.size and are_runs(@spare, @ends, pair)
    invariant every x: Int { @spare[..start].count_of(x) == @entries[..start].count_of(x) }

    middle = @ends[2 * pair]
    end = @ends.get(2 * pair + 1) else middle  // The last run may have no partner.
    prove is_run(@entries, start, middle) and (end == middle or is_run(@entries, middle, end))
    spec (spare, ends) = (@spare, @ends)
    merge_two(@entries[start..middle], @entries[middle..end], edit @spare[start..end])
    proof merging_sorts(@entries[start..middle], @entries[middle..end])
    @ends[pair] = end
    proof one_more_run(spare, @spare, ends, @ends, pair)
    prove @spare[..end] == spare[..start] + @spare[start..end]
    prove @entries[..end] == @entries[..start] + @entries[start..middle] + @entries[middle..end]
    start = end
  }

  @ends.truncate(pairs)
  swap(edit @entries, edit @spare)
}

// What's left to merge of two runs, as the positions of each one's first and last entries.
data Merge { a_first: Int, a_last: Int, b_first: Int, b_last: Int }

// Neither end can run off a run in this many steps.
inline fn Merge.safe_steps(self) -> Int { min(@a_last - @a_first, @b_last - @b_first) + 1 }

// Moves the least entry and the greatest. Which run has them is a coin toss, so the choice is made
// by arithmetic and not by a branch.
inline fn Merge.step(edit self, a: [Int], b: [Int], edit to: [Int]) {
  proved require ascends(a) and ascends(b) and to.size == a.size + b.size
  proved require @is_valid(a, b) and @has_room(a, b, 1)
  claim @is_valid(a, b) and @start() == (old self).start() + 1 and @end() == (old self).end() - 1
  claim 0 <= @a_first - old @a_first <= 1 and 0 <= old @a_last - @a_last <= 1
  claim every at, entry in to {
    entry == if at == @start() - 1 or at == @end() { merged(a, b)[at] } else { (old to)[at] }
  }

  proof one_step_back(a, b, @a_last, @b_last)
  to[@a_first + @b_first] = min(a[@a_first], b[@b_first])
  b_leads = Int(b[@b_first] < a[@a_first])
  @a_first += 1 - b_leads
  @b_first += b_leads

  to[@a_last + @b_last + 1] = max(a[@a_last], b[@b_last])
  a_trails = Int(b[@b_last] < a[@a_last])
  @a_last -= a_trails
  @b_last -= 1 - a_trails
}

fn Merge.finish(edit self, a: [Int], b: [Int], edit to: [Int]) {
  spec start = (old self).start()
  spec end = (old self).end()
  proved require ascends(a) and ascends(b) and to.size == a.size + b.size and @is_valid(a, b)
  claim every at, entry in to {
    entry == if start <= at < end { merged(a, b)[at] } else { (old to)[at] }
  }

  while @safe_steps() > 0 {
    invariant @is_valid(a, b) and start <= @start() and @end() <= end

    decreases @end() - @start()

    steps = @safe_steps()
    spec size = @end() - @start()
    for done in 0..steps {
      invariant @is_valid(a, b) and start <= @start() and @end() <= end
      invariant @has_room(a, b, steps - done) and @end() - @start() == size - 2 * done
      invariant every at, entry in to {
        entry
          == if start <= at < @start() or @end() <= at < end {
            merged(a, b)[at]
          } else {
            (old to)[at]
          }
      }

      @step(a, b, edit to)
    }
  }

  proof between_cuts(a, b, @start(), @end())
  rest = if @a_first <= @a_last { a[@a_first..@a_last + 1] } else { b[@b_first..@b_last + 1] }
  prove every at in @start()..@end() { merged(a, b)[at] == rest[at - @start()] } by {
    between_cuts(a, b, @start(), at)
    between_cuts(a, b, at + 1, @end())
    one_step(a, b, at)
  }

  to[@a_first + @b_first..@a_last + @b_last + 2].copy_from(rest)
}

// Each step has to wait for the one before, so this keeps four going at once, from both ends of
// both halves.
fn merge_two(a: [Int], b: [Int], edit to: [Int]) {
  require to.size == a.size + b.size, not a.is_empty()
  proved require ascends(a) and ascends(b)
  claim to == merged(a, b)

  a_middle = a.size / 2
  b_middle = b.partition_point(entry => entry < a[a_middle])
  proof only_cut(a, b, a_middle, b_middle)
  var lower = Merge { a_first: 0, a_last: a_middle - 1, b_first: 0, b_last: b_middle - 1 }
  var upper = Merge { a_first: a_middle, a_last: a.size - 1, b_first: b_middle, b_last: b.size - 1 }
  loop {
    invariant lower.is_valid(a, b) and upper.is_valid(a, b) and lower.end() <= upper.start()
    invariant every at, entry in to { lower.has(at) or upper.has(at) or entry == merged(a, b)[at] }
    decreases lower.end() - lower.start()

    proof between_cuts(a, b, lower.start(), lower.end())
    proof between_cuts(a, b, upper.start(), upper.end())
    steps = min(lower.safe_steps(), upper.safe_steps())
    if steps == 0 { break }
    spec size = lower.end() - lower.start()
    for done in 0..steps {
      invariant lower.is_valid(a, b) and upper.is_valid(a, b) and lower.end() <= upper.start()
      invariant lower.has_room(a, b, steps - done) and upper.has_room(a, b, steps - done)
      invariant lower.end() - lower.start() == size - 2 * done
      invariant every at, entry in to {
        lower.has(at) or upper.has(at) or entry == merged(a, b)[at]
      }

      lower.step(a, b, edit to)
      upper.step(a, b, edit to)
    }
  }

  lower.finish(a, b, edit to)
  upper.finish(a, b, edit to)
}
