// Merges the detectors' timestamps into one list.
//
// An event is merged as a single number, its key. That has its time since some origin in the upper
// bits, and its detector's position in the lower ones, which settles ties.

pub data Event { time: Int, detector: Int }

const position_bits = 16

// The times in one merge must be less than this far from its origin.
pub const max_span = 1 << (63 - position_bits)

// `keys` holds ascending runs, and `ends` says where each of them stops.
pub type Merger { keys: List<Int> = [], ends: List<Size> = [], spare: List<Int> = [] }

pub fn Merger.new() -> Merger { Merger {} }

// Adds one detector's times, which must be ascending.
pub simd fn Merger.add_run(edit self, times: [Int], origin: Int, position: u16) {
  if times.is_empty() { return }

  // This covers the times in between, so nothing below wraps.
  if times[0] < origin or times[times.size - 1] - origin >= max_span {
    panic("the run doesn't fit")
  }

  start = @keys.size
  @keys.grow_by(times.size, 0)
  for at, edit key in @keys[start..] {
    key = ((times[at] -% origin) <<% position_bits) | Int(position)
  }

  @ends.push(@keys.size)
}

// Appends the events of the runs in order, and forgets them. `numbers` has each position's
// detector.
pub fn Merger.drain(edit self, origin: Int, numbers: [u32], edit events: List<Event>) {
  while @ends.size > 1 {
    decreases @ends.size

    @merge_pairs()
  }

  events.reserve(@keys.size)
  for key in @keys {
    events.push(Event { time: origin + (key >> position_bits), detector: numbers[u16.wrap(key)] })
  }

  @keys.clear()
  @ends.clear()
}

fn Merger.merge_pairs(edit self) {
  claim @ends.size == (old @ends.size + 1) / 2

  @spare.grow_to(@keys.size, 0)
  @spare.truncate(@keys.size)
  var start: Size = 0
  pairs = (@ends.size + 1) / 2
  for pair in 0..pairs {
    middle = @ends[2 * pair]
    end = @ends.get(2 * pair + 1) else middle  // The last run may have no partner.
    merge_two(@keys[start..middle], @keys[middle..end], edit @spare[start..end])
    @ends[pair] = end
    start = end
  }

  @ends.truncate(pairs)
  swap(edit @keys, edit @spare)
}

// What's left to merge of two runs, as the positions of each one's first and last keys.
data Merge { a_first: Int, a_last: Int, b_first: Int, b_last: Int }

// Neither end can run off a run in this many steps.
inline fn Merge.safe_steps(self) -> Int { min(@a_last - @a_first, @b_last - @b_first) + 1 }

// Moves the least key and the greatest. Which run has them is a coin toss, so the choice is made by
// arithmetic and not by a branch.
inline fn Merge.step(edit self, a: [Int], b: [Int], edit to: [Int]) {
  to[@a_first + @b_first] = min(a[@a_first], b[@b_first])
  b_leads = Int(b[@b_first] < a[@a_first])
  @a_first += 1 - b_leads
  @b_first += b_leads

  to[@a_last + @b_last + 1] = max(a[@a_last], b[@b_last])
  a_trails = Int(b[@b_last] < a[@a_last])
  @a_last -= a_trails
  @b_last -= 1 - a_trails
}

fn Merge.finish(edit self, a: [Int], b: [Int], edit to: [Int]) {
  while @safe_steps() > 0 {
    for _ in 0..@safe_steps() { @step(a, b, edit to) }
  }

  rest = if @a_first <= @a_last { a[@a_first..@a_last + 1] } else { b[@b_first..@b_last + 1] }
  to[@a_first + @b_first..@a_last + @b_last + 2].copy_from(rest)
}

// Each step has to wait for the one before, so this keeps four going at once, from both ends of
// both halves.
fn merge_two(a: [Int], b: [Int], edit to: [Int]) {
  require to.size == a.size + b.size, not a.is_empty()

  a_middle = a.size / 2
  b_middle = b.partition_point(key => key < a[a_middle])
  var lower = Merge { a_first: 0, a_last: a_middle - 1, b_first: 0, b_last: b_middle - 1 }
  var upper = Merge { a_first: a_middle, a_last: a.size - 1, b_first: b_middle, b_last: b.size - 1 }
  loop {
    steps = min(lower.safe_steps(), upper.safe_steps())
    if steps == 0 { break }
    for _ in 0..steps {
      lower.step(a, b, edit to)
      upper.step(a, b, edit to)
    }
  }

  lower.finish(a, b, edit to)
  upper.finish(a, b, edit to)
}
