// Merges the detectors' timestamps into one list.

pub data Event { time: Int, detector: Int }

// Sorts events that come as ascending runs, where `ends` says where each run stops. Events with the
// same time keep their order.
pub fn merge_runs(edit events: List<Event>, take ends: List<Size>, edit scratch: List<Event>) {
  if ends.size <= 1 { return }

  scratch.grow_to(events.size, Event { time: 0, detector: 0 })
  scratch.truncate(events.size)
  while ends.size > 1 {
    decreases ends.size

    var start: Size = 0
    pairs = (ends.size + 1) / 2
    for pair in 0..pairs {
      middle = ends[2 * pair]
      end = ends.get(2 * pair + 1) else middle  // The last run may have no partner.
      merge_two(events[start..end], middle - start, edit scratch[start..end])
      ends[pair] = end
      start = end
    }

    ends.truncate(pairs)
    swap(edit events, edit scratch)
  }
}

// Merges `from[..middle]` with `from[middle..]`.
//
// Which run comes next is a coin toss, so the choice is made by arithmetic and not by a branch.
// Each step then has to wait for the one before, so the merge works from both ends at once.
fn merge_two(from: [Event], middle: Size, edit to: [Event]) {
  require middle <= from.size, to.size == from.size

  var left = 0, left_end = Int(middle), right = Int(middle), right_end = from.size
  var front = 0, back = from.size
  while left < left_end and right < right_end {
    // Neither end can run off a run in this many steps.
    for _ in 0..min(left_end - left, right_end - right) {
      right_is_first = from[right].time < from[left].time
      to[front] = from[if right_is_first { right } else { left }]
      left += Int(not right_is_first)
      right += Int(right_is_first)
      front += 1

      left_is_last = from[right_end - 1].time < from[left_end - 1].time
      back -= 1
      to[back] = from[if left_is_last { left_end - 1 } else { right_end - 1 }]
      left_end -= Int(left_is_last)
      right_end -= Int(not left_is_last)
    }
  }

  to[front..back].copy_from(
    if left < left_end { from[left..left_end] } else { from[right..right_end] }
  )
}
