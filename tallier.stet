// Keeps one tally's totals up to date with the observation window.
//
// All the photons and losses before the window's end are known, and final. So a herald is counted
// once the window has passed its last offset, and is never looked at again.

import ./decoder { Decoder }
import ./tally { Plan, Totals }

pub type Tallier {
  plan: Plan,
  heard: Int,                    // Where the window ended when it last caught up.
  next: Int,                     // The earliest tick that may be usable and hasn't been counted.
  herald_times: List<Int> = [],  // This has all of those from `next` on.
  ticks: Int = 0,
  heralds: Int = 0,
}

pub fn Tallier.new(take plan: Plan, window_start: Int) -> Tallier {
  Tallier { heard: window_start, next: window_start + plan.reach_back(), plan }
}

pub fn Tallier.totals(self) -> Totals { Totals { ticks: @ticks, heralds: @heralds } }

// How many timestamps the decoder holds for each of the tally's detectors.
internal fn Tallier.marks(self, decoder: Decoder) -> List<Size> {
  @plan.positions.map(position => decoder.peek(position).size)
}

// Takes in what has been decoded since the marks were made, and counts on to the window's new end.
internal fn Tallier.catch_up(edit self, decoder: Decoder, marks: [Size], end: Int) {
  @herald_times.extend(decoder.peek(@plan.positions[0])[marks[0]..])
  for loss in decoder.timeline.log.ending_after(@heard) {
    if loss.start >= end { break }

    @count_until(loss.start)
    @next = min(loss.end, end) + @plan.reach_back()
  }

  @count_until(end)
  @heard = end
  forget(@herald_times.partition_point(time => time < @next), edit @herald_times)
}

// Counts the ticks and heralds that are usable, given that there's no loss before `clear_end`.
fn Tallier.count_until(edit self, clear_end: Int) {
  limit = clear_end - @plan.reach_ahead()
  if limit <= @next { return }

  first = @herald_times.partition_point(time => time < @next)
  end = @herald_times.partition_point(time => time < limit)
  @heralds += end - first
  @ticks += limit - @next
  @next = limit
}

// Drops the first items, but only once they're half of the list, so that the copying stays linear.
fn forget<T>(count: Int, edit items: List<T>) {
  if count > 0 and count >= items.size - count { items = items.split_off(count) }
}
