// What the timeline has to know about many words that were decoded together. Only the photons at
// the ends of a run can begin or end a loss, so the others are left out.
import ./timeline { Timeline }
import ./words { Period }

// When a photon came, counting rollovers from the first of the words.
pub data Reading { wraps: u32, clock: u32 }

// The first and last photons between two loss markers.
pub data Run { first: Reading, last: Reading }

pub type Outline {
  // There's a loss marker between each of these and the next. One that has no photons is none.
  pub readonly runs: List<Run?> = [],
  pub readonly total_wraps: u32 = 0,
}

pub fn Outline.new() -> Outline { Outline {} }

// `run_ends` has the number of photons before each loss marker, and then the number in all.
pub inline fn Outline.set(
  edit self,
  run_ends: [Size],
  total_wraps: u32,
  reading_of: fn(Size) -> Reading,
) {
  @total_wraps = total_wraps
  @runs.clear()
  var start: Size = 0
  for end in run_ends {
    if start < end {
      @runs.push(Run { first: reading_of(start), last: reading_of(end - 1) })
    } else {
      @runs.push(none)
    }

    start = end
  }
}

// Counts the ticks from the first photon to the last.
pub fn Outline.duration(self, period: Period) -> u64 {
  runs = @runs.filter_map(run => run)
  [first, ..] = runs else return 0
  runs[runs.size - 1].last.ticks(period) - first.first.ticks(period)
}

fn Reading.ticks(self, period: Period) -> u64 { u64(@wraps) * u64(period) + @clock }

// Whether the words could come next, given that they're in order among themselves.
pub fn Outline.can_follow(self, timeline: Timeline) -> Bool {
  for run in @runs {
    some(Run { first, .. }) = run else continue
    if first.wraps == 0 and not timeline.is_in_order(first.clock) { return false }
    break
  }

  timeline.can_roll_over(@total_wraps)
}

// Moves the timeline past the words.
pub fn Outline.advance(self, edit timeline: Timeline) {
  var wraps: u32 = 0
  for at, run in @runs {
    if at > 0 { timeline.mark_loss() }
    some(Run { first, last }) = run else continue
    for photon in [first, last] {
      timeline.roll_over(photon.wraps - wraps)
      timeline.stamp(photon.clock)
      wraps = photon.wraps
    }
  }

  timeline.roll_over(@total_wraps - wraps)
}
