// Keeps the intervals in which data was lost, and the time that's left outside them.

import ./timeline { max_delay, min_timestamp, timestamp_limit }

// The ticks from `start` up to, but not including, `end`.
pub data Interval { start: Int, end: Int }

pub fn Interval.has(self, time: Int) -> Bool {
  // What a caller leaves out of a rate is what the observation time leaves out.
  claim result == covers([self], time)

  @start <= time < @end
}

// Losses must be added in order. Those that overlap or touch are reported as one.
pub type LossLog {
  pub readonly origin: Int,  // Where observation begins.
  pub readonly latest_start: Int = Int.min_value(),
  pub readonly latest_end: Int,  // This is the origin until there's a loss.
  observed_before_latest: Int = 0,
  waiting: List<Interval> = [],
  pub readonly taken: ProofOnly<List<Interval>> = proof_only([]),
}
  claim min_timestamp <= @origin <= @latest_end <= timestamp_limit
  claim 0 <= @observed_before_latest <= @latest_end - @origin
  claim @observed_before_latest == clear_ticks(@taken + @waiting, @origin, @latest_end)
  claim every loss in @taken + @waiting { loss.end <= @latest_end }
  claim every tick in max(@origin, @latest_start)..@latest_end { covers(@taken + @waiting, tick) }
  claim is_in_order(@waiting)
  claim is_in_order(@taken + @waiting)
  claim if @waiting.last() is some(last) { last.start <= @latest_start }

pub fn LossLog.new(origin: Int) -> LossLog {
  require -max_delay <= origin <= max_delay
  claim result.origin == origin and result.reported().is_empty()
  claim result.taken.is_empty() and result.latest_end == origin

  LossLog { origin, latest_end: origin }
}

internal fn LossLog.add(edit self, loss: Interval) {
  require @latest_start <= loss.start < loss.end, @latest_end <= loss.end <= timestamp_limit
  proved require every earlier in @taken { earlier.end < loss.start }
  claim @origin == old @origin and @latest_start == loss.start and @latest_end == loss.end
  claim @taken == old @taken

  // The report gains exactly this loss's ticks.
  claim every tick: Int {
    covers(@reported(), tick)
      == (covers((old self).reported(), tick) or loss.start <= tick < loss.end)
  }

  if loss.start > @latest_end { @observed_before_latest += loss.start - @latest_end }
  if edit @waiting.last() is some(last) and loss.start <= last.end {
    last.end = loss.end
  } else {
    @waiting.push(loss)
  }

  // No loss covers the ticks between the one before and this one.
  proof all_clear(@taken + @waiting, @origin, @latest_end, max(@latest_end, loss.start))
  (@latest_start, @latest_end) = (loss.start, loss.end)
}

// Takes the losses that end before `limit`. If no later loss starts before it, they're complete.
pub fn LossLog.take_before(edit self, limit: Int) -> List<Interval> {
  claim @taken == old @taken + result and @reported() == (old self).reported()
  claim @origin == old @origin
    and @latest_start == old @latest_start
    and @latest_end == old @latest_end
  claim every loss in result { loss.end < limit }
  claim every loss in @waiting { loss.end >= limit }
  claim every loss in (old self).reported() { loss.end >= limit or @taken.has(loss) }
  claim is_in_order(result)

  held = @waiting.split_off(@waiting.partition_point(loss => loss.end < limit))
  ready = replace(edit @waiting, held)
  @taken = proof_only(@taken + ready)
  ready
}

// The losses that end after this tick.
internal fn LossLog.ending_after(self, tick: Int) -> [Interval] {
  proved require every loss in @taken { loss.end <= tick }
  claim is_in_order(result)
  claim every later: Int {
    if later >= tick { covers(result, later) == covers(@reported(), later) }
  }

  @waiting[@waiting.partition_point(loss => loss.end <= tick)..]
}

// Counts the ticks from the origin to `end` that aren't in any loss, whether or not it has been
// taken.
pub fn LossLog.observed_until(self, end: Int) -> Int {
  require @latest_start <= end <= timestamp_limit
  claim result == clear_ticks(@reported(), @origin, end)

  if end <= @latest_end { return @observed_before_latest }

  @observed_before_latest + (end - @latest_end)
}

// Every loss that has been taken, or is waiting to be.
pub spec fn LossLog.reported(self) -> [Interval] { @taken + @waiting }

pub spec fn covers(losses: [Interval], tick: Int) -> Bool {
  any loss in losses { loss.start <= tick < loss.end }
}

// None is empty, and each ends before the next starts.
pub spec fn is_in_order(losses: [Interval]) -> Bool {
  every i, loss in losses {
    loss.start < loss.end and every j in 0..i { losses[j].end < loss.start }
  }
}

// Counts, one at a time, the ticks in `start..end` that no loss covers.
pub spec fn clear_ticks(losses: [Interval], start: Int, end: Int) -> Int {
  decreases end - start

  if end <= start { return 0 }
  clear_ticks(losses, start, end - 1) + if covers(losses, end - 1) { 0 } else { 1 }
}

proof fn all_clear(losses: [Interval], start: Int, middle: Int, end: Int) {
  require start <= middle <= end, every tick in middle..end { not covers(losses, tick) }
  claim clear_ticks(losses, start, end) == clear_ticks(losses, start, middle) + (end - middle)
  decreases end - middle

  if end > middle { all_clear(losses, start, middle, end - 1) }
}
