// Follows the counter's clock through its rollovers and its losses.
import ./losses { Interval, LossLog, clear_ticks, covers }
import ./model { Gap, Progress, is_lost }
import ./words { Period }

// These two limits keep every timestamp, and the distance between any two, inside an Int.
pub const max_ticks = 1 << 62
pub const max_delay = 1 << 60

pub type Delay = Int where -max_delay <= it <= max_delay

// A time on the counter's own clock, before any delay is taken off.
pub type Ticks = Int where 0 <= it < max_ticks

// A timestamp is Ticks less a Delay, so it's in this range.
pub const min_timestamp = -max_delay
pub const timestamp_limit = max_ticks + max_delay

pub type Timestamp = Int where min_timestamp <= it < timestamp_limit

// `window` is the span of timestamps that every detector has been heard for, and `ticks` is how
// much of it lies outside all loss intervals.
pub data Observation { window: Interval, ticks: Int }

pub type Timeline {
  pub readonly period: Period,
  pub readonly shortest_delay: Delay,
  pub readonly longest_delay: Delay,
  pub readonly period_start: Ticks = 0,
  pub readonly last_photon: Ticks = 0,
  pub readonly is_losing: Bool = false,  // Whether a loss marker has come since the last photon.
  pub readonly has_ended: Bool = false,
  pub readonly log: LossLog,
  gaps: ProofOnly<List<Gap>> = proof_only([]),
}
  claim @period_start + @period <= max_ticks and @last_photon < @period_start + @period
  claim @shortest_delay <= @longest_delay and @log.origin == -@shortest_delay
  claim @log.latest_start <= @last_photon - @longest_delay
  claim @log.latest_end
    <= (if @has_ended { @period_start + @period } else { @last_photon + 1 }) - @shortest_delay
  claim not (@has_ended and @is_losing)

  // The report covers the timestamps that the gaps could have had, and no others.
  claim every tick: Int {
    covers(@log.reported(), tick) == is_lost(@gaps, tick, @shortest_delay, @longest_delay)
  }

  // A loss that has been taken ends before any later one can start.
  claim every loss in @log.taken { @has_ended or loss.end < @last_photon - @longest_delay }

  // The horizon never moves back, and a loss that has been reported stays so.
  claim every pub method {
    @horizon() >= (old self).horizon() and every tick: Int {
      if covers((old @log).reported(), tick) { covers(@log.reported(), tick) }
    }
  }

  // Only a photon or the end of the stream closes a loss.
  claim every pub method except [stamp, end] {
    @last_photon == old @last_photon and (@is_losing or not old @is_losing)
  }

  claim every pub method {
    @shortest_delay == old @shortest_delay and @longest_delay == old @longest_delay
  }

  claim every pub method { @period == old @period }
  claim every pub method except [end] { @has_ended == old @has_ended }
  claim every pub method except [take_losses] { @log.taken == old @log.taken }

pub fn Timeline.new(period: Period, shortest_delay: Delay, longest_delay: Delay) -> Timeline {
  require shortest_delay <= longest_delay
  claim result.period == period and result.now() == 0
  claim result.shortest_delay == shortest_delay and result.longest_delay == longest_delay
  claim result.progress() == Progress {} and not result.has_ended and result.log.taken.is_empty()

  Timeline { period, shortest_delay, longest_delay, log: LossLog(-shortest_delay) }
}

// The time that the counter is known to have reached.
pub inline fn Timeline.now(self) -> Ticks {
  claim result >= @period_start and result >= @last_photon
  claim result == @period_start or result == @last_photon

  max(@period_start, @last_photon)
}

// No photon that's still to come can have a timestamp before this.
pub fn Timeline.horizon(self) -> Int {
  claim if not @has_ended { result == @now() - @longest_delay }

  if @has_ended { Int.max_value() } else { @now() - @longest_delay }
}

// Whether the whole period after that many more rollovers is within the limit on times.
pub inline fn Timeline.can_roll_over(self, count: u32) -> Bool {
  claim result == (@period_start + (count + 1) * @period <= max_ticks)

  (i128(count) + 1) * @period <= max_ticks - @period_start
}

pub inline fn Timeline.roll_over(edit self, count: u32) {
  require @can_roll_over(count)
  claim @period_start == old @period_start + count * @period
  claim @period == old @period and @last_photon == old @last_photon
  claim @progress() == Progress { ..(old self).progress(), period_start: @period_start }

  @period_start += Int(count) * @period
}

// Whether a photon with this reading could come next.
pub inline fn Timeline.is_in_order(self, clock: u32) -> Bool {
  @period_start + clock >= @last_photon
}

// Moves on to a photon, and returns its time.
pub inline fn Timeline.stamp(edit self, clock: u32) -> ignorable Ticks {
  require clock < @period, @is_in_order(clock)
  claim result == @period_start + clock and result >= (old self).now()
  claim @last_photon == result and @period == old @period and @period_start == old @period_start
  claim @progress() == (old self).progress().after_photon(result)

  // Whichever detector it came from, it isn't earlier than any event that has been released.
  claim every delay in @shortest_delay..@longest_delay + 1 {
    @has_ended or result - delay >= (old self).horizon()
  }

  // After a loss marker, whatever any detector saw between the two photons is reported as lost.
  claim if old @is_losing { @has_lost(old @last_photon, result) }

  time = @period_start + clock
  if @is_losing {
    @log.add(@loss_until(time))
    @gaps = proof_only(@gaps + [Gap { first: @last_photon, last: time }])
    @is_losing = false
  }

  @last_photon = time
  time
}

pub fn Timeline.mark_loss(edit self) {
  require not @has_ended
  claim @is_losing
  claim @progress() == Progress { ..(old self).progress(), is_losing: true }

  @is_losing = true
}

// A loss that no photon follows may have gone on until the rollover that never came.
pub fn Timeline.end(edit self) {
  claim @has_ended
  claim @progress() == (old self).progress().at_end(@period)
  claim if old @is_losing { @has_lost(@last_photon, @period_start + @period - 1) }

  if @is_losing {
    last_tick = @period_start + @period - 1
    @log.add(@loss_until(last_tick))
    @gaps = proof_only(@gaps + [Gap { first: @last_photon, last: last_tick }])
    @is_losing = false
  }

  @has_ended = true
}

// Both ends are included, since a lost photon may have shared a tick with one that was kept.
fn Timeline.loss_until(self, last_tick: Ticks) -> Interval {
  Interval { start: @last_photon - @longest_delay, end: last_tick + 1 - @shortest_delay }
}

// Unless the stream is complete, a loss marker could disown all the time since the last photon.
fn Timeline.window_end(self, is_complete: Bool) -> Int {
  (if is_complete { @now() } else { @last_photon }) - @longest_delay
}

// Takes the losses that no later one can join.
pub fn Timeline.take_losses(edit self) -> List<Interval> {
  claim @has_taken(old self, result)

  @log.take_before(if @has_ended { Int.max_value() } else { @window_end(is_complete: false) })
}

// `is_complete` says that the counter wrote no more words. Damage ends a stream without that.
pub fn Timeline.observation(self, is_complete: Bool) -> Observation {
  claim result.ticks == clear_ticks(@log.reported(), result.window.start, result.window.end)
  claim result.window.start == -@shortest_delay
  claim result.window.end
    == max((if is_complete { @now() } else { @last_photon }) - @longest_delay, -@shortest_delay)

  window = Interval { start: @log.origin, end: max(@window_end(is_complete), @log.origin) }
  Observation { window, ticks: @log.observed_until(window.end) }
}

// Whether the report covers every timestamp that any detector could have had, from the counter's
// tick `first` to its tick `last`.
pub spec fn Timeline.has_lost(self, first: Int, last: Int) -> Bool {
  every timestamp in first - @longest_delay..last - @shortest_delay + 1 {
    covers(@log.reported(), timestamp)
  }
}

pub spec fn Timeline.progress(self) -> Progress {
  Progress {
    period_start: @period_start,
    last_photon: @last_photon,
    is_losing: @is_losing,
    gaps: @gaps,
  }
}

// Whether it's the same as an earlier timeline, apart from its progress.
pub spec fn Timeline.continues(self, earlier: Timeline) -> Bool {
  @period == earlier.period
    and @shortest_delay == earlier.shortest_delay
    and @longest_delay == earlier.longest_delay
    and @has_ended == earlier.has_ended
    and @log.taken == earlier.log.taken
}

// Whether it has handed out these losses since an earlier state, and holds back only those that
// could still grow.
pub spec fn Timeline.has_taken(self, earlier: Timeline, losses: [Interval]) -> Bool {
  @log.taken == earlier.log.taken + losses
    and @log.reported() == earlier.log.reported()
    and @progress() == earlier.progress()
    and every loss in @log.reported() {
      if @has_ended or loss.end < @last_photon - @longest_delay { @log.taken.has(loss) }
    }
}
