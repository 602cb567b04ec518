// Follows the counter's clock through its rollovers.
import ./words { Period }

// These two limits keep every timestamp, and the distance between any two, inside an Int.
pub const max_ticks = 1 << 62
pub type Delay = Int where -(1 << 60) <= it <= 1 << 60

// A time on the counter's own clock, before any delay is taken off.
pub type Ticks = Int where 0 <= it < max_ticks

pub type Timeline {
  pub readonly period: Period,
  pub readonly period_start: Ticks = 0,
  pub readonly last_photon: Ticks = 0,
}
  claim @period_start + @period <= max_ticks and @last_photon < @period_start + @period

pub fn Timeline.new(period: Period) -> Timeline {
  claim result.period == period and result.now() == 0

  Timeline { period }
}

// The time that the counter is known to have reached.
pub inline fn Timeline.now(self) -> Ticks { max(@period_start, @last_photon) }

// Whether the whole period after that many more rollovers is within the limit on times.
pub inline fn Timeline.can_roll_over(self, count: u32) -> Bool {
  claim result == (@period_start + (count + 1) * @period <= max_ticks)

  (i128(count) + 1) * @period <= max_ticks - @period_start
}

pub inline fn Timeline.roll_over(edit self, count: u32) {
  require @can_roll_over(count)
  claim @period_start == old @period_start + count * @period
  claim @period == old @period and @last_photon == old @last_photon

  @period_start += Int(count) * @period
}

// Whether a photon with this reading could come next.
pub inline fn Timeline.is_in_order(self, clock: u32) -> Bool {
  @period_start + clock >= @last_photon
}

// Moves on to a photon, and returns its time.
pub inline fn Timeline.stamp(edit self, clock: u32) -> ignorable Ticks {
  require clock < @period, @is_in_order(clock)
  claim result == @period_start + clock and result >= (old self).now()
  claim @last_photon == result and @period == old @period and @period_start == old @period_start

  @last_photon = @period_start + clock
  @last_photon
}
