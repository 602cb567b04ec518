// Keeps one tally's totals up to date with the observation window.
//
// All the photons and losses before the window's end are known, and final. So a herald is counted
// once the window has passed its last offset, and is never looked at again.

import ./decoder { Decoder }
import ./histogram { Histogram }
import ./losses { Interval }
import ./matches { allowed_by, append }
import ./tally { Plan, Totals }

// A chunk that's smaller than this isn't worth sharing between threads.
const min_shared_bytes = 16 * 1024

pub type Tallier {
  plan: Plan,
  heard: Int,  // How far through the window it has got.
  next: Int,   // The earliest tick that may be usable and hasn't been counted.

  // These are the latest of their kinds, and go back at least as far as they can still matter.
  herald_times: List<Int> = [],
  partner_times: List<List<Int>>,
  matches: List<Interval> = [],

  ticks: Int = 0,
  heralds: Int = 0,
  histogram: Histogram,
}

pub fn Tallier.new(take plan: Plan, window_start: Int) -> Tallier {
  Tallier {
    heard: window_start,
    next: window_start + plan.reach_back(),
    partner_times: List.filled(plan.positions.size - 1, List<Int>()),
    histogram: Histogram(plan.bins),
    plan,
  }
}

pub fn Tallier.totals(self) -> Totals {
  Totals { ticks: @ticks, heralds: @heralds, counts: @histogram.totals() }
}

// Notes how many timestamps the decoder holds for each tally's detectors, so that the talliers can
// tell later which ones are new.
internal fn marks_of(talliers: [Tallier], decoder: Decoder) -> List<List<Size>> {
  talliers.map(one => one.plan.positions.map(position => decoder.peek(position).size))
}

// Takes in the `bytes` that have been decoded since the marks were made, and counts on to the
// window's new end.
internal fn catch_up(
  edit talliers: [Tallier],
  decoder: Decoder,
  marks: [List<Size>],
  is_complete: Bool,
  bytes: Size,
) {
  if talliers.is_empty() { return }

  end = decoder.timeline.observation(is_complete).window.end
  talliers.parallel_chunks(
    if bytes < min_shared_bytes { talliers.size } else { 1 },
    (first, edit share) => {
      for at, edit one in share { one.catch_up(decoder, marks[first + at], end) }
    },
  )
}

fn Tallier.catch_up(edit self, decoder: Decoder, marks: [Size], end: Int) {
  @add_photons(decoder, marks)
  @match_until(end)
  for loss in decoder.timeline.log.ending_after(@heard) {
    @observe_until(min(loss.start, end))
    @skip_until(min(loss.end, end))
  }

  @observe_until(end)
  @forget_counted()
}

fn Tallier.add_photons(edit self, decoder: Decoder, marks: [Size]) {
  @herald_times.extend(decoder.peek(@plan.positions[0])[marks[0]..])
  for at, edit times in @partner_times {
    times.extend(decoder.peek(@plan.positions[at + 1])[marks[at + 1]..])
  }
}

// Adds the matches from the window's old end to its new one.
fn Tallier.match_until(edit self, end: Int) {
  var found: List<Interval> = if @heard < end { [Interval { start: @heard, end }] } else { [] }
  for edit times in @partner_times {
    found = allowed_by(times[latest_before(@heard, times)..], @plan.width, found)
    forget(latest_before(end, times), edit times)
  }

  for interval in found { append(interval, edit @matches) }
}

// No earlier photon than this one allows a tick from `limit` on that this one doesn't.
fn latest_before(limit: Int, times: [Int]) -> Int { max(count_before(limit, times) - 1, 0) }

// Moves on over observed time, and counts the ticks and heralds that it makes usable.
fn Tallier.observe_until(edit self, tick: Int) {
  @heard = max(@heard, tick)
  limit = @heard - @plan.reach_ahead()
  if limit <= @next { return }

  heralds = @herald_times[count_before(@next, @herald_times)..count_before(limit, @herald_times)]
  count_heralds(@plan, heralds, @matches[@first_match()..], edit @histogram)
  @heralds += heralds.size
  @ticks += limit - @next
  @next = limit
}

// Moves on over lost time, and past every tick that reaches into it.
fn Tallier.skip_until(edit self, tick: Int) {
  if tick <= @heard { return }

  @heard = tick
  @next = tick + @plan.reach_back()
}

fn Tallier.forget_counted(edit self) {
  forget(count_before(@next, @herald_times), edit @herald_times)
  forget(@first_match(), edit @matches)
}

fn count_heralds(plan: Plan, heralds: [Int], matches: [Interval], edit histogram: Histogram) {
  var at = 0
  for time in heralds {
    while at < matches.size and matches[at].end <= time + plan.first_top() { at += 1 }
    count_herald(plan, time, matches[at..], edit histogram)
  }
}

// Adds a herald to the bins that end with a match.
inline fn count_herald(plan: Plan, time: Int, matches: [Interval], edit histogram: Histogram) {
  for interval in matches {
    if interval.start > time + plan.last_offset { break }

    histogram.add(plan.bins_below(interval.start - time), plan.bins_below(interval.end - time))
  }
}

// The matches before this one are too early for any herald that's still to be counted.
fn Tallier.first_match(self) -> Int {
  @matches.partition_point(interval => interval.end <= @next + @plan.first_top())
}

fn count_before(limit: Int, times: [Int]) -> Int { times.partition_point(time => time < limit) }

// Drops the first items, but only once they're half of the list, so that the copying stays linear.
fn forget<T>(count: Int, edit items: List<T>) {
  if count > 0 and count >= items.size - count { items = items.split_off(count) }
}
