// Keeps one tally's totals up to date with the observation window.
//
// All the photons and losses before the window's end are known, and final. So a herald is counted
// once the window has passed its last offset, and is never looked at again.

part proofs/tallier

import ./afterpulses { AfterpulseFilter }
import ./channels { are_times }
import ./decoder { Decoder }
import ./histogram { Histogram }
import ./losses { Interval, covers, is_in_order }
import ./matches { allowed_by, allows, append_all, lie_in }
import ./model { History, Progress, named_in }
import ./proofs/cuts { ascends }
import ./proofs/history { goes_on, heralds_before, hits, is_match, is_next, is_sound, ticks_before }
import ./tally { Plan, Tally, Totals, max_hold_off, max_offset }
import ./timeline { min_timestamp, timestamp_limit }

pub type Tallier {
  pub readonly plan: Plan,
  heard: Int,                       // How far through the window it has got.
  next: Int,                        // The earliest tick that may be usable and hasn't been counted.
  filters: List<AfterpulseFilter>,  // There's one for each of the plan's positions.

  // These are the latest of their kinds, and go back at least as far as they can still matter. They
  // leave out the photons that are ignored.
  herald_times: List<Int> = [],
  partner_times: List<List<Int>>,
  matches: List<Interval> = [],

  ticks: Int = 0,
  heralds: Int = 0,
  histogram: Histogram,
  pub readonly history: ProofOnly<History>,
}

// The decoder mustn't have had any words yet.
internal fn Tallier.new(take plan: Plan, decoder: Decoder) -> Tallier {
  spec seen = history_of(decoder, false)
  proved require decoder.is_valid() and plan.is_for(decoder.detectors())
  proved require decoder.words.is_empty()
  claim result.is_valid() and result.plan.tally == plan.tally and result.history == seen

  window_start = decoder.timeline.observation(is_complete: false).window.start
  proof history_is_sound(decoder, false)
  prove seen.end == seen.start and every number: Int { seen.photons(number).is_empty() }
  proof history.nothing_yet(seen, plan.tally)
  Tallier {
    heard: window_start,
    next: window_start + plan.reach_back(),
    filters: List.filled(plan.positions.size, AfterpulseFilter(plan.hold_off)),
    partner_times: List.filled(plan.positions.size - 1, List<Int>()),
    histogram: Histogram(plan.bins),
    plan,
    history: proof_only(seen),
  }
}

internal fn Tallier.totals(self) -> Totals {
  proved require @is_valid()
  claim @history.has_totals(@plan.tally, result)

  proof history.all_counted(@history, @plan.tally, @next)
  Totals { ticks: @ticks, heralds: @heralds, counts: @histogram.totals() }
}

// How many timestamps the decoder holds for each of its detectors. Any after these will be new.
internal fn Tallier.marks(self, decoder: Decoder) -> List<Size> {
  proved require decoder.is_valid() and decoder.has_no_keys() and @plan.is_for(decoder.detectors())
  claim @has_marks(result, decoder)

  var marks = List<Size>()
  for position in @plan.positions { marks.push(decoder.peek(position).size) }
  marks
}

// Takes in the photons after the marks, and counts on to the window's new end.
internal fn Tallier.catch_up(
  edit self,
  decoder: Decoder,
  marks: [Size],
  end: Int,
  later: ProofOnly<History>,
) {
  proved require end == later.end and @can_catch_up(decoder, marks, later)
  claim @has_caught_up(old self, later)

  @add_photons(decoder, marks, later)
  @count_until(end, decoder)
}

// Counts on to the window's last end, with no new photons.
internal fn Tallier.finish(edit self, decoder: Decoder, end: Int, later: ProofOnly<History>) {
  proved require end == later.end and @can_finish(decoder, later)
  claim @has_caught_up(old self, later)

  proof no_photon_is_missing(self, later)
  @history = later
  @count_until(end, decoder)
}

fn Tallier.count_until(edit self, end: Int, decoder: Decoder) {
  proved require end == @history.end and @has_photons() and has_losses(decoder, @heard, @history)
  claim @has_caught_up(old self, old @history)

  losses = decoder.timeline.log.ending_after(@heard)
  @match_until(end)
  for done, loss in losses {
    invariant every tick in @heard..end {
      @history.is_observed(tick) == not covers(losses[done..], tick)
    }

    @observe_until(min(loss.start, end))
    @skip_until(min(loss.end, end))
  }

  @observe_until(end)
  @forget_counted()
}

fn Tallier.add_photons(edit self, decoder: Decoder, marks: [Size], later: ProofOnly<History>) {
  proved require @can_catch_up(decoder, marks, later)
  claim @has_photons() and @plan == old @plan and @history == later and @heard == old @heard

  proof history.counted_stays(@history, later, @plan.tally, @next)
  proof history.heeded_go_on(@history, later, @plan.tally)
  proof matches_stay(@matches, @history, later, @plan.tally, @next + @plan.first_top())
  @filters[0].pass(decoder.peek(@plan.positions[0])[marks[0]..], edit @herald_times)
  for at, edit times in @partner_times {
    invariant @filters.size == @plan.positions.size and every i, filter in @filters {
      is_filter_for(filter, @plan.tally, i, if i <= at { later } else { @history })
    }

    @filters[at + 1].pass(decoder.peek(@plan.positions[at + 1])[marks[at + 1]..], edit times)
    prove keeps_latest(@heard, times, later.heeded(@plan.tally, @plan.tally.partners[at]))
  }

  @history = later
}

// Adds the matches from the window's old end to its new one.
fn Tallier.match_until(edit self, end: Int) {
  spec partners = old @plan.tally.partners
  proved require is_sound(@history) and @history.start <= @heard <= end and end == @history.end
  proved require @has_partners(@heard) and @has_matches(@heard)
  claim self == Tallier { ..old self, partner_times: @partner_times, matches: @matches }
  claim @has_partners(end) and @has_matches(end)

  var found: List<Interval> = if @heard < end { [Interval { start: @heard, end }] } else { [] }
  for at, edit times in @partner_times {
    invariant is_in_order(found) and every tick: Int {
      covers(found, tick)
        == (@heard <= tick < end and every partner in partners[..at] {
          allows(@history.heeded(@plan.tally, partner), @plan.width, tick)
        })
    }

    recent = times[latest_before(@heard, times)..]
    found = allowed_by(recent, @plan.width, found)
    forget(latest_before(end, times), edit times)
  }

  proof covered_lie_in(found, @heard, end)
  append_all(found, edit @matches, proof_only(@heard))
}

// No earlier photon than this one allows a tick from `limit` on that this one doesn't.
fn latest_before(limit: Int, times: [Int]) -> Int {
  proved require ascends(times)
  claim result == 0 or (0 < result < times.size and times[result] < limit)
  claim every at in 0..result { times[at] < limit }

  max(count_before(limit, times) - 1, 0)
}

// Moves on over observed time, and counts the ticks and heralds that it makes usable.
fn Tallier.observe_until(edit self, tick: Int) {
  spec tally = old @plan.tally
  spec all = old @history.heeded(tally, tally.herald)
  proved require @is_under_way(self, @history) and tick <= @history.end
  proved require every one in @heard..tick { @history.is_observed(one) }
  claim @is_under_way(old self, old @history) and @heard == max(old @heard, tick)

  @heard = max(@heard, tick)
  limit = @heard - @plan.reach_ahead()
  if limit <= @next { return }

  proof tail_has_times(@herald_times, all)
  (first, end) = (count_before(@next, @herald_times), count_before(limit, @herald_times))
  spec dropped = all.size - @herald_times.size
  proof history.all_usable(@history, tally, @next, limit, dropped + first, dropped + end)
  heralds = @herald_times[first..end]
  matches = @matches[@first_match()..]
  count_heralds(
    @plan,
    heralds,
    matches,
    edit @histogram,
    @history,
    proof_only(heralds_before(@history, tally, @next)),
    proof_only(@next),
  )
  @heralds += heralds.size
  @ticks += limit - @next
  @next = limit
}

// Moves on over lost time, and past every tick that reaches into it or its shadow.
fn Tallier.skip_until(edit self, tick: Int) {
  proved require @is_under_way(self, @history) and tick <= @history.end
  proved require every one in @heard..tick { not @history.is_observed(one) }
  claim @is_under_way(old self, old @history) and @heard == max(old @heard, tick)

  if tick <= @heard { return }

  next = tick + @plan.loss_shadow() + @plan.reach_back()

  // Each of these ticks has a lost one, or its shadow, within its reach.
  prove every time in @next..next { not @history.is_usable(@plan.tally, time) }
  proof history.none_usable(@history, @plan.tally, @next, next)
  @heard = tick
  @next = next
}

fn Tallier.forget_counted(edit self) {
  proved require @is_valid()
  claim @has_caught_up(old self, old @history)

  forget(count_before(@next, @herald_times), edit @herald_times)
  forget(@first_match(), edit @matches)
}

// `counted` is the heralds that the histogram already has, and none of these is before `from`.
fn count_heralds(
  plan: Plan,
  heralds: [Int],
  matches: [Interval],
  edit histogram: Histogram,
  seen: ProofOnly<History>,
  counted: ProofOnly<List<Int>>,
  from: ProofOnly<Int>,
) {
  proved require are_times(heralds) and counted.size + heralds.size <= Int.max_value()
  proved require every time in heralds { from <= time < seen.end - plan.last_offset }
  proved require lie_in(matches, min_timestamp, timestamp_limit)
    and are_matches(matches, seen, plan.tally, from + plan.first_top(), seen.end)
  proved require has_hits(histogram.counts, counted, seen, plan.tally)
  claim has_hits(histogram.counts, counted + heralds, seen, plan.tally)

  var at = 0
  for done, time in heralds {
    invariant has_hits(histogram.counts, counted + heralds[..done], seen, plan.tally)

    while at < matches.size and matches[at].end <= time + plan.first_top() { at += 1 }

    proof bins_end_with_matches(plan, matches[at..], seen, time)
    count_herald(plan, time, matches[at..], edit histogram)
  }
}

// Adds a herald to the bins that end with a match.
inline fn count_herald(plan: Plan, time: Int, matches: [Interval], edit histogram: Histogram) {
  proved require min_timestamp <= time < timestamp_limit
    and lie_in(matches, min_timestamp, timestamp_limit)
  proved require histogram.counts.size == plan.bins
    and every count in histogram.counts { count < Int.max_value() }
  claim histogram.counts.size == plan.bins and every bin, count in histogram.counts {
    count == (old histogram.counts)[bin] + Int(covers(matches, time + plan.top_of(bin)))
  }

  for done, interval in matches {
    invariant histogram.counts.size == plan.bins and every bin, count in histogram.counts {
      count == (old histogram.counts)[bin] + Int(covers(matches[..done], time + plan.top_of(bin)))
    }

    if interval.start > time + plan.last_offset { break }

    histogram.add(plan.bins_below(interval.start - time), plan.bins_below(interval.end - time))
  }
}

// The matches before this one are too early for any herald that's still to be counted.
fn Tallier.first_match(self) -> Int {
  proved require is_in_order(@matches)
    and min_timestamp <= @next < timestamp_limit + max_hold_off + max_offset
  claim 0 <= result <= @matches.size
  claim every at in 0..result { @matches[at].end <= @next + @plan.first_top() }

  @matches.partition_point(interval => interval.end <= @next + @plan.first_top())
}

fn count_before(limit: Int, times: [Int]) -> Int {
  proved require ascends(times)
  claim 0 <= result <= times.size and every at, time in times { (time < limit) == (at < result) }

  times.partition_point(time => time < limit)
}

// Drops the first items, but only once they're half of the list, so that the copying stays linear.
fn forget<T>(count: Int, edit items: List<T>) {
  proved require 0 <= count <= items.size
  claim identical(items, old items) or identical(items[..], (old items)[count..])

  if count > 0 and count >= items.size - count { items = items.split_off(count) }
}
