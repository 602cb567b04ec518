// What a Tallier holds, in terms of the history that it has been told of.

part of tallier

// Whether it has counted the whole of its history.
pub spec fn Tallier.is_valid(self) -> Bool {
  opaque

  claim if result { @plan.is_for(@history.detectors) }

  @has_photons() and @heard == @history.end
}

// Whether it has all of the history's photons, and has matched and counted as far as `heard`.
spec fn Tallier.has_photons(self) -> Bool {
  @has_counted() and @has_partners(@heard) and @has_matches(@heard)
}

spec fn Tallier.can_go_on(self, decoder: Decoder, later: History) -> Bool {
  @is_valid()
    and is_sound(later)
    and goes_on(@history, later)
    and has_losses(decoder, @heard, later)
}

pub spec fn Tallier.can_catch_up(self, decoder: Decoder, marks: [Size], later: History) -> Bool {
  @can_go_on(decoder, later)
    and decoder.is_valid()
    and decoder.has_no_keys()
    and @can_add(decoder, marks, later)
}

pub spec fn Tallier.can_finish(self, decoder: Decoder, later: History) -> Bool {
  @can_go_on(decoder, later) and later.timestamps == @history.timestamps
}

// Whether it has all of the history's photons and matches, and has counted as far as `heard`.
spec fn Tallier.is_under_way(self, earlier: Tallier, seen: History) -> Bool {
  @plan == earlier.plan
    and @history == seen
    and @has_counted()
    and @has_partners(seen.end)
    and @has_matches(seen.end)
}

pub spec fn Tallier.has_caught_up(self, earlier: Tallier, seen: History) -> Bool {
  @is_valid() and @plan == earlier.plan and @history == seen
}

// Whether it has counted all that comes before `next`, and has the heralds from there on.
spec fn Tallier.has_counted(self) -> Bool {
  tally = @plan.tally
  counted = heralds_before(@history, tally, @next)
  is_sound(@history)
    and @plan.is_for(@history.detectors)
    and is_next(@history, tally, @heard, @next)
    and @ticks == ticks_before(@history, tally, @next)
    and @heralds == counted.size
    and has_hits(@histogram.counts, counted, @history, tally)
    and keeps_from(@next, @herald_times, @history.heeded(tally, tally.herald))
    and @filters.size == @plan.positions.size
    and every at, filter in @filters { is_filter_for(filter, tally, at, @history) }
}

// Whether it has seen every photon of the detector that the tally names at this position.
spec fn is_filter_for(filter: AfterpulseFilter, tally: Tally, at: Int, history: History) -> Bool {
  filter.hold_off == tally.hold_off
    and named_in(tally).get(at) is some(number)
    and filter.seen == history.photons(number)
}

spec fn has_hits(counts: [Int], heralds: [Int], history: History, tally: Tally) -> Bool {
  counts.size == tally.bins
    and every bin, count in counts { count == hits(heralds, history, tally, bin) }
}

spec fn Tallier.has_partners(self, limit: Int) -> Bool {
  @partner_times.size == @plan.tally.partners.size and every at, times in @partner_times {
    keeps_latest(limit, times, @history.heeded(@plan.tally, @plan.tally.partners[at]))
  }
}

spec fn Tallier.has_matches(self, end: Int) -> Bool {
  lie_in(@matches, @history.start, end)
    and are_matches(@matches, @history, @plan.tally, @next + @plan.first_top(), end)
}

spec fn are_matches(
  matches: [Interval],
  history: History,
  tally: Tally,
  start: Int,
  end: Int,
) -> Bool {
  every tick in start..end { covers(matches, tick) == is_match(history, tally, tick) }
}

spec fn is_tail(kept: [Int], all: [Int]) -> Bool {
  kept.size <= all.size and kept == all[all.size - kept.size..]
}

// Whether it has every time from `limit` on.
spec fn keeps_from(limit: Int, kept: [Int], all: [Int]) -> Bool {
  is_tail(kept, all) and every at in 0..all.size - kept.size { all[at] < limit }
}

// Whether it has the latest time before `limit`, and all the later ones.
spec fn keeps_latest(limit: Int, kept: [Int], all: [Int]) -> Bool {
  is_tail(kept, all) and (kept.size == all.size or (kept.size > 0 and kept[0] < limit))
}

pub spec fn Tallier.has_marks(self, marks: [Size], decoder: Decoder) -> Bool {
  marks.size == @plan.positions.size
    and every at, position in @plan.positions { marks[at] == decoder.held(position).size }
}

// Whether the decoder's timestamps after the marks are the ones that a later history adds.
spec fn Tallier.can_add(self, decoder: Decoder, marks: [Size], later: History) -> Bool {
  marks.size == @plan.positions.size and every at, position in @plan.positions {
    position < decoder.detectors().size
      and marks[at] <= decoder.held(position).size
      and later.photons(named_in(@plan.tally)[at])
        == @history.photons(named_in(@plan.tally)[at]) + decoder.held(position)[marks[at]..]
  }
}

proof fn tail_has_times(kept: [Int], all: [Int]) {
  require is_tail(kept, all), are_times(all)
  claim are_times(kept)
}

proof fn covered_lie_in(intervals: [Interval], start: Int, end: Int) {
  require is_in_order(intervals)
  require every tick: Int {
    if covers(intervals, tick) { start <= tick < end }
  }

  claim lie_in(intervals, start, end)

  prove every one in intervals {
    covers(intervals, one.start) and covers(intervals, one.end - 1)
  }
}

proof fn matches_stay(
  matches: [Interval],
  earlier: History,
  later: History,
  tally: Tally,
  start: Int,
) {
  require goes_on(earlier, later), earlier.start <= start
  require are_matches(matches, earlier, tally, start, earlier.end)
  claim are_matches(matches, later, tally, start, earlier.end)

  history.heeded_go_on(earlier, later, tally)
}

proof fn no_photon_is_missing(one: Tallier, later: History) {
  spec (earlier, tally) = (one.history, one.plan.tally)

  require one.is_valid(), is_sound(later), goes_on(earlier, later)
  require later.timestamps == earlier.timestamps

  claim Tallier { ..one, history: proof_only(later) }.has_photons()

  history.counted_stays(earlier, later, tally, one.next)
  matches_stay(one.matches, earlier, later, tally, one.next + one.plan.first_top())
}

// A herald counts in just the bins that end with a match.
proof fn bins_end_with_matches(plan: Plan, matches: [Interval], seen: History, time: Int) {
  require are_matches(matches, seen, plan.tally, time + plan.first_top(), seen.end)
  require time + plan.last_offset < seen.end
  claim every bin in 0..plan.bins {
    seen.coincides(plan.tally, bin, time) == covers(matches, time + plan.top_of(bin))
  }
}

// What a Tallier that has caught up with the decoder has been told.
pub spec fn history_of(decoder: Decoder, is_complete: Bool) -> History {
  opaque

  claim result.detectors == decoder.detectors()

  timeline = decoder.timeline
  heard = if is_complete { timeline.now() } else { timeline.last_photon }
  History {
    detectors: decoder.detectors(),
    timestamps: range_list(0, decoder.detectors().size).map(at => decoder.timestamps(at)),
    gaps: timeline.progress().gaps,
    start: -timeline.shortest_delay,
    end: max(heard - timeline.longest_delay, -timeline.shortest_delay),
  }
}

// Whether the decoder has only decoded words since an earlier state, and then perhaps ended.
pub spec fn follows(decoder: Decoder, earlier: Decoder) -> Bool {
  earlier.is_valid()
    and decoder.is_valid()
    and decoder.is_like(earlier)
    and not earlier.timeline.has_ended
    and earlier.words.is_prefix_of(decoder.words)
    and decoder.timeline.log.taken == earlier.timeline.log.taken
    and every at in 0..decoder.detectors().size { decoder.taken(at) == earlier.taken(at) }
}

// Whether the decoder still has every loss from `heard` on, and those are the history's.
spec fn has_losses(decoder: Decoder, heard: Int, seen: History) -> Bool {
  (every loss in decoder.timeline.log.taken { loss.end <= heard })
    and every tick in seen.start..seen.end {
      seen.is_observed(tick) == not covers(decoder.timeline.log.reported(), tick)
    }
}

pub proof fn history_is_sound(decoder: Decoder, is_complete: Bool) {
  require decoder.is_valid()
  claim is_sound(history_of(decoder, is_complete))

  prove every at in 0..decoder.detectors().size {
    are_times(decoder.timestamps(at)) and decoder.timestamps(at).size <= decoder.words.size
  } by {
    detector = decoder.detectors()[at]
    model.good_times_ascend(
      Progress {},
      decoder.words,
      decoder.format.period,
      decoder.detectors(),
      detector,
    )
    model.counts_timestamps(decoder.words, decoder.format.period, detector)
  }
}

proof fn times_go_on(earlier: Decoder, decoder: Decoder, at: Int) {
  spec known = earlier.timestamps(at)

  require follows(decoder, earlier), 0 <= at < decoder.detectors().size

  claim history.adds_later(known, decoder.timestamps(at), history_of(earlier, false))
  claim earlier.held(at).size <= decoder.held(at).size
    and decoder.timestamps(at) == known + decoder.held(at)[earlier.held(at).size..]

  more = decoder.words[earlier.words.size..]
  (period, detectors) = (decoder.format.period, decoder.detectors())
  prove decoder.words == earlier.words + more
  model.stream_join(Progress {}, earlier.words, more, period, detectors)
  model.good_times_ascend(earlier.progress(), more, period, detectors, detectors[at])
  prove decoder.timestamps(at) == known + earlier.progress().timestamps(more, period, detectors[at])
}

proof fn losses_go_on(earlier: Decoder, decoder: Decoder, is_complete: Bool) {
  spec (before, after) = (history_of(earlier, false), history_of(decoder, is_complete))

  require follows(decoder, earlier)

  claim after.end >= before.end and after.start == before.start
  claim every tick in before.start..before.end {
    after.is_observed(tick) == before.is_observed(tick)
  }

  claim has_losses(decoder, before.end, after)

  more = decoder.words[earlier.words.size..]
  (period, detectors) = (decoder.format.period, decoder.detectors())
  prove decoder.words == earlier.words + more
  model.stream_join(Progress {}, earlier.words, more, period, detectors)
  model.gaps_come_later(earlier.progress(), more, period, detectors)
  prove before.gaps.is_prefix_of(after.gaps) and every at in before.gaps.size..after.gaps.size {
    after.gaps[at].first >= earlier.timeline.last_photon
  }
}

pub proof fn history_goes_on(earlier: Decoder, decoder: Decoder, is_complete: Bool) {
  spec (before, after) = (history_of(earlier, false), history_of(decoder, is_complete))

  require follows(decoder, earlier)

  claim goes_on(before, after)

  losses_go_on(earlier, decoder, is_complete)
  prove every at, times in after.timestamps {
    history.adds_later(before.timestamps[at], times, before)
  } by {
    times_go_on(earlier, decoder, at)
  }
}

proof fn goes_on_with(one: Tallier, earlier: Decoder, decoder: Decoder, is_complete: Bool) {
  require follows(decoder, earlier), one.is_valid(), one.history == history_of(earlier, false)
  claim one.can_go_on(decoder, history_of(decoder, is_complete))

  history_is_sound(decoder, is_complete)
  history_goes_on(earlier, decoder, is_complete)
  losses_go_on(earlier, decoder, is_complete)
}

pub proof fn marks_are_enough(one: Tallier, marks: [Size], earlier: Decoder, decoder: Decoder) {
  spec after = history_of(decoder, false)

  require follows(decoder, earlier), one.is_valid(), one.history == history_of(earlier, false)
  require decoder.has_no_keys(), one.has_marks(marks, earlier)

  claim one.can_catch_up(decoder, marks, after)

  goes_on_with(one, earlier, decoder, false)
  prove every at, position in one.plan.positions {
    marks[at] <= decoder.held(position).size
      and after.photons(named_in(one.plan.tally)[at])
        == one.history.photons(named_in(one.plan.tally)[at]) + decoder.held(position)[marks[at]..]
  } by {
    times_go_on(earlier, decoder, position)
  }
}

pub proof fn ending_adds_no_photon(
  one: Tallier,
  earlier: Decoder,
  decoder: Decoder,
  is_complete: Bool,
) {
  require follows(decoder, earlier), one.is_valid(), one.history == history_of(earlier, false)
  require decoder.words == earlier.words
  claim one.can_finish(decoder, history_of(decoder, is_complete))

  goes_on_with(one, earlier, decoder, is_complete)
}
