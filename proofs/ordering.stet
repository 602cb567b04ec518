part of channels

spec fn is_in_slice(run: [Int], slice: Interval) -> Bool {
  ascends(run) and every time in run { slice.start <= time < slice.end }
}

// The entries of each detector's run in turn.
spec fn entries_of(runs: [[Int]], origin: Int) -> [Int] {
  last = runs.last() else return []
  entries_of(runs[..runs.size - 1], origin)
    + last.map(time => merge.entry_of(time, origin, runs.size - 1))
}

spec fn times_at(entries: [Int], origin: Int, position: Int) -> [Int] {
  entries
    .filter(entry => merge.position_of(entry) == position)
    .map(entry => merge.time_of(entry, origin))
}

proof fn entries_are_from_runs(runs: [[Int]], slice: Interval) {
  require runs.size <= 1 << 16, every run in runs { is_in_slice(run, slice) }
  claim every entry in entries_of(runs, slice.start) {
    merge.position_of(entry) < runs.size
      and slice.start <= merge.time_of(entry, slice.start) < slice.end
  }

  decreases runs.size

  if runs.size > 0 { entries_are_from_runs(runs[..runs.size - 1], slice) }
}

proof fn times_of_run(run: [Int], origin: Int, own: Int, position: Int) {
  require 0 <= own < 1 << 16
  claim times_at(run.map(time => merge.entry_of(time, origin, own)), origin, position)
    == if own == position { run } else { [] }
  decreases run.size

  if run.size > 0 { times_of_run(run[..run.size - 1], origin, own, position) }
}

proof fn run_is_in_entries(runs: [[Int]], origin: Int, position: Int) {
  require runs.size <= 1 << 16, 0 <= position
  claim times_at(entries_of(runs, origin), origin, position) == (runs.get(position) else [])
  decreases runs.size

  if runs.last() is some(last) {
    run_is_in_entries(runs[..runs.size - 1], origin, position)
    times_of_run(last, origin, runs.size - 1, position)
  }
}

proof fn events_have_times(
  entries: [Int],
  events: [Event],
  origin: Int,
  numbers: [u32],
  position: Int,
) {
  require 0 <= position < numbers.size,
    every at, number in numbers { at == position or number != numbers[position] }
  require events.size == entries.size,
    every at, entry in entries { merge.is_event_of(events[at], entry, origin, numbers) }
  claim times_of(events, numbers[position]) == times_at(entries, origin, position)
  decreases entries.size

  if entries.size > 0 {
    last = entries.size - 1
    events_have_times(entries[..last], events[..last], origin, numbers, position)
  }
}

proof fn drained_runs(
  runs: [[Int]],
  slice: Interval,
  entries: [Int],
  events: [Event],
  numbers: [u32],
  detectors: [Detector],
) {
  require are_valid(detectors, 0xffff),
    runs.size == numbers.size == detectors.size,
    runs.size <= 1 << 16
  require every at, number in numbers { number == detectors[at].number }
  require every run in runs { is_in_slice(run, slice) }
  require ascends(entries), is_permutation(entries, entries_of(runs, slice.start))
  require events.size == entries.size,
    every at, entry in entries { merge.is_event_of(events[at], entry, slice.start, numbers) }
  claim is_ordered(events, detectors)
    and every event in events { slice.start <= event.time < slice.end }
  claim every at, run in runs { times_of(events, detectors[at].number) == run }

  entries_are_from_runs(runs, slice)

  prove every at, run in runs { times_of(events, detectors[at].number) == run } by {
    events_have_times(entries, events, slice.start, numbers, at)
    run_is_in_entries(runs, slice.start, at)
    model.ordered_times_ascend(events, detectors, numbers[at])
    only_one_order(times_of(events, numbers[at]), run)
  }
}

// Whether the positions ascend, and only pass over channels that have no times.
spec fn leave_out_empty(positions: [u16], channels: [Channel]) -> Bool {
  (every i, position in positions {
    first = if i == 0 { 0 } else { positions[i - 1] + 1 }
    first <= position < channels.size
      and every at in first..position { channels[at].times.is_empty() }
  })
    and every at, channel in channels {
      channel.times.is_empty() or (positions.size > 0 and at <= positions[positions.size - 1])
    }
}

spec fn events_of(times: [Int], number: u32) -> [Event] {
  times.map(time => Event { time, detector: number })
}

// Whether the events are in the order of their detectors, which are all before position `end`.
spec fn are_by_position(events: [Event], detectors: [Detector], end: Int) -> Bool {
  every j, event in events {
    position = position_in(detectors, event.detector)
    position < end and every i in 0..j { position_in(detectors, events[i].detector) <= position }
  }
}

proof fn run_is_gathered(earlier: [Event], run: [Int], position: Int, detectors: [Detector]) {
  spec more = events_of(run, u32(detectors[position].number))

  require are_valid(detectors, 0xffff), 0 <= position < detectors.size
  require are_by_position(earlier, detectors, position)

  claim are_by_position(earlier + more, detectors, position + 1)
  claim every at, detector in detectors {
    times_of(earlier + more, detector.number)
      == times_of(earlier, detector.number) + if at == position { run } else { [] }
  } by {
    times_of_join(earlier, more, detector.number)
  }
}

proof fn sorting_orders(gathered: [Event], events: [Event], detectors: [Detector]) {
  require are_by_position(gathered, detectors, detectors.size)
  require events.sorted((a, b) => a.time < b.time)
  require keeps_ties(events, gathered, (a, b) => a.time < b.time)
  claim is_ordered(events, detectors)
}

proof fn sorting_keeps_times(
  gathered: [Event],
  events: [Event],
  detectors: [Detector],
  number: Int,
) {
  require is_permutation(events, gathered), is_ordered(events, detectors)
  require ascends(times_of(gathered, number))
  claim times_of(events, number) == times_of(gathered, number)

  model.ordered_times_ascend(events, detectors, number)
  only_one_order(times_of(events, number), times_of(gathered, number))
}
