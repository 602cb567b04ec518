// Why a slot's keys stand for the same timestamps however they're arranged.

part of pieces

spec fn times_at(stamps: [Stamp], position: Int) -> [Int] {
  stamps.filter(stamp => stamp.position == position).map(stamp => stamp.time)
}

spec fn after(origin: Int, times: [Int]) -> [Int] { times.map(time => origin + time) }

spec fn widened(packing: Packing, keys: [u32], wraps: Int) -> [Stamp] {
  keys.map(key => packing.stamp_of(key, wraps))
}

spec fn are_sorted(stamps: [Stamp]) -> Bool {
  every j, stamp in stamps {
    every i in 0..j { stamps[i].can_precede(stamp) }
  }
}

// Whether each is from a listed detector, and each detector's are in order.
spec fn are_in_range(stamps: [Stamp], packing: Packing) -> Bool {
  (every stamp in stamps { 0 <= stamp.position < packing.detectors.size })
    and every position in 0..packing.detectors.size { ascends(times_at(stamps, position)) }
}

spec fn Slot.is_valid(self, packing: Packing) -> Bool {
  opaque

  @is_well_formed(packing)
}

spec fn Slot.is_well_formed(self, packing: Packing) -> Bool {
  detectors = packing.detectors.size
  @piece.outline.is_sound(packing.format.period)
    and @piece.size == @stamps.size
    and @piece.size <= piece.max_words
    and are_in_range(@stamps, packing)
    and tile(@piece.segments, @stamps.size)
    and (every segment in @piece.segments { segment.wraps <= @piece.outline.total_wraps })
    and match @order {
      :as_read => stand_for(packing, @piece.segments, @piece.keys, @stamps)
      :by_time => stand_for(packing, @piece.segments, @piece.keys, @stamps) and are_sorted(@stamps)
      :by_detector => @ends.size >= @piece.segments.size * detectors
        and every at, segment in @piece.segments {
          is_separated(packing, segment, @piece.keys, ends_of(@ends, at, detectors), @stamps)
        }
    }
}

proof fn valid_means(slot: Slot, packing: Packing) {
  require slot.is_valid(packing)
  claim slot.is_well_formed(packing)
}

// Whether it's only another arrangement of an earlier slot.
spec fn Slot.has_photons_of(self, earlier: Slot) -> Bool {
  @piece.outline == earlier.piece.outline
    and @piece.size == earlier.piece.size
    and @is_read == earlier.is_read
    and @period_start == earlier.period_start
    and @events == earlier.events
    and every position: Int {
      times_at(@stamps, position) == times_at(earlier.stamps, position)
    }
}

proof fn times_at_join(a: [Stamp], b: [Stamp], position: Int) {
  claim times_at(a + b, position) == times_at(a, position) + times_at(b, position)
}

proof fn sorted_times_ascend(stamps: [Stamp], position: Int) {
  require are_sorted(stamps)
  claim ascends(times_at(stamps, position))
  claim every time in times_at(stamps, position) { time <= stamps[stamps.size - 1].time }
  decreases stamps.size

  if stamps.last() is some(last) {
    earlier = stamps[..stamps.size - 1]
    sorted_times_ascend(earlier, position)
  }
}

spec fn same_wraps(segments: [Segment], earlier: [Segment]) -> Bool {
  segments.size == earlier.size
    and every at, segment in segments { segment.wraps == earlier[at].wraps }
}

spec fn origin_after(packing: Packing, wraps: Int) -> Int {
  wraps * packing.format.period - packing.longest_delay
}

// Whether the segments before this one are sorted, and have only keys from before its origin.
spec fn is_sorted_until(
  packing: Packing,
  segments: [Segment],
  keys: [u32],
  stamps: [Stamp],
  at: Int,
) -> Bool {
  stand_for(packing, segments, keys, stamps) and match segments.get(at) {
    some(segment) => are_sorted(stamps[..segment.start])
      and every i in 0..segment.start { stamps[i].time < origin_after(packing, segment.wraps) }
    none => are_sorted(stamps)
  }
}

proof fn segment_has_stamps(
  packing: Packing,
  segments: [Segment],
  keys: [u32],
  stamps: [Stamp],
  at: Int,
) {
  spec segment = segments[at]

  require 0 <= at < segments.size,
    stand_for(packing, segments, keys, stamps),
    are_in_range(stamps, packing)

  claim stamps[segment.start..segment.end]
    == widened(packing, keys[segment.start..segment.end], segment.wraps)
  claim every key in keys[segment.start..segment.end] {
    key < past_all_keys and packing.position_of(key) < packing.detectors.size
  }
}

proof fn part_ascends(a: [Stamp], b: [Stamp], c: [Stamp], position: Int) {
  require ascends(times_at(a + b + c, position))
  claim ascends(times_at(b, position))

  cuts.part_ascends(times_at(a, position), times_at(b, position), times_at(c, position))
}

proof fn sorting_keeps_times(
  a: [Stamp],
  given: [Stamp],
  sorted: [Stamp],
  c: [Stamp],
  position: Int,
) {
  require are_sorted(sorted),
    is_permutation(sorted, given),
    ascends(times_at(a + given + c, position))
  claim times_at(a + sorted + c, position) == times_at(a + given + c, position)

  part_ascends(a, given, c, position)
  sorted_times_ascend(sorted, position)
  only_one_order(times_at(sorted, position), times_at(given, position))
}

proof fn segment_is_sorted(
  packing: Packing,
  segments: [Segment],
  at: Int,
  unsorted: [u32],
  keys: [u32],
  earlier: [Stamp],
  stamps: [Stamp],
) {
  spec start = segments[at].start
  spec end = segments[at].end
  spec wraps = segments[at].wraps

  require 0 <= at < segments.size,
    is_sorted_until(packing, segments, unsorted, earlier, at),
    are_in_range(earlier, packing)
  require keys.size == unsorted.size,
    every i, key in keys { start <= i < end or key == unsorted[i] }
  require ascends(keys[start..end]), is_permutation(keys[start..end], unsorted[start..end])
  require stamps == earlier[..start] + widened(packing, keys[start..end], wraps) + earlier[end..]

  claim stamps.size == earlier.size
    and is_sorted_until(packing, segments, keys, stamps, at)
    and are_sorted(stamps[..end])
  claim are_in_range(stamps, packing)
    and every position: Int { times_at(stamps, position) == times_at(earlier, position) }

  sorted = widened(packing, keys[start..end], wraps)
  segment_has_stamps(packing, segments, unsorted, earlier, at)

  prove every i, stamp in stamps {
    stamp == if start <= i < end { packing.stamp_of(keys[i], wraps) } else { earlier[i] }
  }

  prove every i in start..end {
    keys[i] < past_all_keys and 0 <= stamps[i].position < packing.detectors.size
  }

  prove every j in start..end {
    every i in start..j { stamps[i].can_precede(stamps[j]) }
  }

  prove every position: Int { times_at(stamps, position) == times_at(earlier, position) } by {
    prove ascends(times_at(earlier, position))
    sorting_keeps_times(earlier[..start], earlier[start..end], sorted, earlier[end..], position)
  }
}

proof fn origin_moves(packing: Packing, key: u32, wraps: Int, later: Int) {
  spec step = ((later - wraps) * packing.format.period) << packing.position_bits

  require wraps <= later, key >> packing.position_bits >= (later - wraps) * packing.format.period

  claim 0 <= step <= key
    and packing.stamp_of(u32(key - step), later) == packing.stamp_of(key, wraps)

  cases packing.position_bits
}

proof fn keys_are_handed_on(
  packing: Packing,
  before: [Segment],
  segments: [Segment],
  old_keys: [u32],
  keys: [u32],
  stamps: [Stamp],
  at: Int,
) {
  spec kept = segments[at].end
  spec from = before[at]
  spec next = before[at + 1]

  require 0 <= at < before.size - 1,
    is_sorted_until(packing, before, old_keys, stamps, at),
    are_sorted(stamps[..from.end])
  require segments.size == before.size, from.start <= kept <= from.end, keys.size == old_keys.size
  require every i, segment in segments {
    segment
      == if i == at {
        Segment { ..from, end: kept }
      } else if i == at + 1 {
        Segment { ..next, start: kept }
      } else {
        before[i]
      }
  }

  require every i, key in keys {
    if kept <= i < from.end {
      key < past_all_keys and packing.stamp_of(key, next.wraps) == stamps[i]
    } else {
      key == old_keys[i]
    }
  }

  require kept == from.start
    or keys[kept - 1] >> packing.position_bits < (next.wraps - from.wraps) * packing.format.period

  claim is_sorted_until(packing, segments, keys, stamps, at + 1)

  prove tile(segments, stamps.size)
}

spec fn ends_of(ends: [u32], segment: Int, detectors: Int) -> [u32] {
  (start, end) = (segment * detectors, (segment + 1) * detectors)
  if 0 <= start <= end <= ends.size { ends[start..end] } else { [] }
}

spec fn start_in(ends: [u32], position: Int) -> Int { ends.get(position - 1) else 0 }

spec fn part_of(keys: [u32], ends: [u32], position: Int) -> [u32] {
  (start, end) = (start_in(ends, position), start_in(ends, position + 1))
  if start <= end <= keys.size { keys[start..end] } else { [] }
}

spec fn has_times(
  packing: Packing,
  segment: Segment,
  keys: [u32],
  stamps: [Stamp],
  position: Int,
) -> Bool {
  segment.start <= segment.end <= stamps.size
    and keys.map(key => packing.stamp_of(key, segment.wraps).time)
      == times_at(stamps[segment.start..segment.end], position)
}

spec fn is_separated(
  packing: Packing,
  segment: Segment,
  keys: [u32],
  ends: [u32],
  stamps: [Stamp],
) -> Bool {
  opaque

  segment.start <= segment.end <= keys.size
    and ends.size == packing.detectors.size
    and every position, end in ends {
      start_in(ends, position) <= end <= segment.end - segment.start
        and has_times(
          packing,
          segment,
          part_of(keys[segment.start..], ends, position),
          stamps,
          position,
        )
    }
}

proof fn position_has_times(packing: Packing, keys: [u32], wraps: Int, position: Int) {
  claim separating.between(keys, packing.position_bits, position, position + 1)
      .map(key => packing.stamp_of(key, wraps).time)
    == times_at(widened(packing, keys, wraps), position)
  decreases keys.size

  if keys.last() is some(last) {
    position_has_times(packing, keys[..keys.size - 1], wraps, position)
  }
}

proof fn segment_is_separated(
  packing: Packing,
  segment: Segment,
  given: [u32],
  keys: [u32],
  ends: [u32],
  stamps: [Stamp],
) {
  require segment.start <= segment.end <= stamps.size,
    segment.end <= keys.size,
    ends.size == packing.detectors.size
  require stamps[segment.start..segment.end] == widened(packing, given, segment.wraps)
  require separating.are_separated(
    keys[segment.start..],
    ends,
    given,
    packing.position_bits,
    ends.size,
  )
  claim is_separated(packing, segment, keys, ends, stamps)

  prove every position, end in ends {
    start_in(ends, position) <= end <= segment.end - segment.start
      and has_times(
        packing,
        segment,
        part_of(keys[segment.start..], ends, position),
        stamps,
        position,
      )
  } by {
    position_has_times(packing, given, segment.wraps, position)
  }
}

proof fn stays_separated(
  packing: Packing,
  segment: Segment,
  earlier: [u32],
  keys: [u32],
  ends: [u32],
  stamps: [Stamp],
) {
  require is_separated(packing, segment, earlier, ends, stamps), keys.size == earlier.size
  require every at in 0..min(segment.end, keys.size) { keys[at] == earlier[at] }
  claim is_separated(packing, segment, keys, ends, stamps)

  unfold is_separated(packing, segment, earlier, ends, stamps)
}

spec fn is_event_of(packing: Packing, event: Event, origin: Int, stamp: Stamp) -> Bool {
  event.time == origin + stamp.time
    and packing.detectors.get(stamp.position) is some(detector)
    and event.detector == detector.number
}

// Whether the events are its photons, in order.
spec fn Slot.are_events(self, packing: Packing, events: [Event]) -> Bool {
  events.size == @piece.size
    and is_ordered(events, packing.detectors)
    and every at, detector in packing.detectors { times_of(events, detector.number) == @times(at) }
}

spec fn Slot.has_begun(self, packing: Packing, backlog: Int) -> Bool {
  0 <= backlog <= @events.size and @are_events(packing, @events[backlog..])
}

proof fn events_have_times(
  packing: Packing,
  events: [Event],
  origin: Int,
  stamps: [Stamp],
  position: Int,
) {
  require 0 <= position < packing.detectors.size, events.size == stamps.size
  require every at, event in events { is_event_of(packing, event, origin, stamps[at]) }
  claim times_of(events, packing.detectors[position].number)
    == after(origin, times_at(stamps, position))
  decreases events.size

  if events.size > 0 {
    last = events.size - 1
    events_have_times(packing, events[..last], origin, stamps[..last], position)
    prove (events[last].detector == packing.detectors[position].number)
      == (stamps[last].position == position)
  }
}

proof fn events_of_stamps(slot: Slot, packing: Packing, events: [Event]) {
  require events.size == slot.stamps.size == slot.piece.size, are_sorted(slot.stamps)
  require every at, event in events {
    is_event_of(packing, event, slot.period_start, slot.stamps[at])
  }

  claim slot.are_events(packing, events)

  prove every at, detector in packing.detectors {
    times_of(events, detector.number) == slot.times(at)
  } by {
    events_have_times(packing, events, slot.period_start, slot.stamps, at)
  }
}

proof fn keys_of_detector_ascend(
  packing: Packing,
  keys: [u32],
  wraps: Int,
  stamps: [Stamp],
  start: Int,
  position: Int,
) {
  spec end = start + keys.size
  spec own = separating.between(keys, packing.position_bits, position, position + 1)

  require 0 <= start,
    end <= stamps.size,
    stamps[start..end] == widened(packing, keys, wraps),
    ascends(times_at(stamps, position))

  claim ascends(own)

  part_ascends(stamps[..start], stamps[start..end], stamps[end..], position)
  position_has_times(packing, keys, wraps, position)
}
