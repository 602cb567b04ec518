// Takes the channels' times as one ordered list, by merging them or by sorting them.

part of channels

// A merge visits every detector for each slice of time, and uneven or dim light makes many slices.
// So with more detectors than this, the events are sorted instead, which visits each detector once.
const max_merged = 256

// About this many of a detector's times are merged at once, so that the work stays in the cache.
const run_size = 2048

// Takes the times that are earlier than `limit`.
internal fn Channels.take_before(edit self, limit: Int) -> List<Event> {
  proved require @is_valid() and @hold_times()
  claim @have_released(old self, limit, result)
  claim if (old self).backlog() <= counts.max_size { counts.too_many never called }

  if @all.size > max_merged { @sort_before(limit) } else { @merge_before(limit) }
}

// Whether `events` is the ordered list of the times before `limit`, and it holds just the others.
spec fn Channels.have_released(self, earlier: Channels, limit: Int, events: [Event]) -> Bool {
  @is_valid()
    and @detectors == earlier.detectors
    and earlier.is_valid()
    and is_ordered(events, @detectors)
    and (every event in events { event.time < limit })
    and every at, channel in @all {
      times_of(events, @detectors[at].number) + channel.held() == earlier.all[at].held()
        and every time in channel.held() { time >= limit }
    }
}

// Gathers each channel's times in turn, and then sorts them all at once.
fn Channels.sort_before(edit self, limit: Int) -> List<Event> {
  proved require @is_valid() and @hold_times()
  claim @have_released(old self, limit, result)

  var events = List<Event>()
  positions = @positions_in_use()
  for done, position in positions {
    spec next = if done < positions.size { Int(positions[done]) } else { @all.size }

    invariant @is_valid() and are_by_position(events, @detectors, next)
    invariant every at, channel in @all {
      times_of(events, @detectors[at].number) + channel.held() == (old @all)[at].held()
    }

    invariant every at, channel in @all {
      if at < next {
        every time in channel.held() { time >= limit }
      } else {
        channel == (old @all)[at]
      }
    }

    spec earlier = events
    edit channel = @all[position]
    ready = channel.waiting_before(limit)
    spec run = ready
    for count, time in ready {
      invariant events == earlier + events_of(run[..count], channel.number)

      events.push(Event { time, detector: channel.number })
    }

    channel.released += ready.size
    channel.give_up_spare_room()
    proof run_is_gathered(earlier, run, position, @detectors)
  }

  // The sort is stable, so ties stay in the order of the detectors.
  spec gathered = events
  events.sort_by_int(event => event.time)
  proof sorting_orders(gathered, events, @detectors)
  prove every at, detector in @detectors {
    times_of(events, detector.number) == times_of(gathered, detector.number)
  } by {
    cuts.part_ascends([], times_of(gathered, detector.number), @all[at].held())
    sorting_keeps_times(gathered, events, @detectors, detector.number)
  }

  events
}

// In random light, whether a channel is in use is a coin toss. So they're picked out by arithmetic
// and not by a branch.
fn Channels.positions_in_use(self) -> List<u16> {
  proved require @is_valid()
  claim leave_out_empty(result, @all)

  var positions = List.filled(@all.size, u16(0)), count = 0
  for at, channel in @all {
    invariant leave_out_empty(positions[..count], @all[..at])

    positions[count] = u16(at)
    count += Int(channel.is_in_use())
  }

  positions.truncate(count)
  positions
}

// Merges the channels' times, one slice of time after another.
fn Channels.merge_before(edit self, limit: Int) -> List<Event> {
  proved require @is_valid() and @hold_times()
  claim @have_released(old self, limit, result)
  claim if (old self).backlog() <= counts.max_size { counts.too_many never called }

  ready = @all.sum(channel => i128(channel.waiting_before(limit).size))
  prove ready <= @backlog()
  var events = List<Event>()
  events.reserve(counts.size_of(ready))
  spec var reached = Int.min_value()
  while @next_slice(limit) is some(slice) {
    invariant is_ordered(events, @detectors)
      and reached <= limit
      and every event in events { event.time < reached }
    invariant every channel in @all {
      every time in channel.held() { time >= reached }
    }

    decreases limit - reached

    @take_slice(slice, edit events)

    spec reached = slice.end
  }

  spec merged = @all
  for edit channel in @all {
    invariant @is_valid() and every at, one in @all { one.held() == merged[at].held() }

    channel.give_up_spare_room()
  }

  events
}

// Appends the times before the end of a slice. None may be earlier than its start.
inline fn Channels.take_slice(edit self, slice: Interval, edit events: List<Event>) {
  spec first = old events.size
  proved require @is_valid() and @hold_times()
  proved require slice.start.abs() <= timestamp_limit and slice.end - slice.start <= merge.max_span
  proved require every channel in @all {
    every time in channel.held() { time >= slice.start }
  }

  claim @is_valid()
    and @hold_times()
    and @detectors == old @detectors
    and (old events).is_prefix_of(events)
  claim is_ordered(events[first..], @detectors)
    and every event in events[first..] { slice.start <= event.time < slice.end }
  claim every at, channel in @all {
    times_of(events[first..], @detectors[at].number) + channel.held() == (old @all)[at].held()
  }

  claim every channel in @all {
    every time in channel.held() { time >= slice.end }
  }

  spec var runs: [[Int]] = []
  for position, edit channel in @all {
    invariant belong_to(@all, @detectors)
      and runs.size == position
      and @merger.entries == entries_of(runs, slice.start)

    ready = channel.waiting_before(slice.end)
    spec (run, held) = (ready, channel.held())
    @merger.add_run(ready, slice.start, u16(position))
    channel.released += ready.size
    spec runs = runs + [run]
  }

  @merger.drain(slice.start, @numbers, edit events)

  proof drained_runs(runs, slice, @merger.drained, events[old events.size..], @numbers, @detectors)
}

// Returns the span of time to merge next, which starts with the earliest time that's waiting.
fn Channels.next_slice(self, limit: Int) -> Interval? {
  proved require @is_valid() and @hold_times()
  claim every channel in @all {
    every time in channel.held() { time >= (result?.start else limit) }
  }

  claim if result is some(slice) {
    slice.start < slice.end <= limit
      and slice.end - slice.start <= merge.max_span
      and slice.start.abs() <= timestamp_limit
      and any channel in @all { channel.held().first() == slice.start }
  }

  var start = limit, end = limit
  for channel in @all {
    invariant start <= end <= limit and (start < end or start == limit)

    if channel.times.get(channel.released) is some(first) { start = min(start, first) }
    if channel.times.get(channel.released + run_size) is some(last) { end = min(end, last + 1) }
  }

  if start == limit { none } else { Interval { start, end: min(end, start + merge.max_span) } }
}
