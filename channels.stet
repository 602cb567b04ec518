// Holds each detector's timestamps until the caller takes them.

part proofs/channels

import ./channel { Channel }
import ./counts
import ./layout { Detector, SetupError }
import ./losses { Interval }
import ./merge { Event, Merger }
import ./model {
  are_valid, can_precede, is_listed, is_ordered, ordered_join, position_in, times_of, times_of_join,
}
import ./proofs/cuts { ascends, only_one_order }
import ./timeline { Delay }
import ./words { Bits }

// A merge visits every detector for each slice of time, and uneven or dim light makes many slices.
// So with more detectors than this, the events are sorted instead, which visits each detector once.
const max_merged = 256

// About this many of a detector's times are merged at once, so that the work stays in the cache.
const run_size = 2048

pub type Channels {
  pub all: List<Channel>,  // These are in the order that the caller listed the detectors.
  numbers: List<u32>,
  position_by_number: List<u16?>,
  pub readonly detectors: ProofOnly<List<Detector>>,

  // This is only kept to save allocations.
  merger: Merger = Merger(),
}
  claim are_valid(@detectors, 0xffff) and @detectors.size <= 1 << 16
  claim @numbers.size == @detectors.size
  claim every at, number in @numbers { number == @detectors[at].number }
  claim is_index(@position_by_number, @detectors) and @merger.keys.is_empty()

spec fn is_index(position_by_number: [u16?], detectors: [Detector]) -> Bool {
  (every at, detector in detectors {
    position_by_number.get(detector.number) is some(some(position)) and position == at
  })
    and every number, entry in position_by_number {
      if entry is some(at) { at < detectors.size and detectors[at].number == number }
    }
}

// Other modules add to the channels, so the type can't claim this.
pub spec fn Channels.is_valid(self) -> Bool { belong_to(@all, @detectors) }

pub spec fn Channels.hold_times(self) -> Bool {
  every channel in @all { are_times(channel.held()) }
}

// How many times haven't been taken.
pub spec fn Channels.backlog(self) -> Int {
  claim result >= 0

  @all.sum(channel => channel.held().size)
}

// Whether they could be one detector's timestamps.
pub spec fn are_times(times: [Int]) -> Bool {
  ascends(times) and every time in times { -(1 << 60) <= time < 5 << 60 }
}

spec fn belong_to(channels: [Channel], detectors: [Detector]) -> Bool {
  channels.size == detectors.size and every at, channel in channels {
    channel.number == detectors[at].number
      and channel.delay == detectors[at].delay
      and channel.released <= channel.times.size
  }
}

pub fn Channels.new(detectors: [Detector], field: Bits) -> Channels fails SetupError {
  require field.mask <= 0xffff
  claim succeeds == are_valid(detectors, field.mask)
  claim if fails error { model.is_wrong_with_detectors(error, detectors, field.mask) }
  claim if succeeds { result.detectors == detectors and result.is_valid() }
  claim if succeeds {
    every channel in result.all { channel.held().is_empty() }
  }

  if detectors.is_empty() { fail :no_detectors }

  var all = List<Channel>(), position_by_number = List<u16?>()
  for at, detector in detectors {
    invariant is_index(position_by_number, detectors[..at]) and belong_to(all, detectors[..at])

    number = detector.number
    if not (0 <= number <= field.mask) { fail :detector_number(at) }
    delay = Delay.of(detector.delay) else fail :delay(at)

    position_by_number.grow_to(number + 1, none)
    if position_by_number[number] is not none { fail :detector_repeated(at) }
    proof pigeonhole_in_range(detectors[..at + 1], one => one.number, 0, 1 << 16)
    position_by_number[number] = u16(at)
    all.push(Channel(u32(number), delay))
  }

  Channels {
    numbers: all.map(channel => channel.number),
    all,
    position_by_number,
    detectors: proof_only(detectors),
  }
}

internal fn Channels.shortest_delay(self) -> Delay {
  proved require @is_valid()
  claim every detector in @detectors { result <= detector.delay }
  claim any detector in @detectors { result == detector.delay }

  @delays().min() else never
}

internal fn Channels.longest_delay(self) -> Delay {
  proved require @is_valid()
  claim every detector in @detectors { result >= detector.delay }
  claim any detector in @detectors { result == detector.delay }

  @delays().max() else never
}

fn Channels.delays(self) -> List<Delay> { @all.map(channel => channel.delay) }

pub inline fn Channels.position_of(self, number: u32) -> u16? {
  claim (result is not none) == is_listed(@detectors, number)
  claim if result is some(at) { at == position_in(@detectors, number) }

  try @position_by_number.get(number)
}

// With `reserves`, it makes room for the next lists, which are likely to be about as long.
internal fn Channels.take_lists(edit self, reserves: Bool = true) -> List<List<Int>> {
  proved require @is_valid()
  claim @is_valid() and @detectors == old @detectors and result.size == @all.size
  claim every at, channel in @all {
    result[at] == (old @all)[at].held() and channel.held().is_empty()
  }

  var lists = List<List<Int>>()
  for edit channel in @all { lists.push(channel.take_list(reserves)) }
  lists
}

// Counts the times that haven't been taken.
internal fn Channels.waiting(self) -> Size {
  proved require @is_valid()
  claim result == @backlog()
  claim if @backlog() <= counts.max_size { counts.too_many never called }

  counts.size_of(@all.sum(channel => i128(channel.times.size - channel.released)))
}

// Takes the times that are earlier than `limit`, as one ordered list.
internal fn Channels.take_before(edit self, limit: Int) -> List<Event> {
  proved require @is_valid() and @hold_times()
  claim @is_valid() and @detectors == old @detectors
  claim is_ordered(result, @detectors) and every event in result { event.time < limit }
  claim every at, channel in @all {
    times_of(result, @detectors[at].number) + channel.held() == (old @all)[at].held()
  }

  claim if (old self).backlog() <= counts.max_size { counts.too_many never called }

  claim every channel in @all {
    every time in channel.held() { time >= limit }
  }

  if @all.size > max_merged { @sort_before(limit) } else { @merge_before(limit) }
}

// Whether `events` is the ordered list of the times before `limit`, and it holds just the others.
spec fn Channels.have_released(self, earlier: Channels, limit: Int, events: [Event]) -> Bool {
  @is_valid()
    and @detectors == earlier.detectors
    and earlier.is_valid()
    and is_ordered(events, @detectors)
    and (every event in events { event.time < limit })
    and every at, channel in @all {
      times_of(events, @detectors[at].number) + channel.held() == earlier.all[at].held()
        and every time in channel.held() { time >= limit }
    }
}

fn Channels.sort_before(edit self, limit: Int) -> List<Event> {
  proved require @is_valid() and @hold_times()
  claim @have_released(old self, limit, result)

  var events = List<Event>()
  positions = @positions_in_use()
  for done, position in positions {
    spec next = if done < positions.size { Int(positions[done]) } else { @all.size }

    invariant @is_valid() and are_by_position(events, @detectors, next)
    invariant every at, channel in @all {
      times_of(events, @detectors[at].number) + channel.held() == (old @all)[at].held()
    }

    invariant every at, channel in @all {
      if at < next {
        every time in channel.held() { time >= limit }
      } else {
        channel == (old @all)[at]
      }
    }

    spec earlier = events
    edit channel = @all[position]
    ready = channel.waiting_before(limit)
    spec run = ready
    for count, time in ready {
      invariant events == earlier + events_of(run[..count], channel.number)

      events.push(Event { time, detector: channel.number })
    }

    channel.released += ready.size
    channel.give_up_spare_room()
    proof run_is_gathered(earlier, run, position, @detectors)
  }

  // The sort is stable, so ties stay in the order of the detectors.
  spec gathered = events
  events.sort_by_int(event => event.time)
  proof sorting_orders(gathered, events, @detectors)
  prove every at, detector in @detectors {
    times_of(events, detector.number) == times_of(gathered, detector.number)
  } by {
    cuts.part_ascends([], times_of(gathered, detector.number), @all[at].held())
    sorting_keeps_times(gathered, events, @detectors, detector.number)
  }

  events
}

// In random light, whether a channel is in use is a coin toss. So they're picked out by arithmetic
// and not by a branch.
fn Channels.positions_in_use(self) -> List<u16> {
  proved require @is_valid()
  claim leave_out_empty(result, @all)

  var positions = List.filled(@all.size, u16(0)), count = 0
  for at, channel in @all {
    invariant leave_out_empty(positions[..count], @all[..at])

    positions[count] = u16(at)
    count += Int(channel.is_in_use())
  }

  positions.truncate(count)
  positions
}

fn Channels.merge_before(edit self, limit: Int) -> List<Event> {
  proved require @is_valid() and @hold_times()
  claim @have_released(old self, limit, result)
  claim if (old self).backlog() <= counts.max_size { counts.too_many never called }

  ready = @all.sum(channel => i128(channel.waiting_before(limit).size))
  prove ready <= @backlog()
  var events = List<Event>()
  events.reserve(counts.size_of(ready))
  spec var reached = Int.min_value()
  while @next_slice(limit) is some(slice) {
    invariant is_ordered(events, @detectors)
      and reached <= limit
      and every event in events { event.time < reached }
    invariant every channel in @all {
      every time in channel.held() { time >= reached }
    }

    decreases limit - reached

    @take_slice(slice, edit events)

    spec reached = slice.end
  }

  spec merged = @all
  for edit channel in @all {
    invariant @is_valid() and every at, one in @all { one.held() == merged[at].held() }

    channel.give_up_spare_room()
  }

  events
}

// Appends the times before the end of a slice. None may be earlier than its start.
inline fn Channels.take_slice(edit self, slice: Interval, edit events: List<Event>) {
  spec first = old events.size
  proved require @is_valid() and @hold_times()
  proved require slice.start.abs() <= 5 << 60 and slice.end - slice.start <= merge.max_span
  proved require every channel in @all {
    every time in channel.held() { time >= slice.start }
  }

  claim @is_valid()
    and @hold_times()
    and @detectors == old @detectors
    and (old events).is_prefix_of(events)
  claim is_ordered(events[first..], @detectors)
    and every event in events[first..] { slice.start <= event.time < slice.end }
  claim every at, channel in @all {
    times_of(events[first..], @detectors[at].number) + channel.held() == (old @all)[at].held()
  }

  claim every channel in @all {
    every time in channel.held() { time >= slice.end }
  }

  spec var runs: [[Int]] = []
  for position, edit channel in @all {
    invariant belong_to(@all, @detectors)
      and runs.size == position
      and @merger.keys == keys_of(runs, slice.start)

    ready = channel.waiting_before(slice.end)
    spec (run, held) = (ready, channel.held())
    @merger.add_run(ready, slice.start, u16(position))
    channel.released += ready.size
    spec runs = runs + [run]
  }

  @merger.drain(slice.start, @numbers, edit events)

  proof drained_runs(runs, slice, @merger.drained, events[old events.size..], @numbers, @detectors)
}

// Returns the span of time to merge next, which starts with the earliest time that's waiting.
fn Channels.next_slice(self, limit: Int) -> Interval? {
  proved require @is_valid() and @hold_times()
  claim every channel in @all {
    every time in channel.held() { time >= (result?.start else limit) }
  }

  claim if result is some(slice) {
    slice.start < slice.end <= limit
      and slice.end - slice.start <= merge.max_span
      and slice.start.abs() <= 5 << 60
      and any channel in @all { channel.held().first() == slice.start }
  }

  var start = limit, end = limit
  for channel in @all {
    invariant start <= end <= limit and (start < end or start == limit)

    if channel.times.get(channel.released) is some(first) { start = min(start, first) }
    if channel.times.get(channel.released + run_size) is some(last) { end = min(end, last + 1) }
  }

  if start == limit { none } else { Interval { start, end: min(end, start + merge.max_span) } }
}
