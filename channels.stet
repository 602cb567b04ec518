// Holds each detector's timestamps until the caller takes them.
import ./batch { Batch, Sorted }
import ./layout { Detector, SetupError }
import ./losses { Interval }
import ./merge { Event, Merger }
import ./rows { Count }
import ./timeline { Delay, Ticks }
import ./words { Bits, Period }

// Compaction takes a pass for each detector, so with more than this it's quicker to file each
// photon.
const max_compacted = 12

// About this many of a detector's times are merged at once, so that the work stays in the cache.
const run_size = 2048

pub type Channel {
  pub readonly number: u32,
  pub readonly delay: Delay,
  pub times: List<Int> = [],
  released: Size = 0,  // This many of the times have already gone into the ordered list.
}

fn Channel.waiting_before(self, limit: Int) -> [Int] {
  waiting = @times[@released..]
  waiting[..waiting.partition_point(time => time < limit)]
}

fn Channel.drop_released(edit self) {
  @times.remove_range(0, @released)
  @released = 0
}

pub type Channels {
  pub all: List<Channel>,  // These are in the order that the caller listed the detectors.
  numbers: List<u32>,
  position_by_number: List<u16?>,

  // These are only kept to save allocations.
  sorted: Box<Sorted> = Box.of(Sorted()),
  ends: List<Count> = [],
  merger: Merger = Merger(),
}

pub fn Channels.new(detectors: [Detector], field: Bits) -> Channels fails SetupError {
  if detectors.is_empty() { fail :no_detectors }

  var all = List<Channel>(), position_by_number = List<u16?>()
  for at, detector in detectors {
    number = detector.number
    if not (0 <= number <= field.mask) { fail :detector_number(at) }
    delay = Delay.of(detector.delay) else fail :delay(at)

    position_by_number.grow_to(number + 1, none)
    if position_by_number[number] is not none { fail :detector_repeated(at) }
    position_by_number[number] = u16(at)
    all.push(Channel { number: u32(number), delay })
  }

  Channels { numbers: all.map(channel => channel.number), all, position_by_number }
}

pub fn Channels.shortest_delay(self) -> Delay { @delays().min() else panic("there's a detector") }
pub fn Channels.longest_delay(self) -> Delay { @delays().max() else panic("there's a detector") }
fn Channels.delays(self) -> List<Delay> { @all.map(channel => channel.delay) }

pub inline fn Channels.position_of(self, number: u32) -> u16? {
  try @position_by_number.get(number)
}

// Files a batch's photons under their detectors. Returns false, and files none, if one has no
// detector.
pub fn Channels.add_batch(edit self, batch: Batch, period_start: Ticks, period: Period) -> Bool {
  if @all.size > max_compacted { return @add_each(batch, period_start, period) }

  @sorted.clear()
  @ends.clear()
  for channel in @all {
    @sorted.add_detector(batch, channel.number)
    @ends.push(@sorted.size)
  }

  if @sorted.size < batch.size { return false }

  var start: Count = 0
  for at, edit channel in @all {
    @sorted.widen(start, @ends[at], period_start - channel.delay, period, edit channel.times)
    start = @ends[at]
  }

  true
}

fn Channels.add_each(edit self, batch: Batch, period_start: Ticks, period: Period) -> Bool {
  numbers = batch.numbers[..batch.size]
  if numbers.any(number => @position_of(number) is none) { return false }
  for at, number in numbers {
    edit channel = @all[@position_of(number) else panic("it was just found")]
    channel.times.push(
      period_start + Int(batch.wraps[at]) * period + batch.clocks[at] - channel.delay
    )
  }

  true
}

// With `reserves`, it makes room for the next lists, which are likely to be about as long.
pub fn Channels.take_lists(edit self, reserves: Bool = true) -> List<List<Int>> {
  var lists = List<List<Int>>()
  for edit channel in @all {
    channel.drop_released()
    size = channel.times.size
    lists.push(channel.times.take())
    if reserves { channel.times.reserve(size + size / 8) }
  }

  lists
}

// Counts the times that haven't been taken.
pub fn Channels.waiting(self) -> Int { @all.sum(channel => channel.times.size - channel.released) }

// Holds ordered events until they're taken again. None may be earlier than a time that's waiting.
pub fn Channels.put_back(edit self, events: [Event]) {
  for event in events { @all[@position_for(event)].times.push(event.time) }
}

fn Channels.position_for(self, event: Event) -> u16 {
  @position_of(u32(event.detector)) else panic("an event's detector is listed")
}

inline fn Channels.precedes(self, a: Event, b: Event) -> Bool {
  if a.time == b.time { @position_for(a) < @position_for(b) } else { a.time < b.time }
}

// Merges the ordered events before `seam` with those from there on. It only visits the ones that
// overlap, so it's quick if those are few.
pub fn Channels.merge_at(self, seam: Size, edit events: [Event]) {
  if seam == events.size { return }

  var at = seam
  while at > 0 and @precedes(events[seam], events[at - 1]) { at -= 1 }
  displaced = events[at..seam].list()
  var next = seam
  for event in displaced {
    while next < events.size and @precedes(events[next], event) {
      events[at] = events[next]
      (at, next) = (at + 1, next + 1)
    }

    events[at] = event
    at += 1
  }
}

// Takes the times that are earlier than `limit`, as one ordered list.
pub fn Channels.take_before(edit self, limit: Int) -> List<Event> {
  var events = List<Event>()
  events.reserve(@all.sum(channel => channel.waiting_before(limit).size))
  while @next_slice(limit) is some(slice) {
    for position, edit channel in @all {
      ready = channel.waiting_before(slice.end)
      @merger.add_run(ready, slice.start, u16(position))
      channel.released += ready.size
    }

    @merger.drain(slice.start, @numbers, edit events)
  }

  // A long delay holds back many times, so moving them up at every call would be quadratic.
  for edit channel in @all {
    if 2 * channel.released >= channel.times.size { channel.drop_released() }
  }

  events
}

// Returns the span of time to merge next, which starts with the earliest time that's waiting.
fn Channels.next_slice(self, limit: Int) -> Interval? {
  var start = limit, end = limit
  for channel in @all {
    if channel.times.get(channel.released) is some(first) { start = min(start, first) }
    if channel.times.get(channel.released + run_size) is some(last) { end = min(end, last + 1) }
  }

  if start == limit { none } else { Interval { start, end: min(end, start + merge.max_span) } }
}
