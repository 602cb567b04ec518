// Arranges one piece's keys, and widens them to timestamps.

part of pieces

// The order of the keys in each of a piece's segments.
type Order = as_read | by_detector | by_time

// A piece, and its place in the stream.
type Slot {
  piece: Piece = Piece(),
  is_read: Bool = false,
  period_start: Ticks = 0,
  order: Order = :as_read,

  // For each segment in turn, where each detector's keys end in it, once they've been separated.
  ends: List<u32> = [],

  // The first slot may have begun the next ordered list. That has blanks for the events in the
  // channels, and then this piece's events.
  events: List<Event> = [],

  // What the keys stand for, in their own order until they're separated.
  stamps: ProofOnly<List<Stamp>> = proof_only([]),
}

// One detector's timestamps.
spec fn Slot.times(self, position: Int) -> [Int] {
  after(@period_start, times_at(@stamps, position))
}

// Reads the words of `head` and then `body`, unless it refuses them, and puts them in that order.
fn Slot.fill(edit self, packing: Packing, head: [u8], body: [u8], order: Order) {
  require head.size % word_size == 0, body.size % word_size == 0
  proved require head.size + body.size <= piece.max_words * word_size
  claim @is_filled(packing, head + body) and @events == old @events
  claim if @is_read { @order == order }

  @is_read = @piece.read(packing, head, body)
  @order = :as_read
  if not @is_read { return }

  @stamps = proof_only(piece.stamps_of(packing, digest_of(@piece.outline.words).photons))
  proof reading_is_valid(self, packing)
  @arrange(packing, order)
}

inline fn Slot.can_follow(self, packing: Packing, timeline: Timeline) -> Bool {
  proved require timeline.period == packing.format.period and (@is_valid(packing) or not @is_read)
  claim result
    == (@is_read
      and digest_of(@piece.outline.words).can_follow(timeline.progress(), timeline.period))

  @is_read and @piece.outline.can_follow(timeline)
}

// Begins the next ordered list, if the piece is going to be placed next.
inline fn Slot.get_ahead(edit self, packing: Packing, timeline: Timeline, backlog: Size) {
  proved require timeline.period == packing.format.period
  proved require not @is_read or (@is_valid(packing) and @order is :by_time)
  claim self == Slot { ..old self, period_start: @period_start, events: @events }
    and (not @is_read or @is_valid(packing))
  claim self == old self or @is_ahead(packing, timeline.progress(), backlog)

  if not @can_follow(packing, timeline) { return }

  @period_start = timeline.period_start
  @begin_events(packing, backlog)
}

// Makes the piece the next part of the stream, and moves the timeline past it.
inline fn Slot.place(edit self, packing: ProofOnly<Packing>, edit timeline: Timeline) {
  spec words = old @piece.outline.words
  spec start = (old timeline).progress()
  spec period = packing.format.period
  proved require @has_its_words(packing) and digest_of(words).can_follow(start, period)
  proved require timeline.period == period and not timeline.has_ended
  claim self == Slot { ..old self, period_start: old timeline.period_start } and @is_placed(packing)
  claim timeline.continues(old timeline) and timeline.progress() == start.after_all(words, period)
  claim start.accepts(words, period, packing.detectors)
  claim every at, detector in packing.detectors {
    @times(at) == start.timestamps(words, period, detector)
  }

  proof digest.checks_are_enough(start, words, period, packing.detectors)
  @period_start = timeline.period_start
  prove every at, detector in packing.detectors {
    @times(at) == start.timestamps(words, period, detector)
  } by {
    digest.times_are_the_models(start, words, period, detector)
    stamps_have_times(packing, digest_of(words).photons, start.period_start, at)
  }

  @piece.outline.advance(edit timeline)
}

fn Slot.arrange(edit self, packing: Packing, order: Order) {
  proved require @is_valid(packing) and not (@order is :by_detector and order is :by_time)
  claim @is_valid(packing) and @has_photons_of(old self)
  claim @order == if order is :as_read { old @order } else { order }

  if order == @order { return }

  match order {
    :as_read => return
    :by_detector => @separate(packing)
    :by_time => @sort(packing)
  }
}

// It has room for any usual segment. Since that's always the same size, a thread reuses one block.
fn scratch() -> List<u32> {
  var list = List<u32>()
  list.reserve_exact(2 * segment_size)
  list
}

fn Slot.duration(self, packing: Packing) -> u64 {
  proved require @is_valid(packing)

  @piece.outline.duration(packing.format.period)
}

// Sorts each segment, and hands the keys that may belong after the next one's origin on to it.
fn Slot.sort(edit self, packing: Packing) {
  proved require @is_valid(packing) and @order is not :by_detector
  claim @is_valid(packing) and @has_photons_of(old self) and @order is :by_time

  proof valid_means(self, packing)
  var sorter = Sorter(packing, @duration(packing) / u64(max(@piece.size, 1)), scratch())
  spec var stamps = @stamps
  for at in 0..@piece.segments.size {
    invariant is_sorted_until(packing, @piece.segments, @piece.keys, stamps, at)
    invariant stamps.size == @stamps.size
      and every position: Int { times_at(stamps, position) == times_at(@stamps, position) }

    Segment { start, end, wraps } = @piece.segments[at]
    spec (unsorted, earlier) = (@piece.keys, stamps)
    proof segment_has_stamps(packing, @piece.segments, unsorted, stamps, at)
    prove every position in 0..packing.detectors.size {
      ascends(
        separating.between(unsorted[start..end], packing.position_bits, position, position + 1)
      )
    } by {
      keys_of_detector_ascend(packing, unsorted[start..end], wraps, stamps, start, position)
    }

    sorter.sort(edit @piece.keys[start..end + lanes], end - start)
    prove every i, key in @piece.keys { start <= i < end or key == unsorted[i] }
    spec stamps = stamps[..start] + widened(packing, @piece.keys[start..end], wraps) + stamps[end..]
    proof segment_is_sorted(packing, @piece.segments, at, unsorted, @piece.keys, earlier, stamps)
    if at + 1 < @piece.segments.size {
      hand_on(packing, at, edit @piece.segments, edit @piece.keys, proof_only(stamps))
    }
  }

  @stamps = proof_only(stamps)
  @order = :by_time
}

// Moves the keys of a sorted segment that aren't before the next one's origin into that one.
inline fn hand_on(
  packing: Packing,
  at: Int,
  edit segments: [Segment],
  edit keys: [u32],
  stamps: ProofOnly<List<Stamp>>,
) {
  proved require 0 <= at < segments.size - 1
    and is_sorted_until(packing, segments, keys, stamps, at)
  proved require are_sorted(stamps[..segments[at].end])
  claim same_wraps(segments, old segments)
    and is_sorted_until(packing, segments, keys, stamps, at + 1)

  Segment { start, end, wraps } = segments[at]
  bits = packing.position_bits
  ticks = u64(segments[at + 1].wraps - wraps) * u64(packing.format.period)
  var kept = end
  while kept > start and keys[kept - 1] >> bits >= ticks {
    kept -= 1
    proof origin_moves(packing, keys[kept], wraps, segments[at + 1].wraps)
    keys[kept] -= u32(ticks << bits)
  }

  segments[at].end = kept
  segments[at + 1].start = kept
  proof keys_are_handed_on(packing, old segments, segments, old keys, keys, stamps, at)
}

fn Slot.separate(edit self, packing: Packing) {
  proved require @is_valid(packing) and @order is not :by_detector
  claim @is_valid(packing) and @has_photons_of(old self) and @order is :by_detector

  proof valid_means(self, packing)
  detectors = packing.detectors.size
  longest = @piece.segments.map(segment => segment.end - segment.start).max() else 0
  var spare = scratch()
  spare.grow_to(longest + lanes, 0)
  @ends.grow_to(@piece.segments.size * detectors, 0)
  for at, segment in @piece.segments {
    invariant every i in (if at == 0 { 0 } else { @piece.segments[at - 1].end })..@piece.keys.size {
      @piece.keys[i] == (old @piece.keys)[i]
    }

    spec (keys, ends) = (@piece.keys, @ends)
    spec given = (old @piece.keys)[segment.start..segment.end]
    proof segment_has_stamps(packing, @piece.segments, old @piece.keys, @stamps, at)
    separate(
      edit @piece.keys[segment.start..],
      segment.end - segment.start,
      packing.position_bits,
      edit spare,
      edit @ends.chunk(at, detectors),
    )
    proof segment_is_separated(
      packing,
      segment,
      given,
      @piece.keys,
      ends_of(@ends, at, detectors),
      @stamps,
    )
    prove every i in 0..at {
      is_separated(packing, @piece.segments[i], @piece.keys, ends_of(@ends, i, detectors), @stamps)
    } by {
      prove ends_of(@ends, i, detectors) == ends_of(ends, i, detectors)
      stays_separated(
        packing,
        @piece.segments[i],
        keys,
        @piece.keys,
        ends_of(ends, i, detectors),
        @stamps,
      )
    }
  }

  @order = :by_detector
}

// Returns one detector's keys in one segment, once they've been separated.
inline fn Slot.keys_of(self, packing: Packing, segment: Int, position: Int) -> [u32] {
  proved require @is_valid(packing) and @order is :by_detector
  proved require 0 <= segment < @piece.segments.size and 0 <= position < packing.detectors.size
  claim has_times(packing, @piece.segments[segment], result, @stamps, position)

  proof valid_means(self, packing)
  proof unfold is_separated(
    packing,
    @piece.segments[segment],
    @piece.keys,
    ends_of(@ends, segment, packing.detectors.size),
    @stamps,
  )
  ends = @ends.chunk(segment, packing.detectors.size)
  keys = @piece.keys[@piece.segments[segment].start..]
  keys[(if position == 0 { 0 } else { ends[position - 1] })..ends[position]]
}

fn Slot.count_of(self, packing: Packing, position: Int) -> Size {
  proved require @is_valid(packing)
    and @order is :by_detector
    and 0 <= position < packing.detectors.size
  claim never panics
  claim result <= @piece.size

  var count: Size = 0
  for at in 0..@piece.segments.size {
    invariant count <= if at == 0 { 0 } else { @piece.segments[at - 1].end }

    count += @keys_of(packing, at, position).size
  }

  count
}

// The timestamp that a key's time is counted from.
inline fn Slot.origin_of(self, packing: Packing, segment: Segment) -> Timestamp {
  proved require @is_placed(packing) and segment.wraps <= @piece.outline.total_wraps
  claim result == @period_start + origin_after(packing, segment.wraps)

  @period_start + Int(segment.wraps) * packing.format.period - packing.longest_delay
}

simd fn Slot.append_times(self, packing: Packing, position: Int, edit times: List<Int>) {
  proved require @is_placed(packing)
    and @order is :by_detector
    and 0 <= position < packing.detectors.size
  claim times == old times + @times(position)

  simd512.enable()
  proof valid_means(self, packing)
  bits = packing.position_bits
  for at, segment in @piece.segments {
    spec done = if at == 0 { 0 } else { @piece.segments[at - 1].end }

    invariant times == old times + after(@period_start, times_at(@stamps[..done], position))

    origin = @origin_of(packing, segment)
    keys = @keys_of(packing, at, position)
    spec earlier = times
    for i, key in keys {
      invariant times == earlier + keys[..i].map(one => origin + (one >> bits))

      times.push(origin + Int(key >> bits))
    }

    prove times
      == earlier + after(@period_start, times_at(@stamps[segment.start..segment.end], position))
    proof times_at_join(@stamps[..segment.start], @stamps[segment.start..segment.end], position)
  }
}

fn Slot.begin_events(edit self, packing: Packing, backlog: Size) {
  proved require @is_placed(packing) and @order is :by_time
  claim self == Slot { ..old self, events: @events } and @has_begun(packing, backlog)

  var events = @events.take()
  events.clear()
  events.grow_by(backlog, Event { time: 0, detector: 0 })
  @append_events(packing, edit events)
  @events = events
}

simd fn Slot.append_events(self, packing: Packing, edit events: List<Event>) {
  spec first = old events.size
  proved require @is_placed(packing) and @order is :by_time
  claim (old events).is_prefix_of(events) and @are_events(packing, events[first..])

  simd512.enable()
  proof valid_means(self, packing)
  bits = packing.position_bits
  numbers = packing.numbers
  for at, segment in @piece.segments {
    invariant events.size == first + if at == 0 { 0 } else { @piece.segments[at - 1].end }

    origin = @origin_of(packing, segment)
    keys = @piece.keys[segment.start..segment.end]

    // Four events fill a cache line, and the vector stores are quicker if they don't cross one.
    lead = min((-events.size).floor_mod(4), keys.size)
    for which, part in [keys[..lead], keys[lead..]] {
      invariant events.size
        == first
          + segment.start
          + if which == 0 { 0 } else if which == 1 { lead } else { keys.size }

      spec start = events.size - first
      for done, key in part {
        invariant events.size == first + start + done
        invariant events[..first] == old events and every i in first..events.size {
          is_event_of(packing, events[i], @period_start, @stamps[i - first])
        }

        prove key == @piece.keys[start + done]
          and packing.stamp_of(key, segment.wraps) == @stamps[start + done]
        prove (key & 15) % (1 << bits) == packing.position_of(key)
        events.push(Event { time: origin + Int(key >> bits), detector: numbers[key & 15] })
      }
    }
  }

  proof events_of_stamps(self, packing, events[first..])
}
