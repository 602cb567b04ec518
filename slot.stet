// Arranges one piece's keys, and widens them to timestamps.

part of pieces

// The order of the keys in each of a piece's segments.
type Order = as_read | by_detector | by_time

// A piece, and its place in the stream.
type Slot {
  piece: Piece = Piece(),
  is_read: Bool = false,
  period_start: Ticks = 0,
  order: Order = :as_read,

  // For each segment in turn, where each detector's keys end in it, once they've been separated.
  ends: List<u32> = [],

  // The first slot may have begun the next ordered list. That has blanks for the events in the
  // channels, and then this piece's events.
  events: List<Event> = [],
}

fn Slot.arrange(edit self, packing: Packing, order: Order) {
  if order == @order { return }

  match order {
    :as_read => return
    :by_detector => @separate(packing)
    :by_time => @sort(packing)
  }

  @order = order
}

// It has room for any usual segment. Since that's always the same size, a thread reuses one block.
fn scratch() -> List<u32> {
  var list = List<u32>()
  list.reserve_exact(2 * segment_size)
  list
}

fn Slot.duration(self, packing: Packing) -> u64 { @piece.outline.duration(packing.format.period) }

// Sorts each segment, and hands the keys that may belong after the next one's origin on to it.
fn Slot.sort(edit self, packing: Packing) {
  var sorter = Sorter(packing, @duration(packing) / u64(max(@piece.size, 1)), scratch())
  bits = packing.position_bits
  edit keys = @piece.keys[..]
  edit segments = @piece.segments[..]
  for at in 0..segments.size {
    Segment { start, end, wraps } = segments[at]
    sorter.sort(edit keys[start..], end - start)
    if at + 1 == segments.size { break }

    ticks = u64(segments[at + 1].wraps - wraps) * u64(packing.format.period)
    var kept = end
    while kept > start and keys[kept - 1] >> bits >= ticks {
      kept -= 1
      keys[kept] -= u32(ticks << bits)
    }

    segments[at].end = kept
    segments[at + 1].start = kept
  }
}

fn Slot.separate(edit self, packing: Packing) {
  detectors = packing.detectors.size
  longest = @piece.segments.map(segment => segment.end - segment.start).max() else 0
  var spare = scratch()
  spare.grow_to(longest + lanes, 0)
  @ends.grow_to(@piece.segments.size * detectors, 0)
  for at, segment in @piece.segments {
    separate(
      edit @piece.keys[segment.start..],
      segment.end - segment.start,
      packing.position_bits,
      edit spare,
      edit @ends.chunk(at, detectors),
    )
  }
}

// Returns one detector's keys in one segment, once they've been separated.
inline fn Slot.keys_of(self, packing: Packing, segment: Int, position: Int) -> [u32] {
  ends = @ends.chunk(segment, packing.detectors.size)
  keys = @piece.keys[@piece.segments[segment].start..]
  keys[(if position == 0 { 0 } else { ends[position - 1] })..ends[position]]
}

fn Slot.count_of(self, packing: Packing, position: Int) -> Int {
  var count = 0
  for at in 0..@piece.segments.size { count += @keys_of(packing, at, position).size }
  count
}

// The timestamp that a key's time is counted from.
type Origin = Int where -(1 << 60) <= it < 5 << 60

inline fn Slot.origin_of(self, packing: Packing, segment: Segment) -> Origin {
  @period_start + Int(segment.wraps) * packing.format.period - packing.longest_delay
}

simd fn Slot.append_times(self, packing: Packing, position: Int, edit times: List<Int>) {
  simd512.enable()
  bits = packing.position_bits
  for at, segment in @piece.segments {
    origin = @origin_of(packing, segment)
    for key in @keys_of(packing, at, position) { times.push(origin + Int(key >> bits)) }
  }
}

fn Slot.begin_events(edit self, packing: Packing, backlog: Size) {
  var events = @events.take()
  events.grow_by(backlog, Event { time: 0, detector: 0 })
  @append_events(packing, edit events)
  @events = events
}

simd fn Slot.append_events(self, packing: Packing, edit events: List<Event>) {
  simd512.enable()
  bits = packing.position_bits
  numbers = packing.numbers
  for segment in @piece.segments {
    origin = @origin_of(packing, segment)
    keys = @piece.keys[segment.start..segment.end]

    // Four events fill a cache line, and the vector stores are quicker if they don't cross one.
    lead = min((-events.size).floor_mod(4), keys.size)
    for part in [keys[..lead], keys[lead..]] {
      for key in part {
        events.push(Event { time: origin + Int(key >> bits), detector: numbers[key & 15] })
      }
    }
  }
}
