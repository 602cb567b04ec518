// Holds the latest photons as keys, so that they're only widened when the caller takes them.
//
// They all came after the photons in the channels. So before any are added there, these have to be
// moved.

part slot, proofs/slot, proofs/pieces

import cpu/simd512
import ./channel { Channel }
import ./channels { Channels, are_times }
import ./counts
import ./joining { backlog_is_taken, merge_at, put_back }
import ./key_rows { lanes }
import ./layout { Detector }
import ./merge { Event }
import ./model {
  Progress, is_ordered, position_in, stream_join, times_of, times_of_join, words_in, words_of_part,
}
import ./packing { Packing, Stamp, keys_compare_as_events, past_all_keys, word_size }
import ./piece { Piece, Segment, segment_size, stand_for, tile }
import ./proofs/cuts { ascends, only_one_order }
import ./proofs/digest { digest_of, times_in }
import ./separating { separate }
import ./sorting { Sorter }
import ./timeline { Ticks, Timeline, Timestamp }
import ./words { Word }

// Words are cut into this many pieces, unless those would be shorter than `min_piece_words`.
const max_cuts = 4
const min_piece_words = 2048

// A stream whose pieces keep being refused is left alone for up to this many calls of `add`.
const max_pause = 32

pub type Pieces {
  pub readonly packing: Packing,
  slots: List<Slot> = [],
  count: Size = 0,  // The slots after these are only kept to save allocations.

  // What the caller last took. New pieces are put in that order while they're still in the cache.
  expected: Order = :as_read,

  // How many calls of `add` in a row have had a piece refused, up to just past `max_pause`.
  refusals: Size = 0,
  pause: Size = 0,  // How many more calls won't try.
}

// One detector's timestamps.
pub spec fn Pieces.times(self, position: Int) -> [Int] {
  times_of_all(@slots[..min(@count, @slots.size)], position)
}

// How many photons it holds.
pub spec fn Pieces.size(self) -> Int {
  claim result >= 0

  @slots[..min(@count, @slots.size)].sum(slot => slot.piece.size)
}

// `backlog` counts the times in the channels, which the next ordered list has left room for.
pub spec fn Pieces.is_valid(self, backlog: Int) -> Bool {
  @count <= @slots.size
    and (every slot in @slots[..@count] { slot.is_placed(@packing) })
    and (@slots.is_empty()
      or @slots[0].events.is_empty()
      or (@count > 0 and @slots[0].has_begun(@packing, backlog)))
}

pub spec fn Pieces.is_empty(self) -> Bool {
  @count == 0 and (@slots.is_empty() or @slots[0].events.is_empty())
}

// Whether it's valid beside these channels.
pub spec fn Pieces.go_with(self, channels: Channels) -> Bool {
  channels.is_valid() and channels.detectors == @packing.detectors and @is_valid(channels.backlog())
}

pub fn Pieces.new(take packing: Packing) -> Pieces {
  claim result.packing == packing and result.is_empty()

  Pieces { packing }
}

// Adds the words of `head` and then `body`, up to the first piece that's refused or can't follow
// the timeline. Returns how many bytes that was.
internal fn Pieces.add(
  edit self,
  head: [u8],
  body: [u8],
  channels: Channels,
  edit timeline: Timeline,
) -> Size {
  proved require head.size % word_size == 0 and body.size % word_size == 0 and @go_with(channels)
  proved require head.size + body.size <= piece.max_words * word_size
  proved require timeline.period == @packing.format.period and not timeline.has_ended
  claim result % word_size == 0 and (result == 0 or head.size <= result <= head.size + body.size)
  claim @go_with(channels) and @packing == old @packing and timeline.continues(old timeline)
  claim @have_added(
    old self,
    words_in(@packing.format.layout, head + body)[..result / word_size],
    (old timeline).progress(),
    timeline.progress(),
  )
  claim if channels.backlog() <= counts.max_size { counts.too_many never called }

  if @pause > 0 {
    @pause -= 1
    return 0
  }

  added = @add_now(head, body, channels.waiting(), edit timeline)
  if added == head.size + body.size {
    @refusals = 0
  } else {
    @pause = min(@refusals, max_pause)
    @refusals = @pause + 1
  }

  added
}

// Whether the words were all good, and have done just what the model says.
pub spec fn Pieces.have_added(
  self,
  earlier: Pieces,
  words: [Word],
  start: Progress,
  end: Progress,
) -> Bool {
  period = @packing.format.period
  start.accepts(words, period, @packing.detectors)
    and end == start.after_all(words, period)
    and every at, detector in @packing.detectors {
      @times(at) == earlier.times(at) + start.timestamps(words, period, detector)
    }
}

fn Pieces.add_now(
  edit self,
  head: [u8],
  body: [u8],
  backlog: Size,
  edit timeline: Timeline,
) -> Size {
  spec all = words_in(old @packing.format.layout, head + body)
  spec start = (old timeline).progress()
  proved require head.size % word_size == 0 and body.size % word_size == 0 and @is_valid(backlog)
  proved require head.size + body.size <= piece.max_words * word_size
  proved require timeline.period == @packing.format.period and not timeline.has_ended
  claim result % word_size == 0 and (result == 0 or head.size <= result <= head.size + body.size)
  claim @is_valid(backlog) and @packing == old @packing and timeline.continues(old timeline)
  claim @have_added(old self, all[..result / word_size], start, timeline.progress())

  words = body.size / word_size
  cuts = (words / min_piece_words).clamp(1, max_cuts)
  piece_bytes = words.ceil_div(cuts) * word_size

  // Only one thread can write a list, so it starts on that while the others are still sorting.
  begins_events = @expected is :by_time and @count == 0 and cuts > 1 and backlog < min_piece_words

  @slots.grow_to(@count + cuts, Slot {})
  spec grown = @slots
  edit fresh = @slots[@count..@count + cuts]

  // Each thread keeps the memory that it has used, so the large lists all come from this one.
  for edit slot in fresh { slot.piece.reserve(piece_bytes / word_size + 1) }

  if begins_events { fresh[0].events.reserve_exact(backlog + words + 1) }

  fresh.parallel_each((at, edit slot) => {
    invariant every i in 0..at {
      fresh[i].is_filled(@packing, piece_of(head, body, piece_bytes, i))
    }

    invariant fresh[0].events == grown[@count].events
      or (at > 0 and begins_events and fresh[0].is_ahead(@packing, start, backlog))

    part = body.chunk_up_to(at, piece_bytes)
    slot.fill(@packing, if at == 0 { head } else { head[..0] }, part, @expected)
    if begins_events and at == 0 { slot.get_ahead(@packing, timeline, backlog) }
  })

  spec filled = @slots
  prove filled[..@count] == old @slots[..@count]
  var added: Size = 0
  for at in 0..cuts {
    invariant @count == old @count + at
      and @slots.size == filled.size
      and timeline.continues(old timeline)
    invariant added == end_of(head, body, piece_bytes, at) and added % word_size == 0
    invariant @have_added(old self, all[..added / word_size], start, timeline.progress())
    invariant every slot in @slots[..@count] { slot.is_placed(@packing) }
    invariant @slots[0] == filled[0]
      or (old @count == 0 and @slots[0] == Slot { ..filled[0], period_start: start.period_start })

    prove @slots[@count].is_filled(@packing, piece_of(head, body, piece_bytes, at))
    if not @slots[@count].can_follow(@packing, timeline) { break }

    spec (earlier, middle) = (self, timeline.progress())
    spec end = end_of(head, body, piece_bytes, at + 1)
    spec more = all[added / word_size..end / word_size]
    proof words_of_piece(@packing, head, body, piece_bytes, at)
    @slots[@count].place(proof_only(@packing), edit timeline)
    @count += 1
    proof stream_join(start, all[..added / word_size], more, timeline.period, @packing.detectors)
    prove all[..end / word_size] == all[..added / word_size] + more
    prove every position, detector in @packing.detectors {
      @times(position)
        == earlier.times(position) + middle.timestamps(more, timeline.period, detector)
    }

    added = head.size + min((at + 1) * piece_bytes, body.size)
  }

  added
}

// Takes every timestamp from the channels and the pieces, as a list for each detector.
internal fn Pieces.take_lists(edit self, edit channels: Channels) -> List<List<Int>> {
  proved require @go_with(channels)
  claim @is_empty() and @packing == old @packing
  claim channels.is_valid()
    and channels.detectors == old channels.detectors
    and result.size == channels.all.size
  claim every at, channel in channels.all {
    result[at] == (old channels.all)[at].held() + (old self).times(at) and channel.held().is_empty()
  }

  claim if (old self).size() <= counts.max_size { counts.too_many never called }

  @expected = :by_detector
  is_packing = @count > 0  // If so, the next lists will be allocated once their sizes are known.
  @move_to(edit channels)
  channels.take_lists(reserves: not is_packing)
}

// Appends every photon's timestamp to its detector's channel.
internal fn Pieces.move_to(edit self, edit channels: Channels) {
  proved require @go_with(channels)
  claim @is_empty() and @packing == old @packing
  claim channels.is_valid() and channels.detectors == old channels.detectors
  claim every at, channel in channels.all {
    channel.held() == (old channels.all)[at].held() + (old self).times(at)
  }

  claim if (old self).size() <= counts.max_size { counts.too_many never called }

  if @count == 0 { return }

  @slots[0].events = []
  proof same_times(old @slots[..@count], @slots[..@count])
  @arrange(:by_detector)
  prove @size() == (old self).size()  // So the counts below are within the size that it began with.
  slots = @slots[..@count]
  edit all = channels.all[..]
  for position, edit channel in all {
    more = slots.sum(slot => i128(slot.count_of(@packing, position)))
    prove more <= slots.sum(slot => slot.piece.size)
    channel.times.reserve(counts.size_of(more))
  }

  append_to_all(slots, @packing, edit all)
  @clear()
}

fn append_to_all(slots: [Slot], packing: Packing, edit channels: [Channel]) {
  proved require every slot in slots { slot.is_placed(packing) and slot.order is :by_detector }
  proved require channels.size == packing.detectors.size
  claim every at, channel in channels {
    channel.has_gained((old channels)[at], times_of_all(slots, at))
  }

  // A single piece isn't worth sharing between threads.
  channels.parallel_chunks(
    if slots.size == 1 { channels.size } else { 1 },
    (first, edit some_channels) => {
      invariant every at, channel in channels {
        channel.has_gained(
          (old channels)[at],
          if at < first { times_of_all(slots, at) } else { [] },
        )
      }

      append_to_channels(slots, packing, first, edit some_channels)
    },
  )
}

// Appends the slots' timestamps to the channels from position `first` on.
inline fn append_to_channels(
  slots: [Slot],
  packing: Packing,
  first: Int,
  edit channels: [Channel],
) {
  proved require every slot in slots { slot.is_placed(packing) and slot.order is :by_detector }
  proved require 0 <= first and first + channels.size <= packing.detectors.size
  claim every at, channel in channels {
    channel.has_gained((old channels)[at], times_of_all(slots, first + at))
  }

  for at, edit channel in channels {
    for done, slot in slots {
      invariant channel.has_gained((old channels)[at], times_of_all(slots[..done], first + at))

      slot.append_times(packing, first + at, edit channel.times)
    }
  }
}

// It keeps enough slots for the next call of `add`, and frees any that a backlog needed.
fn Pieces.clear(edit self) {
  @count = 0
  @slots.truncate(max_cuts)
}

// Takes the events that are earlier than `limit`, from the channels and the pieces, as one ordered
// list. The later ones are left in the channels.
internal fn Pieces.take_before(edit self, limit: Int, edit channels: Channels) -> List<Event> {
  proved require @go_with(channels)
  proved require every at, channel in channels.all { are_times(channel.held() + @times(at)) }
  claim @is_empty() and @packing == old @packing
  claim channels.is_valid() and channels.detectors == old channels.detectors
  claim is_ordered(result, channels.detectors) and every event in result { event.time < limit }
  claim every at, channel in channels.all {
    times_of(result, channels.detectors[at].number) + channel.held()
      == (old channels.all)[at].held() + (old self).times(at)
  }

  claim if (old channels).backlog() + (old self).size() <= counts.max_size {
    counts.too_many never called
  }

  claim every channel in channels.all {
    every time in channel.held() { time >= limit }
  }

  @expected = :by_time
  if @count == 0 { return channels.take_before(limit) }

  size = counts.size_of(@slots[..@count].sum(slot => i128(slot.piece.size)))
  backlog = channels.waiting()
  if size <= backlog or not @can_join() {
    spec (earlier, earlier_channels) = (self, channels)
    @move_to(edit channels)

    // Moving the photons doesn't change how many there are.
    proof counts_moved(earlier, earlier_channels, channels)
    return channels.take_before(limit)
  }

  @arrange(:by_time)
  var events = @join(backlog, size, edit channels)
  @clear()
  ready = events.partition_point(event => event.time < limit)
  proof splits_at_limit(events, channels.detectors, limit, ready)
  put_back(events[ready..], edit channels)
  events.truncate(ready)
  events
}

// Takes every event from the channels, which have `backlog`, and from the sorted pieces, which have
// `size`. The slots still have to be cleared.
inline fn Pieces.join(
  edit self,
  backlog: Size,
  size: Size,
  edit channels: Channels,
) -> List<Event> {
  spec detectors = old @packing.detectors
  proved require @go_with(channels) and @count > 0 and backlog == channels.backlog()
  proved require every slot in @slots[..@count] { slot.order is :by_time }
  proved require every at, channel in channels.all { are_times(channel.held() + @times(at)) }
  claim @packing == old @packing and @slots.size > 0 and @slots[0].events.is_empty()
  claim channels.is_valid()
    and channels.detectors == detectors
    and every channel in channels.all { channel.held().is_empty() }
  claim is_ordered(result, detectors) and every at, detector in detectors {
    times_of(result, detector.number) == (old channels.all)[at].held() + (old self).times(at)
  }

  claim if backlog <= counts.max_size { counts.too_many never called }

  spec slots = @slots[..@count]
  spec all = channels.all

  edit first = @slots[0]
  first.events.reserve_exact(backlog + size - first.events.size)
  if first.events.is_empty() { first.begin_events(@packing, backlog) }
  var events = first.events.take()
  spec begun = events[backlog..]
  waiting = channels.take_before(Int.max_value())
  prove every at, channel in channels.all { channel.held().is_empty() } by {
    if channel.held().size > 0 {
      prove channel.held()[0] == all[at].held()[times_of(waiting, detectors[at].number).size]
    }
  }

  proof backlog_is_taken(old channels, waiting)
  events[..backlog].copy_from(waiting)
  merge_at(backlog, edit events, channels)
  prove every at, detector in detectors {
    times_of(events, detector.number) == all[at].held() + times_of_all(slots[..1], at)
  } by {
    one_more_slot(@packing, all[at].held(), slots, 0, waiting, begun, events, at)
  }

  for at in 1..@count {
    seam = events.size
    spec earlier = events
    @slots[at].append_events(@packing, edit events)
    spec more = events[seam..]
    merge_at(seam, edit events, channels)
    prove every position, detector in detectors {
      times_of(events, detector.number)
        == all[position].held() + times_of_all(slots[..at + 1], position)
    } by {
      one_more_slot(@packing, all[position].held(), slots, at, earlier, more, events, position)
    }
  }

  events
}

// Joining a piece takes a step for each event that it overlaps. So that this can't become
// quadratic, it may only overlap its neighbor, or a backlog that's smaller than the pieces.
fn Pieces.can_join(self) -> Bool {
  proved require 0 < @count <= @slots.size
    and every slot in @slots[..@count] { slot.is_valid(@packing) }

  slots = @slots[..@count]
  slots.all(slot => slot.order is not :by_detector)
    and slots[..@count - 1].all(slot => slot.duration(@packing) > @packing.spread)
}

fn Pieces.arrange(edit self, order: Order) {
  proved require @count <= @slots.size and order is not :as_read
  proved require every slot in @slots[..@count] {
    slot.is_placed(@packing) and not (slot.order is :by_detector and order is :by_time)
  }

  claim self == Pieces { ..old self, slots: @slots } and @slots.size == old @slots.size
  claim every at, slot in @slots[..@count] {
    slot.is_placed(@packing) and slot.order == order and slot.has_photons_of((old @slots)[at])
  }

  claim every position: Int { @times(position) == (old self).times(position) }

  edit slots = @slots[..@count]
  if slots.any(slot => slot.order != order) {
    slots.parallel_each((at, edit slot) => { slot.arrange(@packing, order) })
  }
}
