// Holds the latest photons as keys, so that they're only widened when the caller takes them.
//
// They all came after the photons in the channels. So before any are added there, these have to be
// moved.

part slot, proofs/slot

import cpu/simd512
import ./channels { Channel, Channels }
import ./digest { digest_of, times_in }
import ./model { is_ordered, position_in, times_of }
import ./merge { Event }
import ./packing { Packing, Stamp, keys_compare_as_events, past_all_keys, word_size }
import ./piece { Piece, Segment, segment_size, stand_for, tile }
import ./proofs/cuts { ascends, only_one_order }
import ./separating { separate }
import ./sorting { Sorter }
import ./timeline { Ticks, Timeline }
import ./wide { lanes }

// Words are cut into this many pieces, unless those would be shorter than `min_piece_words`.
const max_cuts = 4
const min_piece_words = 2048

// A stream whose pieces keep being refused is left alone for up to this many calls of `add`.
const max_pause = 32

pub type Pieces {
  packing: Packing,
  slots: List<Slot> = [],
  count: Size = 0,  // The slots after these are only kept to save allocations.

  // What the caller last took. New pieces are put in that order while they're still in the cache.
  expected: Order = :as_read,

  refusals: Size = 0,  // How many calls of `add` in a row have had a piece refused.
  pause: Size = 0,     // How many more calls won't try.
}

pub fn Pieces.new(take packing: Packing) -> Pieces { Pieces { packing } }

// Adds the words of `head` and then `body`, up to the first piece that's refused or can't follow
// the timeline. Returns how many bytes that was.
pub fn Pieces.add(
  edit self,
  head: [u8],
  body: [u8],
  channels: Channels,
  edit timeline: Timeline,
) -> Size {
  if @pause > 0 {
    @pause -= 1
    return 0
  }

  added = @add_now(head, body, channels, edit timeline)
  if added == head.size + body.size {
    @refusals = 0
  } else {
    @pause = min(@refusals, max_pause)
    @refusals += 1
  }

  added
}

fn Pieces.add_now(
  edit self,
  head: [u8],
  body: [u8],
  channels: Channels,
  edit timeline: Timeline,
) -> Size {
  words = body.size / word_size
  cuts = (words / min_piece_words).clamp(1, max_cuts)
  piece_bytes = words.ceil_div(cuts) * word_size
  backlog = channels.waiting()

  // Only one thread can write a list, so it starts on that while the others are still sorting.
  begins_events = @expected is :by_time and @count == 0 and cuts > 1 and backlog < min_piece_words

  @slots.grow_to(@count + cuts, Slot {})
  edit fresh = @slots[@count..@count + cuts]

  // Each thread keeps the memory that it has used, so the large lists all come from this one.
  for edit slot in fresh { slot.piece.reserve(piece_bytes / word_size + 1) }
  if begins_events { fresh[0].events.reserve_exact(backlog + words + 1) }

  fresh.parallel_each((at, edit slot) => {
    part = body.chunk_up_to(at, piece_bytes)
    slot.is_read = slot.piece.read(@packing, if at == 0 { head } else { head[..0] }, part)
    slot.order = :as_read
    if not slot.is_read { return }

    slot.arrange(@packing, @expected)
    if begins_events and at == 0 and slot.piece.outline.can_follow(timeline) {
      slot.period_start = timeline.period_start
      slot.begin_events(@packing, backlog)
    }
  })

  var added: Size = 0
  for at, edit slot in fresh {
    if not (slot.is_read and slot.piece.outline.can_follow(timeline)) { break }
    slot.period_start = timeline.period_start
    slot.piece.outline.advance(edit timeline)
    @count += 1
    added = head.size + min((at + 1) * piece_bytes, body.size)
  }

  added
}

// Takes every timestamp from the channels and the pieces, as a list for each detector.
pub fn Pieces.take_lists(edit self, edit channels: Channels) -> List<List<Int>> {
  @expected = :by_detector
  is_packing = @count > 0  // If so, the next lists will be allocated once their sizes are known.
  @move_to(edit channels.all)
  channels.take_lists(reserves: not is_packing)
}

// Appends every photon's timestamp to its detector's channel.
pub fn Pieces.move_to(edit self, edit channels: [Channel]) {
  if @count == 0 { return }

  @slots[0].events = []
  @arrange(:by_detector)
  slots = @slots[..@count]
  for position, edit channel in channels {
    channel.times.reserve(slots.sum(slot => slot.count_of(@packing, position)))
  }

  // A single piece isn't worth sharing between threads.
  channels.parallel_chunks(
    if @count == 1 { channels.size } else { 1 },
    (first, edit some_channels) => {
      for at, edit channel in some_channels {
        for slot in slots { slot.append_times(@packing, first + at, edit channel.times) }
      }
    },
  )

  @clear()
}

// It keeps enough slots for the next call of `add`, and frees any that a backlog needed.
fn Pieces.clear(edit self) {
  @count = 0
  @slots.truncate(max_cuts)
}

// Takes the events that are earlier than `limit`, from the channels and the pieces, as one ordered
// list. The later ones are left in the channels.
pub fn Pieces.take_before(edit self, limit: Int, edit channels: Channels) -> List<Event> {
  @expected = :by_time
  if @count == 0 { return channels.take_before(limit) }

  size = @slots[..@count].sum(slot => slot.piece.size)
  backlog = channels.waiting()
  if size <= backlog or not @can_join() {
    @move_to(edit channels.all)
    return channels.take_before(limit)
  }

  @arrange(:by_time)

  edit first = @slots[0]
  first.events.reserve_exact(backlog + size - first.events.size)
  if first.events.is_empty() { first.begin_events(@packing, backlog) }
  var events = first.events.take()
  events[..backlog].copy_from(channels.take_before(Int.max_value()))
  channels.merge_at(backlog, edit events)
  for slot in @slots[1..@count] {
    seam = events.size
    slot.append_events(@packing, edit events)
    channels.merge_at(seam, edit events)
  }

  @clear()
  ready = events.partition_point(event => event.time < limit)
  channels.put_back(events[ready..])
  events.truncate(ready)
  events
}

// Joining a piece takes a step for each event that it overlaps. So that this can't become
// quadratic, it may only overlap its neighbor, or a backlog that's smaller than the pieces.
fn Pieces.can_join(self) -> Bool {
  slots = @slots[..@count]
  slots.all(slot => slot.order is not :by_detector)
    and slots[..@count - 1].all(slot => slot.duration(@packing) > @packing.spread)
}

fn Pieces.arrange(edit self, order: Order) {
  edit slots = @slots[..@count]
  if slots.any(slot => slot.order != order) {
    slots.parallel_each((_, edit slot) => slot.arrange(@packing, order))
  }
}
