// Why the slots together hold each detector's timestamps, in order.

part of pieces

spec fn times_of_all(slots: [Slot], position: Int) -> [Int] {
  last = slots.last() else return []
  times_of_all(slots[..slots.size - 1], position) + last.times(position)
}

// Whether it's valid, and all its periods are within the limit on times.
spec fn Slot.is_placed(self, packing: Packing) -> Bool {
  @is_valid(packing)
    and @period_start + (@piece.outline.total_wraps + 1) * packing.format.period
      <= timeline.max_ticks
}

spec fn Slot.has_its_words(self, packing: Packing) -> Bool {
  photons = digest_of(@piece.outline.words).photons
  @is_valid(packing)
    and digest.are_listed(photons, packing.detectors)
    and every position in 0..packing.detectors.size {
      times_at(@stamps, position) == times_at(piece.stamps_of(packing, photons), position)
    }
}

spec fn Slot.is_filled(self, packing: Packing, bytes: [u8]) -> Bool {
  not @is_read
    or (@has_its_words(packing) and @piece.outline.words == words_in(packing.format.layout, bytes))
}

spec fn Slot.is_ahead(self, packing: Packing, start: Progress, backlog: Int) -> Bool {
  @is_read
    and digest_of(@piece.outline.words).can_follow(start, packing.format.period)
    and @period_start == start.period_start
    and @has_begun(packing, backlog)
}

// How many bytes the first `pieces` pieces have.
spec fn end_of(head: [u8], body: [u8], piece_bytes: Int, pieces: Int) -> Int {
  if pieces <= 0 { 0 } else { head.size + min(pieces * piece_bytes, body.size) }
}

spec fn piece_of(head: [u8], body: [u8], piece_bytes: Int, at: Int) -> [u8] {
  (start, end) = (at * piece_bytes, min((at + 1) * piece_bytes, body.size))
  (if at == 0 { head } else { head[..0] }) + if 0 <= start <= end { body[start..end] } else { [] }
}

proof fn words_of_piece(packing: Packing, head: [u8], body: [u8], piece_bytes: Int, at: Int) {
  spec start = end_of(head, body, piece_bytes, at)
  spec end = end_of(head, body, piece_bytes, at + 1)
  spec layout = packing.format.layout

  require head.size % word_size == 0, body.size % word_size == 0, piece_bytes % word_size == 0
  require 0 <= at < max_cuts, 0 <= piece_bytes, at * piece_bytes <= body.size

  claim 0 <= start <= end <= head.size + body.size and end % word_size == 0
  claim words_in(layout, piece_of(head, body, piece_bytes, at))
    == words_in(layout, head + body)[start / word_size..end / word_size]

  prove start % word_size == 0 and end % word_size == 0 and 0 <= start <= end by { cases at }
  prove piece_of(head, body, piece_bytes, at)
      == (head + body)[start / word_size * word_size..end / word_size * word_size] by {
    cases at
  }

  words_of_part(layout, head + body, start / word_size, end / word_size)
}

proof fn stamps_have_times(packing: Packing, photons: [digest.Photon], origin: Int, position: Int) {
  require 0 <= position < packing.detectors.size
  claim after(origin, times_at(piece.stamps_of(packing, photons), position))
    == times_in(photons, origin, packing.format.period, packing.detectors[position])
  decreases photons.size

  if photons.last() is some(last) {
    stamps_have_times(packing, photons[..photons.size - 1], origin, position)
    prove photons == photons[..photons.size - 1] + [last]
    prove (position_in(packing.detectors, last.number) == position)
      == (last.number == packing.detectors[position].number)
  }
}

proof fn sound_times_ascend(packing: Packing, photons: [digest.Photon], position: Int) {
  spec times = times_at(piece.stamps_of(packing, photons), position)

  require digest.are_sound(photons, packing.format.period), 0 <= position < packing.detectors.size

  claim ascends(times)
  claim every time in times {
    time
      <= photons[photons.size - 1].ticks(packing.format.period) - packing.detectors[position].delay
  }

  decreases photons.size

  if photons.last() is some(last) {
    earlier = photons[..photons.size - 1]
    stamp = piece.stamp_for(packing, last)
    sound_times_ascend(packing, earlier, position)

    prove times
      == times_at(piece.stamps_of(packing, earlier), position)
        + if stamp.position == position { [stamp.time] } else { [] }
  }
}

proof fn reading_is_valid(slot: Slot, packing: Packing) {
  spec photons = digest_of(slot.piece.outline.words).photons

  require slot.piece.is_as_read(packing),
    slot.order is :as_read,
    slot.stamps == piece.stamps_of(packing, photons)

  require slot.piece.outline.words.size <= piece.max_words

  claim slot.is_valid(packing)

  prove every position in 0..packing.detectors.size {
    ascends(times_at(slot.stamps, position))
  } by {
    sound_times_ascend(packing, photons, position)
  }
}

proof fn same_times(a: [Slot], b: [Slot]) {
  require a.size == b.size
  require every at, slot in b {
    every position: Int { slot.times(position) == a[at].times(position) }
  }

  claim every position: Int { times_of_all(b, position) == times_of_all(a, position) }
  decreases a.size

  if a.size > 0 { same_times(a[..a.size - 1], b[..b.size - 1]) }
}

proof fn earlier_slots_come_first(slots: [Slot], count: Int, position: Int) {
  require 0 <= count <= slots.size
  claim times_of_all(slots[..count], position).is_prefix_of(times_of_all(slots, position))
  decreases slots.size

  if count < slots.size {
    earlier_slots_come_first(slots[..slots.size - 1], count, position)
  }
}

proof fn one_more_slot(
  packing: Packing,
  held: [Int],
  slots: [Slot],
  at: Int,
  earlier: [Event],
  more: [Event],
  events: [Event],
  position: Int,
) {
  spec number = packing.detectors[position].number

  require 0 <= at < slots.size,
    0 <= position < packing.detectors.size,
    are_times(held + times_of_all(slots, position))
  require times_of(earlier, number) == held + times_of_all(slots[..at], position),
    slots[at].are_events(packing, more)
  require is_ordered(events, packing.detectors), is_permutation(events, earlier + more)

  claim times_of(events, number) == held + times_of_all(slots[..at + 1], position)

  so_far = times_of_all(slots[..at + 1], position)
  prove times_of(earlier + more, number) == held + so_far
  earlier_slots_come_first(slots, at + 1, position)
  model.ordered_times_ascend(events, packing.detectors, number)
  only_one_order(times_of(events, number), held + so_far)
}

proof fn splits_at_limit(events: [Event], detectors: [Detector], limit: Int, ready: Int) {
  require is_ordered(events, detectors), 0 <= ready <= events.size
  require ready == 0 or events[ready - 1].time < limit,
    ready == events.size or events[ready].time >= limit
  claim is_ordered(events[..ready], detectors) and is_ordered(events[ready..], detectors)
  claim every event in events[..ready] { event.time < limit }
  claim every detector in detectors {
    times_of(events[..ready], detector.number) + times_of(events[ready..], detector.number)
        == times_of(events, detector.number)
      and every time in times_of(events[ready..], detector.number) { time >= limit }
  }

  prove events == events[..ready] + events[ready..]
}

// How many timestamps the slots have for the first detectors.
spec fn count_in(slots: [Slot], detectors: Int) -> Int {
  range_list(0, detectors).sum(at => times_of_all(slots, at).size)
}

proof fn counts_last_slot(slots: [Slot], detectors: Int) {
  require detectors >= 0 and slots.size > 0
  claim count_in(slots, detectors)
    == count_in(slots[..slots.size - 1], detectors)
      + slots[slots.size - 1].stamps.count(stamp => 0 <= stamp.position < detectors)
  decreases detectors

  if detectors > 0 { counts_last_slot(slots, detectors - 1) }
}

proof fn counts_slots(slots: [Slot], packing: Packing) {
  require every slot in slots { slot.is_valid(packing) }
  claim count_in(slots, packing.detectors.size) == slots.sum(slot => slot.piece.size)
  decreases slots.size

  if slots.last() is some(last) {
    counts_slots(slots[..slots.size - 1], packing)
    counts_last_slot(slots, packing.detectors.size)
  }
}

// Each photon that's held is one detector's timestamp.
pub proof fn counts_held(pieces: Pieces, channels: Channels) {
  require pieces.go_with(channels)
  claim channels.backlog() + pieces.size() == range_list(0, channels.all.size)
    .sum(at => (channels.all.get(at)?.held().size else 0) + pieces.times(at).size)

  counts_slots(pieces.slots[..pieces.count], pieces.packing)
}

proof fn counts_moved(pieces: Pieces, earlier: Channels, channels: Channels) {
  require pieces.go_with(earlier), channels.all.size == earlier.all.size
  require every at, channel in channels.all {
    channel.held() == earlier.all[at].held() + pieces.times(at)
  }

  claim channels.backlog() == earlier.backlog() + pieces.size()

  counts_held(pieces, earlier)
}
