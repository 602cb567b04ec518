// Why an Unpacker agrees with the model of its stream.

part of timetags

// The bytes after the last whole word.
spec fn left_over(bytes: [u8], word_size: Int) -> [u8] {
  require word_size >= 1

  bytes[bytes.size - bytes.size % word_size..]
}

spec fn has_decoded(decoder: Decoder, partial_word: [u8], bytes: [u8]) -> Bool {
  decoder.words == words_in(decoder.format.layout, bytes)
    and partial_word == left_over(bytes, decoder.format.word_size)
}

spec fn is_in_step(decoder: Decoder, partial_word: [u8], state: State, stream: Stream) -> Bool {
  decoder.is_valid()
    and decoder.format.layout == stream.layout
    and decoder.detectors() == stream.detectors
    and decoder.timeline.has_ended == (state is not :open)
    and match state {
      :open => not stream.is_finished and has_decoded(decoder, partial_word, stream.bytes)
      :finished => stream.is_finished and has_decoded(decoder, [], stream.bytes)
      :failed(error) => decoder.stopped_in(stream.words(), error)
        or (stream.is_finished
          and has_decoded(decoder, partial_word, stream.bytes)
          and not partial_word.is_empty()
          and error.word == decoder.words.size
          and error.problem is :partial_word)
    }
}

proof fn agrees_with_stream(decoder: Decoder, partial_word: [u8], state: State, stream: Stream) {
  require is_in_step(decoder, partial_word, state, stream)
  claim stream.good_words() == decoder.words
  claim stream.problem() == if state is :failed(error) { error.problem } else { none }
  claim stream.has_ended() == decoder.timeline.has_ended
    and stream.progress() == decoder.timeline.progress()
  claim every at in 0..stream.detectors.size { stream.timestamps(at) == decoder.timestamps(at) }
  claim every tick: Int {
    covers(decoder.timeline.log.reported(), tick) == stream.is_lost(tick)
  }

  claim stream.history() == history_of(decoder, state is :finished)

  model.finds_good_start(stream.words(), decoder.words, stream.period(), stream.detectors)
  prove stream.history().timestamps == history_of(decoder, state is :finished).timestamps
}

proof fn totals_only_grow(
  talliers: [Tallier],
  earlier: Decoder,
  decoder: Decoder,
  was: State,
  state: State,
) {
  spec (before, after) =
    (history_of(earlier, was is :finished), history_of(decoder, state is :finished))

  require before == after or (was is :open and tallier.follows(decoder, earlier))

  claim every one in talliers { is_no_lower(one.plan.tally, after, before) }

  if before != after {
    tallier.history_goes_on(earlier, decoder, state is :finished)
    prove every one in talliers { is_no_lower(one.plan.tally, after, before) } by {
      history.nothing_falls(before, after, one.plan.tally)
    }
  }
}

proof fn heard_time_is_safe(stream: Stream, tick: Int) {
  require tick < stream.heard_until(), not stream.is_lost(tick)
  require Int.min_value() <= tick <= Int.max_value()
  claim not stream.may_have_dropped(tick)

  prove every more: List<Word> {
    not (stream.could_go_on_with(more) and stream.would_be_lost(more, tick))
  } by {
    model.heard_time_is_final(stream, more)
  }
}

proof fn drops_change_nothing(stream: Stream, truth: History, one: Tally, totals: Totals) {
  spec seen = stream.history()

  require stream.could_have_come_from(truth), seen.has_totals(one, totals), one.width >= 1
  require history.is_sound(seen), stream.period() >= 1, one.hold_off <= 1 << 60

  claim truth.has_totals(one, totals)

  prove every time in seen.start..seen.end {
    if history.is_clear(seen, one, time) { is_safe(stream, one, time) }
  } by {
    clear_time_is_safe(stream, one, time)
  }

  prove every number in model.named_in(one) {
    history.in_clear(truth.heeded(one, number), seen, one)
      == history.in_clear(seen.heeded(one, number), seen, one)
  } by {
    drops_hold_off_nothing(stream, one, truth.photons(number))
    drops_hold_off_nothing(stream, one, seen.photons(number))
  }

  history.only_clear_count(seen, truth, one)
}

// Whether no photon can have been dropped at this time, or less than the hold-off before it.
spec fn is_safe(stream: Stream, one: Tally, time: Int) -> Bool {
  every tick in time - history.shadow(one)..time + 1 { not stream.may_have_dropped(tick) }
}

proof fn clear_time_is_safe(stream: Stream, one: Tally, time: Int) {
  spec seen = stream.history()

  require history.is_clear(seen, one, time), history.is_sound(seen)
  require stream.period() >= 1, one.hold_off <= 1 << 60

  claim is_safe(stream, one, time)

  model.gaps_end_after_start(stream.good_words(), stream.period())
  prove every tick in time - history.shadow(one)..time + 1 {
    not stream.may_have_dropped(tick)
  } by {
    // A loss that starts before the window goes on into it.
    prove seen.is_observed(max(tick, seen.start))
    heard_time_is_safe(stream, tick)
  }
}

proof fn drops_hold_off_nothing(stream: Stream, one: Tally, times: [Int]) {
  spec seen = stream.history()

  require every time in seen.start..seen.end {
    if history.is_clear(seen, one, time) { is_safe(stream, one, time) }
  }

  claim history.in_clear(model.without_afterpulses(times, one.hold_off), seen, one)
    == history.in_clear(
      model.without_afterpulses(stream.surely_kept(times), one.hold_off),
      seen,
      one,
    )

  decreases times.size

  if times.last() is some(last) {
    earlier = times[..times.size - 1]
    drops_hold_off_nothing(stream, one, earlier)
    prove if history.is_clear(seen, one, last) {
      model.holds_off(earlier, last, one.hold_off)
        == model.holds_off(stream.surely_kept(earlier), last, one.hold_off)
    }
  }
}

// Whether the events are earlier than every photon that's waiting, or is still to come.
spec fn come_first(events: [Event], decoder: Decoder) -> Bool {
  every event in events {
    event.time < decoder.timeline.horizon() and every at in 0..decoder.detectors().size {
      every time in decoder.held(at) { event.time < time }
    }
  }
}

proof fn stay_first(events: [Event], earlier: Decoder, decoder: Decoder) {
  require tallier.follows(decoder, earlier), come_first(events, earlier)
  claim come_first(events, decoder)

  more = decoder.words[earlier.words.size..]
  period = decoder.format.period
  start = earlier.progress()
  prove decoder.words == earlier.words + more
  model.stream_join(model.Progress {}, earlier.words, more, period, decoder.detectors())
  model.good_times_ascend(start, more, period, decoder.detectors(), decoder.detectors()[0])
  prove decoder.timeline.horizon() >= earlier.timeline.horizon()
  prove every at in 0..decoder.detectors().size {
    every time in decoder.held(at) {
      earlier.held(at).has(time) or time >= earlier.timeline.horizon()
    }
  } by {
    detector = decoder.detectors()[at]
    model.good_times_ascend(start, more, period, decoder.detectors(), detector)
  }
}

proof fn losses_come_later(earlier: Decoder, decoder: Decoder) {
  spec before = earlier.timeline.progress()
  spec after = decoder.timeline.progress()
  spec shortest = shortest_delay(earlier.detectors())
  spec longest = longest_delay(earlier.detectors())

  require tallier.follows(decoder, earlier)

  claim after.last_photon >= before.last_photon and every tick: Int {
    if tick < before.last_photon - longest {
      model.is_lost(after.gaps, tick, shortest, longest)
        == model.is_lost(before.gaps, tick, shortest, longest)
    }
  }

  more = decoder.words[earlier.words.size..]
  model.stream_join(
    model.Progress {},
    earlier.words,
    more,
    decoder.format.period,
    decoder.detectors(),
  )
  model.gaps_come_later(before, more, decoder.format.period, decoder.detectors())
}

proof fn come_next(released: [Event], events: [Event], earlier: Decoder, decoder: Decoder) {
  spec detectors = earlier.detectors()
  spec limit = earlier.timeline.horizon()

  require come_first(released, earlier),
    is_ordered(released, detectors),
    is_ordered(events, detectors)
  require decoder.is_like(earlier),
    decoder.timeline == earlier.timeline,
    every event in events { event.time < limit }
  require every at, detector in detectors {
    times_of(events, detector.number) + decoder.held(at) == earlier.held(at)
      and every time in decoder.held(at) { time >= limit }
  }

  claim is_ordered(released + events, detectors) and come_first(released + events, decoder)

  prove every event in events {
    earlier.held(model.position_in(detectors, event.detector)).has(event.time)
  }
}

proof fn word_is_still_partial(layout: Layout, earlier: [u8], chunk: [u8]) {
  spec size = layout.word_bytes

  require 1 <= size <= 8, earlier.size % size + chunk.size < size

  claim words_in(layout, earlier + chunk) == words_in(layout, earlier)
  claim left_over(earlier + chunk, size) == left_over(earlier, size) + chunk
}

proof fn chunk_has_words(
  layout: Layout,
  earlier: [u8],
  chunk: [u8],
  head: [u8],
  body: [u8],
  tail: [u8],
) {
  spec size = layout.word_bytes

  require 1 <= size <= 8, left_over(earlier, size) + chunk == head + body + tail
  require head.size % size == 0, body.size % size == 0, tail.size < size

  claim words_in(layout, earlier + chunk)
    == words_in(layout, earlier) + words_in(layout, head + body)
  claim left_over(earlier + chunk, size) == tail

  whole = earlier[..earlier.size - earlier.size % size]
  prove whole.size % size == 0
    and (whole.size + head.size + body.size) % size == 0
    and (earlier.size + chunk.size) % size == tail.size

  word_is_still_partial(layout, whole, left_over(earlier, size))
  word_is_still_partial(layout, whole + (head + body), tail)
  model.words_join(layout, whole, head + body)
}
