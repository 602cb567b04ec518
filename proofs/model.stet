part of model

pub proof fn words_of_part(layout: Layout, bytes: [u8], first: Int, end: Int) {
  spec size = layout.word_bytes

  require 1 <= size <= 8, 0 <= first <= end, end * size <= bytes.size

  claim 0 <= first * size <= end * size and end <= bytes.size / size
  claim words_in(layout, bytes[first * size..end * size]) == words_in(layout, bytes)[first..end]
}

// Bytes can be cut after any whole word.
pub proof fn words_join(layout: Layout, a: [u8], b: [u8]) {
  spec size = layout.word_bytes

  require 1 <= size <= 8, a.size % size == 0

  claim words_in(layout, a + b) == words_in(layout, a) + words_in(layout, b)
}

pub proof fn times_of_join(a: [Event], b: [Event], number: Int) {
  claim times_of(a + b, number) == times_of(a, number) + times_of(b, number)
}

pub proof fn ordered_times_ascend(events: [Event], detectors: [Detector], number: Int) {
  require is_ordered(events, detectors)
  claim ascends(times_of(events, number))
  claim every time in times_of(events, number) { time <= events[events.size - 1].time }
  decreases events.size

  if events.size > 0 {
    ordered_times_ascend(events[..events.size - 1], detectors, number)
  }
}

pub proof fn ordered_join(a: [Event], b: [Event], detectors: [Detector]) {
  require is_ordered(a, detectors), is_ordered(b, detectors)
  require every x in a {
    every y in b { can_precede(x, y, detectors) }
  }

  claim is_ordered(a + b, detectors)
}

// Words can be decoded in two goes.
pub proof fn stream_join(
  start: Progress,
  a: [Word],
  b: [Word],
  period: Int,
  detectors: [Detector],
) {
  spec middle = start.after_all(a, period)
  claim start.after_all(a + b, period) == middle.after_all(b, period)
  claim start.accepts(a + b, period, detectors)
    == (start.accepts(a, period, detectors) and middle.accepts(b, period, detectors))
  claim every detector in detectors {
    start.timestamps(a + b, period, detector)
      == start.timestamps(a, period, detector) + middle.timestamps(b, period, detector)
  }

  decreases b.size

  if b.size > 0 { stream_join(start, a, b[..b.size - 1], period, detectors) }
}

// Good words never take the clock back, or past its limit, so each detector's timestamps ascend.
pub proof fn good_times_ascend(
  start: Progress,
  words: [Word],
  period: Int,
  detectors: [Detector],
  detector: Detector,
) {
  spec end = start.after_all(words, period)
  spec times = start.timestamps(words, period, detector)

  require period >= 1,
    start.accepts(words, period, detectors),
    start.period_start + period <= 1 << 62

  claim end.period_start >= start.period_start and end.last_photon >= start.last_photon
  claim end.period_start + period <= 1 << 62
  claim ascends(times) and every time in times {
    max(start.period_start, start.last_photon) <= time + detector.delay <= end.last_photon
      and time + detector.delay < 1 << 62
  }

  decreases words.size

  if words.size > 0 {
    good_times_ascend(start, words[..words.size - 1], period, detectors, detector)
  }
}

pub proof fn finds_good_start(words: [Word], good: [Word], period: Int, detectors: [Detector]) {
  require good.is_prefix_of(words), Progress {}.accepts(good, period, detectors)
  require if words.get(good.size) is some(word) {
    Progress {}.after_all(good, period).problem_with(word, period, detectors) is not none
  } else {
    true
  }

  claim good_start(words, period, detectors) == good
  claim good.size == words.size or not Progress {}.accepts(words, period, detectors)
  decreases words.size

  if good.size < words.size {
    finds_good_start(words[..words.size - 1], good, period, detectors)
  }
}

// More bytes never change the words that are already whole.
pub proof fn words_stay(layout: Layout, bytes: [u8], more: [u8]) {
  spec size = layout.word_bytes

  require 1 <= size <= 8

  claim words_in(layout, bytes).is_prefix_of(words_in(layout, bytes + more))
}

// No gap starts before the photon that the counter had already got to.
pub proof fn gaps_come_later(start: Progress, words: [Word], period: Int, detectors: [Detector]) {
  spec end = start.after_all(words, period)

  require start.accepts(words, period, detectors)

  claim end.last_photon >= start.last_photon and start.gaps.is_prefix_of(end.gaps)
  claim every at in start.gaps.size..end.gaps.size { end.gaps[at].first >= start.last_photon }

  decreases words.size

  if words.size > 0 {
    gaps_come_later(start, words[..words.size - 1], period, detectors)
  }
}

// No words that could follow would add a loss to the time that has been heard.
pub proof fn heard_time_is_final(stream: Stream, more: [Word]) {
  claim every tick: Int {
    if tick < stream.heard_until() and stream.could_go_on_with(more) {
      stream.would_be_lost(more, tick) == stream.is_lost(tick)
    }
  }

  (good, period) = (stream.good_words(), stream.period())
  stream_join(Progress {}, good, more, period, stream.detectors)
  if stream.could_go_on_with(more) {
    gaps_come_later(Progress {}.after_all(good, period), more, period, stream.detectors)
  }
}

spec fn is_photon_from(word: Word, detectors: [Detector]) -> Bool {
  word is :photon(number, _) and is_listed(detectors, number)
}

pub proof fn counts_timestamps(words: [Word], period: Int, detector: Detector) {
  claim Progress {}.timestamps(words, period, detector).size
    == words.count(word => word is :photon(number, _) and number == detector.number)
  decreases words.size

  if words.size > 0 { counts_timestamps(words[..words.size - 1], period, detector) }
}

// No word gives two detectors a timestamp.
pub proof fn counts_all_timestamps(words: [Word], period: Int, detectors: [Detector]) {
  require every at, detector in detectors {
    every earlier in 0..at { detectors[earlier].number != detector.number }
  }

  claim range_list(0, detectors.size).sum(
    at => Progress {}.timestamps(words, period, detectors.get(at) else Detector { number: 0 }).size
  ) == words.count(word => is_photon_from(word, detectors))
  decreases detectors.size

  if detectors.last() is some(last) {
    counts_all_timestamps(words, period, detectors[..detectors.size - 1])
    counts_timestamps(words, period, last)
  }
}

// Timestamps ascend, so a photon is ignored just when the previous one is too close.
pub proof fn only_previous_matters(earlier: [Int], time: Int, hold_off: Int) {
  spec is_ignored = earlier.last() is some(previous) and time - previous < hold_off

  require ascends(earlier + [time])

  claim without_afterpulses(earlier + [time], hold_off)
    == without_afterpulses(earlier, hold_off) + if is_ignored { [] } else { [time] }
}

// Later photons don't change which of the earlier ones are ignored.
pub proof fn heeded_stay(times: [Int], more: [Int], hold_off: Int) {
  spec (before, after) =
    (without_afterpulses(times, hold_off), without_afterpulses(times + more, hold_off))

  claim before.is_prefix_of(after) and every at in before.size..after.size { more.has(after[at]) }

  decreases more.size

  if more.size > 0 { heeded_stay(times, more[..more.size - 1], hold_off) }
}

// No gap ends before the counter's tick 0.
pub proof fn gaps_end_after_start(words: [Word], period: Int) {
  spec end = Progress {}.after_all(words, period)

  require period >= 1

  claim end.period_start >= 0 and every gap in end.gaps { gap.last >= 0 }

  decreases words.size

  if words.size > 0 { gaps_end_after_start(words[..words.size - 1], period) }
}
