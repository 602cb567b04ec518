// What the package should do, a word at a time. Only claims use this, and none of it is compiled.
// It shares no logic with the code that's proved against it, and should stay that way.

part proofs/model

import ./decoder { Problem }
import ./layout { Detector, Field, Layout, Marker, SetupError }
import ./merge { Event }
import ./proofs/cuts { ascends }
import ./tally { Tally, TallyError, TallyProblem, Totals }
import ./words { Word }

// Whether a layout and its detectors are accepted.
pub spec fn is_valid_setup(layout: Layout, detectors: [Detector]) -> Bool {
  is_valid(layout) and are_valid(detectors, (1 << layout.detector.width) - 1)
}

// Whether the error is a right one. The detectors are only blamed if the layout is valid.
pub spec fn is_wrong_with_setup(error: SetupError, layout: Layout, detectors: [Detector]) -> Bool {
  if is_valid(layout) {
    is_wrong_with_detectors(error, detectors, (1 << layout.detector.width) - 1)
  } else {
    is_wrong_with_layout(error, layout)
  }
}

// The layouts that README.md allows.
pub spec fn is_valid(layout: Layout) -> Bool {
  1 <= layout.word_bytes <= 8
    and fits(layout.detector, layout.word_bytes, 0, 16)
    and fits(layout.clock, layout.word_bytes, 1, 32)
    and not overlap(layout.detector, layout.clock)
    and 1 <= period_of(layout) <= 1 << layout.clock.width
    and every at, marker in layout.markers {
      is_valid_marker(marker, layout.word_bytes)
        and every earlier in 0..at { not hides(layout.markers[earlier], marker) }
    }
}

// The detectors that README.md allows.
pub spec fn are_valid(detectors: [Detector], highest_number: Int) -> Bool {
  detectors.size > 0 and every at, detector in detectors {
    0 <= detector.number <= highest_number
      and -(1 << 60) <= detector.delay <= 1 << 60
      and every earlier in 0..at { detectors[earlier].number != detector.number }
  }
}

// Whether the error names something that's really wrong with the layout.
pub spec fn is_wrong_with_layout(error: SetupError, layout: Layout) -> Bool {
  bytes = layout.word_bytes
  match error {
    :word_size => not (1 <= bytes <= 8)
    :detector_field => not fits(layout.detector, bytes, 0, 16)
    :clock_field => not fits(layout.clock, bytes, 1, 32)
    :fields_overlap => overlap(layout.detector, layout.clock)
    :period => not (1 <= period_of(layout) <= 1 << max(layout.clock.width, 0))
    :marker_pattern(at) =>
      layout.markers.get(at) is some(marker) and not has_valid_pattern(marker, bytes)
    :marker_count(at) =>
      layout.markers.get(at) is some(marker) and not has_valid_count(marker, bytes)
    :marker_hidden(at) => layout.markers.get(at) is some(marker)
      and any earlier in layout.markers[..at] { hides(earlier, marker) }
    else => false
  }
}

// Whether the error names something that's really wrong with the detectors.
pub spec fn is_wrong_with_detectors(
  error: SetupError,
  detectors: [Detector],
  highest_number: Int,
) -> Bool {
  match error {
    :no_detectors => detectors.is_empty()
    :detector_number(at) =>
      detectors.get(at) is some(one) and not (0 <= one.number <= highest_number)
    :detector_repeated(at) =>
      detectors.get(at) is some(one) and is_listed(detectors[..at], one.number)
    :delay(at) => detectors.get(at) is some(one) and one.delay.abs() > 1 << 60
    else => false
  }
}

pub spec fn fits(field: Field, word_bytes: Int, min_width: Int, max_width: Int) -> Bool {
  min_width <= field.width <= max_width and 0 <= field.lowest_bit <= 8 * word_bytes - field.width
}

pub spec fn overlap(a: Field, b: Field) -> Bool {
  max(a.lowest_bit, b.lowest_bit) < min(a.lowest_bit + a.width, b.lowest_bit + b.width)
}

pub spec fn is_valid_marker(marker: Marker, word_bytes: Int) -> Bool {
  has_valid_pattern(marker, word_bytes) and has_valid_count(marker, word_bytes)
}

pub spec fn has_valid_pattern(marker: Marker, word_bytes: Int) -> Bool {
  marker.mask < 1 << (8 * max(word_bytes, 0)) and matches(marker, marker.value)
}

pub spec fn has_valid_count(marker: Marker, word_bytes: Int) -> Bool {
  if marker.meaning is :rollovers(count) { fits(count, word_bytes, 1, 32) } else { true }
}

pub spec fn hides(earlier: Marker, later: Marker) -> Bool {
  opaque

  every word: u64 { matches(earlier, word) or not matches(later, word) }
}

pub spec fn value_of(field: Field, word: u64) -> u32 {
  if not (0 <= field.lowest_bit < 64 and 1 <= field.width <= 32) { return 0 }
  u32((word >> field.lowest_bit) % (1 << field.width))
}

pub spec fn matches(marker: Marker, word: u64) -> Bool { (word & marker.mask) == marker.value }

// A word is the first of the markers that it matches, or a photon if it matches none.
pub spec fn meaning_of(layout: Layout, word: u64) -> Word {
  opaque

  match layout.markers.find_where(marker => matches(marker, word)) {
    some(at) => meaning_as(layout.markers[at], word)
    none => :photon(value_of(layout.detector, word), value_of(layout.clock, word))
  }
}

pub spec fn meaning_as(marker: Marker, word: u64) -> Word {
  match marker.meaning {
    :rollover => :rollovers(1)
    :rollovers(count) => :rollovers(value_of(count, word))
    :loss => :loss
    :ignored => :rollovers(0)
  }
}

// The number that a word's bytes stand for.
pub spec fn number_in(layout: Layout, bytes: [u8]) -> u64 {
  opaque

  number = match layout.byte_order {
    :little_endian => little_endian(bytes)
    :big_endian => big_endian(bytes)
  }

  if number < 1 << 64 { u64(number) } else { 0 }
}

// The whole words in some bytes.
pub spec fn words_in(layout: Layout, bytes: [u8]) -> [Word] {
  opaque

  require layout.word_bytes >= 1
  claim result.size == bytes.size / layout.word_bytes
  claim every at, word in result { word == meaning_of(layout, number_at(layout, bytes, at)) }

  range_list(0, bytes.size / layout.word_bytes)
    .map(at => meaning_of(layout, number_at(layout, bytes, at)))
}

pub spec fn number_at(layout: Layout, bytes: [u8], index: Int) -> u64 {
  (start, end) = (index * layout.word_bytes, (index + 1) * layout.word_bytes)
  if 0 <= start <= end <= bytes.size { number_in(layout, bytes[start..end]) } else { 0 }
}

pub spec fn period_of(layout: Layout) -> Int {
  layout.period else (1 << max(layout.clock.width, 0))
}

// The counter may have dropped photons from its tick `first` to its tick `last`, both included.
pub spec data Gap { first: Int, last: Int }

// How far the counter has got, on its own clock.
pub spec data Progress {
  period_start: Int = 0,
  last_photon: Int = 0,
  is_losing: Bool = false,  // Whether a loss marker has come since the last photon.
  gaps: List<Gap> = [],
}

pub spec fn Progress.now(self) -> Int { max(@period_start, @last_photon) }

// A gap runs from the photon before a loss marker to the photon after it.
pub spec fn Progress.after_photon(self, ticks: Int) -> Progress {
  gaps = if @is_losing { @gaps + [Gap { first: @last_photon, last: ticks }] } else { @gaps }
  Progress { period_start: @period_start, last_photon: ticks, is_losing: false, gaps }
}

pub spec fn Progress.after(self, word: Word, period: Int) -> Progress {
  match word {
    :photon(_, clock) => @after_photon(@period_start + clock)
    :rollovers(count) => Progress { ..self, period_start: @period_start + count * period }
    :loss => Progress { ..self, is_losing: true }
  }
}

pub spec fn Progress.after_all(self, words: [Word], period: Int) -> Progress {
  last = words.last() else return self
  @after_all(words[..words.size - 1], period).after(last, period)
}

// Returns what's wrong with the next word, if anything is.
pub spec fn Progress.problem_with(
  self,
  word: Word,
  period: Int,
  detectors: [Detector],
) -> Problem? {
  match word {
    :photon(number, _) if not is_listed(detectors, number) => :unknown_detector(number)
    :photon(_, clock) if clock >= period => :clock_out_of_range
    :photon(_, clock) if @period_start + clock < @last_photon => :clock_ran_backward
    :rollovers(count) if @period_start + (count + 1) * period > 1 << 62 => :time_limit
    else => none
  }
}

pub spec fn is_listed(detectors: [Detector], number: Int) -> Bool {
  any detector in detectors { detector.number == number }
}

pub spec fn shortest_delay(detectors: [Detector]) -> Int {
  claim every detector in detectors { result <= detector.delay }
  claim detectors.is_empty() or any detector in detectors { result == detector.delay }

  last = detectors.last() else return 0
  if detectors.size == 1 {
    last.delay
  } else {
    min(shortest_delay(detectors[..detectors.size - 1]), last.delay)
  }
}

pub spec fn longest_delay(detectors: [Detector]) -> Int {
  claim every detector in detectors { result >= detector.delay }
  claim detectors.is_empty() or any detector in detectors { result == detector.delay }

  last = detectors.last() else return 0
  if detectors.size == 1 {
    last.delay
  } else {
    max(longest_delay(detectors[..detectors.size - 1]), last.delay)
  }
}

// Where a detector is in the list.
pub spec fn position_in(detectors: [Detector], number: Int) -> Int {
  opaque

  claim 0 <= result <= detectors.size
  claim result == detectors.size or detectors[result].number == number
  claim every at in 0..result { detectors[at].number != number }

  detectors.find_where(detector => detector.number == number) else detectors.size
}

// Whether nothing is wrong with any of the next words.
pub spec fn Progress.accepts(self, words: [Word], period: Int, detectors: [Detector]) -> Bool {
  last = words.last() else return true
  earlier = words[..words.size - 1]
  @accepts(earlier, period, detectors)
    and @after_all(earlier, period).problem_with(last, period, detectors) is none
}

// The timestamps of one detector's photons among the next words.
pub spec fn Progress.timestamps(self, words: [Word], period: Int, detector: Detector) -> [Int] {
  last = words.last() else return []
  earlier = words[..words.size - 1]
  @timestamps(earlier, period, detector) + match last {
    :photon(number, clock) if number == detector.number => [
      @after_all(earlier, period).period_start + clock - detector.delay,
    ]
    else => []
  }
}

// If no photon follows the marker, it runs to the end of the last period.
pub spec fn Progress.at_end(self, period: Int) -> Progress {
  if not @is_losing { return self }

  gap = Gap { first: @last_photon, last: @period_start + period - 1 }
  Progress { ..self, is_losing: false, gaps: @gaps + [gap] }
}

// Whether a photon that was dropped in a gap could have had this timestamp, for some delay from the
// shortest to the longest.
pub spec fn is_lost(gaps: [Gap], timestamp: Int, shortest: Int, longest: Int) -> Bool {
  any gap in gaps { gap.first - longest <= timestamp <= gap.last - shortest }
}

// One detector's part of an ordered list.
pub spec fn times_of(events: [Event], number: Int) -> [Int] {
  events.filter(event => event.detector == number).map(event => event.time)
}

// Ties are in the order that the detectors were listed.
pub spec fn can_precede(a: Event, b: Event, detectors: [Detector]) -> Bool {
  a.time < b.time
    or (a.time == b.time
      and position_in(detectors, a.detector) <= position_in(detectors, b.detector))
}

// Whether the events are in order, and all from listed detectors.
pub spec fn is_ordered(events: [Event], detectors: [Detector]) -> Bool {
  every j, event in events {
    position_in(detectors, event.detector) < detectors.size
      and every i in 0..j { can_precede(events[i], event, detectors) }
  }
}

// All that an Unpacker has been given. It doesn't record where the chunks were cut, or when results
// were taken, so nothing that's worked out from it can depend on those.
pub spec data Stream {
  layout: Layout,
  detectors: List<Detector>,
  bytes: List<u8> = [],
  is_finished: Bool = false,
}

pub spec fn Stream.period(self) -> Int { period_of(@layout) }

pub spec fn Stream.words(self) -> [Word] {
  if @layout.word_bytes < 1 { [] } else { words_in(@layout, @bytes) }
}

// At ten million words a second, it takes over 200 years to outgrow this.
pub spec fn Stream.is_countable(self) -> Bool { @words().size <= 1 << 56 }

// The words before the first bad one.
pub spec fn Stream.good_words(self) -> [Word] { good_start(@words(), @period(), @detectors) }

pub spec fn good_start(words: [Word], period: Int, detectors: [Detector]) -> [Word] {
  opaque

  if words.is_empty() or Progress {}.accepts(words, period, detectors) { return words }
  good_start(words[..words.size - 1], period, detectors)
}

// What's wrong with the word after the good ones, if anything is.
pub spec fn Stream.problem(self) -> Problem? {
  good = @good_words()
  if @words().get(good.size) is some(word) {
    return Progress {}.after_all(good, @period()).problem_with(word, @period(), @detectors)
  }

  if @is_finished and @bytes.size > good.size * @layout.word_bytes { :partial_word } else { none }
}

pub spec fn Stream.has_ended(self) -> Bool { @is_finished or @problem() is not none }

pub spec fn Stream.progress(self) -> Progress {
  progress = Progress {}.after_all(@good_words(), @period())
  if @has_ended() { progress.at_end(@period()) } else { progress }
}

// The timestamps of the detector at this position in the list.
pub spec fn Stream.timestamps(self, position: Int) -> [Int] {
  detector = @detectors.get(position) else return []
  Progress {}.timestamps(@good_words(), @period(), detector)
}

// Whether no photon that's still to come could be as early as this.
pub spec fn Stream.is_settled(self, timestamp: Int) -> Bool {
  @has_ended() or timestamp < @progress().now() - longest_delay(@detectors)
}

pub spec fn Stream.is_lost(self, timestamp: Int) -> Bool {
  is_lost(@progress().gaps, timestamp, shortest_delay(@detectors), longest_delay(@detectors))
}

// Whether it holds all that the counter wrote.
pub spec fn Stream.is_complete(self) -> Bool { @is_finished and @problem() is none }

// Whether the counter could have gone on to write these after the good words.
pub spec fn Stream.could_go_on_with(self, more: [Word]) -> Bool {
  (more.is_empty() or not @is_complete())
    and Progress {}.accepts(@good_words() + more, @period(), @detectors)
}

pub spec fn Stream.would_be_lost(self, more: [Word], timestamp: Int) -> Bool {
  gaps = Progress {}.after_all(@good_words() + more, @period()).at_end(@period()).gaps
  is_lost(gaps, timestamp, shortest_delay(@detectors), longest_delay(@detectors))
}

// Unless the stream is complete, a loss marker could disown all the time since the last photon.
pub spec fn Stream.heard_until(self) -> Int {
  (if @is_complete() { @progress().now() } else { @progress().last_photon })
    - longest_delay(@detectors)
}

// Whether the counter did drop, or might yet turn out to have dropped, a photon with this
// timestamp.
pub spec fn Stream.may_have_dropped(self, timestamp: Int) -> Bool {
  @is_lost(timestamp)
    or any more: List<Word> { @could_go_on_with(more) and @would_be_lost(more, timestamp) }
}

pub spec fn named_in(tally: Tally) -> [Int] { [tally.herald] + tally.partners }

pub spec fn last_offset(tally: Tally) -> Int { tally.first_offset + tally.bins * tally.width - 1 }

// The tallies that README.md allows.
pub spec fn is_valid_tally(tally: Tally, detectors: [Detector]) -> Bool {
  tally.width >= 1
    and 1 <= tally.bins <= 65_536
    and tally.first_offset.abs() <= 1 << 60
    and last_offset(tally).abs() <= 1 << 60
    and 0 <= tally.hold_off <= 1 << 60
    and every at, number in named_in(tally) {
      is_listed(detectors, number) and not named_in(tally)[..at].has(number)
    }
}

// Whether the error names the first wrong tally, and something that's really wrong with it.
pub spec fn is_wrong_with_tallies(
  error: TallyError,
  tallies: [Tally],
  detectors: [Detector],
) -> Bool {
  tallies.get(error.tally) is some(wrong)
    and is_wrong_with_tally(error.problem, wrong, detectors)
    and every one in tallies[..error.tally] { is_valid_tally(one, detectors) }
}

// Whether the problem is something that's really wrong with the tally. The hold-off is only blamed
// if nothing else could be.
pub spec fn is_wrong_with_tally(
  problem: TallyProblem,
  tally: Tally,
  detectors: [Detector],
) -> Bool {
  named = named_in(tally)
  match problem {
    :unknown_detector(number) => named.has(number) and not is_listed(detectors, number)
    :repeated_detector(number) => any at, one in named { one == number and named[..at].has(number) }
    :width => tally.width < 1
    :bins => not (1 <= tally.bins <= 65_536)
    :first_offset => tally.first_offset.abs() > 1 << 60
    :last_offset => last_offset(tally).abs() > 1 << 60
    :hold_off => not (0 <= tally.hold_off <= 1 << 60)
      and is_valid_tally(Tally { ..tally, hold_off: 0 }, detectors)
  }
}

// All that tallies are worked out from. The observation window is `start..end`.
pub spec data History {
  detectors: List<Detector>,
  timestamps: List<List<Int>>,
  gaps: List<Gap>,
  start: Int,
  end: Int,
}

pub spec fn Stream.history(self) -> History {
  opaque

  start = -shortest_delay(@detectors)
  History {
    detectors: @detectors,
    timestamps: range_list(0, @detectors.size).map(at => @timestamps(at)),
    gaps: @progress().gaps,
    start,
    end: max(@heard_until(), start),
  }
}

// Whether its photons differ from the stream's only where the counter may have dropped some.
pub spec fn Stream.could_have_come_from(self, truth: History) -> Bool {
  truth == History { ..@history(), timestamps: truth.timestamps } and every number: Int {
    @surely_kept(truth.photons(number)) == @surely_kept(@history().photons(number))
  }
}

pub spec fn Stream.surely_kept(self, times: [Int]) -> [Int] {
  times.filter(time => not @may_have_dropped(time))
}

// The timestamps of the detector with this number.
pub spec fn History.photons(self, number: Int) -> [Int] {
  @timestamps.get(position_in(@detectors, number)) else []
}

// The photons of that detector that the tally doesn't ignore.
pub spec fn History.heeded(self, tally: Tally, number: Int) -> [Int] {
  without_afterpulses(@photons(number), tally.hold_off)
}

pub spec fn without_afterpulses(times: [Int], hold_off: Int) -> [Int] {
  opaque

  claim result.size <= times.size and every time in result { times.has(time) }
  claim if ascends(times) { ascends(result) }

  last = times.last() else return []
  earlier = times[..times.size - 1]
  without_afterpulses(earlier, hold_off)
    + if holds_off(earlier, last, hold_off) { [] } else { [last] }
}

// Whether one of the earlier photons, ignored or not, is less than the hold-off before this time.
pub spec fn holds_off(earlier: [Int], time: Int, hold_off: Int) -> Bool {
  any other in earlier { 0 <= time - other < hold_off }
}

pub spec fn History.is_observed(self, tick: Int) -> Bool {
  opaque

  claim if result { @start <= tick < @end }

  @start <= tick < @end
    and not is_lost(@gaps, tick, shortest_delay(@detectors), longest_delay(@detectors))
}

// All the ticks in its reach are observed, and no loss is less than the hold-off before them.
pub spec fn History.is_usable(self, tally: Tally, time: Int) -> Bool {
  (first, last) = (time + min(0, tally.first_offset), time + max(0, last_offset(tally)))
  (every tick in first..last + 1 { @is_observed(tick) })
    and every tick in max(first - tally.hold_off + 1, @start)..first { @is_observed(tick) }
}

pub spec fn is_in_bin(tally: Tally, bin: Int, offset: Int) -> Bool {
  tally.first_offset + bin * tally.width <= offset < tally.first_offset + (bin + 1) * tally.width
}

// Whether a herald at this time has a photon from every partner in the bin.
pub spec fn History.coincides(self, tally: Tally, bin: Int, time: Int) -> Bool {
  every partner in tally.partners {
    any other in @heeded(tally, partner) { is_in_bin(tally, bin, other - time) }
  }
}

pub spec fn History.ticks(self, tally: Tally) -> Int {
  range_list(@start, @end).count(time => @is_usable(tally, time))
}

pub spec fn History.heralds(self, tally: Tally) -> [Int] {
  @heeded(tally, tally.herald).filter(time => @is_usable(tally, time))
}

pub spec fn History.coincidences(self, tally: Tally, bin: Int) -> Int {
  @heralds(tally).count(time => @coincides(tally, bin, time))
}

pub spec fn History.has_totals(self, tally: Tally, totals: Totals) -> Bool {
  totals.ticks == @ticks(tally)
    and totals.heralds == @heralds(tally).size
    and totals.counts.size == tally.bins
    and every bin, count in totals.counts { count == @coincidences(tally, bin) }
}

// With no hold-off, no photon is ignored.
pub proof fn no_hold_off_ignores_nothing(times: [Int]) {
  claim without_afterpulses(times, 0) == times
  decreases times.size

  if times.size > 0 { no_hold_off_ignores_nothing(times[..times.size - 1]) }
}

// A photon and its afterpulse are never both counted.
pub proof fn heeded_are_apart(times: [Int], hold_off: Int) {
  spec heeded = without_afterpulses(times, hold_off)

  require ascends(times)

  claim every j, time in heeded {
    every i in 0..j { time - heeded[i] >= hold_off }
  }

  decreases times.size

  if times.size > 0 { heeded_are_apart(times[..times.size - 1], hold_off) }
}

// A hold-off only costs usable time after a loss, and one of 1 costs none.
pub proof fn only_losses_cost_time(history: History, tally: Tally, time: Int) {
  require history.gaps.is_empty() or tally.hold_off <= 1
  claim history.is_usable(tally, time) == history.is_usable(Tally { ..tally, hold_off: 0 }, time)
}
