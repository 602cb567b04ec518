// Decodes whole words in the quickest way that it can. That's as pieces of keys, or else in
// batches, or else one by one, which is how a bad word is found.
//
// On both quick paths, vector shifts extract the fields, mask compaction removes the markers and
// separates the detectors, and only then are the times widened to 64 bits.
//
// As a key, each photon is packed into 32 bits, and is sorted or separated in that form, on as many
// as four threads. That needs all of these:
// - The words have 32 bits, and each chunk holds at least 256 whole ones.
// - There are at most 16 detectors, whose numbers differ in their lowest seven bits.
// - In a photon, the bits that markers look at outside its two fields are all clear, or all set if
//   clear ones could be a marker.
// - The period plus the spread of the delays is under 2^28 ticks for 16 detectors, 2^29 for 8, and
//   so on. As many periods as fit in that limit with the spread hold about 200 photons or more.
// - There are about 25 photons or more for each marker.
//
// Batches of up to 1,024 words take everything else.

part proofs/decoder

import ./batch { Batch }
import ./batch_rows { lanes, max_items }
import ./channels { Channels, are_times }
import ./counts
import ./filing { Filer }
import ./layout { Detector, Layout, SetupError }
import ./losses { Interval }
import ./merge { Event }
import ./model {
  Progress, is_ordered, longest_delay, shortest_delay, stream_join, times_of, words_in, words_join,
  words_of_part,
}
import ./packing { Packing }
import ./piece
import ./pieces { Pieces }
import ./proofs/digest { digest_of }
import ./timeline { Timeline }
import ./words { Format, Word }

pub type Problem =
  | unknown_detector(Int)  // A photon came from a detector that wasn't listed.
  | clock_out_of_range     // A clock reading wasn't less than the period.
  | clock_ran_backward     // A photon was earlier than the one before it.
  | time_limit             // The clock would pass 2^62 ticks.
  | partial_word           // The stream ended inside a word.
  | already_finished

// `word` counts from 0 at the start of the stream. Every word before it has been decoded.
pub data StreamError { word: Int, problem: Problem }

StreamError is Shown {
  fn text(self) -> Text {
    reason = match @problem {
      :unknown_detector(number) => "detector {number} isn't one of those listed"
      :clock_out_of_range => "the clock reading isn't less than the period"
      :clock_ran_backward => "the clock ran backward, so a rollover marker may be missing"
      :time_limit => "the clock would pass 2^62 ticks"
      :partial_word => "the stream ends inside this word"
      :already_finished => "the stream has already been finished"
    }

    "word {@word}: {reason}"
  }
}

// Fewer words than this aren't worth making a piece of.
const min_packed_words = 256

// A long chunk is packed in rounds, of between one and two times this many words.
const round_words = 1 << 16

type RoundWords = Int where 1 <= it <= round_words

pub type Decoder {
  pub readonly format: Format,
  pub readonly timeline: Timeline,
  channels: Channels,
  pieces: Pieces?,  // This is none if the photons don't fit in keys.
  batch: Box<Batch> = Box.of(Batch()),
  filer: Filer = Filer(),
  words_read: Int = 0,
  pub readonly words: ProofOnly<List<Word>> = proof_only([]),
}

pub spec fn Decoder.detectors(self) -> [Detector] { @channels.detectors }

// Where the model is, after the words so far.
pub spec fn Decoder.progress(self) -> Progress { Progress {}.after_all(@words, @format.period) }

// The model's timestamps for one detector.
pub spec fn Decoder.timestamps(self, position: Int) -> [Int] {
  detector = @detectors().get(position) else return []
  Progress {}.timestamps(@words, @format.period, detector)
}

// One detector's timestamps that haven't been taken.
pub spec fn Decoder.held(self, position: Int) -> [Int] {
  channel = @channels.all.get(position) else return []
  channel.held() + if @pieces is some(pieces) { pieces.times(position) } else { [] }
}

pub spec fn Decoder.taken(self, position: Int) -> Int {
  @timestamps(position).size - @held(position).size
}

// Whether it agrees with the model, on the words so far.
pub spec fn Decoder.is_valid(self) -> Bool {
  @is_set_up()
    and @words_read == @words.size
    and Progress {}.accepts(@words, @format.period, @detectors())
    and @timeline.progress()
      == (if @timeline.has_ended { @progress().at_end(@format.period) } else { @progress() })
    and every at in 0..@detectors().size {
      @taken(at) >= 0 and @held(at) == @timestamps(at)[@taken(at)..]
    }
}

pub spec fn Decoder.is_set_up(self) -> Bool {
  @channels.is_valid()
    and @timeline.period == @format.period
    and @timeline.shortest_delay == shortest_delay(@detectors())
    and @timeline.longest_delay == longest_delay(@detectors())
    and if @pieces is some(pieces) {
      pieces.packing.format == @format and pieces.go_with(@channels)
    } else {
      true
    }
}

pub spec fn Decoder.is_like(self, earlier: Decoder) -> Bool {
  @format == earlier.format and @detectors() == earlier.detectors()
}

// Whether it's valid, and has done nothing since an earlier state but decode words.
pub spec fn Decoder.continues(self, earlier: Decoder) -> Bool {
  @is_valid()
    and @is_like(earlier)
    and @timeline.continues(earlier.timeline)
    and earlier.words.is_prefix_of(@words)
    and every at in 0..@detectors().size { @taken(at) == earlier.taken(at) }
}

// Whether it has decoded all of `words` up to one that has this error.
pub spec fn Decoder.stopped_in(self, words: [Word], error: StreamError) -> Bool {
  @words.is_prefix_of(words)
    and error.word == @words.size
    and words.get(@words.size) is some(word)
    and @progress().problem_with(word, @format.period, @detectors()) == error.problem
}

pub fn Decoder.new(layout: Layout, detectors: [Detector]) -> Decoder fails SetupError {
  claim succeeds == model.is_valid_setup(layout, detectors)
  claim if fails error { model.is_wrong_with_setup(error, layout, detectors) }
  claim if succeeds {
    result.is_valid()
      and result.format.layout == layout
      and result.detectors() == detectors
      and result.words.is_empty()
      and not result.timeline.has_ended
      and result.timeline.log.taken.is_empty()
  }

  format = Format(layout)
  channels = Channels(detectors, format.detector)
  timeline = Timeline(format.period, channels.shortest_delay(), channels.longest_delay())
  pieces = Packing.of(format, detectors).map(packing => Pieces(packing))
  Decoder { format, timeline, channels, pieces }
}

pub fn Decoder.detector_count(self) -> Size { @channels.all.size }

// Where the detector with this number is in the list.
pub fn Decoder.position_of(self, number: Int) -> u16? {
  claim (result is not none) == model.is_listed(@detectors(), number)
  claim if result is some(at) { at == model.position_in(@detectors(), number) }

  @channels.position_of(try u32.of(number))
}

// Blames the next word.
pub fn Decoder.error(self, problem: Problem) -> StreamError {
  StreamError { word: @words_read, problem }
}

// Decodes the word in `head`, if there is one, and then those of `body`, up to the first bad one.
internal fn Decoder.add(edit self, head: [u8], body: [u8], round: RoundWords = round_words)
    fails StreamError {
  spec layout = old @format.layout
  spec all = old @words + words_in(layout, head + body)
  require head.size == 0 or head.size == @format.word_size, body.size % @format.word_size == 0
  proved require @is_valid() and not @timeline.has_ended
  claim @continues(old self)
  claim if fails error { @stopped_in(all, error) } else { @words == all }
  claim if all.size <= counts.max_size { counts.too_many never called }

  round_bytes = round * @format.word_size
  var at: Size = 0
  loop {
    invariant at <= body.size and at % @format.word_size == 0 and @continues(old self)
    invariant @words == old @words + if at == 0 { [] } else { words_in(layout, head + body[..at]) }
    decreases body.size - at

    end = if body.size - at < 2 * round_bytes { body.size } else { at + round_bytes }
    proof one_more_round(@format, head, body, at, round, end)
    @add_round(if at == 0 { head } else { head[..0] }, body[at..end])
    if end == body.size { return }
    at = end
  }
}

// Says that no more words will come.
internal fn Decoder.end(edit self) {
  proved require @is_valid()
  claim @is_valid() and self == Decoder { ..old self, timeline: @timeline }
  claim @timeline.has_ended and @timeline.log.taken == old @timeline.log.taken

  @timeline.end()
}

// One detector's timestamps that haven't been taken.
internal fn Decoder.peek(self, position: Int) -> [Int] {
  proved require @is_valid() and @has_no_keys() and 0 <= position < @detectors().size
  claim result == @held(position)

  @channels.all[position].peek()
}

internal fn Decoder.take_losses(edit self) -> List<Interval> {
  proved require @is_valid()
  claim @is_valid() and self == Decoder { ..old self, timeline: @timeline }
  claim @timeline.has_ended == old @timeline.has_ended
    and @timeline.has_taken(old @timeline, result)

  @timeline.take_losses()
}

internal fn Decoder.take_lists(edit self) -> List<List<Int>> {
  proved require @is_valid()
  claim @is_valid() and @is_like(old self) and @words == old @words and @timeline == old @timeline
  claim result.size == @detectors().size
    and every at, times in result { times == (old self).held(at) and @held(at).is_empty() }
  claim @has_no_keys()
  claim if old @words.size <= counts.max_size { counts.too_many never called }

  proof holds_few(self)
  if edit @pieces is some(pieces) { return pieces.take_lists(edit @channels) }
  @channels.take_lists()
}

// Takes the events that nothing still to come can precede.
internal fn Decoder.take_ordered(edit self) -> List<Event> {
  spec limit = (old @timeline).horizon()
  proved require @is_valid()
  claim @is_valid() and @is_like(old self) and @words == old @words and @timeline == old @timeline
  claim is_ordered(result, @detectors()) and every event in result { event.time < limit }
  claim @has_no_keys()
  claim every at, detector in @detectors() {
    times_of(result, detector.number) + @held(at) == (old self).held(at)
      and every time in @held(at) { time >= limit }
  }

  claim if old @words.size <= counts.max_size { counts.too_many never called }

  prove every at in 0..@detectors().size { are_times(@held(at)) } by { holds_times(self, at) }
  proof holds_few(self)
  horizon = @timeline.horizon()
  events = if edit @pieces is some(pieces) {
    pieces.take_before(horizon, edit @channels)
  } else {
    @channels.take_before(horizon)
  }

  prove every at, detector in @detectors() {
    times_of(events, detector.number) + @held(at) == (old self).held(at)
  }

  prove every at, detector in @detectors() {
    @taken(at) >= 0 and @held(at) == @timestamps(at)[@taken(at)..]
  } by {
    still_the_end(@timestamps(at), times_of(events, detector.number), @held(at))
  }

  events
}

fn Decoder.add_round(edit self, head: [u8], body: [u8]) fails StreamError {
  spec layout = old @format.layout
  spec all = old @words + words_in(layout, head + body)
  proved require head.size % @format.word_size == 0 and body.size % @format.word_size == 0
  proved require head.size + body.size <= piece.max_words * @format.word_size
  proved require @is_valid() and not @timeline.has_ended
  claim @continues(old self)
  claim if fails error { @stopped_in(all, error) } else { @words == all }
  claim if all.size <= counts.max_size { counts.too_many never called }

  packed = @add_as_keys(head, body)
  if packed == head.size + body.size { return }

  @unpack_keys()
  rest = body[max(packed - head.size, 0)..]
  proof rest_of_round(@format, head, body, packed)
  if packed == 0 { @add_one_by_one(head) }
  prove all == @words + words_in(layout, rest)
  @add_in_batches(rest)
}

// Returns how many of the bytes it could pack.
fn Decoder.add_as_keys(edit self, head: [u8], body: [u8]) -> Size {
  spec all = words_in(old @format.layout, head + body)
  proved require head.size % @format.word_size == 0 and body.size % @format.word_size == 0
  proved require head.size + body.size <= piece.max_words * @format.word_size
  proved require @is_valid() and not @timeline.has_ended
  claim result % @format.word_size == 0
    and (result == 0 or head.size <= result <= head.size + body.size)
  claim @continues(old self)
    and result / @format.word_size <= all.size
    and @words == old @words + all[..result / @format.word_size]
  claim if old @words.size + all.size <= counts.max_size { counts.too_many never called }

  if body.size < min_packed_words * @format.word_size { return 0 }
  proof holds_few(self)
  edit pieces = @pieces else return 0
  packed = pieces.add(head, body, @channels, edit @timeline)
  spec more = all[..packed / packing.word_size]
  counts.add_to(edit @words_read, packed / @format.word_size)
  @words = proof_only(@words + more)
  proof has_decoded(old self, self, more)
  packed
}

// Moves the photons that are held as keys to the channels, so that others can follow them there.
internal fn Decoder.unpack_keys(edit self) {
  proved require @is_valid()
  claim @continues(old self) and @words == old @words and @has_no_keys()
  claim @timeline == old @timeline
  claim if old @words.size <= counts.max_size { counts.too_many never called }

  proof holds_few(self)
  if edit @pieces is some(pieces) { pieces.move_to(edit @channels) }
  prove every at in 0..@detectors().size { @held(at) == (old self).held(at) }
}

fn Decoder.add_in_batches(edit self, bytes: [u8]) fails StreamError {
  spec layout = old @format.layout
  spec all = old @words + words_in(layout, bytes)
  require bytes.size % @format.word_size == 0
  proved require @is_valid() and @has_no_keys() and not @timeline.has_ended
  claim @continues(old self)
  claim if fails error { @stopped_in(all, error) } else { @words == all }
  claim if all.size <= counts.max_size { counts.too_many never called }

  size = @format.word_size
  count = bytes.size / size
  in_rows = count - count % lanes
  for first in 0..in_rows by max_items {
    invariant first % max_items == 0 and @continues(old self) and @has_no_keys()
    invariant @words == old @words + words_in(layout, bytes)[..min(first, in_rows)]

    end = min(first + max_items, in_rows)
    proof whole_words(@format, bytes, first, end)
    part = bytes[first * size..end * size]
    prove all == @words + words_in(layout, part) + words_in(layout, bytes)[end..]
    if not @add_batch(part) { @add_one_by_one(part) }
  }

  proof whole_words(@format, bytes, in_rows, count)
  prove all == @words + words_in(layout, bytes[in_rows * size..count * size])
  @add_one_by_one(bytes[in_rows * size..count * size])
}

// Returns false, having decoded nothing, if the words include a bad one or a huge rollover count.
fn Decoder.add_batch(edit self, bytes: [u8]) -> Bool {
  spec more = words_in(old @format.layout, bytes)
  spec start = (old @timeline).progress()
  require bytes.size % (lanes * @format.word_size) == 0, bytes.size <= max_items * @format.word_size
  proved require @is_valid() and @has_no_keys() and not @timeline.has_ended
  claim @continues(old self)
    and @has_no_keys()
    and @words == old @words + if result { more } else { [] }
  claim if old @words.size + more.size <= counts.max_size { counts.too_many never called }

  if not (@batch.read(@format, bytes) and @batch.outline.can_follow(@timeline)) { return false }
  prove every photon in @batch.photons() {
    start.period_start + photon.ticks(@format.period) < timeline.max_ticks
  } by {
    mul_monotonic(photon.wraps, digest_of(more).wraps, @format.period)
  }

  if not @filer.file(@batch, @timeline.period_start, @timeline.period, edit @channels) {
    return false
  }

  @batch.outline.advance(edit @timeline)
  counts.add_to(edit @words_read, bytes.size / @format.word_size)
  @words = proof_only(@words + more)
  proof digest.checks_are_enough(start, more, @format.period, @detectors())
  prove every at, detector in @detectors() {
    @held(at) == (old self).held(at) + start.timestamps(more, @format.period, detector)
  } by {
    digest.times_are_the_models(start, more, @format.period, detector)
  }

  proof has_decoded(old self, self, more)
  true
}

fn Decoder.add_one_by_one(edit self, bytes: [u8]) fails StreamError {
  spec more = words_in(old @format.layout, bytes)
  require bytes.size % @format.word_size == 0
  proved require @is_valid() and @has_no_keys() and not @timeline.has_ended
  claim @continues(old self) and @has_no_keys()
  claim if fails error {
    @stopped_in(old @words + more, error)
  } else {
    @words == old @words + more
  }

  claim if old @words.size + more.size <= counts.max_size { counts.too_many never called }

  size = @format.word_size
  for at in 0..bytes.size / size {
    invariant @continues(old self) and @has_no_keys() and @words == old @words + more[..at]

    prove (at + 1) * size <= bytes.size by { cases size }
    word = @format.read(@format.load(bytes, at * size))
    prove word == more[at]
    @add_word(word)
  }
}

inline fn Decoder.add_word(edit self, word: Word) fails StreamError {
  spec start = (old @timeline).progress()
  proved require @is_valid() and @has_no_keys() and not @timeline.has_ended
  claim @continues(old self) and @has_no_keys()
  claim if fails error {
    self == old self
      and error.word == @words.size
      and start.problem_with(word, @format.period, @detectors()) == error.problem
  } else {
    @words == old @words + [word]
  }

  claim if old @words.size + 1 <= counts.max_size { counts.too_many never called }

  match word {
    :photon(number, clock) => {
      position = @channels.position_of(number) else fail @error(:unknown_detector(number))
      if clock >= @timeline.period { fail @error(:clock_out_of_range) }
      if not @timeline.is_in_order(clock) { fail @error(:clock_ran_backward) }

      edit channel = @channels.all[position]
      channel.times.push(@timeline.stamp(clock) - channel.delay)
    }
    :rollovers(count) => {
      if not @timeline.can_roll_over(count) { fail @error(:time_limit) }
      @timeline.roll_over(count)
    }
    :loss => @timeline.mark_loss()
  }

  counts.add_to(edit @words_read, 1)
  @words = proof_only(@words + [word])
  prove @timeline.progress() == start.after_all([word], @format.period)
    and start.accepts([word], @format.period, @detectors())
  prove every at, detector in @detectors() {
    @held(at) == (old self).held(at) + start.timestamps([word], @format.period, detector)
  }

  proof has_decoded(old self, self, [word])
}
