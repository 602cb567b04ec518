// Decodes whole words in the quickest way that it can. That's as pieces of keys, or else in
// batches, or else one by one, which is how a bad word is found.
import ./batch { Batch }
import ./channels { Channels }
import ./layout { Detector, Layout, SetupError }
import ./merge { Event }
import ./packing { Packing }
import ./pieces { Pieces }
import ./rows { lanes, max_items }
import ./timeline { Timeline }
import ./words { Format }

pub type Problem =
  | unknown_detector(Int)  // A photon came from a detector that wasn't listed.
  | clock_out_of_range     // A clock reading wasn't less than the period.
  | clock_ran_backward     // A photon was earlier than the one before it.
  | time_limit             // The clock would pass 2^62 ticks.
  | partial_word           // The stream ended inside a word.
  | already_finished

// `word` counts from 0 at the start of the stream. Every word before it has been decoded.
pub data StreamError { word: Int, problem: Problem }

StreamError is Shown {
  fn text(self) -> Text {
    reason = match @problem {
      :unknown_detector(number) => "detector {number} isn't one of those listed"
      :clock_out_of_range => "the clock reading isn't less than the period"
      :clock_ran_backward => "the clock ran backward, so a rollover marker may be missing"
      :time_limit => "the clock would pass 2^62 ticks"
      :partial_word => "the stream ends inside this word"
      :already_finished => "the stream has already been finished"
    }

    "word {@word}: {reason}"
  }
}

// Fewer words than this aren't worth making a piece of.
const min_packed_words = 256

// A long chunk is packed in rounds, of between one and two times this many words.
const round_words = 1 << 16

type RoundWords = Int where 1 <= it <= round_words

pub type Decoder {
  pub readonly format: Format,
  pub timeline: Timeline,
  channels: Channels,
  pieces: Pieces?,  // This is none if the photons don't fit in keys.
  batch: Box<Batch> = Box.of(Batch()),
  words_read: Int = 0,
}

pub fn Decoder.new(layout: Layout, detectors: [Detector]) -> Decoder fails SetupError {
  format = Format(layout)
  channels = Channels(detectors, format.detector)
  timeline = Timeline(format.period, channels.shortest_delay(), channels.longest_delay())
  pieces = Packing.of(format, detectors).map(packing => Pieces(packing))
  Decoder { format, timeline, channels, pieces }
}

// Blames the next word.
pub fn Decoder.error(self, problem: Problem) -> StreamError {
  StreamError { word: @words_read, problem }
}

// Decodes the words of `head` and then those of `body`, up to the first bad one.
pub fn Decoder.add(edit self, head: [u8], body: [u8], round: RoundWords = round_words)
    fails StreamError {
  require head.size % @format.word_size == 0, body.size % @format.word_size == 0

  round_bytes = round * @format.word_size
  var at: Size = 0
  loop {
    decreases body.size - at

    end = if body.size - at < 2 * round_bytes { body.size } else { at + round_bytes }
    @add_round(if at == 0 { head } else { head[..0] }, body[at..end])
    if end == body.size { return }
    at = end
  }
}

pub fn Decoder.take_lists(edit self) -> List<List<Int>> {
  if edit @pieces is some(pieces) { return pieces.take_lists(edit @channels) }
  @channels.take_lists()
}

// Takes the events that nothing still to come can precede.
pub fn Decoder.take_ordered(edit self) -> List<Event> {
  horizon = @timeline.horizon()
  if edit @pieces is some(pieces) { return pieces.take_before(horizon, edit @channels) }
  @channels.take_before(horizon)
}

fn Decoder.add_round(edit self, head: [u8], body: [u8]) fails StreamError {
  var packed: Size = 0
  if edit @pieces is some(pieces) and body.size >= min_packed_words * @format.word_size {
    packed = pieces.add(head, body, @channels, edit @timeline)
    @words_read += packed / @format.word_size
  }

  if packed == head.size + body.size { return }

  if edit @pieces is some(pieces) { pieces.move_to(edit @channels) }
  if packed == 0 { @add_one_by_one(head) }
  @add_in_batches(body[max(packed - head.size, 0)..])
}

fn Decoder.add_in_batches(edit self, bytes: [u8]) fails StreamError {
  require bytes.size % @format.word_size == 0

  row_size = lanes * @format.word_size
  in_rows = bytes.size - bytes.size % row_size
  for part in bytes[..in_rows].chunks(max_items * @format.word_size) {
    if not @add_batch(part) { @add_one_by_one(part) }
  }

  @add_one_by_one(bytes[in_rows..])
}

// Returns false, having decoded nothing, if the words include a bad one or a huge rollover count.
fn Decoder.add_batch(edit self, bytes: [u8]) -> Bool {
  require bytes.size % (lanes * @format.word_size) == 0, bytes.size <= max_items * @format.word_size

  if not (@batch.read(@format, bytes) and @batch.outline.can_follow(@timeline)) { return false }
  if not @channels.add_batch(@batch, @timeline.period_start, @timeline.period) { return false }
  @batch.outline.advance(edit @timeline)
  @words_read += bytes.size / @format.word_size
  true
}

fn Decoder.add_one_by_one(edit self, bytes: [u8]) fails StreamError {
  require bytes.size % @format.word_size == 0

  for at in 0..bytes.size by @format.word_size {
    match @format.read(@format.load(bytes, at)) {
      :photon(number, clock) => @add_photon(number, clock)
      :rollovers(count) => {
        if not @timeline.can_roll_over(count) { fail @error(:time_limit) }
        @timeline.roll_over(count)
      }
      :loss => @timeline.mark_loss()
    }

    @words_read += 1
  }
}

inline fn Decoder.add_photon(edit self, number: u32, clock: u32) fails StreamError {
  position = @channels.position_of(number) else fail @error(:unknown_detector(number))
  if clock >= @timeline.period { fail @error(:clock_out_of_range) }
  if not @timeline.is_in_order(clock) { fail @error(:clock_ran_backward) }

  edit channel = @channels.all[position]
  channel.times.push(@timeline.stamp(clock) - channel.delay)
}
