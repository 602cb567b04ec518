// Decodes whole words, in batches where it can.
import ./batch { Batch }
import ./channels { Channels }
import ./layout { Detector, Layout, SetupError }
import ./rows { lanes, max_items }
import ./timeline { Timeline }
import ./words { Format }

pub type Problem =
  | unknown_detector(Int)  // A photon came from a detector that wasn't listed.
  | clock_out_of_range     // A clock reading wasn't less than the period.
  | clock_ran_backward     // A photon was earlier than the one before it.
  | time_limit             // The clock would pass 2^62 ticks.
  | partial_word           // The stream ended inside a word.
  | already_finished

// `word` counts from 0 at the start of the stream. Every word before it has been decoded.
pub data StreamError { word: Int, problem: Problem }

StreamError is Shown {
  fn text(self) -> Text {
    reason = match @problem {
      :unknown_detector(number) => "detector {number} isn't one of those listed"
      :clock_out_of_range => "the clock reading isn't less than the period"
      :clock_ran_backward => "the clock ran backward, so a rollover marker may be missing"
      :time_limit => "the clock would pass 2^62 ticks"
      :partial_word => "the stream ends inside this word"
      :already_finished => "the stream has already been finished"
    }

    "word {@word}: {reason}"
  }
}

pub type Decoder {
  pub readonly format: Format,
  pub timeline: Timeline,
  pub channels: Channels,
  batch: Box<Batch> = Box.of(Batch()),
  words_read: Int = 0,
}

pub fn Decoder.new(layout: Layout, detectors: [Detector]) -> Decoder fails SetupError {
  format = Format(layout)
  channels = Channels(detectors, format.detector)
  timeline = Timeline(format.period, channels.shortest_delay(), channels.longest_delay())
  Decoder { format, timeline, channels }
}

// Blames the next word.
pub fn Decoder.error(self, problem: Problem) -> StreamError {
  StreamError { word: @words_read, problem }
}

// Decodes the words up to the first bad one.
pub fn Decoder.add(edit self, bytes: [u8]) fails StreamError {
  require bytes.size % @format.word_size == 0

  row_size = lanes * @format.word_size
  in_rows = bytes.size - bytes.size % row_size
  for part in bytes[..in_rows].chunks(max_items * @format.word_size) {
    if not @add_batch(part) { @add_one_by_one(part) }
  }

  @add_one_by_one(bytes[in_rows..])
}

// Returns false, having decoded nothing, if the words include a bad one or a huge rollover count.
fn Decoder.add_batch(edit self, bytes: [u8]) -> Bool {
  require bytes.size % (lanes * @format.word_size) == 0, bytes.size <= max_items * @format.word_size

  if not (@batch.read(@format, bytes) and @batch.outline.can_follow(@timeline)) { return false }
  if not @channels.add_batch(@batch, @timeline.period_start, @timeline.period) { return false }
  @batch.outline.advance(edit @timeline)
  @words_read += bytes.size / @format.word_size
  true
}

fn Decoder.add_one_by_one(edit self, bytes: [u8]) fails StreamError {
  require bytes.size % @format.word_size == 0

  for at in 0..bytes.size by @format.word_size {
    match @format.read(@format.load(bytes, at)) {
      :photon(number, clock) => @add_photon(number, clock)
      :rollovers(count) => {
        if not @timeline.can_roll_over(count) { fail @error(:time_limit) }
        @timeline.roll_over(count)
      }
      :loss => @timeline.mark_loss()
    }

    @words_read += 1
  }
}

inline fn Decoder.add_photon(edit self, number: u32, clock: u32) fails StreamError {
  position = @channels.position_of(number) else fail @error(:unknown_detector(number))
  if clock >= @timeline.period { fail @error(:clock_out_of_range) }
  if not @timeline.is_in_order(clock) { fail @error(:clock_ran_backward) }

  edit channel = @channels.all[position]
  channel.times.push(@timeline.stamp(clock) - channel.delay)
}
