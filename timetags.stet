// Turns a photon counter's packed words into full timestamps.
//
// Give an Unpacker the stream in chunks of any size, and take its results whenever you like. Every
// time is a count of the counter's ticks since the stream began, less the detector's delay.

pub module

import ./decoder { Decoder }
import ./layout
import ./losses
import ./merge
import ./timeline

pub type ByteOrder = layout.ByteOrder
pub type Detector = layout.Detector
pub type Event = merge.Event
pub type Field = layout.Field
pub type Interval = losses.Interval
pub type Layout = layout.Layout
pub type Marker = layout.Marker
pub type Meaning = layout.Meaning
pub type Observation = timeline.Observation
pub type Problem = decoder.Problem
pub type SetupError = layout.SetupError
pub type StreamError = decoder.StreamError

type State = open | finished | failed(StreamError)

pub type Unpacker {
  decoder: Decoder,
  partial_word: List<u8> = [],  // The start of a word that the next chunk will complete.
  state: State = :open,
}

pub fn Unpacker.new(word_layout: Layout, detectors: [Detector]) -> Unpacker fails SetupError {
  Unpacker { decoder: Decoder(word_layout, detectors) }
}

// Decodes the next part of the stream, which may start or end inside a word.
//
// A bad word ends the stream. All that came before it can still be taken, and each later `push` or
// `finish` fails in the same way.
pub fn Unpacker.push(edit self, chunk: [u8]) fails StreamError {
  match @state {
    :open => {}
    :finished => fail @decoder.error(:already_finished)
    :failed(error) => fail error
  }

  @decode(chunk) catch error {
    @end(:failed(error))
    fail error
  }
}

// Says that no more of the stream will come. It fails if the stream ends inside a word, but the
// results can be taken either way.
pub fn Unpacker.finish(edit self) fails StreamError {
  if @state is :open {
    @end(if @partial_word.is_empty() { :finished } else { :failed(@decoder.error(:partial_word)) })
  }

  if @state is :failed(error) { fail error }
}

// Takes all the timestamps that have been decoded and not yet taken. There's one ascending list for
// each detector, in the order that the detectors were listed.
pub fn Unpacker.take_by_detector(edit self) -> List<List<Int>> { @decoder.take_lists() }

// Takes, as one list, the events that nothing still to come can precede. They're in order of time,
// and then in the order that the detectors were listed. Once the stream has ended, that's all of
// them.
//
// A photon is handed out once, either here or by `take_by_detector`.
pub fn Unpacker.take_ordered(edit self) -> List<Event> { @decoder.take_ordered() }

// Takes the intervals in which any detector may have lost a photon. They're on the same scale as
// the timestamps, ascending, and never touch. One is held back for as long as it could still grow.
pub fn Unpacker.take_losses(edit self) -> List<Interval> { @decoder.take_losses() }

// Returns the observation time so far, which leaves out every loss, taken or not. It never goes
// down.
pub fn Unpacker.observation(self) -> Observation { @decoder.timeline.observation() }

fn Unpacker.decode(edit self, chunk: [u8]) fails StreamError {
  word_size = @decoder.format.word_size
  missing = if @partial_word.is_empty() { 0 } else { word_size - @partial_word.size }
  @partial_word.extend(chunk.first_items(missing))
  if chunk.size < missing { return }

  rest = chunk[missing..]
  whole_size = rest.size - rest.size % word_size
  @decoder.add(@partial_word, rest[..whole_size])
  @partial_word.clear()
  @partial_word.extend(rest[whole_size..])
}

fn Unpacker.end(edit self, state: State) {
  @state = state
  @decoder.end()
}
