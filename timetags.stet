// Turns a photon counter's packed words into full timestamps.
//
// Give an Unpacker the stream in chunks of any size, and take its results whenever you like. Every
// time is a count of the counter's ticks since the stream began, less the detector's delay.

pub module

must only panic explicitly

part proofs/timetags

import ./counts
import ./decoder { Decoder }
import ./layout
import ./losses { clear_ticks, covers, is_in_order }
import ./merge
import ./model { History, Stream, is_ordered, longest_delay, shortest_delay, times_of, words_in }
import ./proofs/cuts { ascends }
import ./proofs/history
import ./tallier { Tallier, history_of }
import ./talliers { Talliers }
import ./tally
import ./timeline
import ./words { Word }

pub type ByteOrder = layout.ByteOrder
pub type Detector = layout.Detector
pub type Event = merge.Event
pub type Field = layout.Field
pub type Interval = losses.Interval
pub type Layout = layout.Layout
pub type Marker = layout.Marker
pub type Meaning = layout.Meaning
pub type Observation = timeline.Observation
pub type Problem = decoder.Problem
pub type SetupError = layout.SetupError
pub type StreamError = decoder.StreamError
pub type Tally = tally.Tally
pub type TallyError = tally.TallyError
pub type TallyProblem = tally.TallyProblem
pub type Totals = tally.Totals

type State = open | finished | failed(StreamError)

pub type Unpacker {
  decoder: Decoder,
  partial_word: List<u8> = [],  // The start of a word that the next chunk will complete.
  state: State = :open,
  talliers: Talliers = Talliers(),

  // All that it has been given. The claims compare its results with what model.stet makes of that.
  stream: ProofOnly<Stream>,

  // Every event that `take_ordered` has handed out, in turn.
  released: ProofOnly<List<Event>> = proof_only([]),
}
  claim is_in_step(@decoder, @partial_word, @state, @stream)
  claim come_first(@released, @decoder)
  claim @talliers.have_counted(@stream.history(), @decoder)

  // Once an event is in the ordered list, no earlier one turns up.
  claim is_ordered(@released, @stream.detectors)

  // The losses cover just the timestamps that a dropped photon could have had. They ascend and
  // never touch, even across takes.
  claim every tick: Int { covers(@losses(), tick) == @stream.is_lost(tick) }
  claim is_in_order(@losses()) and @taken_losses().is_prefix_of(@losses())

  // A tick that has counted as observed is never reported as lost later.
  claim every pub method { keeps_its_past(@stream, old @stream) }

  // No figure of a tally ever goes down.
  claim every pub method {
    every one in @given_tallies() { is_no_lower(one, @stream.history(), (old @stream).history()) }
  }

  // Nothing comes or goes except by the call that's meant for it.
  claim every pub method { @given_tallies() == (old self).given_tallies() }
  claim every pub method except [push, finish] { @stream == old @stream }
  claim every pub method except [take_ordered] { @released == old @released }
  claim every pub method except [take_losses] { @taken_losses() == (old self).taken_losses() }
  claim every pub method except [take_by_detector, take_ordered] {
    every at in 0..@stream.detectors.size { @taken(at) == (old self).taken(at) }
  }

spec fn keeps_its_past(stream: Stream, earlier: Stream) -> Bool {
  stream.heard_until() >= earlier.heard_until() and every tick: Int {
    if tick < earlier.heard_until() { stream.is_lost(tick) == earlier.is_lost(tick) }
  }
}

spec fn is_no_lower(one: Tally, now: History, earlier: History) -> Bool {
  now.ticks(one) >= earlier.ticks(one)
    and now.heralds(one).size >= earlier.heralds(one).size
    and every bin in 0..one.bins { now.coincidences(one, bin) >= earlier.coincidences(one, bin) }
}

// How many timestamps have been handed out, for the detector at this position in the list.
spec fn Unpacker.taken(self, position: Int) -> Int { @decoder.taken(position) }

// The losses that have been taken, and then those that are waiting to be.
spec fn Unpacker.losses(self) -> [Interval] { @decoder.timeline.log.reported() }
spec fn Unpacker.taken_losses(self) -> [Interval] { @decoder.timeline.log.taken }

spec fn Unpacker.given_tallies(self) -> [Tally] { @talliers.given() }

// Whether it has been given just these, and has handed nothing out.
spec fn Unpacker.is_fresh(
  self,
  word_layout: Layout,
  detectors: [Detector],
  tallies: [Tally],
) -> Bool {
  @stream == Stream { layout: word_layout, detectors }
    and @given_tallies() == tallies
    and @released.is_empty()
    and @taken_losses().is_empty()
    and every at in 0..detectors.size { @taken(at) == 0 }
}

pub fn Unpacker.new(word_layout: Layout, detectors: [Detector]) -> Unpacker fails SetupError {
  claim never panics
  claim terminates
  claim succeeds == model.is_valid_setup(word_layout, detectors)
  claim if fails error { model.is_wrong_with_setup(error, word_layout, detectors) }
  claim if succeeds { result.is_fresh(word_layout, detectors, []) }

  decoder = Decoder(word_layout, detectors)
  spec stream = Stream { layout: word_layout, detectors }
  proof agrees_with_stream(decoder, [], :open, stream)
  Unpacker { decoder, stream: proof_only(stream) }
}

// Sets up an Unpacker that also counts coincidences.
//
// It's apart from `new` so that a program with no tallies has no TallyError to handle.
pub fn Unpacker.with_tallies(
  word_layout: Layout,
  detectors: [Detector],
  tallies: [Tally],
) -> Unpacker fails SetupError | TallyError {
  spec is_valid_setup = model.is_valid_setup(word_layout, detectors)
  claim never panics
  claim terminates
  claim succeeds
    == (is_valid_setup and every one in tallies { model.is_valid_tally(one, detectors) })
  claim (fails SetupError) == not is_valid_setup
  claim if fails SetupError(error) { model.is_wrong_with_setup(error, word_layout, detectors) }
  claim if fails TallyError(error) { model.is_wrong_with_tallies(error, tallies, detectors) }
  claim if succeeds { result.is_fresh(word_layout, detectors, tallies) }

  decoder = Decoder(word_layout, detectors)
  spec stream = Stream { layout: word_layout, detectors }
  proof agrees_with_stream(decoder, [], :open, stream)
  Unpacker { talliers: Talliers.of(tallies, decoder), decoder, stream: proof_only(stream) }
}

// Decodes the next part of the stream, which may start or end inside a word.
//
// A bad word ends the stream. All that came before it can still be taken, and each later `push` or
// `finish` fails in the same way.
pub fn Unpacker.push(edit self, chunk: [u8]) fails StreamError {
  spec before = old @stream
  claim never panics except [counts.too_many]
  claim if Stream { ..before, bytes: before.bytes + chunk }.is_countable() {
    counts.too_many never called
  }

  claim terminates
  claim @stream
    == if before.is_finished { before } else { Stream { ..before, bytes: before.bytes + chunk } }
  claim fails == @stream.has_ended()
  claim if fails error {
    error.word == @stream.good_words().size
      and error.problem == (@stream.problem() else :already_finished)
  }

  proof agrees_with_stream(@decoder, @partial_word, @state, @stream)
  @stream = proof_only(
    if before.is_finished { before } else { Stream { ..before, bytes: before.bytes + chunk } }
  )
  proof model.words_stay(before.layout, before.bytes, chunk)
  if @state is :open {
    prove @stream.words() == words_in(@decoder.format.layout, before.bytes + chunk)
    @talliers.mark(@decoder)
    decode(chunk, proof_only(before.bytes), edit @partial_word, edit @decoder) catch error {
      @state = :failed(error)
      @decoder.end()
    }

    prove @decoder.words.is_prefix_of(@stream.words())
    @talliers.count_new(edit @decoder, chunk.size, proof_only(old @decoder))
    proof stay_first(@released, old @decoder, @decoder)
    proof losses_come_later(old @decoder, @decoder)
  }

  proof agrees_with_stream(@decoder, @partial_word, @state, @stream)
  proof totals_only_grow(@talliers.all, old @decoder, @decoder, old @state, @state)
  match @state {
    :open => {}
    :finished => fail @decoder.error(:already_finished)
    :failed(error) => fail error
  }
}

// Says that no more of the stream will come. It fails if the stream ends inside a word, but the
// results can be taken either way.
pub fn Unpacker.finish(edit self) fails StreamError {
  claim never panics
  claim terminates
  claim @stream == Stream { ..old @stream, is_finished: true }
  claim fails == (@stream.problem() is not none)
  claim if fails error {
    error.word == @stream.good_words().size and error.problem == @stream.problem()
  }

  proof agrees_with_stream(@decoder, @partial_word, @state, @stream)
  @stream = proof_only(Stream { ..@stream, is_finished: true })
  if @state is :open {
    @state = if @partial_word.is_empty() {
      :finished
    } else {
      :failed(@decoder.error(:partial_word))
    }

    @decoder.end()
    @talliers.finish(@decoder, is_complete: @state is :finished, earlier: proof_only(old @decoder))
  }

  proof agrees_with_stream(@decoder, @partial_word, @state, @stream)
  proof totals_only_grow(@talliers.all, old @decoder, @decoder, old @state, @state)
  if @state is :failed(error) { fail error }
}

// Takes all the timestamps that have been decoded and not yet taken. There's one ascending list for
// each detector, in the order that the detectors were listed.
pub fn Unpacker.take_by_detector(edit self) -> List<List<Int>> {
  claim never panics except [counts.too_many]
  claim if (old @stream).is_countable() { counts.too_many never called }
  claim terminates
  claim result.size == @stream.detectors.size
  claim every at, times in result {
    times == @stream.timestamps(at)[(old self).taken(at)..]
      and @taken(at) == @stream.timestamps(at).size
      and ascends(times)
  }

  prove every at in 0..@stream.detectors.size { ascends(@decoder.held(at)) } by {
    decoder.holds_times(@decoder, at)
  }

  lists = @decoder.take_lists()
  proof agrees_with_stream(@decoder, @partial_word, @state, @stream)
  lists
}

// Takes, as one list, the events that nothing still to come can precede. They're in order of time,
// and then in the order that the detectors were listed. Once the stream has ended, that's all of
// them.
//
// A photon is handed out once, either here or by `take_by_detector`.
pub fn Unpacker.take_ordered(edit self) -> List<Event> {
  claim never panics except [counts.too_many]
  claim if (old @stream).is_countable() { counts.too_many never called }
  claim terminates
  claim @released == old @released + result and is_ordered(result, @stream.detectors)
  claim every at, detector in @stream.detectors {
    times_of(result, detector.number) == @stream.timestamps(at)[(old self).taken(at)..@taken(at)]
  }

  // It takes all the events that are settled, and no others.
  claim every event in result { @stream.is_settled(event.time) }
  claim every at in 0..@stream.detectors.size {
    every time in @stream.timestamps(at)[@taken(at)..] { not @stream.is_settled(time) }
  }

  events = @decoder.take_ordered()
  proof come_next(@released, events, old @decoder, @decoder)
  @released = proof_only(@released + events)
  proof agrees_with_stream(@decoder, @partial_word, @state, @stream)

  prove every at in 0..@stream.detectors.size {
    every time in @decoder.held(at) { not @stream.is_settled(time) }
  } by {
    decoder.holds_times(@decoder, at)
  }

  events
}

// Takes the intervals in which any detector may have lost a photon. They're on the same scale as
// the timestamps, ascending, and never touch. One is held back for as long as it could still grow.
pub fn Unpacker.take_losses(edit self) -> List<Interval> {
  claim never panics
  claim terminates
  claim @taken_losses() == (old self).taken_losses() + result and @losses() == (old self).losses()
  claim every loss in @losses() {
    @taken_losses().has(loss) == (@stream.has_ended() or loss.end < @stream.heard_until())
  }

  ready = @decoder.take_losses()
  proof agrees_with_stream(@decoder, @partial_word, @state, @stream)
  ready
}

// Returns the observation time so far, which leaves out every loss, taken or not. It never goes
// down.
pub fn Unpacker.observation(self) -> Observation {
  claim never panics
  claim terminates
  claim result.window.start == -shortest_delay(@stream.detectors)
  claim result.window.end == max(@stream.heard_until(), result.window.start)
  claim result.ticks == clear_ticks(@losses(), result.window.start, result.window.end)

  // No photon was dropped in observed time, whatever is still to come or was hidden by damage.
  claim every tick in result.window.start..result.window.end {
    covers(@losses(), tick) or every more: List<Word> {
      not (@stream.could_go_on_with(more) and @stream.would_be_lost(more, tick))
    }
  }

  proof agrees_with_stream(@decoder, @partial_word, @state, @stream)
  prove every more: List<Word> {
    every tick in -shortest_delay(@stream.detectors)..@stream.heard_until() {
      @stream.is_lost(tick)
        or not (@stream.could_go_on_with(more) and @stream.would_be_lost(more, tick))
    }
  } by {
    model.heard_time_is_final(@stream, more)
  }

  @decoder.timeline.observation(is_complete: @state is :finished)
}

// Returns each tally's totals since the stream began, in the order that the tallies were listed.
pub fn Unpacker.tallies(self) -> List<Totals> {
  claim never panics
  claim terminates
  claim result.size == @given_tallies().size
  claim every at, one in @given_tallies() { @stream.history().has_totals(one, result[at]) }

  // They'd be the same with every dropped photon put back, whatever is still to come or was hidden
  // by damage.
  claim every truth: History {
    every at, one in @given_tallies() {
      if @stream.could_have_come_from(truth) { truth.has_totals(one, result[at]) }
    }
  }

  all = @talliers.all.map(one => one.totals())
  prove every truth: History {
    every at, one in @given_tallies() {
      if @stream.could_have_come_from(truth) { truth.has_totals(one, all[at]) }
    }
  } by {
    drops_change_nothing(@stream, truth, one, all[at])
  }

  all
}

// Decodes the whole words that a chunk completes. `earlier` is the bytes that came before it.
fn decode(
  chunk: [u8],
  earlier: ProofOnly<List<u8>>,
  edit partial_word: List<u8>,
  edit decoder: Decoder,
) fails StreamError {
  spec format = old decoder.format
  proved require decoder.is_valid()
    and not decoder.timeline.has_ended
    and has_decoded(decoder, partial_word, earlier)
  claim decoder.continues(old decoder)
  claim if fails error {
    decoder.stopped_in(words_in(format.layout, earlier + chunk), error)
  } else {
    has_decoded(decoder, partial_word, earlier + chunk)
  }

  claim if words_in(format.layout, earlier + chunk).size <= counts.max_size {
    counts.too_many never called
  }

  word_size = decoder.format.word_size
  missing = if partial_word.is_empty() { 0 } else { word_size - partial_word.size }
  partial_word.extend(chunk.first_items(missing))
  if chunk.size < missing {
    proof word_is_still_partial(format.layout, earlier, chunk)
    return
  }

  rest = chunk[missing..]
  whole_size = rest.size - rest.size % word_size
  proof chunk_has_words(
    format.layout,
    earlier,
    chunk,
    partial_word,
    rest[..whole_size],
    rest[whole_size..],
  )
  decoder.add(partial_word, rest[..whole_size])
  partial_word.clear()
  partial_word.extend(rest[whole_size..])
}
