part of decoder

pub spec fn Decoder.has_no_keys(self) -> Bool {
  if @pieces is some(pieces) { pieces.is_empty() } else { true }
}

// Every way of decoding words ends with this.
proof fn has_decoded(earlier: Decoder, decoder: Decoder, more: [Word]) {
  spec start = earlier.timeline.progress()
  spec period = earlier.format.period

  require earlier.is_valid(), not earlier.timeline.has_ended
  require decoder.is_set_up(),
    decoder.is_like(earlier),
    decoder.timeline.continues(earlier.timeline)
  require decoder.words == earlier.words + more, decoder.words_read == decoder.words.size
  require start.accepts(more, period, earlier.detectors()),
    decoder.timeline.progress() == start.after_all(more, period)
  require every at, detector in earlier.detectors() {
    decoder.held(at) == earlier.held(at) + start.timestamps(more, period, detector)
  }

  claim decoder.continues(earlier)

  stream_join(Progress {}, earlier.words, more, period, earlier.detectors())
  prove every at, detector in earlier.detectors() {
    decoder.timestamps(at) == earlier.timestamps(at) + start.timestamps(more, period, detector)
  }
}

pub proof fn holds_times(decoder: Decoder, at: Int) {
  require decoder.is_valid(), 0 <= at < decoder.detectors().size
  claim are_times(decoder.held(at))

  model.good_times_ascend(
    Progress {},
    decoder.words,
    decoder.format.period,
    decoder.detectors(),
    decoder.detectors()[at],
  )
}

proof fn still_the_end(all: [Int], taken: [Int], rest: [Int]) {
  require taken.size + rest.size <= all.size,
    taken + rest == all[all.size - taken.size - rest.size..]
  claim rest == all[all.size - rest.size..]
}

proof fn one_more_round(format: Format, head: [u8], body: [u8], at: Int, round: Int, end: Int) {
  spec layout = format.layout
  spec size = format.word_size

  require head.size % size == 0, body.size % size == 0, at % size == 0, 0 <= at <= end <= body.size
  require end == body.size or end == at + round * size

  claim end % size == 0 and (end - at) % size == 0
  claim words_in(layout, head + body[..end]).is_prefix_of(words_in(layout, head + body))
  claim words_in(layout, head + body[..end])
    == (if at == 0 { [] } else { words_in(layout, head + body[..at]) })
      + words_in(layout, (if at == 0 { head } else { head[..0] }) + body[at..end])

  words_join(layout, head + body[..at], body[at..end])
  words_join(layout, head + body[..end], body[end..])
}

proof fn rest_of_round(format: Format, head: [u8], body: [u8], packed: Int) {
  spec layout = format.layout
  spec size = format.word_size
  spec all = words_in(layout, head + body)
  spec rest = body[max(packed - head.size, 0)..]

  require head.size % size == 0, body.size % size == 0, packed % size == 0
  require packed == 0 or head.size <= packed <= head.size + body.size

  claim rest.size % size == 0 and packed / size <= all.size
  claim all
    == (if packed == 0 { words_in(layout, head) } else { all[..packed / size] })
      + words_in(layout, rest)

  prove rest.size % size == 0 and packed / size <= all.size
}

proof fn whole_words(format: Format, bytes: [u8], first: Int, end: Int) {
  spec size = format.word_size

  require 0 <= first <= end <= bytes.size / size

  claim 0 <= first * size <= end * size <= bytes.size and (end * size - first * size) % size == 0
  claim if (end - first) % lanes == 0 { (end * size - first * size) % (lanes * size) == 0 }
  claim if end - first <= max_items { end * size - first * size <= max_items * size }
  claim words_in(format.layout, bytes[first * size..end * size])
    == words_in(format.layout, bytes)[first..end]

  prove end * size <= bytes.size
}

// It can't hold more photons than it has had words.
proof fn holds_few(decoder: Decoder) {
  require decoder.is_valid()
  claim decoder.channels.backlog() + (decoder.pieces?.size() else 0) <= decoder.words.size

  positions = range_list(0, decoder.detectors().size)
  sum_le(positions, at => decoder.held(at).size, at => decoder.timestamps(at).size)
  prove positions.sum(at => decoder.timestamps(at).size) <= decoder.words.size by {
    model.counts_all_timestamps(decoder.words, decoder.format.period, decoder.detectors())
  }

  prove decoder.channels.backlog() + (decoder.pieces?.size() else 0)
      == positions.sum(at => decoder.held(at).size) by {
    if decoder.pieces is some(keys) { pieces.counts_held(keys, decoder.channels) }
  }
}
