// Keeps all of an Unpacker's tallies up to date with its decoder.
//
// The talliers read new photons from the ends of the decoder's lists, before the caller can take
// them. So each chunk is decoded between a call of `mark` and one of `count_new`.

import ./counts
import ./decoder { Decoder }
import ./model { History, is_valid_tally }
import ./tallier { Tallier, follows, history_of }
import ./tally { Plan, Tally, TallyError }

// A chunk that's smaller than this isn't worth sharing between threads.
const min_shared_bytes = 16 * 1024

pub type Talliers {
  pub readonly all: List<Tallier> = [],

  // For each tallier, how long its detectors' lists were before the latest chunk.
  marks: List<List<Size>> = [],
}
  claim @marks.size == @all.size

pub spec fn Talliers.given(self) -> [Tally] { @all.map(one => one.plan.tally) }

// Whether each has counted all of this history, and can read the decoder's lists.
pub spec fn Talliers.have_counted(self, seen: History, decoder: Decoder) -> Bool {
  (@all.is_empty() or decoder.has_no_keys())
    and every one in @all { one.is_valid() and one.history == seen }
}

spec fn Talliers.have_marks(self, decoder: Decoder) -> Bool {
  every at, one in @all { one.has_marks(@marks[at], decoder) }
}

pub fn Talliers.new() -> Talliers {
  claim result.all.is_empty()

  Talliers {}
}

// The decoder mustn't have had any words yet.
internal fn Talliers.of(tallies: [Tally], decoder: Decoder) -> Talliers fails TallyError {
  spec detectors = decoder.detectors()
  spec seen = history_of(decoder, false)
  proved require decoder.is_valid() and decoder.words.is_empty() and decoder.has_no_keys()
  claim succeeds == every one in tallies { is_valid_tally(one, detectors) }
  claim if fails error { model.is_wrong_with_tallies(error, tallies, detectors) }
  claim if succeeds {
    result.given() == tallies and result.have_counted(seen, decoder)
  }

  var all = List<Tallier>()
  for at, one in tallies {
    invariant all.size == at and every i, made in all {
      made.is_valid() and made.plan.tally == tallies[i] and made.history == seen
    }

    plan = Plan(one, decoder) catch problem { fail TallyError { tally: at, problem } }
    all.push(Tallier(plan, decoder))
  }

  Talliers { marks: List.filled(all.size, List<Size>()), all }
}

// Notes where the decoder's lists end, so that `count_new` can tell which photons are new.
internal fn Talliers.mark(edit self, decoder: Decoder) {
  proved require decoder.is_valid() and @have_counted(history_of(decoder, false), decoder)
  claim @all == old @all and @have_marks(decoder)

  for at, one in @all { @marks[at] = one.marks(decoder) }
}

// Takes in the photons of the chunk that has been decoded since `mark`, and counts on to the
// window's new end.
internal fn Talliers.count_new(
  edit self,
  edit decoder: Decoder,
  chunk_bytes: Size,
  earlier: ProofOnly<Decoder>,
) {
  proved require follows(decoder, earlier) and @have_marks(earlier)
  proved require @have_counted(history_of(earlier, false), earlier)
  claim @given() == (old self).given() and @have_counted(history_of(decoder, false), decoder)
  claim decoder.continues(old decoder)
    and decoder.words == old decoder.words
    and decoder.timeline == old decoder.timeline
  claim if old decoder.words.size <= counts.max_size { counts.too_many never called }

  if @all.is_empty() { return }

  // Photons that are still packed as keys aren't in the lists yet.
  decoder.unpack_keys()

  spec later = history_of(decoder, false)
  prove every at, one in @all { one.can_catch_up(decoder, @marks[at], later) } by {
    tallier.marks_are_enough(one, @marks[at], earlier, decoder)
  }

  @catch_up(decoder, uses_threads: chunk_bytes >= min_shared_bytes)
}

fn Talliers.catch_up(edit self, decoder: Decoder, uses_threads: Bool) {
  spec later = history_of(decoder, false)
  proved require every at, one in @all { one.can_catch_up(decoder, @marks[at], later) }
  claim @all.size == old @all.size
    and every at, one in @all { one.has_caught_up((old @all)[at], later) }

  end = decoder.timeline.observation(is_complete: false).window.end
  seen: ProofOnly<History> = proof_only(later)
  if uses_threads {
    @all.parallel_each((at, edit one) => one.catch_up(decoder, @marks[at], end, seen))
  } else {
    for at, edit one in @all { one.catch_up(decoder, @marks[at], end, seen) }
  }
}

// Counts on to the window's last end. The decoder has had no more words, and has only ended.
internal fn Talliers.finish(
  edit self,
  decoder: Decoder,
  is_complete: Bool,
  earlier: ProofOnly<Decoder>,
) {
  proved require follows(decoder, earlier) and decoder.words == earlier.words
  proved require @have_counted(history_of(earlier, false), decoder)
  claim @given() == (old self).given() and @have_counted(history_of(decoder, is_complete), decoder)

  later: ProofOnly<History> = proof_only(history_of(decoder, is_complete))
  prove every one in @all { one.can_finish(decoder, later) } by {
    tallier.ending_adds_no_photon(one, earlier, decoder, is_complete)
  }

  end = decoder.timeline.observation(is_complete).window.end
  for edit one in @all { one.finish(decoder, end, later) }
}
