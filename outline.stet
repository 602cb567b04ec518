// What the timeline has to know about many words that were decoded together. Only the photons at
// the ends of a run can begin or end a loss, so the others are left out.
import ./model { Progress }
import ./proofs/digest {
  Digest, Photon, after_losses, after_run, are_sound, digest_of, ends_are_enough, ticks_ascend,
}
import ./timeline { Timeline }
import ./words { Period, Word }

// When a photon came, counting rollovers from the first of the words.
pub data Reading { wraps: u32, clock: u32 }

// The first and last photons between two loss markers.
pub data Run { first: Reading, last: Reading }

pub type Outline {
  // There's a loss marker between each of these and the next. One that has no photons is none.
  pub readonly runs: List<Run?> = [],
  pub readonly total_wraps: u32 = 0,
  pub readonly words: ProofOnly<List<Word>> = proof_only([]),
}

pub fn Outline.new() -> Outline { Outline {} }

// `run_ends` has the number of photons before each loss marker, and then the number in all.
internal inline fn Outline.set(
  edit self,
  run_ends: [Size],
  total_wraps: u32,
  words: ProofOnly<List<Word>>,
  reading_of: fn(Size) -> Reading?,
) {
  spec digest = digest_of(words)
  proved require run_ends == digest.losses + [digest.photons.size] and total_wraps == digest.wraps
  proved require digest.photons.size <= 1 << 56 and every at, photon in digest.photons {
    reading_of(at) is some(reading) and reading.stands_for(photon)
  }

  claim @words == words and @stands_for(digest)

  @total_wraps = total_wraps
  @words = words
  @runs.clear()
  var start: Size = 0
  for at, end in run_ends {
    invariant @runs.size == at and start == digest.run_start(at)

    if start < end {
      @runs.push(Run { first: reading_of(start) else never, last: reading_of(end - 1) else never })
    } else {
      @runs.push(none)
    }

    start = end
  }
}

// Counts the ticks from the first photon to the last.
internal fn Outline.duration(self, period: Period) -> u64 {
  spec digest = digest_of(@words)
  proved require @is_sound(period)
  claim result
    == if digest.photons.last() is some(last) {
      last.ticks(period) - digest.photons[0].ticks(period)
    } else {
      0
    }

  proof empty_runs(self, digest, 0, @runs.find_where(run => run is not none) else @runs.size)
  first = @runs.find_where(run => run is not none) else return 0
  last = @runs.find_last_where(run => run is not none) else never
  (start, end) = ((@runs[first] else never).first, (@runs[last] else never).last)
  prove is_run_of(@runs[first], digest, first) and is_run_of(@runs[last], digest, last)
  proof empty_runs(self, digest, last + 1, @runs.size)
  proof ticks_ascend(
    digest.photons,
    period,
    digest.run_start(first),
    digest.run_start(last + 1) - 1,
  )
  prove start.wraps * period + start.clock <= end.wraps * period + end.clock
  end.ticks(period) - start.ticks(period)
}

proof fn empty_runs(outline: Outline, digest: Digest, first: Int, end: Int) {
  require outline.stands_for(digest), 0 <= first <= end <= outline.runs.size
  require every at in first..end { outline.runs[at] is none }
  claim digest.run_start(first) == digest.run_start(end)
  decreases end - first

  if first < end { empty_runs(outline, digest, first, end - 1) }
}

fn Reading.ticks(self, period: Period) -> u64 { u64(@wraps) * u64(period) + @clock }

// Whether the words could come next, given that they're in order among themselves.
internal fn Outline.can_follow(self, timeline: Timeline) -> Bool {
  spec digest = digest_of(@words)
  proved require @is_sound(timeline.period)
  claim result == digest.can_follow(timeline.progress(), timeline.period)

  for at, run in @runs {
    invariant digest.run_start(at) == 0

    some(Run { first, .. }) = run else continue
    if first.wraps == 0 and not timeline.is_in_order(first.clock) { return false }
    break
  }

  timeline.can_roll_over(@total_wraps)
}

// Moves the timeline past the words.
internal fn Outline.advance(self, edit timeline: Timeline) {
  spec digest = digest_of(@words)
  spec period = old timeline.period
  spec start = (old timeline).progress()
  proved require @is_sound(period)
  proved require digest.can_follow(start, period) and not timeline.has_ended

  // It ends up just where every word in turn would have left it.
  claim timeline.progress() == start.after_all(@words, period)
  claim timeline.continues(old timeline)

  var wraps: u32 = 0
  for at, run in @runs {
    invariant timeline.continues(old timeline)
    invariant timeline.progress() == Progress {
      ..after_runs(start, digest, at, period),
      period_start: start.period_start + wraps * period,
    }

    invariant wraps
      == if digest.run_start(at) == 0 { 0 } else { digest.photons[digest.run_start(at) - 1].wraps }
    invariant timeline.last_photon
      == if digest.run_start(at) == 0 {
        start.last_photon
      } else {
        start.period_start + digest.photons[digest.run_start(at) - 1].ticks(period)
      }

    if at > 0 { timeline.mark_loss() }
    prove timeline.progress() == Progress {
      ..after_losses(start, digest.photons, digest.losses[..at], period),
      period_start: start.period_start + wraps * period,
    }

    some(Run { first, last }) = run else continue
    first.advance(wraps, edit timeline)
    last.advance(first.wraps, edit timeline)
    wraps = last.wraps
  }

  timeline.roll_over(@total_wraps - wraps)
  proof ends_are_enough(start, @words, period)
}

// Moves the timeline to this photon, given the rollovers that it has already been told of.
inline fn Reading.advance(self, wraps: u32, edit timeline: Timeline) {
  timeline.roll_over(@wraps - wraps)
  timeline.stamp(@clock)
}

spec fn after_runs(start: Progress, digest: Digest, count: Int, period: Int) -> Progress {
  if not (1 <= count <= digest.losses.size + 1) { return start }

  before = after_losses(start, digest.photons, digest.losses[..count - 1], period)
  after_run(before, digest.photons, digest.run_start(count - 1), digest.run_start(count), period)
}

pub spec fn Reading.stands_for(self, photon: Photon) -> Bool {
  @wraps == photon.wraps and @clock == photon.clock
}

pub spec fn Outline.stands_for(self, digest: Digest) -> Bool {
  @total_wraps == digest.wraps
    and @runs.size == digest.losses.size + 1
    and every at, run in @runs { is_run_of(run, digest, at) }
}

spec fn is_run_of(run: Run?, digest: Digest, at: Int) -> Bool {
  (start, end) = (digest.run_start(at), digest.run_start(at + 1))
  0 <= start <= end <= digest.photons.size and match run {
    some(Run { first, last }) => start < end
      and first.stands_for(digest.photons[start])
      and last.stands_for(digest.photons[end - 1])
    none => start == end
  }
}

// Whether it's the outline of its words, and those are in order among themselves.
pub spec fn Outline.is_sound(self, period: Int) -> Bool {
  @stands_for(digest_of(@words)) and are_sound(digest_of(@words).photons, period)
}
