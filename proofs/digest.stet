// What batches and pieces work out about many words, without knowing what came before them. Only
// proofs use this. Its lemmas show that it's enough to give what the model gives.
import ../layout { Detector }
import ../model { Progress, is_listed }
import ../words { Word }

// `wraps` counts the rollovers since the first of the words.
pub spec data Photon { number: Int, wraps: Int, clock: Int }

pub spec fn Photon.ticks(self, period: Int) -> Int { @wraps * period + @clock }

pub spec fn Photon.can_precede(self, next: Photon) -> Bool {
  @wraps < next.wraps or (@wraps == next.wraps and @clock <= next.clock)
}

// `losses` has the number of photons before each loss marker.
pub spec data Digest { photons: List<Photon> = [], losses: List<Int> = [], wraps: Int = 0 }

pub spec fn Digest.after(self, word: Word) -> Digest {
  match word {
    :photon(number, clock) => Digest {
      ..self,
      photons: @photons + [Photon { number, wraps: @wraps, clock }],
    }
    :rollovers(count) => Digest { ..self, wraps: @wraps + count }
    :loss => Digest { ..self, losses: @losses + [@photons.size] }
  }
}

pub spec fn digest_of(words: [Word]) -> Digest {
  claim result.photons.size + result.losses.size <= words.size and result.wraps >= 0
  claim every photon in result.photons { 0 <= photon.wraps <= result.wraps and photon.clock >= 0 }
  claim every i in 1..result.photons.size { result.photons[i - 1].wraps <= result.photons[i].wraps }
  claim every end in result.losses { 0 <= end <= result.photons.size }
  claim every i in 1..result.losses.size { result.losses[i - 1] <= result.losses[i] }

  last = words.last() else return Digest {}
  digest_of(words[..words.size - 1]).after(last)
}

pub proof fn one_more_word(words: [Word], at: Int) {
  require 0 <= at < words.size
  claim digest_of(words[..at + 1]) == digest_of(words[..at]).after(words[at])
}

// The number of photons before a run. Each loss marker starts a new one.
pub spec fn Digest.run_start(self, run: Int) -> Int {
  if run <= 0 { 0 } else if run <= @losses.size { @losses[run - 1] } else { @photons.size }
}

// Whether the clock readings are in range, and in order among themselves.
pub spec fn are_sound(photons: [Photon], period: Int) -> Bool {
  (every photon in photons { 0 <= photon.clock < period })
    and every i in 1..photons.size { photons[i - 1].can_precede(photons[i]) }
}

pub spec fn are_listed(photons: [Photon], detectors: [Detector]) -> Bool {
  every photon in photons { is_listed(detectors, photon.number) }
}

// Whether sound words could come next.
pub spec fn Digest.can_follow(self, start: Progress, period: Int) -> Bool {
  start.period_start + (@wraps + 1) * period <= 1 << 62
    and (@photons.is_empty() or start.period_start + @photons[0].ticks(period) >= start.last_photon)
}

// Where the loss markers leave the counter, if it only hears of the photons at the ends of each run
// and of no rollovers. `ends` has the number of photons before each marker.
pub spec fn after_losses(start: Progress, photons: [Photon], ends: [Int], period: Int) -> Progress {
  claim result.period_start == start.period_start

  end = ends.last() else return start
  earlier = ends[..ends.size - 1]
  before = after_losses(start, photons, earlier, period)
  Progress { ..after_run(before, photons, earlier.last() else 0, end, period), is_losing: true }
}

pub spec fn after_run(
  before: Progress,
  photons: [Photon],
  start: Int,
  end: Int,
  period: Int,
) -> Progress {
  if not (0 <= start < end <= photons.size) { return before }

  before
    .after_photon(before.period_start + photons[start].ticks(period))
    .after_photon(before.period_start + photons[end - 1].ticks(period))
}

// The photons inside a run make no difference to the clock or the losses.
pub proof fn ends_are_enough(start: Progress, words: [Word], period: Int) {
  spec digest = digest_of(words)
  spec marked = after_losses(start, digest.photons, digest.losses, period)
  claim start.after_all(words, period) == Progress {
    ..after_run(marked, digest.photons, digest.losses.last() else 0, digest.photons.size, period),
    period_start: start.period_start + digest.wraps * period,
  }

  decreases words.size

  if words.size > 0 {
    earlier = digest_of(words[..words.size - 1])
    ends_are_enough(start, words[..words.size - 1], period)
    later_photons_are_ignored(start, earlier.photons, digest.photons, earlier.losses, period)
  }
}

proof fn later_photons_are_ignored(
  start: Progress,
  photons: [Photon],
  more: [Photon],
  ends: [Int],
  period: Int,
) {
  require photons.is_prefix_of(more), every end in ends { end <= photons.size }
  claim after_losses(start, more, ends, period) == after_losses(start, photons, ends, period)
}

pub proof fn clock_after(start: Progress, words: [Word], period: Int) {
  spec digest = digest_of(words)
  spec after = start.after_all(words, period)
  claim after.period_start == start.period_start + digest.wraps * period
  claim after.last_photon
    == if digest.photons.last() is some(last) {
      start.period_start + last.ticks(period)
    } else {
      start.last_photon
    }
}

// A digest that passes these checks has no bad word in it.
pub proof fn checks_are_enough(start: Progress, words: [Word], period: Int, detectors: [Detector]) {
  spec digest = digest_of(words)

  require period >= 1, are_sound(digest.photons, period), are_listed(digest.photons, detectors)
  require digest.can_follow(start, period)

  claim start.accepts(words, period, detectors)

  decreases words.size

  if words.size > 0 {
    earlier = words[..words.size - 1]
    checks_are_enough(start, earlier, period, detectors)
    clock_after(start, earlier, period)
  }
}

pub proof fn ticks_ascend(photons: [Photon], period: Int, i: Int, j: Int) {
  require are_sound(photons, period), 0 <= i <= j < photons.size
  claim photons[i].wraps <= photons[j].wraps
    and photons[i].ticks(period) <= photons[j].ticks(period)
  decreases j - i

  if i < j { ticks_ascend(photons, period, i, j - 1) }
}

pub spec fn from_detector(photons: [Photon], number: Int) -> [Photon] {
  photons.filter(photon => photon.number == number)
}

// One detector's timestamps, if the words start in the period that starts at `origin`.
pub spec fn times_in(photons: [Photon], origin: Int, period: Int, detector: Detector) -> [Int] {
  from_detector(photons, detector.number)
    .map(photon => origin + photon.ticks(period) - detector.delay)
}

pub proof fn times_are_the_models(start: Progress, words: [Word], period: Int, detector: Detector) {
  claim start.timestamps(words, period, detector)
    == times_in(digest_of(words).photons, start.period_start, period, detector)
  decreases words.size

  if words.size > 0 {
    times_are_the_models(start, words[..words.size - 1], period, detector)
    clock_after(start, words[..words.size - 1], period)
  }
}
