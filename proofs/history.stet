// Why what has been counted stays right as a stream goes on.

import ../channels { are_times }
import ../matches { allows }
import ../model { History, last_offset, named_in }
import ../tally { Tally }

pub spec fn is_sound(history: History) -> Bool {
  -(1 << 60) <= history.start <= 1 << 60
    and history.start <= history.end <= 5 << 60
    and history.timestamps.size == history.detectors.size
    and every times in history.timestamps { are_times(times) and times.size <= Int.max_value() }
}

// Whether nothing has changed before the end of the earlier window.
pub spec fn goes_on(earlier: History, later: History) -> Bool {
  later.detectors == earlier.detectors
    and later.start == earlier.start
    and later.end >= earlier.end
    and later.timestamps.size == earlier.timestamps.size
    and (every tick in earlier.start..earlier.end {
      later.is_observed(tick) == earlier.is_observed(tick)
    })
    and every at, times in later.timestamps { adds_later(earlier.timestamps[at], times, earlier) }
}

pub spec fn adds_later(earlier: [Int], later: [Int], history: History) -> Bool {
  earlier.is_prefix_of(later) and every at in earlier.size..later.size {
    later[at] >= history.end or history.end == history.start
  }
}

pub spec fn back(tally: Tally) -> Int { -min(0, tally.first_offset) }
pub spec fn ahead(tally: Tally) -> Int { max(0, last_offset(tally)) }

pub spec fn ticks_before(history: History, tally: Tally, limit: Int) -> Int {
  range_list(history.start, limit).count(time => history.is_usable(tally, time))
}

pub spec fn heralds_before(history: History, tally: Tally, limit: Int) -> [Int] {
  usable_before(history.photons(tally.herald), history, tally, limit)
}

pub spec fn usable_before(times: [Int], history: History, tally: Tally, limit: Int) -> [Int] {
  times.filter(time => time < limit and history.is_usable(tally, time))
}

pub spec fn hits(heralds: [Int], history: History, tally: Tally, bin: Int) -> Int {
  heralds.count(time => history.coincides(tally, bin, time))
}

pub spec fn is_match(history: History, tally: Tally, tick: Int) -> Bool {
  every partner in tally.partners { allows(history.photons(partner), tally.width, tick) }
}

// Whether `next` is the earliest tick that the time before `heard` doesn't settle.
pub spec fn is_next(history: History, tally: Tally, heard: Int, next: Int) -> Bool {
  history.start <= next - back(tally) <= heard <= history.end
    and heard <= next + ahead(tally)
    and (every tick in next - back(tally)..heard { history.is_observed(tick) })
    and (next + ahead(tally) == heard or not history.is_observed(next - back(tally) - 1))
}

pub proof fn is_settled(earlier: History, later: History, tally: Tally, next: Int, time: Int) {
  require goes_on(earlier, later), is_next(earlier, tally, earlier.end, next), time < next
  claim later.is_usable(tally, time) == earlier.is_usable(tally, time)
}

pub proof fn still_coincides(earlier: History, later: History, tally: Tally, bin: Int, time: Int) {
  require goes_on(earlier, later), earlier.is_usable(tally, time)
  require 0 <= bin < tally.bins, tally.width >= 1
  claim later.coincides(tally, bin, time) == earlier.coincides(tally, bin, time)
}

pub proof fn counted_stays(earlier: History, later: History, tally: Tally, next: Int) {
  spec heralds = heralds_before(earlier, tally, next)

  require goes_on(earlier, later), is_next(earlier, tally, earlier.end, next), tally.width >= 1

  claim is_next(later, tally, earlier.end, next)
  claim ticks_before(later, tally, next) == ticks_before(earlier, tally, next)
  claim heralds_before(later, tally, next) == heralds
  claim every bin in 0..tally.bins {
    hits(heralds, later, tally, bin) == hits(heralds, earlier, tally, bin)
  }

  (known, all) = (earlier.photons(tally.herald), later.photons(tally.herald))

  prove every time in all[known.size..] { not earlier.is_usable(tally, time) }

  prove usable_before(all, later, tally, next) == usable_before(all, earlier, tally, next)
  prove every bin in 0..tally.bins {
    hits(heralds, later, tally, bin) == hits(heralds, earlier, tally, bin)
  } by {
    hits_stay(heralds, earlier, later, tally, bin)
  }
}

pub proof fn hits_stay(heralds: [Int], earlier: History, later: History, tally: Tally, bin: Int) {
  require goes_on(earlier, later), 0 <= bin < tally.bins, tally.width >= 1
  require every time in heralds { earlier.is_usable(tally, time) }
  claim hits(heralds, later, tally, bin) == hits(heralds, earlier, tally, bin)

  prove every time in heralds {
    later.coincides(tally, bin, time) == earlier.coincides(tally, bin, time)
  }
}

// Nothing is counted in `from..to` if none of it is usable.
pub proof fn none_usable(history: History, tally: Tally, from: Int, to: Int) {
  require history.start <= from <= to, every time in from..to { not history.is_usable(tally, time) }
  claim ticks_before(history, tally, to) == ticks_before(history, tally, from)
  claim heralds_before(history, tally, to) == heralds_before(history, tally, from)

  filter_same(
    history.photons(tally.herald),
    time => time < to and history.is_usable(tally, time),
    time => time < from and history.is_usable(tally, time),
  )
}

// All of `from..to` is counted if it's all usable. Its heralds are those from `first` to `end`.
pub proof fn all_usable(history: History, tally: Tally, from: Int, to: Int, first: Int, end: Int) {
  spec times = history.photons(tally.herald)

  require history.start <= from <= to, every time in from..to { history.is_usable(tally, time) }
  require 0 <= first <= end <= times.size
  require every at, time in times { (time < from) == (at < first) and (time < to) == (at < end) }

  claim ticks_before(history, tally, to) == ticks_before(history, tally, from) + (to - from)
  claim heralds_before(history, tally, to)
    == heralds_before(history, tally, from) + times[first..end]

  prove usable_before(times[..first], history, tally, to)
    == usable_before(times[..first], history, tally, from)
  prove usable_before(times[first..end], history, tally, to) == times[first..end]
  prove usable_before(times[first..end], history, tally, from).is_empty()
  prove usable_before(times[end..], history, tally, to).is_empty()
  prove usable_before(times[end..], history, tally, from).is_empty()
}

// Once it has got to the end of the window, nothing later is usable.
pub proof fn all_counted(history: History, tally: Tally, next: Int) {
  require is_next(history, tally, history.end, next)
  claim ticks_before(history, tally, next) == history.ticks(tally)
  claim heralds_before(history, tally, next) == history.heralds(tally)

  prove every time in history.photons(tally.herald) {
    time < next or not history.is_usable(tally, time)
  }

  (low, high) = (min(next, history.end), max(next, history.end))

  none_usable(history, tally, low, high)
}

pub proof fn nothing_yet(history: History, tally: Tally) {
  spec next = history.start + back(tally)

  require history.end == history.start

  claim is_next(history, tally, history.start, next) and ticks_before(history, tally, next) == 0
}

pub proof fn nothing_falls(earlier: History, later: History, tally: Tally) {
  require goes_on(earlier, later), earlier.start <= earlier.end, tally.width >= 1
  claim later.ticks(tally) >= earlier.ticks(tally)
  claim later.heralds(tally).size >= earlier.heralds(tally).size
  claim every bin in 0..tally.bins {
    later.coincidences(tally, bin) >= earlier.coincidences(tally, bin)
  }

  window = range_list(earlier.start, earlier.end)
  prove every time in window {
    if earlier.is_usable(tally, time) { later.is_usable(tally, time) }
  }

  prove window.count(time => later.is_usable(tally, time)) >= earlier.ticks(tally)
  (known, all) = (earlier.photons(tally.herald), later.photons(tally.herald))
  prove all == known + all[known.size..]
  prove every time in known {
    if earlier.is_usable(tally, time) { later.is_usable(tally, time) }
  }

  prove every bin in 0..tally.bins {
    later.coincidences(tally, bin) >= earlier.coincidences(tally, bin)
  } by {
    hits_only_grow(known, earlier, later, tally, bin)
  }
}

proof fn hits_only_grow(times: [Int], earlier: History, later: History, tally: Tally, bin: Int) {
  require goes_on(earlier, later), 0 <= bin < tally.bins, tally.width >= 1
  claim hits(times.filter(time => later.is_usable(tally, time)), later, tally, bin)
    >= hits(times.filter(time => earlier.is_usable(tally, time)), earlier, tally, bin)
  decreases times.size

  if times.last() is some(last) {
    hits_only_grow(times[..times.size - 1], earlier, later, tally, bin)
    if earlier.is_usable(tally, last) { still_coincides(earlier, later, tally, bin, last) }
  }
}

pub spec fn observed(times: [Int], history: History) -> [Int] {
  times.filter(time => history.is_observed(time))
}

// Photons outside the observed time make no difference.
pub proof fn only_observed_count(a: History, b: History, tally: Tally) {
  require b == History { ..a, timestamps: b.timestamps }, tally.width >= 1
  require every number in named_in(tally) {
    observed(b.photons(number), a) == observed(a.photons(number), a)
  }

  claim b.ticks(tally) == a.ticks(tally) and b.heralds(tally) == a.heralds(tally)
  claim every bin in 0..tally.bins { b.coincidences(tally, bin) == a.coincidences(tally, bin) }

  same_usable(range_list(a.start, a.end), a, b, tally)
  same_usable(b.photons(tally.herald), a, b, tally)

  usable_are_observed(a.photons(tally.herald), a, tally)

  prove every bin in 0..tally.bins {
    hits(a.heralds(tally), b, tally, bin) == hits(a.heralds(tally), a, tally, bin)
  } by {
    same_hits(a.heralds(tally), a, b, tally, bin)
  }
}

proof fn same_usable(times: [Int], a: History, b: History, tally: Tally) {
  require b == History { ..a, timestamps: b.timestamps }
  claim times.filter(time => b.is_usable(tally, time))
    == times.filter(time => a.is_usable(tally, time))
  claim times.count(time => b.is_usable(tally, time))
    == times.count(time => a.is_usable(tally, time))

  filter_same(times, time => b.is_usable(tally, time), time => a.is_usable(tally, time))
}

proof fn usable_are_observed(times: [Int], history: History, tally: Tally) {
  claim times.filter(time => history.is_usable(tally, time))
    == observed(times, history).filter(time => history.is_usable(tally, time))
  decreases times.size

  if times.size > 0 { usable_are_observed(times[..times.size - 1], history, tally) }
}

proof fn same_hits(heralds: [Int], a: History, b: History, tally: Tally, bin: Int) {
  require 0 <= bin < tally.bins, tally.width >= 1
  require every time in heralds { a.is_usable(tally, time) }
  require every partner in tally.partners {
    observed(b.photons(partner), a) == observed(a.photons(partner), a)
  }

  claim hits(heralds, b, tally, bin) == hits(heralds, a, tally, bin)

  prove every time in heralds {
    b.coincides(tally, bin, time) == a.coincides(tally, bin, time)
  }
}
