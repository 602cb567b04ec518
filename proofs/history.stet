// Why what has been counted stays right as a stream goes on.

import ../channels { are_times }
import ../matches { allows }
import ../model { History, last_offset, named_in }
import ../tally { Tally }
import ../timeline { max_delay, timestamp_limit }

pub spec fn is_sound(history: History) -> Bool {
  -max_delay <= history.start <= max_delay
    and history.start <= history.end <= timestamp_limit
    and history.timestamps.size == history.detectors.size
    and every times in history.timestamps { are_times(times) and times.size <= Int.max_value() }
}

// Whether nothing has changed before the end of the earlier window.
pub spec fn goes_on(earlier: History, later: History) -> Bool {
  later.detectors == earlier.detectors
    and later.start == earlier.start
    and later.end >= earlier.end
    and later.timestamps.size == earlier.timestamps.size
    and (every tick in earlier.start..earlier.end {
      later.is_observed(tick) == earlier.is_observed(tick)
    })
    and every at, times in later.timestamps { adds_later(earlier.timestamps[at], times, earlier) }
}

pub spec fn adds_later(earlier: [Int], later: [Int], history: History) -> Bool {
  earlier.is_prefix_of(later) and every at in earlier.size..later.size {
    later[at] >= history.end or history.end == history.start
  }
}

pub proof fn heeded_go_on(earlier: History, later: History, tally: Tally) {
  require goes_on(earlier, later)
  claim every number: Int {
    adds_later(earlier.heeded(tally, number), later.heeded(tally, number), earlier)
  } by {
    (known, all) = (earlier.photons(number), later.photons(number))
    model.heeded_stay(known, all[known.size..], tally.hold_off)
  }
}

pub spec fn shadow(tally: Tally) -> Int { max(0, tally.hold_off - 1) }
pub spec fn back(tally: Tally) -> Int { -min(0, tally.first_offset) }
pub spec fn ahead(tally: Tally) -> Int { max(0, last_offset(tally)) }

pub spec fn ticks_before(history: History, tally: Tally, limit: Int) -> Int {
  range_list(history.start, limit).count(time => history.is_usable(tally, time))
}

pub spec fn heralds_before(history: History, tally: Tally, limit: Int) -> [Int] {
  usable_before(history.heeded(tally, tally.herald), history, tally, limit)
}

pub spec fn usable_before(times: [Int], history: History, tally: Tally, limit: Int) -> [Int] {
  times.filter(time => time < limit and history.is_usable(tally, time))
}

pub spec fn hits(heralds: [Int], history: History, tally: Tally, bin: Int) -> Int {
  heralds.count(time => history.coincides(tally, bin, time))
}

pub spec fn is_match(history: History, tally: Tally, tick: Int) -> Bool {
  every partner in tally.partners { allows(history.heeded(tally, partner), tally.width, tick) }
}

// Whether `next` is the earliest tick that the time before `heard` doesn't settle.
pub spec fn is_next(history: History, tally: Tally, heard: Int, next: Int) -> Bool {
  first = max(next - back(tally) - shadow(tally), history.start)
  history.start <= next - back(tally)
    and first <= heard <= history.end
    and heard <= next + ahead(tally)
    and (every tick in first..heard { history.is_observed(tick) })
    and (next + ahead(tally) == heard
      or next - back(tally) == history.start
      or (first > history.start and not history.is_observed(first - 1)))
}

pub proof fn is_settled(earlier: History, later: History, tally: Tally, next: Int, time: Int) {
  require goes_on(earlier, later), is_next(earlier, tally, earlier.end, next), time < next
  claim later.is_usable(tally, time) == earlier.is_usable(tally, time)
}

proof fn all_settled(times: [Int], earlier: History, later: History, tally: Tally, next: Int) {
  require goes_on(earlier, later), is_next(earlier, tally, earlier.end, next)
  claim usable_before(times, later, tally, next) == usable_before(times, earlier, tally, next)
  decreases times.size

  if times.last() is some(last) {
    all_settled(times[..times.size - 1], earlier, later, tally, next)
    if last < next { is_settled(earlier, later, tally, next, last) }
  }
}

pub proof fn still_coincides(earlier: History, later: History, tally: Tally, bin: Int, time: Int) {
  require goes_on(earlier, later), earlier.is_usable(tally, time)
  require 0 <= bin < tally.bins, tally.width >= 1
  claim later.coincides(tally, bin, time) == earlier.coincides(tally, bin, time)

  heeded_go_on(earlier, later, tally)
}

pub proof fn counted_stays(earlier: History, later: History, tally: Tally, next: Int) {
  spec heralds = heralds_before(earlier, tally, next)

  require goes_on(earlier, later), is_next(earlier, tally, earlier.end, next), tally.width >= 1

  claim is_next(later, tally, earlier.end, next)
  claim ticks_before(later, tally, next) == ticks_before(earlier, tally, next)
  claim heralds_before(later, tally, next) == heralds
  claim every bin in 0..tally.bins {
    hits(heralds, later, tally, bin) == hits(heralds, earlier, tally, bin)
  }

  heeded_go_on(earlier, later, tally)
  (known, all) = (earlier.heeded(tally, tally.herald), later.heeded(tally, tally.herald))

  prove every time in all[known.size..] { not earlier.is_usable(tally, time) }

  all_settled(all, earlier, later, tally, next)
  prove every time in earlier.start..next {
    later.is_usable(tally, time) == earlier.is_usable(tally, time)
  } by {
    is_settled(earlier, later, tally, next, time)
  }

  prove every bin in 0..tally.bins {
    hits(heralds, later, tally, bin) == hits(heralds, earlier, tally, bin)
  } by {
    hits_stay(heralds, earlier, later, tally, bin)
  }
}

pub proof fn hits_stay(heralds: [Int], earlier: History, later: History, tally: Tally, bin: Int) {
  require goes_on(earlier, later), 0 <= bin < tally.bins, tally.width >= 1
  require every time in heralds { earlier.is_usable(tally, time) }
  claim hits(heralds, later, tally, bin) == hits(heralds, earlier, tally, bin)

  prove every time in heralds {
    later.coincides(tally, bin, time) == earlier.coincides(tally, bin, time)
  } by {
    still_coincides(earlier, later, tally, bin, time)
  }
}

// Nothing is counted in `from..to` if none of it is usable.
pub proof fn none_usable(history: History, tally: Tally, from: Int, to: Int) {
  require history.start <= from <= to, every time in from..to { not history.is_usable(tally, time) }
  claim ticks_before(history, tally, to) == ticks_before(history, tally, from)
  claim heralds_before(history, tally, to) == heralds_before(history, tally, from)

  filter_same(
    history.heeded(tally, tally.herald),
    time => time < to and history.is_usable(tally, time),
    time => time < from and history.is_usable(tally, time),
  )
}

// All of `from..to` is counted if it's all usable. Its heralds are those from `first` to `end`.
pub proof fn all_usable(history: History, tally: Tally, from: Int, to: Int, first: Int, end: Int) {
  spec times = history.heeded(tally, tally.herald)

  require history.start <= from <= to, every time in from..to { history.is_usable(tally, time) }
  require 0 <= first <= end <= times.size
  require every at, time in times { (time < from) == (at < first) and (time < to) == (at < end) }

  claim ticks_before(history, tally, to) == ticks_before(history, tally, from) + (to - from)
  claim heralds_before(history, tally, to)
    == heralds_before(history, tally, from) + times[first..end]

  prove usable_before(times[..first], history, tally, to)
    == usable_before(times[..first], history, tally, from)
  prove usable_before(times[first..end], history, tally, to) == times[first..end]
  prove usable_before(times[first..end], history, tally, from).is_empty()
  prove usable_before(times[end..], history, tally, to).is_empty()
  prove usable_before(times[end..], history, tally, from).is_empty()
}

// Once it has got to the end of the window, nothing later is usable.
pub proof fn all_counted(history: History, tally: Tally, next: Int) {
  require is_next(history, tally, history.end, next)
  claim ticks_before(history, tally, next) == history.ticks(tally)
  claim heralds_before(history, tally, next) == history.heralds(tally)

  prove every time in history.heeded(tally, tally.herald) {
    time < next or not history.is_usable(tally, time)
  }

  (low, high) = (min(next, history.end), max(next, history.end))

  none_usable(history, tally, low, high)
}

pub proof fn nothing_yet(history: History, tally: Tally) {
  spec next = history.start + back(tally)

  require history.end == history.start

  claim is_next(history, tally, history.start, next) and ticks_before(history, tally, next) == 0
}

pub proof fn nothing_falls(earlier: History, later: History, tally: Tally) {
  require goes_on(earlier, later), earlier.start <= earlier.end, tally.width >= 1
  claim later.ticks(tally) >= earlier.ticks(tally)
  claim later.heralds(tally).size >= earlier.heralds(tally).size
  claim every bin in 0..tally.bins {
    later.coincidences(tally, bin) >= earlier.coincidences(tally, bin)
  }

  window = range_list(earlier.start, earlier.end)
  prove every time in window {
    if earlier.is_usable(tally, time) { later.is_usable(tally, time) }
  }

  prove window.count(time => later.is_usable(tally, time)) >= earlier.ticks(tally)
  heeded_go_on(earlier, later, tally)
  (known, all) = (earlier.heeded(tally, tally.herald), later.heeded(tally, tally.herald))
  prove all == known + all[known.size..]
  prove every time in known {
    if earlier.is_usable(tally, time) { later.is_usable(tally, time) }
  }

  prove every bin in 0..tally.bins {
    later.coincidences(tally, bin) >= earlier.coincidences(tally, bin)
  } by {
    hits_only_grow(known, earlier, later, tally, bin)
  }
}

proof fn hits_only_grow(times: [Int], earlier: History, later: History, tally: Tally, bin: Int) {
  require goes_on(earlier, later), 0 <= bin < tally.bins, tally.width >= 1
  claim hits(times.filter(time => later.is_usable(tally, time)), later, tally, bin)
    >= hits(times.filter(time => earlier.is_usable(tally, time)), earlier, tally, bin)
  decreases times.size

  if times.last() is some(last) {
    hits_only_grow(times[..times.size - 1], earlier, later, tally, bin)
    if earlier.is_usable(tally, last) { still_coincides(earlier, later, tally, bin, last) }
  }
}

// Whether it's observed, and not in the shadow of a loss.
pub spec fn is_clear(history: History, tally: Tally, time: Int) -> Bool {
  history.is_observed(time)
    and every tick in max(time - shadow(tally), history.start)..time { history.is_observed(tick) }
}

pub spec fn in_clear(times: [Int], history: History, tally: Tally) -> [Int] {
  times.filter(time => is_clear(history, tally, time))
}

// Photons outside the clear time make no difference, except by holding others off.
pub proof fn only_clear_count(a: History, b: History, tally: Tally) {
  require b == History { ..a, timestamps: b.timestamps }, tally.width >= 1
  require every number in named_in(tally) {
    in_clear(b.heeded(tally, number), a, tally) == in_clear(a.heeded(tally, number), a, tally)
  }

  claim b.ticks(tally) == a.ticks(tally) and b.heralds(tally) == a.heralds(tally)
  claim every bin in 0..tally.bins { b.coincidences(tally, bin) == a.coincidences(tally, bin) }

  same_usable(range_list(a.start, a.end), a, b, tally)
  same_usable(b.heeded(tally, tally.herald), a, b, tally)

  usable_are_clear(a.heeded(tally, tally.herald), a, tally)

  prove every bin in 0..tally.bins {
    hits(a.heralds(tally), b, tally, bin) == hits(a.heralds(tally), a, tally, bin)
  } by {
    same_hits(a.heralds(tally), a, b, tally, bin)
  }
}

proof fn same_usable(times: [Int], a: History, b: History, tally: Tally) {
  require b == History { ..a, timestamps: b.timestamps }
  claim times.filter(time => b.is_usable(tally, time))
    == times.filter(time => a.is_usable(tally, time))
  claim times.count(time => b.is_usable(tally, time))
    == times.count(time => a.is_usable(tally, time))

  filter_same(times, time => b.is_usable(tally, time), time => a.is_usable(tally, time))
}

proof fn usable_are_clear(times: [Int], history: History, tally: Tally) {
  claim times.filter(time => history.is_usable(tally, time))
    == in_clear(times, history, tally).filter(time => history.is_usable(tally, time))
  decreases times.size

  if times.size > 0 { usable_are_clear(times[..times.size - 1], history, tally) }
}

proof fn same_hits(heralds: [Int], a: History, b: History, tally: Tally, bin: Int) {
  require 0 <= bin < tally.bins, tally.width >= 1
  require every time in heralds { a.is_usable(tally, time) }
  require every partner in tally.partners {
    in_clear(b.heeded(tally, partner), a, tally) == in_clear(a.heeded(tally, partner), a, tally)
  }

  claim hits(heralds, b, tally, bin) == hits(heralds, a, tally, bin)

  prove every time in heralds {
    b.coincides(tally, bin, time) == a.coincides(tally, bin, time)
  }
}
