// Works out where a bin would have a photon from every partner.
//
// A tick is a *match* if a bin that ended with it would. So each photon allows `width` ticks, from
// its own on, and the matches are the ticks that every partner allows. They're kept as intervals,
// which merge as the bins get wider.

import ./channels { are_times }
import ./losses { Interval, covers, is_in_order }
import ./tally { Width }

pub spec fn allows(times: [Int], width: Int, tick: Int) -> Bool {
  any time in times { time <= tick < time + width }
}

pub spec fn lie_in(intervals: [Interval], start: Int, end: Int) -> Bool {
  is_in_order(intervals) and every one in intervals { start <= one.start and one.end <= end }
}

// Returns the parts of the intervals that one partner's photons allow.
internal fn allowed_by(times: [Int], width: Width, intervals: [Interval]) -> List<Interval> {
  proved require are_times(times) and is_in_order(intervals)
  claim is_in_order(result)
  claim every tick: Int {
    covers(result, tick) == (covers(intervals, tick) and allows(times, width, tick))
  }

  var allowed = List<Interval>(), at = 0, photon = 0
  while at < intervals.size and photon < times.size {
    invariant if allowed.last() is some(last) and at < intervals.size and photon < times.size {
      last.start <= max(intervals[at].start, times[photon])
        and last.end <= min(intervals[at].end, times[photon] + width)
    }

    invariant every tick: Int {
      (covers(intervals, tick) and allows(times, width, tick))
        == (covers(allowed, tick)
          or (covers(intervals[at..], tick) and allows(times[photon..], width, tick)))
    }

    decreases intervals.size - at + times.size - photon

    (interval, time) = (intervals[at], times[photon])
    part = Interval { start: max(interval.start, time), end: min(interval.end, time + width) }
    if part.start < part.end { append(part, edit allowed) }
    if time + width < interval.end { photon += 1 } else { at += 1 }
  }

  allowed
}

// Adds an interval that neither starts nor ends before the last one, and merges the two if they
// meet.
inline fn append(interval: Interval, edit intervals: List<Interval>) {
  proved require is_in_order(intervals) and interval.start < interval.end
  proved require if intervals.last() is some(last) {
    last.start <= interval.start and last.end <= interval.end
  }

  claim is_in_order(intervals)
  claim intervals.last() is some(last) and last.start <= interval.start and last.end == interval.end
  claim every tick: Int {
    covers(intervals, tick)
      == (covers(old intervals, tick) or interval.start <= tick < interval.end)
  }

  if edit intervals.last() is some(last) and interval.start <= last.end {
    last.end = interval.end
  } else {
    intervals.push(interval)
  }
}

// Adds intervals that start at `seam` or later, to those that end there or earlier.
internal fn append_all(more: [Interval], edit intervals: List<Interval>, seam: ProofOnly<Int>) {
  proved require is_in_order(intervals) and every one in intervals { one.end <= seam }
  proved require is_in_order(more) and every one in more { seam <= one.start }
  claim is_in_order(intervals)
  claim every tick: Int {
    covers(intervals, tick) == (covers(old intervals, tick) or covers(more, tick))
  }

  for interval in more { append(interval, edit intervals) }
}
