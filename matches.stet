// Works out where a bin would have a photon from every partner.
//
// A tick is a *match* if a bin that ended with it would. So each photon allows `width` ticks, from
// its own on, and the matches are the ticks that every partner allows. They're kept as intervals,
// which merge as the bins get wider.

import ./losses { Interval }
import ./tally { Width }

// Returns the parts of the intervals that one partner's photons allow.
internal fn allowed_by(times: [Int], width: Width, intervals: [Interval]) -> List<Interval> {
  var allowed = List<Interval>(), at = 0, photon = 0
  while at < intervals.size and photon < times.size {
    (interval, time) = (intervals[at], times[photon])
    part = Interval { start: max(interval.start, time), end: min(interval.end, time + width) }
    if part.start < part.end { append(part, edit allowed) }
    if time + width < interval.end { photon += 1 } else { at += 1 }
  }

  allowed
}

// Adds an interval that neither starts nor ends before the last one, and merges the two if they
// meet.
internal inline fn append(interval: Interval, edit intervals: List<Interval>) {
  if edit intervals.last() is some(last) and interval.start <= last.end {
    last.end = interval.end
  } else {
    intervals.push(interval)
  }
}
