// A plain decoder of a whole recording, which the package is tested against. It shares only types
// with the package, and should stay that way.
import timetags { Detector, Event, Field, Interval, Layout, Observation, Problem, StreamError }

pub data Decoded {
  lists: List<List<Int>>,
  losses: List<Interval> = [],
  observation: Observation? = none,
  error: StreamError? = none,
}

pub fn decode(layout: Layout, detectors: [Detector], bytes: [u8]) -> Decoded {
  period = layout.period else (1 << layout.clock.width)
  var lists = List.filled(detectors.size, List<Int>()), error: StreamError? = none
  var wraps = 0, previous = 0, index = 0
  var gaps = List<Interval>()  // These are on the counter's clock.
  var is_in_gap = false
  for part in bytes.chunks(layout.word_bytes) {
    var problem: Problem? = none
    word = word_of(part, layout)
    if part.size < layout.word_bytes {
      problem = :partial_word
    } else if layout.markers.first_where(marker => (word & marker.mask) == marker.value)
        is some(marker) {
      if marker.meaning is :loss { is_in_gap = true }
      more = match marker.meaning {
        :rollover => 1
        :rollovers(count) => value_of(count, word)
        :loss | :ignored => 0
      }

      if (i128(wraps) + more + 1) * period > 1 << 62 {
        problem = :time_limit
      } else {
        wraps += more
      }
    } else {
      number = value_of(layout.detector, word)
      clock = value_of(layout.clock, word)
      time = wraps * period + clock
      match detectors.find_where(detector => detector.number == number) {
        none => problem = :unknown_detector(number)
        some(_) if clock >= period => problem = :clock_out_of_range
        some(_) if time < previous => problem = :clock_ran_backward
        some(at) => {
          lists[at].push(time - detectors[at].delay)
          if is_in_gap { gaps.push(Interval { start: previous, end: time + 1 }) }
          is_in_gap = false
          previous = time
        }
      }
    }

    if problem is some(found) {
      error = StreamError { word: index, problem: found }
      break
    }

    index += 1
  }

  if is_in_gap {
    gaps.push(Interval { start: previous, end: (wraps + 1) * period })
  }

  delays = detectors.map(detector => detector.delay).sorted()
  (shortest, longest) = (delays[0], delays[delays.size - 1])
  losses = joined(gaps.map(gap => Interval { start: gap.start - longest, end: gap.end - shortest }))
  heard = if error is none { max(previous, wraps * period) } else { previous }
  window = Interval { start: -shortest, end: max(heard - longest, -shortest) }

  lost = losses.sum(loss => max(min(loss.end, window.end) - max(loss.start, window.start), 0))
  observation = Observation { window, ticks: window.end - window.start - lost }
  Decoded { lists, losses, observation, error }
}

// The earliest timestamp that a photon after these bytes could have.
pub fn horizon(layout: Layout, detectors: [Detector], bytes: [u8]) -> Int {
  undelayed = detectors.map(detector => Detector { number: detector.number })
  whole_words = bytes[..bytes.size - bytes.size % layout.word_bytes]
  observation = decode(layout, undelayed, whole_words).observation else panic("there always is one")
  observation.window.end - detectors.map(detector => detector.delay).sorted()[detectors.size - 1]
}

pub fn ordered(detectors: [Detector], lists: [List<Int>]) -> List<Event> {
  var events = List<Event>()
  for at, times in lists {
    for time in times { events.push(Event { time, detector: detectors[at].number }) }
  }

  events.sorted_by(event => event.time)
}

fn joined(intervals: [Interval]) -> List<Interval> {
  var all = List<Interval>()
  for next in intervals.sorted_by(interval => interval.start) {
    if edit all.last() is some(last) and next.start <= last.end {
      last.end = max(last.end, next.end)
    } else {
      all.push(next)
    }
  }

  all
}

pub fn word_of(part: [u8], layout: Layout) -> u64 {
  var word: u64 = 0
  for at, byte in part {
    place = if layout.byte_order is :little_endian { at } else { part.size - 1 - at }
    word |= u64(byte) << (8 * place)
  }

  word
}

fn value_of(field: Field, word: u64) -> Int {
  if field.width == 0 { return 0 }
  Int((word >> field.lowest_bit) & ((u64(1) << field.width) - 1))
}
