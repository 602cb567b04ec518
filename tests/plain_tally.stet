// Works a tally out from a whole decoded recording, a herald and a bin at a time. It shares only
// types with the package, and should stay that way.
import timetags { Detector, Interval, Tally, Totals }
import ./plain { Decoded }

// `lists` has the photons, in ascending order, for each detector.
pub fn totals(
  tally: Tally,
  detectors: [Detector],
  lists: [List<Int>],
  window: Interval,
  losses: [Interval],
) -> Totals {
  before = min(0, tally.first_offset)
  after = max(0, tally.first_offset + tally.bins * tally.width - 1)

  // A photon that was dropped in a loss's last tick could have held off others after it.
  doubtful =
    losses.map(loss => Interval { ..loss, end: max(loss.end, loss.end - 1 + tally.hold_off) })

  // The time outside the window is as good as lost.
  gaps = doubtful.filter(loss => loss.end > window.start and loss.start < window.end)
    + [Interval { start: window.end, end: Int.max_value() }]
  var ticks = 0, clear_from = window.start
  for gap in gaps {
    ticks += max(gap.start - clear_from - (after - before), 0)
    clear_from = gap.end
  }

  left = lists.map(times => without_afterpulses(times, tally.hold_off))
  heralds = left[position_of(tally.herald, detectors)].filter(time => {
    next_gap = gaps[gaps.partition_point(gap => gap.end <= time + before)]
    window.start <= time + before and time + after < next_gap.start
  })

  partners = tally.partners.map(number => position_of(number, detectors))
  counts = List.filled_by(tally.bins, bin => {
    offset = tally.first_offset + bin * tally.width
    heralds.count(time => partners.all(at => has_any(left[at], time + offset, tally.width)))
  })

  Totals { ticks, heralds: heralds.size, counts }
}

fn without_afterpulses(times: [Int], hold_off: Int) -> List<Int> {
  var left = List<Int>()
  for at, time in times {
    if at == 0 or time - times[at - 1] >= hold_off { left.push(time) }
  }

  left
}

fn position_of(number: Int, detectors: [Detector]) -> Int {
  detectors.find_where(detector => detector.number == number) else panic("it isn't listed")
}

fn has_any(times: [Int], start: Int, width: Int) -> Bool {
  times.get(times.partition_point(time => time < start)) is some(time) and time < start + width
}

// Until the stream has ended cleanly, the window stops at the last photon.
pub fn window_of(decoded: Decoded, detectors: [Detector], is_finished: Bool) -> Interval {
  window = decoded.observation?.window else panic("there always is one")
  if is_finished { return window }

  var last_photon = 0, longest = Int.min_value()
  for at, detector in detectors {
    longest = max(longest, detector.delay)
    if decoded.lists[at].last() is some(time) {
      last_photon = max(last_photon, time + detector.delay)
    }
  }

  Interval { start: window.start, end: max(last_photon - longest, window.start) }
}
