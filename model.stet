// What the package should do, a word at a time. Only claims use this, and none of it is compiled.
// It shares no logic with the code that's proved against it, and should stay that way.

// The counter may have dropped photons from its tick `first` to its tick `last`, both included.
pub spec data Gap { first: Int, last: Int }

// How far the counter has got, on its own clock.
pub spec data Progress {
  period_start: Int = 0,
  last_photon: Int = 0,
  is_losing: Bool = false,  // Whether a loss marker has come since the last photon.
  gaps: List<Gap> = [],
}

// A gap runs from the photon before a loss marker to the photon after it.
pub spec fn Progress.after_photon(self, ticks: Int) -> Progress {
  gaps = if @is_losing { @gaps + [Gap { first: @last_photon, last: ticks }] } else { @gaps }
  Progress { period_start: @period_start, last_photon: ticks, is_losing: false, gaps }
}

// If no photon follows the marker, it runs to the end of the last period.
pub spec fn Progress.at_end(self, period: Int) -> Progress {
  if not @is_losing { return self }

  gap = Gap { first: @last_photon, last: @period_start + period - 1 }
  Progress { ..self, is_losing: false, gaps: @gaps + [gap] }
}

// Whether a photon that was dropped in a gap could have had this timestamp, for some delay from the
// shortest to the longest.
pub spec fn is_lost(gaps: [Gap], timestamp: Int, shortest_delay: Int, longest_delay: Int) -> Bool {
  any gap in gaps {
    gap.first - longest_delay <= timestamp <= gap.last - shortest_delay
  }
}
