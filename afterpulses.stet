// Leaves out the photons that a tally's hold-off ignores, for one detector.

import ./tally { HoldOff }

pub type AfterpulseFilter {
  hold_off: HoldOff,
  ignores_before: Int = Int.min_value(),  // The previous photon's time, plus the hold-off.
}

pub fn AfterpulseFilter.new(hold_off: HoldOff) -> AfterpulseFilter { AfterpulseFilter { hold_off } }

// Takes in the detector's next photons, and adds those that aren't ignored to `heeded`.
internal fn AfterpulseFilter.pass(edit self, times: [Int], edit heeded: List<Int>) {
  if @hold_off == 0 {
    heeded.extend(times)
    return
  }

  for time in times {
    if time >= @ignores_before { heeded.push(time) }
    @ignores_before = time + @hold_off
  }
}
