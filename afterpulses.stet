// Leaves out the photons that a tally's hold-off ignores, for one detector.

import ./channels { are_times }
import ./model { without_afterpulses }
import ./tally { HoldOff }

pub type AfterpulseFilter {
  pub readonly hold_off: HoldOff,
  ignores_before: Int = Int.min_value(),  // The previous photon's time, plus the hold-off.
  pub readonly seen: ProofOnly<List<Int>> = proof_only([]),
}
  claim @hold_off == 0 or @ignores_before == hold_off_end(@seen, @hold_off)

spec fn hold_off_end(times: [Int], hold_off: Int) -> Int {
  if times.last() is some(last) { last + hold_off } else { Int.min_value() }
}

pub fn AfterpulseFilter.new(hold_off: HoldOff) -> AfterpulseFilter {
  claim result.hold_off == hold_off and result.seen.is_empty()

  AfterpulseFilter { hold_off }
}

// Takes in the detector's next photons, and adds those that aren't ignored to `heeded`.
internal fn AfterpulseFilter.pass(edit self, times: [Int], edit heeded: List<Int>) {
  spec before = without_afterpulses(old @seen, old @hold_off)
  proved require are_times(@seen + times)
  claim @hold_off == old @hold_off and @seen == old @seen + times
  claim have_same_additions(heeded, old heeded, without_afterpulses(@seen, @hold_off), before)

  if @hold_off == 0 {
    proof model.no_hold_off_ignores_nothing(@seen)
    proof model.no_hold_off_ignores_nothing(@seen + times)  // So all the new ones are heeded.
    heeded.extend(times)
  } else {
    for done, time in times {
      invariant @ignores_before == hold_off_end(@seen + times[..done], @hold_off)
      invariant have_same_additions(
        heeded,
        old heeded,
        without_afterpulses(@seen + times[..done], @hold_off),
        before,
      )

      // The model looks at all the earlier photons, but the previous one decides.
      proof model.only_previous_matters(@seen + times[..done], time, @hold_off)
      if time >= @ignores_before { heeded.push(time) }
      @ignores_before = time + @hold_off
    }
  }

  @seen = proof_only(@seen + times)
}

pub spec fn have_same_additions(a: [Int], earlier_a: [Int], b: [Int], earlier_b: [Int]) -> Bool {
  earlier_b.is_prefix_of(b) and a == earlier_a + b[earlier_b.size..]
}
