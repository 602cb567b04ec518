// How a caller describes a tally, and the checks on it.

import ./decoder { Decoder }
import ./layout { Detector }
import ./model { is_listed, is_valid_tally, is_wrong_with_tally, named_in, position_in }

// An offset is a partner's timestamp minus the herald's. Bin k holds the `width` offsets from
// `first_offset + k * width` on. `herald` and `partners` are detectors' numbers.
pub data Tally {
  herald: Int,
  partners: List<Int> = [],
  first_offset: Int,
  width: Int,
  bins: Int,

  // It ignores a photon that's less than this many ticks after the previous one on its detector.
  hold_off: Int = 0,
}

// `ticks` is how many ticks are usable, and `heralds` is how many of the herald's photons are at
// one.
// `counts` says, for each bin, how many of those heralds have a photon from every partner in it.
pub data Totals { ticks: Int, heralds: Int, counts: List<Int> }

pub type TallyProblem =
  | unknown_detector(Int)   // It names this detector, which wasn't listed.
  | repeated_detector(Int)  // It names this detector twice.
  | width
  | bins
  | first_offset
  | last_offset
  | hold_off

// `tally` is its position in the list, counting from 0.
pub data TallyError { tally: Int, problem: TallyProblem }

TallyError is Shown {
  fn text(self) -> Text {
    reason = match @problem {
      :unknown_detector(number) => "detector {number} isn't one of those listed"
      :repeated_detector(number) => "detector {number} is named twice"
      :width => "the width must be at least 1"
      :bins => "there must be 1 to 65,536 bins"
      :first_offset => "the first offset is more than 2^60 ticks either way"
      :last_offset => "the last offset is more than 2^60 ticks either way"
      :hold_off => "the hold-off must be 0 to 2^60 ticks"
    }

    "tallies[{@tally}]: {reason}"
  }
}

pub const max_offset = 1 << 60
pub const max_hold_off = 1 << 60

type Offset = Int where -max_offset <= it <= max_offset
pub type Width = Int where 1 <= it <= 2 * max_offset + 1
pub type BinCount = Int where 1 <= it <= 1 << 16
pub type HoldOff = Int where 0 <= it <= max_hold_off

// A tally that has been checked. Its detectors are given by their positions in the list.
pub type Plan {
  pub readonly positions: List<Size>,  // The herald is first.
  pub readonly first_offset: Offset,
  pub readonly last_offset: Offset,
  pub readonly width: Width,
  pub readonly bins: BinCount,
  pub readonly hold_off: HoldOff,
  pub readonly tally: ProofOnly<Tally>,
}
  claim @first_offset == @tally.first_offset and @width == @tally.width and @bins == @tally.bins
  claim @last_offset == model.last_offset(@tally) and @first_offset + @width - 1 <= @last_offset
  claim @positions.size == 1 + @tally.partners.size and @hold_off == @tally.hold_off

pub spec fn Plan.is_for(self, detectors: [Detector]) -> Bool {
  every at, position in @positions {
    position < detectors.size and position == position_in(detectors, named_in(@tally)[at])
  }
}

internal fn Plan.new(tally: Tally, decoder: Decoder) -> Plan fails TallyProblem {
  spec detectors = decoder.detectors()
  proved require decoder.is_set_up()
  claim succeeds == is_valid_tally(tally, detectors)
  claim if fails problem { is_wrong_with_tally(problem, tally, detectors) }
  claim if succeeds { result.tally == tally and result.is_for(detectors) }

  var positions = List<Size>(), is_named = List.filled(decoder.detector_count(), false)
  named = [tally.herald] + tally.partners
  for at, number in named {
    invariant positions.size == at and is_named.size == detectors.size
    invariant every i in 0..at {
      positions[i] == position_in(detectors, named[i])
        and is_listed(detectors, named[i])
        and not named[..i].has(named[i])
    }

    invariant every i, detector in detectors { is_named[i] == named[..at].has(detector.number) }

    position = decoder.position_of(number) else fail :unknown_detector(number)
    if is_named[position] { fail :repeated_detector(number) }
    is_named[position] = true
    positions.push(position)
  }

  if tally.width < 1 { fail :width }
  bins = BinCount.of(tally.bins) else fail :bins
  first_offset = Offset.of(tally.first_offset) else fail :first_offset
  last_offset = Offset.of(first_offset + i128(bins) * tally.width - 1) else fail :last_offset
  hold_off = HoldOff.of(tally.hold_off) else fail :hold_off
  Plan {
    positions,
    first_offset,
    last_offset,
    width: tally.width,
    bins,
    hold_off,
    tally: proof_only(tally),
  }
}

// A tick is usable if it's observed, along with this many before it and this many after it.
pub inline fn Plan.reach_back(self) -> Int { -min(@first_offset, 0) }
pub inline fn Plan.reach_ahead(self) -> Int { max(@last_offset, 0) }

// A dropped photon could have made it ignore one in this many ticks after a loss. So they're as
// good as lost too.
pub inline fn Plan.loss_shadow(self) -> Int { max(@hold_off - 1, 0) }

// The last offset in the first bin.
pub inline fn Plan.first_top(self) -> Int { @first_offset + @width - 1 }

// How many bins hold only offsets below this one.
pub inline fn Plan.bins_below(self, offset: Int) -> Int {
  claim 0 <= result <= @bins
  claim every bin in 0..@bins { (bin < result) == (@top_of(bin) < offset) }

  if offset > @last_offset { return @bins }
  if offset <= @first_top() { return 0 }
  (offset - @first_offset) / @width
}

// The last offset in a bin.
pub spec fn Plan.top_of(self, bin: Int) -> Int {
  opaque

  claim if 0 <= bin < @bins { @first_top() <= result <= @last_offset }

  @first_offset + (bin + 1) * @width - 1
}
