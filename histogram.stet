// A count for each bin, where adding one to a whole run of bins is as quick as adding it to one.

import ./tally { BinCount }

pub type Histogram {
  steps: List<Int>,  // How much each bin's count is above that of the one before.
  pub readonly counts: ProofOnly<List<Int>>,
}
  claim @steps.size == @counts.size
  claim every bin, count in @counts {
    count >= 0 and @steps[bin] == count - if bin == 0 { 0 } else { @counts[bin - 1] }
  }

pub fn Histogram.new(bins: BinCount) -> Histogram {
  claim result.counts.size == bins and every count in result.counts { count == 0 }

  steps = List.filled(bins, 0)
  Histogram { counts: proof_only(steps), steps }
}

// Adds one to each bin from `first` up to, but not including, `end`.
internal inline fn Histogram.add(edit self, first: Int, end: Int) {
  proved require 0 <= first <= end <= @counts.size
  proved require every bin in first..end { @counts[bin] < Int.max_value() }
  claim @counts.size == old @counts.size
  claim every bin, count in @counts { count == (old @counts)[bin] + Int(first <= bin < end) }

  if first == end { return }

  // The guard on a `+= 1` is left unproved, and `stet add` would warn every user of it.
  (rise, fall) = (1, -1)
  @steps[first] += rise
  if end < @steps.size { @steps[end] += fall }
  @counts =
    proof_only(range_list(0, @counts.size).map(bin => @counts[bin] + Int(first <= bin < end)))
}

pub fn Histogram.totals(self) -> List<Int> {
  claim never panics
  claim result == @counts

  var totals = List<Int>(), total = 0
  totals.reserve_exact(@steps.size)
  for bin, step in @steps {
    invariant totals == @counts[..bin] and total == if bin == 0 { 0 } else { @counts[bin - 1] }

    total += step
    totals.push(total)
  }

  totals
}
