// A count for each bin, where adding one to a whole run of bins is as quick as adding it to one.

import ./tally { BinCount }

pub type Histogram {
  steps: List<Int>,  // How much each bin's count is above that of the one before.
}

pub fn Histogram.new(bins: BinCount) -> Histogram { Histogram { steps: List.filled(bins, 0) } }

// Adds one to each bin from `first` up to, but not including, `end`.
internal inline fn Histogram.add(edit self, first: Int, end: Int) {
  if first == end { return }

  @steps[first] += 1
  if end < @steps.size { @steps[end] -= 1 }
}

pub fn Histogram.totals(self) -> List<Int> {
  var totals = List<Int>(), total = 0
  totals.reserve_exact(@steps.size)
  for step in @steps {
    total += step
    totals.push(total)
  }

  totals
}
