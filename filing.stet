// Files a batch's photons in their detectors' channels, as full timestamps.

part proofs/filing

import ./batch { Batch, Grouped }
import ./batch_rows { Count }
import ./channels { Channels }
import ./layout { Detector }
import ./model { is_listed }
import ./proofs/digest { Photon, are_listed, from_detector, times_in }
import ./timeline { Ticks, max_ticks }
import ./words { Period }

// Compaction takes a pass for each detector, so with more than this it's quicker to file each
// photon.
const max_compacted = 12

// These are only kept to save allocations.
pub type Filer { grouped: Box<Grouped> = Box.of(Grouped()), ends: List<Count> = [] }

pub fn Filer.new() -> Filer { Filer {} }

spec fn can_file(batch: Batch, period_start: Ticks, period: Period, channels: Channels) -> Bool {
  channels.is_valid()
    and batch.is_valid()
    and every photon in batch.photons() { period_start + photon.ticks(period) < max_ticks }
}

// Whether each channel has gained just its own photons, or else none has changed because a photon
// has no detector. `is_filed` has to say which.
spec fn has_filed(
  is_filed: Bool,
  photons: [Photon],
  period_start: Ticks,
  period: Period,
  earlier: Channels,
  channels: Channels,
) -> Bool {
  channels.is_valid()
    and earlier.is_valid()
    and channels.detectors == earlier.detectors
    and is_filed == are_listed(photons, channels.detectors)
    and if is_filed {
      every at, channel in channels.all {
        channel.held()
          == earlier.all[at].held()
            + times_in(photons, period_start, period, channels.detectors[at])
      }
    } else {
      channels.all == earlier.all
    }
}

// Returns false, and files no photon, if one has no detector.
internal fn Filer.file(
  edit self,
  batch: Batch,
  period_start: Ticks,
  period: Period,
  edit channels: Channels,
) -> Bool {
  spec photons = batch.photons()
  spec detectors = old channels.detectors
  proved require can_file(batch, period_start, period, channels)
  claim has_filed(result, photons, period_start, period, old channels, channels)

  if channels.all.size > max_compacted {
    return file_each(batch, period_start, period, edit channels)
  }

  @grouped.clear()
  @ends.clear()
  for at, channel in channels.all {
    invariant @ends.size == at and @grouped.photons == by_detector(photons, detectors[..at])
    invariant every i, end in @ends { end == by_detector(photons, detectors[..i + 1]).size }

    proof counts_listed(photons, detectors[..at + 1])
    @grouped.add_detector(batch, channel.number)
    @ends.push(@grouped.size)
  }

  proof counts_listed(photons, detectors)
  prove detectors[..channels.all.size] == detectors
  if @grouped.size < batch.size { return false }

  var start: Count = 0
  for at, edit channel in channels.all {
    invariant start == by_detector(photons, detectors[..at]).size and channels.is_valid()

    proof finds_detector(photons, detectors, at)
    @grouped.widen(start, @ends[at], period_start - channel.delay, period, edit channel.times)
    prove channel.times
      == (old channels.all)[at].times + times_in(photons, period_start, period, detectors[at])
    start = @ends[at]
  }

  true
}

fn file_each(batch: Batch, period_start: Ticks, period: Period, edit channels: Channels) -> Bool {
  spec photons = batch.photons()
  spec detectors = old channels.detectors
  proved require can_file(batch, period_start, period, channels)
  claim has_filed(result, photons, period_start, period, old channels, channels)

  numbers = batch.numbers[..batch.size]
  prove every at, photon in photons { photon.number == numbers[at] }
  if numbers.any(number => channels.position_of(number) is none) { return false }
  for at, number in numbers {
    invariant channels.is_valid() and every i, channel in channels.all {
      channel.held()
        == (old channels.all)[i].held()
          + times_in(photons[..at], period_start, period, detectors[i])
    }

    prove photons[..at + 1] == photons[..at] + [photons[at]]
    edit channel = channels.all[channels.position_of(number) else never]
    channel.times.push(
      period_start + Int(batch.wraps[at]) * period + batch.clocks[at] - channel.delay
    )
  }

  true
}
