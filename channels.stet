// Has a channel for each detector, which holds its timestamps until the caller takes them.

part ordering, proofs/ordering

import ./channel { Channel }
import ./counts
import ./layout { Detector, SetupError }
import ./losses { Interval }
import ./merge { Event, Merger }
import ./model { are_valid, is_listed, is_ordered, position_in, times_of, times_of_join }
import ./proofs/cuts { ascends, only_one_order }
import ./timeline { Delay, min_timestamp, timestamp_limit }
import ./words { Bits }

pub type Channels {
  pub all: List<Channel>,  // These are in the order that the caller listed the detectors.
  numbers: List<u32>,
  position_by_number: List<u16?>,
  pub readonly detectors: ProofOnly<List<Detector>>,

  // This is only kept to save allocations.
  merger: Merger = Merger(),
}
  claim are_valid(@detectors, 0xffff) and @detectors.size <= 1 << 16
  claim @numbers.size == @detectors.size
  claim every at, number in @numbers { number == @detectors[at].number }
  claim is_index(@position_by_number, @detectors) and @merger.entries.is_empty()

spec fn is_index(position_by_number: [u16?], detectors: [Detector]) -> Bool {
  (every at, detector in detectors {
    position_by_number.get(detector.number) is some(some(position)) and position == at
  })
    and every number, entry in position_by_number {
      if entry is some(at) { at < detectors.size and detectors[at].number == number }
    }
}

// Other modules add to the channels, so the type can't claim this.
pub spec fn Channels.is_valid(self) -> Bool { belong_to(@all, @detectors) }

pub spec fn Channels.hold_times(self) -> Bool {
  every channel in @all { are_times(channel.held()) }
}

// How many times haven't been taken.
pub spec fn Channels.backlog(self) -> Int {
  claim result >= 0

  @all.sum(channel => channel.held().size)
}

// Whether they could be one detector's timestamps.
pub spec fn are_times(times: [Int]) -> Bool {
  ascends(times) and every time in times { min_timestamp <= time < timestamp_limit }
}

spec fn belong_to(channels: [Channel], detectors: [Detector]) -> Bool {
  channels.size == detectors.size and every at, channel in channels {
    channel.number == detectors[at].number
      and channel.delay == detectors[at].delay
      and channel.released <= channel.times.size
  }
}

pub fn Channels.new(detectors: [Detector], field: Bits) -> Channels fails SetupError {
  require field.mask <= 0xffff
  claim succeeds == are_valid(detectors, field.mask)
  claim if fails error { model.is_wrong_with_detectors(error, detectors, field.mask) }
  claim if succeeds { result.detectors == detectors and result.is_valid() }
  claim if succeeds {
    every channel in result.all { channel.held().is_empty() }
  }

  if detectors.is_empty() { fail :no_detectors }

  var all = List<Channel>(), position_by_number = List<u16?>()
  for at, detector in detectors {
    invariant is_index(position_by_number, detectors[..at]) and belong_to(all, detectors[..at])

    number = detector.number
    if not (0 <= number <= field.mask) { fail :detector_number(at) }
    delay = Delay.of(detector.delay) else fail :delay(at)

    position_by_number.grow_to(number + 1, none)
    if position_by_number[number] is not none { fail :detector_repeated(at) }
    proof pigeonhole_in_range(detectors[..at + 1], one => one.number, 0, 1 << 16)
    position_by_number[number] = u16(at)
    all.push(Channel(u32(number), delay))
  }

  Channels {
    numbers: all.map(channel => channel.number),
    all,
    position_by_number,
    detectors: proof_only(detectors),
  }
}

internal fn Channels.shortest_delay(self) -> Delay {
  proved require @is_valid()
  claim every detector in @detectors { result <= detector.delay }
  claim any detector in @detectors { result == detector.delay }

  @delays().min() else never
}

internal fn Channels.longest_delay(self) -> Delay {
  proved require @is_valid()
  claim every detector in @detectors { result >= detector.delay }
  claim any detector in @detectors { result == detector.delay }

  @delays().max() else never
}

fn Channels.delays(self) -> List<Delay> { @all.map(channel => channel.delay) }

pub inline fn Channels.position_of(self, number: u32) -> u16? {
  claim (result is not none) == is_listed(@detectors, number)
  claim if result is some(at) { at == position_in(@detectors, number) }

  try @position_by_number.get(number)
}

// With `reserves`, each channel makes room for its next list.
internal fn Channels.take_lists(edit self, reserves: Bool = true) -> List<List<Int>> {
  proved require @is_valid()
  claim @is_valid() and @detectors == old @detectors and result.size == @all.size
  claim every at, channel in @all {
    result[at] == (old @all)[at].held() and channel.held().is_empty()
  }

  var lists = List<List<Int>>()
  for edit channel in @all { lists.push(channel.take_list(reserves)) }
  lists
}

// Counts the times that haven't been taken.
internal fn Channels.waiting(self) -> Size {
  proved require @is_valid()
  claim result == @backlog()
  claim if @backlog() <= counts.max_size { counts.too_many never called }

  counts.size_of(@all.sum(channel => i128(channel.times.size - channel.released)))
}
