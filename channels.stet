// Holds each detector's timestamps until the caller takes them.
import ./layout { Detector, SetupError }
import ./timeline { Delay }
import ./words { Bits }

pub data Channel { number: u32, delay: Delay, times: List<Int> = [] }

pub type Channels {
  pub all: List<Channel>,  // These are in the order that the caller listed the detectors.
  position_by_number: List<u16?>,
}

pub fn Channels.new(detectors: [Detector], field: Bits) -> Channels fails SetupError {
  if detectors.is_empty() { fail :no_detectors }

  var all = List<Channel>(), position_by_number = List<u16?>()
  for at, detector in detectors {
    number = detector.number
    if not (0 <= number <= field.mask) { fail :detector_number(at) }
    delay = Delay.of(detector.delay) else fail :delay(at)

    position_by_number.grow_to(number + 1, none)
    if position_by_number[number] is not none { fail :detector_repeated(at) }
    position_by_number[number] = u16(at)
    all.push(Channel { number: u32(number), delay })
  }

  Channels { all, position_by_number }
}

pub fn Channels.shortest_delay(self) -> Delay { @delays().min() else panic("there's a detector") }
pub fn Channels.longest_delay(self) -> Delay { @delays().max() else panic("there's a detector") }
fn Channels.delays(self) -> List<Delay> { @all.map(channel => channel.delay) }

pub inline fn Channels.position_of(self, number: u32) -> u16? {
  try @position_by_number.get(number)
}

pub fn Channels.take_lists(edit self) -> List<List<Int>> {
  var lists = List<List<Int>>()
  for edit channel in @all { lists.push(channel.times.take()) }
  lists
}
