// Worked examples of tallies.
import timetags {
  Detector, Field, Interval, Layout, Marker, Observation, StreamError, Tally, TallyError,
  TallyProblem, Totals, Unpacker,
}
import ./shorthand { encode }
import ./small { detectors, layout }

const pair = Tally { herald: 1, partners: [2], first_offset: -5, width: 11, bins: 1 }
const far = 1 << 60

fn counting(tallies: [Tally]) -> Unpacker { Unpacker.with_tallies(layout, detectors, tallies) }

fn totals(ticks: Int, heralds: Int, counts: [Int]) -> Totals { Totals { ticks, heralds, counts } }

fn refusal_of(tallies: [Tally]) -> TallyError? {
  _ = counting(tallies) catch TallyError(error) { return error }
  none
}

test "a wrong tally is refused, and the error says which and why" {
  (wrong, problem) = each(
    (Tally { ..pair, partners: [3] }, TallyProblem.unknown_detector(3)),
    (Tally { ..pair, herald: -1 }, TallyProblem.unknown_detector(-1)),
    (Tally { ..pair, herald: (1 << 32) + 1 }, TallyProblem.unknown_detector((1 << 32) + 1)),
    (Tally { ..pair, partners: [1] }, TallyProblem.repeated_detector(1)),
    (Tally { ..pair, partners: [2, 2] }, TallyProblem.repeated_detector(2)),
    (Tally { ..pair, width: 0 }, TallyProblem.width),
    (Tally { ..pair, bins: 0 }, TallyProblem.bins),
    (Tally { ..pair, bins: 65_537 }, TallyProblem.bins),
    (Tally { ..pair, first_offset: -far - 1 }, TallyProblem.first_offset),
    (Tally { ..pair, first_offset: Int.min_value() }, TallyProblem.first_offset),
    (Tally { ..pair, first_offset: far - 9 }, TallyProblem.last_offset),
    (Tally { ..pair, width: 1 << 62, bins: 65_536 }, TallyProblem.last_offset),
    (Tally { ..pair, hold_off: -1 }, TallyProblem.hold_off),
    (Tally { ..pair, hold_off: far + 1 }, TallyProblem.hold_off),
    (Tally { ..pair, hold_off: -1, width: 0 }, TallyProblem.width),
    (Tally { ..pair, hold_off: -1, first_offset: far - 9 }, TallyProblem.last_offset),
  )

  error = refusal_of([pair, wrong, Tally { ..pair, width: -1 }]) else panic("it was accepted")
  expect error == TallyError { tally: 1, problem }
  expect "{error}".starts_with("tallies[1]: ")
}

test "a tally with many faults is refused for one at a time, in a fixed order" {
  var tally = Tally {
    herald: 1,
    partners: [3, 1],
    first_offset: 2 * far,
    width: 0,
    bins: 0,
    hold_off: -1,
  }

  expect refusal_of([tally])?.problem == :unknown_detector(3)
  tally.partners = [1, 3]
  expect refusal_of([tally])?.problem == :repeated_detector(1)
  tally.partners = [2]
  expect refusal_of([tally])?.problem == :width
  tally.width = 1
  expect refusal_of([tally])?.problem == :bins
  tally.bins = 1
  expect refusal_of([tally])?.problem == :first_offset
  (tally.first_offset, tally.width) = (far, 2)
  expect refusal_of([tally])?.problem == :last_offset
  tally.width = 1
  expect refusal_of([tally])?.problem == :hold_off
}

test "offsets may reach 2^60 either way" {
  expect counting([pair, Tally { ..pair, first_offset: far - 10 }]) succeeds
  expect counting([Tally { ..pair, first_offset: -far, width: 2 * far + 1 }]) succeeds
}

test "an error in the layout or the detectors comes before one in a tally" {
  wrong = [Tally { ..pair, width: 0 }]
  expect Unpacker.with_tallies(
    Layout { ..layout, word_bytes: 0 },
    detectors,
    wrong,
  ) fails :word_size
  expect Unpacker.with_tallies(layout, [], wrong) fails :no_detectors
}

const pairs_stream = "1@100 2@125 1@200 2@235 1@300 2@336 1@400 2@428 2@432 R"

// A pair tally, a histogram, and a window that's shifted by the time between two heralds.
const three: List<Tally> = [
  pair,
  Tally { ..pair, first_offset: -6, width: 4, bins: 4 },
  Tally { ..pair, first_offset: 100 },
]

const three_live = [totals(392, 3, [2]), totals(387, 3, [1, 0, 1, 1]), totals(292, 2, [2])]
const three_final = [totals(4056, 4, [3]), totals(4051, 4, [1, 1, 2, 1]), totals(3956, 4, [3])]

test "tallies count while the stream runs, and a herald counts once in a bin" {
  var unpacker = counting(three)
  unpacker.push(encode(layout, pairs_stream))
  expect unpacker.tallies() == three_live
  unpacker.finish()
  expect unpacker.tallies() == three_final
}

test "cutting and taking don't change the tallies, and tallies don't change what's taken" {
  ordered_turn = each(0, 1)
  var unpacker = counting(three), without = Unpacker(layout, detectors)
  for at, byte in encode(layout, pairs_stream) {
    unpacker.push([byte])
    without.push([byte])
    expect unpacker.tallies() == unpacker.tallies()
    if at % 2 == ordered_turn {
      expect unpacker.take_ordered() == without.take_ordered()
    } else {
      expect unpacker.take_by_detector() == without.take_by_detector()
    }
  }

  expect unpacker.tallies() == three_live
  unpacker.finish()
  expect unpacker.tallies() == three_final
}

test "a herald needs every partner, and with none it always counts" {
  triple = Tally { ..pair, partners: [2, 3] }
  singles = Tally { herald: 2, first_offset: 0, width: 1, bins: 1 }
  undelayed = [1, 2, 3].map(number => Detector { number })
  var unpacker = Unpacker.with_tallies(layout, undelayed, [triple, singles])
  unpacker.push(
    encode(layout, "1@2 2@2 3@2 1@100 1@100 2@101 3@103 1@200 2@200 1@4094 R 2@1 3@3 R")
  )
  unpacker.finish()
  expect unpacker.tallies() == [totals(8182, 4, [3]), totals(8192, 4, [4])]
}

test "the largest tally is accepted, and has nothing usable in a short stream" {
  var unpacker = counting([Tally { ..pair, first_offset: -far, width: 1 << 45, bins: 65_536 }])
  nothing = totals(0, 0, List.filled(65_536, 0))
  expect unpacker.tallies() == [nothing]
  unpacker.push(encode(layout, pairs_stream))
  unpacker.finish()
  expect unpacker.tallies() == [nothing]
}

test "a herald is only usable if no tick of its offsets is lost" {
  var unpacker = counting([pair])
  unpacker.push(encode(layout, "1@164 1@165 2@194 2@200 L 2@300 1@305 1@306 2@336 R"))
  unpacker.finish()
  expect unpacker.take_losses() == [Interval { start: 170, end: 301 }]
  expect unpacker.tallies() == [totals(3915, 2, [2])]
}

test "a loss that's held back is already left out" {
  var unpacker = counting([pair])
  unpacker.push(encode(layout, "1@20 2@50 1@100 L 1@120 1@140 2@170 L 1@200"))
  expect unpacker.take_losses() == [Interval { start: 70, end: 121 }]  // The next starts at 140.
  expect unpacker.observation().window.end == 170
  expect unpacker.tallies() == [totals(69, 1, [1])]
  unpacker.push(encode(layout, "1@300 2@330 1@335"))
  expect unpacker.tallies() == [totals(163, 1, [1])]
  unpacker.push(encode(layout, "1@336"))
  expect unpacker.tallies() == [totals(164, 2, [2])]
}

test "the darkness at the end is usable after a clean finish" {
  var unpacker = counting([pair])
  unpacker.push(encode(layout, "1@100 2@130 1@200 2@230 R R"))
  unpacker.finish()
  expect unpacker.tallies() == [totals(8152, 2, [2])]
}

test "the totals outlast damage, and leave out the darkness before it" {
  var unpacker = counting([pair])
  damage: List<u8> = each(encode(layout, "9@0"), [0x00])
  unpacker.push(encode(layout, "1@100 2@130 1@200 2@230 R R") + damage) catch _ {}
  expect unpacker.tallies() == [totals(190, 1, [1])]
  expect unpacker.finish() fails StreamError { word: 6, .. }
  expect unpacker.push(encode(layout, "1@300 1@400")) fails StreamError { word: 6, .. }
  expect unpacker.tallies() == [totals(190, 1, [1])]
}

test "a bad word releases an open loss and the last events, and no later call changes the totals" {
  var unpacker = counting([pair])
  error = StreamError { word: 4, problem: :unknown_detector(9) }
  expect unpacker.push(encode(layout, "1@100 2@130 1@200 L 9@0")) fails error
  expect unpacker.take_losses() == [Interval { start: 170, end: 4096 }]
  expect unpacker.take_ordered().map(event => (event.time, event.detector))
    == [(100, 1), (100, 2), (200, 1)]

  observation = Observation { window: Interval { start: 0, end: 170 }, ticks: 170 }
  expect unpacker.observation() == observation and unpacker.tallies() == [totals(160, 1, [1])]
  expect unpacker.push(encode(layout, "1@300")) fails error
  expect unpacker.finish() fails error
  expect unpacker.observation() == observation and unpacker.tallies() == [totals(160, 1, [1])]
}

test "an Unpacker with no tallies has no totals" {
  expect Unpacker(layout, detectors).tallies().is_empty() and counting([]).tallies().is_empty()
}

test "offsets of 2^60 are exact, with timestamps near both limits" {
  count = Field { lowest_bit: 0, width: 32 }
  wide = Layout {
    word_bytes: 8,
    detector: Field { lowest_bit: 32, width: 2 },
    clock: count,
    markers: [Marker { mask: 1 << 63, value: 1 << 63, meaning: :rollovers(count) }],
  }

  // After each photon but the last, the clock moves on by 2^60 ticks.
  var bytes = List<u8>()
  for at, number in [2, 1, 2, 1] {
    if at > 0 { bytes.put_le64((1 << 63) + (1 << 28)) }
    bytes.put_le64((u64(number) << 32) + u64(at / 3))
  }

  delay = each(-far, far)
  whole = Tally { ..pair, first_offset: -far, width: 2 * far + 1 }
  split = Tally { ..pair, first_offset: -far, width: 1 << 45, bins: 65_536 }
  shifted = [1, 2].map(number => Detector { number, delay })
  var unpacker = Unpacker.with_tallies(wide, shifted, [whole, split])
  unpacker.push(bytes)
  only_first = List.filled_by(65_536, bin => Int(bin == 0))
  expect unpacker.tallies() == [totals(far + 1, 1, [1]), totals(far + 2, 1, only_first)]
}

fn singles_on(herald: Int, hold_off: Int) -> Tally {
  Tally { herald, first_offset: 0, width: 1, bins: 1, hold_off }
}

test "a hold-off may be from 0 to 2^60" {
  expect counting([singles_on(1, 0), singles_on(1, far)]) succeeds
  error = refusal_of([pair, singles_on(1, each(-1, far + 1))]) else panic("it was accepted")
  expect "{error}" == "tallies[1]: the hold-off must be 0 to 2^60 ticks"
}

test "a photon is ignored if it's less than the hold-off after the one before, but is still listed" {
  var unpacker = counting([0, 20, 21, far].map(hold_off => singles_on(1, hold_off)))
  unpacker.push(encode(layout, "1@100 1@119 1@200 1@220 R"))
  unpacker.finish()
  expect unpacker.tallies() == [4, 3, 2, 1].map(left => totals(4066, left, [left]))
  expect unpacker.take_by_detector() == [[100, 119, 200, 220], []]
}

test "an ignored photon starts the hold-off again" {
  var unpacker = counting([singles_on(1, 20)])
  unpacker.push(encode(layout, "1@100 1@115 1@130 1@145 1@165 R"))
  expect unpacker.tallies() == [totals(135, 1, [1])]
  unpacker.finish()
  expect unpacker.tallies() == [totals(4066, 2, [2])]
}

const afterpulses_stream = "1@100 1@112 2@130 2@145 1@300 2@345 R"
const three_bins = Tally { ..pair, width: 10, bins: 3 }
const without_and_with: List<Tally> = [three_bins, Tally { ..three_bins, hold_off: 20 }]
const afterpulses_final = [totals(4037, 3, [2, 0, 2]), totals(4037, 2, [1, 0, 1])]

test "a hold-off applies to the herald and its partners, in its own tally alone" {
  var unpacker = counting(without_and_with)
  unpacker.push(encode(layout, afterpulses_stream))
  unpacker.finish()
  expect unpacker.tallies() == afterpulses_final
}

test "a hold-off runs on from a photon that has been taken" {
  ordered_turn = each(0, 1)
  var unpacker = counting(without_and_with)
  for at, byte in encode(layout, afterpulses_stream) {
    unpacker.push([byte])
    _ = unpacker.tallies()
    if at % 2 == ordered_turn {
      _ = unpacker.take_ordered()
    } else {
      _ = unpacker.take_by_detector()
    }
  }

  unpacker.finish()
  expect unpacker.tallies() == afterpulses_final
}

test "a hold-off of 1 ignores only repeats" {
  var unpacker = counting([singles_on(1, 0), singles_on(1, 1)])
  unpacker.push(encode(layout, "1@100 1@100 1@101 R"))
  unpacker.finish()
  expect unpacker.tallies() == [totals(4066, 3, [3]), totals(4066, 2, [2])]
}

test "a hold-off runs from before the window, and across a rollover" {
  var unpacker = counting([singles_on(2, 20)])
  unpacker.push(encode(layout, "2@20 2@35 2@4090 R 2@3 2@60 R"))
  unpacker.finish()
  expect unpacker.tallies() == [totals(8162, 2, [2])]
}

test "a tick isn't usable if a dropped photon could have held it off" {
  // The counter may have dropped 1@300, which would hold off 1@319 but not 1@320.
  (clock, counted) = each((319, 2), (320, 3))
  var unpacker = counting([0, 1, 20, far].map(hold_off => singles_on(1, hold_off)))
  for byte in encode(layout, "1@100 2@200 L 2@300 1@{clock} 1@400 R") {
    unpacker.push([byte])
    _ = unpacker.take_losses()
  }

  unpacker.finish()
  as_ever = totals(3935, 3, [3])
  expect unpacker.tallies()
    == [as_ever, as_ever, totals(3916, counted, [counted]), totals(170, 1, [1])]
  expect unpacker.observation().ticks == 3935
}

test "a herald isn't usable if a dropped photon could have held off its partner" {
  (clock, counted) = each((324, 0), (325, 1))
  var unpacker = counting([pair, Tally { ..pair, hold_off: 20 }])
  unpacker.push(encode(layout, "2@200 L 2@300 1@{clock} 2@350 R"))
  unpacker.finish()
  expect unpacker.take_losses() == [Interval { start: 170, end: 301 }]
  expect unpacker.tallies() == [totals(3915, 1, [1]), totals(3896, counted, [counted])]
}

test "a loss before the first photon holds off the start of the window" {
  var unpacker = counting([singles_on(2, 20)])
  unpacker.push(encode(layout, "L 1@0 2@49 2@100 R"))
  unpacker.finish()
  expect unpacker.take_losses() == [Interval { start: -30, end: 1 }]
  expect unpacker.tallies() == [totals(4046, 1, [1])]
}

test "the photon at each end of a loss is left out of a rate" {
  singles = Tally { herald: 1, first_offset: 0, width: 1, bins: 1 }
  var unpacker = Unpacker.with_tallies(layout, [Detector { number: 1 }], [singles])
  unpacker.push(encode(layout, "1@100 1@200 1@300 L 1@400 1@500 L 1@600 R"))
  unpacker.finish()
  expect unpacker.take_losses()
    == [Interval { start: 300, end: 401 }, Interval { start: 500, end: 601 }]
  expect unpacker.tallies() == [totals(3894, 2, [2])]
}
