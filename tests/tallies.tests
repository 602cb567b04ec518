// Worked examples of tallies.
import timetags { Detector, Field, Layout, Marker, Tally, TallyError, TallyProblem, Unpacker }

// This is the layout in README.md, whose period is 4,096 ticks.
const layout = Layout {
  word_bytes: 2,
  detector: Field { lowest_bit: 12, width: 4 },
  clock: Field { lowest_bit: 0, width: 12 },
  markers: [
    Marker { mask: 0xffff, value: 0xf000, meaning: :rollover },
    Marker { mask: 0xffff, value: 0xf001, meaning: :loss },
  ],
}

const detectors: List<Detector> = [Detector { number: 1 }, Detector { number: 2, delay: 30 }]
const pair = Tally { herald: 1, partners: [2], first_offset: -5, width: 11, bins: 1 }
const far = 1 << 60

fn counting(tallies: [Tally]) -> Unpacker { Unpacker.with_tallies(layout, detectors, tallies) }

fn refusal_of(tallies: [Tally]) -> TallyError? {
  _ = counting(tallies) catch TallyError(error) { return error }
  none
}

test "a wrong tally is refused, and the error says which and why" {
  (wrong, problem) = each(
    (Tally { ..pair, partners: [3] }, TallyProblem.unknown_detector(3)),
    (Tally { ..pair, herald: -1 }, TallyProblem.unknown_detector(-1)),
    (Tally { ..pair, herald: (1 << 32) + 1 }, TallyProblem.unknown_detector((1 << 32) + 1)),
    (Tally { ..pair, partners: [1] }, TallyProblem.repeated_detector(1)),
    (Tally { ..pair, partners: [2, 2] }, TallyProblem.repeated_detector(2)),
    (Tally { ..pair, width: 0 }, TallyProblem.width),
    (Tally { ..pair, bins: 0 }, TallyProblem.bins),
    (Tally { ..pair, bins: 65_537 }, TallyProblem.bins),
    (Tally { ..pair, first_offset: -far - 1 }, TallyProblem.first_offset),
    (Tally { ..pair, first_offset: Int.min_value() }, TallyProblem.first_offset),
    (Tally { ..pair, first_offset: far - 9 }, TallyProblem.last_offset),
    (Tally { ..pair, width: 1 << 62, bins: 65_536 }, TallyProblem.last_offset),
  )

  error = refusal_of([pair, wrong, Tally { ..pair, width: -1 }]) else panic("it was accepted")
  expect error == TallyError { tally: 1, problem }
  expect "{error}".starts_with("tallies[1]: ")
}

test "offsets may reach 2^60 either way" {
  expect counting([pair, Tally { ..pair, first_offset: far - 10 }]) succeeds
  expect counting([Tally { ..pair, first_offset: -far, width: 2 * far + 1 }]) succeeds
}

test "an error in the layout or the detectors comes before one in a tally" {
  wrong = [Tally { ..pair, width: 0 }]
  expect Unpacker.with_tallies(
    Layout { ..layout, word_bytes: 0 },
    detectors,
    wrong,
  ) fails :word_size
  expect Unpacker.with_tallies(layout, [], wrong) fails :no_detectors
}
