// Worked examples. tests/ compares the package with a plain decoder.
import ./tests/shorthand { encode }
import ./tests/small { full_layout }

const short = Layout { ..full_layout, period: 1000 }
const padding = "15@4095"

fn span(start: Int, end: Int) -> Interval { Interval { start, end } }

fn event(time: Int, detector: Int) -> Event { Event { time, detector } }

// Detector 1 has no delay, and detector 2 has the given one.
fn pair(delay: Int) -> Unpacker {
  Unpacker(short, [Detector { number: 1 }, Detector { number: 2, delay }])
}

fn Unpacker.push_words(edit self, words: Str) { @push(encode(short, words)) }

test "times are widened, corrected and filed under their detectors" {
  var unpacker = pair(30)
  unpacker.push_words("2@5 1@999 R {padding} 2@0")
  unpacker.push_words("15@3 1@7 1@7")  // The first word counts three rollovers.
  expect unpacker.take_by_detector() == [[999, 4007, 4007], [-25, 970]]
  expect unpacker.take_by_detector() == [[], []]
}

test "a word may be split between chunks" {
  var unpacker = pair(0)
  unpacker.push([0x05])
  unpacker.push([])
  unpacker.push([0x10, 0x06])
  expect unpacker.take_by_detector() == [[5], []]
  unpacker.push([0x20])
  unpacker.finish()
  expect unpacker.take_by_detector() == [[], [6]]
}

test "a bad word ends the stream, and what came before it is kept" {
  (word, problem) = each(
    ("3@600", Problem.unknown_detector(3)),
    ("1@1000", Problem.clock_out_of_range),
    ("2@499", Problem.clock_ran_backward),
  )

  error = StreamError { word: 2, problem }
  var unpacker = pair(0)
  expect unpacker.push_words("1@500 {padding} {word} 1@700") fails error
  expect unpacker.push_words("1@800") fails error
  expect unpacker.finish() fails error
  expect unpacker.take_by_detector() == [[500], []]
  expect "{error}".starts_with("word 2: ")
}

test "a clock reading that's too late is believed, and the next word is blamed" {
  var unpacker = Unpacker(small.layout, small.detectors)
  error = StreamError { word: 2, problem: :clock_ran_backward }
  expect unpacker.push(encode(small.layout, "1@100 1@2248 1@300")) fails error
  expect unpacker.take_by_detector() == [[100, 2248], []]
  expect unpacker.observation() == Observation { window: span(0, 2218), ticks: 2218 }
}

test "a stream that ends inside a word is reported" {
  var unpacker = pair(0)
  unpacker.push([0x05, 0x10, 0x06])
  expect unpacker.finish() fails StreamError { word: 1, problem: :partial_word }
  expect unpacker.take_by_detector() == [[5], []]
}

test "nothing can be added to a finished stream" {
  var unpacker = pair(0)
  unpacker.finish()
  expect unpacker.push_words("1@1") fails StreamError { word: 0, problem: :already_finished }

  expect unpacker.finish() succeeds
}

test "detectors are checked" {
  one = Detector { number: 1 }
  expect Unpacker(short, []) fails :no_detectors
  expect Unpacker(short, [one, Detector { number: each(-1, 16) }]) fails :detector_number(1)
  expect Unpacker(short, [one, one]) fails :detector_repeated(1)
  expect pair(each(1, -1) * ((1 << 60) + 1)) fails :delay(1)
}

test "the last tick before the limit is exact, and the clock can't go past it" {
  wide = Layout {
    word_bytes: 8,
    detector: Field { lowest_bit: 32, width: 1 },
    clock: Field { lowest_bit: 0, width: 32 },
    markers: [
      Marker {
        mask: 1 << 63,
        value: 1 << 63,
        meaning: :rollovers(Field { lowest_bit: 0, width: 32 }),
      },
    ],
  }

  var bytes = List<u8>()
  bytes.put_le64((1 << 63) + (1 << 30) - 1)
  bytes.put_le64(0x0_ffff_ffff)
  bytes.put_le64(0x1_ffff_ffff)
  bytes.put_le64((1 << 63) + each(1, 0xffff_ffff))

  far = 1 << 60
  var unpacker =
    Unpacker(wide, [Detector { number: 0, delay: far }, Detector { number: 1, delay: -far }])
  expect unpacker.push(bytes) fails StreamError { word: 3, problem: :time_limit }
  expect unpacker.take_by_detector() == [[3 * far - 1], [5 * far - 1]]
}

test "a loss runs from the photon before it to the photon after, across rollovers" {
  var unpacker = pair(0)
  unpacker.push_words("1@900 R L R 2@99 1@500")
  expect unpacker.take_losses() == [span(900, 2100)]
  expect unpacker.observation() == Observation { window: span(0, 2500), ticks: 1300 }
}

test "a loss is widened to cover every detector's delay" {
  var unpacker = pair(30)
  unpacker.push_words("1@100 L 1@199 1@500")
  expect unpacker.take_losses() == [span(70, 200)]
  expect unpacker.observation() == Observation { window: span(0, 470), ticks: 340 }
}

test "losses that meet are reported and excluded once" {
  var unpacker = pair(30)
  unpacker.push_words("1@100 L L 1@199 1@230")
  expect unpacker.take_losses().is_empty()
  unpacker.push_words("L 1@299 1@331")
  expect unpacker.take_losses() == [span(70, 300)]
  expect unpacker.observation().ticks == 71
}

test "a loss that's held back is already in the window, and left out of its ticks" {
  var unpacker = pair(30)
  unpacker.push_words("1@100 L 1@120 1@140 L 1@200")
  expect unpacker.take_losses().is_empty()
  expect unpacker.take_ordered() == [event(100, 1), event(120, 1), event(140, 1)]
  expect unpacker.observation() == Observation { window: span(0, 170), ticks: 70 }
}

test "losses at both ends of the stream are reported" {
  var unpacker = pair(0)
  unpacker.push_words("L 1@9 1@50 L R")
  unpacker.finish()
  expect unpacker.take_losses() == [span(0, 10), span(50, 2000)]
  expect unpacker.observation() == Observation { window: span(0, 1000), ticks: 40 }
}

test "darkness counts as observation once no loss marker can follow it" {
  var unpacker = pair(0)
  unpacker.push_words("1@10 R R")
  expect unpacker.observation().ticks == 10
  unpacker.finish()
  expect unpacker.observation().ticks == 2000
}

test "darkness before damage isn't observation, since the damage may hide a loss marker" {
  var unpacker = pair(0)
  unpacker.push_words("1@10 R R")

  // The counter dropped photons in that darkness. Its marker is cut off, has a flipped bit, or
  // follows a bad word.
  rest: List<u8> = each([0x00], [0x00, 0x71], [0x00, 0x90, 0x00, 0xf1])
  unpacker.push(rest) catch _ {}
  expect unpacker.finish() fails StreamError { word: 3, .. }
  expect unpacker.observation() == Observation { window: span(0, 10), ticks: 10 }
}

test "a stream that's shorter than the spread of the delays observes nothing" {
  var unpacker = pair(-500)
  unpacker.push_words("1@10")
  unpacker.finish()
  expect unpacker.observation() == Observation { window: span(500, 500), ticks: 0 }
}

test "an event waits until the slowest cable can't deliver an earlier one" {
  var unpacker = pair(30)
  unpacker.push_words("1@100 2@120")
  expect unpacker.take_ordered().is_empty()
  unpacker.push_words("2@129 2@130")
  expect unpacker.take_ordered() == [event(90, 2), event(99, 2)]
  unpacker.push_words("1@131")
  expect unpacker.take_ordered() == [event(100, 1), event(100, 2)]
  unpacker.finish()
  expect unpacker.take_ordered() == [event(131, 1)]
}

test "events at the same time come in the order of the detectors, and not of the stream" {
  var unpacker = pair(0)
  unpacker.push_words("2@7")
  expect unpacker.take_ordered().is_empty()
  unpacker.push_words("1@7 2@8")
  expect unpacker.take_ordered() == [event(7, 1), event(7, 2)]
}

test "rollovers release events when no more photons come" {
  var unpacker = pair(1500)
  unpacker.push_words("1@10 R")
  expect unpacker.take_ordered().is_empty()
  unpacker.push_words("R")
  expect unpacker.take_ordered() == [event(10, 1)]
}

test "a bad word releases the events that were waiting" {
  var unpacker = pair(30)
  expect unpacker.push_words("1@10 9@11") fails StreamError { .. }
  expect unpacker.take_ordered() == [event(10, 1)]
}

test "each photon is handed out once, whichever way it's taken" {
  var unpacker = pair(30)
  unpacker.push_words("1@10 1@90 1@95 1@100")
  expect unpacker.take_ordered() == [event(10, 1)]
  expect unpacker.take_by_detector() == [[90, 95, 100], []]
  unpacker.finish()
  expect unpacker.take_ordered().is_empty()
}

test "a long backlog is merged in order, even if thousands of photons share a tick" {
  per_tick = each(7, 5000)
  var unpacker = pair(3)
  unpacker.push_words(List.filled_by(6000, at => "{1 + at % 2}@{at / per_tick}").join(" "))
  unpacker.finish()
  expected = List.filled_by(6000, at => event(at / per_tick - 3 * (at % 2), 1 + at % 2))
  expect unpacker.take_ordered() == expected.sorted_by(one => (one.time, one.detector))
}

test "events that are too far apart for one merge are still in order" {
  delay = each(merge.max_span - 1, merge.max_span, 1 << 60)
  var unpacker = pair(delay)
  unpacker.push_words("1@0 2@0 1@1 2@1")
  unpacker.finish()
  expect unpacker.take_ordered()
    == [event(-delay, 2), event(1 - delay, 2), event(0, 1), event(1, 1)]
}

test "an interval has its start but not its end" {
  expect [2, 3, 4, 5].map(time => span(3, 5).has(time)) == [false, true, true, false]
}
