// Worked examples of which words are markers, and what they count.
import timetags { Detector, Interval, Layout, Marker, Observation, Unpacker }
import ./shorthand { encode, word_of }
import ./small { detectors, layout }

test "a word that fits a marker is never a photon, even if its detector is listed" {
  var unpacker = Unpacker(layout, detectors + [Detector { number: 15 }])
  unpacker.push(encode(layout, "1@100 15@0 15@2 1@200 15@1 1@300 R"))
  unpacker.finish()
  expect unpacker.take_by_detector() == [[100, 4296, 4396], [], [4098]]
  expect unpacker.take_losses() == [Interval { start: 4266, end: 4397 }]
  expect unpacker.observation()
    == Observation { window: Interval { start: 0, end: 8162 }, ticks: 8031 }
}

test "a rollover count of 0 is no rollover" {
  counted = Marker { mask: 0xf000, value: 0xf000, meaning: :rollovers(layout.clock) }
  var unpacker = Unpacker(Layout { ..layout, markers: [counted] }, detectors)
  unpacker.push(encode(layout, "1@100 15@0 1@200 15@2 1@5"))
  unpacker.finish()
  expect unpacker.take_by_detector() == [[100, 200, 8197], []]
}

// With 22 of these, the markers are tried in turn. With 23, they're looked up.
test "an ignored marker drops just its own word, however the markers are searched" {
  count = each(22, 23)
  ignored = List.filled_by(count, at => {
    Marker { mask: 0xffff, value: word_of(layout, "1@{500 + at}"), meaning: :ignored }
  })

  var unpacker = Unpacker(Layout { ..layout, markers: layout.markers + ignored }, detectors)
  unpacker.push(encode(layout, "1@100 1@500 1@521 2@300 L 1@400 1@522 R 1@5"))
  unpacker.finish()
  expected: List<(Int, Int)> = if count == 22 {
    [(100, 1), (270, 2), (400, 1), (522, 1), (4101, 1)]
  } else {
    [(100, 1), (270, 2), (400, 1), (4101, 1)]
  }

  expect unpacker.take_ordered().map(event => (event.time, event.detector)) == expected
  expect unpacker.take_losses() == [Interval { start: 270, end: 401 }]
}
