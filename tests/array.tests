// Worked examples on the large array. test/array_speed.stet and test/array_memory.stet have the
// long ones.
import timetags { Interval, Observation, Unpacker }
import ./shorthand { encode }

fn bytes_of(words: [u64]) -> List<u8> {
  var bytes = List<u8>()
  for one in words { bytes.put_le64(one) }
  bytes
}

fn pairs_of(events: [Event]) -> List<(Int, Int)> {
  events.map(event => (event.time, event.detector))
}

test "a tie among all the detectors comes out in the order that they were listed" {
  var unpacker = Unpacker(layout, detectors(pixels).reversed())
  unpacker.push(bytes_of(List.filled(100_000, word(0, 1000))))
  unpacker.push(bytes_of(List.filled_by(pixels - 1, at => word(at + 1, 1000))))
  expect unpacker.take_ordered().is_empty()

  unpacker.finish()
  expect unpacker.take_ordered()
    == List.filled_by(pixels - 1, at => Event { time: 1000, detector: pixels - 1 - at })
      + List.filled(100_000, Event { time: 1000, detector: 0 })
}

test "among thousands of markers, a word is still the first that it fits" {
  odd_loss = Marker { mask: u64.max_value(), value: word(22, 5), meaning: :loss }
  var unpacker = Unpacker(with_markers([odd_loss] + noisy_pixels()), detectors(pixels))
  unpacker.push(encode(layout, "2@100 1@50 2@200 22@5 22@6 3@300 43@900 2@400"))
  unpacker.finish()
  expect pairs_of(unpacker.take_ordered()) == [(100, 2), (200, 2), (300, 3), (400, 2)]
  expect unpacker.take_losses() == [Interval { start: 200, end: 301 }]
  expect unpacker.observation()
    == Observation { window: Interval { start: 0, end: 400 }, ticks: 299 }
}

// The events of 256 detectors are merged, and those of 257 are sorted.
test "the two kinds of take can be mixed, however the events are ordered" {
  var listed = detectors(each(256, 257))
  listed[7].delay = 30
  listed.reverse()

  var unpacker = Unpacker(layout, listed)
  unpacker.push(encode(layout, "0@100 255@100 7@130 3@131 7@140"))
  expect pairs_of(unpacker.take_ordered()) == [(100, 255), (100, 7), (100, 0)]

  var lists = List.filled(listed.size, List<Int>())
  lists[7] = [110]
  lists[3] = [131]
  expect unpacker.take_by_detector() == lists.reversed()

  unpacker.push(encode(layout, "7@160 0@160"))
  expect unpacker.take_ordered().is_empty()
  unpacker.finish()
  expect pairs_of(unpacker.take_ordered()) == [(130, 7), (160, 0)]
}
