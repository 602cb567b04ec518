// Worked examples on the large array. test/array_speed.stet and test/array_memory.stet have the
// long ones.
import timetags { Unpacker }

fn bytes_of(words: [u64]) -> List<u8> {
  var bytes = List<u8>()
  for one in words { bytes.put_le64(one) }
  bytes
}

test "a tie among all the detectors comes out in the order that they were listed" {
  var unpacker = Unpacker(layout, detectors(pixels).reversed())
  unpacker.push(bytes_of(List.filled(100_000, word(0, 1000))))
  unpacker.push(bytes_of(List.filled_by(pixels - 1, at => word(at + 1, 1000))))
  expect unpacker.take_ordered().is_empty()

  unpacker.finish()
  expect unpacker.take_ordered()
    == List.filled_by(pixels - 1, at => Event { time: 1000, detector: pixels - 1 - at })
      + List.filled(100_000, Event { time: 1000, detector: 0 })
}
