import ./key_rows { Row }

test "separating is a stable sort by position" (times: List<u16>, following: Row) {
  detectors = each(1, 2, 3, 4, 7, 11, 16)
  bits = (detectors - 1).bit_width()
  given = times.map(time => (u32(time) << bits) | u32(Int(time) % detectors))
  var keys = given + following.list(), ends = List.filled(detectors, u32(0))
  var spare = List.filled(keys.size, u32(0))
  separate(edit keys, given.size, bits, edit spare, edit ends)
  expect keys == given.sorted_by(key => key % (u32(1) << bits)) + following.list()
  for position, end in ends {
    expect end == times.count(time => Int(time) % detectors <= position)
  }
}
