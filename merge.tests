test "merging runs is a stable sort" (runs: List<List<i8>>) {
  var merger = Merger(), expected = List<Event>(), events = List<Event>()
  numbers = List.filled_by(runs.size, at => u32(runs.size - at))
  for _ in 0..2 {
    var all = List<Event>()
    for position, run in runs {
      times = run.map(time => Int(time)).sorted()
      merger.add_run(times, -128, u16(position))
      all.extend(times.map(time => Event { time, detector: numbers[position] }))
    }

    merger.drain(-128, numbers, edit events)
    expected.extend(all.sorted_by(event => event.time))
    expect events == expected
  }
}

test "an entry holds the longest span and the last position" {
  var merger = Merger(), events = List<Event>()
  merger.add_run([max_span - 6], -5, 0xffff)
  merger.add_run([-5], -5, 0)
  merger.drain(-5, List.filled_by(1 << 16, at => u32(at)), edit events)
  expect events == [Event { time: -5, detector: 0 }, Event { time: max_span - 6, detector: 0xffff }]
}
