test "merging runs is a stable sort" (runs: List<List<i8>>) {
  var events = List<Event>(), ends = List<Size>()
  for detector, times in runs {
    events.extend(times.sorted().map(time => Event { time, detector }))
    ends.push(events.size)
  }

  expected = events.sorted_by(event => event.time)
  var scratch = List.filled(5, Event { time: 99, detector: 99 })
  merge_runs(edit events, ends, edit scratch)
  expect events == expected
}
