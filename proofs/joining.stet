part of joining

// Whether `out` is the start of a merge of all the `given` events, and the other two are the rest.
spec fn is_merging(
  out: [Event],
  left: [Event],
  right: [Event],
  given: [Event],
  detectors: [Detector],
) -> Bool {
  opaque

  is_ordered(out, detectors)
    and is_ordered(left, detectors)
    and is_ordered(right, detectors)
    and (out.is_empty() or left.is_empty() or can_precede(out[out.size - 1], left[0], detectors))
    and (out.is_empty() or right.is_empty() or can_precede(out[out.size - 1], right[0], detectors))
    and every x: Event {
      out.count_of(x) + left.count_of(x) + right.count_of(x) == given.count_of(x)
    }
}

proof fn takes_left(
  out: [Event],
  left: [Event],
  right: [Event],
  given: [Event],
  detectors: [Detector],
) {
  require is_merging(out, left, right, given, detectors), left.size > 0
  require right.is_empty() or can_precede(left[0], right[0], detectors)
  claim is_merging(out + [left[0]], left[1..], right, given, detectors)
}

proof fn takes_right(
  out: [Event],
  left: [Event],
  right: [Event],
  given: [Event],
  detectors: [Detector],
) {
  require is_merging(out, left, right, given, detectors), left.size > 0, right.size > 0
  require can_precede(right[0], left[0], detectors)
  claim is_merging(out + [right[0]], left, right[1..], given, detectors)
}

proof fn merging_ends(out: [Event], right: [Event], given: [Event], detectors: [Detector]) {
  require is_merging(out, [], right, given, detectors)
  claim is_ordered(out + right, detectors) and is_permutation(out + right, given)
}

proof fn counts_events(events: [Event], channels: [Channel], detectors: [Detector]) {
  require channels.size == detectors.size,
    every at, detector in detectors {
      times_of(events, detector.number).size == channels[at].held().size
        and every earlier in 0..at { detectors[earlier].number != detector.number }
    }

  claim channels.sum(channel => channel.held().size)
    == events.count(event => is_listed(detectors, event.detector))
  decreases detectors.size

  if detectors.last() is some(last) {
    earlier = detectors[..detectors.size - 1]
    counts_events(events, channels[..earlier.size], earlier)
  }
}

pub proof fn backlog_is_taken(channels: Channels, events: [Event]) {
  require channels.is_valid(), is_ordered(events, channels.detectors)
  require every at, detector in channels.detectors {
    times_of(events, detector.number) == channels.all[at].held()
  }

  claim events.size == channels.backlog()

  counts_events(events, channels.all, channels.detectors)
}
