// Joins lists of events that are each in order already, as the pieces' are, and gives the channels
// those that can't be released yet. Only pieces.stet needs this.

part proofs/joining

import ./channel { Channel }
import ./channels { Channels }
import ./layout { Detector }
import ./merge { Event }
import ./model { can_precede, is_listed, is_ordered, position_in, times_of }

// Merges the ordered events before `seam` with those from there on. It only visits the ones that
// overlap, so it's quick if those are few.
internal fn merge_at(seam: Size, edit events: [Event], channels: Channels) {
  spec detectors = channels.detectors
  require seam <= events.size
  proved require is_ordered(events[..seam], detectors) and is_ordered(events[seam..], detectors)
  claim is_ordered(events, detectors) and is_permutation(events, old events)

  if seam == events.size { return }

  var at = seam
  while at > 0 and precedes(events[seam], events[at - 1], channels) { at -= 1 }
  displaced = events[at..seam].list()
  var next = seam
  spec given = events
  for done, event in displaced {
    invariant seam <= next <= events.size and at + displaced.size - done == next
    invariant every i in next..events.size { events[i] == given[i] }
    invariant is_merging(events[..at], displaced[done..], given[next..], given, detectors)

    while next < events.size and precedes(events[next], event, channels) {
      invariant every i in next..events.size { events[i] == given[i] }

      spec out = events[..at]
      proof takes_right(out, displaced[done..], given[next..], given, detectors)
      events[at] = events[next]
      (at, next) = (at + 1, next + 1)
    }

    spec out = events[..at]
    proof takes_left(out, displaced[done..], given[next..], given, detectors)
    events[at] = event
    at += 1
  }

  prove events == events[..at] + given[next..]
  proof merging_ends(events[..at], given[next..], given, detectors)
}

// Holds ordered events until they're taken again. None may be earlier than a time that's waiting.
internal fn put_back(events: [Event], edit channels: Channels) {
  proved require channels.is_valid() and is_ordered(events, channels.detectors)
  claim channels.is_valid() and channels.detectors == old channels.detectors
  claim every at, channel in channels.all {
    channel.held()
      == (old channels.all)[at].held() + times_of(events, channels.detectors[at].number)
  }

  for done, event in events {
    invariant channels.is_valid() and every at, channel in channels.all {
      channel.held()
        == (old channels.all)[at].held() + times_of(events[..done], channels.detectors[at].number)
    }

    channels.all[position_for(event, channels)].times.push(event.time)
  }
}

fn position_for(event: Event, channels: Channels) -> u16 {
  proved require position_in(channels.detectors, event.detector) < channels.detectors.size
  claim result == position_in(channels.detectors, event.detector)

  channels.position_of(u32(event.detector)) else never
}

inline fn precedes(a: Event, b: Event, channels: Channels) -> Bool {
  spec detectors = channels.detectors
  proved require max(position_in(detectors, a.detector), position_in(detectors, b.detector))
    < detectors.size
  claim result == not can_precede(b, a, detectors)

  if a.time == b.time {
    position_for(a, channels) < position_for(b, channels)
  } else {
    a.time < b.time
  }
}
