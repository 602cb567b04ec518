# Notes

## Open questions about the spec
- **How does the counter say that it lost data?** The spec doesn't say. Here the layout names a loss
  marker, which carries no time. So the loss is taken to run from the photon before the marker to the
  photon after it, whatever rollovers lie between. That may exclude too much time, but not too little.
- **Can rollover markers be lost too?** We assume that they can't, or that a later marker counts them.
  A missing one is only noticed if it makes the clock run backward.
- **Does the counter write its words in the order of its clock?** We assume so, across all detectors,
  and the ordered list depends on it. A word that goes back in time is refused.
- **Should decoding go on after a bad word?** It doesn't, since that word may have been a rollover,
  and then every later timestamp would be wrong.
- **Does the counter write its last loss marker before it stops?** We assume so, and count the time
  from the last photon to the last rollover as darkness after a clean `finish`. If a recording can
  stop between two words in the middle of a loss, that time is wrongly observed. The alternative is
  to end every window at the last photon, and then a stream with no photons would observe nothing.
- **Is a rate needed while the stream is running?** The window may end inside a loss that can't be
  taken yet, so a caller can't tell which of the latest photons to leave out. The alternative is to
  end the window where that loss starts, which would leave its `ticks` as they are.

## Rules that must always hold
1. My timestamps are exact: rollovers times the period, plus the clock reading, minus that detector's
   delay. They are what a plain decoder gives.
2. How I cut the stream into chunks, and when I collect the results, never changes them.
3. I get every photon once, under its own detector, and no marker ever turns into a photon.
4. Once an event is in my ordered list, no earlier one turns up.
5. Every photon that the counter dropped falls in a reported loss interval, and no tick of such an
   interval counts as observation time. If damage hides a loss, that loss lies after the window.
6. A bad layout or a bad word gives me an error and not a crash, and I keep what came before it.

## Other rules
- A loss marker before the first photon reports a loss from tick 0. One after the last photon reports
  a loss to the end of the last period, once the stream has ended.
- Losses that overlap or touch are reported as one. They aren't cut to the observation window.
- The window starts at minus the shortest delay. It ends at the last photon, less the longest delay,
  since a loss marker could still follow. After a clean `finish`, the last rollover counts too.
- A rollover marker whose count is 0 counts no rollovers. If a counter means 1 by it, list a
  `:rollover` marker for that word first.
- A marker that an earlier one hides completely is refused. A listed detector that a marker hides
  isn't, and just has no photons.
- Words have no checksum, so damage that leaves a valid word isn't noticed.
- A bad word releases the last events and losses, as `finish` does, and each later `push` or `finish`
  fails with the same error. After a clean `finish`, a `push` fails with `:already_finished`.
- A rollover is refused if any tick of the period that it starts would reach 2^62.
