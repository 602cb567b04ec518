# Notes

## Rules that must always hold
1. My timestamps are exact: rollovers times the period, plus the clock reading, minus that detector's
   delay. They are what a plain decoder gives.
2. My results and tallies depend only on the stream so far. How I cut it into chunks, and when I take or
   read anything, never changes them.
3. I get every photon once, under its own detector, and no marker ever turns into a photon.
4. Once an event is in my ordered list, no earlier one turns up.
5. Every photon that the counter dropped falls in a reported loss interval, and no tick of such an
   interval counts as observation time. If damage that makes a bad word hides a loss, that loss lies
   after the window. Damage that leaves a valid word isn't noticed, so this doesn't cover it.
6. A bad layout or a bad word gives me an error and not a crash, and I keep what came before it.
7. No figure of a tally ever goes down, and a photon that the counter dropped could never have changed
   what was counted in usable time.
8. A tally sees every photon, taken or not, and ignores only those that its own hold-off does. It never
   affects another tally, my lists, my losses or my observation time.
9. If I keep taking my photons and losses, memory doesn't grow with the length of the run, once that's
   longer than my tallies' offsets reach. That's so wherever the light falls and however it moves.
10. On a large array, no light makes my ordered list much slower than even light does.

## Other rules
- A loss marker before the first photon reports a loss from the counter's tick 0.
- Losses that overlap or touch are reported as one. They aren't cut to the observation window.
- The window starts at minus the shortest delay. It ends at the last photon, less the longest delay,
  since a loss marker could still follow. After a clean `finish`, the last rollover counts too.
- A marker that an earlier one hides completely is refused, but a listed detector that a marker hides
  isn't.
- A bad word releases the last events and losses, as `finish` does, and each later `push` or `finish`
  fails with the same error. After a clean `finish`, a `push` fails with `:already_finished`.
- A rollover is refused if any tick of the period that it starts would reach 2^62.
- A wrong tally's error blames its detectors first, from the herald on, and then its width, its bins,
  its first offset, its last offset and its hold-off. Each has its own case of `TallyProblem`.
