# Notes

## Open questions about the spec
None.

## Rules that must always hold
1. Every load is fully discharged within the age limit, counting its time in line.
2. Every layer but the top one is covered in time, from its first concrete until the layer above
   is finished.
3. No truck, unloading point or plant handles two loads at once.
4. Every layer gets exactly its volume, from the bottom up, and no truck is overfilled.
5. Nothing in the timetable is faster than the rates and travel times that I gave.
6. A timetable that breaks a limit is never called workable. I'm told which load or layer fails,
   and by how much.
7. No truck is ever sent with less than my smallest load, `min_load`, even in a failing schedule.
8. A layer is never refused as impossible to split when it can be split.

## Other rules
- A load's age counts from the start of its batching.
- A layer waits until the one below is finished, even if an unloading point is free.
- Layers never share a load.
- Finishing exactly on a limit meets it.
- The top layer has no cover limit, since nothing is poured on it.
- The plant batches one load at a time, straight into its truck. Every truck is at the plant, empty,
  at the start. Washing out or backing in takes no time unless it's added to the travel times.
- Batching and unloading times are rounded up to whole seconds.
- Full trucks are preferred. Trucks go part full if a full load would go stale, or if that gets a
  layer covered in time.
- Without `min_load`, a load can be as small as 0.01. A load of exactly `min_load` is allowed.
- A remainder under `min_load` is made up from its layer's other loads, never by extra concrete.
- The first truck that holds less than `min_load` is refused as bad input. If there's none, so is
  the lowest layer that can't be split into loads from `min_load` up to the largest truck's capacity.
- A layer that can only be split with a load that goes stale gives a failing schedule. A pour of one
  layer that can be split into fresh loads is workable, within the limit on the number of loads.
- "No load can meet the age limit" speaks of a load of `min_load`.
- The search may stop at the first loads that work, and may narrowly miss a schedule that exists.
- For the loads that it chose, a workable timetable stays as far inside both limits as it can, even
  if the pour ends later for it. The margin from the nearer limit comes first, and the other is then
  made as wide as that allows.
- Trucks wait empty at the plant, and stand in line only where the plant has to work ahead.
- The closest failing schedule has the least worst overrun that was found, to within a minute. If
  the age limit cuts the loads down, it's either fresh part loads or stale full ones, whichever
  misses by less. It needn't try the sizes between. Where full loads are already stale, it may keep
  a smaller one in line until that's stale too.
- A failing schedule's other layers are brought inside the limit, or near it, from the bottom up.
  That work is limited to some seconds, so with many hundreds of layers the upper ones may miss by
  more than they have to. The worst overrun is no larger for it.
- If full loads can meet the age limit, raising the cover limit by the worst reported overrun makes
  the pour workable, and raising it by a minute less doesn't.
- The same input always gives the same output.
- Truck names that differ only in case, surrounding spaces, the kind or number of spaces between
  words, or invisible or control characters are refused as duplicates. A name with nothing else in
  it is refused as blank. Look-alike letters, such as a Latin and a Cyrillic T, count as different.
- No number in the file may be above 1,000,000, which keeps the arithmetic from overflowing.
  Schedules of over 1,000,000 loads aren't tried, and a pour that needs more even with full trucks
  is refused.
