# Notes

## Rules that must always hold
1. Every load is fully discharged within the age limit, counting its time in line.
2. Every layer but the top one is covered in time, from its first concrete until the layer above
   is finished.
3. No truck or unloading point handles two loads at once, in whatever order they unload, and no new
   load shares the plant.
4. Every layer gets exactly its volume, from the bottom up, and no truck is overfilled.
5. Nothing that's planned is faster than the rates and travel times that I gave. My record may be.
6. A pour is never called workable if any load or layer, past or planned, breaks a limit. I'm told
   which load or layer fails, and by how much, even if I only asked for a driver's sheet.
7. No new load is under my smallest load, `min_load`, even in a failing schedule.
8. A layer is never refused as impossible to split when what it lacks can be split.
9. Replanning never changes what I recorded, and never plans to batch or unload before `now`.
10. No new load goes to a truck that's out of service, not yet available or not yet back.
11. A driver's sheet agrees with the full timetable, misses none of its truck's coming loads, and
    shows no other truck's.
12. A refusal over a sent load names it, and gives the true reason.
13. Listing a truck that comes after the pour is over never delays it or makes it fail. Only a pour
    that fails without a late truck may wait for it, and only if that lessens its worst overrun.
14. I'm never told that a pour fails when starting once my late trucks are here would work, within
    the two limits that README.md gives.

## Other rules
- A load's age counts from the start of its batching.
- A layer waits until the one below is finished, even if an unloading point is free.
- Layers never share a load.
- Finishing exactly on a limit meets it.
- The top layer has no cover limit, since nothing is poured on it.
- The plant batches one load at a time, straight into its truck. Every truck is at the plant, empty,
  at the start. Washing out or backing in takes no time unless it's added to the travel times.
- Batching and unloading times are rounded up to whole seconds.
- Full trucks are preferred. Trucks go part full if a full load would go stale, or if that gets a
  layer covered in time.
- Without `min_load`, a load can be as small as 0.01. A load of exactly `min_load` is allowed.
- A remainder under `min_load` is made up from its layer's other loads, never by extra concrete.
- The first truck in service that holds less than `min_load` is refused as bad input, even if
  nothing is lacking. If there's none, so is the lowest layer whose lack can't be split into loads
  from `min_load` up to the largest capacity in service.
- A layer that can only be split with a load that goes stale gives a failing schedule. With nothing
  sent, a pour of one layer that can be split into fresh loads is workable, within the limit on the
  number of loads.
- "No load can meet the age limit" speaks of a load of `min_load`. If nothing is lacking, there's no
  note on load sizes.
- The search may stop at the first loads that work, and may narrowly miss a schedule that exists.
- For the loads that it chose, a workable timetable stays as far inside both limits as it can, even
  if the pour ends later for it. The margin from the nearer limit comes first, and the other is then
  made as wide as that allows.
- Trucks wait empty at the plant, and stand in line only where the plant has to work ahead.
- The closest failing schedule has the least worst overrun that was found, to within a minute. If
  the age limit cuts the loads down, it's either fresh part loads or stale full ones, whichever
  misses by less. It needn't try the sizes between. Where full loads are already stale, it may keep
  a smaller one in line until that's stale too.
- A failing schedule's other layers are brought inside the limit, or near it, by other loads as well
  as other times. The worst overrun stays as it is, even if a larger one would save another layer.
  That work is limited to some seconds, so where hundreds of layers fail, or the pour has many
  thousands of loads, some may miss by more than they have to.
- If full loads can meet the age limit, and no load or settled layer fails, raising the cover limit
  by the worst reported overrun makes the pour workable, and a minute less doesn't. Very rarely,
  this gives way to rule 14 in a pour under way that has late trucks.
- A truck isn't available yet if its `available_from` is after `now`, which is `start` by default.
  If the pour has no overrun without its latest trucks, and is finished by the time that they come,
  the timetable is as if they weren't listed. The refusals and the note on load sizes still count
  them. One that's in the record is left out by taking it as out of service.
- Trucks that aren't available yet never give a larger worst overrun than leaving them all out.
  Where that has none, they never give a later finish. Overruns go by what isn't settled.
- Of the later starts that miss by the same, the earliest that's tried is kept. Where trucks come at
  more than three later times, only a spread of those may be tried. A pour isn't given a later start
  for a truck that's out of service.
- A truck that comes after the printed timetable is over has had no say in it, even if listing it
  would have led the search to closer loads by luck.
- A load on its way holds the plant for its usual batching time, and arrives at the usual time or at
  `due`, whichever is later. At each point, such loads unload ahead of new ones.
- A load on its way takes the first free point. If that has an overrun and a load is delayed, they
  may share points, and stand in line for that while they stay fresh, to leave others to new loads.
- Loads on their way unload as listed unless that has an overrun. They may then go oldest first or
  by arrival within their layer, and the worst overrun is no larger than with either listing.
- Where orders, points or fleets tie on the worst overrun, the one with fewer failures is closer,
  and then the one with less overrun in all.
- A load on its way that can't be fresh is still poured in the closest schedule. The age that other
  loads may reach rises toward its age only as far as that lessens the worst overrun.
- A sent load's Return is its Empty plus the drive back, even if its truck was back sooner.
- The first truck whose `available_from` is before `start` is refused, even if it's out of service.
  That comes after the refusals over `now`, and before those over sent loads. A `due` before its
  `batch` makes a wrong sent load. Equal times are allowed.
- A sent load's `layer` and `point` are written without a point, so `1.0` is refused. A field that's
  given twice makes a wrong sent load too. A file that isn't JSON in UTF-8 is refused as a whole.
- A `--truck` name that no truck has is refused once the file has been read, before any planning.
- A sheet's exit code is the whole pour's, even if its own truck's loads are fine or it has none.
- The same input always gives the same output.
- Truck names that differ only in case, surrounding spaces, the kind or number of spaces between
  words, or invisible or control characters are refused as duplicates. A name with nothing else in
  it is refused as blank. Look-alike letters, such as a Latin and a Cyrillic T, count as different.
- No number in the file may be above 1,000,000, not even a time's days, which keeps the arithmetic
  from overflowing. Schedules of over 1,000,000 loads, sent ones included, aren't tried, and a pour
  that needs more even with full trucks is refused.
