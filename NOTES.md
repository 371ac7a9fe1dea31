# Notes

## Rules that must always hold
1. Every load is fully discharged within the age limit, counting its time in line.
2. Every layer but the top one is covered in time, from its first concrete until the layer above
   is finished.
3. No truck or unloading point handles two loads at once, in whatever order they unload, and no new
   load shares the plant.
4. Every layer gets exactly its volume, from the bottom up, and no truck is overfilled.
5. Nothing that's planned is faster than the rates and travel times that I gave. My record may be.
6. A pour is never called workable if any load or layer, past or planned, breaks a limit. I'm told
   which load or layer fails, and by how much, even if I only asked for a driver's sheet.
7. No new load is under my smallest load, `min_load`, even in a failing schedule.
8. A layer is never refused as impossible to split when what it lacks can be split.
9. Replanning never changes what I recorded, and never plans to batch or unload before `now`.
10. No new load goes to a truck that's out of service, not yet available or not yet back.
11. A driver's sheet agrees with the full timetable, misses none of its truck's coming loads, and
    shows no other truck's.
12. A refusal over a sent load names it, and gives the true reason.
13. A pour waits for late trucks only if it fails without them and waiting lessens its worst
    overrun, so listing a truck that comes after it's over never delays it or makes it fail. I'm
    never told that it fails when starting once they're here would work, within the two limits that
    README.md gives.

## Other rules
### Times
- A layer waits until the one below is finished, even if a point is free. Layers never share a load.
- Finishing exactly on a limit meets it. Batching and unloading are rounded up to whole seconds.
- The plant batches one load at a time, straight into its truck. Every truck is at the plant, empty,
  at the start. Washing out or backing in takes no time unless it's added to the travel times.
- The widest margin is kept even if the pour ends later for it.
- A load on its way holds the plant for its usual batching time, and arrives at the usual time or at
  `due`, whichever is later.
- A sent load's Return is its Empty plus the drive back, even if its truck was back sooner.

### The search
- The same input always gives the same output.
- Full trucks are preferred. Trucks go part full if a full load would go stale, or if that gets a
  layer covered in time.
- A load on its way takes the first free point. Points are shared only if that has an overrun and a
  load is delayed, and a load stands in line for that only while it stays fresh.
- No listing of the loads on their way has a larger worst overrun than oldest first or by arrival.
- A truck is late if its `available_from` is after `now`, which is `start` by default. One that
  comes after the printed timetable is over has had no say in it, though the refusals and the note
  on load sizes still count it. One that's in the record is left out by taking it as out of service.
  The times at which late trucks in service come are tried as starts, but with more than three, only
  a spread of them may be. Of the starts that miss by the same, the earliest that's tried is kept.

### Failing schedules
- The closest schedule has the least worst overrun that was found, to within a minute, among what
  isn't settled. Where orders, points or fleets tie, the one with fewer failures is closer, and then
  the one with less overrun in all.
- If the age limit cuts the loads down, the closest has either fresh part loads or stale full ones,
  whichever misses by less. It needn't try the sizes between. Where full loads are already stale, it
  may keep a smaller one in line until that's stale too.
- A layer that can only be split with a stale load gives a failing schedule, and not a refusal. A
  load on its way that can't be fresh is still poured. The age that other loads may reach then rises
  toward its age only as far as that lessens the worst overrun.
- The other layers are brought inside the limit, or near it, by other loads as well as other times.
  The worst overrun stays as it is, even if a larger one would save another layer. That work is
  limited to some seconds, so where hundreds of layers fail, or the pour has many thousands of
  loads, some may miss by more than they have to.
- If full loads can meet the age limit, and no load or settled layer fails, raising the cover limit
  by the worst reported overrun makes the pour workable, and a minute less doesn't. Very rarely,
  this gives way to rule 13 in a pour under way that has late trucks.
- "No load can meet the age limit" speaks of a load of `min_load`. If nothing is lacking, there's no
  note on load sizes.
- A sheet's exit code is the whole pour's, even if its own truck's loads are fine or it has none.

### Refusals
- Nothing goes to standard output for input that's refused. A file that isn't JSON in UTF-8 is
  refused as a whole.
- The refusals over `now` come first, then the first truck whose `available_from` is before `start`,
  even if it's out of service, and then the first wrong sent load. Equal times are allowed. A
  `--truck` name that no truck has is refused next, before any planning.
- Over `min_load`, the first truck in service that's too small is named, even if nothing is lacking,
  or else the lowest layer that can't be split. A load of exactly `min_load` is allowed.
- A sent load's `layer` and `point` are written without a point, so `1.0` is refused. A field that's
  given twice makes a wrong sent load too.
- Truck names that differ only in case, surrounding spaces, the kind or number of spaces between
  words, or invisible or control characters are refused as duplicates. A name with nothing else in
  it is refused as blank. Look-alike letters, such as a Latin and a Cyrillic T, count as different.
- No number in the file may be above 1,000,000, not even a time's days, which keeps the arithmetic
  from overflowing. A pour that needs over 1,000,000 loads even with full trucks, sent ones
  included, is refused.
