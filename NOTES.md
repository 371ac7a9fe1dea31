# Notes

## Open questions about the spec
- **When does a load's age start?** The spec says "from batching". It's counted from the *start* of
  batching, when cement first meets water, which is the stricter reading.
- **May one load be shared between two layers?** Here it may not, so a layer's last truck can be
  part full. A pour whose layers are smaller than a truck may be refused where sharing would do.
- **May a layer begin before the one below is finished?** Here it may not, even if an unloading
  point is free.
- **Is there a smallest load that's worth mixing?** The spec gives none, so a load can be as small
  as 0.01 if that's what it takes to meet the limits.

## Rules that must always hold
1. Every load is fully discharged within the age limit, counting its time in line.
2. Every layer but the top one is covered in time, from its first concrete until the layer above
   is finished.
3. No truck, unloading point or plant handles two loads at once.
4. Every layer gets exactly its volume, from the bottom up, and no truck is overfilled.
5. Nothing in the timetable is faster than the rates and travel times that I gave.
6. A timetable that breaks a limit is never called workable. I'm told which load or layer fails,
   and by how much.

## Other rules
- Finishing exactly on a limit meets it.
