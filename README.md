# pour

Schedules the mixing and the trucks for a layered concrete pour, so that every load is placed while
it's fresh and every layer is covered in time.

    stet build -o tmp/pour
    tmp/pour examples/footing.json

It prints when each truck is batched, leaves, arrives, unloads and returns, and then each layer's
times:

    Workable: 10 loads, and the pour is finished at 08:36:45.
    The oldest load is 40m old (limit 90m).
    The slowest layer is covered in 82m45s (limit 120m).

    Load  Layer  Truck  Volume  Batch     Leave     Arrive    Point  Unload    Empty     Return    Age
       1      1  T1       8.00  06:00:00  06:08:00  06:28:00      1  06:28:00  06:40:00  06:55:00  40m
       2      1  T2       8.00  06:12:00  06:20:00  06:40:00      1  06:40:00  06:52:00  07:07:00  40m
    ...

If it finds no workable schedule, it says what fails, and shows the closest one.
`tmp/pour examples/short-of-trucks.json` begins:

    No workable schedule was found. In the closest one:
      Layer 2 fails by 4m: it takes 134m to be covered by layer 3 (limit 130m).

It exits with 0 if the schedule is workable, 1 if it isn't, 2 for input that can't be used, and 3 if
output was lost.

## The input
A JSON file like [examples/footing.json](examples/footing.json), or the same on standard input.
Volumes are all in one unit, such as m³ or yd³. Volumes and rates may have two decimals, and minutes
one.

| Field | Meaning |
|-|-|
| `layers` | Each layer's volume, from the bottom up |
| `trucks` | Each truck's `name` and `capacity` |
| `batching_per_hour` | The volume that the plant mixes in an hour |
| `unloading_per_hour` | The volume that one unloading point takes in an hour |
| `unloading_points` | How many trucks can unload at once. Optional, and 1 by default |
| `minutes_to_site`, `minutes_to_plant` | The drive out, and the drive back |
| `max_load_age_minutes` | From the start of a load's batching until it's fully discharged |
| `max_uncovered_minutes` | From a layer's first concrete until the layer above is finished |
| `start` | When the plant can begin, such as `"06:00"`. Optional, and midnight by default |

## How it searches
It drafts the loads by a dispatcher's rules of thumb (src/dispatch.stet), and solves for their times
exactly (src/timing.stet). If a layer can't be covered in time, it tries other load sizes and trucks
for about a second (src/improve.stet). That isn't exhaustive, so a near miss doesn't show that no
schedule exists.

A pour of 2,000 loads in 40 layers takes a second or less. Reporting a failure gets slow with many
hundreds of layers: 1,000 failing layers took about 45 seconds.

## What's proved, and what's tested
**Checked on every run,** by a check that's proved to let nothing else through (src/timetable.stet).
If the search ever broke one of these, the program would stop without printing a timetable.
- The plant, each truck and each unloading point handle one load at a time.
- Each layer gets exactly its volume, from the bottom up, and no truck is overfilled.
- Nothing is batched, driven or unloaded faster than the input allows.

**Proved** (src/verdict.stet):
- A timetable is judged workable exactly when every load is discharged within the age limit and
  every layer is covered in time.
- The loads and layers that are judged to fail are exactly those over a limit, and each overrun is
  exact.

**Only tested:** reading the file, printing the verdict, the exit codes, and how good the search is.
The times are compared with a plain solver, the search with brute force on tiny pours, and the
printed output with a separate checker.
