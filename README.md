# pour

Schedules the mixing and the trucks for a layered concrete pour, so that every load is placed while
it's fresh and every layer is covered in time.

    stet build -o tmp/pour
    tmp/pour examples/footing.json

It prints when each truck is batched, leaves, arrives, unloads and returns, and then each layer's
times:

    Workable: 10 loads, and the pour is finished at 08:36:45.
    The oldest load is 40m old (limit 90m).
    The slowest layer is covered in 82m45s (limit 120m).

    Load  Layer  Truck  Volume  Batch     Leave     Arrive    Point  Unload    Empty     Return    Age
       1      1  T1       8.00  06:00:00  06:08:00  06:28:00      1  06:28:00  06:40:00  06:55:00  40m
       2      1  T2       8.00  06:12:00  06:20:00  06:40:00      1  06:40:00  06:52:00  07:07:00  40m
    ...

If it finds no workable schedule, it says what fails, and shows the closest one.
`tmp/pour examples/short-of-trucks.json` begins:

    No workable schedule was found. In the closest one:
      Layer 2 fails by 4m: it takes 134m to be covered by layer 3 (limit 130m).

It exits with 0 if the schedule is workable, 1 if it isn't, 2 for input that can't be used, and 3 if
output was lost. A pipe that's closed early, as by `| head`, ends it with 141.

## The input
A JSON file like [examples/footing.json](examples/footing.json), or the same on standard input.
Volumes are all in one unit, such as m³ or yd³. Volumes and rates may have two decimals, and minutes
one.

| Field | Meaning |
|-|-|
| `layers` | Each layer's volume, from the bottom up |
| `trucks` | Each truck's `name` and `capacity` |
| `batching_per_hour` | The volume that the plant mixes in an hour |
| `unloading_per_hour` | The volume that one unloading point takes in an hour |
| `unloading_points` | How many trucks can unload at once. Optional, and 1 by default |
| `minutes_to_site`, `minutes_to_plant` | The drive out, and the drive back |
| `max_load_age_minutes` | From the start of a load's batching until it's fully discharged |
| `max_uncovered_minutes` | From a layer's first concrete until the layer above is finished |
| `min_load` | The smallest volume that the plant will batch. Optional, and 0.01 by default |
| `start` | When the plant can begin, such as `"06:00"`. Optional, and midnight by default |

**Put your safety margin into the two limits.** The search may stop at the first loads that work,
even if they have only seconds to spare. A pour of one layer has no limit on its gaps, since nothing
covers it, so any wait between its loads is workable.

No load is under `min_load`. A small remainder is made up from its layer's other loads, so 24.05 in
trucks of 8 with a minimum of 2 goes as 8, 8, 6.05 and 2. The file is refused if a truck holds less
than `min_load`, or if a layer can't be split into loads from `min_load` up to the largest truck's
capacity. That message counts layers from 0, so `layers[1]` is the second.

## Replanning a pour that is under way
Keep the file as it was, and add what has happened, as in
[examples/breakdown.json](examples/breakdown.json). Times are written like `start`, with `+1d` and
so on for later days, as in `"00:30+1d"`.

| Field | Meaning |
|-|-|
| `now` | No batching or unloading is planned to begin before it. Needed if `sent` is given |
| `sent` | The loads whose batching has begun, lowest layer first. Leave out dumped loads |
| A truck's `available_from` | It takes no new load before then |
| A truck's `out_of_service` | If `true`, it takes no new load at all |

A truck's two fields work with or without `now`. An `available_from` before `start`, or a `due`
before its `batch`, is refused, since it's likely to be a forgotten `+1d`.

It's safe to list a spare truck that isn't available yet. If the pour has no overrun without its
latest trucks, and is finished before they're available, the timetable is as without them. Such
trucks never give a larger worst overrun than leaving them all out, or a later finish if that has
none.

A pour that fails without its late trucks waits for them, even for a day, but only if that lessens
its worst overrun. That overrun is no larger than with `now` moved to the time at which they become
available, so if that pour is workable, so is this one. It may begin before then. There are two
limits:
- If trucks come at several later times, that goes for each time, but the search may narrowly miss.
- A pour under way that only a pause part way through could save may still be missed.

**A failing pour may wait a day for a small gain.** To avoid that, leave the late truck out. A new
pour may even wait for a truck that then gets no load, since listing a truck can lead the search to
closer loads by luck. A pour under way doesn't wait for such a truck.

Each sent load has `truck` (its exact name), `layer` (from 1), `volume` and `batch`.
- A *placed* load has begun to unload. It also has `unload`, `empty` (which may be an estimate,
  after `now`) and `point` (1 by default).
- Any other is *on its way*, and may have `due`, its earliest arrival. Its point and unloading time
  are planned. These loads take their turns as listed. If that breaks a limit, they're also tried
  oldest first and by arrival, within their layer. They're always numbered and printed as listed.

At one point, new loads never pass a delayed one. With several points, delayed loads may be sent to
the same one, so that new loads can use the others meanwhile.

If a load is lost while the next layer's is on its way, record that one in the short layer, and move
its surplus between the two layers' volumes. Say that the last 4 of layers `[20, 16]` are lost, and
8 are on their way for layer 2. Record the 8 in layer 1, and make the layers `[24, 12]`.

The record is taken as fact, even if it's faster than your rates or under `min_load`. New loads
bring what each layer lacks, and the refusals over `min_load` go by that and by the trucks in
service. A record that contradicts itself or the pour is refused, and the message names the first
wrong load, as `sent[1]` for the second.

The heading, both tables and both limits cover the whole pour. Sent loads come first, with `-` under
Leave and Arrive. A placed load is *settled*, and so is a layer once the whole layer above is placed.
A settled failure is reported like any other, with exit 1, but has no say in the margins or in
which schedule is closest. If every failure is settled, "DO NOT POUR FROM IT" gives way to:

    Those failures can't be undone. The rest of this schedule meets both limits.

## A driver's sheet
`--truck NAME` plans the same pour, and prints only the loads of that truck that are on their way or
new. `tmp/pour --truck T3 examples/breakdown.json` prints:

    Truck T3: 2 loads.

    Load  Layer  Volume  Batch     Leave     Arrive    Point  Unload    Empty     Return    Empty by
       3      1    8.00  06:24:00  -         -             1  07:00:00  07:12:00  07:27:00  07:54:00
       7      2    2.00  07:30:00  07:32:00  07:52:00      1  07:52:00  07:55:00  08:10:00  09:00:00

The numbers and figures are the full timetable's, and "Empty by" is Batch plus the age limit. With
no such loads, the sheet is `Truck T3: no loads.` A name that isn't exactly a truck's is refused.

**Check the exit code before you send a sheet.** If the schedule fails, the sheet is still printed,
since a pour under way may have to go on, and it doesn't say so. The code is then 1, and what fails
goes to standard error, with "DO NOT POUR FROM IT" unless every failure is settled.

## How it searches
It drafts the loads by a dispatcher's rules of thumb (src/dispatch.stet), and solves for their times
exactly (src/timing.stet). If a layer can't be covered in time, it tries other load sizes and trucks
for about a second (src/improve.stet). If that layer is lost, it goes on to save the others. That
isn't exhaustive, so a near miss doesn't show that no schedule exists. It has been seen to fall 5
minutes short on large pours, and 9 with several delayed loads.

While there's an overrun, it searches again with delayed loads sharing points (src/board.stet), and
with the loads on their way in other orders (src/relisting.stet). Trucks that aren't available yet
are added as they come, until the pour is over without the rest (src/late_trucks.stet). If it still
fails, it's planned as though `now` were when they come, and those loads are timed from the true
`now` (src/plan.stet).

A pour of 2,000 loads in 40 layers takes a second or two if it fails. A failing one of 1,000 layers,
or of nearly a million loads, can take 15 seconds or so. A failing pour takes about three times as
long if it has late trucks. It can take 10 to 20 times as long with dozens of delayed loads, and up
to 100 with dozens of times at which trucks come, which is some minutes for 100,000 loads.

## What's proved, and what's tested
The proofs start at the pour as it was read from the file, and end at the text that's handed to
standard output or standard error. They take the standard library's sort on trust.

**Every timetable can be driven and poured** (src/timetable.stet). The search is proved to make
no other kind, and each one is also checked on every run.
- Each truck and each unloading point handle one load at a time, in whatever order the loads on
  their way unload. No new load shares the plant, or passes a sent load at its point.
- Each layer gets exactly its volume, from the bottom up, and no truck is overfilled.
- No new load is under `min_load`, whether the timetable is workable or only the closest.
- Nothing but a placed load is batched, driven or unloaded faster than the input allows.

**A replan keeps to what has happened** (src/harms.stet, src/record.stet).
- The sent loads come first, as they were recorded, and none unloads before it's due.
- No new load is batched before `now`, and only a placed load begins to unload before it.
- No new load goes to a truck that's out of service, not yet available or not yet back.
- No pour is planned from a record that contradicts itself or the pour, as by a `due` before its
  `batch`. The check finds the first wrong load, and none in a sound record. Naming that load in
  the message is only tested.

**The verdict is right** (src/verdict.stet).
- A timetable is judged workable exactly when every load is discharged within the age limit and
  every layer is covered in time, whether it's settled or not.
- The loads and layers that are judged to fail are exactly those over a limit. Each is named once,
  and its overrun is exact for the timetable that's shown. It isn't proved that the pour would
  also fail with a different choice of loads.

**The times are the safest for the loads that were chosen** (src/plan.stet, src/margins.stet). That
means the same volumes, trucks and points, in the same order at the plant and at each point. So
letting another load unload ahead of a delayed one may do better. It isn't proved that the pour
starts or ends as early as it could. Only the loads and layers that aren't settled count here.
- If any times would keep those loads within both limits, the timetable does.
- No other times stay further from the nearer limit than a workable timetable's do. Nor could its
  oldest load be fresher without a slower cover, or its slowest cover quicker without an older load.
- No stage of a new load's trip takes longer than the input says. It stands in line only if
  batching it any later would hold up the next load at the plant.

**It answers** (src/plan.stet, src/refusal.stet, src/report.stet).
- The search and the wording of the report always end. The proof doesn't say how soon.
- Neither can panic, unless a time overflows 64 bits or memory runs out.
- No timetable has over 1,000,000 loads. A pour is refused as too large only if it could need more,
  counting the sent loads, what's lacking in the smallest truck in service, and one more per layer.
- It's refused over `out_of_service` exactly when concrete is lacking and no truck is in service.
- Otherwise it's refused over `min_load` exactly when a truck in service holds less, or no loads
  from `min_load` up to the largest capacity in service add up to what some layer lacks. The refusal
  is for the first such truck, or else the lowest such layer.

**What's printed follows the verdict** (src/main.stet, src/report.stet, src/reading.stet).
- The exit code is 0 exactly when the timetable is workable, and otherwise 1. Without `--truck`, the
  output begins with "Workable" or "No workable schedule" to match. The exceptions are help, input
  that can't be used (2, with no output), lost output (3) and a closed pipe.
- Each load and layer that fails gets a line with its number and its overrun, and no other does.
- A failing schedule says that the rest meets both limits exactly when every failure is settled, and
  otherwise says not to pour from it.
- Each cell of both tables reads back as the checked timetable's figure, or is a sent load's `-`.

**A driver's sheet agrees with the timetable** (src/report.stet, src/reading.stet, src/main.stet).
- It has a row for each of the named truck's loads that isn't placed, once and in the timetable's
  order, and for no other load. Its first line counts them, and nothing else is printed but the
  table's headings.
- Each cell is the same as in the full timetable, and "Empty by" reads back as Batch plus the age
  limit.
- A name is refused exactly when no truck has it, if the file could be read.
- If the timetable fails, its failures and its advice are handed to standard error before the sheet
  is printed.

**Only tested:**
- Reading the file, including its units, its limits and the refusal of duplicate truck names.
- The refusals over `now`, over `available_from`, and over a sent load's fields or its truck's name,
  and the order that they come in.
- The wording of a refusal, including the sent load that it names and the reason that it gives.
- That a pour of one layer is workable whenever it can be split into fresh loads.
- The tables' headings and alignment, the figures in a workable heading, the rest of a failure's
  line, and the note on load sizes. test/printed_timetables.py checks every printed line against
  the input, and shares no code with the program.
- That a run with `--truck` plans the same timetable as a run without it. The proof compares a sheet
  with the timetable from its own run.
- How well the loads are chosen, including the preference for full trucks. Tiny pours are compared
  with brute force, and large ones with the same pour in smaller trucks.
- Which failing schedule is shown as the closest, and that raising the cover limit by its overrun
  helps.
- That a failing schedule blames no layer that other times for its loads would save, or that a
  replan would save once the lost layer is settled. Other loads may still save some.
- That trucks which aren't available yet do no harm, and that no listing of the loads on their way
  does worse than oldest first or by arrival. Random pours are compared with and without the change.
- That a pour does no worse than with `now` moved to when its late trucks come, and waits only if
  that helps. Random pours, new and under way, are compared with the same pours at the later `now`.
- How well the points are chosen for delayed loads. Small replans are compared with a plain
  dispatcher who tries every choice.
- That an answer comes in seconds, which is tried with 1,000 layers, and with 1,000 late trucks.
- That no time overflows, which is tried with the largest numbers that a file may hold.
