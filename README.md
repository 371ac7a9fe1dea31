# pour

Large concrete pours go down in layers. Each load has to be placed while it's fresh, and each layer
has to be covered before it sets, or it leaves a weak seam called a cold joint. `pour` reads a
description of the job, and prints a timetable for the plant and the trucks that meets both limits.
If it can't find one, it says what fails and by how much.

## Planning a pour
Build the program, and give it a JSON file, either by name or on standard input:

    stet build -o tmp/pour
    tmp/pour examples/footing.json

It prints when each truck is batched, leaves, arrives, unloads and returns, and then each layer's
times. The output begins:

    Workable: 10 loads, and the pour is finished at 08:36:45.
    The oldest load is 40m old (limit 90m).
    The slowest layer is covered in 82m45s (limit 120m).

    Load  Layer  Truck  Volume  Batch     Leave     Arrive    Point  Unload    Empty     Return    Age
       1      1  T1       8.00  06:00:00  06:08:00  06:28:00      1  06:28:00  06:40:00  06:55:00  40m
       2      1  T2       8.00  06:12:00  06:20:00  06:40:00      1  06:40:00  06:52:00  07:07:00  40m

For your own pour, copy [that file](examples/footing.json) and change these fields. Volumes are all
in one unit, such as m³ or yd³. Volumes and rates may have two decimals, and minutes one.

| Field | Meaning |
|-|-|
| `layers` | Each layer's volume, from the bottom up |
| `trucks` | Each truck's `name` and `capacity` |
| `batching_per_hour` | The volume that the plant mixes in an hour |
| `unloading_per_hour` | The volume that one unloading point takes in an hour |
| `minutes_to_site`, `minutes_to_plant` | The drive out, and the drive back |
| `max_load_age_minutes` | From the start of a load's batching until it's fully discharged |
| `max_uncovered_minutes` | From a layer's first concrete until the layer above is finished |
| `unloading_points` | How many trucks can unload at once, which is 1 by default |
| `min_load` | The smallest volume that the plant will batch, which is 0.01 by default |
| `start` | When the plant can begin, such as `"06:00"`, which is midnight by default |

A truck may also have `available_from`, a time before which it takes no new load, or
`"out_of_service": true`. Times on later days are written like `"00:30+1d"`.

**Put your safety margin into the two limits.** The search may stop at the first loads that work,
even if they have only seconds to spare. A pour of one layer has no limit on its gaps, since nothing
covers it.

If no workable schedule turns up, you get the closest one, marked "DO NOT POUR FROM IT".
`tmp/pour examples/short-of-trucks.json` begins:

    No workable schedule was found. In the closest one:
      Layer 2 fails by 4m: it takes 134m to be covered by layer 3 (limit 130m).

The exit code is 0 if the schedule is workable, 1 if it isn't, 2 for input that can't be used, and 3
if output was lost. A pipe that's closed early, as by `| head`, ends it with 141.

## Replanning a pour that is under way
Keep the file as it was, and add `now` and `sent`, as in
[examples/breakdown.json](examples/breakdown.json). Nothing is planned to begin before `now`, which
`sent` needs. `sent` lists the loads whose batching has begun, lowest layer first, leaving out any
that were dumped. Each has `truck` (its exact name), `layer` (from 1), `volume` and `batch`.
- A *placed* load has begun to unload. It also has `unload`, `empty` (which may be an estimate,
  after `now`) and `point` (1 by default).
- Any other is *on its way*, and may have `due`, its earliest arrival.

The record is taken as fact, even if it's faster than your rates or under `min_load`, and new loads
bring what each layer lacks. The output and both limits cover the whole pour. Sent loads come first,
as you listed them, with `-` under Leave and Arrive.

A placed load is *settled*, and so is a layer once the whole layer above is placed. A settled
failure is still reported, with exit code 1, but has no say in the rest of the plan. If every
failure is settled, the output says that the rest of the schedule meets both limits.

## Printing a driver's sheet
`--truck NAME` plans the same pour, and prints only that truck's coming loads. The name has to be
exact. `tmp/pour --truck T3 examples/breakdown.json` prints:

    Truck T3: 2 loads.

    Load  Layer  Volume  Batch     Leave     Arrive    Point  Unload    Empty     Return    Empty by
       3      1    8.00  06:24:00  -         -             1  07:00:00  07:12:00  07:27:00  07:54:00
       7      2    2.00  07:30:00  07:32:00  07:52:00      1  07:52:00  07:55:00  08:10:00  09:00:00

"Empty by" is Batch plus the age limit. A truck with nothing to come gets `Truck T3: no loads.`

**Check the exit code before you send a sheet.** A failing schedule's sheet is still printed, since
a pour under way may have to go on, and it carries no warning. What fails goes to standard error.

## The fine print
**Small loads.** A remainder under `min_load` is made up from its layer's other loads, so 24.05 in
trucks of 8 with a minimum of 2 goes as 8, 8, 6.05 and 2.

**Refusals.** A file is refused if a truck in service holds less than `min_load`, or if what a layer
lacks can't be split into loads from `min_load` up to the largest such truck. So is a record that
contradicts itself or the pour. An `available_from` before `start`, or a `due` before its `batch`,
is refused as a likely forgotten `+1d`. These messages count from 0, so `layers[1]` or `sent[1]` is
the second.

**Delayed loads.** Loads on their way unload as listed. If that breaks a limit, they're also tried
oldest first and by arrival, within their layer. New loads never pass one at its point, so delayed
loads may be sent to the same point to keep the others free.

**A lost load.** If the next layer's load is already on its way, record it in the short layer, and
move its surplus between the two. Say that the last 4 of layers `[20, 16]` are lost, and 8 are on
their way for layer 2. Record the 8 in layer 1, and make the layers `[24, 12]`.

**Late trucks.** If the pour has no overrun without its latest trucks, and is finished before they
come, listing them changes nothing. Late trucks never give a larger worst overrun than leaving them
all out, or a later finish if that has none. A pour that fails without them waits, but only if that
lessens its worst overrun. It then misses by no more than with `now` moved to when they come, though
it may begin sooner. There are two limits to that. With trucks at several later times, the search
may narrowly miss. A pour under way that only a pause part way through could save may be missed.

**A failing pour may wait a day for a small gain.** To avoid that, leave the late truck out. A new
pour may even wait for a truck that then gets no load, since listing a truck can lead the search to
closer loads by luck. A pour under way doesn't wait for such a truck.

**A near miss doesn't show that no schedule exists.** The search isn't exhaustive. It has been seen
to fall 5 minutes short on large pours, and 9 with several delayed loads.

**Failing pours take longer.** One of 2,000 loads in 40 layers takes a second or two, and one of
1,000 layers, or of nearly a million loads, about 15 seconds. Late trucks make that about three
times as long. Dozens of delayed loads can make it 10 to 20 times, and dozens of times at which
trucks come up to 100 times, which is some minutes for 100,000 loads.

## What's proved, and what's tested
The proofs start at the pour as it was read from the file, and end at the text that's handed to
standard output or standard error. They take the standard library's sort on trust.

- **Every timetable can be driven and poured,** which is also checked on every run. No truck or
  point has two loads at once, and no new load shares the plant, passes a sent load at its point or
  is under `min_load`. Each layer gets exactly its volume, from the bottom up, and no truck is
  overfilled. Only a placed load may be faster than the input allows.
- **A replan keeps to what has happened.** Sent loads stay as they were recorded, and none unloads
  before it's due. Nothing is planned to begin before `now`, or for a truck that's out of service,
  not yet available or not yet back. The check of the record finds its first wrong load, if it has
  one, and no pour is then planned.
- **The verdict is right.** A timetable is workable exactly when every load and layer meets its
  limit, settled or not. Each one that doesn't is named once, with its exact overrun in that
  timetable. It isn't proved that other loads would fail too.
- **The times are the safest for the loads that were chosen,** with the same trucks, points and
  order, and counting only what isn't settled. If any times would meet both limits, these do. No
  others then stay further from the nearer limit, or improve the oldest load or the slowest cover at
  no cost to the other. No stage of a new load's trip is slower than the input says, and it stands
  in line only where the plant has to work ahead. It isn't proved that the pour starts or ends as
  early as it could, and letting another load pass a delayed one may do better.
- **It answers,** though the proof doesn't say how soon. The search and the report can't panic,
  unless a time overflows 64 bits or memory runs out. No timetable has over 1,000,000 loads, and a
  pour is refused as too large only if it could need more, counting the sent loads, what's lacking
  in the smallest truck in service, and one more per layer. It's refused over `min_load` exactly as
  described above, or first over `out_of_service` exactly when concrete is lacking and no truck is
  in service.
- **What's printed follows the verdict.** That covers exit codes 0 and 1, the opening words, the
  number and overrun of each failure, the advice on whether to pour, and each cell of both tables.
- **A driver's sheet agrees with the timetable of its run.** It has each of that truck's coming
  loads once, in order, and no others. A name is refused exactly when no truck has it, and any
  failures go to standard error before the sheet is printed.

These are only tested:
- Reading the file, with its units and limits, is tested. So are the other refusals, the order that
  they come in, and the wording of each, including the sent load that it names.
- The rest of the output is tested by test/checker.py, which checks every printed line against the
  input and shares no code with the program. It also checks that `--truck` plans the same timetable.
- The choice of loads and points is compared with brute force on tiny pours, with smaller trucks on
  large ones, and with a plain dispatcher on replans. That a pour of one layer is workable whenever
  it can be split into fresh loads is tested too.
- Which failing schedule is the closest is tested. So is that it blames no layer which other times
  or a later replan would save, and that raising the cover limit by its overrun helps. Other loads
  may still save some layers.
- What's said above of late trucks, and of the order of the loads on their way, is tried on random
  pours.
- Speed is tried with 1,000 layers and with 1,000 late trucks, and overflow with the largest numbers
  that a file may hold.

## Finding your way in the code
[NOTES.md](NOTES.md) has the rules that a change has to keep. Check one with
`stet prove --thorough`, and then `stet test --thorough --scripts`. The search goes down this table.

| In src/ | Its job |
|-|-|
| plan.stet | Refuses a pour or plans it, and states what's proved of the answer |
| waiting.stet | Decides which late trucks to use, and whether to wait for them |
| search.stet | Tries orders, points and load sizes, and keeps what ranking.stet prefers |
| dispatch.stet | Drafts loads by a dispatcher's rules of thumb |
| improve.stet | Reworks a failing draft for about a second, with walk.stet and changes.stet |
| best_times.stet | Chooses the tightest limits for one draft, which timing.stet solves for exactly |
| verdict.stet | Judges the result, once timetable.stet has checked it |
