# Reviews

## 2027-01-06: independent review
I read the spec, the code and the claims, and ran the built program on:
- About 50 odd files: cut short, doubled keys, other encodings, odd numbers, times and names.
- Some 1,300 random pours. Many were rerun with fewer or smaller trucks, or a point less, which
  should never do much better.
- Pours of up to 5,000 layers, and ones whose age limit cuts them into 800,000 loads.
- A folder, a link, a pipe, its own output, a closed pipe and a full disk.
- After the fixes, 400 more pours, with each failing one rerun at limits around its overrun, and 32
  towers. With four running at once, 1,000 layers took up to 21 s, and 3,000 up to 35 s.

I saw no panic. The bugs were all in what the claims leave free: which loads are chosen, which
failure is shown, how long that takes, and reading the file.

Below, a pour is given as: layers; trucks; batching and unloading per hour; points; minutes out and
back; age and cover limits.

### Bugs, all fixed
1. **Larger trucks made a workable pour fail.** 21×300; 63×8; 400, 60; 16; 12, 13; 90, 70 is
   workable. With 27 of the trucks holding 10, the same timetable would do, but it failed by 12m21s.
   Another pour lost 35 minutes that way.
2. **One truck could be listed twice.** With an invisible character, such as U+200E, after the
   second "T1", both were scheduled, and both were shown as T1. That should be refused as a
   duplicate. A name of only such characters wasn't refused as blank. A no-break space in
   "Truck 1" made a second truck too.
3. **The "closest" schedule wasn't the closest found.** 20, 14, 12, 19, 13, 17, 11; 3×8; 30, 30; 1;
   25, 30; 90, 90 failed by 20m21s, though a limit 16 minutes longer was workable. Of 304 failing
   pours, 80 were overstated, by up to 23 minutes.
4. **A failure took minutes to report.** 1,000 layers of 10 to 40; 8, 8, 6; 60, 40; 1; 25, 20;
   90, 60 took 188 s. It now takes 5 s.

### For the owner to decide
These have since been answered, by `min_load` and the rules in NOTES.md.

1. **Should the search go on for a safer margin?** It stops at the first loads that work, and the
   proved margin is only the best for those loads. 53, 41, 43, 46, 55, 33, 47, 33, 32; 8×4 and 6×9;
   200, 40; 4; 25, 25; 60, 75 is covered with 24 seconds to spare, though the search can find loads
   with over 7 minutes. Going on would cost a second and more part loads. For now, a dispatcher has
   to put any safety margin into the limits.
2. **Is a near miss good enough?** 29×300; 57×8; 200, 30; 15; 11, 10; 90, 132 is workable, but
   still fails by 3m33s if 27 of the trucks hold 10. Drafting with several load sizes would narrow
   that, with more part loads.
3. **Should the closest schedule try loads between fresh and full?** 2×16; 8×8; 30, 60; 1; 60, 20;
   60, 200 is reported to fail by 24m, with full loads. Half loads would fail by 12m.
4. **Should a failing schedule spare the loads that could be fresh?** Once full loads have to be
   stale, a small one may be kept in line until it's stale too, to help a layer. In 19, 17; 3×9;
   30, 60; 2; 50, 40; 60, 120, load 1 fails by 7m that way. Layers are spared, but loads aren't.
5. **Two of the open questions in NOTES.md matter in practice.** 3×4; 1×8; 60, 40; 1; 25, 20; 90, 50
   sends a half-full truck for each layer, since layers can't share a load. Layers of 8.02 in trucks
   of 8 send a truck out with 0.02.
6. **Should look-alike letters make duplicate names?** "T1" with a Latin T and with a Cyrillic one
   are two trucks that look the same in the timetable. Refusing them would take a table of such
   letters, or a rule that all names use one alphabet.

## 2027-01-07: review after `min_load`, replanning and drivers' sheets
I read the spec, the tickets, the code and the claims, and ran the built program on:
- Some 15,000 random pours, most with a tight cover limit. They were replanned on time and after
  mishaps, or rerun with a spare or late truck, a lower `min_load` or a longer age limit. Each
  timetable, and some 400 sheets, went through the checker in test/printed_timetables.py.
- About 80 odd files and `--truck` names, a link, a folder, its own output, and a full or closed
  output.
- Pours of up to 1,000 layers or 600,000 m³, each replanned early and late. The slowest took 21 s.

I saw no panic, no impossible timetable, and no sheet that disagreed with its timetable. Where only
layers failed in a replan, raising the cover limit by the reported overrun always made it workable.

Pours are given as in the review above, and all start at 06:00. Trucks are T0, T1 and so on. A
placed load is given as: truck, layer, volume, batch, unload, empty, point.

### Bugs, all since fixed
1. **A truck that isn't available yet holds up a pour that doesn't need it, or makes it fail.** In
   each case the pour is workable until one more truck is listed, with `available_from`. The
   timetable without that truck is still possible, so the answer should be about as good.
   - 13; 4×6; 60, 40; 1; 20, 15; 90, 120, with `min_load` 4, is finished at 06:44:30. Add a truck of
     10 from 14:00. Now the first load is empty at 06:35 and the second begins at 14:27, so **the
     concrete lies for nearly eight hours, and it's called "Workable"**, with no warning.
   - With layers 13, 12 instead, it's finished at 07:22:30. With that truck, nothing is batched
     until 13:52.
   - It needs no `min_load`. 23, 33, 38; 6, 8, 8, 8; 120, 60; 2; 13, 6; 90, 68 is finished at
     07:53:30. Add a truck of 12 from `06:00+1d`, and the whole pour moves to the next morning. Of
     1,015 tight pours given a late truck, 53 ended over two hours later.
   - 22, 45, 21; 6, 8, 6; 90, 30; 3; 35, 21; 90, 255, with `min_load` 5, `now` 08:25 and the placed
     loads below, is workable with 7m20s to spare. Add a truck of 12 from `06:00+1d`, and it says
     "Layer 2 fails by 22m20s" and "DO NOT POUR FROM IT", though that truck gets no load. That's no
     narrow miss. Marking the truck `out_of_service` makes it workable again.

         T1, 1, 8, 06:00, 06:40, 06:56, 1
         T0, 1, 6, 06:05, 06:44, 06:56, 2
         T1, 1, 8, 07:17, 07:57, 08:13, 1
         T2, 2, 6, 07:30, 08:13, 08:25, 1
         T0, 2, 6, 07:34, 08:13, 08:25, 2

2. **After one cold joint that can't be avoided, a replan plans more that can be.** Take 10, 24, 24,
   24; 10, 10, 10, 6, 6; 60, 20; 3; 20, 15; 90, 90, with `min_load` 2. The plant stops after one
   placed load (T0, 1, 10, 06:00, 06:28, 06:40, 1), and `now` is 08:00. Layer 1 is lost, and fails
   by 56m22s. But the program also has layer 2 fail by 6m12s, and layer 3 by 14m. Only layer 1
   should fail, since NOTES.md says that the other layers are brought inside the limit, or near it.
   They can be: record its own loads 2 to 6 as placed, with `now` 08:44:02, and it covers layers 2
   and 3 in 89m57s, with layer 1 no worse. I saw this in 17 of 244 such stops.
3. **A sent load's `"layer": 1.0` is refused for a false reason.** Put that in the first sent load
   of examples/breakdown.json. It should say that the layer must be a whole number without a point,
   as it does for `"unloading_points": 1.0`. It says `"sent[0]": "layer": isn't allowed here`,
   though the field is required. `"point": 1.0` gets the same words, and a dispatcher who obeys them
   and removes the field has the load recorded at point 1, whichever point it was at.

### For the owner to decide
These have since been answered. Loads on their way may now be reordered, and no other answer changes.

1. **Should a failing schedule's sheet say so?** This was the open question in NOTES.md. With
   `--truck T1`, examples/short-of-trucks.json gives the driver four ordinary-looking loads that end
   in a cold joint. Only standard error and the exit code tell.
2. **Should new loads go ahead of a delayed one?** Take 40, 16; 7×8; 60, 40; 1; 20, 15; 90, 120 at
   06:30, with one placed load (T0, 1, 8, 06:00, 06:28, 06:40, 1), and T1's, batched at 06:12, due
   at 07:25. The site stands idle for 45 minutes, and layer 1 fails by 9m. Unloading two new loads
   meanwhile would cover it in 105m. No order of `sent` gets that.
3. **Should loads on their way be reordered?** In 16; 2×8 and the rest as above, list a load that's
   batched at 06:08 and due at 07:20 before one that's batched at 06:00. The second waits behind it,
   and fails by 14m. Listed the other way, the pour is workable. README.md says to list a delayed
   load last, but the output gives no hint.
4. **Should more forgotten `+1d`s be caught?** At `now` 23:00, a truck that's available from
   `"06:30"`, meaning tomorrow, isn't before `start`. So it's taken as available, and its driver's
   sheet has a load that night. A time that has passed can also be honest, so this may want a note
   and not a refusal.
5. **Should a pour of one layer have a limit on its gaps?** It has no cover limit, so any wait
   between its loads is "Workable", whether from bug 1 or from a real breakdown.
6. **Is 10 minutes a narrow miss?** 29, 31, 15, 29; 6, 9, 6; 120, 30; 2; 13, 30; 90, 157 is workable
   with `min_load` 5, but fails by 10m with 4, which allows the same loads. And of some 5,000
   replans of workable pours that had gone exactly to plan, 10 said "DO NOT POUR FROM IT", by up to
   3m34s.

## 2027-01-07: second review, of delays and of how much the search misses
The program hasn't changed since the review above, so its three bugs stand. I looked elsewhere, and
ran the built program on:
- Some 2,000 replans, most with several points, in which loads were delayed or slow to unload. Their
  timetables went through the checker in test/printed_timetables.py. A further setback never made a
  failing one miss by less.
- 761 failing replans and 174 failing new pours, each compared with a separate search that I wrote.
  It beat the new pours by under 3 minutes, but seven replans by 5 to 13.
- Some 600 tight, workable pours, each rerun four times: with faster rates, shorter drives, a larger
  or extra truck, an extra point, or the trucks in another order. 27 of the reruns failed, by at
  most 3m23s, which I take for narrow misses.
- About 100 odd times, numbers, nulls, doubled keys and truck names.
- 2,000 trucks of mixed sizes, a million points, 50,000 sent loads, and very deep nesting. The
  slowest large pour took 10 s.

I saw no panic, no impossible timetable, and no pour that was wrongly called workable.

Pours and placed loads are given as above, and all start at 06:00. A load on its way is given as:
truck, layer, volume, batch, and any `due`.

### Bugs, all since fixed
1. **README.md's instruction to "list a delayed load last" can spoil that load.** Take 24; 3×8;
   60, 20; 1; 20, 15; 90, 120. Its loads are batched as planned, and at `now` 06:50 the first is
   running 27 minutes late. Listed as README.md says, in bold, that's:

       T1, 1, 8, 06:24
       T2, 1, 8, 06:48
       T0, 1, 8, 06:00, due 06:55

   T0 is kept waiting on site until 07:40, behind a truck that arrives 21 minutes after it. The
   program says that it "fails by 34m", and "DO NOT POUR FROM IT". A dispatcher who follows the
   instructions should be told that the pour is workable: with T0 listed first it is, and no load is
   over 79m old. Of 183 random replans where the instruction differed from the order of arrival, it
   made seven fail, and saved one. Question 3 above has the opposite case.
2. **Two delayed loads hold up both points, and fail a replan that one free point would save.** Take
   64, 16; 8×8; 60, 20; 2; 20, 15; 120, 155 at `now` 06:30, with:

       T0, 1, 8, 06:00, 06:28, 06:52, 1
       T1, 1, 8, 06:08, due 07:20
       T2, 1, 8, 06:24, due 07:44

   The program sends T1 to point 2 and T2 to point 1, and batches nothing until 07:16, with five
   trucks at the plant. It says "Layer 1 fails by 17m" and "DO NOT POUR FROM IT". That's no narrow
   miss, and the pour is workable. Unload T1 and T2 at point 1 when they're due, and add these full
   loads, written like placed ones. Layer 1 is then covered in 152m, and the test's checker accepts
   the loads.

       T3, 1, 8, 06:32, 07:00, 07:24, 2
       T4, 1, 8, 06:56, 07:24, 07:48, 2
       T5, 1, 8, 07:20, 07:48, 08:12, 2
       T6, 1, 8, 07:36, 08:08, 08:32, 1
       T7, 1, 8, 07:44, 08:12, 08:36, 2
       T0, 2, 8, 08:00, 08:36, 09:00, 1
       T3, 2, 8, 08:08, 08:36, 09:00, 2

   Unlike question 2 above, this keeps the rule in NOTES.md: at each point, the loads on their way
   unload as listed, ahead of new ones. The dispatcher can't ask for it, since a load on its way
   can't be given a `point`.
3. **A doubled field in a sent load is refused without saying where.** In examples/breakdown.json,
   add `"due": "07:10"` after the `due` that's there, as a dispatcher might for a new estimate. The
   message should name `sent[2]`, as for any other wrong sent load. A truck's doubled field gets
   `"trucks[0].out_of_service": appears twice`. Here the whole message is `pour: has a duplicate key
   in an object`, with no load, field or line, in a record that may have hundreds of loads.

### For the owner to decide
These have since been answered. Neither changes an answer, and README.md covers the first.

1. **How is a pour replanned if a load is lost while the next layer's is on its way?** In 20, 16;
   5×8; 60, 40; 1; 20, 15; 90, 120, T2 has the last 4 of layer 1, and T3 has 8 for layer 2 from
   06:30. T2 breaks down, and at 06:41 its load is left out, as README.md says. The file is refused:
   "a lower layer is still short". With T3's load moved to layer 1, "its volume is more than its
   layer lacks". Your ticket asks for both refusals, but no true record then gets a plan, just when
   one is most needed. Leaving T3's load out too forgets concrete that's on the road.
2. **Should one layer that can't go in fresh loads make the other layers' loads stale?** 24, 13, 24;
   8×8; 60, 20; 2; 30, 15; 55, 200, with `min_load` 5, reports seven loads that fail by 7m, in all
   three layers. Only the 13 is at fault, and nothing says so: with 12 there, or an age limit of 56,
   the pour is workable. NOTES.md lets the search skip the sizes between fresh and full, but the
   other two layers need only fresh loads.
