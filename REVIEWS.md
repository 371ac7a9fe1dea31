# Reviews

## 2027-01-06: independent review
I read the spec, the code and the claims, and ran the built program on:
- About 50 odd files: cut short, doubled keys, other encodings, odd numbers, times and names.
- Some 1,300 random pours. Many were rerun with fewer or smaller trucks, or a point less, which
  should never do much better.
- Pours of up to 5,000 layers, and ones whose age limit cuts them into 800,000 loads.
- A folder, a link, a pipe, its own output, a closed pipe and a full disk.
- After the fixes, 400 more pours, with each failing one rerun at limits around its overrun, and 32
  towers. With four running at once, 1,000 layers took up to 21 s, and 3,000 up to 35 s.

I saw no panic. The bugs were all in what the claims leave free: which loads are chosen, which
failure is shown, how long that takes, and reading the file.

Below, a pour is given as: layers; trucks; batching and unloading per hour; points; minutes out and
back; age and cover limits.

### Bugs, all fixed
1. **Larger trucks made a workable pour fail.** 21×300; 63×8; 400, 60; 16; 12, 13; 90, 70 is
   workable. With 27 of the trucks holding 10, the same timetable would do, but it failed by 12m21s.
   Another pour lost 35 minutes that way.
2. **One truck could be listed twice.** With an invisible character, such as U+200E, after the
   second "T1", both were scheduled, and both were shown as T1. That should be refused as a
   duplicate. A name of only such characters wasn't refused as blank. A no-break space in
   "Truck 1" made a second truck too.
3. **The "closest" schedule wasn't the closest found.** 20, 14, 12, 19, 13, 17, 11; 3×8; 30, 30; 1;
   25, 30; 90, 90 failed by 20m21s, though a limit 16 minutes longer was workable. Of 304 failing
   pours, 80 were overstated, by up to 23 minutes.
4. **A failure took minutes to report.** 1,000 layers of 10 to 40; 8, 8, 6; 60, 40; 1; 25, 20;
   90, 60 took 188 s. It now takes 5 s.

### For the owner to decide
These have since been answered, by `min_load` and the rules in NOTES.md.

1. **Should the search go on for a safer margin?** It stops at the first loads that work, and the
   proved margin is only the best for those loads. 53, 41, 43, 46, 55, 33, 47, 33, 32; 8×4 and 6×9;
   200, 40; 4; 25, 25; 60, 75 is covered with 24 seconds to spare, though the search can find loads
   with over 7 minutes. Going on would cost a second and more part loads. For now, a dispatcher has
   to put any safety margin into the limits.
2. **Is a near miss good enough?** 29×300; 57×8; 200, 30; 15; 11, 10; 90, 132 is workable, but
   still fails by 3m33s if 27 of the trucks hold 10. Drafting with several load sizes would narrow
   that, with more part loads.
3. **Should the closest schedule try loads between fresh and full?** 2×16; 8×8; 30, 60; 1; 60, 20;
   60, 200 is reported to fail by 24m, with full loads. Half loads would fail by 12m.
4. **Should a failing schedule spare the loads that could be fresh?** Once full loads have to be
   stale, a small one may be kept in line until it's stale too, to help a layer. In 19, 17; 3×9;
   30, 60; 2; 50, 40; 60, 120, load 1 fails by 7m that way. Layers are spared, but loads aren't.
5. **Two of the open questions in NOTES.md matter in practice.** 3×4; 1×8; 60, 40; 1; 25, 20; 90, 50
   sends a half-full truck for each layer, since layers can't share a load. Layers of 8.02 in trucks
   of 8 send a truck out with 0.02.
6. **Should look-alike letters make duplicate names?** "T1" with a Latin T and with a Cyrillic one
   are two trucks that look the same in the timetable. Refusing them would take a table of such
   letters, or a rule that all names use one alphabet.
