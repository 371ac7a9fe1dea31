// What the command prints for a pour that is under way.
import server/scenarios { CommandResult, run_command }
import ../main { expect_run, with_tool }
import ../pour_file { PourFile, broken_truck, on_its_way, placed, truck }

const after_breakdown = PourFile {
  layers: [16, 16],
  trucks: [truck("T1"), broken_truck("T2")],
  now: "07:05",
  sent: [
    placed("T1", 1, 8, "06:00", "06:25", "06:35"),
    placed("T2", 1, 8, "06:12", "06:45", "07:00"),
  ],
}

test "a pour goes on without the truck that broke down" with scenarios {
  pour = PourFile { ..after_breakdown, max_uncovered_minutes: 150 }
  stdout = """
    Workable: 4 loads, and the pour is finished at 08:40:00.
    The oldest load is 48m old (limit 90m).
    The slowest layer is covered in 135m (limit 150m).

    Load  Layer  Truck  Volume  Batch     Leave     Arrive    Point  Unload    Empty     Return    Age
       1      1  T1       8.00  06:00:00  -         -             1  06:25:00  06:35:00  06:50:00  35m
       2      1  T2       8.00  06:12:00  -         -             1  06:45:00  07:00:00  07:15:00  48m
       3      2  T1       8.00  07:05:00  07:13:00  07:33:00      1  07:33:00  07:45:00  08:00:00  40m
       4      2  T1       8.00  08:00:00  08:08:00  08:28:00      1  08:28:00  08:40:00  08:55:00  40m

    Layer  Volume  Start     Finish    Covered in
        1   16.00  06:25:00  07:00:00  135m
        2   16.00  07:33:00  08:40:00  (top layer)

    """
  expect_run(pour, CommandResult { exit_code: 0, stdout })
}

test "a replan counts a layer's time from its recorded first concrete" with scenarios {
  pour = PourFile { ..after_breakdown, max_uncovered_minutes: 120 }
  stdout = """
    No workable schedule was found. In the closest one:
      Layer 1 fails by 15m: it takes 135m to be covered by layer 2 (limit 120m).

    That schedule follows. DO NOT POUR FROM IT.

    Load  Layer  Truck  Volume  Batch     Leave     Arrive    Point  Unload    Empty     Return    Age
       1      1  T1       8.00  06:00:00  -         -             1  06:25:00  06:35:00  06:50:00  35m
       2      1  T2       8.00  06:12:00  -         -             1  06:45:00  07:00:00  07:15:00  48m
       3      2  T1       8.00  07:05:00  07:13:00  07:33:00      1  07:33:00  07:45:00  08:00:00  40m
       4      2  T1       8.00  08:00:00  08:08:00  08:28:00      1  08:28:00  08:40:00  08:55:00  40m

    Layer  Volume  Start     Finish    Covered in
        1   16.00  06:25:00  07:00:00  135m
        2   16.00  07:33:00  08:40:00  (top layer)

    """
  expect_run(pour, CommandResult { exit_code: 1, stdout })
}

test "a record that's fast, small and complete is judged as it stands" with scenarios {
  pour = PourFile {
    layers: [9, 8],
    trucks: [truck("T1"), truck("T2")],
    unloading_points: 2,
    min_load: 2,
    now: "08:00",
    sent: [
      placed("T1", 1, 8, "06:00", "06:31", "06:42", point: 2),
      placed("T2", 1, 1, "06:07", "06:30", "06:32:30"),
      placed("T2", 2, 8, "06:45", "07:12", "07:25"),
    ],
  }

  stdout = """
    Workable: 3 loads, and the pour is finished at 07:25:00.
    The oldest load is 42m old (limit 90m).
    The slowest layer is covered in 55m (limit 120m).

    Load  Layer  Truck  Volume  Batch     Leave  Arrive  Point  Unload    Empty     Return    Age
       1      1  T1       8.00  06:00:00  -      -           2  06:31:00  06:42:00  06:57:00  42m
       2      1  T2       1.00  06:07:00  -      -           1  06:30:00  06:32:30  06:47:30  25m30s
       3      2  T2       8.00  06:45:00  -      -           1  07:12:00  07:25:00  07:40:00  40m

    Layer  Volume  Start     Finish    Covered in
        1    9.00  06:30:00  06:42:00  55m
        2    8.00  07:12:00  07:25:00  (top layer)

    """
  expect_run(pour, CommandResult { exit_code: 0, stdout })
}

test "a pour whose only failure is settled must go on" with scenarios {
  pour = PourFile {
    layers: [8, 8],
    trucks: [truck("T1", available_from: "08:15")],
    now: "07:40",
    sent: [placed("T1", 1, 8, "06:00", "07:25", "07:35")],
  }

  stdout = """
    No workable schedule was found. In the closest one:
      Load 1 (truck T1, layer 1) fails by 5m: it is 95m old when discharged (limit 90m).

    Those failures can't be undone. The rest of this schedule meets both limits.

    Load  Layer  Truck  Volume  Batch     Leave     Arrive    Point  Unload    Empty     Return    Age
       1      1  T1       8.00  06:00:00  -         -             1  07:25:00  07:35:00  07:50:00  95m
       2      2  T1       8.00  08:15:00  08:23:00  08:43:00      1  08:43:00  08:55:00  09:10:00  40m

    Layer  Volume  Start     Finish    Covered in
        1    8.00  07:25:00  07:35:00  90m
        2    8.00  08:43:00  08:55:00  (top layer)

    """
  expect_run(pour, CommandResult { exit_code: 1, stdout })
}

test "a pour goes on after a cold joint that is settled" with scenarios {
  pour = PourFile {
    layers: [8, 8, 8],
    trucks: [truck("T0")],
    min_load: 8,
    now: "08:35",
    sent: [
      placed("T0", 1, 8, "06:00", "06:28", "06:40", point: 1),
      placed("T0", 2, 8, "07:52", "08:20", "08:32", point: 1),
    ],
  }

  stdout = """
    No workable schedule was found. In the closest one:
      Layer 1 fails by 4m: it takes 124m to be covered by layer 2 (limit 120m).

    Those failures can't be undone. The rest of this schedule meets both limits.

    Load  Layer  Truck  Volume  Batch     Leave     Arrive    Point  Unload    Empty     Return    Age
       1      1  T0       8.00  06:00:00  -         -             1  06:28:00  06:40:00  06:55:00  40m
       2      2  T0       8.00  07:52:00  -         -             1  08:20:00  08:32:00  08:47:00  40m
       3      3  T0       8.00  08:47:00  08:55:00  09:15:00      1  09:15:00  09:27:00  09:42:00  40m

    Layer  Volume  Start     Finish    Covered in
        1    8.00  06:28:00  06:40:00  124m
        2    8.00  08:20:00  08:32:00  67m
        3    8.00  09:15:00  09:27:00  (top layer)

    """
  expect_run(pour, CommandResult { exit_code: 1, stdout })
}

test "new loads follow a load that's due late" with scenarios {
  pour = PourFile {
    layers: [16, 8],
    trucks: [truck("T1"), truck("T2")],
    now: "06:35",
    sent: [
      placed("T1", 1, 8, "06:00", "06:30", "06:44"),
      on_its_way("T2", 1, 8, "06:12", due: "07:30"),
    ],
  }

  stdout = """
    Workable: 3 loads, and the pour is finished at 07:54:00.
    The oldest load is 90m old (limit 90m).
    The slowest layer is covered in 84m (limit 120m).

    Load  Layer  Truck  Volume  Batch     Leave     Arrive    Point  Unload    Empty     Return    Age
       1      1  T1       8.00  06:00:00  -         -             1  06:30:00  06:44:00  06:59:00  44m
       2      1  T2       8.00  06:12:00  -         -             1  07:30:00  07:42:00  07:57:00  90m
       3      2  T1       8.00  07:14:00  07:22:00  07:42:00      1  07:42:00  07:54:00  08:09:00  40m

    Layer  Volume  Start     Finish    Covered in
        1   16.00  06:30:00  07:42:00  84m
        2    8.00  07:42:00  07:54:00  (top layer)

    """
  expect_run(pour, CommandResult { exit_code: 0, stdout })
}

test "a load on its way can go stale before now, past midnight" with scenarios {
  pour = PourFile {
    layers: [8, 8],
    trucks: [truck("T1")],
    start: "23:00",
    now: "00:30+1d",
    sent: [on_its_way("T1", 1, 8, "23:10")],
  }

  stdout = """
    No workable schedule was found. In the closest one:
      Load 1 (truck T1, layer 1) fails by 2m: it is 92m old when discharged (limit 90m).

    That schedule follows. DO NOT POUR FROM IT.

    Load  Layer  Truck  Volume  Batch        Leave        Arrive       Point  Unload       Empty        Return       Age
       1      1  T1       8.00  23:10:00     -            -                1  00:30:00+1d  00:42:00+1d  00:57:00+1d  92m
       2      2  T1       8.00  00:57:00+1d  01:05:00+1d  01:25:00+1d      1  01:25:00+1d  01:37:00+1d  01:52:00+1d  40m

    Layer  Volume  Start        Finish       Covered in
        1    8.00  00:30:00+1d  00:42:00+1d  67m
        2    8.00  01:25:00+1d  01:37:00+1d  (top layer)

    """
  expect_run(pour, CommandResult { exit_code: 1, stdout })
}

test "a delayed load that's listed last unloads first if it would spoil" with scenarios {
  pour = PourFile {
    layers: [24],
    trucks: [truck("T0"), truck("T1"), truck("T2")],
    unloading_per_hour: 20,
    now: "06:50",
    sent: [
      on_its_way("T1", 1, 8, "06:24"),
      on_its_way("T2", 1, 8, "06:48"),
      on_its_way("T0", 1, 8, "06:00", due: "06:55"),
    ],
  }

  stdout = """
    Workable: 3 loads, and the pour is finished at 08:07:00.
    The oldest load is 79m old (limit 90m).

    Load  Layer  Truck  Volume  Batch     Leave  Arrive  Point  Unload    Empty     Return    Age
       1      1  T1       8.00  06:24:00  -      -           1  07:19:00  07:43:00  07:58:00  79m
       2      1  T2       8.00  06:48:00  -      -           1  07:43:00  08:07:00  08:22:00  79m
       3      1  T0       8.00  06:00:00  -      -           1  06:55:00  07:19:00  07:34:00  79m

    Layer  Volume  Start     Finish    Covered in
        1   24.00  06:55:00  08:07:00  (top layer)

    """
  expect_run(pour, CommandResult { stdout })
}

// The last 4 of layer 1 are lost, and T3 has 8 for layer 2. README.md says how to record that.
test "a load on its way can make up for one that was lost in the layer below" with scenarios {
  done = [
    placed("T0", 1, 8, "06:00", "06:28", "06:40"),
    placed("T1", 1, 8, "06:12", "06:40", "06:52"),
  ]

  as_planned = PourFile {
    layers: [20, 16],
    trucks: [truck("T0"), truck("T1"), truck("T3")],
    now: "06:41",
    sent: done + [on_its_way("T3", 2, 8, "06:30")],
  }

  moved = PourFile {
    ..as_planned,
    layers: [24, 12],
    sent: done + [on_its_way("T3", 1, 8, "06:30")],
  }

  with_tool(() => {
    expect run_command("", input: as_planned.text())
      == CommandResult { exit_code: 2, stderr: "pour: \"sent[2]\": a lower layer is still short\n" }
    expect run_command("", input: moved.text()).stdout.starts_with("Workable: 5 loads")
  })
}
