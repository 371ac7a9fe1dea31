// What the command prints where some trucks aren't available yet.
import server/scenarios { CommandResult, run_command }
import ../main { expect_run, with_tool }
import ../pour_file { PourFile, broken_truck, placed, truck, trucks_from }

const spare_truck = truck("Spare", 10, available_from: "14:00")

test "a spare truck doesn't hold up a pour that doesn't need it" with scenarios {
  pour = PourFile {
    layers: [13],
    trucks: trucks_from(["06:00", "06:00", "06:00", "06:00"], capacity: 6),
    min_load: 4,
  }

  stdout = """
    Workable: 3 loads, and the pour is finished at 06:44:30.
    The oldest load is 32m30s old (limit 90m).

    Load  Layer  Truck  Volume  Batch     Leave     Arrive    Point  Unload    Empty     Return    Age
       1      1  T0       5.00  06:00:00  06:05:00  06:25:00      1  06:25:00  06:32:30  06:47:30  32m30s
       2      1  T1       4.00  06:08:30  06:12:30  06:32:30      1  06:32:30  06:38:30  06:53:30  30m
       3      1  T2       4.00  06:14:30  06:18:30  06:38:30      1  06:38:30  06:44:30  06:59:30  30m

    Layer  Volume  Start     Finish    Covered in
        1   13.00  06:25:00  06:44:30  (top layer)

    """
  expect_run(pour.with_truck(spare_truck), CommandResult { stdout })
}

test "a pour waits for its first trucks, but not for a spare one" with scenarios {
  pour = PourFile {
    layers: [13, 12],
    trucks: trucks_from(["06:30", "06:30", "06:30", "06:30"], capacity: 6),
    min_load: 4,
  }

  stdout = """
    Workable: 5 loads, and the pour is finished at 07:52:30.
    The oldest load is 35m old (limit 90m).
    The slowest layer is covered in 57m30s (limit 120m).

    Load  Layer  Truck  Volume  Batch     Leave     Arrive    Point  Unload    Empty     Return    Age
       1      1  T0       5.00  06:30:00  06:35:00  06:55:00      1  06:55:00  07:02:30  07:17:30  32m30s
       2      1  T1       4.00  06:38:30  06:42:30  07:02:30      1  07:02:30  07:08:30  07:23:30  30m
       3      1  T2       4.00  06:44:30  06:48:30  07:08:30      1  07:08:30  07:14:30  07:29:30  30m
       4      2  T3       6.00  06:48:30  06:54:30  07:14:30      1  07:14:30  07:23:30  07:38:30  35m
       5      2  T0       6.00  07:17:30  07:23:30  07:43:30      1  07:43:30  07:52:30  08:07:30  35m

    Layer  Volume  Start     Finish    Covered in
        1   13.00  06:55:00  07:14:30  57m30s
        2   12.00  07:14:30  07:52:30  (top layer)

    """
  expect_run(pour.with_truck(spare_truck), CommandResult { stdout })
}

test "tomorrow's truck doesn't make a replan fail" with scenarios {
  pour = PourFile {
    layers: [22, 45, 21],
    trucks: [truck("T0", 6), truck("T1", 8), truck("T2", 6), truck("Spare", 12, "06:00+1d")],
    batching_per_hour: 90,
    unloading_per_hour: 30,
    unloading_points: 3,
    minutes_to_site: 35,
    minutes_to_plant: 21,
    max_uncovered_minutes: 255,
    min_load: 5,
    now: "08:25",
    sent: [
      placed("T1", 1, 8, "06:00", "06:40", "06:56", point: 1),
      placed("T0", 1, 6, "06:05", "06:44", "06:56", point: 2),
      placed("T1", 1, 8, "07:17", "07:57", "08:13", point: 1),
      placed("T2", 2, 6, "07:30", "08:13", "08:25", point: 1),
      placed("T0", 2, 6, "07:34", "08:13", "08:25", point: 2),
    ],
  }

  stdout = """
    Workable: 14 loads, and the pour is finished at 12:09:00.
    The oldest load is 56m20s old (limit 90m).
    The slowest layer is covered in 247m40s (limit 255m).

    Load  Layer  Truck  Volume  Batch     Leave     Arrive    Point  Unload    Empty     Return    Age
       1      1  T1       8.00  06:00:00  -         -             1  06:40:00  06:56:00  07:17:00  56m
       2      1  T0       6.00  06:05:00  -         -             2  06:44:00  06:56:00  07:17:00  51m
       3      1  T1       8.00  07:17:00  -         -             1  07:57:00  08:13:00  08:34:00  56m
       4      2  T2       6.00  07:30:00  -         -             1  08:13:00  08:25:00  08:46:00  55m
       5      2  T0       6.00  07:34:00  -         -             2  08:13:00  08:25:00  08:46:00  51m
       6      2  T1       8.00  08:34:00  08:39:20  09:14:20      3  09:14:20  09:30:20  09:51:20  56m20s
       7      2  T0       6.00  08:46:00  08:50:00  09:25:00      1  09:25:00  09:37:00  09:58:00  51m
       8      2  T2       6.00  08:50:00  08:54:00  09:29:00      2  09:29:00  09:41:00  10:02:00  51m
       9      2  T1       8.00  09:51:20  09:56:40  10:31:40      3  10:31:40  10:47:40  11:08:40  56m20s
      10      2  T0       5.00  09:58:00  10:01:20  10:36:20      1  10:36:20  10:46:20  11:07:20  48m20s
      11      3  T2       6.00  10:08:40  10:12:40  10:47:40      2  10:47:40  10:59:40  11:20:40  51m
      12      3  T0       5.00  11:07:20  11:10:40  11:45:40      1  11:45:40  11:55:40  12:16:40  48m20s
      13      3  T1       5.00  11:10:40  11:14:00  11:49:00      3  11:49:00  11:59:00  12:20:00  48m20s
      14      3  T2       5.00  11:20:40  11:24:00  11:59:00      2  11:59:00  12:09:00  12:30:00  48m20s

    Layer  Volume  Start     Finish    Covered in
        1   22.00  06:40:00  08:13:00  247m40s
        2   45.00  08:13:00  10:47:40  236m
        3   21.00  10:47:40  12:09:00  (top layer)

    """
  expect_run(pour, CommandResult { stdout })
}

test "a pour that just works without a late truck doesn't wait for it" with scenarios {
  pour = PourFile {
    layers: [8, 8],
    trucks: trucks_from(["06:00", "08:00"]),
    max_uncovered_minutes: 67,
    min_load: 8,
  }

  stdout = """
    Workable: 2 loads, and the pour is finished at 07:35:00.
    The oldest load is 40m old (limit 90m).
    The slowest layer is covered in 67m (limit 67m).

    Load  Layer  Truck  Volume  Batch     Leave     Arrive    Point  Unload    Empty     Return    Age
       1      1  T0       8.00  06:00:00  06:08:00  06:28:00      1  06:28:00  06:40:00  06:55:00  40m
       2      2  T0       8.00  06:55:00  07:03:00  07:23:00      1  07:23:00  07:35:00  07:50:00  40m

    Layer  Volume  Start     Finish    Covered in
        1    8.00  06:28:00  06:40:00  67m
        2    8.00  07:23:00  07:35:00  (top layer)

    """
  expect_run(pour, CommandResult { stdout })
}

test "a failing pour doesn't wait for a truck that can't help" with scenarios {
  pour = PourFile {
    layers: [8],
    trucks: trucks_from(["06:00", "08:00"]),
    max_load_age_minutes: 35,
    max_uncovered_minutes: 90,
    min_load: 8,
  }

  stdout = """
    No workable schedule was found. In the closest one:
      Load 1 (truck T0, layer 1) fails by 5m: it is 40m old when discharged (limit 35m).
    No load can meet the age limit: even the smallest takes 40m.

    That schedule follows. DO NOT POUR FROM IT.

    Load  Layer  Truck  Volume  Batch     Leave     Arrive    Point  Unload    Empty     Return    Age
       1      1  T0       8.00  06:00:00  06:08:00  06:28:00      1  06:28:00  06:40:00  06:55:00  40m

    Layer  Volume  Start     Finish    Covered in
        1    8.00  06:28:00  06:40:00  (top layer)

    """
  expect_run(pour, CommandResult { exit_code: 1, stdout })
}

test "a pour under way doesn't wait for a truck while its layer sets" with scenarios {
  pour = PourFile {
    layers: [8, 16],
    trucks: trucks_from(["06:00", "14:00"]),
    max_uncovered_minutes: 100,
    min_load: 8,
    now: "06:45",
    sent: [placed("T0", 1, 8, "06:00", "06:28", "06:40", point: 1)],
  }

  stdout = """
    No workable schedule was found. In the closest one:
      Layer 1 fails by 22m: it takes 122m to be covered by layer 2 (limit 100m).

    That schedule follows. DO NOT POUR FROM IT.

    Load  Layer  Truck  Volume  Batch     Leave     Arrive    Point  Unload    Empty     Return    Age
       1      1  T0       8.00  06:00:00  -         -             1  06:28:00  06:40:00  06:55:00  40m
       2      2  T0       8.00  06:55:00  07:03:00  07:23:00      1  07:23:00  07:35:00  07:50:00  40m
       3      2  T0       8.00  07:50:00  07:58:00  08:18:00      1  08:18:00  08:30:00  08:45:00  40m

    Layer  Volume  Start     Finish    Covered in
        1    8.00  06:28:00  06:40:00  122m
        2   16.00  07:23:00  08:30:00  (top layer)

    """
  expect_run(pour, CommandResult { exit_code: 1, stdout })
}

test "a pour waits for a spare truck if no other can carry its load" with scenarios {
  pour = PourFile { layers: [7], trucks: trucks_from(["06:00"], capacity: 6), min_load: 5 }
  stdout = """
    Workable: 1 load, and the pour is finished at 14:37:30.
    The oldest load is 37m30s old (limit 90m).

    Load  Layer  Truck  Volume  Batch     Leave     Arrive    Point  Unload    Empty     Return    Age
       1      1  Spare    7.00  14:00:00  14:07:00  14:27:00      1  14:27:00  14:37:30  14:52:30  37m30s

    Layer  Volume  Start     Finish    Covered in
        1    7.00  14:27:00  14:37:30  (top layer)

    """
  expect_run(pour.with_truck(spare_truck), CommandResult { stdout })
}

test "a pour that waits for a late truck may begin before it comes" with scenarios {
  pour = PourFile {
    layers: [8, 8],
    trucks: [truck("T0"), truck("T1", available_from: "08:00")],
    max_uncovered_minutes: 60,
    min_load: 8,
  }

  stdout = """
    Workable: 2 loads, and the pour is finished at 08:40:00.
    The oldest load is 40m old (limit 90m).
    The slowest layer is covered in 24m (limit 60m).

    Load  Layer  Truck  Volume  Batch     Leave     Arrive    Point  Unload    Empty     Return    Age
       1      1  T0       8.00  07:48:00  07:56:00  08:16:00      1  08:16:00  08:28:00  08:43:00  40m
       2      2  T1       8.00  08:00:00  08:08:00  08:28:00      1  08:28:00  08:40:00  08:55:00  40m

    Layer  Volume  Start     Finish    Covered in
        1    8.00  08:16:00  08:28:00  24m
        2    8.00  08:28:00  08:40:00  (top layer)

    """
  expect_run(pour, CommandResult { stdout })
}

test "a pour that only has to start later waits for its late trucks, and not for a spare"
    with scenarios {
  pour = PourFile {
    layers: [24, 32],
    trucks: trucks_from(["06:00", "06:00", "08:00", "08:00", "08:00"]),
    max_uncovered_minutes: 90,
  }

  with_spare = pour.with_truck(truck("Spare", 12, available_from: "06:00+1d"))
  with_tool(() => {
    alone = run_command("", input: pour.text())
    expect alone.stdout.starts_with("Workable: 7 loads, and the pour is finished at 09:28:00.\n")
    expect run_command("", input: with_spare.text()) == alone
    expect run_command("--truck Spare", input: with_spare.text())
      == CommandResult { stdout: "Truck Spare: no loads.\n" }
    expect run_command("--truck Off", input: pour.with_truck(broken_truck("Off")).text())
      == CommandResult { stdout: "Truck Off: no loads.\n" }
  })
}

test "a pour that fails without a late truck waits for it, even for a day" with scenarios {
  pour = PourFile {
    layers: [16, 24, 24],
    trucks: trucks_from(["06:00", "06:00", "06:00+1d"]) + [broken_truck("Off")],
    max_uncovered_minutes: 130,
  }

  expect_run(pour, CommandResult { stdout: "Truck Off: no loads.\n" }, "--truck Off")
}

test "a pour that has a now, but hasn't begun, waits for its late trucks" with scenarios {
  pour = PourFile {
    layers: [24, 24, 24],
    trucks: trucks_from(["06:00", "09:00", "09:00", "09:00", "09:00"]) + [broken_truck("Off")],
    max_uncovered_minutes: 90,
    min_load: 2,
    now: "06:30",
  }

  expect_run(pour, CommandResult { stdout: "Truck Off: no loads.\n" }, "--truck Off")
}
