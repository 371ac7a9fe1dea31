// These tests run the real main on a simulated machine.
import server/scenarios { CommandResult, run_command, start_command }
import ./pour_file { PourFile, broken_truck, on_its_way, placed, truck, trucks_from }

const footing: Str = embed "../examples/footing.json"
const footing_output: Str = embed "../test/expected/footing.txt"
const short_of_trucks: Str = embed "../examples/short-of-trucks.json"
const short_of_trucks_output: Str = embed "../test/expected/short-of-trucks.txt"

fn with_tool(scene: fn()) {
  scenarios.run(main, autostart: false, files: [("footing.json", footing)], scene)
}

test "prints a workable timetable, from a file or standard input" with scenarios {
  with_tool(() => {
    expected = CommandResult { stdout: footing_output }
    expect run_command("footing.json") == expected
    expect run_command(each("", "-"), input: footing) == expected
  })
}

test "a pour that can't be covered in time exits with 1" with scenarios {
  with_tool(() => {
    expect run_command("", input: short_of_trucks)
      == CommandResult { exit_code: 1, stdout: short_of_trucks_output }
  })
}

test "input that can't be used exits with 2" with scenarios {
  with_tool(() => {
    expect run_command("x")
      == CommandResult { exit_code: 2, stderr: "pour: \"x\": no such file or folder\n" }
    twins = PourFile { layers: [24], trucks: [truck("T1"), truck("T2"), truck("T1", 6)] }
    expect run_command("", input: twins.text())
      == CommandResult { exit_code: 2, stderr: "pour: two trucks are named \"T1\"\n" }
  })
}

test "a reader that goes away ends the tool with 141" with scenarios {
  with_tool(() => {
    process = start_command("footing.json")
    process.close_output()
    expect process.wait_for_exit(1m) == 141
  })
}

fn expect_run(pour: PourFile, expected: CommandResult, arguments: Str = "") {
  with_tool(() => {
    expect run_command(arguments, input: pour.text()) == expected
  })
}

test "a remainder is made up to exactly the smallest load" with scenarios {
  pour = PourFile { layers: [8.02], trucks: [truck("T1")], min_load: 4.01 }
  stdout = """
    Workable: 2 loads, and the pour is finished at 07:15:04.
    The oldest load is 30m02s old (limit 90m).

    Load  Layer  Truck  Volume  Batch     Leave     Arrive    Point  Unload    Empty     Return    Age
       1      1  T1       4.01  06:00:00  06:04:01  06:24:01      1  06:24:01  06:30:02  06:45:02  30m02s
       2      1  T1       4.01  06:45:02  06:49:03  07:09:03      1  07:09:03  07:15:04  07:30:04  30m02s

    Layer  Volume  Start     Finish    Covered in
        1    8.02  06:24:01  07:15:04  (top layer)

    """
  expect_run(pour, CommandResult { exit_code: 0, stdout })
}

test "loads of exactly the smallest can just cover a layer" with scenarios {
  pour = PourFile {
    layers: [10, 15],
    trucks: [truck("T1", 6)],
    min_load: 5,
    max_uncovered_minutes: 197.5,
  }

  stdout = """
    Workable: 5 loads, and the pour is finished at 09:42:30.
    The oldest load is 32m30s old (limit 90m).
    The slowest layer is covered in 197m30s (limit 197m30s).

    Load  Layer  Truck  Volume  Batch     Leave     Arrive    Point  Unload    Empty     Return    Age
       1      1  T1       5.00  06:00:00  06:05:00  06:25:00      1  06:25:00  06:32:30  06:47:30  32m30s
       2      1  T1       5.00  06:47:30  06:52:30  07:12:30      1  07:12:30  07:20:00  07:35:00  32m30s
       3      2  T1       5.00  07:35:00  07:40:00  08:00:00      1  08:00:00  08:07:30  08:22:30  32m30s
       4      2  T1       5.00  08:22:30  08:27:30  08:47:30      1  08:47:30  08:55:00  09:10:00  32m30s
       5      2  T1       5.00  09:10:00  09:15:00  09:35:00      1  09:35:00  09:42:30  09:57:30  32m30s

    Layer  Volume  Start     Finish    Covered in
        1   10.00  06:25:00  07:20:00  197m30s
        2   15.00  08:00:00  09:42:30  (top layer)

    """
  expect_run(pour, CommandResult { exit_code: 0, stdout })
}

test "no smaller load is sent to cover a layer in time" with scenarios {
  pour = PourFile {
    layers: [10, 15],
    trucks: [truck("T1", 6)],
    min_load: 5,
    max_uncovered_minutes: 197,
  }

  stdout = """
    No workable schedule was found. In the closest one:
      Layer 1 fails by 0m30s: it takes 197m30s to be covered by layer 2 (limit 197m).

    That schedule follows. DO NOT POUR FROM IT.

    Load  Layer  Truck  Volume  Batch     Leave     Arrive    Point  Unload    Empty     Return    Age
       1      1  T1       5.00  06:00:00  06:05:00  06:25:00      1  06:25:00  06:32:30  06:47:30  32m30s
       2      1  T1       5.00  06:47:30  06:52:30  07:12:30      1  07:12:30  07:20:00  07:35:00  32m30s
       3      2  T1       5.00  07:35:00  07:40:00  08:00:00      1  08:00:00  08:07:30  08:22:30  32m30s
       4      2  T1       5.00  08:22:30  08:27:30  08:47:30      1  08:47:30  08:55:00  09:10:00  32m30s
       5      2  T1       5.00  09:10:00  09:15:00  09:35:00      1  09:35:00  09:42:30  09:57:30  32m30s

    Layer  Volume  Start     Finish    Covered in
        1   10.00  06:25:00  07:20:00  197m30s
        2   15.00  08:00:00  09:42:30  (top layer)

    """
  expect_run(pour, CommandResult { exit_code: 1, stdout })
}

test "fresh loads may be exactly the smallest" with scenarios {
  pour = PourFile { layers: [8], trucks: [truck("T1")], min_load: 4, max_load_age_minutes: 35 }
  stdout = """
    Workable: 2 loads, and the pour is finished at 07:15:00.
    The oldest load is 30m old (limit 35m).
    The age limit only allows loads of up to 6.00.

    Load  Layer  Truck  Volume  Batch     Leave     Arrive    Point  Unload    Empty     Return    Age
       1      1  T1       4.00  06:00:00  06:04:00  06:24:00      1  06:24:00  06:30:00  06:45:00  30m
       2      1  T1       4.00  06:45:00  06:49:00  07:09:00      1  07:09:00  07:15:00  07:30:00  30m

    Layer  Volume  Start     Finish    Covered in
        1    8.00  06:24:00  07:15:00  (top layer)

    """
  expect_run(pour, CommandResult { exit_code: 0, stdout })
}

test "a layer with no split into fresh loads fails" with scenarios {
  pour = PourFile { layers: [8], trucks: [truck("T1")], min_load: 4.01, max_load_age_minutes: 35 }
  stdout = """
    No workable schedule was found. In the closest one:
      Load 1 (truck T1, layer 1) fails by 5m: it is 40m old when discharged (limit 35m).
    The age limit only allows loads of up to 6.00.

    That schedule follows. DO NOT POUR FROM IT.

    Load  Layer  Truck  Volume  Batch     Leave     Arrive    Point  Unload    Empty     Return    Age
       1      1  T1       8.00  06:00:00  06:08:00  06:28:00      1  06:28:00  06:40:00  06:55:00  40m

    Layer  Volume  Start     Finish    Covered in
        1    8.00  06:28:00  06:40:00  (top layer)

    """
  expect_run(pour, CommandResult { exit_code: 1, stdout })
}

test "when even the smallest load is stale, the note gives its age" with scenarios {
  pour = PourFile { layers: [8], trucks: [truck("T1")], min_load: 5, max_load_age_minutes: 20.1 }
  stdout = """
    No workable schedule was found. In the closest one:
      Load 1 (truck T1, layer 1) fails by 19m54s: it is 40m old when discharged (limit 20m06s).
    No load can meet the age limit: even the smallest takes 32m30s.

    That schedule follows. DO NOT POUR FROM IT.

    Load  Layer  Truck  Volume  Batch     Leave     Arrive    Point  Unload    Empty     Return    Age
       1      1  T1       8.00  06:00:00  06:08:00  06:28:00      1  06:28:00  06:40:00  06:55:00  40m

    Layer  Volume  Start     Finish    Covered in
        1    8.00  06:28:00  06:40:00  (top layer)

    """
  expect_run(pour, CommandResult { exit_code: 1, stdout })
}

test "a layer that can't be split is refused" with scenarios {
  pour = PourFile { layers: [16, 9, 4], trucks: [truck("T1"), truck("T2", 6)], min_load: 5 }
  stderr = "pour: \"layers[1]\": 9.00 can't be split into loads from min_load (5.00)"
    + " up to the largest truck's capacity (8.00)\n"
  expect_run(pour, CommandResult { exit_code: 2, stderr })
}

test "a truck that can't hold the smallest load is refused" with scenarios {
  pour = PourFile { layers: [16], trucks: [truck("T1"), truck("Mini", 3)], min_load: 4 }
  stderr = "pour: min_load (4.00) is more than truck \"Mini\" holds (3.00)\n"
  expect_run(pour, CommandResult { exit_code: 2, stderr })
}

const after_breakdown = PourFile {
  layers: [16, 16],
  trucks: [truck("T1"), broken_truck("T2")],
  now: "07:05",
  sent: [
    placed("T1", 1, 8, "06:00", "06:25", "06:35"),
    placed("T2", 1, 8, "06:12", "06:45", "07:00"),
  ],
}

test "a pour goes on without the truck that broke down" with scenarios {
  pour = PourFile { ..after_breakdown, max_uncovered_minutes: 150 }
  stdout = """
    Workable: 4 loads, and the pour is finished at 08:40:00.
    The oldest load is 48m old (limit 90m).
    The slowest layer is covered in 135m (limit 150m).

    Load  Layer  Truck  Volume  Batch     Leave     Arrive    Point  Unload    Empty     Return    Age
       1      1  T1       8.00  06:00:00  -         -             1  06:25:00  06:35:00  06:50:00  35m
       2      1  T2       8.00  06:12:00  -         -             1  06:45:00  07:00:00  07:15:00  48m
       3      2  T1       8.00  07:05:00  07:13:00  07:33:00      1  07:33:00  07:45:00  08:00:00  40m
       4      2  T1       8.00  08:00:00  08:08:00  08:28:00      1  08:28:00  08:40:00  08:55:00  40m

    Layer  Volume  Start     Finish    Covered in
        1   16.00  06:25:00  07:00:00  135m
        2   16.00  07:33:00  08:40:00  (top layer)

    """
  expect_run(pour, CommandResult { exit_code: 0, stdout })
}

test "a replan counts a layer's time from its recorded first concrete" with scenarios {
  pour = PourFile { ..after_breakdown, max_uncovered_minutes: 120 }
  stdout = """
    No workable schedule was found. In the closest one:
      Layer 1 fails by 15m: it takes 135m to be covered by layer 2 (limit 120m).

    That schedule follows. DO NOT POUR FROM IT.

    Load  Layer  Truck  Volume  Batch     Leave     Arrive    Point  Unload    Empty     Return    Age
       1      1  T1       8.00  06:00:00  -         -             1  06:25:00  06:35:00  06:50:00  35m
       2      1  T2       8.00  06:12:00  -         -             1  06:45:00  07:00:00  07:15:00  48m
       3      2  T1       8.00  07:05:00  07:13:00  07:33:00      1  07:33:00  07:45:00  08:00:00  40m
       4      2  T1       8.00  08:00:00  08:08:00  08:28:00      1  08:28:00  08:40:00  08:55:00  40m

    Layer  Volume  Start     Finish    Covered in
        1   16.00  06:25:00  07:00:00  135m
        2   16.00  07:33:00  08:40:00  (top layer)

    """
  expect_run(pour, CommandResult { exit_code: 1, stdout })
}

test "new loads follow a load that's due late" with scenarios {
  pour = PourFile {
    layers: [16, 8],
    trucks: [truck("T1"), truck("T2")],
    now: "06:35",
    sent: [
      placed("T1", 1, 8, "06:00", "06:30", "06:44"),
      on_its_way("T2", 1, 8, "06:12", due: "07:30"),
    ],
  }

  stdout = """
    Workable: 3 loads, and the pour is finished at 07:54:00.
    The oldest load is 90m old (limit 90m).
    The slowest layer is covered in 84m (limit 120m).

    Load  Layer  Truck  Volume  Batch     Leave     Arrive    Point  Unload    Empty     Return    Age
       1      1  T1       8.00  06:00:00  -         -             1  06:30:00  06:44:00  06:59:00  44m
       2      1  T2       8.00  06:12:00  -         -             1  07:30:00  07:42:00  07:57:00  90m
       3      2  T1       8.00  07:14:00  07:22:00  07:42:00      1  07:42:00  07:54:00  08:09:00  40m

    Layer  Volume  Start     Finish    Covered in
        1   16.00  06:30:00  07:42:00  84m
        2    8.00  07:42:00  07:54:00  (top layer)

    """
  expect_run(pour, CommandResult { exit_code: 0, stdout })
}

test "a load on its way can go stale before now, past midnight" with scenarios {
  pour = PourFile {
    layers: [8, 8],
    trucks: [truck("T1")],
    start: "23:00",
    now: "00:30+1d",
    sent: [on_its_way("T1", 1, 8, "23:10")],
  }

  stdout = """
    No workable schedule was found. In the closest one:
      Load 1 (truck T1, layer 1) fails by 2m: it is 92m old when discharged (limit 90m).

    That schedule follows. DO NOT POUR FROM IT.

    Load  Layer  Truck  Volume  Batch        Leave        Arrive       Point  Unload       Empty        Return       Age
       1      1  T1       8.00  23:10:00     -            -                1  00:30:00+1d  00:42:00+1d  00:57:00+1d  92m
       2      2  T1       8.00  00:57:00+1d  01:05:00+1d  01:25:00+1d      1  01:25:00+1d  01:37:00+1d  01:52:00+1d  40m

    Layer  Volume  Start        Finish       Covered in
        1    8.00  00:30:00+1d  00:42:00+1d  67m
        2    8.00  01:25:00+1d  01:37:00+1d  (top layer)

    """
  expect_run(pour, CommandResult { exit_code: 1, stdout })
}

test "a pour whose only failure is settled must go on" with scenarios {
  pour = PourFile {
    layers: [8, 8],
    trucks: [truck("T1", available_from: "08:15")],
    now: "07:40",
    sent: [placed("T1", 1, 8, "06:00", "07:25", "07:35")],
  }

  stdout = """
    No workable schedule was found. In the closest one:
      Load 1 (truck T1, layer 1) fails by 5m: it is 95m old when discharged (limit 90m).

    Those failures can't be undone. The rest of this schedule meets both limits.

    Load  Layer  Truck  Volume  Batch     Leave     Arrive    Point  Unload    Empty     Return    Age
       1      1  T1       8.00  06:00:00  -         -             1  07:25:00  07:35:00  07:50:00  95m
       2      2  T1       8.00  08:15:00  08:23:00  08:43:00      1  08:43:00  08:55:00  09:10:00  40m

    Layer  Volume  Start     Finish    Covered in
        1    8.00  07:25:00  07:35:00  90m
        2    8.00  08:43:00  08:55:00  (top layer)

    """
  expect_run(pour, CommandResult { exit_code: 1, stdout })
}

test "a record that's fast, small and complete is judged as it stands" with scenarios {
  pour = PourFile {
    layers: [9, 8],
    trucks: [truck("T1"), truck("T2")],
    unloading_points: 2,
    min_load: 2,
    now: "08:00",
    sent: [
      placed("T1", 1, 8, "06:00", "06:31", "06:42", point: 2),
      placed("T2", 1, 1, "06:07", "06:30", "06:32:30"),
      placed("T2", 2, 8, "06:45", "07:12", "07:25"),
    ],
  }

  stdout = """
    Workable: 3 loads, and the pour is finished at 07:25:00.
    The oldest load is 42m old (limit 90m).
    The slowest layer is covered in 55m (limit 120m).

    Load  Layer  Truck  Volume  Batch     Leave  Arrive  Point  Unload    Empty     Return    Age
       1      1  T1       8.00  06:00:00  -      -           2  06:31:00  06:42:00  06:57:00  42m
       2      1  T2       1.00  06:07:00  -      -           1  06:30:00  06:32:30  06:47:30  25m30s
       3      2  T2       8.00  06:45:00  -      -           1  07:12:00  07:25:00  07:40:00  40m

    Layer  Volume  Start     Finish    Covered in
        1    9.00  06:30:00  06:42:00  55m
        2    8.00  07:12:00  07:25:00  (top layer)

    """
  expect_run(pour, CommandResult { exit_code: 0, stdout })
}

test "a truck can't have two loads on their way" with scenarios {
  pour = PourFile {
    layers: [24],
    trucks: [truck("T1"), truck("T2")],
    now: "06:30",
    sent: [on_its_way("T1", 1, 8, "06:00"), on_its_way("T1", 1, 8, "06:12")],
  }

  stderr = "pour: \"sent[1]\": its truck has another load at the same time\n"
  expect_run(pour, CommandResult { exit_code: 2, stderr })
}

test "what a layer lacks is refused if it's too small to mix" with scenarios {
  pour = PourFile {
    layers: [17],
    trucks: [truck("T1"), truck("T2")],
    min_load: 2,
    now: "06:30",
    sent: [on_its_way("T1", 1, 8, "06:00"), on_its_way("T2", 1, 8, "06:12")],
  }

  stderr = "pour: \"layers[0]\": the 1.00 that it lacks can't be split into loads from"
    + " min_load (2.00) up to the largest truck's capacity (8.00)\n"
  expect_run(pour, CommandResult { exit_code: 2, stderr })
}

test "concrete that's lacking with no truck in service is refused, ahead of min_load"
    with scenarios {
  pour = PourFile { layers: [1], trucks: [broken_truck("T1")], min_load: 2 }
  stderr = "pour: concrete is lacking, but every truck is out_of_service\n"
  expect_run(pour, CommandResult { exit_code: 2, stderr })
}

test "an available_from that forgets its +1d is refused" with scenarios {
  pour = PourFile {
    layers: [16, 16],
    trucks: [truck("T1"), truck("T2"), truck("T3", available_from: "01:00")],
    start: "22:00",
  }

  stderr = "pour: \"trucks[2].available_from\": is before start, for truck \"T3\"\n"
  expect_run(pour, CommandResult { exit_code: 2, stderr }, each("", "--truck T1"))
}

test "a due that forgets its +1d is refused" with scenarios {
  pour = PourFile {
    layers: [16, 16],
    trucks: [truck("T1"), truck("T2")],
    max_uncovered_minutes: 180,
    start: "23:00",
    now: "23:55",
    sent: [
      placed("T1", 1, 8, "23:00", "23:28", "23:40"),
      on_its_way("T2", 1, 8, "23:30", due: "00:20"),
    ],
  }

  stderr = "pour: \"sent[1]\": its due is before its batch\n"
  expect_run(pour, CommandResult { exit_code: 2, stderr }, each("", "--truck T1"))
}

const two_trucks = PourFile { layers: [16, 16], trucks: [truck("T1"), truck("T2")], min_load: 0.01 }

test "a driver's sheet has that truck's loads and nothing else" with scenarios {
  stdout = """
    Truck T2: 2 loads.

    Load  Layer  Volume  Batch     Leave     Arrive    Point  Unload    Empty     Return    Empty by
       2      1    8.00  06:12:00  06:20:00  06:40:00      1  06:40:00  06:52:00  07:07:00  07:42:00
       4      2    8.00  07:07:00  07:15:00  07:35:00      1  07:35:00  07:47:00  08:02:00  08:37:00

    """
  with_tool(() => {
    scenarios.write_file("pour.json", two_trucks.text())
    expect run_command("--truck T2 pour.json") == CommandResult { stdout }
  })
}

test "a truck's name may have a space, or begin with a dash" with scenarios {
  name = each("Big Red", "-north")
  pour = PourFile {
    layers: [16],
    trucks: [truck("T1"), truck(name)],
    unloading_points: 2,
    min_load: 0.01,
    max_load_age_minutes: 60,
  }

  stdout = """
    Truck {name}: 1 load.

    Load  Layer  Volume  Batch     Leave     Arrive    Point  Unload    Empty     Return    Empty by
       2      1    8.00  06:08:00  06:16:00  06:36:00      2  06:36:00  06:48:00  07:03:00  07:08:00

    """
  expect_run(pour, CommandResult { stdout }, "--truck '{name}'")
}

test "a truck with no loads gets one line" with scenarios {
  pour = two_trucks.with_truck(broken_truck("T3"))
  expect_run(pour, CommandResult { stdout: "Truck T3: no loads.\n" }, "--truck T3")
}

test "a replanned sheet leaves out placed loads, and goes past midnight" with scenarios {
  pour = PourFile {
    layers: [16, 8],
    trucks: [truck("T1")],
    max_uncovered_minutes: 240,
    start: "22:30",
    now: "23:50",
    sent: [
      placed("T1", 1, 8, "22:30", "22:58", "23:10"),
      on_its_way("T1", 1, 8, "23:30", due: "00:10+1d"),
    ],
  }

  stdout = """
    Truck T1: 2 loads.

    Load  Layer  Volume  Batch        Leave        Arrive       Point  Unload       Empty        Return       Empty by
       2      1    8.00  23:30:00     -            -                1  00:10:00+1d  00:22:00+1d  00:37:00+1d  01:00:00+1d
       3      2    8.00  00:37:00+1d  00:45:00+1d  01:05:00+1d      1  01:05:00+1d  01:17:00+1d  01:32:00+1d  02:07:00+1d

    """
  expect_run(pour, CommandResult { stdout }, "--truck T1")
}

test "a sheet has no note on load sizes, and equal times aren't refused" with scenarios {
  pour = PourFile {
    layers: [18],
    trucks: [truck("T1", available_from: "06:00")],
    max_load_age_minutes: 35,
    now: "06:05",
    sent: [on_its_way("T1", 1, 6, "06:00", due: "06:00")],
  }

  stdout = """
    Truck T1: 3 loads.

    Load  Layer  Volume  Batch     Leave     Arrive    Point  Unload    Empty     Return    Empty by
       1      1    6.00  06:00:00  -         -             1  06:26:00  06:35:00  06:50:00  06:35:00
       2      1    6.00  06:50:00  06:56:00  07:16:00      1  07:16:00  07:25:00  07:40:00  07:25:00
       3      1    6.00  07:40:00  07:46:00  08:06:00      1  08:06:00  08:15:00  08:30:00  08:15:00

    """
  expect_run(pour, CommandResult { stdout }, "--truck T1")
}

test "a name that isn't exactly a truck's is refused" with scenarios {
  name = each("t2", "T2 ", "T", "")
  stderr = "pour: no truck is named \"{name}\"\n"
  expect_run(two_trucks, CommandResult { exit_code: 2, stderr }, "--truck '{name}'")
}

test "with a sheet, the pour's failures go to standard error, whoever's they are" with scenarios {
  pour = PourFile {
    layers: [8],
    trucks: [truck("T1"), truck("T2")],
    min_load: 4.01,
    max_load_age_minutes: 35,
  }

  stderr = """
    No workable schedule was found. In the closest one:
      Load 1 (truck T1, layer 1) fails by 5m: it is 40m old when discharged (limit 35m).
    The age limit only allows loads of up to 6.00.

    That schedule follows. DO NOT POUR FROM IT.

    """
  stdout = """
    Truck T1: 1 load.

    Load  Layer  Volume  Batch     Leave     Arrive    Point  Unload    Empty     Return    Empty by
       1      1    8.00  06:00:00  06:08:00  06:28:00      1  06:28:00  06:40:00  06:55:00  06:35:00

    """
  failing = CommandResult { exit_code: 1, stdout, stderr }
  expect_run(pour, failing, "--truck T1")
  expect_run(pour, CommandResult { ..failing, stdout: "Truck T2: no loads.\n" }, "--truck T2")
}

test "a delayed load that's listed last unloads first if it would spoil" with scenarios {
  pour = PourFile {
    layers: [24],
    trucks: [truck("T0"), truck("T1"), truck("T2")],
    unloading_per_hour: 20,
    now: "06:50",
    sent: [
      on_its_way("T1", 1, 8, "06:24"),
      on_its_way("T2", 1, 8, "06:48"),
      on_its_way("T0", 1, 8, "06:00", due: "06:55"),
    ],
  }

  stdout = """
    Workable: 3 loads, and the pour is finished at 08:07:00.
    The oldest load is 79m old (limit 90m).

    Load  Layer  Truck  Volume  Batch     Leave  Arrive  Point  Unload    Empty     Return    Age
       1      1  T1       8.00  06:24:00  -      -           1  07:19:00  07:43:00  07:58:00  79m
       2      1  T2       8.00  06:48:00  -      -           1  07:43:00  08:07:00  08:22:00  79m
       3      1  T0       8.00  06:00:00  -      -           1  06:55:00  07:19:00  07:34:00  79m

    Layer  Volume  Start     Finish    Covered in
        1   24.00  06:55:00  08:07:00  (top layer)

    """
  expect_run(pour, CommandResult { stdout })
}

test "a load doesn't spoil behind a delayed one, and keeps its number on its sheet" with scenarios {
  pour = PourFile {
    layers: [16],
    trucks: [truck("T0"), truck("T1")],
    now: "06:30",
    sent: [on_its_way("T0", 1, 8, "06:00", due: "07:18"), on_its_way("T1", 1, 8, "06:08")],
  }

  stdout = """
    Truck T1: 1 load.

    Load  Layer  Volume  Batch     Leave  Arrive  Point  Unload    Empty     Return    Empty by
       2      1    8.00  06:08:00  -      -           1  06:36:00  06:48:00  07:03:00  07:38:00

    """
  expect_run(pour, CommandResult { stdout }, "--truck T1")
}

const spare_truck = truck("Spare", 10, available_from: "14:00")

test "a spare truck doesn't hold up a pour that doesn't need it" with scenarios {
  pour = PourFile {
    layers: [13],
    trucks: trucks_from(["06:00", "06:00", "06:00", "06:00"], capacity: 6),
    min_load: 4,
  }

  stdout = """
    Workable: 3 loads, and the pour is finished at 06:44:30.
    The oldest load is 32m30s old (limit 90m).

    Load  Layer  Truck  Volume  Batch     Leave     Arrive    Point  Unload    Empty     Return    Age
       1      1  T0       5.00  06:00:00  06:05:00  06:25:00      1  06:25:00  06:32:30  06:47:30  32m30s
       2      1  T1       4.00  06:08:30  06:12:30  06:32:30      1  06:32:30  06:38:30  06:53:30  30m
       3      1  T2       4.00  06:14:30  06:18:30  06:38:30      1  06:38:30  06:44:30  06:59:30  30m

    Layer  Volume  Start     Finish    Covered in
        1   13.00  06:25:00  06:44:30  (top layer)

    """
  expect_run(pour.with_truck(spare_truck), CommandResult { stdout })
}

test "a pour waits for its first trucks, but not for a spare one" with scenarios {
  pour = PourFile {
    layers: [13, 12],
    trucks: trucks_from(["06:30", "06:30", "06:30", "06:30"], capacity: 6),
    min_load: 4,
  }

  stdout = """
    Workable: 5 loads, and the pour is finished at 07:52:30.
    The oldest load is 35m old (limit 90m).
    The slowest layer is covered in 57m30s (limit 120m).

    Load  Layer  Truck  Volume  Batch     Leave     Arrive    Point  Unload    Empty     Return    Age
       1      1  T0       5.00  06:30:00  06:35:00  06:55:00      1  06:55:00  07:02:30  07:17:30  32m30s
       2      1  T1       4.00  06:38:30  06:42:30  07:02:30      1  07:02:30  07:08:30  07:23:30  30m
       3      1  T2       4.00  06:44:30  06:48:30  07:08:30      1  07:08:30  07:14:30  07:29:30  30m
       4      2  T3       6.00  06:48:30  06:54:30  07:14:30      1  07:14:30  07:23:30  07:38:30  35m
       5      2  T0       6.00  07:17:30  07:23:30  07:43:30      1  07:43:30  07:52:30  08:07:30  35m

    Layer  Volume  Start     Finish    Covered in
        1   13.00  06:55:00  07:14:30  57m30s
        2   12.00  07:14:30  07:52:30  (top layer)

    """
  expect_run(pour.with_truck(spare_truck), CommandResult { stdout })
}

test "a pour waits for a spare truck if no other can carry its load" with scenarios {
  pour = PourFile { layers: [7], trucks: trucks_from(["06:00"], capacity: 6), min_load: 5 }
  stdout = """
    Workable: 1 load, and the pour is finished at 14:37:30.
    The oldest load is 37m30s old (limit 90m).

    Load  Layer  Truck  Volume  Batch     Leave     Arrive    Point  Unload    Empty     Return    Age
       1      1  Spare    7.00  14:00:00  14:07:00  14:27:00      1  14:27:00  14:37:30  14:52:30  37m30s

    Layer  Volume  Start     Finish    Covered in
        1    7.00  14:27:00  14:37:30  (top layer)

    """
  expect_run(pour.with_truck(spare_truck), CommandResult { stdout })
}

test "tomorrow's truck doesn't make a replan fail" with scenarios {
  pour = PourFile {
    layers: [22, 45, 21],
    trucks: [truck("T0", 6), truck("T1", 8), truck("T2", 6), truck("Spare", 12, "06:00+1d")],
    batching_per_hour: 90,
    unloading_per_hour: 30,
    unloading_points: 3,
    minutes_to_site: 35,
    minutes_to_plant: 21,
    max_uncovered_minutes: 255,
    min_load: 5,
    now: "08:25",
    sent: [
      placed("T1", 1, 8, "06:00", "06:40", "06:56", point: 1),
      placed("T0", 1, 6, "06:05", "06:44", "06:56", point: 2),
      placed("T1", 1, 8, "07:17", "07:57", "08:13", point: 1),
      placed("T2", 2, 6, "07:30", "08:13", "08:25", point: 1),
      placed("T0", 2, 6, "07:34", "08:13", "08:25", point: 2),
    ],
  }

  stdout = """
    Workable: 14 loads, and the pour is finished at 12:09:00.
    The oldest load is 56m20s old (limit 90m).
    The slowest layer is covered in 247m40s (limit 255m).

    Load  Layer  Truck  Volume  Batch     Leave     Arrive    Point  Unload    Empty     Return    Age
       1      1  T1       8.00  06:00:00  -         -             1  06:40:00  06:56:00  07:17:00  56m
       2      1  T0       6.00  06:05:00  -         -             2  06:44:00  06:56:00  07:17:00  51m
       3      1  T1       8.00  07:17:00  -         -             1  07:57:00  08:13:00  08:34:00  56m
       4      2  T2       6.00  07:30:00  -         -             1  08:13:00  08:25:00  08:46:00  55m
       5      2  T0       6.00  07:34:00  -         -             2  08:13:00  08:25:00  08:46:00  51m
       6      2  T1       8.00  08:34:00  08:39:20  09:14:20      3  09:14:20  09:30:20  09:51:20  56m20s
       7      2  T0       6.00  08:46:00  08:50:00  09:25:00      1  09:25:00  09:37:00  09:58:00  51m
       8      2  T2       6.00  08:50:00  08:54:00  09:29:00      2  09:29:00  09:41:00  10:02:00  51m
       9      2  T1       8.00  09:51:20  09:56:40  10:31:40      3  10:31:40  10:47:40  11:08:40  56m20s
      10      2  T0       5.00  09:58:00  10:01:20  10:36:20      1  10:36:20  10:46:20  11:07:20  48m20s
      11      3  T2       6.00  10:08:40  10:12:40  10:47:40      2  10:47:40  10:59:40  11:20:40  51m
      12      3  T0       5.00  11:07:20  11:10:40  11:45:40      1  11:45:40  11:55:40  12:16:40  48m20s
      13      3  T1       5.00  11:10:40  11:14:00  11:49:00      3  11:49:00  11:59:00  12:20:00  48m20s
      14      3  T2       5.00  11:20:40  11:24:00  11:59:00      2  11:59:00  12:09:00  12:30:00  48m20s

    Layer  Volume  Start     Finish    Covered in
        1   22.00  06:40:00  08:13:00  247m40s
        2   45.00  08:13:00  10:47:40  236m
        3   21.00  10:47:40  12:09:00  (top layer)

    """
  expect_run(pour, CommandResult { stdout })
}

test "a pour that only has to start later waits for its late trucks, and not for a spare"
    with scenarios {
  pour = PourFile {
    layers: [24, 32],
    trucks: trucks_from(["06:00", "06:00", "08:00", "08:00", "08:00"]),
    max_uncovered_minutes: 90,
  }

  with_spare = pour.with_truck(truck("Spare", 12, available_from: "06:00+1d"))
  with_tool(() => {
    alone = run_command("", input: pour.text())
    expect alone.stdout.starts_with("Workable: 7 loads, and the pour is finished at 09:28:00.\n")
    expect run_command("", input: with_spare.text()) == alone
    expect run_command("--truck Spare", input: with_spare.text())
      == CommandResult { stdout: "Truck Spare: no loads.\n" }
    expect run_command("--truck Off", input: pour.with_truck(broken_truck("Off")).text())
      == CommandResult { stdout: "Truck Off: no loads.\n" }
  })
}

test "a pour that fails without a late truck waits for it, even for a day" with scenarios {
  pour = PourFile {
    layers: [16, 24, 24],
    trucks: trucks_from(["06:00", "06:00", "06:00+1d"]) + [broken_truck("Off")],
    max_uncovered_minutes: 130,
  }

  expect_run(pour, CommandResult { stdout: "Truck Off: no loads.\n" }, "--truck Off")
}

test "a pour that has a now, but hasn't begun, waits for its late trucks" with scenarios {
  pour = PourFile {
    layers: [24, 24, 24],
    trucks: trucks_from(["06:00", "09:00", "09:00", "09:00", "09:00"]) + [broken_truck("Off")],
    max_uncovered_minutes: 90,
    min_load: 2,
    now: "06:30",
  }

  expect_run(pour, CommandResult { stdout: "Truck Off: no loads.\n" }, "--truck Off")
}

test "a pour under way doesn't wait for a truck while its layer sets" with scenarios {
  pour = PourFile {
    layers: [8, 16],
    trucks: trucks_from(["06:00", "14:00"]),
    max_uncovered_minutes: 100,
    min_load: 8,
    now: "06:45",
    sent: [placed("T0", 1, 8, "06:00", "06:28", "06:40", point: 1)],
  }

  stdout = """
    No workable schedule was found. In the closest one:
      Layer 1 fails by 22m: it takes 122m to be covered by layer 2 (limit 100m).

    That schedule follows. DO NOT POUR FROM IT.

    Load  Layer  Truck  Volume  Batch     Leave     Arrive    Point  Unload    Empty     Return    Age
       1      1  T0       8.00  06:00:00  -         -             1  06:28:00  06:40:00  06:55:00  40m
       2      2  T0       8.00  06:55:00  07:03:00  07:23:00      1  07:23:00  07:35:00  07:50:00  40m
       3      2  T0       8.00  07:50:00  07:58:00  08:18:00      1  08:18:00  08:30:00  08:45:00  40m

    Layer  Volume  Start     Finish    Covered in
        1    8.00  06:28:00  06:40:00  122m
        2   16.00  07:23:00  08:30:00  (top layer)

    """
  expect_run(pour, CommandResult { exit_code: 1, stdout })
}

test "a pour that just works without a late truck doesn't wait for it" with scenarios {
  pour = PourFile {
    layers: [8, 8],
    trucks: trucks_from(["06:00", "08:00"]),
    max_uncovered_minutes: 67,
    min_load: 8,
  }

  stdout = """
    Workable: 2 loads, and the pour is finished at 07:35:00.
    The oldest load is 40m old (limit 90m).
    The slowest layer is covered in 67m (limit 67m).

    Load  Layer  Truck  Volume  Batch     Leave     Arrive    Point  Unload    Empty     Return    Age
       1      1  T0       8.00  06:00:00  06:08:00  06:28:00      1  06:28:00  06:40:00  06:55:00  40m
       2      2  T0       8.00  06:55:00  07:03:00  07:23:00      1  07:23:00  07:35:00  07:50:00  40m

    Layer  Volume  Start     Finish    Covered in
        1    8.00  06:28:00  06:40:00  67m
        2    8.00  07:23:00  07:35:00  (top layer)

    """
  expect_run(pour, CommandResult { stdout })
}

test "a failing pour doesn't wait for a truck that can't help" with scenarios {
  pour = PourFile {
    layers: [8],
    trucks: trucks_from(["06:00", "08:00"]),
    max_load_age_minutes: 35,
    max_uncovered_minutes: 90,
    min_load: 8,
  }

  stdout = """
    No workable schedule was found. In the closest one:
      Load 1 (truck T0, layer 1) fails by 5m: it is 40m old when discharged (limit 35m).
    No load can meet the age limit: even the smallest takes 40m.

    That schedule follows. DO NOT POUR FROM IT.

    Load  Layer  Truck  Volume  Batch     Leave     Arrive    Point  Unload    Empty     Return    Age
       1      1  T0       8.00  06:00:00  06:08:00  06:28:00      1  06:28:00  06:40:00  06:55:00  40m

    Layer  Volume  Start     Finish    Covered in
        1    8.00  06:28:00  06:40:00  (top layer)

    """
  expect_run(pour, CommandResult { exit_code: 1, stdout })
}

// The last 4 of layer 1 are lost, and T3 has 8 for layer 2. README.md says how to record that.
test "a load on its way can make up for one that was lost in the layer below" with scenarios {
  done = [
    placed("T0", 1, 8, "06:00", "06:28", "06:40"),
    placed("T1", 1, 8, "06:12", "06:40", "06:52"),
  ]

  as_planned = PourFile {
    layers: [20, 16],
    trucks: [truck("T0"), truck("T1"), truck("T3")],
    now: "06:41",
    sent: done + [on_its_way("T3", 2, 8, "06:30")],
  }

  moved = PourFile {
    ..as_planned,
    layers: [24, 12],
    sent: done + [on_its_way("T3", 1, 8, "06:30")],
  }

  with_tool(() => {
    expect run_command("", input: as_planned.text())
      == CommandResult { exit_code: 2, stderr: "pour: \"sent[2]\": a lower layer is still short\n" }
    expect run_command("", input: moved.text()).stdout.starts_with("Workable: 5 loads")
  })
}
