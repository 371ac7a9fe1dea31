// What the command prints with --truck.
import server/scenarios { CommandResult, run_command }
import ../main { expect_run, with_tool }
import ../pour_file { PourFile, broken_truck, on_its_way, placed, truck }

const two_trucks = PourFile { layers: [16, 16], trucks: [truck("T1"), truck("T2")], min_load: 0.01 }

test "a driver's sheet has that truck's loads and nothing else" with scenarios {
  stdout = """
    Truck T2: 2 loads.

    Load  Layer  Volume  Batch     Leave     Arrive    Point  Unload    Empty     Return    Empty by
       2      1    8.00  06:12:00  06:20:00  06:40:00      1  06:40:00  06:52:00  07:07:00  07:42:00
       4      2    8.00  07:07:00  07:15:00  07:35:00      1  07:35:00  07:47:00  08:02:00  08:37:00

    """
  with_tool(() => {
    scenarios.write_file("pour.json", two_trucks.text())
    expect run_command("--truck T2 pour.json") == CommandResult { stdout }
  })
}

test "a truck with no loads gets one line" with scenarios {
  pour = two_trucks.with_truck(broken_truck("T3"))
  expect_run(pour, CommandResult { stdout: "Truck T3: no loads.\n" }, "--truck T3")
}

test "a truck's name may have a space, or begin with a dash" with scenarios {
  name = each("Big Red", "-north")
  pour = PourFile {
    layers: [16],
    trucks: [truck("T1"), truck(name)],
    unloading_points: 2,
    min_load: 0.01,
    max_load_age_minutes: 60,
  }

  stdout = """
    Truck {name}: 1 load.

    Load  Layer  Volume  Batch     Leave     Arrive    Point  Unload    Empty     Return    Empty by
       2      1    8.00  06:08:00  06:16:00  06:36:00      2  06:36:00  06:48:00  07:03:00  07:08:00

    """
  expect_run(pour, CommandResult { stdout }, "--truck '{name}'")
}

test "a name that isn't exactly a truck's is refused" with scenarios {
  name = each("t2", "T2 ", "T", "")
  stderr = "pour: no truck is named \"{name}\"\n"
  expect_run(two_trucks, CommandResult { exit_code: 2, stderr }, "--truck '{name}'")
}

test "a replanned sheet leaves out placed loads, and goes past midnight" with scenarios {
  pour = PourFile {
    layers: [16, 8],
    trucks: [truck("T1")],
    max_uncovered_minutes: 240,
    start: "22:30",
    now: "23:50",
    sent: [
      placed("T1", 1, 8, "22:30", "22:58", "23:10"),
      on_its_way("T1", 1, 8, "23:30", due: "00:10+1d"),
    ],
  }

  stdout = """
    Truck T1: 2 loads.

    Load  Layer  Volume  Batch        Leave        Arrive       Point  Unload       Empty        Return       Empty by
       2      1    8.00  23:30:00     -            -                1  00:10:00+1d  00:22:00+1d  00:37:00+1d  01:00:00+1d
       3      2    8.00  00:37:00+1d  00:45:00+1d  01:05:00+1d      1  01:05:00+1d  01:17:00+1d  01:32:00+1d  02:07:00+1d

    """
  expect_run(pour, CommandResult { stdout }, "--truck T1")
}

test "a sheet has no note on load sizes, and equal times aren't refused" with scenarios {
  pour = PourFile {
    layers: [18],
    trucks: [truck("T1", available_from: "06:00")],
    max_load_age_minutes: 35,
    now: "06:05",
    sent: [on_its_way("T1", 1, 6, "06:00", due: "06:00")],
  }

  stdout = """
    Truck T1: 3 loads.

    Load  Layer  Volume  Batch     Leave     Arrive    Point  Unload    Empty     Return    Empty by
       1      1    6.00  06:00:00  -         -             1  06:26:00  06:35:00  06:50:00  06:35:00
       2      1    6.00  06:50:00  06:56:00  07:16:00      1  07:16:00  07:25:00  07:40:00  07:25:00
       3      1    6.00  07:40:00  07:46:00  08:06:00      1  08:06:00  08:15:00  08:30:00  08:15:00

    """
  expect_run(pour, CommandResult { stdout }, "--truck T1")
}

test "a load doesn't spoil behind a delayed one, and keeps its number on its sheet" with scenarios {
  pour = PourFile {
    layers: [16],
    trucks: [truck("T0"), truck("T1")],
    now: "06:30",
    sent: [on_its_way("T0", 1, 8, "06:00", due: "07:18"), on_its_way("T1", 1, 8, "06:08")],
  }

  stdout = """
    Truck T1: 1 load.

    Load  Layer  Volume  Batch     Leave  Arrive  Point  Unload    Empty     Return    Empty by
       2      1    8.00  06:08:00  -      -           1  06:36:00  06:48:00  07:03:00  07:38:00

    """
  expect_run(pour, CommandResult { stdout }, "--truck T1")
}

test "with a sheet, the pour's failures go to standard error, whoever's they are" with scenarios {
  pour = PourFile {
    layers: [8],
    trucks: [truck("T1"), truck("T2")],
    min_load: 4.01,
    max_load_age_minutes: 35,
  }

  stderr = """
    No workable schedule was found. In the closest one:
      Load 1 (truck T1, layer 1) fails by 5m: it is 40m old when discharged (limit 35m).
    The age limit only allows loads of up to 6.00.

    That schedule follows. DO NOT POUR FROM IT.

    """
  stdout = """
    Truck T1: 1 load.

    Load  Layer  Volume  Batch     Leave     Arrive    Point  Unload    Empty     Return    Empty by
       1      1    8.00  06:00:00  06:08:00  06:28:00      1  06:28:00  06:40:00  06:55:00  06:35:00

    """
  failing = CommandResult { exit_code: 1, stdout, stderr }
  expect_run(pour, failing, "--truck T1")
  expect_run(pour, CommandResult { ..failing, stdout: "Truck T2: no loads.\n" }, "--truck T2")
}

test "a sheet is still printed if a layer fails" with scenarios {
  pour = PourFile { layers: [8, 8], trucks: [truck("T0")], max_uncovered_minutes: 60, min_load: 8 }
  stderr = """
    No workable schedule was found. In the closest one:
      Layer 1 fails by 7m: it takes 67m to be covered by layer 2 (limit 60m).

    That schedule follows. DO NOT POUR FROM IT.

    """
  stdout = """
    Truck T0: 2 loads.

    Load  Layer  Volume  Batch     Leave     Arrive    Point  Unload    Empty     Return    Empty by
       1      1    8.00  06:00:00  06:08:00  06:28:00      1  06:28:00  06:40:00  06:55:00  07:30:00
       2      2    8.00  06:55:00  07:03:00  07:23:00      1  07:23:00  07:35:00  07:50:00  08:25:00

    """
  expect_run(pour, CommandResult { exit_code: 1, stdout, stderr }, "--truck T0")
}
