// These tests run the real main on a simulated machine. So do those in cases/, a subject to a file.
import server/scenarios { CommandResult, run_command, start_command }
import ./pour_file { PourFile, truck }

const footing: Str = embed "../examples/footing.json"
const footing_output: Str = embed "../test/expected/footing.txt"
const short_of_trucks: Str = embed "../examples/short-of-trucks.json"
const short_of_trucks_output: Str = embed "../test/expected/short-of-trucks.txt"

pub fn with_tool(scene: fn()) {
  scenarios.run(main, autostart: false, files: [("footing.json", footing)], scene)
}

pub fn expect_run(pour: PourFile, expected: CommandResult, arguments: Str = "") {
  with_tool(() => {
    expect run_command(arguments, input: pour.text()) == expected
  })
}

test "prints a workable timetable, from a file or standard input" with scenarios {
  with_tool(() => {
    expected = CommandResult { stdout: footing_output }
    expect run_command("footing.json") == expected
    expect run_command(each("", "-"), input: footing) == expected
  })
}

test "a pour with no start begins at midnight, and two points unload at once" with scenarios {
  pour = PourFile {
    layers: [16],
    trucks: [truck("T0"), truck("T1")],
    unloading_per_hour: 20,
    unloading_points: 2,
    min_load: 8,
    start: none,
  }

  stdout = """
    Workable: 2 loads, and the pour is finished at 01:00:00.
    The oldest load is 52m old (limit 90m).

    Load  Layer  Truck  Volume  Batch     Leave     Arrive    Point  Unload    Empty     Return    Age
       1      1  T0       8.00  00:00:00  00:08:00  00:28:00      1  00:28:00  00:52:00  01:07:00  52m
       2      1  T1       8.00  00:08:00  00:16:00  00:36:00      2  00:36:00  01:00:00  01:15:00  52m

    Layer  Volume  Start     Finish    Covered in
        1   16.00  00:28:00  01:00:00  (top layer)

    """
  expect_run(pour, CommandResult { stdout })
}

test "a pour that can't be covered in time exits with 1" with scenarios {
  with_tool(() => {
    expect run_command("", input: short_of_trucks)
      == CommandResult { exit_code: 1, stdout: short_of_trucks_output }
  })
}

test "input that can't be used exits with 2" with scenarios {
  with_tool(() => {
    expect run_command("x")
      == CommandResult { exit_code: 2, stderr: "pour: \"x\": no such file or folder\n" }
    twins = PourFile { layers: [24], trucks: [truck("T1"), truck("T2"), truck("T1", 6)] }
    expect run_command("", input: twins.text())
      == CommandResult { exit_code: 2, stderr: "pour: two trucks are named \"T1\"\n" }
  })
}

test "a reader that goes away ends the tool with 141" with scenarios {
  with_tool(() => {
    process = start_command("footing.json")
    process.close_output()
    expect process.wait_for_exit(1m) == 141
  })
}
