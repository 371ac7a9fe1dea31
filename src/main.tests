// These tests run the real main on a simulated machine.
import server/scenarios { CommandResult, run_command, start_command }

const footing: Str = embed "../examples/footing.json"
const footing_output: Str = embed "../test/expected/footing.txt"
const short_of_trucks: Str = embed "../examples/short-of-trucks.json"
const short_of_trucks_output: Str = embed "../test/expected/short-of-trucks.txt"

fn with_tool(scene: fn()) {
  scenarios.run(main, autostart: false, files: [("footing.json", footing)], scene)
}

test "prints a workable timetable, from a file or standard input" with scenarios {
  with_tool(() => {
    expected = CommandResult { stdout: footing_output }
    expect run_command("footing.json") == expected
    expect run_command(each("", "-"), input: footing) == expected
  })
}

test "a pour that can't be covered in time exits with 1" with scenarios {
  with_tool(() => {
    expect run_command("", input: short_of_trucks)
      == CommandResult { exit_code: 1, stdout: short_of_trucks_output }
  })
}

test "input that can't be used exits with 2" with scenarios {
  with_tool(() => {
    expect run_command("x")
      == CommandResult { exit_code: 2, stderr: "pour: \"x\": no such file or folder\n" }
    expect run_command("", input: footing.replace("T4", "T1"))
      == CommandResult { exit_code: 2, stderr: "pour: two trucks are named \"T1\"\n" }
  })
}

test "a reader that goes away ends the tool with 141" with scenarios {
  with_tool(() => {
    process = start_command("footing.json")
    process.close_output()
    expect process.wait_for_exit(1m) == 141
  })
}
