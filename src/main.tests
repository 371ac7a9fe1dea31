// These tests run the real main on a simulated machine.
import server/scenarios { CommandResult, run_command, start_command }

const footing: Str = embed "../examples/footing.json"

fn with_tool(scene: fn()) {
  scenarios.run(main, autostart: false, files: [("footing.json", footing)], scene)
}

test "reads a file or standard input" with scenarios {
  with_tool(() => {
    expected = CommandResult { stdout: "3 layers, 4 trucks\n" }
    expect run_command("footing.json") == expected
    expect run_command(each("", "-"), input: footing) == expected
  })
}

test "input that can't be used exits with 2" with scenarios {
  with_tool(() => {
    expect run_command("x")
      == CommandResult { exit_code: 2, stderr: "pour: \"x\": no such file or folder\n" }
    expect run_command("", input: footing.replace("T4", "T1"))
      == CommandResult { exit_code: 2, stderr: "pour: two trucks are named \"T1\"\n" }
  })
}

test "a reader that goes away ends the tool with 141" with scenarios {
  with_tool(() => {
    process = start_command("footing.json")
    process.close_output()
    expect process.wait_for_exit(1m) == 141
  })
}
