// These tests run the real main on a simulated machine.
import server/scenarios { CommandResult, run_command }

fn with_tool(scene: fn()) {
  scenarios.run(main, autostart: false, files: [("scan", "1 2 3\n4 5 6\n")], scene)
}

test "a scan is read from a file or from standard input" with scenarios {
  with_tool(() => {
    expect run_command("scan") == CommandResult { stdout: "2 points\n" }
    expect run_command("-", input: "1 2 3") == CommandResult { stdout: "1 points\n" }
  })
}

test "a scan that can't be read" with scenarios {
  with_tool(() => {
    expect run_command("x")
      == CommandResult { exit_code: 2, stderr: "roundness: \"x\": no such file or folder\n" }
    expect run_command("-", input: "1 2 3\n4 5\n") == CommandResult {
      exit_code: 2,
      stderr: "roundness: line 2: expected three numbers, for x, y and z\n",
    }
  })
}
