// These tests run the real main on a simulated machine.
import server/scenarios { CommandResult, run_command }

fn with_tool(scene: fn()) { scenarios.run(main, autostart: false, scene) }

fn refusal(message: Str) -> CommandResult {
  CommandResult { exit_code: 2, stderr: "unwind: {message}\n" }
}

test "a script is read from standard input" with scenarios {
  with_tool(() => {
    expect run_command("-", input: "service s\nworkflow w on s")
      == CommandResult { stdout: "1 workflow\n" }
  })
}

test "a missing or wrong script is refused" with scenarios {
  with_tool(() => {
    expect run_command("absent") == refusal("\"absent\": no such file or folder")
    expect run_command("-", input: "\nwait") == refusal("line 2: expected 'wait MS'")
  })
}
