// These tests run the real main on a simulated machine.
import server/scenarios { CommandResult, run_command }

const sample = "type A 8 next\nnew a A\n"

fn with_tool(scene: fn()) {
  scenarios.run(main, autostart: false, files: [("sample", sample)], scene)
}

test "reads a file or standard input" with scenarios {
  with_tool(() => {
    expected = CommandResult { stdout: "8 bytes allocated, 8 left\n" }
    expect run_command("sample") == expected
    expect run_command("", input: sample) == expected
    expect run_command("-", input: sample) == expected
  })
}

test "exits with 1 for an invalid trace, and 2 for one that can't be read" with scenarios {
  with_tool(() => {
    expect run_command("", input: "\nmake A\n")
      == CommandResult { exit_code: 1, stderr: "cycle-adviser: line 2: 'make' isn't a command\n" }
    expect run_command("x")
      == CommandResult { exit_code: 2, stderr: "cycle-adviser: \"x\": no such file or folder\n" }
  })
}
