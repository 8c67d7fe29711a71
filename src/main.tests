// These tests run the real main on a simulated machine.
import server/scenarios { CommandResult, run_command, start_command }

const sample = "type A 8 next\nnew a A\n"

fn with_tool(scene: fn()) {
  scenarios.run(main, autostart: false, files: [("sample", sample)], scene)
}

test "reads a file or standard input" with scenarios {
  with_tool(() => {
    expected = CommandResult {
      stdout: "Allocated 8 bytes in 1 object. Left at the end: 8 bytes.\nNo rings leak.\n",
    }

    expect run_command("sample") == expected
    expect run_command("", input: sample) == expected
    expect run_command("-", input: sample) == expected
  })
}

test "exits with 1 for an invalid trace, and 2 for one that can't be read" with scenarios {
  with_tool(() => {
    expect run_command("", input: "\nmake A\n")
      == CommandResult { exit_code: 1, stderr: "cycle-adviser: line 2: 'make' isn't a command\n" }
    expect run_command("x")
      == CommandResult { exit_code: 2, stderr: "cycle-adviser: \"x\": no such file or folder\n" }
  })
}

test "a reader that goes away ends the tool with 141" with scenarios {
  with_tool(() => {
    process = start_command("sample")
    process.close_output()
    expect process.wait_for_exit(1m) == 141
  })
}

test "lists each ring, with no control characters" with scenarios {
  with_tool(() => {
    input = "type A 8 next:fixed\nnew \u{1b}a A\nstore \u{1b}a next \u{1b}a\ndrop \u{1b}a\n"
    expect run_command("", input: input).stdout.ends_with("\n    \u{fffd}a -A.next-> \u{fffd}a\n")
  })
}
