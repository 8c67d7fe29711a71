// These tests run the real main on a simulated machine, to try its input, output and exit codes.
// The tests of its advice are in src/tests, under one_trace, several_runs and min_bytes.
import sim
import server/scenarios { CommandResult, main_host, run_command, start_command, write_file }
import ./plain/adviser as plain

pub const sample = "type A 8 next\nnew a A\n"

pub fn with_tool(scene: fn()) {
  scenarios.run(main, autostart: false, files: [("sample", sample)], scene)
}

pub fn failure(exit_code: u8, message: Str) -> CommandResult {
  CommandResult { exit_code, stderr: "cycle-adviser: {message}\n" }
}

test "reads a file or standard input" with scenarios {
  with_tool(() => {
    expected = CommandResult {
      stdout: "Allocated 8 bytes in 1 object. Left at the end: 8 bytes.\nNo rings leak.\n",
    }

    expect run_command("sample") == expected
    expect run_command("", input: sample) == expected
    expect run_command("-", input: sample) == expected
  })
}

test "exits with 1 for an invalid trace, and 2 for one that can't be read" with scenarios {
  with_tool(() => {
    expect run_command("", input: "\nmake A\n")
      == CommandResult { exit_code: 1, stderr: "cycle-adviser: line 2: 'make' isn't a command\n" }
    expect run_command("x")
      == CommandResult { exit_code: 2, stderr: "cycle-adviser: \"x\": no such file or folder\n" }
  })
}

test "a reader that goes away ends the tool with 141" with scenarios {
  with_tool(() => {
    process = start_command("sample")
    process.close_output()
    expect process.wait_for_exit(1m) == 141
  })
}

test "a trace that's replaced during a run gets one version's report" with scenarios {
  // Both take more than one chunk, and only the last line of the new one makes A.x unsafe.
  ring = "new a A\nstore a x a\ndrop a\n" + "#{" ".repeat(999)}\n".repeat(600)
  versions: List<Text> = ["type A 8 x\n{ring}", "type A 9 x\n{ring}use a\n"]
  with_tool(() => {
    write_file("trace", versions[0])
    write_file("next", versions[1])
    operation = each(1..=12)
    (result, replaced) = sim.pause_at_file_operation(
      operation,
      1m,
      () => run_command("trace"),
      _ => main_host().edit_disk(disk => {
        with Fs = edit disk { Fs.rename(:path("next"), :path("trace")) }
      }),
    )

    if operation == 12 { expect replaced is none }  // So no operation was left out.
    expect versions.any(text => result == CommandResult { stdout: plain.answer(text) })
  })
}

pub const editor: [u8] = embed "../examples/editor.trace"
const editor_report: [u8] = embed "../examples/editor.report"

test "the example in README.md" with scenarios {
  with_tool(() => {
    write_file("editor.trace", editor)
    expect run_command("editor.trace") == CommandResult { stdout: editor_report.utf8_lossy() }
  })
}

pub const ring_report = """
  Allocated 8 bytes in 1 object. Left at the end: 8 bytes.

  Leaked 8 bytes in 1 object, in or held by these rings:
    1 ring of A.me: 8 bytes in 1 object

  Make these fields weak:
    1. A.me: recovers 8 bytes
  Recovered in all: 8 bytes. Left at the end: 0 bytes.

  No rings are left.

  """

test "two files that each begin with a byte-order mark can be joined" with scenarios {
  joined = "\u{feff}type A 8 me\r\n\u{feff}new a A\r\nstore a me a\r\ndrop a\r\n"
  with_tool(() => {
    expect run_command("", input: joined) == CommandResult { stdout: ring_report }
  })
}

test "a carriage return can't hide the lines after a comment" with scenarios {
  (input, line) = each(
    ("# one run\rtype A 8 me\rnew a A\rstore a me a\rdrop a\r", 1),
    ("type A 8 me\r\nnew a A\r\nstore a me a\r\ndrop a  # done\ruse a\r\n", 4),
  )
  problem = "the line has a carriage return with no line feed after it"
  with_tool(() => {
    expect run_command("", input: input)
      == CommandResult { exit_code: 1, stderr: "cycle-adviser: line {line}: {problem}\n" }
  })
}
