// These tests run the real main on a simulated machine.
import sim
import server/scenarios { CommandResult, main_host, run_command, start_command, write_file }
import ./apps
import ./model
import ./parser { parse }
import ./plain/adviser as plain
import ./proofreader { expect_true_report }
import ./problem { InvalidTrace }
import ./report { report_text }

pub const sample = "type A 8 next\nnew a A\n"

pub fn with_tool(scene: fn()) {
  scenarios.run(main, autostart: false, files: [("sample", sample)], scene)
}

test "reads a file or standard input" with scenarios {
  with_tool(() => {
    expected = CommandResult {
      stdout: "Allocated 8 bytes in 1 object. Left at the end: 8 bytes.\nNo rings leak.\n",
    }

    expect run_command("sample") == expected
    expect run_command("", input: sample) == expected
    expect run_command("-", input: sample) == expected
  })
}

test "exits with 1 for an invalid trace, and 2 for one that can't be read" with scenarios {
  with_tool(() => {
    expect run_command("", input: "\nmake A\n")
      == CommandResult { exit_code: 1, stderr: "cycle-adviser: line 2: 'make' isn't a command\n" }
    expect run_command("x")
      == CommandResult { exit_code: 2, stderr: "cycle-adviser: \"x\": no such file or folder\n" }
  })
}

test "a reader that goes away ends the tool with 141" with scenarios {
  with_tool(() => {
    process = start_command("sample")
    process.close_output()
    expect process.wait_for_exit(1m) == 141
  })
}

test "a trace that's replaced during a run gets one version's report" with scenarios {
  // Both take more than one chunk, and only the last line of the new one makes A.x unsafe.
  ring = "new a A\nstore a x a\ndrop a\n" + "#{" ".repeat(999)}\n".repeat(600)
  versions: List<Text> = ["type A 8 x\n{ring}", "type A 9 x\n{ring}use a\n"]
  with_tool(() => {
    write_file("trace", versions[0])
    write_file("next", versions[1])
    operation = each(1..=12)
    (result, replaced) = sim.pause_at_file_operation(
      operation,
      1m,
      () => run_command("trace"),
      _ => main_host().edit_disk(disk => {
        with Fs = edit disk { Fs.rename(:path("next"), :path("trace")) }
      }),
    )

    if operation == 12 { expect replaced is none }  // So no operation was left out.
    expect versions.any(text => result == CommandResult { stdout: plain.answer(text) })
  })
}

const editor: [u8] = embed "../examples/editor.trace"
const editor_report: [u8] = embed "../examples/editor.report"

test "the example in README.md" with scenarios {
  with_tool(() => {
    write_file("editor.trace", editor)
    expect run_command("editor.trace") == CommandResult { stdout: editor_report.utf8_lossy() }
  })
}

// Changes one byte of a valid trace, or cuts the trace short there.
test "a damaged trace gets advice or an error, and never a panic" (position: u16, new_byte: u8?) {
  var input = copy editor
  index = Int(position) % input.size
  if new_byte is some(byte) { input[index] = byte } else { input.truncate(index) }

  _ = advise(parse(input)) catch InvalidTrace(invalid) {
    expect 1 <= invalid.line <= input.count(byte => byte == '\n') + 1
    return
  }
}

// Returns the report on a trace, or its error.
fn answer(input: [u8], chunk_lines: Int, field_limit: Int) -> Text {
  report_text(parse(input, chunk_lines), field_limit) catch invalid {
    "line {invalid.line}: {invalid.problem.message()}"
  }
}

test "answers as the plain adviser does, however the trace is cut up" (seed: u64, cut: u8) {
  app = apps.random_app(seed)
  for input in [
    copy app.bytes,
    apps.damaged(app, seed),
    model.random_program(seed).text().into_bytes(),
    model.random_caches(seed).text().into_bytes(),
  ] {
    expect answer(input, Int(cut) + 1, cut % 8) == plain.answer(input)
  }
}

test "answers as the plain adviser does on fixed apps, which reach every kind of advice" {
  var answers = List<Text>()
  for seed in 0..1200 {
    app = apps.random_app(u64(seed))
    answers.push(answer(app, 1 + seed, seed % 8))
    expect answers[seed] == plain.answer(app) and answers[seed].starts_with("Allocated")

    damaged = apps.damaged(app, u64(seed))
    expect answer(damaged, 1 + seed % 200, 32) == plain.answer(damaged)
  }

  for phrase in ["  5. ", "Caution", "can't be weak", "could be weak", "fixed.", "changes strand"] {
    expect answers.count(text => text.contains(phrase)) >= 5
  }
}

test "every line of the report is true in the model" (seed: u64, cut: u8) {
  for program in [
    model.random_program(seed),
    model.program_reusing_names(seed),
    model.random_knots(seed),
    model.random_caches(seed),
  ] {
    expect_true_report(answer(program.text(), Int(cut) + 1, cut % 8), program)
  }
}

test "that holds on fixed knots, whose changes often need several fields" {
  var joined = 0
  for seed in 0..300 {
    program = model.random_knots(u64(seed))
    report = answer(program.text(), 1 + seed % 100, seed % 8)
    expect_true_report(report, program)
    expect report == plain.answer(program.text())
    joined += report.lines().count(line => line.contains(" + ") and line.contains(": recovers"))
  }

  expect joined >= 200
}

test "that holds on fixed programs that reuse names, and reach every kind of line" {
  var answers = List<Text>()
  for seed in 0..1500 {
    program = model.program_reusing_names(u64(seed))
    answers.push(answer(program.text(), 1 + seed % 100, seed % 8))
    expect_true_report(answers[seed], program)
  }

  for phrase in [
    "No rings leak",
    "Found no safe change",
    "  2. ",
    "Caution: this",
    "Caution: the",
    "2 rings of",
    "No rings are left",
    "can't be weak",
    "recovers no more",
    "only recovers",
    "fixed.",
    "changes strand",
  ] {
    expect answers.any(text => text.contains(phrase))
  }
}

test "that holds on fixed programs with caches, where most changes strand something" {
  var answers = List<Text>()
  for seed in 0..1000 {
    program = model.random_caches(u64(seed))
    answers.push(answer(program.text(), 1 + seed % 100, seed % 8))
    expect_true_report(answers[seed], program)
    expect answers[seed] == plain.answer(program.text())
  }

  for phrase in ["Caution: this strands", "of the leak and strands"] {
    expect answers.count(text => text.contains(phrase)) >= 100
  }
}

pub const ring_report = """
  Allocated 8 bytes in 1 object. Left at the end: 8 bytes.

  Leaked 8 bytes in 1 object, in or held by these rings:
    1 ring of A.me: 8 bytes in 1 object

  Make these fields weak:
    1. A.me: recovers 8 bytes
  Recovered in all: 8 bytes. Left at the end: 0 bytes.

  No rings are left.

  """

test "two files that each begin with a byte-order mark can be joined" with scenarios {
  joined = "\u{feff}type A 8 me\r\n\u{feff}new a A\r\nstore a me a\r\ndrop a\r\n"
  with_tool(() => {
    expect run_command("", input: joined) == CommandResult { stdout: ring_report }
  })
}

test "a carriage return can't hide the lines after a comment" with scenarios {
  (input, line) = each(
    ("# one run\rtype A 8 me\rnew a A\rstore a me a\rdrop a\r", 1),
    ("type A 8 me\r\nnew a A\r\nstore a me a\r\ndrop a  # done\ruse a\r\n", 4),
  )
  problem = "the line has a carriage return with no line feed after it"
  with_tool(() => {
    expect run_command("", input: input)
      == CommandResult { exit_code: 1, stderr: "cycle-adviser: line {line}: {problem}\n" }
  })
}

pub fn failure(exit_code: u8, message: Str) -> CommandResult {
  CommandResult { exit_code, stderr: "cycle-adviser: {message}\n" }
}

test "two types' fields can't have one name in the report" with scenarios {
  input = """
    type Tree.Node 8 up
    type Tree 8 Node.up
    new x Tree.Node
    store x up x
    drop x
    new y Tree
    store y Node.up y
    drop y
    use y

    """
  with_tool(() => {
    expect run_command("", input: input)
      == failure(1, "line 2: two fields would be called Tree.Node.up")
  })
}

test "dots are otherwise allowed in a type's name and a field's" with scenarios {
  input = """
    type Tree.Node 8 up
    type Tree 16 Node.down
    new x Tree.Node
    store x up x
    drop x
    new y Tree
    store y Node.down y
    drop y

    """
  stdout = """
    Allocated 24 bytes in 2 objects. Left at the end: 24 bytes.

    Leaked 24 bytes in 2 objects, in or held by these rings:
      1 ring of Tree.Node.down: 16 bytes in 1 object
      1 ring of Tree.Node.up: 8 bytes in 1 object

    Make these fields weak:
      1. Tree.Node.down: recovers 16 bytes
      2. Tree.Node.up: recovers 8 bytes
    Recovered in all: 24 bytes. Left at the end: 0 bytes.

    No rings are left.

    """
  with_tool(() => {
    expect run_command("", input: input) == CommandResult { stdout }
  })
}

test "a change that raises the leak gets a caution, before any other" with scenarios {
  input = """
    type Owner 8 item
    type Cache 1000 self
    new root Owner
    new c Cache
    store c self c
    store root item c
    drop c
    new x Owner
    store x item x
    drop x
    new y Cache 1
    store y self y
    drop y

    """
  stdout = """
    Allocated 1,017 bytes in 4 objects. Left at the end: 1,017 bytes.

    Leaked 9 bytes in 2 objects, in or held by these rings:
      1 ring of Owner.item: 8 bytes in 1 object
      1 ring of Cache.self: 1 byte in 1 object

    Make these fields weak:
      1. Owner.item: recovers 8 bytes
      2. Cache.self: recovers 1,001 bytes
    Recovered in all: 1,009 bytes. Left at the end: 8 bytes.
    Caution: change 1 raises the leak from 9 bytes to 1,001 bytes.
    Caution: this frees 1 object that the program could still reach, but never uses again.
    Caution: the total includes 1,000 bytes still in reach at the end, and not leaked.

    No rings are left.

    """
  with_tool(() => {
    expect run_command("", input: input) == CommandResult { stdout }
  })
}
