// These tests run the real main on a simulated machine.
import sim
import server/scenarios { CommandResult, main_host, run_command, start_command, write_file }
import ./apps
import ./model
import ./parser { parse }
import ./plain/adviser as plain
import ./proofreader { expect_true_report }
import ./problem { InvalidTrace }
import ./report { report_text }

const sample = "type A 8 next\nnew a A\n"

pub fn with_tool(scene: fn()) {
  scenarios.run(main, autostart: false, files: [("sample", sample)], scene)
}

test "reads a file or standard input" with scenarios {
  with_tool(() => {
    expected = CommandResult {
      stdout: "Allocated 8 bytes in 1 object. Left at the end: 8 bytes.\nNo rings leak.\n",
    }

    expect run_command("sample") == expected
    expect run_command("", input: sample) == expected
    expect run_command("-", input: sample) == expected
  })
}

test "exits with 1 for an invalid trace, and 2 for one that can't be read" with scenarios {
  with_tool(() => {
    expect run_command("", input: "\nmake A\n")
      == CommandResult { exit_code: 1, stderr: "cycle-adviser: line 2: 'make' isn't a command\n" }
    expect run_command("x")
      == CommandResult { exit_code: 2, stderr: "cycle-adviser: \"x\": no such file or folder\n" }
  })
}

test "a reader that goes away ends the tool with 141" with scenarios {
  with_tool(() => {
    process = start_command("sample")
    process.close_output()
    expect process.wait_for_exit(1m) == 141
  })
}

test "a trace that's replaced during a run gets one version's report" with scenarios {
  // Both take more than one chunk, and only the last line of the new one makes A.x unsafe.
  ring = "new a A\nstore a x a\ndrop a\n" + "#{" ".repeat(999)}\n".repeat(600)
  versions: List<Text> = ["type A 8 x\n{ring}", "type A 9 x\n{ring}use a\n"]
  with_tool(() => {
    write_file("trace", versions[0])
    write_file("next", versions[1])
    operation = each(1..=12)
    (result, replaced) = sim.pause_at_file_operation(
      operation,
      1m,
      () => run_command("trace"),
      _ => main_host().edit_disk(disk => {
        with Fs = edit disk { Fs.rename(:path("next"), :path("trace")) }
      }),
    )

    if operation == 12 { expect replaced is none }  // So no operation was left out.
    expect versions.any(text => result == CommandResult { stdout: plain.answer(text) })
  })
}

const editor: [u8] = embed "../examples/editor.trace"
const editor_report: [u8] = embed "../examples/editor.report"

test "the example in README.md" with scenarios {
  with_tool(() => {
    write_file("editor.trace", editor)
    expect run_command("editor.trace") == CommandResult { stdout: editor_report.utf8_lossy() }
  })
}

// Changes one byte of a valid trace, or cuts the trace short there.
test "a damaged trace gets advice or an error, and never a panic" (position: u16, new_byte: u8?) {
  var input = copy editor
  index = Int(position) % input.size
  if new_byte is some(byte) { input[index] = byte } else { input.truncate(index) }

  _ = advise(parse(input)) catch InvalidTrace(invalid) {
    expect 1 <= invalid.line <= input.count(byte => byte == '\n') + 1
    return
  }
}

// Returns the report on a trace, or its error.
fn answer(input: [u8], chunk_lines: Int, field_limit: Int) -> Text {
  report_text(parse(input, chunk_lines), field_limit) catch invalid {
    "line {invalid.line}: {invalid.problem.message()}"
  }
}

test "answers as the plain adviser does, however the trace is cut up" (seed: u64, cut: u8) {
  app = apps.random_app(seed)
  for input in [
    copy app.bytes,
    apps.damaged(app, seed),
    model.random_program(seed).text().into_bytes(),
    model.random_caches(seed).text().into_bytes(),
  ] {
    expect answer(input, Int(cut) + 1, cut % 8) == plain.answer(input)
  }
}

test "answers as the plain adviser does on fixed apps, which reach every kind of advice" {
  var answers = List<Text>()
  for seed in 0..1200 {
    app = apps.random_app(u64(seed))
    answers.push(answer(app, 1 + seed, seed % 8))
    expect answers[seed] == plain.answer(app) and answers[seed].starts_with("Allocated")

    damaged = apps.damaged(app, u64(seed))
    expect answer(damaged, 1 + seed % 200, 32) == plain.answer(damaged)
  }

  for phrase in ["  5. ", "Caution", "can't be weak", "could be weak", "fixed.", "changes strand"] {
    expect answers.count(text => text.contains(phrase)) >= 5
  }
}

test "every line of the report is true in the model" (seed: u64, cut: u8) {
  for program in [
    model.random_program(seed),
    model.program_reusing_names(seed),
    model.random_knots(seed),
    model.random_caches(seed),
  ] {
    expect_true_report(answer(program.text(), Int(cut) + 1, cut % 8), program)
  }
}

test "that holds on fixed knots, whose changes often need several fields" {
  var joined = 0
  for seed in 0..300 {
    program = model.random_knots(u64(seed))
    report = answer(program.text(), 1 + seed % 100, seed % 8)
    expect_true_report(report, program)
    expect report == plain.answer(program.text())
    joined += report.lines().count(line => line.contains(" + ") and line.contains(": recovers"))
  }

  expect joined >= 200
}

test "that holds on fixed programs that reuse names, and reach every kind of line" {
  var answers = List<Text>()
  for seed in 0..1500 {
    program = model.program_reusing_names(u64(seed))
    answers.push(answer(program.text(), 1 + seed % 100, seed % 8))
    expect_true_report(answers[seed], program)
  }

  for phrase in [
    "No rings leak",
    "Found no safe change",
    "  2. ",
    "Caution: this",
    "Caution: the",
    "2 rings of",
    "No rings are left",
    "can't be weak",
    "recovers no more",
    "only recovers",
    "fixed.",
    "changes strand",
  ] {
    expect answers.any(text => text.contains(phrase))
  }
}

test "that holds on fixed programs with caches, where most changes strand something" {
  var answers = List<Text>()
  for seed in 0..1000 {
    program = model.random_caches(u64(seed))
    answers.push(answer(program.text(), 1 + seed % 100, seed % 8))
    expect_true_report(answers[seed], program)
    expect answers[seed] == plain.answer(program.text())
  }

  for phrase in ["Caution: this strands", "of the leak and strands"] {
    expect answers.count(text => text.contains(phrase)) >= 100
  }
}

const ring_report = """
  Allocated 8 bytes in 1 object. Left at the end: 8 bytes.

  Leaked 8 bytes in 1 object, in or held by these rings:
    1 ring of A.me: 8 bytes in 1 object

  Make these fields weak:
    1. A.me: recovers 8 bytes
  Recovered in all: 8 bytes. Left at the end: 0 bytes.

  No rings are left.

  """

test "two files that each begin with a byte-order mark can be joined" with scenarios {
  joined = "\u{feff}type A 8 me\r\n\u{feff}new a A\r\nstore a me a\r\ndrop a\r\n"
  with_tool(() => {
    expect run_command("", input: joined) == CommandResult { stdout: ring_report }
  })
}

test "a carriage return can't hide the lines after a comment" with scenarios {
  (input, line) = each(
    ("# one run\rtype A 8 me\rnew a A\rstore a me a\rdrop a\r", 1),
    ("type A 8 me\r\nnew a A\r\nstore a me a\r\ndrop a  # done\ruse a\r\n", 4),
  )
  problem = "the line has a carriage return with no line feed after it"
  with_tool(() => {
    expect run_command("", input: input)
      == CommandResult { exit_code: 1, stderr: "cycle-adviser: line {line}: {problem}\n" }
  })
}

pub fn failure(exit_code: u8, message: Str) -> CommandResult {
  CommandResult { exit_code, stderr: "cycle-adviser: {message}\n" }
}

test "a field that one run rules out gives way to one that's safe in all" with scenarios {
  with_tool(() => {
    write_file(
      "a.trace",
      """
        type Doc 64 history
        type History 32 doc
        new d Doc
        new h History
        store d history h
        store h doc d
        drop h
        drop d

        """,
    )
    write_file(
      "b.trace",
      """
        type History 32 doc
        type Doc 64 history
        new h History
        new d Doc
        store h doc d
        drop d
        use d
        drop h

        """,
    )
    stdout = """
      Allocated 192 bytes in 4 objects. Left at the end: 96 bytes.

      Leaked 96 bytes in 2 objects, in or held by these rings:
        1 ring of Doc.history + History.doc: 96 bytes in 2 objects

      Make these fields weak:
        1. Doc.history: recovers 96 bytes, tested by 1 of 2 runs
      Recovered in all: 96 bytes. Left at the end: 0 bytes.
      Caution: this frees 1 object that the program could still reach, but never uses again.

      No rings are left.

      By run:
        a.trace: leaked 96 bytes, left unfixed 0 bytes
        b.trace: leaked 0 bytes, left unfixed 0 bytes

      """
    expect run_command("a.trace b.trace") == CommandResult { stdout }
  })
}

test "a reason and a path name their runs, one of which may be standard input" with scenarios {
  with_tool(() => {
    write_file(
      "a.trace",
      """
        type Node 16 next owner:fixed
        new x Node
        store x next x
        store x owner x
        drop x
        new y Node

        """,
    )
    write_file(
      "c.trace",
      """
        type Node 16 next owner:fixed
        new x Node
        new y Node
        store x next y
        drop y
        use y
        drop x

        """,
    )
    input = """
      # the fields are in the other order
      type Node 16 owner:fixed next
      new x Node
      new z Node
      store x next z
      drop z
      use z
      drop x
      new y Node 40
      store y next y
      store y owner y
      drop y

      """
    stdout = """
      Allocated 136 bytes in 7 objects. Left at the end: 72 bytes.

      Leaked 56 bytes in 2 objects, in or held by these rings:
        2 rings of Node.next + Node.owner: 56 bytes in 2 objects

      Found no safe change that makes the leak smaller.

      Left unfixed: 56 bytes in 2 objects, in or held by these rings:
        2 rings of Node.next + Node.owner: 56 bytes in 2 objects
          Node.next can't be weak: Node z would be freed at line 6, but is used at line 7 of -.
          Node.owner is declared fixed.
          a.trace: x -Node.next-> x
          -: y -Node.next-> y

      By run:
        a.trace: leaked 16 bytes, left unfixed 16 bytes
        -: leaked 40 bytes, left unfixed 40 bytes
        c.trace: leaked 0 bytes, left unfixed 0 bytes

      """
    expect run_command("a.trace - c.trace", input: input) == CommandResult { stdout }
  })
}

test "a file that's given twice is two runs, and an empty one is a run too" with scenarios {
  with_tool(() => {
    write_file("a.trace", "type Node 16 next\nnew x Node\nstore x next x\n")
    write_file("empty.trace", "")
    stdout = """
      Allocated 32 bytes in 2 objects. Left at the end: 32 bytes.
      No rings leak.

      By run:
        a.trace: leaked 0 bytes, left unfixed 0 bytes
        empty.trace: leaked 0 bytes, left unfixed 0 bytes
        a.trace: leaked 0 bytes, left unfixed 0 bytes

      """
    expect run_command("a.trace empty.trace a.trace") == CommandResult { stdout }
  })
}

test "a type has to be the same in every file" with scenarios {
  with_tool(() => {
    write_file("a.trace", "type View 8 parent\n")
    write_file("b.trace", "type View 8 parent\n")
    write_file("c.trace", "type Other 1\ntype View 8 parent:weak\n")
    expect run_command("a.trace b.trace c.trace")
      == failure(1, "c.trace: line 2: the type View is declared differently in a.trace")
  })
}

test "a run can't use another's object, and its error comes before a later file's" with scenarios {
  with_tool(() => {
    write_file("a.trace", "type Node 16 next\nnew x Node\n")
    write_file("b.trace", "type Node 16 next\nuse x\n")
    expect run_command("a.trace b.trace missing.trace")
      == failure(1, "b.trace: line 2: the object x hasn't been allocated")
  })
}

test "a use after a free comes before a later file's malformed line" with scenarios {
  with_tool(() => {
    write_file("a.trace", "type Node 16 next\nnew x Node\ndrop x\nuse x\n")
    write_file("b.trace", "bogus\n")
    expect run_command("a.trace b.trace")
      == failure(1, "a.trace: line 4: the object x is used after it was freed at line 3")
  })
}

test "the error is the first bad file's, whatever is wrong with the later ones" with scenarios {
  bad_files: List<(Text, u8, Text)> = [
    ("malformed", 1, "line 3: 'make' isn't a command"),
    ("freed", 1, "line 4: the object a is used after it was freed at line 3"),
    ("taken", 1, "line 3: the name a belongs to an object that hasn't been freed"),
    ("missing", 2, "no such file or folder"),
  ]

  last = each("sample", "freed", "malformed")
  with_tool(() => {
    write_file("malformed", "{sample}make")
    write_file("freed", "{sample}drop a\nuse a")
    write_file("taken", "{sample}new a A")
    for (first, exit_code, message) in bad_files {
      for (second, _, _) in bad_files {
        expect run_command("sample {first} {second} {last}")
          == failure(exit_code, "{first}: {message}")
      }
    }
  })
}

test "standard input can only be given once" with scenarios {
  with_tool(() => {
    expect run_command(each("- sample -", "--types - -", "--types -"), input: sample)
      == failure(2, "standard input can only be read once (see --help)")
  })
}

test "one run's leak may grow, if the sum of them shrinks" with scenarios {
  with_tool(() => {
    write_file("app.types", "type Owner 100 item\ntype Pool 8 item\ntype Cache 7 me:fixed\n")
    write_file(
      "a.trace",
      """
        new o Owner
        store o item o
        drop o
        new p Pool
        store p item p
        drop p

        """,
    )
    write_file(
      "b.trace",
      """
        new o Owner
        new c Cache
        store c me c
        store o item c
        drop c
        new p Pool
        new big Cache 1000000
        store big me big
        store p item big
        drop big

        """,
    )
    write_file("c.trace", "type Owner 100 item\nnew o Owner\nstore o item null\ndrop o\n")
    stdout = """
      Allocated 1,000,323 bytes in 7 objects. Left at the end: 1,000,223 bytes.

      Leaked 108 bytes in 2 objects, in or held by these rings:
        1 ring of Owner.item: 100 bytes in 1 object
        1 ring of Pool.item: 8 bytes in 1 object

      Make these fields weak:
        1. Owner.item: recovers 100 bytes, tested by 2 of 3 runs
      Recovered in all: 100 bytes. Left at the end: 1,000,123 bytes.
      Caution: this strands 7 bytes in 1 object that the program could still reach.

      Left unfixed: 15 bytes in 2 objects, in or held by these rings:
        1 ring of Pool.item: 8 bytes in 1 object
          Pool.item could be weak, but that recovers 8 bytes of the leak and strands 1,000,000 bytes.
          a.trace: p -Pool.item-> p
        1 ring of Cache.me: 7 bytes in 1 object
          Cache.me is declared fixed.
          b.trace: c -Cache.me-> c

      By run:
        a.trace: leaked 108 bytes, left unfixed 8 bytes
        b.trace: leaked 0 bytes, left unfixed 7 bytes
        c.trace: leaked 0 bytes, left unfixed 0 bytes

      """
    expect run_command("--types app.types a.trace b.trace c.trace") == CommandResult { stdout }
  })
}

test "one trace's report has the usual form, even with a types file" with scenarios {
  with_tool(() => {
    write_file(
      "app.types",
      """
        # from the compiler
        type Timer 64 callback
        type Closure 32 timer:fixed
        """,
    )
    write_file(
      "run.trace",
      """
        new t Timer
        new c Closure
        store t callback c
        store c timer t
        drop c
        use c
        drop t

        """,
    )
    stdout = """
      Allocated 96 bytes in 2 objects. Left at the end: 96 bytes.

      Leaked 96 bytes in 2 objects, in or held by these rings:
        1 ring of Timer.callback + Closure.timer: 96 bytes in 2 objects

      Found no safe change that makes the leak smaller.

      Left unfixed: 96 bytes in 2 objects, in or held by these rings:
        1 ring of Timer.callback + Closure.timer: 96 bytes in 2 objects
          Timer.callback can't be weak: Closure c would be freed at line 5, but is used at line 6.
          Closure.timer is declared fixed.
          t -Timer.callback-> c -Closure.timer-> t

      """
    expect run_command("--types app.types run.trace") == CommandResult { stdout }
  })
}

test "the types or the trace may come from standard input" with scenarios {
  (types, events) = ("type A 8 me", "new a A\nstore a me a\ndrop a\n")
  with_tool(() => {
    write_file("types", types)
    write_file("events", events)
    expect run_command("--types types", input: events) == CommandResult { stdout: ring_report }
    expect run_command("events --types -", input: types) == CommandResult { stdout: ring_report }
    expect run_command("--types types --types types events").exit_code == 2
  })
}

test "a types file can only declare types" with scenarios {
  event = each("new a A", "store a x a", "use a", "hold a", "drop a", "new", "\tstore a x[ a")
  with_tool(() => {
    write_file("types", "type A 8 x\n{event}\n# {"a long comment ".repeat(9)}\n")
    expect run_command("--types types missing")
      == failure(1, "types: line 2: a types file can only declare types")
  })
}

test "with a types file, an error has its own file's name and lines" with scenarios {
  (trace, message) = each(
    ("new a A\ndrop a\nuse a", "line 3: the object a is used after it was freed at line 2"),
    ("type A 9 next", "line 1: the type A is declared differently in types"),
    ("new a A\ntype A 8 next\ntype A 8 next", "line 3: the type A is already declared"),
  )
  with_tool(() => {
    write_file("types", "# from the compiler\ntype A 8 next\n")
    expect run_command("--types types", input: trace) == failure(1, "-: {message}")
    expect run_command("--types x", input: trace) == failure(2, "x: no such file or folder")
    expect run_command("--types - x", input: "typ A 8")
      == failure(1, "-: line 1: 'typ' isn't a command")
  })
}

test "two types' fields can't have one name in the report" with scenarios {
  input = """
    type Tree.Node 8 up
    type Tree 8 Node.up
    new x Tree.Node
    store x up x
    drop x
    new y Tree
    store y Node.up y
    drop y
    use y

    """
  with_tool(() => {
    expect run_command("", input: input)
      == failure(1, "line 2: two fields would be called Tree.Node.up")
  })
}

test "nor can they if they're marked differently, and are in different files" with scenarios {
  with_tool(() => {
    write_file("a.trace", "type Tree 8 Node.up[]:fixed\nnew t Tree\ndrop t\n")
    write_file("b.trace", "# a second run\ntype Tree.Node 8 left up\nnew n Tree.Node\ndrop n\n")
    expect run_command("a.trace b.trace")
      == failure(1, "b.trace: line 2: two fields would be called Tree.Node.up")
  })
}

test "dots are otherwise allowed in a type's name and a field's" with scenarios {
  input = """
    type Tree.Node 8 up
    type Tree 16 Node.down
    new x Tree.Node
    store x up x
    drop x
    new y Tree
    store y Node.down y
    drop y

    """
  stdout = """
    Allocated 24 bytes in 2 objects. Left at the end: 24 bytes.

    Leaked 24 bytes in 2 objects, in or held by these rings:
      1 ring of Tree.Node.down: 16 bytes in 1 object
      1 ring of Tree.Node.up: 8 bytes in 1 object

    Make these fields weak:
      1. Tree.Node.down: recovers 16 bytes
      2. Tree.Node.up: recovers 8 bytes
    Recovered in all: 24 bytes. Left at the end: 0 bytes.

    No rings are left.

    """
  with_tool(() => {
    expect run_command("", input: input) == CommandResult { stdout }
  })
}

test "a change that raises the leak gets a caution, before any other" with scenarios {
  input = """
    type Owner 8 item
    type Cache 1000 self
    new root Owner
    new c Cache
    store c self c
    store root item c
    drop c
    new x Owner
    store x item x
    drop x
    new y Cache 1
    store y self y
    drop y

    """
  stdout = """
    Allocated 1,017 bytes in 4 objects. Left at the end: 1,017 bytes.

    Leaked 9 bytes in 2 objects, in or held by these rings:
      1 ring of Owner.item: 8 bytes in 1 object
      1 ring of Cache.self: 1 byte in 1 object

    Make these fields weak:
      1. Owner.item: recovers 8 bytes
      2. Cache.self: recovers 1,001 bytes
    Recovered in all: 1,009 bytes. Left at the end: 8 bytes.
    Caution: change 1 raises the leak from 9 bytes to 1,001 bytes.
    Caution: this frees 1 object that the program could still reach, but never uses again.
    Caution: the total includes 1,000 bytes still in reach at the end, and not leaked.

    No rings are left.

    """
  with_tool(() => {
    expect run_command("", input: input) == CommandResult { stdout }
  })
}

test "one that leaves the sum over the runs as it was gets none" with scenarios {
  first = """
    new root Owner
    new c Cache
    store c self c
    store root item c
    drop c
    new y Cache 1
    store y self y
    drop y

    """
  stdout = """
    Allocated 2,009 bytes in 4 objects. Left at the end: 2,009 bytes.

    Leaked 1,001 bytes in 2 objects, in or held by these rings:
      1 ring of Owner.item: 1,000 bytes in 1 object
      1 ring of Cache.self: 1 byte in 1 object

    Make these fields weak:
      1. Owner.item: recovers 1,000 bytes, tested by 2 of 2 runs
      2. Cache.self: recovers 1,001 bytes, tested by 1 of 2 runs
    Recovered in all: 2,001 bytes. Left at the end: 8 bytes.
    Caution: this frees 1 object that the program could still reach, but never uses again.
    Caution: the total includes 1,000 bytes still in reach at the end, and not leaked.

    No rings are left.

    By run:
      a.trace: leaked 1 byte, left unfixed 0 bytes
      b.trace: leaked 1,000 bytes, left unfixed 0 bytes

    """
  with_tool(() => {
    write_file("app.types", "type Owner 8 item\ntype Cache 1000 self\n")
    write_file("a.trace", first)
    write_file("b.trace", "new x Owner 1000\nstore x item x\ndrop x\n")
    expect run_command("--types app.types a.trace b.trace") == CommandResult { stdout }
  })
}
