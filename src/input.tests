import random
import system { FakeDisk, FakeStdin }
import ./apps
import ./parser { parse }

with Fs, Disk, FileInfo, FileControl = FakeDisk.new()

fn read_file(chunk_size: Size) -> Trace {
  read_trace([Input { name: "trace", path: "trace" }], chunk_size)
}

// Reads the same file from standard input.
fn read_piped(chunk_size: Size) -> Trace {
  with Stdin = FakeStdin.new(Fs.files["trace"]) {
    read_trace([Input { name: "-", path: none }], chunk_size)
  }
}

test "a file gives the same trace, whatever the size of a chunk" (seed: u64, cut: u8) {
  app = apps.random_app(seed)
  text = if seed % 3 == 0 { app.trim_end() } else { app[..] }
  Fs.files["trace"] = concat([if seed % 2 == 0 { "\u{feff}" } else { "" }, text])

  chunk_size = Int(cut) + 1
  expected = summary(parse(text))
  expect summary(read_file(chunk_size)) == expected
  expect summary(read_piped(chunk_size)) == expected
}

test "a line can be longer than many chunks" {
  name = "a".repeat(20_000)
  text = "type A 8 x\nnew {name} A\nstore {name} x {name}\n\ndrop {name}"
  Fs.files["trace"] = copy text.bytes
  expect summary(read_file(1000)) == summary(parse(text))
  expect summary(read_piped(1000)) == summary(parse(text))
}

// This leaves out the objects that are in no link, since a chunk may find them to be transient.
fn summary(trace: Trace) -> Text {
  var text = "{trace.allocated}"
  var is_linked = trace.objects.map(_ => false)
  for link in copy trace.links + trace.unlinks.map(unlink => unlink.link) {
    is_linked[Int(link.target)] = true
    text.add(" {trace.describe(link.target)} {trace.objects[link.target]} {link.field_and_timing}")
  }

  for step in trace.steps {
    if is_linked[Int(step.object())] { text.add(" {trace.name(step.object())} {step.action()}") }
  }

  text
}

// Returns the summary of the trace, or its error, as a file and as a stream.
fn readings(text: [u8], chunk_size: Size) -> List<Text> {
  Fs.files["trace"] = copy text
  [true, false].map(is_file => {
    {
      summary(if is_file { read_file(chunk_size) } else { read_piped(chunk_size) })
    } catch BadFile { fault: :invalid(invalid), .. } {
      "{invalid.line}: {invalid.problem.message()}"
    }
  })
}

test "any line may begin with one byte-order mark, and no more" (seed: u64, cut: u8) {
  app = apps.random_app(seed)
  var rng = random.new(seed), lines = app.bytes.split_inclusive('\n').map(line => copy line)
  lines.push([])  // The last file may have nothing but its mark.
  var marked = lines.map(line => concat([if rng.chance(0.3) { "\u{feff}" } else { "" }, line]))
  expected = summary(parse(app))
  expect readings(marked.flatten(), Int(cut) + 1) == [expected, expected]

  at = if rng.chance(0.3) { 0 } else { rng.below(lines.size) }
  marked[at] = concat(["\u{feff}\u{feff}", lines[at]])
  for error in readings(marked.flatten(), Int(cut) + 1) {
    expect error.starts_with("{at + 1}: '\u{feff}") and error.ends_with("' isn't a command")
  }
}

test "a carriage return either ends its line, or is that line's error" (seed: u64, cut: u8) {
  app = apps.random_app(seed)
  var rng = random.new(seed)
  for _ in 0..8 {
    at = if rng.chance(0.1) { app.size } else { rng.below(app.size) }
    (before, after) = (app.bytes[..at], app.bytes[at..])
    line = before.count(byte => byte == '\n') + 1
    expected = if before.utf8() is none {
      "{line}: the line isn't UTF-8"
    } else if after.starts_with("\n") and not before.ends_with("\r") {
      summary(parse(app))
    } else {
      "{line}: the line has a carriage return with no line feed after it"
    }

    expect readings(concat([before, "\r", after]), Int(cut) + 1) == [expected, expected]
  }
}
