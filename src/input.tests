import system { FakeDisk }
import ./apps
import ./parser { parse }

with Fs, Disk, FileInfo, FileControl = FakeDisk.new()

test "a file gives the same trace, whatever the size of a chunk" (seed: u64, cut: u8) {
  app = apps.random_app(seed)
  text = if seed % 3 == 0 { app.trim_end() } else { app[..] }
  Fs.files["trace"] = concat([if seed % 2 == 0 { byte_order_mark } else { "" }, text])

  chunk_size = Int(cut) + 1
  expected = summary(parse(text))
  expect summary(read_trace("trace", chunk_size)) == expected
  expect summary(read_stream(io.reader("trace"), chunk_size)) == expected
}

test "a line can be longer than many chunks" {
  name = "a".repeat(20_000)
  text = "type A 8 x\nnew {name} A\nstore {name} x {name}\n\ndrop {name}"
  Fs.files["trace"] = copy text.bytes
  expect summary(read_trace("trace", 1000)) == summary(parse(text))
  expect summary(read_stream(io.reader("trace"), 1000)) == summary(parse(text))
}

// This leaves out the objects that are in no link, since a chunk may find them to be transient.
fn summary(trace: Trace) -> Text {
  var text = "{trace.allocated}"
  var is_linked = trace.objects.map(_ => false)
  for link in copy trace.links + trace.unlinks.map(unlink => unlink.link) {
    is_linked[Int(link.target)] = true
    text.add(" {trace.describe(link.target)} {trace.objects[link.target]} {link.field_and_timing}")
  }

  for step in trace.steps {
    if is_linked[Int(step.object())] { text.add(" {trace.name(step.object())} {step.action()}") }
  }

  text
}
