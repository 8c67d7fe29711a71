import system { FakeDisk }
import ./apps
import ./parser { parse }

with Fs, Disk, FileInfo, FileControl = FakeDisk.new()

test "a file gives the same trace, whatever the size of a chunk" (seed: u64, cut: u8) {
  app = apps.random_app(seed)
  text = if seed % 3 == 0 { app.trim_end() } else { app[..] }
  Fs.files["trace"] = concat([if seed % 2 == 0 { byte_order_mark } else { "" }, text])

  chunk_size = Int(cut) + 1
  expected = summary(parse(text))
  expect summary(read_trace("trace", chunk_size)) == expected
  expect summary(read_stream(io.reader("trace"), chunk_size)) == expected
}

test "a line can be longer than many chunks" {
  name = "a".repeat(20_000)
  text = "type A 8 x\nnew {name} A\nstore {name} x {name}\n\ndrop {name}"
  Fs.files["trace"] = copy text.bytes
  expect summary(read_trace("trace", 1000)) == summary(parse(text))
  expect summary(read_stream(io.reader("trace"), 1000)) == summary(parse(text))
}

fn summary(trace: Trace) -> Text {
  names = trace.names.map(name => trace.spellings.text(name))
  "{names} {trace.objects} {trace.links} {trace.unlinks} {trace.steps.size}"
}
