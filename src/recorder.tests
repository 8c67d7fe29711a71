import ./parser { parse_chunk }

test "rejects a line past the last that can be numbered" {
  var recorder = Recorder { ..Recorder.new(), line_count: max_lines - 1 }
  recorder.add(parse_chunk("\n"))
  expect recorder.add(parse_chunk(each("\n", "make"))) fails InvalidTrace {
    line: max_lines + 1,
    problem: :too_many_lines,
  }
}
