import ./model { Program }
import ./parser { parse, parse_chunk }

test "rejects a line past the last that can be numbered" {
  var recorder = Recorder { ..Recorder.new(), line_count: max_lines - 1 }
  recorder.add(parse_chunk("\n"))
  expect recorder.add(parse_chunk(each("\n", "make"))) fails InvalidTrace {
    line: max_lines + 1,
    problem: :too_many_lines,
  }
}

test "on that line too, a lone carriage return comes before all but text that isn't UTF-8" {
  var recorder = Recorder { ..Recorder.new(), line_count: max_lines }
  expect recorder.add(parse_chunk("\r")) fails InvalidTrace { problem: :lone_return, .. }
  expect recorder.add(parse_chunk(['\r', 0xff])) fails InvalidTrace { problem: :not_utf8, .. }
}

// Returns the model's number for each of the trace's objects. It expects them to be in the model's
// order, with the model's names, sizes and last uses.
pub fn model_ids(trace: Trace, program: Program) -> List<Int> {
  memory = program.run([]) else panic("the program is valid")
  var ids = List<Int>()
  for id, last_use in program.last_uses() {
    if ids.size == trace.objects.size { break }
    next = ObjectId(ids.size)
    if trace.name(next) == program.names[id] and trace.objects[next].last_use == last_use {
      expect trace.bytes_of(next) == memory.objects[id].bytes
      ids.push(id)
    }
  }

  expect ids.size == trace.objects.size
  ids
}
