import ./model { Program }
import ./apps
import ./parser { parse, parse_chunk, parse_runs }

test "rejects a line past the last that can be numbered" {
  var recorder = Recorder { ..Recorder.new(), line_count: max_lines - 1 }
  recorder.add(parse_chunk("\n"))
  expect recorder.add(parse_chunk(each("\n", "make"))) fails InvalidTrace {
    line: max_lines + 1,
    problem: :too_many_lines,
  }
}

test "that limit is for all the files together" {
  var recorder = Recorder { ..Recorder.new(), line_count: max_lines - 1 }
  recorder.start_run("a")
  recorder.add(parse_chunk("\n"))
  recorder.start_run("b")
  expect recorder.add(parse_chunk("\n")) fails InvalidTrace { problem: :too_many_lines, .. }
}

test "on that line too, a lone carriage return comes before all but text that isn't UTF-8" {
  var recorder = Recorder { ..Recorder.new(), line_count: max_lines }
  expect recorder.add(parse_chunk("\r")) fails InvalidTrace { problem: :lone_return, .. }
  expect recorder.add(parse_chunk(['\r', 0xff])) fails InvalidTrace { problem: :not_utf8, .. }
}

fn problem_in(texts: [Text]) -> Text {
  _ = parse_runs(texts, each(1, 100)) catch invalid { return invalid.problem.message() }
  "none"
}

test "another run may declare a type again, with its fields in any order" {
  trace = parse_runs(["type A 8 x y[] z:weak", "type B 1 b; type A 8 z:weak y[] x:strong"])
  expect trace.schema.fields.map(field => field.title) == ["A.x", "A.y", "A.z", "B.b"]
}

test "any other difference is an error, which names the first run that declared it" {
  other = each("9 x y", "8 x", "8 x y z", "8 x z", "8 x y[]", "8 y:weak x", "8 x y:fixed")
  expect problem_in(["", "type A 8 x y", "type A 8 y x", "type A {other}"])
    == "the type A is declared differently in b"
}

test "a declaration that's wrong in its own run gets the usual error" {
  expect problem_in(["type A 8 x", "type A 8 x; type A {each(8, 9)} x"])
    == "the type A is already declared"
  expect problem_in(["type A 8 x y", "type A 8 x x"]) == "the field A.x is declared twice"
}

test "a run doesn't know another's types" {
  expect problem_in(["type A 8", each("new a A", "new a A; type A 8")])
    == "the type A hasn't been declared"
}

test "a run can't name another's objects, and can take their names" {
  first = "type A 8 x; new a A"
  event = each("use a", "hold a", "drop a", "store a x null", "store b x a")
  expect problem_in([first, "type A 8 x; new b A; {event}"]) == "the object a hasn't been allocated"
  expect parse_runs([first, first]).reused_names == []
}

test "the limit on bytes is for all the runs together" {
  half = "type A {1 << 62}; new a A"
  expect problem_in([half, "{half} {(1 << 62) - 1}"]) == "none"
  expect problem_in([half, half]) == "the allocations add up to more than 2^63 - 1 bytes"
}

test "a second run's links and steps are those that it has alone" (seed: u64, cut: u8) {
  text = apps.random_app(seed)
  (alone, both) = (parse(text, Int(cut) + 1), parse_runs([text, text], Int(cut) + 1))
  (count, lines) = (alone.objects.size, both.runs[1].lines_before)
  later = List.filled_by(count, id => ObjectId(count + id))
  expect both.links
    == copy alone.links + alone.links.map(link => Link { ..link, target: later[Int(link.target)] })
  expect both.steps.map(step => step.object())
    == alone.steps.map(step => step.object()) + alone.steps.map(step => later[Int(step.object())])
  expect both.objects
    == copy alone.objects + alone.objects.map(object => Object {
      ..object,
      size: object.size + if object.size < large_size { 0 } else { u32(alone.large_sizes.size) },
      last_use: object.last_use + lines,
    })
}

// Returns the model's number for each of the trace's objects. It expects them to be in the model's
// order, with the model's names, sizes and last uses.
pub fn model_ids(trace: Trace, program: Program) -> List<Int> {
  memory = program.run([]) else panic("the program is valid")
  var ids = List<Int>()
  for id, last_use in program.last_uses() {
    if ids.size == trace.objects.size { break }
    next = ObjectId(ids.size)
    if trace.name(next) == program.names[id] and trace.objects[next].last_use == last_use {
      expect trace.bytes_of(next) == memory.objects[id].bytes
      ids.push(id)
    }
  }

  expect ids.size == trace.objects.size
  ids
}
