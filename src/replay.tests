import ./model
import ./parser { parse }

test "frees each object when the model does, and is unsafe when it is" (seed: u64, bits: u64) {
  program = model.random_program(seed)
  trace = parse(program.text())
  for weakened in [program.subset(0), program.subset(bits)] {
    fields = weakened.map(field => FieldId(field))
    if program.run(weakened) is some(memory) {
      outcome = replay(trace, fields)
      expect outcome.freed_at == memory.objects.map(each => u32(each.freed_at else never_line))
      expect outcome.survivors(trace).bytes == memory.bytes_of(memory.survivors())
    } else {
      expect replay(trace, fields) fails UnsafeFree { .. }
    }
  }
}

fn replay_events(events: Str, chunk_lines: Int = 100) -> List<Line> {
  replay_as_declared(
    parse("type A 8 next back:weak\nnew a A\n{events}", chunk_lines)
  ).outcome.freed_at
}

test "an object can be freed by the line that last uses it" {
  expect replay_events("store a next a\ndrop a\nstore a next null") == [5]
}

test "storing a field's own value in it frees nothing" {
  expect replay_events("new b A\nstore a next b\ndrop b\nstore a next b")
    == [never_line, never_line]
}

test "rejects every kind of use of a freed object" {
  event = each("use b", "hold b", "store b next null", "store a next b", "store a back b")
  expect replay_events("new b A\ndrop b\n{event}") fails InvalidTrace {
    line: 5,
    problem: :used_after_free("b", 4),
  }
}

test "a name can be used again once its object is freed, like an address" {
  expect replay_events("drop a\nnew a A\nuse a\ndrop a", chunk_lines: 1) == [3, 6]
  expect replay_events("drop a\nnew a A\nuse a\ndrop a") == [6]  // Here the first a is transient.
  expect replay_events("new a A") fails InvalidTrace { line: 3, problem: :name_in_use("a") }
  expect replay_events("new b A\nstore b next a\ndrop a\nnew a A\ndrop b") fails InvalidTrace {
    line: 6,
    problem: :name_in_use("a"),
  }
}
