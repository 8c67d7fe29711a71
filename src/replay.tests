import ./model { Program }
import ./parser { parse }
import ./recorder { model_ids }

test "frees each object when the model does, and is unsafe when it is" (seed: u64, bits: u64) {
  program = model.random_program(seed)
  trace = parse(program.text())
  for weakened in [program.subset(0), program.subset(bits)] {
    fields = weakened.map(field => FieldId(field))
    if program.run(weakened) is some(memory) {
      outcome = replay(trace, fields)
      expect outcome.freed_at == memory.objects.map(each => u32(each.freed_at else never_line))
      expect outcome.survivors(trace).bytes == memory.bytes_of(memory.survivors())
    } else {
      expect replay(trace, fields) fails UnsafeFree { .. }
    }
  }
}

// The model has no early links and leaves no object out, so this checks both of those shortcuts.
// Returns how many objects were left out.
fn expect_model_frees(program: Program, chunk_lines: Int, weakened: [Int]) -> Int {
  trace = parse(program.text(), chunk_lines)
  (kept, last_uses) = (model_ids(trace, program), program.last_uses())
  fields = weakened.map(field => FieldId(field))
  if program.run(weakened) is some(memory) {
    expect replay(trace, fields).freed_at
      == kept.map(id => u32(memory.objects[id].freed_at else never_line))
    for id, object in memory.objects { expect kept.has(id) or object.freed_at == last_uses[id] }
  } else {
    expect replay(trace, fields) fails UnsafeFree { .. }
  }

  last_uses.size - kept.size
}

test "frees as the model does with reused names, in any chunks" (seed: u64, bits: u64, cut: u8) {
  program = model.program_reusing_names(seed)
  for weakened in [program.subset(0), program.subset(bits)] {
    _ = expect_model_frees(program, Int(cut) + 1, weakened)
  }
}

test "frees as the model does for each field of fixed programs, with many objects left out" {
  var left_out = 0
  for seed in 0..300 {
    program = model.program_reusing_names(u64(seed))
    for chunk_lines in [1, 2 + seed % 20, 1000] {
      left_out += expect_model_frees(program, chunk_lines, [])
      for field in 0..program.fields.size { _ = expect_model_frees(program, chunk_lines, [field]) }
    }
  }

  expect left_out >= 300
}

test "at any point, a name can be used or else taken, but not both" (seed: u64, end: u8, cut: u8) {
  var program = model.program_reusing_names(seed)
  program.events.truncate(1 + Int(end) % program.events.size)
  memory = program.run([]) else panic("the program is valid")
  (text, line) = (program.text(), program.line_of(program.events.size))
  for id, object in memory.objects {
    name = program.names[id]
    if program.names[id + 1..memory.objects.size].has(name) { continue }

    used = parse("{text}use {name}", Int(cut) + 1)
    taken = parse("{text}new {name} T0", Int(cut) + 1)
    if object.freed_at is some(freed_at) {
      expect error_in(used) == InvalidTrace { line, problem: :used_after_free(name, freed_at) }
      expect error_in(taken) is none
    } else {
      expect error_in(used) is none
      expect error_in(taken) == InvalidTrace { line, problem: :name_in_use(name) }
    }
  }
}

fn error_in(trace: Trace) -> InvalidTrace? {
  _ = replay_as_declared(trace) catch invalid { return invalid }
  none
}

fn replay_events(events: Str, chunk_lines: Int = 100) -> List<Line> {
  replay_as_declared(
    parse("type A 8 next back:weak\nnew a A\n{events}", chunk_lines)
  ).outcome.freed_at
}

test "an object can be freed by the line that last uses it" {
  expect replay_events("store a next a\ndrop a\nstore a next null") == [5]
}

test "storing a field's own value in it frees nothing" {
  expect replay_events("new b A\nstore a next b\ndrop b\nstore a next b")
    == [never_line, never_line]
}

test "rejects every kind of use of a freed object" {
  event = each("use b", "hold b", "store b next null", "store a next b", "store a back b")
  expect replay_events("new b A\ndrop b\n{event}") fails InvalidTrace {
    line: 5,
    problem: :used_after_free("b", 4),
  }
}

test "a name can be used again once its object is freed, like an address" {
  expect replay_events("drop a\nnew a A\nuse a\ndrop a", chunk_lines: 1) == [3, 6]
  expect replay_events("drop a\nnew a A\nuse a\ndrop a") == [6]  // Here the first a is transient.
  expect replay_events("new a A") fails InvalidTrace { line: 3, problem: :name_in_use("a") }
  expect replay_events("new b A\nstore b next a\ndrop a\nnew a A\ndrop b") fails InvalidTrace {
    line: 6,
    problem: :name_in_use("a"),
  }
}
