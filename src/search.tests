import ./model
import ./parser { parse }
import ./replay
import ./rings
import ./trials { model_savings }
import ./trace { Trace }

fn choose_for(trace: Trace) -> Proposal {
  outcome = replay.replay_as_declared(trace)
  choose(Trials.new(trace, outcome), rings.find_leaks(trace, outcome, []))
}

fn chosen_titles(text: Str) -> List<Text> {
  trace = parse(text.replace("; ", "\n"))
  choose_for(trace).map(field => trace.schema.fields[field].title).sorted()
}

test "the choice is safe in the model, and needs every one of its fields" (seed: u64) {
  program = model.random_program(seed)
  chosen = choose_for(parse(program.text())).map(field => Int(field))
  savings = model_savings(program, chosen) else panic("the choice is unsafe")
  rings = (program.run([]) else panic("the program is valid")).rings()

  for field in chosen {
    expect program.fields[field].modifier == "" and rings.any(ring => ring.fields.has(field))
    expect model_savings(program, chosen.filter(other => other != field)) is some(without)
      and without.leaked_bytes < savings.leaked_bytes
  }
}

const family = "new p P; new c C; store p child c; store c parent p; drop c; "

test "prefers the pointer back to an owner, when either would be safe" {
  types = each("type P 8 child; type C 8 parent; ", "type C 8 parent; type P 8 child; ")
  expect chosen_titles(types + family + "drop p") == ["C.parent"]
}

test "leaves a fixed field alone" {
  expect chosen_titles("type P 8 child; type C 8 parent:fixed; {family}drop p") == ["P.child"]
}

test "proposes nothing if every change would free an object too soon" {
  expect chosen_titles("type P 8 child; type C 8 parent; {family}drop p; use p; use c") == []
}

test "finds two fields that only work together" {
  expect chosen_titles("type P 8 child; type C 8 parent me; {family}store c me c; use c; drop p")
    == ["C.me", "C.parent"]
}

test "handles more fields than there are lanes" {
  var text = ""
  for i in 0..70 {
    text.add("type P{i} 8 child; type C{i} 8 parent; new p{i} P{i}; new c{i} C{i}; ")
    text.add("store p{i} child c{i}; store c{i} parent p{i}; drop c{i}; drop p{i}; ")
  }

  expect chosen_titles(text) == List.filled_by(70, i => "C{i}.parent").sorted()
}
