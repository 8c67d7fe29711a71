import ./advice { advise }
import ./model { Program }
import ./plain/adviser as plain
import ./parser { parse }
import ./trials { trace_totals, model_savings }
import ./replay
import ./trace { Trace }

fn choose_for(trace: Trace) -> Proposal {
  advise(trace).changes.flat_map(change => copy change.fields)
}

fn chosen_titles(text: Str) -> List<Text> {
  trace = parse(text.replace("; ", "\n"))
  choose_for(trace).map(field => trace.schema.fields[field].title).sorted()
}

test "the choice is safe in the model, and needs every one of its fields" (seed: u64) {
  program = model.random_program(seed)
  chosen = choose_for(parse(program.text())).map(field => Int(field))
  savings = model_savings(program, chosen) else panic("the choice is unsafe")
  rings = (program.run([]) else panic("the program is valid")).rings()

  for field in chosen {
    expect program.fields[field].modifier == "" and rings.any(ring => ring.fields.has(field))
    expect model_savings(program, chosen.filter(other => other != field)) is some(without)
      and without.leaked_bytes < savings.leaked_bytes
  }
}

const family = "new p P; new c C; store p child c; store c parent p; drop c; "

test "prefers the pointer back to an owner, when either would be safe" {
  types = each("type P 8 child; type C 8 parent; ", "type C 8 parent; type P 8 child; ")
  expect chosen_titles(types + family + "drop p") == ["C.parent"]
}

test "leaves a fixed field alone" {
  expect chosen_titles("type P 8 child; type C 8 parent:fixed; {family}drop p") == ["P.child"]
}

test "proposes nothing if every change would free an object too soon" {
  expect chosen_titles("type P 8 child; type C 8 parent; {family}drop p; use p; use c") == []
}

test "finds two fields that only work together" {
  expect chosen_titles("type P 8 child; type C 8 parent me; {family}store c me c; use c; drop p")
    == ["C.me", "C.parent"]
}

test "handles more fields than there are lanes" {
  var text = ""
  for i in 0..70 {
    text.add("type P{i} 8 child; type C{i} 8 parent; new p{i} P{i}; new c{i} C{i}; ")
    text.add("store p{i} child c{i}; store c{i} parent p{i}; drop c{i}; drop p{i}; ")
  }

  expect chosen_titles(text) == List.filled_by(70, i => "C{i}.parent").sorted()
}

// Returns how many bytes leak with the choice, and the fewest with any that has no needless field.
fn chosen_and_best(program: Program) -> (Int, Int) {
  trace = parse(program.text())
  outcome = replay.replay_as_declared(trace).outcome
  on_rings = rings.fields_of(rings.find_leaks(trace, outcome, []).leaks.groups)
  every_choice = List
    .filled_by(1 << program.fields.size, bits => program.subset(u64(bits)))
    .map(subset => subset.map(field => FieldId(field)))
    .filter(
      subset => subset.all(
        field => on_rings.has(field) and program.fields[Int(field)].modifier == ""
      )
    )

  var recovered = Map<Proposal, Int>()
  for at, verdict in trace_totals(trace, every_choice) {
    if verdict is :safe(savings) { recovered[every_choice[at]] = savings.leaked_bytes }
  }

  allowed = recovered.keys().filter(choice => {
    choice.all(field => recovered[choice.filter(other => other != field)] < recovered[choice])
  })

  leaked = ([choose_for(trace)] + allowed).map(
    choice => rings.find_leaks(trace, replay.replay(trace, choice), choice).leaks.total.bytes
  )
  (leaked[0], leaked.min() else panic("there's a choice"))
}

// The search is a heuristic. It misses where a better choice differs in several fields at once.
test "of 5,000 small programs, a better choice exists for just three" {
  missed = List.filled_by(5000, seed => u64(seed)).filter(seed => {
    (chosen, best) = chosen_and_best(model.random_program(seed))
    chosen != best
  })

  expect missed == [202, 3616, 4569]
}

// Returns whether there's a better choice, and whether there's one though none was made.
fn misses_with_caches(seed: u64) -> (Bool, Bool) {
  program = model.random_caches(seed)
  (chosen, best) = chosen_and_best(program)
  (chosen != best, chosen != best and choose_for(parse(program.text())).is_empty())
}

test "where most changes strand something, a better choice seldom exists" {
  misses = List.filled_by(2000, seed => misses_with_caches(u64(seed)))
  expect (misses.count(miss => miss.0), misses.count(miss => miss.1)) == (35, 0)
}

test "a field that recovers little gives way to a conflicting one that recovers more" {
  two_rings =
    "type S 8 a; type L 900 b; new s S; store s a s; drop s; new l L; store l b l; drop l; "
  needs_one = "new p S; new q L; new x S; store p a x; store q b x; drop x; use x; "
  ranks_small_first = "new y S; store q b y; drop y"
  expect chosen_titles(two_rings + needs_one + ranks_small_first) == ["L.b"]
}

test "of two needed fields that could give way to a third, the one that ranks lower does" {
  // T.x ranks first, and then T.a, T.b and T.c, since each frees more that's still in reach.
  var text = "type T 8 x a b c; new p T; new q T; store p x q; store q a p; drop q; drop p; "
  for rank, field in ["a", "b", "c"] {
    text.add(
      "new {field} T {if field == "c" { 900 } else { 8 }}; store {field} {field} {field}; drop {field}; "
    )
    for i in 0..rank + 2 {
      (owner, held) = ("owner_{field}{i}", "held_{field}{i}")
      text.add(
        "new {owner} T; new {held} T; store {owner} {field} {held}; drop {held}; drop {owner}; "
      )
    }
  }

  // One of the last three has to stay strong.
  text.add("new root T; new z T; store root a z; store root b z; store root c z; drop z; use z")
  expect chosen_titles(text) == ["T.a", "T.c"]
  expect plain.answer(text.replace("; ", "\n")).contains("T.b can't be weak")
}

// Returns the lines that leak one object, which holds itself by these fields.
fn leaked_ring(name: Str, bytes: Int, fields: [Str]) -> Text {
  stores = fields.map(field => "store {name} {field} {name}; ").join("")
  "new {name} T {bytes}; {stores}drop {name}; "
}

// This one holds itself, and is in reach by these fields of the root.
fn cache(name: Str, bytes: Int, fields: [Str]) -> Text {
  stores = fields.map(field => "store root {field} {name}; ").join("")
  "new {name} T {bytes}; store {name} self {name}; {stores}drop {name}; "
}

const rooted = "type T 8 a b c d self:fixed; new root T; "

test "of two fields that only strand a cache together, the one that recovers more is taken" {
  (small, large) = each(("a", "b"), ("b", "a"))
  rings = leaked_ring("x", 8, [small]) + leaked_ring("y", 90, [large])
  expect chosen_titles(rooted + cache("k", 1000, ["a", "b"]) + rings) == ["T.{large}"]
}

test "two fields that strand the same cache are taken only if they recover more together" {
  (bytes, expected) = each((15, ["T.a", "T.b", "T.c"].list()), (16, ["T.c"].list()))
  chain = "new m T; store root a m; new k T {bytes}; store k self k; store m b k; drop k; drop m; "
  rings = leaked_ring("x", 8, ["a"]) + leaked_ring("y", 8, ["b"])

  // T.c recovers far more, and is in the same part.
  other = "new z T 5000; store z c z; store z d k; drop z"
  expect chosen_titles(rooted + chain + rings + other) == expected.map(title => "{title}")
}

test "a field that strands a little gives way to one that does as much and strands nothing" {
  ring = "new p T; new q T; store p a q; store q b p; drop p; drop q; "
  ranks_a_first = "new s T; store root b s; drop s"
  expect chosen_titles(rooted + cache("k", 7, ["a"]) + ring + ranks_a_first) == ["T.b"]
}

test "a field that's turned down gives way to two that only pay together" {
  caches = cache("j", 1000, ["a"]) + cache("k", 1, ["b"]) + cache("l", 1, ["c"])
  ring = "new p T; new q T; store p a q; store q b p; store q c p; drop p; drop q"
  expect chosen_titles(rooted + caches + ring) == ["T.b", "T.c"]
}

test "a field isn't proposed just to free what another would strand" {
  // T.b would make T.a needless, and then strand the cache that T.a frees.
  held = "new k T 1000; store k a k; store root b k; drop k; "
  shared = "new p T; new q T; store p a q; store q b p; drop p; drop q; "
  expect chosen_titles(rooted + held + shared + leaked_ring("y", 8, ["b"])) == ["T.a"]
}

test "of two fields that only make a third needless together, one is still taken" {
  // T.b and T.c each break one of T.a's rings, and strand a cache that it frees.
  var text = "{rooted}new k T 1000; store k a k; store root b k; drop k; "
  for field in ["b", "c"] {
    (p, q) = ("p{field}", "q{field}")
    text.add("new {p} T; new {q} T; store {p} a {q}; store {q} {field} {p}; drop {p}; drop {q}; ")
  }

  text.add("new l T 1000; store l a l; store root c l; drop l; ")
  rings = leaked_ring("x", 9, ["b"]) + leaked_ring("y", 8, ["c"])
  expect chosen_titles(text + rings) == ["T.a", "T.b"]
}

test "a chain in which each field frees what the next strands is cut back to the one that pays" {
  count = each(1..10)
  names = List.filled_by(count + 1, at => "f{at}")
  var text = "type T 8 f0:fixed {names[1..].join(" ")}; new root T; "
  for at in 1..=count {
    text.add("new k{at} T {1000 - 20 * at}; store k{at} f{at - 1} k{at}; ")
    text.add("store root f{at} k{at}; drop k{at}; ")
    text.add(leaked_ring("x{at}", if at == count { 5000 } else { 8 }, [names[at]]))
  }

  expect chosen_titles(text) == ["T.f{count}"]
  expect plain.answer(text.replace("; ", "\n")).contains("1. T.f{count}: recovers 5,000 bytes\nRec")
}
