import ./parser { parse }
import ./parts { declared_fields, list_parts }
import ./trials { part_differences_by_field }

// Makes the sections of a trace that has one part, in which every field is a candidate.
fn sections_in(text: Str, field_limit: Int) -> Sections {
  trace = parse(text.replace("; ", "\n"))
  parts = list_parts(trace, declared_fields(trace), field_limit)
  expect parts.size == 1
  parts[0].sections
}

test "modules that only share a field get a section each" {
  var text = "type Closure 8 captured; type A 8 action; type B 8 action; "
  for type_name in ["A", "B", "A"] {
    id = text.size
    text.add("new o{id} {type_name}; new c{id} Closure; store o{id} action c{id}; ")
    text.add("store c{id} captured o{id}; drop c{id}; drop o{id}; ")
  }

  expect sections_in(text, 3).excerpts.map(each => each.members.size) == [6]
  expect sections_in(text, 2).excerpts.map(each => (each.fields, each.members.size))
    == [([FieldId(0), FieldId(1)].list(), 4), ([FieldId(0), FieldId(2)].list(), 2)]
}

test "screens that share all their types are cut into sections that have only a few fields" {
  var text = "type T 8 {List.filled_by(40, at => "f{at}").join(" ")}; "
  for id in 0..400 {
    text.add("new o{id} T; store o{id} f{id % 40} o{id}; store o{id} f{(id + 1) % 40} o{id}; ")
    text.add("drop o{id}; ")
  }

  excerpts = sections_in(text, 2).excerpts
  expect excerpts.all(each => each.fields.size < 8) and excerpts.size < 100
  expect excerpts.sum(each => each.members.size) == 400
}

test "of two sections that are unsafe at the same line, the one that's freed first is blamed" {
  (first, second) = each(("a", "b"), ("b", "a"))
  text = "type Box 8 x[]; type T 8 me y z; new box Box; new a T; new b T; "
    + "store a me a; store a y a; store a y null; store b me b; store b z b; store b z null; "
    + "store box x[1] {first}; store box x[2] {second}; drop a; drop b; drop box; use a; use b"
  sections = sections_in(text, 1)
  expect sections.excerpts.size == 2
  expect part_differences_by_field(sections, [], _ => true)[FieldId(1)] is :unsafe(free, _)
    and Int(free.object) == if second == "a" { 1 } else { 2 }
}
