// Reads a whole trace.
pub fn parse(text: Str) -> Schema {
  var parser = Parser.new()
  for line in text.lines() { parser.read_line(line) }
  parser.finish()
}

fn error_in(text: Str) -> Text {
  _ = parse(text) catch e { return "{e.line}: {e.problem.message()}" }
  "no error"
}

test "reads each kind of field, and skips comments and blank lines" {
  schema = parse("# types\n\n type\tView 64 a b[] c:weak d[]:fixed  # e\ntype Leaf 8")
  expect schema.types.map(each => (each.name, each.bytes)) == [("View", 64), ("Leaf", 8)]
  expect schema.fields.map(field => "{field.title} {field.strength} {field.is_keyed}")
    == ["View.a strong false", "View.b strong true", "View.c weak false", "View.d fixed true"]
}

test "rejects a bad declaration" {
  expect error_in("\nmake A") == "2: 'make' isn't a command"
  expect error_in("type A") == "1: expected 'type NAME BYTES FIELD...'"
  expect error_in("type A 8\ntype A 8") == "2: the type A is already declared"
  expect error_in("type A 8 x x[]") == "1: the field A.x is declared twice"
}

test "rejects a bad size" {
  size = each("0", "-1", "+1", "8k", "9223372036854775808")
  expect parse("type A {size}") fails InvalidTrace { line: 1, problem: :bad_size(_) }
}

test "rejects a bad field" {
  field = each("x:soft", "x:", ":weak", "[]", "x[0]", "x[][]", "x:weak[]")
  expect parse("type A 8 {field}") fails InvalidTrace { line: 1, problem: :bad_field(_) }
}

test "rejects a line that isn't UTF-8, and one past the last that can be numbered" {
  var parser = Parser.new()
  expect parser.read_line([0xff]) fails InvalidTrace { line: 1, problem: :not_utf8 }
  parser.line = max_lines - 1
  parser.read_line("")
  expect parser.read_line("") fails InvalidTrace { problem: :too_many_lines, .. }
}
