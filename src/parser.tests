import ./recorder { Recorder }
import ./trace { ObjectId, Trace }

// Reads a whole trace, in chunks of this many lines.
pub fn parse(text: [u8], chunk_lines: Int = 1 << 20) -> Trace {
  var recorder = Recorder.new()
  record_run(edit recorder, "trace", text, chunk_lines)
  recorder.finish()
}

// The runs are named a, b and so on. Each "; " stands for a line break.
pub fn parse_runs(texts: [Text], chunk_lines: Int = 1 << 20) -> Trace {
  var recorder = Recorder.new()
  for index, text in texts {
    record_run(edit recorder, "{Char(u8('a' + index))}", text.replace("; ", "\n"), chunk_lines)
  }

  recorder.finish()
}

fn record_run(edit recorder: Recorder, name: Str, text: [u8], chunk_lines: Int) {
  recorder.start_run(name)
  for lines in text.split_inclusive('\n').chunks(chunk_lines) {
    recorder.add(parse_chunk(concat(lines)))
  }
}

fn error_in(text: Str) -> Text {
  _ = parse(text) catch e { return "{e.line}: {e.problem.message()}" }
  "no error"
}

test "reads each kind of field, and skips comments and blank lines" {
  schema = parse("# types\n\n type\tView 64 a b[] c:weak d[]:fixed  # e\ntype Leaf 8").schema
  expect schema.types.map(each => (each.name, each.bytes)) == [("View", 64), ("Leaf", 8)]
  expect schema.fields.map(field => "{field.title} {field.strength} {field.is_keyed}")
    == ["View.a strong false", "View.b strong true", "View.c weak false", "View.d fixed true"]
}

test "rejects a bad declaration" {
  expect error_in("\nmake A") == "2: 'make' isn't a command"
  expect error_in("type A") == "1: expected 'type NAME BYTES FIELD...'"
  expect error_in("type A 8\ntype A 8") == "2: the type A is already declared"
  expect error_in("type A 8 x x[]") == "1: the field A.x is declared twice"
}

test "a declaration's first field that would share a name is blamed, after any other error" {
  first = "type A.b 8 x y\n"
  expect error_in("{first}type A 8 z b.y b.x") == "2: two fields would be called A.b.y"
  expect error_in("{first}type A 8 b.x z z") == "2: the field A.z is declared twice"
  expect error_in("{first}type A 8 b.x z:soft").starts_with("2: 'z:soft' isn't a field")
  expect error_in("{first}type A 8\ntype A 8 b.x") == "3: the type A is already declared"
  expect parse_runs([first, "type A 8 b.z", first]).schema.fields.size == 3
  expect parse_runs(["type A 8", first, "type A 8 b.x"]) fails InvalidTrace {
    line: 3,
    problem: :different_type(_, _),
  }
}

test "rejects a bad size" {
  size = each("0", "-1", "+1", "8k", "9223372036854775808")
  expect parse("type A {size}") fails InvalidTrace { line: 1, problem: :bad_size(_) }
}

test "rejects a bad field" {
  field = each("x:soft", "x:", ":weak", "[]", "x[0]", "x[][]", "x:weak[]")
  expect parse("type A 8 {field}") fails InvalidTrace { line: 1, problem: :bad_field(_) }
}

test "rejects a line that isn't UTF-8" {
  expect parse([0xff]) fails InvalidTrace { line: 1, problem: :not_utf8 }
}

test "a lone carriage return is the first problem on its line, and starts no new one" {
  line = each("make\r A\n", "use \rz\n", "type B 0 # \r \n", "use z\r\r\n", "\r")
  expect parse("\r\n{line}") fails InvalidTrace { line: 2, problem: :lone_return }
  expect parse("make\n{line}") fails InvalidTrace { line: 1, problem: :unknown_command(_) }
}

const prelude = "type A 8 next items[] back:weak\nnew a A\n"

fn steps_of(events: Str) -> List<Text> {
  trace = parse(prelude + events)
  trace.steps.map(step => {
    action = match step.action() {
      :hold => "hold"
      :drop(line) => "{line} drop"
      :link(_) => "link"
      :unlink(id) => "{trace.unlinks[id].line} unlink"
    }

    "{action} {trace.describe(step.object())}"
  })
}

test "only the last drop, and the first hold after it, are steps" {
  expect steps_of("hold a\ndrop a\ndrop a\nhold a\nhold a") == ["5 drop A a", "hold A a"]
}

test "a store retains its new target before it releases the old one" {
  slot = each("next", "items[k]")
  stores = "store a {slot} a\nstore a {slot} b\nstore a {slot} null"
  expect steps_of("new b A\ndrop a\ndrop b\n{stores}")[2..]
    == ["link A a", "link A b", "7 unlink A a", "8 unlink A b"]
}

test "a link to an object that has never been let go of is early, and takes no step" {
  trace = parse(prelude + "store a next a\ndrop a\nhold a\nstore a items[0] a")
  expect trace.links.map(link => link.is_early()) == [true, false] and trace.steps.size == 3
}

test "a store in a weak field is only a use" {
  trace = parse(prelude + "new b A 100\nstore a back b")
  expect trace.steps.is_empty() and trace.links.is_empty()
  expect trace.objects.map(object => (object.size, object.last_use)) == [(8, 4), (100, 4)]
}

test "an object that's in no store, and whose name has been taken, is only counted" {
  trace = parse(prelude + "use a\ndrop a\nnew a A 100")
  expect trace.objects.map(object => object.size) == [100] and trace.steps.is_empty()
  expect (trace.allocated.objects, trace.allocated.bytes) == (2, 108)

  events = each(
    "",
    "hold a\ndrop a",
    "drop a\nuse a",
    "drop a\nhold a\ndrop a",
    "store a next null\ndrop a",
  )
  expect parse("{prelude}{events}\nnew a A").objects.size == 2
}

test "each object ends up with its own links" {
  trace = parse(
    prelude + "new b A\nstore b items[0] a\nstore a items[0] b\nstore a items[1] a\nstore a next b"
  )
  expect List.filled_by(2, i => trace.final_links(ObjectId(i)).map(link => Int(link.target)))
    == [[1, 1, 0], [0]]
}

test "rejects a bad event" {
  (event, message) = each(
    ("new b", "expected 'new OBJECT TYPE [BYTES]'"),
    ("new b A 8 8", "expected 'new OBJECT TYPE [BYTES]'"),
    ("new b B", "the type B hasn't been declared"),
    ("new b A 0", "'0' isn't a size from 1 to 2^63 - 1"),
    ("new b A 9223372036854775800", "the allocations add up to more than 2^63 - 1 bytes"),
    ("new null A", "an object can't be named null"),
    ("use", "expected 'use OBJECT'"),
    ("hold a a", "expected 'hold OBJECT'"),
    ("use b", "the object b hasn't been allocated"),
    ("store a next", "expected 'store OBJECT FIELD TARGET'"),
    ("store a next a a", "expected 'store OBJECT FIELD TARGET'"),
    ("store a back b", "the object b hasn't been allocated"),
    ("store a prev b", "the field A.prev hasn't been declared"),
    ("store b prev c", "the object b hasn't been allocated"),
    ("store a items b", "the object b hasn't been allocated"),
    ("store a [0] a", "the field A. hasn't been declared"),
    ("new b B\ntype B 8", "the type B hasn't been declared"),
    ("store a prev a", "the field A.prev hasn't been declared"),
    ("store a items a", "A.items is a collection, so it needs a key in brackets"),
    ("store a next[0] a", "A.next isn't a collection, so it takes no key"),
    ("store a items[] a", "'items[]' isn't a field or an element, such as next or items[3]"),
    ("store a items[0 a", "'items[0' isn't a field or an element, such as next or items[3]"),
  )
  expect error_in(prelude + event) == "3: {message}"

  // A line is read another way when plenty of text follows it. A later error doesn't hide it.
  expect error_in("{prelude}{event}\n{"use z\n".repeat(20)}type A 8\nmake") == "3: {message}"
}

test "rejects a drop with no hold" {
  expect error_in(prelude + "store a next a\ndrop a\ndrop a")
    == "5: the program has no hold on a to drop"
}
