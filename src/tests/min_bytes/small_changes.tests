// These tests are of which small changes stay with --min-bytes, for the sake of the large ones.
import /src/advice { advise }
import /src/parser { parse }
import /src/report { report_text }
import /src/trace { Trace }

// Each "; " stands for a line break, and the program ends by dropping every object but the root.
fn trace_of(text: Str) -> Trace {
  names = text.split_text("; ").filter_map(line => line.strip_prefix("new ")?.cut(' ').0)
  drops = names.map(name => "drop {name}; ").join("")
  parse(
    "type T 8 a b c d e f g h i j k l keep[]:fixed; new root T; {text}{drops}".replace("; ", "\n")
  )
}

// Returns the changes that stay, each with its figure.
fn listed(text: Str, min_bytes: Int) -> List<Text> {
  trace = trace_of(text)
  advise(trace, min_bytes: min_bytes).changes.map(change => {
    "{change.fields.map(field => trace.schema.fields[field].title).join(" + ")} {change.bytes}"
  })
}

// Returns the lines for one object, which holds itself by this field.
fn ring(name: Str, bytes: Int, field: Str) -> Text {
  "new {name} T {bytes}; store {name} {field} {name}; "
}

fn holds(owner: Str, target: Str) -> Text { "store {owner} keep[{target}] {target}; " }

test "a small change stays if a large one would recover nothing without it" {
  rings = ring("x", 8, "a") + ring("y", 5000, "b") + ring("z", 9, "c")
  text = rings + holds("x", "y") + holds("y", "z")
  expect listed(text, 1) == ["T.a 8", "T.b 5000", "T.c 9"]
  expect listed(text, 5000) == ["T.a 8", "T.b 5000"]
  expect listed(text, 5001) == []
}

test "a small change stays if another small one that stays needs it" {
  rings = ring("x", 8, "a") + ring("y", 9, "b") + ring("z", 5000, "c") + ring("w", 7, "d")
  expect listed(rings + holds("x", "y") + holds("y", "z"), 100) == ["T.a 8", "T.b 9", "T.c 5000"]
}

// T.a recovers little, but comes early in the list, since T.c needs it.
const led_by_a = ring("x", 8, "a") + ring("z", 990, "c") + holds("x", "z")

test "a small change stays if a large one would only recover less without it" {
  text = led_by_a + ring("y", 995, "b") + ring("w", 1, "b") + holds("x", "w")
  expect listed(text, 1) == ["T.a 8", "T.b 996", "T.c 990"]
  expect listed(text, 991) == ["T.a 8", "T.b 996"]
}

test "a small change goes if a large one can do its work, which then has a larger figure" {
  // Either T.a or T.b frees p and q, and so lets go of y.
  shared = "new p T; new q T; store p a q; store q b p; "
  text = led_by_a + shared + ring("y", 995, "b") + holds("p", "y")
  expect listed(text, 1) == ["T.a 24", "T.b 995", "T.c 990"]
  expect listed(text, 991) == ["T.b 1011"]
}

test "a small change that stays isn't marked as kept if its figure rises to the threshold" {
  first = ring("x", 8, "a") + ring("z", 995, "c") + ring("v", 995, "e") + holds("x", "z")
  shared = holds("x", "v") + "new p T; new q T; store p a q; store q b p; "
  text =
    first + shared + ring("y", 984, "b") + holds("p", "y") + ring("w", 1001, "d") + holds("y", "w")
  expect listed(text, 1).has("T.b 984")

  (min_bytes, ending) = each((1000, ""), (1001, ", kept for the larger changes"))
  expect report_text(trace_of(text), min_bytes: min_bytes)
    .contains("  1. T.b: recovers 1,000 bytes{ending}\n")
}

test "a helper that isn't needed goes, though another one is" {
  shared = "new p T; new q T; store p a q; store q b p; "
  needed = ring("w", 7, "d") + holds("w", "y")
  text = led_by_a + shared + ring("y", 995, "b") + holds("p", "y") + needed
  expect listed(text, 1) == ["T.d 7", "T.a 24", "T.b 995", "T.c 990"]
  expect listed(text, 991) == ["T.d 7", "T.b 1011"]
}

test "a small change stays if a large one would be needless without it" {
  // T.b frees p and q too. All that T.a has to itself is what T.c or T.d also holds.
  shared = "new p T 100; new q T 100; store p a q; store q b p; "
  own = ring("v", 60, "a") + "store v c v; " + ring("w", 60, "a") + "store w d w; "
  text = shared + ring("y", 100, "b") + own
  expect listed(text, 1) == ["T.a 200", "T.b 100", "T.c 60", "T.d 60"]
  expect listed(text, 100) == ["T.a 200", "T.b 100", "T.c 60"]
}

// The root holds a cache by these fields, one after another, and the cache holds itself.
fn cache(name: Str, bytes: Int, own_field: Str, path: [Str]) -> Text {
  var text = ring(name, bytes, own_field), owner = "root"
  for at, field in path {
    next = if at + 1 == path.size { "{name}" } else { "{name}{at}" }
    if next != name { text.add("new {next} T 1; ") }
    text.add("store {owner} {field} {next}; ")
    owner = next
  }

  text
}

test "a small change stays if a large one would otherwise strand more than it recovers" {
  // Most of what T.a recovers was in reach.
  in_reach = "new owner T; new blob T 5000; store owner a blob; " + holds("root", "owner")
  rings = ring("x", 20, "a") + ring("y", 8, "b") + ring("z", 7, "c") + holds("x", "z")
  text = in_reach + rings + cache("k", 50, "b", ["a"])
  expect listed(text, 1) == ["T.a 5020", "T.b 58", "T.c 7"]
  expect listed(text, 100) == ["T.a 5020", "T.b 58"]
}

test "a small change stays if a large one needs its help to pay for what it strands" {
  (bytes, expected) = each((99, ["T.a 101"].list()), (100, ["T.a 101", "T.b 60"].list()))
  text = ring("x", 100, "a") + ring("y", 60, "b") + cache("k", bytes, "keep[0]", ["a", "b"])
  expect listed(text, 100) == expected.map(line => "{line}")
}

const series = ring("x", 100, "a")
  + ring("y", 100, "b")
  + ring("z", 60, "c")
  + cache("k", 250, "keep[0]", ["a", "b", "c"])

test "a small change stays if the leak would grow without it, though each large one is needed" {
  expect listed(series + ring("w", 9, "d"), 100) == ["T.a 102", "T.b 100", "T.c 60"]
}

test "a small change goes if other changes make up for how the leak grows without it" {
  expect listed(series + ring("w", 100, "d"), 100) == ["T.a 102", "T.b 100", "T.d 100"]
}

test "a chain in which each field frees what the one before it strands stays whole" {
  count = each(2..12)
  fields = "abcdefghijkl".chars.map(letter => "{letter}")
  var text = "new owner T; new blob T 5000; store owner a blob; " + holds("root", "owner")
  for at in 0..count {
    text.add(ring("x{at}", 8, fields[at]))
    if at > 0 {
      text.add(cache("k{at}_", 100 + 20 * at, fields[at], [fields[at - 1]]))
    }
  }

  expect listed(text, 1).size == count and listed(text, 1000) == listed(text, 1)
}
