import ./advice { advise }
import ./parser { parse }

// Returns the changes that stay, each with its figure. Each "; " stands for a line break, and the
// program ends by dropping every object but the root.
fn listed(text: Str, min_bytes: Int) -> List<Text> {
  names = text.split_text("; ").filter_map(line => line.strip_prefix("new ")?.cut(' ').0)
  drops = names.map(name => "drop {name}; ").join("")
  trace = parse("type T 8 a b c d keep[]:fixed; new root T; {text}{drops}".replace("; ", "\n"))
  advise(trace, min_bytes: min_bytes).changes.map(change => {
    "{change.fields.map(field => trace.schema.fields[field].title).join(" + ")} {change.bytes}"
  })
}

// Returns the lines for one object, which holds itself by this field.
fn ring(name: Str, bytes: Int, field: Str) -> Text {
  "new {name} T {bytes}; store {name} {field} {name}; "
}

fn holds(owner: Str, target: Str) -> Text { "store {owner} keep[{target}] {target}; " }

test "a small change stays if a large one would recover nothing without it" {
  rings = ring("x", 8, "a") + ring("y", 5000, "b") + ring("z", 9, "c")
  text = rings + holds("x", "y") + holds("y", "z")
  expect listed(text, 1) == ["T.a 8", "T.b 5000", "T.c 9"]
  expect listed(text, 5000) == ["T.a 8", "T.b 5000"]
  expect listed(text, 5001) == []
}

test "so does one that the small one needs in turn" {
  rings = ring("x", 8, "a") + ring("y", 9, "b") + ring("z", 5000, "c") + ring("w", 7, "d")
  expect listed(rings + holds("x", "y") + holds("y", "z"), 100) == ["T.a 8", "T.b 9", "T.c 5000"]
}

// T.a recovers little, but comes early in the list, since T.c needs it.
const led_by_a = ring("x", 8, "a") + ring("z", 990, "c") + holds("x", "z")

test "it stays if a large one would only recover less" {
  text = led_by_a + ring("y", 995, "b") + ring("w", 1, "b") + holds("x", "w")
  expect listed(text, 1) == ["T.a 8", "T.b 996", "T.c 990"]
  expect listed(text, 991) == ["T.a 8", "T.b 996"]
}

test "it goes if a large one can do its work, which then has a larger figure" {
  // Either T.a or T.b frees p and q, and so lets go of y.
  shared = "new p T; new q T; store p a q; store q b p; "
  text = led_by_a + shared + ring("y", 995, "b") + holds("p", "y")
  expect listed(text, 1) == ["T.a 24", "T.b 995", "T.c 990"]
  expect listed(text, 991) == ["T.b 1011"]
}

test "a helper that isn't needed goes, though another one is" {
  shared = "new p T; new q T; store p a q; store q b p; "
  needed = ring("w", 7, "d") + holds("w", "y")
  text = led_by_a + shared + ring("y", 995, "b") + holds("p", "y") + needed
  expect listed(text, 1) == ["T.d 7", "T.a 24", "T.b 995", "T.c 990"]
  expect listed(text, 991) == ["T.d 7", "T.b 1011"]
}
