import random
import ./plain/adviser as plain
import ./report { report_on_runs }

// A report prints a control character, or a direction mark, as U+FFFD.
const letters = ["a", "a", ".", ".", ".", "é", "\u{1}", "\u{202e}", "\u{fffd}"]

fn printed(name: Str) -> Text {
  name.replace("\u{1}", "\u{fffd}").replace("\u{202e}", "\u{fffd}")
}

fn random_names(edit rng: random.Rng, count: Int) -> List<Text> {
  var names = Set<Text>()
  for _ in 0..count {
    names.add(List.filled_by(1 + rng.below(2), _ => letters[rng.below(letters.size)]).join(""))
  }

  names.keys()
}

// Declares some types in two files. Returns those, and the first error if there's one.
fn random_files(seed: u64) -> (List<Text>, Text?) {
  var rng = random.new(seed), files: List<Text> = ["", ""], titles = List<Text>()
  var error: Text? = none
  for at, name in random_names(edit rng, 5) {
    (file, line) = (Int(at >= 2), 1 + files[Int(at >= 2)].count("\n"))
    var declaration = "type {name} 8", rings = ""
    for field in random_names(edit rng, 2) {
      title = printed("{name}.{field}")
      if titles.has(title) and error is none {
        error = "{["a", "b"][file]}: line {line}: two fields would be called {title}"
      }

      (object, is_keyed) = ("o{titles.size}", rng.chance(0.3))
      titles.push(title)
      declaration.add(" {field}{if is_keyed { "[]" } else { "" }}")
      declaration.add(["", "", ":weak", ":fixed"][rng.below(4)])
      slot = "{field}{if is_keyed { "[0]" } else { "" }}"
      rings.add("new {object} {name}\nstore {object} {slot} {object}\ndrop {object}\n")
    }

    files[file].add("{declaration}\n{rings}")
  }

  (files, error)
}

// Returns the report on two runs, or their error.
fn answer(files: [Text]) -> Text {
  report_on_runs(files) catch invalid {
    in_first = files[0].count("\n")
    place = if invalid.line > in_first {
      "b: line {invalid.line - in_first}"
    } else {
      "a: line {invalid.line}"
    }

    "{place}: {invalid.problem.message()}"
  }
}

// Each field is on a ring of its own, so each ring has to have a different name.
fn expect_own_names(seed: u64) -> Text {
  (files, error) = random_files(seed)
  text = answer(files)
  names = text.cut_text("\n\nLeft unfixed").0
    .lines()
    .filter_map(line => line.strip_prefix("  1 ring of ")?.cut(':').0)
  expect Set.of(names.map(name => "{name}")).size == names.size
  expect if error is some(message) { text == message } else { text.starts_with("Allocated") }
  expect text == plain.answer_files([0, 1].map(at => plain.File {
    name: ["a", "b"][at],
    bytes: files[at].bytes,
  }))

  text
}

test "a name in a report means one field, and only a second use of one is refused" (seed: u64) {
  _ = expect_own_names(seed)
}

test "a name means one field on fixed names, which clash by dots or control characters" {
  answers = List.filled_by(3000, seed => expect_own_names(u64(seed)))
  errors = answers.filter(text => text.contains("two fields would be called"))
  expect errors.count(text => not text.contains("\u{fffd}")) >= 20
  expect errors.count(text => text.contains("\u{fffd}") and text.count(".") == 1) >= 20
  expect answers.size - errors.size >= 500
}
