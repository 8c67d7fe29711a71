// These tests give the adviser random or damaged traces, without going through main. They compare
// each answer with the plain adviser's, or check it against the slow model.
import /src/advice { advise }
import /src/apps
import /src/main { editor }
import /src/model
import /src/parser { parse }
import /src/plain/adviser as plain
import /src/problem { InvalidTrace }
import /src/proofreader { expect_true_report }
import /src/report { report_text }

// Returns the report on a trace, or its error.
fn answer(input: [u8], chunk_lines: Int, field_limit: Int) -> Text {
  report_text(parse(input, chunk_lines), field_limit) catch invalid {
    "line {invalid.line}: {invalid.problem.message()}"
  }
}

test "answers as the plain adviser does, however the trace is cut up" (seed: u64, cut: u8) {
  app = apps.random_app(seed)
  for input in [
    copy app.bytes,
    apps.damaged(app, seed),
    model.random_program(seed).text().into_bytes(),
    model.random_caches(seed).text().into_bytes(),
  ] {
    expect answer(input, Int(cut) + 1, cut % 8) == plain.answer(input)
  }
}

test "answers as the plain adviser does on fixed apps, which reach every kind of advice" {
  var answers = List<Text>()
  for seed in 0..1200 {
    app = apps.random_app(u64(seed))
    answers.push(answer(app, 1 + seed, seed % 8))
    expect answers[seed] == plain.answer(app) and answers[seed].starts_with("Allocated")

    damaged = apps.damaged(app, u64(seed))
    expect answer(damaged, 1 + seed % 200, 32) == plain.answer(damaged)
  }

  for phrase in ["  5. ", "Caution", "can't be weak", "could be weak", "fixed.", "changes strand"] {
    expect answers.count(text => text.contains(phrase)) >= 5
  }
}

test "every line of one trace's report is true in the model" (seed: u64, cut: u8) {
  for program in [
    model.random_program(seed),
    model.program_reusing_names(seed),
    model.random_knots(seed),
    model.random_caches(seed),
  ] {
    expect_true_report(answer(program.text(), Int(cut) + 1, cut % 8), program)
  }
}

test "the report is true on fixed knots, whose changes often need several fields" {
  var joined = 0
  for seed in 0..300 {
    program = model.random_knots(u64(seed))
    report = answer(program.text(), 1 + seed % 100, seed % 8)
    expect_true_report(report, program)
    expect report == plain.answer(program.text())
    joined += report.lines().count(line => line.contains(" + ") and line.contains(": recovers"))
  }

  expect joined >= 200
}

test "the report is true on fixed programs that reuse names, and reach every kind of line" {
  var answers = List<Text>()
  for seed in 0..1500 {
    program = model.program_reusing_names(u64(seed))
    answers.push(answer(program.text(), 1 + seed % 100, seed % 8))
    expect_true_report(answers[seed], program)
  }

  for phrase in [
    "No rings leak",
    "Found no safe change",
    "  2. ",
    "Caution: this",
    "Caution: the",
    "2 rings of",
    "No rings are left",
    "can't be weak",
    "recovers no more",
    "only recovers",
    "fixed.",
    "changes strand",
  ] {
    expect answers.any(text => text.contains(phrase))
  }
}

test "the report is true on fixed programs with caches, where most changes strand something" {
  var answers = List<Text>()
  for seed in 0..1000 {
    program = model.random_caches(u64(seed))
    answers.push(answer(program.text(), 1 + seed % 100, seed % 8))
    expect_true_report(answers[seed], program)
    expect answers[seed] == plain.answer(program.text())
  }

  for phrase in ["Caution: this strands", "of the leak and strands"] {
    expect answers.count(text => text.contains(phrase)) >= 100
  }
}

// Changes one byte of a valid trace, or cuts the trace short there.
test "a damaged trace gets advice or an error, and never a panic" (position: u16, new_byte: u8?) {
  var input = copy editor
  index = Int(position) % input.size
  if new_byte is some(byte) { input[index] = byte } else { input.truncate(index) }

  _ = advise(parse(input)) catch InvalidTrace(invalid) {
    expect 1 <= invalid.line <= input.count(byte => byte == '\n') + 1
    return
  }
}
