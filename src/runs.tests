// These tests take several files from a fake disk to the report or the error.
import random
import system { FakeDisk }
import ./apps
import ./bad_file { BadFile, first_bad_run }
import ./input { Input, read_trace }
import ./model { Program }
import ./plain/advice as plain_advice
import ./plain/adviser as plain
import ./proofreader { Finding, expect_true_of_runs, expect_true_shortlist }
import ./report { report_text }

with Fs, Disk, FileInfo, FileControl = FakeDisk.new()

fn answer(files: [plain.File], chunk_size: Size, field_limit: Int, min_bytes: Int = 1) -> Text {
  for file in files { Fs.files[file.name] = copy file.bytes }
  inputs = files.map(file => {
    Input { name: file.name, path: "./{file.name}", is_types_file: file.is_types_file }
  })

  {
    trace = read_trace(inputs, chunk_size)
    report_text(trace, field_limit, min_bytes) catch invalid { fail first_bad_run(trace, invalid) }
  } catch bad {
    :invalid(invalid) = bad.fault else panic("the files can be read")
    place = if files.size > 1 { "{bad.name}: " } else { "" }
    "{place}line {invalid.line}: {invalid.problem.message()}"
  }
}

fn app_files(seed: u64) -> List<plain.File> {
  (types, runs) = apps.random_runs(seed, seed % 3 == 0)
  var files = List.filled_by(runs.size, at => plain.File { name: "run{at}", bytes: runs[at].bytes })
  if seed % 3 == 0 {
    files.insert(0, plain.File { name: "types", bytes: types.bytes, is_types_file: true })
  }

  files
}

// Damages some of the files, or gives them the last line of another.
fn damaged(take files: List<plain.File>, seed: u64) -> List<plain.File> {
  var rng = random.new(seed), result = copy files
  for edit file in result {
    if file.bytes.is_empty() or rng.chance(0.4) { continue }
    other = files[rng.below(files.size)].bytes.trim_end()
    file.bytes = if rng.chance(0.8) {
      apps.damaged(file.bytes.utf8_lossy(), u64(rng.below(1 << 40)))
    } else {
      concat([file.bytes, "\n", other.cut_last('\n').1 else other])
    }
  }

  result
}

test "answers as the plain adviser does, on valid and damaged runs" (seed: u64, cut: u8) {
  for files in [app_files(seed), damaged(app_files(seed), seed)] {
    expect answer(files, 16 * Int(cut) + 1, cut % 8) == plain.answer_files(files)
  }
}

test "does so on fixed runs, which reach every kind of answer" {
  var answers = List<Text>()
  for seed in 0..600 {
    valid = app_files(u64(seed))
    for files in [copy valid, damaged(valid, u64(seed))] {
      answers.push(answer(files, 100 + 7 * seed, seed % 8))
      expect answers.last() == plain.answer_files(files)
    }

    expect answers[2 * seed].starts_with("Allocated")
  }

  for phrase in [
    "tested by 1 of 4",
    "tested by 3 of 4",
    "No rings leak.\n\nBy run",
    " of run2.",
    "    run1: ",
    "can only declare types",
    "differently in types",
    "differently in run",
    "already declared",
    "hasn't been declared",
    "hasn't been allocated",
    "after it was freed",
    "hasn't been freed",
  ] {
    expect answers.any(text => text.contains(phrase))
  }
}

// Returns the titles of each change's fields, and its figure.
fn changes_in(text: Str) -> List<(List<Text>, Int)> {
  text.lines().filter_map(line => {
    (titles, rest) = line.cut_text(": recovers ")
    figure = try (try rest).cut(' ').0.replace(",", "").to_int()
    (titles.words().map(word => "{word}")[1..].filter(word => word != "+"), figure)
  })
}

// Every value of --min-bytes that's over 1 does the same as one of these, or leaves nothing out.
fn thresholds_for(usual: Str) -> List<Int> {
  Set.of(changes_in(usual).flat_map(((_, figure)) => [figure, figure + 1].list())).keys()
}

// Returns how many of the reports keep a small change.
fn compare_thresholds(files: [plain.File], field_limit: Int) -> Int {
  var count = 0
  for min_bytes in thresholds_for(answer(files, 4096, field_limit)) {
    text = answer(files, 4096, field_limit, min_bytes)
    staying = changes_in(text).flat_map(((titles, _)) => copy titles)
    expect text == plain.answer_files(files, plain_advice.Threshold { min_bytes, staying })
    count += Int(changes_in(text).any(((_, figure)) => figure < min_bytes))
  }

  count
}

test "leaves out what the plain adviser does, at every threshold" (seed: u64, cut: u8) {
  app = plain.File { name: "app", bytes: apps.random_app(seed).bytes }
  for files in [[app].list(), app_files(seed)] { _ = compare_thresholds(files, cut % 8) }
}

test "does so on fixed runs, in which a large change often needs a small one" {
  expect List.filled_by(300, seed => compare_thresholds(app_files(u64(seed)), seed % 8)).sum() >= 20
}

fn files_for(runs: [Program]) -> List<plain.File> {
  List.filled_by(runs.size, at => {
    plain.File { name: ["a", "b", "c"][at], bytes: runs[at].text().into_bytes() }
  })
}

fn proofread(runs: [Program], chunk_size: Size, field_limit: Int) -> Text {
  text = answer(files_for(runs), chunk_size, field_limit)
  expect_true_of_runs(text, runs)
  text
}

test "every line of the report is true in the model" (seed: u64, cut: u8) {
  _ = proofread(model.random_runs(seed), 16 * Int(cut) + 1, cut % 8)
}

test "that holds on fixed runs, which often rule out or strand what another would mend" {
  answers = List.filled_by(400, seed => proofread(model.random_runs(u64(seed)), 4096, seed % 8))
  for phrase in [
    "  2. ",
    "tested by 1 of",
    " of b.",
    " of c.",
    "Caution: this strands",
    "of the leak and strands",
  ] {
    expect answers.count(text => text.contains(phrase)) >= 5
  }
}

fn proofread_thresholds(runs: [Program], field_limit: Int) -> List<Finding> {
  usual = answer(files_for(runs), 4096, field_limit)
  thresholds_for(usual).map(min_bytes => {
    text = answer(files_for(runs), 4096, field_limit, min_bytes)
    expect_true_shortlist(text, usual, runs, min_bytes)
  })
}

test "at every threshold, the report is true and keeps the rules" (seed: u64, cut: u8) {
  _ = proofread_thresholds(model.random_runs(seed), cut % 8)
  for program in [model.random_knots(seed), model.random_caches(seed), model.random_program(seed)] {
    _ = proofread_thresholds([program], cut % 8)
  }
}

// shortlist.tests has the rare case in which every large change is needed, and yet the leak grows.
test "that holds on fixed programs, where a small change only stays if it has to" {
  set_time_limit(120s)
  var findings = List<Finding>()
  for seed in 0..300 {
    for program in [model.random_knots(u64(seed)), model.random_caches(u64(seed))] {
      findings.append(proofread_thresholds([program], seed % 8))
    }
  }

  expect findings.count(finding => finding.clash is some(:lower_figure)) >= 300
  expect findings.any(finding => finding.clash is some(:needless_field))
  expect not findings.any(finding => finding.has_spare_change)
}

// Returns the reports on one run and on two, at every threshold.
fn proofread_relays(seed: u64, field_limit: Int) -> List<Text> {
  var runs = [seed, seed +% 1].map(own => model.random_relay(own))
  widest = copy (runs.max_by(run => run.fields.size) else panic("there are some runs")).fields
  for edit run in runs { run.fields = copy widest }

  var texts = List<Text>()
  for count in 1..=2 {
    files = files_for(runs[..count])
    usual = proofread(runs[..count], 4096, field_limit)
    expect usual == plain.answer_files(files)
    for min_bytes in thresholds_for(usual) {
      text = answer(files, 4096, field_limit, min_bytes)
      _ = expect_true_shortlist(text, usual, runs[..count], min_bytes)
      texts.push(text)
    }
  }

  texts
}

test "each change that raises the leak has a caution with both sizes" (seed: u64, cut: u8) {
  set_time_limit(120s)
  _ = proofread_relays(seed, cut % 8)
}

test "that holds on fixed programs, in which the leak often rises on the way down" {
  set_time_limit(120s)
  answers = List.filled_by(150, seed => proofread_relays(u64(seed), seed % 8)).flatten()
  for phrase in ["change 1 raises", "change 3 raises", "tested by", "Left out"] {
    expect answers.count(text => text.contains(" raises ") and text.contains(phrase)) >= 3
  }

  expect answers.any(text => text.count(" raises ") >= 2)
}

test "a file's name can't add a line to the report" {
  files = ["a\nb", "c"].map(name => plain.File { name, bytes: [] })
  expect answer(files, 100, 8).contains("By run:\n  a\u{fffd}b: leaked 0 bytes")
}
