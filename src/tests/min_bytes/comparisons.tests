// These tests try --min-bytes at every threshold that makes a difference, on random runs. They
// compare each report with the plain adviser's, or check it against the slow model.
import system { FakeDisk }
import /src/apps
import /src/model { Program }
import /src/plain/advice as plain_advice
import /src/plain/adviser as plain
import /src/proofreader { Finding, expect_true_shortlist }
import /src/tests/run_files { answer, app_files, files_for, proofread }

with Fs, Disk, FileInfo, FileControl = FakeDisk.new()

// Returns the titles of each change's fields, and its figure.
fn changes_in(text: Str) -> List<(List<Text>, Int)> {
  text.lines().filter_map(line => {
    (titles, rest) = line.cut_text(": recovers ")
    figure = try (try rest).cut(' ').0.replace(",", "").to_int()
    (titles.words().map(word => "{word}")[1..].filter(word => word != "+"), figure)
  })
}

// Every value of --min-bytes that's over 1 does the same as one of these, or leaves nothing out.
fn thresholds_for(usual: Str) -> List<Int> {
  Set.of(changes_in(usual).flat_map(((_, figure)) => [figure, figure + 1].list())).keys()
}

// Returns how many of the reports keep a small change.
fn compare_thresholds(files: [plain.File], field_limit: Int) -> Int {
  var count = 0
  for min_bytes in thresholds_for(answer(files, 4096, field_limit)) {
    text = answer(files, 4096, field_limit, min_bytes)
    staying = changes_in(text).flat_map(((titles, _)) => copy titles)
    expect text == plain.answer_files(files, plain_advice.Threshold { min_bytes, staying })
    count += Int(changes_in(text).any(((_, figure)) => figure < min_bytes))
  }

  count
}

test "leaves out what the plain adviser does, at every threshold" (seed: u64, cut: u8) {
  app = plain.File { name: "app", bytes: apps.random_app(seed).bytes }
  for files in [[app].list(), app_files(seed)] { _ = compare_thresholds(files, cut % 8) }
}

test "leaves out what the plain adviser does on fixed runs, which often need a small change" {
  expect List.filled_by(300, seed => compare_thresholds(app_files(u64(seed)), seed % 8)).sum() >= 20
}

fn proofread_thresholds(runs: [Program], field_limit: Int) -> List<Finding> {
  usual = answer(files_for(runs), 4096, field_limit)
  thresholds_for(usual).map(min_bytes => {
    text = answer(files_for(runs), 4096, field_limit, min_bytes)
    expect_true_shortlist(text, usual, runs, min_bytes)
  })
}

test "at every threshold, the report is true and keeps the rules" (seed: u64, cut: u8) {
  _ = proofread_thresholds(model.random_runs(seed), cut % 8)
  for program in [model.random_knots(seed), model.random_caches(seed), model.random_program(seed)] {
    _ = proofread_thresholds([program], cut % 8)
  }
}

// small_changes.tests has the rare case in which each large change is needed, yet the leak grows.
test "on fixed programs, each threshold's report is true, and has no small change to spare" {
  set_time_limit(120s)
  var findings = List<Finding>()
  for seed in 0..300 {
    for program in [model.random_knots(u64(seed)), model.random_caches(u64(seed))] {
      findings.append(proofread_thresholds([program], seed % 8))
    }
  }

  expect findings.count(finding => finding.clash is some(:lower_figure)) >= 300
  expect findings.any(finding => finding.clash is some(:needless_field))
  expect not findings.any(finding => finding.has_spare_change)
}

// Returns the reports on one run and on two, at every threshold.
fn proofread_relays(seed: u64, field_limit: Int) -> List<Text> {
  var runs = [seed, seed +% 1].map(own => model.random_relay(own))
  widest = copy (runs.max_by(run => run.fields.size) else panic("there are some runs")).fields
  for edit run in runs { run.fields = copy widest }

  var texts = List<Text>()
  for count in 1..=2 {
    files = files_for(runs[..count])
    usual = proofread(runs[..count], 4096, field_limit)
    expect usual == plain.answer_files(files)
    for min_bytes in thresholds_for(usual) {
      text = answer(files, 4096, field_limit, min_bytes)
      _ = expect_true_shortlist(text, usual, runs[..count], min_bytes)
      texts.push(text)
    }
  }

  texts
}

test "each change that raises the leak has a caution with both sizes" (seed: u64, cut: u8) {
  set_time_limit(120s)
  _ = proofread_relays(seed, cut % 8)
}

test "each rise has its caution on fixed programs, in which the leak often rises on the way down" {
  set_time_limit(120s)
  answers = List.filled_by(150, seed => proofread_relays(u64(seed), seed % 8)).flatten()
  for phrase in ["change 1 raises", "change 3 raises", "tested by", "Left out"] {
    expect answers.count(text => text.contains(" raises ") and text.contains(phrase)) >= 3
  }

  expect answers.any(text => text.count(" raises ") >= 2)
}
