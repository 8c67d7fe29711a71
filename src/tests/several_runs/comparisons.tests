// These tests take several files from a fake disk to the report or the error. They compare
// that with the plain adviser's, or check it against the slow model.
import random
import system { FakeDisk }
import /src/apps
import /src/bad_file { BadFile, first_bad_run }
import /src/input { Input, read_trace }
import /src/model { Program }
import /src/plain/adviser as plain
import /src/proofreader { expect_true_of_runs }
import /src/report { report_text }

with Fs, Disk, FileInfo, FileControl = FakeDisk.new()

pub fn answer(files: [plain.File], chunk_size: Size, field_limit: Int, min_bytes: Int = 1) -> Text {
  for file in files { Fs.files[file.name] = copy file.bytes }
  inputs = files.map(file => {
    Input { name: file.name, path: "./{file.name}", is_types_file: file.is_types_file }
  })

  {
    trace = read_trace(inputs, chunk_size)
    report_text(trace, field_limit, min_bytes) catch invalid { fail first_bad_run(trace, invalid) }
  } catch bad {
    :invalid(invalid) = bad.fault else panic("the files can be read")
    place = if files.size > 1 { "{bad.name}: " } else { "" }
    "{place}line {invalid.line}: {invalid.problem.message()}"
  }
}

pub fn app_files(seed: u64) -> List<plain.File> {
  (types, runs) = apps.random_runs(seed, seed % 3 == 0)
  var files = List.filled_by(runs.size, at => plain.File { name: "run{at}", bytes: runs[at].bytes })
  if seed % 3 == 0 {
    files.insert(0, plain.File { name: "types", bytes: types.bytes, is_types_file: true })
  }

  files
}

// Damages some of the files, or gives them the last line of another.
fn damaged(take files: List<plain.File>, seed: u64) -> List<plain.File> {
  var rng = random.new(seed), result = copy files
  for edit file in result {
    if file.bytes.is_empty() or rng.chance(0.4) { continue }
    other = files[rng.below(files.size)].bytes.trim_end()
    file.bytes = if rng.chance(0.8) {
      apps.damaged(file.bytes.utf8_lossy(), u64(rng.below(1 << 40)))
    } else {
      concat([file.bytes, "\n", other.cut_last('\n').1 else other])
    }
  }

  result
}

test "answers as the plain adviser does, on valid and damaged runs" (seed: u64, cut: u8) {
  for files in [app_files(seed), damaged(app_files(seed), seed)] {
    expect answer(files, 16 * Int(cut) + 1, cut % 8) == plain.answer_files(files)
  }
}

test "does so on fixed runs, which reach every kind of answer" {
  var answers = List<Text>()
  for seed in 0..600 {
    valid = app_files(u64(seed))
    for files in [copy valid, damaged(valid, u64(seed))] {
      answers.push(answer(files, 100 + 7 * seed, seed % 8))
      expect answers.last() == plain.answer_files(files)
    }

    expect answers[2 * seed].starts_with("Allocated")
  }

  for phrase in [
    "tested by 1 of 4",
    "tested by 3 of 4",
    "No rings leak.\n\nBy run",
    " of run2.",
    "    run1: ",
    "can only declare types",
    "differently in types",
    "differently in run",
    "already declared",
    "hasn't been declared",
    "hasn't been allocated",
    "after it was freed",
    "hasn't been freed",
  ] {
    expect answers.any(text => text.contains(phrase))
  }
}

pub fn files_for(runs: [Program]) -> List<plain.File> {
  List.filled_by(runs.size, at => {
    plain.File { name: ["a", "b", "c"][at], bytes: runs[at].text().into_bytes() }
  })
}

pub fn proofread(runs: [Program], chunk_size: Size, field_limit: Int) -> Text {
  text = answer(files_for(runs), chunk_size, field_limit)
  expect_true_of_runs(text, runs)
  text
}

test "every line of the report is true in the model" (seed: u64, cut: u8) {
  _ = proofread(model.random_runs(seed), 16 * Int(cut) + 1, cut % 8)
}

test "that holds on fixed runs, which often rule out or strand what another would mend" {
  answers = List.filled_by(400, seed => proofread(model.random_runs(u64(seed)), 4096, seed % 8))
  for phrase in [
    "  2. ",
    "tested by 1 of",
    " of b.",
    " of c.",
    "Caution: this strands",
    "of the leak and strands",
  ] {
    expect answers.count(text => text.contains(phrase)) >= 5
  }
}

test "a file's name can't add a line to the report" {
  files = ["a\nb", "c"].map(name => plain.File { name, bytes: [] })
  expect answer(files, 100, 8).contains("By run:\n  a\u{fffd}b: leaked 0 bytes")
}
