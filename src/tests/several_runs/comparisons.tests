// These tests take several files from a fake disk to the report or the error. They compare
// that with the plain adviser's, or check it against the slow model.
import random
import system { FakeDisk }
import /src/apps
import /src/model
import /src/plain/adviser as plain
import /src/tests/run_files { answer, app_files, proofread }

with Fs, Disk, FileInfo, FileControl = FakeDisk.new()

// Damages some of the files, or gives them the last line of another.
fn damaged(take files: List<plain.File>, seed: u64) -> List<plain.File> {
  var rng = random.new(seed), result = copy files
  for edit file in result {
    if file.bytes.is_empty() or rng.chance(0.4) { continue }
    other = files[rng.below(files.size)].bytes.trim_end()
    file.bytes = if rng.chance(0.8) {
      apps.damaged(file.bytes.utf8_lossy(), u64(rng.below(1 << 40)))
    } else {
      concat([file.bytes, "\n", other.cut_last('\n').1 else other])
    }
  }

  result
}

test "answers as the plain adviser does, on valid and damaged runs" (seed: u64, cut: u8) {
  for files in [app_files(seed), damaged(app_files(seed), seed)] {
    expect answer(files, 16 * Int(cut) + 1, cut % 8) == plain.answer_files(files)
  }
}

test "answers as the plain adviser does on fixed runs, which reach every kind of answer" {
  var answers = List<Text>()
  for seed in 0..600 {
    valid = app_files(u64(seed))
    for files in [copy valid, damaged(valid, u64(seed))] {
      answers.push(answer(files, 100 + 7 * seed, seed % 8))
      expect answers.last() == plain.answer_files(files)
    }

    expect answers[2 * seed].starts_with("Allocated")
  }

  for phrase in [
    "tested by 1 of 4",
    "tested by 3 of 4",
    "No rings leak.\n\nBy run",
    " of run2.",
    "    run1: ",
    "can only declare types",
    "differently in types",
    "differently in run",
    "already declared",
    "hasn't been declared",
    "hasn't been allocated",
    "after it was freed",
    "hasn't been freed",
  ] {
    expect answers.any(text => text.contains(phrase))
  }
}

test "every line of a report on several runs is true in the model" (seed: u64, cut: u8) {
  _ = proofread(model.random_runs(seed), 16 * Int(cut) + 1, cut % 8)
}

test "the report is true on fixed runs, which often rule out or strand what another would mend" {
  answers = List.filled_by(400, seed => proofread(model.random_runs(u64(seed)), 4096, seed % 8))
  for phrase in [
    "  2. ",
    "tested by 1 of",
    " of b.",
    " of c.",
    "Caution: this strands",
    "of the leak and strands",
  ] {
    expect answers.count(text => text.contains(phrase)) >= 5
  }
}

test "a file's name can't add a line to the report" {
  files = ["a\nb", "c"].map(name => plain.File { name, bytes: [] })
  expect answer(files, 100, 8).contains("By run:\n  a\u{fffd}b: leaked 0 bytes")
}
