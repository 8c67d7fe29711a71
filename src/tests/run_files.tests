// Helpers for the tests that read their runs from files.
import system { FakeDisk }
import /src/apps
import /src/bad_file { first_bad_run }
import /src/input { Input, read_trace }
import /src/model { Program }
import /src/plain/adviser as plain
import /src/proofreader { expect_true_of_runs }
import /src/report { report_text }

with Fs, Disk, FileInfo, FileControl = FakeDisk.new()

pub fn answer(files: [plain.File], chunk_size: Size, field_limit: Int, min_bytes: Int = 1) -> Text {
  for file in files { Fs.files[file.name] = copy file.bytes }
  inputs = files.map(file => {
    Input { name: file.name, path: "./{file.name}", is_types_file: file.is_types_file }
  })

  {
    trace = read_trace(inputs, chunk_size)
    report_text(trace, field_limit, min_bytes) catch invalid { fail first_bad_run(trace, invalid) }
  } catch bad {
    :invalid(invalid) = bad.fault else panic("the files can be read")
    place = if files.size > 1 { "{bad.name}: " } else { "" }
    "{place}line {invalid.line}: {invalid.problem.message()}"
  }
}

pub fn app_files(seed: u64) -> List<plain.File> {
  (types, runs) = apps.random_runs(seed, seed % 3 == 0)
  var files = List.filled_by(runs.size, at => plain.File { name: "run{at}", bytes: runs[at].bytes })
  if seed % 3 == 0 {
    files.insert(0, plain.File { name: "types", bytes: types.bytes, is_types_file: true })
  }

  files
}

pub fn files_for(runs: [Program]) -> List<plain.File> {
  List.filled_by(runs.size, at => {
    plain.File { name: ["a", "b", "c"][at], bytes: runs[at].text().into_bytes() }
  })
}

pub fn proofread(runs: [Program], chunk_size: Size, field_limit: Int) -> Text {
  text = answer(files_for(runs), chunk_size, field_limit)
  expect_true_of_runs(text, runs)
  text
}
