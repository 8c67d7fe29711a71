// The adviser as it was before it was tuned, with one plain replay for each proposal. The tests
// hold the tuned one to its answers, so don't share code between the two.
import ./advice { Threshold, advise }
import ./parser { Parser }
import ./replay
import ./report
import ./schema { Schema }
import ./trace { Run }

pub data File { name: Text, bytes: List<u8>, is_types_file: Bool = false }

// Returns the report on a trace, or its error.
pub fn answer(input: [u8]) -> Text { answer_files([File { name: "-", bytes: input }]) }

// Each run is read and replayed by itself before the next is looked at, and keeps its own lines.
pub fn answer_files(files: [File], threshold: Threshold = Threshold {}) -> Text {
  var schema = Schema.new(), runs = List<Run>(), lines = 0
  for file in files {
    schema.start_file(file.name, file.is_types_file)
    var parser = Parser.new(schema, lines, runs.sum(run => run.trace.allocated_bytes()))
    {
      for line in file.bytes.split_inclusive('\n') {
        parser.read_line(line)
        lines += 1
      }

      trace = parser.finish()
      _ = replay.replay_as_declared(trace)
      schema = copy trace.schema
      if not file.is_types_file { runs.push(Run { name: file.name, trace }) }
    } catch invalid {
      place = if files.size > 1 { "{file.name}: " } else { "" }
      return "{place}line {invalid.line}: {invalid.problem.message()}"
    }
  }

  for edit run in runs { run.trace.schema = copy schema }
  var whole = copy runs[0].trace, output = List<u8>()
  for run in runs[1..] { whole.append(run.trace) }
  advice = advise(whole, threshold) catch _ { panic("each run is valid") }
  report.write(whole, runs, advice, piece => output.extend(piece))
  output.into_text_lossy()
}
