// The adviser as it was before it was tuned, with one plain replay for each proposal. The tests
// hold the tuned one to its answers, so don't share code between the two.
import ./advice { advise }
import ./parser { Parser }
import ./report

// Returns the report on a trace, or its error.
pub fn answer(input: [u8]) -> Text {
  var parser = Parser.new(), output = List<u8>()
  {
    for line in input.split_inclusive('\n') { parser.read_line(line) }
    trace = parser.finish()
    report.write(trace, advise(trace), piece => output.extend(piece))
  } catch invalid {
    return "line {invalid.line}: {invalid.problem.message()}"
  }

  output.into_text_lossy()
}
