// cycle-adviser [TRACE]
//
// Finds the cycles that leak from a reference-counted heap, and proposes fields to make weak.
import cli
import io
import system
import ./advice { advise }
import ./input { read_trace }
import ./problem { InvalidTrace }
import ./report

// Finds the rings that leak in a trace, and proposes which fields to make weak.
data Options {
  trace: cli.FileOrDash?,  // type declarations and events (default: standard input)
}

Options is cli.Cli { trace as "TRACE" }

fn run(options: Options) -> u8 {
  trace = read_trace(options.trace?.path())
  advice = advise(trace)
  io.with_stdout(add => report.write(trace, advice, add)) catch e {
    return report_error(3, "the output is incomplete: {e.text()}")
  }

  0
}

// Any control characters in the message are escaped.
fn report_error(exit_code: u8, message: Str) -> u8 {
  io.report(exit_code, "cycle-adviser: {system.unquoted_line(message)}")
}

fn main() -> u8 {
  options = cli.read<Options>("cycle-adviser") catch e { return cli.report(e) }
  run(options) catch e {
    match e {
      InvalidTrace(invalid) => report_error(1, "line {invalid.line}: {invalid.problem.message()}")
      io.Error(reason) => report_error(2, "{reason}")
    }
  }
}
