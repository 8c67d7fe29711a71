// cycle-adviser [--types FILE] [--min-bytes N] [TRACE...]
//
// Finds the cycles that leak from a reference-counted heap, and proposes fields to make weak.
import cli
import io
import system
import ./advice { advise }
import ./bad_file { BadFile, first_bad_run }
import ./input { Input, read_trace }
import ./report

// Finds the rings that leak in traces, and proposes which fields to make weak in all of them.
data Options {
  types: cli.FileOrDash?,        // type declarations that every run knows
  min_bytes: MinBytes?,          // leave out changes that recover less, unless others need them
  traces: List<cli.FileOrDash>,  // one run's type declarations and events (default: standard input)
}

Options is cli.Cli {
  types as "--types FILE", min_bytes as "--min-bytes N", traces as "TRACE"
}

// An Int would also take a sign.
data MinBytes { count: Int }

MinBytes is Shown {
  fn text(self) -> Text { "{@count}" }
}

MinBytes is FromText {
  misfit = "must be in digits, from 1 to 9223372036854775807"

  fn read(text: Str) -> MinBytes? {
    count = try text.parse_digits(10)
    if count >= 1 { MinBytes { count } } else { none }
  }
}

fn Options.inputs(self) -> List<Input> {
  var inputs = List<Input>()
  if @types is some(file) {
    inputs.push(Input { name: file.text(), path: file.path(), is_types_file: true })
  }

  for file in @traces { inputs.push(Input { name: file.text(), path: file.path() }) }
  if @traces.is_empty() { inputs.push(Input { name: "-", path: none }) }
  inputs
}

fn run(take inputs: List<Input>, min_bytes: Int) -> u8 {
  trace = read_trace(inputs)
  advice = advise(trace, min_bytes: min_bytes) catch invalid { fail first_bad_run(trace, invalid) }
  io.with_stdout(add => report.write(trace, advice, add)) catch e {
    return report_error(3, "the output is incomplete: {e.text()}")
  }

  0
}

fn report_bad_file(bad: BadFile, is_only_file: Bool) -> u8 {
  match bad.fault {
    :invalid(invalid) => {
      file = if is_only_file { "" } else { "{bad.name}: " }
      report_error(1, "{file}line {invalid.line}: {invalid.problem.message()}")
    }
    :unreadable(error) if is_only_file => report_error(2, "{error}")
    :unreadable(error) => report_error(2, io.Error { ..error, path: bad.name }.unquoted())
  }
}

// Any control characters in the message are escaped.
fn report_error(exit_code: u8, message: Str) -> u8 {
  io.report(exit_code, "cycle-adviser: {system.unquoted_line(message)}")
}

fn main() -> u8 {
  options = cli.read<Options>("cycle-adviser", reject_repeats: true) catch e {
    return cli.report(e)
  }

  inputs = options.inputs()
  if inputs.count(input => input.path is none) > 1 {
    return cli.report(cli.invalid("cycle-adviser", "standard input can only be read once"))
  }

  is_only_file = inputs.size == 1
  run(inputs, options.min_bytes?.count else 1) catch bad { report_bad_file(bad, is_only_file) }
}
