// Finds the first file that's invalid or unreadable.
import io
import ./problem { InvalidTrace }
import ./replay { replay_as_declared }
import ./trace { Trace }

// The name is as it was given, and any lines are the file's own.
pub data BadFile { name: Text, fault: Fault }

pub type Fault = invalid(InvalidTrace) | unreadable(io.Error)

// Takes an error that a replay found in the trace, and returns it, or else an earlier run's.
pub fn first_bad_run(take trace: Trace, invalid: InvalidTrace) -> BadFile {
  index = trace.find_run(invalid.line) else panic("a replay only sees the lines of runs")
  run = trace.runs[index]
  bad = BadFile { name: run.name, fault: :invalid(invalid.counted_after(run.lines_before)) }
  bad_run_before(trace, index) else bad
}

// Only a replay can show that a run uses a freed object. So an error in the run at this index has
// to wait for a replay of those before it. That run and any later ones may be incomplete.
pub fn bad_run_before(take whole: Trace, index: Size) -> BadFile? {
  if index == 0 { return none }

  // With none of their steps, the later runs' objects are just never freed.
  var trace = whole
  run = copy trace.runs[index]
  trace.steps.truncate(run.first_step)
  trace.reused_names.retain(reuse => reuse.line <= run.lines_before)
  _ = replay_as_declared(trace) catch invalid { return first_bad_run(trace, invalid) }
  none
}
