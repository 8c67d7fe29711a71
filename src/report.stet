// Writes the findings as text.
import printf
import ./advice { Advice, ByRun }
import ./components { Group }
import ./obstacles { Obstacle }
import ./replay { UnsafeFree }
import ./rings { Hop }
import ./schema { FieldId }
import ./trace { Amount, Run, Trace }

pub fn write<E>(trace: Trace, advice: Advice, add: fn([u8]) fails E) {
  write_totals(trace, advice, add)
  if advice.by_run is some(by_run) { write_runs(trace, by_run, add) }
}

fn write_totals<E>(trace: Trace, advice: Advice, add: fn([u8]) fails E) {
  print(
    add,
    "Allocated {amount(trace.allocated)}. Left at the end: {bytes(advice.remaining_bytes)}.",
  )
  if advice.leaks.groups.is_empty() { return print(add, "No rings leak.") }

  print(add, "\nLeaked {amount(advice.leaks.total)}, in or held by these rings:")
  for group in advice.leaks.groups { print(add, "  {heading(trace, group)}") }

  write_changes(trace, advice, add)
  write_unfixed(trace, advice, add)
}

fn write_changes<E>(trace: Trace, advice: Advice, add: fn([u8]) fails E) {
  if advice.changes.is_empty() {
    if not advice.left_out.is_empty() { return print(add, "\n{left_out(advice)}") }
    return print(add, "\nFound no safe change that makes the leak smaller.")
  }

  print(add, "\nMake these fields weak:")
  for index, change in advice.changes {
    var line = "  {index + 1}. {titles(trace, change.fields)}: recovers {bytes(change.bytes)}"
    if advice.by_run is some(by_run) {
      count = by_run.testing_runs[index].with_commas()
      line.add(", tested by {count} of {counted(trace.runs.size, "run")}")
    }

    if change.bytes < advice.min_bytes { line.add(", kept for the larger changes") }
    print(add, line)
  }

  savings = advice.savings
  left = advice.remaining_bytes - savings.bytes
  print(add, "Recovered in all: {bytes(savings.bytes)}. Left at the end: {bytes(left)}.")
  for rise in advice.rises {
    sizes = "from {bytes(rise.before)} to {bytes(rise.after)}"
    print(add, "Caution: change {rise.place + 1} raises the leak {sizes}.")
  }

  if savings.freed_in_reach > 0 {
    objects = counted(savings.freed_in_reach, "object")
    print(
      add,
      "Caution: this frees {objects} that the program could still reach, but never uses again.",
    )
  }

  if savings.bytes > savings.leaked_bytes {
    reachable = bytes(savings.bytes - savings.leaked_bytes)
    print(add, "Caution: the total includes {reachable} still in reach at the end, and not leaked.")
  }

  if advice.stranded.objects > 0 {
    stranded = amount(advice.stranded)
    print(add, "Caution: this strands {stranded} that the program could still reach.")
  }

  if not advice.left_out.is_empty() { print(add, left_out(advice)) }
}

fn left_out(advice: Advice) -> Text {
  "Left out {counted(advice.left_out.size, "change")} under {bytes(advice.min_bytes)}."
}

fn write_unfixed<E>(trace: Trace, advice: Advice, add: fn([u8]) fails E) {
  if advice.unfixed.leaks.groups.is_empty() { return print(add, "\nNo rings are left.") }

  print(add, "\nLeft unfixed: {amount(advice.unfixed.leaks.total)}, in or held by these rings:")
  for index, group in advice.unfixed.leaks.groups {
    print(add, "  {heading(trace, group)}")
    for field in group.fields {
      print(add, "    {trace.schema.fields[field].title} {reason(trace, advice.obstacles[field])}.")
    }

    for hops in advice.unfixed.paths[index] { print(add, "    {path(trace, hops)}") }
  }
}

fn write_runs<E>(trace: Trace, by_run: ByRun, add: fn([u8]) fails E) {
  print(add, "\nBy run:")
  for index, run in trace.runs {
    (leaked, unfixed) = (bytes(by_run.leaked[index]), bytes(by_run.unfixed[index]))
    print(add, "  {name_of(run)}: leaked {leaked}, left unfixed {unfixed}")
  }
}

fn reason(trace: Trace, obstacle: Obstacle) -> Text {
  match obstacle {
    :fixed => "is declared fixed"
    :left_out => "is in a change that was left out"
    :unsafe(free) => "can't be weak: {unsafe_free(trace, free)}"
    :strands(recovered, stranded) => {
      effect = "recovers {bytes(recovered)} of the leak and strands {bytes(stranded)}"
      "could be weak, but that {effect}"
    }
    :no_gain => "could be weak, but that recovers no more of the leak"
    :other_gain(count) =>
      "could be weak, but only recovers {bytes(count)} that hadn't leaked before the changes"
    :new_ring => "is only on rings that the changes strand, so make them and run this again"
  }
}

fn unsafe_free(trace: Trace, free: UnsafeFree) -> Text {
  run = trace.run_of(free.object)
  freed = "{trace.describe(free.object)} would be freed at line {free.line - run.lines_before}"
  used = "is used at line {trace.objects[free.object].last_use - run.lines_before}"
  if trace.runs.size > 1 { "{freed}, but {used} of {name_of(run)}" } else { "{freed}, but {used}" }
}

// A file's name may even have a line feed in it.
fn name_of(run: Run) -> Text { printf.replace_control_chars(run.name) }

// The names come from the trace, and so might have a terminal's control characters in them.
fn print<E>(add: fn([u8]) fails E, lines: Str) {
  for line in lines.split('\n') {
    add(printf.replace_control_chars(line))
    add("\n")
  }
}

fn heading(trace: Trace, group: Group) -> Text {
  "{counted(group.rings.size, "ring")} of {titles(trace, group.fields)}: {amount(group.members)}"
}

fn path(trace: Trace, hops: [Hop]) -> Text {
  var text = if trace.runs.size > 1 { "{name_of(trace.run_of(hops[0].owner))}: " } else { "" }
  for hop in hops {
    text.add("{trace.name(hop.owner)} -{trace.schema.fields[hop.field].title}-> ")
  }

  text.add(trace.name(hops[0].owner))
  text
}

fn titles(trace: Trace, fields: [FieldId]) -> Text {
  fields.map(field => trace.schema.fields[field].title).join(" + ")
}

fn amount(of: Amount) -> Text { "{bytes(of.bytes)} in {counted(of.objects, "object")}" }

fn bytes(count: Int) -> Text { counted(count, "byte") }

fn counted(count: Int, noun: Str) -> Text {
  "{count.with_commas()} {noun}{if count == 1 { "" } else { "s" }}"
}
