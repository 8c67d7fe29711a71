// Writes the findings as text.
import printf
import ./advice { Advice, Obstacle }
import ./replay
import ./rings { Amount, Group, Hop }
import ./schema { FieldId }
import ./trace { Run, Trace }

pub fn write<E>(trace: Trace, runs: [Run], advice: Advice, add: fn([u8]) fails E) {
  write_totals(trace, runs, advice, add)
  if runs.size == 1 { return }

  print(add, "\nBy run:")
  weakened = advice.changes.flat_map(change => copy change.fields)
  for run in runs {
    (before, after) = (leak_of(run.trace, []), leak_of(run.trace, weakened))
    print(add, "  {run.name}: leaked {bytes(before)}, left unfixed {bytes(after)}")
  }
}

fn leak_of(alone: Trace, weakened: [FieldId]) -> Int {
  outcome = replay.replay(alone, weakened) catch _ { panic("the changes are safe in each run") }
  rings.find_leaks(alone, outcome, weakened).total.bytes
}

fn write_totals<E>(trace: Trace, runs: [Run], advice: Advice, add: fn([u8]) fails E) {
  allocated = Amount { objects: trace.objects.size, bytes: trace.allocated_bytes() }
  print(add, "Allocated {amount(allocated)}. Left at the end: {bytes(advice.remaining_bytes)}.")
  if advice.leaks.groups.is_empty() { return print(add, "No rings leak.") }

  print(add, "\nLeaked {amount(advice.leaks.total)}, in or held by these rings:")
  for group in advice.leaks.groups { print(add, "  {heading(trace, group)}") }

  write_changes(trace, runs, advice, add)
  write_unfixed(trace, runs, advice, add)
}

fn write_changes<E>(trace: Trace, runs: [Run], advice: Advice, add: fn([u8]) fails E) {
  left_out = "Left out {counted(advice.left_out.size, "change")} under {bytes(advice.min_bytes)}."
  if advice.changes.is_empty() and not advice.left_out.is_empty() {
    return print(add, "\n{left_out}")
  }

  if advice.changes.is_empty() {
    return print(add, "\nFound no safe change that makes the leak smaller.")
  }

  print(add, "\nMake these fields weak:")
  for index, change in advice.changes {
    count = runs.count(run => change.fields.all(field => run.trace.stored_fields.has(field)))
    tested = if runs.size > 1 { ", tested by {count} of {runs.size} runs" } else { "" }
    kept = if change.bytes < advice.min_bytes { ", kept for the larger changes" } else { "" }
    recovers = "recovers {bytes(change.bytes)}{tested}{kept}"
    print(add, "  {index + 1}. {titles(trace, change.fields)}: {recovers}")
  }

  savings = advice.savings
  left = advice.remaining_bytes - savings.bytes
  print(add, "Recovered in all: {bytes(savings.bytes)}. Left at the end: {bytes(left)}.")
  var made = List<FieldId>()
  for index, change in advice.changes {
    before = runs.sum(run => leak_of(run.trace, made))
    made.extend(change.fields)
    after = runs.sum(run => leak_of(run.trace, made))
    sizes = "from {bytes(before)} to {bytes(after)}"
    if after > before {
      print(add, "Caution: change {index + 1} raises the leak {sizes}.")
    }
  }

  if savings.freed_in_reach > 0 {
    objects = counted(savings.freed_in_reach, "object")
    print(
      add,
      "Caution: this frees {objects} that the program could still reach, but never uses again.",
    )
  }

  if savings.bytes > savings.leaked_bytes {
    reachable = bytes(savings.bytes - savings.leaked_bytes)
    print(add, "Caution: the total includes {reachable} still in reach at the end, and not leaked.")
  }

  if advice.stranded.objects > 0 {
    stranded = amount(advice.stranded)
    print(add, "Caution: this strands {stranded} that the program could still reach.")
  }

  if not advice.left_out.is_empty() { print(add, left_out) }
}

fn write_unfixed<E>(trace: Trace, runs: [Run], advice: Advice, add: fn([u8]) fails E) {
  if advice.unfixed.groups.is_empty() { return print(add, "\nNo rings are left.") }

  print(add, "\nLeft unfixed: {amount(advice.unfixed.total)}, in or held by these rings:")
  for group in advice.unfixed.groups {
    print(add, "  {heading(trace, group)}")
    for field in group.fields {
      why = reason(trace, advice.obstacles[field], runs.size > 1)
      print(add, "    {trace.schema.fields[field].title} {why}.")
    }

    for hops in group.paths {
      run = if runs.size > 1 { "{trace.objects[hops[0].owner].run}: " } else { "" }
      print(add, "    {run}{path(trace, hops)}")
    }
  }
}

fn reason(trace: Trace, obstacle: Obstacle, names_run: Bool) -> Text {
  match obstacle {
    :fixed => "is declared fixed"
    :left_out => "is in a change that was left out"
    :unsafe(free) => {
      freed = "{trace.describe(free.object)} would be freed at line {free.line}"
      object = trace.objects[free.object]
      run = if names_run { " of {object.run}" } else { "" }
      "can't be weak: {freed}, but is used at line {object.last_use}{run}"
    }
    :strands(recovered, stranded) => {
      effect = "recovers {bytes(recovered)} of the leak and strands {bytes(stranded)}"
      "could be weak, but that {effect}"
    }
    :no_gain => "could be weak, but that recovers no more of the leak"
    :other_gain(count) =>
      "could be weak, but only recovers {bytes(count)} that hadn't leaked before the changes"
    :new_ring => "is only on rings that the changes strand, so make them and run this again"
  }
}

// The names come from the trace, and so might have a terminal's control characters in them.
fn print<E>(add: fn([u8]) fails E, lines: Str) {
  for line in lines.split('\n') {
    add(printf.replace_control_chars(line))
    add("\n")
  }
}

fn heading(trace: Trace, group: Group) -> Text {
  "{counted(group.paths.size, "ring")} of {titles(trace, group.fields)}: {amount(group.members)}"
}

fn path(trace: Trace, hops: [Hop]) -> Text {
  var text = ""
  for hop in hops {
    text.add("{trace.name(hop.owner)} -{trace.schema.fields[hop.field].title}-> ")
  }

  text.add(trace.name(hops[0].owner))
  text
}

fn titles(trace: Trace, fields: [FieldId]) -> Text {
  fields.map(field => trace.schema.fields[field].title).join(" + ")
}

fn amount(of: Amount) -> Text { "{bytes(of.bytes)} in {counted(of.objects, "object")}" }

fn bytes(count: Int) -> Text { counted(count, "byte") }

fn counted(count: Int, noun: Str) -> Text {
  "{count.with_commas()} {noun}{if count == 1 { "" } else { "s" }}"
}
