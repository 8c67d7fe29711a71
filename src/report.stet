// Writes the findings as text.
import printf
import ./rings { Amount, Group, Hop, Leaks }
import ./schema { FieldId }
import ./trace { Trace }

pub fn write<E>(trace: Trace, remaining_bytes: Int, leaks: Leaks, add: fn([u8]) fails E) {
  allocated = Amount { objects: trace.objects.size, bytes: trace.allocated_bytes() }
  print(add, "Allocated {amount(allocated)}. Left at the end: {bytes(remaining_bytes)}.")
  if leaks.groups.is_empty() { return print(add, "No rings leak.") }

  print(add, "\nLeaked {amount(leaks.stranded)}, in or held by these rings:")
  for group in leaks.groups {
    print(add, "  {heading(trace, group)}")
    for hops in group.paths { print(add, "    {path(trace, hops)}") }
  }
}

// The names come from the trace, and so might have a terminal's control characters in them.
fn print<E>(add: fn([u8]) fails E, lines: Str) {
  for line in lines.split('\n') {
    add(printf.replace_control_chars(line))
    add("\n")
  }
}

fn heading(trace: Trace, group: Group) -> Text {
  "{counted(group.paths.size, "ring")} of {titles(trace, group.fields)}: {amount(group.members)}"
}

fn path(trace: Trace, hops: [Hop]) -> Text {
  var text = ""
  for hop in hops {
    text.add("{trace.name(hop.owner)} -{trace.schema.fields[hop.field].title}-> ")
  }

  text.add(trace.name(hops[0].owner))
  text
}

fn titles(trace: Trace, fields: [FieldId]) -> Text {
  fields.map(field => trace.schema.fields[field].title).join(" + ")
}

fn amount(of: Amount) -> Text { "{bytes(of.bytes)} in {counted(of.objects, "object")}" }

fn bytes(count: Int) -> Text { counted(count, "byte") }

fn counted(count: Int, noun: Str) -> Text {
  "{count.with_commas()} {noun}{if count == 1 { "" } else { "s" }}"
}
