// Checks each line of a printed report against the slow model. It shares no code with the adviser,
// and takes only the adviser's choices from the report: the fields, the object to blame, and which
// of the shortest paths to show.
import ./model { Memory, Program, Ring }

// The program is all the runs, joined. The lines that are left to read are last first, and the
// fields are those made weak so far.
type Proofreader {
  runs: List<Program>,
  program: Program,
  lines: List<Text>,
  weakened: List<Int> = [],
  min_bytes: Int = 1,
  changes: List<Change> = [],  // These have been read so far.
  usual: List<Change> = [],    // With --min-bytes, these are the changes without it.
}

data Change { fields: List<Int>, bytes: Int }

const kept_mark = ", kept for the larger changes"

pub fn expect_true_report(report: Str, program: Program) { expect_true_of_runs(report, [program]) }

// The runs are named a, b and so on.
pub fn expect_true_of_runs(report: Str, runs: [Program]) { _ = proofread(report, runs, 1, []) }

fn proofread(report: Str, runs: [Program], min_bytes: Int, usual: [Change]) -> Proofreader {
  lines = report.lines().map(line => "{line}").reversed()
  var reader = Proofreader { runs, program: model.joined(runs), lines, min_bytes, usual }
  reader.read_report()
  if runs.size > 1 { reader.read_runs() }
  expect reader.lines == []
  reader
}

// What the large changes would get wrong by themselves.
pub type Clash = lower_figure | needless_field | no_smaller_leak

// The report has a spare change if it could have left out one more by itself.
pub data Finding { clash: Clash?, has_spare_change: Bool }

// Checks a report with --min-bytes, given the one without.
pub fn expect_true_shortlist(
  report: Str,
  usual_report: Str,
  runs: [Program],
  min_bytes: Int,
) -> Finding {
  usual = proofread(usual_report, runs, 1, []).changes
  reader = proofread(report, runs, min_bytes, usual)
  kept = usual.filter(change => not reader.left_out().has(change))
  large = usual.filter(change => change.bytes >= min_bytes)
  if kept == usual { expect report.replace(kept_mark, "") == usual_report }

  expect reader.changes.map(change => copy change.fields) == kept.map(change => copy change.fields)
  expect large.all(change => kept.has(change)) and reader.clash_in(kept) is none
  clash = reader.clash_in(large)
  if clash is none { expect kept == large }

  has_spare_change = kept.any(small => {
    small.bytes < min_bytes and reader.clash_in(kept.filter(other => other != small)) is none
  })

  Finding { clash, has_spare_change }
}

fn Proofreader.left_out(self) -> List<Change> {
  @usual.filter(change => not @changes.any(listed => listed.fields == change.fields))
}

fn Proofreader.clash_in(self, changes: [Change]) -> Clash? {
  var fields = List<Int>()
  for change in changes {
    before = bytes_left(@program.run(fields) else panic("the changes are safe"))
    fields.extend(change.fields)
    after = bytes_left(@program.run(fields) else panic("the changes are safe"))
    if before - after < change.bytes { return :lower_figure }
  }

  if not fields.all(field => @is_needed(field, fields)) { return :needless_field }
  if fields.is_empty() or leak_with(@program, fields) < leak_with(@program, []) { return none }
  :no_smaller_leak
}

fn run_name(index: Int) -> Text { "{Char(u8('a' + index))}" }

// Returns the name of an object's run, and how many of the joined program's events come before it.
fn Proofreader.run_of(self, id: Int) -> (Text, Int) {
  var index = 0
  while @runs[..=index].sum(run => run.names.size) <= id { index += 1 }
  (run_name(index), @runs[..index].sum(run => run.events.size))
}

// Each run is replayed alone here.
fn Proofreader.read_runs(edit self) {
  expect @next() == ""
  expect @next() == "By run:"
  var total_before = 0, total_after = 0
  for index, run in copy @runs {
    (before, after) = (leak_with(run, []), leak_with(run, @weakened))
    expect @next() == "  {run_name(index)}: leaked {bytes(before)}, left unfixed {bytes(after)}"
    total_before += before
    total_after += after
  }

  expect total_before == leak_with(@program, []) and total_after == leak_with(@program, @weakened)
}

fn leak_with(program: Program, weakened: [Int]) -> Int {
  bytes_leaked(program.run(weakened) else panic("a change is unsafe"))
}

fn Proofreader.tested_by(self, fields: [Int]) -> Text {
  count = @runs.count(run => fields.all(field => {
    run.events.any(event => event is :store(slot, some(_)) and slot.field == field)
  }))

  if @runs.size > 1 { ", tested by {count} of {@runs.size} runs" } else { "" }
}

fn Proofreader.next(edit self) -> Text { @lines.pop() else "the report ends too soon" }

fn Proofreader.heap(self) -> Memory { @program.run(@weakened) else panic("a change is unsafe") }

fn Proofreader.read_report(edit self) {
  heap = @heap()
  allocated = amount(heap, List.filled_by(heap.objects.size, id => id))
  expect @next() == "Allocated {allocated}. Left at the end: {bytes(bytes_left(heap))}."
  if heap.rings().is_empty() {
    expect @next() == "No rings leak."
    return
  }

  expect @next() == ""
  expect @next() == "Leaked {amount(heap, heap.leaked())}, in or held by these rings:"
  for group in groups(heap) { expect @next() == "  {@heading(heap, group)}" }

  expect @next() == ""
  if @lines.last() == "Found no safe change that makes the leak smaller." {
    _ = @next()
    expect @usual.is_empty()
  } else if @lines.last() == "Make these fields weak:" or @usual.is_empty() {
    @read_changes(heap)
    @read_rises()
    @read_cautions(heap)
  }

  if not @left_out().is_empty() {
    count = @left_out().size.with_noun("change", "changes")
    expect @next() == "Left out {count} under {bytes(@min_bytes)}."
  }

  expect @next() == ""
  @read_unfixed(heap)
}

fn Proofreader.read_changes(edit self, before: Memory) {
  expect @next() == "Make these fields weak:"
  var left = bytes_left(before), number = 0
  while @lines.last() is some(peeked) and peeked.starts_with("  ") {
    line = @next()
    fields = line.words().filter_map(word => @field_titled(word.trim_suffix(":")))
    if @usual.is_empty() { @expect_inseparable(fields) }
    @weakened.extend(fields)
    number += 1
    expect @runs.all(run => run.run(@weakened) is not none)
    figure = left - bytes_left(@heap())
    ending = "{@tested_by(fields)}{if figure < @min_bytes { kept_mark } else { "" }}"
    expect line == "  {number}. {@titles(fields)}: recovers {bytes(figure)}{ending}"
    @changes.push(Change { fields, bytes: figure })
    left = bytes_left(@heap())
  }

  expect number > 0
  expect @next()
    == "Recovered in all: {bytes(bytes_left(before) - left)}. Left at the end: {bytes(left)}."

  expect bytes_leaked(@heap()) < bytes_leaked(before)
  for field in @weakened {
    expect @program.fields[field].modifier == "" and is_on_ring(before, field)
    expect @is_needed(field, @weakened)
  }
}

// Without this one of these safe fields, less of the leak is recovered, and more bytes leak.
fn Proofreader.is_needed(self, field: Int, weakened: [Int]) -> Bool {
  others = weakened.filter(other => other != field)
  [some(with_it), some(without)] =
    [@program.run(weakened), @program.run(others)] else panic("the fields are safe")
  @leak_recovered(others) < @leak_recovered(weakened)
    and bytes_leaked(without) > bytes_leaked(with_it)
}

// On top of the changes above it, a change recovers some of the leak, and no part of it does.
fn Proofreader.expect_inseparable(self, fields: [Int]) {
  so_far = @leak_recovered(@weakened)
  expect @leak_recovered(copy @weakened + fields) > so_far
  for field in fields {
    expect @leak_recovered(copy @weakened + fields.filter(other => other != field)) == so_far
  }
}

fn Proofreader.leak_recovered(self, weakened: [Int]) -> Int {
  before = @program.run([]) else panic("the program is valid")
  after = @program.run(weakened) else panic("the fields are safe")
  before.bytes_of(before.leaked().filter(id => not after.survivors().has(id)))
}

// Whoever stops after a change that made the leak larger has been told. Each run is replayed alone.
fn Proofreader.read_rises(edit self) {
  sizes = List.filled_by(@changes.size + 1, count => {
    made = @changes[..count].flat_map(change => copy change.fields)
    @runs.sum(run => leak_with(run, made))
  })

  for number in 1..sizes.size {
    (before, after) = (sizes[number - 1], sizes[number])
    if after <= before { continue }
    expect @next()
      == "Caution: change {number} raises the leak from {bytes(before)} to {bytes(after)}."
  }
}

fn Proofreader.read_cautions(edit self, before: Memory) {
  after = @heap()
  var freed_in_reach = 0
  for id, out_of_reach_at in @program.out_of_reach_at() {
    freed_at = after.objects[id].freed_at else continue
    if freed_at < (out_of_reach_at else Int.max_value()) { freed_in_reach += 1 }
  }

  if freed_in_reach > 0 {
    objects = freed_in_reach.with_noun("object", "objects")
    expect @next()
      == "Caution: this frees {objects} that the program could still reach, but never uses again."
  }

  in_reach = bytes_left(before) - bytes_left(after) - @leak_recovered(@weakened)
  if in_reach > 0 {
    expect @next()
      == "Caution: the total includes {bytes(in_reach)} still in reach at the end, and not leaked."
  }

  stranded = after.stranded_since(before)
  if not stranded.is_empty() {
    expect @next()
      == "Caution: this strands {amount(after, stranded)} that the program could still reach."
  }
}

fn Proofreader.read_unfixed(edit self, before: Memory) {
  heap = @heap()
  if heap.rings().is_empty() {
    expect @next() == "No rings are left."
    return
  }

  expect @next() == "Left unfixed: {amount(heap, heap.leaked())}, in or held by these rings:"
  for group in groups(heap) {
    expect @next() == "  {@heading(heap, group)}"
    for field in group[0].fields { @read_reason(before, field) }
    for ring in group { @read_path(heap, ring) }
  }
}

fn Proofreader.read_reason(edit self, before: Memory, field: Int) {
  line = @next()
  reason = line.strip_prefix("    {@title(field)} ") else line[..]
  with_field = copy @weakened + [field]
  if @program.fields[field].modifier == ":fixed" {
    expect reason == "is declared fixed."
  } else if @left_out().any(change => change.fields.has(field)) {
    expect reason == "is in a change that was left out."
  } else if @program.run(with_field) is none {
    expect @first_unsafe_frees(with_field).any(free => reason == "can't be weak: {free}.")
  } else if is_on_ring(before, field) {
    after = @program.run(with_field) else panic("it's safe")
    recovered = @leak_recovered(with_field) - @leak_recovered(@weakened)

    // A safe field is only left if it, or another, would be needless. But nothing is proposed in
    // place of a change that's left out.
    if @left_out().is_empty() {
      expect not with_field.all(each => @is_needed(each, with_field))
    }

    // Whatever a safe field would recover, the reason mustn't deny it.
    gain = bytes_left(@heap()) - bytes_left(after)
    expect reason
      == if recovered > 0 {
        stranded = bytes(after.bytes_of(after.stranded_since(@heap())))
        "could be weak, but that recovers {bytes(recovered)} of the leak and strands {stranded}."
      } else if gain == 0 {
        "could be weak, but that recovers no more of the leak."
      } else {
        "could be weak, but only recovers {bytes(gain)} that hadn't leaked before the changes."
      }
  } else {
    expect reason == "is only on rings that the changes strand, so make them and run this again."
  }
}

// Describes each object that's freed too soon, at the first line where any is.
fn Proofreader.first_unsafe_frees(self, weakened: [Int]) -> List<Text> {
  last_uses = @program.last_uses()
  var frees = List<Text>(), line = @program.line_of(0)
  while frees.is_empty() {
    for id, object in @program.run_to(weakened, line).objects {
      if object.freed_at != line or last_uses[id] <= line { continue }
      name = "T{object.type_index} {@program.names[id]}"
      (run, before) = @run_of(id)
      used =
        "is used at line {last_uses[id] - before}{if @runs.size > 1 { " of {run}" } else { "" }}"
      frees.push("{name} would be freed at line {line - before}, but {used}")
    }

    line += 1
  }

  frees
}

// A path goes from the ring's oldest object back to it, by strong references, in the fewest hops.
fn Proofreader.read_path(edit self, heap: Memory, ring: Ring) {
  line = @next()
  var words = line.words().list()
  if @runs.size > 1 { expect words.remove(0) == "{@run_of(ring.members[0]).0}:" }
  expect words.size == 2 * heap.shortest_cycle(ring.members[0]) + 1
  expect words[0] == @program.names[ring.members[0]] and words[words.size - 1] == words[0]
  for at in 0..words.size - 1 by 2 {
    expect heap.slots.any((slot, target) => {
      ring.members.has(slot.owner)
        and words[at] == @program.names[slot.owner]
        and words[at + 1] == "-{@title(slot.field)}->"
        and words[at + 2] == @program.names[target]
    })
  }
}

// The largest group comes first, and of two that tie, the one with the older ring.
fn groups(heap: Memory) -> List<List<Ring>> {
  var by_fields = Map<List<Int>, List<Ring>>()
  for ring in heap.rings() { by_fields.get_or_insert(ring.fields, []).push(ring) }
  by_fields.values().sorted_by(group => -heap.bytes_of(members(group)))
}

fn members(group: [Ring]) -> List<Int> { group.flat_map(ring => copy ring.members) }

fn is_on_ring(heap: Memory, field: Int) -> Bool { heap.rings().any(ring => ring.fields.has(field)) }

fn Proofreader.heading(self, heap: Memory, group: [Ring]) -> Text {
  rings = group.size.with_noun("ring", "rings")
  "{rings} of {@titles(group[0].fields)}: {amount(heap, members(group))}"
}

fn Proofreader.title(self, field: Int) -> Text { "T{@program.fields[field].owner}.f{field}" }

fn Proofreader.titles(self, fields: [Int]) -> Text {
  fields.map(field => @title(field)).join(" + ")
}

fn Proofreader.field_titled(self, word: Str) -> Int? {
  List.filled_by(@program.fields.size, field => @title(field)).find_where(title => title == word)
}

fn bytes_left(heap: Memory) -> Int { heap.bytes_of(heap.survivors()) }

fn bytes_leaked(heap: Memory) -> Int { heap.bytes_of(heap.leaked()) }

fn amount(heap: Memory, ids: [Int]) -> Text {
  "{bytes(heap.bytes_of(ids))} in {ids.size.with_noun("object", "objects")}"
}

fn bytes(count: Int) -> Text { count.with_noun("byte", "bytes") }
