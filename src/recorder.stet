// Compiles a trace's batches, in order, into a Trace.
import hint
import parallel
import ./batch { Batch, Event, absent }
import ./buckets { Buckets }
import ./collections { Collections, Element }
import ./index_table { IndexTable, hash_of }
import ./names { Name, Spellings, no_name }
import ./problem { InvalidTrace, Problem }
import ./schema { ByteCount, Declaration, FieldId, Schema, TypeId }
import ./trace {
  Line, Link, NameReuse, Object, ObjectId, Step, Trace, Unlink, UnlinkId, large_size,
}

// This lets lines, objects and references all be numbered in 32 bits.
const max_lines = 1 << 30

// An object has a slot for each of these fields, which are those that aren't weak or keyed.
data Layout { declared_at: Line, bytes: ByteCount, slot_fields: List<FieldId> }

data FieldEntry { name: Name, owner: TypeId, slot: u32, is_keyed: Bool, is_weak: Bool }

// A slot holds 0 for null, or else its target plus 1, above a bit that says if the link is early.
type Slot = u32

// The lowest bit says if the program has ever let go of the object. The rest count its holds.
type Holds = u32

const one_hold: Holds = 2

pub type Recorder {
  trace: Trace,
  line_count: Line = 0,
  types_by_name: Map<Name, TypeId> = Map(),
  layouts: List<Layout> = [],
  field_entries: List<FieldEntry> = [],
  fields_by_name: IndexTable = IndexTable.new(16),
  objects_by_name: IndexTable = IndexTable.new(3),
  holds: List<Holds> = [],
  first_slots: List<Int> = [],
  slots: List<Slot> = [],
  collections: Collections = Collections.new(),
}

pub fn Recorder.new() -> Recorder { Recorder { trace: Trace {} } }

// A batch is added a stage at a time. A stage stops at the first error that's been found so far,
// and can replace it with an earlier one.
data Progress {
  base: Line,      // This is how many lines came before the batch.
  ids: List<u32>,  // Each mention's object is here once it's known.
  error: InvalidTrace? = none,
}

fn Progress.end(self) -> Int { @error?.line else Int.max_value() }

fn Progress.note(edit self, line: Int, take problem: Problem) {
  if line < @end() { @error = InvalidTrace { line, problem } }
}

pub fn Recorder.add(edit self, batch: Batch) {
  var progress = Progress { base: @line_count, ids: List.filled(batch.mentions.size, absent) }
  if Int(@line_count) + batch.line_count > max_lines {
    progress.note(max_lines + 1 - @line_count, :too_many_lines)
  }

  if batch.malformed is some(invalid) { progress.note(invalid.line, invalid.problem) }
  for (line, declaration) in batch.declarations {
    if line >= progress.end() { break }
    @declare(progress.base + line, declaration) catch problem { progress.note(line, problem) }
  }

  @allocate(batch, edit progress)
  @look_up_names(batch, edit progress)
  @apply_events(batch, edit progress)
  if progress.error is some(invalid) {
    fail InvalidTrace { ..invalid, line: progress.base + invalid.line }
  }

  for mention in batch.mentions {
    if mention.previous == absent { continue }
    @note_reuse(progress.base + mention.first_line, progress.ids[mention.previous])
  }

  @line_count += batch.line_count
}

fn Recorder.declare(edit self, line: Line, declaration: Declaration) {
  owner = TypeId(@trace.schema.types.size)
  @trace.schema.declare(declaration)
  @types_by_name[@trace.spellings.name_of(declaration.name)] = owner

  var slot_fields = List<FieldId>()
  for field in declaration.fields {
    (index, name) = (@field_entries.size, @trace.spellings.name_of(field.name))
    hash = hash_field(owner, name)
    @fields_by_name.set(@fields_by_name.find(hash, _ => false), hash, index)

    is_weak = field.strength is :weak
    @field_entries.push(FieldEntry {
      name,
      owner,
      slot: u32(slot_fields.size),
      is_keyed: field.is_keyed,
      is_weak,
    })

    if not is_weak and not field.is_keyed { slot_fields.push(FieldId(index)) }
  }

  @layouts.push(Layout { declared_at: line, bytes: declaration.bytes, slot_fields })
}

inline fn hash_field(owner: TypeId, name: Name) -> u64 {
  hash_of(name +% u64(Int(owner)).rotate_left(40))
}

// The program starts with one hold on each new object.
fn Recorder.allocate(edit self, batch: Batch, edit progress: Progress) {
  types = batch.type_names.map(name => {
    copy @types_by_name.get(@trace.spellings.adopt(name, batch.spellings))
  })

  var slot_count = @slots.size
  end = progress.end()
  for index, mention in batch.mentions {
    if mention.type_name == absent { continue }
    if mention.first_line >= end { break }

    line = progress.base + mention.first_line
    type_id = types[mention.type_name] else TypeId(@layouts.size)
    if Int(type_id) == @layouts.size or @layouts[Int(type_id)].declared_at > line {
      name = batch.spellings.text(batch.type_names[mention.type_name])
      progress.note(mention.first_line, :unknown_type(name))
      break
    }

    // Every later sum of sizes is a part of this one, and so can't overflow.
    layout = @layouts[Int(type_id)]
    bytes = if mention.bytes == 0 { layout.bytes } else { mention.bytes }
    @trace.allocated_bytes = @trace.allocated_bytes.checked_add(bytes) else {
      progress.note(mention.first_line, :too_many_bytes)
      break
    }

    progress.ids[index] = u32(@trace.objects.size)
    @first_slots.push(slot_count)
    slot_count += layout.slot_fields.size
    size = pack_size(edit @trace.large_sizes, bytes)
    @trace.objects.push(Object { type_id, size, last_use: progress.base + mention.last_use })
    @trace.names.push(@trace.spellings.adopt(mention.name, batch.spellings))
  }

  @slots.grow_to(slot_count, 0)
  @holds.grow_to(@trace.objects.size, one_hold)
}

inline fn pack_size(edit large_sizes: List<ByteCount>, bytes: ByteCount) -> u32 {
  if bytes < large_size { return u32(bytes) }
  large_sizes.push(bytes)
  large_size + u32(large_sizes.size - 1)
}

// The big tables are read at random, so each loop asks for its memory this many items ahead.
const prefetch_distance = 16

// Finds the object that had each name before the batch, and records the one that has it after.
fn Recorder.look_up_names(edit self, batch: Batch, edit progress: Progress) {
  names = batch.names.map(used => @trace.spellings.adopt(used.name, batch.spellings))
  for index, used in batch.names {
    if names.get(index + prefetch_distance) is some(next) {
      @objects_by_name.prefetch(hash_of(next))
    }

    (name, first) = (names[index], batch.mentions[used.first])
    place = @objects_by_name.find(hash_of(name), id => @trace.names[id] == name)
    match (@objects_by_name.at(place), first.type_name != absent) {
      (none, true) => {}
      (some(id), true) => @note_reuse(progress.base + first.first_line, u32(id))
      (some(id), false) => {
        progress.ids[used.first] = u32(id)
        @trace.objects[id].last_use = progress.base + first.last_use
      }
      (none, false) =>
        return progress.note(first.first_line, :unknown_object(@trace.spellings.text(name)))
    }

    last = progress.ids[used.last]
    if last != absent { @objects_by_name.set(place, hash_of(name), last) }
  }
}

inline fn Recorder.note_reuse(edit self, line: Line, previous: u32) {
  @trace.reused_names.push(NameReuse { line, previous: ObjectId(previous) })
}

// One of a batch's slots, with the trace's Names.
data SlotName { field: Name, key: Name }

fn Recorder.apply_events(edit self, batch: Batch, edit progress: Progress) {
  field_names = batch.field_names.map(name => @trace.spellings.adopt(name, batch.spellings))
  slots = batch.slots.map(slot => SlotName {
    field: field_names[slot.field_name],
    key: @trace.spellings.adopt(slot.key, batch.spellings),
  })

  end = progress.end()
  events = batch.events[..batch.events.partition_point(event => event.line < end)]
  for index, event in events {
    if events.get(index + prefetch_distance) is some(next) {
      key = slots.get(next.action)?.key else no_name
      if key != no_name {
        @collections.prefetch(ObjectId(progress.ids[next.object]), key)
      }
    }

    @apply(event, progress.base + event.line, progress.ids, slots) catch problem {
      return progress.note(event.line, problem)
    }
  }

  // A store's field is looked up before its target.
  if progress.error?.problem is some(:unknown_object(_))
      and batch.events.get(events.size) is some(event)
      and event.line == end
      and progress.ids[event.object] != absent {
    _ = @find_field(ObjectId(progress.ids[event.object]), slots[event.action].field) catch problem {
      progress.error = InvalidTrace { line: end, problem }
      return
    }
  }
}

inline fn Recorder.apply(edit self, event: Event, line: Line, ids: [u32], slots: [SlotName]) {
  id = ObjectId(ids[event.object])
  if event.action == batch.drop {
    edit holds = @holds[Int(id)]
    if holds < one_hold { fail Problem.not_held(@trace.name(id)) }
    holds -= one_hold
    if holds < one_hold {
      holds = 1
      @trace.steps.push(Step.new(id, :drop(line)))
    }
  } else if event.action == batch.hold {
    if @holds[Int(id)] < one_hold { @trace.steps.push(Step.new(id, :hold)) }
    @holds[Int(id)] += one_hold
  } else {
    target = if event.target == absent { none } else { ObjectId(ids[event.target]) }
    @store(line, id, slots[event.action], target)
  }
}

inline fn Recorder.find_field(self, id: ObjectId, name: Name) -> FieldId {
  owner = @trace.objects[id].type_id
  place = @fields_by_name.find(hash_field(owner, name), index => {
    (@field_entries[index].name == name) & (@field_entries[index].owner == owner)
  })

  FieldId(@fields_by_name.at(place) else fail @unknown_field(owner, name))
}

fn Recorder.unknown_field(self, owner: TypeId, name: Name) -> Problem {
  hint.no_inline()
  :unknown_field("{@trace.schema.types[owner].name}.{@trace.spellings.text(name)}")
}

inline fn Recorder.store(
  edit self,
  line: Line,
  owner: ObjectId,
  name: SlotName,
  target: ObjectId?,
) {
  field = @find_field(owner, name.field)
  entry = copy @field_entries[Int(field)]
  if entry.is_keyed != (name.key != no_name) {
    title = @trace.schema.fields[field].title
    fail if entry.is_keyed { Problem.missing_key(title) } else { Problem.unexpected_key(title) }
  }

  if entry.is_weak { return }

  link = target.map(id => Link.new(field, id, @holds[Int(id)] & 1 == 0))
  replaced = if name.key != no_name {
    @collections.store(owner, field, name.key, link)
  } else {
    slot = link.map(new => u32((Int(new.target) + 1) * 2 + Int(new.is_early()))) else 0
    link_in(replace(edit @slots[@first_slots[Int(owner)] + entry.slot], slot), field)
  }

  // The new target is retained first, since the old one may be all that holds it.
  if link is some(new) and not new.is_early() {
    @trace.steps.push(Step.new(new.target, :link(field)))
  }

  if replaced is some(previous) {
    @trace.steps.push(Step.new(previous.target, :unlink(UnlinkId(@trace.unlinks.size))))
    @trace.unlinks.push(Unlink { line, link: previous })
  }
}

inline fn link_in(slot: Slot, field: FieldId) -> Link? {
  if slot == 0 { none } else { Link.new(field, ObjectId(Int(slot >> 1) - 1), slot & 1 == 1) }
}

// The objects' final links are gathered in stretches of this many objects, on all cores.
const stretch_size = 1 << 14

pub fn Recorder.finish(take self) -> Trace {
  var recorder = self
  recorder.objects_by_name = IndexTable.new(3)
  for index, holds in recorder.holds {
    if holds < one_hold { continue }
    recorder.trace.held_at_end.push(ObjectId(index))
    if holds & 1 == 0 { recorder.trace.never_dropped.push(ObjectId(index)) }
  }

  recorder.holds = []
  recorder.first_slots.push(recorder.slots.size)
  elements = replace(edit recorder.collections, Collections.new()).into_elements()
  (recorder.trace.links, recorder.trace.link_starts) = recorder.gather_links(elements)
  take recorder.trace
}

fn Recorder.gather_links(self, elements: [Element]) -> (List<Link>, List<u32>) {
  count = @trace.objects.size
  stretches = count.ceil_div(stretch_size)
  buckets = Buckets.of(
    elements.size,
    stretches,
    index => u32(Int(elements[index].owner) / stretch_size + 1),
  )

  var bounds: List<Int> = [0]
  for size in parallel.filled_by(stretches, stretch => {
    (first, end) = (stretch * stretch_size, min(count, (stretch + 1) * stretch_size))
    @slots[@first_slots[first]..@first_slots[end]].count(slot => slot != 0)
      + buckets.size_of(stretch + 1)
  }) {
    bounds.push(bounds[bounds.size - 1] + size)
  }

  var links = List.filled(bounds[stretches], Link.new(FieldId(0), ObjectId(0), false))
  starts = parallel.map_parts(edit links, bounds, (stretch, edit part) => {
    own = buckets.list(stretch + 1).map(index => elements[index])
    @fill_stretch(stretch * stretch_size, own, bounds[stretch], edit part)
  })

  var link_starts = starts.flatten()
  link_starts.push(u32(links.size))
  (links, link_starts)
}

// Each object's fields come first, and then its elements. Returns where each object's links start.
fn Recorder.fill_stretch(
  self,
  first: Int,
  elements: [Element],
  offset: Int,
  edit links: [Link],
) -> List<u32> {
  size = min(stretch_size, @trace.objects.size - first)
  var places = List.filled(size, u32(0))
  for element in elements { places[Int(element.owner) - first] += 1 }

  var starts = List.filled(size, u32(0)), at = 0
  for index in 0..size {
    starts[index] = u32(offset + at)
    first_slot = @first_slots[first + index]
    for position, field in @layouts[Int(@trace.objects[first + index].type_id)].slot_fields {
      if link_in(@slots[first_slot + position], field) is some(link) {
        links[at] = link
        at += 1
      }
    }

    at += replace(edit places[index], u32(at))
  }

  for element in elements {
    edit place = places[Int(element.owner) - first]
    links[place] = element.link
    place += 1
  }

  starts
}
