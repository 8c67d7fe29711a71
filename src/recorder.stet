// Compiles a trace's batches, in order, into a Trace.
//
// Only one core can do this at a time. So it takes a batch in stages, each a short loop whose
// branches are easy to predict.
part proofs/recorder

import ./batch { Batch, Mention, SoundBatch, Store, absent, nobody }
import ./collections { Collections }
import ./index_table { IndexTable, hash_of }
import ./layouts { FieldEntry, Layout, Layouts }
import ./names { Name, no_name }
import ./problem { InvalidTrace, Problem }
import ./schema { ByteCount, TypeId }
import ./slots { Slots }
import ./trace {
  Line, Link, NameReuse, Object, ObjectId, Run, Step, Trace, Unlink, UnlinkId, large_size,
  never_line,
}

// This lets lines, objects and references all be numbered in 32 bits.
const max_lines = 1 << 30

// The big tables are read at random, so a loop asks for its memory this many items ahead.
const prefetch_distance = 16

pub type Recorder {
  trace: Trace,
  pub readonly line_count: Line = 0,
  layouts: Layouts = Layouts.new(),
  objects_by_name: IndexTable = IndexTable.new(3),
  holds: List<Holds> = [],
  slots: Slots = Slots.new(),
  collections: Collections = Collections.new(),
}

// The lowest bit says if the program has ever let go of the object. The rest count its holds.
type Holds = u32

const one_hold: Holds = 2

pub fn Recorder.new() -> Recorder { Recorder { trace: Trace {} } }

// This has to come before any run, and its batches can have nothing but declarations.
pub fn Recorder.start_types_file(edit self, name: Str) {
  require @trace.runs.is_empty()

  @trace.schema.start_file(name)
}

// The batches from here on are a new run's, which can't name any of the objects so far.
pub fn Recorder.start_run(edit self, name: Str) {
  @trace.schema.start_file(name)
  @layouts.start_run(@line_count)
  @collections.start_run()
  @objects_by_name = IndexTable.new(3)
  @trace.runs.push(Run {
    name,
    lines_before: @line_count,
    first_object: @trace.objects.size,
    first_step: @trace.steps.size,
    first_unlink: @trace.unlinks.size,
  })
}

pub fn Recorder.run_count(self) -> Size { @trace.runs.size }

// Says how many times as long as it is so far the run will be, which lets its tables grow less
// often.
pub fn Recorder.expect_growth(edit self, factor: F64) {
  @objects_by_name.expected_growth = factor
  @collections.expect_growth(factor)
}

// What's known of one of a batch's mentions. The id is `absent` if there's no object for it.
data Known { id: u32, type_id: TypeId, first_drop: Line, first_slot: Int }

// The work on one batch, whose own lines these are. A stage stops at the first error that's been
// found so far, and can replace it with an earlier one.
data Progress {
  base: Line,  // This is how many lines came before the batch.
  known: List<Known>,
  steps: List<Step>,
  unlinks: List<(u32, Unlink)> = [],  // Each goes after the step at that index.
  error: InvalidTrace? = none,
}

fn Progress.end(self) -> Int { @error?.line else Int.max_value() }

fn Progress.note(edit self, line: Int, take problem: Problem) {
  if line < @end() { @error = InvalidTrace { line, problem } }
}

pub fn Recorder.add(edit self, take parsed: SoundBatch) {
  // A later batch never moves a last use back.
  claim keeps_last_uses(old @trace.objects, @trace.objects)

  var batch = parsed.into_batch()
  unknown = Known { id: absent, type_id: TypeId(0), first_drop: never_line, first_slot: 0 }
  var progress = Progress {
    base: @line_count,
    known: List.filled(batch.mentions.size, unknown),
    steps: batch.steps.take(),
  }

  // Of the problems on one line, the first that's noted is kept.
  if batch.malformed is some(invalid) and invalid.problem is :not_utf8 | :lone_return {
    progress.note(invalid.line, invalid.problem)
  }

  if Int(@line_count) + batch.line_count > max_lines {
    progress.note(max_lines + 1 - @line_count, :too_many_lines)
  }

  if batch.malformed is some(invalid) { progress.note(invalid.line, invalid.problem) }
  @declare(batch, edit progress)
  @allocate(batch, edit progress)
  @look_up_names(batch, edit progress)
  @count_holds(batch, edit progress)
  @apply_stores(batch, edit progress)
  if progress.error is some(invalid) {
    fail InvalidTrace { ..invalid, line: progress.base + invalid.line }
  }

  @add_steps(edit progress)
  for (line, previous) in batch.reuses {
    @note_reuse(progress.base + line, progress.known[previous].id)
  }

  @line_count += batch.line_count
}

fn Recorder.declare(edit self, batch: Batch, edit progress: Progress) {
  for (line, declaration) in batch.declarations {
    if line >= progress.end() { return }
    id = @trace.schema.declare(declaration) catch problem { return progress.note(line, problem) }
    @layouts.declare(id, progress.base + line, declaration, edit @trace.spellings)
  }
}

fn Recorder.allocate(edit self, batch: Batch, edit progress: Progress) {
  claim keeps_last_uses(old @trace.objects, @trace.objects)
  claim progress.base == old progress.base and progress.steps == old progress.steps
  claim if progress.error is none {
    every index in 0..batch.mentions.size {
      is_allocated(@trace.objects, progress.known, progress.base, batch.mentions, index)
    }
  }

  undeclared = Layout {
    id: TypeId(0),
    declared_at: never_line,
    bytes: 1,
    first_slot: 0,
    slot_count: 0,
  }

  types = batch.type_names.map(name => @layouts.find_type(@adopt(name, batch)) else undeclared)

  // Each object is written, and then written over if it's transient.
  first = @trace.objects.size
  size = first + batch.mentions.size
  @trace.objects.grow_to(size, Object { type_id: TypeId(0), size: 0, last_use: 0 })
  @trace.names.grow_to(size, 0)
  @holds.grow_to(size, 0)
  var slot_starts = List.filled(batch.mentions.size, 0), slot_count = @slots.size(), id = first
  var allocated = copy @trace.allocated

  (base, end) = (copy progress.base, progress.end())
  for index, mention in batch.mentions {
    if mention.type_name == absent { continue }
    if mention.first_line >= end { break }

    layout = types[mention.type_name]
    if layout.declared_at > base + mention.first_line {
      name = batch.spellings.text(batch.type_names[mention.type_name])
      progress.note(mention.first_line, :unknown_type(name))
      break
    }

    // Every later sum of sizes is a part of this one, and so can't overflow.
    bytes = if mention.bytes == 0 { layout.bytes } else { mention.bytes }
    allocated.objects += 1
    allocated.bytes = allocated.bytes.checked_add(bytes) else {
      progress.note(mention.first_line, :too_many_bytes)
      break
    }

    packed = pack_size(edit @trace.large_sizes, bytes)
    @trace.objects[id] = Object {
      type_id: layout.id,
      size: packed,
      last_use: base + mention.last_use,
    }

    @trace.names[id] = @adopt(mention.name, batch)
    @holds[id] = mention.holds * one_hold + u32(Int(mention.first_drop != never_line))
    slot_starts[id - first] = slot_count
    progress.known[index] = Known {
      id: if mention.is_transient { absent } else { u32(id) },
      type_id: layout.id,
      first_drop: mention.first_drop,
      first_slot: slot_count,
    }

    slot_count += layout.slot_count * Int(not mention.is_transient)
    id += Int(not mention.is_transient)
  }

  @trace.allocated = allocated
  @trace.objects.truncate(id)
  @trace.names.truncate(id)
  @holds.truncate(id)
  @slots.add(first, slot_starts[..id - first], slot_count)
}

inline fn Recorder.adopt(edit self, name: Name, batch: Batch) -> Name {
  @trace.spellings.adopt(name, batch.spellings)
}

inline fn pack_size(edit large_sizes: List<ByteCount>, bytes: ByteCount) -> u32 {
  if bytes < large_size { return u32(bytes) }
  large_sizes.push(bytes)
  large_size + u32(large_sizes.size - 1)
}

// Finds the object that had each name before the batch, and records the one that has it after.
fn Recorder.look_up_names(edit self, batch: Batch, edit progress: Progress) {
  claim keeps_last_uses(old @trace.objects, @trace.objects)
  claim progress.base == old progress.base and progress.steps == old progress.steps
  claim if progress.error is none { old progress.error is none }
  claim progress.known.size == old progress.known.size
  claim every index in 0..min(batch.mentions.size, progress.known.size) {
    batch.mentions[index].type_name == absent
      or progress.known[index] == (old progress.known)[index]
  }

  claim if progress.error is none {
    every used in batch.names {
      is_recalled(@trace.objects, progress.known, progress.base, batch.mentions, used.first)
    }
  }

  names = batch.names.map(used => @adopt(used.name, batch))
  hashes = names.map(name => hash_of(name))
  for index, used in batch.names {
    invariant every done in batch.names[..index] {
      is_recalled(@trace.objects, progress.known, progress.base, batch.mentions, done.first)
    }

    if hashes.get(index + prefetch_distance) is some(next) { @objects_by_name.prefetch(next) }

    (name, first) = (names[index], batch.mentions[used.first])
    place = @objects_by_name.find(hashes[index], id => @trace.names[id] == name)
    match (@objects_by_name.at(place), first.type_name != absent) {
      (none, true) => {}
      (some(id), true) => @note_reuse(progress.base + first.first_line, u32(id))
      (some(id), false) => {
        edit last_use = @trace.objects[id].last_use
        last_use = max(last_use, progress.base + first.last_use)
        progress.known[used.first] = @recall(id)
      }
      (none, false) =>
        return progress.note(first.first_line, :unknown_object(@trace.spellings.text(name)))
    }

    last = progress.known[used.last].id
    if last != absent { @objects_by_name.set(place, hashes[index], last) }
  }
}

fn Recorder.recall(self, id: Int) -> Known {
  Known {
    id: u32(id),
    type_id: @trace.objects[id].type_id,
    first_drop: if @holds[id] & 1 == 1 { 0 } else { never_line },
    first_slot: @slots.start_of(id, @trace.objects, @layouts),
  }
}

inline fn Recorder.note_reuse(edit self, line: Line, previous: u32) {
  @trace.reused_names.push(NameReuse { line, previous: ObjectId(previous) })
}

// The parser has already counted the holds on the objects that the batch allocates.
fn Recorder.count_holds(edit self, batch: Batch, edit progress: Progress) {
  claim if progress.error is none { old progress.error is none }
  claim same_objects(old progress.known, progress.known)
  claim if drops_are_noted(old progress.known, old progress.steps) {
    drops_are_noted(progress.known, progress.steps)
  }

  end = progress.end()
  for change in batch.hold_changes {
    if change.line >= end { return }
    id = copy progress.known[change.object].id
    had = copy @holds[id]
    if not change.is_drop {
      @holds[id] += one_hold
      if had < one_hold {
        progress.steps[change.step] = Step.new(ObjectId(change.object), :hold)
      }
    } else if had >= 2 * one_hold {
      @holds[id] -= one_hold
    } else if had >= one_hold {
      @holds[id] = 1
      progress.steps[change.step] = Step.new(ObjectId(change.object), :drop(change.line))
      edit first_drop = progress.known[change.object].first_drop
      first_drop = min(first_drop, change.line)
    } else {
      return progress.note(change.line, :not_held(@trace.name(ObjectId(id))))
    }
  }
}

// One of a batch's slots, with the trace's Names.
data SlotName { field: Name, key: Name }

fn Recorder.apply_stores(edit self, batch: Batch, edit progress: Progress) {
  // Each object that the batch names has a last use at least as late as the batch's, unless it's
  // transient. And none is let go of before the first drop that decides which links are early.
  proved require if progress.error is none {
    has_last_uses(@trace.objects, progress.known, progress.base, batch.mentions)
      and drops_are_noted(progress.known, progress.steps)
  }

  field_names = batch.field_names.map(name => @adopt(name, batch))
  slots = batch.slots.map(slot => SlotName {
    field: field_names[slot.field_name],
    key: @adopt(slot.key, batch),
  })

  // A store's field is looked up before its target, so it may have an error to put first.
  end = progress.end()
  if progress.error?.problem is some(:unknown_object(_)) {
    for stores in batch.stores {
      store = stores.first_where(each => each.line == end) else continue
      owner = copy progress.known[store.owner]
      if owner.id != absent
          and @layouts.find_field(owner.type_id, slots[store.slot].field) is none {
        progress.error = InvalidTrace { line: end, problem: @bad_store(owner, slots[store.slot]) }
      }
    }
  }

  [plain, keyed] = batch.stores[..].map(
    stores => stores[..stores.partition_point(each => each.line < end)]
  ) else panic("there are two kinds of store")
  @store_in_fields(plain, slots, edit progress)
  @store_in_collections(keyed, slots, edit progress)
}

fn Recorder.store_in_fields(
  edit self,
  stores: [Store],
  slots: [SlotName],
  edit progress: Progress,
) {
  for store in stores {
    (owner, name) = (copy progress.known[store.owner], slots[store.slot])
    if @layouts.recall_field(owner.type_id, name.field) is some(field) and not field.is_keyed {
      if field.is_weak { continue }
      link = progress.add_link(store, field)
      progress.add_unlink(store, @slots.store(owner.first_slot + field.slot, field.id, link))
    } else {
      return progress.note(store.line, @bad_store(owner, name))
    }
  }
}

fn Recorder.store_in_collections(
  edit self,
  stores: [Store],
  slots: [SlotName],
  edit progress: Progress,
) {
  for index, store in stores {
    if stores.get(index + prefetch_distance) is some(next) {
      @collections.prefetch(ObjectId(progress.known[next.owner].id), slots[next.slot].key)
    }

    (owner, name) = (copy progress.known[store.owner], slots[store.slot])
    if @layouts.recall_field(owner.type_id, name.field) is some(field) and field.is_keyed {
      if field.is_weak { continue }
      link = progress.add_link(store, field)
      progress.add_unlink(store, @collections.store(ObjectId(owner.id), field.id, name.key, link))
    } else {
      return progress.note(store.line, @bad_store(owner, name))
    }
  }
}

fn Recorder.bad_store(self, owner: Known, name: SlotName) -> Problem {
  title = "{@trace.schema.types[owner.type_id].name}.{@trace.spellings.text(name.field)}"
  if @layouts.find_field(owner.type_id, name.field) is none { return :unknown_field(title) }
  if name.key == no_name { :missing_key(title) } else { :unexpected_key(title) }
}

inline fn Progress.add_link(edit self, store: Store, field: FieldEntry) -> Link? {
  // A link is counted from the start only if it comes before its target's first drop. Any other
  // gets a step.
  claim (result is none) == (store.target == nobody)
  claim if result is some(link) {
    link.field() == field.id
      and Int(link.target) == @known[store.target].id
      and link.is_early() == (store.line < @known[store.target].first_drop)
      and (link.is_early()
        or (Int(@steps[store.step].object()) == store.target
          and @steps[store.step].action() == :link(field.id)))
  }

  if store.target == nobody { return none }
  target = copy @known[store.target]
  is_early = store.line < target.first_drop

  // An early link's step goes to the first place, which is ignored, to save a branch.
  @steps[if is_early { 0 } else { store.step }] = Step.new(ObjectId(store.target), :link(field.id))
  Link.new(field.id, ObjectId(target.id), is_early)
}

// The new target is retained first, since the old one may be all that holds it.
inline fn Progress.add_unlink(edit self, store: Store, replaced: Link?) {
  if replaced is some(link) {
    @unlinks.push((store.step, Unlink { line: @base + store.line, link }))
  }
}

fn Recorder.add_steps(edit self, edit progress: Progress) {
  progress.unlinks.sort_by_int(((_, unlink)) => unlink.line)
  var size = @trace.steps.size, next = 1
  @trace.steps.grow_by(progress.steps.size + progress.unlinks.size, Step.new(ObjectId(0), :hold))
  for (after, unlink) in progress.unlinks {
    size += progress.copy_steps(next, after + 1, edit @trace.steps[size..])
    @trace.steps[size] = Step.new(unlink.link.target, :unlink(UnlinkId(@trace.unlinks.size)))
    @trace.unlinks.push(unlink)
    (size, next) = (size + 1, after + 1)
  }

  size += progress.copy_steps(next, progress.steps.size, edit @trace.steps[size..])
  @trace.steps.truncate(size)
}

// Copies those of these steps that have an object, and returns how many that is.
inline fn Progress.copy_steps(self, start: Int, end: Int, edit into: [Step]) -> Int {
  var count = 0
  for step in @steps[start..end] {
    id = @known[Int(step.object())].id
    into[count] = step.moved(ObjectId(if id == absent { 0 } else { id }), @base)
    count += Int(id != absent)
  }

  count
}

pub fn Recorder.finish(take self) -> Trace {
  var recorder = self
  recorder.objects_by_name = IndexTable.new(3)
  for index, holds in recorder.holds.take() {
    if holds < one_hold { continue }
    recorder.trace.held_at_end.push(ObjectId(index))
    if holds & 1 == 0 { recorder.trace.never_dropped.push(ObjectId(index)) }
  }

  elements = replace(edit recorder.collections, Collections.new()).into_elements()
  (recorder.trace.links, recorder.trace.link_starts) =
    recorder.slots.gather_links(recorder.trace.objects, recorder.layouts, elements)
  take recorder.trace
}
