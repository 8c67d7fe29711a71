// Compiles a program's events into a Trace.
import ../problem { Problem }
import ./schema { ByteCount, FieldId, Schema }
import ./trace { Action, Line, Link, NameReuse, Object, ObjectId, Step, Trace }

// What's only needed of an object while events are still arriving.
type State { first_slot: Int, holds: u32 }

// One element of a collection.
type KeyedSlot { owner: ObjectId, field: FieldId, key: Text }

pub type Recorder {
  pub schema: Schema,
  pub line: Line = 0,  // This is where the next event is.
  objects: List<Object> = [],
  states: List<State> = [],
  names: List<Text> = [],
  reused_names: List<NameReuse> = [],
  by_name: Map<Text, ObjectId> = Map(),
  slots: List<ObjectId?> = [],  // Each object has one for each of its fields.
  keyed_slots: Map<KeyedSlot, ObjectId> = Map(),
  steps: List<Step> = [],
  stored_fields: Set<FieldId> = Set(),
  allocated_bytes: Int,  // This includes the earlier runs'.
}

pub fn Recorder.new(take schema: Schema, allocated_bytes: Int) -> Recorder {
  Recorder { schema, allocated_bytes }
}

// The program starts with one hold on the new object.
pub fn Recorder.allocate(edit self, name: Str, type_name: Str, size: ByteCount?) {
  type_id = @schema.find_type(type_name)
  declared = @schema.types[type_id]
  bytes = size else declared.bytes

  // Every later sum of sizes is a part of this one, and so can't overflow.
  @allocated_bytes = @allocated_bytes.checked_add(bytes) else fail Problem.too_many_bytes

  id = ObjectId(@objects.size)
  @objects.push(Object { type_id, bytes, last_use: @line, run: @schema.file_name })
  @states.push(State { first_slot: @slots.size, holds: 1 })
  @slots.grow_by(declared.fields.size, none)
  @names.push(name)
  if @by_name.put(name, id) is some(previous) {
    @reused_names.push(NameReuse { line: @line, previous })
  }

  @add_step(id, :hold)
}

// Every event that names an object finds it here, and so counts as a use.
pub fn Recorder.use_object(edit self, name: Str) -> ObjectId {
  id = @by_name.get(name) else fail Problem.unknown_object(name)
  @objects[Int(id)].last_use = @line
  id
}

pub fn Recorder.hold(edit self, name: Str) {
  id = @use_object(name)
  @states[Int(id)].holds += 1
  if @states[Int(id)].holds == 1 { @add_step(id, :hold) }
}

pub fn Recorder.drop(edit self, name: Str) {
  id = @use_object(name)
  if @states[Int(id)].holds == 0 { fail Problem.not_held(name) }
  @states[Int(id)].holds -= 1
  if @states[Int(id)].holds == 0 { @add_step(id, :drop) }
}

pub fn Recorder.store(edit self, owner_name: Str, field_name: Str, key: Str?, target_name: Str?) {
  owner = @use_object(owner_name)
  field_id = @schema.find_field(@objects[Int(owner)].type_id, field_name)
  target: ObjectId? = if target_name is some(name) { @use_object(name) } else { none }

  field = @schema.fields[field_id]
  if field.is_keyed and key is none { fail Problem.missing_key(field.title) }
  if not field.is_keyed and key is not none { fail Problem.unexpected_key(field.title) }
  if field.strength is :weak { return }
  if target is not none { @stored_fields.add(field_id) }

  replaced = if key is some(text) {
    slot = KeyedSlot { owner, field: field_id, key: text }
    if target is some(id) { @keyed_slots.put(slot, id) } else { @keyed_slots.swap_remove(slot) }
  } else {
    replace(edit @slots[@states[Int(owner)].first_slot + field.position], target)
  }

  // The new target is retained first, since the old one may be all that holds it.
  if target is some(id) { @add_step(id, :link(field_id)) }
  if replaced is some(id) { @add_step(id, :unlink(field_id)) }
}

fn Recorder.add_step(edit self, object: ObjectId, action: Action) {
  @steps.push(Step { line: @line, object, action })
}

pub fn Recorder.finish(take self) -> Trace {
  var elements =
    @keyed_slots.map((slot, target) => (slot.owner, Link { field: slot.field, target }))
  elements.sort_by_int(((owner, _)) => Int(owner))

  var links = List<Link>(), link_starts: List<u32> = [0], next_element = 0
  var held_at_end = List<ObjectId>()
  for index, object in @objects {
    if @states[index].holds > 0 { held_at_end.push(ObjectId(index)) }
    for _, field in @schema.types[object.type_id].fields {
      slot = @states[index].first_slot + @schema.fields[field].position
      if @slots[slot] is some(target) { links.push(Link { field, target }) }
    }

    while elements.get(next_element) is some((owner, link)) and Int(owner) == index {
      links.push(link)
      next_element += 1
    }

    link_starts.push(u32(links.size))
  }

  Trace {
    schema: take @schema,
    objects: take @objects,
    names: take @names,
    reused_names: take @reused_names,
    steps: take @steps,
    held_at_end,
    links,
    link_starts,
    stored_fields: take @stored_fields,
  }
}
