// Compiles a program's events into a Trace.
import ./problem { Problem }
import ./schema { ByteCount, FieldId, Schema }
import ./trace {
  Action, Line, Link, NameReuse, Object, ObjectId, Step, Trace, Unlink, UnlinkId, large_size,
}

// What's only needed of an object while events are still arriving.
type State { first_slot: Int, holds: u32, was_dropped: Bool = false }

// One element of a collection.
type KeyedSlot { owner: ObjectId, field: FieldId, key: Text }

pub type Recorder {
  pub schema: Schema,
  pub line: Line = 0,  // This is where the next event is.
  objects: List<Object> = [],
  large_sizes: List<ByteCount> = [],
  states: List<State> = [],
  names: List<Text> = [],
  reused_names: List<NameReuse> = [],
  by_name: Map<Text, ObjectId> = Map(),
  slots: List<Link?> = [],  // Each object has one for each of its fields.
  keyed_slots: Map<KeyedSlot, Link> = Map(),
  steps: List<Step> = [],
  unlinks: List<Unlink> = [],
  allocated_bytes: Int = 0,
}

pub fn Recorder.new() -> Recorder { Recorder { schema: Schema.new() } }

// The program starts with one hold on the new object.
pub fn Recorder.allocate(edit self, name: Str, type_name: Str, size: ByteCount?) {
  type_id = @schema.find_type(type_name)
  declared = @schema.types[type_id]
  bytes = size else declared.bytes

  // Every later sum of sizes is a part of this one, and so can't overflow.
  @allocated_bytes = @allocated_bytes.checked_add(bytes) else fail Problem.too_many_bytes

  id = ObjectId(@objects.size)
  @objects.push(Object { type_id, size: @pack_size(bytes), last_use: @line })
  @states.push(State { first_slot: @slots.size, holds: 1 })
  @slots.grow_by(declared.fields.size, none)
  @names.push(name)
  if @by_name.put(name, id) is some(previous) {
    @reused_names.push(NameReuse { line: @line, previous })
  }
}

fn Recorder.pack_size(edit self, bytes: ByteCount) -> u32 {
  if bytes < large_size { return u32(bytes) }
  @large_sizes.push(bytes)
  large_size + u32(@large_sizes.size - 1)
}

// Every event that names an object finds it here, and so counts as a use.
pub fn Recorder.use_object(edit self, name: Str) -> ObjectId {
  id = @by_name.get(name) else fail Problem.unknown_object(name)
  @objects[Int(id)].last_use = @line
  id
}

pub fn Recorder.hold(edit self, name: Str) {
  id = @use_object(name)
  @states[Int(id)].holds += 1
  if @states[Int(id)].holds == 1 { @add_step(id, :hold) }
}

pub fn Recorder.drop(edit self, name: Str) {
  id = @use_object(name)
  if @states[Int(id)].holds == 0 { fail Problem.not_held(name) }
  @states[Int(id)].holds -= 1
  if @states[Int(id)].holds == 0 {
    @states[Int(id)].was_dropped = true
    @add_step(id, :drop(@line))
  }
}

pub fn Recorder.store(edit self, owner_name: Str, field_name: Str, key: Str?, target_name: Str?) {
  owner = @use_object(owner_name)
  field_id = @schema.find_field(@objects[Int(owner)].type_id, field_name)
  target: ObjectId? = if target_name is some(name) { @use_object(name) } else { none }

  field = @schema.fields[field_id]
  if field.is_keyed and key is none { fail Problem.missing_key(field.title) }
  if not field.is_keyed and key is not none { fail Problem.unexpected_key(field.title) }
  if field.strength is :weak { return }

  link = target.map(id => Link.new(field_id, id, not @states[Int(id)].was_dropped))
  replaced = if key is some(text) {
    slot = KeyedSlot { owner, field: field_id, key: text }
    if link is some(new) { @keyed_slots.put(slot, new) } else { @keyed_slots.swap_remove(slot) }
  } else {
    replace(edit @slots[@states[Int(owner)].first_slot + field.position], link)
  }

  // The new target is retained first, since the old one may be all that holds it.
  if link is some(new) and not new.is_early() { @add_step(new.target, :link(field_id)) }
  if replaced is some(previous) {
    @add_step(previous.target, :unlink(UnlinkId(@unlinks.size)))
    @unlinks.push(Unlink { line: @line, link: previous })
  }
}

fn Recorder.add_step(edit self, object: ObjectId, action: Action) {
  @steps.push(Step.new(object, action))
}

pub fn Recorder.finish(take self) -> Trace {
  var elements = @keyed_slots.map((slot, link) => (slot.owner, link))
  elements.sort_by_int(((owner, _)) => Int(owner))

  var links = List<Link>(), link_starts: List<u32> = [0], next_element = 0
  var held_at_end = List<ObjectId>()
  for index, object in @objects {
    if @states[index].holds > 0 { held_at_end.push(ObjectId(index)) }
    for _, field in @schema.types[object.type_id].fields {
      slot = @states[index].first_slot + @schema.fields[field].position
      if @slots[slot] is some(link) { links.push(link) }
    }

    while elements.get(next_element) is some((owner, link)) and Int(owner) == index {
      links.push(link)
      next_element += 1
    }

    link_starts.push(u32(links.size))
  }

  never_dropped = held_at_end.filter(id => not @states[Int(id)].was_dropped)
  Trace {
    schema: take @schema,
    objects: take @objects,
    large_sizes: take @large_sizes,
    allocated_bytes: @allocated_bytes,
    names: take @names,
    reused_names: take @reused_names,
    steps: take @steps,
    unlinks: take @unlinks,
    held_at_end,
    never_dropped,
    links,
    link_starts,
  }
}
