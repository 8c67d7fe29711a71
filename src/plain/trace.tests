// A trace, compiled into steps that each add or remove one reference.
import ./schema { ByteCount, FieldId, Schema, TypeId }

pub type ObjectId = index of Trace.objects

// Time is measured in lines of an object's own run, which start at 1.
pub type Line = u32

// This is later than every line.
pub const never_line: Line = 0xffff_ffff

pub data Object { type_id: TypeId, bytes: ByteCount, last_use: Line, run: Text }

// The program's own holds on an object count as one reference, from the first hold to the last
// drop. A field that's declared weak takes no steps at all.
pub type Action = hold | drop | link(FieldId) | unlink(FieldId)

// The object is the one that gains or loses a reference.
pub data Step { line: Line, object: ObjectId, action: Action }

pub data Link { field: FieldId, target: ObjectId }

// An allocation took the name of an earlier object, as one might take its address.
pub data NameReuse { line: Line, previous: ObjectId }

pub data Run { name: Text, trace: Trace }

pub data Trace {
  schema: Schema,
  objects: List<Object>,  // These are in order of allocation.
  names: List<Text>,
  reused_names: List<NameReuse>,
  steps: List<Step>,
  held_at_end: List<ObjectId>,
  links: List<Link>,  // These are the strong references that each object ends up with.
  link_starts: List<u32>,
  stored_fields: Set<FieldId>,
}

// Adds a later run, which is known to be valid, and whose schema has all of this one's types.
pub fn Trace.append(edit self, later: Trace) {
  ids = List.filled_by(later.objects.size, index => ObjectId(@objects.size + index))
  @schema = later.schema
  @objects.extend(later.objects)
  @names.extend(later.names)
  @steps.append(later.steps.map(step => Step { ..step, object: ids[Int(step.object)] }))
  @held_at_end.append(later.held_at_end.map(id => ids[Int(id)]))
  for start in later.link_starts[1..] { @link_starts.push(u32(@links.size) + start) }
  @links.append(later.links.map(link => Link { ..link, target: ids[Int(link.target)] }))
}

pub inline fn Trace.final_links(self, owner: ObjectId) -> [Link] {
  @links[@link_starts[Int(owner)]..@link_starts[Int(owner) + 1]]
}

pub fn Trace.name(self, id: ObjectId) -> Str { @names[Int(id)] }

// Returns an object's type and name, as in "View v1".
pub fn Trace.describe(self, id: ObjectId) -> Text {
  "{@schema.types[@objects[id].type_id].name} {@name(id)}"
}

pub fn Trace.allocated_bytes(self) -> Int { @objects.sum(object => object.bytes) }
