// A trace, compiled into the form that a replay needs.
//
// Making a field weak changes when objects are freed, but not what's stored where. So the stores
// are resolved once, into steps that each add or remove one reference. An object can only be freed
// safely after its last use, and by then its fields have their final values. So a replay keeps
// nothing but reference counts, and finds what a freed object releases in its final links.
//
// Several runs make one trace, end to end. They share their types and nothing else, so whatever a
// replay finds in the whole is the sum of what it would find in each.
import ./names { Name, Spellings }
import ./schema { ByteCount, FieldId, Schema, TypeId }

pub type ObjectId = index of Trace.objects

// Time is measured in lines of the input, which start at 1 and go on from one file to the next.
pub type Line = u32

// This is later than every line.
pub const never_line: Line = 0xffff_ffff

// A size that's less than `large_size` is the object's bytes. The rest count into
// Trace.large_sizes.
pub data Object { type_id: TypeId, size: u32, last_use: Line }

pub const large_size: u32 = 1 << 31

pub data Amount { objects: Int = 0, bytes: Int = 0 }

pub fn Amount.add(edit self, more: Amount) {
  @objects += more.objects
  @bytes += more.bytes
}

// A strong reference in a field. It's early if it was stored before the program first let go of its
// target. The target can't be freed until then, so a replay counts an early link from the start.
pub data Link { target: ObjectId, field_and_timing: u32 }

pub inline fn Link.new(field: FieldId, target: ObjectId, is_early: Bool) -> Link {
  claim result.field() == field and result.target == target and result.is_early() == is_early

  Link { target, field_and_timing: u32(Int(field) * 2 + Int(is_early)) }
}

pub inline fn Link.field(self) -> FieldId { FieldId(Int(@field_and_timing >> 1)) }

pub inline fn Link.is_early(self) -> Bool { @field_and_timing & 1 == 1 }

// A store replaced this link.
pub data Unlink { line: Line, link: Link }

pub type UnlinkId = index of Trace.unlinks

// The program's own holds on an object count as one reference, from the first hold to the last
// drop. An allocation takes no step, and nor does an early link or a field that's declared weak.
pub type Action = hold | link(FieldId) | drop(Line) | unlink(UnlinkId)

// An action, and the object that gains or loses a reference by it, packed into eight bytes.
pub type Step { object_and_kind: u32, operand: u32 }

pub inline fn Step.new(object: ObjectId, action: Action) -> Step {
  claim result.object() == object and result.action() == action

  (kind, operand) = match action {
    :hold => (0, 0)
    :link(field) => (1, Int(field))
    :drop(line) => (2, Int(line))
    :unlink(id) => (3, Int(id))
  }

  Step { object_and_kind: u32(Int(object) * 4 + kind), operand: u32(operand) }
}

// Returns the same action on another object, this many lines later.
pub inline fn Step.moved(self, object: ObjectId, lines: Line) -> Step {
  claim result.object() == object
  claim if @action() is :drop(line) {
    result.action() is :drop(later) and later == line + lines
  } else {
    result.action() == @action()
  }

  kind = @object_and_kind & 3
  Step {
    object_and_kind: u32(Int(object) * 4 + kind),
    operand: @operand + lines * u32(Int(kind == 2)),
  }
}

pub inline fn Step.object(self) -> ObjectId { ObjectId(Int(@object_and_kind >> 2)) }

// Drops and links come in no set order, so hot loops read a step by these, which don't branch on
// it.
pub inline fn Step.link_field_or(self, otherwise: Int) -> Int {
  if @object_and_kind & 3 == 1 { Int(@operand) } else { otherwise }
}

pub inline fn Step.drop_line_or_zero(self) -> Line {
  @operand * u32(Int(@object_and_kind & 3 == 2))
}

pub inline fn Step.unlink(self) -> UnlinkId? {
  if @object_and_kind & 3 == 3 { UnlinkId(Int(@operand)) } else { none }
}

pub inline fn Step.action(self) -> Action {
  match @object_and_kind & 3 {
    0 => :hold
    1 => :link(FieldId(Int(@operand)))
    2 => :drop(@operand)
    else => :unlink(UnlinkId(Int(@operand)))
  }
}

// An allocation took the name of an earlier object, as one might take its address.
pub data NameReuse { line: Line, previous: ObjectId }

// Where one run starts. The name is its file's, as it was given.
pub data Run {
  name: Text,
  lines_before: Line,
  first_object: Size,
  first_step: Size,
  first_unlink: Size,
}

pub data Trace {
  schema: Schema = Schema.new(),
  runs: List<Run> = [],
  objects: List<Object> = [],  // These are in order of allocation.
  large_sizes: List<ByteCount> = [],
  allocated: Amount = Amount {},  // This includes any transient objects, which are left out above.
  names: List<Name> = [],
  spellings: Spellings = Spellings.new(),
  reused_names: List<NameReuse> = [],  // These are in no useful order.
  steps: List<Step> = [],
  unlinks: List<Unlink> = [],
  held_at_end: List<ObjectId> = [],
  never_dropped: List<ObjectId> = [],  // These are held from their allocation to the end.
  links: List<Link> = [],  // These are the strong references that each object ends up with.
  link_starts: List<u32> = [],
}

// The same as `final_links`, for claims, which need an answer for any number.
pub spec fn Trace.links_of(self, owner: Int) -> [Link] {
  opaque
  if not 0 <= owner < @link_starts.size - 1 { return [] }
  (start, end) = (@link_starts[owner], @link_starts[owner + 1])
  if start <= end <= @links.size { @links[start..end] } else { [] }
}

pub inline fn Trace.final_links(self, owner: ObjectId) -> [Link] {
  claim result == @links_of(Int(owner))

  @links[@link_starts[Int(owner)]..@link_starts[Int(owner) + 1]]
}

// Most objects have only a few links, and copying a fixed number of them saves a branch.
pub inline fn Trace.copy_final_links(self, owner: ObjectId, edit into: List<Link>) {
  (start, end) = (@link_starts[Int(owner)], @link_starts[Int(owner) + 1])
  if end - start > 8 or Int(start) + 8 > @links.size { return into.extend(@links[start..end]) }

  size = into.size + (end - start)
  into.extend(@links[start..Int(start) + 8])
  into.truncate(size)
}

pub spec fn Trace.holds(self, owner: ObjectId, field: FieldId, target: ObjectId) -> Bool {
  any link in @links_of(Int(owner)) { link.field() == field and link.target == target }
}

// Returns the place of the run that has this line, or none if it comes before them all.
pub fn Trace.find_run(self, line: Int) -> Size? {
  Size.of(@runs.partition_point(run => run.lines_before < line) - 1)
}

pub fn Trace.run_of(self, id: ObjectId) -> read Run {
  @runs[@find_run(@objects[id].last_use) else panic("every object is in a run")]
}

// Returns how many objects there are in the runs up to and including this one.
pub fn Trace.objects_through(self, index: Size) -> Size {
  @runs.get(index + 1)?.first_object else @objects.size
}

pub fn Trace.name(self, id: ObjectId) -> Text { @spellings.text(@names[Int(id)]) }

// Returns an object's type and name, as in "View v1".
pub fn Trace.describe(self, id: ObjectId) -> Text {
  "{@schema.types[@objects[id].type_id].name} {@name(id)}"
}

// The same as `bytes_of`, for claims.
pub spec fn Trace.size_of(self, id: Int) -> Int {
  opaque
  object = @objects.get(id) else return 0
  size = object.size
  if size < large_size { Int(size) } else { @large_sizes.get(size - large_size) else 0 }
}

pub spec fn Trace.flagged_bytes(self, flags: [Bool]) -> Int {
  range_list(0, flags.size).sum(id => if flags[id] { @size_of(id) } else { 0 })
}

// Adds up the objects whose flags are set.
pub fn Trace.amount_of(self, flags: [Bool]) -> Amount {
  claim result.objects == flags.count(flag => flag) and result.bytes == @flagged_bytes(flags)

  var amount = Amount {}
  for index, flag in flags {
    if flag {
      amount.add(Amount { objects: 1, bytes: @bytes_of(ObjectId(index)) })
    }
  }

  amount
}

pub inline fn Trace.bytes_of(self, id: ObjectId) -> Int {
  claim result == @size_of(Int(id))

  size = @objects[id].size
  if size < large_size { Int(size) } else { @large_sizes[size - large_size] }
}
