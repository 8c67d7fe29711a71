// Finds a type or a field by its Name, and says where an object keeps each field.
import ./index_table { IndexTable, hash_of }
import ./names { Name, Spellings, no_name }
import ./schema { ByteCount, Declaration, FieldId, TypeId }
import ./trace { Line }

// An object has a slot for each of its fields that isn't weak or keyed. The type's entries in
// Layouts.slot_fields say which those are.
pub data Layout {
  id: TypeId,
  declared_at: Line,  // This is in the types file, or else the latest run that declares it.
  bytes: ByteCount,
  first_slot: u32,
  slot_count: u32,
}

pub data FieldEntry {
  name: Name,
  owner: TypeId,
  id: FieldId,
  slot: u32,
  is_keyed: Bool,
  is_weak: Bool,
}

const no_field = FieldEntry {
  name: no_name,
  owner: TypeId(0),
  id: FieldId(0),
  slot: 0,
  is_keyed: false,
  is_weak: false,
}

type Shift = Int where 0 < it < 64

pub type Layouts {
  pub readonly types: List<Layout> = [],
  pub readonly slot_fields: List<FieldId> = [],
  types_by_name: Map<Name, TypeId> = Map(),
  shared_count: Size? = none,  // The first run finds this many types, which are the types file's.
  lines_before_run: Line = 0,
  fields: List<FieldEntry> = [],
  fields_by_name: IndexTable = IndexTable.new(4),
  recent_fields: List<FieldEntry> = [no_field, no_field],  // This is a cache of those.
  recent_shift: Shift = 63,
}

pub fn Layouts.new() -> Layouts { Layouts {} }

// A run only knows the types that it declares, and those that came before the first run.
pub fn Layouts.start_run(edit self, lines_before: Line) {
  if @shared_count is none { @shared_count = @types.size }
  @lines_before_run = lines_before
}

inline fn Layouts.is_shared(self, id: TypeId) -> Bool { Int(id) < (@shared_count else 0) }

// New types have to come in the Schema's order, so that their fields get its ids.
pub fn Layouts.declare(
  edit self,
  owner: TypeId,
  line: Line,
  declaration: Declaration,
  edit spellings: Spellings,
) {
  if Int(owner) < @types.size {
    if not @is_shared(owner) { @types[Int(owner)].declared_at = line }
    return
  }

  first_slot = u32(@slot_fields.size)
  for field in declaration.fields {
    (id, name) = (FieldId(@fields.size), spellings.name_of(field.name))
    hash = hash_field(owner, name)
    @fields_by_name.set(@fields_by_name.find(hash, _ => false), hash, Int(id))

    (slot, is_weak) = (u32(@slot_fields.size) - first_slot, field.strength is :weak)
    @fields.push(FieldEntry { name, owner, id, slot, is_keyed: field.is_keyed, is_weak })
    if not is_weak and not field.is_keyed { @slot_fields.push(id) }
  }

  slot_count = u32(@slot_fields.size) - first_slot
  layout = Layout { id: owner, declared_at: line, bytes: declaration.bytes, first_slot, slot_count }
  @types.push(layout)
  @types_by_name[spellings.name_of(declaration.name)] = owner

  if @recent_fields.size < 4 * @fields.size {
    bits = (4 * @fields.size).bit_width()
    (@recent_fields, @recent_shift) = (List.filled(1 << bits, no_field), 64 - bits)
  }
}

pub inline fn Layouts.find_type(self, name: Name) -> Layout? {
  layout = @types[Int(try @types_by_name.get(name))]
  if layout.declared_at > @lines_before_run or @is_shared(layout.id) { layout } else { none }
}

// Does what `find_field` does, but is quicker for a field that has been seen before.
pub inline fn Layouts.recall_field(edit self, owner: TypeId, name: Name) -> FieldEntry? {
  hash = (name *% 0x9e37_79b9_7f4a_7c15) +% (u64(Int(owner)) *% 0xd6e8_feb8_6659_fd93)
  place = Int(hash >> @recent_shift)
  if @recent_fields[place].name != name or @recent_fields[place].owner != owner {
    @recent_fields[place] = try @find_field(owner, name)
  }

  @recent_fields[place]
}

pub fn Layouts.find_field(self, owner: TypeId, name: Name) -> FieldEntry? {
  place = @fields_by_name.find(hash_field(owner, name), index => {
    (@fields[index].name == name) & (@fields[index].owner == owner)
  })

  @fields[try @fields_by_name.at(place)]
}

inline fn hash_field(owner: TypeId, name: Name) -> u64 {
  hash_of(name +% u64(Int(owner)).rotate_left(40))
}
