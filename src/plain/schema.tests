// The declared types and their fields.
import printf
import ../problem { Problem }

pub type TypeId = index of Schema.types
pub type FieldId = index of Schema.fields
pub type ByteCount = Int where it >= 1

// A fixed field is strong, and mustn't be changed, perhaps because it's in a library.
pub type Strength = strong | weak | fixed

// A keyed field is a collection, which holds one reference for each key.
pub data FieldDeclaration { name: Str, strength: Strength, is_keyed: Bool }

// The title includes the type's name, as in View.parent. The position is among that type's fields.
pub data Field { title: Text, position: Size, strength: Strength, is_keyed: Bool }

pub data Type { name: Text, bytes: ByteCount, fields: Map<Text, FieldId>, first_file: Text }

pub type Schema {
  pub readonly types: List<Type> = [],
  pub readonly fields: List<Field> = [],
  types_by_name: Map<Text, TypeId> = Map(),
  pub readonly is_types_file: Bool = false,
  pub readonly file_name: Text = "",
  in_types_file: Set<Text> = Set(),
  in_this_file: Set<Text> = Set(),
}

pub fn Schema.new() -> Schema { Schema {} }

pub fn Schema.start_file(edit self, name: Str, is_types_file: Bool) {
  (@file_name, @is_types_file, @in_this_file) = (name, is_types_file, Set())
}

pub fn Schema.declare(edit self, name: Str, bytes: ByteCount, declarations: [FieldDeclaration]) {
  if @in_this_file.has(name) { fail Problem.repeated_type(name) }
  for position, field in declarations {
    if declarations[..position].any(other => other.name == field.name) {
      fail Problem.repeated_field("{name}.{field.name}")
    }
  }

  @in_this_file.add(name)
  if @is_types_file { @in_types_file.add(name) }
  if @types_by_name.get(name) is some(id) {
    first = @types[id]
    is_same = first.bytes == bytes and first.fields.size == declarations.size
    if is_same and declarations.all(field => @has_field(first, field)) { return }
    fail Problem.different_type(name, first.first_file)
  }

  var fields = Map<Text, FieldId>()
  for position, field in declarations {
    title = "{name}.{field.name}"
    printed = printf.replace_control_chars(title)
    if @fields.any(other => printf.replace_control_chars(other.title) == printed) {
      fail Problem.shared_title(printed)
    }

    fields[field.name] = FieldId(@fields.size)
    @fields.push(Field { title, position, strength: field.strength, is_keyed: field.is_keyed })
  }

  @types_by_name[name] = TypeId(@types.size)
  @types.push(Type { name, bytes, fields, first_file: @file_name })
}

fn Schema.has_field(self, owner: Type, wanted: FieldDeclaration) -> Bool {
  field = @fields[owner.fields.get(wanted.name) else return false]
  field.strength == wanted.strength and field.is_keyed == wanted.is_keyed
}

pub fn Schema.find_type(self, name: Str) -> TypeId {
  if not @in_this_file.has(name) and not @in_types_file.has(name) {
    fail Problem.unknown_type(name)
  }

  @types_by_name[name]
}

pub fn Schema.find_field(self, owner: TypeId, name: Str) -> FieldId {
  @types[owner].fields.get(name) else fail Problem.unknown_field("{@types[owner].name}.{name}")
}

// Returns a table that says which fields are in the list.
pub fn Schema.flags(self, chosen: [FieldId]) -> SideTable<FieldId, Bool> {
  var flags = SideTable<FieldId, Bool>.filled(@fields, false)
  for field in chosen { flags[field] = true }
  flags
}
