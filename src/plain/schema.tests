// The declared types and their fields.
import ../problem { Problem }

pub type TypeId = index of Schema.types
pub type FieldId = index of Schema.fields
pub type ByteCount = Int where it >= 1

// A fixed field is strong, and mustn't be changed, perhaps because it's in a library.
pub type Strength = strong | weak | fixed

// A keyed field is a collection, which holds one reference for each key.
pub data FieldDeclaration { name: Str, strength: Strength, is_keyed: Bool }

// The title includes the type's name, as in View.parent. The position is among that type's fields.
pub data Field { title: Text, position: Size, strength: Strength, is_keyed: Bool }

pub data Type { name: Text, bytes: ByteCount, fields: Map<Text, FieldId> }

pub type Schema {
  pub readonly types: List<Type> = [],
  pub readonly fields: List<Field> = [],
  types_by_name: Map<Text, TypeId> = Map(),
}

pub fn Schema.new() -> Schema { Schema {} }

pub fn Schema.declare(edit self, name: Str, bytes: ByteCount, declarations: [FieldDeclaration]) {
  if @types_by_name.has(name) { fail Problem.repeated_type(name) }

  var fields = Map<Text, FieldId>()
  for position, field in declarations {
    title = "{name}.{field.name}"
    if fields.has(field.name) { fail Problem.repeated_field(title) }
    fields[field.name] = FieldId(@fields.size)
    @fields.push(Field { title, position, strength: field.strength, is_keyed: field.is_keyed })
  }

  @types_by_name[name] = TypeId(@types.size)
  @types.push(Type { name, bytes, fields })
}

pub fn Schema.find_type(self, name: Str) -> TypeId {
  @types_by_name.get(name) else fail Problem.unknown_type(name)
}

pub fn Schema.find_field(self, owner: TypeId, name: Str) -> FieldId {
  @types[owner].fields.get(name) else fail Problem.unknown_field("{@types[owner].name}.{name}")
}

// Returns a table that says which fields are in the list.
pub fn Schema.flags(self, chosen: [FieldId]) -> SideTable<FieldId, Bool> {
  var flags = SideTable<FieldId, Bool>.filled(@fields, false)
  for field in chosen { flags[field] = true }
  flags
}
