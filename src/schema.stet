// The declared types and their fields.
import ./problem { Problem }

pub type TypeId = index of Schema.types
pub type FieldId = index of Schema.fields
pub type ByteCount = Int where it >= 1

// A fixed field is strong, and mustn't be changed, perhaps because it's in a library.
pub type Strength = strong | weak | fixed

// A keyed field is a collection, which holds one reference for each key.
pub data FieldDeclaration { name: Text, strength: Strength, is_keyed: Bool }

pub data Declaration { name: Text, bytes: ByteCount, fields: List<FieldDeclaration> }

// The title includes the type's name, as in View.parent.
pub data Field { title: Text, strength: Strength, is_keyed: Bool }

pub data Type { name: Text, bytes: ByteCount }

pub type Schema {
  pub readonly types: List<Type> = [],
  pub readonly fields: List<Field> = [],
  type_names: Set<Text> = Set(),
}

pub fn Schema.new() -> Schema { Schema {} }

pub fn Schema.declare(edit self, declaration: Declaration) {
  name = declaration.name
  if @type_names.has(name) { fail Problem.repeated_type(name) }

  var field_names = Set<Text>()
  for field in declaration.fields {
    title = "{name}.{field.name}"
    if field_names.has(field.name) { fail Problem.repeated_field(title) }
    field_names.add(field.name)
    @fields.push(Field { title, strength: field.strength, is_keyed: field.is_keyed })
  }

  @type_names.add(name)
  @types.push(Type { name, bytes: declaration.bytes })
}

// Returns a flag for each field, which says if it's among these.
pub fn Schema.flags(self, chosen: [FieldId]) -> List<Bool> {
  claim result == @flags_for(chosen)

  var flags = List.filled(@fields.size, false)
  for field in chosen { flags[Int(field)] = true }
  flags
}

// The same as `flags`, for claims.
pub spec fn Schema.flags_for(self, chosen: [FieldId]) -> [Bool] {
  opaque
  range_list(0, @fields.size).map(at => chosen.any(field => Int(field) == at))
}

pub proof fn order_is_ignored(schema: Schema, chosen: [FieldId], shuffled: [FieldId]) {
  require is_permutation(chosen, shuffled)
  claim schema.flags_for(chosen) == schema.flags_for(shuffled)
}
