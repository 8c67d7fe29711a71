// The declared types and their fields.
import ./problem { Problem }

pub type TypeId = index of Schema.types
pub type FieldId = index of Schema.fields
pub type ByteCount = Int where it >= 1

// A fixed field is strong, and mustn't be changed, perhaps because it's in a library.
pub type Strength = strong | weak | fixed

// A keyed field is a collection, which holds one reference for each key.
pub data FieldDeclaration { name: Text, strength: Strength, is_keyed: Bool }

pub data Declaration { name: Text, bytes: ByteCount, fields: List<FieldDeclaration> }

// The title includes the type's name, as in View.parent.
pub data Field { title: Text, strength: Strength, is_keyed: Bool }

pub data Type { name: Text, bytes: ByteCount }

// A type's first declaration, and the places of the first and the latest files that have one.
data Declared { id: TypeId, declaration: Declaration, first_file: Int, latest_file: Int }

// One name means one type in all the files.
pub type Schema {
  pub readonly types: List<Type> = [],
  pub readonly fields: List<Field> = [],
  file_names: List<Text> = [],
  declared: Map<Text, Declared> = Map(),
}

pub fn Schema.new() -> Schema { Schema {} }

pub fn Schema.start_file(edit self, name: Str) { @file_names.push(name) }

// Returns the type's id, which is the next one unless an earlier file has declared it too.
pub fn Schema.declare(edit self, declaration: Declaration) -> TypeId {
  (name, file) = (declaration.name, @file_names.size - 1)
  edit earlier = @declared.get(name) else return @add_type(declaration, file)
  if replace(edit earlier.latest_file, file) == file { fail Problem.repeated_type(name) }
  if not declaration.is_like(earlier.declaration) {
    reject_repeated_fields(declaration)
    fail Problem.different_type(name, @file_names[earlier.first_file])
  }

  earlier.id
}

fn Schema.add_type(edit self, declaration: Declaration, file: Int) -> TypeId {
  reject_repeated_fields(declaration)
  (name, id) = (declaration.name, TypeId(@types.size))
  for field in declaration.fields {
    title = "{name}.{field.name}"
    @fields.push(Field { title, strength: field.strength, is_keyed: field.is_keyed })
  }

  @types.push(Type { name, bytes: declaration.bytes })
  @declared[name] = Declared { id, declaration, first_file: file, latest_file: file }
  id
}

fn reject_repeated_fields(declaration: Declaration) {
  var names = Set<Text>()
  for field in declaration.fields {
    if names.has(field.name) {
      fail Problem.repeated_field("{declaration.name}.{field.name}")
    }

    names.add(field.name)
  }
}

// The fields may be in any order. They're usually in the same one, which is quicker to see.
fn Declaration.is_like(self, other: Declaration) -> Bool {
  @bytes == other.bytes and (@fields == other.fields or by_name(@fields) == by_name(other.fields))
}

fn by_name(fields: [FieldDeclaration]) -> List<FieldDeclaration> {
  fields.sorted_by(field => field.name[..])
}

// Returns a flag for each field, which says if it's among these.
pub fn Schema.flags(self, chosen: [FieldId]) -> List<Bool> {
  claim result == @flags_for(chosen)

  var flags = List.filled(@fields.size, false)
  for field in chosen { flags[Int(field)] = true }
  flags
}

// The same as `flags`, for claims.
pub spec fn Schema.flags_for(self, chosen: [FieldId]) -> [Bool] {
  opaque
  range_list(0, @fields.size).map(at => chosen.any(field => Int(field) == at))
}

pub proof fn order_is_ignored(schema: Schema, chosen: [FieldId], shuffled: [FieldId]) {
  require is_permutation(chosen, shuffled)
  claim schema.flags_for(chosen) == schema.flags_for(shuffled)
}
