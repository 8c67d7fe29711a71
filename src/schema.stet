// The declared types and their fields.
import printf
import ./problem { Problem }

pub type TypeId = index of Schema.types
pub type FieldId = index of Schema.fields
pub type ByteCount = Int where it >= 1

// A fixed field is strong, and mustn't be changed, perhaps because it's in a library.
pub type Strength = strong | weak | fixed

// A keyed field is a collection, which holds one reference for each key.
pub data FieldDeclaration { name: Text, strength: Strength, is_keyed: Bool }

pub data Declaration { name: Text, bytes: ByteCount, fields: List<FieldDeclaration> }

// The title includes the type's name, as in View.parent. No two are printed alike.
pub data Field { title: Text, strength: Strength, is_keyed: Bool }

pub data Type { name: Text, bytes: ByteCount }

// Where a type's fields are, and the places of the first and the latest files that declare it.
data Declared { id: TypeId, first_field: Size, end_field: Size, first_file: Int, latest_file: Int }

// One name means one type in all the files.
pub type Schema {
  pub readonly types: List<Type> = [],
  pub readonly fields: List<Field> = [],
  file_names: List<Text> = [],
  declared: Map<Text, Declared> = Map(),
  printed_titles: Set<Text>? = none,  // This is none for as long as no two could be alike.
}

pub fn Schema.new() -> Schema { Schema {} }

// Returns those of these fields that may be proposed.
pub fn Schema.changeable(self, fields: [FieldId]) -> List<FieldId> {
  fields.filter(field => @fields[field].strength is :strong)
}

pub fn Schema.start_file(edit self, name: Str) { @file_names.push(name) }

// Returns the type's id, which is the next one unless an earlier file has declared it too.
pub fn Schema.declare(edit self, declaration: Declaration) -> TypeId {
  (name, file) = (declaration.name, @file_names.size - 1)
  edit entry = @declared.get(name) else return @add_type(declaration, file)
  earlier = replace(edit entry, Declared { ..entry, latest_file: file })
  if earlier.latest_file == file { fail Problem.repeated_type(name) }
  if not @is_declared_as(earlier, declaration) {
    reject_repeated_fields(declaration)
    fail Problem.different_type(name, @file_names[earlier.first_file])
  }

  earlier.id
}

fn Schema.add_type(edit self, declaration: Declaration, file: Int) -> TypeId {
  reject_repeated_fields(declaration)
  (name, id, first_field) = (declaration.name, TypeId(@types.size), @fields.size)
  for field in declaration.fields {
    title = "{name}.{field.name}"
    @reject_shared_title(title, field.name)
    @fields.push(Field { title, strength: field.strength, is_keyed: field.is_keyed })
  }

  @types.push(Type { name, bytes: declaration.bytes })
  @declared[name] = Declared {
    id,
    first_field,
    end_field: @fields.size,
    first_file: file,
    latest_file: file,
  }

  id
}

// Two titles can only be printed alike if one has a dot in its field's name, or a character that's
// replaced. Few traces have either, so the titles aren't collected until then.
fn Schema.reject_shared_title(edit self, title: Str, field_name: Str) {
  if @printed_titles is none {
    if not field_name.has('.') and not title.chars.any(each => each.is_unsafe_to_print()) { return }
    @printed_titles = Set.of(@fields.map(field => copy field.title))
  }

  printed = printf.replace_control_chars(title)
  if edit @printed_titles is some(titles) and not titles.add(printed) {
    fail Problem.shared_title(printed)
  }
}

fn reject_repeated_fields(declaration: Declaration) {
  var names = Set<Text>()
  for field in declaration.fields {
    if names.has(field.name) {
      fail Problem.repeated_field("{declaration.name}.{field.name}")
    }

    names.add(field.name)
  }
}

// The fields may be in any order. They're usually in the same one, which needs no sorting.
fn Schema.is_declared_as(self, earlier: Declared, declaration: Declaration) -> Bool {
  (first, again) = (@fields[earlier.first_field..earlier.end_field], declaration.fields)
  if @types[earlier.id].bytes != declaration.bytes or first.size != again.size { return false }

  name_start = declaration.name.size + 1
  (every at in 0..first.size { first[at].wording(name_start) == again[at].wording() })
    or first.map(field => field.wording(name_start)).sorted()
      == again.map(field => field.wording()).sorted()
}

// A field's name and marks, in a form that can be sorted.
type Wording = (Str, Int, Bool)

fn Field.wording(self, name_start: Int) -> Wording {
  (@title[name_start..], Int(@strength), @is_keyed)
}

fn FieldDeclaration.wording(self) -> Wording { (@name[..], Int(@strength), @is_keyed) }

// Returns a flag for each field, which says if it's among these.
pub fn Schema.flags(self, chosen: [FieldId]) -> List<Bool> {
  claim result == @flags_for(chosen)

  var flags = List.filled(@fields.size, false)
  for field in chosen { flags[Int(field)] = true }
  flags
}

// The same as `flags`, for claims.
pub spec fn Schema.flags_for(self, chosen: [FieldId]) -> [Bool] {
  opaque
  range_list(0, @fields.size).map(at => chosen.any(field => Int(field) == at))
}

pub proof fn order_is_ignored(schema: Schema, chosen: [FieldId], shuffled: [FieldId]) {
  require is_permutation(chosen, shuffled)
  claim schema.flags_for(chosen) == schema.flags_for(shuffled)
}
