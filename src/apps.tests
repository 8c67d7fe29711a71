// Random traces of small apps. Beside model.tests' programs, these have more fields, in modules
// that now and then refer to one another, and they use all of the trace's syntax.
import random

data Field { name: Text, is_strong: Bool, is_keyed: Bool }

// The count includes the holds.
data Object {
  name: Text,
  type_index: Int,
  holds: Int = 1,
  count: Int = 1,
  slots: Map<Text, Int> = Map(),
}

type App {
  rng: random.Rng,
  is_tidy: Bool,   // Otherwise it has comments, tabs, long lines and the like.
  has_root: Bool,  // The first object is then held to the end.
  types: List<List<Field>> = [],
  declarations: List<List<Text>> = [],  // These are a type's words, once they've been chosen.
  is_declared: List<Bool> = [],
  objects: List<Object> = [],
  free_names: List<Text> = [],
  text: Text = "",
}

const types_per_module = 3

// Returns a valid trace.
pub fn random_app(seed: u64) -> Text {
  var rng = random.new(seed)
  (is_tidy, has_root) = (rng.chance(0.5), rng.chance(0.5))
  var app = App { rng, is_tidy, has_root }
  module_count = 1 + app.rng.below(4)
  for _ in 0..module_count * types_per_module { app.add_type() }
  for _ in 0..1 + app.rng.below(12) { app.write_round(app.rng.below(module_count)) }
  take app.text
}

// Returns the declarations of one app's types, and some valid runs of it. Each run declares the
// types that it uses, with their fields in any order, unless they're among the shared ones.
pub fn random_runs(seed: u64, shares_types: Bool) -> (Text, List<Text>) {
  var first = App { rng: random.new(seed), is_tidy: seed % 2 == 0, has_root: false }
  module_count = 1 + first.rng.below(2)
  for _ in 0..module_count * types_per_module { first.add_type() }

  is_shared = first.is_declared.map(_ => shares_types and first.rng.chance(0.7))
  for index in 0..first.types.size { first.word_declaration(index) }
  for index, flag in is_shared {
    if flag { first.declare(index) }
  }

  var rng = random.new(seed +% 1), runs = List<Text>()
  for _ in 0..1 + rng.below(4) {
    (own_rng, has_root) = (random.new(u64(rng.below(1 << 40))), rng.chance(0.5))
    is_declared = is_shared.map(flag => flag and rng.chance(0.7))
    var app = App { ..first, rng: own_rng, has_root, is_declared, text: "" }
    for edit words in app.declarations { rng.shuffle(edit words[3..]) }
    for _ in 0..rng.below(5) { app.write_round(rng.below(module_count)) }
    runs.push(if rng.chance(0.3) { app.text.trim_end() } else { app.text[..] })
  }

  (take first.text, runs)
}

fn App.add_type(edit self) {
  var fields = List<Field>()
  for index in 0..1 + @rng.below(4) {
    name = if @rng.chance(0.1) { "a_field_with_a_long_name_{index}" } else { "f{index}" }
    fields.push(Field { name, is_strong: @rng.chance(0.93), is_keyed: @rng.chance(0.3) })
  }

  @types.push(fields)
  @declarations.push([])
  @is_declared.push(false)
}

fn type_name(index: Int) -> Text {
  if index % 5 == 4 { "AViewControllerOfKind{index}" } else { "T{index}" }
}

fn App.word_declaration(edit self, index: Int) {
  var words: List<Text> = ["type", type_name(index), "{1 + @rng.below(99)}"]
  for field in copy @types[index] {
    modifier = if not field.is_strong { ":weak" } else if @rng.chance(0.12) { ":fixed" } else { "" }
    words.push("{field.name}{if field.is_keyed { "[]" } else { "" }}{modifier}")
  }

  @declarations[index] = words
}

fn App.declare(edit self, index: Int) {
  if @declarations[index].is_empty() { @word_declaration(index) }
  @write(@declarations[index].join(" "))
}

// Allocates some objects, links them, and mostly lets go of them.
fn App.write_round(edit self, module: Int) {
  first = @objects.size
  stray_odds = if @rng.chance(0.6) { 0.0 } else { 0.15 }
  for _ in 0..1 + @rng.below(6) {
    @allocate(module * types_per_module + @rng.below(types_per_module))
  }

  for _ in 0..@rng.below(24) {
    id = @pick(if @rng.chance(stray_odds) { 0 } else { first }) else return
    match @rng.below(14) {
      0 => @hold(id)
      1 | 2 => @drop(id)
      3 => @store(id, none)
      else => @store(id, @pick(if @rng.chance(stray_odds) { 0 } else { first }))
    }
  }

  if @has_root and @rng.chance(0.5) { @store(0, @pick(first)) }

  for _ in 0..16 {
    id = @pick(if @rng.chance(stray_odds) { 0 } else { first }) else return
    if @rng.chance(0.1) { @write("use {@objects[id].name}") } else { @drop(id) }
  }
}

fn App.pick(edit self, first: Int) -> Int? {
  live =
    List.filled_by(@objects.size, id => id).filter(id => id >= first and @objects[id].count > 0)
  @rng.choice(live)
}

// Returns one of many kinds of word, each of which is different for every number.
fn App.word(edit self, number: Int) -> Text {
  match @rng.below(9) {
    0 => "o{number}"
    1 => "é{number}#"
    2 => "object-{number}"
    3 => "an-object-with-a-long-name-{number}"
    4 => "0x{(number * 10).hex(1 + @rng.below(17))}"
    5 => "0x{(0xabc_0000_0000 + number).hex(1).upper_ascii()}"
    6 => (0xf000_0000 + number).hex(1)
    else => "0x{(0x7f00_1000_0000 + 16 * number).hex(1)}"
  }
}

fn App.allocate(edit self, type_index: Int) {
  if not replace(edit @is_declared[type_index], true) { @declare(type_index) }
  reused = if @rng.chance(0.7) { @free_names.pop() } else { none }
  name = reused else @word(@objects.size)
  size = match @rng.below(20) {
    0 => " {(1 << 31) - 2 + @rng.below(4) + @rng.below(3) * (1 << 31)}"
    1..=9 => " {1 + @rng.below(999)}"
    else => ""
  }

  @write("new {name} {type_name(type_index)}{size}")
  @objects.push(Object { name, type_index })
}

fn App.hold(edit self, id: Int) {
  @write("hold {@objects[id].name}")
  @objects[id].holds += 1
  @objects[id].count += 1
}

fn App.drop(edit self, id: Int) {
  if @objects[id].holds == Int(@has_root and id == 0) { return }
  @write("drop {@objects[id].name}")
  @objects[id].holds -= 1
  @release(id)
}

fn App.store(edit self, owner: Int, target: Int?) {
  index = @rng.below(@types[@objects[owner].type_index].size)
  field = copy @types[@objects[owner].type_index][index]
  number = @rng.below(3)
  key = if @rng.chance(0.8) { "{number}" } else { @word(number) }
  slot = if field.is_keyed { "{field.name}[{key}]" } else { field.name }
  @write("store {@objects[owner].name} {slot} {target.map(id => @objects[id].name) else "null"}")
  if not field.is_strong { return }

  replaced = @objects[owner].slots.swap_remove(slot)
  if target is some(id) {
    @objects[owner].slots[slot] = id
    @objects[id].count += 1
  }

  if replaced is some(id) { @release(id) }
}

fn App.release(edit self, id: Int) {
  @objects[id].count -= 1
  if @objects[id].count > 0 { return }
  @free_names.push(@objects[id].name)
  for target in @objects[id].slots.values() { @release(target) }
}

fn App.write(edit self, line: Str) {
  @text.add(match if @is_tidy { 99 } else { @rng.below(16) } {
    0 => "{line}\r\n"
    1 => "{line} # a comment\n"
    2 => "\t{line.replace(" ", "\t")}\n"
    3 => " {line.replace(" ", "  ")} \n"
    4 => "\n# naïve\n{line}\n"
    5 => "{line.replace(" ", " ".repeat(20))}\n"
    else => "{line}\n"
  })
}

// Returns a trace with a few of its lines or bytes changed, which usually makes it invalid.
pub fn damaged(text: Str, seed: u64) -> List<u8> {
  var rng = random.new(seed), lines = text.bytes.split_inclusive('\n').map(line => copy line)
  for _ in 0..1 + rng.below(3) {
    (at, other) = (rng.below(lines.size), rng.below(lines.size))
    if lines[at].is_empty() { continue }
    index = rng.below(lines[at].size)
    match rng.below(7) {
      0 => lines[at].clear()
      1 => lines.swap(at, other)
      2 => lines.insert(at, copy lines[other])
      3 => lines[at].remove(index)
      4 => lines[at][index] = u8(rng.below(256))
      5 => lines[at].insert(index, " \r\n#[]0\u{0}"[rng.below(8)])
      else => lines.push(copy lines[other])
    }
  }

  lines.flatten()
}
