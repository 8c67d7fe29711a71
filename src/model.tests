// A slow and obvious reference-counted heap, and random programs to run on it. It shares no code
// with the adviser. Objects and fields are numbered from 0, in the order that they appear.
import random

pub data Field { owner: Int, modifier: Text, is_keyed: Bool }
pub data Slot { owner: Int, field: Int, key: Int }

pub type Event =
  | new(type_index: Int, bytes: Int)
  | store(Slot, target: Int?)
  | use(Int)
  | hold(Int)
  | drop(Int)

// There's a name for each object.
pub data Program {
  type_count: Int,
  fields: List<Field> = [],
  events: List<Event> = [],
  names: List<Text> = [],
}

pub data Object { type_index: Int, bytes: Int, holds: Int = 1, freed_at: Int? = none }

// The slots are the strong references of the objects that haven't been freed.
pub data Memory { objects: List<Object> = [], slots: Map<Slot, Int> = Map() }

// Returns the heap at the end, or none if any event names an object that has been freed.
pub fn Program.run(self, weakened: [Int]) -> Memory? {
  var memory = Memory {}
  for index, event in @events {
    if named_by(event).any(id => memory.objects[id].freed_at is not none) { return none }
    memory.apply(self, weakened, event, @line_of(index))
  }

  memory
}

// Returns the heap just after this line, whether or not freed objects were named on the way.
pub fn Program.run_to(self, weakened: [Int], line: Int) -> Memory {
  var memory = Memory {}
  for index, event in @events[..line - @type_count] {
    memory.apply(self, weakened, event, @line_of(index))
  }

  memory
}

pub fn Program.line_of(self, event_index: Int) -> Int { @type_count + event_index + 1 }

// Returns the last line that allocates or names each object.
pub fn Program.last_uses(self) -> List<Int> {
  var lines = List<Int>()
  for index, event in @events {
    if event is :new(_, _) { lines.push(@line_of(index)) }
    for id in named_by(event) { lines[id] = @line_of(index) }
  }

  lines
}

pub fn named_by(event: Event) -> List<Int> {
  match event {
    :new(_, _) => []
    :store(slot, some(target)) => [slot.owner, target]
    :store(slot, none) => [slot.owner]
    :use(id) | :hold(id) | :drop(id) => [id]
  }
}

pub fn Memory.apply(edit self, program: Program, weakened: [Int], event: Event, line: Int) {
  match event {
    :new(type_index, bytes) => @objects.push(Object { type_index, bytes })
    :store(slot, target) => {
      @slots.swap_remove(slot)
      is_weak = program.fields[slot.field].modifier == ":weak" or weakened.has(slot.field)
      if target is some(id) and not is_weak { @slots[slot] = id }
    }
    :use(_) => {}
    :hold(id) => @objects[id].holds += 1
    :drop(id) => @objects[id].holds -= 1
  }

  while @survivors().first_where(id => @is_unreferenced(id)) is some(found) {
    id = copy found
    @objects[id].freed_at = line
    @slots.retain((slot, _) => slot.owner != id)
  }
}

fn Memory.is_unreferenced(self, id: Int) -> Bool {
  @objects[id].holds == 0 and not @slots.any((_, target) => target == id)
}

pub fn Memory.survivors(self) -> List<Int> {
  List.filled_by(@objects.size, id => id).filter(id => @objects[id].freed_at is none)
}

pub fn Memory.bytes_of(self, ids: [Int]) -> Int { ids.sum(id => @objects[id].bytes) }

pub fn Program.text(self) -> Text {
  var text = "", object_count = 0
  for type_index in 0..@type_count {
    text.add("type T{type_index} 1")
    for index, field in @fields {
      if field.owner != type_index { continue }
      text.add(" f{index}{if field.is_keyed { "[]" } else { "" }}{field.modifier}")
    }

    text.add("\n")
  }

  for event in @events {
    match event {
      :new(type_index, bytes) => {
        text.add("new {@names[object_count]} T{type_index} {bytes}\n")
        object_count += 1
      }
      :store(slot, target) => {
        key = if @fields[slot.field].is_keyed { "[{slot.key}]" } else { "" }
        text.add(
          "store {@names[slot.owner]} f{slot.field}{key} {target.map(id => @names[id]) else "null"}\n"
        )
      }
      :use(id) => text.add("use {@names[id]}\n")
      :hold(id) => text.add("hold {@names[id]}\n")
      :drop(id) => text.add("drop {@names[id]}\n")
    }
  }

  text
}

// Returns a program that never uses a freed object. It runs in a few rounds, each of which
// allocates some objects, links them, and mostly lets go of them.
pub fn random_program(seed: u64) -> Program { write_program(seed, false) }

// This one also allocates in the middle of a round, mostly takes the name of a freed object, and
// may leave a ring in reach.
pub fn program_reusing_names(seed: u64) -> Program { write_program(seed, true) }

fn write_program(seed: u64, reuses_names: Bool) -> Program {
  var rng = random.new(seed)
  var program = Program { type_count: 1 + rng.below(3) }
  for owner in 0..program.type_count {
    for _ in 0..1 + rng.below(3) {
      modifier = match rng.below(10) {
        0 => ":weak"
        1 => ":fixed"
        else => ""
      }

      program.fields.push(Field { owner, modifier, is_keyed: rng.chance(0.25) })
    }
  }

  write_events(program, rng, reuses_names)
}

fn write_events(take program: Program, take rng: random.Rng, reuses_names: Bool) -> Program {
  var author = Author { rng, reuses_names, program }
  for _ in 0..1 + author.rng.below(3) { author.write_round() }
  if reuses_names and author.rng.chance(0.5) { author.write_root() }
  take author.program
}

// Returns a program that links up to 24 objects at random, and drops nearly all of them. Its rings
// are longer than the others', overlap more, and often hold one another.
pub fn random_tangle(seed: u64) -> Program {
  fields = [false, false, true].map(is_keyed => Field { owner: 0, modifier: "", is_keyed })
  program = Program { type_count: 1, fields }
  var author = Author { rng: random.new(seed), reuses_names: false, program }
  count = 1 + author.rng.below(24)
  for _ in 0..count { author.write_new() }
  for _ in 0..count + author.rng.below(2 * count) {
    author.write_store(author.rng.below(count), author.rng.below(count))
  }

  for id in 0..count {
    if author.rng.chance(0.97) { author.add(:drop(id)) }
  }

  take author.program
}

// Returns a program that leaks many small knots of objects. It takes several changes to undo them,
// many of which need more than one field, and many recover just as much as others.
pub fn random_knots(seed: u64) -> Program {
  fields = List.filled_by(16, at => Field { owner: at / 2, modifier: "", is_keyed: false })
  program = Program { type_count: 8, fields }
  var author = Author { rng: random.new(seed), reuses_names: false, program }
  author.largest_size = 1 + author.rng.below(3)
  for _ in 0..2 + author.rng.below(7) {
    (first, count) = (author.memory.objects.size, 1 + author.rng.below(3))
    for _ in 0..count { author.write_new() }
    for _ in 0..3 * count {
      author.write_store(first + author.rng.below(count), first + author.rng.below(count))
    }

    for id in first..first + count { author.add(:drop(id)) }
    if author.pick(first) is some(id) and author.rng.chance(0.1) { author.add(:use(id)) }
  }

  take author.program
}

// Returns a program that leaks a few rings, and still holds a root. The same fields lead from that
// to objects that hold themselves, or that a ring holds, so that most changes strand something. A
// few of the fields may conflict.
pub fn random_caches(seed: u64) -> Program {
  var rng = random.new(seed)
  fields = List.filled_by(4 + rng.below(5), at => Field {
    owner: 0,
    modifier: if at == 0 { ":fixed" } else { "" },
    is_keyed: true,
  })

  var author = Author { rng, reuses_names: false, program: Program { type_count: 1, fields } }
  author.largest_size = [2, 99][author.rng.below(2)]
  in_reach = 2 + author.rng.below(6)
  author.write_new()
  for id in 1..in_reach {
    author.write_new()
    author.write_store(author.rng.below(id), id)
    if author.rng.chance(0.3) { author.write_store(author.rng.below(id + 1), id) }
    if author.rng.chance(0.5) { author.add(:store(Slot { owner: id, field: 0, key: 3 }, id)) }
  }

  for _ in 0..1 + author.rng.below(5) {
    (first, count) = (author.memory.objects.size, 1 + author.rng.below(2))
    for _ in 0..count { author.write_new() }
    for at in 0..count { author.write_store(first + at, first + (at + 1) % count) }
    for _ in 0..author.rng.below(2) { author.write_store(first, author.rng.below(first + count)) }
  }

  for id in 1..author.memory.objects.size { author.add(:drop(id)) }
  for _ in 0..author.rng.below(3) { author.write_conflict() }
  take author.program
}

// Returns a program in which every field leaks a ring. The same fields lead from a root to small
// and large rings of one another, so that a change often strands what a later one frees.
pub fn random_relay(seed: u64) -> Program {
  var rng = random.new(seed)
  fields = List.filled_by(2 + rng.below(5), _ => Field { owner: 0, modifier: "", is_keyed: true })
  var author = Author { rng, reuses_names: false, program: Program { type_count: 1, fields } }
  author.largest_size = [2, 99][author.rng.below(2)]
  author.write_new()
  for id in 1..2 + author.rng.below(6) {
    author.write_new()
    for _ in 0..1 + author.rng.below(2) { author.write_store(author.rng.below(id), id) }
    author.write_store(id, id)
  }

  author.largest_size = [1, 9, 60][author.rng.below(3)]
  for field in 0..fields.size {
    id = author.memory.objects.size
    author.write_new()
    author.add(:store(Slot { owner: id, field, key: 0 }, id))
  }

  for id in 1..author.memory.objects.size { author.add(:drop(id)) }
  take author.program
}

// Returns a few runs that have the same types, and whose objects have the same names.
pub fn random_runs(seed: u64) -> List<Program> {
  var rng = random.new(seed)
  seeds = List.filled_by(2 + rng.below(2), _ => u64(rng.below(1 << 40)))
  if rng.chance(0.5) {
    types = Program { ..random_program(seed), events: [], names: [] }
    return seeds.map(own => write_events(types, random.new(own), true))
  }

  // These only differ in how many of the same fields they have.
  runs = seeds.map(own => random_caches(own))
  widest = runs.max_by(run => run.fields.size) else panic("there are some runs")
  runs.map(run => Program { ..run, fields: widest.fields })
}

// Returns one program that does what each of these does in turn, with objects of its own.
pub fn joined(runs: [Program]) -> Program {
  var whole = Program { ..runs[0], events: [], names: [] }
  for run in runs {
    first = whole.names.size
    whole.names.extend(run.names)
    whole.events.append(run.events.map(event => match event {
      :new(_, _) => event
      :store(slot, target) =>
        Event.store(Slot { ..slot, owner: first + slot.owner }, target.map(id => first + id))
      :use(id) => Event.use(first + id)
      :hold(id) => Event.hold(first + id)
      :drop(id) => Event.drop(first + id)
    }))
  }

  whole
}

type Author {
  rng: random.Rng,
  reuses_names: Bool,
  program: Program,
  memory: Memory = Memory {},
  largest_size: Int = 99,
}

fn Author.write_round(edit self) {
  // Most rounds keep to their own objects.
  first = if @rng.chance(0.3) { 0 } else { @memory.objects.size }
  for _ in 0..1 + @rng.below(5) { @write_new() }

  for _ in 0..@rng.below(16) {
    if @reuses_names and @rng.chance(0.25) { @write_temporary(first) }
    id = @pick(first) else return
    match @rng.below(12) {
      0 => @add(:hold(id))
      1 | 2 => if @memory.objects[id].holds > 0 { @add(:drop(id)) }
      else => @write_store(id, if @rng.chance(0.1) { none } else { @pick(first) })
    }
  }

  for _ in 0..12 {
    id = @pick(first) else return
    if @memory.objects[id].holds > 0 { @add(:drop(id)) } else if @rng.chance(0.1) { @add(:use(id)) }
  }
}

fn Author.write_new(edit self) {
  taken = @memory.survivors().map(id => @program.names[id])
  free = @program.names.filter(name => not taken.has(name))
  reused = if @reuses_names and @rng.chance(0.9) { @rng.choice(free) } else { none }
  name = reused else "o{@program.names.size}"
  @program.names.push(name)
  @add(:new(@rng.below(@program.type_count), 1 + @rng.below(@largest_size)))
}

// Allocates an object and drops it. Some are first stored, or stored into.
fn Author.write_temporary(edit self, first: Int) {
  id = @memory.objects.size
  @write_new()
  other = @pick(first) else id
  match @rng.below(6) {
    0 => @write_store(id, other)
    1 => @write_store(other, id)
    2 => @add(:use(id))
    else => {}
  }

  @add(:drop(id))
}

// Ends with an object that's still held, and has a small ring in one of its fields.
fn Author.write_root(edit self) {
  root = @memory.objects.size
  @write_new()
  @write_new()
  @write_store(root + 1, root + 1)
  @write_store(root, root + 1)
  @add(:drop(root + 1))
}

// Uses an object that just two fields hold.
fn Author.write_conflict(edit self) {
  owner = @memory.objects.size
  for _ in 0..2 { @write_new() }
  for _ in 0..2 { @write_store(owner, owner + 1) }
  for event in [Event.drop(owner + 1), Event.use(owner + 1), Event.drop(owner)] { @add(event) }
}

fn Author.write_store(edit self, owner: Int, target: Int?) {
  fields = List
    .filled_by(@program.fields.size, field => field)
    .filter(field => @program.fields[field].owner == @memory.objects[owner].type_index)
  field = fields[@rng.below(fields.size)]
  key = if @program.fields[field].is_keyed { @rng.below(3) } else { 0 }
  @add(:store(Slot { owner, field, key }, target))
}

fn Author.pick(edit self, first: Int) -> Int? {
  @rng.choice(@memory.survivors().filter(id => id >= first))
}

fn Author.add(edit self, event: Event) {
  @memory.apply(@program, [], event, @program.line_of(@program.events.size))
  @program.events.push(event)
}

// Returns the fields whose bits are set.
pub fn Program.subset(self, bits: u64) -> List<Int> {
  List.filled_by(@fields.size, field => field).filter(field => (bits >> field) & 1 == 1)
}

// Returns all that these objects lead to, in one step or more.
pub fn Memory.led_to(self, starts: [Int]) -> Set<Int> {
  var found = Set<Int>()
  loop {
    size_before = found.size
    for slot, target in @slots {
      if starts.has(slot.owner) or found.has(slot.owner) { found.add(target) }
    }

    if found.size == size_before { return found }
  }
}

pub fn Memory.leaked(self) -> List<Int> {
  held = @survivors().filter(id => @objects[id].holds > 0)
  reached = @led_to(held)
  @survivors().filter(id => not held.has(id) and not reached.has(id))
}

// Returns the objects that have leaked here, and are in reach in the other heap.
pub fn Memory.stranded_since(self, other: Memory) -> List<Int> {
  had_leaked = other.leaked()
  @leaked().filter(id => other.objects[id].freed_at is none and not had_leaked.has(id))
}

// The members and the fields are both in ascending order.
pub data Ring { members: List<Int>, fields: List<Int> }

pub fn Memory.rings(self) -> List<Ring> {
  var rings = List<Ring>()
  for id in @leaked() {
    members = @led_to([id]).keys().filter(other => @led_to([other]).has(id)).sorted()
    if members.is_empty() { continue }

    var fields = List<Int>()
    for slot, target in @slots {
      if members.has(slot.owner) and members.has(target) { fields.push_unique(slot.field) }
    }

    rings.push_unique(Ring { members, fields: fields.sorted() })
  }

  rings
}

// Returns how many hops the shortest cycle through an object has. It has to be on one.
pub fn Memory.shortest_cycle(self, start: Int) -> Int {
  var ends: List<Int> = [start]
  for hops in 1..=@objects.size {
    owners = copy ends
    ends = []
    for slot, target in @slots {
      if owners.has(slot.owner) { ends.push_unique(target) }
    }

    if ends.has(start) { return hops }
  }

  panic("the object is on a cycle")
}

// Returns the first line after which each object is never again in reach, or none if it stays so.
// It's in reach if the program holds it or will use it, or does either to one that leads to it.
pub fn Program.out_of_reach_at(self) -> List<Int?> {
  var memory = Memory {}, lines = List<Int?>()
  for index, event in @events {
    memory.apply(self, [], event, @line_of(index))
    used_later = @events[index + 1..].flat_map(later => named_by(later))
    roots = memory.survivors().filter(id => memory.objects[id].holds > 0 or used_later.has(id))
    reached = memory.led_to(roots)

    lines.grow_to(memory.objects.size, none)
    for id, edit line in lines {
      line = if roots.has(id) or reached.has(id) { none } else { line else @line_of(index) }
    }
  }

  lines
}
