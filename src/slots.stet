// What's in each object's fields while a trace is recorded, and the links that they end up with.
import parallel
import ./buckets { Buckets }
import ./collections { Element }
import ./layouts { Layouts }
import ./schema { FieldId }
import ./trace { Link, Object, ObjectId }

// A slot holds 0 for null, or else its target plus 1, above a bit that says if the link is early.
type Slot = u32

// Each object's slots follow those of the one before. An object doesn't know where its own start,
// which saves memory, but `checkpoints` has that for the first of each few objects.
pub type Slots { slots: List<Slot> = [], checkpoints: List<Int> = [] }

const objects_per_checkpoint = 8

pub fn Slots.new() -> Slots { Slots {} }

pub fn Slots.size(self) -> Size { @slots.size }

// Adds the slots of the objects from `first` on, given where each one's start, and the new size.
pub fn Slots.add(edit self, first: Size, starts: [Int], size: Int) {
  for index in first.round_up(objects_per_checkpoint)
      ..first + starts.size by objects_per_checkpoint {
    @checkpoints.push(starts[index - first])
  }

  @slots.grow_to(size, 0)
}

pub fn Slots.start_of(self, index: Size, objects: [Object], layouts: Layouts) -> Int {
  if index == objects.size { return @slots.size }
  between = objects[index - index % objects_per_checkpoint..index]
  @checkpoints[index / objects_per_checkpoint]
    + between.sum(object => Int(layouts.types[Int(object.type_id)].slot_count))
}

// Returns the link that the slot had.
pub inline fn Slots.store(edit self, index: Int, field: FieldId, link: Link?) -> Link? {
  slot = link.map(new => u32((Int(new.target) + 1) * 2 + Int(new.is_early()))) else 0
  had = replace(edit @slots[index], slot)
  if had == 0 { none } else { link_in(had, field) }
}

// The link of an empty slot means nothing.
inline fn link_in(slot: Slot, field: FieldId) -> Link {
  Link.new(field, ObjectId(max(Int(slot >> 1), 1) - 1), slot & 1 == 1)
}

// The links are gathered in stretches of this many objects, on all cores.
const stretch_size = 1 << 14

// Returns the objects' links, and where each one's start. Its fields come before its elements.
pub fn Slots.gather_links(
  self,
  objects: [Object],
  layouts: Layouts,
  elements: [Element],
) -> (List<Link>, List<u32>) {
  count = objects.size.ceil_div(stretch_size)
  buckets = Buckets.of(elements.size, count, at => u32(Int(elements[at].owner) / stretch_size + 1))
  slot_bounds = List.filled_by(
    count + 1,
    at => @start_of(min(at * stretch_size, objects.size), objects, layouts),
  )
  stretches = List.filled_by(count, at => @slots[slot_bounds[at]..slot_bounds[at + 1]])

  var bounds: List<Int> = [0]
  for at, size in parallel.map(stretches, slots => slots.count(slot => slot != 0)) {
    bounds.push(bounds[at] + size + buckets.size_of(at + 1))
  }

  var links = List.filled(bounds[count], Link.new(FieldId(0), ObjectId(0), false))
  starts = parallel.map_parts(edit links, bounds, (at, edit part) => {
    own = buckets.list(at + 1).map(index => elements[index])
    fill_stretch(objects.chunk_up_to(at, stretch_size), stretches[at], own, layouts, edit part)
  })

  var link_starts = List.filled(objects.size + 1, u32(links.size))
  link_starts[..objects.size].parallel_chunks(stretch_size, (first, edit chunk) => {
    (own, offset) = (starts[first / stretch_size], u32(bounds[first / stretch_size]))
    for at, edit start in chunk { start = offset + own[at] }
  })

  (links, link_starts)
}

// Returns where each object's links start.
fn fill_stretch(
  objects: [Object],
  slots: [Slot],
  elements: [Element],
  layouts: Layouts,
  edit links: [Link],
) -> List<u32> {
  // This first counts each object's elements, and then says where its next one goes.
  var places = List.filled(objects.size, u32(0))
  for element in elements { places[Int(element.owner) % stretch_size] += 1 }

  var starts = List.filled(objects.size, u32(0)), first_slot = 0, at = 0
  for index, object in objects {
    starts[index] = u32(at)
    layout = layouts.types[Int(object.type_id)]

    // An empty slot's link is written over by the next, which saves a branch.
    for position, slot in slots[first_slot..first_slot + layout.slot_count] {
      if at == links.size { break }
      links[at] = link_in(slot, layouts.slot_fields[layout.first_slot + position])
      at += Int(slot != 0)
    }

    first_slot += layout.slot_count
    at += replace(edit places[index], u32(at))
  }

  for element in elements {
    edit place = places[Int(element.owner) % stretch_size]
    links[place] = element.link
    place += 1
  }

  starts
}
