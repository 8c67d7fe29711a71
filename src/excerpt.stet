// All that happens to a set of objects that no others depend on, in the form that trials.stet
// replays. It's usually small enough to stay in a core's cache.
import ./schema { FieldId }
import ./trace { Line, ObjectId }

// An excerpt numbers its own objects from 0, and its own candidates from `first_candidate`.
pub type Node = u32
pub type FieldNumber = u32

// This stands for the program's hold, and for every field that isn't a candidate.
pub const always_strong: FieldNumber = 0

// This stands for a link to a permanent object, which is as good as weak. Its target means nothing.
pub const never_counted: FieldNumber = 1

pub const first_candidate: FieldNumber = 2

pub data Reference { target: Node, field: FieldNumber }

// The reference is released at this line, or else it's added, if the line is 0.
pub data Event { reference: Reference, line: Line }

pub data Member {
  last_use: Line,
  reachable_until: Line,
  first_link: u32,
  end_link: u32,
  bytes_left: Int,  // This is 0 if it's freed even with no changes.
}

pub data Excerpt {
  fields: List<FieldId> = [],  // These are its candidates, in ascending order.
  ids: List<ObjectId> = [],
  members: List<Member> = [],
  links: List<Reference> = [],
  early: List<Reference> = [],  // These are counted from the start, as is a hold on each member.
  events: List<Event> = [],
  lasting: List<Reference> = [],  // These are the holds and the links from outside at the end.
  roots: List<Reference> = [],    // These are the lasting ones that are in the program's reach.
}

pub fn Excerpt.number_of(self, field: FieldId) -> Int {
  index = @fields.partition_point(other => other < field)
  if @fields.get(index) != field { panic("a proposal only has the excerpt's own fields") }
  first_candidate + index
}

pub inline fn Excerpt.links_of(self, node: Int) -> [Reference] {
  @links[@members[node].first_link..@members[node].end_link]
}

pub inline fn Excerpt.each_reference(self, visit: fn(Reference)) {
  for reference in @links { visit(reference) }
  for reference in @early { visit(reference) }
  for event in @events { visit(event.reference) }
}

// Visits the references that there are at the end if nothing is freed. An owner is none if it's
// outside the excerpt, and so is never freed.
pub inline fn Excerpt.each_final_reference(self, visit: fn(Node?, Reference)) {
  for reference in @lasting { visit(none, reference) }
  for node in 0..@members.size {
    for link in @links_of(node) {
      if link.field != never_counted { visit(Node(node), link) }
    }
  }
}
