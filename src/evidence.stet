// Gathers evidence that a list of rings is complete, for coverage.stet to check. Nothing here has
// to be trusted, since wrong evidence can only fail the check.
import ./components { Group, Mark, is_on_ring, oldest_with }
import ./trace { Link, ObjectId, Trace }

// What's said of a leaked object. The fields from `group` on are only for a ring's members, and
// the start is where that ring's path begins.
pub data Note {
  level: u32 = 0,  // A link never leads to a higher level, and only stays level inside a ring.
  group: u32 = no_group,
  ring: u32 = 0,
  from_start: u32 = 0,  // These two are numbers of hops.
  to_start: u32 = 0,
  parent: ObjectId = ObjectId(0),  // This is a hop nearer to the start, and has a link here.
  parent_link: u32 = 0,
}

pub const no_group: u32 = 0xffff_ffff

// Few objects leak as a rule, so they have numbers of their own, which are their places.
pub data Evidence { places: List<u32>, notes: List<Note> }

// A link inside a ring, in a list of those that have the same target.
data Inward { owner: u32, next: u32 }

const end_of_list: u32 = 0xffff_ffff

// A component is a ring, or else one object that's on none, and is known by its oldest member.
type Gatherer {
  trace: read Trace,
  is_weak: [Bool],
  has_leaked: [Bool],
  marks: [Mark],
  places: List<u32>,
  notes: List<Note>,
  links_into: List<u32>,  // For a component, this counts the links from others that have no level.
  first_inward: List<u32>,
  inward: List<Inward> = [],
  ready: List<ObjectId> = [],
}

// The groups and the marks are what `find_rings` made of the leaked objects.
pub fn gather(
  trace: Trace,
  is_weak: [Bool],
  has_leaked: [Bool],
  groups: [Group],
  marks: [Mark],
) -> Evidence {
  var places = List.filled(has_leaked.size, u32(0)), leaked = List<ObjectId>()
  for index, flag in has_leaked {
    if not flag { continue }
    places[index] = u32(leaked.size)
    leaked.push(ObjectId(index))
  }

  var gatherer = Gatherer {
    trace,
    is_weak,
    has_leaked,
    marks,
    places,
    notes: List.filled(leaked.size, Note {}),
    links_into: List.filled(leaked.size, u32(0)),
    first_inward: List.filled(leaked.size, end_of_list),
  }

  for index, group in groups {
    for ring, oldest in group.rings {
      gatherer.notes[gatherer.place(oldest)] = Note { group: u32(index), ring: u32(ring) }
    }
  }

  for id in leaked { gatherer.index_links(id) }
  gatherer.add_levels(leaked)
  Evidence { places: take gatherer.places, notes: take gatherer.notes }
}

inline fn Gatherer.place(self, id: ObjectId) -> u32 { @places[Int(id)] }

inline fn Gatherer.component(self, id: ObjectId) -> ObjectId {
  ObjectId(oldest_with(Int(id), @marks[Int(id)]))
}

inline fn Gatherer.counts(self, link: Link) -> Bool {
  @has_leaked[Int(link.target)] and not @is_weak[Int(link.field())]
}

inline fn Gatherer.share_ring(self, first: ObjectId, second: ObjectId) -> Bool {
  @marks[Int(first)] == @marks[Int(second)] and is_on_ring(@marks[Int(first)])
}

fn Gatherer.index_links(edit self, owner: ObjectId) {
  trace = @trace
  for link in trace.final_links(owner) {
    if not @counts(link) { continue }
    if @share_ring(owner, link.target) {
      next = replace(edit @first_inward[@place(link.target)], u32(@inward.size))
      @inward.push(Inward { owner: @place(owner), next })
    } else {
      @links_into[@place(@component(link.target))] += 1
    }
  }
}

// A component gets the next level down once all those that have links to it have theirs.
fn Gatherer.add_levels(edit self, leaked: [ObjectId]) {
  @ready = leaked.filter(id => @component(id) == id and @links_into[@place(id)] == 0)
  var level = u32(leaked.size), members = List<ObjectId>(), places = List<u32>()
  while @ready.pop() is some(start) {
    @notes[@place(start)].level = level
    @search_forward(start, edit members)
    if members.size > 1 { @search_backward(@place(start), edit places) }
    level -= 1
  }
}

// Passes the start's level and ring on to the other members, breadth first.
fn Gatherer.search_forward(edit self, start: ObjectId, edit queue: List<ObjectId>) {
  trace = @trace
  queue.clear()
  queue.push(start)
  var next = 0
  while next < queue.size {
    parent = copy queue[next]
    note = copy @notes[@place(parent)]
    next += 1
    for at, link in trace.final_links(parent) {
      if not @counts(link) { continue }
      if not @share_ring(parent, link.target) {
        other = @component(link.target)
        place = @place(other)
        @links_into[place] -= 1
        if @links_into[place] == 0 { @ready.push(other) }
      } else if @notes[@place(link.target)].level == 0 {
        @notes[@place(link.target)] = Note {
          ..note,
          from_start: note.from_start + 1,
          parent,
          parent_link: u32(at),
        }

        queue.push(link.target)
      }
    }
  }
}

fn Gatherer.search_backward(edit self, start: u32, edit pending: List<u32>) {
  pending.push(start)
  while pending.pop() is some(place) {
    var at = @first_inward[place]
    while at != end_of_list {
      link = copy @inward[at]
      at = link.next
      if link.owner == start or @notes[link.owner].to_start != 0 { continue }
      @notes[link.owner].to_start = @notes[place].to_start + 1
      pending.push(link.owner)
    }
  }
}
