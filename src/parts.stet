// Cuts a trace into parts that can be replayed by themselves. influence.stet says where.
import parallel
import ./buckets { Buckets, no_bucket }
import ./excerpt {
  Event, Excerpt, FieldNumber, Member, Node, Reference, always_strong, first_candidate,
  never_counted,
}
import ./influence { Influence }
import ./replay { History }
import ./schema { FieldId }
import ./sections { Sections, usual_field_limit }
import ./trace { Line, Link, ObjectId, Trace, never_line }

// The parts are numbered from 0 here.
pub type Parts {
  trace: read Trace,
  history: read History,
  reachable_until: [Line],
  pub readonly fields: List<List<FieldId>>,  // Each part's are in ascending order.
  field_parts: List<u32>,
  field_numbers: List<FieldNumber>,  // The last is for a hold.
  nodes: List<Node>,                 // This has each object's number within its part, or no_node.
  objects: Buckets,
  steps: Buckets,
  releases: Buckets,       // These are the history's, from an object outside the part.
  lasting_links: Buckets,  // These are links from objects outside it that are never freed.
  lasting: List<LastingLink>,
  held: Buckets,  // These are places in the trace's `held_at_end`.
  large_parts: Map<Int, Sections> = Map(),
}

data LastingLink { link: Link, is_in_reach: Bool }

pub fn Parts.new(
  trace: Trace,
  history: History,
  reachable_until: [Line],
  take influence: Influence,
  field_limit: Int = usual_field_limit,
) -> Parts {
  Influence { fields, field_parts, object_parts } = take influence
  var field_numbers = List.filled(field_parts.size + 1, always_strong)
  for candidates in fields {
    for index, field in candidates { field_numbers[Int(field)] = first_candidate + u32(index) }
  }

  lasting = find_lasting_links(trace, history, reachable_until, object_parts)
  count = fields.size
  objects = Buckets.of(object_parts.size, count, index => object_parts[index])
  steps =
    Buckets.of(trace.steps.size, count, index => object_parts[Int(trace.steps[index].object())])
  lasting_links =
    Buckets.of(lasting.size, count, index => object_parts[Int(lasting[index].link.target)])
  held =
    Buckets.of(trace.held_at_end.size, count, index => object_parts[Int(trace.held_at_end[index])])
  releases = Buckets.of(history.releases.size, count, index => {
    release = history.releases[index]
    if object_parts[Int(release.owner)] != no_bucket { return no_bucket }
    object_parts[Int(release.link.target)]
  })

  var nodes = object_parts
  objects.write_places(no_node, edit nodes)
  var parts = Parts {
    trace,
    history,
    reachable_until,
    fields,
    field_parts,
    field_numbers,
    nodes,
    objects,
    steps,
    releases,
    lasting_links,
    lasting,
    held,
  }

  large = List.filled_by(count, part => part).filter(part => parts.fields[part].size > field_limit)
  parts.large_parts = Map.of_pairs(
    parallel.map(large, part => (part, Sections.cut(parts.excerpt(part), field_limit)))
  )
  parts
}

fn find_lasting_links(
  trace: Trace,
  history: History,
  reachable_until: [Line],
  object_parts: [u32],
) -> List<LastingLink> {
  size = 1 << 16
  parallel
    .filled_by(object_parts.size.ceil_div(size), stretch => {
      var links = List<LastingLink>()
      for at, part in object_parts.chunk_up_to(stretch, size) {
        id = ObjectId(stretch * size + at)
        if (part != no_bucket) | (not history.outcome.survives(id)) { continue }
        is_in_reach = reachable_until[Int(id)] == never_line
        for link in trace.final_links(id) {
          if object_parts[Int(link.target)] != no_bucket {
            links.push(LastingLink { link, is_in_reach })
          }
        }
      }

      links
    })
    .flatten()
}

// Returns none if the field isn't a candidate.
pub fn Parts.part_of(self, field: FieldId) -> Int? {
  if @field_parts[Int(field)] == no_bucket { none } else { Int(@field_parts[Int(field)]) - 1 }
}

// Shares out some candidates among their parts, and keeps their order.
pub fn Parts.split(self, fields: [FieldId]) -> List<List<FieldId>> {
  var shares = List.filled(@fields.size, List<FieldId>())
  for field in fields { shares[@field_parts[Int(field)] - 1].push(field) }
  shares
}

const no_node: Node = 0xffff_ffff

// A part with many fields is cut up once, and kept. Any other is copied out of the trace each time
// that it's needed, which is quick and saves memory.
pub inline fn Parts.with_sections<R: Owned>(self, part: Int, work: fn(Sections) -> R) -> R {
  if @large_parts.get(part) is some(kept) {
    work(kept)
  } else {
    work(Sections.whole(@excerpt(part)))
  }
}

pub fn Parts.excerpt(self, part: Int) -> Excerpt {
  var excerpt = Excerpt {
    fields: @fields[part],
    ids: @objects.list(part + 1).map(index => ObjectId(index)),
  }

  @add_members(edit excerpt)
  @add_events(edit excerpt, part + 1)
  @add_lasting(edit excerpt, part + 1)
  excerpt
}

fn Parts.add_lasting(self, edit excerpt: Excerpt, bucket: Int) {
  links = @lasting_links.list(bucket).map(index => @lasting[index])
  for LastingLink { link, is_in_reach } in links {
    reference = @reference(link)
    excerpt.lasting.push(reference)
    if link.is_early() { excerpt.early.push(reference) }
    if is_in_reach { excerpt.roots.push(reference) }
  }

  for index in @held.list(bucket) {
    hold = Reference { target: @nodes[Int(@trace.held_at_end[index])], field: always_strong }
    excerpt.lasting.push(hold)
    excerpt.roots.push(hold)
  }
}

inline fn Parts.reference(self, link: Link) -> Reference {
  (node, field) = (@nodes[Int(link.target)], @field_numbers[Int(link.field())])
  is_outside = node == no_node
  Reference {
    target: if is_outside { 0 } else { node },
    field: if is_outside { never_counted } else { field },
  }
}

// A part's objects and steps are scattered through the trace, so each loop asks for its memory this
// many items ahead.
const prefetch_distance = 32

fn Parts.add_members(self, edit excerpt: Excerpt) {
  var links = List<Link>()
  excerpt.members.reserve(excerpt.ids.size)
  for index, id in excerpt.ids {
    if excerpt.ids.get(index + 2 * prefetch_distance) is some(next) { @prefetch_object(Int(next)) }
    if excerpt.ids.get(index + prefetch_distance) is some(next) {
      @trace.links.prefetch(@trace.link_starts[Int(next)])
    }

    first_link = u32(links.size)
    @trace.copy_final_links(id, edit links)
    excerpt.members.push(Member {
      last_use: @trace.objects[id].last_use,
      reachable_until: @reachable_until[Int(id)],
      first_link,
      end_link: u32(links.size),
      bytes_left: Int(@history.outcome.survives(id)) * @trace.bytes_of(id),
    })
  }

  excerpt.links = links.map(link => @reference(link))
  excerpt.early = List.filled(links.size, Reference { target: 0, field: 0 })
  var count = 0
  for index, reference in excerpt.links {
    excerpt.early[count] = reference
    count += Int(links[index].is_early() & (reference.field != never_counted))
  }

  excerpt.early.truncate(count)
}

inline fn Parts.prefetch_object(self, index: Int) {
  @trace.link_starts.prefetch(index)
  @trace.objects.prefetch(index)
  @reachable_until.prefetch(index)
  @history.outcome.freed_at.prefetch(index)
  @nodes.prefetch(index)
}

// No candidate changes when an object outside the part is freed, so its releases are events too.
fn Parts.add_events(self, edit excerpt: Excerpt, bucket: Int) {
  releases = @releases.list(bucket).map(index => @history.releases[index])
  lines = releases.map(release => @history.line_of(release))
  indexes = @steps.list(bucket)
  steps = List.filled_by(indexes.size, at => {
    if indexes.get(at + 2 * prefetch_distance) is some(next) { @trace.steps.prefetch(next) }
    @trace.steps[indexes[at]]
  })

  excerpt.events.reserve(steps.size + releases.size)
  var next = 0
  for at, step in steps {
    while next < releases.size and releases[next].step < indexes[at] {
      @add_release(edit excerpt, releases[next].link, lines[next])
      next += 1
    }

    if step.unlink() is some(id) {
      @add_release(edit excerpt, @trace.unlinks[id].link, @trace.unlinks[id].line)
      continue
    }

    field = @field_numbers[step.link_field_or(@field_numbers.size - 1)]
    reference = Reference { target: @nodes[Int(step.object())], field }
    excerpt.events.push(Event { reference, line: step.drop_line_or_zero() })
  }

  for at in next..releases.size { @add_release(edit excerpt, releases[at].link, lines[at]) }
}

inline fn Parts.add_release(self, edit excerpt: Excerpt, link: Link, line: Line) {
  reference = @reference(link)
  if link.is_early() { excerpt.early.push(reference) }
  excerpt.events.push(Event { reference, line })
}
