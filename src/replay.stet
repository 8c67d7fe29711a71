// Replays a trace in the plain way, with one count for each object.
import ./problem { InvalidTrace, Problem }
import ./schema { FieldId }
import ./trace { Amount, Line, Link, ObjectId, Trace, never_line }

// The object would be freed at this line, which is before its last use.
pub data UnsafeFree { object: ObjectId, line: Line }

// When each object was freed. It's never_line for those that are left at the end.
pub type Outcome { pub readonly freed_at: List<Line> }

pub fn Outcome.survives(self, id: ObjectId) -> Bool { @freed_at[Int(id)] == never_line }

pub fn Outcome.survivors(self, trace: Trace) -> Amount {
  var amount = Amount {}
  for index, line in @freed_at {
    if line == never_line {
      amount.add(Amount { objects: 1, bytes: trace.bytes_of(ObjectId(index)) })
    }
  }

  amount
}

// Replays the whole trace as if these fields had been declared weak.
pub fn replay(trace: Trace, weakened: [FieldId]) -> Outcome {
  claim if succeeds {
    result.freed_at.size == trace.objects.size
      and every i, object in trace.objects { object.last_use <= result.freed_at[i] }
  }

  replay_watching(trace, weakened, _ => {})
}

// A freed object gave up one of its links, as a result of the step at this index.
pub data Release { step: u32, owner: ObjectId, link: Link }

inline fn replay_watching(trace: Trace, weakened: [FieldId], watch: fn(Release)) -> Outcome {
  claim if succeeds {
    result.freed_at.size == trace.objects.size
      and every i, object in trace.objects { object.last_use <= result.freed_at[i] }
  }

  is_weak = trace.schema.flags(weakened)
  var counts = starting_counts(trace, is_weak)
  var freed_at = List.filled(trace.objects.size, never_line)
  var released = List<(ObjectId, Link)>()  // A long chain is freed from here, and not by recursion.
  for index, step in trace.steps {
    line = match step.action() {
      :hold => {
        counts[Int(step.object())] += 1
        continue
      }
      :link(field) => {
        counts[Int(step.object())] += u32(Int(not is_weak[Int(field)]))
        continue
      }
      :drop(at) => at
      :unlink(id) => {
        if is_weak[Int(trace.unlinks[id].link.field())] { continue }
        trace.unlinks[id].line
      }
    }

    var id = step.object()
    loop {
      counts[Int(id)] -= 1
      if counts[Int(id)] == 0 {
        if line < trace.objects[id].last_use { fail UnsafeFree { object: id, line } }

        freed_at[Int(id)] = line
        for link in trace.final_links(id) {
          released.push((id, link))  // Taking a weak link off again is quicker than a branch.
          released.truncate(released.size - Int(is_weak[Int(link.field())]))
        }
      }

      (owner, link) = released.pop() else break
      watch(Release { step: u32(index), owner, link })
      id = link.target
    }
  }

  Outcome { freed_at }
}

// Each object starts with the program's hold, and with all of its early links.
fn starting_counts(trace: Trace, is_weak: [Bool]) -> List<u32> {
  var counts = List.filled(trace.objects.size, u32(1))
  trace.each_link(link => {
    counts[Int(link.target)] += u32(Int(link.is_early() & (not is_weak[Int(link.field())])))
  })

  counts
}

// What happens with no changes. The releases are in order.
pub data History { outcome: Outcome, survivors: Amount, releases: List<Release> }

pub inline fn History.line_of(self, release: Release) -> Line {
  @outcome.freed_at[Int(release.owner)]
}

// Replays the trace as it's declared, and rejects one that no real program could have made.
pub fn replay_as_declared(trace: Trace) -> History {
  var releases = List<Release>()
  outcome = replay_watching(trace, [], release => releases.push(release)) catch free {
    problem = Problem.used_after_free(trace.name(free.object), free.line)
    fail InvalidTrace { line: trace.objects[free.object].last_use, problem }
  }

  too_soon = trace.reused_names.filter(reuse => outcome.freed_at[Int(reuse.previous)] > reuse.line)
  if too_soon.min_by(reuse => reuse.line) is some(reuse) {
    fail InvalidTrace { line: reuse.line, problem: :name_in_use(trace.name(reuse.previous)) }
  }

  History { survivors: outcome.survivors(trace), outcome, releases }
}
