// Replays a trace in the plain way, with one count for each object.
part proofs/replay

import ./counting {
  bytes_at_end, is_freed_by, early_links, effect, frees, given_up, is_freed, is_left, is_safe,
  is_settled, is_strong_link_to, line_of, links_between, references,
}
import ./problem { InvalidTrace, Problem }
import ./schema { FieldId }
import ./trace { Amount, Line, Link, ObjectId, Trace, never_line }

// The object would be freed at this line, which is before its last use.
pub data UnsafeFree { object: ObjectId, line: Line }

// When each object was freed. It's never_line for those that are left at the end.
pub type Outcome { pub readonly freed_at: List<Line> }

pub fn Outcome.survives(self, id: ObjectId) -> Bool { @freed_at[Int(id)] == never_line }

pub fn Outcome.survivors(self, trace: Trace) -> Amount {
  claim result.objects == @freed_at.count(line => line == never_line)
  claim result.bytes == bytes_never_freed(trace, @freed_at)

  var amount = Amount {}
  for index, line in @freed_at {
    if line == never_line {
      amount.add(Amount { objects: 1, bytes: trace.bytes_of(ObjectId(index)) })
    }
  }

  amount
}

pub spec fn bytes_never_freed(trace: Trace, freed_at: [Line]) -> Int {
  range_list(0, freed_at.size)
    .sum(id => if freed_at[id] == never_line { trace.size_of(id) } else { 0 })
}

// Each object has the line of the step at which reference counting frees it, if there is one.
pub spec fn is_timeline(trace: Trace, is_weak: [Bool], freed_at: [Line]) -> Bool {
  opaque
  freed_at.size == trace.objects.size
    and (every id in 0..freed_at.size {
      (freed_at[id] == never_line) == is_left(trace, is_weak, id)
    })
    and every index in 0..trace.steps.size {
      every id in 0..freed_at.size {
        if frees(trace, is_weak, index, id) { freed_at[id] == line_of(trace, trace.steps[index]) }
      }
    }
}

// Reference counting really frees that object at that line, and it's really used later.
pub spec fn is_unsafe_free(trace: Trace, is_weak: [Bool], free: UnsafeFree) -> Bool {
  Int(free.object) < trace.objects.size
    and free.line < trace.objects[free.object].last_use
    and any index in 0..trace.steps.size {
      frees(trace, is_weak, index, Int(free.object))
        and line_of(trace, trace.steps[index]) == free.line
    }
}

// Replays the whole trace as if these fields had been declared weak.
pub fn replay(trace: Trace, weakened: [FieldId]) -> Outcome {
  claim if succeeds {
    result.freed_at.size == trace.objects.size
      and every i, object in trace.objects { object.last_use <= result.freed_at[i] }
  }

  // It frees each object just when reference counting does, and fails just if that's too soon.
  claim if succeeds {
    is_timeline(trace, trace.schema.flags_for(weakened), result.freed_at)
  }

  claim succeeds == is_safe(trace, trace.schema.flags_for(weakened))
  claim if fails UnsafeFree(free) {
    is_unsafe_free(trace, trace.schema.flags_for(weakened), free)
  }

  replay_watching(trace, trace.schema.flags(weakened), _ => {})
}

// A freed object gave up one of its links, as a result of the step at this index.
pub data Release { step: u32, owner: ObjectId, link: Link }

inline fn replay_watching(trace: Trace, is_weak: [Bool], watch: fn(Release)) -> Outcome {
  claim if succeeds {
    result.freed_at.size == trace.objects.size
      and every i, object in trace.objects { object.last_use <= result.freed_at[i] }
  }

  claim if succeeds {
    is_timeline(trace, is_weak, result.freed_at) and is_safe(trace, is_weak)
  }

  claim if fails UnsafeFree(free) { is_unsafe_free(trace, is_weak, free) }

  var counts = starting_counts(trace, is_weak)
  var freed_at = List.filled(trace.objects.size, never_line)
  var released = List<(ObjectId, Link)>()  // A long chain is freed from here, and not by recursion.
  proof nothing_is_freed_at_first(trace, is_weak, counts, freed_at)
  for index, step in trace.steps {
    invariant released.is_empty() and is_between_steps(trace, is_weak, index, counts, freed_at)

    spec counts_before = counts
    line = match step.action() {
      :hold => {
        retain(edit counts[Int(step.object())], true)
        proof step_frees_nothing(trace, is_weak, index, counts_before, counts, freed_at)
        continue
      }
      :link(field) => {
        retain(edit counts[Int(step.object())], not is_weak[Int(field)])
        proof step_frees_nothing(trace, is_weak, index, counts_before, counts, freed_at)
        continue
      }
      :drop(at) => at
      :unlink(id) => {
        if is_weak[Int(trace.unlinks[id].link.field())] {
          proof step_frees_nothing(trace, is_weak, index, counts_before, counts, freed_at)
          continue
        }

        trace.unlinks[id].line
      }
    }

    if line == never_line { panic("a trace has fewer lines than that") }

    var id = step.object()
    proof release_begins(trace, is_weak, index, counts, freed_at)
    loop {
      // The counts still include this reference to `id`, and those that are waiting.
      invariant is_releasing(trace, is_weak, index, counts, freed_at, released, Int(id))

      spec (had_counts, had_freed, had_released) = (counts, freed_at, released)
      counts[Int(id)] -= 1
      if counts[Int(id)] == 0 {
        proof last_reference_frees(trace, is_weak, index, had_counts, freed_at, released, Int(id))
        if line < trace.objects[id].last_use { fail UnsafeFree { object: id, line } }

        freed_at[Int(id)] = line
        push_strong_links(trace, is_weak, id, edit released)
        proof after_free(
          trace,
          is_weak,
          index,
          had_counts,
          had_freed,
          had_released,
          Int(id),
          line,
          released,
        )
      } else {
        proof after_release(trace, is_weak, index, had_counts, freed_at, released, Int(id))
      }

      prove is_releasing(trace, is_weak, index, counts, freed_at, released, -1)
      spec all_released = released
      (owner, link) = released.pop() else break
      proof next_release(trace, is_weak, index, counts, freed_at, all_released)
      watch(Release { step: u32(index), owner, link })
      id = link.target
    }

    proof release_ends(trace, is_weak, index, counts, freed_at, released)
  }

  Outcome { freed_at }
}

// Whatever retains an object also uses it. So if it had been freed, the replay would have failed.
inline fn retain(edit count: u32, is_counted: Bool) {
  if count == 0 { panic("an object isn't retained after its last use") }
  count += u32(Int(is_counted))
}

inline fn push_strong_links(
  trace: Trace,
  is_weak: [Bool],
  owner: ObjectId,
  edit released: List<(ObjectId, Link)>,
) {
  claim every id in 0..trace.objects.size {
    waiting(released, id)
      == waiting(old released, id) + links_between(trace, is_weak, Int(owner), id)
  }

  links = trace.final_links(owner)
  for at, link in links {
    invariant every id in 0..trace.objects.size {
      waiting(released, id)
        == waiting(old released, id)
          + links[..at].count(each => is_strong_link_to(is_weak, each, id))
    }

    released.push((owner, link))  // Taking a weak link off again is quicker than a branch.
    released.truncate(released.size - Int(is_weak[Int(link.field())]))
  }
}

// Each object starts with the program's hold, and with all of its early links.
fn starting_counts(trace: Trace, is_weak: [Bool]) -> List<u32> {
  claim result.size == trace.objects.size
  claim every id in 0..result.size { result[id] == 1 + early_links(trace, is_weak, id) }

  var counts = List.filled(trace.objects.size, u32(1))
  for at, link in trace.links {
    invariant every id in 0..counts.size {
      counts[id]
        == 1 + trace.links[..at].count(
          each => each.is_early() and is_strong_link_to(is_weak, each, id)
        )
    }

    count_if_early(is_weak, link, edit counts)
  }

  spec linked = counts
  for at, unlink in trace.unlinks {
    invariant every id in 0..counts.size {
      counts[id]
        == linked[id] + trace.unlinks[..at].count(
          each => each.link.is_early() and is_strong_link_to(is_weak, each.link, id)
        )
    }

    count_if_early(is_weak, unlink.link, edit counts)
  }

  counts
}

inline fn count_if_early(is_weak: [Bool], link: Link, edit counts: [u32]) {
  counts[Int(link.target)] += u32(Int(link.is_early() & (not is_weak[Int(link.field())])))
}

// What happens with no changes. The releases are in order.
pub data History { outcome: Outcome, survivors: Amount, releases: List<Release> }

pub inline fn History.line_of(self, release: Release) -> Line {
  @outcome.freed_at[Int(release.owner)]
}

// Replays the trace as it's declared, and rejects one that no real program could have made.
pub fn replay_as_declared(trace: Trace) -> History {
  // In a trace that it accepts, no object is used once it's freed, or loses its name before that.
  claim if succeeds {
    is_safe(trace, trace.schema.flags_for([]))
      and is_timeline(trace, trace.schema.flags_for([]), result.outcome.freed_at)
      and every reuse in trace.reused_names {
        result.outcome.freed_at[Int(reuse.previous)] <= reuse.line
      }
  }

  // One that it rejects does one of those.
  claim if fails and is_safe(trace, trace.schema.flags_for([])) {
    any reuse in trace.reused_names {
      not is_freed_by(trace, trace.schema.flags_for([]), reuse.line, Int(reuse.previous))
    }
  }

  claim if succeeds {
    result.survivors.bytes == bytes_at_end(trace, trace.schema.flags_for([]))
  }

  var releases = List<Release>()
  outcome = replay_watching(
    trace,
    trace.schema.flags([]),
    release => releases.push(release),
  ) catch free {
    problem = Problem.used_after_free(trace.name(free.object), free.line)
    fail InvalidTrace { line: trace.objects[free.object].last_use, problem }
  }

  too_soon = trace.reused_names.filter(reuse => outcome.freed_at[Int(reuse.previous)] > reuse.line)
  if too_soon.min_by(reuse => reuse.line) is some(reuse) {
    fail InvalidTrace { line: reuse.line, problem: :name_in_use(trace.name(reuse.previous)) }
  }

  History { survivors: outcome.survivors(trace), outcome, releases }
}
