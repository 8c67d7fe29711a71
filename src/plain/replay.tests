// Replays a trace in the plain way, with one count for each object.
import ../problem { InvalidTrace, Problem }
import ./schema { FieldId }
import ./trace { Line, ObjectId, Trace, never_line }

// The object would be freed at this line, which is before its last use.
pub data UnsafeFree { object: ObjectId, line: Line }

// When each object was freed. It's never_line for those that are left at the end.
pub type Outcome { pub readonly freed_at: List<Line> }

pub fn Outcome.survives(self, id: ObjectId) -> Bool { @freed_at[Int(id)] == never_line }

pub fn Outcome.remaining_bytes(self, trace: Trace) -> Int {
  var bytes = 0
  for id: ObjectId, object in trace.objects {
    if @survives(id) { bytes += object.bytes }
  }

  bytes
}

// Replays the whole trace as if these fields had been declared weak.
pub fn replay(trace: Trace, weakened: [FieldId]) -> Outcome {
  is_weak = trace.schema.flags(weakened)
  var counts = List.filled(trace.objects.size, u32(0))
  var freed_at = List.filled(trace.objects.size, never_line)
  var released = List<ObjectId>()  // A long chain is freed from this stack, and not by recursion.
  for step in trace.steps {
    match step.action {
      :link(field) | :unlink(field) if is_weak[field] => {}
      :hold | :link(_) => counts[Int(step.object)] += 1
      :drop | :unlink(_) => released.push(step.object)
    }

    while released.pop() is some(id) {
      counts[Int(id)] -= 1
      if counts[Int(id)] > 0 { continue }
      if step.line < trace.objects[id].last_use { fail UnsafeFree { object: id, line: step.line } }

      freed_at[Int(id)] = step.line
      for link in trace.final_links(id) {
        if not is_weak[link.field] { released.push(link.target) }
      }
    }
  }

  Outcome { freed_at }
}

// Replays the trace as it's declared, and rejects one that no real program could have made.
pub fn replay_as_declared(trace: Trace) -> Outcome {
  outcome = replay(trace, []) catch free {
    problem = Problem.used_after_free(trace.name(free.object), free.line)
    fail InvalidTrace { line: trace.objects[free.object].last_use, problem }
  }

  for reuse in trace.reused_names {
    if outcome.freed_at[Int(reuse.previous)] > reuse.line {
      fail InvalidTrace { line: reuse.line, problem: :name_in_use(trace.name(reuse.previous)) }
    }
  }

  outcome
}
