// Tries proposals against the whole trace, 64 in each replay, and several replays at once.
import parallel
import ./counters { Lanes, lane_count }
import ./reach
import ./replay { Outcome, UnsafeFree }
import ./schema { FieldId }
import ./trace { Line, ObjectId, Trace, never_line }

// The fields to make weak.
pub type Proposal = List<FieldId>

pub data Savings {
  bytes: Int = 0,         // This is how much less is left at the end.
  leaked_bytes: Int = 0,  // This is the part of that which was stranded.
  early_frees: Int = 0,   // These objects are freed while still in reach, but never used again.
}

pub type Verdict = safe(Savings) | unsafe(UnsafeFree)

// What becomes of an object if nothing is changed.
type Fate = freed | leaked | kept

// All that the replays of one trace share.
pub type Trials {
  pub readonly trace: read Trace,
  plane_starts: List<u32>,
  reachable_until: List<Line>,
  fates: List<Fate>,
}

pub fn Trials.new(trace: Trace, as_declared: Outcome) -> Trials {
  reachable_until = reach.reachable_until(trace)
  fates: List<Fate> = List.filled_by(trace.objects.size, index => {
    if not as_declared.survives(ObjectId(index)) { return Fate.freed }
    if reachable_until[index] == never_line { Fate.kept } else { Fate.leaked }
  })

  Trials { trace, plane_starts: lay_out_planes(trace), reachable_until, fates }
}

// Gives each object enough planes to count its hold and all the links that it ever has.
fn lay_out_planes(trace: Trace) -> List<u32> {
  var highest = List.filled(trace.objects.size, u32(1))
  trace.each_link(link => { highest[Int(link.target)] += 1 })

  var starts: List<u32> = [0]
  for index, count in highest { starts.push(starts[index] + u32(count.bit_width())) }
  starts
}

pub fn Trials.judge(self, proposals: [Proposal]) -> List<Verdict> {
  @judge_by(proposals.size, index => copy proposals[index])
}

// Makes each proposal only when its batch is replayed, for when there are many long ones.
pub fn Trials.judge_by(self, count: Int, proposal_at: pure fn(Int) -> Proposal) -> List<Verdict> {
  batches = parallel.filled_by(count.ceil_div(lane_count), batch => {
    first = batch * lane_count
    @judge_batch(List.filled_by(min(count - first, lane_count), lane => proposal_at(first + lane)))
  })

  batches.flat_map(verdicts => copy verdicts)
}

// The state of one replay, in which each lane has its own proposal.
type Batch {
  strong_in: SideTable<FieldId, Lanes>,
  running: Lanes,  // A lane stops at its first unsafe free.
  planes: List<u64>,
  released: List<(ObjectId, Lanes)> = [],
  unsafe_frees: List<(Lanes, UnsafeFree)> = [],
  // Many objects are freed in just the same lanes, so they're added up by set, and not by lane.
  savings: Map<Lanes, Savings> = Map(),
}

fn Trials.judge_batch(self, proposals: [Proposal]) -> List<Verdict> {
  require 1 <= proposals.size <= lane_count

  all_lanes = u64.max_value() >> (lane_count - proposals.size)
  var batch = Batch {
    strong_in: SideTable.filled(@trace.schema.fields, all_lanes),
    running: all_lanes,
    planes: List.filled(@plane_starts[@trace.objects.size], u64(0)),
  }

  for lane, proposal in proposals {
    for field in proposal { batch.strong_in[field] &= ~(u64(1) << lane) }
  }

  for id: ObjectId, _ in @trace.objects { batch.retain(self, id, all_lanes) }
  @trace.each_link(link => {
    if link.is_early() {
      batch.retain(self, link.target, batch.strong_in[link.field()])
    }
  })

  for step in @trace.steps {
    match step.action() {
      :hold => batch.retain(self, step.object(), all_lanes)
      :link(field) => batch.retain(self, step.object(), batch.strong_in[field])
      :drop(line) => batch.release(self, step.object(), all_lanes, line)
      :unlink(id) => {
        unlink = @trace.unlinks[id]
        batch.release(self, step.object(), batch.strong_in[unlink.link.field()], unlink.line)
      }
    }

    if batch.running == 0 { break }
  }

  batch.verdicts(proposals.size)
}

inline fn Batch.planes_of(self, trials: Trials, id: ObjectId) -> edit [u64] {
  @planes[trials.plane_starts[Int(id)]..trials.plane_starts[Int(id) + 1]]
}

inline fn Batch.retain(edit self, trials: Trials, id: ObjectId, lanes: Lanes) {
  counted = lanes & @running
  counters.increment(edit @planes_of(trials, id), counted)
}

inline fn Batch.release(edit self, trials: Trials, first: ObjectId, lanes: Lanes, line: Line) {
  @released.push((first, lanes))
  while @released.pop() is some((id, released_in)) {
    counted = released_in & @running
    freed_in = counters.decrement(edit @planes_of(trials, id), counted)
    if freed_in != 0 { @free(trials, id, freed_in, line) }
  }
}

inline fn Batch.free(edit self, trials: Trials, id: ObjectId, lanes: Lanes, line: Line) {
  object = trials.trace.objects[id]
  if line < object.last_use {
    @unsafe_frees.push((lanes, UnsafeFree { object: id, line }))
    @running &= ~lanes
    return
  }

  fate = trials.fates[Int(id)]
  is_early = line < trials.reachable_until[Int(id)]
  if is_early or fate is not :freed {
    edit savings = @savings.get_or_insert(lanes, Savings {})
    if fate is not :freed { savings.bytes += trials.trace.bytes_of(id) }
    if fate is :leaked { savings.leaked_bytes += trials.trace.bytes_of(id) }
    if is_early { savings.early_frees += 1 }
  }

  for link in trials.trace.final_links(id) {
    strong = lanes & @strong_in[link.field()]
    if strong != 0 { @released.push((link.target, strong)) }
  }
}

fn Batch.verdicts(self, count: Int) -> List<Verdict> {
  var totals = List.filled(count, Savings {})
  for lanes, part in @savings {
    counters.each_lane(lanes, lane => {
      totals[lane].bytes += part.bytes
      totals[lane].leaked_bytes += part.leaked_bytes
      totals[lane].early_frees += part.early_frees
    })
  }

  var verdicts = totals.map(total => Verdict.safe(total))
  for (lanes, free) in @unsafe_frees {
    counters.each_lane(lanes, lane => { verdicts[lane] = :unsafe(free) })
  }

  verdicts
}
