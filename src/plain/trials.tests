// Tries each proposal by a replay of the whole trace.
import ./reach
import ./replay { Outcome, UnsafeFree }
import ./rings { Amount }
import ./schema { FieldId }
import ./trace { Line, ObjectId, Trace, never_line }

pub type Proposal = List<FieldId>
pub data Savings { bytes: Int = 0, leaked_bytes: Int = 0, freed_in_reach: Int = 0 }
pub type Verdict = safe(Savings) | unsafe(UnsafeFree)

pub type Trials {
  pub readonly trace: read Trace,
  as_declared: Outcome,
  reachable_until: List<Line>,
}

pub fn Trials.new(trace: Trace, as_declared: Outcome) -> Trials {
  Trials { trace, as_declared, reachable_until: reach.reachable_until(trace) }
}

pub fn Trials.verdict(self, proposal: Proposal) -> Verdict {
  outcome = replay.replay(@trace, proposal) catch free { return :unsafe(free) }

  var savings = Savings {}
  for id: ObjectId, object in @trace.objects {
    until = @reachable_until[Int(id)]
    if outcome.freed_at[Int(id)] < until { savings.freed_in_reach += 1 }
    if outcome.survives(id) or not @as_declared.survives(id) { continue }
    savings.bytes += object.bytes
    if until != never_line { savings.leaked_bytes += object.bytes }
  }

  :safe(savings)
}

pub fn Trials.judge(self, proposals: [Proposal]) -> List<Verdict> {
  proposals.map(proposal => @verdict(proposal))
}

pub fn Trials.judge_by(self, count: Int, proposal_at: fn(Int) -> Proposal) -> List<Verdict> {
  List.filled_by(count, index => @verdict(proposal_at(index)))
}

pub type Fate = in_reach | leaked | freed

// Returns how each object ends up. The proposal has to be safe.
pub fn Trials.fates(self, proposal: Proposal) -> List<Fate> {
  outcome = replay.replay(@trace, proposal) catch _ { panic("the proposal is safe") }
  is_reached = reach.reachable_at_end(@trace, proposal)
  List.filled_by(is_reached.size, id => {
    if is_reached[id] {
      :in_reach
    } else if outcome.survives(ObjectId(id)) {
      :leaked
    } else {
      :freed
    }
  })
}

pub fn Trials.stranded_between(self, first: Proposal, second: Proposal) -> Amount {
  (before, after) = (@fates(first), @fates(second))
  var amount = Amount {}
  for id, fate in after {
    if before[id] is :in_reach and fate is :leaked { amount.add(@trace.objects[id].bytes) }
  }

  amount
}
