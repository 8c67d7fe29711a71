// Tries each proposal by a replay of the whole trace.
import ./reach
import ./replay { Outcome, UnsafeFree }
import ./schema { FieldId }
import ./trace { Line, ObjectId, Trace, never_line }

pub type Proposal = List<FieldId>
pub data Savings { bytes: Int = 0, leaked_bytes: Int = 0, early_frees: Int = 0 }
pub type Verdict = safe(Savings) | unsafe(UnsafeFree)

pub type Trials {
  pub readonly trace: read Trace,
  as_declared: Outcome,
  reachable_until: List<Line>,
}

pub fn Trials.new(trace: Trace, as_declared: Outcome) -> Trials {
  Trials { trace, as_declared, reachable_until: reach.reachable_until(trace) }
}

pub fn Trials.verdict(self, proposal: Proposal) -> Verdict {
  outcome = replay.replay(@trace, proposal) catch free { return :unsafe(free) }

  var savings = Savings {}
  for id: ObjectId, object in @trace.objects {
    until = @reachable_until[Int(id)]
    if outcome.freed_at[Int(id)] < until { savings.early_frees += 1 }
    if outcome.survives(id) or not @as_declared.survives(id) { continue }
    savings.bytes += object.bytes
    if until != never_line { savings.leaked_bytes += object.bytes }
  }

  :safe(savings)
}

pub fn Trials.judge(self, proposals: [Proposal]) -> List<Verdict> {
  proposals.map(proposal => @verdict(proposal))
}

pub fn Trials.judge_by(self, count: Int, proposal_at: fn(Int) -> Proposal) -> List<Verdict> {
  List.filled_by(count, index => @verdict(proposal_at(index)))
}
