// Takes fields into a plan, or gives them back, with the result of trying one after another.
//
// A toggle that passes along with some others also passes with fewer of them, and one that fails
// also fails with more. So a section needn't wait to hear about the fields that it shares. It
// approves a toggle that passes even if all the undecided ones before it are made, and refuses one
// that fails even if none are. A toggle is made once all of its sections have approved it.
import parallel
import ./counters { lane_count }
import ./schema { FieldId }
import ./sections { Sections }
import ./trials {
  Proposal, Verdict, excerpt_differences_by_field, excerpt_differences_by_prefix,
  part_differences_by_field, toggled,
}

// The fields that were taken are in order.
pub data Growth { taken: Proposal, refusals: List<Refusal> }

// The field is unsafe in this section, along with this many of the first that were taken.
pub data Refusal { field: FieldId, section: Int, taken_before: Int }

// Takes each field in turn, if it's safe along with those already taken.
pub fn grow(sections: Sections, order: [FieldId]) -> Growth {
  decisions = decide_toggles(sections, [], order)
  var growth = Growth { taken: [], refusals: [] }
  for field in order {
    match decisions[field] {
      :made => growth.taken.push(field)
      :refused(section) =>
        growth.refusals.push(Refusal { field, section, taken_before: growth.taken.size })
    }
  }

  growth
}

// Gives back each of a safe plan's fields in turn, last first, if that loses nothing.
pub fn shrink(sections: Sections, plan: Proposal) -> Proposal {
  // Most of a plan's fields are needed, so it's quicker to rule those out first.
  taken = Set.of(plan)
  verdicts = part_differences_by_field(sections, plan, field => taken.has(field))
  likely = plan.reversed().filter(field => passes(verdicts[field]))
  decisions = decide_toggles(sections, plan, likely)
  plan.filter(field => decisions.get(field) is not some(:made))
}

fn passes(verdict: Verdict) -> Bool { verdict is :safe(more) and more.leaked_bytes >= 0 }

type Decision = made | refused(section: Int)
type Decisions = Map<FieldId, Decision>

// Either all the fields have to be in the base, or none.
fn decide_toggles(sections: Sections, base: Proposal, fields: [FieldId]) -> Decisions {
  (bases, shares) = (sections.split(base), sections.split(fields))
  var queues = List.filled_by(shares.size, at => Queue { sure: bases[at], rest: shares[at] })
  var decisions = Decisions(), approvals = Map<FieldId, Int>()
  var ready = List.filled_by(queues.size, at => at).filter(at => not queues[at].rest.is_empty())
  while not ready.is_empty() {
    turns = parallel.map(ready, at => take_turn(sections, at, queues[at], decisions))
    known = decisions.size
    for index, turn in take turns {
      for field in turn.refused { decisions[field] = :refused(ready[index]) }
      for field in turn.approved {
        approvals.increment(field)
        if approvals[field] == sections.homes_of(field).size { decisions[field] = :made }
      }

      queues[ready[index]] = take turn.queue
    }

    var told = Set<Int>()
    for at in known..decisions.size { told.extend(sections.homes_of(decisions.key_at(at))) }
    ready = told.keys().filter(at => queues[at].can_go_on(decisions))
  }

  decisions
}

// How far a section has got with its own fields. `sure` is the base, with the toggles that it knows
// are made. It has approved the hoped ones, and the first of the rest fails if those are made too.
data Queue { sure: Proposal, hoped: List<FieldId> = [], rest: List<FieldId> }

fn Queue.can_go_on(self, decisions: Decisions) -> Bool {
  decisions.has(@rest.first() else return false) or @hoped.all(field => decisions.has(field))
}

data Turn { queue: Queue, approved: List<FieldId> = [], refused: List<FieldId> = [] }

// With the base, this fills four replays.
const prefixes_per_window = 4 * lane_count - 1

// Goes down a section's queue, as far as a toggle that depends on what the others decide.
fn take_turn(sections: Sections, section: Int, queue: Queue, decisions: Decisions) -> Turn {
  excerpt = sections.excerpts[section]
  var sure = toggled(queue.sure, queue.hoped.filter(field => decisions.get(field) is some(:made)))
  var hoped = queue.hoped.filter(field => not decisions.has(field))
  var approved = List<FieldId>(), refused = List<FieldId>()
  rest = queue.rest.filter(field => not decisions.has(field))
  for start in 0..rest.size by prefixes_per_window {
    window = rest[start..].first_items(prefixes_per_window)
    var pending = copy window
    while not pending.is_empty() {
      // One round of replays finds how long a prefix of toggles passes.
      verdicts = excerpt_differences_by_prefix(excerpt, toggled(sure, hoped), pending)
      prefix = copy pending[..verdicts.find_where(verdict => not passes(verdict)) else pending.size]
      approved.extend(prefix)
      sure = toggled(sure, prefix.filter(field => sections.homes_of(field).size == 1))
      hoped.append(prefix.filter(field => sections.homes_of(field).size > 1))
      pending.remove_range(0, prefix.size)

      // Another finds those that are sure to be refused.
      blocked = copy (pending.first() else break)
      if hoped.is_empty() { refused.push(pending.remove(0)) }
      var hopeful = List<FieldId>()
      for at, verdict in excerpt_differences_by_field(excerpt, sure, pending) {
        if passes(verdict) { hopeful.push(pending[at]) } else { refused.push(pending[at]) }
      }

      pending = hopeful
      if pending.first() == blocked {
        left = pending + rest[start + window.size..]
        return Turn { queue: Queue { sure, hoped, rest: left }, approved, refused }
      }
    }
  }

  Turn { queue: Queue { sure: [], rest: [] }, approved, refused }
}
