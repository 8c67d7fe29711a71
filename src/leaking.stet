// What it means for an object to have leaked, in terms that claims use. None of it runs.
import ./counting { is_left, is_strong, is_strong_link_to }
import ./trace { Trace }

// At the end of the trace, one of the owner's strong fields has the target in it.
pub spec fn holds(trace: Trace, is_weak: [Bool], owner: Int, target: Int) -> Bool {
  any link in trace.links_of(owner) { is_strong_link_to(is_weak, link, target) }
}

// No strong field leads from a flagged object to one that isn't.
pub spec fn is_closed(trace: Trace, is_weak: [Bool], flags: [Bool]) -> Bool {
  opaque
  every owner in 0..flags.size {
    every link in trace.links_of(owner) {
      if flags[owner] and is_strong(is_weak, link.field()) { flags.get(Int(link.target)) == true }
    }
  }
}

// Strong fields lead from one object to the other, in any number of hops or none.
pub spec fn leads_to(trace: Trace, is_weak: [Bool], from: Int, to: Int) -> Bool {
  opaque
  every flags: List<Bool> {
    if is_closed(trace, is_weak, flags) and flags.get(from) == true { flags.get(to) == true }
  }
}

pub spec fn is_in_reach(trace: Trace, is_weak: [Bool], id: Int) -> Bool {
  opaque
  any held in trace.held_at_end { leads_to(trace, is_weak, Int(held), id) }
}

pub spec fn has_leaked(trace: Trace, is_weak: [Bool], id: Int) -> Bool {
  0 <= id < trace.objects.size
    and is_left(trace, is_weak, id)
    and not is_in_reach(trace, is_weak, id)
}

pub spec fn unreached_flags(trace: Trace, is_weak: [Bool]) -> [Bool] {
  range_list(0, trace.objects.size).map(id => not is_in_reach(trace, is_weak, id))
}

pub spec fn leaked_flags(trace: Trace, is_weak: [Bool]) -> [Bool] {
  range_list(0, trace.objects.size).map(id => has_leaked(trace, is_weak, id))
}

pub spec fn leaked_bytes(trace: Trace, is_weak: [Bool]) -> Int {
  trace.flagged_bytes(leaked_flags(trace, is_weak))
}

// These objects are in reach with no changes, and have leaked with these fields weak.
pub spec fn stranded_flags(trace: Trace, is_weak: [Bool]) -> [Bool] {
  range_list(0, trace.objects.size).map(id => {
    is_in_reach(trace, trace.schema.flags_for([]), id) and has_leaked(trace, is_weak, id)
  })
}

// These three show that `leads_to` is true wherever there's a chain of links.
pub proof fn leads_to_itself(trace: Trace, is_weak: [Bool], id: Int) {
  claim leads_to(trace, is_weak, id, id)
}

pub proof fn leads_in_one_hop(trace: Trace, is_weak: [Bool], owner: Int, target: Int) {
  require holds(trace, is_weak, owner, target)
  claim leads_to(trace, is_weak, owner, target)
}

pub proof fn leads_on(trace: Trace, is_weak: [Bool], from: Int, via: Int, to: Int) {
  require leads_to(trace, is_weak, from, via), leads_to(trace, is_weak, via, to)
  claim leads_to(trace, is_weak, from, to)
}

pub proof fn closed_covers_reach(trace: Trace, is_weak: [Bool], flags: [Bool]) {
  require is_closed(trace, is_weak, flags), flags.size == trace.objects.size
  require every held in trace.held_at_end { flags.get(Int(held)) == true }
  claim every id in 0..flags.size {
    if is_in_reach(trace, is_weak, id) { flags[id] }
  }
}
