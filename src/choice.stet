// Runs the search, and confirms each choice that it makes.
import parallel
import ./counting { bytes_at_end, is_safe }
import ./leaking { leaked_bytes, leaked_flags, stranded_flags, unreached_flags }
import ./parts { Parts }
import ./replay
import ./review { Review }
import ./rings { Unfixed, shows_rings }
import ./search { Search }
import ./trace { Amount, Trace }
import ./trials { Proposal }

// Some fields to make weak, and what they come to.
pub data Choice { fields: Proposal, unfixed: Unfixed, stranded: Amount, review: Review }

// The fields are safe, and all but the review is exact.
spec fn is_confirmed(trace: Trace, choice: Choice) -> Bool {
  is_weak = trace.schema.flags_for(choice.fields)
  is_safe(trace, is_weak)
    and shows_rings(trace, is_weak, choice.unfixed)
    and choice.unfixed.bytes_left == bytes_at_end(trace, is_weak)
    and choice.unfixed.has_leaked == leaked_flags(trace, is_weak)
    and choice.unfixed.leaks.total.bytes == leaked_bytes(trace, is_weak)
    and choice.stranded.objects == stranded_flags(trace, is_weak).count(flag => flag)
    and choice.stranded.bytes == trace.flagged_bytes(stranded_flags(trace, is_weak))
}

// Takes the search through its stages, each of which goes by what the last choice left.
pub fn choose(trace: Trace, parts: Parts, is_unreached: [Bool]) -> Choice {
  proved require is_unreached == unreached_flags(trace, trace.schema.flags_for([]))
  claim is_confirmed(trace, result)

  var search = Search.start(parts)
  loop {
    // The search can seldom be improved on, so the review doesn't wait to find out.
    choice = examine(trace, is_unreached, search.chosen, () => review.review(parts, search.chosen))
    if search.improve(parts, choice.unfixed.leaks) { continue }
    if not search.settle(parts, choice.stranded.objects > 0) { return choice }
  }
}

// Confirms the fields while they're being reviewed.
pub fn examine(
  trace: Trace,
  is_unreached: [Bool],
  fields: Proposal,
  make_review: pure fn() -> Review,
) -> Choice {
  proved require is_unreached == unreached_flags(trace, trace.schema.flags_for([]))
  claim result.fields == fields and is_confirmed(trace, result)

  (unfixed, reviewed) = parallel.both_complete(() => confirm(trace, fields), make_review)
  stranded = count_stranded(trace, fields, is_unreached, unfixed)
  Choice { fields, unfixed, stranded, review: reviewed }
}

// The search is only trusted to propose, so this replays its choice against the whole trace in the
// plain way.
fn confirm(trace: Trace, chosen: Proposal) -> Unfixed {
  claim is_safe(trace, trace.schema.flags_for(chosen))
  claim shows_rings(trace, trace.schema.flags_for(chosen), result)
  claim result.bytes_left == bytes_at_end(trace, trace.schema.flags_for(chosen))
  claim result.has_leaked == leaked_flags(trace, trace.schema.flags_for(chosen))
  claim result.leaks.total.bytes == leaked_bytes(trace, trace.schema.flags_for(chosen))

  after = replay.replay(trace, chosen) catch _ { panic("the changes are safe") }
  rings.find_leaks(trace, after, chosen)
}

// `is_unreached` is for the heap with no changes, and `unfixed` for the one with the chosen fields.
fn count_stranded(
  trace: Trace,
  chosen: Proposal,
  is_unreached: [Bool],
  unfixed: Unfixed,
) -> Amount {
  proved require is_unreached == unreached_flags(trace, trace.schema.flags_for([]))
  proved require unfixed.has_leaked == leaked_flags(trace, trace.schema.flags_for(chosen))
  claim result.objects == stranded_flags(trace, trace.schema.flags_for(chosen)).count(flag => flag)
  claim result.bytes == trace.flagged_bytes(stranded_flags(trace, trace.schema.flags_for(chosen)))

  flags = List.filled_by(is_unreached.size, id => unfixed.has_leaked[id] & (not is_unreached[id]))
  prove flags == stranded_flags(trace, trace.schema.flags_for(chosen))
  trace.amount_of(flags)
}
