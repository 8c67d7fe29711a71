// Finds the reason that each field of the rings that are left stays strong.
import ./changes { Change, all_fields }
import ./choice { Choice }
import ./influence { find_influence }
import ./outline { Outline }
import ./parts { Parts }
import ./replay { History, UnsafeFree }
import ./review { Addition }
import ./rings { fields_of }
import ./schema { FieldId }
import ./trace { Line, Trace }
import ./trials { Proposal }

// Why a field of a ring that's left wasn't made weak, on top of the changes.
pub type Obstacle =
  | fixed
  | left_out  // It's in a change that recovers too little.
  | unsafe(UnsafeFree)
  | strands(recovered: Int, stranded: Int)  // It would recover some of what leaked at first.
  | no_gain  // It would recover nothing more.
  | other_gain(bytes: Int)  // All that it would recover was in reach with no changes.
  | new_ring  // It's only on rings that were in reach until the changes stranded them.

pub fn find_obstacles(
  trace: Trace,
  history: History,
  reachable_until: [Line],
  choice: Choice,
  left_out: [Change],
) -> Map<FieldId, Obstacle> {
  (fields, additions) = (fields_of(choice.unfixed.leaks.groups), choice.review.additions)
  unasked = Set.of(all_fields(left_out))
  new_fields = trace.schema.changeable(fields)
    .filter(field => not additions.has(field) and not unasked.has(field))
  new_additions = review_new_fields(trace, history, reachable_until, choice.fields, new_fields)
  Map.of(fields, field => {
    if unasked.has(field) { return (field, Obstacle.left_out) }
    (field, obstacle(additions.get(field), new_additions.get(field)))
  })
}

// Judges fields that weren't candidates, each on top of the chosen ones. They may join parts that
// were separate, so the trace is cut up afresh.
fn review_new_fields(
  trace: Trace,
  history: History,
  reachable_until: [Line],
  chosen: Proposal,
  fields: [FieldId],
) -> Map<FieldId, Addition> {
  if fields.is_empty() { return Map() }
  influence = find_influence(trace, Outline.of(trace), (copy chosen + fields).sorted())
  review.review(Parts.new(trace, history, reachable_until, influence), chosen).additions
}

// A field of a ring that's left is judged as a candidate, or as a new field, unless it's fixed.
fn obstacle(as_candidate: Addition?, as_new: Addition?) -> Obstacle {
  match (as_candidate, as_new) {
    (some(:unsafe(free)), _) | (_, some(:unsafe(free))) => :unsafe(free)
    (some(:recovers_leak(effect)), _) => :strands(effect.recovered, effect.stranded)
    (some(:recovers_other(bytes)), _) => if bytes == 0 { :no_gain } else { :other_gain(bytes) }
    (_, some(_)) => :new_ring
    (none, none) => :fixed
  }
}
