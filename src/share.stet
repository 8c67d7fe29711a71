// What the search keeps for one part of the trace.
import ./schema { FieldId }
import ./sections { Sections }
import ./trials { Proposal, Savings, part_differences_by_field }
import ./turns { Growth, grow, shrink }

// A part's fields that are safe alone, best first. Its plan is what `grow` makes of the fields that
// the plan needs, and then the rest. The needed ones are in the order of their ranks.
pub data Share { ranked: List<FieldId>, plan: Growth, needed: Proposal }

pub fn Share.of(sections: Sections, ranked: [FieldId]) -> Share {
  plan = grow(sections, ranked)
  Share { ranked, needed: shrink(sections, plan.taken), plan }
}

// Returns a share that recovers at least as much as these fields.
pub fn Share.around(sections: Sections, ranked: [FieldId], take fields: Set<FieldId>) -> Share {
  var taken = fields
  loop {
    needed = shrink(sections, ranked.filter(field => taken.has(field)))
    plan = grow(sections, Set.of(copy needed + ranked).keys())
    if Set.of(plan.taken) == taken { return Share { ranked, plan, needed } }
    taken = Set.of(plan.taken)
  }
}

// Returns each ring's ranked fields, best first.
pub fn Share.ranked_on(self, rings: [List<FieldId>]) -> List<List<FieldId>> {
  ranks = Set.of(@ranked)
  rings.map(fields => {
    fields.filter_map(field => ranks.position(field)).sorted().map(rank => @ranked[rank])
  })
}

fn safe_alone(sections: Sections) -> List<(FieldId, Savings)> {
  part_differences_by_field(sections, [], _ => true).filter_map((field, verdict) => {
    if verdict is :safe(savings) { (field, savings) } else { none }
  })
}

// The best field frees the fewest objects that the program could still reach, which favors a
// pointer back to an owner over one from it.
pub fn ranked_fields(sections: Sections) -> List<FieldId> {
  safe_alone(sections)
    .sorted_by(((field, savings)) => (savings.freed_in_reach, -savings.leaked_bytes, field))
    .map(((field, _)) => field)
}
