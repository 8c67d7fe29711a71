// Works out what each chosen field recovers, and what would happen if another were weak as well.
import parallel
import ./changes { Change, all_fields, list_changes }
import ./effects { Effect, weigh }
import ./parts { Parts }
import ./replay { UnsafeFree }
import ./schema { FieldId }
import ./sections { Sections }
import ./trials {
  Proposal, Savings, Verdict, part_differences_by_field, part_differences_by_variation, savings_in,
}

pub data Review {
  changes: List<Change>,
  savings: Savings,                   // This is for all the changes together.
  additions: Map<FieldId, Addition>,  // This has each candidate that wasn't chosen.
}

// What another weak field would do, on top of the changes.
pub type Addition =
  | unsafe(UnsafeFree)
  | recovers_leak(Effect)
  | recovers_other(bytes: Int)  // None of these leaked with no changes.

// The loss is the leaked bytes that the other chosen fields wouldn't recover without this one.
data Item { field: FieldId, loss: Int }

fn Item.rank(self) -> (Int, FieldId) { (-@loss, @field) }

// Each change has the item that was taken last before it.
data PartReview {
  changes: List<(Item, Change)>,
  savings: Savings,
  additions: List<(FieldId, Addition)>,
}

// Takes the fields with the most important first, and shares out the savings among them.
pub fn review(parts: Parts, chosen: Proposal) -> Review {
  fields = parts.split(chosen)
  shares = parallel.filled_by(fields.size, part => {
    parts.with_sections(part, sections => review_part(parts, part, sections, fields[part]))
  })

  var savings = Savings {}
  for share in shares { savings.add(share.savings) }

  changes = shares.flat_map(share => copy share.changes).sorted_by(((item, _)) => item.rank())
  Review {
    changes: changes.map(((_, change)) => change),
    savings,
    additions: Map.of_pairs(shares.flat_map(share => copy share.additions)),
  }
}

// Reviews a list that's already made. There are no additions for the fields that were left out.
pub fn review_list(parts: Parts, changes: [Change], left_out: [Change]) -> Review {
  chosen = all_fields(changes)
  (fields, skipped) = (parts.split(chosen), Set.of(all_fields(left_out) + chosen))
  shares = parallel.filled_by(fields.size, part => parts.with_sections(part, sections => {
    own = fields[part]
    verdicts = part_differences_by_field(sections, own, field => not skipped.has(field))
    (savings_of(sections, own), additions(sections, own, verdicts))
  }))

  var savings = Savings {}
  for (own, _) in shares { savings.add(own) }
  Review { changes, savings, additions: Map.of_pairs(shares.flat_map(((_, own)) => copy own)) }
}

// Listing looks at every section for each change. With more than this many, it's quicker to copy
// the whole part out of the trace again.
const most_listed_sections = 512

fn review_part(parts: Parts, part: Int, sections: Sections, chosen: Proposal) -> PartReview {
  var verdicts = part_differences_by_field(sections, chosen, _ => true)
  items = chosen
    .map(field => {
      without = verdicts.swap_remove(field) else panic("a chosen field is on a ring")
      Item { field, loss: -savings_in(without).leaked_bytes }
    })
    .sorted_by(item => item.rank())

  order = items.map(item => item.field)
  changes = if sections.excerpts.size <= most_listed_sections {
    list_changes(sections, order)
  } else {
    list_changes(Sections.whole(parts.excerpt(part)), order)
  }

  PartReview {
    changes: changes.map(((place, change)) => (items[place], change)),
    savings: savings_of(sections, chosen),
    additions: additions(sections, chosen, verdicts),
  }
}

fn savings_of(sections: Sections, chosen: Proposal) -> Savings {
  :safe(savings) = part_differences_by_variation(sections, Set(), [chosen])[0]
    else panic("the chosen fields are safe")
  savings
}

fn additions(
  sections: Sections,
  chosen: Proposal,
  verdicts: Map<FieldId, Verdict>,
) -> List<(FieldId, Addition)> {
  var found = List<(FieldId, Addition)>(), recovering = List<List<FieldId>>()
  for field, verdict in verdicts {
    match verdict {
      :unsafe(free, _) => found.push((field, :unsafe(free)))
      :safe(more) if more.leaked_bytes == 0 => found.push((field, :recovers_other(more.bytes)))
      :safe(_) => recovering.push([field])
    }
  }

  for at, effect in weigh(sections, chosen, recovering) {
    found.push((recovering[at][0], :recovers_leak(effect else panic("it was safe"))))
  }

  found
}
