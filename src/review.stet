// Works out what each chosen field recovers, and what would happen if another were weak as well.
import parallel
import ./parts { Parts }
import ./schema { FieldId }
import ./sections { Sections }
import ./trials { Proposal, Savings, Verdict, judge_in_turn, judge_toggles, savings_in }

// Fields to make weak, and the bytes that they recover once the earlier changes have been made.
// There's more than one field only if those before the last recover no leaked bytes without it.
pub data Change { fields: List<FieldId>, bytes: Int }

pub data Review {
  changes: List<Change>,
  savings: Savings,  // This is for all the changes together.
  // For each candidate that wasn't chosen, this says whether it's safe on top of the changes.
  additions: Map<FieldId, Verdict>,
}

// The loss is the leaked bytes that the other chosen fields wouldn't recover without this one. The
// gain is what it adds to those that have a greater loss.
data Item { field: FieldId, loss: Int, gain: Savings = Savings {} }

// Lists the fields with the most important first, and shares out the savings among them.
pub fn review(parts: Parts, chosen: Proposal) -> Review {
  shares = parts.split(chosen)
  results = parallel.filled_by(shares.size, part => {
    parts.with_sections(part, sections => review_part(sections, shares[part]))
  })

  var changes = List<Change>(), fields = List<FieldId>(), listed = Savings {}, total = Savings {}
  for item in by_importance(results.flat_map(((items, _)) => copy items)) {
    fields.push(item.field)
    total.add(item.gain)
    if total.leaked_bytes == listed.leaked_bytes { continue }
    changes.push(Change { fields: fields.take(), bytes: total.bytes - listed.bytes })
    listed = total
  }

  additions = Map.of_pairs(results.flat_map(((_, verdicts)) => copy verdicts))
  Review { changes, savings: listed, additions }
}

fn review_part(sections: Sections, chosen: Proposal) -> (List<Item>, List<(FieldId, Verdict)>) {
  var verdicts = judge_toggles(sections, chosen)
  items = by_importance(chosen.map(field => {
    without = verdicts.swap_remove(field) else panic("a chosen field is on a ring")
    Item { field, loss: -savings_in(without).leaked_bytes }
  }))

  gains = judge_in_turn(sections, items.map(item => item.field))
  (items.map(item => Item { ..item, gain: gains[item.field] }), verdicts.into_list())
}

fn by_importance(take items: List<Item>) -> List<Item> {
  items.sorted_by(item => (-item.loss, item.field))
}
