// Works out what each chosen field recovers, and what would happen if another were weak as well.
import parallel
import ./parts { Excerpt, Parts }
import ./schema { FieldId }
import ./search { toggled }
import ./trials { Proposal, Savings, Verdict, judge }

// Fields to make weak, and the bytes that they recover once the earlier changes have been made.
// There's more than one field only if those before the last recover no leaked bytes without it.
pub data Change { fields: List<FieldId>, bytes: Int }

pub data Review {
  changes: List<Change>,
  savings: Savings,  // This is for all the changes together.
  // For each candidate that wasn't chosen, this says whether it's safe on top of the changes.
  additions: Map<FieldId, Verdict>,
}

// The loss is the leaked bytes that the other chosen fields wouldn't recover without this one. The
// gain is what it adds to those that have a greater loss.
data Item { field: FieldId, loss: Int, gain: Savings = Savings {} }

// Lists the fields with the most important first, and shares out the savings among them.
pub fn review(parts: Parts, chosen: Proposal) -> Review {
  shares = parts.split(chosen)
  results = parallel.filled_by(shares.size, part => {
    review_part(parts.excerpt(part), parts.fields[part], shares[part])
  })

  var changes = List<Change>(), fields = List<FieldId>(), listed = Savings {}, total = Savings {}
  for item in by_importance(results.flat_map(((items, _)) => copy items)) {
    fields.push(item.field)
    total.add(item.gain)
    if total.leaked_bytes == listed.leaked_bytes { continue }
    changes.push(Change { fields: fields.take(), bytes: total.bytes - listed.bytes })
    listed = total
  }

  additions = Map.of_pairs(results.flat_map(((_, verdicts)) => copy verdicts))
  Review { changes, savings: listed, additions }
}

fn review_part(
  excerpt: Excerpt,
  candidates: [FieldId],
  chosen: Proposal,
) -> (List<Item>, List<(FieldId, Verdict)>) {
  // The last proposal is the choice as it stands.
  verdicts = judge(excerpt, candidates.size + 1, index => {
    toggled(chosen, candidates[index..].first_items(1))
  })

  whole = savings_in(verdicts[candidates.size]).leaked_bytes
  var unordered = List<Item>(), additions = List<(FieldId, Verdict)>()
  for index, field in candidates {
    if chosen.has(field) {
      unordered.push(Item { field, loss: whole - savings_in(verdicts[index]).leaked_bytes })
    } else {
      additions.push((field, verdicts[index]))
    }
  }

  var items = by_importance(unordered), so_far = Savings {}
  order = items.map(item => item.field)
  for index, verdict in judge(excerpt, order.size, last => copy order[..=last]) {
    items[index].gain = savings_in(verdict).minus(so_far)
    so_far = savings_in(verdict)
  }

  (items, additions)
}

// Says whether each of these candidates is safe on top of the chosen ones.
pub fn judge_additions(parts: Parts, chosen: Proposal, fields: [FieldId]) -> Map<FieldId, Verdict> {
  (shares, extras) = (parts.split(chosen), parts.split(fields))
  verdicts = parallel.filled_by(shares.size, part => {
    extra = extras[part]
    if extra.is_empty() { return List<(FieldId, Verdict)>() }
    judged = judge(parts.excerpt(part), extra.size, index => copy shares[part] + [extra[index]])
    List.filled_by(extra.size, index => (extra[index], judged[index]))
  })

  Map.of_pairs(verdicts.flatten())
}

fn by_importance(take items: List<Item>) -> List<Item> {
  items.sorted_by(item => (-item.loss, item.field))
}

fn savings_in(verdict: Verdict) -> Savings {
  :safe(savings) = verdict else panic("any part of a safe proposal is safe")
  savings
}
