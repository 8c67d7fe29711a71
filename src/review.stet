// Works out what each chosen field recovers, and what would happen if another were weak as well.
import parallel
import ./changes { Change, list_changes }
import ./parts { Parts }
import ./schema { FieldId }
import ./sections { Sections }
import ./trials { Proposal, Savings, Verdict, judge_toggles, judge_whole, savings_in }

pub data Review {
  changes: List<Change>,
  savings: Savings,  // This is for all the changes together.
  // For each candidate that wasn't chosen, this says whether it's safe on top of the changes.
  additions: Map<FieldId, Verdict>,
}

// The loss is the leaked bytes that the other chosen fields wouldn't recover without this one.
data Item { field: FieldId, loss: Int }

fn Item.rank(self) -> (Int, FieldId) { (-@loss, @field) }

// A part's review. Each change has the item that was taken last before it.
data Share { changes: List<(Item, Change)>, savings: Savings, additions: List<(FieldId, Verdict)> }

// Takes the fields with the most important first, and shares out the savings among them.
pub fn review(parts: Parts, chosen: Proposal) -> Review {
  fields = parts.split(chosen)
  shares = parallel.filled_by(fields.size, part => {
    parts.with_sections(part, sections => review_part(sections, fields[part]))
  })

  var savings = Savings {}
  for share in shares { savings.add(share.savings) }

  changes = shares.flat_map(share => copy share.changes).sorted_by(((item, _)) => item.rank())
  Review {
    changes: changes.map(((_, change)) => change),
    savings,
    additions: Map.of_pairs(shares.flat_map(share => copy share.additions)),
  }
}

fn review_part(sections: Sections, chosen: Proposal) -> Share {
  var verdicts = judge_toggles(sections, chosen)
  items = chosen
    .map(field => {
      without = verdicts.swap_remove(field) else panic("a chosen field is on a ring")
      Item { field, loss: -savings_in(without).leaked_bytes }
    })
    .sorted_by(item => item.rank())

  changes = list_changes(sections, items.map(item => item.field))
  Share {
    changes: changes.map(((place, change)) => (items[place], change)),
    savings: judge_whole(sections, [chosen])[0] else panic("the chosen fields are safe"),
    additions: verdicts.into_list(),
  }
}
