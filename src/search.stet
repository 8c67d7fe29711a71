// Chooses which fields to make weak.
//
// A weak field never makes an object live longer. So adding to a proposal never recovers less, and
// never makes an unsafe one safe. The search therefore takes as many fields as are safe together,
// and then gives back those that it can do without. It doesn't go by what each field recovers
// alone, since a ring may only come apart when two or more are weak.
//
// That only counts what's recovered. If the choice strands anything, the search is run once more,
// without the fields that didn't make the leak smaller. That choice is then settled by the size of
// the leak, with all the fields.
//
// Whether a field is taken or given back only depends on its own part of the trace. So each part is
// searched by itself. This file has the stages, and what each does to a part is in share.stet,
// swaps.stet and settling.stet.
import parallel
import ./parts { Parts }
import ./rings { Leaks }
import ./schema { FieldId }
import ./settling { settled, without_turned_down }
import ./share { Share, ranked_fields }
import ./swaps { attempts_on, improved_share }
import ./trials { Proposal }

pub type Search {
  // This is safe, and would recover fewer leaked bytes without any one of its fields.
  pub readonly chosen: Proposal,
  shares: List<Share>,
  stage: Stage,
}

// The second search has fewer fields, so this keeps all of each part's.
type Stage = first | second(ranked: List<List<FieldId>>) | settled

pub fn Search.start(parts: Parts) -> Search {
  Search.of(parallel.filled_by(parts.fields.size, part => parts.with_sections(part, sections => {
    Share.of(sections, ranked_fields(sections))
  })))
}

fn Search.of(take shares: List<Share>, take stage: Stage = :first) -> Search {
  Search { chosen: shares.flat_map(share => copy share.needed), shares, stage }
}

// A field that was taken early may have crowded out one that's worth more. So this gives first
// place to each field that was refused and is still on a ring. It returns false if none does
// better. `unfixed` is what leaks with the chosen fields.
pub fn Search.improve(edit self, parts: Parts, unfixed: Leaks) -> Bool {
  if @stage is :settled { return false }

  // A ring's candidates can all affect its members, so they're in one part.
  var rings = List.filled(@shares.size, List<List<FieldId>>())
  for group in unfixed.groups {
    if group.fields.filter_map(field => parts.part_of(field)).first() is some(part) {
      rings[part].push(group.fields)
    }
  }

  improved = parallel.filled_by(@shares.size, part => {
    on_rings = @shares[part].ranked_on(rings[part])
    attempts = attempts_on(@shares[part], on_rings)
    if attempts.is_empty() { return none }
    parts.with_sections(part, sections => improved_share(sections, @shares[part], attempts))
  })

  if improved.all(share => share is none) { return false }
  shares = List.filled_by(improved.size, part => improved[part] else @shares[part])
  self = Search.of(shares, @stage)
  true
}

// Takes a choice that can't be improved to its next stage. Returns false if the choice is final.
pub fn Search.settle(edit self, parts: Parts, strands_anything: Bool) -> Bool {
  match copy @stage {
    :first if strands_anything => {
      shares = parallel.filled_by(@shares.size, part => {
        parts.with_sections(part, sections => without_turned_down(sections, @shares[part]))
      })

      self = Search.of(shares, :second(@shares.map(share => copy share.ranked)))
    }
    :second(ranked) => {
      choices = parallel.filled_by(@shares.size, part => {
        parts.with_sections(part, sections => settled(sections, ranked[part], @shares[part].needed))
      })

      (@chosen, @stage) = (choices.flatten(), :settled)
    }
    :first | :settled => return false
  }

  true
}
