// Gives back the fields that don't make the leak smaller, with a replay for every question.
import graph { UnionFind }
import ./schema { FieldId }
import ./trace { ObjectId }
import ./trials { Proposal, Trials }

pub data Pruned { kept: Proposal, turned_down: List<FieldId> = [] }

pub fn prune(trials: Trials, fields: Proposal) -> Pruned {
  var kept = copy fields, turned_down = List<FieldId>(), passes = 0
  loop {
    before = copy kept
    spare = before.reversed().filter(field => is_spare(trials, before, field))
    for field in spare.sorted_by(field => leak_size(trials, without(before, field))) {
      if not is_spare(trials, kept, field) { continue }
      if recovers_less(trials, kept, field) { turned_down.push(field) }
      kept = without(kept, field)
    }

    passes += 1
    doomed = kept.filter(field => passes >= 4 and is_spare(trials, kept, field))
    for field in losing_fields(trials, kept, doomed) {
      turned_down.push(field)
      kept = without(kept, field)
    }

    if kept == before { return Pruned { kept, turned_down } }
  }
}

fn without(fields: Proposal, field: FieldId) -> Proposal { fields.filter(other => other != field) }

pub fn leak_size(trials: Trials, proposal: Proposal) -> Int {
  var bytes = 0
  for id, fate in trials.fates(proposal) {
    if fate is :leaked { bytes += trials.trace.objects[id].bytes }
  }

  bytes
}

fn recovers_less(trials: Trials, fields: Proposal, field: FieldId) -> Bool {
  [:safe(all), :safe(rest)] =
    trials.judge([copy fields, without(fields, field)]) else panic("the fields are safe")
  rest.leaked_bytes < all.leaked_bytes
}

pub fn is_spare(trials: Trials, fields: Proposal, field: FieldId) -> Bool {
  leak_size(trials, without(fields, field)) <= leak_size(trials, fields)
    or not recovers_less(trials, fields, field)
}

// Of the fields that put anything out of reach, those that change the same objects go together.
// This returns the ones whose set doesn't make the leak smaller, or has a doomed field.
fn losing_fields(trials: Trials, chosen: Proposal, doomed: [FieldId]) -> List<FieldId> {
  (after, links) = (trials.fates(chosen), all_links(trials))
  others = without_cutting(trials, chosen)
  cutting = chosen.filter(field => not others.has(field))
  before = trials.fates(others)

  var sets = UnionFind.new()
  for link in links {
    if others.has(link.field) or before[link.owner] is :freed { continue }
    if before[link.target] == after[link.target] { continue }
    if before[link.owner] != after[link.owner] { _ = sets.union(link.owner, link.target) }
    if cutting.has(link.field) { _ = sets.union(after.size + Int(link.field), link.target) }
  }

  cutting.filter(field => {
    var gain = 0
    own = sets.find(after.size + Int(field))
    for id in 0..after.size {
      if sets.find(id) != own { continue }
      if before[id] is :leaked { gain += trials.trace.objects[id].bytes }
      if after[id] is :leaked { gain -= trials.trace.objects[id].bytes }
    }

    gain <= 0 or doomed.any(other => sets.find(after.size + Int(other)) == own)
  })
}

// Leaves out the fields that lead from what was in reach to an object that no longer is.
pub fn without_cutting(trials: Trials, chosen: Proposal) -> Proposal {
  (first, after) = (trials.fates([]), trials.fates(chosen))
  cut = all_links(trials)
    .filter(link => first[link.owner] is :in_reach and after[link.target] is not :in_reach)
  chosen.filter(field => not cut.any(link => link.field == field))
}

pub data FinalLink { owner: Int, field: FieldId, target: Int }

pub fn all_links(trials: Trials) -> List<FinalLink> {
  List
    .filled_by(trials.trace.objects.size, owner => {
      trials.trace.final_links(ObjectId(owner))
        .map(link => FinalLink { owner, field: link.field, target: Int(link.target) })
    })
    .flatten()
}
