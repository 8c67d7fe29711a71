// How a batch's last uses and first drops carry over to the trace.
part of recorder

spec fn keeps_last_uses(before: [Object], after: [Object]) -> Bool {
  before.size <= after.size
    and every id in 0..before.size { before[id].last_use <= after[id].last_use }
}

// The mention at this index has an object in the trace, whose last use is no earlier than its own.
spec fn has_last_use(
  objects: [Object],
  known: [Known],
  base: Int,
  mentions: [Mention],
  index: Int,
) -> Bool {
  0 <= index < min(known.size, mentions.size)
    and known[index].id < objects.size
    and objects[known[index].id].last_use >= base + mentions[index].last_use
}

spec fn has_last_uses(objects: [Object], known: [Known], base: Int, mentions: [Mention]) -> Bool {
  every index in 1..mentions.size {
    mentions[index].is_transient or has_last_use(objects, known, base, mentions, index)
  }
}

spec fn is_allocated(
  objects: [Object],
  known: [Known],
  base: Int,
  mentions: [Mention],
  index: Int,
) -> Bool {
  mention = mentions.get(index) else return false
  mention.type_name == absent
    or (index < known.size
      and known[index].first_drop == mention.first_drop
      and (mention.is_transient or has_last_use(objects, known, base, mentions, index)))
}

spec fn is_recalled(
  objects: [Object],
  known: [Known],
  base: Int,
  mentions: [Mention],
  index: Int,
) -> Bool {
  mention = mentions.get(index) else return false
  mention.type_name != absent or has_last_use(objects, known, base, mentions, index)
}

spec fn same_objects(before: [Known], after: [Known]) -> Bool {
  before.size == after.size
    and every index in 0..before.size { before[index].id == after[index].id }
}

spec fn drops_are_noted(known: [Known], steps: [Step]) -> Bool {
  every step in steps {
    if step.action() is :drop(line) {
      known.get(Int(step.object())) is some(object) and object.first_drop <= line
    }
  }
}
