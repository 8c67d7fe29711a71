// Guesses what an order of the fields would grow into, from the conflicts that are known.
//
// Two fields are in one class if either could stand for the other in all of their conflicts, as the
// fields of a tree can in their conflicts with an index. Whatever the order, those are then all
// taken or all refused. So a guess only goes by classes, and there are often just a few.
import ./conflicts { Conflicts }
import ./schema { FieldId }

pub type Class = u32

pub type Classes {
  class_of: Map<FieldId, Class> = Map(),
  members: List<List<FieldId>> = [],
  is_in_plan: List<Bool> = [],
  sizes: List<u32> = [],            // These are of the conflicts among classes.
  sets_with: List<List<u32>> = [],  // These are each class's indexes in `sizes`.
}

// It takes the square of a conflict's size to compare its fields, so a wider one keeps them apart.
const widest_compared = 8

// A class is either all in the plan, or all outside it.
pub fn Classes.new(conflicts: Conflicts, fields: [FieldId], plan: Set<FieldId>) -> Classes {
  var classes = Classes {}, kinds = Set<(Bool, List<List<FieldId>>)>()
  for field in fields {
    kind = (plan.has(field), partners_of(conflicts, field))
    if kinds.add(kind) {
      classes.members.push([])
      classes.is_in_plan.push(kind.0)
      classes.sets_with.push([])
    }

    class = Class(kinds.position(kind) else panic("it has been added"))
    classes.class_of[field] = class
    classes.members[class].push(field)
  }

  for set in Set.of(conflicts.sets.map(own => classes.in_order(own).sorted())) {
    for class in set { classes.sets_with[class].push(u32(classes.sizes.size)) }
    classes.sizes.push(u32(set.size))
  }

  classes
}

// Returns the rest of each conflict that a field is in. No other field can have the same if one is
// too wide, since the field itself then stands for the rest.
fn partners_of(conflicts: Conflicts, field: FieldId) -> List<List<FieldId>> {
  conflicts.having(field)
    .map(index => {
      set = conflicts.sets.key_at(index)
      if set.size > widest_compared {
        [field, field].list()
      } else {
        set.filter(other => other != field)
      }
    })
    .sorted()
}

// Returns the classes of these fields, each in the place of its first.
pub fn Classes.in_order(self, fields: [FieldId]) -> List<Class> {
  var found = Set<Class>()
  for field in fields { found.add(@class_of[field]) }
  found.into_list()
}

// Takes each class where it first comes, unless it would complete a conflict. The order has to have
// them all. Returns those that this takes and the plan doesn't, or the other way round. If the
// result is safe, it's just what trying each field would have given.
pub fn Classes.guess(self, order: [Class]) -> List<Class> {
  var missing = copy @sizes, is_tried = List.filled(@members.size, false), changed = List<Class>()
  for class in order {
    if replace(edit is_tried[class], true) { continue }
    is_taken = @sets_with[class].all(index => missing[index] > 1)
    if is_taken != @is_in_plan[class] { changed.push(class) }
    if not is_taken { continue }
    for index in @sets_with[class] { missing[index] -= 1 }
  }

  changed.sorted()
}

pub fn Classes.fields_in(self, classes: [Class]) -> List<FieldId> {
  classes.flat_map(class => copy @members[class])
}
