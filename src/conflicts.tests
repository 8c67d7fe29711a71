import ./classes { Classes }
import ./parser { parse }
import ./parts { list_parts }

fn fields(numbers: [Int]) -> Proposal { numbers.map(number => FieldId(number)) }

// Learns from a proposal of six fields, in which 1, 3 and 4 can't all be weak.
fn learn_in(steps: Int) -> Conflicts {
  var text = "type T 8 f0 f1 f2 f3 f4 f5\nnew root T\nnew x T\n"
  for i in 0..6 { text.add("store root f{i} x\n") }
  for i in [0, 2, 5] { text.add("store root f{i} null\n") }

  all = fields([0, 1, 2, 3, 4, 5])
  parts = list_parts(parse("{text}drop x\nuse x"), all)
  var conflicts = Conflicts.new()
  conflicts.learn(parts[0].sections, [Unsafe { section: 0, fields: all }], steps)
  conflicts
}

test "a conflict is narrowed to its own fields, and then refuses the last of them in any order" {
  conflicts = learn_in(20)
  expect conflicts.sets.keys() == [fields([1, 3, 4])]
  order = fields([4, 5, 3, 2, 1, 0])
  classes = Classes.new(conflicts, order, Set.of(order))
  expect classes.fields_in(classes.guess(classes.in_order(order))) == fields([1])
}

test "fields are in one class if they have the same conflicts, and none with each other" {
  var conflicts = Conflicts.new()
  for set in [[0, 1], [0, 2], [3, 4], [3, 5], [4, 5]] {
    conflicts.add(Suspect { rest: fields(set) })
  }

  all = fields([0, 1, 2, 3, 4, 5, 6, 7])
  classes = Classes.new(conflicts, all, Set())
  expect classes.in_order(all).map(class => classes.fields_in([class]).size) == [1, 2, 1, 1, 1, 2]
}

test "one that's cut short still has all of its own fields" {
  [found] = learn_in(each(0..20)).sets.keys() else panic("there's one conflict")
  expect Set.of(found).has_all(Set.of(fields([1, 3, 4])))
}
