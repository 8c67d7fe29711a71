import random
import ./parser { parse }
import ./parts { fields_on_rings, list_parts }
import ./plain/adviser as plain
import ./report { report_text }
import ./share { ranked_fields }
import ./trials { Proposal }

// Each field is on a ring of its own, which may hold one object that they all share. Other objects
// are each kept alive by just a few of the fields, which therefore conflict.
fn conflicting_fields(seed: u64, count: Int) -> Text {
  var rng = random.new(seed), text = "type Leaf 1; new theme Leaf; "
  has_theme = rng.chance(0.7)
  for i in 0..count {
    text.add("type T{i} {1 + rng.below(9)} me theme; new r{i} T{i}; store r{i} me r{i}; ")
    text.add("store r{i} theme {if has_theme { "theme" } else { "null" }}; drop r{i}; ")
    for _ in 0..rng.below(3) {
      text.add("new a T{i}; new b Leaf; store a me b; drop b; drop a; ")
    }
  }

  for _ in 0..2 * count {
    owners = 2 + rng.below(3)
    text.add("new x Leaf; ")
    for i in 0..owners { text.add("new o{i} T{rng.below(count)}; store o{i} me x; ") }
    text.add("drop x; use x; ")
    for i in 0..owners { text.add("drop o{i}; ") }
  }

  "{text}drop theme".replace("; ", "\n")
}

// Each attempt has any refused field, and any others for its ring.
fn expect_swaps_as_grown(text: Str, seed: u64, steps: Int, field_limit: Int) {
  trace = parse(text)
  parts = list_parts(trace, fields_on_rings(trace), field_limit)
  sections = parts[0].sections

  var rng = random.new(seed)
  var ranked = ranked_fields(sections)
  rng.shuffle(edit ranked)
  share = Share.of(sections, ranked)
  on_rings = List.filled_by(12, _ => ranked.filter(_ => rng.chance(0.4)))
  attempts = attempts_on(share, on_rings)
  swaps = find_swaps(sections, share, attempts, steps)
  for at, attempt in attempts {
    needed = if attempt.is_reversed { share.needed.reversed() } else { copy share.needed }
    taken = grow(sections, Set.of([attempt.field] + needed + attempt.on_ring + ranked).keys()).taken
    swap = ranked.filter(field => taken.has(field) != share.plan.taken.has(field))
    is_better = recovered(sections, taken) > recovered(sections, share.plan.taken)
    expect swaps.by_attempt[at].map(place => copy swaps.found.key_at(place))
      == if is_better { some(swap) } else { none }
  }
}

fn recovered(sections: Sections, fields: Proposal) -> Int {
  :safe(savings) =
    part_differences_by_variation(sections, Set(), [fields])[0] else panic("the plan is safe")
  savings.leaked_bytes
}

test "what's been learned of the conflicts never changes a plan" (seed: u64, steps: u8, cut: u8) {
  expect_swaps_as_grown(conflicting_fields(seed, 12), seed, steps % 20, cut % 16)
}

// Each field is on a ring of its own, and is of one of a few kinds. Some kinds can't be weak
// together, whichever of their fields are chosen, though a few of those conflicts are left out.
fn conflicting_kinds(seed: u64) -> Text {
  var rng = random.new(seed), text = "type Leaf 1; new theme Leaf; "
  kinds = List.filled_by(5, kind => List.filled_by(1 + rng.below(4), at => "T{kind}_{at}"))
  for name in kinds.flatten() {
    text.add("type {name} {1 + rng.below(9)} me theme; new r{name} {name}; ")
    text.add("store r{name} me r{name}; store r{name} theme theme; drop r{name}; ")
  }

  for _ in 0..1 + rng.below(3) {
    var conflicts: List<List<Text>> = [[]]
    for kind in Set.of(List.filled_by(3, _ => rng.below(kinds.size))) {
      conflicts = conflicts.flat_map(names => kinds[kind].map(name => copy names + [name]))
    }

    for names in conflicts.filter(_ => rng.chance(0.95)) {
      text.add("new x Leaf; ")
      for at, name in names { text.add("new o{at} {name}; store o{at} me x; ") }
      text.add("drop x; use x; ")
      for at in 0..names.size { text.add("drop o{at}; ") }
    }
  }

  "{text}drop theme".replace("; ", "\n")
}

test "learning never changes a plan where fields share conflicts" (seed: u64, steps: u8, cut: u8) {
  expect_swaps_as_grown(conflicting_kinds(seed), seed, steps % 20, cut % 16)
}

test "two attempts share a turn for a swap just if they add its fields in the same order" {
  ranked = List.filled_by(5, at => FieldId(at))
  added = Set.of(ranked[..4])
  field = ranked[each(0..4)]
  subsets = List.filled_by(32, bits => ranked.filter(each => (bits >> Int(each)) & 1 == 1))
  turns = subsets.map(on_ring => added_first(Attempt { field, is_reversed: false, on_ring }, added))
  orders = subsets.map(
    on_ring => Set.of([field] + on_ring + ranked).keys().filter(each => added.has(each))
  )
  expect turns.map(turn => turns.find(turn)) == orders.map(order => orders.find(order))
}

test "with enough conflicts to be worth learning, the advice is still the plain adviser's" {
  set_time_limit(120s)
  text = conflicting_fields(0, 120)
  answer = report_text(parse(text))
  expect answer == plain.answer(text)
  expect is_worth_learning(2 * answer.count("can't be weak"), 120)
}
