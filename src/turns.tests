import random
import ./parser { parse }
import ./parts { Part, fields_on_rings, list_parts }
import ./replay
import ./trace { Trace }
import ./trials { excerpt_totals }

// Returns separate pieces, which all draw on one type's fields. Some leak a ring that any one of
// its fields would break, and some use an object that just a few fields hold.
pub fn shared_fields(seed: u64, count: Int) -> Text {
  var rng = random.new(seed)
  var text = "type T 8 {List.filled_by(count, at => "f{at}").join(" ")}; "
  for piece in 0..2 * count {
    size = 1 + rng.below(3)
    names = List.filled_by(size, at => "o{piece}_{at}")
    for name in names { text.add("new {name} T {1 + rng.below(9)}; ") }
    for at, name in names {
      text.add("store {name} f{rng.below(count)} {names[(at + 1) % size]}; ")
    }

    for name in names { text.add("drop {name}; ") }
  }

  for _ in 0..rng.below(count) {
    owners = 2 + rng.below(2)
    text.add("new x T; ")
    for at in 0..owners { text.add("new o{at} T; store o{at} f{rng.below(count)} x; ") }
    text.add("drop x; use x; ")
    for at in 0..owners { text.add("drop o{at}; ") }
  }

  text.replace("; ", "\n")
}

// Returns the bytes that are left with these fields weak, or none if that's unsafe.
fn bytes_left(trace: Trace, weakened: [FieldId]) -> Int? {
  outcome = replay.replay(trace, weakened) catch _ { return none }
  outcome.survivors(trace).bytes
}

fn expect_plain_turns(seed: u64, count: Int, field_limit: Int) {
  trace = parse(shared_fields(seed, count))
  var rng = random.new(seed)
  for Part { fields, sections } in list_parts(trace, fields_on_rings(trace), field_limit) {
    var order = copy fields, plan = List<FieldId>()
    rng.shuffle(edit order)
    for field in order {
      if bytes_left(trace, copy plan + [field]) is not none { plan.push(field) }
    }

    var needed = copy plan
    for field in reverse plan {
      others = needed.filter(other => other != field)
      if bytes_left(trace, others) == bytes_left(trace, plan) { needed = others }
    }

    growth = grow(sections, order)
    expect growth.taken == plan and shrink(sections, plan) == needed
    expect growth.refusals.map(each => each.field) == order.filter(field => not plan.has(field))
    for Refusal { field, section, taken_before } in growth.refusals {
      expect plan[..taken_before]
        == order.split_where(each => each == field)[0].filter(each => plan.has(each))
      own = sections.split([field] + plan[..taken_before])[section]
      expect excerpt_totals(sections.excerpts[section], 1, _ => copy own)[0] is :unsafe(_, _)
    }
  }
}

test "the result is that of one plain replay for each field, however the part is cut up" (
  seed: u64,
  count: u8,
  cut: u8,
) {
  expect_plain_turns(seed, 1 + count % 30, cut % 8)
}

test "the result is that of plain replays where a section has more fields than a window" {
  expect_plain_turns(u64(each(0..3)), 300, each(32, 100, 300))
}
