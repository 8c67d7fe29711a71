import ./model { Program }
import ./parser { parse }
import ./rings { expect_same_leaks, expect_same_unfixed }
import ./trials { model_savings }

fn model_fields(changes: [Change]) -> List<Int> { all_fields(changes).map(field => Int(field)) }

fn expect_true_in_model(advice: Advice, program: Program) {
  before = program.run([]) else panic("the program is valid")
  expect advice.remaining_bytes == before.bytes_of(before.survivors())
  expect_same_leaks(advice.leaks, before)

  // Someone may stop after any of the changes, and must get what was promised up to there.
  for count in 0..=advice.changes.size {
    made = advice.changes[..count]
    expect model_savings(program, model_fields(made)) is some(savings)
      and savings.bytes == made.sum(change => change.bytes)
  }

  weakened = model_fields(advice.changes)
  expect advice.changes.all(change => change.bytes > 0)
  expect model_savings(program, weakened) == advice.savings
  expect_same_unfixed(advice.unfixed, program.run(weakened) else panic("the changes are safe"))

  expect advice.obstacles.keys() == fields_of(advice.unfixed.leaks.groups)
  for id, obstacle in advice.obstacles {
    field = Int(id)
    with_field = model_savings(program, copy weakened + [field])
    expect (obstacle is :fixed) == (program.fields[field].modifier == ":fixed")
    match obstacle {
      :fixed => {}
      :left_out => expect all_fields(advice.left_out).has(id)
      :unsafe(_) => expect with_field is none
      :strands(recovered, stranded) => {
        expect recovered > 0 and with_field?.leaked_bytes == advice.savings.leaked_bytes + recovered
        expect program.run(weakened) is some(made)
          and program.run(copy weakened + [field]) is some(after)
          and after.bytes_of(after.stranded_since(made)) == stranded
      }
      :no_gain => expect with_field?.bytes == advice.savings.bytes
      :other_gain(bytes) => {
        expect with_field?.leaked_bytes == advice.savings.leaked_bytes
        expect bytes > 0 and with_field?.bytes == advice.savings.bytes + bytes
      }
      :new_ring =>
        expect with_field is not none and not before.rings().any(ring => ring.fields.has(field))
    }
  }
}

test "all of the advice is true in the model" (seed: u64) {
  program = model.random_program(seed)
  expect_true_in_model(advise(parse(program.text())), program)
}

test "the advice is true in the model on fixed programs, which reach every kind of it" {
  var all = List<Advice>()
  for seed in 0..400 {
    program = model.random_program(u64(seed))
    advice = advise(parse(program.text()))
    expect_true_in_model(advice, program)
    all.push(advice)
  }

  expect all.count(advice => advice.changes.size >= 1) >= 100
  expect all.count(advice => advice.changes.size >= 2) >= 10
  expect all.count(advice => not advice.unfixed.leaks.groups.is_empty()) >= 50
  expect all.any(advice => advice.changes.any(change => change.fields.size >= 2))
  expect all.any(advice => advice.savings.bytes > advice.savings.leaked_bytes)
}
