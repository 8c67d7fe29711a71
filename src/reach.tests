import ./model
import ./parser { parse }

test "each object goes out of reach when the model says" (seed: u64) {
  program = model.random_program(seed)
  trace = parse(program.text())
  expect reachable_until(trace, Outline.of(trace))
    == program.out_of_reach_at().map(line => u32(line else never_line))
}
