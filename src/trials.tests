import random
import ./model { Program }
import ./parser { parse }
import ./replay

// Returns what the model saves with these fields weak, or none if that's unsafe.
pub fn model_savings(program: Program, weakened: [Int]) -> Savings? {
  after = try program.run(weakened)
  before = program.run([]) else panic("the program is valid")
  freed = before.survivors().filter(id => not after.survivors().has(id))
  stranded = before.stranded()

  var early_frees = 0
  for id, out_of_reach_at in program.out_of_reach_at() {
    line = after.objects[id].freed_at else continue
    if line < (out_of_reach_at else never_line) { early_frees += 1 }
  }

  Savings {
    bytes: before.bytes_of(freed),
    leaked_bytes: before.bytes_of(freed.filter(id => stranded.has(id))),
    early_frees,
  }
}

test "every lane gets the model's verdict, whatever is in the other lanes" (seed: u64) {
  program = model.random_program(seed)
  trace = parse(program.text())
  var rng = random.new(seed)
  subsets = List.filled_by(6, _ => program.subset(rng.next() & rng.next()))
  expected = subsets.map(subset => model_savings(program, subset))

  // This fills from none to a little over two batches.
  choices = List.filled_by(rng.below(140), _ => rng.below(subsets.size))
  proposals = choices.map(choice => subsets[choice].map(field => FieldId(field)))
  verdicts = Trials.new(trace, replay.replay(trace, [])).judge(proposals)

  expect verdicts.size == proposals.size
  for lane, verdict in verdicts {
    match verdict {
      :safe(savings) => expect expected[choices[lane]] == savings
      :unsafe(free) => {
        expect expected[choices[lane]] is none
        expect replay.replay(trace, proposals[lane]) fails UnsafeFree {
          object: free.object,
          line: free.line,
        }
      }
    }
  }
}

test "a count that needs many planes is kept exactly" {
  var text = "type A 8 x y\nnew hub A\nstore hub y hub\n"
  for i in 0..1024 { text.add("new o{i} A\nstore o{i} x hub\n") }
  text.add("drop hub\n")
  for i in 0..1024 { text.add("use hub\ndrop o{i}\n") }

  trace = parse(text)
  expect Trials.new(trace, replay.replay(trace, [])).judge([[FieldId(1)], [FieldId(0), FieldId(1)]])
    == [
      Verdict.safe(Savings { bytes: 8, leaked_bytes: 8 }),
      Verdict.unsafe(UnsafeFree { object: ObjectId(0), line: 2052 }),
    ]
}
