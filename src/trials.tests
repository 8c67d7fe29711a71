import random
import ./model { Program }
import ./parser { parse }
import ./parts { Parts, declared_fields, with_parts }
import ./replay
import ./sections { usual_field_limit }
import ./trace { ObjectId, Trace }

// Returns what the model saves with these fields weak, or none if that's unsafe.
pub fn model_savings(program: Program, weakened: [Int]) -> Savings? {
  after = try program.run(weakened)
  before = program.run([]) else panic("the program is valid")
  freed = before.survivors().filter(id => not after.survivors().has(id))
  leaked = before.leaked()

  var freed_in_reach = 0
  for id, out_of_reach_at in program.out_of_reach_at() {
    line = after.objects[id].freed_at else continue
    if line < (out_of_reach_at else never_line) { freed_in_reach += 1 }
  }

  Savings {
    bytes: before.bytes_of(freed),
    leaked_bytes: before.bytes_of(freed.filter(id => leaked.has(id))),
    freed_in_reach,
  }
}

// Judges each proposal in every part, and adds up the verdicts. An unsafe one has to be just what a
// plain replay makes of that part's fields.
pub fn trace_totals(trace: Trace, proposals: [Proposal]) -> List<Verdict> {
  candidates = Set.of(proposals.flatten()).keys().sorted()
  with_parts(trace, candidates, usual_field_limit, parts => add_up_parts(trace, parts, proposals))
}

fn add_up_parts(trace: Trace, parts: Parts, proposals: [Proposal]) -> List<Verdict> {
  shares = proposals.map(proposal => parts.split(proposal))

  var totals = List.filled(proposals.size, Verdict.safe(Savings {}))
  for part in 0..parts.fields.size {
    for lane, verdict in excerpt_totals(
      parts.excerpt(part),
      shares.size,
      index => copy shares[index][part],
    ) {
      match verdict {
        :safe(savings) => if edit totals[lane] is :safe(total) { total.add(savings) }
        :unsafe(free, _) => {
          expect replay.replay(trace, shares[lane][part]) fails UnsafeFree {
            object: free.object,
            line: free.line,
          }

          totals[lane] = verdict
        }
      }
    }
  }

  totals
}

test "every lane gets the model's verdict, whatever is in the other lanes" (seed: u64) {
  program = model.random_program(seed)
  trace = parse(program.text())
  var rng = random.new(seed)
  subsets = List.filled_by(6, _ => program.subset(rng.next() & rng.next()))
  expected = subsets.map(subset => model_savings(program, subset))

  // This fills from none to a little over two replays.
  choices = List.filled_by(rng.below(140), _ => rng.below(subsets.size))
  proposals = choices.map(choice => subsets[choice].map(field => FieldId(field)))
  verdicts = trace_totals(trace, proposals)

  expect verdicts.size == proposals.size
  for lane, verdict in verdicts {
    match verdict {
      :safe(savings) => expect expected[choices[lane]] == savings
      :unsafe(_, _) => expect expected[choices[lane]] is none
    }
  }
}

test "a count that a byte cannot hold is kept exactly" {
  var text = "type A 8 x y\nnew hub A\nstore hub y hub\n"
  for i in 0..1024 { text.add("new o{i} A\nstore o{i} x hub\n") }
  text.add("drop hub\n")
  for i in 0..1024 { text.add("use hub\ndrop o{i}\n") }

  trace = parse(text)
  expect trace_totals(trace, [[FieldId(1)], [FieldId(0), FieldId(1)]]) == [
    Verdict.safe(Savings { bytes: 8, leaked_bytes: 8 }),
    Verdict.unsafe(UnsafeFree { object: ObjectId(0), line: 2052 }, 0),
  ]
}

test "toggles that share replays get the verdicts that their proposals get alone" (seed: u64) {
  var rng = random.new(seed), text = "type T 8"
  count = 1 + rng.below(80)
  for field in 0..count { text.add(" f{field}") }

  // Each field leaks a ring, and a few pairs of them can't both be weak.
  for field in 0..count {
    text.add("; new o{field} T {field + 1}; store o{field} f{field} o{field}")
  }

  for field in 0..count {
    text.add("; store o{field} f{rng.below(count)} o0; drop o{field}")
  }

  for _ in 0..rng.below(3) {
    stores = "store a f{rng.below(count)} b; store a f{rng.below(count)} b"
    text.add("; new a T; new b T; {stores}; drop b; use b; drop a")
  }

  trace = parse(text.replace("; ", "\n"))
  excerpt = with_parts(trace, declared_fields(trace), usual_field_limit, parts => parts.excerpt(0))

  var fields = copy excerpt.fields
  base = fields.filter(_ => rng.chance(0.3))
  :safe(before) = excerpt_totals(excerpt, 1, _ => copy base)[0] else return
  rng.shuffle(edit fields)
  alone = excerpt_totals(excerpt, fields.size, at => toggled(base, [fields[at]]))
  in_prefixes = excerpt_totals(excerpt, fields.size, at => toggled(base, fields[..=at]))
  expect excerpt_differences_by_field(excerpt, base, fields) == differences(alone, before)
  expect excerpt_differences_by_prefix(excerpt, base, fields) == differences(in_prefixes, before)
}

fn differences(verdicts: [Verdict], before: Savings) -> List<Verdict> {
  verdicts.map(verdict => if verdict is :safe(savings) {
    :safe(savings.minus(before))
  } else {
    verdict
  })
}
