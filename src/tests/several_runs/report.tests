// These tests are of the lines that a report only has for several runs.
import /src/report { report_on_runs }

test "a reason names the first run that rules a field out, and a path names its own" {
  ring = "type A 8 x; new a A; store a x a; drop a"
  expect report_on_runs([ring, "", "# a comment; {ring}; use a", "{ring}; use a"]).contains("""
      3 rings of A.x: 24 bytes in 3 objects
        A.x can't be weak: A a would be freed at line 5, but is used at line 6 of c.
        a: a -A.x-> a
        c: a -A.x-> a
        d: a -A.x-> a

    """)
}

test "a run only tests a change if it stores an object in each of its fields" {
  start = "type A 8 x y[]; new a A"
  runs: List<Text> = [
    "{start}; store a x a; store a y[0] a; drop a",
    "{start}; store a x a; store a y[0] null",
    "{start}; store a y[0] a",
    "{start}; store a x a; store a y[0] a; store a x null; store a y[0] null",
    "{start}; new b A; store a x b; store a y[0] b; drop a; drop b",
  ]

  expect report_on_runs(runs).contains("  1. A.x + A.y: recovers 8 bytes, tested by 3 of 5 runs\n")
}

test "each run's line has its own leak, which a change may add to" {
  types = "type A 100 x; type Cache 1 me:fixed"
  cache = "new a A; new c Cache; store c me c; store a x c; drop c"
  expect report_on_runs(["", "{types}; new a A; store a x a; drop a", "{types}; {cache}", ""])
    .ends_with("""
        b: leaked 100 bytes, left unfixed 0 bytes
        c: leaked 0 bytes, left unfixed 1 byte
        d: leaked 0 bytes, left unfixed 0 bytes

      """)
}
