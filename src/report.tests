import ./advice { advise }
import ./parser { parse_runs }
import ./sections { usual_field_limit }

pub fn report_text(trace: Trace, field_limit: Int = usual_field_limit, min_bytes: Int = 1) -> Text {
  var output = List<u8>()
  write(trace, advise(trace, field_limit, min_bytes), piece => output.extend(piece))
  output.into_text_lossy()
}

// Each "; " stands for a line break.
fn report_on(text: Str) -> Text { report_on_runs([text]) }

pub fn report_on_runs(texts: [Text]) -> Text { report_text(parse_runs(texts)) }

test "an empty trace" {
  expect report_on("")
    == "Allocated 0 bytes in 0 objects. Left at the end: 0 bytes.\nNo rings leak.\n"
}

test "lists every ring that's left, and why its fields stay strong" {
  rings = "new a A; store a x a; new b A; store b x b; new c B; store c y c; store b keep c; "
  expect report_on("type A 8 x keep; type B 1 y; {rings}drop a; drop b; drop c; use b; use c")
    == """
      Allocated 17 bytes in 3 objects. Left at the end: 17 bytes.

      Leaked 17 bytes in 3 objects, in or held by these rings:
        2 rings of A.x: 16 bytes in 2 objects
        1 ring of B.y: 1 byte in 1 object

      Found no safe change that makes the leak smaller.

      Left unfixed: 17 bytes in 3 objects, in or held by these rings:
        2 rings of A.x: 16 bytes in 2 objects
          A.x can't be weak: A b would be freed at line 11, but is used at line 13.
          a -A.x-> a
          b -A.x-> b
        1 ring of B.y: 1 byte in 1 object
          B.y could be weak, but that recovers no more of the leak.
          c -B.y-> c

      """
}

test "fields that only work together are one change" {
  expect report_on("type A 8 x y; new a A; store a x a; store a y a; drop a").ends_with("""
    Make these fields weak:
      1. A.x + A.y: recovers 8 bytes
    Recovered in all: 8 bytes. Left at the end: 0 bytes.

    No rings are left.

    """)
}

test "a field that's declared between two that only work together isn't listed with them" {
  types = "type Win 50 views[]; type View 50 win; type Timer 150 me; type Button 50 win; "
  window = "new w Win; new v View; new b Button; store w views[0] v; store w views[1] b; "
    + "store v win w; store b win w; drop v; drop b; drop w; "
  expect report_on("{types}{window}new t Timer; store t me t; drop t").contains("""
    Make these fields weak:
      1. Timer.me: recovers 150 bytes
      2. View.win + Button.win: recovers 150 bytes
    """)
}

const leak_and_root =
  "type A 8 x; type B 100 y; new a A; store a x a; drop a; new root A; new b B; "

test "warns when a change frees what's still in reach" {
  expect report_on("{leak_and_root}store root x b; drop b").contains("""
    Recovered in all: 108 bytes. Left at the end: 8 bytes.
    Caution: this frees 1 object that the program could still reach, but never uses again.
    Caution: the total includes 100 bytes still in reach at the end, and not leaked.
    """)
}

test "lists a ring that the changes themselves strand" {
  larger = "new c A 100; store c x c; drop c; "
  expect report_on("{leak_and_root}{larger}store root x b; store b y b; drop b").ends_with("""
    Left unfixed: 100 bytes in 1 object, in or held by these rings:
      1 ring of B.y: 100 bytes in 1 object
        B.y is only on rings that the changes strand, so make them and run this again.
        b -B.y-> b

    """)
}

test "a field that would free a ring that the changes strand isn't said to recover no more" {
  // B.y is also on a ring that had leaked, which A.x breaks.
  leaked = "new p A; new q B; store p x q; store q y p; drop q; drop p; "
  expect report_on("{leak_and_root}{leaked}store root x b; store b y b; drop b").ends_with("""
    Left unfixed: 100 bytes in 1 object, in or held by these rings:
      1 ring of B.y: 100 bytes in 1 object
        B.y could be weak, but only recovers 100 bytes that hadn't leaked before the changes.
        b -B.y-> b

    """)
}

test "a name can't put control characters in the report" {
  name = "\u{1b}a"
  expect report_on("type A 8 x:fixed; new {name} A; store {name} x {name}; drop {name}")
    .ends_with("    \u{fffd}a -A.x-> \u{fffd}a\n")
}

test "the largest total that a trace can have" {
  expect report_on("type A 9223372036854775807 x; new a A; store a x a; drop a")
    .contains("A.x: recovers 9,223,372,036,854,775,807 bytes")
}

// The root holds a cache by Owner.item, and the cache holds itself.
fn with_cache(bytes: Int) -> Text {
  "type Owner 8 item; type Cache {bytes} self:fixed; new root Owner; new cache Cache; "
    + "store cache self cache; store root item cache; drop cache; "
}

const leaked_owner = "new x Owner; store x item x; drop x; "

test "a field that strands less than it recovers is proposed, with a caution" {
  expect report_on(with_cache(7) + leaked_owner) == """
    Allocated 23 bytes in 3 objects. Left at the end: 23 bytes.

    Leaked 8 bytes in 1 object, in or held by these rings:
      1 ring of Owner.item: 8 bytes in 1 object

    Make these fields weak:
      1. Owner.item: recovers 8 bytes
    Recovered in all: 8 bytes. Left at the end: 15 bytes.
    Caution: this strands 7 bytes in 1 object that the program could still reach.

    Left unfixed: 7 bytes in 1 object, in or held by these rings:
      1 ring of Cache.self: 7 bytes in 1 object
        Cache.self is declared fixed.
        cache -Cache.self-> cache

    """
}

test "a field that strands more than it recovers isn't proposed" {
  expect report_on(with_cache(1_000_000) + leaked_owner) == """
    Allocated 1,000,016 bytes in 3 objects. Left at the end: 1,000,016 bytes.

    Leaked 8 bytes in 1 object, in or held by these rings:
      1 ring of Owner.item: 8 bytes in 1 object

    Found no safe change that makes the leak smaller.

    Left unfixed: 8 bytes in 1 object, in or held by these rings:
      1 ring of Owner.item: 8 bytes in 1 object
        Owner.item could be weak, but that recovers 8 bytes of the leak and strands 1,000,000 bytes.
        x -Owner.item-> x

    """
}

test "a field that strands just what it recovers isn't proposed, though another ring's is" {
  big = "type Big 5000 me; new big Big; store big me big; drop big"
  expect report_on(with_cache(8) + leaked_owner + big) == """
    Allocated 5,024 bytes in 4 objects. Left at the end: 5,024 bytes.

    Leaked 5,008 bytes in 2 objects, in or held by these rings:
      1 ring of Big.me: 5,000 bytes in 1 object
      1 ring of Owner.item: 8 bytes in 1 object

    Make these fields weak:
      1. Big.me: recovers 5,000 bytes
    Recovered in all: 5,000 bytes. Left at the end: 24 bytes.

    Left unfixed: 8 bytes in 1 object, in or held by these rings:
      1 ring of Owner.item: 8 bytes in 1 object
        Owner.item could be weak, but that recovers 8 bytes of the leak and strands 8 bytes.
        x -Owner.item-> x

    """
}

test "two fields that strand one cache aren't proposed, though leaving out either would be worse" {
  types = "type A 16 next; type B 8 next; type Cache 900 self:fixed; "
  chain = "new root A; new middle B; new cache Cache; store cache self cache; "
    + "store middle next cache; store root next middle; drop cache; drop middle; "
  rings = "new a A; store a next a; drop a; new b B; store b next b; drop b"
  expect report_on(types + chain + rings) == """
    Allocated 948 bytes in 5 objects. Left at the end: 948 bytes.

    Leaked 24 bytes in 2 objects, in or held by these rings:
      1 ring of A.next: 16 bytes in 1 object
      1 ring of B.next: 8 bytes in 1 object

    Found no safe change that makes the leak smaller.

    Left unfixed: 24 bytes in 2 objects, in or held by these rings:
      1 ring of A.next: 16 bytes in 1 object
        A.next could be weak, but that recovers 16 bytes of the leak and strands 900 bytes.
        a -A.next-> a
      1 ring of B.next: 8 bytes in 1 object
        B.next could be weak, but that recovers 8 bytes of the leak and strands 900 bytes.
        b -B.next-> b

    """
}

test "when a field is turned down, another of its ring takes its place" {
  ring =
    "type Back 8 owner; new x Owner; new y Back; store x item y; store y owner x; drop x; drop y"
  expect report_on(with_cache(1_000_000) + ring) == """
    Allocated 1,000,024 bytes in 4 objects. Left at the end: 1,000,024 bytes.

    Leaked 16 bytes in 2 objects, in or held by these rings:
      1 ring of Owner.item + Back.owner: 16 bytes in 2 objects

    Make these fields weak:
      1. Back.owner: recovers 16 bytes
    Recovered in all: 16 bytes. Left at the end: 1,000,008 bytes.
    Caution: this frees 1 object that the program could still reach, but never uses again.

    No rings are left.

    """
}

test "two fields that each once held a member of a fixed ring are both proposed" {
  types = "type F 8 next:fixed; type A 8 x; type B 8 y; "
  objects = "new a A; new c B; new d B; new b B; new p F; new q F; "
  fixed = "store p next q; store q next p; store a x p; store b y q; "
  rings = "store a x a; store b y c; store c y d; store d y b; "
  drops = "drop a; drop d; drop c; drop b; drop p; drop q"
  expect report_on(types + objects + fixed + rings + drops).contains("""
    Make these fields weak:
      1. B.y: recovers 24 bytes
      2. A.x: recovers 8 bytes
    """)
}
