// These tests give --min-bytes to the real main, on a simulated machine.
import server/scenarios { CommandResult, run_command }
import /src/main { with_tool }

test "a change that stays also recovers what it shared with one that's left out" with scenarios {
  input = """
    type T 8 a b c keep:fixed
    new x T
    new z T 990
    store x a x
    store z c z
    store x keep z
    drop z
    drop x
    new p T
    new q T
    new y T 995
    store p a q
    store q b p
    store y b y
    store p keep y
    drop y
    drop q
    drop p

    """
  stdout = """
    Allocated 2,009 bytes in 5 objects. Left at the end: 2,009 bytes.

    Leaked 2,009 bytes in 5 objects, in or held by these rings:
      1 ring of T.b: 995 bytes in 1 object
      1 ring of T.c: 990 bytes in 1 object
      1 ring of T.a + T.b: 16 bytes in 2 objects
      1 ring of T.a: 8 bytes in 1 object

    Make these fields weak:
      1. T.b: recovers 1,011 bytes
    Recovered in all: 1,011 bytes. Left at the end: 998 bytes.
    Left out 2 changes under 991 bytes.

    Left unfixed: 998 bytes in 2 objects, in or held by these rings:
      1 ring of T.c: 990 bytes in 1 object
        T.c is in a change that was left out.
        z -T.c-> z
      1 ring of T.a: 8 bytes in 1 object
        T.a is in a change that was left out.
        x -T.a-> x

    """
  with_tool(() => {
    expect run_command("--min-bytes 991", input: input) == CommandResult { stdout }
  })
}
