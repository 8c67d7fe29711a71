"""Prints a trace in which each of 300 modules has large changes and small ones.

usage: python3 small_changes.py KIND COPIES

Every object holds a theme that the program lets go of, so the trace can't be divided. The last line
is a comment with how many changes are left out, at 100 bytes for each copy.
"""
import sys

modules = range(300)


def emit(lines):
    print(lines.replace("; ", "\n"))


# Each kind has its objects' sizes, the links between them, and how many changes a module loses.
kinds = {
    # No change needs another.
    "apart": (dict(x=100, y=100, z=8), "x a x, y b y, z c z", 1),
    # The large change needs the small one above it.
    "held": (dict(x=8, y=100, z=8), "x a x, y b y, z c z, x keep y, y keep z", 1),
    # It has two helpers, but can do the work of one of them.
    "helped": (
        dict(p=1, q=1, x=8, y=100, z=99, w=7),
        "p a q, q b p, x a x, y b y, z c z, w d w, x keep z, p keep y, w keep y",
        2,
    ),
    # One large change would be needless without either of two small ones.
    "needless": (
        dict(p=100, q=100, y=100, v=60, w=60),
        "p a q, q b p, y b y, v a v, v c v, w a w, w d w",
        1,
    ),
}

sizes, links, left_out = kinds[sys.argv[1]]
emit("type Theme 1; type Keeper 1 me:fixed theme:fixed; new theme Theme; new keeper Keeper")
emit("store keeper me keeper; store keeper theme theme; drop keeper")
for m in modules:
    emit(f"type T{m} 8 a b c d keep:fixed theme:fixed")

for copy in range(int(sys.argv[2])):
    for m in modules:
        tag = f"{copy}_{m}"
        for name, size in sizes.items():
            emit(f"new {name}{tag} T{m} {size}; store {name}{tag} theme theme")
        for owner, field, target in map(str.split, links.split(", ")):
            emit(f"store {owner}{tag} {field} {target}{tag}")
        for name in sizes:
            emit(f"drop {name}{tag}")

emit(f"drop theme; # {left_out * len(modules)}")
