"""Prints a trace of many small and separate rings, whose objects are all drawn from the same types.

usage: python3 shapes.py KIND COUNT TYPES SEED
"""
import random
import sys

kind, (count, types, seed) = sys.argv[1], map(int, sys.argv[2:])
rng = random.Random(seed)


# Each is a tree whose children point back to their parents, and now and then to a peer.
def screens():
    n = 0
    kids = [[rng.randrange(types) for _ in "abc"] for _ in range(types)]
    for t in range(types):
        print(f"type T{t} 64 a b c parent peer")
    for _ in range(count):
        n += 1
        tree = [(n, rng.randrange(types))]
        print(f"new o{n} T{tree[0][1]}")
        for o, t in tree:
            for f, k in zip("abc", kids[t]):
                if len(tree) < 20 and rng.random() < 0.6:
                    n += 1
                    tree.append((n, k))
                    print(f"new o{n} T{k}\nstore o{o} {f} o{n}\nstore o{n} parent o{o}\ndrop o{n}")
        for o, _ in tree:
            if rng.random() < 0.1:
                print(f"store o{o} peer o{rng.choice(tree)[0]}")
            print(f"use o{o}")
        print(f"drop o{tree[0][0]}")


# Each has a tree of nodes, and an index of them all. Either could be weak, but that doesn't help.
def documents(indexes=("index",), node_fields="doc:fixed", more=lambda d, parents: None):
    n = 0
    print("type Doc 64 root " + " ".join(f"{index}[]" for index in indexes))
    for t in range(types):
        print(f"type T{t} 64 kids[] {node_fields}")
    for d in range(count):
        print(f"new d{d} Doc")
        tree, parents = [], {}
        for _ in range(rng.randint(2, 20)):
            n += 1
            parents[n] = f"o{rng.choice(tree)}" if tree else f"d{d}"
            slot = f"{parents[n]} kids[{n}]" if tree else f"d{d} root"
            print(f"new o{n} T{rng.randrange(types)}\nstore o{n} doc d{d}")
            for index in indexes:
                print(f"store d{d} {index}[{n}] o{n}")
            print(f"store {slot} o{n}\ndrop o{n}")
            tree.append(n)
        for o in tree:
            print(f"use o{o}")
        more(d, parents)
        print(f"drop d{d}")


# It takes three fields to make a conflict.
def two_indexes():
    documents(indexes=("index", "by_name"))


# No field is fixed, but each type's `doc` is all that holds one object that's used.
def unfixed_documents():
    documents(node_fields="doc")
    for t in range(types):
        print(f"new a{t} T{t}\nnew b{t} Doc\nstore a{t} doc b{t}\ndrop b{t}\nuse b{t}\ndrop a{t}")


# The nodes also point to their parents, and their types leak rings that this would break.
def mixed_documents():
    def more(d, parents):
        for o, parent in parents.items():
            print(f"store o{o} parent {parent}")
        print(f"new a{d} T{rng.randrange(types)}\nnew b{d} T{rng.randrange(types)}")
        print(f"store a{d} tip b{d}\nstore b{d} parent a{d}\ndrop b{d}\ndrop a{d}")

    documents(node_fields="doc:fixed parent tip:fixed", more=more)


shapes = [screens, documents, two_indexes, unfixed_documents, mixed_documents]
{shape.__name__: shape for shape in shapes}[kind]()
