"""Prints a trace of many small and separate rings, whose objects are all drawn from the same types.

usage: python3 shapes.py KIND COUNT TYPES SEED
"""
import random
import sys

kind, (count, types, seed) = sys.argv[1], map(int, sys.argv[2:])
rng = random.Random(seed)


# Each is a tree whose children point back to their parents, and now and then to a peer.
def screens():
    n = 0
    kids = [[rng.randrange(types) for _ in "abc"] for _ in range(types)]
    for t in range(types):
        print(f"type T{t} 64 a b c parent peer")
    for _ in range(count):
        n += 1
        tree = [(n, rng.randrange(types))]
        print(f"new o{n} T{tree[0][1]}")
        for o, t in tree:
            for f, k in zip("abc", kids[t]):
                if len(tree) < 20 and rng.random() < 0.6:
                    n += 1
                    tree.append((n, k))
                    print(f"new o{n} T{k}\nstore o{o} {f} o{n}\nstore o{n} parent o{o}\ndrop o{n}")
        for o, _ in tree:
            if rng.random() < 0.1:
                print(f"store o{o} peer o{rng.choice(tree)[0]}")
            print(f"use o{o}")
        print(f"drop o{tree[0][0]}")


kinds = {each.__name__: each for each in [screens]}
kinds[kind]()
