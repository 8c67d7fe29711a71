"""Prints lines to add to the trace of session.py, in which hundreds of fields would strand a cache.

usage: python3 stranding.py KIND

Every object holds the app's theme. The program then lets go of the app, so the theme isn't
permanent, and the trace can't be divided. The last line is a comment with the bytes that still leak
from the added objects after the best changes.
"""
import sys

app, theme = "0x10000020", "0x100000d0"
modules = range(200)
large = 1_000_000


def emit(lines):
    print(lines.replace("; ", "\n"))


def declare(*types):
    for type_name in types:
        emit(f"type {type_name} 8 link theme")


def new(name, type_name, size=8):
    emit(f"new {name} {type_name} {size}; store {name} theme {theme}")


# Leaks a ring with an object of each type.
def ring(name, *types):
    names = [f"{name}_{at}" for at in range(len(types))]
    for each, type_name in zip(names, types):
        new(each, type_name)
    for at, each in enumerate(names):
        emit(f"store {names[at - 1]} link {each}")
    for each in reversed(names):
        emit(f"drop {each}")


# The program holds an object of the first type, and the rest lead from it to one that holds itself.
def cache(name, size, *types, own_type="Cache"):
    names = [f"{name}_{at}" for at in range(len(types) + 1)]
    for each, type_name in zip(names, types):
        new(each, type_name)
    new(names[-1], own_type, size)
    for owner, target in zip(names, names[1:]):
        emit(f"store {owner} link {target}")
    emit(f"store {names[-1]} link {names[-1]}")
    for each in names[1:]:
        emit(f"drop {each}")


# One of these types' fields has to stay strong, since nothing else holds an object that's used.
def share(name, *types):
    new(name, "Cache")
    for at, type_name in enumerate(types):
        emit(f"new {name}_{at} {type_name}; store {name}_{at} link {name}")
    emit(f"drop {name}; use {name}")
    for at in range(len(types)):
        emit(f"drop {name}_{at}")


def none():
    return 0


# Half of the fields strand far more than they recover, and half a little less.
def alone():
    for m in modules:
        declare(f"A{m}")
        ring(f"ring{m}", f"A{m}")
        cache(f"cache{m}", large if m % 2 else 7, f"A{m}")
    return (8 + 7) * len(modules) // 2


# The field that's turned down had crowded out another of its ring.
def crowded():
    for m in modules:
        declare(f"A{m}", f"B{m}")
        ring(f"ring{m}", f"A{m}", f"B{m}")
        ring(f"small{m}", f"A{m}")
        cache(f"cache{m}", large, f"A{m}")
        share(f"shared{m}", f"A{m}", f"B{m}")
    return 8 * len(modules)


# Either of two fields strands a cache, so it doesn't help to give back one.
def series():
    for m in modules:
        declare(f"A{m}", f"B{m}")
        ring(f"a{m}", f"A{m}")
        ring(f"b{m}", f"B{m}")
        cache(f"cache{m}", large if m % 2 else 15, f"A{m}", f"B{m}")
    return (16 + 15) * len(modules) // 2


# Each field frees the cache that the next one strands, until it's given back.
def chain():
    declare(*[f"A{m}" for m in modules])
    for m in modules:
        ring(f"ring{m}", f"A{m}")
        cache(f"cache{m}", large - 100 * m, f"A{m}", own_type=f"A{m - 1}" if m else "Cache")
    return 8 * len(modules)


# The same, but the last field recovers more than any cache, so the chain as a whole isn't a loss.
def anchored():
    chain()
    last = modules[-1]
    new("big", f"A{last}", 2 * large)
    emit("store big link big; drop big")
    return 8 * last + large - 100 * last


# Any field breaks one long ring, and all but the last strand a cache.
def long():
    types = [f"A{m}" for m in modules]
    declare(*types)
    ring("ring", *types)
    for m in modules:
        cache(f"cache{m}", 1 if m == modules[-1] else large, f"A{m}")
    return 1


# B would make A needless, and then strand the cache that A frees.
def needless():
    for m in modules:
        declare(f"A{m}", f"B{m}")
        ring(f"ring{m}", f"A{m}", f"B{m}")
        ring(f"small{m}", f"B{m}")
        cache(f"cache{m}", large, f"B{m}", own_type=f"A{m}")
    return 8 * len(modules)


shapes = [none, alone, crowded, series, chain, anchored, long, needless]
kinds = {kind.__name__: kind for kind in shapes}
emit("type Cache 8 link:fixed theme")
new("root", "Cache")
best = kinds[sys.argv[1]]()
emit(f"drop {app}; # {best}")
