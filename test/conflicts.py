"""Prints lines to add to the trace of session.py, in which fields can't all be weak together.

usage: python3 conflicts.py KIND

Each kind leaks objects that hold the app's theme. The program then lets go of the app, so the theme
isn't permanent, and the trace can't be divided. The last line is a comment with the most bytes that
any changes can recover from the added objects. Some of those always leak, and so keep the theme.
"""
import sys

app, theme = "0x10000020", "0x100000d0"
modules = range(200)


def emit(lines):
    print(lines.replace("; ", "\n"))


def leak(name, type_name, size):
    emit(f"new {name} {type_name} {size}; store {name} theme {theme}")
    emit(f"store {name} me {name}; drop {name}")


# One of these types' `me` fields has to stay strong, since nothing else holds an object that's used.
def share(name, types):
    emit(f"new {name} Buffer")
    for at, type_name in enumerate(types):
        emit(f"new {name}_{at} {type_name}; store {name}_{at} me {name}")
    emit(f"drop {name}; use {name}")
    for at in range(len(types)):
        emit(f"drop {name}_{at}")


def declare(type_name, size):
    emit(f"type {type_name} 8 me theme")
    leak(f"leaked_{type_name}", type_name, size)


def none():
    return 0


# Either field of a circular list can be weak, but not both, and one alone recovers nothing.
def circular():
    for m in modules:
        emit(f"type Link{m} 32 next prev theme")
        nodes = [f"link{m}_{at}" for at in range(3)]
        for node in nodes:
            emit(f"new {node} Link{m}; store {node} theme {theme}")
        for at, node in enumerate(nodes):
            emit(f"store {node} prev {nodes[at - 1]}; store {nodes[at - 1]} next {node}")
        emit(f"drop {nodes[1]}; use {nodes[1]}; drop {nodes[2]}; drop {nodes[0]}")
    return 0


# Small.me is taken first, since Large.me frees more that's in reach, and then has to give way.
def crowded():
    for m in modules:
        declare(f"Small{m}", 8)
        declare(f"Large{m}", 900)
        share(f"shared{m}", [f"Small{m}", f"Large{m}"])
        emit(f"new owner{m} Large{m}; new held{m} Buffer; store owner{m} me held{m}")
        emit(f"drop held{m}; drop owner{m}")
    return 900 * len(modules)


# Any five of a module's six fields can be weak.
def wide():
    for m in modules:
        types = [f"Wide{m}_{at}" for at in range(6)]
        for type_name in types:
            declare(type_name, 8)
        share(f"shared{m}", types)
    return 5 * 8 * len(modules)


# One field conflicts with a field of every module.
def hub():
    declare("Hub", 1)
    for m in modules:
        declare(f"Spoke{m}", 8)
        share(f"shared{m}", ["Hub", f"Spoke{m}"])
    return 8 * len(modules)


# One conflict has a field of every module in it.
def giant():
    types = [f"Part{m}" for m in modules]
    for type_name in types:
        declare(type_name, 8)
    share("shared", types)
    return 8 * (len(modules) - 1)


kinds = {kind.__name__: kind for kind in [none, circular, crowded, wide, hub, giant]}
best = kinds[sys.argv[1]]()
emit(f"drop {app}; # {best}")
