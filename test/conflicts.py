"""Prints lines to add to the trace of session.py, in which fields can't all be weak together.

usage: python3 conflicts.py KIND

Each kind leaks objects that hold the app's theme. The program then lets go of the app, so the theme
isn't permanent, and the trace can't be divided.
"""
import sys

app, theme = "0x10000020", "0x100000d0"
modules = range(200)


def emit(lines):
    print(lines.replace("; ", "\n"))


# Either field of a circular list can be weak, but not both, and one alone recovers nothing.
def circular():
    for m in modules:
        emit(f"type Link{m} 32 next prev theme")
        nodes = [f"link{m}_{at}" for at in range(3)]
        for node in nodes:
            emit(f"new {node} Link{m}; store {node} theme {theme}")
        for at, node in enumerate(nodes):
            emit(f"store {node} prev {nodes[at - 1]}; store {nodes[at - 1]} next {node}")
        emit(f"drop {nodes[1]}; use {nodes[1]}; drop {nodes[2]}; drop {nodes[0]}")


globals()[sys.argv[1]]()
emit(f"drop {app}")
