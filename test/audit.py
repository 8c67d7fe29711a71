"""Checks a report by running its trace's text on a plain reference-counted heap.

usage: python3 audit.py TRACE REPORT

It has no chunks, last uses or early links, and leaves no object out. It reads only what
session.py writes, so the trace has to be valid and have no comments.
"""
import re
import sys


class Object:
    __slots__ = ("type", "size", "count", "slots")


def run(path, weakened):
    """Returns the live objects by name, and the bytes and the objects that were allocated."""
    sizes, live, allocated, object_count = {}, {}, 0, 0
    weak = {tuple(title.split(".")) for title in weakened}

    def release(name):
        pending = [name]
        while pending:
            name = pending.pop()
            live[name].count -= 1
            if live[name].count == 0:
                pending.extend(live.pop(name).slots.values())

    with open(path) as trace:
        for number, line in enumerate(trace, 1):
            command, name, *rest = line.split()
            if command == "type":
                sizes[name] = int(rest[0])
                weak.update((name, re.split(r"[\[:]", f)[0]) for f in rest if f.endswith(":weak"))
                continue

            if command == "new":
                check(name not in live, f"line {number} takes a live object's name")
                live[name] = new = Object()
                new.type, new.count, new.slots = rest[0], 1, {}
                new.size = int(rest[1]) if rest[1:] else sizes[rest[0]]
                allocated += new.size
                object_count += 1
                continue

            target = rest[1] if command == "store" and rest[1] != "null" else None
            if name not in live or (target and target not in live):
                sys.exit(f"line {number} uses a freed object")

            owner = live[name]
            if command == "hold":
                owner.count += 1
            elif command == "drop":
                release(name)
            elif command == "store" and (owner.type, rest[0].partition("[")[0]) not in weak:
                replaced = owner.slots.pop(rest[0], None)
                if target:
                    owner.slots[rest[0]] = target
                    live[target].count += 1
                if replaced:
                    release(replaced)

    return live, allocated, object_count


def check(condition, message):
    if not condition:
        sys.exit(message)


def check_path(live, line):
    words = line.split()
    check(words[0] == words[-1], f"this path isn't closed: {line}")
    for owner, arrow, target in zip(words[::2], words[1::2], words[2::2]):
        check(owner in live, f"{owner} has been freed: {line}")
        links = [
            (f"-{live[owner].type}.{slot.partition('[')[0]}->", held)
            for slot, held in live[owner].slots.items()
        ]
        check((arrow, target) in links, f"{owner} doesn't hold {target}: {line}")


trace_path, report_path = sys.argv[1:]
with open(report_path) as report:
    lines = report.read().splitlines()

change_line = r"  \d+\. (.*): recovers ([\d,]+) bytes(, kept for the larger changes)?"
changes = [re.fullmatch(change_line, line) for line in lines]
changes = [change for change in changes if change]
paths = [line for line in lines if "-> " in line]
check(changes and paths, "the report should have changes and paths")

live, allocated, object_count = run(trace_path, [])
before = sum(each.size for each in live.values())
live, _, _ = run(trace_path, [title for change in changes for title in change[1].split(" + ")])
after = sum(each.size for each in live.values())

for expected in [
    f"Allocated {allocated:,} bytes in {object_count:,} objects. "
    f"Left at the end: {before:,} bytes.",
    f"Recovered in all: {before - after:,} bytes. Left at the end: {after:,} bytes.",
]:
    check(expected in lines, f"the report lacks this line: {expected}")

promised = sum(int(change[2].replace(",", "")) for change in changes)
check(promised == before - after, f"the changes promise {promised:,} bytes")
for path in paths:
    check_path(live, path)
