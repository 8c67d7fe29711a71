"""Prints the trace of a large app's long session. With no arguments, it has 10.7 million lines.

usage: python3 session.py [SCREENS [MODULES [SEED]]]
"""
import random
import sys

screen_count = int(sys.argv[1]) if len(sys.argv) > 1 else 50_000
module_count = int(sys.argv[2]) if len(sys.argv) > 2 else 200

rng = random.Random(int(sys.argv[3]) if len(sys.argv) > 3 else 1)
lines = []
emit = lines.append
free_addresses = []
next_address = 0x10000000


def below(limit):
    return int(rng.random() * limit)


def chance(odds):
    return rng.random() < odds


def new(type_name, size=None):
    global next_address
    if free_addresses:
        address = free_addresses.pop(below(len(free_addresses)))
    else:
        next_address += 16 * (1 + below(12))
        address = hex(next_address)
    emit(f"new {address} {type_name}" + (f" {size}" if size else ""))
    return address


def store(owner, field, target):
    emit(f"store {owner} {field} {target}")


def give(owner, field, target):
    store(owner, field, target)
    emit(f"drop {target}")


def declare(m):
    emit(f"type M{m}Controller 240 view model on_event timer theme")
    emit(f"type M{m}Model 96 observers[] items")
    emit(f"type M{m}View 160 parent children[] delegate on_tap image")
    emit(f"type M{m}Closure 48 captured")
    emit(f"type M{m}Node 32 next prev")
    emit(f"type M{m}Timer 64 target:fixed")
    emit(f"type M{m}Request 128 keep_alive body")
    emit(f"type M{m}Event 40 sender payload")


def add_closure(m, owner, field, captured):
    closure = new(f"M{m}Closure")
    store(closure, "captured", captured)
    give(owner, field, closure)
    return closure


def add_views(m, controller, model):
    views, child_counts = [], []
    for _ in range(3 + below(23)):
        view = new(f"M{m}View")
        if views:
            at = below(len(views))
            store(views[at], f"children[{child_counts[at]}]", view)
            store(view, "parent", views[at])
            child_counts[at] += 1
        else:
            store(controller, "view", view)
        if chance(0.3):
            store(view, "delegate", controller)
        if chance(0.15):
            store(model, f"observers[{len(views)}]", view)
        if chance(0.12):
            add_closure(m, view, "on_tap", controller)
        if chance(0.3):
            give(view, "image", new("Image", 1024 * (1 + below(256))))
        emit(f"drop {view}")
        views.append(view)
        child_counts.append(0)
    return views


def add_list(m, model):
    nodes = [new(f"M{m}Node")]
    give(model, "items", nodes[0])
    for _ in range(2 + below(12)):
        node = new(f"M{m}Node")
        store(node, "prev", nodes[-1])
        give(nodes[-1], "next", node)
        nodes.append(node)
    return nodes


def handle_event(m, sender):
    temporaries = [new(f"M{m}Event")]
    if chance(0.3):
        store(temporaries[0], "sender", sender)
    if chance(0.3):
        temporaries.append(new("Buffer", 16 + below(500)))
        give(temporaries[0], "payload", temporaries[1])
    emit(f"use {temporaries[-1]}")
    emit(f"drop {temporaries[0]}")
    free_addresses.extend(temporaries)


# Pauses wherever another screen may take a turn.
def screen(m):
    controller = new(f"M{m}Controller")
    store(app, f"screens[{controller}]", controller)
    store(controller, "theme", theme)
    model = new(f"M{m}Model")
    store(model, "observers[owner]", controller)
    give(controller, "model", model)
    parts = add_views(m, controller, model) + [model]
    parts.append(add_closure(m, controller, "on_event", controller))
    if chance(0.3):
        parts += add_list(m, model)
    if chance(0.2):
        timer = new(f"M{m}Timer")
        store(timer, "target", controller)
        give(controller, "timer", timer)
    emit(f"drop {controller}")
    yield

    request = None
    if chance(0.2):
        request = new(f"M{m}Request")
        give(request, "body", new("Buffer", 100 + below(4000)))
        give(request, "keep_alive", request)
    for _ in range(8 + below(19)):
        part = parts[below(len(parts))]
        for _ in range(1 + below(3)):
            emit(f"use {parts[below(len(parts))]}")
        if chance(0.1):
            emit(f"hold {part}")
            emit(f"drop {part}")
        handle_event(m, part)
        if chance(0.2):
            yield

    store(app, f"screens[{controller}]", "null")
    if request:
        emit(f"use {request}")


emit("type App 512 screens[] theme\ntype Theme 256\ntype Image 1024\ntype Buffer 16")
for module in range(module_count):
    declare(module)
app = new("App")
theme = new("Theme")
give(app, "theme", theme)

open_screens, opened = [], 0
while opened < screen_count or open_screens:
    if opened < screen_count and len(open_screens) < 6:
        open_screens.append(screen(below(module_count)))
        opened += 1
    turn = below(len(open_screens))
    if next(open_screens[turn], "closed") == "closed":
        open_screens.pop(turn)
    if lines:
        print("\n".join(lines))
        lines.clear()
