// What reference counting means for a trace, in terms that a replay's claims use. None of it runs.
//
// Objects are known by their numbers, `is_weak` has a flag for each field, and `done` is a number
// of steps.
import ./schema { FieldId }
import ./trace { Link, Step, Trace }

pub spec fn is_strong(is_weak: [Bool], field: FieldId) -> Bool { is_weak.get(Int(field)) == false }

pub spec fn is_strong_link_to(is_weak: [Bool], link: Link, id: Int) -> Bool {
  Int(link.target) == id and is_strong(is_weak, link.field())
}

// This is 1 if the step adds a reference to its object, -1 if it removes one, and otherwise 0.
pub spec fn effect(trace: Trace, is_weak: [Bool], step: Step) -> Int {
  match step.action() {
    :hold => 1
    :link(field) => if is_strong(is_weak, field) { 1 } else { 0 }
    :drop(_) => -1
    :unlink(at) => if trace.unlinks.get(Int(at)) is some(unlink)
        and is_strong(is_weak, unlink.link.field()) {
      -1
    } else {
      0
    }
  }
}

// Only a step that can remove a reference has a line.
pub spec fn line_of(trace: Trace, step: Step) -> Int {
  match step.action() {
    :drop(line) => Int(line)
    :unlink(at) => if trace.unlinks.get(Int(at)) is some(unlink) { Int(unlink.line) } else { 0 }
    :hold | :link(_) => 0
  }
}

pub spec fn early_links(trace: Trace, is_weak: [Bool], id: Int) -> Int {
  trace.links.count(link => link.is_early() and is_strong_link_to(is_weak, link, id))
    + trace.unlinks.count(
      each => each.link.is_early() and is_strong_link_to(is_weak, each.link, id)
    )
}

// The references that an object would have if nothing were ever freed.
pub spec fn references(trace: Trace, is_weak: [Bool], done: Int, id: Int) -> Int {
  opaque
  if done <= 0 or done > trace.steps.size { return 1 + early_links(trace, is_weak, id) }

  step = trace.steps[done - 1]
  references(trace, is_weak, done - 1, id)
    + if Int(step.object()) == id { effect(trace, is_weak, step) } else { 0 }
}

pub spec fn links_between(trace: Trace, is_weak: [Bool], owner: Int, id: Int) -> Int {
  opaque

  claim result >= 0

  trace.links_of(owner).count(link => is_strong_link_to(is_weak, link, id))
}

// The references to an object that go away when the flagged objects are freed.
pub spec fn given_up(trace: Trace, is_weak: [Bool], freed: [Bool], id: Int) -> Int {
  opaque
  range_list(0, freed.size)
    .sum(owner => if freed[owner] { links_between(trace, is_weak, owner, id) } else { 0 })
}

// Once the flagged objects are freed, every other one still has a reference.
pub spec fn is_settled(trace: Trace, is_weak: [Bool], done: Int, freed: [Bool]) -> Bool {
  opaque
  freed.size == trace.objects.size and every id in 0..freed.size {
    freed[id] or references(trace, is_weak, done, id) > given_up(trace, is_weak, freed, id)
  }
}

// Reference counting frees only what it must in order to settle the heap. So it leaves a ring.
pub spec fn is_freed(trace: Trace, is_weak: [Bool], done: Int, id: Int) -> Bool {
  opaque
  every freed: List<Bool> {
    if is_settled(trace, is_weak, done, freed) { freed.get(id) == true }
  }
}

// The step at this index frees the object.
pub spec fn frees(trace: Trace, is_weak: [Bool], index: Int, id: Int) -> Bool {
  is_freed(trace, is_weak, index + 1, id) and not is_freed(trace, is_weak, index, id)
}

pub spec fn is_freed_by(trace: Trace, is_weak: [Bool], line: Int, id: Int) -> Bool {
  not is_left(trace, is_weak, id) and any index in 0..trace.steps.size {
    frees(trace, is_weak, index, id) and line_of(trace, trace.steps[index]) <= line
  }
}

// No object is freed before its last use.
pub spec fn is_safe(trace: Trace, is_weak: [Bool]) -> Bool {
  opaque
  every index in 0..trace.steps.size {
    every id in 0..trace.objects.size {
      if frees(trace, is_weak, index, id) {
        line_of(trace, trace.steps[index]) >= trace.objects[id].last_use
      }
    }
  }
}

pub spec fn is_left(trace: Trace, is_weak: [Bool], id: Int) -> Bool {
  not is_freed(trace, is_weak, trace.steps.size, id)
}

pub spec fn bytes_at_end(trace: Trace, is_weak: [Bool]) -> Int {
  opaque
  range_list(0, trace.objects.size)
    .sum(id => if is_left(trace, is_weak, id) { trace.size_of(id) } else { 0 })
}
