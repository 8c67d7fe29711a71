// Finds which candidate fields can affect which objects.
//
// Making a field weak can only hasten the end of the objects that are stored in it, and of all that
// they lead to. Fields that can affect the same object belong to the same part of the trace. No
// part can affect another, so each can be replayed and searched by itself.
import ./buckets { no_bucket }
import ./components { is_on_ring, oldest_with }
import ./outline { Outline }
import ./schema { FieldId }
import ./trace { Link, ObjectId, Trace }

// The parts are numbered from 1, and no_bucket stands for none of them.
pub data Influence {
  fields: List<List<FieldId>>,  // These are each part's candidates, starting with part 1's.
  field_parts: List<u32>,
  object_parts: List<u32>,
}

// While objects are being labeled, a label is a candidate's position in its list, plus 1.
const unlabeled: u32 = 0
const permanent: u32 = 0xffff_ffff

// The candidates have to be in ascending order, and so are each part's.
pub fn find_influence(trace: Trace, outline: Outline, candidates: [FieldId]) -> Influence {
  var field_labels = List.filled(trace.schema.fields.size, unlabeled)
  for index, field in candidates { field_labels[Int(field)] = u32(index + 1) }

  var labels = label_permanent_objects(trace, field_labels)
  var sets = LabelSets { parents: List.filled_by(candidates.size + 1, label => u32(label)) }
  label_rings(outline, field_labels, edit labels, edit sets)
  spread_labels(trace, outline, field_labels, edit labels, edit sets)

  var fields = List<List<FieldId>>(), parts = List.filled(candidates.size + 1, u32(no_bucket))
  for index, field in candidates {
    root = sets.root(u32(index + 1))
    if parts[root] == no_bucket {
      fields.push([])
      parts[root] = u32(fields.size)
    }

    parts[index + 1] = parts[root]
    fields[parts[root] - 1].push(field)
  }

  labels.parallel_chunks(1 << 16, (_, edit chunk) => {
    for edit label in chunk {
      label = parts[if label == permanent { unlabeled } else { label }]
    }
  })

  Influence { fields, field_parts: field_labels.map(label => parts[label]), object_parts: labels }
}

// A permanent object is never freed, whichever candidates are weak. It might be an app's settings,
// which everything refers to, so it mustn't join the parts together.
fn label_permanent_objects(trace: Trace, field_labels: [u32]) -> List<u32> {
  var labels = List.filled(trace.objects.size, unlabeled), pending = copy trace.never_dropped
  while pending.pop() is some(id) {
    if replace(edit labels[Int(id)], permanent) == permanent { continue }
    for link in trace.final_links(id) {
      if link.is_early() and field_labels[Int(link.field())] == unlabeled {
        pending.push(link.target)
      }
    }
  }

  labels
}

// A candidate that's on a ring can affect all of its members.
fn label_rings(outline: Outline, field_labels: [u32], edit labels: [u32], edit sets: LabelSets) {
  for group in outline.groups {
    on_ring =
      group.fields.map(field => field_labels[Int(field)]).filter(label => label != unlabeled)
    [first, ..] = on_ring else continue
    for label in on_ring { sets.join(first, label) }
    for oldest in group.rings { labels[Int(oldest)] = first }
  }

  for index, mark in outline.marks { labels[index] = labels[oldest_with(index, mark)] }
}

// Gives each object the label of a field that can affect it, and joins the labels that meet.
fn spread_labels(
  trace: Trace,
  outline: Outline,
  field_labels: [u32],
  edit labels: [u32],
  edit sets: LabelSets,
) {
  var revisit = List<ObjectId>()
  for unlink in trace.unlinks {
    label = field_labels[Int(unlink.link.field())]
    edit target = labels[Int(unlink.link.target)]
    if label == unlabeled or target == permanent { continue }

    // The sweep doesn't follow the links inside a ring.
    if target == unlabeled and is_on_ring(outline.marks[Int(unlink.link.target)]) {
      revisit.push(unlink.link.target)
    }

    if target == unlabeled { target = label } else { sets.join(target, label) }
  }

  revisit.append(
    outline.sweep((owner, link) => pass_on(owner, link, field_labels, edit labels, edit sets))
  )
  while revisit.pop() is some(owner) {
    for link in trace.final_links(owner) {
      if pass_on(owner, link, field_labels, edit labels, edit sets) { revisit.push(link.target) }
    }
  }
}

// Passes the labels of a link's owner and field to its target. Returns true if that had none.
inline fn pass_on(
  owner: ObjectId,
  link: Link,
  field_labels: [u32],
  edit labels: [u32],
  edit sets: LabelSets,
) -> Bool {
  // A label that's missing is filled in from another, which saves branches.
  (own, had) = (copy labels[Int(owner)], copy labels[Int(link.target)])
  of_field = field_labels[Int(link.field())]
  passed = if (own == unlabeled) | (own == permanent) { of_field } else { own }
  if (passed == unlabeled) | (had == permanent) { return false }

  label = if had == unlabeled { passed } else { had }
  labels[Int(link.target)] = label
  sets.join(passed, label)
  sets.join(passed, if of_field == unlabeled { passed } else { of_field })
  had == unlabeled
}

// A union-find, which is asked millions of times to join labels that already share a parent.
type LabelSets { parents: List<u32> }

inline fn LabelSets.join(edit self, first: u32, second: u32) {
  if @parents[first] != @parents[second] { @join_roots(first, second) }
}

fn LabelSets.join_roots(edit self, first: u32, second: u32) {
  roots = (@root(first), @root(second))
  for label in [first, second, roots.0, roots.1] { @parents[label] = min(roots.0, roots.1) }
}

fn LabelSets.root(edit self, label: u32) -> u32 {
  var at = label
  while @parents[at] != at {
    @parents[at] = @parents[@parents[at]]
    at = @parents[at]
  }

  at
}
