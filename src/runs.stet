// What the advice comes to in each of several runs.
import parallel
import ./changes { Change }
import ./trace { ObjectId, Trace }

// Adds up the objects whose flags are set, for each run.
pub fn bytes_by_run(trace: Trace, flags: [Bool]) -> List<Int> {
  List.filled_by(trace.runs.size, index => {
    var bytes = 0
    for id in trace.runs[index].first_object..trace.objects_through(index) {
      if flags[id] { bytes += trace.bytes_of(ObjectId(id)) }
    }

    bytes
  })
}

// Returns how many runs test each change, by storing an object in every one of its fields.
pub fn count_testing_runs(trace: Trace, changes: [Change]) -> List<Int> {
  is_tested = parallel.filled_by(trace.runs.size, index => {
    is_stored = stored_fields(trace, index)
    changes.map(change => change.fields.all(field => is_stored[Int(field)]))
  })

  List.filled_by(changes.size, at => is_tested.count(by_run => by_run[at]))
}

// Whatever is stored in a strong field is either still there at the end, or has been replaced.
fn stored_fields(trace: Trace, index: Size) -> List<Bool> {
  run = trace.runs[index]
  links = trace.links[
    trace.link_starts[run.first_object]..trace.link_starts[trace.objects_through(index)]
  ]
  end = trace.runs.get(index + 1)?.first_unlink else trace.unlinks.size

  var is_stored = List.filled(trace.schema.fields.size, false)
  for link in links { is_stored[Int(link.field())] = true }
  for unlink in trace.unlinks[run.first_unlink..end] { is_stored[Int(unlink.link.field())] = true }
  is_stored
}
