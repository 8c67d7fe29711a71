// What the advice comes to in each of several runs.
import parallel
import ./changes { Change }
import ./trace { ObjectId, Trace }

// There's a total for each run, of just its own flagged objects, and they add up to the whole.
pub spec fn splits_by_run(trace: Trace, flags: [Bool], totals: [Int]) -> Bool {
  totals.size == trace.runs.size
    and totals.sum() == trace.flagged_bytes(flags)
    and every index in 0..totals.size { totals[index] == bytes_in_run(trace, flags, index) }
}

spec fn bytes_in_run(trace: Trace, flags: [Bool], index: Int) -> Int {
  start = trace.runs.get(index)?.first_object else 0
  end = trace.runs.get(index + 1)?.first_object else flags.size
  bytes_before(trace, flags, end) - bytes_before(trace, flags, start)
}

spec fn bytes_before(trace: Trace, flags: [Bool], end: Int) -> Int {
  range_list(0, min(end, flags.size)).sum(id => if flags[id] { trace.size_of(id) } else { 0 })
}

pub fn bytes_by_run(trace: Trace, flags: [Bool]) -> List<Int> {
  require trace.runs.first()?.first_object == 0, flags.size == trace.objects.size
  claim splits_by_run(trace, flags, result)

  var totals = List<Int>()
  for index, run in trace.runs {
    invariant totals.sum()
      == bytes_before(trace, flags, trace.runs.get(index)?.first_object else flags.size)

    totals.push(bytes_between(trace, flags, run.first_object, trace.objects_through(index)))
  }

  totals
}

fn bytes_between(trace: Trace, flags: [Bool], start: Size, end: Size) -> Int {
  require start <= end <= flags.size
  claim result == bytes_before(trace, flags, end) - bytes_before(trace, flags, start)

  var bytes = 0
  for id in start..end {
    if flags[id] { bytes += trace.bytes_of(ObjectId(id)) }
  }

  bytes
}

// Returns how many runs test each change, by storing an object in every one of its fields.
pub fn count_testing_runs(trace: Trace, changes: [Change]) -> List<Int> {
  is_tested = parallel.filled_by(trace.runs.size, index => {
    is_stored = stored_fields(trace, index)
    changes.map(change => change.fields.all(field => is_stored[Int(field)]))
  })

  List.filled_by(changes.size, at => is_tested.count(by_run => by_run[at]))
}

// Whatever is stored in a strong field is either still there at the end, or has been replaced.
fn stored_fields(trace: Trace, index: Size) -> List<Bool> {
  run = trace.runs[index]
  links = trace.links[
    trace.link_starts[run.first_object]..trace.link_starts[trace.objects_through(index)]
  ]
  end = trace.runs.get(index + 1)?.first_unlink else trace.unlinks.size

  var is_stored = List.filled(trace.schema.fields.size, false)
  for link in links { is_stored[Int(link.field())] = true }
  for unlink in trace.unlinks[run.first_unlink..end] { is_stored[Int(unlink.link.field())] = true }
  is_stored
}
