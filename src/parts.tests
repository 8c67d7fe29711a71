// Helpers for the tests that start from a trace's parts.
import ./influence { find_influence }
import ./outline { Outline }
import ./reach
import ./rings { fields_of }

pub fn with_parts<R: Owned>(
  trace: Trace,
  candidates: [FieldId],
  field_limit: Int,
  visit: fn(Parts) -> R,
) -> R {
  (history, outline) = (replay.replay_as_declared(trace), Outline.of(trace))
  influence = find_influence(trace, outline, candidates)
  reachable_until = reach.reachable_until(trace, outline)
  visit(Parts.new(trace, history, reachable_until, influence, field_limit))
}

pub data Part { fields: List<FieldId>, sections: Sections }

pub fn list_parts(
  trace: Trace,
  candidates: [FieldId],
  field_limit: Int = usual_field_limit,
) -> List<Part> {
  with_parts(trace, candidates, field_limit, parts => List.filled_by(parts.fields.size, at => Part {
    fields: parts.fields[at],
    sections: parts.with_sections(at, sections => copy sections),
  }))
}

pub fn declared_fields(trace: Trace) -> List<FieldId> {
  List.filled_by(trace.schema.fields.size, at => FieldId(at))
}

pub fn fields_on_rings(trace: Trace) -> List<FieldId> { fields_of(Outline.of(trace).groups) }
