// The ways that a trace can be invalid.

pub type Problem =
  | not_utf8
  | lone_return
  | too_many_lines
  | unknown_command(Text)
  | event_among_types
  | expected(usage: Text)
  | bad_size(Text)
  | bad_field(Text)
  | repeated_type(Text)
  | different_type(name: Text, first_file: Text)
  | repeated_field(Text)
  | shared_title(Text)
  | unknown_type(Text)
  | unknown_field(Text)
  | unknown_object(Text)
  | bad_slot(Text)
  | missing_key(Text)
  | unexpected_key(Text)
  | reserved_name
  | name_in_use(Text)
  | used_after_free(name: Text, freed_at: Int)
  | not_held(Text)
  | too_many_bytes

pub data InvalidTrace { line: Int, problem: Problem }

// The recorder and the replay number the lines of all the files as one. This gives a file's own.
pub fn InvalidTrace.counted_after(self, lines_before: Int) -> InvalidTrace {
  problem = if @problem is :used_after_free(name, freed_at) {
    Problem.used_after_free(name, freed_at - lines_before)
  } else {
    copy @problem
  }

  InvalidTrace { line: @line - lines_before, problem }
}

pub fn Problem.message(self) -> Text {
  match self {
    :not_utf8 => "the line isn't UTF-8"
    :lone_return => "the line has a carriage return with no line feed after it"
    :too_many_lines => "a trace can have at most 2^30 lines"
    :unknown_command(word) => "'{word}' isn't a command"
    :event_among_types => "a types file can only declare types"
    :expected(usage) => "expected '{usage}'"
    :bad_size(word) => "'{word}' isn't a size from 1 to 2^63 - 1"
    :bad_field(word) => "'{word}' isn't a field, such as next, items[], owner:weak or base:fixed"
    :repeated_type(name) => "the type {name} is already declared"
    :different_type(name, file) => "the type {name} is declared differently in {file}"
    :repeated_field(name) => "the field {name} is declared twice"
    :shared_title(title) => "two fields would be called {title}"
    :unknown_type(name) => "the type {name} hasn't been declared"
    :unknown_field(name) => "the field {name} hasn't been declared"
    :unknown_object(name) => "the object {name} hasn't been allocated"
    :bad_slot(word) => "'{word}' isn't a field or an element, such as next or items[3]"
    :missing_key(field) => "{field} is a collection, so it needs a key in brackets"
    :unexpected_key(field) => "{field} isn't a collection, so it takes no key"
    :reserved_name => "an object can't be named null"
    :name_in_use(name) => "the name {name} belongs to an object that hasn't been freed"
    :used_after_free(name, line) => "the object {name} is used after it was freed at line {line}"
    :not_held(name) => "the program has no hold on {name} to drop"
    :too_many_bytes => "the allocations add up to more than 2^63 - 1 bytes"
  }
}
