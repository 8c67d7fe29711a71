// The ways that a trace can be invalid.

pub type Problem =
  | not_utf8
  | too_many_lines
  | unknown_command(Text)
  | expected(usage: Text)
  | bad_size(Text)
  | bad_field(Text)
  | repeated_type(Text)
  | repeated_field(Text)

pub data InvalidTrace { line: Int, problem: Problem }

pub fn Problem.message(self) -> Text {
  match self {
    :not_utf8 => "the line isn't UTF-8"
    :too_many_lines => "a trace can have at most 2^30 lines"
    :unknown_command(word) => "'{word}' isn't a command"
    :expected(usage) => "expected '{usage}'"
    :bad_size(word) => "'{word}' isn't a size from 1 to 2^63 - 1"
    :bad_field(word) => "'{word}' isn't a field, such as next, items[], owner:weak or base:fixed"
    :repeated_type(name) => "the type {name} is already declared"
    :repeated_field(name) => "the field {name} is declared twice"
  }
}
