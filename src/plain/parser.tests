// Reads the text of a trace, a line at a time. README.md describes the format.
import ../problem { InvalidTrace, Problem }
import ./recorder { Recorder }
import ./schema { ByteCount, FieldDeclaration, Schema, Strength }
import ./trace { Trace }

// This lets lines, objects and references all be numbered in 32 bits.
const max_lines = 1 << 30

const field_punctuation = ascii_set("[]:")

pub type Parser { recorder: Recorder, lines_before: Int }

// The lines and the bytes are those of the earlier files, which count toward the limits.
pub fn Parser.new(take schema: Schema, lines_before: Int, bytes_before: Int) -> Parser {
  Parser { recorder: Recorder.new(schema, bytes_before), lines_before }
}

// The bytes include the line feed, if there is one.
pub fn Parser.read_line(edit self, bytes: [u8]) {
  @recorder.line += 1
  @read_command(bytes) catch problem { fail InvalidTrace { line: @recorder.line, problem } }
}

pub fn Parser.finish(take self) -> Trace { (take @recorder).finish() }

fn Parser.read_command(edit self, bytes: [u8]) {
  line = bytes.utf8() else fail Problem.not_utf8
  text = line.strip_suffix("\r\n") else line.trim_suffix("\n")
  if text.contains("\r") { fail Problem.lone_return }
  if @lines_before + @recorder.line > max_lines { fail Problem.too_many_lines }

  var words = Words { rest: text.trim_prefix("\u{feff}") }
  command = words.next() else return
  if @recorder.schema.is_types_file and command is "new" | "store" | "use" | "hold" | "drop" {
    fail Problem.event_among_types
  }

  match command {
    "use" => _ = @recorder.use_object(only_word(edit words, "use OBJECT"))
    "store" => @read_store(edit words)
    "new" => @read_new(edit words)
    "drop" => @recorder.drop(only_word(edit words, "drop OBJECT"))
    "hold" => @recorder.hold(only_word(edit words, "hold OBJECT"))
    "type" => @read_type(edit words)
    else => fail Problem.unknown_command(command)
  }
}

fn Parser.read_type(edit self, edit words: Words) {
  (some(name), some(size)) =
    (words.next(), words.next()) else fail Problem.expected("type NAME BYTES FIELD...")

  var fields = List<FieldDeclaration>()
  while words.next() is some(word) {
    fields.push(parse_field(word) else fail Problem.bad_field(word))
  }

  @recorder.schema.declare(name, parse_size(size), fields)
}

fn Parser.read_new(edit self, edit words: Words) {
  (some(name), some(type_name), size, none) = (
    words.next(),
    words.next(),
    words.next(),
    words.next(),
  ) else fail Problem.expected("new OBJECT TYPE [BYTES]")
  if name == "null" { fail Problem.reserved_name }

  @recorder.allocate(name, type_name, size.map(word => parse_size(word)))
}

fn Parser.read_store(edit self, edit words: Words) {
  (some(owner), some(slot), some(target), none) = (
    words.next(),
    words.next(),
    words.next(),
    words.next(),
  ) else fail Problem.expected("store OBJECT FIELD TARGET")
  (field, key) = parse_slot(slot) else fail Problem.bad_slot(slot)

  @recorder.store(owner, field, key, if target == "null" { none } else { target })
}

fn only_word(edit words: Words, usage: Str) -> Str {
  (some(word), none) = (words.next(), words.next()) else fail Problem.expected(usage)
  word
}

// Splits "items[3]" into a field's name and a key.
fn parse_slot(word: Str) -> (Str, Str?)? {
  (field, some(rest)) = word.cut('[') else return (word, none)
  key = try rest.strip_suffix("]")
  if key.is_empty() { none } else { (field, key) }
}

fn parse_size(word: Str) -> ByteCount {
  number = word.parse_digits(10) else fail Problem.bad_size(word)
  ByteCount.of(number) else fail Problem.bad_size(word)
}

fn parse_field(word: Str) -> FieldDeclaration? {
  (head, modifier) = word.cut(':')
  name = head.strip_suffix("[]") else head
  if name.is_empty() or name.find_in(field_punctuation) is not none { return none }

  strength = try Strength.from_name(modifier else "strong")
  FieldDeclaration { name, strength, is_keyed: name != head }
}

const blanks = ascii_set(" \t")

// The words that are left on a line. One that starts with # begins a comment.
type Words { rest: Str }

fn Words.next(edit self) -> Str? {
  from_word = @rest[@rest.skip(0, blanks)..]
  if from_word.is_empty() or from_word[0] == '#' { return none }

  end = from_word.find_in(blanks) else from_word.size
  @rest = from_word[end..]
  from_word[..end]
}
