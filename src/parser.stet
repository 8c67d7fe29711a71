// Reads a chunk of a trace's text. README.md describes the format.
import masks
import ./batch { Batch, HoldChange, Mention, NameUse, Slot, SoundBatch, Store, absent, nobody }
import ./names { no_name }
import ./problem { InvalidTrace, Problem }
import ./schema { ByteCount, Declaration, FieldDeclaration, Strength }
import ./trace { ObjectId, Step, never_line }
import ./words { Span, Words }

// Each word is looked up once in the chunk, so that the recorder only sees numbers.
type Parser {
  batch: Batch = Batch {},
  names: Words,
  type_names: Words,
  field_names: Words,
  slots: Words,
  is_types_file: Bool,
}
  claim can_go_on(@batch)

// The batch is sound so far, and no last use is in the future. Each name stands for an object of
// its own, and no later line can name one that's been left out.
spec fn can_go_on(batch: Batch) -> Bool {
  opaque
  (mentions, names) = (batch.mentions, batch.names)
  batch.is_sound()
    and mentions.size > nobody
    and not mentions[nobody].is_transient
    and (every mention in mentions { mention.last_use <= batch.line_count })
    and (every used in names {
      nobody < used.last < mentions.size and not mentions[used.last].is_transient
    })
    and every later in 0..names.size {
      every earlier in 0..later { names[earlier].last != names[later].last }
    }
}

// The text has to start at the start of a line, and end at the end of one.
pub fn parse_chunk(text: [u8], is_types_file: Bool = false) -> SoundBatch {
  // These are only guesses, from a typical trace, at how much room is needed.
  lines = min(text.size, 1 << 20) / 20
  var parser = Parser {
    names: Words.new(lines / 4),
    type_names: Words.new(lines / 16),
    field_names: Words.new(lines / 128),
    slots: Words.new(lines / 32),
    is_types_file,
  }

  parser.batch.mentions.reserve(lines / 4)
  parser.batch.names.reserve(lines / 4)
  parser.batch.steps.reserve(lines / 2)
  parser.batch.stores[0].reserve(lines / 4)
  parser.batch.stores[1].reserve(lines / 8)
  parser.read_lines(text) catch problem {
    parser.batch.malformed = InvalidTrace { line: parser.batch.line_count, problem }
  }

  SoundBatch.of(take parser.batch)
}

// A line of up to 63 bytes may be followed by CR LF, and its last word is read 16 bytes at a time.
const lookahead = 80

simd fn Parser.read_lines(edit self, text: [u8]) {
  var at: Size = 0
  while at < text.size {
    @start_line()
    if at + lookahead <= text.size and not @is_types_file {
      // This finds the first tab, #, control character or byte that isn't ASCII, or nearly so.
      block = text[at..at + lookahead]
      spaces = masks.bitmask_x64(k => block[k] == ' ')
      size = (masks.bitmask_x64(k => i8.wrap(block[k]) <= '#') & ~spaces).trailing_zeros()
      if size < 64 {
        end = size + Int(block[size] == '\r')
        gaps = (spaces & ((u64(1) << size) - 1)) | (u64(1) << size)
        if block[end] == '\n' and @read_usual_line(text, at, gaps) {
          at += end + 1
          continue
        }
      }
    }

    at = @read_any_line(text, at)
  }
}

inline fn Parser.start_line(edit self) {
  claim can_go_on(@batch)

  @batch.line_count += 1
}

// Reads an event whose words have single spaces between them, or else returns false. `gaps` has a
// bit for the byte after each word.
inline fn Parser.read_usual_line(edit self, text: [u8], at: Size, gaps: u64) -> Bool {
  claim can_go_on(@batch)

  if gaps & (gaps >> 1) != 0 { return false }

  // Each of these has the gaps from the end of that operand on.
  first = masks.clear_first_set_bit(gaps)
  second = masks.clear_first_set_bit(first)
  third = masks.clear_first_set_bit(second)
  count = first.count_ones()
  head = text.load_be64(at)
  object = word_between(at, gaps, first)

  if head >> 16 == store_command and count == 3 {
    @store(text, object, word_between(at, first, second), word_between(at, second, third))
  } else if head >> 32 == use_command and count == 1 {
    _ = @mention(text, object)
  } else if head >> 24 == drop_command and count == 1 {
    @drop(text, object)
  } else if head >> 32 == new_command and 2 <= count <= 3 {
    size = if count == 3 { word_between(at, second, third) } else { none }
    @allocate(text, object, word_between(at, first, second), size)
  } else if head >> 24 == hold_command and count == 1 {
    @hold(text, object)
  } else {
    return false
  }

  true
}

const store_command = big_endian("store ")
const use_command = big_endian("use ")
const drop_command = big_endian("drop ")
const new_command = big_endian("new ")
const hold_command = big_endian("hold ")

fn big_endian(bytes: [u8]) -> u64 {
  var number: u64 = 0
  for byte in bytes { number = number * 256 + u64(byte) }
  number
}

inline fn word_between(at: Size, before: u64, after: u64) -> Span {
  Span { start: at + before.trailing_zeros() + 1, end: at + after.trailing_zeros() }
}

// Any line may have been the first of a file, before that was joined to another.
const byte_order_mark = "\u{feff}"

// Returns where the next line starts.
fn Parser.read_any_line(edit self, text: [u8], start: Size) -> Size {
  line_feed = start + text[start..].find_or_end('\n')
  has_return = start < line_feed < text.size and text[line_feed - 1] == '\r'
  end = line_feed - Int(has_return)
  if text[start..end].find_invalid_utf8() is not none { fail Problem.not_utf8 }
  if text[start..end].has('\r') { fail Problem.lone_return }

  mark_size = if text[start..end].starts_with(byte_order_mark) { byte_order_mark.size } else { 0 }
  var words = Line { text: text[..end], at: start + mark_size }
  if words.next() is some(command) { @read_command(text, command, edit words) }
  min(line_feed + 1, text.size)
}

fn Parser.read_command(edit self, text: [u8], command: Span, edit words: Line) {
  match text[command.start..command.end] {
    "use" | "drop" | "hold" | "store" | "new" if @is_types_file => fail Problem.event_among_types
    "use" => _ = @mention(text, only_word(edit words, "use OBJECT"))
    "drop" => @drop(text, only_word(edit words, "drop OBJECT"))
    "hold" => @hold(text, only_word(edit words, "hold OBJECT"))
    "store" => {
      (some(owner), some(slot), some(target), none) = (
        words.next(),
        words.next(),
        words.next(),
        words.next(),
      ) else fail Problem.expected("store OBJECT FIELD TARGET")
      @store(text, owner, slot, target)
    }
    "new" => {
      (some(name), some(type_name), size, none) = (
        words.next(),
        words.next(),
        words.next(),
        words.next(),
      ) else fail Problem.expected("new OBJECT TYPE [BYTES]")
      @allocate(text, name, type_name, size)
    }
    "type" => @batch.declarations.push((@batch.line_count, parse_declaration(text, edit words)))
    else => fail Problem.unknown_command(word_at(text, command))
  }
}

// Every event that names an object finds it here, and so counts as a use.
inline fn Parser.mention(edit self, text: [u8], word: Span) -> u32 {
  claim can_go_on(@batch)
  claim nobody < result < @batch.mentions.size and not @batch.mentions[result].is_transient
  claim @batch.mentions[result].last_use == @batch.line_count
  claim @batch.line_count == old @batch.line_count
  claim @batch.mentions.size >= old @batch.mentions.size
  claim every index in 0..old @batch.mentions.size {
    index == result or @batch.mentions[index] == (old @batch.mentions)[index]
  }

  number = @names.number(text, word)
  if number == @batch.names.size { @add_earlier_object(text, word) }
  mention = copy @batch.names[number].last
  @batch.mentions[mention].last_use = @batch.line_count
  mention
}

fn Parser.add_earlier_object(edit self, text: [u8], word: Span) {
  name = @batch.spellings.name_of(text[word.start..word.end])
  (mention, line) = (u32(@batch.mentions.size), @batch.line_count)
  @batch.names.push(NameUse { name, first: mention, last: mention })
  @batch.mentions.push(Mention { name, first_line: line, last_use: line })
}

fn Parser.hold(edit self, text: [u8], word: Span) {
  object = @mention(text, word)
  if @batch.mentions[object].type_name == absent { return @defer_hold_change(object, false) }

  @batch.mentions[object].holds += 1
  if @batch.mentions[object].holds == 1 { @batch.steps.push(Step.new(ObjectId(object), :hold)) }
}

inline fn Parser.drop(edit self, text: [u8], word: Span) {
  claim can_go_on(@batch)

  object = @mention(text, word)
  if @batch.mentions[object].type_name == absent { return @defer_hold_change(object, true) }

  edit mention = @batch.mentions[object]
  if mention.holds == 0 { fail Problem.not_held(word_at(text, word)) }
  mention.holds -= 1
  if mention.holds > 0 { return }
  mention.first_drop = min(mention.first_drop, mention.last_use)
  @batch.steps.push(Step.new(ObjectId(object), :drop(@batch.line_count)))
}

fn Parser.defer_hold_change(edit self, object: u32, is_drop: Bool) {
  proved require nobody < object < @batch.mentions.size
  proved require @batch.mentions[object].type_name == absent
  proved require @batch.mentions[object].last_use == @batch.line_count

  step = @reserve_step()
  @batch.hold_changes.push(HoldChange { line: @batch.line_count, object, step, is_drop })
}

inline fn Parser.reserve_step(edit self) -> u32 {
  @batch.steps.push(Step.new(ObjectId(nobody), :hold))
  u32(@batch.steps.size - 1)
}

inline fn Parser.allocate(edit self, text: [u8], word: Span, type_word: Span, size: Span?) {
  claim can_go_on(@batch)

  if is_null(text, word) { fail Problem.reserved_name }
  bytes = if size is some(digits) { parse_size(text[digits.start..digits.end]) } else { 0 }

  type_name = @type_names.number(text, type_word)
  if type_name == @batch.type_names.size {
    @batch.type_names.push(@batch.spellings.name_of(text[type_word.start..type_word.end]))
  }

  (mention, line) = (u32(@batch.mentions.size), @batch.line_count)
  number = @names.number(text, word)
  if number == @batch.names.size {
    name = @batch.spellings.name_of(text[word.start..word.end])
    @batch.names.push(NameUse { name, first: mention, last: mention })
  } else {
    previous = replace(edit @batch.names[number].last, mention)
    @batch.retire(previous)
  }

  name = @batch.names[number].name
  @batch.mentions.push(Mention { name, first_line: line, last_use: line, type_name, bytes })
}

inline fn Parser.store(
  edit self,
  text: [u8],
  owner_word: Span,
  slot_word: Span,
  target_word: Span,
) {
  claim can_go_on(@batch)

  slot = @slots.number(text, slot_word)
  if slot == @batch.slots.size { @add_slot(text, slot_word) }
  owner = @mention(text, owner_word)
  target = if is_null(text, target_word) { nobody } else { @mention(text, target_word) }
  @batch.mentions[owner].is_in_store = true
  @batch.mentions[target].is_in_store = true

  // A link that's sure to be early needs no step.
  mention = @batch.mentions[target]
  is_early = (mention.type_name != absent) & (mention.first_drop == never_line)
  step = @reserve_step() - u32(Int(is_early))
  @batch.steps.truncate(step + 1)

  store = Store { line: @batch.line_count, owner, slot, target, step }
  @batch.stores[Int(@batch.slots[slot].key != no_name)].push(store)
}

// Splits "items[3]" into a field's name and a key.
fn Parser.add_slot(edit self, text: [u8], word: Span) {
  (field, rest) = text[word.start..word.end].cut('[')
  var key = no_name
  if rest is some(bracketed) {
    if bracketed.size < 2 or not bracketed.ends_with("]") {
      fail Problem.bad_slot(word_at(text, word))
    }

    key = @batch.spellings.name_of(bracketed[..bracketed.size - 1])
  }

  field_name = @field_names.number(text, Span { ..word, end: word.start + field.size })
  if field_name == @batch.field_names.size {
    @batch.field_names.push(@batch.spellings.name_of(field))
  }

  @batch.slots.push(Slot { field_name, key })
}

inline fn is_null(text: [u8], word: Span) -> Bool {
  word.end - word.start == 4 and text[word.start..word.end] == "null"
}

fn word_at(text: [u8], word: Span) -> Text { text[word.start..word.end].utf8_lossy() }

fn only_word(edit words: Line, usage: Str) -> Span {
  (some(word), none) = (words.next(), words.next()) else fail Problem.expected(usage)
  word
}

fn parse_declaration(text: [u8], edit words: Line) -> Declaration {
  (some(name), some(size)) =
    (words.next(), words.next()) else fail Problem.expected("type NAME BYTES FIELD...")

  var fields = List<FieldDeclaration>()
  while words.next() is some(span) {
    word = word_at(text, span)
    fields.push(parse_field(word) else fail Problem.bad_field(word))
  }

  Declaration { name: word_at(text, name), bytes: parse_size(text[size.start..size.end]), fields }
}

inline fn parse_size(word: [u8]) -> ByteCount {
  ByteCount.of(word.parse_digits(10) else 0) else fail Problem.bad_size(word.utf8_lossy())
}

const field_punctuation = ascii_set("[]:")

fn parse_field(word: Str) -> FieldDeclaration? {
  (head, modifier) = word.cut(':')
  name = head.strip_suffix("[]") else head
  if name.is_empty() or name.find_in(field_punctuation) is not none { return none }

  strength = try Strength.from_name(modifier else "strong")
  FieldDeclaration { name, strength, is_keyed: name != head }
}

const blanks = ascii_set(" \t")

// The words that are left on a line, which ends where the text does. One that starts with # begins
// a comment.
type Line { text: [u8], at: Size }

fn Line.next(edit self) -> Span? {
  start = @text.skip(@at, blanks)
  if start == @text.size or @text[start] == '#' { return none }

  @at = start + @text[start..].find_in_or_end(blanks)
  Span { start, end: @at }
}
