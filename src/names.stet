// The names of objects, and the keys of collections, each in one number.
import ./index_table { IndexTable, hash_of }

// Each word has just one Name. Its top bits say which of three forms that takes:
// - 0: up to eight bytes, padded with spaces.
// - 10: an address. One bit says that it starts with 0x, and five count its lowercase hexadecimal
//   digits. The other 56 have its value.
// - 11: any other word, by its index in some Spellings.
pub type Name = u64

// No word is all spaces.
pub const no_name: Name = 0x2020_2020_2020_2020

const address_form: u64 = 0b10 << 62
const spelled_form: u64 = 0b11 << 62
const prefix_bit: u64 = 1 << 61
const value_bits = 56

pub inline fn is_spelled(name: Name) -> Bool { name >= spelled_form }

// The words that don't fit in a Name.
pub type Spellings {
  bytes: List<u8> = [],
  starts: List<Int> = [0],
  indexes: IndexTable = IndexTable.new(3),
}

pub fn Spellings.new() -> Spellings { Spellings {} }

// The word has to be UTF-8, with no spaces.
pub inline fn Spellings.name_of(edit self, word: [u8]) -> Name {
  if word.size < 8 {
    return word.load_le64_padded() | (no_name <<% (8 * word.size))
  }

  if word.size == 8 and word[7] < 0x80 { return word.load_le64(0) }
  pack_address(word) else @spell(word)
}

inline fn pack_address(word: [u8]) -> Name? {
  require word.size >= 8

  has_prefix = word.load_be16(0) == 0x3078
  count = word.size - 2 * Int(has_prefix)
  if not 7 <= count <= 16 { return none }

  // The two halves may overlap. If there are just seven digits, the x is read as a 0.
  low = try eight_digits(word.load_be64(word.size - 8) ^ (u64(Int(count == 7) * ('x' ^ '0')) << 56))
  high = if count <= 8 {
    0
  } else {
    (try eight_digits(word.load_be64(word.size - count))) >> (4 * (16 - count))
  }

  if high >> (value_bits - 32) != 0 { return none }
  address_form
    | (if has_prefix { prefix_bit } else { 0 })
    | (u64(count) << value_bits)
    | (high << 32)
    | low
}

// Reads eight lowercase hexadecimal digits at once. The first is in the top byte.
inline fn eight_digits(bytes: u64) -> u64? {
  ones: u64 = 0x0101_0101_0101_0101
  values = ((bytes & (15 * ones)) + 9 * ((bytes >> 6) & ones)) & (15 * ones)

  // They were digits if writing them out gives the same bytes.
  is_letter = ((values + 6 * ones) >> 4) & ones
  if values + '0' * ones + ('a' - '9' - 1) * is_letter != bytes { return none }

  pairs = (values | (values >> 4)) & 0x00ff_00ff_00ff_00ff
  fours = (pairs | (pairs >> 8)) & 0x0000_ffff_0000_ffff
  (fours | (fours >> 16)) & 0xffff_ffff
}

fn Spellings.spell(edit self, word: [u8]) -> Name {
  hash = hash_bytes(word)
  place = @indexes.find(hash, index => @spelling(index) == word)
  if @indexes.at(place) is some(index) { return spelled_form | u64(index) }

  index = @starts.size - 1
  @indexes.set(place, hash, index)
  @bytes.extend(word)
  @starts.push(@bytes.size)
  spelled_form | u64(index)
}

inline fn Spellings.spelling(self, index: Int) -> [u8] {
  @bytes[@starts[index]..@starts[index + 1]]
}

// Returns the Name here of a word that has this Name in the other Spellings.
pub inline fn Spellings.adopt(edit self, name: Name, other: Spellings) -> Name {
  if is_spelled(name) { @spell(other.spelling(Int(name - spelled_form))) } else { name }
}

pub fn Spellings.text(self, name: Name) -> Text {
  if is_spelled(name) { return @spelling(Int(name - spelled_form)).utf8_lossy() }
  if name < address_form { return name.le_bytes().cut(' ').0.utf8_lossy() }

  digits = (name & ((1 << value_bits) - 1)).hex(Int((name >> value_bits) & 31))
  if name & prefix_bit != 0 { "0x{digits}" } else { digits }
}

pub inline fn hash_bytes(word: [u8]) -> u64 {
  require word.size >= 8

  var hash = u64(word.size)
  for at in 0..word.size - 8 by 8 {
    hash = ((hash ^ word.load_le64(at)) *% 0x9e37_79b9_7f4a_7c15).rotate_left(29)
  }

  hash_of(hash ^ word.load_le64(word.size - 8))
}
