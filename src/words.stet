// Numbers the different words in one chunk of text, in the order that they first appear.
import arrays
import hint
import ./names { hash_bytes }

// Where a word is in the text.
pub data Span { start: Size, end: Size }

// A word of up to 16 bytes is its own key, padded with a byte that UTF-8 never has. A longer one's
// key is a hash and a length, so its bytes have to be compared too.
data Key { low: u64, high: u64 }

const longest_in_key = 16
const long_word_mark: u64 = 0xfe << 56

// Each slot has a word's number plus 1, or 0. Most are kept empty, so the first try seldom misses.
pub type Words { slots: List<u32>, shift: Shift, keys: List<Key> = [], spans: List<Span> = [] }

type Shift = Int where 0 < it < 64

const slots_per_word = 4

pub fn Words.new(expected_count: Size) -> Words {
  bits = max(4, (expected_count * slots_per_word).bit_width())
  Words { slots: List.filled(1 << bits, u32(0)), shift: 64 - bits }
}

// Returns a word's number, which is the next one if the word is new. It has to be UTF-8.
pub inline fn Words.number(edit self, text: [u8], span: Span) -> Int {
  is_long = span.end - span.start > longest_in_key
  key = if not is_long and span.start + longest_in_key <= text.size {
    (low, high) = paddings[span.end - span.start]
    Key { low: text.load_le64(span.start) | low, high: text.load_le64(span.start + 8) | high }
  } else {
    key_of(text[span.start..span.end])
  }

  var place = @home(key)
  while @slots[place] != 0 {
    number = Int(@slots[place]) - 1
    if @keys[number] == key and (not is_long or is_same_word(text, @spans[number], span)) {
      return number
    }

    place = (place + 1) & (@slots.size - 1)
  }

  @keys.push(key)
  @spans.push(span)
  @slots[place] = u32(@keys.size)
  if @keys.size * slots_per_word > @slots.size { @grow() }
  @keys.size - 1
}

const paddings: [(u64, u64); longest_in_key + 1] =
  arrays.filled_by(size => (padding(size), padding(size - 8)))

fn padding(size: Int) -> u64 {
  if size >= 8 { 0 } else { u64.max_value() <<% (8 * max(size, 0)) }
}

fn key_of(word: [u8]) -> Key {
  hint.no_inline()
  if word.size > longest_in_key {
    return Key { low: hash_bytes(word), high: long_word_mark | u64(word.size) }
  }

  (low, high) = paddings[word.size]
  Key {
    low: word.load_le64_padded() | low,
    high: word[min(8, word.size)..].load_le64_padded() | high,
  }
}

fn is_same_word(text: [u8], first: Span, second: Span) -> Bool {
  hint.no_inline()
  text[first.start..first.end] == text[second.start..second.end]
}

inline fn Words.home(self, key: Key) -> Int {
  mixed = key.low ^ (key.high *% 0xd6e8_feb8_6659_fd93)
  Int(((mixed ^ (mixed >> 32)) *% 0x9e37_79b9_7f4a_7c15) >> @shift)
}

fn Words.grow(edit self) {
  hint.no_inline()
  @slots = List.filled(2 * @slots.size, u32(0))
  @shift -= 1
  for number, key in @keys {
    var place = @home(key)
    while @slots[place] != 0 { place = (place + 1) & (@slots.size - 1) }
    @slots[place] = u32(number + 1)
  }
}
