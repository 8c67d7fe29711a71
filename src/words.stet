// Numbers the different words in one chunk of text, in the order that they first appear.
import ./names { hash_bytes }

// Where a word is in the text.
pub data Span { start: Size, end: Size }

// A word of up to 16 bytes is its own key, padded with a byte that UTF-8 never has. A longer one's
// key is a hash and a length, so its bytes have to be compared too.
data Key { low: u64, high: u64 }

const longest_in_key = 16
const long_word_mark: u64 = 0xfe << 56

// No word has this key, since it would be empty.
const no_key = Key { low: u64.max_value(), high: u64.max_value() }

// A slot has an index in `keys` and `spans`, which is a word's number plus 1, or else 0. Most are
// kept empty, so the first try seldom misses.
pub type Words {
  slots: List<u32>,
  shift: Shift,
  keys: List<Key> = [no_key],
  spans: List<Span> = [Span { start: 0, end: 0 }],
}

type Shift = Int where 0 < it < 64

const slots_per_word = 4

pub fn Words.new(expected_count: Size) -> Words {
  bits = max(4, (expected_count * slots_per_word).bit_width())
  var words = Words { slots: List.filled(1 << bits, u32(0)), shift: 64 - bits }
  words.keys.reserve(expected_count)
  words.spans.reserve(expected_count)
  words
}

// Returns a word's number, which is the next one if the word is new. It has to be UTF-8.
pub inline fn Words.number(edit self, text: [u8], span: Span) -> u32 {
  size = span.end - span.start
  if 0 < size <= longest_in_key and span.start + longest_in_key <= text.size {
    (low, high) = paddings[size]
    key = Key { low: text.load_le64(span.start) | low, high: text.load_le64(span.start + 8) | high }
    index = copy @slots[@home(key)]
    if @keys[index] == key { return index - 1 }
    return @search(text, span, key)
  }

  @search(text, span, key_of(text[span.start..span.end]))
}

fn Words.search(edit self, text: [u8], span: Span, key: Key) -> u32 {
  var place = @home(key)
  while @slots[place] != 0 {
    index = copy @slots[place]
    if @keys[index] == key {
      if span.end - span.start <= longest_in_key { return index - 1 }
      if text[@spans[index].start..@spans[index].end] == text[span.start..span.end] {
        return index - 1
      }
    }

    place = (place + 1) & (@slots.size - 1)
  }

  index = u32(@keys.size)
  @keys.push(key)
  @spans.push(span)
  @slots[place] = index
  if @keys.size * slots_per_word > @slots.size { @grow() }
  index - 1
}

const paddings: List<(u64, u64)> =
  List.filled_by(longest_in_key + 1, size => (padding(size), padding(size - 8)))

fn padding(size: Int) -> u64 {
  if size >= 8 { 0 } else { u64.max_value() <<% (8 * max(size, 0)) }
}

fn key_of(word: [u8]) -> Key {
  if word.size > longest_in_key {
    return Key { low: hash_bytes(word), high: long_word_mark | u64(word.size) }
  }

  (low, high) = paddings[word.size]
  Key {
    low: word.load_le64_padded() | low,
    high: word[min(8, word.size)..].load_le64_padded() | high,
  }
}

inline fn Words.home(self, key: Key) -> Int {
  Int(((key.low *% 0x9e37_79b9_7f4a_7c15) +% (key.high *% 0xd6e8_feb8_6659_fd93)) >> @shift)
}

fn Words.grow(edit self) {
  @slots = List.filled(2 * @slots.size, u32(0))
  @shift -= 1
  for index in 1..@keys.size {
    var place = @home(@keys[index])
    while @slots[place] != 0 { place = (place + 1) & (@slots.size - 1) }
    @slots[place] = u32(index)
  }
}
