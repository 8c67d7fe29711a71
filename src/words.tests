import random

test "numbers words as a Map does, whatever their length, and wherever they are" (seed: u64) {
  var rng = random.new(seed)
  text = List.filled_by(1 + rng.below(300), _ => if rng.chance(0.9) { u8('a') } else { u8(0) })

  var words = Words.new(rng.below(20)), expected = Map<List<u8>, Int>()
  for _ in 0..200 {
    start = rng.below(text.size)
    span = Span { start, end: min(text.size, start + 1 + rng.below(26)) }
    next = expected.size
    number = words.number(text, span)
    expect Int(number) == expected.get_or_insert(text[span.start..span.end], next)
  }
}
