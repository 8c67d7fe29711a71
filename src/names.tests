import random

fn expect_round_trip(words: [Text]) {
  var local = Spellings.new(), global = Spellings.new()
  _ = global.name_of("something-else")
  names = words.map(word => global.adopt(local.name_of(word), local))
  expect names.map(name => global.text(name)) == words and not names.has(no_name)
  expect words.map(word => global.name_of(word)) == names
}

test "a word comes back from its Name, and always has the same one" (seed: u64) {
  var rng = random.new(seed)
  odd = ["/", ":", "`", "g", "A", "x", "é", "\u{0}", "\u{7f}", "i", "p"]
  expect_round_trip(List.filled_by(50, _ => {
    var word = "0x".repeat(rng.below(2)) + "0".repeat(rng.below(3))
    for _ in 0..1 + rng.below(17) {
      word.add(if rng.chance(0.03) { copy odd[rng.below(odd.size)] } else { rng.below(16).hex(1) })
    }

    word
  }))
}

test "any byte in any place of an address is kept" {
  address = each("0x1234567", "0x7f001000a2b0", "00007f001000a2b0")
  for at in 0..address.size {
    expect_round_trip(
      List
        .filled_by(256, code => u8(code))
        .filter(code => code != ' ')
        .map(code => "{address[..at]}{Char(code)}{address[at + 1..]}")
    )
  }
}

test "short names and the usual addresses need no spelling" {
  word = each("a", "view1234", "0x1234567", "0x10000a2b0", "7f001000a2b0", "0x00007f001000a2b0")
  var spellings = Spellings.new()
  expect not is_spelled(spellings.name_of(word))
}
