import random

test "finds what a Map does, however many hashes collide" (seed: u64) {
  var rng = random.new(seed)
  var indexes = IndexTable.new(3 + rng.below(8)), keys = List<Int>(), expected = Map<Int, Int>()
  distinct_hashes = 1 + rng.below(200)
  for _ in 0..400 {
    key = rng.below(100)
    hash = hash_of(u64(key % distinct_hashes) ^ seed)
    place = indexes.find(hash, index => keys[index] == key)
    expect indexes.at(place) == expected.get(key)

    if rng.chance(0.6) {
      indexes.set(place, hash, keys.size)
      expected[key] = keys.size
      keys.push(key)
    } else if expected.swap_remove(key) is not none {
      indexes.remove(place)
    }
  }
}
