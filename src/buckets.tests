test "each bucket has just its own numbers, in order" {
  size = each(0, 1, 100, 2 * shortest_stretch + 1)
  buckets = Buckets.of(size, 7, number => u32(number * number % 7))
  for bucket in 1..=7 {
    expect buckets.list(bucket)
      == List.filled_by(size, number => u32(number)).filter(n => Int(n) * Int(n) % 7 == bucket)
  }
}
