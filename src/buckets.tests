test "each bucket has just its own numbers, in order" {
  size = each(0, 1, 100, 2 * stretch_size + 1)
  buckets = Buckets.of(size, 7, number => u32(number * number % 7))
  var places = List.filled(size, u32(0))
  buckets.write_places(u32.max_value(), edit places)
  expect places.count(place => place == u32.max_value()) == size.ceil_div(7)
  for bucket in 1..=7 {
    for at, number in buckets.list(bucket) { expect Int(places[number]) == at }
    expect buckets.list(bucket)
      == List.filled_by(size, number => u32(number)).filter(n => Int(n) * Int(n) % 7 == bucket)
  }
}
