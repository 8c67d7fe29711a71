// Sorts a range of numbers into buckets, on all cores.
import parallel

// This is the bucket of a number that's to be left out.
pub const no_bucket = 0

// The range is cut into stretches, which are sorted separately.
pub type Buckets { stretches: List<Stretch> }

// A number is kept as its offset from the start of its stretch.
type Stretch { starts: List<u32>, offsets: List<u16> }

const stretch_size = 1 << 16

// Sorts the numbers in 0..size into the buckets from 1 to `count`.
pub inline fn Buckets.of(size: Size, count: Size, bucket_of: pure fn(Int) -> u32) -> Buckets {
  stretches = parallel.filled_by(size.ceil_div(stretch_size), index => {
    first = index * stretch_size
    sort_stretch(
      List.filled_by(min(stretch_size, size - first), at => bucket_of(first + at)),
      count,
    )
  })

  Buckets { stretches }
}

fn sort_stretch(buckets: [u32], count: Size) -> Stretch {
  require buckets.size <= stretch_size

  var starts = List.filled(count + 1, u32(0))
  for bucket in buckets { starts[bucket] += 1 }

  // Those that are left out are all written to one spare place at the end, which saves a branch.
  var total: u32 = 0
  for edit start in starts[1..] { (start, total) = (total, total + start) }
  starts[no_bucket] = total

  var offsets = List.filled(total + 1, u16(0))
  for at, bucket in buckets {
    offsets[starts[bucket]] = u16(at)
    starts[bucket] += u32(Int(bucket != no_bucket))
  }

  // Each bucket's entry has moved on to where the next one starts.
  starts[no_bucket] = 0
  Stretch { starts, offsets }
}

inline fn Stretch.offsets_in(self, bucket: Int) -> [u16] {
  @offsets[@starts[bucket - 1]..@starts[bucket]]
}

pub fn Buckets.size_of(self, bucket: Int) -> Int {
  @stretches.sum(stretch => stretch.offsets_in(bucket).size)
}

// Returns a bucket's numbers, in ascending order.
pub fn Buckets.list(self, bucket: Int) -> List<u32> {
  var numbers = List<u32>()
  numbers.reserve(@size_of(bucket))
  for index, stretch in @stretches {
    first = u32(index * stretch_size)
    for offset in stretch.offsets_in(bucket) { numbers.push(first | u32(offset)) }
  }

  numbers
}

// Sets each number's entry to its place in its bucket's list, or to `absent` if it was left out.
pub fn Buckets.write_places(self, absent: u32, edit places: [u32]) {
  var sizes = List.filled(@stretches.first()?.starts.size else 0, u32(0))
  sizes_before = @stretches.map(stretch => {
    before = copy sizes
    for bucket in 1..sizes.size { sizes[bucket] += u32(stretch.offsets_in(bucket).size) }
    before
  })

  places.parallel_chunks(stretch_size, (first, edit chunk) => {
    (stretch, before) = (@stretches[first / stretch_size], sizes_before[first / stretch_size])
    chunk.fill(absent)
    for bucket in 1..before.size {
      for at, offset in stretch.offsets_in(bucket) { chunk[offset] = before[bucket] + u32(at) }
    }
  })
}
