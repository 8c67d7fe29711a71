// Sorts a range of numbers into buckets, on all cores.
import parallel

// This is the bucket of a number that's to be left out.
pub const no_bucket = 0

// The range is cut into stretches, which are sorted separately.
pub type Buckets { stretch_size: Int, stretches: List<Stretch> }

type Stretch { starts: List<u32>, numbers: List<u32> }

const shortest_stretch = 1 << 16

// Sorts the numbers in 0..size into the buckets from 1 to `count`.
pub inline fn Buckets.of(size: Size, count: Size, bucket_of: pure fn(Int) -> u32) -> Buckets {
  length = max(shortest_stretch, 16 * count)
  stretches = parallel.filled_by(size.ceil_div(length), index => {
    first = index * length
    sort_stretch(
      first,
      List.filled_by(min(length, size - first), at => bucket_of(first + at)),
      count,
    )
  })

  Buckets { stretch_size: length, stretches }
}

fn sort_stretch(first: Int, buckets: [u32], count: Size) -> Stretch {
  var starts = List.filled(count + 1, u32(0))
  for bucket in buckets { starts[bucket] += 1 }

  // Those that are left out are all written to one spare place at the end, which saves a branch.
  var total: u32 = 0
  for edit start in starts[1..] { (start, total) = (total, total + start) }
  starts[no_bucket] = total

  var numbers = List.filled(total + 1, u32(0))
  for at, bucket in buckets {
    numbers[starts[bucket]] = u32(first + at)
    starts[bucket] += u32(Int(bucket != no_bucket))
  }

  // Each bucket's entry has moved on to where the next one starts.
  starts[no_bucket] = 0
  Stretch { starts, numbers }
}

// Sets each number's entry to its place in its bucket's list, or to `absent` if it was left out.
pub fn Buckets.write_places(self, absent: u32, edit places: [u32]) {
  var sizes = List.filled(@stretches.first()?.starts.size else 0, u32(0))
  offsets = @stretches.map(stretch => {
    before = copy sizes
    for bucket in 1..sizes.size {
      sizes[bucket] += stretch.starts[bucket] - stretch.starts[bucket - 1]
    }

    before
  })

  places.parallel_chunks(@stretch_size, (first, edit chunk) => {
    (stretch, own) = (@stretches[first / @stretch_size], offsets[first / @stretch_size])
    chunk.fill(absent)
    for bucket in 1..own.size {
      for at, number in stretch.numbers[stretch.starts[bucket - 1]..stretch.starts[bucket]] {
        chunk[number - first] = own[bucket] + u32(at)
      }
    }
  })
}

pub fn Buckets.size_of(self, bucket: Int) -> Int {
  @stretches.sum(stretch => Int(stretch.starts[bucket] - stretch.starts[bucket - 1]))
}

// Returns a bucket's numbers, in ascending order.
pub fn Buckets.list(self, bucket: Int) -> List<u32> {
  var numbers = List<u32>()
  for stretch in @stretches {
    numbers.extend(stretch.numbers[stretch.starts[bucket - 1]..stretch.starts[bucket]])
  }

  numbers
}
