// Cuts a file, or standard input, into chunks of whole lines.
import io

// A chunk and the parser's tables should fit in a core's cache together.
pub const usual_chunk_size = 1 << 19

// The growth is a guess at how many times as long the file is as the part that has been read.
pub data Chunk { bytes: List<u8>, skipped: Size = 0, growth: F64 = 1.0 }

pub fn Chunk.text(self) -> [u8] { @bytes[@skipped..] }

pub type Chunks = large_file(LargeFile) | stream(Stream)

// Reads standard input if there's no path.
pub fn Chunks.open(path: Path?, chunk_size: Size) -> Chunks {
  require chunk_size > 0

  // It's opened just once, since the name could mean another file the next time.
  file = io.open(path else return :stream(Stream { reader: io.stdin(), chunk_size }))
  if file.reader().size() is some(size) and size > chunk_size {
    return :large_file(LargeFile { file, size, chunk_size })
  }

  :stream(Stream { reader: file.into_reader(), chunk_size })
}

pub fn Chunks.next(edit self) -> Chunk? {
  match edit self {
    :large_file(file) => file.next()
    :stream(stream) => Chunk { bytes: try stream.next() }
  }
}

// This takes one read for a chunk, as a rule, and no copy.
type LargeFile { file: io.File, size: Size, chunk_size: Size, start: Size = 0 }

fn LargeFile.next(edit self) -> Chunk? {
  if @start == @size { return none }
  end = min(@size, @start + @chunk_size)
  (bytes, skipped) = read_lines_starting_in(@file, @size, replace(edit @start, end), end)
  Chunk { bytes, skipped, growth: F64(@size) / F64(end) }
}

// Returns the whole of each line that starts in start..end, after some bytes that are to be
// skipped.
fn read_lines_starting_in(file: io.File, size: Size, start: Size, end: Size) -> (List<u8>, Size) {
  from = max(start - 1, 0)
  var text = read_range(file, from, min(size, end + 256))
  skipped = if start == 0 { 0 } else { text.find_or_end('\n') + 1 }
  if from + skipped >= end { return ([], 0) }

  var searched = end - 1 - from
  loop {
    if text[searched..].find('\n') is some(at) {
      text.truncate(searched + at + 1)
      break
    }

    searched = text.size
    if from + searched == size { break }
    text.append(read_range(file, from + searched, min(size, from + 2 * searched)))
  }

  (text, skipped)
}

// It fails as a Reader does if the file has become shorter.
fn read_range(file: io.File, start: Size, end: Size) -> List<u8> {
  file.read_exact(start, end - start) else fail file.error(:busy)
}

type Stream { reader: io.Reader, chunk_size: Size }

fn Stream.next(edit self) -> List<u8>? {
  var text = List<u8>()
  while @reader.fill(1) > 0 {
    ready = @reader.buffered()

    // A chunk also ends after a short read, so that a slow writer's bad line is reported soon.
    size = (ready.find_last('\n') else ready.size - 1) + 1
    is_last = text.size + size >= @chunk_size or ready.size < 1 << 12
    text.extend(ready[..if is_last { size } else { ready.size }])
    @reader.skip(if is_last { size } else { ready.size })
    if is_last and text.last() == '\n' { break }
  }

  if text.is_empty() { none } else { text }
}
