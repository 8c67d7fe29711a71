// Reads a trace. Its chunks are parsed on all cores, and recorded in order.
import cores
import io
import ./parser { parse_chunk }
import ./recorder { Recorder }
import ./trace { Trace }

// A chunk and the parser's tables should fit in a core's cache together.
const usual_chunk_size = 1 << 19

// Reads standard input if there's no path.
pub fn read_trace(path: Path?, chunk_size: Size = usual_chunk_size) -> Trace {
  require chunk_size > 0

  // It's opened just once, since the name could mean another file the next time.
  file = io.open(path else return read_stream(io.stdin(), chunk_size))
  reader = file.reader()
  if reader.size() is some(size) and size > chunk_size { return read_file(file, size, chunk_size) }
  read_stream(reader, chunk_size)
}

fn recorder_for(name: Str) -> Recorder {
  var recorder = Recorder.new()
  recorder.start_run(name)
  recorder
}

// Each core reads its own chunks.
fn read_file(file: io.File, size: Size, chunk_size: Size) -> Trace {
  cores.use_huge_pages()
  starts = List.filled_by(size.ceil_div(chunk_size), index => index * chunk_size)
  recorder = cores.fold(
    starts,
    :in_order,
    recorder_for(file.name),
    start => {
      end = min(size, start + chunk_size)
      (text, skipped) = read_lines_starting_in(file, size, start, end)
      (end, parse_chunk(text[skipped..]))
    },
    (edit so_far, take parsed) => {
      (end, batch) = take parsed
      so_far.expect_growth(F64(size) / F64(end))
      so_far.add(batch)
    },
  )

  recorder.finish()
}

// Returns the whole of each line that starts in start..end, after some bytes that are to be
// skipped.
fn read_lines_starting_in(file: io.File, size: Size, start: Size, end: Size) -> (List<u8>, Size) {
  from = max(start - 1, 0)
  var text = read_range(file, from, min(size, end + 256))
  skipped = if start == 0 { 0 } else { text.find_or_end('\n') + 1 }
  if from + skipped >= end { return ([], 0) }

  var searched = end - 1 - from
  loop {
    if text[searched..].find('\n') is some(at) {
      text.truncate(searched + at + 1)
      break
    }

    searched = text.size
    if from + searched == size { break }
    text.append(read_range(file, from + searched, min(size, from + 2 * searched)))
  }

  (text, skipped)
}

// It fails as a Reader does if the file has become shorter.
fn read_range(file: io.File, start: Size, end: Size) -> List<u8> {
  file.read_exact(start, end - start) else fail file.error(:busy)
}

type Stream { reader: io.Reader, chunk_size: Size }

fn Stream.next(edit self) -> List<u8>? {
  var text = List<u8>()
  while @reader.fill(1) > 0 {
    ready = @reader.buffered()

    // A chunk also ends after a short read, so that a slow writer's bad line is reported soon.
    size = (ready.find_last('\n') else ready.size - 1) + 1
    is_last = text.size + size >= @chunk_size or ready.size < 1 << 12
    text.extend(ready[..if is_last { size } else { ready.size }])
    @reader.skip(if is_last { size } else { ready.size })
    if is_last and text.last() == '\n' { break }
  }

  if text.is_empty() { none } else { text }
}

fn read_stream(take reader: io.Reader, chunk_size: Size) -> Trace {
  var stream = Stream { reader, chunk_size }, recorder = recorder_for(stream.reader.name)

  // A short trace isn't worth starting threads for.
  first = stream.next() else []
  recorder.add(parse_chunk(first))
  if stream.reader.fill(1) == 0 { return recorder.finish() }

  cores.use_huge_pages()
  (whole, _) = cores.fold_stream(
    stream,
    Stream.next,
    :in_order,
    recorder,
    text => parse_chunk(text),
    (edit so_far, take batch) => so_far.add(batch),
  )

  whole.finish()
}
