// Reads a trace. Its chunks are parsed on all cores, and recorded in order.
import cores
import ./chunks { Chunks, usual_chunk_size }
import ./parser { parse_chunk }
import ./recorder { Recorder }
import ./trace { Trace }

// A short trace isn't worth starting threads for.
const chunks_before_threads = 2

// Reads standard input if there's no path.
pub fn read_trace(path: Path?, chunk_size: Size = usual_chunk_size) -> Trace {
  var chunks = Chunks.open(path, chunk_size), recorder = Recorder.new()
  recorder.start_run("")
  for _ in 0..chunks_before_threads {
    chunk = chunks.next() else return recorder.finish()
    recorder.add(parse_chunk(chunk.text()))
  }

  cores.use_huge_pages()
  (whole, _) = cores.fold_stream(
    chunks,
    Chunks.next,
    :in_order,
    recorder,
    chunk => (chunk.growth, parse_chunk(chunk.text())),
    (edit so_far, take parsed) => {
      (growth, batch) = take parsed
      so_far.expect_growth(growth)
      so_far.add(batch)
    },
  )

  whole.finish()
}
