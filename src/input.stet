// Reads the files into one trace. Their chunks are parsed on all cores, and recorded in order.
import cores
import io
import ./bad_file { BadFile, Fault, bad_run_before }
import ./batch { SoundBatch }
import ./chunks { Chunk, Chunks, usual_chunk_size }
import ./parser { parse_chunk }
import ./recorder { Recorder }
import ./trace { Line, Trace }

// The name is as it was given. There's no path for standard input.
pub data Input { name: Text, path: Path?, is_types_file: Bool = false }

// A short trace isn't worth starting threads for. This allows for its start, and two chunks.
const pieces_before_threads = 3

// A types file has to be first. All the files go through one fold, so that short ones keep the
// cores as busy as a long one does.
pub fn read_trace(take inputs: List<Input>, chunk_size: Size = usual_chunk_size) -> Trace {
  var source = Source { inputs, chunk_size }, reading = Reading { recorder: Recorder.new() }
  for _ in 0..pieces_before_threads {
    piece = source.next() else return (take reading.recorder).finish()
    reading.add(parse_piece(piece))
  }

  cores.use_huge_pages()
  (whole, _) = cores.fold_stream(
    source,
    Source.next,
    :in_order,
    reading,
    piece => parse_piece(piece),
    (edit so_far, take parsed) => so_far.add(parsed),
  )

  (take whole.recorder).finish()
}

// A failure to read is a piece too, so that it takes its turn after the errors in earlier files.
type Piece = start(Input) | chunk(Chunk, is_types_file: Bool) | unreadable(io.Error)
type Parsed = start(Input) | batch(SoundBatch, growth: F64) | unreadable(io.Error)

fn parse_piece(piece: Piece) -> Parsed {
  match piece {
    :start(input) => :start(input)
    :chunk(chunk, is_types_file) => :batch(parse_chunk(chunk.text(), is_types_file), chunk.growth)
    :unreadable(error) => :unreadable(error)
  }
}

// Only one file is open at a time.
type Source { inputs: List<Input>, chunk_size: Size, index: Size = 0, state: State = :between }

type State = between | started | open(Chunks) | failed

fn Source.next(edit self) -> Piece? {
  @read() catch error {
    @state = :failed
    Piece.unreadable(error)
  }
}

fn Source.read(edit self) -> Piece? {
  input = try @inputs.get(@index)
  match edit @state {
    :between => {
      @state = :started
      return :start(input)
    }
    :started => @state = :open(Chunks.open(input.path, @chunk_size))
    :open(chunks) => {
      if chunks.next() is some(chunk) { return :chunk(chunk, input.is_types_file) }
      (@index, @state) = (@index + 1, :between)
    }
    :failed => return none
  }

  @read()
}

// The name and the lines are for the file that's being recorded.
type Reading { recorder: Recorder, name: Text = "", lines_before: Line = 0 }

fn Reading.add(edit self, take parsed: Parsed) {
  match take parsed {
    :start(Input { name, is_types_file, .. }) => {
      if is_types_file { @recorder.start_types_file(name) } else { @recorder.start_run(name) }
      (@name, @lines_before) = (name, @recorder.line_count)
    }
    :batch(batch, growth) => {
      @recorder.expect_growth(growth)
      @recorder.add(batch) catch invalid {
        fail @give_up(:invalid(invalid.counted_after(@lines_before)))
      }
    }
    :unreadable(error) => fail @give_up(:unreadable(error))
  }
}

// Returns this file's fault, unless an earlier run has one.
fn Reading.give_up(edit self, take fault: Fault) -> BadFile {
  (bad, count) = (BadFile { name: @name, fault }, @recorder.run_count())
  if count <= 1 { return bad }
  bad_run_before(replace(edit @recorder, Recorder.new()).finish(), count - 1) else bad
}
