// Reads a whole table of frequencies, without holding it in memory.
import cores
import io
import ./batches { Adder, Batch, Part }
import ./blocks { BlockSize, Genome }
import ./rows { Column, Problem }
import ./tree { Tree }

// Lines are counted from 1.
pub data BadLine { line: Int, problem: Problem }

// Reads the file, or else standard input. Batches of lines are added up on all cores. The sums are
// exact, so it doesn't matter where one batch ends and the next begins.
pub fn read_genome(
  path: Path?,
  tree: Tree,
  block_size: BlockSize,
  batch_bytes: Size = 1 << 18,
) -> Genome {
  file = if path is some(name) { io.open(name) } else { io.open_stdin() }
  var reader = if file is some(opened) { opened.reader() } else { io.stdin() }
  (tree_columns, header_line) = read_header(edit reader, tree)
  source = Source { file, at: reader.position() + reader.buffered().size, end: reader.size() }
  (total, _) = cores.fold_stream(
    Stream { source, unused: reader.buffered(), batch_bytes },
    Stream.next,
    :in_order,
    Total { lines: header_line },
    ((batch, size)) => {
      var adder = Adder.new(block_size, tree_columns)
      adder.add(batch, size)
      adder.finish()
    },
    Total.add,
  )

  total.genome
}

data Total { genome: Genome = Genome {}, lines: Int }

fn Total.add(edit self, take part: Part) {
  @lines += part.lines
  if part.problem is some(problem) { fail BadLine { line: @lines, problem } }
  @genome.add(part.genome)
}

// The input after its header. With no file, it's standard input. A regular file has an `end`, which
// is the size that it had when it was opened.
type Source { file: io.File?, at: Size, end: Size? }

fn Source.read(edit self, edit into: [u8]) -> Size {
  file = @file else return read_stdin(edit into)
  wanted = if @end is some(end) { min(into.size, end - @at) } else { into.size }
  count = file.read_at(@at, edit into[..wanted])
  if count < wanted and @end is not none { fail file.error(:busy) }

  @at += count
  count
}

fn read_stdin(edit into: [u8]) -> Size {
  reason = match Stdin.read_into(edit into) {
    :ok(count) => return count
    :closed => return 0
    :failed(reason) => reason
    :canceled => :canceled
    :timed_out => :busy
    :malformed => :other
  }

  fail io.Error { path: "standard input", reason }
}

type Stream { source: Source, unused: List<u8>, batch_bytes: Size }

// Returns a batch, and the size of its whole lines.
fn Stream.next(edit self) -> (Batch, Size)? {
  var batch = Batch.new(@unused, @batch_bytes)
  size = batch.read_lines(@batch_bytes, (edit into) => @source.read(edit into))
  @unused = batch.text()[size..]
  if size > 0 { (batch, size) } else { none }
}

// Returns the columns of the tree's groups, and the header's line number.
fn read_header(edit reader: io.Reader, tree: Tree) -> ([Column; 4], Int) {
  var line = 1
  while reader.read_line() is some(text) {
    if not rows.is_blank_or_comment(text) {
      return (rows.parse_header(text, tree) catch problem { fail BadLine { line, problem } }, line)
    }

    line += 1
  }

  fail BadLine { line, problem: :bad_header }
}
