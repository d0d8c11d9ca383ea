// Reads a whole table of frequencies, without holding it in memory.
import cores
import io
import ./batches { Adder, Batch, Part }
import ./blocks { BlockSize }
import ./plain { is_whole_lines }
import ./plan { Plan }
import ./reading { JoinedParts, Reading }
import ./rows { BadLine, Header }
import ./skips { Names }
import ./tree { Family }

pub data Sizes {
  // The part of a file that one core reads by itself, and how much of that it reads at once.
  piece_bytes: Size = 4 << 20,
  file_batch_bytes: Size = 96 << 10,
  // `cat` writes this much at once. Reading less than that at a time takes 15% longer.
  pipe_batch_bytes: Size = 128 << 10,
}

// Reads the file, or else standard input, and adds up its lines on all cores. The sums are exact,
// so it doesn't matter how the lines are divided among them.
//
// The chromosomes in `skip` are read and checked like any others, and then taken out of the sums.
pub fn read_table(
  path: Path?,
  family: Family,
  block_size: BlockSize,
  skip: Names,
  sizes: Sizes = Sizes {},
) -> Reading {
  claim if succeeds {
    result.plan.block_size == block_size and result.plan.sets == family.sets()
  }

  file = if path is some(name) { io.open(name) } else { io.open_stdin() }
  var reader = if file is some(opened) { opened.reader() } else { io.stdin() }
  (header, header_line) = read_header(edit reader, family.groups)
  plan = Plan.new(family, header, block_size, takes_census: not skip.is_empty())
  job = Job { plan, sizes }
  start = JoinedParts.new(header_line, plan)
  joined = if file is some(opened) and reader.size() is some(end) {
    job.add_file(opened, Span { at: reader.position(), end }, start)
  } else {
    unused = reader.buffered()
    job.add_stream(file, Stream { at: reader.position() + unused.size, unused }, start)
  }

  joined.without(skip)
}

type Job { plan: Plan, sizes: Sizes }

// Each core copies its own pieces out of the file, through one batch that stays in its cache.
fn Job.add_file(self, file: io.File, body: Span, start: JoinedParts) -> JoinedParts {
  cores.fold_stream(
    body,
    (edit rest) => rest.next_piece(file, @sizes.piece_bytes),
    :in_order,
    start,
    piece => @add_piece(file, piece),
    JoinedParts.add,
  ).0
}

fn Job.add_piece(self, file: io.File, piece: Span) -> Part {
  claim never uses files except [files.read]

  // If nothing changes the file, it's given all of the piece, or stops at a bad line in it.
  claim every contents: List<u8> {
    if succeeds and io.holds(file.name, contents) and piece.end <= contents.size {
      bytes = contents[piece.at..piece.end]
      result.text == bytes
        or (result.problem is not none
          and result.text.is_prefix_of(bytes)
          and is_whole_lines(result.text))
    }
  }

  room_bytes = min(@sizes.file_batch_bytes, piece.end - piece.at)
  var adder = Adder.new(@plan), batch = Batch.new([], room_bytes), rest = piece
  while adder.problem is none {
    invariant adder.is_up_to_date()
    invariant has_copied(file, piece, rest, adder.text, batch.text())
    invariant is_whole_lines(adder.text) or (rest.at == rest.end and batch.size == 0)

    size = batch.read_lines((edit into) => rest.read(file, edit into)) else continue
    if size == 0 { break }
    prove has_copied(file, piece, rest, adder.text + batch.text()[..size], batch.text()[size..])
    adder.add(batch, size)
    batch.drop_front(size)
  }

  adder.finish()
}

// What has been added and what's waiting make up the piece as far as `rest`.
spec fn has_copied(file: io.File, piece: Span, rest: Span, added: [u8], waiting: [u8]) -> Bool {
  piece.at <= rest.at and rest.end == piece.end and every contents: List<u8> {
    if io.holds(file.name, contents) and piece.end <= contents.size {
      added + waiting == contents[piece.at..rest.at]
    }
  }
}

// The bytes of a regular file that are still to be read.
data Span { at: Size, end: Size } where at <= end

// Fails if the file has become shorter since it was opened.
fn Span.read(edit self, file: io.File, edit into: [u8]) -> Size {
  claim @end == old @end
  claim if succeeds {
    result == min(into.size, @end - old @at) and @at == old @at + result
  }

  claim every contents: List<u8> {
    if succeeds and io.holds(file.name, contents) and result > 0 {
      @at <= contents.size and into[..result] == contents[old @at..@at]
    }
  }

  count = min(into.size, @end - @at)
  if count > 0 and file.read_at(@at, edit into[..count]) < count { fail file.error(:busy) }
  @at += count
  count
}

// Takes `piece_bytes`, and then the rest of the line.
fn Span.next_piece(edit self, file: io.File, piece_bytes: Size) -> Span? {
  require piece_bytes > 0
  claim never uses files except [files.read]

  // The pieces leave no gap and don't overlap, and none ends inside a line.
  claim @end == old @end
  claim if succeeds {
    if result is some(piece) {
      piece.at == old @at and piece.end == @at and piece.at < piece.end
    } else {
      @at == @end and old @at == @end
    }
  }

  claim every contents: List<u8> {
    if succeeds and io.holds(file.name, contents) and @at < @end { contents.get(@at - 1) == '\n' }
  }

  start = @at
  if start == @end { return none }

  @at = min(start + piece_bytes, @end)
  var bytes = [u8(0); 1024]
  while @at < @end {
    count = @read(file, edit bytes)
    if bytes[..count].find('\n') is some(newline) {
      @at -= count - newline - 1
      break
    }
  }

  Span { at: start, end: @at }
}

// A pipe has to be read in order, so the cores take turns, and each adds up what it has read.
fn Job.add_stream(self, file: io.File?, take stream: Stream, start: JoinedParts) -> JoinedParts {
  cores.fold_stream(
    stream,
    (edit rest) => rest.next_batch(file, @sizes.pipe_batch_bytes),
    :in_order,
    start,
    ((batch, size)) => @add_batch(batch, size),
    JoinedParts.add,
  ).0
}

fn Job.add_batch(self, batch: Batch, size: Size) -> Part {
  proved require size <= batch.size
  claim result.text == batch.text()[..size]

  var adder = Adder.new(@plan)
  adder.add(batch, size)
  adder.finish()
}

// How much of a pipe has been read, and what of that isn't in a batch yet.
data Stream { at: Size, unused: List<u8> }

// Returns a batch, and the size of its whole lines, or of an unfinished one at the end of the
// input. With no file, it reads standard input.
fn Stream.next_batch(edit self, file: io.File?, batch_bytes: Size) -> (Batch, Size)? {
  // Each byte that's read goes into the batch's lines, or is kept for the next batch.
  claim if succeeds and result is some((batch, size)) {
    received = (old @unused).size + @at - old @at
    (old @unused).is_prefix_of(batch.text())
      and size <= batch.size
      and (is_whole_lines(batch.text()[..size])
        or (size == batch.size and last Stream.read returned 0))
      and @unused == batch.text()[size..]
      and batch.size == received
  }

  claim if succeeds and result is none { (old @unused).is_empty() and @at == old @at }

  var batch = Batch.new(@unused, batch_bytes)
  loop {
    invariant (old @unused).is_prefix_of(batch.text())
      and batch.size == (old @unused).size + @at - old @at
      and old @at <= @at

    size = batch.read_lines((edit into) => @read(file, edit into)) else continue
    @unused = batch.text()[size..]
    return if size > 0 { (batch, size) } else { none }
  }
}

fn Stream.read(edit self, file: io.File?, edit into: [u8]) -> Size {
  count = if file is some(pipe) { pipe.read_at(@at, edit into) } else { read_stdin(edit into) }
  @at += count
  count
}

fn read_stdin(edit into: [u8]) -> Size {
  reason = match Stdin.read_into(edit into) {
    :ok(count) => return count
    :closed => return 0
    :failed(reason) => reason
    :canceled => :canceled
    :timed_out => :busy
    :malformed => :other
  }

  fail io.Error { path: "standard input", reason }
}

const byte_order_mark = "\u{feff}"

// Returns the header and its line number. It doesn't use
// `read_line`, which hides whether a line had its newline.
fn read_header(edit reader: io.Reader, groups: [List<u8>]) -> (Header, Int) {
  claim if succeeds { result.0.is_for(groups) }

  var line = 1
  loop {
    start = reader.position()
    bytes = reader.read_until('\n') else fail BadLine { line, problem: :bad_header }
    if reader.position() == start + bytes.size { fail BadLine { line, problem: :no_newline } }

    text = if line == 1 { bytes.strip_prefix(byte_order_mark) else bytes } else { bytes[..] }
    if not rows.is_blank_or_comment(text) {
      return (
        rows.parse_header(text, groups) catch problem { fail BadLine { line, problem } },
        line,
      )
    }

    line += 1
  }
}
