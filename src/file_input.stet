// Cuts a regular file into pieces, and adds them up on all cores.
import cores
import io
import ./batches { Adder, Batch, Part, Sizes }
import ./plain { is_whole_lines }
import ./plan { Plan }
import ./reading { JoinedParts }

// Each core copies its own pieces out of the file, through one batch that stays in its cache.
pub fn add_file(
  file: io.File,
  body: Span,
  start: JoinedParts,
  plan: Plan,
  sizes: Sizes,
) -> JoinedParts {
  cores.fold_stream(
    body,
    (edit rest) => rest.next_piece(file, sizes.piece_bytes),
    :in_order,
    start,
    piece => add_piece(file, piece, plan, sizes.file_batch_bytes),
    JoinedParts.add,
  ).0
}

fn add_piece(file: io.File, piece: Span, plan: Plan, batch_bytes: Size) -> Part {
  claim never uses files except [files.read]

  // If nothing changes the file, it's given all of the piece, or stops at a bad line in it.
  claim every contents: List<u8> {
    if succeeds and io.holds(file.name, contents) and piece.end <= contents.size {
      bytes = contents[piece.at..piece.end]
      result.text == bytes
        or (result.problem is not none
          and result.text.is_prefix_of(bytes)
          and is_whole_lines(result.text))
    }
  }

  room_bytes = min(batch_bytes, piece.end - piece.at)
  var adder = Adder.new(plan), batch = Batch.new([], room_bytes), rest = piece
  while adder.problem is none {
    invariant adder.is_up_to_date()
    invariant has_copied(file, piece, rest, adder.text, batch.text())
    invariant is_whole_lines(adder.text) or (rest.at == rest.end and batch.size == 0)

    size = batch.read_lines((edit into) => rest.read(file, edit into)) else continue
    if size == 0 { break }
    prove has_copied(file, piece, rest, adder.text + batch.text()[..size], batch.text()[size..])
    adder.add(batch, size)
    batch.drop_front(size)
  }

  adder.finish()
}

// What has been added and what's waiting make up the piece as far as `rest`.
spec fn has_copied(file: io.File, piece: Span, rest: Span, added: [u8], waiting: [u8]) -> Bool {
  piece.at <= rest.at and rest.end == piece.end and every contents: List<u8> {
    if io.holds(file.name, contents) and piece.end <= contents.size {
      added + waiting == contents[piece.at..rest.at]
    }
  }
}

// The bytes of a regular file that are still to be read.
pub data Span { at: Size, end: Size } where at <= end

// Fails if the file has become shorter since it was opened.
fn Span.read(edit self, file: io.File, edit into: [u8]) -> Size {
  claim @end == old @end
  claim if succeeds {
    result == min(into.size, @end - old @at) and @at == old @at + result
  }

  claim every contents: List<u8> {
    if succeeds and io.holds(file.name, contents) and result > 0 {
      @at <= contents.size and into[..result] == contents[old @at..@at]
    }
  }

  count = min(into.size, @end - @at)
  if count > 0 and file.read_at(@at, edit into[..count]) < count { fail file.error(:busy) }
  @at += count
  count
}

// Takes `piece_bytes`, and then the rest of the line.
fn Span.next_piece(edit self, file: io.File, piece_bytes: Size) -> Span? {
  require piece_bytes > 0
  claim never uses files except [files.read]

  // The pieces leave no gap and don't overlap, and none ends inside a line.
  claim @end == old @end
  claim if succeeds {
    if result is some(piece) {
      piece.at == old @at and piece.end == @at and piece.at < piece.end
    } else {
      @at == @end and old @at == @end
    }
  }

  claim every contents: List<u8> {
    if succeeds and io.holds(file.name, contents) and @at < @end { contents.get(@at - 1) == '\n' }
  }

  start = @at
  if start == @end { return none }

  @at = min(start + piece_bytes, @end)
  var bytes = [u8(0); 1024]
  while @at < @end {
    count = @read(file, edit bytes)
    if bytes[..count].find('\n') is some(newline) {
      @at -= count - newline - 1
      break
    }
  }

  Span { at: start, end: @at }
}
