// Reads a pipe in batches, and adds them up on all cores.
import cores
import io
import ./batches { Adder, Batch, Part, Sizes }
import ./plain { is_whole_lines }
import ./plan { Plan }
import ./reading { JoinedParts }

// A pipe has to be read in order, so the cores take turns, and each adds up what it has read.
pub fn add_stream(
  file: io.File?,
  take stream: Stream,
  start: JoinedParts,
  plan: Plan,
  sizes: Sizes,
) -> JoinedParts {
  cores.fold_stream(
    stream,
    (edit rest) => rest.next_batch(file, sizes.pipe_batch_bytes),
    :in_order,
    start,
    ((batch, size)) => add_batch(batch, size, plan),
    JoinedParts.add,
  ).0
}

fn add_batch(batch: Batch, size: Size, plan: Plan) -> Part {
  proved require size <= batch.size
  claim result.text == batch.text()[..size]

  var adder = Adder.new(plan)
  adder.add(batch, size)
  adder.finish()
}

// How much of a pipe has been read, and what of that isn't in a batch yet.
pub data Stream { at: Size, unused: List<u8> }

// Returns a batch, and the size of its whole lines, or of an unfinished one at the end of the
// input. With no file, it reads standard input.
fn Stream.next_batch(edit self, file: io.File?, batch_bytes: Size) -> (Batch, Size)? {
  // Each byte that's read goes into the batch's lines, or is kept for the next batch.
  claim if succeeds and result is some((batch, size)) {
    received = (old @unused).size + @at - old @at
    (old @unused).is_prefix_of(batch.text())
      and size <= batch.size
      and (is_whole_lines(batch.text()[..size])
        or (size == batch.size and last Stream.read returned 0))
      and @unused == batch.text()[size..]
      and batch.size == received
  }

  claim if succeeds and result is none { (old @unused).is_empty() and @at == old @at }

  var batch = Batch.new(@unused, batch_bytes)
  loop {
    invariant (old @unused).is_prefix_of(batch.text())
      and batch.size == (old @unused).size + @at - old @at
      and old @at <= @at

    size = batch.read_lines((edit into) => @read(file, edit into)) else continue
    @unused = batch.text()[size..]
    return if size > 0 { (batch, size) } else { none }
  }
}

fn Stream.read(edit self, file: io.File?, edit into: [u8]) -> Size {
  count = if file is some(pipe) { pipe.read_at(@at, edit into) } else { read_stdin(edit into) }
  @at += count
  count
}

fn read_stdin(edit into: [u8]) -> Size {
  reason = match Stdin.read_into(edit into) {
    :ok(count) => return count
    :closed => return 0
    :failed(reason) => reason
    :canceled => :canceled
    :timed_out => :busy
    :malformed => :other
  }

  fail io.Error { path: "standard input", reason }
}
