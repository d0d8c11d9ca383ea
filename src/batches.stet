// Holds text as it's read, and adds up its lines with the fastest reader that can take them.
import ./census { Census }
import ./fast_rows
import ./table_sums { TableTally, TableSums }
import ./layout { max_tile_bytes }
import ./plain { Figure, figure_of, first_bad_line, is_whole_lines, newlines_in }
import ./plan { Plan }
import ./proofs/edges { Line }
import ./rows { Problem }
import ./sums { Frequency }
import ./tiles { TileReader, margin, padded_tile_bytes }

pub data Sizes {
  // The part of a file that one core reads by itself, and how much of that it reads at once.
  piece_bytes: Size = 4 << 20,
  file_batch_bytes: Size = 96 << 10,
  // `cat` writes this much at once. Reading less than that at a time takes 15% longer.
  pipe_batch_bytes: Size = 128 << 10,
}

// Text that's read straight into place, with the padding around it that tiles need.
pub type Batch {
  bytes: List<u8>,
  pub readonly size: Size = 0,
  searched: Size = 0,  // This much is known to have no newline.
}
  claim @size + padding <= @bytes.size and @bytes[margin - 1] == '\n'

const padding = padded_tile_bytes
const growth_bytes = 64 << 10

// The batch has room for `room_bytes` after `start`, and only grows if one line fills it.
pub fn Batch.new(start: [u8], room_bytes: Size) -> Batch {
  require room_bytes > 0
  claim result.text() == start

  var bytes = List<u8>.filled(start.size + room_bytes + padding, 0)
  bytes[margin - 1] = '\n'
  bytes[margin..margin + start.size].copy_from(start)
  Batch { bytes, size: start.size }
}

pub fn Batch.text(self) -> [u8] { @bytes[margin..margin + @size] }

// Returns the size of the batch's whole lines. If it has none yet, it calls `read` and returns
// none, so call it again. `read` returns how many bytes it has filled in, which is 0 at the end of
// the input. The result is then the size of what's left, which is 0 unless a line is unfinished.
pub fn Batch.read_lines<E>(edit self, read: fn(edit [u8]) -> Size fails E) -> Size? fails E {
  claim if succeeds and result is some(size) {
    size <= @size and (is_whole_lines(@text()[..size]) or size == @size)
  }

  if @text()[@searched..].find_last('\n') is some(at) { return @searched + at + 1 }

  @searched = @size
  if @size + padding >= @bytes.size { @bytes.grow_by(growth_bytes, 0) }
  room_end = margin + @bytes.size - padding
  count = read(edit @bytes[margin + @size..room_end])
  @size += count
  if count > 0 { none } else { @size }
}

pub fn Batch.drop_front(edit self, count: Size) {
  require count <= @size
  claim @text() == (old self).text()[count..]

  @bytes.copy_items(margin + count, margin, @size - count)
  (@size, @searched) = (@size - count, 0)
}

// What a stretch of the input adds up to. If it has a problem, that's in the last of its lines.
pub type Part {
  pub readonly sums: TableSums,
  pub readonly census: Census,
  pub readonly lines: Int,
  pub readonly problem: Problem?,
  pub readonly text: ProofOnly<List<u8>>,
  pub readonly plan: Plan,
}
  claim match first_bad_line(@text, @plan.width) {
    some(bad) => @problem is not none and @lines == bad + 1
    none =>
      @problem is none and @lines == newlines_in(@text) and @sums.have_figures_of(@text, @plan)
  }
  claim if @plan.takes_census and @problem is none { @census.is_of(@text) }

pub type Adder {
  pub readonly plan: Plan,
  tally: TableTally,
  census: Census = Census.new(),
  tiles: TileReader = TileReader.new(),
  lines: Int = 0,
  pub readonly problem: Problem? = none,
  pub readonly text: ProofOnly<List<u8>> = proof_only([]),  // All that it has been given.
}

// It holds the plain version's figures for its text, or has stopped at the first bad line.
pub spec fn Adder.is_up_to_date(self) -> Bool {
  (if @plan.takes_census and @problem is none { @census.is_of(@text) })
    and @tally.is_for(@plan)
    and match first_bad_line(@text, @plan.width) {
      some(bad) => @problem is not none and @lines == bad + 1
      none => @problem is none
        and @lines == newlines_in(@text)
        and every set in 0..@plan.sets.size {
          every figure: Figure {
            @tally.figure(set, figure, @plan) == figure_of(@text, figure, @plan.setup(set))
          }
        }
    }
}

pub inline fn Adder.new(plan: Plan) -> Adder {
  claim result.is_up_to_date() and result.text.is_empty() and result.problem is none
  claim result.plan == plan

  Adder { plan, tally: TableTally.new(plan) }
}

// It has added these lines since it was `before`, or has stopped at the first bad one.
spec fn Adder.has_added(self, before: Adder, text: [u8]) -> Bool {
  @plan == before.plan and @tally.is_for(@plan) and match first_bad_line(text, @plan.width) {
    some(bad) => @problem is not none and @lines == before.lines + bad + 1
    none => @problem is none
      and @lines == before.lines + newlines_in(text)
      and every set in 0..@plan.sets.size {
        every figure: Figure {
          @tally.figure(set, figure, @plan)
            == before.tally.figure(set, figure, @plan) + figure_of(text, figure, @plan.setup(set))
        }
      }
  }
}

// Adds the lines in the batch's first `size` bytes, and stops after a bad or an unfinished one.
pub fn Adder.add(edit self, batch: Batch, size: Size) {
  spec lines_given = batch.text()[..size]
  proved require size <= batch.size
  proved require @problem is none, @is_up_to_date()
  claim @is_up_to_date() and @text == old @text + lines_given and @plan == old @plan

  var at: Size = 0
  while at < size and @problem is none {
    invariant at <= size
      and is_whole_lines(lines_given[..at])
      and @has_added(old self, lines_given[..at])
    invariant if @plan.takes_census { @census.has_added(old @census, lines_given[..at]) }

    text = batch.text()[at..size]
    last = text.first_items(max_tile_bytes).find_last('\n') else text.find_or_end('\n')
    if last == text.size {
      (@lines, @problem) = (@lines + 1, :no_newline)
      break
    }

    if @plan.takes_census { @census.add_lines(batch.bytes[margin + at..], last + 1) }

    if last < max_tile_bytes
        and edit @tally is :four_columns(four)
        and @tiles.add(batch.bytes[at..], last + 1, edit four) is some(lines) {
      @lines += lines
    } else {
      @add_each_line(batch.bytes[margin + at..], last + 1)
    }

    proof plain.lines_add_up(lines_given[..at], text[..last + 1], @plan.width)
    proof census.sites_add_up(lines_given[..at], text[..last + 1])
    at += last + 1
  }

  prove lines_given == lines_given[..at] + lines_given[at..]
  proof plain.lines_add_up(lines_given[..at], lines_given[at..], @plan.width)
  prove @has_added(old self, lines_given)
  proof plain.lines_add_up(@text, lines_given, @plan.width)
  proof census.sites_add_up(@text, lines_given)
  @text = proof_only(@text + lines_given)
}

simd fn Adder.add_each_line(edit self, text: [u8], size: Size) {
  proved require @problem is none,
    @tally.is_for(@plan),
    size <= text.size,
    is_whole_lines(text[..size])
  claim @has_added(old self, text[..size])

  var at: Size = 0, edges = fast_rows.new_edges(), frequencies: [Frequency; 4] = [0; 4]
  while at < size {
    invariant @problem is none and @has_added(old self, text[..at])

    spec next = Line { text, start: at }.end() + 1
    proof plain.one_more_line(text, at, next, size, @plan.width)
    @lines += 1
    if edit @tally is :four_columns(four)
        and fast_rows.read_site(text, at, edit edges, edit frequencies) is some((site, next_line)) {
      four.add(site, frequencies)
      at = next_line
    } else {
      line = text[at..].cut('\n').0
      @tally.add_line(line, @plan) catch problem {
        @problem = problem
        return
      }

      at += line.size + 1
    }
  }
}

pub fn Adder.finish(edit self) -> Part {
  proved require @is_up_to_date()
  claim result.text == old @text and result.plan == old @plan

  Part {
    sums: @tally.finish(),
    census: replace(edit @census, Census.new()),
    lines: @lines,
    problem: @problem,
    text: @text,
    plan: @plan,
  }
}
