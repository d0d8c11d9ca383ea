// Reads a whole table of frequencies, without holding it in memory.
import cores
import io
import streams
import system
import ./blocks { BlockSize, Genome, Tally }
import ./fast_rows
import ./rows { Column, Problem }
import ./tree { Tree }

// Lines are counted from 1.
pub data BadLine { line: Int, problem: Problem }

// Batches of lines are added up on all cores. The sums are exact, so it doesn't matter where one
// batch ends and the next begins.
pub fn read_genome(
  take reader: io.Reader,
  tree: Tree,
  block_size: BlockSize,
  batch_bytes: Size = 1 << 20,
) -> Genome {
  (tree_columns, header_line) = read_header(edit reader, tree)
  lines = streams.LineReader.new_batching(system.no_limit, batch_bytes)
  (genome, _) = cores.fold_stream(
    Batches { reader, lines, header_line },
    Batches.next,
    :in_order,
    Genome {},
    batch => batch.add_up(Tally.new(block_size, tree_columns)),
    (edit genome, take part) => genome.add(part),
  )

  genome
}

data Batch { first_line: Int, text: List<u8> }

type Batches { reader: io.Reader, lines: streams.LineReader, header_line: Int }

fn Batches.next(edit self) -> Batch? {
  first_line = @header_line + @lines.number + 1
  has_more = @lines.next(() => @reader.next()) catch streams.LineTooLong(_) {
    panic("lines have no limit on their length")
  }

  if has_more { Batch { first_line, text: @lines.take_line_with_ending() } } else { none }
}

simd fn Batch.add_up(self, take tally: Tally) -> Genome {
  var at: Size = 0, line = @first_line, edges = fast_rows.new_edges()
  while at < @text.size {
    if fast_rows.read_site(@text, at, edit edges) is some((site, next_line)) {
      tally.add(site)
      at = next_line
    } else {
      text = @text[at..].cut('\n').0
      if not rows.is_blank_or_comment(text) {
        tally.add(rows.parse_site(text) catch problem { fail BadLine { line, problem } })
      }

      at += text.size + 1
    }

    line += 1
  }

  tally.finish()
}

// Returns the columns of the tree's groups, and the header's line number.
fn read_header(edit reader: io.Reader, tree: Tree) -> ([Column; 4], Int) {
  var line = 1
  while reader.read_line() is some(text) {
    if not rows.is_blank_or_comment(text) {
      return (rows.parse_header(text, tree) catch problem { fail BadLine { line, problem } }, line)
    }

    line += 1
  }

  fail BadLine { line, problem: :bad_header }
}
