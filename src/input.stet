// Reads a whole table of frequencies, without holding it in memory.
import io
import ./blocks { BlockSize, Genome, Tally }
import ./rows { Column, Problem }
import ./tree { Tree }

// Lines are counted from 1.
pub data BadLine { line: Int, problem: Problem }

pub fn read_genome(take reader: io.Reader, tree: Tree, block_size: BlockSize) -> Genome {
  var (tree_columns, line) = read_header(edit reader, tree)
  var tally = Tally.new(block_size, tree_columns)
  while reader.read_line() is some(text) {
    line += 1
    if rows.is_blank_or_comment(text) { continue }
    tally.add(rows.parse_site(text) catch problem { fail BadLine { line, problem } })
  }

  tally.finish()
}

// Returns the columns of the tree's groups, and the header's line number.
fn read_header(edit reader: io.Reader, tree: Tree) -> ([Column; 4], Int) {
  var line = 1
  while reader.read_line() is some(text) {
    if not rows.is_blank_or_comment(text) {
      return (rows.parse_header(text, tree) catch problem { fail BadLine { line, problem } }, line)
    }

    line += 1
  }

  fail BadLine { line, problem: :bad_header }
}
