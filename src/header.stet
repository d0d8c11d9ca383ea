// Finds a table's header, after any comments and blank lines.
import io
import ./rows { BadLine, Header }

const byte_order_mark = "\u{feff}"

// Returns the header and its line number. It doesn't use `read_line`, which hides whether a line
// had its newline.
pub fn read_header(edit reader: io.Reader, groups: [List<u8>]) -> (Header, Int) {
  claim if succeeds { result.0.is_for(groups) }

  var line = 1
  loop {
    start = reader.position()
    bytes = reader.read_until('\n') else fail BadLine { line, problem: :bad_header }
    if reader.position() == start + bytes.size { fail BadLine { line, problem: :no_newline } }

    text = if line == 1 { bytes.strip_prefix(byte_order_mark) else bytes } else { bytes[..] }
    if not rows.is_blank_or_comment(text) {
      return (
        rows.parse_header(text, groups) catch problem { fail BadLine { line, problem } },
        line,
      )
    }

    line += 1
  }
}
