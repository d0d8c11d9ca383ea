// What a report and a survey both print: names, numbers, tables and the lines on what was read.
import printf
import unicode
import ./blocks { BlockSize }
import ./skips { Skipped }

// The names of groups and chromosomes are bytes, which needn't be UTF-8 or safe for a terminal.
// Different names may be printed alike, so this is no way to compare them.
pub fn printable(name: [u8]) -> Text { printf.replace_control_chars(name.utf8_lossy()) }

// A standard error is printed in the same way.
pub fn f4_text(f4: F64?) -> Text { fixed(f4, 8) }

pub fn z_text(z: F64?) -> Text { fixed(z, 2) }

fn fixed(number: F64?, places: u8) -> Text { number?.to_fixed(places) else "NA" }

// An indented table. Each row has a tree, then its numbers, and last its result.
pub fn table_text(headings: [Text], rows: [List<Text>]) -> Text {
  alignments = [unicode.Align.left] + List.filled(headings.size - 2, unicode.Align.right)
  lines = unicode.format_table([copy headings] + rows, alignments)
  lines.lines().map(line => "  {line}\n").join("")
}

pub fn reading_text(sites_read: Int, block_size: BlockSize, skipped: [Skipped]) -> Text {
  var out = "Read {sites_read.with_noun("site")}. "
  out.add("A block is {block_size.with_noun("base")} long.\n")
  if not skipped.is_empty() {
    counts = skipped.map(each => "{printable(each.chromosome)} ({each.sites.with_noun("site")})")
    out.add("Skipped: {counts.join(", ")}.\n")
  }

  out
}
