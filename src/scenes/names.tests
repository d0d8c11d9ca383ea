// The names of groups may hold any bytes.
import sim
import system
import server/scenarios
import ../main { header, run_on, ten_blocks_of, with_tool, words_of }

// Parts of names, and how each is printed. None of them combines with the next.
const name_parts: List<(List<u8>, Text)> = [
  ([0xc3, 0xa9], "é"),
  ([0xe8], "\u{fffd}"),
  ([0xe9], "\u{fffd}"),
  ([0xff], "\u{fffd}"),
  ([0xe2, 0x82], "\u{fffd}"),  // A character that's cut short.
  ([0x1b], "\u{fffd}"),
  ([0x7f], "\u{fffd}"),
  ([0xc2, 0x9b], "\u{fffd}"),
  ([0xe2, 0x80, 0x8e], "\u{fffd}"),  // A direction mark, which format_table would drop.
  ([0xef, 0xbf, 0xbd], "\u{fffd}"),
  // The character that stands for the byte E9 in an argument.
  ([0xf4, 0x8f, 0xbb, 0xa9], "\u{fffd}"),
]

// Returns five different names, which often look alike, and how each is printed.
fn any_five_names() -> List<(List<u8>, Text)> {
  (start, printed_start) = sim.one_of(name_parts)
  var endings = copy name_parts
  List.filled_by(5, _ => {
    (end, printed_end) = endings.remove(Sim.below(endings.size))
    (start + end, printed_start + printed_end)
  })
}

test "renaming the groups, with any bytes, only changes the names that are printed" (_draw: u64)
    with scenarios {
  names = any_five_names()
  with_tool(() => {
    // Between them, these print every line that names a group.
    for (newick, site, line) in [
      ("((%0,%1),(%2,%3))", "1 0 @ 0.5 0.25 0 0", "the extra sharing is between %0"),
      ("((%0,%2),(%1,%3))", "1 0 @ @ 0 0 0", "but ((%0,%1),(%2,%3)) could explain"),
      ("((%0,%1),(%2,(%3,%4)))", "1 0 @ 0.5 0.25 0 0", "In every such set: %0"),
      ("((%0,%2),(%1,(%3,%4)))", "1 0 @ @ 0 0 0", "try ((%0,%1),(%2,%3))"),
    ] {
      table_text = ten_blocks_of([site]).replace(header, "chrom pos damage %0 %1 %2 %4 %3\n")
      var expected = run_on(table_text, newick).stdout
      expect expected.contains(line)

      var renamed_table = copy table_text.bytes, renamed_tree = copy newick.bytes
      for group, (name, printed) in names {
        renamed_table = renamed_table.replace("%{group}", name)
        renamed_tree = renamed_tree.replace("%{group}", name)
        expected = expected.replace("%{group}", printed)
      }

      renamed = run_on(renamed_table, system.decode_file_name(renamed_tree))
      expect renamed.stderr == "" and renamed.exit_code == 0
      expect words_of(renamed.stdout) == words_of(expected)
    }
  })
}
