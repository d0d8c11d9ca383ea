// herdmix --tree TREE [--block-size BASES] [--skip NAMES] [FILE]
import cli
import io
import system
import ./blocks { BlockSize }
import ./input
import ./report { report }
import ./rows { BadLine }
import ./skips
import ./survey { survey }
import ./tree

// Tests whether groups interbred, from a table of their variant frequencies. If the tree has more
// than four, every set of four is tested.
//
// The table has the header `chrom pos damage` and four or more group names, and then a line for
// each site. damage is 1 at a damage-prone site, or else 0. A frequency is from 0 to 1, or NA if
// it's missing.
data Options {
  file: cli.FileOrDash?,  // the table, which is read from standard input by default
  tree: Text,             // the proposed tree of 4 to 12 groups, such as '((A,B),(C,D))'
  // the length of the chromosome blocks that are left out in turn
  block_size: BlockSize = 5_000_000,
  // chromosomes whose sites are ignored, with commas between them, such as chrX,chrM
  skip: List<Text>,
}

Options is cli.Cli {
  file as "FILE",
  tree as "-t --tree TREE",
  block_size as "-b --block-size BASES",
  skip as "--skip NAMES"
}

const bad_data = 1
const cannot_start = 2
const output_lost = 3

// Prints the message on standard error, with any control characters escaped, and returns the code.
fn report_error(exit_code: u8, message: Str) -> u8 {
  io.report(exit_code, "herdmix: {system.unquoted_line(message)}")
}

fn main() -> u8 {
  // A report is only printed, and the exit code is only 0 after reading, if the whole table was
  // read.
  claim before io.write_stdout(_) { input.read_table returned _ }
  claim if input.read_table failed _ { result != 0 }

  // The report is about the table that was read, and names the tree and blocks that it was read
  // for, and the chromosomes that were left out.
  claim before report(findings, named_tree, named_size, listed) {
    any input.read_table(_, family, used_size, _, _) returned reading {
      identical(findings, reading.sums.findings(0, reading.plan))
        and named_tree == family.tree_of(reading.plan.sets[0])
        and named_size == used_size
        and listed == reading.skipped
    }
  }

  claim before survey(surveyed, named_family) {
    any input.read_table(_, family, _, _, _) returned reading {
      identical(surveyed, reading) and named_family == family
    }
  }

  claim before input.read_table(_, _, _, names, _) {
    any skips.parse(_) returned parsed { parsed is some(given) and identical(names, given) }
  }

  // Several names, or a name and its line end, are never looked for as one chromosome.
  claim before input.read_table(_, _, _, names, _) {
    every name in names {
      every byte in name { byte is not ',' | ' ' | '\t' | '\n' | '\r' }
    }
  }

  options = cli.read<Options>("herdmix") catch e { return cli.report(e) }
  family = tree.parse(options.tree) catch e {
    return report_error(cannot_start, "--tree {e.message}")
  }

  skip = skips.parse(options.skip.map(list => system.raw_name_bytes(list)))
    else return report_error(
      cannot_start,
      "--skip has a name that's empty, or has a space, a tab or a line end",
    )

  path = options.file?.path()
  reading = input.read_table(path, family, options.block_size, skip) catch e {
    return match e {
      BadLine(bad) => report_error(bad_data, "line {bad.line}: {bad.problem.message()}")
      io.Error(reason) => report_error(cannot_start, "{reason}")
    }
  }

  text = if family.groups.size == 4 {
    proposed = family.tree_of(reading.plan.sets[0])
    report(reading.sums.findings(0, reading.plan), proposed, options.block_size, reading.skipped)
  } else {
    survey(reading, family)
  }

  io.write_stdout(text) catch e {
    return report_error(output_lost, "the report is incomplete: {e}")
  }

  0
}
