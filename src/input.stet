// Reads a whole table of frequencies, without holding it in memory.
//
// After the header, the lines are cut into stretches for the cores, and are added up in this order:
//
// 1. An `Adder` (batches.stet) takes one stretch. It checks the lines, and gives their sites to its
//    `TableTally` (table_sums.stet). That's a `Tally` (blocks.stet) if the table has just four
//    groups, and a `WideGenome` (wide.stet) if it has more. Either gathers sites by block, until it
//    has enough for the vector sums.
// 2. The adder finishes as a `Part`, in which its tally has become `TableSums`.
// 3. `JoinedParts` (reading.stet) adds up the parts in order, so it can number the first bad line.
// 4. That finishes as a `Reading`, once the skipped chromosomes are taken out.
//
// `TableSums` give a `Genome` (blocks.stet) for each set of four groups that's tested. A genome has
// each block's `Totals` (sums.stet), which are its `Sums` with and without the damage-prone sites.
import io
import ./batches { Sizes }
import ./blocks { BlockSize }
import ./file_input { Span, add_file }
import ./header { read_header }
import ./pipe_input { Stream, add_stream }
import ./plan { Plan }
import ./reading { JoinedParts, Reading }
import ./skips { Names }
import ./tree { Family }

// Reads the file, or else standard input, and adds up its lines on all cores. The sums are exact,
// so it doesn't matter how the lines are divided among them.
//
// The chromosomes in `skip` are read and checked like any others, and then taken out of the sums.
pub fn read_table(
  path: Path?,
  family: Family,
  block_size: BlockSize,
  skip: Names,
  sizes: Sizes = Sizes {},
) -> Reading {
  claim if succeeds {
    result.plan.block_size == block_size and result.plan.sets == family.sets()
  }

  file = if path is some(name) { io.open(name) } else { io.open_stdin() }
  var reader = if file is some(opened) { opened.reader() } else { io.stdin() }
  (header, header_line) = read_header(edit reader, family.groups)
  plan = Plan.new(family, header, block_size, takes_census: not skip.is_empty())
  start = JoinedParts.new(header_line, plan)
  joined = if file is some(opened) and reader.size() is some(end) {
    add_file(opened, Span { at: reader.position(), end }, start, plan, sizes)
  } else {
    unused = reader.buffered()
    add_stream(file, Stream { at: reader.position() + unused.size, unused }, start, plan, sizes)
  }

  joined.without(skip)
}
