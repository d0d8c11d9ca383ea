// The plain version that the program is proved equal to. It's only for claims, and is never built.
//
// Everything that's read from a table is a `Figure`, and each figure is a sum, to which every site
// adds its share. So it can't matter how the sites are ordered, or divided among batches and cores.
part proofs/plain

import ./blocks { BlockId, BlockSize, Setup }
import ./frequency
import ./rows { Column }
import ./sums { Selection, Term }

pub type Figure = sites_read | sites_used(Selection) | in_block(BlockId, Selection, Term)

// The tiles only read four columns, and drop a site that's missing in any of them, which is only
// right if the tree uses them all.
pub spec fn is_for_tiles(setup: Setup) -> Bool {
  setup.width == 4 and has_every_column(setup.tree_columns)
}

pub spec fn has_every_column(tree_columns: [Column; 4]) -> Bool {
  every column in 0..4 {
    any group in 0..4 { tree_columns[group] == column }
  }
}

// A site, with its frequencies in the order of the file's columns. A missing one is -1.
pub spec data Record {
  chromosome: List<u8>,
  position: Int,
  is_damage_prone: Bool,
  frequencies: List<i32>,
}

// A figure of the lines that follow a table's header.
pub spec fn figure_of(text: [u8], figure: Figure, setup: Setup) -> Int {
  opaque
  text.parts('\n').sum(line => line_share(line, figure, setup))
}

// The lines are counted from 0. A last line that has no newline is bad, whatever it holds.
pub spec fn first_bad_line(text: [u8], width: Int) -> Int? {
  opaque
  if text.parts('\n').find_where(line => is_bad(line, width)) is some(bad) { return bad }

  if is_whole_lines(text) { none } else { newlines_in(text) }
}

pub spec fn line_share(line: [u8], figure: Figure, setup: Setup) -> Int {
  if not is_ignored(line) and site_of(line, setup.width) is some(site) {
    site.share(figure, setup)
  } else {
    0
  }
}

pub spec fn is_bad(line: [u8], width: Int) -> Bool {
  not is_ignored(line) and site_of(line, width) is none
}

pub spec fn is_ignored(line: [u8]) -> Bool {
  fields = line.word_list()
  fields.is_empty() or fields[0].first() == '#'
}

pub spec fn chromosome_of(line: [u8]) -> List<u8>? {
  if is_ignored(line) { none } else { line.word_list()[0] }
}

pub spec fn sites_on(text: [u8], chromosome: [u8]) -> Int {
  opaque

  claim if text.is_empty() { result == 0 }

  text.parts('\n').count(line => chromosome_of(line) == chromosome)
}

// The site on a line of a table that has `width` groups, or none if the line can't be read.
pub spec fn site_of(line: [u8], width: Int) -> Record? {
  opaque
  fields = line.word_list()
  if width < 4 or fields.size != 3 + width { return none }

  position = try fields[1].parse_digits(10)
  if position < 1 or (fields[2] != "0" and fields[2] != "1") { return none }
  if any column in 0..width { frequency_of(fields[3 + column]) is none } { return none }

  Record {
    chromosome: fields[0],
    position,
    is_damage_prone: fields[2] == "1",
    frequencies: fields[3..].map(field => frequency_of(field) else -1),
  }
}

// No text that a program can hold is longer than this.
pub spec fn frequency_of(field: [u8]) -> i32? {
  if field.size <= 1 << 48 { frequency.parse(field) } else { none }
}

pub spec fn Record.share(self, figure: Figure, setup: Setup) -> Int {
  match figure {
    :sites_read => 1
    :sites_used(selection) => @term(setup, selection, :sites)
    :in_block(id, selection, term) => if is_block_of(id, @chromosome, @position, setup) {
      @term(setup, selection, term)
    } else {
      0
    }
  }
}

pub spec fn Record.frequency(self, column: Int) -> Int { @frequencies.get(column) else -1 }

pub spec fn Record.term(self, setup: Setup, selection: Selection, term: Term) -> Int {
  term_of(
    @frequency(setup.tree_columns[0]),
    @frequency(setup.tree_columns[1]),
    @frequency(setup.tree_columns[2]),
    @frequency(setup.tree_columns[3]),
    @is_damage_prone,
    selection,
    term,
  )
}

pub spec fn term_of(
  a: Int,
  b: Int,
  c: Int,
  d: Int,
  is_damage_prone: Bool,
  selection: Selection,
  term: Term,
) -> Int {
  if a == -1 or b == -1 or c == -1 or d == -1 { return 0 }
  if selection is :undamaged and is_damage_prone { return 0 }

  match term {
    :sites => 1
    :ab_cd => (a - b) * (c - d)
    :ac_bd => (a - c) * (b - d)
    :ad_bc => (a - d) * (b - c)
  }
}

pub spec fn is_block_of(id: BlockId, chromosome: [u8], position: Int, setup: Setup) -> Bool {
  id.chromosome == chromosome and id.start == block_start(position, setup.block_size)
}

pub spec fn block_start(position: Int, block_size: BlockSize) -> Int {
  claim if position >= 1 { 1 <= result <= position < result + block_size }

  (position - 1) / block_size * block_size + 1
}

// Swapping the groups of a pair gives each figure the value that this one had, times the sign.
pub spec fn Figure.swapped(self) -> Figure {
  match self {
    :in_block(id, selection, :ac_bd) => :in_block(id, selection, :ad_bc)
    :in_block(id, selection, :ad_bc) => :in_block(id, selection, :ac_bd)
    else => self
  }
}

pub spec fn Figure.swapped_sign(self) -> Int {
  if self is :in_block(_, _, :ab_cd) { -1 } else { 1 }
}
