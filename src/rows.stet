// The lines of the input: a header, and then one site on each line.
import system
import ./frequency
import ./plain { Record }
import ./sums { Frequency }
import ./tree { are_different }

// A position along a chromosome, in bases.
pub type Position = Int where it >= 1

// One of the columns of frequencies, counted from 0.
pub type Column = Size

// How many of those columns a table has.
pub type Width = Size where it >= 4

// A site's frequencies are passed beside it, in the order of the file's columns. That way a table
// may have any number of them, and the fast readers needn't allocate for their four.
pub data Site { chromosome: [u8], position: Position, is_damage_prone: Bool }

pub spec fn Site.record(self, frequencies: [Frequency]) -> Record {
  Record {
    chromosome: @chromosome,
    position: @position,
    is_damage_prone: @is_damage_prone,
    frequencies,
  }
}

pub type Problem =
  | bad_header
  | group_not_in_header(Text)
  | repeated_group(Text)
  | wrong_field_count(found: Int, expected: Int)
  | bad_position
  | bad_damage_mark
  | bad_frequency(Column)
  | no_newline

pub fn Problem.message(self) -> Text {
  match self {
    :bad_header => "expected a header with chrom, pos, damage and the names of four groups or more"
    :group_not_in_header(name) => "the tree's group {name} isn't in the header"
    :repeated_group(name) => "the header names the group {name} more than once"
    :wrong_field_count(found, expected) => "expected {expected} fields, but found {found}"
    :bad_position => "pos has to be a whole number, from 1 up"
    :bad_damage_mark => "damage has to be 0 or 1"
    :bad_frequency(column) => "field {column + 4} has to be a frequency from 0 to 1, or NA"
    :no_newline => "no newline at the end, so the table may be cut short (if it's whole, add one)"
  }
}

// Lines are counted from 1.
pub data BadLine { line: Int, problem: Problem }

pub fn is_blank_or_comment(line: [u8]) -> Bool {
  claim result == plain.is_ignored(line)

  line.trim_start().first() is none | some('#')
}

// `columns` has the column of each group that was asked for.
pub data Header { width: Width, columns: List<Column> }

pub spec fn Header.is_for(self, groups: [List<u8>]) -> Bool {
  @columns.size == groups.size
    and (every column in @columns { column < @width })
    and if are_different(groups) { are_different(@columns) }
}

pub fn parse_header(line: [u8], groups: [List<u8>]) -> Header {
  claim if succeeds {
    result.is_for(groups)
      and line.word_list().size == 3 + result.width
      and are_different(line.word_list()[3..])
      and every group, column in result.columns { line.word_list()[3 + column] == groups[group] }
  }

  fields = line.words().list()
  if fields.size < 7 or fields[0] != "chrom" or fields[1] != "pos" or fields[2] != "damage" {
    fail Problem.bad_header
  }

  names = fields[3..]
  var columns = List<Column>()
  for group in groups {
    columns.push(
      names.find_where(name => name == group)
        else fail Problem.group_not_in_header(system.decode_file_name(group))
    )
  }

  var seen = Set<List<u8>>()
  for name in names {
    if seen.has(name) { fail Problem.repeated_group(name.utf8_lossy()) }
    seen.add(name)
  }

  Header { width: names.size, columns }
}

// It fills in `frequencies`, which has an item for each of the table's groups.
pub fn parse_site(line: [u8], edit frequencies: [Frequency]) -> Site {
  from line
  proved require frequencies.size >= 4
  claim fails == (plain.site_of(line, frequencies.size) is none)
  claim if succeeds {
    plain.site_of(line, frequencies.size) == result.record(frequencies)
  }

  width = frequencies.size
  fields = line.words().list()
  if fields.size != 3 + width { fail Problem.wrong_field_count(fields.size, 3 + width) }

  number = fields[1].parse_digits(10) else fail Problem.bad_position
  position = Position.of(number) else fail Problem.bad_position
  if fields[2] != "0" and fields[2] != "1" { fail Problem.bad_damage_mark }

  for column in 0..width {
    frequencies[column] =
      frequency.parse(fields[3 + column]) else fail Problem.bad_frequency(column)
  }

  Site { chromosome: fields[0], position, is_damage_prone: fields[2] == "1" }
}
