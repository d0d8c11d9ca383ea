// Finds a line's fields by their places in a longer text, as both fast readers do.
//
// Each field has two edges: its first byte, and the byte after its last.
import ../plain

// Bytes outside the text count as spaces.
pub spec fn is_in_field(text: [u8], at: Int) -> Bool {
  0 <= at < text.size and not text[at].is_space()
}

// The line that begins at `start`.
pub spec data Line { text: List<u8>, start: Int } where 0 <= start <= text.size

pub spec fn Line.end(self) -> Int {
  claim @start <= result <= @text.size and (result == @text.size or @text[result] == '\n')
  claim every at in @start..result { @text[at] != '\n' }

  @start + @text[@start..].find_or_end('\n')
}

pub spec fn Line.bytes(self) -> [u8] { @text[@start..@end()] }

// The edges are counted from 0.
pub spec fn Line.edge(self, number: Int) -> Int {
  decreases max(number + 1, 0)
  claim @start <= result <= @text.size

  if number < 0 { return @start }
  if number % 2 == 0 {
    @text.word_start(@edge(number - 1))
  } else {
    @text.word_end(@edge(number - 1))
  }
}

pub spec fn Line.field(self, number: Int) -> [u8] {
  require number >= 0

  @text[@edge(2 * number)..@edge(2 * number + 1)]
}

pub spec fn Line.is_edge(self, at: Int) -> Bool {
  is_in_field(@text, at) != (at > @start and is_in_field(@text, at - 1))
}

pub spec fn Line.edges_before(self, at: Int) -> Int {
  decreases max(at - @start, 0)
  claim result >= 0

  if at <= @start { 0 } else { @edges_before(at - 1) + Int(@is_edge(at - 1)) }
}

pub spec fn Line.has_seven_fields(self) -> Bool {
  @end() < @text.size and @edges_before(@end() + 1) == 14
}

// The last edge before a byte, and the first at or after it.
pub proof fn edges_around(line: Line, at: Int) {
  spec count = line.edges_before(at)

  require line.start <= at <= line.text.size
  decreases at

  claim (count % 2 == 1) == (at > line.start and is_in_field(line.text, at - 1))
  claim count == 0 or line.edge(count - 1) < at
  claim at <= line.edge(count)
  claim if at < line.text.size { (line.edge(count) == at) == line.is_edge(at) }

  if at > line.start { edges_around(line, at - 1) }
}

pub proof fn edges_rise(line: Line, first: Int, second: Int) {
  require first <= second
  decreases second - first
  claim line.edge(first) <= line.edge(second)
  claim if 0 <= first < second and line.edge(first) < line.text.size {
    line.edge(first) < line.edge(second)
  }

  if first < second { edges_rise(line, first, second - 1) }
}

pub proof fn count_between(line: Line, count: Int, at: Int) {
  spec found = line.edges_before(at)

  require 0 <= count, line.start <= at <= line.edge(count), count == 0 or line.edge(count - 1) < at

  claim found == count

  edges_around(line, at)
  if found < count { edges_rise(line, found, count - 1) }
  if found > count { edges_rise(line, count, found - 1) }
}

pub proof fn no_edge_between(line: Line, from: Int, to: Int) {
  require from <= to, every at in from..to { not line.is_edge(at) }
  decreases to - from
  claim line.edges_before(to) == line.edges_before(from)

  if from < to { no_edge_between(line, from, to - 1) }
}

pub proof fn same_spaces_give_same_edges(line: Line, other: Line, size: Int) {
  spec count = line.edges_before(line.start + size)

  require 0 <= size, line.start + size <= line.text.size, other.start + size <= other.text.size
  require every i in 0..size {
    line.text[line.start + i].is_space() == other.text[other.start + i].is_space()
  }

  decreases size

  claim other.edges_before(other.start + size) == count
  claim every number in 0..count {
    line.edge(number) - line.start == other.edge(number) - other.start
  }

  if size > 0 {
    same_spaces_give_same_edges(line, other, size - 1)
    edges_around(line, line.start + size - 1)
    edges_around(other, other.start + size - 1)
  }
}

// The words that are left after some of the fields.
proof fn words_from(line: Line, number: Int) {
  spec (text, end, from) = (line.text, line.end(), line.edge(2 * number - 1))

  require 0 <= number, line.edge(2 * number + 1) <= end, end < text.size

  claim from <= end
  claim text[from..end].word_list()
    == [line.field(number)] + text[line.edge(2 * number + 1)..end].word_list()
}

proof fn last_words(line: Line, number: Int) {
  spec (end, from) = (line.end(), line.edge(2 * number - 1))

  require line.has_seven_fields(), 0 <= number <= 7
  decreases 7 - number

  claim from <= end
  claim line.text[from..end].word_list().size == 7 - number
  claim every field in number..7 {
    line.text[from..end].word_list()[field - number] == line.field(field)
  }

  edges_around(line, end + 1)
  if number < 7 {
    last_words(line, number + 1)
    words_from(line, number)
  }
}

pub proof fn fields_are_words(line: Line) {
  require line.has_seven_fields()
  claim line.bytes().word_list().size == 7
  claim every field in 0..7 { line.bytes().word_list()[field] == line.field(field) }
  claim every number in 0..13 { line.edge(number) < line.edge(number + 1) <= line.end() }

  last_words(line, 0)
  prove every number in 0..13 { line.edge(number) < line.edge(number + 1) <= line.end() } by {
    last_words(line, 7)
  }
}

// Whether the fields spell this site.
pub spec fn Line.spells(self, site: plain.Record) -> Bool {
  @has_seven_fields()
    and @field(0) == site.chromosome
    and @field(0).first() != '#'
    and @field(1).parse_digits(10) == site.position
    and site.position >= 1
    and @field(2) == (if site.is_damage_prone { "1" } else { "0" })
    and site.frequencies.size == 4
    and every column in 0..4 {
      plain.frequency_of(@field(3 + column)) == site.frequencies[column]
    }
}

pub proof fn spelled_site_is_read(line: Line, site: plain.Record) {
  require line.spells(site)
  claim not plain.is_ignored(line.bytes()) and plain.site_of(line.bytes(), 4) == site

  fields_are_words(line)
}
