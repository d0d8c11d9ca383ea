// Each line that the scan allows is a site to the plain reader, and the scan's marks are on it.
import ../blocks { Setup }
import ../frequency { is_decimal, millionths_of }
import ../plain { Figure, Record, figure_of, first_bad_line, newlines_in }
import ./edges { Line }
import ./scanning { Place, Scan, is_complete_end, is_ordinary, is_value_mark, scan_to }

// It's one of the lines of an ordinary tile.
pub spec fn is_ordinary_line(line: Line) -> Bool {
  is_ordinary(line.text)
    and line.start < line.text.size <= 1 << 48
    and (line.start == 0 or line.text[line.start - 1] == '\n')
}

spec fn first_byte(line: Line, field: Int) -> u8 {
  scanning.byte_at(line.text, line.edge(2 * field))
}

spec fn has_missing(line: Line, fields: Int) -> Bool {
  any field in 3..7 { field < fields and not first_byte(line, field).is_digit() }
}

pub spec fn is_complete(line: Line) -> Bool { not has_missing(line, 7) }

// The scan's place after this many bytes of a field.
spec fn place_in(field: Int, first: u8, size: Int) -> Place {
  if field < 2 { return :open }
  if field == 2 { return :ended }

  match first {
    '0' => if size == 1 { :after_zero } else { :open }
    '1' => if size == 1 { :after_one } else { :zeros }
    'N' => if size == 1 { :after_n } else { :ended }
    else => :ended
  }
}

proof fn scan_follows_edges(line: Line, at: Int) {
  spec (count, scan) = (line.edges_before(at), scan_to(line.text, at))

  require is_ordinary_line(line), line.start <= at <= line.end()
  decreases at

  claim scan.fields == (count + 1) / 2 and scan.fields <= 7
  claim scan.place
    == if count % 2 == 0 {
      :gap
    } else {
      place_in(count / 2, first_byte(line, count / 2), at - line.edge(count - 1))
    }

  claim scan.has_missing == has_missing(line, scan.fields)

  if at > line.start {
    scan_follows_edges(line, at - 1)
    edges.edges_around(line, at - 1)
  }
}

proof fn line_has_seven_fields(line: Line) {
  require is_ordinary_line(line)
  claim line.has_seven_fields()
  claim is_complete_end(line.text, line.end()) == is_complete(line)

  scan_follows_edges(line, line.end())
}

// What the scan knows at a byte of a field, or at the byte after it.
proof fn scan_in_field(line: Line, field: Int, at: Int) {
  spec (start, end, scan) = (line.edge(2 * field), line.edge(2 * field + 1), scan_to(line.text, at))

  require is_ordinary_line(line), 0 <= field < 7, start <= at <= end

  claim at < line.text.size and line.text[at].is_space() == (at == end)
  claim scan.allows(line.text[at])
  claim scan.fields == field + Int(at > start)
  claim scan.place
    == if at == start { :gap } else { place_in(field, first_byte(line, field), at - start) }

  line_has_seven_fields(line)
  edges.fields_are_words(line)
  edges.count_between(line, 2 * field + Int(at > start), at)
  scan_follows_edges(line, at)
}

// NA, a dot, or 0 or 1 with any decimal places, all of which are zeros after a 1.
pub spec fn is_ordinary_frequency(field: [u8]) -> Bool {
  field == "NA"
    or field == "."
    or (is_decimal(field)
      and (field[0] == '0' or (field[0] == '1' and every i in 2..field.size { field[i] == '0' })))
}

proof fn frequency_is_ordinary(line: Line, field: Int) {
  spec bytes = line.field(field)

  require is_ordinary_line(line), 3 <= field < 7

  claim is_ordinary_frequency(bytes)
  claim plain.frequency_of(bytes) is some(value)
    and value == if first_byte(line, field).is_digit() { millionths_of(bytes) } else { -1 }

  (start, end, first) = (line.edge(2 * field), line.edge(2 * field + 1), first_byte(line, field))
  scan_in_field(line, field, start)
  scan_in_field(line, field, start + 1)
  if start + 2 <= end { scan_in_field(line, field, start + 2) }
  if first.is_digit() {
    prove every i in 2..bytes.size {
      if first == '1' { bytes[i] == '0' } else { bytes[i].is_digit() }
    } by {
      scan_in_field(line, field, start + i)
    }
  }
}

pub proof fn digits_bound_value(digits: [u8]) {
  require every byte in digits { byte.is_digit() }
  decreases digits.size
  claim value_of_digits(digits, 10) < pow10(digits.size)
  claim if digits.size > 0 and digits[0] != '0' {
    value_of_digits(digits, 10) >= pow10(digits.size - 1)
  }

  if digits.size > 0 { digits_bound_value(digits[..digits.size - 1]) }
}

proof fn position_is_ordinary(line: Line) {
  spec digits = line.field(1)

  require is_ordinary_line(line)

  claim 0 < digits.size <= 18 and digits[0] != '0' and every byte in digits { byte.is_digit() }
  claim digits.parse_digits(10) is some(position)
    and position == value_of_digits(digits, 10)
    and position >= 1

  start = line.edge(2)
  line_has_seven_fields(line)
  edges.fields_are_words(line)
  prove every i in 0..digits.size {
    digits[i].is_digit() and scanning.is_position_digit(line.text, start + i)
  } by {
    scan_in_field(line, 1, start + i)
  }

  if digits.size > 18 {
    // Ten of its digits would be in one word.
    i = if start % 64 < 55 { 0 } else { 64 - start % 64 }
    prove digits[i].is_digit() and scanning.is_position_digit(line.text, start + i)
  }

  digits_bound_value(digits)
  pow10_grows(digits.size, 18)
}

pub spec fn site_on(line: Line) -> Record {
  opaque

  claim result.frequencies.size == 4

  Record {
    chromosome: line.field(0),
    position: value_of_digits(line.field(1), 10),
    is_damage_prone: first_byte(line, 2) == '1',
    frequencies: [
      frequency_on(line, 0),
      frequency_on(line, 1),
      frequency_on(line, 2),
      frequency_on(line, 3),
    ],
  }
}

spec fn frequency_on(line: Line, column: Size) -> i32 {
  plain.frequency_of(line.field(3 + column)) else -1
}

pub proof fn ordinary_line_is_a_site(line: Line) {
  spec site = site_on(line)

  require is_ordinary_line(line)

  claim line.spells(site)
  claim line.edge(5) == line.edge(4) + 1
  claim line.field(1)[0] != '0' and every byte in line.field(1) { byte.is_digit() }
  claim site.position == value_of_digits(line.field(1), 10)
  claim every column in 0..4 { is_ordinary_frequency(line.field(3 + column)) }
  claim if is_complete(line) {
    every column in 0..4 {
      is_decimal(line.field(3 + column))
        and site.frequencies[column] == millionths_of(line.field(3 + column))
    }
  } else {
    any column in 0..4 { site.frequencies[column] == -1 }
  }

  line_has_seven_fields(line)
  edges.fields_are_words(line)
  scan_in_field(line, 0, line.edge(0))
  position_is_ordinary(line)
  scan_in_field(line, 2, line.edge(4))
  scan_in_field(line, 2, line.edge(4) + 1)
  frequency_is_ordinary(line, 3)
  frequency_is_ordinary(line, 4)
  frequency_is_ordinary(line, 5)
  frequency_is_ordinary(line, 6)
}

// Where a complete site's five value marks are. The first is its damage mark.
pub spec fn mark_on(line: Line, mark: Int) -> Int {
  line.edge(4 + 2 * mark) + Int(mark > 0 and first_byte(line, 2 + mark) == '0')
}

proof fn byte_is_marked(line: Line, at: Int) {
  require is_ordinary_line(line), is_complete(line), line.start <= at <= line.end()
  claim if is_value_mark(line.text, at) {
    any mark in 0..5 { at == mark_on(line, mark) }
  }

  scan_follows_edges(line, at)
  edges.edges_around(line, at)
}

pub proof fn complete_line_has_five_marks(line: Line) {
  require is_ordinary_line(line), is_complete(line)
  claim every mark in 0..5 {
    line.start < mark_on(line, mark) <= line.end() and is_value_mark(line.text, mark_on(line, mark))
  }

  claim every mark in 0..4 { mark_on(line, mark) < mark_on(line, mark + 1) }
  claim every at in line.start..=line.end() {
    if is_value_mark(line.text, at) {
      any mark in 0..5 { at == mark_on(line, mark) }
    }
  }

  line_has_seven_fields(line)
  edges.fields_are_words(line)
  prove every mark in 0..5 {
    line.start < mark_on(line, mark) <= line.end() and is_value_mark(line.text, mark_on(line, mark))
  } by {
    scan_in_field(line, 2 + mark, line.edge(4 + 2 * mark))
  }

  prove every at in line.start..=line.end() {
    if is_value_mark(line.text, at) {
      any mark in 0..5 { at == mark_on(line, mark) }
    }
  } by {
    byte_is_marked(line, at)
  }
}

// The line that has this byte, or that ends with it.
pub spec fn line_at(tile: [u8], at: Int) -> Line {
  opaque

  claim result.text == tile
  claim if 0 <= at <= tile.size {
    result.start <= at
      and (result.start == 0 or tile[result.start - 1] == '\n')
      and every earlier in result.start..at { tile[earlier] != '\n' }
  }

  Line { text: tile, start: (tile[..at.clamp(0, tile.size)].find_last('\n') else -1) + 1 }
}

// The newlines of the complete sites.
pub spec fn ends_before(tile: [u8], at: Int) -> List<Int> {
  decreases max(at, 0)
  claim every end in result { 0 <= end < at and is_complete_end(tile, end) }

  if at <= 0 { return [] }
  if is_complete_end(tile, at - 1) {
    ends_before(tile, at - 1) + [at - 1]
  } else {
    ends_before(tile, at - 1)
  }
}

pub proof fn no_end_between(tile: [u8], from: Int, to: Int) {
  require 0 <= from <= to, every at in from..to { not is_complete_end(tile, at) }
  decreases to
  claim ends_before(tile, to) == ends_before(tile, from)

  if from < to { no_end_between(tile, from, to - 1) }
}

pub proof fn end_is_listed(tile: [u8], end: Int, size: Int) {
  spec site = ends_before(tile, end).size

  require is_complete_end(tile, end), end < size
  decreases size

  claim site < ends_before(tile, size).size and ends_before(tile, size)[site] == end

  if end < size - 1 { end_is_listed(tile, end, size - 1) }
}

pub proof fn complete_end_ends_a_line(tile: [u8], end: Int) {
  spec line = line_at(tile, end)

  require is_ordinary(tile), tile.size <= 1 << 48, is_complete_end(tile, end)

  claim is_ordinary_line(line) and is_complete(line) and line.end() == end

  line_has_seven_fields(line)
}

proof fn incomplete_site_is_only_counted(site: Record, figure: Figure, setup: Setup) {
  require any column in 0..4 { site.frequency(column) == -1 }
  require plain.is_for_tiles(setup)
  claim site.share(figure, setup) == Int(figure is :sites_read)
}

// Leaving out the incomplete sites loses nothing but their number.
pub proof fn complete_sites_give_the_figures(tile: [u8], size: Int, setup: Setup) {
  require is_ordinary(tile),
    0 <= size <= tile.size <= 1 << 48,
    plain.is_whole_lines(tile[..size]),
    plain.is_for_tiles(setup)
  decreases size
  claim first_bad_line(tile[..size], 4) is none
  claim every figure: Figure {
    figure_of(tile[..size], figure, setup)
      == ends_before(tile, size).sum(end => site_on(line_at(tile, end)).share(figure, setup))
        + if figure is :sites_read {
          newlines_in(tile[..size]) - ends_before(tile, size).size
        } else {
          0
        }
  }

  if size == 0 {
    plain.nothing_to_read(4)
  } else {
    line = line_at(tile, size - 1)
    complete_sites_give_the_figures(tile, line.start, setup)
    prove line.end() == size - 1
    plain.one_more_line(tile, line.start, size, size, 4)
    line_has_seven_fields(line)
    ordinary_line_is_a_site(line)
    edges.spelled_site_is_read(line, site_on(line))
    no_end_between(tile, line.start, size - 1)
    prove every figure: Figure {
      plain.line_share(tile[line.start..size - 1], figure, setup)
        == site_on(line).share(figure, setup)
    }

    if not is_complete(line) {
      prove every figure: Figure {
        site_on(line).share(figure, setup) == Int(figure is :sites_read)
      } by {
        incomplete_site_is_only_counted(site_on(line), figure, setup)
      }
    }
  }
}
