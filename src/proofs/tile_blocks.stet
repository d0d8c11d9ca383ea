// Sites are only added together if their labels show that they're in one block.
part of tiles

// The columns have the values of the tile's first `count` complete sites.
spec fn TileReader.has_sites(self, text: [u8], count: RunSize) -> Bool {
  is_padded(text, @tile)
    and scanning.is_ordinary(@tile)
    and lists_ends(@ends, count, @tile)
    and every site in 0..count { @has_site(site) }
}

spec fn TileReader.shares(self, count: RunSize, figure: Figure, setup: Setup) -> Int {
  range_list(0, count).sum(site => site_on(@line(site)).share(figure, setup))
}

proof fn line_is_cut_out(text: [u8], tile: [u8], end: Int) {
  spec line = line_at(tile, end)

  require is_padded(text, tile), scanning.is_ordinary(tile), is_complete_end(tile, end)

  claim text[..margin + end].find_last('\n') == margin + line.start - 1
  claim text[margin + line.start..margin + end] == line.bytes()
  claim line.bytes().word_list().size == 7
  claim line.bytes().word_list()[0] == site_on(line).chromosome
  claim line.bytes().word_list()[1].parse_digits(10) == site_on(line).position

  ordinary.ordinary_line_is_a_site(line)
  edges.fields_are_words(line)
}

spec fn is_masked(value: u64, words: [u64], mask: u64) -> Bool {
  any word in words { value == word & mask }
}

// Each is one of the masked words, or is as it began.
spec fn are_candidates(low: u64, high: u64, words: [u64], mask: u64) -> Bool {
  (low == u64.max_value() or is_masked(low, words, mask))
    and (high == 0 or is_masked(high, words, mask))
}

// The word has this many digits, lowest first, and then zero bytes.
spec fn is_number(word: u64, digits: Int) -> Bool {
  every place in 0..8 {
    if place < digits { byte_of(word, place).is_digit() } else { byte_of(word, place) == 0 }
  }
}

spec fn number_of(word: u64) -> Int {
  Int(byte_of(word, 0) & 0xf)
    + 10 * Int(byte_of(word, 1) & 0xf)
    + 100 * Int(byte_of(word, 2) & 0xf)
    + 1000 * Int(byte_of(word, 3) & 0xf)
    + 10_000 * Int(byte_of(word, 4) & 0xf)
    + 100_000 * Int(byte_of(word, 5) & 0xf)
    + 1_000_000 * Int(byte_of(word, 6) & 0xf)
    + 10_000_000 * Int(byte_of(word, 7) & 0xf)
}

proof fn word_is_its_bytes(word: u64) {
  claim word
    == Int(byte_of(word, 0))
      + (Int(byte_of(word, 1)) << 8)
      + (Int(byte_of(word, 2)) << 16)
      + (Int(byte_of(word, 3)) << 24)
      + (Int(byte_of(word, 4)) << 32)
      + (Int(byte_of(word, 5)) << 40)
      + (Int(byte_of(word, 6)) << 48)
      + (Int(byte_of(word, 7)) << 56)
}

proof fn numbers_sort_as_words(low: u64, high: u64, digits: Int) {
  require is_number(low, digits), is_number(high, digits), low <= high
  claim number_of(low) <= number_of(high)

  word_is_its_bytes(low)
  word_is_its_bytes(high)
  prove every place in 0..8 {
    (x, y) = (byte_of(low, place), byte_of(high, place))
    Int(x & 0xf) - Int(y & 0xf) == Int(x) - Int(y) and (x & 0xf) <= 9 and (y & 0xf) <= 9
  }
}

spec fn digit_from_end(digits: [u8], place: Size) -> Int {
  if place < digits.size { Int(digits[digits.size - 1 - place]) - 48 } else { 0 }
}

// The value of all but the last few digits.
spec fn value_above(digits: [u8], places: Size) -> Int {
  value_of_digits(digits[..max(digits.size - places, 0)], 10)
}

proof fn last_digits_split_off(digits: [u8], word: u64) {
  require every byte in digits { byte.is_digit() }
  require every place in 0..8 {
    byte_of(word, place) == if place < digits.size { digits[digits.size - 1 - place] } else { 0 }
  }

  claim is_number(word, min(digits.size, 8)) and 0 <= number_of(word) < 100_000_000
  claim value_of_digits(digits, 10) == 100_000_000 * value_above(digits, 8) + number_of(word)

  prove every place in 0..8 {
    Int(byte_of(word, place) & 0xf) == digit_from_end(digits, place)
      and digit_from_end(digits, place) <= 9
  }

  prove every place in 0..8 {
    value_above(digits, place)
      == 10 * value_above(digits, place + 1) + digit_from_end(digits, place)
  }
}

proof fn masked_word_has_last_bytes(text: [u8], at: Int, digits: Int) {
  spec word = text.load_be64(at) & (u64.max_value() >> (64 - 8 * digits))

  require 0 <= at <= text.size - 8, text.size <= 1 << 48, 1 <= digits <= 8

  claim every place in 0..8 {
    byte_of(word, place) == if place < digits { text[at + 7 - place] } else { 0 }
  }
}

// One byte lies between the position and the damage mark.
proof fn position_is_in_word(text: [u8], line: Line) {
  spec digits = min(line.field(1).size, 8)
  spec word = position_word(text, line) & (u64.max_value() >> (64 - 8 * max(digits, 1)))

  require is_padded(text, line.text),
    ordinary.is_ordinary_line(line),
    line.edge(3) + 1 == line.edge(4)

  claim digits > 0 and is_number(word, digits) and 0 <= number_of(word) < 100_000_000
  claim site_on(line).position == 100_000_000 * value_above(line.field(1), 8) + number_of(word)

  ordinary.ordinary_line_is_a_site(line)
  masked_word_has_last_bytes(text, margin + line.edge(3) - 8, digits)
  last_digits_split_off(line.field(1), word)
}

proof fn logarithm_counts_digits(line: Line) {
  spec position = site_on(line).position

  require ordinary.is_ordinary_line(line)

  claim 0 < position <= Int.max_value()
    and min(u64(position).ilog10() + 1, 8) == min(line.field(1).size, 8)

  ordinary.ordinary_line_is_a_site(line)
  ordinary.digits_bound_value(line.field(1))
  size = line.field(1).size
  if size >= 8 { pow10_grows(7, size - 1) }
  cases min(size, 8)
}

// A label's last newline is the one before its line.
proof fn label_starts_line(text: [u8], line: Line, newline: Int) {
  require is_padded(text, line.text),
    ordinary.is_ordinary_line(line),
    0 <= newline < label_bytes - 2
  require label_byte(text, line, newline) == '\n',
    every k in newline + 1..label_bytes - 2 { label_byte(text, line, k) != '\n' }
  require not label_byte(text, line, label_bytes - 3).is_space()
  claim line.edge(4) - line.start == label_bytes - 2 - newline and line.edge(3) + 1 == line.edge(4)

  ordinary.ordinary_line_is_a_site(line)
  edges.fields_are_words(line)
  prove line.start
    <= line.edge(0)
    < line.edge(1)
    < line.edge(2)
    < line.edge(3)
    < line.edge(4)
    < line.edge(5)
    <= line.end()
}

// The labels are the same from a newline on, apart from some last digits of their positions.
spec fn are_labels_alike(text: [u8], first: Line, line: Line, newline: Int, digits: Int) -> Bool {
  every k in newline..label_bytes - 2 {
    (byte, first_byte) = (label_byte(text, line, k), label_byte(text, first, k))
    if k < label_bytes - 2 - digits { byte == first_byte } else { '0' <= byte <= '?' }
  }
}

proof fn alike_labels_give_alike_fields(
  text: [u8],
  first: Line,
  line: Line,
  newline: Int,
  digits: Int,
) {
  require is_padded(text, first.text), line.text == first.text
  require ordinary.is_ordinary_line(first), ordinary.is_ordinary_line(line)
  require 0 <= newline < label_bytes - 2, label_byte(text, first, newline) == '\n'
  require every k in newline + 1..label_bytes - 2 { label_byte(text, first, k) != '\n' }
  require label_byte(text, first, label_bytes - 3).is_digit()
  require digits == min(first.field(1).size, 8),
    are_labels_alike(text, first, line, newline, digits)
  claim first.edge(3) + 1 == first.edge(4) and line.edge(3) + 1 == line.edge(4)
  claim line.field(0) == first.field(0) and line.field(1).size == first.field(1).size
  claim value_above(line.field(1), 8) == value_above(first.field(1), 8)

  ordinary.ordinary_line_is_a_site(first)
  edges.fields_are_words(first)
  label_starts_line(text, first, newline)
  label_starts_line(text, line, newline)
  size = first.edge(3) - first.start
  prove every i in 0..size {
    (byte, first_byte) = (line.text[line.start + i], first.text[first.start + i])
    if i < size - digits {
      byte == first_byte
    } else {
      not byte.is_space() and not first_byte.is_space()
    }
  } by {
    prove label_byte(text, line, newline + 1 + i) == line.text[line.start + i]
    prove label_byte(text, first, newline + 1 + i) == first.text[first.start + i]
  }

  edges.same_spaces_give_same_edges(first, line, size)
  edges.count_between(first, 3, first.edge(3))

  above = first.field(1).size - digits
  prove every i in 0..above { line.field(1)[i] == first.field(1)[i] }
}

proof fn few_bits_differ(byte: u8, first_byte: u8, differences: u8) {
  require ((byte ^ first_byte) & ~differences) == 0
  claim if differences == 0 { byte == first_byte }
  claim if differences <= 0xf and first_byte.is_digit() { '0' <= byte <= '?' }
}

proof fn like_label_gives_place(
  text: [u8],
  first: Line,
  line: Line,
  label: Label,
  differences: Label,
  newline: Int,
  digits: Int,
) {
  spec position = site_on(first).position
  spec word = position_word(text, line) & (u64.max_value() >> (64 - 8 * digits))

  require is_padded(text, first.text), line.text == first.text
  require ordinary.is_ordinary_line(first), ordinary.is_ordinary_line(line)
  require is_label(label, text, first), is_like_label(label, differences, text, line)
  require 0 <= newline, label.find_last('\n') == newline, label[label_bytes - 3].is_digit()
  require 0 < position <= Int.max_value(),
    digits == min(u64(position).ilog10() + 1, 8),
    newline <= label_bytes - 2 - digits,
    digits > 0
  require every k in newline..label_bytes - 2 {
    differences[k] <= if k < label_bytes - 2 - digits { 0 } else { 0xf }
  }

  claim is_number(word, digits) and site_on(line).chromosome == site_on(first).chromosome
  claim site_on(line).position == position - position % 100_000_000 + number_of(word)

  logarithm_counts_digits(first)
  ordinary.ordinary_line_is_a_site(first)
  label_starts_line(text, first, newline)

  prove every k in newline..label_bytes - 2 {
    (byte, first_byte) = (label_byte(text, line, k), label_byte(text, first, k))
    if k < label_bytes - 2 - digits { byte == first_byte } else { '0' <= byte <= '?' }
  } by {
    few_bits_differ(label_byte(text, line, k), label[k], differences[k])
  }

  alike_labels_give_alike_fields(text, first, line, newline, digits)
  position_is_in_word(text, first)
  position_is_in_word(text, line)
}

proof fn blocks_rise(low: Int, position: Int, high: Int, block_size: BlockSize) {
  require 1 <= low <= position <= high,
    plain.block_start(low, block_size) == plain.block_start(high, block_size)
  claim plain.block_start(position, block_size) == plain.block_start(low, block_size)
}

proof fn stretch_is_in_one_block(
  reader: TileReader,
  count: RunSize,
  chromosome: [u8],
  low: Int,
  high: Int,
  setup: Setup,
) {
  spec start = plain.block_start(low, setup.block_size)

  require every site in 0..count {
    reader.has_site(site)
      and site_on(reader.line(site)).chromosome == chromosome
      and low <= site_on(reader.line(site)).position <= high
  }

  decreases count

  claim if low >= 1 and plain.block_start(high, setup.block_size) == start {
    every figure: Figure {
      reader.sites.share(count, chromosome, start, figure, setup.tree_columns)
        == reader.shares(count, figure, setup)
    }
  }

  if count > 0 and low >= 1 and plain.block_start(high, setup.block_size) == start {
    stretch_is_in_one_block(reader, count - 1, chromosome, low, high, setup)
    blocks_rise(low, site_on(reader.line(count - 1)).position, high, setup.block_size)
  }
}

proof fn listed_sites_give_the_figures(reader: TileReader, count: RunSize, setup: Setup) {
  spec tile = reader.tile

  require scanning.is_ordinary(tile), tile.size <= max_tile_bytes, plain.is_for_tiles(setup)
  require count == ends_before(tile, tile.size).size, lists_ends(reader.ends, count, tile)

  claim plain.first_bad_line(tile, 4) is none
  claim every figure: Figure {
    plain.figure_of(tile, figure, setup)
      == reader.shares(count, figure, setup)
        + if figure is :sites_read { plain.newlines_in(tile) - count } else { 0 }
  }

  ordinary.complete_sites_give_the_figures(tile, tile.size, setup)
  prove every site in 0..count {
    ends_before(tile, tile.size)[site] == offset_at(reader.ends, site)
  } by {
    ordinary.end_is_listed(tile, offset_at(reader.ends, site), tile.size)
  }
}
