// A site's five marks are found, and the words there give its damage mark and frequencies.
part of tiles

// Each bit that's set is a value mark, and none is left out from there up to `last`, whose own is
// the top bit.
spec fn has_marks(bits: u64, tile: [u8], last: Int) -> Bool {
  every bit in masks.first_set_bit(bits)..64 {
    last - 63 + bit < 0 or has_bit(bits, bit) == is_value_mark(tile, last - 63 + bit)
  }
}

proof fn loaded_marks(marks: Layout, tile: [u8], last: Int) {
  spec start = marks_margin - 7 + (last >> 3)
  claim if marks.describes(tile) and last < tile.size and start >= 0 {
    has_marks(marks.value_marks.load_le64(start) <<% (~last & 7), tile, last)
  }

  if marks.describes(tile) and last < tile.size and start >= 0 {
    (word, shift) = (marks.value_marks.load_le64(start), 7 - last % 8)

    prove every bit in (~last & 7)..64 {
      last - 63 + bit < 0
        or has_bit(word <<% (~last & 7), bit) == is_value_mark(tile, last - 63 + bit)
    } by {
      layout.byte_has_bits_of_word(marks.value_marks, start, bit - (~last & 7))
    }
  }
}

proof fn top_bit_is_found(bits: u64) {
  spec gap = bits.leading_zeros()
  spec rest = (bits <<% 1) <<% (gap & 63)
  claim (gap == 64) == (bits == 0)
  claim bits == 0 or has_bit(bits, 63 - gap)
  claim every bit in 64 - gap..64 { not has_bit(bits, bit) }
  claim every bit in 0..64 { has_bit(rest, bit) == has_bit(bits, bit - gap - 1) }
}

// Working back from the mark after this one, or from the end of the line.
proof fn top_bit_is_mark(line: Line, mark: Int, at: Int, bits: u64) {
  spec gap = bits.leading_zeros()

  require ordinary.is_ordinary_line(line), ordinary.is_complete(line), 0 <= mark < 5
  require at == if mark == 4 { line.end() + 1 } else { mark_on(line, mark + 1) }
  require has_marks(bits, line.text, at - 1)

  claim (gap == 64) == (bits == 0)
  claim if bits != 0 {
    at - gap - 1 == mark_on(line, mark)
      and has_marks((bits <<% 1) <<% (gap & 63), line.text, at - gap - 2)
  }

  ordinary.complete_line_has_five_marks(line)
  top_bit_is_found(bits)
  if bits != 0 {
    found = at - gap - 1
    prove masks.first_set_bit(bits) <= 63 - gap
    if found < mark_on(line, mark) { prove has_bit(bits, mark_on(line, mark) - at + 64) }
    prove is_value_mark(line.text, found)
  }
}

// The line of a site that has been listed.
spec fn TileReader.line(self, site: Int) -> Line {
  require 0 <= site < max_run

  line_at(@tile, offset_at(@ends, site))
}

spec fn word_at(text: [u8], at: Int) -> u64 {
  if 0 <= at <= text.size - 8 and text.size <= 1 << 48 { text.load_le64(at) } else { 0 }
}

spec fn position_word(text: [u8], line: Line) -> u64 {
  at = margin + mark_on(line, 0) - 9
  if at <= text.size - 8 and text.size <= 1 << 48 { text.load_be64(at) } else { 0 }
}

spec fn TileReader.has_words(self, text: [u8], site: Int) -> Bool {
  require 0 <= site < max_run

  line = @line(site)
  @position_words[site] == position_word(text, line)
    and @sites.is_damage_prone[site]
      == ((scanning.byte_at(text, margin + mark_on(line, 0)) & 1) != 0)
    and every column in 0..4 {
      @frequency_words[column][site] == word_at(text, margin + mark_on(line, column + 1))
    }
}

spec fn label_byte(text: [u8], line: Line, k: Int) -> u8 {
  scanning.byte_at(text, margin + mark_on(line, 0) + 1 - label_bytes + k)
}

spec fn is_label(label: Label, text: [u8], line: Line) -> Bool {
  every k in 0..label_bytes { label[k] == label_byte(text, line, k) }
}

spec fn is_like_label(label: Label, differences: Label, text: [u8], line: Line) -> Bool {
  every k in 0..label_bytes {
    ((label_byte(text, line, k) ^ label[k]) & ~differences[k]) == 0
  }
}

// A point counts as a zero, and so does all from the first space on.
spec fn digit_in(word: u64, place: Int) -> Int {
  require 0 <= place < 8

  if every earlier in 0..8 { earlier > place or byte_of(word, earlier) > ' ' } {
    max(Int(byte_of(word, place)) - 48, 0)
  } else {
    0
  }
}

spec fn has_digits(word: u64) -> Bool {
  every place in 0..8 { digit_in(word, place) <= 9 }
}

spec fn rounded_digits(word: u64) -> Int {
  (
    10_000_000 * digit_in(word, 0) + 1_000_000 * digit_in(word, 1) + 100_000 * digit_in(word, 2)
      + 10_000 * digit_in(word, 3) + 1000 * digit_in(word, 4) + 100 * digit_in(word, 5)
      + 10 * digit_in(word, 6) + digit_in(word, 7) + 5
  ) / 10
}

spec fn is_value_of(word: u64, value: Int) -> Bool {
  opaque
  if has_digits(word) { value == min(rounded_digits(word), scale) } else { true }
}

proof fn first_space_masks(spaces: u64, place: Int) {
  require 0 <= place < 8
  claim if every earlier in 0..8 { earlier >= place or byte_of(spaces, earlier) == 0 } {
    byte_of(spaces -% 1, place) == byte_of(spaces, place) -% 1
  } else {
    byte_of(spaces -% 1, place) == byte_of(spaces, place)
  }
}

proof fn digit_is_masked(word: u64, spaces: u64, digits: u64, place: Int) {
  require 0 <= place < 8
  require every k in 0..8 { byte_of(spaces, k) == max(33 - Int(byte_of(word, k)), 0) }
  require byte_of(digits, place) == max(Int(byte_of(word, place)) - 48, 0)
  claim byte_of(digits & (spaces -% 1), place) == digit_in(word, place)

  first_space_masks(spaces, place)
  (digit, mask) = (byte_of(digits, place), byte_of(spaces -% 1, place))
  prove byte_of(digits & (spaces -% 1), place) == digit & mask by { cases place }
}

proof fn digits_are_masked(
  words: [u8; 8 * lanes],
  spaces: [u8; 8 * lanes],
  digits: [u8; 8 * lanes],
  masked: [u8; 8 * lanes],
  at: Int,
) {
  require 0 <= at <= 8 * lanes - 8
  require every k in at..at + 8 {
    spaces[k] == max(33 - Int(words[k]), 0) and digits[k] == max(Int(words[k]) - 48, 0)
  }

  require masked.load_le64(at) == digits.load_le64(at) & (spaces.load_le64(at) -% 1)
  claim every place in 0..8 { masked[at + place] == digit_in(words.load_le64(at), place) }

  loaded_word_has_bytes(words, at)
  loaded_word_has_bytes(digits, at)
  prove every place in 0..8 { masked[at + place] == digit_in(words.load_le64(at), place) } by {
    digit_is_masked(words.load_le64(at), spaces.load_le64(at), digits.load_le64(at), place)
  }
}

spec fn is_pair(pair: Int, first: u8, second: u8, is_last: Bool) -> Bool {
  first > 9
    or second > 9
    or pair == if is_last { Int(first) + Int(second >= 5) } else { 10 * Int(first) + second }
}

proof fn pair_is_joined(two: u16, first: u8, second: u8, k: Int) {
  require 0 <= k < 4 * lanes, two == Int(first) + 256 * Int(second)
  claim is_pair(
    ((two *% pair_factors[k]) +% pair_offsets[k]) >> Int(pair_shifts[k]),
    first,
    second,
    k % 4 == 3,
  )

  prove pair_factors[k] == (if k % 4 == 3 { 0x0801 } else { 0x0a01 })
}

// The tile is in the padded text.
spec fn is_padded(text: [u8], tile: [u8]) -> Bool {
  padded_tile_bytes <= text.size <= 1 << 48
    and tile.size <= max_tile_bytes
    and text[margin - 1] == '\n'
    and tile == text[margin..margin + tile.size]
}

proof fn word_gives_frequency(text: [u8], line: Line, column: Int, value: Int) {
  spec at = mark_on(line, column + 1)

  require is_padded(text, line.text),
    ordinary.is_ordinary_line(line),
    ordinary.is_complete(line),
    0 <= column < 4
  require is_value_of(word_at(text, margin + at), value)

  claim value == site_on(line).frequencies[column]

  ordinary.ordinary_line_is_a_site(line)
  edges.fields_are_words(line)
  (field, word, end) =
    (line.field(3 + column), word_at(text, margin + at), line.edge(7 + 2 * column))
  prove ordinary.is_ordinary_frequency(field) and frequency.is_decimal(field)
  prove line.text[end].is_space()
  loaded_word_has_bytes(text, margin + at)
  prove every place in 0..8 {
    at + place > end or byte_of(word, place) == line.text[at + place]
  }

  if field[0] == '0' {
    prove every place in 0..8 {
      digit_in(word, place) == if place == 0 { 0 } else { frequency.digit_at(field, place + 1) }
    }
  } else {
    prove every place in 0..8 { digit_in(word, place) == Int(place == 0) }
  }

  prove has_digits(word) and rounded_digits(word) == frequency.millionths_of(field)
}

// The columns have this site's values.
spec fn TileReader.has_site(self, site: Int) -> Bool {
  require 0 <= site < max_run

  record = site_on(@line(site))
  @sites.is_damage_prone[site] == record.is_damage_prone and every column in 0..4 {
    @sites.frequencies[column][site] == record.frequencies[column]
  }
}

proof fn words_give_site(gathered: TileReader, converted: TileReader, text: [u8], site: Int) {
  require 0 <= site < max_run, converted.line(site) == gathered.line(site)
  require is_padded(text, gathered.tile), scanning.is_ordinary(gathered.tile)
  require is_complete_end(gathered.tile, offset_at(gathered.ends, site)),
    gathered.has_words(text, site)
  require converted.sites.is_damage_prone[site] == gathered.sites.is_damage_prone[site]
  require every column in 0..4 {
    is_value_of(gathered.frequency_words[column][site], converted.sites.frequencies[column][site])
  }

  claim converted.has_site(site)

  line = gathered.line(site)
  ordinary.complete_end_ends_a_line(gathered.tile, offset_at(gathered.ends, site))
  ordinary.ordinary_line_is_a_site(line)
  prove every column in 0..4 {
    converted.sites.frequencies[column][site] == site_on(line).frequencies[column]
  } by {
    word_gives_frequency(text, line, column, converted.sites.frequencies[column][site])
  }

  prove text[margin + mark_on(line, 0)] == line.field(2)[0]
}
