// Checks a few hundred lines at once, and finds the sites that are present in all four groups.
//
// Nothing here looks at one line by itself. Each kind of byte gets a string of bits, and arithmetic
// on those strings steps through the fields of all the lines together.
//
// It accepts no line that `rows.parse_site` wouldn't. It's meant for ordinary lines, whose position
// has up to nine digits and no leading zero, and whose frequencies look like 0, 0.25, 1.00, NA or a
// dot.
part proofs/layout_words, proofs/layout_scan

import masks
import ./bit_rows {
  Chain, Lane, Row, borrowing, carry_into, seeking, shifting, mark_before_start, next_byte,
  next_stop, no_bits, row_of, row_words,
}
import ./plain
import ./proofs/scanning { Scan, byte_at, scan_to }
import ./sums { max_run }

// A tile is the whole lines that are checked together. It fits in the fastest cache, and since a
// site takes at least 14 bytes, its sites fit in one call of the masked sums.
pub const max_tile_bytes = 14 * max_run
pub type TileSize = Int where 0 < it <= max_tile_bytes

pub const max_words = max_tile_bytes / 64

pub fn rows_in(size: TileSize) -> Int { (size + 64 * row_words - 1) / (64 * row_words) }

// `value_marks` has this many unused bytes first, so that a word can be loaded that ends anywhere.
pub const marks_margin = 64

// Each of these has a bit for each byte of the tile that was last checked.
pub type Layout {
  class_bits: [[u64; max_words]; 4] = [[0; max_words]; 4],
  // The newlines of the complete sites.
  pub readonly complete_ends: [u64; max_words] = [0; max_words],
  // Five bytes of a complete site: its damage mark, and each frequency's first byte, or if that's
  // a 0, the byte after it.
  pub readonly value_marks: [u8; marks_margin + 8 * max_words] = [0; marks_margin + 8 * max_words],
}

pub inline fn Layout.new() -> Layout { Layout {} }

// Returns the number of lines in `text[..size]`, or none unless they're all ordinary sites.
pub fn Layout.check(edit self, text: [u8], size: TileSize) -> Int? {
  require text.size >= max_tile_bytes, text[size - 1] == '\n'
  claim if result is some(lines) {
    @describes(text[..size]) and lines == plain.newlines_in(text[..size])
  }

  @classify(text, size)
  lines = try @check_fields(size)
  proof layout_is_scanned(self, text[..size])
  lines
}

// The tile's lines are all ordinary sites, and these are their marks.
pub spec fn Layout.describes(self, tile: [u8]) -> Bool {
  0 < tile.size <= max_tile_bytes
    and scanning.is_ordinary(tile)
    and (every at in 0..64 * row_words * rows_in(tile.size) {
      has_bit(@complete_ends[at / 64], at % 64) == scanning.is_complete_end(tile, at)
    })
    and every at in 0..tile.size {
      has_bit(@value_marks[marks_margin + at / 8], at % 8) == scanning.is_value_mark(tile, at)
    }
}

// The classes are numbered so that a few of their four bits pick out each set that's needed.
table class_of(byte: u8) -> u8 {
  ' ' or '\t' or '\r' or 12 => 0b0000
  '\n'                      => 0b0001
  '.'                       => 0b0100
  'N'                       => 0b0101
  'A'                       => 0b0110
  '#'                       => 0b0111
  '0'                       => 0b1000
  '1'                       => 0b1001
  '2'..='9'                 => 0b1010
  else                      => other
}

const other: u8 = 0b1111

// No two bytes that have a class have the same low six bits, so a table of 64 entries will do.
// Exclusive or with the entry gives a byte's class, or at least `other` if its top bits differ.
const class_table: [u8; 64] = make_class_table()

fn make_class_table() -> [u8; 64] {
  var entries = [u8(0); 64]
  for byte in 0..128 {
    class = class_of(u8(byte))
    if byte < 64 or class != other { entries[byte % 64] = u8(byte) ^ class }
  }

  entries
}

inline fn fast_class_of(byte: u8) -> u8 {
  claim result == class_of(byte)

  min(class_table[Int(byte & 63)] ^ byte, other)
}

simd fn Layout.classify(edit self, text: [u8], size: TileSize) {
  require text.size >= max_tile_bytes
  claim every word in 0..row_words * rows_in(size) { has_classes(@class_bits, word, text[..size]) }

  words = (size + 63) / 64
  for word in 0..words {
    invariant every done in 0..word { has_classes(@class_bits, done, text) }

    var classes = [u8(0); 64]
    for k in 0..64 { classes[k] = fast_class_of(text[64 * word + k]) }
    @class_bits[0][word] = masks.bitmask_x64(k => (classes[k] & 1) != 0)
    @class_bits[1][word] = masks.bitmask_x64(k => (classes[k] & 2) != 0)
    @class_bits[2][word] = masks.bitmask_x64(k => (classes[k] & 4) != 0)
    @class_bits[3][word] = masks.bitmask_x64(k => (classes[k] & 8) != 0)
  }

  // The rest of the last row counts as spaces.
  for edit bits in @class_bits {
    bits[words - 1] &= u64.max_value() >> (64 * words - size)
    bits[words..words.round_up(row_words)].fill(0)
  }
}

// A row of each kind of byte.
data Kinds {
  in_field: Row,
  newline: Row,
  dot: Row,
  letter_n: Row,
  letter_a: Row,
  hash: Row,
  digit: Row,
  zero: Row,
  one: Row,
}

inline fn Layout.kinds(self, first_word: Size) -> Kinds {
  require first_word + row_words <= max_words
  claim every k in 0..row_words { result.lane(k) == kinds_at(@class_bits, first_word + k) }

  ones = row_of(k => @class_bits[0][first_word + k])
  twos = row_of(k => @class_bits[1][first_word + k])
  fours = row_of(k => @class_bits[2][first_word + k])
  eights = row_of(k => @class_bits[3][first_word + k])
  symbol = row_of(k => ~eights[k] & fours[k])
  digit = row_of(k => eights[k] & ~fours[k])
  Kinds {
    in_field: row_of(k => eights[k] | fours[k]),
    newline: row_of(k => ~eights[k] & ~fours[k] & ones[k]),
    dot: row_of(k => symbol[k] & ~twos[k] & ~ones[k]),
    letter_n: row_of(k => symbol[k] & ~twos[k] & ones[k]),
    letter_a: row_of(k => symbol[k] & twos[k] & ~ones[k]),
    hash: row_of(k => symbol[k] & twos[k] & ones[k]),
    digit,
    zero: row_of(k => digit[k] & ~twos[k] & ~ones[k]),
    one: row_of(k => digit[k] & ones[k]),
  }
}

// Where each line's fields begin.
data Fields { chromosome: Row, position: Row, damage: Row, frequencies: Row }

// What spills from one row into the next.
data RowCarries {
  fields: [Row; 9] = [no_bits; 9],
  values: [Row; 7] = [no_bits; 7],
  missing: Row = no_bits,
}

simd fn Layout.check_fields(edit self, size: TileSize) -> Int? {
  spec class_bits = old @class_bits
  spec words = row_words * rows_in(size)
  claim if result is some(count) {
    count == newlines_before(class_bits, words) and every word in 0..words {
      word_at(class_bits, word).faults == 0 and @has_word(word, word_at(class_bits, word))
    }
  }

  var faults = no_bits, lines = no_bits, carries = RowCarries {}
  carries.fields[1] = mark_before_start
  for row in 0..rows_in(size) {
    // The rows so far have done just what `word_at` does, one word after another.
    invariant carries.lane(7) == carries_at(class_bits, row * row_words)

    // Their marks and newlines have been stored.
    invariant every word in 0..row * row_words { @has_word(word, word_at(class_bits, word)) }
    invariant if every k in 0..row_words { faults[k] == 0 } {
      every word in 0..row * row_words { word_at(class_bits, word).faults == 0 }
    }

    invariant every k in 0..row_words { lines[k] <= 64 * row }
    invariant total_of(lines) == newlines_before(class_bits, row * row_words)

    first_word = row * row_words
    bytes = @kinds(first_word)
    spec (earlier, earlier_faults) = (carries, faults)
    (marks, ends) = check_row(bytes, edit carries, edit faults)
    proof lanes_are_words(class_bits, first_word, bytes, earlier, carries)
    prove every word in first_word..first_word + row_words {
      found = word_at(class_bits, word)
      k = word - first_word
      marks[k] == found.values.marks
        and ends[k] == found.complete_ends
        and faults[k] == earlier_faults[k] | found.faults
    }

    for k in 0..row_words { lines[k] +%= u64(bytes.newline[k].count_ones()) }
    for k in 0..row_words { @complete_ends[first_word + k] = ends[k] }
    for k in 0..row_words {
      invariant every word in 0..first_word + k {
        @value_marks.load_le64(marks_margin + 8 * word) == word_at(class_bits, word).values.marks
      }

      @value_marks.store_le64(marks_margin + 8 * (first_word + k), marks[k])
    }
  }

  if bit_rows.has_any(faults) { none } else { Int(lines.sum()) }
}

// Returns the value marks, and the newlines of the complete sites.
inline fn check_row(bytes: Kinds, edit carries: RowCarries, edit faults: Row) -> (Row, Row) {
  claim every k in 0..row_words {
    word = word_of(bytes.lane(k), carries.into(k, old carries))
    result.0[k] == word.values.marks
      and result.1[k] == word.complete_ends
      and faults[k] == (old faults)[k] | word.faults
      and carries.lane(k) == word.carries()
  }

  fields = find_fields(bytes, edit carries.fields, edit faults)
  marks = check_values(bytes, fields, edit carries.values, edit faults)

  // A missing frequency clears its line's newline, unless the borrow is lost on the way.
  missing = row_of(k => fields.frequencies[k] & ~bytes.digit[k])
  kept = bit_rows.subtract(bytes.newline, missing, edit carries.missing)
  prove every k in 0..row_words {
    into = carries.into(k, old carries)
    into.fields == carries_into(k, old carries.fields, carries.fields)
      and into.values == carries_into(k, old carries.values, carries.values)
  }

  prove every k in 0..row_words {
    word = word_of(bytes.lane(k), carries.into(k, old carries))
    fields.lane(k) == word.fields.starts
      and marks[k] == word.values.marks
      and faults[k] == (old faults)[k] | word.fields.faults | word.values.faults
      and kept[k] == bytes.newline[k] ^ missing[k] ^ word.missing.before
      and carries.lane(k) == word.carries()
  }

  for k in 0..row_words {
    faults[k] |= if (bytes.newline[k] | missing[k]) == 0 { kept[k] } else { 0 }
  }

  prove every k in 0..row_words {
    word = word_of(bytes.lane(k), carries.into(k, old carries))
    faults[k] == (old faults)[k] | word.faults
  } by {
    word = word_of(bytes.lane(k), carries.into(k, old carries))
    lost = if (bytes.newline[k] | missing[k]) == 0 { kept[k] } else { 0 }
    prove word.faults == word.fields.faults | word.values.faults | lost
    prove faults[k] == (old faults)[k] | word.fields.faults | word.values.faults | lost
  }

  (marks, row_of(k => bytes.newline[k] & kept[k]))
}

// Each line has to have seven fields, and not be a comment.
inline fn find_fields(bytes: Kinds, edit carries: [Row; 9], edit faults: Row) -> Fields {
  claim every k in 0..row_words {
    word = field_word(bytes.lane(k), carries_into(k, old carries, carries))
    result.lane(k) == word.starts
      and faults[k] == (old faults)[k] | word.faults
      and every chain in 0..9 { carries[chain][k] == word.chains[chain].carry }
  }

  after_field = next_byte(bytes.in_field, edit carries[0])
  stops = row_of(k => (bytes.in_field[k] & ~after_field[k]) | bytes.newline[k])
  chromosome = next_stop(stops, bytes.newline, edit carries[1])
  position = next_stop(stops, chromosome, edit carries[2])
  damage = next_stop(stops, position, edit carries[3])
  first = next_stop(stops, damage, edit carries[4])
  second = next_stop(stops, first, edit carries[5])
  third = next_stop(stops, second, edit carries[6])
  fourth = next_stop(stops, third, edit carries[7])
  end = next_stop(stops, fourth, edit carries[8])
  frequencies = row_of(k => first[k] | second[k] | third[k] | fourth[k])
  for k in 0..row_words {
    too_few = (chromosome[k] | position[k] | damage[k] | frequencies[k]) & bytes.newline[k]
    faults[k] |= too_few | (end[k] ^ bytes.newline[k]) | (chromosome[k] & bytes.hash[k])
  }

  Fields { chromosome, position, damage, frequencies }
}

// Checks every field but the chromosome's name, and returns the value marks.
inline fn check_values(
  bytes: Kinds,
  fields: Fields,
  edit carries: [Row; 7],
  edit faults: Row,
) -> Row {
  claim every k in 0..row_words {
    word = value_word(bytes.lane(k), fields.lane(k), carries_into(k, old carries, carries))
    result[k] == word.marks
      and faults[k] == (old faults)[k] | word.faults
      and every chain in 0..7 { carries[chain][k] == word.chains[chain].carry }
  }

  Kinds { in_field, dot, letter_n, letter_a, digit, zero, one, .. } = bytes
  starts = fields.frequencies
  in_name = bit_rows.subtract(fields.position, fields.chromosome, edit carries[0])
  in_position = bit_rows.subtract(fields.damage, fields.position, edit carries[1])
  after_zero = next_byte(row_of(k => starts[k] & zero[k]), edit carries[2])
  after_one = next_byte(row_of(k => starts[k] & one[k]), edit carries[3])
  after_n = next_byte(row_of(k => starts[k] & letter_n[k]), edit carries[4])
  last_bytes = row_of(k => fields.damage[k] | after_n[k] | (starts[k] & dot[k]))
  after_last = next_byte(last_bytes, edit carries[5])
  after_zeros =
    next_stop(row_of(k => ~zero[k]), row_of(k => after_one[k] & dot[k]), edit carries[6])
  for k in 0..row_words {
    invariant every lane in 0..row_words {
      word =
        value_word(bytes.lane(lane), fields.lane(lane), carries_into(lane, old carries, carries))
      faults[lane] == if lane < k { (old faults)[lane] | word.faults } else { (old faults)[lane] }
    }

    after_units = after_zero[k] | after_one[k]
    may_be_symbol = in_name[k] | after_units | after_n[k] | (starts[k] & (letter_n[k] | dot[k]))
    stray_symbols = in_field[k] & ~digit[k] & ~may_be_symbol
    wrong_symbols = (after_units & in_field[k] & ~dot[k]) | (after_n[k] & ~letter_a[k])
    too_large = (starts[k] | fields.damage[k]) & digit[k] & ~zero[k] & ~one[k]
    too_long = (after_last[k] | after_zeros[k]) & in_field[k]

    // A position that's too large for an Int has at least ten of its digits in one word.
    position_digits = in_position[k] & digit[k]
    bad_position = (fields.position[k] & zero[k]) | (position_digits & (position_digits >> 9))
    faults[k] |= stray_symbols | wrong_symbols | too_large | too_long | bad_position
  }

  row_of(k => fields.damage[k] | after_zero[k] | (starts[k] & one[k]))
}
