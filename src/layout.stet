// Checks a few hundred lines at once, and finds the sites that are present in all four groups.
//
// Nothing here looks at one line by itself. Each kind of byte gets a string of bits, and arithmetic
// on those strings steps through the fields of all the lines together.
//
// It accepts no line that `rows.parse_site` wouldn't. It's meant for ordinary lines, whose position
// has up to nine digits and no leading zero, and whose frequencies look like 0, 0.25, 1.00, NA or a
// dot.
import masks
import ./bit_rows { Row, mark_before_start, next_byte, next_stop, no_bits, row_of, row_words }
import ./sums { max_run }

// A tile is the whole lines that are checked together. It fits in the fastest cache, and since a
// site takes at least 14 bytes, its sites fit in one call of the masked sums.
pub const max_tile_bytes = 14 * max_run
pub type TileSize = Int where 0 < it <= max_tile_bytes

pub const max_words = max_tile_bytes / 64

pub fn rows_in(size: TileSize) -> Int { (size + 64 * row_words - 1) / (64 * row_words) }

// `value_marks` has this many unused bytes first, so that a word can be loaded that ends anywhere.
pub const marks_margin = 64

// Each of these has a bit for each byte of the tile that was last checked.
pub type Layout {
  class_bits: [[u64; max_words]; 4] = [[0; max_words]; 4],
  // The newlines of the complete sites.
  pub readonly complete_ends: [u64; max_words] = [0; max_words],
  // Five bytes of a complete site: its damage mark, and each frequency's first byte, or if that's
  // a 0, the byte after it.
  pub readonly value_marks: [u8; marks_margin + 8 * max_words] = [0; marks_margin + 8 * max_words],
}

pub inline fn Layout.new() -> Layout { Layout {} }

// Returns the number of lines in `text[..size]`, or none unless they're all ordinary sites.
pub fn Layout.check(edit self, text: [u8], size: TileSize) -> Int? {
  require text.size >= max_tile_bytes, text[size - 1] == '\n'

  @classify(text, size)
  @check_fields(size)
}

// The classes are numbered so that a few of their four bits pick out each set that's needed.
table class_of(byte: u8) -> u8 {
  ' ' or '\t' or '\r' or 12 => 0b0000
  '\n'                      => 0b0001
  '.'                       => 0b0100
  'N'                       => 0b0101
  'A'                       => 0b0110
  '#'                       => 0b0111
  '0'                       => 0b1000
  '1'                       => 0b1001
  '2'..='9'                 => 0b1010
  else                      => other
}

const other: u8 = 0b1111

// No two bytes that have a class have the same low six bits, so a table of 64 entries will do.
// Exclusive or with the entry gives a byte's class, or at least `other` if its top bits differ.
const class_table: [u8; 64] = make_class_table()

fn make_class_table() -> [u8; 64] {
  var entries = [u8(0); 64]
  for byte in 0..128 {
    class = class_of(u8(byte))
    if byte < 64 or class != other { entries[byte % 64] = u8(byte) ^ class }
  }

  entries
}

inline fn fast_class_of(byte: u8) -> u8 { min(class_table[Int(byte & 63)] ^ byte, other) }

simd fn Layout.classify(edit self, text: [u8], size: TileSize) {
  require text.size >= max_tile_bytes

  words = (size + 63) / 64
  for word in 0..words {
    var classes = [u8(0); 64]
    for k in 0..64 { classes[k] = fast_class_of(text[64 * word + k]) }
    @class_bits[0][word] = masks.bitmask_x64(k => (classes[k] & 1) != 0)
    @class_bits[1][word] = masks.bitmask_x64(k => (classes[k] & 2) != 0)
    @class_bits[2][word] = masks.bitmask_x64(k => (classes[k] & 4) != 0)
    @class_bits[3][word] = masks.bitmask_x64(k => (classes[k] & 8) != 0)
  }

  // The rest of the last row counts as spaces.
  for edit bits in @class_bits {
    bits[words - 1] &= u64.max_value() >> (64 * words - size)
    bits[words..words.round_up(row_words)].fill(0)
  }
}

// A row of each kind of byte.
data Kinds {
  in_field: Row,
  newline: Row,
  dot: Row,
  letter_n: Row,
  letter_a: Row,
  hash: Row,
  digit: Row,
  zero: Row,
  one: Row,
}

inline fn Layout.kinds(self, first_word: Size) -> Kinds {
  require first_word + row_words <= max_words

  ones = row_of(k => @class_bits[0][first_word + k])
  twos = row_of(k => @class_bits[1][first_word + k])
  fours = row_of(k => @class_bits[2][first_word + k])
  eights = row_of(k => @class_bits[3][first_word + k])
  symbol = row_of(k => ~eights[k] & fours[k])
  digit = row_of(k => eights[k] & ~fours[k])
  Kinds {
    in_field: row_of(k => eights[k] | fours[k]),
    newline: row_of(k => ~eights[k] & ~fours[k] & ones[k]),
    dot: row_of(k => symbol[k] & ~twos[k] & ~ones[k]),
    letter_n: row_of(k => symbol[k] & ~twos[k] & ones[k]),
    letter_a: row_of(k => symbol[k] & twos[k] & ~ones[k]),
    hash: row_of(k => symbol[k] & twos[k] & ones[k]),
    digit,
    zero: row_of(k => digit[k] & ~twos[k] & ~ones[k]),
    one: row_of(k => digit[k] & ones[k]),
  }
}

// Where each line's fields begin.
data Fields { chromosome: Row, position: Row, damage: Row, frequencies: Row }

simd fn Layout.check_fields(edit self, size: TileSize) -> Int? {
  var faults = no_bits, lines = no_bits
  var field_carries = [no_bits; 9], value_carries = [no_bits; 7], missing_carry = no_bits
  field_carries[1] = mark_before_start
  for row in 0..rows_in(size) {
    first_word = row * row_words
    bytes = @kinds(first_word)
    fields = find_fields(bytes, edit field_carries, edit faults)
    marks = check_values(bytes, fields, edit value_carries, edit faults)

    // A missing frequency clears its line's newline, unless the borrow is lost on the way.
    missing = row_of(k => fields.frequencies[k] & ~bytes.digit[k])
    kept = bit_rows.subtract(bytes.newline, missing, edit missing_carry)
    for k in 0..row_words {
      faults[k] |= if (bytes.newline[k] | missing[k]) == 0 { kept[k] } else { 0 }
      lines[k] +%= u64(bytes.newline[k].count_ones())
    }

    for k in 0..row_words { @complete_ends[first_word + k] = bytes.newline[k] & kept[k] }
    for k in 0..row_words {
      @value_marks.store_le64(marks_margin + 8 * (first_word + k), marks[k])
    }
  }

  if bit_rows.has_any(faults) { none } else { Int(lines.sum()) }
}

// Each line has to have seven fields, and not be a comment.
inline fn find_fields(bytes: Kinds, edit carries: [Row; 9], edit faults: Row) -> Fields {
  after_field = next_byte(bytes.in_field, edit carries[0])
  stops = row_of(k => (bytes.in_field[k] & ~after_field[k]) | bytes.newline[k])
  chromosome = next_stop(stops, bytes.newline, edit carries[1])
  position = next_stop(stops, chromosome, edit carries[2])
  damage = next_stop(stops, position, edit carries[3])
  first = next_stop(stops, damage, edit carries[4])
  second = next_stop(stops, first, edit carries[5])
  third = next_stop(stops, second, edit carries[6])
  fourth = next_stop(stops, third, edit carries[7])
  end = next_stop(stops, fourth, edit carries[8])
  frequencies = row_of(k => first[k] | second[k] | third[k] | fourth[k])
  for k in 0..row_words {
    too_few = (chromosome[k] | position[k] | damage[k] | frequencies[k]) & bytes.newline[k]
    faults[k] |= too_few | (end[k] ^ bytes.newline[k]) | (chromosome[k] & bytes.hash[k])
  }

  Fields { chromosome, position, damage, frequencies }
}

// Checks every field but the chromosome's name, and returns the value marks.
inline fn check_values(
  bytes: Kinds,
  fields: Fields,
  edit carries: [Row; 7],
  edit faults: Row,
) -> Row {
  Kinds { in_field, dot, letter_n, letter_a, digit, zero, one, .. } = bytes
  starts = fields.frequencies
  in_name = bit_rows.subtract(fields.position, fields.chromosome, edit carries[0])
  in_position = bit_rows.subtract(fields.damage, fields.position, edit carries[1])
  after_zero = next_byte(row_of(k => starts[k] & zero[k]), edit carries[2])
  after_one = next_byte(row_of(k => starts[k] & one[k]), edit carries[3])
  after_n = next_byte(row_of(k => starts[k] & letter_n[k]), edit carries[4])
  last_bytes = row_of(k => fields.damage[k] | after_n[k] | (starts[k] & dot[k]))
  after_last = next_byte(last_bytes, edit carries[5])
  after_zeros =
    next_stop(row_of(k => ~zero[k]), row_of(k => after_one[k] & dot[k]), edit carries[6])
  for k in 0..row_words {
    after_units = after_zero[k] | after_one[k]
    may_be_symbol = in_name[k] | after_units | after_n[k] | (starts[k] & (letter_n[k] | dot[k]))
    stray_symbols = in_field[k] & ~digit[k] & ~may_be_symbol
    wrong_symbols = (after_units & in_field[k] & ~dot[k]) | (after_n[k] & ~letter_a[k])
    too_large = (starts[k] | fields.damage[k]) & digit[k] & ~zero[k] & ~one[k]
    too_long = (after_last[k] | after_zeros[k]) & in_field[k]

    // A position that's too large for an Int has at least ten of its digits in one word.
    position_digits = in_position[k] & digit[k]
    bad_position = (fields.position[k] & zero[k]) | (position_digits & (position_digits >> 9))
    faults[k] |= stray_symbols | wrong_symbols | too_large | too_long | bad_position
  }

  row_of(k => fields.damage[k] | after_zero[k] | (starts[k] & one[k]))
}
