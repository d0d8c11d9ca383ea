// A fast reader for the usual shape of a site's line in a table of four groups. It returns none for
// any other line, valid or not, and leaves that one to `rows.parse_site`.
part proofs/fast_rows

import masks
import ./frequency
import ./plain
import ./proofs/edges as fields { Line }
import ./rows { Position, Site }
import ./sums { Frequency, missing, scale }

const field_count = 7
const window_bytes = 64
const word_bytes = 8

// Each field has two edges: its first byte, and the byte after its last.
const edge_count = 2 * field_count

// Scratch space for a line's edges. Each window writes `edge_count` of them, however many it has.
pub type Edges = [Size; 2 * edge_count]

pub fn new_edges() -> Edges { [0; 2 * edge_count] }

// Reads the line that begins at `start`, fills in `frequencies`, and also returns where the next
// line begins.
pub inline fn read_site(
  text: [u8],
  start: Size,
  edit edges: Edges,
  edit frequencies: [Frequency; 4],
) -> (Site, Size)? {
  from text
  proved require start <= text.size
  spec line = Line { text, start }
  claim if result is some((site, next_line)) {
    next_line == line.end() + 1
      and next_line <= text.size
      and not plain.is_ignored(line.bytes())
      and plain.site_of(line.bytes(), 4) == site.record(frequencies)
  }

  next_line = try find_edges(text, start, edit edges)
  proof fields.fields_are_words(line)
  if text[edges[0]] == '#' { return none }

  position = try Position.of(try text[edges[2]..edges[3]].parse_digits(10))
  mark = text[edges[4]]
  if edges[5] - edges[4] != 1 or (mark | 1) != '1' { return none }

  frequencies = try read_frequencies(text, edges)
  site = Site { chromosome: text[edges[0]..edges[1]], position, is_damage_prone: mark == '1' }
  proof fields.spelled_site_is_read(line, site.record(frequencies))
  (site, next_line)
}

// Finds the edges of a line's fields, and returns where the next line begins. It gives up near the
// end of the text, so that a whole word can be loaded from the start of any field.
inline fn find_edges(text: [u8], start: Size, edit edges: Edges) -> Size? {
  proved require start <= text.size
  spec line = Line { text, start }
  claim if result is some(next_line) {
    next_line == line.end() + 1
      and line.has_seven_fields()
      and every k in 0..edge_count { edges[k] == line.edge(k) }
  }

  var at = start, found: Size = 0, ended_in_field: u64 = 0
  while at + window_bytes + word_bytes <= text.size {
    invariant start <= at <= line.end() and found == line.edges_before(at) and found <= edge_count
    invariant ended_in_field == if at > start and fields.is_in_field(text, at - 1) { 1 } else { 0 }

    window = text[at..at + window_bytes]
    in_field = ~masks.bitmask_x64(k => window[k].is_space())
    newlines = masks.bitmask_x64(k => window[k] == '\n')
    through_newline = newlines ^ (newlines -% 1)  // Without a newline, this has every bit.
    var bits = (in_field ^ ((in_field <<% 1) | ended_in_field)) & through_newline
    spec end = min(at + window_bytes, line.end() + 1)
    proof window_has_edges(line, at, in_field, newlines, ended_in_field)
    proof ones_count_edges(line, at, at, end, bits)
    spec var from: Int = at
    total = found + bits.count_ones()
    if total > edge_count { return none }

    for k in 0..edge_count {
      // The bits that are left are the edges from `from` on.
      invariant at <= from <= end and marks_edges(line, at, from, end, bits)
      invariant line.edges_before(from) == min(found + k, total)
      invariant every earlier in 0..min(found + k, total) { edges[earlier] == line.edge(earlier) }

      proof first_bit_is_next_edge(line, at, from, end, bits)
      spec from = if bits == 0 { from } else { at + masks.first_set_bit(bits) + 1 }
      edges[found + k] = at + masks.first_set_bit(bits)
      bits = masks.clear_first_set_bit(bits)
    }

    if newlines != 0 {
      return if total == edge_count { at + masks.first_set_bit(newlines) + 1 } else { none }
    }

    (at, found, ended_in_field) = (at + window_bytes, total, in_field >> 63)
  }

  none
}

// These are the bytes of "0.000000", "NA" and ".", as little-endian words.
const zero_word: u64 = 0x3030_3030_3030_2e30
const na_word: u64 = 0x414e
const dot_word: u64 = 0x2e

// Adding this sets a byte's top bit if it's over 9, or for the decimal point's byte, over 0.
const digit_limits: u64 = 0x7676_7676_7676_7f76
const top_bits: u64 = 0x8080_8080_8080_8080

// Reads the last four fields side by side, one in each lane. Each may be NA, a dot, or one digit
// with any decimal places. Real data mixes those at random, so there's no branch on which it is.
inline fn read_frequencies(text: [u8], edges: Edges) -> [Frequency; 4]? {
  proved require every k in 0..4 { edges[6 + 2 * k] < edges[7 + 2 * k] <= text.size }
  claim if result is some(frequencies) {
    every k in 0..4 {
      plain.frequency_of(text[edges[6 + 2 * k]..edges[7 + 2 * k]]) == frequencies[k]
    }
  }

  starts = [edges[6], edges[8], edges[10], edges[12]]
  sizes = [edges[7] - starts[0], edges[9] - starts[1], edges[11] - starts[2], edges[13] - starts[3]]
  words = [
    text.load_le64(starts[0]),
    text.load_le64(starts[1]),
    text.load_le64(starts[2]),
    text.load_le64(starts[3]),
  ]

  var values = [0; 4], bad_bits: u64 = 0
  for k in 0..4 {
    (value, faults) = read_word(words[k], sizes[k])
    values[k] = value
    bad_bits |= faults
  }

  if (bad_bits & top_bits) != 0 { return none }

  // Places after the sixth didn't fit in the word. The first of them decides the rounding.
  var frequencies: [Frequency; 4] = [0; 4]
  for k in 0..4 {
    proof word_gives_frequency(text, starts[k], sizes[k], values[k])
    var value = values[k]
    if sizes[k] > word_bytes {
      later_places = text[starts[k] + word_bytes..starts[k] + sizes[k]]
      if not later_places.all(byte => byte.is_digit()) { return none }
      value += Int(later_places[0] >= '5')
    }

    if value > scale { return none }
    frequencies[k] = i32(value)
  }

  frequencies
}

// Reads up to a word of a field of this size. The u64 has one of the `top_bits` if that fails.
inline fn read_word(bytes: u64, size: Int) -> (Int, u64) {
  claim if size > 0 and (result.1 & top_bits) == 0 { is_read(bytes, size, result.0) }

  // No field is empty, so the shift is from 0 to 56. The mask only keeps guards out of the lanes.
  in_field = u64.max_value() >> ((8 *% (word_bytes -% min(size, word_bytes))) & 63)
  word = bytes & in_field
  is_missing = ((word == na_word) & (size == 2)) | ((word == dot_word) & (size == 1))
  digits = if is_missing { 0 } else { (word ^ zero_word) & in_field }

  proof word_has_digits(bytes, size, in_field)

  // The units digit moves into the decimal point's place.
  millionths = eight_digits((digits & ~0xff) | ((digits & 0xff) << 8))
  (if is_missing { missing } else { millionths }, (digits +% digit_limits) | digits)
}

// The number whose decimal digits are a word's bytes, lowest byte first.
inline fn eight_digits(digits: u64) -> Int {
  claim if every k in 0..8 { byte_of(digits, k) <= 9 } {
    result
      == 10_000_000 * Int(byte_of(digits, 0))
        + 1_000_000 * Int(byte_of(digits, 1))
        + 100_000 * Int(byte_of(digits, 2))
        + 10_000 * Int(byte_of(digits, 3))
        + 1000 * Int(byte_of(digits, 4))
        + 100 * Int(byte_of(digits, 5))
        + 10 * Int(byte_of(digits, 6))
        + Int(byte_of(digits, 7))
  }

  pairs = ((digits *% 10) +% (digits >> 8)) & 0x00ff_00ff_00ff_00ff
  fours = ((pairs *% 100) +% (pairs >> 16)) & 0x0000_ffff_0000_ffff
  Int(((fours *% 10_000) +% (fours >> 32)) & 0xffff_ffff)
}
