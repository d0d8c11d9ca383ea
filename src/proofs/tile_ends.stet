// The packed offsets list the newlines of the complete sites, each once and in order.
part of tiles

spec fn is_end_of(tile: [u8], site: Int, end: Int) -> Bool {
  is_complete_end(tile, end) and ends_before(tile, end).size == site
}

spec fn offset_at(ends: [u8], site: Int) -> Int {
  require 0 <= 2 * site < ends.size - 1

  Int(ends[2 * site]) + 256 * Int(ends[2 * site + 1])
}

spec fn lists_ends(ends: [u8], count: Int, tile: [u8]) -> Bool {
  2 * count <= ends.size and every site in 0..count { is_end_of(tile, site, offset_at(ends, site)) }
}

// The bits that are left when the lowest few are cleared.
spec fn without_first(bits: u64, count: Int) -> u64 {
  decreases max(count, 0)

  if count <= 0 { return bits }
  left = without_first(bits, count - 1)
  left & (left -% 1)
}

// A word's offsets, when this many of its quarters have been filled in.
spec fn packed_offsets(bits: u64, word: Int, quarters: Int) -> u64 {
  require 0 <= word < max_words, 0 <= quarters <= 4
  decreases quarters

  if quarters == 0 { return u64(64 * word) * in_each_quarter }
  left = without_first(bits, quarters - 1)
  packed_offsets(bits, word, quarters - 1)
    +% (u64((~left & (left -% 1)).count_ones()) <<% (16 * (quarters - 1)))
}

spec fn quarter_of(packed: u64, quarter: Int) -> Int {
  require 0 <= quarter < 4

  Int(byte_of(packed, 2 * quarter)) + 256 * Int(byte_of(packed, 2 * quarter + 1))
}

proof fn lowest_bit_is_counted(bits: u64) {
  claim (~bits & (bits -% 1)).count_ones() == masks.first_set_bit(bits)
  claim bits.count_ones() == (bits & (bits -% 1)).count_ones() + Int(bits != 0)
}

proof fn quarters_read_back(packed: u64, a: Int, b: Int, c: Int, d: Int) {
  require 0 <= a < 65_536, 0 <= b < 65_536, 0 <= c < 65_536, 0 <= d < 65_536
  require packed == a + 0x1_0000 * b + 0x1_0000_0000 * c + 0x1_0000_0000_0000 * d
  claim quarter_of(packed, 0) == a,
    quarter_of(packed, 1) == b,
    quarter_of(packed, 2) == c,
    quarter_of(packed, 3) == d
}

proof fn quarters_are_offsets(bits: u64, word: Int) {
  spec packed = packed_offsets(bits, word, 4)

  require 0 <= word < max_words

  claim every quarter in 0..4 {
    quarter_of(packed, quarter) == 64 * word + masks.first_set_bit(without_first(bits, quarter))
  }

  lowest_bit_is_counted(bits)
  lowest_bit_is_counted(without_first(bits, 1))
  lowest_bit_is_counted(without_first(bits, 2))
  lowest_bit_is_counted(without_first(bits, 3))
  a = masks.first_set_bit(bits)
  b = masks.first_set_bit(without_first(bits, 1))
  c = masks.first_set_bit(without_first(bits, 2))
  d = masks.first_set_bit(without_first(bits, 3))
  prove packed_offsets(bits, word, 1) == 64 * word * in_each_quarter + a
  prove packed_offsets(bits, word, 2) == packed_offsets(bits, word, 1) + 0x1_0000 * b
  prove packed_offsets(bits, word, 3) == packed_offsets(bits, word, 2) + 0x1_0000_0000 * c
  prove packed == packed_offsets(bits, word, 3) + 0x1_0000_0000_0000 * d
  quarters_read_back(packed, 64 * word + a, 64 * word + b, 64 * word + c, 64 * word + d)
}

// The bits that are left are the ends from the first of them on, and the others have been counted.
proof fn cleared_bits_are_ends(tile: [u8], start: Int, bits: u64, cleared: Int) {
  spec left = without_first(bits, cleared)
  spec first = masks.first_set_bit(left)

  require 0 <= start,
    0 <= cleared,
    every bit in 0..64 { has_bit(bits, bit) == is_complete_end(tile, start + bit) }
  decreases cleared

  claim every bit in first..64 { has_bit(left, bit) == is_complete_end(tile, start + bit) }
  claim left.count_ones() == max(bits.count_ones() - cleared, 0)
  claim ends_before(tile, start + first).size
    == ends_before(tile, start).size + min(cleared, bits.count_ones())

  if cleared == 0 {
    ordinary.no_end_between(tile, start, start + first)
  } else {
    cleared_bits_are_ends(tile, start, bits, cleared - 1)
    earlier = without_first(bits, cleared - 1)
    lowest_bit_is_counted(earlier)
    if earlier != 0 {
      gone = masks.first_set_bit(earlier)
      prove left == masks.clear_first_set_bit(earlier)

      ordinary.no_end_between(tile, start + gone + 1, start + first)
    }
  }
}

proof fn packed_offsets_are_ends(marks: Layout, tile: [u8], word: Int) {
  spec bits = marks.complete_ends[word]
  spec earlier = ends_before(tile, 64 * word).size

  require marks.describes(tile),
    0 <= word < row_words * layout.rows_in(tile.size),
    without_first(bits, 4) == 0

  claim bits.count_ones() <= 4
    and ends_before(tile, 64 * (word + 1)).size == earlier + bits.count_ones()
  claim every quarter in 0..bits.count_ones() {
    is_end_of(tile, earlier + quarter, quarter_of(packed_offsets(bits, word, 4), quarter))
  }

  cleared_bits_are_ends(tile, 64 * word, bits, 4)
  quarters_are_offsets(bits, word)
  prove every quarter in 0..bits.count_ones() {
    is_end_of(tile, earlier + quarter, quarter_of(packed_offsets(bits, word, 4), quarter))
  } by {
    cleared_bits_are_ends(tile, 64 * word, bits, quarter)
  }
}

proof fn store_adds_offsets(before: [u8], after: [u8], found: Int, packed: u64) {
  require 0 <= found, 2 * found + 8 <= after.size, before.size == after.size, after.size <= 1 << 48
  require after.load_le64(2 * found) == packed, every at in 0..2 * found { after[at] == before[at] }
  claim every site in 0..found + 4 {
    offset_at(after, site)
      == if site < found { offset_at(before, site) } else { quarter_of(packed, site - found) }
  }
}
