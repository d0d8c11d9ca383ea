// Why a window's bits are a line's edges, and a word's digits are a frequency.
part of fast_rows

// The bits of the window at `at` are the edges in `from..end`.
spec fn marks_edges(line: Line, at: Int, from: Int, end: Int, bits: u64) -> Bool {
  every k in 0..64 {
    has_bit(bits, k) == (from <= at + k < end and line.is_edge(at + k))
  }
}

proof fn window_has_edges(line: Line, at: Int, in_field: u64, newlines: u64, ended_in_field: u64) {
  spec bits = (in_field ^ ((in_field <<% 1) | ended_in_field)) & (newlines ^ (newlines -% 1))

  require line.start <= at <= line.end(), at + 64 <= line.text.size
  require every k in 0..64 {
    has_bit(in_field, k) == fields.is_in_field(line.text, at + k)
  }

  require every k in 0..64 { has_bit(newlines, k) == (line.text[at + k] == '\n') }
  require ended_in_field
    == if at > line.start and fields.is_in_field(line.text, at - 1) { 1 } else { 0 }

  claim min(line.end() - at, 64) == masks.first_set_bit(newlines)
  claim marks_edges(line, at, at, min(at + 64, line.end() + 1), bits)

  prove min(line.end() - at, 64) == masks.first_set_bit(newlines)
  prove every k in 0..64 {
    has_bit(newlines ^ (newlines -% 1), k) == (k <= masks.first_set_bit(newlines))
  }
}

proof fn first_bit_is_next_edge(line: Line, at: Int, from: Int, end: Int, bits: u64) {
  spec (first, count) = (at + masks.first_set_bit(bits), line.edges_before(from))

  require line.start <= at <= from <= end <= min(at + 64, line.text.size),
    marks_edges(line, at, from, end, bits)

  claim if bits == 0 {
    line.edges_before(end) == count
  } else {
    from <= first < end
      and first == line.edge(count)
      and line.edges_before(first + 1) == count + 1
      and line.edges_before(end) > count
      and marks_edges(line, at, first + 1, end, masks.clear_first_set_bit(bits))
  }

  fields.no_edge_between(line, from, min(first, end))
  if bits != 0 {
    fields.edges_around(line, first)
    prove every place in first + 1..=end { line.edges_before(place) > count }
  }
}

proof fn ones_count_edges(line: Line, at: Int, from: Int, end: Int, bits: u64) {
  require line.start <= at <= from <= end <= min(at + 64, line.text.size),
    marks_edges(line, at, from, end, bits)
  decreases end - from
  claim line.edges_before(end) == line.edges_before(from) + bits.count_ones()

  first_bit_is_next_edge(line, at, from, end, bits)
  if bits != 0 {
    ones_count_edges(
      line,
      at,
      at + masks.first_set_bit(bits) + 1,
      end,
      masks.clear_first_set_bit(bits),
    )
    prove bits.count_ones() == (bits & (bits -% 1)).count_ones() + 1
  }
}

spec fn digit_in(word: u64, size: Int, k: Int) -> Int {
  require 0 <= k < 8

  if k < size { Int(byte_of(word, k)) - 48 } else { 0 }
}

// The word begins with a field of this size, whose value to six places is `value`.
spec fn is_read(word: u64, size: Int, value: Int) -> Bool {
  if size == 2 and byte_of(word, 0) == 'N' and byte_of(word, 1) == 'A' { return value == -1 }
  if size == 1 and byte_of(word, 0) == '.' { return value == -1 }

  (every k in 0..8 {
    k >= size or if k == 1 { byte_of(word, k) == '.' } else { '0' <= byte_of(word, k) <= '9' }
  })
    and value
      == 1_000_000 * digit_in(word, size, 0)
        + 100_000 * digit_in(word, size, 2)
        + 10_000 * digit_in(word, size, 3)
        + 1000 * digit_in(word, size, 4)
        + 100 * digit_in(word, size, 5)
        + 10 * digit_in(word, size, 6)
        + digit_in(word, size, 7)
}

proof fn word_has_digits(word: u64, size: Int, in_field: u64) {
  spec digits = ((word & in_field) ^ zero_word) & in_field
  spec moved = (digits & ~0xff) | ((digits & 0xff) <<% 8)

  require size < 1 or in_field == u64.max_value() >> (8 * (8 - min(size, 8)))

  claim if size > 0 and (((digits +% digit_limits) | digits) & top_bits) == 0 {
    (every k in 0..8 { byte_of(moved, k) <= 9 })
      and byte_of(moved, 0) == 0
      and byte_of(moved, 1) == digit_in(word, size, 0)
      and (size < 2 or byte_of(word, 1) == '.')
      and (every k in 2..8 { byte_of(moved, k) == digit_in(word, size, k) })
  }
}

proof fn word_gives_frequency(text: [u8], start: Int, size: Int, value: Int) {
  require 0 <= start, 0 < size, start + max(size, 8) <= text.size <= 1 << 48
  require is_read(text.load_le64(start), size, value)

  spec rounded = value + Int(size > 8 and text[start + 8] >= '5')
  claim if (every at in start + 8..start + size { text[at].is_digit() }) and rounded <= scale {
    plain.frequency_of(text[start..start + size]) is some(found) and found == rounded
  }
}
