// Adds up a tile of ordinary lines. `layout` checks them all, and only the complete sites are read.
//
// Each stage is a short loop over the whole tile, with no branch on what a field holds.
part proofs/tile_ends, proofs/tile_values, proofs/tile_blocks

import masks
import ./bit_rows { no_bits, row_of, row_words }
import ./blocks { BlockSize, RunSize, Setup, SiteColumns, Tally }
import ./frequency
import ./layout { Layout, TileSize, marks_margin, max_tile_bytes, max_words }
import ./plain { Figure }
import ./proofs/edges { Line }
import ./proofs/ordinary { ends_before, line_at, mark_on, site_on }
import ./proofs/scanning { is_complete_end, is_value_mark }
import ./rows { Position, Site }
import ./sums { max_run, scale }

// Whole words are loaded around a tile, so it's passed with this many bytes before it, the last of
// which is a newline, and with enough of any bytes after it to make `padded_tile_bytes`.
pub const margin = 384
pub const padded_tile_bytes = margin + max_tile_bytes + 64

type Offset = Int where 0 <= it < max_tile_bytes

const in_each_quarter: u64 = 0x0001_0001_0001_0001

// This is enough for any row's offsets, so that one guard covers them all.
const ends_slack = 2 * 64 * row_words

// Words are converted this many at a time.
const lanes = 16

// A site's label is the bytes that end with its damage mark, and usually hold the newline before
// the site, its chromosome and its position.
const label_bytes = 32
type Label = [u8; label_bytes]

// Scratch space, with an item for each complete site.
pub type TileReader {
  tile: ProofOnly<List<u8>> = proof_only([]),  // The lines that are being added.
  layout: Layout = Layout.new(),
  packed_ends: [u64; max_words] = [0; max_words],
  ends: [u8; 2 * max_run + ends_slack] = [0; 2 * max_run + ends_slack],  // Each offset is a u16.
  frequency_words: [[u64; max_run + lanes]; 4] = [[0; max_run + lanes]; 4],
  position_words: [u64; max_run] = [0; max_run],
  sites: SiteColumns = SiteColumns {},
}

pub inline fn TileReader.new() -> TileReader { TileReader {} }

// Adds the sites in `text[margin..margin + size]`, and returns the number of lines. If any line is
// unusual, it adds nothing and returns none.
pub fn TileReader.add(edit self, text: [u8], size: TileSize, edit tally: Tally) -> Int? {
  require text.size >= padded_tile_bytes, text[margin + size - 1] == '\n'
  spec tile = text[margin..margin + size]
  proved require text[margin - 1] == '\n', plain.is_for_tiles(tally.setup())
  claim tally.setup() == (old tally).setup()
  claim if result is some(lines) {
    plain.first_bad_line(tile, 4) is none and lines == plain.newlines_in(tile)
  }

  claim every figure: Figure {
    tally.figure(figure)
      == (old tally).figure(figure)
        + if result is none { 0 } else { plain.figure_of(tile, figure, tally.setup()) }
  }

  @tile = proof_only(tile)
  lines = try @layout.check(text[margin..], size)
  count = try @list_ends(size)
  if count > 0 {
    (first_label, differences) = try @gather(text, count)
    spec gathered = self
    @convert(count)
    prove every site in 0..count { @has_site(site) } by {
      words_give_site(gathered, self, text, site)
    }

    if not @add_together(text, count, first_label, differences, edit tally) {
      @add_singly(text, count, edit tally)
    }
  }

  proof listed_sites_give_the_figures(self, count, tally.setup())
  tally.add_incomplete(lines - count)
  lines
}

// Lists the newlines of the complete sites, and returns how many there are. It returns none if a
// word has more than four, which takes a run of the very shortest lines.
simd fn TileReader.list_ends(edit self, size: TileSize) -> RunSize? {
  proved require @layout.describes(@tile), @tile.size == size
  claim if result is some(count) {
    count == ends_before(@tile, size).size and lists_ends(@ends, count, @tile)
  }

  rows = layout.rows_in(size)

  // Each word's first four offsets are packed into one word, whether it has that many or not.
  var left_over = no_bits, starts = row_of(k => u64(64 * k) * in_each_quarter)
  for row in 0..rows {
    invariant every k in 0..row_words { starts[k] == 64 * (row * row_words + k) * in_each_quarter }
    invariant every word in 0..row * row_words {
      @packed_ends[word] == packed_offsets(@layout.complete_ends[word], word, 4)
    }

    invariant if every k in 0..row_words { left_over[k] == 0 } {
      every word in 0..row * row_words { without_first(@layout.complete_ends[word], 4) == 0 }
    }

    var bits = row_of(k => @layout.complete_ends[row * row_words + k]), packed = copy starts
    spec ends = bits
    for quarter in 0..4 {
      invariant every k in 0..row_words {
        bits[k] == without_first(ends[k], quarter)
          and packed[k] == packed_offsets(ends[k], row * row_words + k, quarter)
      }

      for k in 0..row_words {
        packed[k] +%= u64((~bits[k] & (bits[k] -% 1)).count_ones()) <<% (16 * quarter)
        bits[k] &= bits[k] -% 1
      }
    }

    prove every word in row * row_words..(row + 1) * row_words {
      bits[word - row * row_words] == without_first(@layout.complete_ends[word], 4)
    }

    for k in 0..row_words { left_over[k] |= bits[k] }
    for k in 0..row_words { starts[k] +%= 64 * row_words * in_each_quarter }
    for k in 0..row_words { @packed_ends[row * row_words + k] = packed[k] }
  }

  if bit_rows.has_any(left_over) { return none }

  // Each store overwrites the unused offsets of the one before.
  var count: Size = 0
  for row in 0..rows {
    invariant count == ends_before(@tile, 64 * row * row_words).size
      and lists_ends(@ends, count, @tile)

    spec tile = @tile
    edit room = @ends[2 * count..2 * count + ends_slack]
    var found = 0
    for k in 0..row_words {
      invariant 0 <= found <= 4 * k
        and count + found == ends_before(tile, 64 * (row * row_words + k)).size
      invariant every site in 0..found { is_end_of(tile, count + site, offset_at(room, site)) }

      proof packed_offsets_are_ends(@layout, tile, row * row_words + k)
      spec before = room
      room.store_le64(2 * found, @packed_ends[row * row_words + k])
      proof store_adds_offsets(before, room, found, @packed_ends[row * row_words + k])
      found += @layout.complete_ends[row * row_words + k].count_ones()
    }

    count += found
  }

  proof ordinary.no_end_between(@tile, size, 64 * rows * row_words)
  count
}

inline fn TileReader.end_of(self, site: Size) -> Offset {
  claim 2 * site + 2 <= @ends.size and result == offset_at(@ends, site)

  Int(@ends.load_le16(2 * site))
}

// The value marks of the 57 or more bytes that end at `last`, whose own is the top bit.
inline fn TileReader.marks_up_to(self, last: Int) -> u64 {
  claim if @layout.describes(@tile) and last < @tile.size { has_marks(result, @tile, last) } by {
    loaded_marks(@layout, @tile, last)
  }

  @layout.value_marks.load_le64(marks_margin - 7 + (last >> 3)) <<% (~last & 7)
}

// Returns where a site's five value marks are in the padded text, by working back from its newline.
// The Int is at least 64 if any of them was out of reach.
inline fn TileReader.find_marks(self, end: Offset) -> ([Int; 5], Int) {
  spec line = line_at(@tile, end)
  proved require @layout.describes(@tile), is_complete_end(@tile, end)
  claim result.1 >= 0
  claim if result.1 < 64 {
    every mark in 0..5 { result.0[mark] == margin + mark_on(line, mark) }
  }

  proof ordinary.complete_end_ends_a_line(@tile, end)
  var marks = [0; 5], at: Int = end + 1, bits: u64 = 0, gaps = 0
  spec var is_found = true
  for k in reverse 0..5 {
    invariant gaps >= 0 and at <= end + 1
    invariant is_found or gaps >= 64 or (bits == 0 and k is 4 | 2 | 1)
    invariant if is_found {
      at == (if k == 5 { end + 1 } else { mark_on(line, k) })
        and has_marks(bits, @tile, at - 1)
        and every mark in k..5 { marks[mark] == margin + mark_on(line, mark) }
    }

    if k == 4 or k == 2 { bits = @marks_up_to(at - 1) }
    proof if is_found { top_bit_is_mark(line, k, at, bits) }
    spec is_found = is_found and bits != 0
    gap = bits.leading_zeros()
    (at, bits) = (at - gap - 1, (bits <<% 1) <<% (gap & 63))
    marks[k] = margin + at
    if k == 3 or k == 0 { gaps |= gap }
  }

  (marks, gaps)
}

inline fn label_at(text: [u8], damage_at: Int) -> Label {
  var label = [u8(0); label_bytes]
  for k in 0..label_bytes { label[k] = text[damage_at + 1 - label_bytes + k] }
  label
}

// Copies a word of each field into its column. A position's is big-endian, so that it sorts as the
// number does. It returns the first site's label, and the bits in which any other's differs from
// it, or none if a site's fields are too long.
simd fn TileReader.gather(edit self, text: [u8], count: RunSize) -> (Label, Label)? {
  require text.size >= padded_tile_bytes
  proved require count > 0, @layout.describes(@tile), lists_ends(@ends, count, @tile)
  claim if result is some((first_label, differences)) {
    is_label(first_label, text, @line(0)) and every site in 0..count {
      @has_words(text, site) and is_like_label(first_label, differences, text, @line(site))
    }
  }

  first_label = label_at(text, @find_marks(@end_of(0)).0[0])
  var differences = [u8(0); label_bytes], all_gaps = 0
  for site in 0..count {
    invariant all_gaps >= 0
    invariant if all_gaps < 64 and site > 0 { is_label(first_label, text, @line(0)) }
    invariant if all_gaps < 64 {
      every done in 0..site { @has_words(text, done) }
    }

    invariant if all_gaps < 64 {
      every done in 0..site { is_like_label(first_label, differences, text, @line(done)) }
    }

    (marks, gaps) = @find_marks(@end_of(site))
    all_gaps |= gaps
    for column in 0..4 {
      @frequency_words[column][site] = text.load_le64(marks[column + 1])
    }

    @position_words[site] = text.load_be64(marks[0] - 9)
    @sites.is_damage_prone[site] = (text[marks[0]] & 1) != 0
    label = label_at(text, marks[0])
    for k in 0..label_bytes { differences[k] |= label[k] ^ first_label[k] }
  }

  if all_gaps < 64 { (first_label, differences) } else { none }
}

simd fn TileReader.convert(edit self, count: RunSize) {
  claim every site in 0..count {
    @sites.is_damage_prone[site] == (old @sites.is_damage_prone)[site] and every column in 0..4 {
      is_value_of((old @frequency_words)[column][site], @sites.frequencies[column][site])
    }
  }

  // The last row is filled out, so that it holds nothing from an earlier tile.
  for column in 0..4 {
    invariant every each in 0..4 {
      every site in 0..count {
        @frequency_words[each][site] == (old @frequency_words)[each][site]
      }
    }

    for k in 0..lanes { @frequency_words[column][count + k] = 0 }
  }

  var highest = [u32(0); lanes]
  for row in 0..(count + lanes - 1) / lanes {
    for column in 0..4 {
      invariant every each in 0..4 {
        every site in 0..(row + Int(each < column)) * lanes {
          is_value_of(@frequency_words[each][site], @sites.frequencies[each][site])
        }
      }

      values = millionths(k => @frequency_words[column][row * lanes + k])
      for k in 0..lanes { highest[k] = max(highest[k], values[k]) }
      for k in 0..lanes {
        @sites.frequencies[column][row * lanes + k] = i32(min(values[k], scale))
      }
    }
  }

  // `min` hides nothing, because of this test. It's much faster than a guard on each row.
  if highest.any(value => value > scale) { panic("a frequency above 1 passed the layout's check") }
}

// Reads frequencies from the words at their value marks. Each begins with a decimal point, with a
// 1, or with the space after a 0. So its first byte is its units, and it has room for seven places.
inline fn millionths(word: fn(masks.Lane16) -> u64) -> [u32; lanes] {
  claim every k in 0..lanes {
    if has_digits(word(k)) { result[k] == rounded_digits(word(k)) }
  }

  var bytes = [u8(0); 8 * lanes], spaces = [u8(0); 8 * lanes], digits = [u8(0); 8 * lanes]
  for k in 0..lanes {
    invariant every done in 0..k { bytes.load_le64(8 * done) == word(done) }

    bytes.store_le64(8 * k, word(k))
  }

  spec words = bytes

  // A point or a space counts as a zero, and so does all that follows the first space.
  for k in 0..8 * lanes { spaces[k] = u8(' ' + 1).saturating_sub(bytes[k]) }
  for k in 0..8 * lanes { digits[k] = bytes[k].saturating_sub('0') }
  for k in 0..lanes {
    invariant every done in 0..k {
      bytes.load_le64(8 * done) == digits.load_le64(8 * done) & (spaces.load_le64(8 * done) -% 1)
    }

    bytes.store_le64(8 * k, digits.load_le64(8 * k) & (spaces.load_le64(8 * k) -% 1))
  }

  prove every k in 0..lanes {
    every place in 0..8 { bytes[8 * k + place] == digit_in(word(k), place) }
  } by {
    digits_are_masked(words, spaces, digits, bytes, 8 * k)
  }

  // Neighbors are joined three times over, to make 4 numbers, then 2, and then 1.
  var pairs = [i16(0); 4 * lanes], halves = [i32(0); 2 * lanes], values = [u32(0); lanes]
  for k in 0..4 * lanes {
    invariant every done in 0..k {
      is_pair(pairs[done], bytes[2 * done], bytes[2 * done + 1], done % 4 == 3)
    }

    two = bytes.load_le16(2 * k)
    proof pair_is_joined(two, bytes[2 * k], bytes[2 * k + 1], k)
    pairs[k] = i16(((two *% pair_factors[k]) +% pair_offsets[k]) >> Int(pair_shifts[k]))
  }

  for k in 0..2 * lanes {
    halves[k] = i32(pairs[2 * k]) * (if k % 2 == 0 { 100 } else { 10 }) + i32(pairs[2 * k + 1])
  }

  for k in 0..lanes { values[k] = u32(halves[2 * k] * 1000 + halves[2 * k + 1]) }
  prove every k in 0..lanes {
    if has_digits(word(k)) { values[k] == rounded_digits(word(k)) }
  } by {
    prove is_pair(pairs[4 * k], bytes[8 * k], bytes[8 * k + 1], false)
    prove is_pair(pairs[4 * k + 1], bytes[8 * k + 2], bytes[8 * k + 3], false)
    prove is_pair(pairs[4 * k + 2], bytes[8 * k + 4], bytes[8 * k + 5], false)
    prove is_pair(pairs[4 * k + 3], bytes[8 * k + 6], bytes[8 * k + 7], true)
  }

  values
}

// These make 10a + b from the digits a and b. From a word's last two they make (8a + b + 3) / 8,
// which is a, rounded up if b is 5 or more.
const pair_factors: [u16; 4 * lanes] = for_each_word(u16(0x0a01), 0x0801)
const pair_offsets: [u16; 4 * lanes] = for_each_word(u16(0), 0x0300)
const pair_shifts: [Shift; 4 * lanes] = for_each_word<Shift>(8, 11)
type Shift = u16 where 8 <= it <= 11

fn for_each_word<T: Plain>(first_three: T, last: T) -> [T; 4 * lanes] {
  var row = [first_three; 4 * lanes]
  for k in 0..lanes { row[4 * k + 3] = last }
  row
}

// Adds the sites in one go if they're all in the same block, as they nearly always are in a sorted
// table. Their labels show that, if they only differ in the last eight digits of their positions.
fn TileReader.add_together(
  self,
  text: [u8],
  count: RunSize,
  first_label: Label,
  differences: Label,
  edit tally: Tally,
) -> Bool {
  proved require count > 0, @has_sites(text, count), is_label(first_label, text, @line(0))
  proved require every site in 0..count {
    @position_words[site] == position_word(text, @line(site))
      and is_like_label(first_label, differences, text, @line(site))
  }

  claim tally.setup() == (old tally).setup()
  claim every figure: Figure {
    tally.figure(figure)
      == (old tally).figure(figure) + if result { @shares(count, figure, tally.setup()) } else { 0 }
  }

  newline = first_label.find_last('\n') else return false
  position_end = label_bytes - 2
  if not first_label[position_end - 1].is_digit() { return false }

  (chromosome, position) = @place_of(text, 0)
  digits = min(u64(position).ilog10() + 1, 8)
  if differences[newline..position_end - digits].any(bits => bits != 0)
      or differences[position_end - digits..position_end].any(bits => bits > 0xf) {
    return false
  }

  mask = u64.max_value() >> (64 - 8 * digits)
  (low, high) = range_of(@position_words[..count], mask)
  start = position - position % 100_000_000
  prove every site in 0..count {
    word = @position_words[site] & mask
    is_number(word, digits)
      and site_on(@line(site)).chromosome == chromosome
      and site_on(@line(site)).position == start + number_of(word)
  } by {
    like_label_gives_place(text, @line(0), @line(site), first_label, differences, newline, digits)
  }

  prove every site in 0..count {
    start + number_of(low) <= site_on(@line(site)).position <= start + number_of(high)
  } by {
    numbers_sort_as_words(low, @position_words[site] & mask, digits)
    numbers_sort_as_words(@position_words[site] & mask, high, digits)
  }

  proof stretch_is_in_one_block(
    self,
    count,
    chromosome,
    start + number_of(low),
    start + number_of(high),
    tally.setup(),
  )
  tally.add_stretch(chromosome, start + number_in(low), start + number_in(high), @sites, count)
}

// The least and greatest of the masked words.
simd fn range_of(words: [u64], mask: u64) -> (u64, u64) {
  claim every word in words { result.0 <= (word & mask) <= result.1 }
  claim words.is_empty() or (is_masked(result.0, words, mask) and is_masked(result.1, words, mask))

  var lows = [u64.max_value(); row_words], highs = no_bits
  for row in 0..words.size / row_words {
    invariant every at in 0..row * row_words {
      lows[at % row_words] <= (words[at] & mask) <= highs[at % row_words]
    }

    for k in 0..row_words {
      invariant every at in 0..row * row_words + k {
        lows[at % row_words] <= (words[at] & mask) <= highs[at % row_words]
      }

      invariant every lane in 0..row_words { are_candidates(lows[lane], highs[lane], words, mask) }

      word = words[row * row_words + k] & mask
      (lows[k], highs[k]) = (min(lows[k], word), max(highs[k], word))
    }
  }

  var low = u64.max_value(), high: u64 = 0
  for k in 0..row_words {
    invariant are_candidates(low, high, words, mask)
    invariant every lane in 0..k { low <= lows[lane] and highs[lane] <= high }

    (low, high) = (min(low, lows[k]), max(high, highs[k]))
  }

  for word in words.last_items(row_words) {
    invariant are_candidates(low, high, words, mask)

    (low, high) = (min(low, word & mask), max(high, word & mask))
  }

  (low, high)
}

// Reads a big-endian word of digits, which may begin with zero bytes.
fn number_in(word: u64) -> Int {
  claim result == number_of(word)

  var number = 0
  for byte in word.be_bytes() { number = 10 * number + Int(byte & 0xf) }
  number
}

fn TileReader.add_singly(self, text: [u8], count: RunSize, edit tally: Tally) {
  proved require @has_sites(text, count)
  claim tally.setup() == (old tally).setup()
  claim every figure: Figure {
    tally.figure(figure) == (old tally).figure(figure) + @shares(count, figure, tally.setup())
  }

  columns = @sites.frequencies
  for site in 0..count {
    invariant tally.setup() == (old tally).setup()
    invariant every figure: Figure {
      tally.figure(figure) == (old tally).figure(figure) + @shares(site, figure, tally.setup())
    }

    (chromosome, position) = @place_of(text, site)
    frequencies = [columns[0][site], columns[1][site], columns[2][site], columns[3][site]]
    is_damage_prone = @sites.is_damage_prone[site]
    tally.add(Site { chromosome, position, is_damage_prone }, frequencies)
  }
}

// A complete site's chromosome and position.
fn TileReader.place_of(self, text: [u8], site: Size) -> ([u8], Position) {
  proved require site < max_run,
    is_padded(text, @tile),
    scanning.is_ordinary(@tile),
    is_complete_end(@tile, offset_at(@ends, site))
  claim result.0 == site_on(@line(site)).chromosome and result.1 == site_on(@line(site)).position

  proof line_is_cut_out(text, @tile, offset_at(@ends, site))
  var fields =
    (text[..margin + @end_of(site)].cut_last('\n').1 else panic("a tile follows a newline")).words()
  chromosome = fields.next() else panic("the line was checked")
  (chromosome, fields.next()?.parse_digits(10) else panic("the line was checked"))
}
