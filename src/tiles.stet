// Adds up a tile of ordinary lines. `layout` checks them all, and only the complete sites are read.
//
// Each stage is a short loop over the whole tile, with no branch on what a field holds.
import masks
import ./blocks { RunSize, SiteColumns, Tally }
import ./layout { Layout, TileSize, marks_margin, max_tile_bytes }
import ./rows { Position, Site }
import ./sums { max_run, scale }

// Whole words are loaded around a tile, so it's passed with this many bytes before it, the last of
// which is a newline, and with enough of any bytes after it to make `padded_tile_bytes`.
pub const margin = 384
pub const padded_tile_bytes = margin + max_tile_bytes + 64

type Offset = Int where 0 <= it < max_tile_bytes + 64

// Words are converted this many at a time.
const lanes = 16

// A site's label is the bytes that end with its damage mark, and usually hold the newline before
// the site, its chromosome and its position.
const label_bytes = 32
type Label = [u8; label_bytes]

// Scratch space, with an item for each complete site.
pub type TileReader {
  layout: Layout = Layout.new(),
  ends: [Offset; max_run + 4] = [0; max_run + 4],
  frequency_words: [[u64; max_run]; 4] = [[0; max_run]; 4],
  position_words: [u64; max_run] = [0; max_run],
  sites: SiteColumns = SiteColumns {},
}

pub fn TileReader.new() -> TileReader { TileReader {} }

// Adds the sites in `text[margin..margin + size]`, and returns the number of lines. If any line is
// unusual, it adds nothing and returns none.
pub fn TileReader.add(edit self, text: [u8], size: TileSize, edit tally: Tally) -> Int? {
  require text.size >= padded_tile_bytes

  lines = try @layout.check(text[margin..], size)
  count = @list_ends(size)
  if count > 0 {
    (first_label, differences) = try @gather(text, count)
    @convert(count)
    if not @add_together(text, count, first_label, differences, edit tally) {
      @add_singly(text, count, edit tally)
    }
  }

  tally.add_incomplete(lines - count)
  lines
}

// Lists the newlines of the complete sites, and returns how many there are.
simd fn TileReader.list_ends(edit self, size: TileSize) -> RunSize {
  var count: Size = 0
  for word in 0..(size + 63) / 64 {
    var bits = @layout.complete_ends[word]
    total = count + bits.count_ones()

    // A word seldom has more than three, so that many are written whether it has them or not.
    edit places = @ends[count..count + 3]
    for k in 0..3 {
      places[k] = 64 * word + masks.first_set_bit(bits)
      bits = masks.clear_first_set_bit(bits)
    }

    while bits != 0 {
      @ends[total - bits.count_ones()] = 64 * word + masks.first_set_bit(bits)
      bits = masks.clear_first_set_bit(bits)
    }

    count = total
  }

  count
}

// The value marks of the 57 or more bytes that end at `last`, whose own is the top bit.
inline fn TileReader.marks_up_to(self, last: Int) -> u64 {
  @layout.value_marks.load_le64(marks_margin - 7 + (last >> 3)) <<% (~last & 7)
}

// Returns where a site's five value marks are in the padded text, by working back from its newline.
// The Int is at least 64 if any of them was out of reach.
inline fn TileReader.find_marks(self, end: Offset) -> ([Int; 5], Int) {
  var marks = [0; 5], at: Int = end + 1, bits: u64 = 0, gaps = 0
  for k in reverse 0..5 {
    if k == 4 or k == 2 { bits = @marks_up_to(at - 1) }
    gap = bits.leading_zeros()
    (at, bits) = (at - gap - 1, (bits <<% 1) <<% (gap & 63))
    marks[k] = margin + at
    if k == 3 or k == 0 { gaps |= gap }
  }

  (marks, gaps)
}

inline fn label_at(text: [u8], damage_at: Int) -> Label {
  var label = [u8(0); label_bytes]
  for k in 0..label_bytes { label[k] = text[damage_at + 1 - label_bytes + k] }
  label
}

// Copies a word of each field into its column. It returns the first site's label, and the bits in
// which any other's differs from it, or none if a site's fields are too long.
simd fn TileReader.gather(edit self, text: [u8], count: RunSize) -> (Label, Label)? {
  require text.size >= padded_tile_bytes

  first_label = label_at(text, @find_marks(@ends[0]).0[0])
  var differences = [u8(0); label_bytes], all_gaps = 0
  for site in 0..count {
    (marks, gaps) = @find_marks(@ends[site])
    all_gaps |= gaps
    for column in 0..4 {
      @frequency_words[column][site] = text.load_le64(marks[column + 1])
    }

    @position_words[site] = text.load_le64(marks[0] - 9)
    @sites.is_damage_prone[site] = (text[marks[0]] & 1) != 0
    label = label_at(text, marks[0])
    for k in 0..label_bytes { differences[k] |= label[k] ^ first_label[k] }
  }

  if all_gaps < 64 { (first_label, differences) } else { none }
}

simd fn TileReader.convert(edit self, count: RunSize) {
  for column in 0..4 {
    edit words = @frequency_words[column]
    words[count..count.round_up(lanes)].fill(0)
    for row in 0..(count + lanes - 1) / lanes {
      var values = [i32(0); lanes]
      for k in 0..lanes { values[k] = millionths(words[row * lanes + k]) }
      for k in 0..lanes { @sites.frequencies[column][row * lanes + k] = values[k] }
    }
  }
}

// Reads a frequency from the word at its value mark. That begins with a decimal point, with a 1, or
// with the space after a 0. The word has room for seven places, and the last decides the rounding.
inline fn millionths(word: u64) -> i32 {
  // Of the bytes that can be in the word, only digits have this bit.
  non_digits = (~word & 0x1010_1010_1010_1000) >> 4
  digits = word & 0x0f0f_0f0f_0f0f_0f01 & (non_digits -% 1) & ~non_digits
  i32((eight_digits(if (word & 0xff) > 0x20 { digits } else { 0 }) + 5) / 10)
}

// The number whose decimal digits are a word's bytes, lowest byte first.
inline fn eight_digits(digits: u64) -> u32 {
  pairs = ((digits *% 10) +% (digits >> 8)) & 0x00ff_00ff_00ff_00ff
  fours = ((pairs *% 100) +% (pairs >> 16)) & 0x0000_ffff_0000_ffff
  u32((fours & 0xffff) * 10_000 + (fours >> 32))
}

// Adds the sites in one go if they're all in the same block, as they nearly always are in a sorted
// table. Their labels show that, if they only differ in the last eight digits of their positions.
fn TileReader.add_together(
  self,
  text: [u8],
  count: RunSize,
  first_label: Label,
  differences: Label,
  edit tally: Tally,
) -> Bool {
  newline = first_label.find_last('\n') else return false
  position_end = label_bytes - 2
  if not first_label[position_end - 1].is_digit() { return false }

  (chromosome, position) = @place_of(text, 0)
  digits = min(u64(position).ilog10() + 1, 8)
  if differences[newline..position_end - digits].any(bits => bits != 0)
      or differences[position_end - digits..position_end].any(bits => bits > 0xf) {
    return false
  }

  (low, high) = range_of(@position_words[..count], u64(0x0f0f_0f0f_0f0f_0f0f) <<% (64 - 8 * digits))
  start = position - position % 100_000_000
  tally.add_stretch(chromosome, start + low, start + high, @sites, count)
}

// The least and greatest of the numbers in the words' masked digits.
simd fn range_of(words: [u64], digit_mask: u64) -> (Int, Int) {
  var low = u32.max_value(), high: u32 = 0
  for word in words {
    number = eight_digits(word & digit_mask)
    (low, high) = (min(low, number), max(high, number))
  }

  (Int(low), Int(high))
}

fn TileReader.add_singly(self, text: [u8], count: RunSize, edit tally: Tally) {
  columns = @sites.frequencies
  for site in 0..count {
    (chromosome, position) = @place_of(text, site)
    tally.add(Site {
      chromosome,
      position,
      is_damage_prone: @sites.is_damage_prone[site],
      frequencies: [columns[0][site], columns[1][site], columns[2][site], columns[3][site]],
    })
  }
}

// A complete site's chromosome and position.
fn TileReader.place_of(self, text: [u8], site: Size) -> ([u8], Position) {
  var fields =
    (text[..margin + @ends[site]].cut_last('\n').1 else panic("a tile follows a newline")).words()
  chromosome = fields.next() else panic("the line was checked")
  (chromosome, fields.next()?.parse_digits(10) else panic("the line was checked"))
}
