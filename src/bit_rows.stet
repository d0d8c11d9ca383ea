// Arithmetic on a long string of bits, which has a bit for each byte of a text, a row at a time.
//
// The first byte has the lowest bit of the first word. What spills from one row into the next is
// kept in a `carry`, so each place that calls one of these needs a carry of its own.
part proofs/bit_rows

pub const row_words = 8

pub type Row = [u64; row_words]
pub type Lane = Int where 0 <= it < row_words

pub const no_bits: Row = [0; row_words]

// The carry that acts as a mark just before the text's first byte.
pub const mark_before_start: Row = [0, 0, 0, 0, 0, 0, 0, 1]

pub inline fn row_of(word: fn(Lane) -> u64) -> Row {
  claim every k in 0..row_words { result[k] == word(k) }

  var row = no_bits
  for k in 0..row_words { row[k] = word(k) }
  row
}

pub inline fn has_any(row: Row) -> Bool {
  claim result or every k in 0..row_words { row[k] == 0 }

  var bits: u64 = 0
  for k in 0..row_words { bits |= row[k] }
  bits != 0
}

// Moves each mark on by one byte.
pub inline fn next_byte(marks: Row, edit carry: Row) -> Row {
  claim every k in 0..row_words {
    chain = shifting(marks[k], carry_into(k, old carry, carry))
    result[k] == chain.before and carry[k] == chain.carry
  }

  spilled = pass_on(row_of(k => marks[k] >> 63), edit carry)
  row_of(k => (marks[k] <<% 1) | spilled[k])
}

// Subtracts one string from another that has no bit in common with it. For each mark, that clears
// the first stop after it, and a single mark also sets the bits from itself up to that stop.
//
// A borrow only reaches the next word. If that has neither a stop nor a mark, all of its bits are
// set, and the borrow is lost.
pub inline fn subtract(stops: Row, marks: Row, edit carry: Row) -> Row {
  claim every k in 0..row_words {
    chain = borrowing(stops[k], marks[k], carry_into(k, old carry, carry))
    result[k] == stops[k] ^ marks[k] ^ chain.before and carry[k] == chain.carry
  }

  difference = row_of(k => stops[k] -% marks[k])
  borrowed = pass_on(row_of(k => ((difference[k] | marks[k]) & ~stops[k]) >> 63), edit carry)
  row_of(k => difference[k] -% borrowed[k])
}

// Moves each mark on to the first stop after it, passing over any that are marked. A mark that
// would have to cross a whole word is lost.
pub inline fn next_stop(stops: Row, marks: Row, edit carry: Row) -> Row {
  claim every k in 0..row_words {
    (chain, found) = seeking(stops[k], marks[k], carry_into(k, old carry, carry))
    result[k] == found and carry[k] == chain.carry
  }

  unmarked = row_of(k => stops[k] & ~marks[k])
  difference = subtract(unmarked, marks, edit carry)
  row_of(k => unmarked[k] & ~difference[k])
}

// Gives each word the value of the word before it.
inline fn pass_on(row: Row, edit carry: Row) -> Row {
  moved = [carry[7], row[0], row[1], row[2], row[3], row[4], row[5], row[6]]
  carry = row
  moved
}

fn bits_at(places: [Int]) -> Row {
  var row = no_bits
  for place in places { row[place / 64] |= u64(1) << (place % 64) }
  row
}

test "marks move on by a byte, across words and rows" {
  var carry = mark_before_start
  expect next_byte(bits_at([5, 63, 511]), edit carry) == bits_at([0, 6, 64])
  expect next_byte(no_bits, edit carry) == bits_at([0])
  expect next_byte(no_bits, edit carry) == no_bits
}

test "marks move on to the next stop, across words and rows" {
  stops = bits_at([3, 9, 20, 70, 100, 500])
  var carry = mark_before_start
  expect next_stop(stops, bits_at([9, 60, 500]), edit carry) == bits_at([3, 20, 70])
  expect next_stop(stops, no_bits, edit carry) == bits_at([3])
}

test "a mark that would cross a whole word is lost" {
  var carry = no_bits
  expect next_stop(bits_at([128]), bits_at([63]), edit carry) == no_bits
}
