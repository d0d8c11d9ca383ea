// The layout's arithmetic, a word at a time. The code works on a row of these at once.
part of layout

spec data KindWords {
  in_field: u64,
  newline: u64,
  dot: u64,
  letter_n: u64,
  letter_a: u64,
  hash: u64,
  digit: u64,
  zero: u64,
  one: u64,
}

spec fn Kinds.lane(self, k: Lane) -> KindWords {
  KindWords {
    in_field: @in_field[k],
    newline: @newline[k],
    dot: @dot[k],
    letter_n: @letter_n[k],
    letter_a: @letter_a[k],
    hash: @hash[k],
    digit: @digit[k],
    zero: @zero[k],
    one: @one[k],
  }
}

type ClassBits = [[u64; max_words]; 4]

spec fn kinds_at(class_bits: ClassBits, word: Int) -> KindWords {
  require 0 <= word < max_words

  (ones, twos, fours, eights) =
    (class_bits[0][word], class_bits[1][word], class_bits[2][word], class_bits[3][word])
  (symbol, digit) = (~eights & fours, eights & ~fours)
  KindWords {
    in_field: eights | fours,
    newline: ~eights & ~fours & ones,
    dot: symbol & ~twos & ~ones,
    letter_n: symbol & ~twos & ones,
    letter_a: symbol & twos & ~ones,
    hash: symbol & twos & ones,
    digit,
    zero: digit & ~twos & ~ones,
    one: digit & ones,
  }
}

spec fn carries_into(k: Lane, before: [Row], after: [Row]) -> [u64] {
  require before.size == after.size
  claim result.size == after.size
  claim every chain in 0..after.size { result[chain] == carry_into(k, before[chain], after[chain]) }

  if k == 0 { before.map(carry => carry[7]) } else { after.map(carry => carry[k - 1]) }
}

spec data StartWords { chromosome: u64, position: u64, damage: u64, frequencies: u64 }

spec fn Fields.lane(self, k: Lane) -> StartWords {
  StartWords {
    chromosome: @chromosome[k],
    position: @position[k],
    damage: @damage[k],
    frequencies: @frequencies[k],
  }
}

spec data FieldWord { chains: [Chain; 9], stops: u64, starts: StartWords, faults: u64 }

spec fn field_word(bytes: KindWords, carries: [u64]) -> FieldWord {
  opaque

  require carries.size == 9

  after_field = shifting(bytes.in_field, carries[0])
  stops = (bytes.in_field & ~after_field.before) | bytes.newline
  (to_chromosome, chromosome) = seeking(stops, bytes.newline, carries[1])
  (to_position, position) = seeking(stops, chromosome, carries[2])
  (to_damage, damage) = seeking(stops, position, carries[3])
  (to_first, first) = seeking(stops, damage, carries[4])
  (to_second, second) = seeking(stops, first, carries[5])
  (to_third, third) = seeking(stops, second, carries[6])
  (to_fourth, fourth) = seeking(stops, third, carries[7])
  (to_end, end) = seeking(stops, fourth, carries[8])
  frequencies = first | second | third | fourth
  too_few = (chromosome | position | damage | frequencies) & bytes.newline
  FieldWord {
    chains: [
      after_field,
      to_chromosome,
      to_position,
      to_damage,
      to_first,
      to_second,
      to_third,
      to_fourth,
      to_end,
    ],
    stops,
    starts: StartWords { chromosome, position, damage, frequencies },
    faults: too_few | (end ^ bytes.newline) | (chromosome & bytes.hash),
  }
}

spec data ValueWord { chains: [Chain; 7], position_digits: u64, marks: u64, faults: u64 }

spec fn value_word(bytes: KindWords, fields: StartWords, carries: [u64]) -> ValueWord {
  opaque

  require carries.size == 7

  KindWords { in_field, dot, letter_n, letter_a, digit, zero, one, .. } = bytes
  starts = fields.frequencies
  name = borrowing(fields.position, fields.chromosome, carries[0])
  position = borrowing(fields.damage, fields.position, carries[1])
  after_zero = shifting(starts & zero, carries[2])
  after_one = shifting(starts & one, carries[3])
  after_n = shifting(starts & letter_n, carries[4])
  after_last = shifting(fields.damage | after_n.before | (starts & dot), carries[5])
  (zeros, after_zeros) = seeking(~zero, after_one.before & dot, carries[6])

  in_name = fields.position ^ fields.chromosome ^ name.before
  after_units = after_zero.before | after_one.before
  may_be_symbol = in_name | after_units | after_n.before | (starts & (letter_n | dot))
  stray_symbols = in_field & ~digit & ~may_be_symbol
  wrong_symbols = (after_units & in_field & ~dot) | (after_n.before & ~letter_a)
  too_large = (starts | fields.damage) & digit & ~zero & ~one
  too_long = (after_last.before | after_zeros) & in_field
  position_digits = (fields.damage ^ fields.position ^ position.before) & digit
  bad_position = (fields.position & zero) | (position_digits & (position_digits >> 9))
  ValueWord {
    chains: [name, position, after_zero, after_one, after_n, after_last, zeros],
    position_digits,
    marks: fields.damage | after_zero.before | (starts & one),
    faults: stray_symbols | wrong_symbols | too_large | too_long | bad_position,
  }
}

spec data Carries { fields: [u64; 9], values: [u64; 7], missing: u64 }

spec fn RowCarries.lane(self, k: Lane) -> Carries {
  RowCarries { fields, values, missing } = self
  Carries {
    fields: [
      fields[0][k],
      fields[1][k],
      fields[2][k],
      fields[3][k],
      fields[4][k],
      fields[5][k],
      fields[6][k],
      fields[7][k],
      fields[8][k],
    ],
    values: [
      values[0][k],
      values[1][k],
      values[2][k],
      values[3][k],
      values[4][k],
      values[5][k],
      values[6][k],
    ],
    missing: missing[k],
  }
}

spec fn RowCarries.into(self, k: Lane, earlier: RowCarries) -> Carries {
  if k == 0 { earlier.lane(7) } else { @lane(k - 1) }
}

spec data Word {
  bytes: KindWords,
  fields: FieldWord,
  values: ValueWord,
  missing: Chain,
  complete_ends: u64,
  faults: u64,
}

spec fn word_of(bytes: KindWords, carries: Carries) -> Word {
  fields = field_word(bytes, carries.fields)
  values = value_word(bytes, fields.starts, carries.values)
  marks = fields.starts.frequencies & ~bytes.digit
  missing = borrowing(bytes.newline, marks, carries.missing)
  kept = bytes.newline ^ marks ^ missing.before
  lost = if (bytes.newline | marks) == 0 { kept } else { 0 }
  Word {
    bytes,
    fields,
    values,
    missing,
    complete_ends: bytes.newline & kept,
    faults: fields.faults | values.faults | lost,
  }
}

spec fn Word.carries(self) -> Carries {
  (f, v) = (@fields.chains, @values.chains)
  Carries {
    fields: [
      f[0].carry,
      f[1].carry,
      f[2].carry,
      f[3].carry,
      f[4].carry,
      f[5].carry,
      f[6].carry,
      f[7].carry,
      f[8].carry,
    ],
    values: [v[0].carry, v[1].carry, v[2].carry, v[3].carry, v[4].carry, v[5].carry, v[6].carry],
    missing: @missing.carry,
  }
}

spec fn carries_at(class_bits: ClassBits, word: Int) -> Carries {
  opaque

  require 0 <= word <= max_words
  decreases word

  if word == 0 {
    return Carries { fields: [0, 1, 0, 0, 0, 0, 0, 0, 0], values: [0; 7], missing: 0 }
  }

  word_of(kinds_at(class_bits, word - 1), carries_at(class_bits, word - 1)).carries()
}

spec fn word_at(class_bits: ClassBits, word: Int) -> Word {
  opaque

  require 0 <= word < max_words

  word_of(kinds_at(class_bits, word), carries_at(class_bits, word))
}

spec fn newlines_before(class_bits: ClassBits, word: Int) -> Int {
  require 0 <= word <= max_words
  decreases word

  if word == 0 {
    0
  } else {
    newlines_before(class_bits, word - 1) + kinds_at(class_bits, word - 1).newline.count_ones()
  }
}

spec fn total_of(row: Row) -> Int {
  Int(row[0]) + row[1] + row[2] + row[3] + row[4] + row[5] + row[6] + row[7]
}

spec fn ones_in(row: Row) -> Int {
  row[0].count_ones()
    + row[1].count_ones()
    + row[2].count_ones()
    + row[3].count_ones()
    + row[4].count_ones()
    + row[5].count_ones()
    + row[6].count_ones()
    + row[7].count_ones()
}

proof fn lanes_are_words(
  class_bits: ClassBits,
  first_word: Int,
  bytes: Kinds,
  earlier: RowCarries,
  carries: RowCarries,
) {
  require 0 <= first_word <= max_words - row_words,
    earlier.lane(7) == carries_at(class_bits, first_word)
  require every k in 0..row_words { bytes.lane(k) == kinds_at(class_bits, first_word + k) }
  require every k in 0..row_words {
    carries.lane(k) == word_of(bytes.lane(k), carries.into(k, earlier)).carries()
  }

  claim carries.lane(7) == carries_at(class_bits, first_word + row_words)
  claim every k in 0..row_words {
    word_of(bytes.lane(k), carries.into(k, earlier)) == word_at(class_bits, first_word + k)
  }

  claim newlines_before(class_bits, first_word + row_words)
    == newlines_before(class_bits, first_word) + ones_in(bytes.newline)

  prove every k in 0..row_words {
    carries.lane(k) == carries_at(class_bits, first_word + k + 1)
  }
}

spec fn Layout.has_word(self, index: Int, word: Word) -> Bool {
  require 0 <= index < max_words

  @complete_ends[index] == word.complete_ends
    and @value_marks.load_le64(marks_margin + 8 * index) == word.values.marks
}

spec fn has_classes(class_bits: ClassBits, word: Int, text: [u8]) -> Bool {
  require 0 <= word < max_words

  every bit in 0..64 {
    class = class_of(byte_at(text, 64 * word + bit))
    has_bit(class_bits[0][word], bit) == ((class & 1) != 0)
      and has_bit(class_bits[1][word], bit) == ((class & 2) != 0)
      and has_bit(class_bits[2][word], bit) == ((class & 4) != 0)
      and has_bit(class_bits[3][word], bit) == ((class & 8) != 0)
  }
}
