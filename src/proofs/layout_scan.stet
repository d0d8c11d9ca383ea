// A tile's words have no fault only if the scan allows each of its bytes.
part of layout

spec fn KindWords.has_byte(self, bit: Int, byte: u8) -> Bool {
  has_bit(@in_field, bit) == not byte.is_space()
    and has_bit(@newline, bit) == (byte == '\n')
    and has_bit(@dot, bit) == (byte == '.')
    and has_bit(@letter_n, bit) == (byte == 'N')
    and has_bit(@letter_a, bit) == (byte == 'A')
    and has_bit(@hash, bit) == (byte == '#')
    and has_bit(@digit, bit) == byte.is_digit()
    and has_bit(@zero, bit) == (byte == '0')
    and has_bit(@one, bit) == (byte == '1')
}

// Which of a line's marks are on their way between two bytes.
spec fn is_seeking(scan: Scan, chain: Int) -> Bool {
  if chain == 0 { scan.place is not :gap } else { scan.fields == chain - 1 }
}

spec fn is_carrying(scan: Scan, chain: Int) -> Bool {
  match chain {
    0 => scan.fields == 1
    1 => scan.fields == 2
    2 => scan.place is :after_zero
    3 => scan.place is :after_one
    4 => scan.place is :after_n
    5 => scan.place is :ended
    else => scan.place is :zeros
  }
}

spec fn StartWords.stand_for(self, bit: Int, scan: Scan, byte: u8) -> Bool {
  is_start = scan.place is :gap and not byte.is_space()
  has_bit(@chromosome, bit) == (is_start and scan.fields == 0)
    and has_bit(@position, bit) == (is_start and scan.fields == 1)
    and has_bit(@damage, bit) == (is_start and scan.fields == 2)
    and has_bit(@frequencies, bit) == (is_start and scan.fields >= 3)
}

proof fn fields_are_scanned(bytes: KindWords, carries: [u64; 9], bit: Int, scan: Scan, byte: u8) {
  spec word = field_word(bytes, carries)

  require 0 <= bit < 64,
    0 <= scan.fields <= 7,
    bytes.has_byte(bit, byte),
    not has_bit(word.faults, bit)
  require every chain in 0..9 {
    has_bit(word.chains[chain].before, bit) == is_seeking(scan, chain)
  }

  claim word.starts.stand_for(bit, scan, byte)
  claim if byte == '\n' { scan.fields == 7 }
  claim if scan.place is :gap and not byte.is_space() {
    scan.fields < 7 and (scan.fields > 0 or byte != '#')
  }

  claim every chain in 0..9 {
    has_bit(word.chains[chain].after, bit) == is_seeking(scan.next(byte), chain)
  }

  c = word.chains
  prove has_bit(c[0].before, bit) == (scan.place is not :gap)
  prove has_bit(c[1].before, bit) == (scan.fields == 0),
    has_bit(c[2].before, bit) == (scan.fields == 1)
  prove has_bit(c[3].before, bit) == (scan.fields == 2),
    has_bit(c[4].before, bit) == (scan.fields == 3)
  prove has_bit(c[5].before, bit) == (scan.fields == 4),
    has_bit(c[6].before, bit) == (scan.fields == 5)
  prove has_bit(c[7].before, bit) == (scan.fields == 6),
    has_bit(c[8].before, bit) == (scan.fields == 7)
  prove has_bit(word.stops, bit) == (byte == '\n' or (scan.place is :gap and not byte.is_space()))
}

proof fn values_are_scanned(
  bytes: KindWords,
  starts: StartWords,
  carries: [u64; 7],
  bit: Int,
  scan: Scan,
  byte: u8,
) {
  spec word = value_word(bytes, starts, carries)

  require 0 <= bit < 64,
    0 <= scan.fields <= 7,
    bytes.has_byte(bit, byte),
    not has_bit(word.faults, bit)
  require every chain in 0..7 {
    has_bit(word.chains[chain].before, bit) == is_carrying(scan, chain)
  }

  require starts.stand_for(bit, scan, byte), byte != '\n' or scan.fields == 7
  require if scan.place is :gap and not byte.is_space() {
    scan.fields < 7 and (scan.fields > 0 or byte != '#')
  }

  claim scan.allows(byte)
  claim has_bit(word.marks, bit) == scan.is_value_mark(byte)
  claim has_bit(word.position_digits, bit) == scan.is_position_digit(byte)
  claim every chain in 0..7 {
    has_bit(word.chains[chain].after, bit) == is_carrying(scan.next(byte), chain)
  }

  c = word.chains
  prove has_bit(c[0].before, bit) == (scan.fields == 1),
    has_bit(c[1].before, bit) == (scan.fields == 2)
  prove has_bit(c[2].before, bit) == (scan.place is :after_zero),
    has_bit(c[3].before, bit) == (scan.place is :after_one)
  prove has_bit(c[4].before, bit) == (scan.place is :after_n),
    has_bit(c[5].before, bit) == (scan.place is :ended)
  prove has_bit(c[6].before, bit) == (scan.place is :zeros)
}

// A mark is only lost in a word that has no stop.
proof fn seeking_follows(stops: u64, marks: u64, carry_in: u64) {
  spec chain = seeking(stops, marks, carry_in).0
  spec found = seeking(stops, marks, carry_in).1

  require carry_in <= 1

  claim chain.follows(carry_in), (found & marks) == 0, (found & ~stops) == 0
  claim if (stops | marks) != 0 {
    chain.carry == chain.after >> 63
  } else {
    chain.carry == 0 and chain.after >> 63 == carry_in
  }

  claim if carry_in == 1 and stops != 0 { (found | marks) != 0 }

  unfold seeking(stops, marks, carry_in)
  bit_rows.borrows_follow(stops & ~marks, marks, carry_in)
}

proof fn fields_follow(bytes: KindWords, carries: [u64; 9]) {
  spec word = field_word(bytes, carries)
  spec starts = word.starts

  require every chain in 0..9 { carries[chain] <= 1 }

  claim every chain in 0..9 { word.chains[chain].follows(carries[chain]) }
  claim every chain in 0..9 {
    word.chains[chain].carry
      == if chain == 0 or word.stops != 0 { word.chains[chain].after >> 63 } else { 0 }
  }

  claim (starts.position & starts.chromosome) == 0, (starts.damage & starts.position) == 0
  claim if word.stops != 0 and carries[2] == 1 { (starts.position | starts.chromosome) != 0 }
  claim if word.stops != 0 and carries[3] == 1 { (starts.damage | starts.position) != 0 }
  claim if bytes.in_field == u64.max_value() and bytes.newline == 0 and carries[0] == 1 {
    word.stops == 0
  }

  claim if word.faults == 0 { (starts.frequencies & bytes.newline) == 0 }

  unfold field_word(bytes, carries)
  stops = word.stops
  first = seeking(stops, starts.damage, carries[4]).1
  second = seeking(stops, first, carries[5]).1
  third = seeking(stops, second, carries[6]).1
  fourth = seeking(stops, third, carries[7]).1
  seeking_follows(stops, bytes.newline, carries[1])
  seeking_follows(stops, starts.chromosome, carries[2])
  seeking_follows(stops, starts.position, carries[3])
  seeking_follows(stops, starts.damage, carries[4])
  seeking_follows(stops, first, carries[5])
  seeking_follows(stops, second, carries[6])
  seeking_follows(stops, third, carries[7])
  seeking_follows(stops, fourth, carries[8])
}

proof fn values_follow(bytes: KindWords, starts: StartWords, carries: [u64; 7]) {
  spec word = value_word(bytes, starts, carries)

  require every chain in 0..7 { carries[chain] <= 1 }
  require (starts.position & starts.chromosome) == 0, (starts.damage & starts.position) == 0

  claim every chain in 0..7 { word.chains[chain].follows(carries[chain]) }
  claim if (carries[0] == 0 or (starts.position | starts.chromosome) != 0)
      and (carries[1] == 0 or (starts.damage | starts.position) != 0)
      and (carries[6] == 0 or bytes.zero != u64.max_value()) {
    every chain in 0..7 { word.chains[chain].carry == word.chains[chain].after >> 63 }
  }

  claim if word.faults == 0 { (word.position_digits & (word.position_digits >> 9)) == 0 }

  bit_rows.borrows_follow(starts.position, starts.chromosome, carries[0])
  bit_rows.borrows_follow(starts.damage, starts.position, carries[1])
  seeking_follows(~bytes.zero, word.chains[3].before & bytes.dot, carries[6])
}

proof fn chain_passes_bit(chain: Chain, carry_in: u64, bit: Int) {
  require chain.follows(carry_in), carry_in <= 1, 0 <= bit < 64
  claim has_bit(chain.before, bit)
    == if bit == 0 { carry_in == 1 } else { has_bit(chain.after, bit - 1) }
}

spec fn is_in_step(carries: Carries, scan: Scan) -> Bool {
  0 <= scan.fields <= 7
    and (every chain in 0..9 { carries.fields[chain] == u64(is_seeking(scan, chain)) })
    and (every chain in 0..7 { carries.values[chain] == u64(is_carrying(scan, chain)) })
    and carries.missing == u64(scan.has_missing)
}

spec fn is_lost(carries: Carries) -> Bool {
  carries.fields[0] <= 1 and every chain in 1..9 { carries.fields[chain] == 0 }
}

spec fn has_bytes(bytes: KindWords, tile: [u8], start: Int) -> Bool {
  every bit in 0..64 { bytes.has_byte(bit, byte_at(tile, start + bit)) }
}

// A bit of the word says what the scan does.
spec fn is_scanned(word: Word, bit: Int, scan: Scan, byte: u8) -> Bool {
  scan.allows(byte)
    and has_bit(word.values.marks, bit) == scan.is_value_mark(byte)
    and has_bit(word.complete_ends, bit) == scan.is_complete_end(byte)
    and has_bit(word.values.position_digits, bit) == scan.is_position_digit(byte)
}

spec fn reaches(word: Word, bit: Int, scan: Scan) -> Bool {
  0 <= scan.fields <= 7
    and (every chain in 0..9 {
      has_bit(word.fields.chains[chain].after, bit) == is_seeking(scan, chain)
    })
    and (every chain in 0..7 {
      has_bit(word.values.chains[chain].after, bit) == is_carrying(scan, chain)
    })
    and has_bit(word.missing.after, bit) == scan.has_missing
}

proof fn byte_is_scanned(bytes: KindWords, carries: Carries, tile: [u8], start: Int, bit: Int) {
  spec word = word_of(bytes, carries)
  spec (scan, byte) = (scan_to(tile, start + bit), byte_at(tile, start + bit))

  require 0 <= start, 0 <= bit < 64, has_bytes(bytes, tile, start), word.faults == 0
  require is_in_step(carries, scan_to(tile, start))
  decreases bit

  claim is_scanned(word, bit, scan, byte)
  claim reaches(word, bit, scan_to(tile, start + bit + 1))

  if bit > 0 { byte_is_scanned(bytes, carries, tile, start, bit - 1) }
  starts = word.fields.starts
  marks = starts.frequencies & ~bytes.digit
  prove word.fields.faults == 0, word.values.faults == 0
  fields_follow(bytes, carries.fields)
  values_follow(bytes, starts, carries.values)
  bit_rows.borrows_follow(bytes.newline, marks, carries.missing)

  prove every chain in 0..7 {
    has_bit(word.values.chains[chain].before, bit) == is_carrying(scan, chain)
  } by {
    chain_passes_bit(word.values.chains[chain], carries.values[chain], bit)
  }

  chain_passes_bit(word.missing, carries.missing, bit)
  fields_are_scanned(bytes, carries.fields, bit, scan, byte)
  values_are_scanned(bytes, starts, carries.values, bit, scan, byte)
  prove has_bit(word.missing.after, bit) == scan.next(byte).has_missing
}

proof fn same_bits(word: u64, like: u64) {
  require every bit in 0..64 { has_bit(word, bit) == has_bit(like, bit) }
  claim word == like
}

proof fn word_stays_in_step(bytes: KindWords, carries: Carries, tile: [u8], start: Int) {
  spec word = word_of(bytes, carries)

  require 0 <= start, has_bytes(bytes, tile, start), word.faults == 0
  require is_in_step(carries, scan_to(tile, start))

  claim is_in_step(word.carries(), scan_to(tile, start + 64)) or is_lost(word.carries())

  byte_is_scanned(bytes, carries, tile, start, 63)
  starts = word.fields.starts
  prove word.fields.faults == 0
  fields_follow(bytes, carries.fields)
  if word.fields.stops != 0 {
    values_follow(bytes, starts, carries.values)
    bit_rows.borrows_follow(bytes.newline, starts.frequencies & ~bytes.digit, carries.missing)
    if bytes.zero == u64.max_value() {
      same_bits(bytes.in_field, u64.max_value())
      same_bits(bytes.newline, 0)
    }

    prove word.missing.carry == word.missing.after >> 63
  }
}

// Once the mark is lost, the next newline is a fault.
proof fn byte_stays_lost(bytes: KindWords, carries: [u64; 9], bit: Int) {
  spec word = field_word(bytes, carries)

  require 0 <= bit < 64,
    word.faults == 0,
    carries[0] <= 1,
    every chain in 1..9 { carries[chain] == 0 }
  decreases bit

  claim not has_bit(bytes.newline, bit)
  claim every chain in 1..9 { not has_bit(word.chains[chain].after, bit) }

  if bit > 0 { byte_stays_lost(bytes, carries, bit - 1) }
  fields_follow(bytes, carries)
  prove every chain in 1..9 { not has_bit(word.chains[chain].before, bit) } by {
    chain_passes_bit(word.chains[chain], 0, bit)
  }

  unfold field_word(bytes, carries)
  c = word.chains
  prove not has_bit(c[1].before, bit),
    not has_bit(c[2].before, bit),
    not has_bit(c[3].before, bit),
    not has_bit(c[4].before, bit)
  prove not has_bit(c[5].before, bit),
    not has_bit(c[6].before, bit),
    not has_bit(c[7].before, bit),
    not has_bit(c[8].before, bit)
}

proof fn word_stays_lost(bytes: KindWords, carries: Carries) {
  spec word = word_of(bytes, carries)

  require is_lost(carries), word.faults == 0

  claim is_lost(word.carries())
  claim every bit in 0..64 { not has_bit(bytes.newline, bit) }

  fields_follow(bytes, carries.fields)
  byte_stays_lost(bytes, carries.fields, 63)
  prove every bit in 0..64 { not has_bit(bytes.newline, bit) } by {
    byte_stays_lost(bytes, carries.fields, bit)
  }
}

proof fn classes_give_kinds(class_bits: ClassBits, word: Int, tile: [u8]) {
  require 0 <= word < max_words, has_classes(class_bits, word, tile)
  claim has_bytes(kinds_at(class_bits, word), tile, 64 * word)
}

// The tile's words have been classified and checked, and have no fault.
spec fn has_no_fault(class_bits: ClassBits, tile: [u8], words: Int) -> Bool {
  0 < tile.size <= 64 * words
    and words <= max_words
    and tile[tile.size - 1] == '\n'
    and every word in 0..words {
      has_bytes(kinds_at(class_bits, word), tile, 64 * word)
        and word_at(class_bits, word).faults == 0
    }
}

// The tile's last newline would have been a fault.
proof fn mark_is_never_lost(class_bits: ClassBits, tile: [u8], words: Int, word: Int) {
  require has_no_fault(class_bits, tile, words), 0 <= 64 * word < tile.size
  decreases words - word
  claim not is_lost(carries_at(class_bits, word))

  if is_lost(carries_at(class_bits, word)) {
    unfold word_at(class_bits, word)
    word_stays_lost(kinds_at(class_bits, word), carries_at(class_bits, word))
    if 64 * (word + 1) < tile.size {
      mark_is_never_lost(class_bits, tile, words, word + 1)
    } else {
      prove has_bit(kinds_at(class_bits, word).newline, tile.size - 1 - 64 * word)
    }
  }
}

proof fn words_are_in_step(class_bits: ClassBits, tile: [u8], words: Int, word: Int) {
  require has_no_fault(class_bits, tile, words), 0 <= 64 * word < tile.size
  decreases word
  claim is_in_step(carries_at(class_bits, word), scan_to(tile, 64 * word))

  if word > 0 {
    words_are_in_step(class_bits, tile, words, word - 1)
    unfold word_at(class_bits, word - 1)
    word_stays_in_step(
      kinds_at(class_bits, word - 1),
      carries_at(class_bits, word - 1),
      tile,
      64 * (word - 1),
    )
    mark_is_never_lost(class_bits, tile, words, word)
  }
}

proof fn tile_byte_is_scanned(class_bits: ClassBits, tile: [u8], words: Int, at: Int) {
  spec (word, bit) = (word_at(class_bits, at / 64), at % 64)

  require has_no_fault(class_bits, tile, words), 0 <= at < 64 * words

  claim has_bit(word.complete_ends, bit) == scanning.is_complete_end(tile, at)
  claim if at < tile.size {
    scanning.is_allowed(tile, at)
      and has_bit(word.values.marks, bit) == scanning.is_value_mark(tile, at)
  }

  (bytes, carries, start) =
    (kinds_at(class_bits, at / 64), carries_at(class_bits, at / 64), 64 * (at / 64))
  unfold word_at(class_bits, at / 64)
  if at < tile.size {
    words_are_in_step(class_bits, tile, words, at / 64)
    byte_is_scanned(bytes, carries, tile, start, bit)
    if bit < 55 {
      byte_is_scanned(bytes, carries, tile, start, bit + 9)
      fields_follow(bytes, carries.fields)
      values_follow(bytes, word.fields.starts, carries.values)
      digits = word.values.position_digits
      prove (digits & (digits >> 9)) == 0
    }
  }
}

proof fn ones_are_counted(word: u64, bit: Int) {
  require 0 <= bit < 64
  claim (word >> bit).count_ones()
    == (if bit < 63 { (word >> (bit + 1)).count_ones() } else { 0 }) + Int(has_bit(word, bit))
}

proof fn newlines_are_counted(class_bits: ClassBits, tile: [u8], words: Int, at: Int) {
  require has_no_fault(class_bits, tile, words), 0 <= at <= 64 * words
  decreases at
  claim plain.newlines_in(tile[..min(at, tile.size)])
    == if at % 64 == 0 {
      newlines_before(class_bits, at / 64)
    } else {
      newlines_before(class_bits, at / 64 + 1)
        - (kinds_at(class_bits, at / 64).newline >> (at % 64)).count_ones()
    }

  if at > 0 {
    newlines_are_counted(class_bits, tile, words, at - 1)
    newline = kinds_at(class_bits, (at - 1) / 64).newline
    ones_are_counted(newline, (at - 1) % 64)
    prove has_bit(newline, (at - 1) % 64) == (byte_at(tile, at - 1) == '\n')
  }
}

pub proof fn byte_has_bits_of_word(bytes: [u8], start: Int, bit: Int) {
  require 0 <= start <= bytes.size - 8, 0 <= bit < 64
  claim has_bit(bytes[start + bit / 8], bit % 8) == has_bit(bytes.load_le64(start), bit)

  prove has_bit(byte_of(bytes.load_le64(start), bit / 8), bit % 8)
    == has_bit(bytes.load_le64(start), bit)
}

proof fn layout_is_scanned(layout: Layout, tile: [u8]) {
  spec (class_bits, words) = (layout.class_bits, row_words * rows_in(tile.size))

  require 0 < tile.size <= max_tile_bytes, tile[tile.size - 1] == '\n'
  require every word in 0..words {
    has_classes(class_bits, word, tile)
      and word_at(class_bits, word).faults == 0
      and layout.has_word(word, word_at(class_bits, word))
  }

  claim layout.describes(tile)
  claim newlines_before(class_bits, words) == plain.newlines_in(tile)

  prove every word in 0..words { has_bytes(kinds_at(class_bits, word), tile, 64 * word) } by {
    classes_give_kinds(class_bits, word, tile)
  }

  newlines_are_counted(class_bits, tile, words, 64 * words)
  prove every at in 0..tile.size { scanning.is_allowed(tile, at) } by {
    tile_byte_is_scanned(class_bits, tile, words, at)
  }

  prove every at in 0..64 * words {
    has_bit(layout.complete_ends[at / 64], at % 64) == scanning.is_complete_end(tile, at)
  } by {
    tile_byte_is_scanned(class_bits, tile, words, at)
  }

  prove every at in 0..tile.size {
    has_bit(layout.value_marks[marks_margin + at / 8], at % 8) == scanning.is_value_mark(tile, at)
  } by {
    tile_byte_is_scanned(class_bits, tile, words, at)
    byte_has_bits_of_word(layout.value_marks, marks_margin + 8 * (at / 64), at % 64)
  }
}
