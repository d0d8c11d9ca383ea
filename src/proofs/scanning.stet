// What the layout's check means, as a reader that takes one byte at a time.

// Bytes outside the text count as spaces.
pub spec fn byte_at(text: [u8], at: Int) -> u8 {
  if 0 <= at < text.size { text[at] } else { ' ' }
}

// What the next byte of a field may be.
pub type Place =
  | gap         // No field has begun.
  | ended       // None may follow.
  | after_n     // Only an A.
  | after_zero  // Only a point.
  | after_one   // Only a point, and then zeros.
  | zeros
  | open  // Any byte of a chromosome's name, or else a digit.

// How far a line has been read. `fields` counts those that have begun.
pub spec data Scan { fields: Int = 0, place: Place = :gap, has_missing: Bool = false }

pub spec fn Scan.allows(self, byte: u8) -> Bool {
  if byte.is_space() {
    return @place is not :after_n and (byte != '\n' or @fields == 7)
  }

  match @place {
    :gap => match @fields {
      0 => byte != '#'
      1 => '1' <= byte <= '9'
      2 => byte is '0' | '1'
      else => @fields < 7 and byte is '0' | '1' | 'N' | '.'
    }
    :ended => false
    :after_n => byte == 'A'
    :after_zero | :after_one => byte == '.'
    :zeros => byte == '0'
    :open => @fields == 1 or byte.is_digit()
  }
}

pub spec fn Scan.next(self, byte: u8) -> Scan {
  if byte == '\n' { return Scan {} }
  if byte.is_space() { return Scan { ..self, place: :gap } }

  match @place {
    :gap => Scan {
      fields: @fields + 1,
      place: place_after_first(@fields, byte),
      has_missing: @has_missing or (@fields >= 3 and not byte.is_digit()),
    }
    :after_n => Scan { ..self, place: :ended }
    :after_one | :zeros => Scan { ..self, place: :zeros }
    else => Scan { ..self, place: :open }
  }
}

spec fn place_after_first(field: Int, byte: u8) -> Place {
  if field < 2 { return :open }
  if field == 2 { return :ended }

  match byte {
    '0' => :after_zero
    '1' => :after_one
    'N' => :after_n
    else => :ended
  }
}

pub spec fn Scan.is_value_mark(self, byte: u8) -> Bool {
  @place is :after_zero
    or (@place is :gap and not byte.is_space() and (@fields == 2 or (@fields > 2 and byte == '1')))
}

pub spec fn Scan.is_complete_end(self, byte: u8) -> Bool { byte == '\n' and not @has_missing }

pub spec fn Scan.is_position_digit(self, byte: u8) -> Bool {
  @next(byte).fields == 2 and byte.is_digit()
}

// The scan as it is before the byte at `at`.
pub spec fn scan_to(text: [u8], at: Int) -> Scan {
  opaque

  decreases max(at, 0)

  if at <= 0 { Scan {} } else { scan_to(text, at - 1).next(byte_at(text, at - 1)) }
}

pub spec fn is_value_mark(text: [u8], at: Int) -> Bool {
  scan_to(text, at).is_value_mark(byte_at(text, at))
}

pub spec fn is_complete_end(text: [u8], at: Int) -> Bool {
  scan_to(text, at).is_complete_end(byte_at(text, at))
}

pub spec fn is_position_digit(text: [u8], at: Int) -> Bool {
  scan_to(text, at).is_position_digit(byte_at(text, at))
}

// The scan allows this byte, and no position has ten digits in one word from here.
pub spec fn is_allowed(text: [u8], at: Int) -> Bool {
  scan_to(text, at).allows(byte_at(text, at))
    and (at % 64 >= 55 or not (is_position_digit(text, at) and is_position_digit(text, at + 9)))
}

pub spec fn is_ordinary(text: [u8]) -> Bool {
  text.size > 0
    and text[text.size - 1] == '\n'
    and every at in 0..text.size { is_allowed(text, at) }
}
