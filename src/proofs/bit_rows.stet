// What the arithmetic on rows does to each word.
part of bit_rows

// How one word passes marks along. A bit of `before` is set if a mark is on its way as that byte
// begins, and one of `after` if it still is as that byte ends.
pub spec data Chain { before: u64, after: u64, carry: u64 }

pub spec fn Chain.follows(self, carry_in: u64) -> Bool {
  @before == (@after <<% 1) | carry_in and @carry <= @after >> 63
}

pub spec fn shifting(marks: u64, carry_in: u64) -> Chain {
  Chain { before: (marks <<% 1) | carry_in, after: marks, carry: marks >> 63 }
}

pub spec fn borrowing(stops: u64, marks: u64, carry_in: u64) -> Chain {
  before = borrows(stops, marks, carry_in)
  Chain {
    before,
    after: (marks & ~stops) | (before & ~(stops ^ marks)),
    carry: borrow_out(stops, marks),
  }
}

// What `next_stop` does to one word, and the stops that it finds.
pub spec fn seeking(stops: u64, marks: u64, carry_in: u64) -> (Chain, u64) {
  opaque

  claim every bit in 0..64 {
    has_bit(result.1, bit)
        == (has_bit(stops, bit) and not has_bit(marks, bit) and has_bit(result.0.before, bit))
      and has_bit(result.0.after, bit)
        == (has_bit(marks, bit) or (has_bit(result.0.before, bit) and not has_bit(stops, bit)))
  }

  chain = borrowing(stops & ~marks, marks, carry_in)
  (chain, stops & ~marks & chain.before)
}

pub spec fn borrows(stops: u64, marks: u64, carry_in: u64) -> u64 {
  opaque
  (stops -% marks -% carry_in) ^ stops ^ marks
}

pub spec fn borrow_out(stops: u64, marks: u64) -> u64 {
  opaque

  claim result <= 1

  (((stops -% marks) | marks) & ~stops) >> 63
}

pub proof fn borrows_follow(stops: u64, marks: u64, carry_in: u64) {
  spec chain = borrowing(stops, marks, carry_in)

  require carry_in <= 1, (stops & marks) == 0

  claim chain.follows(carry_in)
  claim if (stops | marks) != 0 { chain.carry == chain.after >> 63 }
  claim if (stops | marks) == 0 {
    chain.carry == 0 and chain.after >> 63 == carry_in and chain.before == 0 -% carry_in
  }

  claim if carry_in == 1 and marks == 0 and stops != 0 { (stops & chain.before) != 0 }
}

pub spec fn carry_into(lane: Lane, carry_before: Row, carry: Row) -> u64 {
  if lane == 0 { carry_before[7] } else { carry[lane - 1] }
}
