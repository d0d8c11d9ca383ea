// A chromosome's sites can be counted a stretch of lines at a time, or all at once if they're
// alike.
part of census

pub proof fn sites_add_up(first: [u8], second: [u8]) {
  require is_whole_lines(first)
  claim every name: List<u8> {
    plain.sites_on(first + second, name)
      == plain.sites_on(first, name) + plain.sites_on(second, name)
  }

  if not first.is_empty() {
    start = first[..first.size - 1]
    prove first == start + ['\n']
    parts_join(start, '\n', [])
    parts_join(start, '\n', second)
  }
}

// It's the start of a line, and ends with the space after a field.
spec fn is_prefix(bytes: [u8]) -> Bool {
  bytes.size >= 2
    and not bytes.has('\n')
    and not bytes[bytes.size - 2].is_space()
    and bytes[bytes.size - 1].is_space()
}

spec fn follows(text: [u8], at: Int, prefix: [u8]) -> Bool {
  every offset in 0..prefix.size { text.get(at + 1 + offset) == prefix[offset] }
}

proof fn prefix_gives_chromosome(line: [u8], prefix: [u8]) {
  require is_prefix(prefix), prefix.is_prefix_of(line)
  claim chromosome_of(line) == chromosome_of(prefix)
}

proof fn alike_lines_share_a_chromosome(text: [u8], size: Int, prefix: [u8]) {
  require 0 <= size <= text.size, is_whole_lines(text[..size]), is_prefix(prefix)
  require follows(text, -1, prefix)
  require every at in 0..size - 1 {
    if text[at] == '\n' { follows(text, at, prefix) }
  }

  decreases size
  claim every name: List<u8> {
    plain.sites_on(text[..size], name)
      == if chromosome_of(prefix) == name { newlines_in(text[..size]) } else { 0 }
  }

  if size > 0 {
    start = (text[..size - 1].find_last('\n') else -1) + 1
    line = text[start..size - 1]
    alike_lines_share_a_chromosome(text, start, prefix)
    prove follows(text, start - 1, prefix)
    prove prefix.get(line.size) is none
    prefix_gives_chromosome(line, prefix)
    prove text[..size] == text[..start] + (line + ['\n'])
    parts_join(line, '\n', [])
    sites_add_up(text[..start], line + ['\n'])
  }
}

// The bits from `bit` on count the newlines in that part of the window.
proof fn ones_count_newlines(text: [u8], at: Int, newlines: u64, bit: Int) {
  require 0 <= at, 0 <= bit < 64
  require every k in 0..64 { has_bit(newlines, k) == (text.get(at + k) == '\n') }
  decreases 64 - bit
  claim newlines_in(text[..min(at + 64, text.size)])
    == newlines_in(text[..min(at + bit, text.size)]) + (newlines >> bit).count_ones()

  if bit < 63 { ones_count_newlines(text, at, newlines, bit + 1) }
}
