// A table can be cut between any two lines, and its figures added up.
part of plain

pub spec fn is_whole_lines(text: [u8]) -> Bool { text.is_empty() or text[text.size - 1] == '\n' }

pub spec fn newlines_in(text: [u8]) -> Int { text.count(byte => byte == '\n') }

pub proof fn nothing_to_read(width: Int) {
  claim first_bad_line([], width) is none
  claim every figure: Figure {
    every setup: Setup { figure_of([], figure, setup) == 0 }
  }
}

proof fn lone_line(line: [u8], width: Int) {
  require not line.has('\n')
  claim first_bad_line(line + ['\n'], width) == if is_bad(line, width) { some(0) } else { none }
  claim every figure: Figure {
    every setup: Setup {
      figure_of(line + ['\n'], figure, setup) == line_share(line, figure, setup)
    }
  }

  parts_join(line, '\n', [])
}

pub proof fn lines_add_up(first: [u8], second: [u8], width: Int) {
  spec whole = first + second

  require is_whole_lines(first)

  claim newlines_in(whole) == newlines_in(first) + newlines_in(second)
  claim first_bad_line(whole, width)
    == if first_bad_line(first, width) is some(bad) {
      some(bad)
    } else if first_bad_line(second, width) is some(later) {
      some(newlines_in(first) + later)
    } else {
      none
    }

  claim every figure: Figure {
    every setup: Setup {
      figure_of(whole, figure, setup)
        == figure_of(first, figure, setup) + figure_of(second, figure, setup)
    }
  }

  nothing_to_read(width)
  if not first.is_empty() {
    start = first[..first.size - 1]
    prove first == start + ['\n']
    parts_join(start, '\n', [])
    parts_join(start, '\n', second)
  }
}

// The line in `start..next` follows some readable ones, and is among those in the first `size`
// bytes.
pub proof fn one_more_line(text: [u8], start: Int, next: Int, size: Int, width: Int) {
  spec line = text[start..next - 1]

  require 0 <= start < next <= size <= text.size
  require text[next - 1] == '\n', every at in start..next - 1 { text[at] != '\n' }
  require is_whole_lines(text[..start]), first_bad_line(text[..start], width) is none

  claim newlines_in(text[..next]) == newlines_in(text[..start]) + 1
  claim if is_bad(line, width) {
    first_bad_line(text[..size], width) == newlines_in(text[..start])
  } else {
    first_bad_line(text[..next], width) is none
  }

  claim every figure: Figure {
    every setup: Setup {
      figure_of(text[..next], figure, setup)
        == figure_of(text[..start], figure, setup) + line_share(line, figure, setup)
    }
  }

  lone_line(line, width)
  lines_add_up(text[..start], line + ['\n'], width)
  lines_add_up(text[..next], text[next..size], width)
}
