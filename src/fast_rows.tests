import random
import ./rows

// Reads a line between two others, and returns whether the fast reader took it. If it did, it has
// to agree with the plain reader.
fn is_read_fast(line: [u8]) -> Bool {
  before = "0 1 0 1 1 1 1\n"
  text = concat([before, line, "\n", before.repeat(10)])
  var edges = new_edges(), fast: [Frequency; 4] = [0; 4], slow: [Frequency; 4] = [0; 4]
  (site, next_line) = read_site(text, before.size, edit edges, edit fast) else return false

  first_line = line.cut('\n').0
  expect not rows.is_blank_or_comment(first_line)
  expect site == rows.parse_site(first_line, edit slow) and fast == slow
  expect next_line == before.size + first_line.size + 1
  true
}

const samples: List<Text> = [
  "chr1\t1200\t0\t0.25\tNA\t1\t.",
  " X  99999999999 1 1.000000 0. 0.1234565 0.99999949\r",
  "NC_009144.3 17 1 0.3333333333333333 0.6666666666666666 1.0000000000000002 0.09090909090909091",
]

test "any one byte may be changed" {
  sample = samples[each(0..samples.size)]
  expect is_read_fast(sample)
  for at in 0..sample.size {
    var line = copy sample.bytes
    for byte in 0..256 {
      line[at] = u8(byte)
      _ = is_read_fast(line)
    }
  }
}

test "a field may begin or end anywhere in a window" {
  for sample in samples {
    for indent in 0..140 { expect is_read_fast(" ".repeat(indent) + sample) }
  }
}

test "it reads frequencies with any number of places" (seed: u64) {
  var rng = random.new(seed), line = "chr{rng.below(32)} {rng.between(1, 1 << 40)} {rng.below(2)}"
  for _ in 0..4 {
    line.add(if rng.chance(0.2) { "\tNA" } else { "\t{rng.float().to_fixed(rng.below(20))}" })
  }

  expect is_read_fast(line)
}

test "unusual lines are left to the plain reader" {
  line = each(
    "",
    "#1 1 0 0 0 0 0",
    "1 1 0 0 0 0",
    "1 1 0 0 0 0 0 0",
    "1 1 0 0 0 0 1e-5",
    "1 1 0 0 0 0 0.123456e-5",
    "1 1 0 0 0 0 1.0000005",
    "1 1 0 0 0 0 NA\u{0}",
    "1 1 0 0 0 0 .\u{0}",
    "1 1 00 0 0 0 0",
  )

  expect not is_read_fast(line)
}

test "it doesn't read past the end of the text" {
  for sample in samples {
    text = sample + "\n".repeat(80)
    var edges = new_edges(), fast: [Frequency; 4] = [0; 4], slow: [Frequency; 4] = [0; 4]
    for size in 0..=text.size {
      if read_site(text.bytes[..size], 0, edit edges, edit fast) is some((site, _)) {
        expect site == rows.parse_site(sample, edit slow) and fast == slow
      }
    }
  }
}
