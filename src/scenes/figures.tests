// The counts and figures in a report on four groups.
import random
import server/scenarios
import ../main { figures, header, run_on, success, with_tool }

// Lines for sites in about 12 blocks, in no order.
fn patchy_lines(seed: u64, count: Int) -> List<Text> {
  var rng = random.new(seed), lines = List<Text>()
  for _ in 0..count {
    var line = "chr{rng.below(3)}\t{rng.between(1, 400)}\t{rng.below(2)}"
    for _ in 0..4 {
      line.add(if rng.chance(0.15) { "\tNA" } else { "\t{rng.float().to_fixed(rng.below(9))}" })
    }

    lines.push(line + "\n")
  }

  lines
}

fn negated(number: Str) -> Text {
  if number.strip_prefix("-") is some(digits) { digits } else { "-{number}" }
}

test "the counts are those of the complete lines" (seed: u64, count: u8) with scenarios {
  lines = patchy_lines(seed, count)
  complete = lines.filter(line => not line.contains("NA"))
  undamaged = complete.filter(line => line.words().get(2) == "0")
  with_tool(() => {
    text = run_on(header + lines.join(""), options: "--block-size 100").stdout
    expect text.contains("Read {lines.size} site")
    expect text.contains("Present in all four groups: {complete.size} site")
    expect text.contains("Without damage-prone sites: {undamaged.size} site")
  })
}

test "the order of the lines doesn't matter" (seed: u64) with scenarios {
  lines = patchy_lines(seed, 100)
  with_tool(() => {
    unsorted = run_on(header + lines.join(""), options: "--block-size 100")
    sorted = run_on(header + lines.sorted().join(""), options: "--block-size 100")
    expect unsorted.exit_code == 0 and unsorted == sorted
  })
}

test "swapping a pair reverses f4 and Z, and leaves the rest" (seed: u64) with scenarios {
  table_text = header + patchy_lines(seed, 150).join("")
  swapped = each("((B,A),(C,D))", "((A,B),(D,C))")
  with_tool(() => {
    before = run_on(table_text, options: "-b 100").stdout
    after = run_on(table_text, swapped, "-b 100").stdout
    expected = figures(before, "((A,B),(C,D))")
      .map(row => { [negated(row[0]), row[1], negated(row[2])] + row[3..] })

    expect expected.size == 2 and figures(after, swapped) == expected
    expect after.lines().first_where(line => line.starts_with("Verdict"))
      == before.lines().first_where(line => line.starts_with("Verdict"))
  })
}

test "a tree of four groups gets its report from a wider table" with scenarios {
  table_text = """
    chrom pos damage X D A Y C B
    1 10 0 NA 0 1 0.5 1 0.25
    1 20 1 0.5 0.5 0.75 . 1 0
    1 110 0 NA 1 0.5 NA 0.25 0
    1 120 0 1 0 NA 1 1 0
    2 10 1 0 0.25 0 NA 1 1
    2 20 0 0 0.5 1 1 0.75 0.5

    """

  expected = """
    Proposed tree: ((A,B),(C,D))
    Read 6 sites. A block is 100 bases long.

    Present in all four groups: 5 sites in 3 blocks
      Tree                    f4  Std. error      Z  Result
      ((A,B),(C,D))   0.02500000  0.35499087   0.07  not judged
      ((A,C),(B,D))  -0.17500000  0.16970324  -1.03  not judged
      ((A,D),(B,C))  -0.20000000  0.19149298  -1.04  not judged
      Leaving out 1:1-100 moves the proposed tree's f4 the most, to -0.33333333.

    Without damage-prone sites: 3 sites in 3 blocks
      Tree                    f4  Std. error      Z  Result
      ((A,B),(C,D))   0.16666667  0.32542707   0.51  not judged
      ((A,C),(B,D))  -0.08333333  0.08333333  -1.00  not judged
      ((A,D),(B,C))  -0.25000000  0.26020825  -0.96  not judged
      Leaving out 1:1-100 moves the proposed tree's f4 the most, to -0.12500000.

    Verdict: mixing is not supported, because there's too little data to tell.
    Each test needs at least 10 blocks, and they can't all give the same f4.

    """

  with_tool(() => {
    expect run_on(table_text, "((A:0.1,B:2e-3)95:0.05,(C:-0.01,D:1):0.3):0;", "-b 100")
      == success(expected)
  })
}

test "numbers may be in unusual forms, and are rounded to millionths" with scenarios {
  lines = [
    "# saved on Windows",
    "chrom\tpos\tdamage\tA\tB\tC\tD",
    "",
    "1\t100\t0\t1.\t.5\t7.5e-1\t0",
    "1\t0101\t0\t0.0000005\t0\t1\t0",
    "1\t100\t1\t0.9999995\t0\t1E-1\t0.0000004",
    "2\t7\t0\t.\t1\t0\t1",
  ]

  table_text = "\u{feff}" + lines.join("\r\n") + "\r\n"
  expected = """
    Proposed tree: ((A,B),(C,D))
    Read 4 sites. A block is 100 bases long.

    Present in all four groups: 3 sites in 2 blocks
      Tree                    f4  Std. error      Z  Result
      ((A,B),(C,D))   0.15833367  0.12517296   1.26  not judged
      ((A,C),(B,D))   0.04166667  0.03294039   1.26  not judged
      ((A,D),(B,C))  -0.11666700  0.09223257  -1.26  not judged
      Leaving out 1:1-100 moves the proposed tree's f4 the most, to 0.00000100.

    Without damage-prone sites: 2 sites in 2 blocks
      Tree                    f4  Std. error      Z  Result
      ((A,B),(C,D))   0.18750050  0.18749950   1.00  not judged
      ((A,C),(B,D))   0.06250000  0.06250000   1.00  not judged
      ((A,D),(B,C))  -0.12500050  0.12499950  -1.00  not judged
      Leaving out 1:1-100 moves the proposed tree's f4 the most, to 0.00000100.

    Verdict: mixing is not supported, because there's too little data to tell.
    Each test needs at least 10 blocks, and they can't all give the same f4.

    """

  with_tool(() => {
    expect run_on(table_text, options: "-b 100") == success(expected)
  })
}
