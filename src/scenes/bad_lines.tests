// A line that can't be read, or a table that's cut short, stops the run.
import server/scenarios
import ../main { cut_short_at, failure, header, run_on, sample, success, with_tool }

test "a bad line stops the run, and is named" with scenarios {
  with_tool(() => {
    no_header = "expected a header with chrom, pos, damage and the names of four groups or more"
    expect run_on("") == failure(1, "line 1: {no_header}")
    expect run_on("# note\n1 1 0 0 0 0 0\n") == failure(1, "line 2: {no_header}")
    expect run_on(header, "((A,B),(C,E))")
      == failure(1, "line 1: the tree's group E isn't in the header")
    expect run_on(sample + "2 9 0 1\n") == failure(1, "line 8: expected 7 fields, but found 4")
    expect run_on(header + "1 x 0 0 0 0 0\n")
      == failure(1, "line 2: pos has to be a whole number, from 1 up")
    expect run_on(header + "1 1 y 0 0 0 0\n") == failure(1, "line 2: damage has to be 0 or 1")
    expect run_on(header + "1 1 0 0 -9 0 0\n1 x\n")
      == failure(1, "line 2: field 5 has to be a frequency from 0 to 1, or NA")
  })
}

test "every column of a wider table is checked" with scenarios {
  start = "chrom pos damage A B C D E\n1 10 0 1 0 1 0 NA\n"
  with_tool(() => {
    expect run_on(start + "1 20 0 1 0 1 0 1.5\n")
      == failure(1, "line 3: field 8 has to be a frequency from 0 to 1, or NA")
    expect run_on(start + "1 20 0 1 0 1 0\n".repeat(100))
      == failure(1, "line 3: expected 8 fields, but found 7")
    expect run_on(start + "1 20 0 1 0 1 0 0.") == cut_short_at(3)
    expect run_on("chrom pos damage A B C D B\n1 10 0 1 0 1 0 1\n")
      == failure(1, "line 1: the header names the group B more than once")
  })
}

test "a table that's cut short is refused, from a file or a pipe" with scenarios {
  start = "chrom pos damage A B C D\n1 10 0 1 0 1 0\n"
  with_tool(() => {
    for (table_text, expected) in [
      (start + "1 20 0 1 0 1 0.", cut_short_at(3)),
      (start + "\n1 20 0 1", cut_short_at(4)),
      (start + "# the end", cut_short_at(3)),
      (start + "  ", cut_short_at(3)),
      (start + "1 20 2 1 0 1 0", cut_short_at(3)),
      ("chrom pos damage A B C D\r", cut_short_at(1)),
      (
        "chrom pos damage A B C D\n1 10 2 1 0 1 0\n1 20 0 1 0 1 0",
        failure(1, "line 2: damage has to be 0 or 1"),
      ),
    ] {
      expect run_on(table_text) == expected
    }
  })
}

test "every cut inside a line is refused, before the header too" with scenarios {
  whole = "\u{feff}# é\n\n \r\nchrom pos damage A B C D\r\n1 10 0 1 NA 1 0.75 \r\n# end\n"
  with_tool(() => {
    for size in 1..whole.size {
      cut = whole.bytes[..size]
      if cut.ends_with("\n") { continue }

      expect run_on(cut) == cut_short_at(1 + cut.count(byte => byte == '\n'))
    }
  })
}

test "a table that ends with its newline is whole, and gets its report" with scenarios {
  rows = """
    2 sites in 1 block
      Tree                    f4  Std. error   Z  Result
      ((A,B),(C,D))   0.62500000          NA  NA  not judged
      ((A,C),(B,D))   0.00000000          NA  NA  not judged
      ((A,D),(B,C))  -0.62500000          NA  NA  not judged
    """

  expected = """
    Proposed tree: ((A,B),(C,D))
    Read 2 sites. A block is 5,000,000 bases long.

    Present in all four groups: {rows}

    Without damage-prone sites: {rows}

    Note: no site that was used is marked as damage-prone, so both tests are the same.
    Verdict: mixing is not supported, because there's too little data to tell.
    Each test needs at least 10 blocks, and they can't all give the same f4.

    """

  with_tool(() => {
    expect run_on("chrom pos damage A B C D\n1 10 0 1 0 1 0\n1 20 0 1 0 1 0.75\n")
      == success(expected)
  })
}

test "a position can't have an exponent" with scenarios {
  with_tool(() => {
    expect run_on("chrom pos damage A B C D\n1 99999 0 1 0 1 0\n1 1e+05 0 1 0 1 0\n")
      == failure(1, "line 3: pos has to be a whole number, from 1 up")
  })
}
