// Neither mixing nor a tree that fits may rest on the damage-prone sites.
import server/scenarios
import ../main { header, run_on, success, ten_blocks_of, with_tool }

const nine_undamaged_blocks = embed "tables/nine_undamaged_blocks.txt"
const damage_mimics_mixing = embed "tables/damage_mimics_mixing.txt"

// Twelve blocks, each with some sites at which the two groups in `sharing` have a variant alone.
// The last of those kinds of site has the damage mark `last_mark`, and the others have none.
fn table_with(sharing: [Str], last_mark: Int) -> Text {
  var text = copy header
  for block in 0..12 {
    // These make the blocks' means differ, so that there's a spread to judge by.
    text.add("1 {100 * block + 1} 0 0 0 0 0\n".repeat(block % 3))
    for kind, pair in sharing {
      frequencies = ["A", "B", "C", "D"].map(group => if pair.contains(group) { "1" } else { "0" })
      mark = if kind == sharing.size - 1 { last_mark } else { 0 }
      count = 12 / (kind + 1) + block % (kind + 2)
      text.add("1 {100 * block + 1} {mark} {frequencies.join(" ")}\n".repeat(count))
    }
  }

  text
}

test "whichever tree is proposed, only real mixing is called mixing" with scenarios {
  newick = each("((A,B),(C,D))", "((C,A),(B,D))", "((A,D),(C,B))", "(((D,C),B),A)", "(B,(D,(A,C)))")
  with_tool(() => {
    supported = "Verdict: mixing is supported."
    not_supported = "Verdict: mixing is not supported."
    expect run_on(table_with(["AB"], 0), newick, "-b 100").stdout.contains(not_supported)
    expect run_on(table_with(["AB", "BC"], 1), newick, "-b 100").stdout.contains(not_supported)
    expect run_on(table_with(["AB", "BC"], 0), newick, "-b 100").stdout.contains(supported)
  })
}

test "a rejection that needs the damage-prone sites isn't mixing" with scenarios {
  expected = """
    Proposed tree: ((A,B),(C,D))
    Read 20 sites. A block is 5,000,000 bases long.

    Present in all four groups: 20 sites in 10 blocks
      Tree                   f4  Std. error      Z  Result
      ((A,B),(C,D))  0.05575000  0.00238776  23.35  rejected
      ((A,C),(B,D))  0.51900000  0.01904746  27.25  rejected
      ((A,D),(B,C))  0.46325000  0.01768179  26.20  rejected
      Leaving out 4:1-5000000 moves the proposed tree's f4 the most, to 0.05722222.

    Without damage-prone sites: 10 sites in 10 blocks
      Tree                    f4  Std. error      Z  Result
      ((A,B),(C,D))  -0.00100000  0.00233333  -0.43  fits
      ((A,C),(B,D))   0.68800000  0.02969474  23.17  rejected
      ((A,D),(B,C))   0.68900000  0.03135637  21.97  rejected
      Leaving out 3:1-5000000 moves the proposed tree's f4 the most, to -0.00222222.

    Verdict: mixing is not supported.
    The result changes when the damage-prone sites are removed.

    """

  with_tool(() => { expect run_on(damage_mimics_mixing) == success(expected) })
}

test "a table with no damage marks supports mixing with the note" with scenarios {
  rows = """
    10 sites in 10 blocks
      Tree                   f4  Std. error      Z  Result
      ((A,B),(C,D))  0.11250000  0.00559017  20.12  rejected
      ((A,C),(B,D))  0.35000000  0.01118034  31.30  rejected
      ((A,D),(B,C))  0.23750000  0.00559017  42.49  rejected
      Leaving out c3:1-5000000 moves the proposed tree's f4 the most, to 0.11666667.
    """

  expected = """
    Proposed tree: ((A,B),(C,D))
    Read 10 sites. A block is 5,000,000 bases long.

    Present in all four groups: {rows}

    Without damage-prone sites: {rows}

    Note: no site that was used is marked as damage-prone, so both tests are the same.
    Verdict: mixing is supported.
    All three trees are rejected (|Z| >= 3), with and without the damage-prone sites.
    On the proposed tree, the extra sharing is between A and C, or B and D.

    """

  table_text = ten_blocks_of(["1 0 @ 0.5 0.25 0"])
  with_tool(() => {
    expect run_on(table_text) == success(expected)

    // A mark on a site that isn't used makes no difference.
    expect run_on(table_text + "c0 2 1 NA 0 0 0\n")
      == success(expected.replace("Read 10", "Read 11"))
  })
}

test "a tree that only fits with the damage-prone sites isn't named beside one that fits without"
    with scenarios {
  expected = """
    Proposed tree: ((A,B),(C,D))
    Read 20 sites. A block is 5,000,000 bases long.

    Present in all four groups: 20 sites in 10 blocks
      Tree                    f4  Std. error       Z  Result
      ((A,B),(C,D))  -0.45350000  0.02050813  -22.11  rejected
      ((A,C),(B,D))   0.00000000  0.00000000    0.00  fits
      ((A,D),(B,C))   0.45350000  0.02050813   22.11  rejected
      Leaving out c3:1-5000000 moves the proposed tree's f4 the most, to -0.46833333.

    Without damage-prone sites: 10 sites in 10 blocks
      Tree                    f4  Std. error       Z  Result
      ((A,B),(C,D))  -0.90700000  0.04101626  -22.11  rejected
      ((A,C),(B,D))  -0.90700000  0.04101626  -22.11  rejected
      ((A,D),(B,C))   0.00000000  0.00000000    0.00  fits
      Leaving out c3:1-5000000 moves the proposed tree's f4 the most, to -0.93666667.

    Verdict: mixing is not supported.
    The proposed tree is rejected, but ((A,D),(B,C)) could explain the data without mixing.

    """

  table_text = ten_blocks_of(["1 0 @ 0 0 @", "2 1 @ @ 0 0"])
  with_tool(() => { expect run_on(table_text) == success(expected) })
}

test "a tree that's only judged with the damage-prone sites isn't said to fit" with scenarios {
  table_text = """
    chrom pos damage A B C D
    1 1 0 1 0 1 0
    2 1 0 1 0 0.5 0
    3 1 0 1 0 1 0
    4 1 0 1 0 0.5 0
    5 1 0 1 0 1 0
    6 1 0 1 0 0.5 0
    7 1 0 1 0 1 0
    8 1 0 1 0 0.5 0
    9 1 0 1 0 1 0
    10 1 1 1 0 0 1
    11 1 1 1 0 0 1
    12 1 1 1 0 0 1
    13 1 1 1 0 0 1
    14 1 1 1 0 0 1
    15 1 1 1 0 0 1
    16 1 1 1 0 0 1

    """

  expected = """
    Proposed tree: ((A,B),(C,D))
    Read 16 sites. A block is 5,000,000 bases long.

    Present in all four groups: 16 sites in 16 blocks
      Tree                    f4  Std. error      Z  Result
      ((A,B),(C,D))   0.00000000  0.23273733   0.00  fits
      ((A,C),(B,D))  -0.43750000  0.12808688  -3.42  rejected
      ((A,D),(B,C))  -0.43750000  0.11063265  -3.95  rejected
      Leaving out 1:1-5000000 moves the proposed tree's f4 the most, to -0.06666667.

    Without damage-prone sites: 9 sites in 9 blocks
      Tree                    f4  Std. error      Z  Result
      ((A,B),(C,D))   0.77777778  0.08784105   8.85  not judged
      ((A,C),(B,D))   0.00000000  0.00000000   0.00  not judged
      ((A,D),(B,C))  -0.77777778  0.08784105  -8.85  not judged
      Leaving out 2:1-5000000 moves the proposed tree's f4 the most, to 0.81250000.

    Verdict: mixing is not supported, because there's too little data to tell.
    Each test needs at least 10 blocks, and they can't all give the same f4.

    """

  with_tool(() => { expect run_on(table_text) == success(expected) })
}

test "a set that's only judged with the damage-prone sites has too little data, whatever its Z"
    with scenarios {
  expected = """
    Proposed tree: ((A,B),(C,(D,E)))
    Read 20 sites. A block is 5,000,000 bases long.
    With 5 sets of four groups, a tree is rejected at |Z| >= 3.5.

      Tree           Sites           f4      Z  Undamaged           f4      Z  Result
      ((A,B),(C,D))     20   0.01250000   0.56         10   0.01250000   0.36  fits
      ((A,B),(C,E))     19  -0.01315789  -0.43          9   0.00000000   0.00  too little data
      ((A,B),(D,E))     19  -0.03289474  -1.81          9  -0.02777778  -0.80  too little data
      ((A,C),(D,E))     19  -0.09210526  -3.52          9  -0.06944444  -1.12  too little data
      ((B,C),(D,E))     19  -0.05921053  -6.57          9  -0.04166667  -1.03  too little data

    Verdict: mixing is not supported in any of the 5 sets.

    """

  with_tool(() => {
    expect run_on(nine_undamaged_blocks, "((A,B),(C,(D,E)))") == success(expected)
  })
}
