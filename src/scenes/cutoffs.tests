// Which cutoff a report or a survey uses, and which side of it a Z falls on.
import server/scenarios
import ../main { run_on, success, with_tool }

test "a Z of exactly 3 is rejected" with scenarios {
  table_text = """
    chrom pos damage A B C D
    1 1 0 1 0.75 0.25 0
    2 1 0 1 0.75 0.25 0
    3 1 0 1 0.75 0.25 0
    4 1 0 1 0.75 0.25 0
    5 1 0 1 0.75 0.25 0
    6 1 0 1 1 0 0
    7 1 0 1 1 0 0
    8 1 0 1 1 0 0
    9 1 0 1 1 0 0
    10 1 0 1 1 0 0

    """

  expected = """
    Proposed tree: ((A,B),(C,D))
    Read 10 sites. A block is 5,000,000 bases long.

    Present in all four groups: 10 sites in 10 blocks
      Tree                   f4  Std. error      Z  Result
      ((A,B),(C,D))  0.03125000  0.01041667   3.00  rejected
      ((A,C),(B,D))  0.78125000  0.07291667  10.71  rejected
      ((A,D),(B,C))  0.75000000  0.08333333   9.00  rejected
      Leaving out 1:1-5000000 moves the proposed tree's f4 the most, to 0.02777778.

    Without damage-prone sites: 10 sites in 10 blocks
      Tree                   f4  Std. error      Z  Result
      ((A,B),(C,D))  0.03125000  0.01041667   3.00  rejected
      ((A,C),(B,D))  0.78125000  0.07291667  10.71  rejected
      ((A,D),(B,C))  0.75000000  0.08333333   9.00  rejected
      Leaving out 1:1-5000000 moves the proposed tree's f4 the most, to 0.02777778.

    Note: no site that was used is marked as damage-prone, so both tests are the same.
    Verdict: mixing is supported.
    All three trees are rejected (|Z| >= 3), with and without the damage-prone sites.
    On the proposed tree, the extra sharing is between A and C, or B and D.

    """

  with_tool(() => { expect run_on(table_text) == success(expected) })
}

test "a Z of 2.999992 still fits" with scenarios {
  table_text = """
    chrom pos damage A B C D
    1 1 0 1 0.75 0.251 0
    2 1 0 1 0.75 0.25 0
    3 1 0 1 0.75 0.25 0
    4 1 0 1 0.75 0.25 0
    5 1 0 1 0.75 0.25 0
    6 1 0 1 1 0 0
    7 1 0 1 1 0 0
    8 1 0 1 1 0 0
    9 1 0 1 1 0 0
    10 1 0 1 1 0 0

    """

  expected = """
    Proposed tree: ((A,B),(C,D))
    Read 10 sites. A block is 5,000,000 bases long.

    Present in all four groups: 10 sites in 10 blocks
      Tree                   f4  Std. error      Z  Result
      ((A,B),(C,D))  0.03127500  0.01042503   3.00  fits
      ((A,C),(B,D))  0.78117500  0.07294170  10.71  rejected
      ((A,D),(B,C))  0.74990000  0.08336672   9.00  rejected
      Leaving out 1:1-5000000 moves the proposed tree's f4 the most, to 0.02777778.

    Without damage-prone sites: 10 sites in 10 blocks
      Tree                   f4  Std. error      Z  Result
      ((A,B),(C,D))  0.03127500  0.01042503   3.00  fits
      ((A,C),(B,D))  0.78117500  0.07294170  10.71  rejected
      ((A,D),(B,C))  0.74990000  0.08336672   9.00  rejected
      Leaving out 1:1-5000000 moves the proposed tree's f4 the most, to 0.02777778.

    Note: no site that was used is marked as damage-prone, so both tests are the same.
    Verdict: mixing is not supported.
    The proposed tree fits (|Z| < 3) without any mixing.

    """

  with_tool(() => { expect run_on(table_text) == success(expected) })
}

test "a survey's cutoff goes by the groups in the tree, and not in the table" with scenarios {
  names = "ABCDEFGHIJKLM".chars.map(letter => "{letter}")
  sets = [5, 15, 35, 70, 126, 210, 330, 495]
  with_tool(() => {
    var newick = "(((A,B),C),D)"
    for index, cutoff in ["3.5", "3.8", "4.0", "4.2", "4.3", "4.4", "4.5", "4.6"] {
      newick = "({newick},{names[4 + index]})"
      text = run_on("chrom pos damage {names.join(" ")}\n", newick).stdout
      expect text.contains(
        "With {sets[index]} sets of four groups, a tree is rejected at |Z| >= {cutoff}.\n"
      )
      expect text.count("too little data\n") == sets[index]
    }
  })
}

test "a Z that's exactly on a survey's cutoff is rejected" with scenarios {
  table_text = """
    chrom pos damage A B C D E F G
    1 1 0 1 0.75 0.25 0 NA NA NA
    2 1 0 1 0.75 0.25 0 NA NA NA
    3 1 0 1 0.75 0.25 0 NA NA NA
    4 1 0 1 0.75 0.25 0 NA NA NA
    5 1 0 1 0.75 0.25 0 NA NA NA
    6 1 0 1 0.75 0.25 0 NA NA NA
    7 1 0 1 0.75 0.25 0 NA NA NA
    8 1 0 1 0.75 0.25 0 NA NA NA
    9 1 0 1 1 0 0 NA NA NA
    10 1 0 1 1 0 0 NA NA NA
    11 1 0 1 1 0 0 NA NA NA
    12 1 0 1 1 0 0 NA NA NA
    13 1 0 1 1 0 0 NA NA NA
    14 1 0 1 1 0 0 NA NA NA
    15 1 0 1 1 0 0 NA NA NA

    """

  expected = """
    Proposed tree: ((B,A),(C,(D,(E,(F,G)))))
    Read 15 sites. A block is 5,000,000 bases long.
    With 35 sets of four groups, a tree is rejected at |Z| >= 4.0.

      Tree           Sites           f4      Z  Undamaged           f4      Z  Result
      ((B,A),(C,D))     15  -0.03333333  -4.00         15  -0.03333333  -4.00  mixing (no damage marks)
      ((B,A),(C,E))      0           NA     NA          0           NA     NA  too little data
      ((B,A),(C,F))      0           NA     NA          0           NA     NA  too little data
      ((B,A),(C,G))      0           NA     NA          0           NA     NA  too little data
      ((B,A),(D,E))      0           NA     NA          0           NA     NA  too little data
      ((B,A),(D,F))      0           NA     NA          0           NA     NA  too little data
      ((B,A),(D,G))      0           NA     NA          0           NA     NA  too little data
      ((B,A),(E,F))      0           NA     NA          0           NA     NA  too little data
      ((B,A),(E,G))      0           NA     NA          0           NA     NA  too little data
      ((B,A),(F,G))      0           NA     NA          0           NA     NA  too little data
      ((B,C),(D,E))      0           NA     NA          0           NA     NA  too little data
      ((B,C),(D,F))      0           NA     NA          0           NA     NA  too little data
      ((B,C),(D,G))      0           NA     NA          0           NA     NA  too little data
      ((B,C),(E,F))      0           NA     NA          0           NA     NA  too little data
      ((B,C),(E,G))      0           NA     NA          0           NA     NA  too little data
      ((B,C),(F,G))      0           NA     NA          0           NA     NA  too little data
      ((B,D),(E,F))      0           NA     NA          0           NA     NA  too little data
      ((B,D),(E,G))      0           NA     NA          0           NA     NA  too little data
      ((B,D),(F,G))      0           NA     NA          0           NA     NA  too little data
      ((B,E),(F,G))      0           NA     NA          0           NA     NA  too little data
      ((A,C),(D,E))      0           NA     NA          0           NA     NA  too little data
      ((A,C),(D,F))      0           NA     NA          0           NA     NA  too little data
      ((A,C),(D,G))      0           NA     NA          0           NA     NA  too little data
      ((A,C),(E,F))      0           NA     NA          0           NA     NA  too little data
      ((A,C),(E,G))      0           NA     NA          0           NA     NA  too little data
      ((A,C),(F,G))      0           NA     NA          0           NA     NA  too little data
      ((A,D),(E,F))      0           NA     NA          0           NA     NA  too little data
      ((A,D),(E,G))      0           NA     NA          0           NA     NA  too little data
      ((A,D),(F,G))      0           NA     NA          0           NA     NA  too little data
      ((A,E),(F,G))      0           NA     NA          0           NA     NA  too little data
      ((C,D),(E,F))      0           NA     NA          0           NA     NA  too little data
      ((C,D),(E,G))      0           NA     NA          0           NA     NA  too little data
      ((C,D),(F,G))      0           NA     NA          0           NA     NA  too little data
      ((C,E),(F,G))      0           NA     NA          0           NA     NA  too little data
      ((D,E),(F,G))      0           NA     NA          0           NA     NA  too little data

    Verdict: mixing is supported in 1 of 35 sets.
    In every such set: B, A, C, D.

    """

  with_tool(() => {
    expect run_on(table_text, "((B,A),(C,(D,(E,(F,G)))))") == success(expected)
  })
}
