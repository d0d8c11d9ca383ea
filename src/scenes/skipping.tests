// --skip leaves chromosomes out of a report or a survey.
import server/scenarios
import ../main { cut_short_at, failure, run_on, success, with_tool }

const mixed_on_x = embed "tables/mixed_on_x.txt"
const six_groups_with_x = embed "tables/six_groups_with_x.txt"

const five_chromosomes = """
  chrom pos damage A B C D
  1 10 0 1 0 1 0
  10 10 0 1 0.25 1 0
  1 20 1 NA 0 1 0
  2 10 1 0 1 0.75 0.5
  # 1 30 0 1 0 1 0
  MT 5 0 1 0 1 0
  11 10 0 1 0.5 0 0.25
  1 110 0 . NA NA NA
  2 20 0 0.75 0 0.5 0

  """

test "a skipped chromosome has no part in the verdict" with scenarios {
  expected = """
    Proposed tree: ((A,B),(C,D))
    Read 48 sites. A block is 100 bases long.
    Skipped: chrX (32 sites).

    Present in all four groups: 43 sites in 12 blocks
      Tree                   f4  Std. error      Z  Result
      ((A,B),(C,D))  0.00046512  0.00326927   0.14  fits
      ((A,C),(B,D))  0.38767442  0.02468230  15.71  rejected
      ((A,D),(B,C))  0.38720930  0.02359751  16.41  rejected
      Leaving out chr1:201-300 moves the proposed tree's f4 the most, to 0.00205128.

    Without damage-prone sites: 23 sites in 12 blocks
      Tree                   f4  Std. error      Z  Result
      ((A,B),(C,D))  0.00304348  0.00536819   0.57  fits
      ((A,C),(B,D))  0.39652174  0.02822441  14.05  rejected
      ((A,D),(B,C))  0.39347826  0.02776846  14.17  rejected
      Leaving out chr1:201-300 moves the proposed tree's f4 the most, to 0.00619048.

    Verdict: mixing is not supported.
    The proposed tree fits (|Z| < 3) without any mixing.

    """

  with_tool(() => {
    expect run_on(mixed_on_x, options: "-b 100 --skip chrX") == success(expected)
  })
}

test "a survey skips chromosomes too" with scenarios {
  expected = """
    Proposed tree: (((A,B),C),((D,E),F))
    Read 48 sites. A block is 100 bases long.
    Skipped: X (8 sites).
    With 15 sets of four groups, a tree is rejected at |Z| >= 3.8.

      Tree           Sites           f4      Z  Undamaged           f4      Z  Result
      ((A,B),(C,D))     43   0.02720930   1.97         21   0.01952381   0.78  fits
      ((A,B),(C,E))     40   0.01575000   0.99         19   0.01052632   0.31  fits
      ((A,B),(C,F))     44   0.02272727   3.72         21   0.02857143   2.53  fits
      ((A,B),(D,E))     40  -0.00225000  -0.55         20  -0.00450000  -0.61  fits
      ((A,B),(D,F))     44  -0.00386364  -0.33         22   0.00863636   0.44  fits
      ((A,B),(E,F))     41   0.00463415   0.37         20   0.01400000   0.52  fits
      ((A,C),(D,E))     40  -0.01150000  -1.64         20  -0.02000000  -1.85  fits
      ((A,C),(D,F))     44   0.01840909   1.47         22   0.02681818   1.13  fits
      ((A,C),(E,F))     41   0.03170732   2.10         20   0.04500000   1.38  fits
      ((A,F),(D,E))     41  -0.02829268  -1.88         21  -0.05714286  -2.55  fits
      ((B,C),(D,E))     41  -0.00780488  -1.21         20  -0.01350000  -1.86  fits
      ((B,C),(D,F))     45   0.02177778   3.27         22   0.02000000   2.33  fits
      ((B,C),(E,F))     42   0.02523810   3.55         20   0.03100000   2.79  fits
      ((B,F),(D,E))     42  -0.02238095  -1.52         21  -0.04714286  -2.22  fits
      ((C,F),(D,E))     42  -0.01238095  -1.32         21  -0.02952381  -2.00  fits

    Verdict: mixing is not supported in any of the 15 sets.

    """

  with_tool(() => {
    expect run_on(six_groups_with_x, "(((A,B),C),((D,E),F))", "-b 100 --skip X")
      == success(expected)
  })
}

test "skipped names are whole, and their counts include incomplete sites" with scenarios {
  expected = """
    Proposed tree: ((A,B),(C,D))
    Read 4 sites. A block is 100 bases long.
    Skipped: MT (1 site), 1 (3 sites), chr2 (0 sites).

    Present in all four groups: 4 sites in 3 blocks
      Tree                    f4  Std. error      Z  Result
      ((A,B),(C,D))   0.18750000  0.20270166   0.93  not judged
      ((A,C),(B,D))  -0.03125000  0.14902266  -0.21  not judged
      ((A,D),(B,C))  -0.21875000  0.21833625  -1.00  not judged
      Leaving out 10:1-100 moves the proposed tree's f4 the most, to 0.00000000.

    Without damage-prone sites: 3 sites in 3 blocks
      Tree                    f4  Std. error      Z  Result
      ((A,B),(C,D))   0.33333333  0.25344844   1.32  not judged
      ((A,C),(B,D))   0.08333333  0.08333333   1.00  not judged
      ((A,D),(B,C))  -0.25000000  0.33071891  -0.76  not judged
      Leaving out 11:1-100 moves the proposed tree's f4 the most, to 0.56250000.

    Verdict: mixing is not supported, because there's too little data to tell.
    Each test needs at least 10 blocks, and they can't all give the same f4.

    """

  with_tool(() => {
    expect run_on(five_chromosomes, options: "-b 100 --skip MT,1,chr2") == success(expected)
  })
}

test "if every site is skipped, the report is that of an empty table" with scenarios {
  expected = """
    Proposed tree: ((A,B),(C,D))
    Read 0 sites. A block is 100 bases long.
    Skipped: 1 (3 sites), 2 (2 sites), 10 (1 site), 11 (1 site), MT (1 site).

    Present in all four groups: 0 sites in 0 blocks
      Tree           f4  Std. error   Z  Result
      ((A,B),(C,D))  NA          NA  NA  not judged
      ((A,C),(B,D))  NA          NA  NA  not judged
      ((A,D),(B,C))  NA          NA  NA  not judged

    Without damage-prone sites: 0 sites in 0 blocks
      Tree           f4  Std. error   Z  Result
      ((A,B),(C,D))  NA          NA  NA  not judged
      ((A,C),(B,D))  NA          NA  NA  not judged
      ((A,D),(B,C))  NA          NA  NA  not judged

    Verdict: mixing is not supported, because there's too little data to tell.
    Each test needs at least 10 blocks, and they can't all give the same f4.

    """

  with_tool(() => {
    expect run_on(five_chromosomes, options: "-b 100 --skip 1,2,10,11,MT") == success(expected)
  })
}

test "lists of chromosomes are joined, and each name is listed once" with scenarios {
  table_text = """
    chrom pos damage D A E C B
    Y 10 0 0 1 NA 1 0
    1 10 0 0 1 NA 1 0.25
    1 20 1 0.5 0.75 1 1 0
    X 10 0 0 1 0 1 0
    X 20 1 0 NA 0 1 0
    x 10 0 0.5 1 1 0.75 0.5
    2 10 0 1 0.5 0 0.25 0

    """

  expected = """
    Proposed tree: ((A,B),(C,D))
    Read 4 sites. A block is 100 bases long.
    Skipped: X (2 sites), Y (1 site), chrom (0 sites).

    Present in all four groups: 4 sites in 3 blocks
      Tree                    f4  Std. error      Z  Result
      ((A,B),(C,D))   0.21875000  0.32487088   0.67  not judged
      ((A,C),(B,D))  -0.03125000  0.09734615  -0.32  not judged
      ((A,D),(B,C))  -0.25000000  0.23073955  -1.08  not judged
      Leaving out 1:1-100 moves the proposed tree's f4 the most, to -0.12500000.

    Without damage-prone sites: 3 sites in 3 blocks
      Tree                    f4  Std. error      Z  Result
      ((A,B),(C,D))   0.16666667  0.32542707   0.51  not judged
      ((A,C),(B,D))  -0.08333333  0.08333333  -1.00  not judged
      ((A,D),(B,C))  -0.25000000  0.26020825  -0.96  not judged
      Leaving out 1:1-100 moves the proposed tree's f4 the most, to -0.12500000.

    Verdict: mixing is not supported, because there's too little data to tell.
    Each test needs at least 10 blocks, and they can't all give the same f4.

    """

  with_tool(() => {
    expect run_on(table_text, options: "-b 100 --skip X,Y --skip chrom,X") == success(expected)
  })
}

test "a name to skip can't be empty, or have a space, a tab or a line end" with scenarios {
  names = each("1,,MT", "1, MT", "", "1,", ",1", "a\tb", "chrX\nchrM", "chrX,chrM\r")
  with_tool(() => {
    expect run_on(five_chromosomes, options: "--skip '{names}'")
      == failure(2, "--skip has a name that's empty, or has a space, a tab or a line end")
  })
}

test "a name that begins with # or has a form feed is accepted, and has no sites" with scenarios {
  table_text = """
    chrom pos damage A B C D
    1 1 0 1 0 1 0
    #1 1 0 1 0 1 0
    X 1 1 0 1 0.5 0

    """

  expected = """
    Proposed tree: ((A,B),(C,D))
    Read 2 sites. A block is 5,000,000 bases long.
    Skipped: #1 (0 sites), X\u{fffd} (0 sites).

    Present in all four groups: 2 sites in 2 blocks
      Tree                    f4  Std. error      Z  Result
      ((A,B),(C,D))   0.25000000  0.75000000   0.33  not judged
      ((A,C),(B,D))  -0.25000000  0.25000000  -1.00  not judged
      ((A,D),(B,C))  -0.50000000  0.50000000  -1.00  not judged
      Leaving out 1:1-5000000 moves the proposed tree's f4 the most, to -0.50000000.

    Without damage-prone sites: 1 site in 1 block
      Tree                    f4  Std. error   Z  Result
      ((A,B),(C,D))   1.00000000          NA  NA  not judged
      ((A,C),(B,D))   0.00000000          NA  NA  not judged
      ((A,D),(B,C))  -1.00000000          NA  NA  not judged

    Verdict: mixing is not supported, because there's too little data to tell.
    Each test needs at least 10 blocks, and they can't all give the same f4.

    """

  with_tool(() => {
    expect run_on(table_text, options: "--skip '#1,X\u{c}'") == success(expected)
  })
}

test "a line that can't be read stops the run, even on a skipped chromosome" with scenarios {
  (groups, newick) = each(("A B C D", "((A,B),(C,D))"), ("A B C D E", "((A,B),(C,D),E)"))
  frequencies = " 1".repeat(groups.words().count())
  start = "chrom pos damage {groups}\nX 10 0{frequencies}\n"
  with_tool(() => {
    expect run_on("{start}X 20 2{frequencies}\n", newick, "--skip X")
      == failure(1, "line 3: damage has to be 0 or 1")
    expect run_on("{start}X 20 0{frequencies}", newick, "--skip X") == cut_short_at(3)
  })
}
