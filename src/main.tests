// These tests run the real main on a simulated machine.
import server/scenarios { CommandResult, run_command, start_command, write_file }

pub const header = "chrom\tpos\tdamage\tA\tB\tC\tD\n"

pub const sample = """
  # Two blocks have a complete site.
  chrom pos damage A B C D
  1 10 0 1 0.5 0.75 0.25
  1 20 0 NA 1 0 1

  1 5000001 1 0 1 0.5 0
  2 10 0 1 0 1 .

  """

const nine_undamaged_blocks = embed "scenes/tables/nine_undamaged_blocks.txt"

pub fn with_tool(scene: fn()) {
  scenarios.run(main, autostart: false, files: [("in", sample)], scene)
}

// Runs the command on a table, from a file and from a pipe, which have to give the same result.
pub fn run_on(table_text: [u8], newick: Str = "((A,B),(C,D))", options: Str = "") -> CommandResult {
  arguments = "--tree '{newick}' {options}"
  write_file("t.tsv", table_text)
  from_file = run_command("{arguments} t.tsv")
  expect run_command(arguments, input: table_text) == from_file
  from_file
}

pub fn success(stdout: Str) -> CommandResult { CommandResult { stdout } }

pub fn failure(exit_code: u8, message: Str) -> CommandResult {
  CommandResult { exit_code, stderr: "herdmix: {message}\n" }
}

pub fn cut_short_at(line: Int) -> CommandResult {
  message = "no newline at the end, so the table may be cut short (if it's whole, add one)"
  failure(1, "line {line}: {message}")
}

// Ten blocks. In each, `@` in the sites stands for a frequency that's near 1.
pub fn ten_blocks_of(sites: [Str]) -> Text {
  var text = copy header
  for block, frequency in ["1", "0.9", "1", "0.8", "1", "0.9", "1", "1", "0.9", "1"] {
    for site in sites { text.add("c{block} {site.replace("@", frequency)}\n") }
  }

  text
}

// Leaves out the padding, which depends on the names' widths.
pub fn words_of(text: Str) -> List<Text> { text.words().map(word => "{word}") }

// The f4, standard error, Z and result in each of a tree's two rows.
pub fn figures(report_text: Str, newick: Str) -> List<List<Text>> {
  report_text.lines()
    .filter(line => line.starts_with("  {newick}"))
    .map(line => copy words_of(line)[1..])
}

test "a sample that can be worked out by hand" with scenarios {
  expected = """
    Proposed tree: ((A,B),(C,D))
    Read 4 sites. A block is 5,000,000 bases long.

    Present in all four groups: 2 sites in 2 blocks
      Tree                    f4  Std. error      Z  Result
      ((A,B),(C,D))  -0.12500000  0.37500000  -0.33  not judged
      ((A,C),(B,D))  -0.21875000  0.28125000  -0.78  not judged
      ((A,D),(B,C))  -0.09375000  0.09375000  -1.00  not judged
      Leaving out 1:1-5000000 moves the proposed tree's f4 the most, to -0.50000000.

    Without damage-prone sites: 1 site in 1 block
      Tree                    f4  Std. error   Z  Result
      ((A,B),(C,D))   0.25000000          NA  NA  not judged
      ((A,C),(B,D))   0.06250000          NA  NA  not judged
      ((A,D),(B,C))  -0.18750000          NA  NA  not judged

    Verdict: mixing is not supported, because there's too little data to tell.
    Each test needs at least 10 blocks, and they can't all give the same f4.

    """

  with_tool(() => {
    expect run_command("--tree ((A,B),(C,D)) in") == success(expected)
    expect run_command("-t (((A,B),C),D) -", input: sample) == success(expected)
    from_windows = "\u{feff}" + sample.replace("\n", "\r\n")
    expect run_on(from_windows) == success(expected)
  })
}

test "mistakes on the command line" with scenarios {
  with_tool(() => {
    expect run_command("-t ((A,B),(C,D)) x") == failure(2, "\"x\": no such file or folder")
    expect run_command("-t ((A,B),(C,A)) in")
      == failure(2, "--tree has to name four different groups or more, each once")
    bad_shape = "--tree has to be a tree of 4 to 12 groups, joined in twos, such as '((A,B),(C,D))'"
    expect run_command("-t ((A,B,C),(D,E)) in") == failure(2, bad_shape)
    expect run_command("-t ((((((((((((A,B),C),D),E),F),G),H),I),J),K),L),M) in")
      == failure(2, bad_shape)
    expect run_command("-t ((A:x,B),(C,D)) in")
      == failure(2, "--tree has a branch length or a support value that isn't a number")
    expect run_command("in").exit_code == 2
    expect run_command("-t ((A,B),(C,D)) -b 0 in").exit_code == 2
    expect run_command("--help").stdout.contains("usage")
  })
}

test "a report that can't be written is an error" with scenarios {
  with_tool(() => {
    process = start_command("-t ((A,B),(C,D)) in")
    process.close_output()
    expect process.wait_for_exit(1m) == 3
  })
}

// Twelve blocks, each with some sites at which the two groups in `sharing` have a variant alone.
// The last of those kinds of site has the damage mark `last_mark`, and the others have none.
fn table_with(sharing: [Str], last_mark: Int) -> Text {
  var text = copy header
  for block in 0..12 {
    // These make the blocks' means differ, so that there's a spread to judge by.
    text.add("1 {100 * block + 1} 0 0 0 0 0\n".repeat(block % 3))
    for kind, pair in sharing {
      frequencies = ["A", "B", "C", "D"].map(group => if pair.contains(group) { "1" } else { "0" })
      mark = if kind == sharing.size - 1 { last_mark } else { 0 }
      count = 12 / (kind + 1) + block % (kind + 2)
      text.add("1 {100 * block + 1} {mark} {frequencies.join(" ")}\n".repeat(count))
    }
  }

  text
}

test "whichever tree is proposed, only real mixing is called mixing" with scenarios {
  newick = each("((A,B),(C,D))", "((C,A),(B,D))", "((A,D),(C,B))", "(((D,C),B),A)", "(B,(D,(A,C)))")
  with_tool(() => {
    supported = "Verdict: mixing is supported."
    not_supported = "Verdict: mixing is not supported."
    expect run_on(table_with(["AB"], 0), newick, "-b 100").stdout.contains(not_supported)
    expect run_on(table_with(["AB", "BC"], 1), newick, "-b 100").stdout.contains(not_supported)
    expect run_on(table_with(["AB", "BC"], 0), newick, "-b 100").stdout.contains(supported)
  })
}

test "a tree that only fits with the damage-prone sites isn't named beside one that fits without"
    with scenarios {
  expected = """
    Proposed tree: ((A,B),(C,D))
    Read 20 sites. A block is 5,000,000 bases long.

    Present in all four groups: 20 sites in 10 blocks
      Tree                    f4  Std. error       Z  Result
      ((A,B),(C,D))  -0.45350000  0.02050813  -22.11  rejected
      ((A,C),(B,D))   0.00000000  0.00000000    0.00  fits
      ((A,D),(B,C))   0.45350000  0.02050813   22.11  rejected
      Leaving out c3:1-5000000 moves the proposed tree's f4 the most, to -0.46833333.

    Without damage-prone sites: 10 sites in 10 blocks
      Tree                    f4  Std. error       Z  Result
      ((A,B),(C,D))  -0.90700000  0.04101626  -22.11  rejected
      ((A,C),(B,D))  -0.90700000  0.04101626  -22.11  rejected
      ((A,D),(B,C))   0.00000000  0.00000000    0.00  fits
      Leaving out c3:1-5000000 moves the proposed tree's f4 the most, to -0.93666667.

    Verdict: mixing is not supported.
    The proposed tree is rejected, but ((A,D),(B,C)) could explain the data without mixing.

    """

  table_text = ten_blocks_of(["1 0 @ 0 0 @", "2 1 @ @ 0 0"])
  with_tool(() => { expect run_on(table_text) == success(expected) })
}

test "a table with no damage marks supports mixing with the note" with scenarios {
  rows = """
    10 sites in 10 blocks
      Tree                   f4  Std. error      Z  Result
      ((A,B),(C,D))  0.11250000  0.00559017  20.12  rejected
      ((A,C),(B,D))  0.35000000  0.01118034  31.30  rejected
      ((A,D),(B,C))  0.23750000  0.00559017  42.49  rejected
      Leaving out c3:1-5000000 moves the proposed tree's f4 the most, to 0.11666667.
    """

  expected = """
    Proposed tree: ((A,B),(C,D))
    Read 10 sites. A block is 5,000,000 bases long.

    Present in all four groups: {rows}

    Without damage-prone sites: {rows}

    Note: no site that was used is marked as damage-prone, so both tests are the same.
    Verdict: mixing is supported.
    All three trees are rejected (|Z| >= 3), with and without the damage-prone sites.
    On the proposed tree, the extra sharing is between A and C, or B and D.

    """

  table_text = ten_blocks_of(["1 0 @ 0.5 0.25 0"])
  with_tool(() => {
    expect run_on(table_text) == success(expected)

    // A mark on a site that isn't used makes no difference.
    expect run_on(table_text + "c0 2 1 NA 0 0 0\n")
      == success(expected.replace("Read 10", "Read 11"))
  })
}

// One block, in which B shares with C about as often as A does, as it would without mixing.
const one_region =
  "1 1 0 1 1 0 0\n".repeat(100) + "1 1 0 0 1 1 0\n".repeat(31) + "1 1 0 1 0 1 0\n".repeat(30)

// Each of these is a block of one site, at which the groups don't differ.
fn stray_sites(count: Size) -> Text { List.filled_by(count, i => "un{i} 1 0 0 0 0 0\n").join("") }

test "stray sites don't make one region enough to judge by" with scenarios {
  strays = stray_sites(each(0, 9, 24))
  with_tool(() => {
    text = run_on(header + one_region + strays).stdout
    expect text.count("not judged") == 6
    expect text.contains("Verdict: mixing is not supported, because there's too little data")
    expect text.count("that they only count as 1.") == if strays.is_empty() { 0 } else { 2 }
  })
}

// Twelve blocks of linked sites. B shares with C in eight of them, and A does in the other four,
// which is well within chance.
fn unmixed_blocks() -> Text {
  List
    .filled_by(12, block => {
      by_chance = if block < 8 { "0 1 1 0" } else { "1 0 1 0" }
      "chr{block} 1 0 1 1 0 0\n".repeat(100) + "chr{block} 1 0 {by_chance}\n".repeat(20)
    })
    .join("")
}

test "stray sites don't turn a tree that fits into mixing" with scenarios {
  strays = stray_sites(each(0, 200, 2000))
  with_tool(() => {
    expect run_on(header + unmixed_blocks() + strays).stdout.contains("The proposed tree fits")
  })
}

test "a survey's cutoff goes by the groups in the tree, and not in the table" with scenarios {
  names = "ABCDEFGHIJKLM".chars.map(letter => "{letter}")
  sets = [5, 15, 35, 70, 126, 210, 330, 495]
  with_tool(() => {
    var newick = "(((A,B),C),D)"
    for index, cutoff in ["3.5", "3.8", "4.0", "4.2", "4.3", "4.4", "4.5", "4.6"] {
      newick = "({newick},{names[4 + index]})"
      text = run_on("chrom pos damage {names.join(" ")}\n", newick).stdout
      expect text.contains(
        "With {sets[index]} sets of four groups, a tree is rejected at |Z| >= {cutoff}.\n"
      )
      expect text.count("too little data\n") == sets[index]
    }
  })
}

test "a tree that's only judged with the damage-prone sites isn't said to fit" with scenarios {
  table_text = """
    chrom pos damage A B C D
    1 1 0 1 0 1 0
    2 1 0 1 0 0.5 0
    3 1 0 1 0 1 0
    4 1 0 1 0 0.5 0
    5 1 0 1 0 1 0
    6 1 0 1 0 0.5 0
    7 1 0 1 0 1 0
    8 1 0 1 0 0.5 0
    9 1 0 1 0 1 0
    10 1 1 1 0 0 1
    11 1 1 1 0 0 1
    12 1 1 1 0 0 1
    13 1 1 1 0 0 1
    14 1 1 1 0 0 1
    15 1 1 1 0 0 1
    16 1 1 1 0 0 1

    """

  expected = """
    Proposed tree: ((A,B),(C,D))
    Read 16 sites. A block is 5,000,000 bases long.

    Present in all four groups: 16 sites in 16 blocks
      Tree                    f4  Std. error      Z  Result
      ((A,B),(C,D))   0.00000000  0.23273733   0.00  fits
      ((A,C),(B,D))  -0.43750000  0.12808688  -3.42  rejected
      ((A,D),(B,C))  -0.43750000  0.11063265  -3.95  rejected
      Leaving out 1:1-5000000 moves the proposed tree's f4 the most, to -0.06666667.

    Without damage-prone sites: 9 sites in 9 blocks
      Tree                    f4  Std. error      Z  Result
      ((A,B),(C,D))   0.77777778  0.08784105   8.85  not judged
      ((A,C),(B,D))   0.00000000  0.00000000   0.00  not judged
      ((A,D),(B,C))  -0.77777778  0.08784105  -8.85  not judged
      Leaving out 2:1-5000000 moves the proposed tree's f4 the most, to 0.81250000.

    Verdict: mixing is not supported, because there's too little data to tell.
    Each test needs at least 10 blocks, and they can't all give the same f4.

    """

  with_tool(() => { expect run_on(table_text) == success(expected) })
}

test "a set that's only judged with the damage-prone sites has too little data, whatever its Z"
    with scenarios {
  expected = """
    Proposed tree: ((A,B),(C,(D,E)))
    Read 20 sites. A block is 5,000,000 bases long.
    With 5 sets of four groups, a tree is rejected at |Z| >= 3.5.

      Tree           Sites           f4      Z  Undamaged           f4      Z  Result
      ((A,B),(C,D))     20   0.01250000   0.56         10   0.01250000   0.36  fits
      ((A,B),(C,E))     19  -0.01315789  -0.43          9   0.00000000   0.00  too little data
      ((A,B),(D,E))     19  -0.03289474  -1.81          9  -0.02777778  -0.80  too little data
      ((A,C),(D,E))     19  -0.09210526  -3.52          9  -0.06944444  -1.12  too little data
      ((B,C),(D,E))     19  -0.05921053  -6.57          9  -0.04166667  -1.03  too little data

    Verdict: mixing is not supported in any of the 5 sets.

    """

  with_tool(() => {
    expect run_on(nine_undamaged_blocks, "((A,B),(C,(D,E)))") == success(expected)
  })
}

test "a Z of exactly 3 is rejected" with scenarios {
  table_text = """
    chrom pos damage A B C D
    1 1 0 1 0.75 0.25 0
    2 1 0 1 0.75 0.25 0
    3 1 0 1 0.75 0.25 0
    4 1 0 1 0.75 0.25 0
    5 1 0 1 0.75 0.25 0
    6 1 0 1 1 0 0
    7 1 0 1 1 0 0
    8 1 0 1 1 0 0
    9 1 0 1 1 0 0
    10 1 0 1 1 0 0

    """

  expected = """
    Proposed tree: ((A,B),(C,D))
    Read 10 sites. A block is 5,000,000 bases long.

    Present in all four groups: 10 sites in 10 blocks
      Tree                   f4  Std. error      Z  Result
      ((A,B),(C,D))  0.03125000  0.01041667   3.00  rejected
      ((A,C),(B,D))  0.78125000  0.07291667  10.71  rejected
      ((A,D),(B,C))  0.75000000  0.08333333   9.00  rejected
      Leaving out 1:1-5000000 moves the proposed tree's f4 the most, to 0.02777778.

    Without damage-prone sites: 10 sites in 10 blocks
      Tree                   f4  Std. error      Z  Result
      ((A,B),(C,D))  0.03125000  0.01041667   3.00  rejected
      ((A,C),(B,D))  0.78125000  0.07291667  10.71  rejected
      ((A,D),(B,C))  0.75000000  0.08333333   9.00  rejected
      Leaving out 1:1-5000000 moves the proposed tree's f4 the most, to 0.02777778.

    Note: no site that was used is marked as damage-prone, so both tests are the same.
    Verdict: mixing is supported.
    All three trees are rejected (|Z| >= 3), with and without the damage-prone sites.
    On the proposed tree, the extra sharing is between A and C, or B and D.

    """

  with_tool(() => { expect run_on(table_text) == success(expected) })
}

test "a Z that's exactly on a survey's cutoff is rejected" with scenarios {
  table_text = """
    chrom pos damage A B C D E F G
    1 1 0 1 0.75 0.25 0 NA NA NA
    2 1 0 1 0.75 0.25 0 NA NA NA
    3 1 0 1 0.75 0.25 0 NA NA NA
    4 1 0 1 0.75 0.25 0 NA NA NA
    5 1 0 1 0.75 0.25 0 NA NA NA
    6 1 0 1 0.75 0.25 0 NA NA NA
    7 1 0 1 0.75 0.25 0 NA NA NA
    8 1 0 1 0.75 0.25 0 NA NA NA
    9 1 0 1 1 0 0 NA NA NA
    10 1 0 1 1 0 0 NA NA NA
    11 1 0 1 1 0 0 NA NA NA
    12 1 0 1 1 0 0 NA NA NA
    13 1 0 1 1 0 0 NA NA NA
    14 1 0 1 1 0 0 NA NA NA
    15 1 0 1 1 0 0 NA NA NA

    """

  expected = """
    Proposed tree: ((B,A),(C,(D,(E,(F,G)))))
    Read 15 sites. A block is 5,000,000 bases long.
    With 35 sets of four groups, a tree is rejected at |Z| >= 4.0.

      Tree           Sites           f4      Z  Undamaged           f4      Z  Result
      ((B,A),(C,D))     15  -0.03333333  -4.00         15  -0.03333333  -4.00  mixing (no damage marks)
      ((B,A),(C,E))      0           NA     NA          0           NA     NA  too little data
      ((B,A),(C,F))      0           NA     NA          0           NA     NA  too little data
      ((B,A),(C,G))      0           NA     NA          0           NA     NA  too little data
      ((B,A),(D,E))      0           NA     NA          0           NA     NA  too little data
      ((B,A),(D,F))      0           NA     NA          0           NA     NA  too little data
      ((B,A),(D,G))      0           NA     NA          0           NA     NA  too little data
      ((B,A),(E,F))      0           NA     NA          0           NA     NA  too little data
      ((B,A),(E,G))      0           NA     NA          0           NA     NA  too little data
      ((B,A),(F,G))      0           NA     NA          0           NA     NA  too little data
      ((B,C),(D,E))      0           NA     NA          0           NA     NA  too little data
      ((B,C),(D,F))      0           NA     NA          0           NA     NA  too little data
      ((B,C),(D,G))      0           NA     NA          0           NA     NA  too little data
      ((B,C),(E,F))      0           NA     NA          0           NA     NA  too little data
      ((B,C),(E,G))      0           NA     NA          0           NA     NA  too little data
      ((B,C),(F,G))      0           NA     NA          0           NA     NA  too little data
      ((B,D),(E,F))      0           NA     NA          0           NA     NA  too little data
      ((B,D),(E,G))      0           NA     NA          0           NA     NA  too little data
      ((B,D),(F,G))      0           NA     NA          0           NA     NA  too little data
      ((B,E),(F,G))      0           NA     NA          0           NA     NA  too little data
      ((A,C),(D,E))      0           NA     NA          0           NA     NA  too little data
      ((A,C),(D,F))      0           NA     NA          0           NA     NA  too little data
      ((A,C),(D,G))      0           NA     NA          0           NA     NA  too little data
      ((A,C),(E,F))      0           NA     NA          0           NA     NA  too little data
      ((A,C),(E,G))      0           NA     NA          0           NA     NA  too little data
      ((A,C),(F,G))      0           NA     NA          0           NA     NA  too little data
      ((A,D),(E,F))      0           NA     NA          0           NA     NA  too little data
      ((A,D),(E,G))      0           NA     NA          0           NA     NA  too little data
      ((A,D),(F,G))      0           NA     NA          0           NA     NA  too little data
      ((A,E),(F,G))      0           NA     NA          0           NA     NA  too little data
      ((C,D),(E,F))      0           NA     NA          0           NA     NA  too little data
      ((C,D),(E,G))      0           NA     NA          0           NA     NA  too little data
      ((C,D),(F,G))      0           NA     NA          0           NA     NA  too little data
      ((C,E),(F,G))      0           NA     NA          0           NA     NA  too little data
      ((D,E),(F,G))      0           NA     NA          0           NA     NA  too little data

    Verdict: mixing is supported in 1 of 35 sets.
    In every such set: B, A, C, D.

    """

  with_tool(() => {
    expect run_on(table_text, "((B,A),(C,(D,(E,(F,G)))))") == success(expected)
  })
}

test "a Z of 2.999992 still fits" with scenarios {
  table_text = """
    chrom pos damage A B C D
    1 1 0 1 0.75 0.251 0
    2 1 0 1 0.75 0.25 0
    3 1 0 1 0.75 0.25 0
    4 1 0 1 0.75 0.25 0
    5 1 0 1 0.75 0.25 0
    6 1 0 1 1 0 0
    7 1 0 1 1 0 0
    8 1 0 1 1 0 0
    9 1 0 1 1 0 0
    10 1 0 1 1 0 0

    """

  expected = """
    Proposed tree: ((A,B),(C,D))
    Read 10 sites. A block is 5,000,000 bases long.

    Present in all four groups: 10 sites in 10 blocks
      Tree                   f4  Std. error      Z  Result
      ((A,B),(C,D))  0.03127500  0.01042503   3.00  fits
      ((A,C),(B,D))  0.78117500  0.07294170  10.71  rejected
      ((A,D),(B,C))  0.74990000  0.08336672   9.00  rejected
      Leaving out 1:1-5000000 moves the proposed tree's f4 the most, to 0.02777778.

    Without damage-prone sites: 10 sites in 10 blocks
      Tree                   f4  Std. error      Z  Result
      ((A,B),(C,D))  0.03127500  0.01042503   3.00  fits
      ((A,C),(B,D))  0.78117500  0.07294170  10.71  rejected
      ((A,D),(B,C))  0.74990000  0.08336672   9.00  rejected
      Leaving out 1:1-5000000 moves the proposed tree's f4 the most, to 0.02777778.

    Note: no site that was used is marked as damage-prone, so both tests are the same.
    Verdict: mixing is not supported.
    The proposed tree fits (|Z| < 3) without any mixing.

    """

  with_tool(() => { expect run_on(table_text) == success(expected) })
}
