// These tests run the real main on a simulated machine.
import random
import sim
import server/scenarios { CommandResult, run_command, start_command, write_file }

pub const header = "chrom\tpos\tdamage\tA\tB\tC\tD\n"

pub const sample = """
  # Two blocks have a complete site.
  chrom pos damage A B C D
  1 10 0 1 0.5 0.75 0.25
  1 20 0 NA 1 0 1

  1 5000001 1 0 1 0.5 0
  2 10 0 1 0 1 .

  """

// README.md shows this table's survey.
const five_groups = embed "../demo/five_groups.txt"

const wrong_tree = embed "scenes/tables/wrong_tree.txt"

const patchy_groups = embed "scenes/tables/patchy_groups.txt"

const offered_trees = embed "scenes/tables/offered_trees.txt"

const nine_undamaged_blocks = embed "scenes/tables/nine_undamaged_blocks.txt"

pub fn with_tool(scene: fn()) {
  scenarios.run(main, autostart: false, files: [("in", sample)], scene)
}

// Runs the command on a table, from a file and from a pipe, which have to give the same result.
pub fn run_on(table_text: [u8], newick: Str = "((A,B),(C,D))", options: Str = "") -> CommandResult {
  arguments = "--tree '{newick}' {options}"
  write_file("t.tsv", table_text)
  from_file = run_command("{arguments} t.tsv")
  expect run_command(arguments, input: table_text) == from_file
  from_file
}

pub fn success(stdout: Str) -> CommandResult { CommandResult { stdout } }

pub fn failure(exit_code: u8, message: Str) -> CommandResult {
  CommandResult { exit_code, stderr: "herdmix: {message}\n" }
}

pub fn cut_short_at(line: Int) -> CommandResult {
  message = "no newline at the end, so the table may be cut short (if it's whole, add one)"
  failure(1, "line {line}: {message}")
}

test "a sample that can be worked out by hand" with scenarios {
  expected = """
    Proposed tree: ((A,B),(C,D))
    Read 4 sites. A block is 5,000,000 bases long.

    Present in all four groups: 2 sites in 2 blocks
      Tree                    f4  Std. error      Z  Result
      ((A,B),(C,D))  -0.12500000  0.37500000  -0.33  not judged
      ((A,C),(B,D))  -0.21875000  0.28125000  -0.78  not judged
      ((A,D),(B,C))  -0.09375000  0.09375000  -1.00  not judged
      Leaving out 1:1-5000000 moves the proposed tree's f4 the most, to -0.50000000.

    Without damage-prone sites: 1 site in 1 block
      Tree                    f4  Std. error   Z  Result
      ((A,B),(C,D))   0.25000000          NA  NA  not judged
      ((A,C),(B,D))   0.06250000          NA  NA  not judged
      ((A,D),(B,C))  -0.18750000          NA  NA  not judged

    Verdict: mixing is not supported, because there's too little data to tell.
    Each test needs at least 10 blocks, and they can't all give the same f4.

    """

  with_tool(() => {
    expect run_command("--tree ((A,B),(C,D)) in") == success(expected)
    expect run_command("-t (((A,B),C),D) -", input: sample) == success(expected)
    from_windows = "\u{feff}" + sample.replace("\n", "\r\n")
    expect run_on(from_windows) == success(expected)
  })
}

test "mistakes on the command line" with scenarios {
  with_tool(() => {
    expect run_command("-t ((A,B),(C,D)) x") == failure(2, "\"x\": no such file or folder")
    expect run_command("-t ((A,B),(C,A)) in")
      == failure(2, "--tree has to name four different groups or more, each once")
    bad_shape = "--tree has to be a tree of 4 to 12 groups, joined in twos, such as '((A,B),(C,D))'"
    expect run_command("-t ((A,B,C),(D,E)) in") == failure(2, bad_shape)
    expect run_command("-t ((((((((((((A,B),C),D),E),F),G),H),I),J),K),L),M) in")
      == failure(2, bad_shape)
    expect run_command("-t ((A:x,B),(C,D)) in")
      == failure(2, "--tree has a branch length or a support value that isn't a number")
    expect run_command("in").exit_code == 2
    expect run_command("-t ((A,B),(C,D)) -b 0 in").exit_code == 2
    expect run_command("--help").stdout.contains("usage")
  })
}

test "a report that can't be written is an error" with scenarios {
  with_tool(() => {
    process = start_command("-t ((A,B),(C,D)) in")
    process.close_output()
    expect process.wait_for_exit(1m) == 3
  })
}

// Lines for sites in about 12 blocks, in no order.
fn patchy_lines(seed: u64, count: Int) -> List<Text> {
  var rng = random.new(seed), lines = List<Text>()
  for _ in 0..count {
    var line = "chr{rng.below(3)}\t{rng.between(1, 400)}\t{rng.below(2)}"
    for _ in 0..4 {
      line.add(if rng.chance(0.15) { "\tNA" } else { "\t{rng.float().to_fixed(rng.below(9))}" })
    }

    lines.push(line + "\n")
  }

  lines
}

test "the counts are those of the complete lines" (seed: u64, count: u8) with scenarios {
  lines = patchy_lines(seed, count)
  complete = lines.filter(line => not line.contains("NA"))
  undamaged = complete.filter(line => line.words().get(2) == "0")
  with_tool(() => {
    text = run_on(header + lines.join(""), options: "--block-size 100").stdout
    expect text.contains("Read {lines.size} site")
    expect text.contains("Present in all four groups: {complete.size} site")
    expect text.contains("Without damage-prone sites: {undamaged.size} site")
  })
}

test "the order of the lines doesn't matter" (seed: u64) with scenarios {
  lines = patchy_lines(seed, 100)
  with_tool(() => {
    unsorted = run_on(header + lines.join(""), options: "--block-size 100")
    sorted = run_on(header + lines.sorted().join(""), options: "--block-size 100")
    expect unsorted.exit_code == 0 and unsorted == sorted
  })
}

// The f4, standard error, Z and result in each of a tree's two rows.
fn figures(report_text: Str, newick: Str) -> List<List<Text>> {
  report_text.lines()
    .filter(line => line.starts_with("  {newick}"))
    .map(line => { line.words().map(word => "{word}")[1..].map(word => word) })
}

fn negated(number: Str) -> Text {
  if number.strip_prefix("-") is some(digits) { digits } else { "-{number}" }
}

test "swapping a pair reverses f4 and Z, and leaves the rest" (seed: u64) with scenarios {
  table_text = header + patchy_lines(seed, 150).join("")
  swapped = each("((B,A),(C,D))", "((A,B),(D,C))")
  with_tool(() => {
    before = run_on(table_text, options: "-b 100").stdout
    after = run_on(table_text, swapped, "-b 100").stdout
    expected = figures(before, "((A,B),(C,D))")
      .map(row => { [negated(row[0]), row[1], negated(row[2])] + row[3..] })

    expect expected.size == 2 and figures(after, swapped) == expected
    expect after.lines().first_where(line => line.starts_with("Verdict"))
      == before.lines().first_where(line => line.starts_with("Verdict"))
  })
}

// Twelve blocks, each with some sites at which the two groups in `sharing` have a variant alone.
// The last of those kinds of site has the damage mark `last_mark`, and the others have none.
fn table_with(sharing: [Str], last_mark: Int) -> Text {
  var text = copy header
  for block in 0..12 {
    // These make the blocks' means differ, so that there's a spread to judge by.
    text.add("1 {100 * block + 1} 0 0 0 0 0\n".repeat(block % 3))
    for kind, pair in sharing {
      frequencies = ["A", "B", "C", "D"].map(group => if pair.contains(group) { "1" } else { "0" })
      mark = if kind == sharing.size - 1 { last_mark } else { 0 }
      count = 12 / (kind + 1) + block % (kind + 2)
      text.add("1 {100 * block + 1} {mark} {frequencies.join(" ")}\n".repeat(count))
    }
  }

  text
}

test "whichever tree is proposed, only real mixing is called mixing" with scenarios {
  newick = each("((A,B),(C,D))", "((C,A),(B,D))", "((A,D),(C,B))", "(((D,C),B),A)", "(B,(D,(A,C)))")
  with_tool(() => {
    supported = "Verdict: mixing is supported."
    not_supported = "Verdict: mixing is not supported."
    expect run_on(table_with(["AB"], 0), newick, "-b 100").stdout.contains(not_supported)
    expect run_on(table_with(["AB", "BC"], 1), newick, "-b 100").stdout.contains(not_supported)
    expect run_on(table_with(["AB", "BC"], 0), newick, "-b 100").stdout.contains(supported)
  })
}

// Ten blocks. In each, `@` in the sites stands for a frequency that's near 1.
fn ten_blocks_of(sites: [Str]) -> Text {
  var text = copy header
  for block, frequency in ["1", "0.9", "1", "0.8", "1", "0.9", "1", "1", "0.9", "1"] {
    for site in sites { text.add("c{block} {site.replace("@", frequency)}\n") }
  }

  text
}

test "a tree that only fits with the damage-prone sites isn't named beside one that fits without"
    with scenarios {
  expected = """
    Proposed tree: ((A,B),(C,D))
    Read 20 sites. A block is 5,000,000 bases long.

    Present in all four groups: 20 sites in 10 blocks
      Tree                    f4  Std. error       Z  Result
      ((A,B),(C,D))  -0.45350000  0.02050813  -22.11  rejected
      ((A,C),(B,D))   0.00000000  0.00000000    0.00  fits
      ((A,D),(B,C))   0.45350000  0.02050813   22.11  rejected
      Leaving out c3:1-5000000 moves the proposed tree's f4 the most, to -0.46833333.

    Without damage-prone sites: 10 sites in 10 blocks
      Tree                    f4  Std. error       Z  Result
      ((A,B),(C,D))  -0.90700000  0.04101626  -22.11  rejected
      ((A,C),(B,D))  -0.90700000  0.04101626  -22.11  rejected
      ((A,D),(B,C))   0.00000000  0.00000000    0.00  fits
      Leaving out c3:1-5000000 moves the proposed tree's f4 the most, to -0.93666667.

    Verdict: mixing is not supported.
    The proposed tree is rejected, but ((A,D),(B,C)) could explain the data without mixing.

    """

  table_text = ten_blocks_of(["1 0 @ 0 0 @", "2 1 @ @ 0 0"])
  with_tool(() => { expect run_on(table_text) == success(expected) })
}

test "a table with no damage marks supports mixing with the note" with scenarios {
  rows = """
    10 sites in 10 blocks
      Tree                   f4  Std. error      Z  Result
      ((A,B),(C,D))  0.11250000  0.00559017  20.12  rejected
      ((A,C),(B,D))  0.35000000  0.01118034  31.30  rejected
      ((A,D),(B,C))  0.23750000  0.00559017  42.49  rejected
      Leaving out c3:1-5000000 moves the proposed tree's f4 the most, to 0.11666667.
    """

  expected = """
    Proposed tree: ((A,B),(C,D))
    Read 10 sites. A block is 5,000,000 bases long.

    Present in all four groups: {rows}

    Without damage-prone sites: {rows}

    Note: no site that was used is marked as damage-prone, so both tests are the same.
    Verdict: mixing is supported.
    All three trees are rejected (|Z| >= 3), with and without the damage-prone sites.
    On the proposed tree, the extra sharing is between A and C, or B and D.

    """

  table_text = ten_blocks_of(["1 0 @ 0.5 0.25 0"])
  with_tool(() => {
    expect run_on(table_text) == success(expected)

    // A mark on a site that isn't used makes no difference.
    expect run_on(table_text + "c0 2 1 NA 0 0 0\n")
      == success(expected.replace("Read 10", "Read 11"))
  })
}

// One block, in which B shares with C about as often as A does, as it would without mixing.
const one_region =
  "1 1 0 1 1 0 0\n".repeat(100) + "1 1 0 0 1 1 0\n".repeat(31) + "1 1 0 1 0 1 0\n".repeat(30)

// Each of these is a block of one site, at which the groups don't differ.
fn stray_sites(count: Size) -> Text { List.filled_by(count, i => "un{i} 1 0 0 0 0 0\n").join("") }

test "stray sites don't make one region enough to judge by" with scenarios {
  strays = stray_sites(each(0, 9, 24))
  with_tool(() => {
    text = run_on(header + one_region + strays).stdout
    expect text.count("not judged") == 6
    expect text.contains("Verdict: mixing is not supported, because there's too little data")
    expect text.count("that they only count as 1.") == if strays.is_empty() { 0 } else { 2 }
  })
}

// Twelve blocks of linked sites. B shares with C in eight of them, and A does in the other four,
// which is well within chance.
fn unmixed_blocks() -> Text {
  List
    .filled_by(12, block => {
      by_chance = if block < 8 { "0 1 1 0" } else { "1 0 1 0" }
      "chr{block} 1 0 1 1 0 0\n".repeat(100) + "chr{block} 1 0 {by_chance}\n".repeat(20)
    })
    .join("")
}

test "stray sites don't turn a tree that fits into mixing" with scenarios {
  strays = stray_sites(each(0, 200, 2000))
  with_tool(() => {
    expect run_on(header + unmixed_blocks() + strays).stdout.contains("The proposed tree fits")
  })
}

test "a tree of four groups gets its report from a wider table" with scenarios {
  table_text = """
    chrom pos damage X D A Y C B
    1 10 0 NA 0 1 0.5 1 0.25
    1 20 1 0.5 0.5 0.75 . 1 0
    1 110 0 NA 1 0.5 NA 0.25 0
    1 120 0 1 0 NA 1 1 0
    2 10 1 0 0.25 0 NA 1 1
    2 20 0 0 0.5 1 1 0.75 0.5

    """

  expected = """
    Proposed tree: ((A,B),(C,D))
    Read 6 sites. A block is 100 bases long.

    Present in all four groups: 5 sites in 3 blocks
      Tree                    f4  Std. error      Z  Result
      ((A,B),(C,D))   0.02500000  0.35499087   0.07  not judged
      ((A,C),(B,D))  -0.17500000  0.16970324  -1.03  not judged
      ((A,D),(B,C))  -0.20000000  0.19149298  -1.04  not judged
      Leaving out 1:1-100 moves the proposed tree's f4 the most, to -0.33333333.

    Without damage-prone sites: 3 sites in 3 blocks
      Tree                    f4  Std. error      Z  Result
      ((A,B),(C,D))   0.16666667  0.32542707   0.51  not judged
      ((A,C),(B,D))  -0.08333333  0.08333333  -1.00  not judged
      ((A,D),(B,C))  -0.25000000  0.26020825  -0.96  not judged
      Leaving out 1:1-100 moves the proposed tree's f4 the most, to -0.12500000.

    Verdict: mixing is not supported, because there's too little data to tell.
    Each test needs at least 10 blocks, and they can't all give the same f4.

    """

  with_tool(() => {
    expect run_on(table_text, "((A:0.1,B:2e-3)95:0.05,(C:-0.01,D:1):0.3):0;", "-b 100")
      == success(expected)
  })
}

test "a survey names the groups that all the mixed sets have" with scenarios {
  expected = """
    Proposed tree: ((A,B),(C,(D,E)))
    Read 48 sites. A block is 100 bases long.
    With 5 sets of four groups, a tree is rejected at |Z| >= 3.5.

      Tree           Sites           f4       Z  Undamaged           f4       Z  Result
      ((A,B),(C,D))     40  -0.37975000  -18.55         23  -0.41043478  -17.07  mixing
      ((A,B),(C,E))     38  -0.38789474  -10.46         22  -0.39136364  -13.34  mixing
      ((A,B),(D,E))     37   0.00972973    1.03         22   0.00136364    0.17  fits
      ((A,C),(D,E))     43  -0.00093023   -0.05         22  -0.00636364   -0.50  fits
      ((B,C),(D,E))     38  -0.00552632   -0.88         23  -0.01086957   -1.19  fits

    Verdict: mixing is supported in 2 of 5 sets.
    In every such set: A, B, C.

    """

  with_tool(() => {
    expect run_on(five_groups, "((A,B),(C,(D,E)))", "-b 100") == success(expected)
  })
}

test "a survey has a stricter cutoff, and offers other trees" with scenarios {
  expected = """
    Proposed tree: ((A,B),(C,E),D)
    Read 48 sites. A block is 100 bases long.
    With 5 sets of four groups, a tree is rejected at |Z| >= 3.5.

      Tree           Sites           f4      Z  Undamaged           f4      Z  Result
      ((A,B),(C,E))     48  -0.03687500  -2.82         24  -0.07625000  -3.19  fits
      ((A,B),(C,D))     48  -0.03625000  -3.30         24  -0.07416667  -3.48  fits
      ((A,B),(E,D))     48   0.00062500   0.19         24   0.00208333   0.53  fits
      ((A,D),(C,E))     48   0.15562500  11.52         24   0.13583333   6.03  try ((A,C),(D,E))
      ((B,D),(C,E))     48   0.19250000  11.93         24   0.21208333  10.33  try ((B,C),(D,E))

    Verdict: mixing is not supported in any of the 5 sets.

    """

  with_tool(() => {
    expect run_on(wrong_tree, "((A,B),(C,E),D)", "-b 100") == success(expected)
  })
}

test "a survey's sets each use their own sites, and say if none is marked" with scenarios {
  expected = """
    Proposed tree: (((A,B),C),((D,E),F))
    Read 24 sites. A block is 100 bases long.
    With 15 sets of four groups, a tree is rejected at |Z| >= 3.8.

      Tree           Sites          f4     Z  Undamaged          f4     Z  Result
      ((A,B),(C,D))     24  0.01500000  3.38         12  0.03166667  3.98  depends on damage
      ((A,B),(C,E))     12  0.03666667  3.93         12  0.03666667  3.93  mixing (no damage marks)
      ((A,B),(C,F))      0          NA    NA          0          NA    NA  too little data
      ((A,B),(D,E))     12  0.00500000  1.48         12  0.00500000  1.48  fits (no damage marks)
      ((A,B),(D,F))      0          NA    NA          0          NA    NA  too little data
      ((A,B),(E,F))      0          NA    NA          0          NA    NA  too little data
      ((A,C),(D,E))     12  0.00583333  0.51         12  0.00583333  0.51  fits (no damage marks)
      ((A,C),(D,F))      0          NA    NA          0          NA    NA  too little data
      ((A,C),(E,F))      0          NA    NA          0          NA    NA  too little data
      ((A,F),(D,E))      0          NA    NA          0          NA    NA  too little data
      ((B,C),(D,E))     12  0.00083333  0.09         12  0.00083333  0.09  fits (no damage marks)
      ((B,C),(D,F))      0          NA    NA          0          NA    NA  too little data
      ((B,C),(E,F))      0          NA    NA          0          NA    NA  too little data
      ((B,F),(D,E))      0          NA    NA          0          NA    NA  too little data
      ((C,F),(D,E))      0          NA    NA          0          NA    NA  too little data

    Verdict: mixing is supported in 1 of 15 sets.
    In every such set: A, B, C, E.

    """

  with_tool(() => {
    expect run_on(patchy_groups, "(((A,B),C),((D,E),F))", "-b 100") == success(expected)
  })
}

test "a survey's cutoff goes by the groups in the tree, and not in the table" with scenarios {
  names = "ABCDEFGHIJKLM".chars.map(letter => "{letter}")
  sets = [5, 15, 35, 70, 126, 210, 330, 495]
  with_tool(() => {
    var newick = "(((A,B),C),D)"
    for index, cutoff in ["3.5", "3.8", "4.0", "4.2", "4.3", "4.4", "4.5", "4.6"] {
      newick = "({newick},{names[4 + index]})"
      text = run_on("chrom pos damage {names.join(" ")}\n", newick).stdout
      expect text.contains(
        "With {sets[index]} sets of four groups, a tree is rejected at |Z| >= {cutoff}.\n"
      )
      expect text.count("too little data\n") == sets[index]
    }
  })
}

// The fields of sites in 12 blocks and seven groups. Some groups lack whole chromosomes, and some
// share variants with two others.
fn herd_sites(seed: u64) -> List<List<Text>> {
  var rng = random.new(seed), sites = List<List<Text>>()
  absent = (rng.below(7), rng.below(6))
  kinds = [rng.below(128), rng.below(128), rng.below(128), rng.below(128)]
  for _ in 0..150 {
    (chromosome, kind) = (rng.below(3), kinds[rng.below(4)])
    var fields: List<Text> = ["{chromosome}", "{rng.between(1, 400)}", "{Int(rng.chance(0.2))}"]
    for group in 0..7 {
      is_missing = rng.chance(0.05) or (group, chromosome) == absent
      fields.push(if is_missing { "NA" } else { "0.{8 * ((kind >> group) & 1) + rng.below(2)}" })
    }

    sites.push(fields)
  }

  sites
}

test "each set has the figures of a run on its columns alone, and no more support" (seed: u64)
    with scenarios {
  names: List<Text> = ["chrom", "pos", "damage", "E", "X", "A", "D", "Y", "C", "B"]
  lines = [names] + herd_sites(seed)
  with_tool(() => {
    text =
      run_on(lines.map(line => line.join(" ") + "\n").join(""), "(A,((B,C),D),E)", "-b 100").stdout
    rows = text.lines().filter(line => line.starts_with("  (("))
    expect rows.size == 5
    for line in rows {
      row = line.words().map(word => "{word}")
      kept = List
        .filled_by(10, field => field)
        .filter(field => field < 3 or row[0].contains(names[field]))
      cut = lines.map(fields => kept.map(field => fields[field]).join(" ") + "\n")
      alone = run_on(cut.join(""), row[0], "-b 100").stdout
      [all, undamaged] = figures(alone, row[0]) else panic("there are two tests")
      expect [row[2], row[3], row[5], row[6]] == [all[0], all[2], undamaged[0], undamaged[2]]
      expect alone.contains("four groups: {row[1]} site") and alone.contains("sites: {row[4]} site")
      if row[7] == "mixing" { expect alone.contains("Verdict: mixing is supported.") }
    }
  })
}

test "a survey says which of the trees that it offers are rejected with all sites" with scenarios {
  expected = """
    Proposed tree: ((A,B),(C,(D,E)))
    Read 22 sites. A block is 5,000,000 bases long.
    With 5 sets of four groups, a tree is rejected at |Z| >= 3.5.

      Tree           Sites           f4      Z  Undamaged           f4      Z  Result
      ((A,B),(C,D))     22  -0.19318182  -3.96         11  -0.27272727  -4.35  try ((A,C),(B,D)) or ((A,D),(B,C)) (rejected with all sites)
      ((A,B),(C,E))     22  -0.19318182  -6.25         11  -0.18181818  -5.16  try ((A,C),(B,E))
      ((A,B),(D,E))     22   0.00000000   0.00         11   0.09090909   2.39  fits
      ((A,C),(D,E))     22   0.11363636   2.89         11   0.31818182   4.18  depends on damage
      ((B,C),(D,E))     22   0.11363636   3.63         11   0.22727273   3.63  try ((B,D),(C,E)) (rejected with all sites) or ((B,E),(C,D))

    Verdict: mixing is not supported in any of the 5 sets.

    """

  with_tool(() => {
    expect run_on(offered_trees, "((A,B),(C,(D,E)))") == success(expected)
  })
}

test "a tree that's only judged with the damage-prone sites isn't said to fit" with scenarios {
  table_text = """
    chrom pos damage A B C D
    1 1 0 1 0 1 0
    2 1 0 1 0 0.5 0
    3 1 0 1 0 1 0
    4 1 0 1 0 0.5 0
    5 1 0 1 0 1 0
    6 1 0 1 0 0.5 0
    7 1 0 1 0 1 0
    8 1 0 1 0 0.5 0
    9 1 0 1 0 1 0
    10 1 1 1 0 0 1
    11 1 1 1 0 0 1
    12 1 1 1 0 0 1
    13 1 1 1 0 0 1
    14 1 1 1 0 0 1
    15 1 1 1 0 0 1
    16 1 1 1 0 0 1

    """

  expected = """
    Proposed tree: ((A,B),(C,D))
    Read 16 sites. A block is 5,000,000 bases long.

    Present in all four groups: 16 sites in 16 blocks
      Tree                    f4  Std. error      Z  Result
      ((A,B),(C,D))   0.00000000  0.23273733   0.00  fits
      ((A,C),(B,D))  -0.43750000  0.12808688  -3.42  rejected
      ((A,D),(B,C))  -0.43750000  0.11063265  -3.95  rejected
      Leaving out 1:1-5000000 moves the proposed tree's f4 the most, to -0.06666667.

    Without damage-prone sites: 9 sites in 9 blocks
      Tree                    f4  Std. error      Z  Result
      ((A,B),(C,D))   0.77777778  0.08784105   8.85  not judged
      ((A,C),(B,D))   0.00000000  0.00000000   0.00  not judged
      ((A,D),(B,C))  -0.77777778  0.08784105  -8.85  not judged
      Leaving out 2:1-5000000 moves the proposed tree's f4 the most, to 0.81250000.

    Verdict: mixing is not supported, because there's too little data to tell.
    Each test needs at least 10 blocks, and they can't all give the same f4.

    """

  with_tool(() => { expect run_on(table_text) == success(expected) })
}

test "a set that's only judged with the damage-prone sites has too little data, whatever its Z"
    with scenarios {
  expected = """
    Proposed tree: ((A,B),(C,(D,E)))
    Read 20 sites. A block is 5,000,000 bases long.
    With 5 sets of four groups, a tree is rejected at |Z| >= 3.5.

      Tree           Sites           f4      Z  Undamaged           f4      Z  Result
      ((A,B),(C,D))     20   0.01250000   0.56         10   0.01250000   0.36  fits
      ((A,B),(C,E))     19  -0.01315789  -0.43          9   0.00000000   0.00  too little data
      ((A,B),(D,E))     19  -0.03289474  -1.81          9  -0.02777778  -0.80  too little data
      ((A,C),(D,E))     19  -0.09210526  -3.52          9  -0.06944444  -1.12  too little data
      ((B,C),(D,E))     19  -0.05921053  -6.57          9  -0.04166667  -1.03  too little data

    Verdict: mixing is not supported in any of the 5 sets.

    """

  with_tool(() => {
    expect run_on(nine_undamaged_blocks, "((A,B),(C,(D,E)))") == success(expected)
  })
}

test "a Z of exactly 3 is rejected" with scenarios {
  table_text = """
    chrom pos damage A B C D
    1 1 0 1 0.75 0.25 0
    2 1 0 1 0.75 0.25 0
    3 1 0 1 0.75 0.25 0
    4 1 0 1 0.75 0.25 0
    5 1 0 1 0.75 0.25 0
    6 1 0 1 1 0 0
    7 1 0 1 1 0 0
    8 1 0 1 1 0 0
    9 1 0 1 1 0 0
    10 1 0 1 1 0 0

    """

  expected = """
    Proposed tree: ((A,B),(C,D))
    Read 10 sites. A block is 5,000,000 bases long.

    Present in all four groups: 10 sites in 10 blocks
      Tree                   f4  Std. error      Z  Result
      ((A,B),(C,D))  0.03125000  0.01041667   3.00  rejected
      ((A,C),(B,D))  0.78125000  0.07291667  10.71  rejected
      ((A,D),(B,C))  0.75000000  0.08333333   9.00  rejected
      Leaving out 1:1-5000000 moves the proposed tree's f4 the most, to 0.02777778.

    Without damage-prone sites: 10 sites in 10 blocks
      Tree                   f4  Std. error      Z  Result
      ((A,B),(C,D))  0.03125000  0.01041667   3.00  rejected
      ((A,C),(B,D))  0.78125000  0.07291667  10.71  rejected
      ((A,D),(B,C))  0.75000000  0.08333333   9.00  rejected
      Leaving out 1:1-5000000 moves the proposed tree's f4 the most, to 0.02777778.

    Note: no site that was used is marked as damage-prone, so both tests are the same.
    Verdict: mixing is supported.
    All three trees are rejected (|Z| >= 3), with and without the damage-prone sites.
    On the proposed tree, the extra sharing is between A and C, or B and D.

    """

  with_tool(() => { expect run_on(table_text) == success(expected) })
}

test "a Z that's exactly on a survey's cutoff is rejected" with scenarios {
  table_text = """
    chrom pos damage A B C D E F G
    1 1 0 1 0.75 0.25 0 NA NA NA
    2 1 0 1 0.75 0.25 0 NA NA NA
    3 1 0 1 0.75 0.25 0 NA NA NA
    4 1 0 1 0.75 0.25 0 NA NA NA
    5 1 0 1 0.75 0.25 0 NA NA NA
    6 1 0 1 0.75 0.25 0 NA NA NA
    7 1 0 1 0.75 0.25 0 NA NA NA
    8 1 0 1 0.75 0.25 0 NA NA NA
    9 1 0 1 1 0 0 NA NA NA
    10 1 0 1 1 0 0 NA NA NA
    11 1 0 1 1 0 0 NA NA NA
    12 1 0 1 1 0 0 NA NA NA
    13 1 0 1 1 0 0 NA NA NA
    14 1 0 1 1 0 0 NA NA NA
    15 1 0 1 1 0 0 NA NA NA

    """

  expected = """
    Proposed tree: ((B,A),(C,(D,(E,(F,G)))))
    Read 15 sites. A block is 5,000,000 bases long.
    With 35 sets of four groups, a tree is rejected at |Z| >= 4.0.

      Tree           Sites           f4      Z  Undamaged           f4      Z  Result
      ((B,A),(C,D))     15  -0.03333333  -4.00         15  -0.03333333  -4.00  mixing (no damage marks)
      ((B,A),(C,E))      0           NA     NA          0           NA     NA  too little data
      ((B,A),(C,F))      0           NA     NA          0           NA     NA  too little data
      ((B,A),(C,G))      0           NA     NA          0           NA     NA  too little data
      ((B,A),(D,E))      0           NA     NA          0           NA     NA  too little data
      ((B,A),(D,F))      0           NA     NA          0           NA     NA  too little data
      ((B,A),(D,G))      0           NA     NA          0           NA     NA  too little data
      ((B,A),(E,F))      0           NA     NA          0           NA     NA  too little data
      ((B,A),(E,G))      0           NA     NA          0           NA     NA  too little data
      ((B,A),(F,G))      0           NA     NA          0           NA     NA  too little data
      ((B,C),(D,E))      0           NA     NA          0           NA     NA  too little data
      ((B,C),(D,F))      0           NA     NA          0           NA     NA  too little data
      ((B,C),(D,G))      0           NA     NA          0           NA     NA  too little data
      ((B,C),(E,F))      0           NA     NA          0           NA     NA  too little data
      ((B,C),(E,G))      0           NA     NA          0           NA     NA  too little data
      ((B,C),(F,G))      0           NA     NA          0           NA     NA  too little data
      ((B,D),(E,F))      0           NA     NA          0           NA     NA  too little data
      ((B,D),(E,G))      0           NA     NA          0           NA     NA  too little data
      ((B,D),(F,G))      0           NA     NA          0           NA     NA  too little data
      ((B,E),(F,G))      0           NA     NA          0           NA     NA  too little data
      ((A,C),(D,E))      0           NA     NA          0           NA     NA  too little data
      ((A,C),(D,F))      0           NA     NA          0           NA     NA  too little data
      ((A,C),(D,G))      0           NA     NA          0           NA     NA  too little data
      ((A,C),(E,F))      0           NA     NA          0           NA     NA  too little data
      ((A,C),(E,G))      0           NA     NA          0           NA     NA  too little data
      ((A,C),(F,G))      0           NA     NA          0           NA     NA  too little data
      ((A,D),(E,F))      0           NA     NA          0           NA     NA  too little data
      ((A,D),(E,G))      0           NA     NA          0           NA     NA  too little data
      ((A,D),(F,G))      0           NA     NA          0           NA     NA  too little data
      ((A,E),(F,G))      0           NA     NA          0           NA     NA  too little data
      ((C,D),(E,F))      0           NA     NA          0           NA     NA  too little data
      ((C,D),(E,G))      0           NA     NA          0           NA     NA  too little data
      ((C,D),(F,G))      0           NA     NA          0           NA     NA  too little data
      ((C,E),(F,G))      0           NA     NA          0           NA     NA  too little data
      ((D,E),(F,G))      0           NA     NA          0           NA     NA  too little data

    Verdict: mixing is supported in 1 of 35 sets.
    In every such set: B, A, C, D.

    """

  with_tool(() => {
    expect run_on(table_text, "((B,A),(C,(D,(E,(F,G)))))") == success(expected)
  })
}

test "a Z of 2.999992 still fits" with scenarios {
  table_text = """
    chrom pos damage A B C D
    1 1 0 1 0.75 0.251 0
    2 1 0 1 0.75 0.25 0
    3 1 0 1 0.75 0.25 0
    4 1 0 1 0.75 0.25 0
    5 1 0 1 0.75 0.25 0
    6 1 0 1 1 0 0
    7 1 0 1 1 0 0
    8 1 0 1 1 0 0
    9 1 0 1 1 0 0
    10 1 0 1 1 0 0

    """

  expected = """
    Proposed tree: ((A,B),(C,D))
    Read 10 sites. A block is 5,000,000 bases long.

    Present in all four groups: 10 sites in 10 blocks
      Tree                   f4  Std. error      Z  Result
      ((A,B),(C,D))  0.03127500  0.01042503   3.00  fits
      ((A,C),(B,D))  0.78117500  0.07294170  10.71  rejected
      ((A,D),(B,C))  0.74990000  0.08336672   9.00  rejected
      Leaving out 1:1-5000000 moves the proposed tree's f4 the most, to 0.02777778.

    Without damage-prone sites: 10 sites in 10 blocks
      Tree                   f4  Std. error      Z  Result
      ((A,B),(C,D))  0.03127500  0.01042503   3.00  fits
      ((A,C),(B,D))  0.78117500  0.07294170  10.71  rejected
      ((A,D),(B,C))  0.74990000  0.08336672   9.00  rejected
      Leaving out 1:1-5000000 moves the proposed tree's f4 the most, to 0.02777778.

    Note: no site that was used is marked as damage-prone, so both tests are the same.
    Verdict: mixing is not supported.
    The proposed tree fits (|Z| < 3) without any mixing.

    """

  with_tool(() => { expect run_on(table_text) == success(expected) })
}

// Parts of names, and how each is printed. None of them combines with the next.
const name_parts: List<(List<u8>, Text)> = [
  ([0xc3, 0xa9], "é"),
  ([0xe8], "\u{fffd}"),
  ([0xe9], "\u{fffd}"),
  ([0xff], "\u{fffd}"),
  ([0xe2, 0x82], "\u{fffd}"),  // A character that's cut short.
  ([0x1b], "\u{fffd}"),
  ([0x7f], "\u{fffd}"),
  ([0xc2, 0x9b], "\u{fffd}"),
  ([0xe2, 0x80, 0x8e], "\u{fffd}"),  // A direction mark, which format_table would drop.
  ([0xef, 0xbf, 0xbd], "\u{fffd}"),
  // The character that stands for the byte E9 in an argument.
  ([0xf4, 0x8f, 0xbb, 0xa9], "\u{fffd}"),
]

// Returns five different names, which often look alike, and how each is printed.
fn any_five_names() -> List<(List<u8>, Text)> {
  (start, printed_start) = sim.one_of(name_parts)
  var endings = copy name_parts
  List.filled_by(5, _ => {
    (end, printed_end) = endings.remove(Sim.below(endings.size))
    (start + end, printed_start + printed_end)
  })
}

// Leaves out the padding, which depends on the names' widths.
fn words_of(text: Str) -> List<Text> { text.words().map(word => "{word}") }

test "renaming the groups, with any bytes, only changes the names that are printed" (_draw: u64)
    with scenarios {
  names = any_five_names()
  with_tool(() => {
    // Between them, these print every line that names a group.
    for (newick, site, line) in [
      ("((%0,%1),(%2,%3))", "1 0 @ 0.5 0.25 0 0", "the extra sharing is between %0"),
      ("((%0,%2),(%1,%3))", "1 0 @ @ 0 0 0", "but ((%0,%1),(%2,%3)) could explain"),
      ("((%0,%1),(%2,(%3,%4)))", "1 0 @ 0.5 0.25 0 0", "In every such set: %0"),
      ("((%0,%2),(%1,(%3,%4)))", "1 0 @ @ 0 0 0", "try ((%0,%1),(%2,%3))"),
    ] {
      table_text = ten_blocks_of([site]).replace(header, "chrom pos damage %0 %1 %2 %4 %3\n")
      var expected = run_on(table_text, newick).stdout
      expect expected.contains(line)

      var renamed_table = copy table_text.bytes, renamed_tree = copy newick.bytes
      for group, (name, printed) in names {
        renamed_table = renamed_table.replace("%{group}", name)
        renamed_tree = renamed_tree.replace("%{group}", name)
        expected = expected.replace("%{group}", printed)
      }

      renamed = run_on(renamed_table, system.decode_file_name(renamed_tree))
      expect renamed.stderr == "" and renamed.exit_code == 0
      expect words_of(renamed.stdout) == words_of(expected)
    }
  })
}
