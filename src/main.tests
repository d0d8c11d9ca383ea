// These tests run the real main on a simulated machine. This file has those of the command line,
// and the helpers that are shared with scenes/, where each other subject has a file.
import server/scenarios { CommandResult, run_command, start_command, write_file }

pub const header = "chrom\tpos\tdamage\tA\tB\tC\tD\n"

pub const sample = """
  # Two blocks have a complete site.
  chrom pos damage A B C D
  1 10 0 1 0.5 0.75 0.25
  1 20 0 NA 1 0 1

  1 5000001 1 0 1 0.5 0
  2 10 0 1 0 1 .

  """

pub fn with_tool(scene: fn()) {
  scenarios.run(main, autostart: false, files: [("in", sample)], scene)
}

// Runs the command on a table, from a file and from a pipe, which have to give the same result.
pub fn run_on(table_text: [u8], newick: Str = "((A,B),(C,D))", options: Str = "") -> CommandResult {
  arguments = "--tree '{newick}' {options}"
  write_file("t.tsv", table_text)
  from_file = run_command("{arguments} t.tsv")
  expect run_command(arguments, input: table_text) == from_file
  from_file
}

pub fn success(stdout: Str) -> CommandResult { CommandResult { stdout } }

pub fn failure(exit_code: u8, message: Str) -> CommandResult {
  CommandResult { exit_code, stderr: "herdmix: {message}\n" }
}

pub fn cut_short_at(line: Int) -> CommandResult {
  message = "no newline at the end, so the table may be cut short (if it's whole, add one)"
  failure(1, "line {line}: {message}")
}

// Ten blocks. In each, `@` in the sites stands for a frequency that's near 1.
pub fn ten_blocks_of(sites: [Str]) -> Text {
  var text = copy header
  for block, frequency in ["1", "0.9", "1", "0.8", "1", "0.9", "1", "1", "0.9", "1"] {
    for site in sites { text.add("c{block} {site.replace("@", frequency)}\n") }
  }

  text
}

// Leaves out the padding, which depends on the names' widths.
pub fn words_of(text: Str) -> List<Text> { text.words().map(word => "{word}") }

// The f4, standard error, Z and result in each of a tree's two rows.
pub fn figures(report_text: Str, newick: Str) -> List<List<Text>> {
  report_text.lines()
    .filter(line => line.starts_with("  {newick}"))
    .map(line => copy words_of(line)[1..])
}

test "a sample that can be worked out by hand" with scenarios {
  expected = """
    Proposed tree: ((A,B),(C,D))
    Read 4 sites. A block is 5,000,000 bases long.

    Present in all four groups: 2 sites in 2 blocks
      Tree                    f4  Std. error      Z  Result
      ((A,B),(C,D))  -0.12500000  0.37500000  -0.33  not judged
      ((A,C),(B,D))  -0.21875000  0.28125000  -0.78  not judged
      ((A,D),(B,C))  -0.09375000  0.09375000  -1.00  not judged
      Leaving out 1:1-5000000 moves the proposed tree's f4 the most, to -0.50000000.

    Without damage-prone sites: 1 site in 1 block
      Tree                    f4  Std. error   Z  Result
      ((A,B),(C,D))   0.25000000          NA  NA  not judged
      ((A,C),(B,D))   0.06250000          NA  NA  not judged
      ((A,D),(B,C))  -0.18750000          NA  NA  not judged

    Verdict: mixing is not supported, because there's too little data to tell.
    Each test needs at least 10 blocks, and they can't all give the same f4.

    """

  with_tool(() => {
    expect run_command("--tree ((A,B),(C,D)) in") == success(expected)
    expect run_command("-t (((A,B),C),D) -", input: sample) == success(expected)
    from_windows = "\u{feff}" + sample.replace("\n", "\r\n")
    expect run_on(from_windows) == success(expected)
  })
}

test "mistakes on the command line" with scenarios {
  with_tool(() => {
    expect run_command("-t ((A,B),(C,D)) x") == failure(2, "\"x\": no such file or folder")
    expect run_command("-t ((A,B),(C,A)) in")
      == failure(2, "--tree has to name four different groups or more, each once")
    bad_shape = "--tree has to be a tree of 4 to 12 groups, joined in twos, such as '((A,B),(C,D))'"
    expect run_command("-t ((A,B,C),(D,E)) in") == failure(2, bad_shape)
    expect run_command("-t ((((((((((((A,B),C),D),E),F),G),H),I),J),K),L),M) in")
      == failure(2, bad_shape)
    expect run_command("-t ((A:x,B),(C,D)) in")
      == failure(2, "--tree has a branch length or a support value that isn't a number")
    expect run_command("in").exit_code == 2
    expect run_command("-t ((A,B),(C,D)) -b 0 in").exit_code == 2
    expect run_command("--help").stdout.contains("usage")
  })
}

test "a report that can't be written is an error" with scenarios {
  with_tool(() => {
    process = start_command("-t ((A,B),(C,D)) in")
    process.close_output()
    expect process.wait_for_exit(1m) == 3
  })
}
