import sim
import system { FakeDisk, FakeStdin }
import ./blocks { BlockId, Genome }
import ./rows { BadLine }
import ./sample_lines { any_line, ordinary_frequency, used_blocks }
import ./skips { Skipped }
import ./sums { Frequency, Sums, Totals, missing }

with Fs, Disk, FileInfo, FileControl = FakeDisk.new()

// A comment, the header, and then 30 sites in three blocks.
fn table_lines() -> List<Text> {
  sites = List.filled_by(30, i => "1 {10 * i + 1} {i % 2} 0.{i} 0.5 {i % 2} 0.25")
  ["# note", "chrom pos damage A B C D"] + sites
}

fn sizes_for(batch_bytes: Size) -> Sizes {
  Sizes {
    piece_bytes: 3 * batch_bytes / 2,
    file_batch_bytes: batch_bytes,
    pipe_batch_bytes: batch_bytes,
  }
}

// Reads the set ((A,B),(C,D)).
fn read_without(
  skip: Names,
  path: Path?,
  block_size: BlockSize,
  sizes: Sizes,
) -> (Genome, List<Skipped>) {
  Reading { sums, plan, skipped } = read_table(
    path,
    tree.parse("((A,B),(C,D))") catch _ { panic("it's a tree") },
    block_size,
    skip,
    sizes,
  )
  match sums {
    :four_columns(genome) => (genome, skipped)
    :wide(genome) => (genome.genome_of(0, plan), skipped)
  }
}

fn read_genome(path: Path?, block_size: BlockSize, sizes: Sizes) -> Genome {
  read_without(Set(), path, block_size, sizes).0
}

fn read_lines(lines: [Text], batch_bytes: Size) -> Genome {
  io.save("in", lines.join("\n") + "\n")
  read_genome("in", 100, sizes_for(batch_bytes))
}

test "it doesn't matter where batches end, or in which order the cores finish them" {
  whole = read_lines(table_lines(), 1 << 20)
  expect whole.sites_read == 30 and whole.blocks.size == 3

  batch_bytes = each(1, 50, 200)
  simulate(only: [], () => { expect read_lines(table_lines(), batch_bytes) == whole })
}

test "the first bad line is the one that's named, whichever batch it's in" {
  var lines = table_lines()
  bad = each(3, 17, 31)
  lines[bad - 1] = "1 1 0"
  lines[31] = "1"
  batch_bytes = each(1, 50, 1 << 20)
  simulate(only: [], () => {
    _ = read_lines(lines, batch_bytes) catch BadLine(found) {
      expect found == BadLine { line: bad, problem: :wrong_field_count(3, 7) }
      return
    }

    expect false
  })
}

test "a read that fails never gives part of the sums" {
  whole = read_lines(table_lines(), 1 << 20)
  simulate(() => {
    genome = read_lines(table_lines(), 100) catch io.Error(_) { return }
    expect genome == whole
  })
}

test "a pipe's first bad line is the one that's named, in whichever order the cores finish" {
  // The comment is longer than what's read along with the header, so the rest takes many batches.
  comment = "#" + "x".repeat(70_000)
  lines = table_lines() + [comment] + List.filled(20, "2 1 0 1 0 1 0") + ["1 1 0"]
  text = lines.join("\n") + "\n1".repeat(100)
  simulate(only: [], () => {
    with Stdin = FakeStdin.new(text) {
      expect read_genome(none, 100, sizes_for(100)) fails BadLine {
        line: 54,
        problem: :wrong_field_count(3, 7),
      }
    }
  })
}

// The plain version reads one line at a time, and adds up one site at a time.
fn plain_genome(body: Str, block_size: BlockSize) -> Genome {
  var genome = Genome {}, frequencies: [Frequency; 4] = [0; 4]
  lines = body.split('\n').list()
  for index, line in lines {
    if index == lines.size - 1 and not line.is_empty() {
      fail BadLine { line: index + 2, problem: :no_newline }
    }

    if rows.is_blank_or_comment(line) { continue }
    site = rows.parse_site(line, edit frequencies) catch problem {
      fail BadLine { line: index + 2, problem }
    }

    genome.sites_read += 1
    if frequencies.has(missing) { continue }

    [c, a, d, b] = frequencies
    all = Sums { sites: 1, ab_cd: i128(a - b) * (c - d), ac_bd: i128(a - c) * (b - d) }
    start = (site.position - 1) / block_size * block_size + 1
    genome.blocks.get_or_insert(BlockId { chromosome: site.chromosome, start }, Totals {})
      .add(Totals { all, undamaged: if site.is_damage_prone { Sums {} } else { all } })
  }

  genome
}

type Outcome = sums(Int, List<(BlockId, Totals)>) | bad(BadLine)

fn outcome(genome: Genome) -> Outcome { :sums(genome.sites_read, used_blocks(genome)) }

// Reads the lines from a file and from a pipe.
fn expect_plain_outcome(body: Str, block_size: BlockSize, batch_bytes: Size) {
  expected = outcome(plain_genome(body, block_size)) catch bad { :bad(bad) }
  text = "chrom pos damage C A D B\n" + body
  io.save("in", text)
  paths: [Path?; 2] = ["in", none]
  with Stdin = FakeStdin.new(text) {
    for path in paths {
      found = outcome(read_genome(path, block_size, sizes_for(batch_bytes))) catch BadLine(bad) {
        :bad(bad)
      }

      expect found == expected
    }
  }
}

fn sorted_sites(count: Size) -> Text {
  List
    .filled_by(count, site => {
      frequencies = List.filled_by(4, _ => ordinary_frequency()).join("\t")
      "chr{site / 700}\t{1 + 17 * (site % 700)}\t{Sim.below(2)}\t{frequencies}\n"
    })
    .join("")
}

test "generated tables give the plain version's sums, or its first bad line" (count: u8) {
  var body = ""
  for _ in 0..count % 8 { body.add(sorted_sites(Sim.below(8)) + any_line()) }
  body.truncate(max(body.size - Sim.below(3), 0))
  expect_plain_outcome(body, sim.one_of([1, 100, 5_000_000]), sim.one_of([7, 64, 1 << 16]))
}

test "a table that's cut at any byte is refused, unless that's between two lines" (count: u8) {
  var body = sorted_sites(1 + count % 20) + sim.one_of(["", "# note\n", " \r\n"]) + any_line()
  body.truncate(Sim.below(body.size))
  expect_plain_outcome(body, 100, sim.one_of([1, 7, 64, 1 << 16]))
}

test "a table of many tiles, with an unusual line among them" {
  unusual = each("", "# note\n", "1 5 0 1e-3 .5 1 0\n", "1 5 0 NA 2 1 0\n")
  expect_plain_outcome(sorted_sites(1000) + unusual + sorted_sites(400), 10_000, 30_000)
}

test "a table of the shortest sites" {
  expect_plain_outcome("1 1 0 0 1 1 0\n".repeat(1100), 100, 1 << 16)
}

test "a line may be longer than a tile or a batch" {
  long = each("#" + "x".repeat(20_000), "1 5 0 0 1 1 0." + "3".repeat(20_000))
  body = "{sorted_sites(5)}{long}\n{sorted_sites(5)}{long}" + each("\n", "")
  expect_plain_outcome(body, 100, each(900, 1 << 16))
}

// Puts a field before each site's frequencies, and one after them.
fn widened(body: Str) -> Text {
  body.lines()
    .map(line => {
      fields = line.words().map(word => "{word}")
      (fields[..3] + [ordinary_frequency()] + fields[3..] + [ordinary_frequency()]).join(" ") + "\n"
    })
    .join("")
}

test "a wider table has the sums of its four columns, from a file or a pipe, in any batches" {
  body = sorted_sites(800)
  expected = outcome(plain_genome(body, 10_000))
  text = "chrom pos damage X C A D B Y\n# note\n\n" + widened(body)
  io.save("in", text)
  path: Path? = if each(true, false) { "in" } else { none }
  sizes = sizes_for(each(1000, 15_000, 1 << 20))
  with Stdin = FakeStdin.new(text) { expect outcome(read_genome(path, 10_000, sizes)) == expected }
}

test "a wider table's sums don't depend on the order in which the cores finish" {
  body = sorted_sites(30)
  expected = outcome(plain_genome(body, 100))
  lines = ["chrom pos damage X C A D B Y", widened(body)]
  simulate(only: [], () => { expect outcome(read_lines(lines, 200)) == expected })
}

test "skipped chromosomes are counted, and the rest has the sums of the other lines" (
  is_wide: Bool,
  is_piped: Bool,
) {
  names: List<Text> = ["1", "10", "chr1", "X", "x", "a_long_scaffold".repeat(5)]
  skip = names.filter(_ => Sim.below(2) == 0)
  var body = "", kept = "", chromosomes = List<Text>()
  for _ in 0..Sim.below(10) {
    name = sim.one_of(names)
    for site in sorted_sites(sim.one_of([1, 3, 20])).lines() {
      line = site.replace("chr0", name) + "\n"
      body.add(line)
      chromosomes.push(name)
      if not skip.has(name) { kept.add(line) }
    }
  }

  text = if is_wide {
    "chrom pos damage X C A D B Y\n{widened(body)}"
  } else {
    "chrom pos damage C A D B\n{body}"
  }

  io.save("in", text)
  path: Path? = if is_piped { none } else { "in" }
  sizes = sizes_for(sim.one_of([64, 500, 1 << 16]))
  with Stdin = FakeStdin.new(text) {
    (genome, skipped) = read_without(Set.of(skip.map(name => copy name.bytes)), path, 100, sizes)
    expect outcome(genome) == outcome(plain_genome(kept, 100))
    expect skipped == skip.map(name => Skipped {
      chromosome: name.bytes,
      sites: chromosomes.count(other => other == name),
    })
  }
}

test "the counts of skipped sites don't depend on the order in which the cores finish" {
  whole = read_lines(table_lines(), 1 << 20)
  io.save("in", table_lines()[1..].join("\nX 5 0 NA 1 0 1\nX 6 0 1 0 1 0\n") + "\n")
  chromosome = copy "X".bytes
  simulate(only: [], () => {
    expect read_without(Set.of([chromosome]), "in", 100, sizes_for(200))
      == (whole, [Skipped { chromosome, sites: 60 }])
  })
}
