import sim
import system { FakeDisk }

with Fs, Disk, FileInfo, FileControl = FakeDisk.new()

// A comment, the header, and then 30 sites in three blocks.
fn table_lines() -> List<Text> {
  sites = List.filled_by(30, i => "1 {10 * i + 1} {i % 2} 0.{i} 0.5 {i % 2} 0.25")
  ["# note", "chrom pos damage A B C D"] + sites
}

fn read_lines(lines: [Text], batch_bytes: Size) -> Genome {
  io.save("in", lines.join("\n"))
  read_genome(io.reader("in"), Tree { a: "A", b: "B", c: "C", d: "D" }, 100, batch_bytes)
}

test "it doesn't matter where batches end, or in which order the cores finish them" {
  whole = read_lines(table_lines(), 1 << 20)
  expect whole.sites_read == 30 and whole.blocks.size == 3

  batch_bytes = each(1, 50, 200)
  simulate(only: [], () => { expect read_lines(table_lines(), batch_bytes) == whole })
}

test "the first bad line is the one that's named, whichever batch it's in" {
  var lines = table_lines()
  bad = each(3, 17, 31)
  lines[bad - 1] = "1 1 0"
  lines[31] = "1"
  batch_bytes = each(1, 50, 1 << 20)
  simulate(only: [], () => {
    _ = read_lines(lines, batch_bytes) catch BadLine(found) {
      expect found == BadLine { line: bad, problem: :wrong_field_count(3) }
      return
    }

    expect false
  })
}

test "a read that fails never gives part of the sums" {
  whole = read_lines(table_lines(), 1 << 20)
  simulate(() => {
    genome = read_lines(table_lines(), 100) catch io.Error(_) { return }
    expect genome == whole
  })
}
