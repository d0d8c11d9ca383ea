import sim
import ./blocks { BlockSize, Genome }
import ./frequency
import ./rows
import ./sample_lines { any_line, ordinary_frequency, samples, used_blocks }
import ./sums { Frequency }

fn plain_genome(tile: [u8], block_size: BlockSize) -> Genome {
  var tally = Tally.new(block_size, [2, 0, 3, 1]), frequencies: [Frequency; 4] = [0; 4]
  for line in tile[..tile.size - 1].split('\n') {
    site = rows.parse_site(line, edit frequencies)
    tally.add(site, frequencies)
  }

  tally.finish()
}

// Returns whether the tile is read. If it is, the sums have to be the plain reader's.
fn TileReader.reads(edit self, tile: [u8], block_size: BlockSize = 5_000_000) -> Bool {
  var text = concat(["\n".repeat(margin), tile])
  text.grow_to(padded_tile_bytes, '7')
  var tally = Tally.new(block_size, [2, 0, 3, 1])
  lines = @add(text, tile.size, edit tally)
  genome = tally.finish()
  if lines is none {
    expect genome == Genome {}
    return false
  }

  plain = plain_genome(tile, block_size)
  expect lines == plain.sites_read and genome.sites_read == plain.sites_read
  expect used_blocks(genome) == used_blocks(plain)
  true
}

test "the samples are read, wherever they begin" {
  var reader = TileReader.new()
  for indent in 0..40 {
    expect reader.reads(" ".repeat(indent) + samples.join("\n") + "\n")
  }
}

test "frequencies are rounded as the plain reader rounds them" {
  number = each("0", "1", "0.", "1.0", "0.5", "0.0416667", "0.0000004999", "0.0000005", "0.9999995")
  space = each("\t", " ", "\r", "\n", "\u{c}")
  var reader = TileReader.new()
  expect reader.reads("1 1 0 0 1 0 {number}{space.trim_suffix("\n")}\n1 1 0 1 1 1 1\n")
  expect reader.sites.frequencies[3][0] == frequency.parse(number)
}

test "sites are put in the right blocks, however alike their labels are" {
  places = [
    "1 5",
    "1 11",
    "11 1",
    "2 5",
    "1  5",
    "1 5 ",
    "chr1 5000000",
    "chr1 5000001",
    "chr1 500001 ",
    "chr2 5000000",
    "chr1 100000001",
    "chr1 200000001",
    "chr1 105000001",
    "a_scaffold_with_a_very_long_name 7",
    "b_scaffold_with_a_very_long_name 7",
  ]

  block_size = each(10, 5_000_000)
  var reader = TileReader.new()
  for first in places {
    for second in places {
      expect reader.reads("{first} 0 1 0.5 0 0.1\n{second} 1 0.3 0 1 0\n", block_size)
    }
  }
}

test "generated stretches of a chromosome" (count: u8) {
  var position = 1 + sim.one_of([0, 990, 4_999_000, 99_999_000, 123_456_789]), tile = ""
  for _ in 0..=count % 100 {
    frequencies = List.filled_by(4, _ => ordinary_frequency()).join("\t")
    tile.add("chr7\t{position}\t{Sim.below(2)}\t{frequencies}\n")
    position += Sim.below(50)
  }

  var reader = TileReader.new()
  expect reader.reads(tile, sim.one_of([1000, 5_000_000]))
}

test "generated lines, which may be unusual" (count: u8) {
  var reader = TileReader.new()
  for _ in 0..10 {
    _ = reader.reads(List.filled_by(1 + count % 3, _ => any_line()).join(""))
  }
}

test "fields that are too long to reach across are left to the other readers" {
  long = "0." + "3".repeat(31)
  var reader = TileReader.new()
  expect not reader.reads("1 1 0 1 1 1 1\n1 1 0 {each("0 1 {long} {long}", "{long} {long} 0 1")}\n")
}

test "a tile may be full of short sites" {
  var reader = TileReader.new()
  expect reader.reads("1 123 0 0 1 1 0\n".repeat(max_tile_bytes / 16))
}

test "five complete sites that end in one word are left to the other readers" {
  var reader = TileReader.new()
  expect not reader.reads("1 1 0 0 1 1 0\n".repeat(max_run))
}
