import ./sums { Sums }

fn Tally.add_at(edit self, chromosome: Str, position: Position) {
  @add(Site { chromosome, position, is_damage_prone: false }, [5, 3, 4, 1])
}

fn counts(genome: Genome) -> List<Text> {
  genome.sorted_blocks()
    .map(((id, totals)) => { "{id.chromosome.utf8_lossy()}:{id.start}={totals.all.sites}" })
}

test "blocks start at position 1, stay within a chromosome, and may be revisited" {
  var tally = Tally.new(100, [0, 1, 2, 3])
  for position in [101, 100, 1, 200, 201, 50] { tally.add_at("2", position) }
  tally.add_at("1", 50)
  expect counts(tally.finish()) == ["1:1=1", "2:1=3", "2:101=2", "2:201=1"]
}

test "the largest position and block size fit" {
  var tally = Tally.new(Int.max_value(), [0, 1, 2, 3])
  for position in [Int.max_value(), 1] { tally.add_at("1", position) }
  expect counts(tally.finish()) == ["1:1=2"]
}

test "a block may hold any number of runs" {
  count = each(1, max_run - 1, max_run, max_run + 1, 3 * max_run + 7)
  var tally = Tally.new(100, [0, 1, 2, 3])
  for _ in 0..count { tally.add_at("1", 1) }
  genome = tally.finish()
  sums = Sums { sites: count, ab_cd: 6 * count, ac_bd: 2 * count }
  expect genome.sites_read == count
  expect genome.blocks.values() == [Totals { all: sums, undamaged: sums }]
}

test "the tree chooses the columns" {
  var tally = Tally.new(100, [3, 0, 1, 2])
  tally.add_at("1", 1)
  expect tally.finish().blocks.values()[0].all == Sums { sites: 1, ab_cd: 4, ac_bd: -2 }
}
