// Gathers sites into chromosome blocks, and adds each block up.
import ./rows { Column, Position, Site }
import ./sums { Frequency, Totals, masked_sums, max_run }

// The length of a block, in bases.
pub type BlockSize = Int where it >= 1

pub data BlockId { chromosome: List<u8>, start: Position }

// What has been read. A block may be listed even if none of its sites is complete.
pub data Genome { sites_read: Int = 0, blocks: Map<BlockId, Totals> = Map() }

pub fn Genome.add(edit self, more: Genome) {
  @sites_read += more.sites_read
  for id, totals in more.blocks { @blocks.get_or_insert(id, Totals {}).add(totals) }
}

// The blocks in a fixed order, so that the order of the input can't affect how floats are rounded.
pub fn Genome.sorted_blocks(self) -> List<(BlockId, Totals)> {
  @blocks.map((id, totals) => (id, totals)).sorted_by(((id, _)) => (id.chromosome[..], id.start))
}

pub type RunSize = Int where 0 <= it <= max_run

// Room for a run of sites. The frequencies are in the order of the file's columns.
pub data SiteColumns {
  frequencies: [[Frequency; max_run]; 4] = [[0; max_run]; 4],
  is_damage_prone: [Bool; max_run] = [false; max_run],
}

fn SiteColumns.add_up(self, size: RunSize, tree_columns: [Column; 4]) -> Totals {
  [a, b, c, d] = tree_columns
  masked_sums(
    @frequencies[a][..size],
    @frequencies[b][..size],
    @frequencies[c][..size],
    @frequencies[d][..size],
    @is_damage_prone[..size],
  )
}

// Holds a run of sites from one block as columns, until there are enough for the vector sums.
pub type Tally {
  block_size: BlockSize,
  tree_columns: [Column; 4],
  genome: Genome = Genome {},
  run_block: BlockId = BlockId { chromosome: [], start: 1 },
  run_size: RunSize = 0,
  run: SiteColumns = SiteColumns {},
}

// `tree_columns` has the columns of the tree's groups a, b, c and d.
pub inline fn Tally.new(block_size: BlockSize, tree_columns: [Column; 4]) -> Tally {
  Tally { block_size, tree_columns }
}

pub fn Tally.add(edit self, site: Site) {
  if not @is_in_block(site.chromosome, site.position) or @run_size == max_run {
    @start_run(site.chromosome, site.position)
  }

  at = @run_size
  for column in 0..4 { @run.frequencies[column][at] = site.frequencies[column] }
  @run.is_damage_prone[at] = site.is_damage_prone
  @run_size = at + 1
}

// Adds the first `size` sites of the columns, which lie from `first` to `last` on one chromosome.
// If that range crosses into another block, it adds nothing and returns false.
pub fn Tally.add_stretch(
  edit self,
  chromosome: [u8],
  first: Position,
  last: Position,
  columns: SiteColumns,
  size: RunSize,
) -> Bool {
  @start_run(chromosome, first)
  if not @is_in_block(chromosome, last) { return false }

  @add_totals(columns.add_up(size, @tree_columns), size)
  true
}

// Counts sites that are missing in some group, and so belong in no sum.
pub fn Tally.add_incomplete(edit self, count: Int) { @genome.sites_read += count }

// This edits the tally, since taking it would copy its columns.
pub fn Tally.finish(edit self) -> Genome {
  @end_run()
  replace(edit @genome, Genome {})
}

fn Tally.is_in_block(self, chromosome: [u8], position: Position) -> Bool {
  0 <= position - @run_block.start < @block_size and chromosome == @run_block.chromosome
}

fn Tally.start_run(edit self, chromosome: [u8], position: Position) {
  @end_run()
  @run_block.chromosome.clear()
  @run_block.chromosome.extend(chromosome)
  @run_block.start = position - (position - 1) % @block_size
}

fn Tally.end_run(edit self) {
  if @run_size == 0 { return }

  @add_totals(@run.add_up(@run_size, @tree_columns), @run_size)
  @run_size = 0
}

fn Tally.add_totals(edit self, totals: Totals, sites: RunSize) {
  @genome.blocks.get_or_insert(@run_block, Totals {}).add(totals)
  @genome.sites_read += sites
}
