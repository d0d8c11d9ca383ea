// Gathers sites into chromosome blocks, and adds each block up.
import ./rows { Column, Position, Site }
import ./sums { Frequency, Totals, masked_sums, max_run }

// The length of a block, in bases.
pub type BlockSize = Int where it >= 1

pub data BlockId { chromosome: List<u8>, start: Position }

// What has been read. A block is listed even if none of its sites is complete.
pub data Genome { sites_read: Int = 0, blocks: Map<BlockId, Totals> = Map() }

pub fn Genome.add(edit self, more: Genome) {
  @sites_read += more.sites_read
  for id, totals in more.blocks { @blocks.get_or_insert(id, Totals {}).add(totals) }
}

// The blocks in a fixed order, so that the order of the input can't affect how floats are rounded.
pub fn Genome.sorted_blocks(self) -> List<(BlockId, Totals)> {
  @blocks.map((id, totals) => (id, totals)).sorted_by(((id, _)) => (id.chromosome[..], id.start))
}

// Holds a run of sites from one block as columns, until there are enough for the vector sums.
pub type Tally {
  block_size: BlockSize,
  tree_columns: [Column; 4],
  genome: Genome = Genome {},
  run_block: BlockId = BlockId { chromosome: [], start: 1 },
  run_size: Size = 0,
  frequencies: [[Frequency; max_run]; 4] = [[0; max_run]; 4],
  is_damage_prone: [Bool; max_run] = [false; max_run],
} where run_size <= max_run

// `tree_columns` has the columns of the tree's groups a, b, c and d.
pub fn Tally.new(block_size: BlockSize, tree_columns: [Column; 4]) -> Tally {
  Tally { block_size, tree_columns }
}

pub fn Tally.add(edit self, site: Site) {
  is_in_block =
    0 <= site.position - @run_block.start < @block_size and site.chromosome == @run_block.chromosome

  if not is_in_block or @run_size == max_run { @start_run(site) }

  at = @run_size
  for column in 0..4 { @frequencies[column][at] = site.frequencies[column] }
  @is_damage_prone[at] = site.is_damage_prone
  @run_size = at + 1
}

pub fn Tally.finish(take self) -> Genome {
  @end_run()
  take @genome
}

fn Tally.start_run(edit self, site: Site) {
  @end_run()
  @run_block.chromosome.clear()
  @run_block.chromosome.extend(site.chromosome)
  @run_block.start = site.position - (site.position - 1) % @block_size
}

fn Tally.end_run(edit self) {
  size = @run_size
  if size == 0 { return }

  [a, b, c, d] = @tree_columns
  totals = masked_sums(
    @frequencies[a][..size],
    @frequencies[b][..size],
    @frequencies[c][..size],
    @frequencies[d][..size],
    @is_damage_prone[..size],
  )

  @genome.blocks.get_or_insert(@run_block, Totals {}).add(totals)
  @genome.sites_read += size
  @run_size = 0
}
