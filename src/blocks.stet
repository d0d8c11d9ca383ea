// Gathers sites into chromosome blocks, and adds each block up.
import ./plain { Figure, Record, block_start, is_block_of }
import ./rows { Column, Position, Site, Width }
import ./skips { Names }
import ./sums { Frequency, Selection, Sums, Term, Totals, masked_sums, max_run }

// The length of a block, in bases.
pub type BlockSize = Int where it >= 1

// How sites are added up. `tree_columns` has the columns of the tree's groups a, b, c and d.
pub data Setup { block_size: BlockSize, width: Width, tree_columns: [Column; 4] }

pub data BlockId { chromosome: List<u8>, start: Position }

// The first position of the block that has this one.
pub inline fn start_of_block(position: Position, block_size: BlockSize) -> Position {
  claim result == block_start(position, block_size)

  position - (position - 1) % block_size
}

// What has been read. A block may be listed even if none of its sites is complete.
pub data Genome { sites_read: Int = 0, blocks: Map<BlockId, Totals> = Map() }

pub spec fn Genome.figure(self, figure: Figure) -> Int {
  match figure {
    :sites_read => @sites_read
    :sites_used(selection) => @blocks.values().sum(totals => totals.of(selection).sites)
    :in_block(id, selection, term) => if @blocks.get(id) is some(totals) {
      totals.of(selection).term(term)
    } else {
      0
    }
  }
}

pub spec fn Genome.has_figures_of(self, text: [u8], setup: Setup) -> Bool {
  every figure: Figure { @figure(figure) == plain.figure_of(text, figure, setup) }
}

pub fn Genome.add(edit self, more: Genome) {
  claim every figure: Figure {
    @figure(figure) == (old self).figure(figure) + more.figure(figure)
  }

  @sites_read += more.sites_read
  for id, totals in more.blocks {
    invariant every selection: Selection {
      @figure(:sites_used(selection))
          + _rest.entry_list().sum(entry => entry.value.of(selection).sites)
        == (old self).figure(:sites_used(selection)) + more.figure(:sites_used(selection))
    }

    invariant every figure: Figure {
      if figure is :in_block(block, _, _) {
        @figure(figure)
          == (old self).figure(figure) + if _rest.has(block) { 0 } else { more.figure(figure) }
      }
    }

    @blocks.get_or_insert(id, Totals {}).add(totals)
  }
}

// Drops the chromosomes' blocks. `sites` is how many were read on them, which no block knows.
pub fn Genome.leave_out(edit self, names: Names, sites: Int) {
  @blocks.retain((id, _) => not names.has(id.chromosome))
  @sites_read -= sites
}

// The blocks in a fixed order, so that the order of the input can't affect how floats are rounded.
pub fn Genome.sorted_blocks(self) -> List<(BlockId, Totals)> {
  claim result.strictly_sorted((first, second) => comes_before(first.0, second.0))
  claim every (id, totals) in result { @blocks.get(id) == totals }
  claim every id, _ in @blocks {
    any entry in result { entry.0 == id }
  }

  claim every selection: Selection {
    result.sum(((_, totals)) => totals.of(selection).sites) == @figure(:sites_used(selection))
  }

  @blocks.map((id, totals) => (id, totals)).sorted_by(((id, _)) => (id.chromosome[..], id.start))
}

// The blocks that have a site in the selection, in that order.
pub fn Genome.used_blocks(self, selection: Selection) -> List<(BlockId, Sums)> {
  claim @lists_used_blocks(result.map(((id, _)) => id), selection)
  claim every (id, sums) in result {
    @blocks.get(id) is some(totals) and sums == totals.of(selection)
  }

  claim result.sum(((_, sums)) => sums.sites) == @figure(:sites_used(selection))

  selected = @sorted_blocks().map(((id, totals)) => (id, totals.of(selection)))
  used = selected.filter(((_, sums)) => sums.sites > 0)

  prove every entry in used { used.map(((id, _)) => id).has(entry.0) }
  used
}

pub spec fn comes_before(first: BlockId, second: BlockId) -> Bool {
  (first.chromosome, first.start) < (second.chromosome, second.start)
}

pub spec fn Genome.lists_used_blocks(self, ids: [BlockId], selection: Selection) -> Bool {
  ids.strictly_sorted(comes_before) and every id: BlockId {
    ids.has(id) == (@figure(:in_block(id, selection, :sites)) > 0)
  }
}

pub type RunSize = Int where 0 <= it <= max_run

// Room for a run of sites. The frequencies are in the order of the file's columns.
pub data SiteColumns {
  frequencies: [[Frequency; max_run]; 4] = [[0; max_run]; 4],
  is_damage_prone: [Bool; max_run] = [false; max_run],
}

pub spec fn SiteColumns.term_at(
  self,
  site: Int,
  tree_columns: [Column; 4],
  selection: Selection,
  term: Term,
) -> Int {
  require 0 <= site < max_run

  plain.term_of(
    @frequencies.get(tree_columns[0])?.get(site) else -1,
    @frequencies.get(tree_columns[1])?.get(site) else -1,
    @frequencies.get(tree_columns[2])?.get(site) else -1,
    @frequencies.get(tree_columns[3])?.get(site) else -1,
    @is_damage_prone[site],
    selection,
    term,
  )
}

pub spec fn SiteColumns.total(
  self,
  size: RunSize,
  tree_columns: [Column; 4],
  selection: Selection,
  term: Term,
) -> Int {
  range_list(0, size).sum(site => @term_at(site, tree_columns, selection, term))
}

// What the first `size` sites add to a figure, if they're all in the block that has this start.
pub spec fn SiteColumns.share(
  self,
  size: RunSize,
  chromosome: [u8],
  start: Int,
  figure: Figure,
  tree_columns: [Column; 4],
) -> Int {
  match figure {
    :sites_read => size
    :sites_used(selection) => @total(size, tree_columns, selection, :sites)
    :in_block(id, selection, term) => if id.chromosome == chromosome and id.start == start {
      @total(size, tree_columns, selection, term)
    } else {
      0
    }
  }
}

fn SiteColumns.add_up(self, size: RunSize, tree_columns: [Column; 4]) -> Totals {
  claim every selection: Selection {
    every term: Term {
      result.of(selection).term(term) == @total(size, tree_columns, selection, term)
    }
  }

  [a, b, c, d] = tree_columns
  masked_sums(
    @frequencies[a][..size],
    @frequencies[b][..size],
    @frequencies[c][..size],
    @frequencies[d][..size],
    @is_damage_prone[..size],
  )
}

// Adds up a table of four groups. It holds a run of sites from one block as columns, until there
// are enough for the vector sums.
pub type Tally {
  block_size: BlockSize,
  tree_columns: [Column; 4],
  genome: Genome = Genome {},
  run_block: BlockId = BlockId { chromosome: [], start: 1 },
  run_size: RunSize = 0,
  run: SiteColumns = SiteColumns {},
}
  claim (@run_block.start - 1) % @block_size == 0
  claim every method { @setup() == (old self).setup() }

pub fn Tally.setup(self) -> Setup {
  Setup { block_size: @block_size, width: 4, tree_columns: @tree_columns }
}

// This includes the run that hasn't been added up yet.
pub spec fn Tally.figure(self, figure: Figure) -> Int {
  @genome.figure(figure)
    + @run.share(@run_size, @run_block.chromosome, @run_block.start, figure, @tree_columns)
}

// `tree_columns` has the columns of the tree's groups a, b, c and d.
pub inline fn Tally.new(block_size: BlockSize, tree_columns: [Column; 4]) -> Tally {
  claim result.setup() == Setup { block_size, width: 4, tree_columns }
  claim every figure: Figure { result.figure(figure) == 0 }

  Tally { block_size, tree_columns }
}

pub fn Tally.add(edit self, site: Site, frequencies: [Frequency]) {
  proved require frequencies.size == 4
  claim every figure: Figure {
    @figure(figure) == (old self).figure(figure) + site.record(frequencies).share(figure, @setup())
  }

  if not @is_in_block(site.chromosome, site.position) or @run_size == max_run {
    @start_run(site.chromosome, site.position)
  }

  at = @run_size
  for column in 0..4 { @run.frequencies[column][at] = frequencies[column] }
  @run.is_damage_prone[at] = site.is_damage_prone
  @run_size = at + 1
}

// Adds the first `size` sites of the columns, which lie from `first` to `last` on one chromosome.
// If that range crosses into another block, it adds nothing and returns false.
pub fn Tally.add_stretch(
  edit self,
  chromosome: [u8],
  first: Position,
  last: Position,
  columns: SiteColumns,
  size: RunSize,
) -> Bool {
  spec start = block_start(first, old @block_size)
  claim result == (block_start(last, @block_size) == start)
  claim every figure: Figure {
    @figure(figure)
      == (old self).figure(figure)
        + if result {
          columns.share(size, chromosome, start, figure, @tree_columns)
        } else {
          0
        }
  }

  @start_run(chromosome, first)
  if not @is_in_block(chromosome, last) { return false }

  @add_totals(columns.add_up(size, @tree_columns), size)
  true
}

// Counts sites that are missing in some group, and so belong in no sum.
pub fn Tally.add_incomplete(edit self, count: Int) {
  claim every figure: Figure {
    @figure(figure) == (old self).figure(figure) + if figure is :sites_read { count } else { 0 }
  }

  @genome.sites_read += count
}

// This edits the tally, since taking it would copy its columns.
pub fn Tally.finish(edit self) -> Genome {
  claim every figure: Figure { result.figure(figure) == (old self).figure(figure) }

  @end_run()
  replace(edit @genome, Genome {})
}

fn Tally.is_in_block(self, chromosome: [u8], position: Position) -> Bool {
  claim result == is_block_of(@run_block, chromosome, position, @setup())

  0 <= position - @run_block.start < @block_size and chromosome == @run_block.chromosome
}

fn Tally.start_run(edit self, chromosome: [u8], position: Position) {
  claim @run_size == 0 and is_block_of(@run_block, chromosome, position, @setup())
  claim every figure: Figure { @figure(figure) == (old self).figure(figure) }

  @end_run()
  @run_block.chromosome.clear()
  @run_block.chromosome.extend(chromosome)
  @run_block.start = start_of_block(position, @block_size)
}

fn Tally.end_run(edit self) {
  claim @run_size == 0
  claim every figure: Figure { @genome.figure(figure) == (old self).figure(figure) }

  if @run_size == 0 { return }

  @add_totals(@run.add_up(@run_size, @tree_columns), @run_size)
  @run_size = 0
}

fn Tally.add_totals(edit self, totals: Totals, sites: RunSize) {
  claim every figure: Figure {
    @genome.figure(figure)
      == (old @genome).figure(figure) + match figure {
        :sites_read => sites
        :sites_used(selection) => totals.of(selection).sites
        :in_block(id, selection, term) => if id == @run_block {
          totals.of(selection).term(term)
        } else {
          0
        }
      }
  }

  @genome.blocks.get_or_insert(@run_block, Totals {}).add(totals)
  @genome.sites_read += sites
}
