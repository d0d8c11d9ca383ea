// Adds up a table of more than four groups, for each set of four that's tested.
//
// With 495 sets, adding one site to them all takes many times as long as reading it. So a block's
// sites wait until there are enough for the vector sums, in whatever order they come. A block that
// never has that many, such as a small scaffold, doesn't need room for the sets' totals either.
import ./blocks { BlockId, Genome }
import ./plan { Plan }
import ./plain { Figure }
import ./rows { WideSite }
import ./sums { Frequency, Selection, Term, Totals, masked_sums, missing }
import ./tree { Group, Quartet, max_groups }

// This many sites take a quarter as much room as the totals of 495 sets.
const run_size = 256

// A site's frequencies are in the order of the tree's groups.
data Waiting { frequencies: [Frequency; max_groups], is_damage_prone: Bool }

spec fn Waiting.term(self, quartet: Quartet, selection: Selection, term: Term) -> Int {
  [a, b, c, d] = quartet
  plain.term_of(
    @frequencies[a],
    @frequencies[b],
    @frequencies[c],
    @frequencies[d],
    @is_damage_prone,
    selection,
    term,
  )
}

fn column_of(sites: [Waiting], group: Group) -> List<Frequency> {
  sites.map(site => site.frequencies[group])
}

type Block {
  totals: List<Totals> = [],  // Each set's, once any sites have been added up.
  waiting: List<Waiting> = [],
}

spec fn Block.term(self, set: Size, sets: [Quartet], selection: Selection, term: Term) -> Int {
  require set < sets.size

  (if set < @totals.size { @totals[set].of(selection).term(term) } else { 0 })
    + @waiting.sum(site => site.term(sets[set], selection, term))
}

fn Block.add_site(edit self, site: Waiting, sets: [Quartet]) {
  @waiting.push(site)
  if @waiting.size < run_size { return }

  columns = List.filled_by(max_groups, group => column_of(@waiting, group))
  marks = @waiting.map(each => each.is_damage_prone)
  @add_totals(
    sets.map(([a, b, c, d]) => masked_sums(columns[a], columns[b], columns[c], columns[d], marks))
  )
  @waiting.clear()
}

fn Block.add_totals(edit self, more: [Totals]) {
  @totals.grow_to(more.size, Totals {})
  for set, totals in more { @totals[set].add(totals) }
}

fn Block.add(edit self, more: Block, sets: [Quartet]) {
  @add_totals(more.totals)
  for site in more.waiting { @add_site(site, sets) }
}

// This includes the sites that are still waiting.
fn Block.totals_of(self, set: Size, sets: [Quartet]) -> Totals {
  [a, b, c, d] = sets[set]
  var totals = masked_sums(
    column_of(@waiting, a),
    column_of(@waiting, b),
    column_of(@waiting, c),
    column_of(@waiting, d),
    @waiting.map(site => site.is_damage_prone),
  )

  if set < @totals.size { totals.add(@totals[set]) }
  totals
}

// What has been read. Every call has to be given the same plan.
pub type WideGenome { pub readonly sites_read: Int = 0, blocks: Map<BlockId, Block> = Map() }

pub spec fn WideGenome.figure(self, set: Size, figure: Figure, plan: Plan) -> Int {
  require set < plan.sets.size

  match figure {
    :sites_read => @sites_read
    :sites_used(selection) =>
      @blocks.values().sum(block => block.term(set, plan.sets, selection, :sites))
    :in_block(id, selection, term) => @blocks.get(id)?.term(set, plan.sets, selection, term) else 0
  }
}

pub fn WideGenome.new() -> WideGenome { WideGenome {} }

pub fn WideGenome.add_site(edit self, site: WideSite, plan: Plan) {
  var frequencies: [Frequency; max_groups] = [missing; max_groups]
  for group, column in plan.columns { frequencies[group] = site.frequencies[column] }

  start = site.position - (site.position - 1) % plan.block_size
  edit block = @blocks.get_or_insert(BlockId { chromosome: site.chromosome, start }, Block {})
  block.add_site(Waiting { frequencies, is_damage_prone: site.is_damage_prone }, plan.sets)
  @sites_read += 1
}

pub fn WideGenome.add(edit self, more: WideGenome, plan: Plan) {
  @sites_read += more.sites_read
  for id, block in more.blocks { @blocks.get_or_insert(id, Block {}).add(block, plan.sets) }
}

// What a table of just one set's four columns would add up to.
pub fn WideGenome.genome_of(self, set: Size, plan: Plan) -> Genome {
  var genome = Genome { sites_read: @sites_read }
  for id, block in @blocks { genome.blocks[id] = block.totals_of(set, plan.sets) }
  genome
}
