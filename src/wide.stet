// Adds up a table of more than four groups, for each set of four that's tested.
//
// With 495 sets, adding one site to them all takes many times as long as reading it. So a block's
// sites wait until there are enough for the vector sums, in whatever order they come. A block that
// never has that many, such as a small scaffold, doesn't need room for the sets' totals either.
part proofs/wide

import ./blocks { BlockId, Genome, start_of_block }
import ./plan { Plan }
import ./plain { Figure }
import ./rows { Site }
import ./skips { Names }
import ./sums { Frequency, Selection, Term, Totals, masked_sums, missing }
import ./tree { Group, Quartet, max_groups }

// This many sites take a quarter as much room as the totals of 495 sets.
const run_size = 256

// A site's frequencies are in the order of the tree's groups.
data Waiting { frequencies: [Frequency; max_groups], is_damage_prone: Bool }

fn column_of(sites: [Waiting], group: Group) -> List<Frequency> {
  sites.map(site => site.frequencies[group])
}

type WideBlock {
  totals: List<Totals> = [],  // Each set's, once any sites have been added up.
  waiting: List<Waiting> = [],
}

fn WideBlock.add_site(edit self, site: Waiting, sets: [Quartet]) {
  claim every key: Key {
    @sum(key, sets) == (old self).sum(key, sets) + site.share(key, sets)
  }

  @waiting.push(site)
  if @waiting.size < run_size { return }

  @add_totals(add_up_each(@waiting, sets))
  @waiting.clear()
}

// The sets share their groups' columns.
fn add_up_each(sites: [Waiting], sets: [Quartet]) -> List<Totals> {
  claim every key: Key {
    sum_in(result, key) == sites.sum(site => site.share(key, sets))
  }

  columns = List.filled_by(max_groups, group => column_of(sites, group))
  marks = sites.map(site => site.is_damage_prone)
  var totals = List<Totals>()
  for set, [a, b, c, d] in sets {
    invariant every key: Key {
      if key.set < set {
        sum_in(totals, key) == sites.sum(site => site.share(key, sets))
      }
    }

    proof columns_add_up(sites, set, sets, columns[a], columns[b], columns[c], columns[d], marks)
    totals.push(masked_sums(columns[a], columns[b], columns[c], columns[d], marks))
  }

  totals
}

fn WideBlock.add_totals(edit self, more: [Totals]) {
  claim @waiting == old @waiting
  claim every key: Key {
    sum_in(@totals, key) == sum_in(old @totals, key) + sum_in(more, key)
  }

  @totals.grow_to(more.size, Totals {})
  for set, totals in more { @totals[set].add(totals) }
}

fn WideBlock.add(edit self, more: WideBlock, sets: [Quartet]) {
  claim every key: Key {
    @sum(key, sets) == (old self).sum(key, sets) + more.sum(key, sets)
  }

  @add_totals(more.totals)
  for at, site in more.waiting {
    invariant every key: Key {
      @sum(key, sets)
        == (old self).sum(key, sets)
          + sum_in(more.totals, key)
          + more.waiting[..at].sum(each => each.share(key, sets))
    }

    @add_site(site, sets)
  }
}

// This includes the sites that are still waiting.
fn WideBlock.totals_of(self, set: Size, sets: [Quartet]) -> Totals {
  claim every selection: Selection {
    every term: Term {
      result.of(selection).term(term) == @sum(Key { set, selection, term }, sets)
    }
  }

  [first, second, third, fourth] = sets[set]
  (a, b) = (column_of(@waiting, first), column_of(@waiting, second))
  (c, d) = (column_of(@waiting, third), column_of(@waiting, fourth))
  marks = @waiting.map(site => site.is_damage_prone)
  proof columns_add_up(@waiting, set, sets, a, b, c, d, marks)
  var totals = masked_sums(a, b, c, d, marks)
  if set < @totals.size { totals.add(@totals[set]) }
  totals
}

// What has been read. Every call has to be given the same plan.
pub type WideGenome { pub readonly sites_read: Int = 0, blocks: Map<BlockId, WideBlock> = Map() }

pub spec fn WideGenome.figure(self, set: Size, figure: Figure, plan: Plan) -> Int {
  match figure {
    :sites_read => @sites_read
    :sites_used(selection) => @sum(Key { set, selection, term: :sites }, plan.sets)
    :in_block(id, selection, term) => @sum_of(id, Key { set, selection, term }, plan.sets)
  }
}

pub spec fn WideGenome.block_ids(self) -> List<BlockId> { @blocks.keys() }

pub fn WideGenome.new() -> WideGenome { WideGenome {} }

pub fn WideGenome.add_site(edit self, site: Site, frequencies: [Frequency], plan: Plan) {
  claim every set in 0..plan.sets.size {
    every figure: Figure {
      @figure(set, figure, plan)
        == (old self).figure(set, figure, plan)
          + site.record(frequencies).share(figure, plan.setup(set))
    }
  }

  var in_tree: [Frequency; max_groups] = [missing; max_groups]
  for group, column in plan.columns { in_tree[group] = frequencies[column] }

  start = start_of_block(site.position, plan.block_size)
  edit block = @blocks.get_or_insert(BlockId { chromosome: site.chromosome, start }, WideBlock {})
  block.add_site(Waiting { frequencies: in_tree, is_damage_prone: site.is_damage_prone }, plan.sets)
  @sites_read += 1
}

pub fn WideGenome.add(edit self, more: WideGenome, plan: Plan) {
  claim every set in 0..plan.sets.size {
    every figure: Figure {
      @figure(set, figure, plan)
        == (old self).figure(set, figure, plan) + more.figure(set, figure, plan)
    }
  }

  spec sets = plan.sets
  @sites_read += more.sites_read
  for id, block in more.blocks {
    invariant every key: Key {
      @sum(key, sets) + _rest.entry_list().sum(entry => entry.value.sum(key, sets))
        == (old self).sum(key, sets) + more.sum(key, sets)
    }

    invariant every other: BlockId {
      every key: Key {
        @sum_of(other, key, sets)
          == (old self).sum_of(other, key, sets)
            + if _rest.has(other) { 0 } else { more.sum_of(other, key, sets) }
      }
    }

    @blocks.get_or_insert(id, WideBlock {}).add(block, plan.sets)
  }
}

pub fn WideGenome.leave_out(edit self, names: Names, sites: Int) {
  @blocks.retain((id, _) => not names.has(id.chromosome))
  @sites_read -= sites
}

// What a table of just one set's four columns would add up to.
pub fn WideGenome.genome_of(self, set: Size, plan: Plan) -> Genome {
  claim every figure: Figure { result.figure(figure) == @figure(set, figure, plan) }

  var genome = Genome { sites_read: @sites_read }
  for id, block in @blocks {
    invariant genome.sites_read == @sites_read
    invariant every other: BlockId {
      genome.blocks.has(other) == (@blocks.has(other) and not _rest.has(other))
    }

    invariant every selection: Selection {
      key = Key { set, selection, term: :sites }
      genome.figure(:sites_used(selection))
          + _rest.entry_list().sum(entry => entry.value.sum(key, plan.sets))
        == @sum(key, plan.sets)
    }

    invariant every figure: Figure {
      if figure is :in_block(other, _, _) and not _rest.has(other) {
        genome.figure(figure) == @figure(set, figure, plan)
      }
    }

    genome.blocks[id] = block.totals_of(set, plan.sets)
  }

  genome
}
