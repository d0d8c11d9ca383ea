// Leaving chromosomes out of the sums gives the figures of the table without their lines.
part of table_sums

spec fn TableSums.block_ids(self) -> List<BlockId> {
  match self {
    :four_columns(genome) => genome.blocks.keys()
    :wide(genome) => genome.block_ids()
  }
}

// The sites that are used are those of these blocks.
spec fn TableSums.are_within(self, ids: [BlockId], set: Size, plan: Plan) -> Bool {
  require set < plan.sets.size

  every selection: Selection {
    @figure(set, :sites_used(selection), plan)
      == ids.sum(id => @figure(set, :in_block(id, selection, :sites), plan))
  }
}

proof fn used_sites_are_in_blocks(sums: TableSums, set: Size, plan: Plan) {
  require set < plan.sets.size
  claim sums.are_within(sums.block_ids(), set, plan)
}

proof fn same_blocks_give_same_count(
  sums: TableSums,
  text: [u8],
  ids: [BlockId],
  selection: Selection,
  set: Size,
  plan: Plan,
) {
  require set < plan.sets.size, sums.are_within(ids, set, plan)
  require every id in ids {
    figure: Figure = :in_block(id, selection, :sites)
    sums.figure(set, figure, plan) == plain.figure_of(text, figure, plan.setup(set))
  }

  claim sums.figure(set, :sites_used(selection), plan)
    == skips.used_in(text, ids, selection, plan.setup(set))
}

// They've lost those chromosomes' blocks, and this many sites, since they were `before`.
pub spec fn TableSums.have_lost(
  self,
  before: TableSums,
  names: Names,
  sites: Int,
  set: Size,
  plan: Plan,
) -> Bool {
  require set < plan.sets.size

  @sites_read() == before.sites_read() - sites
    and @are_within(before.block_ids(), set, plan)
    and every figure: Figure {
      if figure is :in_block(id, _, _) {
        @figure(set, figure, plan)
          == if names.has(id.chromosome) { 0 } else { before.figure(set, figure, plan) }
      }
    }
}

proof fn set_loses_its_lines(
  after: TableSums,
  before: TableSums,
  rest: [u8],
  text: [u8],
  names: Names,
  set: Size,
  plan: Plan,
) {
  require set < plan.sets.size, before.have_figures_of(text, plan)
  require skips.is_without(rest, text, names), plain.first_bad_line(text, plan.width) is none
  require after.have_lost(
    before,
    names,
    names.keys().sum(name => plain.sites_on(text, name)),
    set,
    plan,
  )
  claim every figure: Figure {
    after.figure(set, figure, plan) == plain.figure_of(rest, figure, plan.setup(set))
  }

  setup = plan.setup(set)
  skips.sites_are_kept_or_skipped(rest, text, names, setup)
  prove every figure: Figure {
    if figure is :in_block(_, _, _) {
      after.figure(set, figure, plan) == plain.figure_of(rest, figure, setup)
    }
  } by {
    skips.blocks_are_kept_or_skipped(rest, text, names, figure, setup)
  }

  ids = before.block_ids()
  prove are_different(ids)
  used_sites_are_in_blocks(before, set, plan)
  prove every selection: Selection {
    after.figure(set, :sites_used(selection), plan)
      == plain.figure_of(rest, :sites_used(selection), setup)
  } by {
    same_blocks_give_same_count(before, text, ids, selection, set, plan)
    same_blocks_give_same_count(after, rest, ids, selection, set, plan)
    skips.kept_sites_stay_in_their_blocks(rest, text, names, ids, selection, setup)
  }
}

pub proof fn losing_blocks_is_deleting_lines(
  after: TableSums,
  before: TableSums,
  text: [u8],
  names: Names,
  plan: Plan,
) {
  spec sites = names.keys().sum(name => plain.sites_on(text, name))

  require before.have_figures_of(text, plan), plain.first_bad_line(text, plan.width) is none
  require every set in 0..plan.sets.size { after.have_lost(before, names, sites, set, plan) }

  claim every rest: List<u8> {
    if skips.is_without(rest, text, names) { after.have_figures_of(rest, plan) }
  }

  prove every rest: List<u8> {
    every set in 0..plan.sets.size {
      if skips.is_without(rest, text, names) {
        every figure: Figure {
          after.figure(set, figure, plan) == plain.figure_of(rest, figure, plan.setup(set))
        }
      }
    }
  } by {
    set_loses_its_lines(after, before, rest, text, names, set, plan)
  }
}
