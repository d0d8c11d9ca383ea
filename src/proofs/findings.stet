// The findings depend on nothing but a genome's figures, and swapping a pair reverses their sign.
part of findings

proof fn same_blocks_are_used(
  one: Genome,
  other: Genome,
  ids: [BlockId],
  other_ids: [BlockId],
  selection: Selection,
) {
  require one.lists_used_blocks(ids, selection), other.lists_used_blocks(other_ids, selection)
  require every id: BlockId {
    one.figure(:in_block(id, selection, :sites)) == other.figure(:in_block(id, selection, :sites))
  }

  claim ids == other_ids

  same_members_sorted(ids, other_ids, blocks.comes_before)
}

proof fn same_sums_give_same_estimate(
  found: Estimate?,
  other_found: Estimate?,
  one: Genome,
  other: Genome,
  ids: [BlockId],
  selection: Selection,
  term: Term,
  other_term: Term,
) {
  require is_estimate_of(found, one, ids, selection, term)
  require is_estimate_of(other_found, other, ids, selection, other_term)
  require every id: BlockId {
    one.figure(:in_block(id, selection, :sites)) == other.figure(:in_block(id, selection, :sites))
      and one.figure(:in_block(id, selection, term))
        == other.figure(:in_block(id, selection, other_term))
  }

  claim identical(found, other_found)
}

proof fn same_figures_give_same_trial(
  trial: Trial,
  other_trial: Trial,
  one: Genome,
  other: Genome,
  selection: Selection,
) {
  require trial.is_of(one, selection), other_trial.is_of(other, selection)
  require every figure: Figure { one.figure(figure) == other.figure(figure) }
  claim identical(trial, other_trial)

  same_blocks_are_used(one, other, trial.blocks, other_trial.blocks, selection)
  same_sums_give_same_estimate(
    trial.estimates[0],
    other_trial.estimates[0],
    one,
    other,
    trial.blocks,
    selection,
    :ab_cd,
    :ab_cd,
  )
  same_sums_give_same_estimate(
    trial.estimates[1],
    other_trial.estimates[1],
    one,
    other,
    trial.blocks,
    selection,
    :ac_bd,
    :ac_bd,
  )
  same_sums_give_same_estimate(
    trial.estimates[2],
    other_trial.estimates[2],
    one,
    other,
    trial.blocks,
    selection,
    :ad_bc,
    :ad_bc,
  )
}

// So neither the order in which blocks were met, nor a block with no complete site, can matter.
proof fn same_figures_give_same_findings(one: Genome, other: Genome) {
  require every figure: Figure { one.figure(figure) == other.figure(figure) }
  claim if Findings.new(one) returns first and Findings.new(other) returns second {
    identical(first, second)
  }

  if Findings.new(one) returns first and Findings.new(other) returns second {
    same_figures_give_same_trial(first.all, second.all, one, other, :all)
    same_figures_give_same_trial(first.undamaged, second.undamaged, one, other, :undamaged)
  }
}

spec fn has_swapped_figures(after: Genome, before: Genome) -> Bool {
  every figure: Figure {
    after.figure(figure) == figure.swapped_sign() * before.figure(figure.swapped())
  }
}

proof fn opposite_sums_reverse_estimate(
  found: Estimate?,
  found_before: Estimate?,
  after: Genome,
  before: Genome,
  ids: [BlockId],
  selection: Selection,
) {
  require is_estimate_of(found, after, ids, selection, :ab_cd)
  require is_estimate_of(found_before, before, ids, selection, :ab_cd)
  require every id: BlockId {
    after.figure(:in_block(id, selection, :sites))
        == before.figure(:in_block(id, selection, :sites))
      and after.figure(:in_block(id, selection, :ab_cd))
        == -before.figure(:in_block(id, selection, :ab_cd))
  }

  claim is_reverse_of(found, found_before)

  prove every first: List<BlockSum> {
    every second: List<BlockSum> {
      if are_sums_of(first, after, ids, selection, :ab_cd)
          and are_sums_of(second, before, ids, selection, :ab_cd)
          and estimate(first) is some(x)
          and estimate(second) is some(y) {
        x.is_reverse_of(y)
      }
    }
  } by {
    jackknife.reversing_the_sums_reverses_the_estimate(first, second)
  }
}

proof fn swapped_figures_reverse_trial(
  trial: Trial,
  trial_before: Trial,
  after: Genome,
  before: Genome,
  selection: Selection,
) {
  require trial.is_of(after, selection), trial_before.is_of(before, selection)
  require has_swapped_figures(after, before)
  claim trial.is_reverse_of(trial_before)

  same_blocks_are_used(after, before, trial.blocks, trial_before.blocks, selection)
  opposite_sums_reverse_estimate(
    trial.estimates[0],
    trial_before.estimates[0],
    after,
    before,
    trial.blocks,
    selection,
  )
  same_sums_give_same_estimate(
    trial.estimates[1],
    trial_before.estimates[2],
    after,
    before,
    trial.blocks,
    selection,
    :ac_bd,
    :ad_bc,
  )
  same_sums_give_same_estimate(
    trial.estimates[2],
    trial_before.estimates[1],
    after,
    before,
    trial.blocks,
    selection,
    :ad_bc,
    :ac_bd,
  )
}

proof fn fit_reverses(after: Estimate?, before: Estimate?, cutoff: Cutoff) {
  require is_reverse_of(after, before)
  claim verdict.fit(after, cutoff) == match verdict.fit(before, cutoff) {
    :too_high => :too_low
    :too_low => :too_high
    :fits => :fits
    :unknown => :unknown
  }
}

proof fn swapped_figures_reverse_findings(after: Genome, before: Genome) {
  require has_swapped_figures(after, before)
  claim if Findings.new(after) returns first and Findings.new(before) returns second {
    first.are_reverse_of(second)
  }

  if Findings.new(after) returns first and Findings.new(before) returns second {
    swapped_figures_reverse_trial(first.all, second.all, after, before, :all)
    swapped_figures_reverse_trial(first.undamaged, second.undamaged, after, before, :undamaged)
    prove every cutoff: Cutoff { first.verdict(cutoff) == second.verdict(cutoff) } by {
      fit_reverses(first.all.estimates[0], second.all.estimates[0], cutoff)
      fit_reverses(first.undamaged.estimates[0], second.undamaged.estimates[0], cutoff)
    }
  }
}

proof fn swap_reverses_share(line: [u8], figure: Figure, after: Setup, before: Setup) {
  require is_swap_of(after, before)
  claim plain.line_share(line, figure, after)
    == figure.swapped_sign() * plain.line_share(line, figure.swapped(), before)
}

proof fn swap_reverses_shares(lines: [[u8]], figure: Figure, after: Setup, before: Setup) {
  require is_swap_of(after, before)
  claim lines.sum(line => plain.line_share(line, figure, after))
    == figure.swapped_sign() * lines.sum(line => plain.line_share(line, figure.swapped(), before))

  if lines.last() is some(last) {
    swap_reverses_shares(lines[..lines.size - 1], figure, after, before)
    swap_reverses_share(last, figure, after, before)
  }
}

proof fn agreeing_lines_have_same_share(
  line: [u8],
  other: [u8],
  figure: Figure,
  setup: Setup,
  other_setup: Setup,
) {
  require setup.block_size == other_setup.block_size, lines_agree(line, other, setup, other_setup)
  claim plain.line_share(line, figure, setup) == plain.line_share(other, figure, other_setup)

  if not plain.is_ignored(line)
      and plain.site_of(line, setup.width) is some(site)
      and plain.site_of(other, other_setup.width) is some(other_site) {
    prove every group in 0..4 {
      site.frequency(setup.tree_columns[group])
        == other_site.frequency(other_setup.tree_columns[group])
    }
  }
}

proof fn agreeing_lines_have_same_shares(
  lines: [[u8]],
  others: [[u8]],
  figure: Figure,
  setup: Setup,
  other_setup: Setup,
) {
  require setup.block_size == other_setup.block_size, lines.size == others.size
  require every at in 0..lines.size { lines_agree(lines[at], others[at], setup, other_setup) }
  claim lines.sum(line => plain.line_share(line, figure, setup))
    == others.sum(line => plain.line_share(line, figure, other_setup))

  if lines.size > 0 {
    last = lines.size - 1
    agreeing_lines_have_same_shares(lines[..last], others[..last], figure, setup, other_setup)
    agreeing_lines_have_same_share(lines[last], others[last], figure, setup, other_setup)
  }
}
