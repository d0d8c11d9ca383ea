// Tests the three trees, with and without the damage-prone sites.
part proofs/findings

import ./blocks { BlockId, Genome, Setup }
import ./jackknife { BlockSum, Estimate, estimate }
import ./plain { Figure }
import ./sums { Selection, Term }
import ./verdict { Cutoff, Evidence, Verdict, judge, might_be_true }

// The test of each tree on one set of sites.
pub data Trial {
  sites: Int,
  blocks: List<BlockId>,      // Only those that have a site in the set.
  estimates: [Estimate?; 3],  // The proposed tree's, and then its alternatives'.
}

fn Trial.new(genome: Genome, selection: Selection) -> Trial {
  claim result.is_of(genome, selection)

  used = genome.used_blocks(selection)
  Trial {
    sites: used.sum(((_, sums)) => sums.sites),
    blocks: used.map(((id, _)) => id),
    estimates: [
      estimate(used.map(((_, sums)) => BlockSum { sites: sums.sites, sum: sums.ab_cd })),
      estimate(used.map(((_, sums)) => BlockSum { sites: sums.sites, sum: sums.ac_bd })),
      estimate(used.map(((_, sums)) => BlockSum { sites: sums.sites, sum: sums.ad_bc() })),
    ],
  }
}

spec fn Trial.is_of(self, genome: Genome, selection: Selection) -> Bool {
  @sites == genome.figure(:sites_used(selection))
    and genome.lists_used_blocks(@blocks, selection)
    and is_estimate_of(@estimates[0], genome, @blocks, selection, :ab_cd)
    and is_estimate_of(@estimates[1], genome, @blocks, selection, :ac_bd)
    and is_estimate_of(@estimates[2], genome, @blocks, selection, :ad_bc)
}

spec fn is_estimate_of(
  found: Estimate?,
  genome: Genome,
  ids: [BlockId],
  selection: Selection,
  term: Term,
) -> Bool {
  (found is none) == ids.is_empty() and any blocks: List<BlockSum> {
    are_sums_of(blocks, genome, ids, selection, term) and identical(found, estimate(blocks))
  }
}

spec fn are_sums_of(
  blocks: [BlockSum],
  genome: Genome,
  ids: [BlockId],
  selection: Selection,
  term: Term,
) -> Bool {
  blocks.size == ids.size and every i in 0..ids.size {
    blocks[i].sites == genome.figure(:in_block(ids[i], selection, :sites))
      and blocks[i].sum == genome.figure(:in_block(ids[i], selection, term))
  }
}

// All that the report says about the data.
pub data Findings { sites_read: Int, all: Trial, undamaged: Trial }

pub fn Findings.new(genome: Genome) -> Findings {
  claim result.are_of(genome)

  // So a report that supports mixing is never let off the note about damage marks.
  claim every cutoff: Cutoff {
    if result.verdict(cutoff) is :supported { result.all.sites > 0 }
  }

  Findings {
    sites_read: genome.sites_read,
    all: Trial.new(genome, :all),
    undamaged: Trial.new(genome, :undamaged),
  }
}

pub spec fn Findings.are_of(self, genome: Genome) -> Bool {
  @sites_read == genome.figure(:sites_read)
    and @all.is_of(genome, :all)
    and @undamaged.is_of(genome, :undamaged)
}

// Whether sites were used, and none of them is marked as damage-prone.
pub fn Findings.has_no_marks(self) -> Bool { @all.sites > 0 and @undamaged.sites == @all.sites }

pub fn Findings.evidence(self, tree: Int) -> Evidence {
  require 0 <= tree < 3
  claim identical(result.all, @all.estimates[tree])
  claim identical(result.undamaged, @undamaged.estimates[tree])

  Evidence { all: @all.estimates[tree], undamaged: @undamaged.estimates[tree] }
}

// Which of the other two trees could explain the data.
pub fn Findings.explanations(self, cutoff: Cutoff) -> List<Int> {
  claim result == [1, 2].filter(tree => might_be_true(@evidence(tree), cutoff))

  [1, 2].filter(tree => @evidence(tree).could_explain(cutoff))
}

// How a report or a survey has to name those trees, given its words for each of the two.
pub spec fn Findings.names_to_offer(self, second: Str, third: Str, cutoff: F64) -> Text? {
  match (might_be_true(@evidence(1), cutoff), might_be_true(@evidence(2), cutoff)) {
    (true, true) => "{second} or {third}"
    (true, false) => second
    (false, true) => third
    (false, false) => none
  }
}

pub fn Findings.verdict(self, cutoff: Cutoff) -> Verdict {
  // So the rule that `judge` claims holds here, with each tree in its own place.
  claim result == judge(@evidence(0), [@evidence(1), @evidence(2)], cutoff)

  // A second guard, which uses none of the rule's terms. Whatever the cutoff, mixing needs every
  // tree to have a |Z| of 3 without the damage-prone sites, less a billionth for rounding.
  claim if result is :supported {
    every found in @undamaged.estimates { found?.z() is some(z) and z.abs() > 3.0 - 1e-9 }
  }

  judge(@evidence(0), [@evidence(1), @evidence(2)], cutoff)
}

// Two tables with the same lines, in any order, give the same findings, bit for bit.
pub proof fn order_of_lines_is_ignored(
  text: [u8],
  shuffled: [u8],
  setup: Setup,
  one: Genome,
  other: Genome,
) {
  require is_permutation(text.parts('\n'), shuffled.parts('\n'))
  require one.has_figures_of(text, setup), other.has_figures_of(shuffled, setup)
  claim if Findings.new(one) returns first and Findings.new(other) returns second {
    identical(first, second)
  }

  same_figures_give_same_findings(one, other)
}

// Two tables that agree on four groups give the same findings for them, bit for bit, whatever other
// groups they have. So a set in a survey has those of a table that's cut down to its four columns.
pub proof fn other_groups_are_ignored(
  text: [u8],
  other_text: [u8],
  setup: Setup,
  other_setup: Setup,
  one: Genome,
  other: Genome,
) {
  spec (lines, other_lines) = (text.parts('\n'), other_text.parts('\n'))

  require setup.block_size == other_setup.block_size, lines.size == other_lines.size
  require every at in 0..lines.size { lines_agree(lines[at], other_lines[at], setup, other_setup) }
  require one.has_figures_of(text, setup), other.has_figures_of(other_text, other_setup)

  claim if Findings.new(one) returns first and Findings.new(other) returns second {
    identical(first, second)
  }

  prove every figure: Figure { one.figure(figure) == other.figure(figure) } by {
    agreeing_lines_have_same_shares(lines, other_lines, figure, setup, other_setup)
  }

  same_figures_give_same_findings(one, other)
}

// Neither line is bad, and any sites on them have the same place, mark and four frequencies.
spec fn lines_agree(line: [u8], other: [u8], setup: Setup, other_setup: Setup) -> Bool {
  (fields, other_fields) = (line.word_list(), other.word_list())
  if plain.is_bad(line, setup.width) or plain.is_bad(other, other_setup.width) { return false }
  if plain.is_ignored(line) { return plain.is_ignored(other) }

  (every field in 0..3 { fields.get(field) == other_fields.get(field) }) and every group in 0..4 {
    fields.get(3 + setup.tree_columns[group])
      == other_fields.get(3 + other_setup.tree_columns[group])
  }
}

// Swapping either pair reverses the proposed tree's f4 and Z, and changes nothing else.
pub proof fn swapping_a_pair_reverses_the_findings(
  text: [u8],
  setup: Setup,
  swapped: Setup,
  before: Genome,
  after: Genome,
) {
  require is_swap_of(swapped, setup)
  require before.has_figures_of(text, setup), after.has_figures_of(text, swapped)
  claim if Findings.new(after) returns first and Findings.new(before) returns second {
    first.are_reverse_of(second)
  }

  prove every figure: Figure {
    after.figure(figure) == figure.swapped_sign() * before.figure(figure.swapped())
  } by {
    swap_reverses_shares(text.parts('\n'), figure, swapped, setup)
  }

  swapped_figures_reverse_findings(after, before)
}

spec fn is_swap_of(after: Setup, before: Setup) -> Bool {
  [a, b, c, d] = before.tree_columns
  after.block_size == before.block_size
    and after.width == before.width
    and (after.tree_columns == [b, a, c, d] or after.tree_columns == [a, b, d, c])
}

// Swapping a pair turns each of the other two trees into the other.
spec fn Trial.is_reverse_of(self, other: Trial) -> Bool {
  @sites == other.sites
    and @blocks == other.blocks
    and is_reverse_of(@estimates[0], other.estimates[0])
    and identical(@estimates[1], other.estimates[2])
    and identical(@estimates[2], other.estimates[1])
}

spec fn is_reverse_of(after: Estimate?, before: Estimate?) -> Bool {
  (after is none) == (before is none)
    and if after is some(x) and before is some(y) { x.is_reverse_of(y) }
}

pub spec fn Findings.are_reverse_of(self, other: Findings) -> Bool {
  @sites_read == other.sites_read
    and @all.is_reverse_of(other.all)
    and @undamaged.is_reverse_of(other.undamaged)
    and every cutoff: Cutoff { @verdict(cutoff) == other.verdict(cutoff) }
}
