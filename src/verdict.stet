// Decides what the estimates say about mixing.
import ./jackknife { BlockSum, Estimate }

// A tree is rejected if |Z| is at least this.
pub type Cutoff = F64 where it >= 3.0

// For a tree of four groups, which is just one test.
pub const z_cutoff: Cutoff = 3.0

// More groups make more tests, which give chance more tries at rejecting a true tree.
pub table cutoff_for(groups: Int) -> Cutoff {
  4    => z_cutoff
  5    => 3.5
  6    => 3.8
  7    => 4.0
  8    => 4.2
  9    => 4.3
  10   => 4.4
  11   => 4.5
  12   => 4.6
  else => panic("a tree has 4 to 12 groups")
}

// Rounding can leave a Z that's exactly on the cutoff just short of it, so this much short counts
// as on it. A Z that's really short by a billionth has to fit, and this is halfway between the two.
const z_margin = 0.5e-9

// With fewer effective blocks, the standard error is itself too uncertain to judge a tree by.
pub const min_blocks = 10

// Whether a tree can explain the data without mixing. If it can, its f4 is near zero.
pub type Fit = fits | too_high | too_low | unknown

pub fn fit(estimate: Estimate?, cutoff: Cutoff) -> Fit {
  claim (result is :unknown) == (judged_z(estimate) is none)

  found = estimate else return :unknown
  z = found.z() else return :unknown
  if found.effective_blocks < min_blocks { return :unknown }

  limit = cutoff - z_margin
  if z >= limit { :too_high } else if z <= -limit { :too_low } else { :fits }
}

// However the blocks are counted, no tree is judged if one of them has a third of the sites.
pub proof fn one_block_is_never_enough(blocks: [BlockSum], cutoff: Cutoff) {
  claim if jackknife.estimate(blocks) returns found and fit(found, cutoff) is not :unknown {
    every block in blocks { 3 * block.sites < blocks.sum(each => each.sites) }
  }
}

pub fn Fit.is_rejected(self) -> Bool { self is :too_high | :too_low }

// A tree's estimates from all sites, and from those that aren't damage-prone.
pub data Evidence { all: Estimate?, undamaged: Estimate? }

fn Evidence.survives(self, cutoff: Cutoff) -> Bool {
  fit(@all, cutoff).is_rejected() and fit(@undamaged, cutoff) == fit(@all, cutoff)
}

// Damage can hide mixing as well as mimic it, so a fit that needs the damage-prone sites is no fit.
pub fn Evidence.could_explain(self, cutoff: Cutoff) -> Bool {
  claim result == might_be_true(self, cutoff)

  fit(@undamaged, cutoff) is :fits
}

fn Evidence.is_partly_unknown(self, cutoff: Cutoff) -> Bool {
  fit(@all, cutoff) is :unknown or fit(@undamaged, cutoff) is :unknown
}

pub type Verdict =
  | supported
  | proposed_tree_fits
  | another_tree_fits
  | depends_on_damage
  | too_little_data

// A wrong tree is rejected just as a mixed one is, so it's only mixing if the others are too.
pub fn judge(proposed: Evidence, others: [Evidence; 2], cutoff: Cutoff) -> Verdict {
  // These four claims are the whole rule. Whatever they leave depends on the damage.
  claim (result is :supported)
    == (is_firmly_rejected(proposed, cutoff)
      and every other in others { is_firmly_rejected(other, cutoff) })

  claim (result is :proposed_tree_fits)
    == (accepts(proposed.all, cutoff) and might_be_true(proposed, cutoff))

  claim (result is :another_tree_fits)
    == (is_firmly_rejected(proposed, cutoff)
      and any other in others { might_be_true(other, cutoff) })

  claim (result is :too_little_data)
    == (not is_judged_twice(proposed)
      or (is_firmly_rejected(proposed, cutoff)
        and (every other in others { not might_be_true(other, cutoff) })
        and any other in others { not is_judged_twice(other) }))

  if proposed.survives(cutoff) and others[0].survives(cutoff) and others[1].survives(cutoff) {
    return :supported
  }

  if fit(proposed.all, cutoff) is :fits and proposed.could_explain(cutoff) {
    return :proposed_tree_fits
  }

  if proposed.is_partly_unknown(cutoff) { return :too_little_data }
  if not proposed.survives(cutoff) { return :depends_on_damage }
  if others[0].could_explain(cutoff) or others[1].could_explain(cutoff) {
    return :another_tree_fits
  }

  if others[0].is_partly_unknown(cutoff) or others[1].is_partly_unknown(cutoff) {
    return :too_little_data
  }

  // Another tree is rejected without the damage-prone sites, but not in the same way with them.
  :depends_on_damage
}

// This is a deliberate second guard. It follows from the rule as that stands, and has to go on
// holding if the rule is changed.
pub proof fn damage_or_a_wrong_tree_never_passes_for_mixing(
  proposed: Evidence,
  others: [Evidence; 2],
  cutoff: Cutoff,
) {
  claim if judge(proposed, others, cutoff) is :supported {
    proposed.undamaged is some(found)
      and found.f4 != 0.0
      and not is_near_zero(proposed.undamaged, cutoff)
      and every other in others {
        not is_near_zero(other.all, cutoff) and not is_near_zero(other.undamaged, cutoff)
      }
  }
}

// The guard's own term. It ignores the number of blocks on purpose: such a Z has to stop mixing
// from being supported, even if it has too few blocks to show that a tree fits.
spec fn is_near_zero(estimate: Estimate?, cutoff: F64) -> Bool {
  estimate?.z() is some(z) and z.abs() < least_rejected(cutoff)
}

// The rest are the rule's terms. They repeat the margin and the number of blocks, so that a slip in
// the constants above is caught too.
spec fn least_rejected(cutoff: F64) -> F64 { cutoff - 0.5e-9 }

// A test only judges a tree that has a Z, over enough blocks.
spec fn judged_z(estimate: Estimate?) -> F64? {
  if estimate is some(found) and found.effective_blocks >= 10 { found.z() } else { none }
}

spec fn is_judged_twice(evidence: Evidence) -> Bool {
  judged_z(evidence.all) is not none and judged_z(evidence.undamaged) is not none
}

pub spec fn rejects(estimate: Estimate?, cutoff: F64) -> Bool {
  judged_z(estimate) is some(z) and z.abs() >= least_rejected(cutoff)
}

spec fn accepts(estimate: Estimate?, cutoff: F64) -> Bool {
  judged_z(estimate) is not none and not rejects(estimate, cutoff)
}

// Both tests reject the tree, in the same direction.
pub spec fn is_firmly_rejected(evidence: Evidence, cutoff: F64) -> Bool {
  limit = least_rejected(cutoff)
  judged_z(evidence.all) is some(z)
    and judged_z(evidence.undamaged) is some(undamaged_z)
    and ((z >= limit and undamaged_z >= limit) or (z <= -limit and undamaged_z <= -limit))
}

// Only the sites that aren't damage-prone can vouch for a tree.
pub spec fn might_be_true(evidence: Evidence, cutoff: F64) -> Bool {
  accepts(evidence.undamaged, cutoff)
}
