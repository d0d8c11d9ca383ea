// Decides what the estimates say about mixing.
import ./jackknife { Block, Estimate }

// A tree is rejected if |Z| is at least this.
pub type Cutoff = F64 where it >= 3.0

// For a tree of four groups, which is just one test.
pub const z_cutoff: Cutoff = 3.0

// Rounding can leave a Z that's exactly on the cutoff just short of it, so this much short counts
// as on it. A Z that's really short by a billionth has to fit, and this is halfway between the two.
const z_margin = 0.5e-9

// With fewer effective blocks, the standard error is itself too uncertain to judge a tree by.
pub const min_blocks = 10

// Whether a tree can explain the data without mixing. If it can, its f4 is near zero.
pub type Fit = fits | too_high | too_low | unknown

pub fn fit(estimate: Estimate?, cutoff: Cutoff) -> Fit {
  found = estimate else return :unknown
  z = found.z() else return :unknown
  if found.effective_blocks < min_blocks { return :unknown }

  limit = cutoff - z_margin
  if z >= limit { :too_high } else if z <= -limit { :too_low } else { :fits }
}

// However the blocks are counted, no tree is judged if one of them has a third of the sites.
pub proof fn one_block_is_never_enough(blocks: [Block], cutoff: Cutoff) {
  claim if jackknife.estimate(blocks) returns found and fit(found, cutoff) is not :unknown {
    every block in blocks { 3 * block.sites < blocks.sum(each => each.sites) }
  }
}

pub fn Fit.is_rejected(self) -> Bool { self is :too_high | :too_low }

// A tree's estimates from all sites, and from those that aren't damage-prone.
pub data Evidence { all: Estimate?, undamaged: Estimate? }

fn Evidence.survives(self, cutoff: Cutoff) -> Bool {
  fit(@all, cutoff).is_rejected() and fit(@undamaged, cutoff) == fit(@all, cutoff)
}

// Damage can hide mixing as well as mimic it, so a fit that needs the damage-prone sites is no fit.
pub fn Evidence.could_explain(self, cutoff: Cutoff) -> Bool {
  claim result == might_be_true(self, cutoff)

  fit(@undamaged, cutoff) is :fits
}

fn Evidence.is_partly_unknown(self, cutoff: Cutoff) -> Bool {
  fit(@all, cutoff) is :unknown or fit(@undamaged, cutoff) is :unknown
}

pub type Verdict =
  | supported
  | proposed_tree_fits
  | another_tree_fits
  | depends_on_damage
  | too_little_data

// A wrong tree is rejected just as a mixed one is, so it's only mixing if the others are too.
pub fn judge(proposed: Evidence, others: [Evidence; 2], cutoff: Cutoff) -> Verdict {
  // Mixing is supported if and only if every tree is rejected, and stays so without the damage.
  claim (result is :supported)
    == (is_firmly_rejected(proposed, cutoff)
      and every other in others { is_firmly_rejected(other, cutoff) })

  // Whatever the rule is, damage alone or a wrong tree must never pass for mixing.
  claim if result is :supported { proposed.undamaged is some(found) and found.f4 != 0.0 }
  claim if is_near_zero(proposed.undamaged, cutoff) { result is not :supported }
  claim if others.any(
    other => is_near_zero(other.all, cutoff) or is_near_zero(other.undamaged, cutoff)
  ) {
    result is not :supported
  }

  // A tree is only said to fit if it's judged to fit without the damage-prone sites.
  claim if result is :proposed_tree_fits { might_be_true(proposed, cutoff) }
  claim (result is :another_tree_fits)
    == (is_firmly_rejected(proposed, cutoff)
      and any other in others { might_be_true(other, cutoff) })

  // If a tree isn't judged without them, and that leaves none to name, there's too little data.
  claim if fit(proposed.undamaged, cutoff) is :unknown { result is :too_little_data }
  claim if is_firmly_rejected(proposed, cutoff)
      and others.any(other => fit(other.undamaged, cutoff) is :unknown) {
    result is :too_little_data | :another_tree_fits
  }

  // A stricter cutoff can only take support away.
  claim if result is :supported {
    is_firmly_rejected(proposed, 3.0) and every other in others { is_firmly_rejected(other, 3.0) }
  }

  if proposed.survives(cutoff) and others[0].survives(cutoff) and others[1].survives(cutoff) {
    return :supported
  }

  if fit(proposed.all, cutoff) is :fits and proposed.could_explain(cutoff) {
    return :proposed_tree_fits
  }

  if proposed.is_partly_unknown(cutoff) { return :too_little_data }
  if not proposed.survives(cutoff) { return :depends_on_damage }
  if others[0].could_explain(cutoff) or others[1].could_explain(cutoff) {
    return :another_tree_fits
  }

  if others[0].is_partly_unknown(cutoff) or others[1].is_partly_unknown(cutoff) {
    return :too_little_data
  }

  // Another tree is rejected without the damage-prone sites, but not in the same way with them.
  :depends_on_damage
}

// The claims' terms repeat the margin and the number of blocks, so that a slip in the constants
// above is caught too.
pub spec fn least_rejected(cutoff: F64) -> F64 { cutoff - 0.5e-9 }

pub spec fn is_firmly_rejected(evidence: Evidence, cutoff: F64) -> Bool {
  limit = least_rejected(cutoff)
  evidence.all is some(all)
    and evidence.undamaged is some(undamaged)
    and all.effective_blocks >= 10
    and undamaged.effective_blocks >= 10
    and all.z() is some(z)
    and undamaged.z() is some(undamaged_z)
    and ((z >= limit and undamaged_z >= limit) or (z <= -limit and undamaged_z <= -limit))
}

pub spec fn rejects(estimate: Estimate?, cutoff: F64) -> Bool {
  estimate is some(found)
    and found.effective_blocks >= 10
    and found.z() is some(z)
    and z.abs() >= least_rejected(cutoff)
}

spec fn is_near_zero(estimate: Estimate?, cutoff: F64) -> Bool {
  estimate?.z() is some(z) and z.abs() < least_rejected(cutoff)
}

// Only the sites that aren't damage-prone can vouch for a tree, if there are enough of them.
pub spec fn might_be_true(evidence: Evidence, cutoff: F64) -> Bool {
  evidence.undamaged is some(found)
    and found.effective_blocks >= 10
    and found.z() is some(z)
    and not (z.abs() >= least_rejected(cutoff))
}
