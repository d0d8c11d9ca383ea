// Decides what the estimates say about mixing.
import ./jackknife { Block, Estimate }

pub const z_cutoff = 3.0

// With fewer effective blocks, the standard error is itself too uncertain to judge a tree by.
pub const min_blocks = 10

// Whether a tree can explain the data without mixing. If it can, its f4 is near zero.
pub type Fit = fits | too_high | too_low | unknown

pub fn fit(estimate: Estimate?) -> Fit {
  found = estimate else return :unknown
  z = found.z() else return :unknown
  if found.effective_blocks < min_blocks { return :unknown }

  if z >= z_cutoff { :too_high } else if z <= -z_cutoff { :too_low } else { :fits }
}

// However the blocks are counted, no tree is judged if one of them has a third of the sites.
pub proof fn one_block_is_never_enough(blocks: [Block]) {
  claim if jackknife.estimate(blocks) returns found and fit(found) is not :unknown {
    every block in blocks { 3 * block.sites < blocks.sum(each => each.sites) }
  }
}

pub fn Fit.is_rejected(self) -> Bool { self is :too_high | :too_low }

// A tree's estimates from all sites, and from those that aren't damage-prone.
pub data Evidence { all: Estimate?, undamaged: Estimate? }

fn Evidence.survives(self) -> Bool { fit(@all).is_rejected() and fit(@undamaged) == fit(@all) }

// Damage can hide mixing as well as mimic it, so a fit that needs the damage-prone sites is no fit.
pub fn Evidence.could_explain(self) -> Bool {
  claim result == might_be_true(self)

  fit(@undamaged) is :fits or (fit(@undamaged) is :unknown and fit(@all) is :fits)
}

fn Evidence.is_partly_unknown(self) -> Bool { fit(@all) is :unknown or fit(@undamaged) is :unknown }

pub type Verdict =
  | supported
  | proposed_tree_fits
  | another_tree_fits
  | depends_on_damage
  | too_little_data

// A wrong tree is rejected just as a mixed one is, so it's only mixing if the others are too.
pub fn judge(proposed: Evidence, others: [Evidence; 2]) -> Verdict {
  // Mixing is supported if and only if every tree is rejected, and stays so without the damage.
  claim (result is :supported)
    == (is_firmly_rejected(proposed) and every other in others { is_firmly_rejected(other) })

  // Whatever the rule is, damage alone or a wrong tree must never pass for mixing.
  claim if result is :supported { proposed.undamaged is some(found) and found.f4 != 0.0 }
  claim if is_near_zero(proposed.undamaged) { result is not :supported }
  claim if others.any(other => is_near_zero(other.all) or is_near_zero(other.undamaged)) {
    result is not :supported
  }

  // A tree is never said to fit if the sites that aren't damage-prone reject it.
  claim if result is :proposed_tree_fits { might_be_true(proposed) }
  claim (result is :another_tree_fits)
    == (is_firmly_rejected(proposed) and any other in others { might_be_true(other) })

  if proposed.survives() and others[0].survives() and others[1].survives() { return :supported }

  if fit(proposed.all) is :fits and proposed.could_explain() { return :proposed_tree_fits }

  if proposed.is_partly_unknown() { return :too_little_data }
  if not proposed.survives() { return :depends_on_damage }
  if others[0].could_explain() or others[1].could_explain() { return :another_tree_fits }
  if others[0].is_partly_unknown() or others[1].is_partly_unknown() { return :too_little_data }

  // Another tree is rejected without the damage-prone sites, but not in the same way with them.
  :depends_on_damage
}

// The claims' terms repeat the cutoffs, so that a slip in the constants above is caught too.
pub spec fn is_firmly_rejected(evidence: Evidence) -> Bool {
  evidence.all is some(all)
    and evidence.undamaged is some(undamaged)
    and all.effective_blocks >= 10
    and undamaged.effective_blocks >= 10
    and all.z() is some(z)
    and undamaged.z() is some(undamaged_z)
    and ((z >= 3.0 and undamaged_z >= 3.0) or (z <= -3.0 and undamaged_z <= -3.0))
}

spec fn is_near_zero(estimate: Estimate?) -> Bool { estimate?.z() is some(z) and z.abs() < 3.0 }

// The sites that aren't damage-prone have the last word, if there are enough of them to have one.
pub spec fn might_be_true(evidence: Evidence) -> Bool {
  if evidence.undamaged is some(found) and found.effective_blocks >= 10 and found.z() is some(z) {
    not (z.abs() >= 3.0)
  } else {
    evidence.all is some(all)
      and all.effective_blocks >= 10
      and all.z() is some(z)
      and not (z.abs() >= 3.0)
  }
}
