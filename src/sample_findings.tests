// Made-up results, for the tests of the verdict, the report and the survey.
import ./blocks { BlockId }
import ./findings { Findings, Trial }
import ./jackknife { Estimate, Uncertainty }
import ./tree { Tree }

pub const sample_tree = Tree { a: "A", b: "B", c: "C", d: "D" }

pub fn with_z(z: F64?, blocks: Size = 100) -> Estimate? {
  uncertainty = Uncertainty { standard_error: 1.0, most_influential: 0, f4_without_it: 0.0 }
  Estimate { effective_blocks: blocks, f4: try z, uncertainty }
}

// The three trees' Z scores in one test.
pub type Outcome = [F64?; 3]

// Every way that the three trees can come out.
pub fn all_outcomes() -> List<Outcome> {
  // A Z of zero fits, the next two are rejected, and none isn't judged.
  z_scores: [F64?; 4] = [0.0, 5.0, -5.0, none]
  List.filled_by(64, i => [z_scores[i % 4], z_scores[i / 4 % 4], z_scores[i / 16]])
}

// It has just enough blocks to be judged.
fn trial_with(sites: Int, z: Outcome) -> Trial {
  Trial {
    sites,
    blocks: [BlockId { chromosome: copy "chr1".bytes, start: 1 }],
    estimates: [with_z(z[0], 10), with_z(z[1], 10), with_z(z[2], 10)],
  }
}

// Of the sites that are `used`, `marked` are damage-prone.
pub fn findings_with(all: Outcome, undamaged: Outcome, used: Int, marked: Int) -> Findings {
  Findings {
    sites_read: 3000,
    all: trial_with(used, all),
    undamaged: trial_with(used - marked, undamaged),
  }
}
