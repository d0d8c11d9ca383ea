// Puts the findings in words.
import ./blocks { BlockId, BlockSize }
import ./findings { Findings, Trial }
import ./jackknife { Estimate }
import ./printing { f4_text, printable, reading_text, table_text, z_text }
import ./skips { Skipped }
import ./tree { Tree }
import ./verdict { Evidence, fit, might_be_true, min_blocks, z_cutoff }

// This is the only warning for a laboratory that forgot to mark the damage.
const no_marks_note =
  "Note: no site that was used is marked as damage-prone, so both tests are the same."

pub fn report(
  findings: Findings,
  proposed: Tree,
  block_size: BlockSize,
  skipped: [Skipped],
) -> Text {
  spec ending = "Verdict: {verdict_text(findings, proposed.and_alternatives())}\n"
  claim result.ends_with(ending)

  // Whatever the verdict, it follows the note if sites were used and none of them is marked.
  claim if findings.all.sites > 0 and findings.undamaged.sites == findings.all.sites {
    result.ends_with("{no_marks_note}\n{ending}")
  }

  Findings { sites_read, all, undamaged } = findings
  trees = proposed.and_alternatives()

  var out = "Proposed tree: {proposed.newick()}\n"
  out.add("{reading_text(sites_read, block_size, skipped)}\n")
  out.add("Present in all four groups: {trial_text(all, trees, block_size)}\n")
  out.add("Without damage-prone sites: {trial_text(undamaged, trees, block_size)}\n")
  if findings.has_no_marks() { out.add("{no_marks_note}\n") }

  out.add("Verdict: {verdict_text(findings, trees)}\n")
  out
}

fn trial_text(trial: Trial, trees: [Tree; 3], block_size: BlockSize) -> Text {
  rows = List.filled_by(trees.size, index => table_row(trees[index], trial.estimates[index]))

  var out = "{trial.sites.with_noun("site")} in {trial.blocks.size.with_noun("block")}\n"
  out.add(table_text(["Tree", "f4", "Std. error", "Z", "Result"], rows))
  if trial.estimates[0]?.effective_blocks is some(count)
      and count < min_blocks <= trial.blocks.size {
    out.add("  The blocks have such uneven numbers of sites that they only count as {count}.\n")
  }

  if trial.estimates[0]?.uncertainty is some(uncertainty) {
    block = block_name(trial.blocks[uncertainty.most_influential], block_size)
    f4 = f4_text(uncertainty.f4_without_it)
    out.add("  Leaving out {block} moves the proposed tree's f4 the most, to {f4}.\n")
  }

  out
}

fn table_row(tree: Tree, found: Estimate?) -> List<Text> {
  [
    tree.newick(),
    f4_text(found?.f4),
    f4_text(found?.uncertainty?.standard_error),
    z_text(found?.z()),
    match fit(found, z_cutoff) {
      :fits => "fits"
      :too_high | :too_low => "rejected"
      :unknown => "not judged"
    },
  ]
}

fn block_name(id: BlockId, block_size: BlockSize) -> Text {
  "{printable(id.chromosome)}:{id.start}-{i128(id.start) + block_size - 1}"
}

fn verdict_text(findings: Findings, trees: [Tree; 3]) -> Text {
  claim result.starts_with(
    if findings.verdict(3.0) is :supported {
      "mixing is supported"
    } else {
      "mixing is not supported"
    }
  )

  // It only says that the proposed tree fits if it does so without the damage-prone sites.
  claim if result.strip_prefix("mixing is not supported.\nThe proposed tree ") is some(rest)
      and rest.starts_with("fits") {
    might_be_true(findings.evidence(0), 3.0)
  }

  // It names exactly those other trees that could explain the data.
  claim if findings.verdict(3.0) is :another_tree_fits {
    findings.names_to_offer(trees[1].newick(), trees[2].newick(), 3.0) is some(names)
      and offers(result, names)
  }

  match findings.verdict(z_cutoff) {
    :supported => """
      mixing is supported.
      All three trees are rejected (|Z| >= {z_cutoff}), with and without the damage-prone sites.
      On the proposed tree, the extra sharing is {sharing_text(trees[0], findings.evidence(0))}.
      """
    :proposed_tree_fits => """
      mixing is not supported.
      The proposed tree fits (|Z| < {z_cutoff}) without any mixing.
      """
    :another_tree_fits => {
      names = findings.explanations(z_cutoff).map(index => trees[index].newick()).join(" or ")
      """
        mixing is not supported.
        The proposed tree is rejected, but {names} could explain the data without mixing.
        """
    }
    :depends_on_damage => """
      mixing is not supported.
      The result changes when the damage-prone sites are removed.
      """
    :too_little_data => """
      mixing is not supported, because there's too little data to tell.
      Each test needs at least {min_blocks} blocks, and they can't all give the same f4.
      """
  }
}

// The verdict offers these trees as the explanation, and says nothing else.
spec fn offers(text: Str, names: Str) -> Bool {
  reason = "The proposed tree is rejected, but {names} could explain the data without mixing."
  text == "mixing is not supported.\n{reason}"
}

fn sharing_text(tree: Tree, evidence: Evidence) -> Text {
  (with_a, with_b) = if fit(evidence.all, z_cutoff) is :too_high {
    (tree.c, tree.d)
  } else {
    (tree.d, tree.c)
  }

  "between {tree.a} and {with_a}, or {tree.b} and {with_b}"
}
