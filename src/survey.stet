// Reports on every set of four groups in a larger tree.
import parallel
import ./findings { Findings, Trial }
import ./table_sums { TableSums }
import ./jackknife { Estimate }
import ./plan { Plan }
import ./printing { f4_text, reading_text, table_text, z_text }
import ./reading { Reading }
import ./tree { Family, Quartet, Tree }
import ./verdict { Cutoff, cutoff_for, fit, is_firmly_rejected, might_be_true }

pub fn survey(reading: Reading, family: Family) -> Text {
  Reading { sums, plan, skipped } = reading
  cutoff = cutoff_for(family.groups.size)
  rows = test_each_set(sums, plan, family, cutoff)
  mixed = mixed_sets(rows, plan.sets)

  var out = "Proposed tree: {family.newick}\n"
  out.add(reading_text(sums.sites_read(), plan.block_size, skipped))
  out.add("With {rows.size} sets of four groups, ")
  out.add("a tree is rejected at |Z| >= {cutoff.to_fixed(1)}.\n\n")
  out.add("{rows_text(rows)}\n")
  out.add("Verdict: {verdict_text(mixed, rows.size, family.printed_names())}\n")
  out
}

// A set's findings list its blocks, so only its row is kept.
fn test_each_set(sums: TableSums, plan: Plan, family: Family, cutoff: Cutoff) -> List<Row> {
  claim result.size == plan.sets.size
  claim every set, row in result {
    row == Row.new(sums.findings(set, plan), family.tree_of(plan.sets[set]), cutoff)
  }

  parallel.filled_by(plan.sets.size, set => {
    Row.new(sums.findings(set, plan), family.tree_of(plan.sets[set]), cutoff)
  })
}

data Row { tree: Text, figures: List<Text>, outcome: Text, supports_mixing: Bool }

fn Row.new(findings: Findings, proposed: Tree, cutoff: Cutoff) -> Row {
  claim result.outcome.starts_with("mixing") == result.supports_mixing
  claim result.supports_mixing
    == every tree in 0..3 { is_firmly_rejected(findings.evidence(tree), cutoff) }

  claim result.outcome.starts_with(outcome_text(findings, proposed, cutoff))
  claim if result.outcome.starts_with("fits") { might_be_true(findings.evidence(0), cutoff) }

  // A survey never supports mixing where a run on the set's four columns wouldn't.
  claim if result.supports_mixing { findings.verdict(3.0) is :supported }

  claim if findings.all.sites > 0 and findings.undamaged.sites == findings.all.sites {
    result.outcome.ends_with(" (no damage marks)")
  }

  var outcome = outcome_text(findings, proposed, cutoff)
  if findings.has_no_marks() { outcome.add(" (no damage marks)") }

  Row {
    tree: proposed.newick(),
    figures: figures_of(findings.all) + figures_of(findings.undamaged),
    outcome,
    supports_mixing: findings.verdict(cutoff) is :supported,
  }
}

fn figures_of(trial: Trial) -> List<Text> {
  found = trial.estimates[0]
  [trial.sites.with_commas(), f4_text(found?.f4), z_text(found?.z())]
}

fn outcome_text(findings: Findings, proposed: Tree, cutoff: Cutoff) -> Text {
  // It offers exactly those other trees that could explain the data, each with its own warning.
  claim if findings.verdict(cutoff) is :another_tree_fits {
    trees = proposed.and_alternatives()
    second = "{trees[1].newick()}{warning_for(findings.all.estimates[1], cutoff)}"
    third = "{trees[2].newick()}{warning_for(findings.all.estimates[2], cutoff)}"
    findings.names_to_offer(second, third, cutoff) is some(names) and result == "try {names}"
  } else {
    not result.starts_with("try")
  }

  match findings.verdict(cutoff) {
    :supported => "mixing"
    :proposed_tree_fits => "fits"
    :another_tree_fits => {
      offers =
        findings.explanations(cutoff).map(index => offer_text(findings, proposed, index, cutoff))
      "try {offers.join(" or ")}"
    }
    :depends_on_damage => "depends on damage"
    :too_little_data => "too little data"
  }
}

// A survey doesn't show this tree's Z, so it has to say if the first test rejects it.
fn offer_text(findings: Findings, proposed: Tree, index: Int, cutoff: Cutoff) -> Text {
  name = proposed.and_alternatives()[index].newick()
  is_rejected = fit(findings.all.estimates[index], cutoff).is_rejected()
  if is_rejected { "{name} (rejected with all sites)" } else { name }
}

// What has to follow a tree that's offered, given its estimate from all the sites.
spec fn warning_for(all: Estimate?, cutoff: F64) -> Str {
  if verdict.rejects(all, cutoff) { " (rejected with all sites)" } else { "" }
}

fn rows_text(rows: [Row]) -> Text {
  table_text(
    ["Tree", "Sites", "f4", "Z", "Undamaged", "f4", "Z", "Result"],
    rows.map(row => [row.tree] + row.figures + [row.outcome]),
  )
}

fn mixed_sets(rows: [Row], sets: [Quartet]) -> List<Quartet> {
  claim result.size == rows.count(row => row.supports_mixing)
  claim every set: Quartet {
    result.has(set) == any at in 0..rows.size { rows[at].supports_mixing and sets.get(at) == set }
  }

  var mixed = List<Quartet>()
  for at, row in rows {
    if row.supports_mixing { mixed.push(sets[at]) }
  }

  mixed
}

fn verdict_text(mixed: [Quartet], sets: Size, groups: [Text]) -> Text {
  claim result.starts_with(
    if mixed.is_empty() { "mixing is not supported" } else { "mixing is supported" }
  )

  if mixed.is_empty() { return "mixing is not supported in any of the {sets} sets." }

  common = common_groups(mixed, groups.size).map(group => groups[group])
  ending = if common.is_empty() {
    "No group is in every such set."
  } else {
    "In every such set: {common.join(", ")}."
  }

  "mixing is supported in {mixed.size} of {sets} sets.\n{ending}"
}

fn common_groups(sets: [Quartet], groups: Size) -> List<Int> {
  claim every group in 0..groups {
    result.has(group) == every set in sets {
      any each in set { each == group }
    }
  }

  List
    .filled_by(groups, group => group)
    .filter(group => sets.all(set => set.any(each => each == group)))
}
