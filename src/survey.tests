import ./sample_findings { Outcome, all_outcomes, findings_with, sample_tree }

// The row of a set in a tree of five groups.
fn row_with(all: Outcome, undamaged: Outcome, used: Int = 2000, marked: Int = 500) -> Row {
  Row.new(findings_with(all, undamaged, used, marked), sample_tree, cutoff_for(5))
}

test "a row has the proposed tree's figures from both tests" {
  expect row_with([5.0, 6.0, 7.0], [-0.5, 8.0, 9.0]).figures
    == ["2,000", "5.00000000", "5.00", "1,500", "-0.50000000", "-0.50"]
}

test "each result, where a Z of 3.4 isn't enough" {
  firm: Outcome = [3.5, -3.5, 9.0]
  expect row_with(firm, firm).outcome == "mixing"
  expect row_with([3.4, 9.0, 9.0], [3.4, 9.0, 9.0]).outcome == "fits"
  expect row_with(firm, [3.4, -9.0, 9.0]).outcome == "depends on damage"
  expect row_with(firm, [none, none, none]).outcome == "too little data"

  weak: Outcome = [3.5, -3.4, 3.4]
  expect row_with(weak, [9.0, -3.4, 9.0]).outcome == "try ((A,C),(B,D))"
  expect row_with(weak, [9.0, -9.0, 3.4]).outcome == "try ((A,D),(B,C))"
  expect row_with(weak, [9.0, -3.4, 3.4]).outcome == "try ((A,C),(B,D)) or ((A,D),(B,C))"
}

test "an offered tree has a warning if all the sites reject it" {
  firm: Outcome = [3.5, -3.5, 9.0]
  warning = "(rejected with all sites)"
  expect row_with(firm, [9.0, -3.4, 9.0]).outcome == "try ((A,C),(B,D)) {warning}"
  expect row_with(firm, [9.0, -9.0, 3.4]).outcome == "try ((A,D),(B,C)) {warning}"
  expect row_with(firm, [9.0, -3.4, 3.4]).outcome
    == "try ((A,C),(B,D)) {warning} or ((A,D),(B,C)) {warning}"
  expect row_with([9.0, 0.0, 9.0], [9.0, 9.0, 0.0]).outcome == "try ((A,D),(B,C)) {warning}"
  expect row_with([9.0, none, 9.0], [9.0, 0.0, 9.0]).outcome == "try ((A,C),(B,D))"
}

test "whatever the results, a row says that no site is marked just if some were used and none is" {
  (used, marked) = each((20, 0), (1, 0), (20, 1), (20, 20), (0, 0))
  for outcome in all_outcomes() {
    row = row_with(outcome, outcome, used, marked)
    expect row.outcome.ends_with(" (no damage marks)") == (used > 0 and marked == 0)
    expect row.outcome.starts_with("mixing") == row.supports_mixing
  }
}

test "the verdict names the common groups in the written order, or says that there are none" {
  groups: List<Text> = ["E", "D", "C", "B", "A"]
  expect verdict_text([[0, 4, 1, 2], [1, 4, 2, 3]], 5, groups)
    == "mixing is supported in 2 of 5 sets.\nIn every such set: D, C, A."
  expect verdict_text(
    [[0, 1, 2, 3], [0, 1, 2, 4], [0, 1, 3, 4], [0, 2, 3, 4], [1, 2, 3, 4]],
    5,
    groups,
  ) == "mixing is supported in 5 of 5 sets.\nNo group is in every such set."
}
