import ./blocks { Genome }
import ./sample_findings { all_outcomes, findings_with, sample_tree }
import ./sums { Sums, Totals }

// The mean products of a set of sites, in hundredths.
data Means { ab_cd: Int, ac_bd: Int }

// The sums of 100 sites. The means are off by up to 0.02, by an amount that depends on the block.
fn block_sums(means: Means, block: Int) -> Sums {
  noise = [1, -1, 0, 0, 2, -1, -1, 0, 0, 0][block % 10]
  Sums {
    sites: 100,
    ab_cd: i128(means.ab_cd + noise) * 1_000_000_000_000,
    ac_bd: i128(means.ac_bd - noise) * 1_000_000_000_000,
  }
}

// Half of the sites are damage-prone.
fn report_on(undamaged: Means, damaged: Means, blocks: Int = 10) -> Text {
  var genome = Genome { sites_read: 250 * blocks }
  for block in 0..blocks {
    var totals = Totals {
      all: block_sums(undamaged, block),
      undamaged: block_sums(undamaged, block),
    }

    totals.add(Totals { all: block_sums(damaged, block) })
    genome.blocks[BlockId { chromosome: copy "chr1".bytes, start: 1 + 1000 * block }] = totals
  }

  report(Findings.new(genome), sample_tree, 1000, [])
}

fn reason(undamaged: Means, damaged: Means) -> Text {
  lines = report_on(undamaged, damaged).lines().map(line => "{line}")
  lines.last_items(2).join(" ")
}

test "a whole report" {
  // The noise has a sample variance of 8/9, so the standard error is 0.01 * sqrt(8/90).
  expect report_on(Means { ab_cd: 2, ac_bd: 10 }, Means { ab_cd: 4, ac_bd: 10 }) == """
    Proposed tree: ((A,B),(C,D))
    Read 2,500 sites. A block is 1,000 bases long.

    Present in all four groups: 2,000 sites in 10 blocks
      Tree                   f4  Std. error      Z  Result
      ((A,B),(C,D))  0.03000000  0.00298142  10.06  rejected
      ((A,C),(B,D))  0.10000000  0.00298142  33.54  rejected
      ((A,D),(B,C))  0.07000000  0.00596285  11.74  rejected
      Leaving out chr1:4001-5000 moves the proposed tree's f4 the most, to 0.02777778.

    Without damage-prone sites: 1,000 sites in 10 blocks
      Tree                   f4  Std. error      Z  Result
      ((A,B),(C,D))  0.02000000  0.00298142   6.71  rejected
      ((A,C),(B,D))  0.10000000  0.00298142  33.54  rejected
      ((A,D),(B,C))  0.08000000  0.00596285  13.42  rejected
      Leaving out chr1:4001-5000 moves the proposed tree's f4 the most, to 0.01777778.

    Verdict: mixing is supported.
    All three trees are rejected (|Z| >= 3), with and without the damage-prone sites.
    On the proposed tree, the extra sharing is between A and C, or B and D.

    """
}

test "a negative f4 points to the other groups" {
  mixed = Means { ab_cd: -2, ac_bd: 10 }
  expect reason(mixed, mixed).ends_with("between A and D, or B and C.")
}

test "each reason why mixing isn't supported" {
  unmixed = Means { ab_cd: 0, ac_bd: 10 }
  a_with_c = Means { ab_cd: 10, ac_bd: 0 }
  a_with_d = Means { ab_cd: -10, ac_bd: -10 }
  not_supported = "Verdict: mixing is not supported. The"
  expect reason(unmixed, unmixed)
    == "{not_supported} proposed tree fits (|Z| < 3) without any mixing."
  expect reason(unmixed, Means { ab_cd: 4, ac_bd: 10 })
    == "{not_supported} result changes when the damage-prone sites are removed."
  expect reason(a_with_c, a_with_c)
    == "{not_supported} proposed tree is rejected, but ((A,C),(B,D)) could explain the data without mixing."
  expect reason(a_with_d, a_with_d).contains("but ((A,D),(B,C)) could")
}

test "a tree that only fits with the damage-prone sites isn't offered as the explanation" {
  // Without those sites, all three trees are rejected. With them, ((A,C),(B,D)) has an f4 of zero.
  expect reason(Means { ab_cd: 10, ac_bd: 4 }, Means { ab_cd: 10, ac_bd: -4 })
    == "Verdict: mixing is not supported. The result changes when the damage-prone sites are removed."
}

test "whatever the results, the verdict names just the other trees that could explain them" {
  for all in all_outcomes() {
    for undamaged in all_outcomes() {
      text = report(findings_with(all, undamaged, 20, 10), sample_tree, 1000, [])
      (_, some(said)) = text.cut_text("Verdict:") else panic("no verdict")
      is_proposed_rejected = all[0] is some(z) and z != 0.0 and undamaged[0] == z
      for index, name in ["((A,B),(C,D))", "((A,C),(B,D))", "((A,D),(B,C))"] {
        fits = undamaged[index] == 0.0
        expect said.contains(name) == (is_proposed_rejected and fits)
      }

      if undamaged[0] is some(z) and z != 0.0 { expect not said.contains("tree fits") }
    }
  }
}

test "whatever the results, the note is there just if sites were used and none is marked" {
  (used, marked) = each((20, 0), (1, 0), (20, 1), (20, 20), (0, 0))
  for outcome in all_outcomes() {
    text = report(findings_with(outcome, outcome, used, marked), sample_tree, 1000, [])
    expect text.contains("no site that was used is marked") == (used > 0 and marked == 0)
  }
}

test "too few blocks are never judged" {
  mixed = Means { ab_cd: 20, ac_bd: 50 }
  text = report_on(mixed, mixed, each(0, 1, 2, 9))
  expect text.count("not judged") == 6
  expect text.contains("Verdict: mixing is not supported, because there's too little data")
}

expect block_name(BlockId { chromosome: [27, 255], start: 2 }, Int.max_value())
  == "\u{fffd}\u{fffd}:2-9223372036854775808"
