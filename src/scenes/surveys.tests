// A tree of more than four groups gets a row for each set of four.
import random
import server/scenarios
import ../main { figures, run_on, success, with_tool, words_of }

const wrong_tree = embed "tables/wrong_tree.txt"
const offered_trees = embed "tables/offered_trees.txt"
const patchy_groups = embed "tables/patchy_groups.txt"
const all_sets_mixed = embed "tables/all_sets_mixed.txt"

// README.md shows this table's survey.
const five_groups = embed "../../demo/five_groups.txt"

// The fields of sites in 12 blocks and seven groups. Some groups lack whole chromosomes, and some
// share variants with two others.
fn herd_sites(seed: u64) -> List<List<Text>> {
  var rng = random.new(seed), sites = List<List<Text>>()
  absent = (rng.below(7), rng.below(6))
  kinds = [rng.below(128), rng.below(128), rng.below(128), rng.below(128)]
  for _ in 0..150 {
    (chromosome, kind) = (rng.below(3), kinds[rng.below(4)])
    var fields: List<Text> = ["{chromosome}", "{rng.between(1, 400)}", "{Int(rng.chance(0.2))}"]
    for group in 0..7 {
      is_missing = rng.chance(0.05) or (group, chromosome) == absent
      fields.push(if is_missing { "NA" } else { "0.{8 * ((kind >> group) & 1) + rng.below(2)}" })
    }

    sites.push(fields)
  }

  sites
}

test "a survey names the groups that all the mixed sets have" with scenarios {
  expected = """
    Proposed tree: ((A,B),(C,(D,E)))
    Read 48 sites. A block is 100 bases long.
    With 5 sets of four groups, a tree is rejected at |Z| >= 3.5.

      Tree           Sites           f4       Z  Undamaged           f4       Z  Result
      ((A,B),(C,D))     40  -0.37975000  -18.55         23  -0.41043478  -17.07  mixing
      ((A,B),(C,E))     38  -0.38789474  -10.46         22  -0.39136364  -13.34  mixing
      ((A,B),(D,E))     37   0.00972973    1.03         22   0.00136364    0.17  fits
      ((A,C),(D,E))     43  -0.00093023   -0.05         22  -0.00636364   -0.50  fits
      ((B,C),(D,E))     38  -0.00552632   -0.88         23  -0.01086957   -1.19  fits

    Verdict: mixing is supported in 2 of 5 sets.
    In every such set: A, B, C.

    """

  with_tool(() => {
    expect run_on(five_groups, "((A,B),(C,(D,E)))", "-b 100") == success(expected)
  })
}

test "a survey says so if no group is in all the mixed sets" with scenarios {
  expected = """
    Proposed tree: ((A,B),(C,(D,E)))
    Read 20 sites. A block is 5,000,000 bases long.
    With 5 sets of four groups, a tree is rejected at |Z| >= 3.5.

      Tree           Sites          f4      Z  Undamaged          f4      Z  Result
      ((A,B),(C,D))     20  0.06000000   9.00         10  0.06000000   9.00  mixing
      ((A,B),(C,E))     20  0.10500000   9.00         10  0.10500000   9.00  mixing
      ((A,B),(D,E))     20  0.04500000   9.00         10  0.04500000   9.00  mixing
      ((A,C),(D,E))     20  0.09000000  26.83         10  0.09000000  26.83  mixing
      ((B,C),(D,E))     20  0.04500000  18.00         10  0.04500000  18.00  mixing

    Verdict: mixing is supported in 5 of 5 sets.
    No group is in every such set.

    """

  with_tool(() => {
    expect run_on(all_sets_mixed, "((A,B),(C,(D,E)))") == success(expected)
  })
}

test "a survey's sets each use their own sites, and say if none is marked" with scenarios {
  expected = """
    Proposed tree: (((A,B),C),((D,E),F))
    Read 24 sites. A block is 100 bases long.
    With 15 sets of four groups, a tree is rejected at |Z| >= 3.8.

      Tree           Sites          f4     Z  Undamaged          f4     Z  Result
      ((A,B),(C,D))     24  0.01500000  3.38         12  0.03166667  3.98  depends on damage
      ((A,B),(C,E))     12  0.03666667  3.93         12  0.03666667  3.93  mixing (no damage marks)
      ((A,B),(C,F))      0          NA    NA          0          NA    NA  too little data
      ((A,B),(D,E))     12  0.00500000  1.48         12  0.00500000  1.48  fits (no damage marks)
      ((A,B),(D,F))      0          NA    NA          0          NA    NA  too little data
      ((A,B),(E,F))      0          NA    NA          0          NA    NA  too little data
      ((A,C),(D,E))     12  0.00583333  0.51         12  0.00583333  0.51  fits (no damage marks)
      ((A,C),(D,F))      0          NA    NA          0          NA    NA  too little data
      ((A,C),(E,F))      0          NA    NA          0          NA    NA  too little data
      ((A,F),(D,E))      0          NA    NA          0          NA    NA  too little data
      ((B,C),(D,E))     12  0.00083333  0.09         12  0.00083333  0.09  fits (no damage marks)
      ((B,C),(D,F))      0          NA    NA          0          NA    NA  too little data
      ((B,C),(E,F))      0          NA    NA          0          NA    NA  too little data
      ((B,F),(D,E))      0          NA    NA          0          NA    NA  too little data
      ((C,F),(D,E))      0          NA    NA          0          NA    NA  too little data

    Verdict: mixing is supported in 1 of 15 sets.
    In every such set: A, B, C, E.

    """

  with_tool(() => {
    expect run_on(patchy_groups, "(((A,B),C),((D,E),F))", "-b 100") == success(expected)
  })
}

test "each set has the figures of a run on its columns alone, and no more support" (seed: u64)
    with scenarios {
  names: List<Text> = ["chrom", "pos", "damage", "E", "X", "A", "D", "Y", "C", "B"]
  lines = [names] + herd_sites(seed)
  with_tool(() => {
    text =
      run_on(lines.map(line => line.join(" ") + "\n").join(""), "(A,((B,C),D),E)", "-b 100").stdout
    rows = text.lines().filter(line => line.starts_with("  (("))
    expect rows.size == 5
    for line in rows {
      row = words_of(line)
      kept = List
        .filled_by(10, field => field)
        .filter(field => field < 3 or row[0].contains(names[field]))
      cut = lines.map(fields => kept.map(field => fields[field]).join(" ") + "\n")
      alone = run_on(cut.join(""), row[0], "-b 100").stdout
      [all, undamaged] = figures(alone, row[0]) else panic("there are two tests")
      expect [row[2], row[3], row[5], row[6]] == [all[0], all[2], undamaged[0], undamaged[2]]
      expect alone.contains("four groups: {row[1]} site") and alone.contains("sites: {row[4]} site")
      if row[7] == "mixing" { expect alone.contains("Verdict: mixing is supported.") }
    }
  })
}

test "a survey has a stricter cutoff, and offers other trees" with scenarios {
  expected = """
    Proposed tree: ((A,B),(C,E),D)
    Read 48 sites. A block is 100 bases long.
    With 5 sets of four groups, a tree is rejected at |Z| >= 3.5.

      Tree           Sites           f4      Z  Undamaged           f4      Z  Result
      ((A,B),(C,E))     48  -0.03687500  -2.82         24  -0.07625000  -3.19  fits
      ((A,B),(C,D))     48  -0.03625000  -3.30         24  -0.07416667  -3.48  fits
      ((A,B),(E,D))     48   0.00062500   0.19         24   0.00208333   0.53  fits
      ((A,D),(C,E))     48   0.15562500  11.52         24   0.13583333   6.03  try ((A,C),(D,E))
      ((B,D),(C,E))     48   0.19250000  11.93         24   0.21208333  10.33  try ((B,C),(D,E))

    Verdict: mixing is not supported in any of the 5 sets.

    """

  with_tool(() => {
    expect run_on(wrong_tree, "((A,B),(C,E),D)", "-b 100") == success(expected)
  })
}

test "a survey says which of the trees that it offers are rejected with all sites" with scenarios {
  expected = """
    Proposed tree: ((A,B),(C,(D,E)))
    Read 22 sites. A block is 5,000,000 bases long.
    With 5 sets of four groups, a tree is rejected at |Z| >= 3.5.

      Tree           Sites           f4      Z  Undamaged           f4      Z  Result
      ((A,B),(C,D))     22  -0.19318182  -3.96         11  -0.27272727  -4.35  try ((A,C),(B,D)) or ((A,D),(B,C)) (rejected with all sites)
      ((A,B),(C,E))     22  -0.19318182  -6.25         11  -0.18181818  -5.16  try ((A,C),(B,E))
      ((A,B),(D,E))     22   0.00000000   0.00         11   0.09090909   2.39  fits
      ((A,C),(D,E))     22   0.11363636   2.89         11   0.31818182   4.18  depends on damage
      ((B,C),(D,E))     22   0.11363636   3.63         11   0.22727273   3.63  try ((B,D),(C,E)) (rejected with all sites) or ((B,E),(C,D))

    Verdict: mixing is not supported in any of the 5 sets.

    """

  with_tool(() => {
    expect run_on(offered_trees, "((A,B),(C,(D,E)))") == success(expected)
  })
}
