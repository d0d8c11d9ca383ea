// A tree is only judged over enough blocks, which have to differ. Uneven ones count for less.
import server/scenarios
import ../main { header, run_on, success, with_tool }

const nine_blocks_and_strays = embed "tables/nine_blocks_and_strays.txt"
const identical_blocks = embed "tables/identical_blocks.txt"

// One block, in which B shares with C about as often as A does, as it would without mixing.
const one_region =
  "1 1 0 1 1 0 0\n".repeat(100) + "1 1 0 0 1 1 0\n".repeat(31) + "1 1 0 1 0 1 0\n".repeat(30)

// Each of these is a block of one site, at which the groups don't differ.
fn stray_sites(count: Size) -> Text { List.filled_by(count, i => "un{i} 1 0 0 0 0 0\n").join("") }

// Twelve blocks of linked sites. B shares with C in eight of them, and A does in the other four,
// which is well within chance.
fn unmixed_blocks() -> Text {
  List
    .filled_by(12, block => {
      by_chance = if block < 8 { "0 1 1 0" } else { "1 0 1 0" }
      "chr{block} 1 0 1 1 0 0\n".repeat(100) + "chr{block} 1 0 {by_chance}\n".repeat(20)
    })
    .join("")
}

test "ten blocks aren't enough if they're uneven" with scenarios {
  table_text = """
    chrom pos damage A B C D
    1 1 0 1 0.5 0.25 0
    1 1 0 1 0.5 0.25 0
    1 1 0 1 0.5 0.25 0
    1 1 0 1 0.5 0.25 0
    1 1 0 1 0.5 0.25 0
    1 1 0 1 0.5 0.25 0
    1 2 0 1 0.5 0.25 0
    2 2 0 0.9 0.5 0.25 0
    3 2 0 1 0.5 0.25 0
    4 2 0 0.8 0.5 0.25 0
    5 2 0 1 0.5 0.25 0
    6 2 0 0.9 0.5 0.25 0
    7 2 0 1 0.5 0.25 0
    8 2 0 1 0.5 0.25 0
    9 2 0 0.9 0.5 0.25 0
    10 2 0 1 0.5 0.25 0
    1 3 1 1 0.5 0.5 0

    """

  expected = """
    Proposed tree: ((A,B),(C,D))
    Read 17 sites. A block is 5,000,000 bases long.

    Present in all four groups: 17 sites in 10 blocks
      Tree                   f4  Std. error      Z  Result
      ((A,B),(C,D))  0.12500000  0.01374744   9.09  not judged
      ((A,C),(B,D))  0.35294118  0.00822071  42.93  not judged
      ((A,D),(B,C))  0.22794118  0.00845354  26.96  not judged
      The blocks have such uneven numbers of sites that they only count as 4.
      Leaving out 1:1-5000000 moves the proposed tree's f4 the most, to 0.11111111.

    Without damage-prone sites: 16 sites in 10 blocks
      Tree                   f4  Std. error      Z  Result
      ((A,B),(C,D))  0.11718750  0.00671677  17.45  not judged
      ((A,C),(B,D))  0.35937500  0.01343354  26.75  not judged
      ((A,D),(B,C))  0.24218750  0.00671677  36.06  not judged
      The blocks have such uneven numbers of sites that they only count as 4.
      Leaving out 1:1-5000000 moves the proposed tree's f4 the most, to 0.11111111.

    Verdict: mixing is not supported, because there's too little data to tell.
    Each test needs at least 10 blocks, and they can't all give the same f4.

    """

  with_tool(() => { expect run_on(table_text) == success(expected) })
}

test "stray sites don't make one region enough to judge by" with scenarios {
  strays = stray_sites(each(0, 9, 24))
  with_tool(() => {
    text = run_on(header + one_region + strays).stdout
    expect text.count("not judged") == 6
    expect text.contains("Verdict: mixing is not supported, because there's too little data")
    expect text.count("that they only count as 1.") == if strays.is_empty() { 0 } else { 2 }
  })
}

test "stray sites can make up the ten blocks, beside nine even ones" with scenarios {
  expected = """
    Proposed tree: ((A,B),(C,D))
    Read 38 sites. A block is 5,000,000 bases long.

    Present in all four groups: 38 sites in 11 blocks
      Tree                    f4  Std. error       Z  Result
      ((A,B),(C,D))  -0.10526316  0.00719671  -14.63  rejected
      ((A,C),(B,D))   0.22368421  0.01082328   20.67  rejected
      ((A,D),(B,C))   0.32894737  0.01772980   18.55  rejected
      Leaving out 4:1-5000000 moves the proposed tree's f4 the most, to -0.10882353.

    Without damage-prone sites: 38 sites in 11 blocks
      Tree                    f4  Std. error       Z  Result
      ((A,B),(C,D))  -0.10526316  0.00719671  -14.63  rejected
      ((A,C),(B,D))   0.22368421  0.01082328   20.67  rejected
      ((A,D),(B,C))   0.32894737  0.01772980   18.55  rejected
      Leaving out 4:1-5000000 moves the proposed tree's f4 the most, to -0.10882353.

    Note: no site that was used is marked as damage-prone, so both tests are the same.
    Verdict: mixing is supported.
    All three trees are rejected (|Z| >= 3), with and without the damage-prone sites.
    On the proposed tree, the extra sharing is between A and D, or B and C.

    """

  with_tool(() => { expect run_on(nine_blocks_and_strays) == success(expected) })
}

test "stray sites don't turn a tree that fits into mixing" with scenarios {
  strays = stray_sites(each(0, 200, 2000))
  with_tool(() => {
    expect run_on(header + unmixed_blocks() + strays).stdout.contains("The proposed tree fits")
  })
}

test "blocks that all give the same f4 aren't judged, unless it's zero" with scenarios {
  expected = """
    Proposed tree: ((A,B),(C,D))
    Read 20 sites. A block is 5,000,000 bases long.

    Present in all four groups: 20 sites in 10 blocks
      Tree                    f4  Std. error     Z  Result
      ((A,B),(C,D))   0.00000000  0.00000000  0.00  fits
      ((A,C),(B,D))  -0.25000000  0.00000000    NA  not judged
      ((A,D),(B,C))  -0.25000000  0.00000000    NA  not judged
      Leaving out 1:1-5000000 moves the proposed tree's f4 the most, to 0.00000000.

    Without damage-prone sites: 10 sites in 10 blocks
      Tree                    f4  Std. error     Z  Result
      ((A,B),(C,D))   0.00000000  0.00000000  0.00  fits
      ((A,C),(B,D))  -0.25000000  0.00000000    NA  not judged
      ((A,D),(B,C))  -0.25000000  0.00000000    NA  not judged
      Leaving out 1:1-5000000 moves the proposed tree's f4 the most, to 0.00000000.

    Verdict: mixing is not supported.
    The proposed tree fits (|Z| < 3) without any mixing.

    """

  with_tool(() => { expect run_on(identical_blocks) == success(expected) })
}
