// A tree is only judged over enough blocks, and uneven ones count for less.
import server/scenarios
import ../main { header, run_on, with_tool }

// One block, in which B shares with C about as often as A does, as it would without mixing.
const one_region =
  "1 1 0 1 1 0 0\n".repeat(100) + "1 1 0 0 1 1 0\n".repeat(31) + "1 1 0 1 0 1 0\n".repeat(30)

// Each of these is a block of one site, at which the groups don't differ.
fn stray_sites(count: Size) -> Text { List.filled_by(count, i => "un{i} 1 0 0 0 0 0\n").join("") }

// Twelve blocks of linked sites. B shares with C in eight of them, and A does in the other four,
// which is well within chance.
fn unmixed_blocks() -> Text {
  List
    .filled_by(12, block => {
      by_chance = if block < 8 { "0 1 1 0" } else { "1 0 1 0" }
      "chr{block} 1 0 1 1 0 0\n".repeat(100) + "chr{block} 1 0 {by_chance}\n".repeat(20)
    })
    .join("")
}

test "stray sites don't make one region enough to judge by" with scenarios {
  strays = stray_sites(each(0, 9, 24))
  with_tool(() => {
    text = run_on(header + one_region + strays).stdout
    expect text.count("not judged") == 6
    expect text.contains("Verdict: mixing is not supported, because there's too little data")
    expect text.count("that they only count as 1.") == if strays.is_empty() { 0 } else { 2 }
  })
}

test "stray sites don't turn a tree that fits into mixing" with scenarios {
  strays = stray_sites(each(0, 200, 2000))
  with_tool(() => {
    expect run_on(header + unmixed_blocks() + strays).stdout.contains("The proposed tree fits")
  })
}
