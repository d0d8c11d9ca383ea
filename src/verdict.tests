import random
import sim
import ./sample_findings { with_z }

fn evidence(all: F64?, undamaged: F64?) -> Evidence {
  Evidence { all: with_z(all), undamaged: with_z(undamaged) }
}

test fit {
  with_z(2.999), z_cutoff    => :fits
  with_z(-2.999), z_cutoff   => :fits
  with_z(3.0), z_cutoff      => :too_high
  with_z(-3.0), z_cutoff     => :too_low
  with_z(50.0, 10), z_cutoff => :too_high
  with_z(50.0, 9), z_cutoff  => :unknown
  with_z(0.0, 9), z_cutoff   => :unknown
  none, z_cutoff             => :unknown
  with_z(3.499), 3.5         => :fits
  with_z(-3.499), 3.5        => :fits
  with_z(3.5), 3.5           => :too_high
  with_z(-3.5), 3.5          => :too_low
}

test "a stricter cutoff applies to all six results" {
  (firm, weak) = (evidence(20.0, 15.0), evidence(3.4, 3.4))
  expect judge(weak, [weak, weak], z_cutoff) == :supported
  expect judge(weak, [firm, firm], 3.5) == :proposed_tree_fits
  expect judge(evidence(3.4, 5.0), [firm, firm], 3.5) == :depends_on_damage
  expect judge(evidence(5.0, 3.4), [firm, firm], 3.5) == :depends_on_damage
  for others in [[weak, firm], [firm, weak], [firm, evidence(5.0, 3.4)]] {
    expect judge(firm, others, 3.5) == :another_tree_fits
  }

  expect judge(firm, [evidence(3.4, 5.0), firm], 3.5) == :depends_on_damage
}

test "the proposed tree's two results, when the other trees are firmly rejected" {
  others = [evidence(20.0, 15.0), evidence(-20.0, -15.0)]
  expect judge(evidence(5.0, 4.0), others, z_cutoff) == :supported
  expect judge(evidence(-5.0, -4.0), others, z_cutoff) == :supported
  expect judge(evidence(1.0, -1.0), others, z_cutoff) == :proposed_tree_fits
  expect judge(evidence(1.0, none), others, z_cutoff) == :too_little_data
  expect judge(evidence(5.0, 2.9), others, z_cutoff) == :depends_on_damage
  expect judge(evidence(5.0, -5.0), others, z_cutoff) == :depends_on_damage
  expect judge(evidence(1.0, 5.0), others, z_cutoff) == :depends_on_damage
  expect judge(evidence(5.0, none), others, z_cutoff) == :too_little_data
  expect judge(evidence(none, none), others, z_cutoff) == :too_little_data
}

test "either other tree's two results, when the proposed tree is firmly rejected" {
  firm = evidence(20.0, 15.0)
  is_first = each(true, false)
  for (other, verdict) in [
    (evidence(1.0, 1.0), Verdict.another_tree_fits),
    (evidence(5.0, 1.0), Verdict.another_tree_fits),
    (evidence(1.0, none), Verdict.too_little_data),
    (evidence(1.0, 5.0), Verdict.depends_on_damage),
    (evidence(5.0, -5.0), Verdict.depends_on_damage),
    (evidence(5.0, none), Verdict.too_little_data),
  ] {
    expect judge(firm, if is_first { [other, firm] } else { [firm, other] }, z_cutoff) == verdict
  }
}

// The first block's mean product is 1, and the others' are less, so that there's a spread.
fn blocks_of(sizes: [Int]) -> List<BlockSum> {
  List.filled_by(sizes.size, i => {
    tenths = if i == 0 { 10 } else { Sim.below(20) - 10 }
    BlockSum { sites: sizes[i], sum: i128(sizes[i]) * tenths * 100_000_000_000 }
  })
}

// Up to 50 blocks, of up to four sites each.
fn nearly_empty_sizes() -> List<Int> { List.filled_by(Sim.below(51), _ => 1 + Sim.below(4)) }

test "nearly empty blocks never make up for too few full ones" (count: u8) {
  full = List.filled_by(1 + count % 9, _ => 10_000 + Sim.below(10_000))
  expect fit(jackknife.estimate(blocks_of(full + nearly_empty_sizes())), z_cutoff) == :unknown
}

test "ten blocks of about the same size are enough, whatever smaller ones there are" (extra: u8) {
  full = List.filled_by(10 + extra % 4, _ => 10_000 + Sim.below(5000))
  expect fit(jackknife.estimate(blocks_of(full + nearly_empty_sizes())), z_cutoff) != :unknown
}

fn standard_error_of(blocks: [BlockSum]) -> F64 {
  jackknife.estimate(blocks)?.uncertainty?.standard_error else panic("there are several blocks")
}

test "nearly empty blocks never make f4 look much more certain" (extra: u8) {
  full = 10 + extra % 30
  blocks = blocks_of(List.filled_by(full, _ => 10_000 + Sim.below(10_000)) + nearly_empty_sizes())
  expect standard_error_of(blocks) >= 0.95 * standard_error_of(blocks[..full])
}

// The true f4 is zero. A block's sites are inherited together, so their mean is off by up to 0.1,
// however many they are.
fn unmixed_block(edit rng: random.Rng, sites: Int) -> BlockSum {
  BlockSum { sites, sum: i128(sites) * rng.between(-1000, 1000) * 100_000_000 }
}

test "the true tree is seldom rejected, however the sites are spread" {
  full = each(30, 200)
  scaffolds = each(0, 100, 2000)
  var rng = random.new(1), rejected = 0
  for _ in 0..300 {
    var blocks = List<BlockSum>()
    for i in 0..full + scaffolds {
      sites = if i < full { rng.between(200, 2000) } else { rng.between(1, 3) }
      blocks.push(unmixed_block(edit rng, sites))
    }

    found = fit(jackknife.estimate(blocks), z_cutoff)
    expect found != :unknown
    if found.is_rejected() { rejected += 1 }
  }

  // Chance alone rejects one or two of the 300.
  expect rejected <= 6
}

const billion = 1_000_000_000

// Equal blocks whose Z is exactly `billionths`. If one block's sum is `count` steps above the
// others', the standard error is exactly one step, which here is `unit` billions.
fn blocks_with_z(billionths: Int, count: Size, sites: Int, unit: Int) -> List<BlockSum> {
  List.filled_by(count, i => {
    steps = if i == 0 { count - 1 } else { -1 }
    BlockSum { sites, sum: i128(billionths + steps * billion) * unit }
  })
}

test "a Z on the cutoff is rejected, and one that's a billionth short of it fits" (
  extra_blocks: u8,
  extra_sites: u16,
  extra_unit: u8,
) {
  (count, sites, unit) = (10 + Int(extra_blocks), 100 + Int(extra_sites), 1 + Int(extra_unit))
  for tenths in [30, 35, 38, 40, 42, 43, 44, 45, 46] {
    cutoff = F64(tenths) / 10.0
    exact = tenths * billion / 10
    for (billionths, expected) in [
      (exact, Fit.too_high),
      (-exact, Fit.too_low),
      (exact - 1, Fit.fits),
      (1 - exact, Fit.fits),
    ] {
      blocks = blocks_with_z(billionths, count, sites, unit)
      expect fit(jackknife.estimate(blocks), cutoff) == expected
    }
  }
}

// With these numbers of sites, one running sum of the squares puts Z about a billionth out.
test "millions of blocks don't round Z across the cutoff" {
  expect fit(jackknife.estimate(blocks_with_z(4_600_000_000, 4_000_000, 5900, 1)), 4.6) == :too_high
  expect fit(jackknife.estimate(blocks_with_z(4_599_999_999, 4_000_000, 11_821, 1)), 4.6) == :fits
}
