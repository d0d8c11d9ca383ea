import random

data Site { a: Frequency, b: Frequency, c: Frequency, d: Frequency, is_damage_prone: Bool }

fn vector_totals(sites: [Site]) -> Totals {
  masked_sums(
    sites.map(site => site.a),
    sites.map(site => site.b),
    sites.map(site => site.c),
    sites.map(site => site.d),
    sites.map(site => site.is_damage_prone),
  )
}

fn plain_sums(sites: [Site]) -> Sums {
  var sums = Sums {}
  for site in sites {
    if [site.a, site.b, site.c, site.d].has(-1) { continue }
    sums.sites += 1
    sums.ab_cd += i128(site.a - site.b) * i128(site.c - site.d)
    sums.ac_bd += i128(site.a - site.c) * i128(site.b - site.d)
  }

  sums
}

fn plain_totals(sites: [Site]) -> Totals {
  Totals {
    all: plain_sums(sites),
    undamaged: plain_sums(sites.filter(site => not site.is_damage_prone)),
  }
}

fn patchy_frequency(edit rng: random.Rng) -> Frequency {
  match rng.below(6) {
    0 => missing
    1 => 0
    2 => scale
    else => i32(rng.below(scale + 1))
  }
}

fn patchy_sites(seed: u64, count: Size) -> List<Site> {
  var rng = random.new(seed), sites = List<Site>()
  for _ in 0..count {
    sites.push(Site {
      a: patchy_frequency(edit rng),
      b: patchy_frequency(edit rng),
      c: patchy_frequency(edit rng),
      d: patchy_frequency(edit rng),
      is_damage_prone: rng.chance(0.3),
    })
  }

  sites
}

test "a worked example" {
  totals = vector_totals([
    Site { a: 9, b: 4, c: 7, d: 1, is_damage_prone: false },
    Site { a: 0, b: 2, c: 5, d: 1, is_damage_prone: true },
    Site { a: 9, b: 0, c: missing, d: 3, is_damage_prone: false },
  ])

  expect totals.all == Sums { sites: 2, ab_cd: 30 - 8, ac_bd: 6 - 5 }
  expect totals.all.ad_bc() == -24 + 3
  expect totals.undamaged == Sums { sites: 1, ab_cd: 30, ac_bd: 6 }
}

test "the sums are the plain version's, whatever is left after the last whole vector" {
  count = each(0..100)
  sites = patchy_sites(u64(count), count)
  expect vector_totals(sites) == plain_totals(sites)
}

test "the sums are the plain version's on long runs" (seed: u64, count: u16) {
  sites = patchy_sites(seed, max_run - Int(count) % max_run)
  expect vector_totals(sites) == plain_totals(sites)
}

test "the largest products fit" {
  site = Site { a: 0, b: scale, c: scale, d: 0, is_damage_prone: false }
  sums = Sums { sites: 1024, ab_cd: -1_024_000_000_000_000, ac_bd: -1_024_000_000_000_000 }
  expect vector_totals(List.filled(max_run, site)) == Totals { all: sums, undamaged: sums }
}

test "swapping a pair reverses the sign" (seed: u64, count: u8) {
  sites = patchy_sites(seed, count)
  before = vector_totals(sites).all
  for swapped in [
    sites.map(site => Site { ..site, a: site.b, b: site.a }),
    sites.map(site => Site { ..site, c: site.d, d: site.c }),
  ] {
    after = vector_totals(swapped).all
    expect after.sites == before.sites and after.ab_cd == -before.ab_cd
  }
}
