import random
import ./blocks { Tally }
import ./sums { Sums, scale }

// The tree has five of the table's eight groups.
fn sample_plan() -> Plan {
  family = tree.parse("((A,B),(C,D),E)")
  Plan.new(family, rows.parse_header("chrom pos damage C X B E Y D Z A", family.groups), 100)
}

// Sites in four blocks, in no order.
fn patchy_sites(seed: u64, count: Size) -> List<(Site, List<Frequency>)> {
  var rng = random.new(seed), sites = List<(Site, List<Frequency>)>()
  for _ in 0..count {
    var frequencies = List<Frequency>()
    for _ in 0..8 {
      frequencies.push(if rng.chance(0.2) { missing } else { i32(rng.below(scale + 1)) })
    }

    site = Site {
      chromosome: if rng.chance(0.8) { "1" } else { "2" },
      position: rng.between(1, 200),
      is_damage_prone: rng.chance(0.3),
    }

    sites.push((site, frequencies))
  }

  sites
}

fn added_up(sites: [(Site, List<Frequency>)], plan: Plan) -> WideGenome {
  var genome = WideGenome.new()
  for (site, frequencies) in sites { genome.add_site(site, frequencies, plan) }
  genome
}

// Cuts the set's columns out, and adds them up as a table of four groups.
fn cut_out(sites: [(Site, List<Frequency>)], set: Size, plan: Plan) -> Genome {
  [a, b, c, d] = plan.setup(set).tree_columns
  var tally = Tally.new(plan.block_size, [0, 1, 2, 3])
  for (site, frequencies) in sites {
    tally.add(site, [frequencies[a], frequencies[b], frequencies[c], frequencies[d]])
  }

  tally.finish()
}

test "each set has the sums of its own four columns, however the sites are divided" (
  seed: u64,
  count: u16,
  cut: u16,
) {
  (sites, plan) = (patchy_sites(seed, count % 2000), sample_plan())
  at = Int(cut) % (sites.size + 1)
  var genome = added_up(sites[..at], plan)
  genome.add(added_up(sites[at..], plan), plan)
  for set in 0..plan.sets.size {
    expect genome.genome_of(set, plan) == cut_out(sites, set, plan)
  }
}

test "a block may hold any number of runs, and never keeps a whole one" {
  count = each(1, run_size - 1, run_size, run_size + 1, 3 * run_size + 7)
  site = Site { chromosome: "1", position: 100, is_damage_prone: true }
  frequencies: List<Frequency> = [4, missing, 3, missing, missing, 1, 9, 5]
  plan = sample_plan()
  var genome = added_up(List.filled(count, (site, frequencies)), plan)
  genome.add(copy genome, plan)
  all = Sums { sites: 2 * count, ab_cd: 12 * count, ac_bd: 4 * count }
  expect genome.genome_of(0, plan).blocks.values() == [Totals { all }]
  expect genome.genome_of(1, plan).blocks.values() == [Totals {}]
  expect genome.blocks.all((_, block) => block.waiting.size < run_size)
}
