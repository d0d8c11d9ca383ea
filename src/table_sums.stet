// What a table adds up to for each set, whether it has four groups or more.
part proofs/table_sums

import ./blocks { BlockId, Genome, Tally }
import ./findings { Findings }
import ./plain { Figure }
import ./plan { Plan }
import ./rows
import ./skips { Names }
import ./sums { Frequency, Selection }
import ./tree { are_different }
import ./wide { WideGenome }

// A table of four groups has just one set.
pub type TableSums = four_columns(Genome) | wide(WideGenome)

pub spec fn TableSums.figure(self, set: Size, figure: Figure, plan: Plan) -> Int {
  require set < plan.sets.size

  match self {
    :four_columns(genome) => genome.figure(figure)
    :wide(genome) => genome.figure(set, figure, plan)
  }
}

pub spec fn TableSums.have_figures_of(self, text: [u8], plan: Plan) -> Bool {
  every set in 0..plan.sets.size {
    every figure: Figure {
      @figure(set, figure, plan) == plain.figure_of(text, figure, plan.setup(set))
    }
  }
}

pub fn TableSums.new(plan: Plan) -> TableSums {
  claim every set in 0..plan.sets.size {
    every figure: Figure { result.figure(set, figure, plan) == 0 }
  }

  if plan.is_four_columns() { :four_columns(Genome {}) } else { :wide(WideGenome.new()) }
}

pub fn TableSums.add(edit self, more: TableSums, plan: Plan) {
  claim every set in 0..plan.sets.size {
    every figure: Figure {
      @figure(set, figure, plan)
        == (old self).figure(set, figure, plan) + more.figure(set, figure, plan)
    }
  }

  if edit self is :four_columns(genome) and more is :four_columns(other) {
    genome.add(other)
  } else if edit self is :wide(genome) and more is :wide(other) {
    genome.add(other, plan)
  } else {
    panic("the parts of a table are all as wide")
  }
}

// `sites` is how many were read on those chromosomes.
pub fn TableSums.leave_out(edit self, names: Names, sites: Int) {
  claim every plan: Plan {
    every set in 0..plan.sets.size { @have_lost(old self, names, sites, set, plan) }
  }

  match edit self {
    :four_columns(genome) => genome.leave_out(names, sites)
    :wide(genome) => genome.leave_out(names, sites)
  }
}

pub fn TableSums.sites_read(self) -> Int {
  match self {
    :four_columns(genome) => genome.sites_read
    :wide(genome) => genome.sites_read
  }
}

// These are the findings of a genome that has just this set's figures.
pub spec fn TableSums.give(self, found: Findings, set: Size, plan: Plan) -> Bool {
  require set < plan.sets.size

  any genome: Genome {
    found.are_of(genome)
      and every figure: Figure { genome.figure(figure) == @figure(set, figure, plan) }
  }
}

pub fn TableSums.findings(self, set: Size, plan: Plan) -> Findings {
  require set < plan.sets.size
  claim @give(result, set, plan)

  match self {
    :four_columns(genome) => Findings.new(genome)
    :wide(genome) => Findings.new(genome.genome_of(set, plan))
  }
}

// TableSums that are still being added up. Only a table of four groups can use the fast readers.
pub type TableTally = four_columns(Tally) | wide(WideGenome)

pub spec fn TableTally.figure(self, set: Size, figure: Figure, plan: Plan) -> Int {
  require set < plan.sets.size

  match self {
    :four_columns(tally) => tally.figure(figure)
    :wide(genome) => genome.figure(set, figure, plan)
  }
}

pub spec fn TableTally.is_for(self, plan: Plan) -> Bool {
  if self is :four_columns(tally) { plan.is_four_columns() and tally.setup() == plan.setup(0) }
}

pub inline fn TableTally.new(plan: Plan) -> TableTally {
  claim result.is_for(plan)
  claim every set in 0..plan.sets.size {
    every figure: Figure { result.figure(set, figure, plan) == 0 }
  }

  if plan.is_four_columns() {
    :four_columns(Tally.new(plan.block_size, plan.setup(0).tree_columns))
  } else {
    :wide(WideGenome.new())
  }
}

pub fn TableTally.add_line(edit self, line: [u8], plan: Plan) {
  proved require @is_for(plan)
  claim @is_for(plan) and fails == plain.is_bad(line, plan.width)
  claim if succeeds {
    every set in 0..plan.sets.size {
      every figure: Figure {
        @figure(set, figure, plan)
          == (old self).figure(set, figure, plan) + plain.line_share(line, figure, plan.setup(set))
      }
    }
  }

  if rows.is_blank_or_comment(line) { return }

  var frequencies = List<Frequency>.filled(plan.width, 0)
  site = rows.parse_site(line, edit frequencies)
  match edit self {
    :four_columns(tally) => tally.add(site, frequencies)
    :wide(genome) => genome.add_site(site, frequencies, plan)
  }
}

pub fn TableTally.finish(edit self) -> TableSums {
  match edit self {
    :four_columns(tally) => :four_columns(tally.finish())
    :wide(genome) => :wide(replace(edit genome, WideGenome.new()))
  }
}
