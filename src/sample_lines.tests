// Lines for the tests of the fast readers.
import sim
import ./blocks { BlockId, Genome }
import ./sums { Totals }

// These are all ordinary sites.
pub const samples: List<Text> = [
  "chr1\t1200\t0\t0.25\tNA\t1\t.",
  "1 7 1 0 1 1 0",
  " X#  999999999  1 1.000000 0. 0.1234565 0.99999949\r",
  "NC_009144.3 17 1 0.3333333333333333 0.0416666666666667 1. 0.09090909090909091",
]

fn any_digits(count: Size) -> Text {
  List.filled_by(count, _ => "{sim.one_of([0, 4, 5, 9, Sim.below(10)])}").join("")
}

pub fn ordinary_frequency() -> Text {
  match Sim.below(8) {
    0 => sim.one_of(["NA", "."])
    1 => sim.one_of(["0", "1"])
    2 => "1." + "0".repeat(Sim.below(10))
    else => "0." + any_digits(Sim.below(17))
  }
}

// Most of these are valid, and the rest nearly so.
pub fn any_line() -> Text {
  var fields: List<Text> = [
    sim.one_of(["1", "chr1", "N", "0.5", "NA", "a#"]),
    "1" + any_digits(Sim.below(9)),
    "{Sim.below(2)}",
  ]

  for _ in 0..4 { fields.push(ordinary_frequency()) }
  if Sim.below(3) == 0 {
    pieces = List.filled_by(Sim.below(4), _ => any_piece())
    fields[Sim.below(fields.size)] = pieces.join("")
  }

  fields.join(sim.one_of(["\t", " ", "  "])) + sim.one_of(["\n", "\r\n", " \n"])
}

fn any_piece() -> Text {
  match Sim.below(4) {
    0 => any_digits(Sim.below(70))
    1 => sim.one_of([" ", "0"]).repeat(Sim.below(70))
    else => sim.one_of(["0", "1", "2", ".", "0.", "1.", "N", "A", "NA", "#", "e-1", "\n", " "])
  }
}

// The blocks that have a complete site. The report ignores any others.
pub fn used_blocks(genome: Genome) -> List<(BlockId, Totals)> {
  genome.sorted_blocks().filter(((_, totals)) => totals.all.sites > 0)
}
