// Joins the parts of a table in order, and then takes out the skipped chromosomes.
import ./batches { Part }
import ./census { Census }
import ./plain { first_bad_line, is_whole_lines, newlines_in }
import ./plan { Plan }
import ./rows { BadLine }
import ./skips { Names, Skipped }
import ./table_sums { TableSums, losing_blocks_is_deleting_lines }

// What a whole table adds up to under this plan, without the chromosomes that were skipped.
pub data Reading { sums: TableSums, plan: Plan, skipped: List<Skipped> }

// What the parts add up to so far. `text` is all of their lines.
pub type JoinedParts {
  sums: TableSums,
  census: Census = Census.new(),
  header_line: Int,
  lines: Int = 0,
  text: ProofOnly<List<u8>> = proof_only([]),
  plan: Plan,
}
  claim is_whole_lines(@text)
    and first_bad_line(@text, @plan.width) is none
    and @lines == newlines_in(@text)
  claim @sums.have_figures_of(@text, @plan)
  claim if @plan.takes_census { @census.is_of(@text) }

pub fn JoinedParts.new(header_line: Int, plan: Plan) -> JoinedParts {
  JoinedParts { sums: TableSums.new(plan), header_line, plan }
}

// The plan is tested on each call, since a proof can't follow it through the fold.
pub fn JoinedParts.add(edit self, take part: Part) {
  require part.plan == @plan
  spec text = old @text + old part.text
  claim match first_bad_line(text, @plan.width) {
    some(bad) => fails BadLine(found) and found.line == @header_line + bad + 1
    none => succeeds and @text == text
  }

  proof plain.lines_add_up(@text, part.text, @plan.width)
  proof census.sites_add_up(@text, part.text)
  lines = @lines + part.lines
  if part.problem is some(problem) { fail BadLine { line: @header_line + lines, problem } }
  @sums.add(part.sums, @plan)
  @census.add(part.census)
  (@lines, @text) = (lines, proof_only(text))
}

// Takes the named chromosomes out of the whole table.
pub fn JoinedParts.without(take self, names: Names) -> Reading {
  require names.is_empty() or @plan.takes_census
  spec text = old @text
  spec plan = old @plan
  claim result.plan == plan

  // What's left is what the table would add up to with those chromosomes' lines deleted.
  claim every rest: List<u8> {
    if skips.is_without(rest, text, names) { result.sums.have_figures_of(rest, plan) }
  }

  claim result.skipped.map(each => each.chromosome) == names.keys()
  claim every each in result.skipped { each.sites == plain.sites_on(text, each.chromosome) }

  // No site is lost, or counted twice.
  claim every set in 0..plan.sets.size {
    result.sums.sites_read() + result.skipped.sum(each => each.sites)
      == plain.figure_of(text, :sites_read, plan.setup(set))
  }

  skipped =
    names.keys().map(chromosome => Skipped { chromosome, sites: @census.sites_on(chromosome) })
  var sums = @sums
  sums.leave_out(names, skipped.sum(each => each.sites))
  proof losing_blocks_is_deleting_lines(sums, old @sums, text, names, plan)
  Reading { sums, plan: @plan, skipped }
}
