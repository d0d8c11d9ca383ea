// Reversing the sign of every block's sum reverses f4 and Z, and changes nothing else.
part of jackknife

spec fn is_opposite(after: BlockSum, before: BlockSum) -> Bool {
  after.sites == before.sites and after.sum == -before.sum
}

pub spec fn are_opposite(after: [BlockSum], before: [BlockSum]) -> Bool {
  after.size == before.size and every i in 0..before.size { is_opposite(after[i], before[i]) }
}

// A zero may keep its sign.
spec fn is_negation(x: F64, y: F64) -> Bool { identical(x, -y) or (x == 0.0 and y == 0.0) }

pub spec fn Estimate.is_reverse_of(self, other: Estimate) -> Bool {
  @effective_blocks == other.effective_blocks
    and is_negation(@f4, other.f4)
    and (@uncertainty is none) == (other.uncertainty is none)
    and (if @uncertainty is some(x) and other.uncertainty is some(y) { x.is_reverse_of(y) })
    and (@z() is none) == (other.z() is none)
    and (if @z() is some(x) and other.z() is some(y) { is_negation(x, y) })
}

spec fn Uncertainty.is_reverse_of(self, other: Uncertainty) -> Bool {
  identical(@standard_error, other.standard_error)
    and @most_influential == other.most_influential
    and is_negation(@f4_without_it, other.f4_without_it)
}

proof fn mean_reverses(sum: Int, sites: Int) {
  require i128.min_value() < sum <= i128.max_value(), 0 < sites <= i128.max_value()
  claim is_negation(mean(-sum, sites), mean(sum, sites))
}

proof fn shift_stays(
  after: BlockSum,
  before: BlockSum,
  whole_after: BlockSum,
  whole_before: BlockSum,
) {
  require is_opposite(after, before), is_opposite(whole_after, whole_before)
  claim if shift_without(after, whole_after) returns x
      and shift_without(before, whole_before) returns y {
    identical(x, y)
  }
}

proof fn spread_stays(
  after: [BlockSum],
  before: [BlockSum],
  whole_after: BlockSum,
  whole_before: BlockSum,
) {
  require are_opposite(after, before), before.size > 1, is_opposite(whole_after, whole_before)
  require every block in before { block.sites < whole_before.sites }
  claim if leave_each_out(after, whole_after) returns x
      and leave_each_out(before, whole_before) returns y {
    x.is_reverse_of(y)
  }

  spec size = before.size
  prove every n in 0..=size {
    if leave_each_out.given(after, whole_after).reaches(n)
        and leave_each_out.given(before, whole_before).reaches(n) {
      identical(
        leave_each_out.given(after, whole_after).after(n).total,
        leave_each_out.given(before, whole_before).after(n).total,
      )
        and identical(
          leave_each_out.given(after, whole_after).after(n).subtotal,
          leave_each_out.given(before, whole_before).after(n).subtotal,
        )
        and identical(
          leave_each_out.given(after, whole_after).after(n).largest_shift,
          leave_each_out.given(before, whole_before).after(n).largest_shift,
        )
        and leave_each_out.given(after, whole_after).after(n).most_influential
          == leave_each_out.given(before, whole_before).after(n).most_influential
    }
  } by {
    if n > 0 {
      shift_stays(after[n - 1], before[n - 1], whole_after, whole_before)
    }
  }

  if leave_each_out(after, whole_after) returns x
      and leave_each_out(before, whole_before) returns y {
    prove leave_each_out.given(after, whole_after).reaches(size)
    prove leave_each_out.given(before, whole_before).reaches(size)
    prove x.most_influential == y.most_influential
    prove identical(x.standard_error, y.standard_error)
    left_out = before[y.most_influential]
    mean_reverses(whole_before.sum - left_out.sum, whole_before.sites - left_out.sites)
  }
}

proof fn totals_reverse(after: [BlockSum], before: [BlockSum]) {
  require are_opposite(after, before)
  claim after.sum(block => block.sites) == before.sum(block => block.sites)
  claim after.sum(block => block.sum) == -before.sum(block => block.sum)

  if before.size > 0 {
    totals_reverse(after[..after.size - 1], before[..before.size - 1])
  }
}

proof fn no_block_is_the_whole(blocks: [BlockSum]) {
  require blocks.size > 1
  claim every block in blocks { block.sites < blocks.sum(each => each.sites) }
}

proof fn z_reverses(x: Estimate, y: Estimate) {
  require is_negation(x.f4, y.f4),
    x.effective_blocks == y.effective_blocks,
    (x.uncertainty is none) == (y.uncertainty is none)
  require if x.uncertainty is some(p) and y.uncertainty is some(q) { p.is_reverse_of(q) }
  claim x.is_reverse_of(y)
}

pub proof fn reversing_the_sums_reverses_the_estimate(after: [BlockSum], before: [BlockSum]) {
  require are_opposite(after, before)
  claim if estimate(after) is some(x) and estimate(before) is some(y) { x.is_reverse_of(y) }

  totals_reverse(after, before)
  if estimate(after) is some(x) and estimate(before) is some(y) {
    whole_after = BlockSum {
      sites: after.sum(block => block.sites),
      sum: after.sum(block => block.sum),
    }

    whole_before = BlockSum {
      sites: before.sum(block => block.sites),
      sum: before.sum(block => block.sum),
    }

    mean_reverses(whole_before.sum, whole_before.sites)
    if before.size > 1 {
      no_block_is_the_whole(before)
      spread_stays(after, before, whole_after, whole_before)
    }

    z_reverses(x, y)
  }
}
