// Estimates the mean product, f4, and how uncertain it is, by leaving out each block in turn.
//
// This is the plain delete-one jackknife, centered on f4, so a block counts by how far it moves f4.
// Weighting the blocks by their sizes would assume that their sites are independent. They aren't,
// and many small blocks would then hide the spread among the large ones.
part proofs/jackknife

import ./sums { scale }

// A block's number of sites, and the sum of their products, in units of 1 / scale².
pub data BlockSum { sites: Int, sum: i128 } where sites > 0

pub data Estimate {
  effective_blocks: Int,
  f4: F64,
  uncertainty: Uncertainty?,  // This takes at least two blocks.
}

pub data Uncertainty {
  standard_error: F64,
  most_influential: Size,  // The index of the first block whose removal moves f4 the furthest.
  f4_without_it: F64,
}

// How many standard errors f4 is from zero. If every block has the same mean, there's no spread to
// measure that by, so it's none unless that mean is zero.
pub fn Estimate.z(self) -> F64? {
  standard_error = try @uncertainty?.standard_error
  if @f4 == 0.0 { 0.0 } else if standard_error > 0.0 { divide(@f4, standard_error) } else { none }
}

// Returns none if there are no blocks.
pub fn estimate(blocks: [BlockSum]) -> Estimate? {
  if blocks.is_empty() { return none }

  whole = BlockSum { sites: blocks.sum(block => block.sites), sum: blocks.sum(block => block.sum) }
  Estimate {
    effective_blocks: count_effective(blocks, whole),
    f4: mean(whole.sum, whole.sites),
    uncertainty: if blocks.size > 1 { leave_each_out(blocks, whole) } else { none },
  }
}

// How many blocks of equal size these are worth (Kish's effective number), to the nearest whole
// one. A block that has hardly any of the sites adds hardly anything.
fn count_effective(blocks: [BlockSum], whole: BlockSum) -> Int {
  claim if result >= 10 {
    every block in blocks { 3 * block.sites < whole.sites }
  }

  squares = blocks.sum(block => i128(block.sites) * block.sites)
  Int((i128(whole.sites) * whole.sites + squares / 2) / squares)
}

// A running sum's rounding error grows with its length. Adding up subtotals keeps the error in a Z
// that's near a cutoff under 1e-10, even with billions of blocks. The verdict relies on that.
const blocks_per_subtotal = 65_536

fn leave_each_out(blocks: [BlockSum], whole: BlockSum) -> Uncertainty {
  require blocks.size > 1

  var total = 0.0, subtotal = 0.0, largest_shift = 0.0, most_influential: Size = 0
  for index, block in blocks {
    shift = shift_without(block, whole)
    if index % blocks_per_subtotal == 0 { (total, subtotal) = (total + subtotal, 0.0) }
    subtotal += shift * shift
    if shift > largest_shift { (largest_shift, most_influential) = (shift, index) }
  }

  squares = total + subtotal
  left_out = blocks[most_influential]
  Uncertainty {
    standard_error: (squares * F64(blocks.size - 1) / F64(blocks.size)).sqrt(),
    most_influential,
    f4_without_it: mean(whole.sum - left_out.sum, whole.sites - left_out.sites),
  }
}

// How far f4 moves when a block is left out. The two means are nearly equal, so they're subtracted
// as exact fractions. Subtracting floats would leave rounding noise that looks like a tiny spread.
fn shift_without(block: BlockSum, whole: BlockSum) -> F64 {
  mean(
    (whole.sum * block.sites - block.sum * whole.sites).abs(),
    i128(whole.sites) * (whole.sites - block.sites),
  )
}

// These two round the magnitude and then restore the sign. Floats round alike on both sides of
// zero, so that changes no result, but the proof that a swap reverses f4 and Z needs it spelled
// out.
fn mean(sum: i128, sites: i128) -> F64 {
  magnitude = F64(sum.abs()) / F64(sites) / F64(scale * scale)
  if sum < 0 { -magnitude } else { magnitude }
}

fn divide(number: F64, divisor: F64) -> F64 {
  magnitude = number.abs() / divisor
  if number < 0.0 { -magnitude } else { magnitude }
}
