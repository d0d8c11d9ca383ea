const one = 1_000_000_000_000

// A block of 1 to 65,536 sites, whose mean product is from -1 to 1.
data AnyBlock { extra_sites: u16, mean: i16 }

fn AnyBlock.block(self) -> BlockSum {
  sites = Int(@extra_sites) + 1
  BlockSum { sites, sum: i128(sites) * @mean * one / 32_768 }
}

fn is_close(x: F64, y: F64) -> Bool { (x - y).abs() <= 1e-9 }

// The standard error by pseudovalues, each of which takes a new pass over the other blocks.
fn textbook_standard_error(blocks: [BlockSum]) -> F64 {
  g = F64(blocks.size)
  theta = textbook_mean(blocks)

  var variance = 0.0
  for j in 0..blocks.size {
    pseudovalue = g * theta - (g - 1.0) * textbook_mean(blocks[..j] + blocks[j + 1..])
    variance += (pseudovalue - theta).powi(2) / (g - 1.0) / g
  }

  variance.sqrt()
}

fn textbook_mean(blocks: [BlockSum]) -> F64 {
  F64(blocks.sum(block => block.sum)) / 1e12 / F64(blocks.sum(block => block.sites))
}

test "equal blocks give the ordinary standard error of their means" {
  // The means are 0.1, 0.2 and 0.6, whose sample variance is 0.07.
  found =
    estimate([1, 2, 6].map(n => BlockSum { sites: 10, sum: n * one })) else panic("no estimate")
  uncertainty = found.uncertainty else panic("no uncertainty")
  expect is_close(found.f4, 0.3)
  expect is_close(uncertainty.standard_error, (0.07 / 3.0).sqrt())
  expect found.z() is some(z) and is_close(z, 0.3 / (0.07 / 3.0).sqrt())
  expect uncertainty.most_influential == 2 and is_close(uncertainty.f4_without_it, 0.15)
}

test "unequal blocks give the textbook's standard error" (
  first: AnyBlock,
  second: AnyBlock,
  others: List<AnyBlock>,
) {
  blocks = [first, second].map(drawn => drawn.block()) + others.map(drawn => drawn.block())
  uncertainty = estimate(blocks)?.uncertainty else panic("no uncertainty")
  expect is_close(uncertainty.standard_error, textbook_standard_error(blocks))
}

test "reversing every sum reverses f4 and Z exactly" (first: AnyBlock, others: List<AnyBlock>) {
  blocks = [first].map(drawn => drawn.block()) + others.map(drawn => drawn.block())
  before = estimate(blocks) else panic("no estimate")
  after =
    estimate(blocks.map(block => BlockSum { ..block, sum: -block.sum })) else panic("no estimate")
  expect after.f4 == -before.f4
  expect after.z() == before.z().map(z => -z)
  expect after.uncertainty?.standard_error == before.uncertainty?.standard_error
  expect after.uncertainty?.most_influential == before.uncertainty?.most_influential
}

test "there's no estimate without a block, and no Z without two" {
  expect estimate([]) is none
  expect estimate([BlockSum { sites: 2, sum: one }]) is some(found)
    and found.f4 == 0.5
    and found.uncertainty is none
    and found.z() is none
}

test "blocks with the same mean give no Z, unless that mean is zero" {
  sizes = [3, 7, 11, 1001]
  expect estimate(sizes.map(sites => BlockSum { sites, sum: sites * 333_333_333 }))?.z() is none
  expect estimate(sizes.map(sites => BlockSum { sites, sum: 0 }))?.z() == 0.0
}

fn effective_blocks(sizes: [Int]) -> Int? {
  estimate(sizes.map(sites => BlockSum { sites, sum: 0 }))?.effective_blocks
}

test "blocks count for less as their sizes grow uneven" {
  expect effective_blocks([7]) == 1
  expect effective_blocks([7, 7, 7, 7]) == 4
  expect effective_blocks([3, 1]) == 2  // 16 / 10
  expect effective_blocks([4, 1]) == 1  // 25 / 17
  expect effective_blocks([1000, 1000, 1, 1, 1]) == 2
}

test "a trillion sites don't overflow" {
  blocks = [
    BlockSum { sites: one, sum: i128(one) * one },
    BlockSum { sites: one, sum: -i128(one) * one },
  ]
  expect estimate(blocks)?.uncertainty?.standard_error is some(error) and is_close(error, 1.0)
}
