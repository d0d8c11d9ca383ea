// What's to be added up from a table.
import ./blocks { BlockSize, Setup }
import ./rows { Column, Width }
import ./tree { Quartet, max_groups }

pub data Plan {
  block_size: BlockSize,
  width: Width,
  columns: List<Column>,  // Each group in the tree has one.
  sets: List<Quartet>,
}
  where columns.size <= max_groups and sets.size > 0 and every set in sets {
    every group in set { group < columns.size }
  }

// How the sites are added up for one of the sets.
pub fn Plan.setup(self, set: Size) -> Setup {
  require set < @sets.size

  [a, b, c, d] = @sets[set]
  Setup {
    block_size: @block_size,
    width: @width,
    tree_columns: [@columns[a], @columns[b], @columns[c], @columns[d]],
  }
}
