// What's to be added up from a table.
import ./blocks { BlockSize, Setup }
import ./plain
import ./rows { Column, Header, Width }
import ./tree { Family, Quartet, are_different, is_four_of, max_groups }

pub type Plan {
  pub readonly block_size: BlockSize,
  pub readonly width: Width,
  pub readonly columns: List<Column>,  // Each group in the tree has one.
  pub readonly sets: List<Quartet>,
  pub readonly takes_census: Bool,  // Whether each chromosome's sites are counted.
}
  claim @columns.size <= max_groups and are_different(@columns)
  claim every column in @columns { column < @width }
  claim every set in @sets { is_four_of(set, @columns.size) }

pub fn Plan.new(
  family: Family,
  header: Header,
  block_size: BlockSize,
  takes_census: Bool = false,
) -> Plan {
  proved require header.is_for(family.groups)
  claim result.block_size == block_size and result.sets == family.sets()
  claim result.width == header.width and result.columns == header.columns

  Plan {
    block_size,
    width: header.width,
    columns: header.columns,
    sets: family.sets(),
    takes_census,
  }
}

// Whether the table is just the four groups of one set.
pub fn Plan.is_four_columns(self) -> Bool {
  claim if result { plain.is_for_tiles(@setup(0)) }

  @width == 4 and @sets.size == 1
}

// How the sites are added up for one of the sets.
pub fn Plan.setup(self, set: Size) -> Setup {
  require set < @sets.size
  claim result.block_size == @block_size and result.width == @width
  claim every place, group in @sets[set] { result.tree_columns[place] == @columns[group] }

  [a, b, c, d] = @sets[set]
  Setup {
    block_size: @block_size,
    width: @width,
    tree_columns: [@columns[a], @columns[b], @columns[c], @columns[d]],
  }
}
