// The chromosomes that are left out of a run.

// These are in the order in which they were first given.
pub type Names = Set<List<u8>>

// `sites` counts all that the table has on the chromosome, complete or not.
pub data Skipped { chromosome: List<u8>, sites: Int }

// Joins lists that have commas between their names. It returns none if a name is empty, or has a
// space or a tab.
pub fn parse(lists: [List<u8>]) -> Names? {
  var names = Set<List<u8>>()
  for list in lists {
    for name in list.split(',') {
      if name.is_empty() or name.has(' ') or name.has('\t') { return none }
      names.add(name)
    }
  }

  names
}
