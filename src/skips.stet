// The chromosomes that are left out of a run.
part proofs/skips

import ./blocks { BlockId, Setup }
import ./plain { Figure, chromosome_of, figure_of, line_share }
import ./sums { Selection }
import ./tree { are_different }

// These are in the order in which they were first given.
pub type Names = Set<List<u8>>

// `sites` counts all that the table has on the chromosome, complete or not.
pub data Skipped { chromosome: List<u8>, sites: Int }

// No chromosome has one of these, so a name that does is probably several, or has its line's end.
const refused_in_name = ascii_set(" \t\n\r")

// Joins lists that have commas between their names. It returns none if a name is empty, or has a
// space, a tab or a line end.
pub fn parse(lists: [List<u8>]) -> Names? {
  claim (result is none) == any list in lists {
    any name in list.parts(',') {
      name.size == 0 or any byte in name { byte is ' ' | '\t' | '\n' | '\r' }
    }
  }

  claim if result is some(found) {
    every name: List<u8> {
      found.has(name) == any list in lists { list.parts(',').has(name) }
    }
  }

  var names = Set<List<u8>>()
  for at, list in lists {
    for name in list.split(',') {
      invariant every done in lists[..at] {
        every each in done.parts(',') { names.has(each) }
      }

      invariant every each in list.parts(',') { names.has(each) or _rest.remaining().has(each) }

      if name.is_empty() or name.find_in(refused_in_name) is not none { return none }
      names.add(name)
    }
  }

  names
}
