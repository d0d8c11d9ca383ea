// The chromosomes that are left out of a run.

// These are in the order in which they were first given.
pub type Names = Set<List<u8>>

// `sites` counts all that the table has on the chromosome, complete or not.
pub data Skipped { chromosome: List<u8>, sites: Int }
