// Counts the sites on each chromosome, complete or not.
//
// It's a pass of its own, since the tiles never read an incomplete site's chromosome, and only a
// run that skips some needs the counts. The readers check the lines, so this takes them to be good.

pub type Census { sites: Map<List<u8>, Int> = Map() }

pub fn Census.new() -> Census { Census {} }

pub fn Census.sites_on(self, chromosome: [u8]) -> Int { @sites.get(chromosome) else 0 }

pub fn Census.add(edit self, more: Census) {
  for chromosome, sites in more.sites { @sites.get_or_insert(chromosome, 0) += sites }
}

pub fn Census.add_lines(edit self, text: [u8]) {
  for line in text.split('\n') {
    if line.words().first() is some(chromosome) and chromosome[0] != '#' {
      @sites.get_or_insert(chromosome, 0) += 1
    }
  }
}
