// Adds up, over many sites, the frequency difference within one pair times that within the other.
//
// Frequencies are integers, so every sum is exact, and no order of adding can change it.
part proofs/sums

import ./plain

pub const scale = 1_000_000

// Its sign bit is what masks a site out.
pub const missing = -1

// A variant's frequency in one group, in millionths, or `missing`.
pub type Frequency = i32 where missing <= it <= scale

// The most sites that one call adds up. It keeps the sums in 64-bit lanes.
pub const max_run = 1024

pub type Count = Int where it >= 0

// For groups A, B, C and D, `ab_cd` is the sum of (a - b)(c - d), and `ac_bd` is that of
// (a - c)(b - d). Both are in units of 1 / scale².
pub data Sums { sites: Count = 0, ab_cd: i128 = 0, ac_bd: i128 = 0 }

// The sum of (a - d)(b - c), which follows from the other two.
pub fn Sums.ad_bc(self) -> i128 { @ac_bd - @ab_cd }

pub type Term = sites | ab_cd | ac_bd | ad_bc

pub spec fn Sums.term(self, term: Term) -> Int {
  match term {
    :sites => @sites
    :ab_cd => @ab_cd
    :ac_bd => @ac_bd
    :ad_bc => @ac_bd - @ab_cd
  }
}

fn Sums.add(edit self, more: Sums) {
  @sites += more.sites
  @ab_cd += more.ab_cd
  @ac_bd += more.ac_bd
}

// The sums over all complete sites, and over those of them that aren't damage-prone.
pub data Totals { all: Sums = Sums {}, undamaged: Sums = Sums {} }

pub type Selection = all | undamaged

pub fn Totals.of(self, selection: Selection) -> Sums {
  match selection {
    :all => @all
    :undamaged => @undamaged
  }
}

pub fn Totals.add(edit self, more: Totals) {
  @all.add(more.all)
  @undamaged.add(more.undamaged)
}

// Adds up the sites that are present in all four groups. Each argument has an item for each site.
pub simd fn masked_sums(
  a: [Frequency],
  b: [Frequency],
  c: [Frequency],
  d: [Frequency],
  is_damage_prone: [Bool],
) -> Totals {
  require a.size <= max_run
  require b.size == a.size, c.size == a.size, d.size == a.size, is_damage_prone.size == a.size
  spec columns = Columns { a, b, c, d, is_damage_prone }
  claim result.all.are_of(columns, :all)
  claim result.undamaged.are_of(columns, :undamaged)
  claim every selection: Selection {
    every term: Term {
      result.of(selection).term(term) == range_list(0, a.size)
        .sum(i => plain.term_of(a[i], b[i], c[i], d[i], is_damage_prone[i], selection, term))
    }
  }

  var sites = 0, ab_cd = 0, ac_bd = 0
  var undamaged_sites = 0, undamaged_ab_cd = 0, undamaged_ac_bd = 0
  for i in 0..a.size {
    invariant columns.add_up_to(i, :all, sites, ab_cd, ac_bd)
    invariant columns.add_up_to(i, :undamaged, undamaged_sites, undamaged_ab_cd, undamaged_ac_bd)

    is_complete = (a[i] | b[i] | c[i] | d[i]) >= 0
    used = Int(is_complete)
    first = if is_complete { Int(a[i] - b[i]) * Int(c[i] - d[i]) } else { 0 }
    second = if is_complete { Int(a[i] - c[i]) * Int(b[i] - d[i]) } else { 0 }

    sites += used
    ab_cd += first
    ac_bd += second
    undamaged_sites += if is_damage_prone[i] { 0 } else { used }
    undamaged_ab_cd += if is_damage_prone[i] { 0 } else { first }
    undamaged_ac_bd += if is_damage_prone[i] { 0 } else { second }
  }

  proof third_sum_follows(columns, a.size, :all)
  proof third_sum_follows(columns, a.size, :undamaged)
  proof terms_add_up(columns, a.size, :all)
  proof terms_add_up(columns, a.size, :undamaged)
  Totals {
    all: Sums { sites, ab_cd, ac_bd },
    undamaged: Sums { sites: undamaged_sites, ab_cd: undamaged_ab_cd, ac_bd: undamaged_ac_bd },
  }
}
