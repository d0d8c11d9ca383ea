// Counts the sites on each chromosome, complete or not.
//
// It's a pass of its own, since the tiles never read an incomplete site's chromosome, and only a
// run that skips some needs the counts. The readers check the lines, so this takes them to be good.
part proofs/census

import masks
import ./plain { chromosome_of, is_whole_lines, newlines_in }

const window_bytes = 64

// Whole windows are loaded past the lines, so they're passed with this many of any bytes after
// them.
const padding = 2 * window_bytes

pub type Census { sites: Map<List<u8>, Int> = Map() }

pub fn Census.new() -> Census { Census {} }

pub fn Census.sites_on(self, chromosome: [u8]) -> Int { @sites.get(chromosome) else 0 }

pub spec fn Census.is_of(self, text: [u8]) -> Bool {
  every name: List<u8> { @sites_on(name) == plain.sites_on(text, name) }
}

pub spec fn Census.has_added(self, before: Census, text: [u8]) -> Bool {
  every name: List<u8> {
    @sites_on(name) == before.sites_on(name) + plain.sites_on(text, name)
  }
}

pub fn Census.add(edit self, more: Census) {
  claim every name: List<u8> {
    @sites_on(name) == (old self).sites_on(name) + more.sites_on(name)
  }

  for chromosome, sites in more.sites { @sites.get_or_insert(chromosome, 0) += sites }
}

// Counts the whole lines in `text[..size]`. In a sorted table, they nearly always begin just as the
// first one does, and can be counted together.
pub fn Census.add_lines(edit self, text: [u8], size: Size) {
  require 0 < size <= text.size - padding, text[size - 1] == '\n'
  claim @has_added(old self, text[..size])

  first = text[..size].cut('\n').0
  if prefix_of(first) is some(prefix) and count_alike(text, size, prefix) is some(lines) {
    proof prefix_gives_chromosome(first, prefix)
    proof alike_lines_share_a_chromosome(text, size, prefix)
    @add_like(first, lines)
  } else {
    for line in text[..size].split('\n') { @add_like(line, 1) }
  }
}

// Counts some lines that have the same first field as this one.
inline fn Census.add_like(edit self, line: [u8], lines: Int) {
  claim every name: List<u8> {
    @sites_on(name)
      == (old self).sites_on(name) + if chromosome_of(line) == name { lines } else { 0 }
  }

  if line.words().first() is some(chromosome) and chromosome[0] != '#' {
    @sites.get_or_insert(chromosome, 0) += lines
  }
}

// The line as far as the space after its first field, if that's within a window.
fn prefix_of(line: [u8]) -> [u8]? {
  claim if result is some(prefix) and not line.has('\n') {
    is_prefix(prefix) and prefix.is_prefix_of(line)
  }

  start = try line.find_where(byte => not byte.is_space())
  end = start + try line[start..].find_where(byte => byte.is_space())
  if end < window_bytes { line[..end + 1] } else { none }
}

// Returns the number of lines, if all that follow the first begin with the prefix.
simd fn count_alike(text: [u8], size: Size, prefix: [u8]) -> Int? {
  require 0 < size <= text.size - padding, prefix.size <= window_bytes
  claim if result is some(count) {
    count == 1 + newlines_in(text[..size - 1]) and every place in 0..size - 1 {
      if text[place] == '\n' { follows(text, place, prefix) }
    }
  }

  last = size - 1
  var lines = 1, at: Size = 0
  while at < last {
    invariant lines == 1 + newlines_in(text[..min(at, last)])
    invariant every place in 0..min(at, last) {
      if text[place] == '\n' { follows(text, place, prefix) }
    }

    var newlines = places_of('\n', text, at)
    if last - at < window_bytes { newlines &= (u64(1) << (last - at)) - 1 }

    var alike = newlines
    for offset, byte in prefix {
      invariant every k in 0..64 {
        if has_bit(alike, k) { follows(text, at + k, prefix[..offset]) }
      }

      alike &= places_of(byte, text, at + 1 + offset)
    }

    if alike != newlines { return none }

    proof ones_count_newlines(text[..last], at, newlines, 0)
    lines += newlines.count_ones()
    at += window_bytes
  }

  lines
}

// A bit for each place that has this byte, in the window that begins at `at`.
inline fn places_of(byte: u8, text: [u8], at: Size) -> u64 {
  claim every k in 0..64 { has_bit(result, k) == (text.get(at + k) == byte) }

  window = text[at..at + window_bytes]
  masks.bitmask_x64(k => window[k] == byte)
}
