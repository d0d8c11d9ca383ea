// What a block adds up to is its totals, and the shares of the sites that are still waiting.
part of wide

// One of the sums of one of the sets.
data Key { set: Size, selection: Selection, term: Term }

spec fn Waiting.share(self, key: Key, sets: [Quartet]) -> Int {
  [a, b, c, d] = sets.get(key.set) else return 0
  plain.term_of(
    @frequencies[a],
    @frequencies[b],
    @frequencies[c],
    @frequencies[d],
    @is_damage_prone,
    key.selection,
    key.term,
  )
}

spec fn sum_in(totals: [Totals], key: Key) -> Int {
  if key.set < totals.size { totals[key.set].of(key.selection).term(key.term) } else { 0 }
}

spec fn WideBlock.sum(self, key: Key, sets: [Quartet]) -> Int {
  sum_in(@totals, key) + @waiting.sum(site => site.share(key, sets))
}

spec fn WideGenome.sum(self, key: Key, sets: [Quartet]) -> Int {
  @blocks.values().sum(block => block.sum(key, sets))
}

spec fn WideGenome.sum_of(self, id: BlockId, key: Key, sets: [Quartet]) -> Int {
  if @blocks.get(id) is some(block) { block.sum(key, sets) } else { 0 }
}

// The masked sums go by columns, and the shares go by sites.
proof fn columns_add_up(
  sites: [Waiting],
  set: Size,
  sets: [Quartet],
  a: [Frequency],
  b: [Frequency],
  c: [Frequency],
  d: [Frequency],
  marks: [Bool],
) {
  require set < sets.size
  require a.size >= sites.size,
    b.size >= sites.size,
    c.size >= sites.size,
    d.size >= sites.size,
    marks.size >= sites.size
  require every i, site in sites {
    a[i] == site.frequencies[sets[set][0]]
      and b[i] == site.frequencies[sets[set][1]]
      and c[i] == site.frequencies[sets[set][2]]
      and d[i] == site.frequencies[sets[set][3]]
      and marks[i] == site.is_damage_prone
  }

  claim every key: Key {
    if key.set == set {
      range_list(0, sites.size)
          .sum(i => plain.term_of(a[i], b[i], c[i], d[i], marks[i], key.selection, key.term))
        == sites.sum(site => site.share(key, sets))
    }
  }

  if sites.size > 0 {
    columns_add_up(sites[..sites.size - 1], set, sets, a, b, c, d, marks)
  }
}
