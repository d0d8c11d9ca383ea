// Deleting some chromosomes' lines takes away their blocks and their sites, and nothing else.
part of skips

// `rest` is the table with the lines of those chromosomes deleted.
pub spec fn is_without(rest: [u8], text: [u8], names: Names) -> Bool {
  rest.parts('\n') == text.parts('\n').filter(line => not is_on(line, names))
}

spec fn is_on(line: [u8], names: Names) -> Bool {
  any name in names { chromosome_of(line) == name }
}

pub proof fn sites_are_kept_or_skipped(rest: [u8], text: [u8], names: Names, setup: Setup) {
  require is_without(rest, text, names), plain.first_bad_line(text, setup.width) is none
  claim figure_of(rest, :sites_read, setup) + names.keys().sum(name => plain.sites_on(text, name))
    == figure_of(text, :sites_read, setup)

  lines = text.parts('\n')

  sum_by_rows_or_columns(
    lines,
    names.keys(),
    (line, name) => Int(chromosome_of(line) == name),
    line => Int(is_on(line, names)),
    name => plain.sites_on(text, name),
  )
  prove every line in lines {
    if is_on(line, names) { line_share(line, :sites_read, setup) == 1 }
  }
}

pub proof fn blocks_are_kept_or_skipped(
  rest: [u8],
  text: [u8],
  names: Names,
  figure: Figure,
  setup: Setup,
) {
  require is_without(rest, text, names)
  claim if figure is :in_block(id, _, _) {
    figure_of(rest, figure, setup)
      == if names.has(id.chromosome) { 0 } else { figure_of(text, figure, setup) }
  }

  if figure is :in_block(id, _, _) {
    lines = text.parts('\n')
    prove every line in lines {
      if is_on(line, names) != names.has(id.chromosome) { line_share(line, figure, setup) == 0 }
    }
  }
}

// How many times a line's site is used in these blocks.
spec fn uses_in(line: [u8], ids: [BlockId], selection: Selection, setup: Setup) -> Int {
  ids.sum(id => line_share(line, :in_block(id, selection, :sites), setup))
}

proof fn line_has_one_block(line: [u8], ids: [BlockId], selection: Selection, setup: Setup) {
  require are_different(ids)
  claim uses_in(line, ids, selection, setup) <= line_share(line, :sites_used(selection), setup)

  if ids.size > 0 {
    line_has_one_block(line, ids[..ids.size - 1], selection, setup)
  }
}

pub spec fn used_in(text: [u8], ids: [BlockId], selection: Selection, setup: Setup) -> Int {
  ids.sum(id => figure_of(text, :in_block(id, selection, :sites), setup))
}

proof fn blocks_add_up_by_lines(text: [u8], ids: [BlockId], selection: Selection, setup: Setup) {
  claim used_in(text, ids, selection, setup)
    == text.parts('\n').sum(line => uses_in(line, ids, selection, setup))

  sum_by_rows_or_columns(
    text.parts('\n'),
    ids,
    (line, id) => line_share(line, :in_block(id, selection, :sites), setup),
    line => uses_in(line, ids, selection, setup),
    id => figure_of(text, :in_block(id, selection, :sites), setup),
  )
}

// If these blocks have all of a table's used sites, they have all of those that are kept.
pub proof fn kept_sites_stay_in_their_blocks(
  rest: [u8],
  text: [u8],
  names: Names,
  ids: [BlockId],
  selection: Selection,
  setup: Setup,
) {
  require is_without(rest, text, names), are_different(ids)
  require figure_of(text, :sites_used(selection), setup) == used_in(text, ids, selection, setup)
  claim figure_of(rest, :sites_used(selection), setup) == used_in(rest, ids, selection, setup)

  blocks_add_up_by_lines(text, ids, selection, setup)
  blocks_add_up_by_lines(rest, ids, selection, setup)
  prove every line in text.parts('\n') {
    uses_in(line, ids, selection, setup) <= line_share(line, :sites_used(selection), setup)
  } by {
    line_has_one_block(line, ids, selection, setup)
  }

  prove every line in text.parts('\n') {
    uses_in(line, ids, selection, setup) == line_share(line, :sites_used(selection), setup)
  }
}
