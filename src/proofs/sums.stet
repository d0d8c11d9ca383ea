// What the masked sums are proved equal to: a plain version that takes one site at a time.
part of sums

spec data Columns {
  a: [Frequency],
  b: [Frequency],
  c: [Frequency],
  d: [Frequency],
  is_damage_prone: [Bool],
}

// The same sites, as the two other trees pair them.
spec fn Columns.a_with_c(self) -> Columns { Columns { ..self, b: @c, c: @b } }
spec fn Columns.a_with_d(self) -> Columns { Columns { ..self, b: @d, c: @b, d: @c } }

spec fn Columns.is_used(self, i: Int, selection: Selection) -> Bool {
  is_present(@a, i)
    and is_present(@b, i)
    and is_present(@c, i)
    and is_present(@d, i)
    and (selection is :all or @is_damage_prone.get(i) == false)
}

spec fn is_present(column: [Frequency], i: Int) -> Bool {
  0 <= i < column.size and column[i] != missing
}

spec fn Columns.product(self, i: Int, selection: Selection) -> Int {
  if @is_used(i, selection) { (@a[i] - @b[i]) * (@c[i] - @d[i]) } else { 0 }
}

// The sum of (a - b)(c - d) over the first `n` sites.
spec fn Columns.plain_sum(self, n: Int, selection: Selection) -> Int {
  if n <= 0 { 0 } else { @plain_sum(n - 1, selection) + @product(n - 1, selection) }
}

spec fn Columns.add_up_to(
  self,
  n: Int,
  selection: Selection,
  sites: Int,
  ab_cd: Int,
  ac_bd: Int,
) -> Bool {
  sites == range_list(0, n).count(i => @is_used(i, selection))
    and ab_cd == @plain_sum(n, selection)
    and ac_bd == @a_with_c().plain_sum(n, selection)
}

spec fn Sums.are_of(self, columns: Columns, selection: Selection) -> Bool {
  columns.add_up_to(columns.a.size, selection, @sites, @ab_cd, @ac_bd)
    and @ad_bc() == columns.a_with_d().plain_sum(columns.a.size, selection)
}

// This is why `Sums.ad_bc` needs no sum of its own.
proof fn third_sum_follows(columns: Columns, n: Int, selection: Selection) {
  claim columns.a_with_d().plain_sum(n, selection)
    == columns.a_with_c().plain_sum(n, selection) - columns.plain_sum(n, selection)

  if n > 0 { third_sum_follows(columns, n - 1, selection) }
}

proof fn terms_add_up(columns: Columns, n: Int, selection: Selection) {
  spec (a, b, c, d, is_damage_prone) =
    (columns.a, columns.b, columns.c, columns.d, columns.is_damage_prone)

  require 0 <= n <= a.size
  require b.size == a.size, c.size == a.size, d.size == a.size, is_damage_prone.size == a.size

  claim every term: Term {
    range_list(0, n)
        .sum(i => plain.term_of(a[i], b[i], c[i], d[i], is_damage_prone[i], selection, term))
      == match term {
        :sites => range_list(0, n).count(i => columns.is_used(i, selection))
        :ab_cd => columns.plain_sum(n, selection)
        :ac_bd => columns.a_with_c().plain_sum(n, selection)
        :ad_bc => columns.a_with_d().plain_sum(n, selection)
      }
  }

  if n > 0 { terms_add_up(columns, n - 1, selection) }
}
