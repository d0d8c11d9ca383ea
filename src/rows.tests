const groups: List<List<u8>> = [['A'], ['B'], ['C'], ['D']]

test "the header's groups may come in any order" {
  expect parse_header("chrom\tpos\tdamage\tC\tA\tD\tB\r\n", groups)
    == Header { width: 4, columns: [1, 3, 0, 2] }
}

test "the header may have groups that the tree leaves out" {
  expect parse_header("chrom pos damage X D A pos C B", groups)
    == Header { width: 6, columns: [2, 5, 4, 1] }
}

test "no group may be named twice, in the tree or not" {
  expect parse_header("chrom pos damage A B C D B", groups) fails :repeated_group("B")
  expect parse_header("chrom pos damage X A B C D X", groups) fails :repeated_group("X")
}

test "a header has to name its columns" {
  expect parse_header("1 100 0 0 1 0 1", groups) fails :bad_header
  expect parse_header("chrom damage pos A B C D", groups) fails :bad_header
  expect parse_header("chrom pos damage A B C", groups) fails :bad_header
  expect parse_header("chrom pos damage A B C C", groups) fails :group_not_in_header("D")
}

test "a site's fields are separated by tabs or spaces" {
  var four: [Frequency; 4] = [0; 4]
  expect parse_site(" chrX\t1200  1\t0.25 NA 1 .\r\n", edit four)
    == Site { chromosome: "chrX", position: 1200, is_damage_prone: true }
  expect four == [250_000, -1, 1_000_000, -1]
}

test "each field is checked, even at a site that won't be used" {
  var four: [Frequency; 4] = [0; 4]
  expect parse_site("1\t5\t0\t0\t\t0\t0", edit four) fails :wrong_field_count(6, 7)
  expect parse_site("1 5 0 0 0 0 0 0", edit four) fails :wrong_field_count(8, 7)
  expect parse_site("1 0 0 NA 0 0 0", edit four) fails :bad_position
  expect parse_site("1 -5 0 NA 0 0 0", edit four) fails :bad_position
  expect parse_site("1 9223372036854775808 0 NA 0 0 0", edit four) fails :bad_position
  expect parse_site("1 5 2 NA 0 0 0", edit four) fails :bad_damage_mark
  expect parse_site("1 5 0 NA 0 1.5 0", edit four) fails :bad_frequency(2)
}

test "a wider table has a field for each of its groups, and each is checked" {
  var room: [Frequency; 20] = [0; 20]
  _ = parse_site("1 5 0 0 NA 1 .5 . 1e-6", edit room[..6])
  expect room[..6] == [0, -1, 1_000_000, 500_000, -1, 1]
  expect parse_site("1 5 0 0 0 0 0", edit room[..5]) fails :wrong_field_count(7, 8)
  expect parse_site("1 5 0 0 0 0 0 0 0", edit room[..5]) fails :wrong_field_count(9, 8)

  bad = each(0..20)
  frequencies = List.filled_by(20, column => if column == bad { "1.5" } else { "NA" })
  expect parse_site("1 5 0 {frequencies.join(" ")}", edit room[..20]) fails Problem(problem)
    and problem == :bad_frequency(bad)
}

test is_blank_or_comment {
  ""               => true
  " \r\n"          => true
  "# made by hand" => true
  "1 # 0"          => false
}
