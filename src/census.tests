fn census_of(text: Str) -> Census {
  var census = Census.new()
  census.add_lines(text)
  census
}

fn Census.counts(self) -> List<Text> {
  @sites.map((chromosome, sites) => "{chromosome.utf8_lossy()}={sites}").sorted()
}

test "names are whole and exact, however their lines are spaced" {
  text = ["1 ", "10 ", "chr1 ", "1\t", "  1  ", "x ", "\tX\r", "1# "].map(
    start => "{start}5 0 NA 1 0 1\n"
  )
  expect census_of(text.join("")).counts() == ["1#=1", "10=1", "1=3", "X=1", "chr1=1", "x=1"]
}

test "comments and blank lines aren't sites" {
  line = each("\n", " \r\n", "# 1 5 0 0 1 0\n", "#1 5 0 0 1 0 1\n", " #\n")
  expect census_of(line.repeat(each(1, 100))).counts() == []
}

test "two counts add up" {
  var census = census_of("1 5 0 0 1 0 1\n2 5 0 0 1 0 1\n")
  census.add(census_of("3 5 0 0 1 0 1\n2 5 0 0 1 0 1\n2 5 0 0 1 0 1\n"))
  expect census.counts() == ["1=1", "2=3", "3=1"]
  expect census.sites_on("2") == 3 and census.sites_on("4") == 0
}
