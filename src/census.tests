// What follows the lines looks like more sites, and mustn't be counted.
fn padded(text: Str) -> Text { text + "1 5 0 0 1 0 1\n".repeat(10).first_bytes(padding) }

fn census_of(text: Str) -> Census {
  var census = Census.new()
  census.add_lines(padded(text), text.size)
  census
}

fn Census.counts(self) -> List<Text> {
  @sites.map((chromosome, sites) => "{chromosome.utf8_lossy()}={sites}").sorted()
}

test "names are whole and exact, however their lines are spaced" {
  text = ["1 ", "10 ", "chr1 ", "1\t", "  1  ", "x ", "\tX\r", "1# "].map(
    start => "{start}5 0 NA 1 0 1\n"
  )
  expect census_of(text.join("")).counts() == ["1#=1", "10=1", "1=3", "X=1", "chr1=1", "x=1"]
}

test "comments and blank lines aren't sites" {
  line = each("\n", " \r\n", "# 1 5 0 0 1 0\n", "#1 5 0 0 1 0 1\n", " #\n")
  expect census_of(line.repeat(each(1, 100))).counts() == []
}

test "two counts add up" {
  var census = census_of("1 5 0 0 1 0 1\n2 5 0 0 1 0 1\n")
  census.add(census_of("3 5 0 0 1 0 1\n2 5 0 0 1 0 1\n2 5 0 0 1 0 1\n"))
  expect census.counts() == ["1=1", "2=3", "3=1"]
  expect census.sites_on("2") == 3 and census.sites_on("4") == 0
}

test "lines that begin alike are counted together, wherever they end" {
  prefix = each("1 ", "chr1\t", "  NC_009144.3 ", "x".repeat(window_bytes - 1) + " ")
  for digits in 1..=window_bytes {
    text = "{prefix}5 0 0 1 0 1\n".repeat(9) + "{prefix}5 0 0 1 0 0.{"3".repeat(digits)}\n"
    expect prefix_of(text.cut('\n').0) == prefix.bytes
    expect count_alike(padded(text), text.size, prefix) == 10
    expect census_of(text).counts() == ["{prefix.trim()}=10"]
  }
}

test "one line that differs is noticed, wherever it is" {
  name = each("1", "chr1", "1".repeat(window_bytes - 1), "1".repeat(window_bytes))
  other = each("{name}0", "x{name[1..]}", "{name[..name.size - 1]}2")
  for place in 0..70 {
    lines = List.filled_by(70, at => "{if at == place { other } else { name }} 50 0 0 1 0 1\n")
    expect census_of(lines.join("")).counts() == ["{name}=69", "{other}=1"].sorted()
  }
}
