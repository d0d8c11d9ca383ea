// The proposed family tree, what's left of it for each set of four groups, and the two other trees
// that those allow.
import system
import ./printing { printable }

// The tree ((a,b),(c,d)). The test doesn't depend on where a tree's root is, so neither does this.
// It has the names as they're printed.
pub data Tree { a: Text, b: Text, c: Text, d: Text }

pub fn Tree.newick(self) -> Text { "(({@a},{@b}),({@c},{@d}))" }

// These pair a with c, and a with d.
pub fn Tree.alternatives(self) -> [Tree; 2] {
  [Tree { a: @a, b: @c, c: @b, d: @d }, Tree { a: @a, b: @d, c: @b, d: @c }]
}

pub fn Tree.and_alternatives(self) -> [Tree; 3] {
  [second, third] = @alternatives()
  [self, second, third]
}

pub const max_groups = 12

// A group's place among those of a family, in the order in which they're written.
pub type Group = Int where 0 <= it < max_groups

// The places of a tree's groups a, b, c and d.
pub type Quartet = [Group; 4]

// A group that's compared with itself would give an f4 that means nothing.
pub spec fn is_four_of(quartet: Quartet, groups: Int) -> Bool {
  [a, b, c, d] = quartet
  a != b
    and a != c
    and a != d
    and b != c
    and b != d
    and c != d
    and every group in quartet { group < groups }
}

// A bracket holds the groups in `start..end`.
data Bracket { start: Size, end: Size }

fn Bracket.holds(self, group: Group) -> Bool { @start <= group < @end }

// The whole of the proposed tree.
pub type Family {
  pub readonly newick: Text,  // As it's printed, with only its names, brackets and commas.
  pub readonly groups: List<List<u8>>,  // Their names' own bytes, as a header has them.
  brackets: List<Bracket>,
}
  claim 4 <= @groups.size <= max_groups and are_different(@groups)

pub spec fn are_different<T: Exact>(items: [T]) -> Bool {
  every i in 0..items.size {
    every j in 0..i { items[i] != items[j] }
  }
}

// Every set of four groups, in the written order.
pub fn Family.sets(self) -> List<Quartet> {
  claim every set in result { is_four_of(set, @groups.size) }

  var sets = List<Quartet>()
  for w in 0..@groups.size {
    for x in w + 1..@groups.size {
      for y in x + 1..@groups.size {
        for z in y + 1..@groups.size { sets.push(@quartet(w, x, y, z)) }
      }
    }
  }

  sets
}

// The tree that's left of four groups, which are given in the written order. The first is `a`, and
// each pair keeps that order.
fn Family.quartet(self, w: Group, x: Group, y: Group, z: Group) -> Quartet {
  // Brackets don't overlap, so w is never paired with y.
  is_middle_a_pair = @brackets.any(bracket => {
    bracket.holds(x) and bracket.holds(y) and not bracket.holds(w) and not bracket.holds(z)
  })

  if is_middle_a_pair { [w, z, x, y] } else { [w, x, y, z] }
}

pub fn Family.printed_names(self) -> List<Text> { @groups.map(group => printable(group)) }

pub fn Family.tree_of(self, quartet: Quartet) -> Tree {
  [a, b, c, d] = quartet
  names = @printed_names()
  Tree { a: names[a], b: names[b], c: names[c], d: names[d] }
}

pub table TreeError | message: Str {
  bad_shape         | "has to be a tree of 4 to 12 groups, joined in twos, such as '((A,B),(C,D))'"
  bad_number        | "has a branch length or a support value that isn't a number"
  repeated_group    | "has to name four different groups or more, each once"
}

// Reads a tree in Newick form. Its branch lengths and support numbers are checked, and dropped.
pub fn parse(newick: Str) -> Family {
  claim terminates

  var parser = Parser { rest: newick.trim().trim_suffix(";") }
  written = parser.read_part(0)
  if not parser.rest.is_blank() or not (4 <= parser.groups.size <= max_groups) {
    fail TreeError.bad_shape
  }

  if Set.of(parser.groups).size < parser.groups.size { fail TreeError.repeated_group }

  Family { newick: written, groups: parser.groups, brackets: parser.brackets }
}

type Parser { rest: Str, groups: List<List<u8>> = [], brackets: List<Bracket> = [] }

// Reads a group or a bracket that's inside `depth` brackets, and returns it without its numbers.
fn Parser.read_part(edit self, depth: Size) -> Text {
  // Each of those brackets has another part, so a part that's this deep makes too many groups.
  if depth >= max_groups { fail TreeError.bad_shape }

  var written = ""
  if @skip("(") {
    start = @groups.size
    var parts: List<Text> = [@read_part(depth + 1)]
    if not @skip(",") { fail TreeError.bad_shape }
    parts.push(@read_part(depth + 1))
    if depth == 0 and @skip(",") { parts.push(@read_part(depth + 1)) }
    if not @skip(")") { fail TreeError.bad_shape }

    written = "({parts.join(",")})"
    @brackets.push(Bracket { start, end: @groups.size })
    support = @read_word()
    if not support.is_empty() and support.to_float() is none { fail TreeError.bad_number }
  } else {
    // An argument has an escape in place of each byte that isn't UTF-8.
    name = system.raw_name_bytes(@read_word())
    if name.is_empty() { fail TreeError.bad_shape }
    written = printable(name)
    @groups.push(name)
  }

  if @skip(":") and @read_word().to_float() is none { fail TreeError.bad_number }
  written
}

// Returns whether the mark came next.
fn Parser.skip(edit self, mark: Str) -> Bool {
  @rest = @rest.trim_start().strip_prefix(mark) else return false
  true
}

const ends_word = ascii_set("(),:; \t\r\n")

// Reads a name or a number, which is empty if there's none.
fn Parser.read_word(edit self) -> Text {
  text = @rest.trim_start()
  size = text.find_in(ends_word) else text.size
  @rest = text[size..]
  text[..size]
}
