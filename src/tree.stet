// The proposed family tree, and the two others that four groups allow.

// The tree ((a,b),(c,d)). The test doesn't depend on where a tree's root is, so neither does this.
pub data Tree { a: Text, b: Text, c: Text, d: Text }

pub fn Tree.groups(self) -> [Text; 4] { [@a, @b, @c, @d] }

// A group that's compared with itself would give an f4 that means nothing.
pub spec fn Tree.has_four_groups(self) -> Bool {
  @a != @b and @a != @c and @a != @d and @b != @c and @b != @d and @c != @d
}

pub fn Tree.newick(self) -> Text { "(({@a},{@b}),({@c},{@d}))" }

// These pair a with c, and a with d.
pub fn Tree.alternatives(self) -> [Tree; 2] {
  [Tree { a: @a, b: @c, c: @b, d: @d }, Tree { a: @a, b: @d, c: @b, d: @c }]
}

pub fn Tree.and_alternatives(self) -> [Tree; 3] {
  [second, third] = @alternatives()
  [self, second, third]
}

pub table TreeError | message: Str {
  bad_shape         | "has to be a tree of four groups, such as '((A,B),(C,D))' or '(((A,B),C),D)'"
  repeated_group    | "has to name four different groups"
}

const punctuation = ascii_set("(),:;")
const ends_name = ascii_set("(),:; \t\r\n")

// Reads a tree in Newick form, without branch lengths. The first group that's written is `a`, and
// each pair keeps the order in which it's written.
pub fn parse(newick: Str) -> Tree {
  claim terminates
  claim if succeeds { result.has_four_groups() }

  (shape, names) = shape_and_names(newick.trim().trim_suffix(";"))
  [w, x, y, z] = names else fail TreeError.bad_shape
  tree = match shape {
    "((_,_),(_,_))" | "(((_,_),_),_)" | "(_,(_,(_,_)))" => Tree { a: w, b: x, c: y, d: z }
    "((_,_),_,_)" | "(_,_,(_,_))" => Tree { a: w, b: x, c: y, d: z }
    "((_,(_,_)),_)" | "(_,((_,_),_))" | "(_,(_,_),_)" => Tree { a: w, b: z, c: x, d: y }
    else => fail TreeError.bad_shape
  }

  if Set.of(names).size < 4 { fail TreeError.repeated_group }
  tree
}

// Splits "(A, B)" into "(_,_)" and its names.
fn shape_and_names(newick: Str) -> (Text, List<Text>) {
  var shape = "", names = List<Text>(), rest = newick.trim_start()
  while not rest.is_empty() {
    // No name can be empty, so each pass takes at least a byte.
    invariant rest.is_empty() or not rest[0].is_space()
    decreases rest.size

    var size: Size = 1
    if punctuation.has(rest[0]) {
      shape.add(rest[..size])
    } else {
      size = rest.find_in(ends_name) else rest.size
      shape.add("_")
      names.push(rest[..size])
    }

    rest = rest[size..].trim_start()
  }

  (shape, names)
}
